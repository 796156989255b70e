#!/bin/sh
# Runs the built program, $PROGRAM, in an empty folder.
set -eu

"$PROGRAM" init db
"$PROGRAM" create db supplies
echo 'put supplies gauze 40' | "$PROGRAM" run db
test "$("$PROGRAM" scan db supplies)" = 'gauze = 40'
