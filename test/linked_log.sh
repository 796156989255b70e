#!/bin/sh
# The runtime's own complaint about a link, which says to edit a source file, isn't shown.
set -eu

"$PROGRAM" init db
mv db/log log
for target in ../log "$PWD/log"; do
  ln -sfn "$target" db/log
  code=0
  "$PROGRAM" status db 2> message || code=$?
  test $code = 3
  test "$(wc -l < message)" = 1
  grep -q 'mount the disk there' message
done
