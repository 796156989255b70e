#!/bin/sh
# Commands in pipelines, with more output than a pipe holds.
set -eu

"$PROGRAM" init db
"$PROGRAM" create db archive
"$PROGRAM" create db copy
seq -f '%08g = chest scans' 1 50000 > rows
sed 's/^/load: put archive /; s/ = / /; 1i begin load' rows > load
echo 'commit load' >> load
"$PROGRAM" run db load > /dev/null

# A table is copied by piping the program into itself.
timeout 30 "$PROGRAM" scan db archive \
  | sed -e 's/^/t: put copy /; s/ = / /; 1i begin t' -e '$a commit t' \
  | timeout 30 "$PROGRAM" run db > /dev/null
"$PROGRAM" scan db copy | cmp - rows
