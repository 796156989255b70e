#!/bin/sh
# The most files that a table can have, the longest name, and a row far larger than a page.
set -eu

name=$(printf '%064d' 7)
"$PROGRAM" init db
"$PROGRAM" create db "$name" --files 1000

head -c 20000000 /dev/zero | tr '\0' x > large
{
  seq -f '%05g = small' 1 5000
  printf 'large = '
  cat large
  echo
} > expected
{
  echo 'begin load'
  sed "s/^/load: put $name /; s/ = / /" expected
  echo 'commit load'
} | "$PROGRAM" run db > /dev/null

"$PROGRAM" backup db saved > /dev/null
rm db/pages/*.*00
"$PROGRAM" restore db "$name" --from saved | grep -q "^$name: open"
"$PROGRAM" scan db "$name" | cmp - expected

# Every file changes again, and comes back from the folder alone.
sed -i 's/small/changed/' expected
sed -e "s/^/t: put $name /; s/ = / /; 1i begin t" -e '$a commit t' expected \
  | "$PROGRAM" run db > /dev/null
"$PROGRAM" ship db saved > /dev/null
"$PROGRAM" init site --from saved > /dev/null 2>&1
"$PROGRAM" restore site "$name" --from saved | grep -q "^$name: open"
"$PROGRAM" scan site "$name" | cmp - expected
