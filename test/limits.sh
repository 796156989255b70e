#!/bin/sh
# The most files that a table can have, the longest name, and a row far larger than a page.
set -eu

name=$(printf '%064d' 7)
"$PROGRAM" init db
"$PROGRAM" create db "$name" --files 1000

head -c 20000000 /dev/zero | tr '\0' x > large
{
  seq -f '%05g = small' 1 5000
  printf 'large = '
  cat large
  echo
} > expected
{
  echo 'begin load'
  sed "s/^/load: put $name /; s/ = / /" expected
  echo 'commit load'
} | "$PROGRAM" run db > /dev/null

"$PROGRAM" backup db saved > /dev/null
rm db/pages/*.*00
"$PROGRAM" restore db "$name" --from saved | grep -q "^$name: open"
"$PROGRAM" scan db "$name" | cmp - expected

# The large row changes, and a site that's made from the folder gets that from the saved log.
sed -i '$s/x/y/g' expected
tail -n 1 expected | sed "s/^/put $name /; s/ = / /" | "$PROGRAM" run db > /dev/null
"$PROGRAM" ship db saved > /dev/null
test "$("$PROGRAM" init site --from saved 2> /dev/null | grep -c 'is missing')" = 1000
cp saved/"$name".* site/pages
"$PROGRAM" scan site "$name" | cmp - expected
