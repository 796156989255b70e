#!/bin/sh
# A disaster at size, with real kills. It runs the built program, $PROGRAM, in an empty folder.
set -eu

rows=200000

# Prints a line for each row of the archive, in a scattered order.
each_row() {
  awk -v rows=$rows -v format="$1\n" \
    'BEGIN { for (i = 0; i < rows; i++) { n = i * 7919 % rows; printf format, n, n } }'
}

"$PROGRAM" init db
"$PROGRAM" create db supplies
"$PROGRAM" create db archive --files 3
"$PROGRAM" create db ward
{
  echo 'put supplies gauze 40'
  echo 'begin load'
  each_row 'load: put archive %08d first %d'
  echo 'commit load'
} | "$PROGRAM" run db > /dev/null
"$PROGRAM" backup db saved > /dev/null
"$PROGRAM" trim db | grep -q 'and kept 0$'

# The backup lacks the first transaction, and the second never ends.
{
  echo 'begin update'
  each_row 'update: put archive %08d %0100d'
  echo 'commit update'
  echo 'begin purge'
  echo 'purge: put supplies gauze 0'
  each_row 'purge: put archive %08d purged %d'
  echo 'halt'
} | "$PROGRAM" run db > /dev/null
each_row '%08d = %0100d' | LC_ALL=C sort > expected

# Each site has only a copy of the log, and restores the files in its own order.
for order in '0 1 2' '2 0 1'; do
  rm -rf site
  mkdir site
  cp -R db/log site/log

  "$PROGRAM" restore site supplies --from saved | grep -q 'supplies: open'
  for file in $order; do
    code=0
    "$PROGRAM" scan site archive > /dev/null 2>&1 || code=$?
    test $code = 4

    for delay in 0.02 0.1 0.2 0.3; do
      "$PROGRAM" restore site "archive.$file" --from saved > /dev/null &
      restoring=$!
      sleep $delay
      kill -KILL $restoring 2> /dev/null || true
      code=0
      wait $restoring 2> /dev/null || code=$?
      test $code = 0 || test $code = 137
    done

    echo "put supplies crate$file new" | "$PROGRAM" run site > /dev/null
    "$PROGRAM" trim site | grep -q '^discarded 0 '
    "$PROGRAM" restore site "archive.$file" --from saved > /dev/null
  done

  "$PROGRAM" scan site archive | cmp - expected
  test "$("$PROGRAM" scan site supplies | tr '\n' ,)" = \
    'crate0 = new,crate1 = new,crate2 = new,gauze = 40,'
done
