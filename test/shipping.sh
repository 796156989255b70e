#!/bin/sh
# Ships, backups and new sites at size, beside a stream of commits, with real kills.
set -eu

"$PROGRAM" init db
"$PROGRAM" create db archive --files 3
"$PROGRAM" create db debits
"$PROGRAM" create db credits
"$PROGRAM" backup db saved > /dev/null

# This is many files of log, and one row that's larger than any of them.
{
  seq -f '%08g = chest scans' 1 200000
  printf 'large = '
  head -c 20000000 /dev/zero | tr '\0' x
  echo
} > expected
sed -e 's/^/load: put archive /; s/ = / /; 1i begin load' -e '$a commit load' expected > load
"$PROGRAM" run db load > /dev/null

# Runs a command, and kills it after this long if it hasn't ended.
kill_after() {
  code=0
  timeout --signal=KILL "$@" > /dev/null 2>&1 || code=$?
  test $code = 0 || test $code = 137
}

for delay in 0.02 0.1 0.15 0.2 0.3; do kill_after $delay "$PROGRAM" ship db saved; done
test "$("$PROGRAM" ship db saved)" = 'shipped the log'

for delay in 0.005 0.01 0.02 0.04; do
  "$PROGRAM" status site > /dev/null 2>&1 || kill_after $delay "$PROGRAM" init site --from saved
done
"$PROGRAM" status site > /dev/null 2>&1 || "$PROGRAM" init site --from saved > /dev/null 2>&1
"$PROGRAM" restore site archive --from saved > /dev/null
"$PROGRAM" scan site archive | cmp - expected

# Each of these runs until it's told to stop, or fails.
started=
trap ': > stop; wait' EXIT
keep_doing() {
  (
    round=0
    until [ -e stop ]; do
      round=$((round + 1))
      "$@"
    done
  ) > /dev/null &
  started="$started $!"
}

transfer() {
  printf 'begin t\nt: put debits total %s\nt: put credits total %s\ncommit t\n' $round $round \
    | "$PROGRAM" run db
}

back_up_and_trim() {
  "$PROGRAM" backup db saved
  "$PROGRAM" trim db
  sleep 0.2
}

# The two totals are equal at every moment.
keep_doing transfer
keep_doing "$PROGRAM" ship db saved
for count in 1 2 3 4 5 6 7 8 9 10; do
  "$PROGRAM" init "site$count" --from saved > /dev/null 2>&1
  "$PROGRAM" restore "site$count" debits credits --from saved > /dev/null
  test "$("$PROGRAM" scan "site$count" debits)" = "$("$PROGRAM" scan "site$count" credits)"
  rm -r "site$count"
done

# A backup may now drop the log that an init is copying.
keep_doing back_up_and_trim
for count in $(seq 1 40); do
  "$PROGRAM" init "site$count" --from saved > /dev/null 2>&1
  rm -r "site$count"
done

: > stop
for each in $started; do wait "$each"; done

"$PROGRAM" ship db saved > /dev/null
test "$(du -sk saved/shipped | cut -f 1)" -lt 1000
rm -r site
"$PROGRAM" init site --from saved > /dev/null 2>&1
"$PROGRAM" restore site archive debits credits --from saved > /dev/null
"$PROGRAM" scan site archive | cmp - expected
test "$("$PROGRAM" scan site debits)" = "$("$PROGRAM" scan db credits)"
