#!/bin/sh
# A command that's waiting for the database gets it between one file of a restore and the next.
set -eu

"$PROGRAM" init db
"$PROGRAM" create db supplies
"$PROGRAM" create db archive --files 100
{
  echo 'begin purge'
  seq -f 'purge: put archive %08g purged' 1 200000
  echo 'halt'
} | "$PROGRAM" run db

mkdir site
cp -R db/log site/log
"$PROGRAM" restore site supplies > /dev/null
: > progress
"$PROGRAM" restore site archive > progress &
restoring=$!
started=$restoring
trap 'kill -KILL $started 2> /dev/null || true' EXIT

# Pauses the restore once this many files are back, so that others have time to arrive however busy
# this machine is.
pause_after() {
  until [ "$(wc -l < progress)" -ge "$1" ]; do
    kill -0 $restoring
    sleep 0.01
  done

  kill -STOP $restoring
}

# Lets the restore go on. It may finish the file that it's on before it lets the others in.
resume() {
  sleep 2
  allowed=$(($(wc -l < progress) + 1))
  kill -CONT $restoring
}

# Each of these commands names the files that were still away when it got its turn.
expect_had_turn() {
  missing=$(grep -v 'backed up\|caught up' "$1" | grep -o 'archive\.[0-9]' | wc -l)
  if [ $((100 - missing)) -gt $allowed ]; then
    echo "$1 waited for $((100 - missing)) files, and not $allowed" >&2
    exit 1
  fi
}

# Any number of commands may be waiting, of any kind.
printf 'put supplies gauze 39\nget archive 1\n' > script
for count in 1 10 20; do
  pause_after $count
  waiting=
  for command in 'status site' 'scan site archive' 'trim site' 'backup site saved' 'run site'; do
    cat script | "$PROGRAM" $command > "of ${command%% *}" 2>&1 &
    waiting="$waiting $!"
  done

  resume
  wait $waiting || true  # Some are refused, since the archive is blocked.
  for output in 'of '*; do expect_had_turn "$output"; done
  grep -qx committed 'of run'
done

# The restore gets its own turns, however many commands keep arriving.
for ward in 1 2 3; do
  until [ -e restored ]; do
    echo "put supplies ward$ward 1" | "$PROGRAM" run site > /dev/null
  done &
  started="$started $!"
done

wait $restoring
: > restored
wait
started=
grep -qx 'archive: open' progress
