#!/bin/sh
# A command that's waiting for the database gets it between one file of a restore and the next.
set -eu

"$PROGRAM" init db
"$PROGRAM" create db supplies
"$PROGRAM" create db archive --files 100
{
  echo 'begin purge'
  seq -f 'purge: put archive %08g purged' 1 200000
  echo 'halt'
} | "$PROGRAM" run db

started=
trap 'kill -KILL $started 2> /dev/null || true' EXIT

# Starts a restore of the archive at a new site.
start_restore() {
  rm -rf site
  mkdir site
  cp -R db/log site/log
  "$PROGRAM" restore site supplies > /dev/null
  : > progress
  "$PROGRAM" restore site archive > progress &
  restoring=$!
  started=$restoring
}

# Pauses the restore once this many files are back, so that others have time to arrive however busy
# this machine is.
pause_after() {
  until [ "$(wc -l < progress)" -ge "$1" ]; do
    kill -0 $restoring
    sleep 0.01
  done

  kill -STOP $restoring
}

# Lets the restore go on. It may finish the file that it's on before it lets the others in.
resume() {
  sleep 2
  allowed=$(($(wc -l < progress) + 1))
  kill -CONT $restoring
}

# A status says how many files were back when it got its turn.
expect_had_turn() {
  missing=$(grep -c 'is missing' "$1" || true)
  if [ $((100 - missing)) -gt $allowed ]; then
    echo "$1 waited for $((100 - missing)) files, and not $allowed" >&2
    exit 1
  fi
}

start_restore
for count in 1 10 20; do
  pause_after $count
  "$PROGRAM" status site > status &
  resume
  wait $!
  expect_had_turn status
done
wait $restoring
started=
