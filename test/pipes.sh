#!/bin/sh
# Commands in pipelines, with more output than a pipe holds.
set -eu

"$PROGRAM" init db
"$PROGRAM" create db archive
"$PROGRAM" create db copy
seq -f '%08g = chest scans' 1 50000 > rows
sed 's/^/load: put archive /; s/ = / /; 1i begin load' rows > load
echo 'commit load' >> load
"$PROGRAM" run db load > /dev/null

# A table is copied by piping the program into itself.
timeout 30 "$PROGRAM" scan db archive \
  | sed -e 's/^/t: put copy /; s/ = / /; 1i begin t' -e '$a commit t' \
  | timeout 30 "$PROGRAM" run db > /dev/null
"$PROGRAM" scan db copy | cmp - rows

# The same, when the transaction has begun before the scan starts.
"$PROGRAM" create db second_copy
{
  echo 'begin t'
  sleep 1
  timeout 30 "$PROGRAM" scan db archive | sed 's/^/t: put second_copy /; s/ = / /'
  echo 'commit t'
} | timeout 30 "$PROGRAM" run db > /dev/null
"$PROGRAM" scan db second_copy | cmp - rows

# Runs a command whose pipe is full, and stays unread until another command has had the database.
# Then all the command's output has to arrive, just as it would have in a file.
expect_lets_go() {
  folder=$1
  input=$2
  shift 2
  mkdir "$folder" "$folder/unread" "$folder/read"
  cp -R db "$folder/unread"
  cp -R db "$folder/read"
  (cd "$folder/read" && cat "../../$input" | "$PROGRAM" "$@" > ../expected)

  cd "$folder/unread"
  { head -c 65536 /dev/zero; cat "../../$input" | "$PROGRAM" "$@"; } | {
    sleep 1
    timeout 30 "$PROGRAM" status db > /dev/null \
      || { echo "$folder holds the database" >&2; exit 1; }
    tail -c +65537 | cmp - ../expected
  }
}

"$PROGRAM" create db "$(printf '%064d' 7)" --files 200
seq -f 'get archive %08g' 1 50000 > gets
sed -e 's/^/t: /; 1i begin t' -e '$a commit t' gets > transaction
echo 'scan archive' > scan
: > nothing

cases=
try() {
  expect_lets_go "$@" &
  cases="$cases $!"
}

try a_scan nothing scan db archive
try a_scan_statement scan run db
try many_gets gets run db
try a_long_transaction transaction run db
try a_backup nothing backup db saved
try a_restore nothing restore db "$(printf '%064d' 7)"
try a_status nothing status db
try a_trim nothing trim db

code=0
for each in $cases; do wait "$each" || code=1; done
test $code = 0

# A client in a transaction gets the whole of an answer that it's slow to read, and can then go on.
mkfifo requests
timeout 30 "$PROGRAM" run db < requests | {
  printf 'begin t\nt: scan archive\n'
  sleep 2
  sed '/^50,000 rows$/q' > answer
  echo 'commit t'
  read -r reply
  echo "$reply" >> answer
} > requests
{ cat rows; echo '50,000 rows'; echo 'committed t'; } | cmp - answer
