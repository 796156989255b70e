#!/bin/sh
# A crash leaves several files of log after the checkpoint. Then the newest is lost or cut short.
set -eu

"$PROGRAM" init db
"$PROGRAM" create db s
{
  echo 'put s g 40'
  echo 'begin load'
  seq -f 'load: put s %0100g x' 1 100000
  echo 'commit load'
  echo 'put s g 99'
  echo 'halt'
} > script
"$PROGRAM" run db script > /dev/null

expect_refused() {
  code=0
  echo 'get s g' | "$PROGRAM" run db 2> message || code=$?
  test $code = 3
  grep -q 'the log is damaged or missing' message
}

newest=$(ls db/log/*.log | tail -n 1)
mv "$newest" whole
expect_refused
head -c $(($(wc -c < whole) / 2)) whole > "$newest"
expect_refused
mv whole "$newest"
test "$(echo 'get s g' | "$PROGRAM" run db)" = 'g = 99'
