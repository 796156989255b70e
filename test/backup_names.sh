#!/bin/sh
# Backups with names at size: a large archive of the most files that a table can have, and real
# kills.
set -eu

"$PROGRAM" init db
"$PROGRAM" create db archive --files 1000
"$PROGRAM" create db supplies
seq -f '%08g = chest scans' 1 200000 > expected
sed -e 's/^/load: put archive /; s/ = / /; 1i begin load' -e '$a commit load' expected \
  | "$PROGRAM" run db > /dev/null

# Every file is named twice, and the last comes first.
"$PROGRAM" backup db sunday $(seq -f 'archive.%g' 999 -1 0) supplies archive supplies.0 > printed
{ seq -f 'backed up archive.%g' 999 -1 0; echo 'backed up supplies.0'; } | cmp - printed

# A copy that's replaced gets a new inode, even if its bytes are the same.
describe_copies() {
  ls -i sunday/archive.*
  cat sunday/archive.* | cksum
}

describe_copies > before
for delay in 0.005 0.01 0.015 0.02 0.03 0.04 0.06 0.1; do
  echo "put supplies gauze $delay" | "$PROGRAM" run db > /dev/null
  code=0
  timeout --signal=KILL $delay "$PROGRAM" backup db sunday supplies > /dev/null 2>&1 || code=$?
  test $code = 0 || test $code = 137
done

printf 'put archive late scans\nput supplies gauze 40\n' | "$PROGRAM" run db > /dev/null
echo 'late = scans' >> expected
test "$("$PROGRAM" backup db sunday supplies)" = 'backed up supplies.0'
describe_copies | cmp - before
test "$(du -sk sunday/shipped | cut -f 1)" -lt 1000

"$PROGRAM" trim db > /dev/null
"$PROGRAM" init site --from sunday > /dev/null 2>&1
"$PROGRAM" restore site supplies --from sunday > /dev/null
test "$("$PROGRAM" scan site supplies)" = 'gauze = 40'
cp sunday/archive.* site/pages
"$PROGRAM" scan site archive | cmp - expected
