#!/bin/sh
# The log has a disk of 50 MB, and fills it.
set -eu

if ! { cc -o small_disk "$(dirname "$0")/small_disk.c" && ./small_disk 0 . true; } 2> /dev/null; then
  echo 'this needs a C compiler, and leave to trace a program on x86-64 Linux' > "$SKIP_FILE"
  exit 0
fi

size=50000000
reopen() { ./small_disk $size db/log "$PROGRAM" "$@"; }
rows() { seq -f "%05g = $(printf %010000d 0)" "$1" "$2"; }
puts() { rows "$1" "$2" | sed 's/^/put archive /; s/ = / /'; }

# Runs a script that has to stop for lack of room.
fill() {
  code=0
  reopen run db > printed 2> message || code=$?
  test $code = 3
  grep -q 'the disk is full' message
}

# Every command but a write still works, and a backup and a trim then free the room.
expect_freed() {
  test "$(reopen status db)" = 'archive: open'
  reopen scan db archive | cmp - expected
  reopen ship db saved > /dev/null
  reopen backup db saved > /dev/null
  reopen trim db | grep -q 'and kept 0$'
}

"$PROGRAM" init db
reopen create db archive
puts 1 1000 | reopen run db > /dev/null
reopen backup db saved > /dev/null
puts 1001 5000 | fill
count=$((1000 + $(wc -l < printed)))
test $count -gt 4400
rows 1 $count > expected
expect_freed
puts 1 1000 | reopen run db > /dev/null

# The same, when one transaction fills it, and all of that has to be undone.
{ echo 'begin t'; rows 1 $count | sed 's/^/t: put archive /; s/ = 0/ 1/'; } | fill
expect_freed

# Small rows are slow to undo under a trace, so they get a smaller disk.
size=10000000
{ echo 'begin t'; seq -f "t: put archive small%g $(printf %0500d 0)" 1 20000; } | fill
expect_freed
