# Reviews

Of the bugs below, these are still open: 2 and 3 of the first review, and 5 of the second. Of the
gaps, a stranded copy is now named by each backup with names, and the rest stand.

## 2027-01-09, of 06d99d7

I tried about 1,800 random histories of writes, halts, lost files, backups with and without names to
three folders, ships, trims and new sites, with kills and disk errors at the system calls, against a
model. I also tried all of those commands at once, odd names and paths, links, files cut short or
damaged, a 200 MB value, 4,800 hourly backups, 8,000 page files, and commands piped into each other.
No table ever gave a wrong row, and no backup touched the copy of a file that wasn't named.

Each case below starts from this:
```sh
reopen init db; reopen create db supplies; reopen create db archive
put() { echo "put $*" | reopen run db; }
```

### Bugs, worst first

**1. A backup with names can make a table unrestorable from its folder, and not name it.**
README.md says that where the saved log can't be continued, the backup "says on standard error which
of the other copies may now be too old". It exits 0, so that's the only warning. In each of these,
`init site --from saved` and a restore of the table work before the last line, and not after it.

a. The database has lost its old log files. The folder had the only other copy of that log.
```sh
put archive a 1; reopen backup db saved; reopen trim db; put archive b 2
reopen backup db saved supplies; reopen backup db other supplies
ls db/log/*.log | head -n -1 | xargs rm      # all but the newest; both tables stay open
reopen backup db saved supplies
```
It should name archive.0, if it doesn't keep that log. It drops the log, and says nothing on
standard error. The restore then says "the copy is older than the log that's kept", and if
db/pages/archive.0 is lost, row b is nowhere.

b. The database's log is damaged after the last ship.
```sh
put archive a 1; reopen backup db saved; reopen trim db
put archive b 2; reopen ship db saved; put archive c 3
f=$(ls db/log/*.log | tail -1)
printf X | dd of=$f bs=1 seek=$(($(stat -c %s $f) - 30)) conv=notrunc
reopen backup db saved supplies
```
It should name archive.0. It only says "the log is damaged or missing at position 279". The folder
gave rows a and b before, and now the archive can't be restored from it at all.

c. A table was created after the folder's last backup of every file. This needs no fault.
```sh
reopen backup db saved; reopen create db wards; put wards a 1; reopen backup db saved supplies
reopen backup db offsite; reopen trim db
reopen backup db saved supplies
```
It should name wards.0, since the folder is no longer enough by itself. It says nothing on standard
error. The restore said "rebuilt wards.0 from the log alone" before, and now exits 1 with "the log
alone isn't enough, and no copy was found".

**2. An hourly backup makes a Sunday backup that broke off count for `trim`.**
```sh
put archive a 1; reopen backup db week1; reopen trim db; put archive b 2
mkdir week2; touch week2/shipped.partial     # so that the next backup fails at its end
reopen backup db week2; rm -r week2          # it exits 3, and is thrown away
reopen backup db hourly supplies; reopen trim db
rm db/pages/archive.0; reopen restore db archive --from week1
```
The restore should work, as it does without the two lines about week2. NOTES.md says that a backup
that breaks off doesn't count, and the ticket that a backup with names makes only its own files
count. But the trim says "kept 0", and the restore exits 1 with "the copy is older than the log
that's kept". A kill does the same, at any of syncs 17 to 25 of the 28 that week2's backup makes. So
does sending the hourly backup to week1. The archive can then only be had by making a new site from
the hourly backup's folder.

**3. A restore's time grows with the square of the number of files.**
Make eight tables with `--files 1000` and 5,000 small rows each, and back them up, which takes under
5 s and 95 MB. Then run `init site --from saved`, and `restore site t1 … t8 --from saved`. That
should take seconds: copying the files by `cp` and running `status` opens all eight in 0.3 s. It
took 5 min 41 s on an idle machine. One such table took 5 s, two took 15 s, and four took 57 s.

**4. A backup holds the database while its warnings go unread.**
Make a table `scans` with `--files 1000`, and put 20,000 rows in it. Back up to `saved`, change all
the rows, back up to `offsite`, and trim. Then run
`reopen backup db saved supplies 2>&1 | (sleep 15; cat)`, and 2 s later, `put supplies a 1`.
NOTES.md says that a command doesn't hold the database for a reader that has stalled, so the put
should wait a second at most. It waited 13 s, until the reader woke.

**5. A sound copy is called damaged if a backup replaces it during a restore.**
Loop `init site --from saved` and `restore site supplies archive --from saved`, while db takes
writes and backs up to `saved`. README.md allows a refusal, since the new copy is ahead of the site.
But 13 of about 2,250 restores gave the reason as "the backup's copy is damaged", which it wasn't.

### Known gaps that could hurt, for the owner to decide

README.md or NOTES.md allows each of these, and I saw each happen.
- **A Sunday backup that breaks off can leave no folder that restores the archive.** That happens if
  the hourly backups have their own folder and are followed by a trim, and the archive has changed
  since the last of them. Its new copy replaces the old one, and is ahead of both saved logs.
- **A stranded copy is named only once, with exit 0.** After `backup db saved`, a change to the
  archive, `backup db offsite` and a trim, the next hourly backup to `saved` warns. Later backups
  and ships there succeed without a word, though the archive can't be restored from it. This is
  NOTES.md's open question.
- **A ship doesn't notice a changed byte in what it shipped before.** It goes on saying "shipped the
  log", and the loss shows only when a restore needs that part.
- **A drill can take the main site's folder,** if it's a `cp -a` of the database, or if the folder
  has no owner.id. One backup from the drill, and the main site's are refused there.
- **A reported commit is dropped without a word** if, after a crash, log/mark and the last few bytes
  of the log are both lost.
- **The saved log never shrinks** if every backup names only some files, as with the archive on
  Sundays and the supplies each hour.
- **A transaction that has read a row, and waits for another command's output,** holds up every
  command until one of the two is killed.

## 2027-01-09, of ba99aba

The code is as it was for the review above, so its bugs stand. I looked where it didn't:
- About 1,750 random histories against a model, with four transactions side by side, odd keys, and
  page files put in by hand: old, cut short, padded with zeros, spliced from two versions, with a
  bit changed, or under another file's name. No table gave a wrong row, and nothing panicked.
- A log put back from a mirror, a full log disk, and other people's files in log/ and shipped/.
- Output to terminals, sockets, slow readers and closed streams, and signals during a scan.
- Large values among small ones, 200 tables, and 40,000 open transactions.

I didn't try real mounts, power cuts or commands run by different users. Each case below starts
from the same three commands and `put` as above.

### Bugs, worst first

**1. After a trim, a backup overwrites the folder that it had refused for holding the only copy of
some rows.** README.md says that a ship and a backup are both refused "if the saved log has changes
that the database's lacks", and to "keep that folder, and back up to a new one". This does that:
```sh
reopen backup db saved; cp -a db/log mirror
put supplies b 2; reopen ship db saved
rm -r db/log db/pages/*; mv mirror db/log      # the mirror had fallen behind
reopen restore db supplies archive --from saved
put supplies c 3; put supplies d 4
reopen backup db saved                         # refused, rightly: row b is only there
reopen backup db new; reopen trim db
reopen ship db saved                           # "... so back up there first"
reopen backup db saved
```
The last backup should be refused too. It exits 0 with no warning, and so does an hourly
`backup db saved supplies` in its place, as a job that's still scheduled would run. A site made from
`saved` has row b before that line, and only c and d after it, so a reported commit is now nowhere.
The ship's message even tells the user to do it. NOTES.md excuses a page file's copy that's older
than the kept log, but not a saved log whose index is whole.

**2. Any file named with digits and `.log` is taken for part of the log.** A job's dated output is
such a file, and DB/log/ looks like the place for it. It should be ignored, or refused by its name.

a. A trim discards log that a file needs, against rule 5 in NOTES.md.
```sh
fill() { seq $1 | sed "s/.*/put supplies k& $(printf %010000d 0)/" | reopen run db >/dev/null; }
reopen backup db saved; fill 2050; put archive a 1; fill 300
reopen backup db saved supplies
reopen trim db > db/log/20270109.log; mv db/log/20270109.log .
rm db/pages/archive.0; reopen restore db archive --from saved
```
The restore should work, as it does if the trim's output goes elsewhere. The trim exits 0 and says
"discarded 20270109 bytes of log", and the restore fails with "the copy is older than the log that's
kept". Row a can then only be had by making a new site from `saved`. This needs the first change
that's needed to be just past the position that the name gives. A backup that has to read across
that position exits 3.

b. With less than 20 MB of log so far, `touch db/log/20270109.log` stops every table. `status` and
`scan` exit 3 with "db/log/000000000020270109.log: no such file or folder", which names a file that
never existed, and not the one to remove.

c. A first backup to a folder that already has a `shipped/20270108.log` of the user's deletes that
file, and exits 0 without a word.

**3. A stalled terminal or TCP reader holds the database for as long as it stalls.** NOTES.md says
that a command lets go after a second. So a frozen ssh session in a scan stops the wards. Put
200,000 rows of 100 bytes in the archive, and run:
```sh
script -qc 'reopen scan db archive' /dev/null </dev/null | (sleep 15; cat >/dev/null) &
sleep 2; time put supplies a 1
```
The put should wait a second at most, as it does if the scan's output is a pipe or a Unix socket. It
waited 13 s, until the reader woke. With the output on an unread terminal or TCP socket, it was
still waiting after 20 s, in three tries of three for each. This is standard output, where bug 4
above is standard error.

**4. Once the log's disk fills, no table can be read, and `trim` can't free it.** I gave DB/log/
50 MB, by failing the writes past that with "disk full" at the system calls. Put 1,000 values of
10 KB, back up, and go on putting until a put exits 3. A trim should then discard the 10 MB that no
file needs, and the committed rows should still be readable. But `trim`, `status`, `scan`, `ship`
and `backup` all exit 3 with "the disk is full". With 1 MB more room, the trim freed the 10 MB. On a
disk of its own, as README.md advises, there's nothing to delete for that room but the log itself.

**5. Small rows take minutes to load beside large values.** Put 100 values of 2 MB, with keys p00 to
p99. Then, in one transaction, put 200,000 rows with the value `note`, in the order p00/0000,
p01/0000, … p99/0000, p00/0001 and so on. That should take about a second: it's 0.2 s in an empty
table, and 0.9 s in this one if the lines are sorted. It took 2 min 41 s, holding the database.

### Known gaps that could hurt, for the owner to decide

README.md or NOTES.md allows each of these, or says nothing of it, and I saw each happen.
- **A new site counts backups that it has never seen.** Back up to `offsite`, change the archive,
  back up to `onsite`, and ship to `offsite`. A site made from `offsite` then trims as if it had
  `onsite`, which the disaster may have taken. If it loses the archive before its own first backup,
  the restore from `offsite` is refused as too old.
- **A file that's still being copied is called open,** if the copier gives it its full size first.
  A read then renames it to NAME.damaged, and it stays "damaged" once the copy has finished whole.
- **README.md's pipeline commits half a table** if its scan meets a damaged page. It copied 48 rows
  of 100, printed `committed t` and exited 0, with the scan's complaint on standard error.
- **A script that's cut short in a line runs what's left of it.** `put supplies gauze 40` without
  its last two bytes commits a 4.
- **A slow reader holds the database for the whole scan,** since it never stalls for a second. At
  100 KB/s, a `status` was still waiting behind a scan of 200,000 rows after 20 s.
- **A backup doesn't keep private files private.** With a umask of 022, a page file of mode 600 is
  copied as 644, even over a copy that was 600.
- **A restore reads the log once for each table.** With 200 one-file tables and 330 MB of log, it
  took 45 s, against 3 s for `cp` and `status`.
