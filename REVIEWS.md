# Reviews

## 2027-01-09, of 06d99d7

I tried about 1,800 random histories of writes, halts, lost files, backups with and without names to
three folders, ships, trims and new sites, with kills and disk errors at the system calls, against a
model. I also tried all of those commands at once, odd names and paths, links, files cut short or
damaged, a 200 MB value, 4,800 hourly backups, 8,000 page files, and commands piped into each other.
No table ever gave a wrong row, and no backup touched the copy of a file that wasn't named.

Each case below starts from this:
```sh
reopen init db; reopen create db supplies; reopen create db archive
put() { echo "put $*" | reopen run db; }
```

### Bugs, worst first

**1. A backup with names can make a table unrestorable from its folder, and not name it.**
README.md says that where the saved log can't be continued, the backup "says on standard error which
of the other copies may now be too old". It exits 0, so that's the only warning. In each of these,
`init site --from saved` and a restore of the table work before the last line, and not after it.

a. The database has lost its old log files. The folder had the only other copy of that log.
```sh
put archive a 1; reopen backup db saved; reopen trim db; put archive b 2
reopen backup db saved supplies; reopen backup db other supplies
ls db/log/*.log | head -n -1 | xargs rm      # all but the newest; both tables stay open
reopen backup db saved supplies
```
It should name archive.0, if it doesn't keep that log. It drops the log, and says nothing on
standard error. The restore then says "the copy is older than the log that's kept", and if
db/pages/archive.0 is lost, row b is nowhere.

b. The database's log is damaged after the last ship.
```sh
put archive a 1; reopen backup db saved; reopen trim db
put archive b 2; reopen ship db saved; put archive c 3
f=$(ls db/log/*.log | tail -1)
printf X | dd of=$f bs=1 seek=$(($(stat -c %s $f) - 30)) conv=notrunc
reopen backup db saved supplies
```
It should name archive.0. It only says "the log is damaged or missing at position 279". The folder
gave rows a and b before, and now the archive can't be restored from it at all.

c. A table was created after the folder's last backup of every file. This needs no fault.
```sh
reopen backup db saved; reopen create db wards; put wards a 1; reopen backup db saved supplies
reopen backup db offsite; reopen trim db
reopen backup db saved supplies
```
It should name wards.0, since the folder is no longer enough by itself. It says nothing on standard
error. The restore said "rebuilt wards.0 from the log alone" before, and now exits 1 with "the log
alone isn't enough, and no copy was found".

**2. An hourly backup makes a Sunday backup that broke off count for `trim`.**
```sh
put archive a 1; reopen backup db week1; reopen trim db; put archive b 2
mkdir week2; touch week2/shipped.partial     # so that the next backup fails at its end
reopen backup db week2; rm -r week2          # it exits 3, and is thrown away
reopen backup db hourly supplies; reopen trim db
rm db/pages/archive.0; reopen restore db archive --from week1
```
The restore should work, as it does without the two lines about week2. NOTES.md says that a backup
that breaks off doesn't count, and the ticket that a backup with names makes only its own files
count. But the trim says "kept 0", and the restore exits 1 with "the copy is older than the log
that's kept". A kill does the same, at any of syncs 17 to 25 of the 28 that week2's backup makes. So
does sending the hourly backup to week1. The archive can then only be had by making a new site from
the hourly backup's folder.

**3. A restore's time grows with the square of the number of files.**
Make eight tables with `--files 1000` and 5,000 small rows each, and back them up, which takes under
5 s and 95 MB. Then run `init site --from saved`, and `restore site t1 … t8 --from saved`. That
should take seconds: copying the files by `cp` and running `status` opens all eight in 0.3 s. It
took 5 min 41 s on an idle machine. One such table took 5 s, two took 15 s, and four took 57 s.

**4. A backup holds the database while its warnings go unread.**
Make a table `scans` with `--files 1000`, and put 20,000 rows in it. Back up to `saved`, change all
the rows, back up to `offsite`, and trim. Then run
`reopen backup db saved supplies 2>&1 | (sleep 15; cat)`, and 2 s later, `put supplies a 1`.
NOTES.md says that a command doesn't hold the database for a reader that has stalled, so the put
should wait a second at most. It waited 13 s, until the reader woke.

**5. A sound copy is called damaged if a backup replaces it during a restore.**
Loop `init site --from saved` and `restore site supplies archive --from saved`, while db takes
writes and backs up to `saved`. README.md allows a refusal, since the new copy is ahead of the site.
But 13 of about 2,250 restores gave the reason as "the backup's copy is damaged", which it wasn't.

### Known gaps that could hurt, for the owner to decide

README.md or NOTES.md allows each of these, and I saw each happen.
- **A Sunday backup that breaks off can leave no folder that restores the archive.** That happens if
  the hourly backups have their own folder and are followed by a trim, and the archive has changed
  since the last of them. Its new copy replaces the old one, and is ahead of both saved logs.
- **A stranded copy is named only once, with exit 0.** After `backup db saved`, a change to the
  archive, `backup db offsite` and a trim, the next hourly backup to `saved` warns. Later backups
  and ships there succeed without a word, though the archive can't be restored from it. This is
  NOTES.md's open question.
- **A ship doesn't notice a changed byte in what it shipped before.** It goes on saying "shipped the
  log", and the loss shows only when a restore needs that part.
- **A drill can take the main site's folder,** if it's a `cp -a` of the database, or if the folder
  has no owner.id. One backup from the drill, and the main site's are refused there.
- **A reported commit is dropped without a word** if, after a crash, log/mark and the last few bytes
  of the log are both lost.
- **The saved log never shrinks** if every backup names only some files, as with the archive on
  Sundays and the supplies each hour.
- **A transaction that has read a row, and waits for another command's output,** holds up every
  command until one of the two is killed.
