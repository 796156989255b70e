# Notes

README.md defines the words that are used here, and gives the limits of these rules.

## Rules that must always hold
1. Once I'm told that a transaction committed, all its rows survive any kill, power cut, restore or
   full log disk, even if other commands ran between its `begin` and its first change.
2. I never see a change from a transaction that didn't commit, however late its file comes back.
3. A table opens only when all its files have caught up and its unfinished changes are undone. It's
   then open for new work, whatever else is still missing.
4. No trim discards log that a file needs, missing or not, or that the latest finished backup's
   folder lacks, even on a full disk.
5. Any order of restoring the files, with any kills between, ends with the same rows.
6. A damaged, partly copied or wrong file is reported, and never read as if it were right. A restore
   never says "already there" of one with a damaged page in use, and never replaces a sound one.
7. No site's backup or ship changes a backup folder that belongs to another site, even with kills,
   or with both running at once.
8. Once a backup with every file has finished, its folder alone brings back every row committed
   before the last backup or ship that finished there. No kill, power cut or trim changes that. But
   where the saved log can't be continued, a backup that breaks off or lacks files may leave some
   unrestorable from that folder.
9. The open tables of a site made from a folder start with exactly the rows committed up to one
   moment, the same for all of them.
10. A backup with names never writes, replaces or removes the folder's copy of a file that wasn't
    named. Beyond the recovery that any command does, it reads no rows of that file.
11. No file of mine in log/ or shipped/ is read as log, changed or removed.
12. A saved log that was refused for changes that my log lacks is never replaced while my log lacks
    them.

## Other rules that a user would notice

### Scripts
- A table's name is 1 to 64 lower-case letters, digits and underscores, and a transaction's can't
  begin with `#`. Scripts are UTF-8, and keys are ordered by their bytes. A value can't be empty,
  and the spaces around it are dropped.
- A script stops at its first refused line, and its open transactions are rolled back. They're also
  rolled back if it ends without ending them, and it then exits with 1.
- A scan locks every row that the table has or might have.
- A commit syncs once, and log/mark isn't synced with it. One that ends with a disk error or a kill
  may or may not have happened.

### Taking turns
- A script holds the database while it has lines ready to run. A transaction that has only begun
  sees what others commit before its first read or change.
- Other commands also wait while one file's unfinished changes are undone, and while a backup runs.
  They only wait for a restore's check of a file if that's damaged, or is changed as it's read.
- Between one file and the next, a restore waits for every command that was already waiting. It
  stops waiting for one that leaves the database unused for a second, as a suspended one does.
- Ships and backups to one folder take turns, and don't hold the database while they wait.
- Once a reader has stalled for a second, the rest of the output goes to a nameless file in DB,
  which needs room for it, and is delivered from there. Standard error isn't waited for at all: what
  its reader has no room for comes with the next warning, or as the command ends.
- Folders that have the same log mounted take turns too, and each catches its own page files up. A
  trim only knows which files are away in the folder where it's run.

### Damage and loss
- A damaged page is found when it's read, or when a restore names its file, but not by `status`. The
  file is then renamed to NAME.damaged, and its table is blocked until it's restored.
- A change to bytes that no read uses isn't damage. Nor is one to just one of a file's two headers,
  which a restore mends from the other.
- If a page file can't be read or written, or its header changes under a run, its table is blocked
  for that run, with a message on standard error. A restore exits with 3 if it can't read the pages
  of a file that's there, or can't open that file to write.
- Damage to the log after its checkpoint stops the whole database, and so does the loss of its end
  or of its newest files. Damage or a disk error before the checkpoint blocks only the files that
  read that part to undo or to catch up, and catching up reads from the start of one of the log's
  files.
- A log with no mark opens. A power cut never leaves the mark behind by a whole file of log with a
  commit that was reported.
- If log/checkpoint is lost, but a file of the log or the mark is there, even an empty one, `init`
  is refused, and every other command exits with 3 and says that the checkpoint is missing.
- The reserve, log/reopen.reserve, is about 0.5 to 5 MB, plus the undo of the running transactions.
  A write or a `create` is refused that much sooner. It holds no data, so a mirror may leave it out,
  and any command that opens the database makes it again if there's room.
- On a full log disk, each backup uses a little of the reserve until a trim frees some log. Backups
  of only some files exit with 3 after about 100, which leaves room for some 30 of every file.

### Restores
- A file that the backup lacks is rebuilt from the log alone, if the log goes back far enough. A
  copy that needs log which has been trimmed is refused.
- A restore stops at the first file that it can't restore. One that's killed copies afresh the files
  that weren't in place yet. That's one large file, or up to 100 of a table's that together are no
  larger than the log or 32 MB.
- No command overwrites a page file from another database, or one that's ahead of the log, so long
  as its header can be read. That goes for NAME.damaged too, and until such a one is moved, nothing
  else takes its name.

### Backups and trims
- A backup that copies every file there is counts as a backup with every file, even with names. It
  replaces the saved log, whatever state that's in, and drops what its copies don't need.
- A backup leaves out the files that are away, and has still finished. Only the files that it copied
  count for `trim`. With names, it copies each file once, and a table's in order of their numbers.
- Any backup that lacks files, away or unnamed, saves all the log that's kept, and drops none of the
  saved log that it can continue. But if it has every named file and can continue the saved log, it
  adds no log from before that one's start. It saves damaged log too, and says so on standard error.
  A disk error in log that a backup has to read stops it, with 3.
- A backup that breaks off lets go of no log by itself, though it may have brought the saved log up
  to date. But if it had made all its copies, they can count for `trim` once a later one finishes.
- A trim says so when it keeps log only because the latest finished backup's folder lacks it.
- A backup doesn't replace a copy with changes that the log lacks, or one whose last change is in a
  damaged part of the log. A copy from before the log that's kept can't be checked, and is replaced
  unless it has been refused.
- Each backup with names that finishes, with 0 or with 4, warns on standard error of each file that
  its folder can't restore, if the folder has a copy of it or has ever taken a backup with every
  file. That doesn't change its exit code, or hold the database. A copy that's cut short or can't be
  read counts as unrestorable.
- An older folder with no FOLDER/scope is taken to have had a backup with every file, if it has a
  copy of each file but those that were created in its saved log.

### Ships and saved logs
- A ship copies only the log that's new, and doesn't count as a backup.
- A ship says to back up there first if the folder has no owner.id or no index of a saved log, or if
  a trim has discarded log that the folder lacks. If another part of the saved log is missing or cut
  short, or its index is damaged, it exits with 3.
- A saved log has changes that DB's log lacks if it's another database's, or has any record that
  DB's lacks, even a backup's own. If its index is lost or damaged, it can't be checked, and a
  backup replaces it unless it has been refused. If the log that's new is damaged, a backup checks
  it as it does copies.
- When a ship or a backup is refused for what a folder has, the site remembers each of its copies
  that couldn't be replaced, and its saved log if that couldn't. They're known by their contents,
  wherever they're moved, and stay refused until the log is seen to have their changes. The folder
  isn't changed. If the refusal can't be saved, the command exits with 3.

### Sites and folders
- A site stays the same site when it's renamed or loses pages/, and after a plain `init`. Any other
  site's backup or ship to its folder is refused.
- A folder becomes a site's just before its first copy is made, so a backup that then breaks off or
  lacks some files has still taken it. A folder that's nobody's is left as it is by a backup that
  finds any copy or the saved log in its way, or that has files to copy but finds them all away. The
  copy of a file that wasn't named is never in its way.
- `init --from` says on standard error what time its log is as of, in UTC. It may run while the
  folder is taking a ship or a backup. If part of shipped/ hasn't arrived, or its index is damaged,
  it exits with 3 and can be run again. Other damage blocks only the files that need that part.
- An empty shipped/ is no saved log. What an `init --from` leaves when it's killed is no database,
  and either kind of `init` clears it away.
- The log's files are named by exactly 18 digits and `.log`. The program's other names are
  `checkpoint`, `checkpoint.partial`, `mark`, `lock`, `queue` and `reopen.reserve` in log/, `index`
  in shipped/, and a hidden one for each file while it's being saved. A file with any other name is
  mine.
- log/ and pages/ may each be a mounted disk. A symbolic link that leads out of DB, or out of a
  backup's folder, is refused. For log/, that exits with 3 and says to mount the disk there.
