# Notes

## Rules that must always hold
1. Once I'm told that a transaction committed, its rows survive any kill, power cut or restore.
2. I never see a change from a transaction that didn't commit, however late its file comes back.
3. A table opens only when all its files have caught up and its unfinished changes are undone.
4. A table whose own files are back is open for new work, whatever else is still missing.
5. Log that a missing file needs is never discarded.
6. Any order of restoring the files, with any kills between, ends with the same rows.
7. A damaged, partly copied or wrong file is reported, and never read as if it were right.
8. No site's backup or ship changes a backup folder that belongs to another site, even with kills,
   or with both running at once.
9. What I'm told is committed is all there, even if other commands ran between its `begin` and its
   first change.
10. A restore never says "already there" of a file with a damaged page in use, and never replaces a
    sound one.
11. Once a backup with every file has finished, its folder alone brings back every row committed
    before the last backup or ship that finished there. No kill, power cut or trim changes that. But
    where the saved log can't be continued, a backup that breaks off or lacks files may leave some
    unrestorable from that folder.
12. The open tables of a site made from a folder start with exactly the rows committed up to one
    moment, the same for all of them.
13. A trim never discards log that the latest finished backup's folder lacks.
14. A backup with names never writes, replaces or removes the folder's copy of a file that wasn't
    named.
15. Beyond the recovery that any command does, a backup with names reads no rows of a page file that
    wasn't named.
16. No file of mine in log/ or shipped/ is read as log, changed or removed.
17. A saved log that was refused for changes that my log lacks is never replaced while my log lacks
    them.
18. A full log disk loses no committed row, and never makes a trim discard log that a file needs.

## Other rules that a user would notice
- There's one log for all the page files, and it has to survive, or else a backup folder does. Any
  of the page files may be lost.
- No log at all is discarded while any file is away, since nobody knows which copy will turn up.
- A remembered transaction blocks only the tables where it still has changes to undo.
- Other commands wait while one file's unfinished changes are undone (5 s for a million), while a
  file that's copied into pages/ by hand catches up at the next command, and while a backup runs.
- The log is kept back to each file's latest backup, so it grows until `backup` and then `trim` are
  run. After that trim, an older backup of a file that has changed is refused.
- A backup leaves out the files that are away, so keep the earlier backup that has them. One that
  lacks files has finished, and drops none of the saved log that it can continue.
- A backup that breaks off lets go of no log by itself, though it may have brought the saved log up
  to date. But if it had made all its copies, they count for `trim` once any later backup finishes.
- A backup that lacks files saves all the log that's kept, so that any of their earlier backups can
  be used. It saves damaged log too, and says so on standard error. A disk error in log that a
  backup has to read stops it, with 3.
- A backup that copies every file there is counts as a backup with every file, even with names. Any
  other backup with names saves the log as one that lacks files does, except that if it has every
  named file and can continue the saved log, it adds no log from before that one's start.
- A backup with names looks for files that its folder can't restore once it has finished, with 0 or
  with 4, and has let go of the database. A copy that's cut short or can't be read counts as one.
  Ships, and backups without names, don't look.
- FOLDER/scope says whether the folder has ever taken a backup with every file. An older folder is
  taken to have, if it has a copy of each file but those that were created in its saved log.
- A ship or a backup that's waiting for its turn with a folder doesn't hold the database.
- A trim keeps what the latest finished backup's folder lacks even if no file needs it, and then
  says so. That takes a backup that broke off at its end, or 4 MB of log with only new tables.
- A ship to a folder with no owner.id, or whose saved log has lost its index, says to back up there
  first. If another part is missing or cut short, or the index is damaged, it exits with 3. It
  only looks at the sizes of what was shipped before, so it misses other damage there.
- A saved log has changes that DB's log lacks if it's another database's, or has any record that
  DB's lacks, even a backup's own. If its index is lost or damaged, it can't be checked, and a
  backup replaces it unless it has been refused. If the log that's new is damaged, it's checked as a
  backup's copies are.
- When a ship or a backup is refused for what a folder has, the site remembers each of its copies
  that couldn't be replaced, and its saved log if that couldn't. They're known by their contents,
  wherever they're moved, and the folder isn't changed. If that can't be saved, it exits with 3.
- An empty shipped/ is no saved log. What an `init --from` leaves when it's killed is no database,
  and either kind of `init` clears it away. A plain `init` keeps an old site's id.
- A folder becomes a site's just before its first copy is made, so a backup that then breaks off or
  lacks some files has still taken it. A folder that's nobody's is left as it is by a backup that
  finds any copy or the saved log in its way, or that has files to copy but finds them all away. The
  copy of a file that wasn't named is never in its way.
- A file that the backup lacks is rebuilt from the log alone, if the log goes back far enough.
- A restore stops at the first file that it can't restore. One that's killed copies afresh the files
  that weren't in place yet. That's one large file, or up to 100 of a table's that together are no
  larger than the log or 32 MB.
- A restore replaces only a file that's missing, partly copied or damaged. No command overwrites a
  page file from another database, or one that's ahead of the log, so long as its header can be
  read. That goes for NAME.damaged too, and until such a one is moved, nothing else takes its name.
- A backup doesn't replace a copy with changes that the log lacks, or one whose last change is in a
  damaged part of the log. A copy from before the log that's kept can't be checked, and is replaced
  unless it has been refused.
- A damaged page is found when it's read, or when a restore names its file, but not by `status`. The
  file is then renamed to NAME.damaged, and its table is blocked until it's restored.
- A change to bytes that no read uses, in a free page or after a page's contents, isn't damage. Nor
  is one to just one of a file's two headers, which a restore mends from the other. A restore exits
  with 3 if it can't read the pages of a file that's there, or can't open that file to write.
- If a page file can't be read or written, or its header changes under a run, its table is blocked
  for that run, with a message on standard error. What was committed is in the log, so it stands.
- Damage to the log after its checkpoint stops the whole database, and so does the loss of its end
  or of its newest files. Damage or a disk error before the checkpoint blocks only the files that
  read that part to undo or to catch up, and catching up reads from the start of one of the log's
  files.
- A lost log/checkpoint isn't rebuilt. If a file of the log or the mark is there, even an empty one,
  `init` is refused, and every other command exits with 3 and says that the checkpoint is missing.
- A commit syncs once, so the mark isn't synced with it. A log with no mark opens.
- A lost end is known by log/mark, which says how far the log was synced. Commits since the
  checkpoint can still be dropped without a word if the log's end is lost or damaged and:
  - the power was cut too. The mark may then be behind, though never by a whole file with a
    commit that was reported.
  - the mark is lost, damaged or as old as the rest, as in a mirror that fell behind.
- A `create` is refused on a full log disk, as a write is. log/reopen.reserve holds no data, so a
  mirror may leave it out. Any command that opens the database makes it again if there's room.
- A commit that ends with a disk error or a kill may or may not have happened.
- A script stops at its first refused line, and its open transactions are rolled back. They're also
  rolled back if it ends without ending them, and it then exits with 1.
- A transaction is refused a row that another has changed, and can't change one that another has
  read. A scan counts as reading every row that the table has or might have.
- Commands take turns. A script holds the database while it has lines ready to run. A transaction
  that has only begun sees what others commit before its first read or change.
- Between one file and the next, a restore waits for every command that was already waiting. It
  stops waiting for one that leaves the database unused for a second, as a suspended one does.
- A command doesn't hold the database for a reader that has stalled, whether it's a pipe, a terminal
  or a socket. After a second, the rest of its output goes to a nameless file in DB, which needs
  room for it, and is delivered from there. Standard error isn't waited for at all: what its reader
  has no room for comes with the next warning, or as the command ends.
- A terminal that the command's user isn't allowed to open, as after `su`, can only be written to
  in a way that may wait. So pipe a long output through `cat` there.
- Folders that have the same log mounted take turns too, and each catches its own page files up. A
  trim only knows which files are away in the folder where it's run.
- The log's files are named by exactly 18 digits and `.log`. The program's other names are
  `checkpoint`, `checkpoint.partial`, `mark`, `lock`, `queue` and `reopen.reserve` in log/, `index`
  in shipped/, and a hidden one for each file while it's being saved. A file with any other name is
  mine.
- log/ and pages/ may each be a mounted disk. A symbolic link that leads out of DB, or out of a
  backup's folder, is refused.
- A table's name is 1 to 64 lower-case letters, digits and underscores. Scripts are UTF-8, and keys
  are ordered by their bytes. A value can't be empty, and the spaces around it are dropped.
