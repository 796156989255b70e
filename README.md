# reopen

`reopen` is a storage engine that can open after a disaster with only some of its files restored.
A hospital can use its small supply tables at once, while its huge archive is still being copied.
The recovery work for the absent files is remembered, and is done as each one comes back.

## Words used here

- A **table** has rows, each a key and a value, and keeps them in one or more **page files**.
- The **log** records every change to every table. A **checkpoint** sums up the log so far, and the
  **mark** says how far the log is known to be on the disk.
- A page file's header gives its **version**, which is how far through the log it has come. An old
  copy **catches up** by repeating the changes that it lacks.
- A page file is **away** if it's missing or can't be used. Its table is then **blocked**. A table
  is **open** once all its files have caught up and its unfinished changes are undone.
- A **site** is one database folder, written DB, with the log in DB/log/ and the page files in
  DB/pages/. A recovery site is a site of its own, even if its log came from the main one.
- A **backup folder** has copies of page files, and a copy of the log that's called its **saved
  log**, with an **index** of its files. To **ship** is to bring the saved log up to date.
- To **trim** is to discard the log that no file needs in order to catch up from its latest backup.

## A drill

Build the program, and move to an empty folder:
```sh
stet build && cp tmp/main tmp/reopen && PATH=$PWD/tmp:$PATH && cd "$(mktemp -d)"
```
Make a database, back it up, and then crash in the middle of a transaction:
```sh
reopen init db
reopen create db supplies
reopen create db archive --files 2
echo 'put supplies gauze 40' | reopen run db
reopen backup db saved
reopen run db <<END
put archive 2020 chest scans
begin transfer
transfer: put supplies gauze 0
transfer: delete archive 2020
halt
END
reopen ship db saved
```
The recovery site has only the folder `saved`. It restores the supplies and half of the archive:
```sh
reopen init site --from saved
reopen restore site supplies archive.0 --from saved
```
That last command prints:
```text
restored supplies.0
restored archive.0
archive: blocked
  archive.0 has caught up
  archive.1 is missing: restore it
supplies: open
```
The supplies work at once, and the archive opens when its other file is back:
```sh
echo 'get supplies gauze' | reopen run site   # gauze = 40
reopen restore site archive --from saved
reopen scan site archive                      # 2020 = chest scans
```

## Commands

| Command | What it does |
|-|-|
| `init DB` | Makes an empty database |
| `init DB --from FOLDER` | Makes a new site from a saved log, with every file missing |
| `create DB TABLE [--files N]` | Adds a table, in 1 to 1,000 page files named TABLE.0, TABLE.1 and so on |
| `run DB [SCRIPT]` | Runs a script, or standard input |
| `scan DB TABLE` | Prints a table's rows, in order of their keys |
| `status DB` | Says which tables are blocked, by which files and transactions |
| `backup DB FOLDER [NAME...]` | Copies these tables or files in order, or else every file, and saves the log |
| `ship DB FOLDER` | Brings the saved log up to date, and copies no page file |
| `restore DB NAME... [--from FOLDER]` | Brings back these tables or files in order, if they're missing or damaged |
| `trim DB` | Trims the log, and says what holds the rest |

The exit code is 1 for a refused request, 2 for a wrong command line, and 3 for a failing disk or a
log that can't be used. It's 4 for a blocked table or a backup that lacks a file that it was asked
for, and 141 if the output's pipe is closed.

A script has one statement on each line, and a line that begins with `#` is a comment. A key is one
word, and a value is the rest of its line.

| Statement | What it does |
|-|-|
| `put TABLE KEY VALUE`, `delete TABLE KEY`, `get TABLE KEY`, `scan TABLE` | Each is a transaction by itself, or part of one after `NAME:` |
| `begin NAME`, `commit NAME`, `rollback NAME` | Several transactions may run side by side |
| `checkpoint` | Writes all changes to the page files, committed or not |
| `halt` | Stops as a crash would, for a drill |

Commands can be piped into each other. This copies one table's rows to another. **If its scan fails,
it still commits the part that was read.** To avoid that, scan to a file first, and check the exit
code.
```sh
{
  echo begin t
  reopen scan db supplies | sed 's/^/t: put archive /; s/ = / /'
  echo commit t
} | reopen run db
```

## Keeping a backup current

```sh
reopen backup db saved && reopen trim db   # each Sunday
reopen backup db saved supplies            # each hour
reopen ship db saved                       # each minute
```
Once a backup with every file has finished, its folder alone brings back every row that was
committed before the last backup or ship that finished there. Anything later is only in DB/log/, so
mount mirrored storage there.

A backup with names leaves the folder's other copies alone, and saves the log that they need. It
warns of each file that it leaves the folder unable to restore, if the folder has a copy of it or
has ever taken a backup with every file. The hourly backups may have their own folder, and a site
that's made from it then restores the other tables from Sunday's.

A backup folder belongs to the first site that backs up there, though any site may restore from it.
Backups and ships are refused if its saved log has changes that the site's log lacks, as when log/
has been put back from a mirror that fell behind. Keep that folder, and back up to a new one.

If the log's disk fills, writes exit with 3, and the other commands still work, since the program
holds a reserve there. Back up and trim to go on.

## Limits

### These can cost rows

- **A backup that broke off at its very end can come to count.** Once any later backup finishes,
  even an hourly one, a trim discards log that your older backups need. Run a failed backup again
  before you trim or throw its folder away.
- **A Sunday backup that breaks off can leave no folder that restores a table,** if the hourly
  backups have their own folder and a trim follows them. Run it again at once, or use a new folder
  each Sunday.
- **A saved log can't be continued** if it's absent or damaged, or if the log that comes next is
  trimmed or damaged. A backup there that breaks off or lacks files may then leave some files
  unrestorable, until one with every file finishes. To keep what the folder has, use a new one.
- **A new site counts backups that it has never seen,** which the disaster may have taken. Back it
  up before its first trim.
- **After log/ is put back from a mirror, a trim can hide that a folder has newer rows,** and a
  backup then replaces them. Ship to each folder before you trim, so that the site notes its
  refusals in DB/refused.list, and keep that file.
- **Reported commits can vanish without a word** if the log's end is lost or damaged after a crash,
  and log/mark is lost, damaged or behind too. A power cut or a slow mirror can leave it behind.
  Mirror all of log/ as it's written, and ship often.
- **A ship doesn't notice a changed byte in what it shipped before,** and a backup with names misses
  a damaged page in another file's copy. Drill from the folder now and then, and back up every file
  to mend it.
- **A drill can take or spoil the main site's folder,** if it's a copy of all of DB or the folder is
  an older one with no owner.id. Make drills by `init --from`, or remove site.id from the copy, and
  back the main site up first.
- **Sites that mount one log share its record of what's backed up.** After one has backed up and
  trimmed, the others may have to restore from its folder, so keep that.
- **A script that's cut short in a line runs what's left of it,** so `put supplies gauze 40` may
  commit a 4. Put its changes in a transaction, with the `commit` last.

### These can block a table or hold up work

- **A file that's still being copied into pages/ is called open** if the copier gives it its full
  size first. A read then sets it aside as damaged until it's restored. Use `restore`, or copy under
  another name and then rename.
- **A transaction that has read or changed a row holds the database until it ends.** If it then
  waits for another command's output, every command waits until one of the two is killed. Run that
  command first.
- **A slow reader holds the database for a whole scan,** and so does a stalled terminal that its
  user may not open, as after `su`. Send a long scan to a file.
- **A restore refuses copies from a backup that's later than the site.** Drill from a copy of the
  folder, or make the site again.
- **A restore of many files or tables is slow.** It took nearly 6 minutes for 8,000 files, and 45 s
  for 200 tables with 330 MB of log, which each table reads again. Copying the files into pages/ by
  `cp` and running `status` takes seconds, though other commands wait for that.
- **Small rows load slowly among large values.** 200,000 beside values of 2 MB took nearly 3
  minutes. Sort the lines by key first.
- **A full log disk may need more room before any command works,** though no committed row is lost.
  That can follow a huge undo at a new site or in a late file, or a kill just after a change of over
  4 MB. It also happens if another program or a snapshot takes the room, or if an older version
  filled the disk. Free some room, or enlarge the disk.
- **The reserve is only for the log.** If pages/ shares the full disk, a file that can't be written
  is away, and a trim then discards nothing. Give the log a disk of its own.

### Others

- **The saved log never shrinks** if every backup names only some files. Back up every file now and
  then.
- **A backup doesn't keep private files private,** since its copies follow the umask. Set
  `umask 077`, or make the folder private.
- **A site that loses DB/site.id is a new site.** Give it a new backup folder.

## What's proved

The compiler proves these for every input. Each is about one run of the program, and takes as given
that each file has a path of its own, and that using one file touches no other.

**Tables**
- A table counts as open exactly when each of its files is present, has caught up, and has no
  unfinished changes but those of running transactions. Once the database has opened, each file
  meets that test or is counted as away.
- A statement reaches rows only in the open table that it names, and looks for a key in the file
  where it belongs. It takes a lock first, so it can't use a row that another transaction has locked
  to change, or change one that another has locked to read or scan.

**Recovery**
- A change is logged just as it's made, with the row's earlier value. A log record decodes to what
  was encoded, and updates exactly what's remembered of its file, even one that's away.
- Unfinished changes are forgotten only when they commit, or when the log says that they're undone.
- Repeating a record changes just its row, and does nothing to a file that's at or past it. After
  catching up, a file is at its recorded version or is away.
- Each step of an undo puts back the value from before the transaction's latest change that's left
  in the file, and is logged. A rollback does that in every file that's present.
- Any mix of those steps leaves a row with its last committed value once no unfinished change to it
  is left, and an undo needs no log that a trim may discard. This is proved of the steps, and not of
  the whole program. It assumes that the files and the log give back what was put in them, that the
  log only grows at its end, and that two transactions never have unfinished changes to one row.
- A script prints `committed` only once the log is synced and nothing of the transaction is left to
  undo. A checkpoint syncs the log before it writes to a page file.

**The log**
- A trim keeps every change since a file last counted as backed up, every unfinished change, and the
  log after the checkpoint. It discards nothing while it finds a file away, and doesn't pass the
  place that a successful backup records as the end of its saved log.
- A log that ends before its checkpoint or its mark doesn't open, and a sync moves the mark only
  after the log is on the disk.
- A file only counts as part of the log if it has exactly the name for its position.

**Restores and backups**
- A restore puts its copy in place only if it has found the file missing, partly copied or damaged.
  Its check only calls a file sound after reading it without a fault, and only holds the database if
  that reading fails.
- Neither a restore nor a backup replaces a file whose header, when it looked, named another
  database or file, or was ahead of the log.
- A file only counts as backed up once it has been copied, and a half-written header is finished
  before that.
- A backup or a ship writes copies or log only after finding that its site owns the folder, and
  taking a folder never replaces an owner.
- A backup's names are accepted exactly when each is a table or a file, and before its folder is
  made. It copies only named files, and only succeeds once it has copied them all. Copying a file
  writes to no other file's copy. Beyond recovery, it reads rows only while it copies a named file
  or saves a checkpoint.

**The saved log**
- A ship adds to it only once a comparison has said that the site's log leads on from it. It only
  succeeds once the saved log's index lists all the log that it saw, and the files listed before.
- A backup only goes on past a saved log if that comparison passes, or if it hasn't found the saved
  log among those refused.
- Only a backup that has copied every file starts it afresh, and old log is removed only after the
  new index is saved.
- `init --from` makes DB a database only once it has found it unused, copied the saved log and
  removed any old site's id. The new site starts from just what the index says.

## What's only tested

Nothing else is proved, and that includes the program's main promises:
- The whole program keeps committed rows, and no others, through kills, power cuts and restores in
  any order. It's compared with a plain model over random histories, and tried with simulated faults
  and real kills.
- A backup folder alone gives the rows of the time that it says. That's tested in the same ways.
- A full log disk can be freed, and loses no row. That hasn't been tried on a real full disk.

These are only tested too:
- **Tables.** Work that's allowed gets done, a scan gives every row in order, and locks last until
  their transaction ends.
- **The log.** What's remembered outlasts a run, the mark keeps up, a trim frees what it may, and no
  command touches a file of yours in log/ or shipped/.
- **Restores.** Headers are read rightly, and each file that's called "already there" has had every
  page in use checked.
- **Backups.** Sites get different ids and keep them, and a copy with another history is spared. A
  backup with names keeps their order, touches no other copy as it saves the log, reads no other
  file's rows, and names just the files that its folder can't restore.
- **The saved log.** The comparison gives the right answer, and a refusal is remembered and heeded.
  A backup keeps enough log and holds a trim back, even if it lacks files or breaks off.
  `init --from` leaves the folder unchanged.
- **Waiting.** Commands can run at once, and get their turn between a restore's files. They don't
  wait for a ship, a stalled reader or a script that has only begun.
- **The rest.** Tests alone cover the file formats, the tree, the scripts' syntax, the reports'
  wording, and how much a restore or a ship reads.

Some things are checked as the program runs. Pages, log records, the checkpoint, the mark, an index,
a backup's new copies and newly shipped log are checked by their checksums. So is a file's history
as it catches up. An undo that reads another file's or transaction's record panics.

## Finding your way in the code

NOTES.md has the rules that must always hold, and the finer ones. `stet prove` checks the proofs,
and `stet test --scripts` runs the tests, along with the scripts in test/ that try large inputs.

| Subject | Code in src/, as NAME.stet | Tests in src/, as NAME.tests |
|-|-|-|
| Opening and recovery | database, ledger, redo, undo_proof | database, model, report |
| Scripts | session, transactions, locks | main, session, locks |
| The log and its disk | log, log_mark, reserve | log, lost_log, full_log, other_files, mounts, links |
| Restores | restore | restore, damage, overwrite, effort |
| Backups and trims | backup, backup_folder, retention, stranded | backup, backup_names, trim, stranded |
| The saved log | shipped, shipping | shipped, shipping |
| Whether it may be continued | continuing, lineage, known_forks | lineage, known_forks |
| Sites | site, creation | sites, creation |

The tests share their helpers in src/commands.tests and src/segments.tests.
