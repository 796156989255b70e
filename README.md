# reopen

A storage engine that reopens after a disaster with only some of its files. Each table is spread
over page files, and all of them share one log. Tables whose files are back take new work at once.
The recovery work for the other files is remembered, and is done as each one is restored.

Build it with `stet build`, which writes tmp/main. Below, that program is called `reopen`.

## A drill

```sh
reopen init db
reopen create db supplies
reopen create db archive --files 2
echo 'put supplies gauze 40' | reopen run db
reopen backup db saved

# More work, and then a crash in the middle of a transaction.
reopen run db <<END
put archive 2020 chest scans
begin transfer
transfer: put supplies gauze 0
transfer: delete archive 2020
halt
END

# Run this every minute, to keep the folder current.
reopen ship db saved

# The recovery site has only that folder, and can start once saved/shipped/ has arrived.
reopen init site --from saved                 # the log is as of 2027-01-09T10:04:57.565888Z
reopen restore site supplies archive.0 --from saved
```
That last command prints:
```text
restored supplies.0
restored archive.0
archive: blocked
  archive.0 has caught up
  archive.1 is missing: restore it
supplies: open
```
```sh
echo 'get supplies gauze' | reopen run site   # gauze = 40
reopen restore site archive --from saved
reopen scan site archive                      # 2020 = chest scans
```

## Commands

| Command | What it does |
|-|-|
| `init DB` | Makes an empty database in the folder DB |
| `init DB --from FOLDER` | Makes a new site from a backup's saved log, with every file missing, and prints the status |
| `create DB TABLE [--files N]` | Adds a table, in 1 to 1,000 page files named TABLE.0, TABLE.1 and so on |
| `run DB [SCRIPT]` | Runs a script, or standard input |
| `scan DB TABLE` | Prints a table's rows, in order of their keys |
| `status DB` | Says which tables are blocked, by which files and transactions |
| `backup DB FOLDER [NAME...]` | Copies these tables or files in the order given, or else every file, checks the copies, and saves the log in FOLDER/shipped/ |
| `ship DB FOLDER` | Brings that saved log up to date, and copies no page file |
| `restore DB NAME... [--from FOLDER]` | Brings back tables or files in the order given, and prints the status |
| `trim DB` | Discards the log that no file needs, and says what holds the rest |

The exit code is 1 for a refused request, 2 for a wrong command line, 3 for a failing disk, a
damaged log, a lost checkpoint, an incomplete saved log or a log/ that's a link out of DB, and 4 for
a blocked table or a backup that lacks files it was asked for. It's 141 if the output's pipe is
closed.

Commands can be piped into each other. This copies one table's rows to another, in one transaction:
```sh
{
  echo begin t
  reopen scan db supplies | sed 's/^/t: put archive /; s/ = / /'
  echo commit t
} | reopen run db
```
A script that's waiting for input holds up no other command, so long as none of its running
transactions has read or changed anything. Once one has, the script holds the database until that
transaction ends. If its next lines then have to come from another command on the same database,
both wait forever, and so does every other. So run such a command before the first read or change.

A script has one statement on each line, and a line that begins with `#` is a comment, so a
transaction's name can't begin with one. A key is one word, and a value is the rest of its line.

| Statement | What it does |
|-|-|
| `put TABLE KEY VALUE`, `delete TABLE KEY`, `get TABLE KEY`, `scan TABLE` | Each is a transaction by itself, or part of one after `NAME:` |
| `begin NAME`, `commit NAME`, `rollback NAME` | Several transactions may run side by side |
| `checkpoint` | Writes all changes to the page files, committed or not |
| `halt` | Stops as a crash would, for a drill |

## Backing up only some tables

```sh
reopen backup db saved && reopen trim db   # each Sunday
reopen backup db saved supplies            # each hour
```
`backup` takes tables or page files, as `restore` does. It copies just those, each once, and a
table's files go in order of their numbers. It leaves the folder's other copies alone, and saves
their log, so the folder above stays enough by itself. Only the files that it copied count as backed
up for `trim`.

It exits with 0 if it has copied every file that was named, whatever else is away, and with 4 if it
has left out a named file that's away. A name that's no table or file is refused before the folder
is made or changed.

The hourly backups can have a folder of their own. A site that's made from it then restores the
other tables from Sunday's. That folder gets all the log that's kept, so trim after Sunday's backup.

A backup with names says on standard error which files it leaves its folder unable to restore, if
the folder has a copy of them or has ever taken a backup with every file:
```text
that folder can't restore wards.0, so back it up there
```
That doesn't change its exit code, and each later one there says so again, until the folder can
restore the file. It reads the other copies' headers and the saved log that they need, with the
database closed. It doesn't read their rows, so it misses a damaged page in one.

With two million rows in the archive, a backup of every file took about 1 s, and one of the supplies
0.01 s. With the archive's 330 MB of log untrimmed, one to a folder of its own took about 1 s the
first time, and under 0.2 s after that. One to Sunday's folder took up to 0.3 s after the first.

## A backup folder is enough by itself

Once a backup with every file has finished, its folder alone brings back every row that was
committed before the last backup or ship that finished there. `init --from` says on standard error
what time that was, in UTC, and `restore` undoes what was unfinished then.

- **A backup with every file** replaces the saved log, whatever state it's in, and drops what its
  copies don't need. One that lacks files, because they're away or weren't named, saves the log for
  their earlier backups too.
- **A ship** copies only the log that's new. Other commands go on meanwhile, except that ships and
  backups to one folder take turns. It isn't a backup, so it lets go of no log, and the saved log
  grows until the next backup.
- **A ship says to back up there first** if no backup has saved a log in the folder, or if a trim
  has discarded log that the folder lacks. That can happen after a backup to another folder, so ship
  to the latest backup's.
- **Both are refused** if the saved log has changes that the database's lacks, as when log/ has been
  put back from a mirror that fell behind. Keep that folder, and back up to a new one. The site
  remembers this in DB/refused.list, so the folder stays refused after any trim, until the log is
  seen to have its changes.
- **`init --from`** only reads the folder, which may be taking a ship or a backup. If part of
  shipped/ hasn't arrived, or its index is damaged, it exits with 3 and can be run again. Other
  damage blocks only the files that need that part.

There are three limits:
- A folder that wasn't tried before the trim may no longer be told from a healthy one that's only
  behind, and a backup then replaces what it has. So after putting log/ back, ship to each folder
  before the next trim. The same goes for a site that has lost refused.list.
- The saved log can't be continued if it's absent or damaged, or if the log that comes next has been
  trimmed or damaged. Then a backup that breaks off or lacks files may leave some files
  unrestorable from that folder, until a backup with every file finishes there. To keep what such a
  folder has, back up to a new one. A backup with names still succeeds there, and names those files.
- A later backup's copies may be ahead of a site that has already been made, and its restore then
  refuses them. So while the main site is still backing up, drill from a copy of the folder, or
  make the site again.

## When the log's disk fills

Writes exit with 3, and every other command still works. So back up, trim, and go on:
```sh
reopen backup db saved && reopen trim db
```
Those commands have to write a little to the log's disk too, so DB/log/reopen.reserve holds room for
them. It's about 0.5 to 5 MB, and grows by what it would take to undo the running transactions. A
write is refused that much sooner, so even a transaction that fills the disk by itself is undone.

In these cases the disk may need more room before any command works. No committed row is lost.
- There's a huge transaction to undo that the reserve didn't grow for, as at a site made by
  `init --from`, or when a file that was away comes back after the disk has filled.
- A run is killed, or the power fails, just as it has logged a change of over 4 MB.
- Another program takes the room while a command is using it, or the disk keeps what's removed, as
  one with snapshots does.
- The disk was filled by an older version, which kept no reserve. It then needs a few KB, or up to
  4 MB if a transaction was cut off, and room to undo that.
- Each backup uses a little of the reserve until a trim frees some log. Backups with names exit with
  3 after about 100, which leaves room for some 30 of every file.

The reserve is only for the log. If pages/ shares its disk, a file that can't be written there is
away for that run, and a trim then discards nothing.

## Sites and their backups

Each database folder is a site of its own, even if its log is a copy of another's, or is the same
log mounted. It stays that site when it's renamed or loses pages/. A backup folder belongs to the
first site whose backup it accepts. Any other site's backup or ship is refused, and it has to use a
new folder, but any site may restore from any folder. `init --from` always makes a new site.

A site is known only by DB/site.id, which its first backup makes, and a folder's owner by the copy
of that in FOLDER/owner.id. So there are limits:
- A copy of the whole database folder counts as the same site, and can spoil its backups. Use
  `init --from` for a drill, or remove site.id from the copy.
- A site that loses site.id is a new site, and needs a new backup folder.
- A folder with no owner.id, as older ones have, goes to whichever site backs up there first, even a
  drill. So back the main site up to it before any drill does.
- Sites that have one log mounted share its record of what's backed up. After one has backed up and
  trimmed, the others may have to restore from its folder.

## How it works

- **DB/log/** has the only copy of what's been committed since the last ship, so keep it on mirrored
  storage. Mount that storage there, since a link to it is refused. It has every change with the
  row's earlier value, and a checkpoint that says what version each file should be at and what's
  unfinished in it (src/log.stet, src/ledger.stet).
  Its mark says how far it was synced, so that a lost end is noticed (src/log_mark.stet), and
  its reserve holds room for when the disk fills (src/reserve.stet).
- **FOLDER/shipped/** has copies of the log's files, and an index that's saved last and says how
  much of them counts (src/shipped.stet). A backup brings it up to date before it replaces any copy.
  New log is only added once it's seen to lead on from what's there (src/lineage.stet), and what has
  been refused is remembered (src/known_forks.stet).
- **DB/pages/** has the page files. Each is a copy-on-write B+ tree with checksums, and is always
  whole at some version (src/page_file.stet).
- **Every opening recovers** the files that are present. It redoes what they lack, and undoes their
  unfinished changes. Undoing is logged, so it goes on from where a kill left it
  (src/database.stet).
- **A restore** reads each named file that's already there in full, and restores it if it's damaged.
  Other commands only wait for that if the file is damaged, or is changed as it's read.
- **A file that's restored** is copied and caught up in DB/pages/restoring/, while other runs work.
  The database is only held to put it in place and undo its unfinished changes. A table's small
  files catch up together, and are put in place one at a time (src/restore.stet). Commands that
  are waiting get their turn between one file and the next (src/turns.stet).

On a four-core machine, a million rows of 115 bytes load in random order in 6 s. After a crash in a
transaction that had changed all of them, a small table was restored and open in 0.02 s, and the
large one in 6 s more. No command took over 140 MB. The 310 MB of log for two million rows was
shipped in 1.4 s, while a put took 0.02 s, and made a new site in 1 s. The next ship took 0.02 s.

## What's proved

A file is *away* if it's missing or can't be used, and its *version* says how far through the log it
has come. Three things are only tested, for all the rules below:
- What the disk holds after a kill or a power cut. The proofs are about one run.
- That work which is allowed gets done: a sound file isn't counted as away, a free row can be
  locked, a trim frees what it may, and a backup with names succeeds while other files are away.
- That each file has a path of its own, and that reading or writing one file touches no other.

**Opening a table**
- A table counts as open exactly when each of its own files is present, is at the version that's
  recorded for it, and has no unfinished changes but those of running transactions.
- Once the database has opened, each file either meets that test or is counted as away.
- A `get`, `put`, `delete` or `scan` reaches rows only if the table that it names is open, and only
  in that table's files. The first three use the file where the key belongs. That a scan gives every
  row, in order, is only tested.
- Each of them takes a lock first. It can't use a row that another transaction has locked to change,
  or change one that another has locked to read or scan. That locks are held until the transaction
  ends is only tested.

**What's remembered**
- Each log record updates exactly what's remembered of a file, even one that's away: its latest
  version, its first change since its backup, and each transaction's unfinished changes in it.
  Saving this and reading it back between runs is only tested.
- A transaction's unfinished changes in a file are forgotten only when it commits, or when the log
  says that the last of them has been undone.

**Redo, undo and commit**
- A change is logged just as it's made to the file, with the value that was read from the row and a
  link to its transaction's change before. A log record decodes to what was encoded.
- Redoing a record changes just its row, to just its value, and does nothing to a file that's at or
  past it. After catching up, a file is at its recorded version, or is away. That it was given each
  of its own records, and no others, is checked each time, by a checksum of its history.
- Each step of an undo takes the transaction's latest change that's left in the file, puts back the
  earlier value, and is logged. A rollback undoes its transaction in every file that's present.
- Any mix of such changes, undos and commits leaves a row with its last committed value, once no
  unfinished change to it is left, and an undo needs no log that a trim may discard. This is proved
  of those steps (src/undo_proof.stet), and not of the program as a whole. It takes as given that
  the files and the log give back what was put in them, that the log only grows at its end, and that
  two transactions never have unfinished changes to one row.
- A script prints `committed` only after the commit has returned. By then nothing of the transaction
  is left to undo, and the log is synced to its end. A checkpoint syncs the log before it writes to
  a page file.

**Keeping the log and the files**
- A trim keeps every change since a file last counted as backed up, every unfinished change, and the
  log after the checkpoint. It discards nothing while it finds a file away.
- A file only counts as backed up once it has been copied, and the copy's checksums are checked each
  time. It isn't proved that the backup then finished: one that broke off at its very end can come
  to count (see REVIEWS.md), so run it again before you throw its folder away.
- A backup that succeeds records where its saved log ends, and a trim doesn't pass what's recorded.
  That this outlasts the run, and holds for a backup that exits with 4 or breaks off, is only
  tested.
- A log that ends before its checkpoint or its mark doesn't open, and a sync moves the mark only
  after the log is on the disk. That the mark keeps up is only tested, and NOTES.md has its limits.
- A file only counts as one of the log's segments if its name is exactly the one for its position.
  That no command touches any other file of yours in log/ or shipped/ is only tested.
- A restore puts its copy in place only if, holding the database again, it has found the file
  missing, partly copied or damaged.
- A restore's check only calls a file sound after reading it without a fault, and only holds the
  database if that reading fails. That it reads every page in use, and that every file that's called
  "already there" has had that check, are only tested.
- Neither a restore nor a backup replaces a file whose header, when it looked, named another
  database or file, or was ahead of the log. Reading the header is only tested, and so is sparing an
  earlier copy with another history.
- A backup finishes a file's half-written header before it copies the file.
- A backup copies no file, and doesn't succeed, until it has read the folder's owner and found its
  own site's id. Taking a folder never replaces an owner. That sites get different ids and keep
  them, even with kills or two backups at once, is only tested.

**A backup with names**
- Names are accepted exactly when each is a table or a file, and a backup doesn't make its folder
  until then. They stand for all the files named and no others, each once. Their order is only
  tested.
- It copies only named files, and only succeeds once it has copied them all.
- It leaves the folder's other copies alone. What's proved is that copying a file writes only to
  that file's path there, and to a temporary one beside it. That taking the folder and saving the
  log touch no copy is only tested.
- Beyond recovery, it reads no rows of a file that wasn't named. What's proved is that it reads rows
  only while it copies a named file or saves a checkpoint. Whose rows those two read is only tested.

**The saved log**
- A ship writes to a folder only after it has read the folder's owner and found its own site's id,
  and has compared the saved log with its own and found that it leads on. A backup writes a saved
  log only after it has checked the owner and looked at what's there. That the comparison gives the
  right answer is only tested.
- A backup only goes on past a saved log if it has seen its own log lead on from it, or hasn't found
  it on the list of those refused. That a refusal is put on that list and found again, and that a
  ship or a refused copy heeds it, are only tested.
- A ship only succeeds once it has saved an index for all of the log that it saw, with the files
  that were listed before. That the new log reads back whole is checked first, on every ship.
- Only a backup that has copied every file starts the saved log afresh, and old log is removed only
  after the new index is saved. How much log any other backup keeps is only tested. Where it can't
  continue the saved log, it may drop log that the folder's other copies need. That a backup with
  names then says so is only tested.
- `init --from` makes DB a database only once it has found it unused, copied the saved log and
  removed any old site's id. The new site starts from just what the saved log's index says. That
  FOLDER is left unchanged is only tested.

## What's only tested

Besides the jobs named above:
- That the whole program keeps committed rows and no others through kills, power cuts and restores,
  and that any order of restoring ends the same. It's compared with a plain model over random
  histories with power cuts. It's also tried with simulated kills, power cuts and disk errors at the
  commands' file operations, and with real kills on 200,000 rows.
- That a folder alone gives the rows of the time that it says, for all tables alike, and that a trim
  doesn't cut off the latest backup's. It's compared with the model over random histories of two
  folders, and tried with simulated faults in each command, with commands at once, and with real
  kills.
- That a backup with names names just the files that its folder can't restore. It's compared with
  what a new site can restore, over random histories with damage.
- That a full log disk can be freed, and loses no row. It's tried over random histories with power
  cuts, and by failing the built program's writes, but not on a real full disk.
- That a ship holds up no other command, and that its work doesn't grow with what it shipped before.
- That a power cut doesn't put a file behind its backup, or behind the log that a trim kept.
- That neither a stalled reader nor a script that has only begun holds the database, and that such a
  script's commits are whole when others have run in between. Pipes, terminals and sockets are
  tried on both streams.
- That waiting commands get their turn between a restore's files, and that a table's files share
  passes over the log.
- The page and frame formats, the tree, the scripts' syntax, commands that run at once, and the
  wording of the reports.

## What's checked at run time

- The checksums of pages, log records, the checkpoint, the mark and a saved log's index, as they're
  read.
- The digest of a file's history, at each change that's redone.
- That each record that an undo reads is of its own file and transaction. If not, the run panics.
