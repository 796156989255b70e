# reopen

A storage engine that reopens after a disaster with only some of its files. Each table is spread
over page files, and all of them share one log. Tables whose files are back take new work at once.
The recovery work for the other files is remembered, and is done as each one is restored.

Build it with `stet build`, which writes tmp/main. Below, that program is called `reopen`.

## A drill

```sh
reopen init db
reopen create db supplies
reopen create db archive --files 2
echo 'put supplies gauze 40' | reopen run db
reopen backup db saved

# More work, and then a crash in the middle of a transaction.
reopen run db <<END
put archive 2020 chest scans
begin transfer
transfer: put supplies gauze 0
transfer: delete archive 2020
halt
END

# The recovery site has only the backup and the log.
mkdir site
cp -R db/log site/log
reopen restore site supplies archive.0 --from saved
```
That last command prints:
```text
restored supplies.0
restored archive.0
archive: blocked
  archive.0 has caught up
  archive.1 is missing: restore it
    1 change to undo, from transaction 3 (transfer)
supplies: open
```
```sh
echo 'get supplies gauze' | reopen run site   # gauze = 40
reopen restore site archive --from saved
reopen scan site archive                      # 2020 = chest scans
```

## Commands

| Command | What it does |
|-|-|
| `init DB` | Makes an empty database in the folder DB |
| `create DB TABLE [--files N]` | Adds a table, in 1 to 1,000 page files named TABLE.0, TABLE.1 and so on |
| `run DB [SCRIPT]` | Runs a script, or standard input |
| `scan DB TABLE` | Prints a table's rows, in order of their keys |
| `status DB` | Says which tables are blocked, by which files and transactions |
| `backup DB FOLDER` | Copies the page files, and checks the copies |
| `restore DB NAME... [--from FOLDER]` | Brings back tables or files in the order given, and prints the status |
| `trim DB` | Discards the log that no file needs, and says what holds the rest |

The exit code is 1 for a refused request, 2 for a wrong command line, 3 for a failing disk or a
damaged log, and 4 for a blocked table or a backup that lacks files.

A script has one statement on each line, and a line that begins with `#` is a comment. A key is one
word, and a value is the rest of its line.

| Statement | What it does |
|-|-|
| `put TABLE KEY VALUE`, `delete TABLE KEY`, `get TABLE KEY`, `scan TABLE` | Each is a transaction by itself, or part of one after `NAME:` |
| `begin NAME`, `commit NAME`, `rollback NAME` | Several transactions may run side by side |
| `checkpoint` | Writes all changes to the page files, committed or not |
| `halt` | Stops as a crash would, for a drill |

## How it works

- **DB/log/** is the part that has to survive, so keep it on mirrored storage. A backup doesn't
  include it. It has every change with the row's earlier value, and a checkpoint that says what
  version each file should be at and what's unfinished in it (src/log.stet, src/ledger.stet).
  Its mark says how far it was synced, so that a lost end is noticed (src/log_mark.stet).
- **DB/pages/** has the page files. Each is a copy-on-write B+ tree with checksums, and is always
  whole at some version (src/page_file.stet).
- **Every opening recovers** the files that are present. It redoes what they lack, and undoes their
  unfinished changes. Undoing is logged, so it goes on from where a kill left it (src/database.stet).
- **A restore** copies a file and catches it up in DB/restoring/, while other runs work. It only
  holds the database to put the file in place and undo its unfinished changes (src/restore.stet).

On a four-core machine, a million rows of 115 bytes load in random order in 6 s. After a crash in a
transaction that had changed all of them, a small table was restored and open in 0.02 s, and the
large one in 6 s more. No command took over 140 MB.

## What's proved

- A table counts as open exactly when each of its own files is present, is at the version that's
  recorded for it, and has no unfinished changes but those of running transactions. A `get`, `put`,
  `delete` or `scan` reads or changes rows only after such a check has passed.
- A transaction that has changed a file is remembered there until the log has its commit, or an undo
  in that same file that's marked as the last.
- A file's first change since its backup is remembered until that file is backed up again.
- A trim never moves the log's start past that change, or past the first unfinished change of any
  transaction, and doesn't advance it at all while it finds a file away.
- A commit returns only once the log is synced to its end, and a checkpoint syncs the log before it
  writes to a page file.

## What's only tested

- That redo and undo give the right rows, that committed rows last, and that any order of restoring
  ends the same. These are compared with a plain model over random histories with power cuts. They're
  also tried with simulated kills, power cuts and disk errors at the commands' file operations, and
  with real kills on 200,000 rows.
- What feeds the proved rules: that the check is made on the table asked for, that every change and
  commit is logged, and that what's remembered is saved and read back between runs.
- The file formats, the tree, the row locks, commands that run at once, the wording of the reports,
  and that a trim does free the log that nothing needs.

Checksums of pages and log records, and the digest of a file's history, are checked at run time as
they're read.
