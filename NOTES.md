# Notes

## Open questions about the spec
- **What survives the disaster?** The spec speaks of "a shared log". We take that to be one log for
  all the page files, in a folder that survives or is mirrored. Any of the page files may be lost.
- **Which log does a missing file need?** That depends on which copy of it turns up, which nobody
  knows yet. So no log at all is discarded while any file is away.
- **Does a remembered transaction block every table that it touched?** No. It blocks only the tables
  where it still has changes to undo, or the supply tables would wait for the archives after all.

## Rules that must always hold
1. Once I'm told that a transaction committed, its rows survive any kill, power cut or restore.
2. I never see a change from a transaction that didn't commit, however late its file comes back.
3. A table opens only when all its files have caught up and its unfinished changes are undone.
4. A table whose own files are back is open for new work, whatever else is still missing.
5. Log that a missing file needs is never discarded.
6. Any order of restoring the files, with any kills between, ends with the same rows.
7. A damaged, partly copied or wrong file is reported, and never read as if it were right.
