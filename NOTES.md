# Notes

## Open questions about the spec
- **Should a file that's put back be checked?** Today an older log or page file, or another store's
  log, passes for sound. It can lose logged changes or bring in wrong jobs, with exit code 0. A log
  that's put back after a salvage can undo later work. Stamping each file with its store and its
  checkpoint would catch most of these, but needs a new format, and would refuse some good copies.

## Rules that must always hold
1. A page never leaves a node, for another node or for the page file, before its changes are
   durably logged.
2. Recovery applies each page's changes in version order, exactly once, and stops at any gap.
3. A page whose newest copy survives on a living node is never rebuilt.
4. No logged change is lost, whichever nodes die and whenever the power fails.
5. Nobody is given an outdated or damaged page.
6. Pages that didn't lose their newest copy stay in service during recovery.

## Other rules
- An owner is 1 to 30 ASCII letters, digits, dots, dashes or underscores.
- A store's numbers of nodes and pages never change, except that if the page file's header is
  damaged, `salvage` takes them from the last log that's there and the page file's size.
- `init` refuses a folder that has a page file, or a log with anything in it that it would replace.
- One run uses a store at a time. Another is refused at once, with exit code 3.
- A run stops with exit code 3 if it finds that its folder or its page file was moved or replaced.
  What it had logged is kept. The folder may be a link, but the files in it may not.
- `recover` only reads the pages that are in the logs. It takes `list` to find any other page that's
  damaged in the page file.
- Every run starts with all its nodes up.
- Each change touches one job and stands alone. There are no transactions, and no undo.
- A change that was never logged is no part of its page's newest copy. It dies with its node. If a
  living node has the last logged version, that copy is the newest, and the page isn't rebuilt.
- A step on a lost page is refused, and doesn't start its recovery.
- A node gets the page before it judges an action, so a refused action may still move a page.
- When a page with unlogged changes leaves a node, all that node's changes are logged.
- `save` only looks at the pages that the node has got or changed since its last one. A checkpoint
  looks at every copy, so it also mends a page that was damaged in the page file after it was saved.
- A bad or unreadable line ends a script. The steps before it are kept, as at a normal end.
- If the disk fails, the run stops at once, as if every node had died.
- If a step finds a log that's missing or past reading, the living nodes save their pages, and the
  run stops. A page with changes that can't be added to that log isn't saved, because of rule 1.
- Two entries that disagree about one version of a page are a gap. Two that agree count as one.
- A log's header counts its synced entries, in three copies. If none can be read, the log is past
  reading. An append syncs just once, before it writes the count. So if the latest count never
  reached the disk, as after a kill or a power cut, or both its copies are damaged, then damage to
  the last batch can't be told from a torn write. That batch is dropped from the damage on.
- Logs in the first format, which had one copy of the count, are read, and then replaced.
- An older copy of a log or of the page file looks sound, so putting one back may lose changes
  without a gap to show it. So may an entry from another log, at the same place in this one. Nor may
  a log be put back after a salvage.
- A salvaged page keeps its changes up to the gap, and takes the highest version in the logs. If it
  had no image, it starts blank.
