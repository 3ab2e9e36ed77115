# Notes

## Open questions about the spec
None.

## Rules that must always hold
1. A page never leaves a node, for another node, the page file or a backup, before its changes are
   durably logged.
2. Recovery applies each page's changes in version order, exactly once, and stops at any gap.
3. A page whose newest copy survives on a living node is never rebuilt.
4. No logged change is lost, whichever nodes die and whenever the power fails.
5. Nobody is given an outdated or damaged page.
6. Pages that didn't lose their newest copy stay in service during recovery.
7. Putting back one file between runs never loses a logged change or brings in a wrong job
   unnoticed, within the limits that README.md gives.
8. No kill, power cut or disk failure makes a store refuse its own files.
9. Passing a page costs one sync, apart from a node's first append after a checkpoint. An archive
   adds nothing to that, and runs don't slow down as it grows.
10. A page restored in its own store has every logged change, once and in order, and no other, or it
    stays out of service.
11. No kill, power cut or disk failure drops a logged change from both the logs and the archive
    before a whole backup has it.
12. Restoring never gives anything up, and a refused restore changes nothing.
13. A damaged, missing, older or foreign archive stops no command but `restore`.
14. A new store made from a `backup` step's file has exactly the jobs that the table had at that
   step.
15. A refused `backup` step leaves no new file, and the backup before it stays the latest.
16. A script can write no backup outside the folder that `--backups` names.
17. The `backup` step is no checkpoint: nodes keep their copies, no page is saved to the page file,
    and no log is emptied. Runs without the step don't pay for it.
18. However a salvage ends, no change is given up until the line that says so has been printed.
    Wherever it's cut off, a good log either brings back all its changes or is refused.
19. A backup that reported success is never replaced by another.
20. A file that's overwritten between steps never gives a wrong job unnoticed, within the limits
    that README.md gives. Watching for that adds no file operation to passing a page.

## Other rules
- An owner is 1 to 30 ASCII letters, digits, dots, dashes or underscores.
- A store's numbers of nodes and pages never change, except that if the page file's header is
  damaged, `salvage` takes them from the staging file, or else from the last log that's there and
  the page file's size.
- `init` refuses a folder that has a page file, or a log with anything in it that it would replace.
  Beside an archive, a blank log counts too, since a restore needs it.
- One run uses a store at a time. Another is refused at once, with exit code 3.
- A run stops with exit code 3 if it finds that its folder or its page file was moved or replaced.
  What it had logged is kept. The folder may be a link, but the files in it may not.
- An overwritten page file stops a run at once, as if every node had died. So does damage to the
  stamp in its header, which can't be told from that.
- `recover` only reads the pages that are in the logs. It takes `list` to find any other page that's
  damaged in the page file.
- Every run starts with all its nodes up.
- Each change touches one job and stands alone. There are no transactions, and no undo.
- A change that was never logged is no part of its page's newest copy. It dies with its node. If a
  living node has the last logged version, that copy is the newest, and the page isn't rebuilt.
- A step on a lost page is refused, and doesn't start its recovery.
- A node gets the page before it judges an action, so a refused action may still move a page.
- When a page with unlogged changes leaves a node, all that node's changes are logged.
- `save` only looks at the pages that the node has got or changed since its last one. A checkpoint
  looks at every copy, so it also mends a page that was damaged in the page file after it was saved.
- A bad or unreadable line ends a script. The steps before it are kept, as at a normal end.
- If the disk fails, the run stops at once, as if every node had died.
- If a step finds a log that's missing, past reading or overwritten, the living nodes save their
  pages, and the run stops. A `crash` step's nodes die first. A page with changes that can't be
  added to that log isn't saved, because of rule 1.
- Any other log, or other copy of it, counts as overwritten, even a harmless one. A copy that only
  differs by damage doesn't.
- Once a run has stopped for a log that had entries, any other copy of it is refused, unless it
  mends a gap. Earlier versions of weave refuse the right one too, until this one has recovered the
  store.
- Two entries that disagree about one version of a page are a gap. Two that agree count as one.
- A log's header counts its synced entries, in three copies. If none can be read, the log is past
  reading. An append syncs just once, before it writes the count. So if the latest count never
  reached the disk, as after a kill or a power cut, or both its copies are damaged, then damage to
  the last batch can't be told from a torn write. That batch is dropped from the damage on.
- Files in the older formats are read, and are replaced by the first recovery that can read every
  log, or by a salvage. `logs` leaves them as they are.
- An entry from another log, at the same place in this one, looks sound.
- A log whose seal is damaged is past reading. Salvage still uses its entries.
- If no log agrees with the page file, the refusal names the page file. It names two files if either
  might be the wrong one, as in a store with one node, or if they have different stamps of one age.
- A salvage makes every earlier copy of a file useless, even if it had nothing to give up.
- If the page file's header is damaged, salvage takes the store to be the one that most logs come
  from, and gives up any log from elsewhere or from before an earlier salvage.
- Salvage drops a staging file that doesn't belong. If there's no header to tell by, it uses the
  sound pages that aren't older than the page file's.
- A salvaged page keeps its changes up to the gap, and takes the highest version in the logs. If it
  had no image, it starts blank.
- A backup that's cut off leaves no FILE or a whole one. Either that or the one before is the
  latest.
- The `backup` command refuses a FILE that has the name of one of the store's own files, with exit
  code 2. If FILE can't be written, the exit code is 3.
- If another `backup` command is writing to FILE, this one waits up to 5 seconds for it to finish or
  fail. After that, it's refused as if FILE existed.
- The `backup` step logs every node's changes, because of rule 1. A refused one logs nothing, unless
  it had opened its folder and got as far as writing.
- `.` and `..` follow the rule for a backup's name, and are refused as taken.
- Only the backup's own file can get the step refused as unwritten. If the store's disk fails, or a
  log is missing, the run stops as at any step. If the folder won't even let the file be removed
  again, it stays there, and isn't the latest.
- A step that's cut off may leave a hidden draft in the folder, whose name ends in `~`.
- A checkpoint archives the entries that it cuts, so in a store with an archive it reads the logs,
  and stops the run if one is missing or past reading. A damaged entry is archived as a gap.
- While the archive is missing or isn't the right one, changes aren't archived, and nothing says so.
  Once a checkpoint has cut any, the right one is an older copy. If the archive can't be opened or
  written for another reason, such as its permissions, that's a failure of the disk.
- With the page file lost, a good copy of a log that mends a gap may be refused as an older copy, if
  that page had been saved past what the last checkpoint cut.
- A copy of the archive only mends a gap in it if nothing has been archived since it was made.
- Every damaged page that's to be rebuilt needs the archive, unless nothing has been archived since
  the backup. A sound page with a gap only uses what can be read of it, and refuses no restore.
- In a restore, a damaged entry is no gap if the archive or a log has a sound one for its version.
- A sound page with a gap that `restore` can't get past is left alone. It gets the line that
  recovery would give it, and exit code 1.
- `restore` refuses a damaged or wrong staging file, as recovery does, unless it's rebuilding every
  page. Then it drops that file.
- A folder in which the making of a store was cut off counts as empty for `restore`. Once its page
  file is there, the store is whole, and the backup isn't its own.
- Salvage ends the archive before it gives anything up, so one that's cut off may have ended it.
- A salvage that's cut off may already have made earlier copies of the files useless, and replaced a
  missing or broken log with what could be read of it. The next one doesn't mention that log again.
- A salvage stops with exit code 3 if a page that it has to save or rely on has changed since it
  printed its lines.
