# Notes

## Open questions about the spec
None.

## Rules that must always hold
1. A page never leaves a node, for another node, the page file or a backup, before its changes are
   durably logged.
2. Recovery applies each page's changes in version order, exactly once, and stops at any gap.
3. A page whose newest copy survives on a living node is never rebuilt. Every page that didn't lose
   its newest copy stays in service during recovery.
4. No crash of nodes, kill, power cut or disk failure loses a logged change, drops one from both the
   logs and the archive before a whole backup has it, or makes a store refuse its own files.
5. Nobody is given an outdated or damaged page. Within the limits that README.md gives, one file
   that's put back between runs, or overwritten between steps, never loses a logged change or brings
   in a wrong job unnoticed.
6. A restore gives nothing up, and a refused one changes nothing. A page that's restored in its own
   store has every logged change, once and in order, and no other, or it stays out of service.
7. A damaged, missing, older or foreign archive stops no command but `restore`.
8. A backup that reported success is never replaced by another. A refused `backup` step leaves no
   new file, and the backup before it stays the latest.
9. A `backup` step saves exactly the jobs that the table has, and only in the folder that
   `--backups` names. Nodes keep their copies, no page is saved to the page file, and no log is
   emptied.
10. However a salvage ends, no change is given up until the line that says so has been printed.
    Wherever it's cut off, a good log either brings back all its changes or is refused.
11. Passing a page costs one sync, apart from a node's first append after a checkpoint. Backups, the
    archive and watching for overwrites add no file operation to that, and runs don't slow down as
    the archive grows.

## Other rules

### The store
- A store's numbers of nodes and pages never change. But if the page file's header is damaged,
  `salvage` takes them from the staging file, or else from the last log and the page file's size.
- `init` refuses a folder that has a page file, or a log with anything in it that it would replace.
  Beside an archive, a blank log counts too.
- One run uses a store at a time. Another is refused at once, with exit code 3.
- The store's folder may be a link, but the files in it may not.
- Files in the older formats are replaced by the first recovery that can read every log, or by a
  salvage.
- Stamps cost five more syncs for a node's first append after each checkpoint, and three more for a
  checkpoint that cuts a log. An archive costs a checkpoint one more.

### Runs
- Every run starts with all its nodes up. Each change touches one job, and there's no undo.
- A change that was never logged is no part of its page's newest copy. When a page with such changes
  leaves a node, all that node's changes are logged.
- A step on a lost page is refused, and doesn't start its recovery. A node gets the page before it
  judges an action, so a refused action may still move a page.
- `save` only looks at the pages that the node has got or changed since its last one. A checkpoint
  looks at every copy, so it also mends a page that was damaged in the page file after it was saved.
- `recover` only reads the pages that are in the logs. It takes `list` to find other damaged pages.
- A bad or unreadable line ends a script. The steps before it are kept, as at a normal end.
- A run stops at once with exit code 3, as if every node had died, if the disk fails or it finds its
  folder or page file moved, replaced or overwritten. Damage to the header's stamp counts as that.
- If a step finds a log that's missing, past reading or overwritten, the living nodes save their
  pages, and the run stops. A `crash` step's nodes die first, and a page with changes for that log
  isn't saved. With an archive, a checkpoint reads every log that it cuts.

### Logs and wrong files
- Two entries that disagree about one version of a page are a gap. Two that agree count as one.
- A log is past reading if its seal is damaged, or all three copies of its count of entries are.
  Salvage still uses its entries.
- An append syncs before it writes the count. So if the latest count never reached the disk, or both
  its copies are damaged, damage to the last batch can't be told from a torn write. That batch is
  dropped from the damage on.
- An entry from another log, at the same place in this one, looks sound.
- During a run, any other copy of a log counts as overwritten, unless it only differs by damage. If
  the log had entries, later runs refuse such copies too, unless they mend a gap. Earlier versions
  of weave then refuse the right one too, until this one has recovered the store.
- A command that refuses a wrong file changes nothing. A copy does for a missing log if its node has
  logged nothing since, and the store hasn't been salvaged or changed format.
- A good copy mends a gap even if other pages were used meanwhile, unless the log has since got a
  change that a second gap holds up. If the gap dates from the old format, any log in that format
  with the needed pages and versions passes for the good copy.
- A copy of a log with a batch that a power cut took is refused, unless that log has entries for a
  page that's out of service, or the batch's page is damaged, or the page file is lost while a page
  is out of service.
- The files of two copies of a folder can pass in each other if every node that was used still has
  entries for a page that's out of service. A damaged header passes if the last run was cut off
  while it was changing it.
- If no log agrees with the page file, the refusal names the page file. It names two files if either
  might be the wrong one, as in a store with one node, or if they have different stamps of one age.

### Backups and the archive
- A backup that's cut off leaves no file or a whole one, and either that or the one before is the
  latest.
- The `backup` command exits with 2 if FILE has the name of one of the store's own files, and with 3
  if it can't be written. If another command is writing to FILE, it waits up to 5 seconds for that
  to finish or fail, and is then refused as if FILE existed.
- A `backup` step is refused for the first of these that applies: the run has no `--backups`; every
  node is down; the name is taken, is `.` or `..`, or is needed by the store; `show` would refuse a
  page; the file can't be written, and then the reason goes to standard error. A failure of the
  store's own files stops the run instead.
- A refused step logs nothing, unless it got as far as writing. If its folder won't let the file be
  removed again, that stays, and isn't the latest.
- While the archive is missing or isn't the right one, changes aren't archived, and once a
  checkpoint has cut any, the right one is an older copy. If it can't be opened or written for
  another reason, such as its permissions, that's a failure of the disk.

### Restore
- A restore that's cut off can be run again. It refuses a backup that's damaged or isn't the store's
  latest, and any log, staging file or other store's page file that recovery would refuse.
- It rebuilds every page if the page file is lost, and otherwise leaves the sound ones alone, unless
  it can bring one past its gap to its newest version.
- A damaged page needs the archive, unless nothing has been archived since the backup. A sound page
  with a gap uses what can be read of it, and never gets a restore refused.
- A damaged entry is no gap if the archive or a log has a sound one for its version. A copy of the
  archive only mends a gap in it if nothing has been archived since it was made.
- With the page file lost, any staging file is dropped. A good copy of a log that mends a gap may
  then be refused as older, if that page had been saved past what the last checkpoint cut.
- A store that it makes is a different one, and has no archive. A folder in which the making of a
  store was cut off counts as empty, until it has its page file.

### Salvage
- It trusts the page file, and says first if that's an older copy. It exits with 3 if it can't
  print its lines, or if a page that it has to save or rely on has changed since it did.
- A salvaged page takes the highest version in the logs, so no version is used twice.
- A salvage makes every earlier copy of a file useless, even if it had nothing to give up. One
  that's cut off may already have done so, ended the archive, and replaced a broken log with what
  could be read of it. The next one doesn't mention that log again.
- If the page file's header is damaged, salvage takes the store to be the one that most logs come
  from, and gives up any log from elsewhere or from before an earlier salvage.
- Salvage drops a staging file that doesn't belong. If that has no header to tell by, it uses the
  sound pages that aren't older than the page file's.
