# Reviews

## 2027-01-09, after the `backup` step

Tried with the built program:
- 387 random histories of eight runs each, against a separate model. They had crashes, kills, backup
  steps, damaged or missing page files, restores, and older files put back. None disagreed.
- Odd scripts, names and paths, links, a backup folder that's replaced during a run, a backup that
  doesn't fit, kills during backup steps, the program piped into itself, and two backups at once.
- 4 million changes with two backup steps (4 s), and their restore (2 s). 255 nodes with 20,000
  pages and 21 backups (6 s). 1,000 crashes over 200,000 logged changes (10 s).

### Bugs

**1. The `backup` command can replace another store's backup, and both report success.**

    mkdir safe; weave init a; weave init b
    echo '1 submit 1 ann' | weave run a; weave backup a safe/a0
    echo '1 submit 1 bob' | weave run b; weave backup b safe/b0
    weave backup a safe/noon & weave backup b safe/noon; wait

One of the two should exit with 2 and keep its earlier backup as the latest, since README.md says
that a backup is a new file, and is refused if FILE exists.

Both printed `backup: saved 10 pages and 1 job` and exited with 0, and `safe/noon` had only ann's
job. That left `b` with no backup that it accepts. With its page 0 damaged, restoring it from
`safe/noon` and from `safe/b0` both gave `isn't this store's latest backup`.

Both succeeded in 40 of 50 tries with new stores. With a command beside another store's `backup`
step, both did in 13 of 100. With two steps, that never happened in 100.

**2. A linked folder is denied if the link is inside the other folder on the command line.** No data
is lost, and the denial is reported.

    mkdir home; weave init real; ln -s ../real home/db; cd home
    echo 'backup noon' | weave run db --backups .

This should write `noon`, since NOTES.md says that the store's folder may be a link, and both
`weave run db` and `weave backup db noon` work here. It took no step, and exited with 3:
`"db": access is denied`, after advice to edit package.stet.

    mkdir safe; weave init db; ln -s ../safe db/backups
    echo 'backup noon' | weave run db --backups db/backups

This should write `safe/noon`, since DIR is an existing folder that can be written. It printed
`refused: backup noon couldn't be written`, and exited with 0. `backup` and `restore` deny a FILE
under `db/backups` too, with exit code 3. The last ticket's closing note has this second case, but
neither README.md nor NOTES.md does.

### For the owner to decide

Each of these was seen, and could hurt a user. All but the last are gaps that README.md or NOTES.md
names.

1. **Should a run notice that its page file was overwritten with an older copy?** After
   `cp old db/pages` during a run, a job with 10s charged was shown as `queued 0s`, with no warning.
   A `backup` step then saved that, and the good backup before it was no longer accepted. With one
   older page put in between runs, `restore` said that every page was in service, and left it old.
2. **Should `restore` mend a gap that the latest backup is past?** After three changes, `backup n`,
   `crash 1 2 3` and damage to the first entry, `restore` left the page out of service. `salvage`,
   which README.md advises for a gap, gave up all three changes, though the backup has them. Moving
   the page file aside and restoring brings them back, but only NOTES.md says so.
3. **Should one gap in the archive cost every page?** With the page file lost and one damaged byte in
   page 0's archived change, `restore` and `salvage` were both refused. Page 1's change since the
   backup was sound, but no command could get it.
4. **Should a damaged page be restorable while a log is missing?** With an idle node's log gone,
   `restore` was refused. `salvage` then started the page blank and ended the archive, though the
   backup and the archive had all its changes.
5. **Should a run warn of a missing archive?** With `changes.archive` removed, the next run printed
   nothing about it. It only came out when a restore was needed, and was refused.
6. **Should a dropped last batch be reported?** With two copies of a log's count and its last entry
   damaged, a change that had been reported as logged was gone, and `list` exited with 0.
7. **Should anything remove the drafts of killed backup steps?** Each can be as large as a backup,
   and is hidden. Five kills left three, of 154 MB in all, which later runs didn't remove.
8. **Should the archive be as private as the store?** After `chmod 600 db/*`, the page file and the
   logs kept that mode, but a backup made `changes.archive` anew, and readable by everyone.

## 2027-01-09, a second look

No code has changed since the review above, so its bugs and questions stand. Tried with the built
program:
- 1,500 random histories, many begun by builds of the three earlier formats. They had gaps, missing
  logs, lost page files, good copies put back and restores, with 12,000 commands cut off by a kill
  or a failed system call. None gave a wrong job. Four were refused for a harmless older copy of a
  log, as README.md allows. Their salvages had nothing to give up.
- A salvage that does give something up, cut off at each sync. Logs swapped during a run. Earlier
  builds on today's stores. Closed and full outputs, and limits on files' sizes and number.
- A 4.5 GB page file and a 2.2 GB log, each backed up and restored. No command took over 30 s.

### Bugs

**1. After a salvage that failed or was interrupted, a good log is accepted, and its page is served
with changes missing and no warning.**

    weave init db
    printf '1 submit 901 ann\n2 submit 902 bob\n1 submit 903 cy\n2 submit 904 dee\n' > script
    printf '2 sync\ncrash 1 2 3\n' >> script
    weave run db script
    mv db/node-2.log .                  # the log is mislaid
    (ulimit -f 32; weave salvage db)    # a write fails, and it exits with 3
    mv node-2.log db                    # the log turns up
    weave recover db; weave list db

All four changes are sound in the logs, so `list` should print four jobs. Or else the log should be
refused, since README.md says that one from before a salvage is. NOTES.md's rule 2 has recovery stop
at any gap, and its rule 7 says that putting back a file never loses a logged change unnoticed.

`recover` printed `page 9 rebuilt to v4, from v3 in the page file and log 2`, and `list` printed just
jobs 901 and 904. Both exited with 0. So v4 was applied without v2 and v3, and those two were then
cut from the logs. The salvage had printed only its error, so no command ever told of a loss.

Ctrl-C did the same at 7 of this salvage's 19 syncs, and it happens with an archive too. In a larger
store, Ctrl-C after 0.4 s left 163,136 of 200,000 jobs. With a gap in place of the missing log, the
good copy was accepted too, and only job 901 was left. Running the salvage again instead printed
just `every page is in service`, and nothing of the three changes that were given up.

### For the owner to decide

Each of these was seen, and could hurt a user. README.md or NOTES.md names the gaps behind 1 to 4.

1. **Should a `crash` step notice that a log was replaced during the run?** With an older copy put
   over it, a change that had been reported as logged was gone. With another store's log, that
   store's job entered the table for good. Both runs exited with 0, and gave no warning.
2. **Should the messages advise `restore` where it would lose nothing?** For a page file that's an
   older copy or another store's, they only offer the right file or `salvage`, which lost jobs and
   ended the archive. `restore` brought every job back, once another store's file was removed.
3. **Should `restore` get past a damaged staging file?** With one page damaged both there and in the
   page file, `restore` and `logs` were refused. `salvage`, which README.md advises, emptied the
   page and ended the archive. Removing `pages.staged` and restoring brought back all its jobs.
4. **Should recovery warn when it archives a gap?** With a damaged entry whose page had been saved,
   `recover` said that no page was lost. That page couldn't be restored when it was damaged later,
   though a new backup in between would have prevented that.
5. **Should a gap slow down the other pages' checkpoints?** With a million changes behind a gap, 100
   checkpoints for another page took 42 s, against 0.5 s with no gap.
6. **Should README.md warn against an earlier version's `salvage`?** It says that they can't open a
   store with an archive. Two of them called its header damaged, and their `salvage` then ran. The
   jobs were kept, but the backup was no longer accepted, and nothing said to take a new one.
