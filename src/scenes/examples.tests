// The owner's examples, each of which follows one store through several commands.
import server/scenarios { CommandResult, run_command, write_file }
import ../main { on_new_machine }
import ./helpers/commands { expect_lines, with_backups, with_safe, with_store }
import ./helpers/histories { four_jobs_on_page_9 }
import ./helpers/messages { broken_log, in_service, not_latest, wrong_archive }

test "a store gets past a log that's really some other file, and carries on" with scenarios {
  with_store(pages: 2, () => {
    expect_lines(
      run_command(
        "run db",
        input: "1 submit 7 ada\n2 start 7\ncheckpoint\n3 charge 7 42\n3 sync\ncrash 1 2 3\n",
      ),
      [
        "node 1: job 7 ada queued 0s (page 0 v1, read from the page file)",
        "node 2: job 7 ada running 0s (page 0 v2, passed by node 1)",
        "checkpoint: saved 1 page",
        "node 3: job 7 ada running 42s (page 0 v3, read from the page file)",
        "node 3: logged 1 change",
        "crash: 0 changes never logged; newest copies: 0 on living nodes, "
          + "0 in the page file, 1 lost (page 0)",
      ],
    )

    expect_lines(
      run_command("run db", input: "1 submit 105 bob\n1 sync\ncrash 1\ncheckpoint\ncrash 2 3\n"),
      [
        "recovery: page 0 rebuilt to v3, from v2 in the page file and log 3",
        "node 1: job 105 bob queued 0s (page 1 v1, read from the page file)",
        "node 1: logged 1 change",
        "crash: 0 changes never logged; newest copies: 0 on living nodes, "
          + "0 in the page file, 1 lost (page 1)",
        "checkpoint: saved 0 pages",
        "crash: 0 changes never logged; newest copies: 0 on living nodes, "
          + "0 in the page file, 1 lost (page 1)",
      ],
    )

    write_file(
      "db/node-2.log",
      "This file came from somewhere else, and is no log of this store.\n",
    )
    expect run_command("list db") == broken_log(node: 2)

    expect_lines(run_command("salvage db"), [
      "salvage: gave up what couldn't be read of node 2's log",
      "salvage: page 1 was rebuilt to v1",
      "salvage: every page is in service",
    ])

    expect_lines(run_command("run db", input: "2 finish 7\n2 start 105\n2 sync\ncrash 1 2 3\n"), [
      "node 2: job 7 ada done 42s (page 0 v4, read from the page file)",
      "node 2: job 105 bob running 0s (page 1 v2, read from the page file)",
      "node 2: logged 2 changes",
      "crash: 0 changes never logged; newest copies: 0 on living nodes, "
        + "0 in the page file, 2 lost (pages 0 1)",
    ])

    expect_lines(run_command("recover db"), [
      "recovery: page 0 rebuilt to v4, from v3 in the page file and log 2",
      "recovery: page 1 rebuilt to v2, from v1 in the page file and log 2",
    ])

    expect_lines(run_command("list db"), ["job 7 ada done 42s", "job 105 bob running 0s"])
  })
}

test "a page file that was overwritten comes back with the day's charges" with scenarios {
  with_store(pages: 2, () => {
    expect_lines(
      run_command("run db", input: "1 submit 7 ada\n1 submit 105 bob\n1 sync\ncrash 1 2 3\n"),
      [
        "node 1: job 7 ada queued 0s (page 0 v1, read from the page file)",
        "node 1: job 105 bob queued 0s (page 1 v1, read from the page file)",
        "node 1: logged 2 changes",
        "crash: 0 changes never logged; newest copies: 0 on living nodes, "
          + "0 in the page file, 2 lost (pages 0 1)",
      ],
    )

    expect_lines(run_command("backup db monday"), ["backup: saved 2 pages and 2 jobs"])
    script = "2 start 7\ncheckpoint\n3 charge 7 42\n3 sync\n3 charge 7 1000\ncrash 1 2 3\n"
    expect_lines(run_command("run db", input: script), [
      "node 2: job 7 ada running 0s (page 0 v2, read from the page file)",
      "checkpoint: saved 1 page",
      "node 3: job 7 ada running 42s (page 0 v3, read from the page file)",
      "node 3: logged 1 change",
      "node 3: job 7 ada running 1042s (page 0 v4)",
      "crash: 1 change never logged; newest copies: 0 on living nodes, "
        + "0 in the page file, 1 lost (page 0)",
    ])

    write_file("db/pages", "The page file was overwritten by mistake.\n")
    expect_lines(run_command("restore db monday"), [
      "restore: page 0 rebuilt to v3, from v1 in the backup and logs 2 3",
      "restore: page 1 rebuilt to v1, from v1 in the backup",
      "restore: every page is in service",
    ])

    expect_lines(run_command("list db"), ["job 7 ada running 42s", "job 105 bob queued 0s"])
    expect_lines(run_command("restore spare monday"), [
      "restore: created a store for 3 nodes and jobs 0 to 199, as it was at the backup",
    ])

    expect_lines(run_command("list spare"), ["job 7 ada queued 0s", "job 105 bob queued 0s"])
  })
}

test "a script takes a backup at noon, and the run goes on" with scenarios {
  with_safe(pages: 2, () => {
    script = "1 submit 7 ada\n2 start 7\n2 sync\nbackup noon\n2 show 7\n3 charge 7 42\n"
      + "3 submit 105 bob\n3 sync\nbackup noon\ncrash 3\nbackup evening\ncrash 1 2\nbackup evening\n"
    crash = "crash: 0 changes never logged; newest copies: 0 on living nodes, "
      + "0 in the page file, 2 lost (pages 0 1)"
    expect_lines(run_command(with_backups, input: script), [
      "node 1: job 7 ada queued 0s (page 0 v1, read from the page file)",
      "node 2: job 7 ada running 0s (page 0 v2, passed by node 1)",
      "node 2: logged 1 change",
      "backup: saved 2 pages and 1 job",
      "node 2: job 7 ada running 0s (page 0 v2)",
      "node 3: job 7 ada running 42s (page 0 v3, passed by node 2)",
      "node 3: job 105 bob queued 0s (page 1 v1, read from the page file)",
      "node 3: logged 2 changes",
      "refused: the name noon is taken",
      crash,
      "refused: page 0 is waiting for recovery",
      crash,
      "refused: every node is down",
    ])

    expect_lines(run_command("logs db"), [
      "page 0: v0 in the page file",
      "  v1 in log 1: job 7 ada queued 0s",
      "  v2 in log 2: job 7 ada running 0s",
      "  v3 in log 3: job 7 ada running 42s",
      "page 1: v0 in the page file",
      "  v1 in log 3: job 105 bob queued 0s",
    ])

    write_file("db/pages", "The page file was overwritten by mistake.\n")
    expect_lines(run_command("restore db safe/noon"), [
      "restore: page 0 rebuilt to v3, from v2 in the backup and log 3",
      "restore: page 1 rebuilt to v1, from v0 in the backup and log 3",
      in_service,
    ])

    expect_lines(run_command("restore spare safe/noon"), [
      "restore: created a store for 3 nodes and jobs 0 to 199, as it was at the backup",
    ])

    expect_lines(run_command("list spare"), ["job 7 ada running 0s"])
    expect_lines(run_command("run db", input: "backup evening\n1 show 7\n"), [
      "refused: this run has no folder for backups",
      "node 1: job 7 ada running 42s (page 0 v3, read from the page file)",
    ])

    expect run_command(with_backups, input: "backup evening\nbackup ../night\n1 show 7\n")
      == CommandResult {
        exit_code: 2,
        stdout: "backup: saved 2 pages and 2 jobs\n",
        stderr: "weave: line 2: a backup's name is 1 to 30 letters, digits, dots, dashes or "
          + "underscores\n",
      }
  })
}

test "a store is salvaged, backed up in a run and restored, and keeps its backup's name"
    with scenarios {
  with_safe(pages: 10, () => {
    crash = "crash: 0 changes never logged; newest copies: 0 on living nodes, "
      + "0 in the page file, 1 lost (page 9)"
    expect_lines(run_command("run db", input: "{four_jobs_on_page_9}crash 1 2 3\n"), [
      "node 1: job 901 ann queued 0s (page 9 v1, read from the page file)",
      "node 2: job 902 bob queued 0s (page 9 v2, passed by node 1)",
      "node 1: job 903 cy queued 0s (page 9 v3, passed by node 2)",
      "node 2: job 904 dee queued 0s (page 9 v4, passed by node 1)",
      "node 2: logged 1 change",
      crash,
    ])

    write_file("db/node-2.log", "This log was overwritten by mistake.\n")
    expect_lines(run_command("salvage db"), [
      "salvage: gave up what couldn't be read of node 2's log",
      "salvage: page 9 was rebuilt to v1, giving up 2 changes",
      "salvage: every page is in service",
    ])

    script = "1 show 903\n1 start 901\nbackup noon\n2 charge 901 5\n2 sync\ncrash 1 2 3\n"
    expect_lines(run_command(with_backups, input: script), [
      "node 1: job 903 empty (page 9 v3, read from the page file)",
      "node 1: job 901 ann running 0s (page 9 v4)",
      "backup: saved 10 pages and 1 job",
      "node 2: job 901 ann running 5s (page 9 v5, passed by node 1)",
      "node 2: logged 1 change",
      crash,
    ])

    expect run_command("init other --pages 1").exit_code == 0
    expect run_command("backup other safe/noon")
      == CommandResult { exit_code: 2, stderr: "weave: \"safe/noon\": it already exists\n" }
    expect_lines(run_command("restore db safe/noon"), [in_service])
    expect_lines(run_command("list db"), ["job 901 ann running 5s"])
  })
}

test "a store of four nodes is backed up twice, and then loses its archive and its page file"
    with scenarios {
  on_new_machine(() => {
    write_file("safe/about.txt", "Backups go here.\n")
    write_file(
      "day.txt",
      """
        1 submit 7 ada
        2 start 7
        3 submit 105 bob
        3 save
        3 charge 7 40
        3 submit 299 eve
        3 sync
        crash 3  # Only page 1 was saved.
        4 show 105
        4 recover 1
        3 show 7
        restart 3
        3 show 299
        3 finish 7

        """,
    )

    expect_lines(run_command("init db --nodes 4 --pages 3"), [
      "created a store for 4 nodes and jobs 0 to 299",
    ])

    expect_lines(run_command("run db day.txt"), [
      "node 1: job 7 ada queued 0s (page 0 v1, read from the page file)",
      "node 2: job 7 ada running 0s (page 0 v2, passed by node 1)",
      "node 3: job 105 bob queued 0s (page 1 v1, read from the page file)",
      "node 3: saved 1 page",
      "node 3: job 7 ada running 40s (page 0 v3, passed by node 2)",
      "node 3: job 299 eve queued 0s (page 2 v1, read from the page file)",
      "node 3: logged 2 changes",
      "crash: 0 changes never logged; newest copies: 0 on living nodes, "
        + "1 in the page file, 2 lost (pages 0 2)",
      "node 4: job 105 bob queued 0s (page 1 v1, read from the page file)",
      "recovery: page 0 rebuilt to v3, from v2 on node 2 and log 3",
      "node 4: 1 page left to recover",
      "refused: node 3 is down",
      "node 3: restarted",
      "refused: page 2 is waiting for recovery",
      "node 3: job 7 ada done 40s (page 0 v4, passed by node 4)",
      "recovery: page 2 rebuilt to v1, from v0 in the page file and log 3",
    ])

    expect run_command("backup db db/pages.staged") == CommandResult {
      exit_code: 2,
      stderr: "weave: the store needs db/pages.staged for a file of its own\n",
    }

    expect_lines(run_command("backup db monday"), ["backup: saved 3 pages and 3 jobs"])
    script = "1 start 105\n2 purge 105\ncrash 1\n2 charge 105 9\nrestart 2\n5 sync\n2 show 300\n"
      + "backup noon\n2 sync\n4 purge 7\n"
    expect_lines(run_command(with_backups, input: script), [
      "node 1: job 105 bob running 0s (page 1 v2, read from the page file)",
      "refused: job 105 is still running",
      "crash: 0 changes never logged; newest copies: 1 on living nodes, 0 in the page file, 0 lost",
      "node 2: job 105 bob running 9s (page 1 v3)",
      "refused: node 2 is already up",
      "refused: there's no node 5",
      "refused: job 300 is past the end of the table",
      "backup: saved 3 pages and 3 jobs",
      "node 2: logged 0 changes",
      "node 4: job 7 empty (page 0 v5, read from the page file)",
    ])

    expect run_command("restore db monday") == not_latest("monday")
    write_file("db/changes.archive", "The archive was overwritten by mistake.\n")
    expect_lines(run_command("list db"), ["job 105 bob running 9s", "job 299 eve queued 0s"])
    write_file("db/pages", "The page file was overwritten by mistake.\n")
    expect run_command("restore db safe/noon") == wrong_archive
  })
}
