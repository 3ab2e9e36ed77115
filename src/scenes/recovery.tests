// Crashes, recovery and gaps, and the good copy of a log that mends one.
import server/scenarios {
  CommandResult, check_all_or_nothing, power_loss, remove_file, run_command, write_file,
}
import ./helpers/commands { crash_all_after, with_store }
import ./helpers/files { contents_of, copy_store_to_other, damage_entry, damage_page, flip_byte }
import ./helpers/histories { gap_in_page_0, meanwhile, relay, relay_jobs, use_store_with_gap }
import ./helpers/messages { misfit }

test "recovery starts from the best image, while the other pages stay in service" with scenarios {
  with_store(() => {
    steps = """
      crash 1 3
      2 show 7
      2 start 100
      restart 3
      3 recover 0
      3 recover
      2 finish 7
      """
    result = run_command("run db", input: relay + steps)
    expect result.exit_code == 0
    expect result.stdout.lines()[7..] == [
      "crash: 0 changes never logged; newest copies: 1 on living nodes, 0 in the page file, "
        + "1 lost (page 0)",
      "refused: page 0 is waiting for recovery",
      "node 2: job 100 bob running 0s (page 1 v2)",
      "node 3: restarted",
      "node 3: 1 page left to recover",
      "recovery: page 0 rebuilt to v4, from v2 on node 2 and logs 1 3",
      "node 3: 0 pages left to recover",
      "node 2: job 7 ada done 15s (page 0 v5, passed by node 3)",
    ]
  })
}

test "after every node has died, the next run recovers" with scenarios {
  with_store(() => {
    crash_all_after(relay + "1 finish 7\n")
    expect run_command("recover db").stdout.lines() == [
      "recovery: page 0 rebuilt to v4, from v0 in the page file and logs 1 2 3",
      "recovery: page 1 rebuilt to v1, from v0 in the page file and log 2",
    ]
    expect run_command("recover db")
      == CommandResult { stdout: "recovery: no page lost its newest copy\n" }
    expect run_command("list db")
      == CommandResult { stdout: "job 7 ada running 15s\njob 100 bob queued 0s\n" }
  })
}

test "logs shows each page's entries in version order" with scenarios {
  with_store(() => {
    crash_all_after(relay)
    damage_entry(node: 3, index: 0)
    expect run_command("logs db").stdout.lines() == [
      "page 0: v0 in the page file",
      "  v1 in log 1: job 7 ada queued 0s",
      "  v2 in log 2: job 7 ada running 0s",
      "  v3 in log 3: damaged",
      "  v4 in log 1: job 7 ada running 15s",
      "page 1: v0 in the page file",
      "  v1 in log 2: job 100 bob queued 0s",
    ]
  })
}

test "whatever fails during a recovery, the table is the same afterward" with scenarios {
  with_store(() => {
    crash_all_after(relay)
    check_all_or_nothing("recover db", reads: ["list db"])
  })
}

test "whatever fails during a run, a change that was reported as logged is kept" with scenarios {
  with_store(() => {
    result = simulate(() => run_command("run db", input: relay + "crash 1\n2 recover\n"))
    power_loss()
    listed = run_command("list db")
    expect listed.exit_code == 0
    if result.stdout.contains("passed by node 1") { expect listed.stdout.contains("job 7 ada") }
    if result.stdout.contains("node 1: logged") { expect listed.stdout.contains("running 15s") }
    if result.stdout.contains("node 2: logged") { expect listed.stdout.contains("job 100 bob") }
  })
}

test "a damaged page is reported" with scenarios {
  with_store(() => {
    damage_page(1)
    expect run_command("list db") == CommandResult {
      exit_code: 1,
      stderr: "weave: page 1 is out of service: it's damaged in the page file\n",
    }
  })
}

test "a gap keeps one page out of service, until the log is put back" with scenarios {
  with_store(() => {
    crash_all_after(relay)
    good_log = contents_of("db/node-3.log")
    damage_entry(node: 3, index: 0)
    expect run_command("run db", input: "1 charge 7 1\n1 start 100\n") == CommandResult {
      exit_code: 1,
      stdout: "recovery: {gap_in_page_0}\n"
        + "recovery: page 1 rebuilt to v1, from v0 in the page file and log 2\n"
        + "refused: {gap_in_page_0}\n"
        + "node 1: job 100 bob running 0s (page 1 v2, read from the page file)\n",
    }

    expect run_command("list db") == CommandResult {
      exit_code: 1,
      stdout: "job 100 bob running 0s\n",
      stderr: "weave: {gap_in_page_0}\n",
    }

    write_file("db/node-3.log", good_log)
    expect run_command("list db")
      == CommandResult { stdout: "job 7 ada running 15s\njob 100 bob running 0s\n" }
  })
}

test "damage to a page's last entry is a gap too, in every later run" with scenarios {
  with_store(() => {
    crash_all_after(relay)
    damage_entry(node: 2, index: 1)
    _ = run_command("recover db")
    expect run_command("recover db") == CommandResult {
      exit_code: 1,
      stdout: "recovery: page 1 is out of service: gap after v0, and the logs go on to v1\n",
    }
  })
}

test "a gap is still found if the log's count is damaged too" with scenarios {
  with_store(() => {
    crash_all_after(relay)
    damage_entry(node: 2, index: 1)

    // A log begins with three copies of its count, of 12 bytes each.
    flip_byte("db/node-2.log", 12 * each(0..3))
    expect run_command("list db") == CommandResult {
      exit_code: 1,
      stdout: "job 7 ada running 15s\n",
      stderr: "weave: page 1 is out of service: gap after v0, and the logs go on to v1\n",
    }
  })
}

test "a gap gives exit code 1, even if the script ends with every node down" with scenarios {
  with_store(() => {
    crash_all_after(relay)
    damage_entry(node: 3, index: 0)
    expect run_command("run db", input: "crash 1 2 3\n").exit_code == 1
  })
}

test "a good copy mends a gap, whatever its node did to other pages before `recover`"
    with scenarios {
  with_store(() => {
    crash_all_after(relay)
    good_log = use_store_with_gap(meanwhile[each(0..meanwhile.size)])
    if each(false, true) {
      remove_file("db/node-3.log")
      expect run_command("recover db").exit_code == 3
    }

    write_file("db/node-3.log", good_log)
    expect run_command("logs db").exit_code == 0
    expect run_command("list db")
      == CommandResult { stdout: relay_jobs + "job 200 eve queued 0s\n" }
  })
}

test "a good copy mends a gap, though another of its pages has been damaged since" with scenarios {
  with_store(() => {
    crash_all_after(relay + "3 submit 300 eve\n3 sync\n")
    write_file("db/node-3.log", use_store_with_gap(meanwhile[0]))
    damage_page(3)
    listed = run_command("list db")
    expect listed.exit_code == 1 and listed.stdout == relay_jobs + "job 200 eve queued 0s\n"
  })
}

test "whatever fails after a good copy is put back, it still mends the gap" with scenarios {
  with_store(() => {
    crash_all_after(relay)
    write_file("db/node-3.log", use_store_with_gap(meanwhile[0]))
    check_all_or_nothing("{each("recover", "salvage")} db", reads: ["list db"])
  })
}

test "a copy that would mend a gap is refused if it lacks a change that's still needed"
    with scenarios {
  with_store(() => {
    crash_all_after(relay)
    good_log = use_store_with_gap("")
    expect run_command("run db", input: "3 submit 200 eve\n3 sync\ncrash 1 2 3\n").exit_code == 1

    // A second gap keeps that change in the log through a recovery.
    if each(false, true) {
      damage_entry(node: 3, index: 1)
      expect run_command("recover db").exit_code == 1
    }

    write_file("db/node-3.log", good_log)
    expect run_command("list db") == misfit("node-3.log", "is an older copy")
  })
}

test "a log from before a gap's entry, or with another in its place, doesn't mend the gap"
    with scenarios {
  with_store(() => {
    copy_store_to_other()
    if each(false, true) {
      crash_all_after(relay.replace("charge 7 10", "charge 7 99"), folder: "other")
    }

    crash_all_after(relay)
    _ = use_store_with_gap(meanwhile[0])
    write_file("db/node-3.log", contents_of("other/node-3.log"))
    expect run_command("list db") == misfit("node-3.log", "is an older copy")
  })
}

test "a copy of a log does for a missing one, so long as its node has logged nothing since"
    with scenarios {
  with_store(() => {
    crash_all_after(relay)
    good_log = contents_of("db/node-3.log")
    jobs = if each(false, true) {
      relay_jobs
    } else {
      expect run_command("run db", input: "1 submit 200 eve\n").exit_code == 0
      relay_jobs + "job 200 eve queued 0s\n"
    }

    remove_file("db/node-3.log")
    expect run_command("recover db").exit_code == 3
    write_file("db/node-3.log", good_log)
    expect run_command("list db") == CommandResult { stdout: jobs }
  })
}
