// A file that was put back between runs, and is an older copy or comes from elsewhere.
import server/scenarios { CommandResult, remove_file, run_command, start_command, write_file }
import ./helpers/commands {
  crash_all_after, expect_refused, expect_salvaged, finish_run, take_steps, with_store,
}
import ./helpers/files {
  contents_of, copy_store_to_other, damage_page, header_of, stage_first_two_pages, staged_header,
  staged_page,
}
import ./helpers/histories { relay_jobs, stage_relay }

test "a file from another store is refused" with scenarios {
  with_store(() => {
    crash_all_after("1 submit 7 ada\n1 sync\n")
    expect run_command("init other {each("--pages 4", "--pages 9 --nodes 5")}").exit_code == 0
    crash_all_after("1 submit 7 eve\n1 sync\n", folder: "other")
    name = each("node-1.log", "node-2.log", "pages")
    wrong = contents_of("other/{name}")
    expect_refused(name, wrong, "comes from another store", "job 7 ada queued 0s\n")
  })
}

test "with just one log, a refusal names both files that might be another store's" with scenarios {
  with_store(() => {
    for folder in ["one", "other"] { expect run_command("init {folder} --nodes 1").exit_code == 0 }
    name = each("node-1.log", "pages")
    write_file("one/{name}", contents_of("other/{name}"))
    result = run_command("list one")
    expect result.exit_code == 3 and result.stderr.contains(`"node-1.log" or "pages" comes from`)
  })
}

test "a copy of the whole folder works, but its files don't mix with the first one's afterward"
    with scenarios {
  with_store(() => {
    crash_all_after("1 submit 7 ada\n1 sync\n")
    copy_store_to_other()
    expect run_command("run db", input: "1 start 7\n").exit_code == 0
    expect run_command("run other", input: "1 submit 8 eve\n").exit_code == 0
    expect run_command("list other")
      == CommandResult { stdout: "job 7 ada queued 0s\njob 8 eve queued 0s\n" }

    name = each("node-1.log", "pages")
    write_file("db/{name}", contents_of("other/{name}"))
    result = run_command("list db")
    expect result.exit_code == 3 and result.stderr.contains(`"node-1.log" or "pages" comes from`)
  })
}

test "an older copy of the page file is refused" with scenarios {
  with_store(() => {
    expect run_command("run db", input: "1 submit 7 ada\n").exit_code == 0
    older = contents_of("db/pages")
    expect run_command("run db", input: "1 start 7\n1 charge 7 42\n").exit_code == 0
    expect_refused("pages", older, "is an older copy", "job 7 ada running 42s\n")
  })
}

test "an older copy of a log is refused" with scenarios {
  with_store(() => {
    expect run_command("run db", input: "1 submit 7 ada\n").exit_code == 0
    older = contents_of("db/node-1.log")
    crash_all_after("1 start 7\n1 sync\n")
    expect_refused("node-1.log", older, "is an older copy", "job 7 ada running 0s\n")
  })
}

test "a copy of a log can't bring back an unsynced batch that the store has gone on without"
    with scenarios {
  with_store(() => {
    running = start_command("run db")
    take_steps(running, "1 submit 7 ada\n1 sync\n")
    expect running.stdout().contains("logged")
    without_batch = contents_of("db/node-1.log")
    expect finish_run(running, "1 start 7\n1 charge 7 42\n1 sync\ncrash 1 2 3\n").exit_code == 0

    // This is what a power cut can leave, if the run was killed before that last sync.
    with_batch = contents_of("db/node-1.log")
    write_file("db/node-1.log", without_batch)
    expect run_command("run db", input: "2 purge 7\n").exit_code == 0
    expect_refused("node-1.log", with_batch, "is an older copy", jobs: "")
  })
}

test "a log from before a salvage is refused" with scenarios {
  with_store(() => {
    crash_all_after("1 submit 7 ada\n1 start 7\n1 sync\n")
    name = each("node-2.log", "node-1.log")
    older = contents_of("db/{name}")
    remove_file("db/node-1.log")
    expect_salvaged("")
    expect run_command("run db", input: "{each(3, 2)} submit 7 bob\n").exit_code == 0
    expect_refused(name, older, "dates from before a salvage", "job 7 bob queued 0s\n")
  })
}

test "once an older page file is salvaged, the newer one dates from before that salvage"
    with scenarios {
  with_store(() => {
    older = contents_of("db/pages")
    expect run_command("run db", input: "1 submit 7 ada\ncheckpoint\n".repeat(3)).exit_code == 0
    newer = contents_of("db/pages")
    write_file("db/pages", older)
    expect_salvaged("")
    expect_refused("pages", newer, "is an older copy", jobs: "")
  })
}

test "an older staging file is refused, and salvage doesn't use it" with scenarios {
  with_store(() => {
    expect run_command("run db", input: "1 submit 7 ada\n").exit_code == 0
    stage_first_two_pages(header: header_of("db"))
    staged = contents_of("db/pages.staged")
    expect run_command("run db", input: "1 start 7\n").exit_code == 0

    // Without its header, it's a staging file in the old format.
    (older, reason) = each(
      (staged[..], "is an older copy"),
      (
        staged[staged_page(0).size..],
        "is in an old format, so it's an older copy or another store's",
      ),
    )

    expect_refused("pages.staged", older, reason, "job 7 ada running 0s\n")
    write_file("db/pages.staged", older)
    expect_salvaged("job 7 ada running 0s\n")
  })
}

test "a staging file that has no pages can't take the place of one that mends a torn page"
    with scenarios {
  with_store(() => {
    older = header_of("db")
    stage_relay()
    damage_page(0)
    expect run_command("init other").exit_code == 0
    (header, reason) =
      each((older, "is an older copy"), (header_of("other"), "comes from another store"))

    expect_refused("pages.staged", staged_header(header), reason, relay_jobs)
  })
}

test "a refusal doesn't finish a staged batch" with scenarios {
  with_store(() => {
    stage_relay()
    expect run_command("init other").exit_code == 0
    wrong = contents_of("other/node-3.log")
    expect_refused("node-3.log", wrong, "comes from another store", relay_jobs)
  })
}
