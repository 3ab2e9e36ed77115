// What a salvage keeps and gives up, and what it leaves if it is cut off.
import server/scenarios {
  CommandResult, check_all_or_nothing, power_loss, read_file_bytes, remove_file, run_command,
  start_command, write_file,
}
import ../node_log
import ../page { page_bytes }
import ./helpers/commands { back_up, crash_all_after, expect_lines, expect_salvaged, with_store }
import ./helpers/files {
  all_files, archive_file, archive_files, contents_of, copy_store_to_other, damage_entry,
  damage_header, damage_page, damage_staged_page, header_of, page_offset, stage_first_two_pages,
  store_files,
}
import ./helpers/histories {
  four_jobs_on_page_9, later_jobs, relay, relay_jobs, stage_relay, with_old_store,
  work_after_backup,
}
import ./helpers/messages { broken_log, misfit, not_latest, older_page_file, refusal }

test "without one of the logs, nothing is served until a salvage" with scenarios {
  with_store(() => {
    crash_all_after(relay)
    remove_file("db/node-3.log")
    expect run_command(each("list db", "recover db", "run db")) == broken_log(node: 3)
    expect run_command("logs db").exit_code == 3

    expect run_command("salvage db").stdout.lines() == [
      "salvage: gave up what couldn't be read of node 3's log",
      "salvage: page 0 was rebuilt to v2, giving up 2 changes",
      "salvage: page 1 was rebuilt to v1",
      "salvage: every page is in service",
    ]
    expect_lines(run_command("run db", input: "3 finish 7\n"), [
      "node 3: job 7 ada done 0s (page 0 v5, read from the page file)",
    ])
  })
}

test "a page with no image left is out of service until a salvage" with scenarios {
  with_store(() => {
    expect run_command("run db", input: "1 submit 7 ada\n").exit_code == 0
    crash_all_after("1 start 7\n1 sync\n")
    damage_page(0)
    expect run_command("recover db") == CommandResult {
      exit_code: 1,
      stdout: "recovery: page 0 is out of service: it's damaged in the page file\n",
    }

    expect run_command("salvage db").stdout.lines()[0]
      == "salvage: page 0 was damaged in the page file, so it started blank and was rebuilt to v0, "
        + "giving up 2 changes"
    expect run_command("list db") == CommandResult {}
  })
}

test "salvage keeps the entries of logs that have swapped names" with scenarios {
  with_store(() => {
    crash_all_after(relay)
    (first, second) = (contents_of("db/node-1.log"), contents_of("db/node-2.log"))
    write_file("db/node-1.log", second)
    write_file("db/node-2.log", first)
    expect run_command("list db").exit_code == 3
    expect_salvaged(relay_jobs)
  })
}

test "salvage gets past a damaged header or staging file" with scenarios {
  with_store(() => {
    stage_relay()
    (path, mended) = each(
      (
        "db/pages",
        "the page file's header was damaged, so the store is taken to have 3 nodes and 4 pages",
      ),
      ("db/pages.staged", "gave up what couldn't be read of the staging file"),
    )

    if path == "db/pages" and each(false, true) { remove_file("db/pages.staged") }
    damage_header(path)
    expect run_command("list db").exit_code == 3
    result = run_command("salvage db")
    expect result.exit_code == 0 and result.stdout.lines()[0] == "salvage: {mended}"
    expect run_command("list db") == CommandResult { stdout: relay_jobs }
  })
}

const sector_bytes = 512

test "whichever file is damaged, salvage brings back all that the others have" with scenarios {
  with_store(() => {
    stage_relay()
    path = store_files[each(0..store_files.size)]
    var contents = contents_of(path)
    at = contents.size * each(0..7) / 7
    match each("flipped", "zeroed", "cut") {
      "flipped" => contents[at] ^= 1
      "zeroed" => for zeroed in at..min(at + sector_bytes, contents.size) { contents[zeroed] = 0 }
      // Without its header or any page, a page file is as good as missing.
      else => contents.truncate(if path == "db/pages" { max(at, page_offset(0)) } else { at })
    }

    write_file(path, contents)
    expect run_command("salvage db").exit_code == 0
    expect run_command("list db") == CommandResult { stdout: relay_jobs }
    expect_lines(run_command("run db", input: "3 show 399\n3 show 400\n4 sync\n"), [
      "node 3: job 399 empty (page 3 v0, read from the page file)",
      "refused: job 400 is past the end of the table",
      "refused: there's no node 4",
    ])
  })
}

test "salvage keeps each page that's sound in either the page file or the staging file"
    with scenarios {
  with_store(pages: 2, () => {
    expect run_command("run db", input: "1 submit 7 ada\n1 submit 105 bob\n").exit_code == 0
    stage_first_two_pages(header: header_of("db"))
    for page in 0..2 {
      match each("saved", "staged", "neither") {
        "saved" => damage_page(page)
        "staged" => damage_staged_page(page)
        else => {}
      }
    }

    expect_salvaged("job 7 ada queued 0s\njob 105 bob queued 0s\n")
  })
}

test "with the header damaged, salvage reads each log that's left, whichever others are missing"
    with scenarios {
  with_store(pages: 2, () => {
    writer = each(1..=3)
    crash_all_after("{writer} submit 7 ada\n{writer} sync\n")
    for node in 1..=3 {
      if node != writer and each(false, true) { remove_file("db/node-{node}.log") }
    }

    damage_header()
    expect_salvaged("job 7 ada queued 0s\n")
  })
}

test "with the header damaged, salvage counts a last page that's cut short" with scenarios {
  with_store(pages: 2, () => {
    crash_all_after("1 submit 105 bob\n1 sync\n")
    damage_header()
    contents = contents_of("db/pages")
    write_file("db/pages", contents[..contents.size - each(0, 1, page_bytes / 2, page_bytes - 1)])
    expect_salvaged("job 105 bob queued 0s\n")
  })
}

test "salvage leaves alone a page file that has no header and no sound page" with scenarios {
  with_store(() => {
    contents = "text".repeat(each(0, 1000, 5000))
    write_file("db/pages", contents)
    expect run_command("salvage db") == refusal("the page file is past saving")
    expect contents_of("db/pages") == contents.bytes
  })
}

test "salvage gives up another store's log, even if the page file's header is damaged"
    with scenarios {
  with_store(() => {
    crash_all_after("2 submit 100 bob\n2 sync\n")
    expect run_command("init other").exit_code == 0
    crash_all_after("1 submit 7 eve\n1 sync\n", folder: "other")
    write_file("db/node-1.log", contents_of("other/node-1.log"))
    if each(false, true) { damage_header() }
    expect run_command("salvage db").stdout.lines().last_items(3) == [
      "salvage: gave up what couldn't be read of node 1's log",
      "salvage: page 1 was rebuilt to v1",
      "salvage: every page is in service",
    ]
    expect run_command("list db") == CommandResult { stdout: "job 100 bob queued 0s\n" }
  })
}

test "salvage gives up a log from before the last one, even if the page file's header is damaged"
    with scenarios {
  with_store(() => {
    crash_all_after("1 submit 7 ada\n1 start 7\n1 sync\n")
    older = contents_of("db/node-1.log")
    remove_file("db/node-1.log")
    expect_salvaged("")
    expect run_command("run db", input: "2 submit 7 bob\n").exit_code == 0
    write_file("db/node-1.log", older)
    if each(false, true) { damage_header() }
    expect_salvaged("job 7 bob queued 0s\n")
  })
}

// Only the page file had job 7's start. The logs have its finish, and job 100.
fn put_back_older_page_file() {
  expect run_command("run db", input: "1 submit 7 ada\n").exit_code == 0
  older = contents_of("db/pages")
  crash_all_after("1 start 7\ncheckpoint\n2 finish 7\n2 sync\n3 submit 100 bob\n3 sync\n")
  write_file("db/pages", older)
}

test "salvage says that the page file was an older copy, and rebuilds what the logs allow"
    with scenarios {
  with_store(() => {
    put_back_older_page_file()
    expect run_command("salvage db").stdout.lines() == [
      older_page_file,
      "salvage: page 0 was rebuilt to v1, giving up 2 changes",
      "salvage: page 1 was rebuilt to v1",
      "salvage: every page is in service",
    ]
    expect run_command("list db")
      == CommandResult { stdout: "job 7 ada queued 0s\njob 100 bob queued 0s\n" }
  })
}

test "salvage ends the archive, and says so once" with scenarios {
  with_store(() => {
    older = contents_of("db/pages")
    back_up()
    expect run_command("run db", input: relay).exit_code == 0
    match each("nothing", "log", "archive", "header", "older") {
      "log" => remove_file("db/node-1.log")
      "archive" => remove_file(archive_file)
      "header" => damage_header()
      "older" => write_file("db/pages", older)
      else => {}
    }

    expect run_command("salvage db").stdout.lines().last_items(2)
      == ["salvage: every page is in service", "salvage: take a new backup"]
    expect run_command("run db", input: "1 submit 8 eve\n").exit_code == 0
    for path in archive_files { expect read_file_bytes(path) is none }
    expect_lines(run_command("salvage db"), ["salvage: every page is in service"])
  })
}

test "whatever fails during a salvage, running it again finishes the work" with scenarios {
  with_store(() => {
    crash_all_after(relay)
    damage_entry(node: 3, index: 0)
    check_all_or_nothing("salvage db", reads: ["list db"])
  })
}

test "whatever fails while salvage mends the page file, no job is lost" with scenarios {
  with_store(() => {
    stage_relay()
    for path in ["db/pages", "db/pages.staged"] { damage_header(path) }
    _ = simulate(() => run_command("salvage db"))
    power_loss()
    expect run_command("salvage db").exit_code == 0
    expect run_command("list db") == CommandResult { stdout: relay_jobs }
  })
}

test "whatever fails during a salvage, an older page file isn't served without a word"
    with scenarios {
  with_store(() => {
    put_back_older_page_file()
    result = simulate(() => run_command("salvage db"))
    power_loss()
    listed = run_command("list db")
    jobs = "job 7 ada queued 0s\njob 100 bob queued 0s\n"
    if listed.exit_code == 3 {
      expect listed.stderr.contains(`"pages" is an older copy`)
    } else {
      expect result.stdout.contains(older_page_file) and listed == CommandResult { stdout: jobs }
    }

    expect_salvaged(jobs)
  })
}

test "whatever fails during a salvage, a restore doesn't undo what's done afterward"
    with scenarios {
  with_store(() => {
    work_after_backup()
    damage_page(1)
    _ = simulate(() => run_command("salvage db"))
    power_loss()
    _ = run_command("run db", input: "1 submit 101 eve\n")
    jobs = run_command("list db").stdout
    remove_file("db/pages")
    restored = run_command("restore db monday")
    if jobs.contains("job 101") or restored.exit_code != 0 {
      expect restored == not_latest("monday")
    } else {
      expect run_command("list db") == CommandResult { stdout: later_jobs }
    }
  })
}

// Cuts off a salvage that lacks some of node 2's log. Returns what it printed, and the good log.
fn cut_off_salvage_of_page_9() -> (Text, List<u8>) {
  crash_all_after(four_jobs_on_page_9)
  power_loss()  // Or a later one could take back the damage, along with the log's unsynced count.
  good_log = contents_of("db/node-2.log")
  if each(false, true) { remove_file("db/node-2.log") } else { damage_entry(node: 2, index: 0) }
  (simulate(() => run_command("salvage db")).stdout, good_log)
}

test "wherever a salvage is cut off, the good log brings back every job or is refused"
    with scenarios {
  with_store(pages: 10, () => {
    write_file("db/node-2.log", cut_off_salvage_of_page_9().1)
    listed = run_command("list db")
    if listed == misfit("node-2.log", "dates from before a salvage") { return }
    expect_lines(listed, [
      "job 901 ann queued 0s",
      "job 902 bob queued 0s",
      "job 903 cy queued 0s",
      "job 904 dee queued 0s",
    ])
  })
}

test "wherever a salvage is cut off, a page's line is printed before the page is served"
    with scenarios {
  with_store(pages: 10, () => {
    var printed = cut_off_salvage_of_page_9().0
    line = "salvage: page 9 was rebuilt to v1, giving up"
    if each(false, true) {
      expect run_command("list db").stdout == "" or printed.contains(line)
    }

    printed += run_command("salvage db").stdout
    expect printed.contains(line)
    expect_lines(run_command("list db"), ["job 901 ann queued 0s"])
  })
}

// Returns what it printed. The tests of page 9 try failing disks too, which takes far longer.
fn cut_off_salvage() -> Text {
  simulate(only: [:crash, :power_loss], () => run_command("salvage db")).stdout
}

// Spoils node 2's log, whose first entry is v2 of page 0.
fn spoil_second_log(entries_start: Int = node_log.sealed_bytes) {
  match each("missing", "gap", "cut") {
    "missing" => remove_file("db/node-2.log")
    "gap" => damage_entry(2, 0, entries_start)
    else => write_file("db/node-2.log", contents_of("db/node-2.log")[..entries_start])
  }
}

test "however a salvage ends, it changes no file until it has printed all that it gives up"
    with scenarios {
  set_time_limit(120s)
  with_store(pages: 2, () => {
    older = contents_of("db/pages")
    if each(false, true) { back_up() }
    stage_relay()
    match each("log", "page", "header", "staged", "older") {
      "log" => {
        remove_file("db/pages.staged")
        spoil_second_log()
      }
      "page" => {
        remove_file("db/pages.staged")
        damage_page(1)
      }
      "header" => damage_header()
      "staged" => damage_staged_page(0)
      else => write_file("db/pages", older)
    }

    before = all_files()
    copy_store_to_other()
    losses = run_command("salvage other").stdout.cut_text("salvage: every page").0
    expect not losses.is_empty()

    // What goes to a closed pipe hasn't been printed.
    unheard = start_command("salvage db")
    unheard.close_output()
    expect unheard.wait_for_exit(10s) == 3 and all_files() == before

    printed = cut_off_salvage()
    expect all_files() == before or printed.starts_with(losses)
  })
}

// The good log has to bring back every job, or else be refused, by a second salvage too.
fn expect_good_log_whole_or_refused(entries_start: Int = node_log.sealed_bytes) {
  good_log = contents_of("db/node-2.log")
  spoil_second_log(entries_start)
  _ = cut_off_salvage()
  if each(false, true) { _ = run_command("recover db") }
  write_file("db/node-2.log", good_log)
  if run_command("list db").exit_code == 3 {
    // If the log's name wasn't synced, a late power cut may have taken the copy away again.
    write_file("db/node-2.log", good_log)
    again = run_command("salvage db")
    expect again.exit_code == 0
    if again.stdout.contains("gave up what couldn't be read of node 2's log") { return }
  }

  expect run_command("list db") == CommandResult { stdout: relay_jobs }
}

test "whatever else is wrong, a salvage that's cut off never leaves a good log half used"
    with scenarios {
  set_time_limit(120s)
  with_store(pages: 2, () => {
    older = contents_of("db/pages")
    kind = each("nothing", "archive", "header", "older")
    if kind == "archive" { back_up() }
    crash_all_after(relay)
    if kind == "header" { damage_header() }
    if kind == "older" { write_file("db/pages", older) }
    expect_good_log_whole_or_refused()
  })
}

test "a salvage that's cut off never leaves a good log in the old format half used" with scenarios {
  set_time_limit(120s)
  with_old_store(() => expect_good_log_whole_or_refused(node_log.header_bytes))
}
