// Restoring into a new folder, then pages of a store, and then its whole page file.
import server/scenarios {
  CommandResult, power_loss, read_file_bytes, remove_file, run_command, write_file,
}
import ../page { page_bytes }
import ./helpers/commands {
  back_up, crash_all_after, expect_latest, expect_lines, expect_restore_refused, expect_salvaged,
  with_backups, with_safe, with_store,
}
import ./helpers/files {
  archive_file, archive_files, contents_of, damage_entry, damage_header, damage_page, damage_record,
  has_folder, header_of, in_other_store, in_page, stage_first_two_pages,
}
import ./helpers/histories {
  later_jobs, meanwhile, rebuilt_lines, relay, relay_jobs, relay_with_backup_step, stage_recovery,
  use_store_with_gap, work_after_backup, work_in_other_store,
}
import ./helpers/messages {
  broken_log, created, in_service, misfit, not_latest, refusal, wrong_archive,
}

test "any sound backup makes a new store in a folder that's empty or missing" with scenarios {
  with_store(() => {
    crash_all_after(relay)
    back_up()
    crash_all_after("1 finish 7\n1 sync\n")
    back_up("tuesday")
    if each(false, true) {
      write_file("spare/notes", "")
      remove_file("spare/notes")
    }

    expect_lines(run_command("restore spare monday"), [created])
    expect run_command("list spare") == CommandResult { stdout: relay_jobs }
    expect_lines(run_command("run spare", input: "3 finish 7\n"), [
      "node 3: job 7 ada done 15s (page 0 v5, read from the page file)",
    ])

    // It's a different store.
    expect run_command("restore spare monday")
      == refusal(`"monday" isn't this store's latest backup`)
    write_file("db/node-2.log", contents_of("spare/node-2.log"))
    expect run_command("list db") == misfit("node-2.log", "comes from another store")
  })
}

test "a backup that's missing or damaged anywhere is refused, and makes no folder" with scenarios {
  with_store(() => {
    expect run_command("restore spare monday") == refusal(`"monday": no such file or folder`)
    back_up("sunday")
    crash_all_after(relay)
    back_up()
    var contents = contents_of("monday")

    // These are in the magic, the id, the two sizes, some pages, and the checksum at the end.
    pages_start = 63
    (page_1, end) = (pages_start + page_bytes, contents.size - 1)
    at = each(0, 16, 24, 28, pages_start, pages_start + 1, page_1 + in_page, end - 4, end)
    match each("flipped", "cut", "grown", "mixed") {
      "flipped" => contents[at] ^= 1
      "cut" => contents.truncate(at)
      "grown" => contents.push(0)
      else => contents = contents[..page_1 + 1] + contents_of("sunday")[page_1 + 1..]
    }

    write_file("monday", contents)
    expect run_command("restore spare monday") == refusal(`"monday" is damaged, or isn't a backup`)
    expect has_folder("db") and not has_folder("spare")
  })
}

test "whatever fails while a restore makes a store, running it again finishes the work"
    with scenarios {
  with_store(() => {
    crash_all_after(relay)
    back_up()
    _ = simulate(() => run_command("restore spare monday"))
    if each(false, true) { power_loss() }
    if read_file_bytes("spare/pages") is none {
      expect_lines(run_command("restore spare monday"), [created])
      power_loss()
    }

    expect run_command("list spare") == CommandResult { stdout: relay_jobs }
  })
}

test "restore rebuilds just the damaged pages, and the backup can be used again" with scenarios {
  with_store(() => {
    work_after_backup()
    damaged = List.filled_by(4, page => page).filter(_ => each(false, true))
    for _ in 0..2 {
      for page in damaged { damage_page(page) }
      expect_lines(
        run_command("restore db monday"),
        damaged.map(page => rebuilt_lines[page]) + [in_service],
      )
      expect run_command("logs db") == CommandResult {}
      expect run_command("list db") == CommandResult { stdout: later_jobs }
    }
  })
}

test "damage to a page's last archived change is a gap too" with scenarios {
  with_store(() => {
    work_after_backup()
    damage_record(1)
    damage_page(1)
    expect run_command("restore db monday") == CommandResult {
      exit_code: 1,
      stdout: "restore: page 1 is out of service: gap after v0, and the logs go on to v1\n",
    }
  })
}

test "a page with a gap stays out of service, and the others are restored" with scenarios {
  with_store(() => {
    work_after_backup()
    path = each(archive_file, "db/node-1.log")
    good = contents_of(path)
    if path == archive_file { damage_record(2) } else { damage_entry(node: 1, index: 0) }
    if path == archive_file or each(false, true) { damage_page(0) }
    damage_page(1)
    gap = "gap after v{if path == archive_file { 2 } else { 3 }}, and the logs go on to v4"
    expect run_command("restore db monday") == CommandResult {
      exit_code: 1,
      stdout: "restore: page 0 is out of service: {gap}\n{rebuilt_lines[1]}\n",
    }

    expect run_command("list db").stdout == "job 100 bob queued 0s\njob 200 eve queued 0s\n"

    // Nothing was given up. The archive has grown since, so it's mended in place.
    if path == archive_file { damage_record(2) } else { write_file(path, good) }
    expect run_command("restore db monday").exit_code == 0
    expect run_command("list db") == CommandResult { stdout: later_jobs }
  })
}

test "restore mends a gap that the backup is past" with scenarios {
  with_safe(pages: 1, () => {
    script = "1 submit 7 a\n1 start 7\n1 charge 7 5\nbackup g\ncrash 1 2 3\n"
    expect run_command(with_backups, input: script).exit_code == 0
    damage_entry(node: 1, index: 1)
    if each(false, true) { expect run_command("recover db").exit_code == 1 }
    expect_lines(run_command("restore db safe/g"), [
      "restore: page 0 rebuilt to v3, from v3 in the backup",
      in_service,
    ])

    expect_lines(run_command("list db"), ["job 7 a running 5s"])
    expect_latest("safe/g", others: [], "job 7 a running 5s\n")
  })
}

test "damage to an entry that a step's backup has is no gap for a restore" with scenarios {
  with_safe(() => {
    relay_with_backup_step()
    damage_entry(node: 2, index: 0)
    match each("sound", "damaged", "lost") {
      "damaged" => damage_page(0)
      "lost" => remove_file("db/pages")
      else => {}
    }

    expect run_command("restore db safe/noon").stdout.lines()[0]
      == "restore: page 0 rebuilt to v4, from v2 in the backup and logs 1 3"
    expect run_command("list db") == CommandResult { stdout: relay_jobs }
  })
}

test "a staged page that's past its gap isn't restored" with scenarios {
  with_safe(() => {
    relay_with_backup_step()
    stage_recovery()
    damage_entry(node: 2, index: 0)
    expect_lines(run_command("restore db safe/noon"), [in_service])
    expect run_command("list db") == CommandResult { stdout: relay_jobs }
  })
}

test "a sound page is left as it was if it has another gap after the backup" with scenarios {
  with_safe(() => {
    relay_with_backup_step()
    damage_entry(node: 2, index: 0)
    damage_entry(node: 3, index: 1)
    expect run_command("restore db safe/noon") == CommandResult {
      exit_code: 1,
      stdout: "restore: page 0 is out of service: gap after v1, and the logs go on to v4\n",
    }

    expect run_command("logs db").stdout.lines()[0] == "page 0: v0 in the page file"
  })
}

test "a gap is mended without the archive, and whatever fails meanwhile" with scenarios {
  with_safe(pages: 2, () => {
    relay_with_backup_step()
    damage_entry(node: 2, index: 0)
    expect run_command("recover db").exit_code == 1
    if each(false, true) { remove_file(archive_file) }
    power_loss()

    result = simulate(() => run_command("restore db safe/noon"))
    if result.exit_code != 0 { expect run_command("restore db safe/noon").exit_code == 0 }
    expect run_command("list db") == CommandResult { stdout: relay_jobs }
  })
}

test "only the store's latest backup will do, and none after a salvage" with scenarios {
  with_store(() => {
    back_up("sunday")
    work_after_backup()
    work_in_other_store()
    file = each("sunday", "theirs", "monday")
    if file == "monday" { expect_salvaged(later_jobs) }
    if each(false, true) { damage_page(0) }
    expect_restore_refused(not_latest(file), file)
    expect_lines(run_command("restore spare {file}"), [created])
  })
}

test "a wrong archive only stops a restore that needs it, and a new backup replaces it"
    with scenarios {
  with_store(() => {
    work_after_backup()
    work_in_other_store()
    kind = each("missing", "older", "foreign", "overwritten")
    for path in archive_files {
      older = contents_of(path)
      if kind == "older" {
        expect run_command("run db", input: "3 charge 7 0\n").exit_code == 0
      }

      match kind {
        "missing" => remove_file(path)
        "older" => write_file(path, older)
        "foreign" => write_file(path, contents_of(in_other_store(path)))
        else => write_file(path, "text".repeat(500))
      }
    }

    if each(false, true) { expect_lines(run_command("restore db monday"), [in_service]) }
    damage_page(3)
    expect_restore_refused(wrong_archive)
    damage_page(3)
    for command in ["logs", "recover", "run", "list"] {
      expect run_command("{command} db", input: "1 submit 8 eve\n1 purge 8\n").exit_code == 0
    }

    back_up("tuesday")
    expect run_command("run db", input: "3 submit 300 ada\n").exit_code == 0
    damage_page(3)
    expect run_command("restore db tuesday").exit_code == 0
    expect run_command("list db").stdout == later_jobs + "job 300 ada queued 0s\n"
  })
}

test "no page needs the archive until something has been archived" with scenarios {
  with_store(() => {
    back_up()
    crash_all_after("1 submit 7 ada\n1 sync\n")
    remove_file(archive_file)
    damage_page(0)
    expect run_command("restore db monday").exit_code == 0
    expect run_command("list db") == CommandResult { stdout: "job 7 ada queued 0s\n" }
  })
}

test "restore refuses a wrong log, page file or staging file as recovery does" with scenarios {
  with_store(() => {
    older = contents_of("db/node-1.log")
    work_after_backup()
    work_in_other_store()
    damage_page(1)
    match each("missing", "older", "log", "pages", "staged") {
      "missing" => remove_file("db/node-1.log")
      "older" => write_file("db/node-1.log", older)
      "log" => write_file("db/node-1.log", contents_of("other/node-1.log"))
      "pages" => write_file("db/pages", contents_of("other/pages"))
      else => write_file("db/pages.staged", "text")
    }

    expected = run_command("recover db")
    expect expected.exit_code == 3
    expect_restore_refused(expected)
  })
}

test "a page that a staged batch mends isn't restored, and a refusal doesn't finish the batch"
    with scenarios {
  with_store(() => {
    back_up("sunday")
    work_after_backup()
    stage_first_two_pages(header: header_of("db"))
    damage_page(1)
    remove_file(archive_file)
    expect_restore_refused(not_latest("sunday"), "sunday")
    expect_lines(run_command("restore db monday"), [in_service])
    expect run_command("list db") == CommandResult { stdout: later_jobs }
  })
}

// `older` is a copy of the page file from before the latest changes.
fn lose_page_file(older: [u8]) {
  match each("missing", "older", "header", "overwritten") {
    "missing" => remove_file("db/pages")
    "older" => write_file("db/pages", older)
    "header" => damage_header()
    else => write_file("db/pages", "text")
  }
}

test "if the page file is lost, every page is rebuilt" with scenarios {
  with_store(() => {
    older = contents_of("db/pages")
    work_after_backup()
    if each(false, true) { stage_first_two_pages(header: header_of("db")) }

    for _ in 0..2 {
      lose_page_file(older)
      expect_lines(run_command("restore db monday"), rebuilt_lines + [in_service])
      expect run_command("list db") == CommandResult { stdout: later_jobs }
    }
  })
}

test "if the page file is lost and a page has a gap, the restore is refused" with scenarios {
  with_store(() => {
    older = contents_of("db/pages")
    work_after_backup()
    lose_page_file(older)
    (name, reached) = each(("changes.archive", 2), ("node-1.log", 3))
    if reached == 2 { damage_record(2) } else { damage_entry(node: 1, index: 0) }
    expect_restore_refused(
      refusal("\"{name}\" has a gap in page 0 after v{reached}, so the page file can't be rebuilt")
    )
  })
}

test "if the page file is lost, any other wrong file is still named" with scenarios {
  with_store(() => {
    back_up("sunday")
    work_after_backup()
    work_in_other_store()
    expect run_command("recover db").exit_code == 0
    older_pages = contents_of("db/pages")
    name = each("node-1.log", "changes.archive", "header.archive")
    older = contents_of("db/{name}")
    last_step = if name == "changes.archive" { "checkpoint" } else { "1 sync" }
    crash_all_after("1 finish 7\n{last_step}\n")
    remove_file("db/pages")
    if each(false, true) { write_file("db/pages", older_pages[..100]) }
    for file in ["sunday", "theirs"] { expect_restore_refused(not_latest(file), file) }

    kind = each("missing", "older", "foreign")
    match kind {
      "missing" => remove_file("db/{name}")
      "older" => write_file("db/{name}", older)
      else => write_file("db/{name}", contents_of("other/{name}"))
    }

    expect_restore_refused(match (name, kind) {
      ("changes.archive", _) => wrong_archive
      ("header.archive", _) => {
        refusal(`"header.archive" is missing, damaged or not the right one, and so is "pages"`)
      }
      (_, "older") => misfit(name, "is an older copy")
      (_, "foreign") => misfit(name, "comes from another store")
      else => broken_log(node: 1)
    })
  })
}

test "a store that has lost its page file and has no archive isn't made anew" with scenarios {
  with_store(() => {
    back_up()
    expect_salvaged("")
    expect run_command("init other").exit_code == 0
    folder = each("db", "other")
    remove_file("{folder}/pages")
    expect run_command("restore {folder} monday") == not_latest("monday")
  })
}

test "a good copy of a log mends the gap that kept a page file from being rebuilt" with scenarios {
  with_store(() => {
    back_up()
    crash_all_after(relay + "3 submit 300 eve\n3 sync\n")
    good_log = use_store_with_gap(meanwhile[each(0..meanwhile.size)])
    remove_file("db/pages")
    expect run_command("restore db monday").exit_code == 3
    write_file("db/node-3.log", good_log)
    expect run_command("restore db monday").exit_code == 0
    expect run_command("list db").stdout
      == relay_jobs + "job 200 eve queued 0s\njob 300 eve queued 0s\n"
  })
}

test "a log's good copy mends a gap for a step's backup too, which is ahead of the page file"
    with scenarios {
  with_safe(() => {
    relay_with_backup_step()
    good_log = use_store_with_gap(meanwhile[each(0..meanwhile.size)], index: 1)
    remove_file("db/pages")
    expect run_command("restore db safe/noon").exit_code == 3
    write_file("db/node-3.log", good_log)
    expect_latest("safe/noon", others: [], relay_jobs + "job 200 eve queued 0s\n")
  })
}

test "whatever fails during a restore, running it again finishes the work" with scenarios {
  with_store(() => {
    older = contents_of("db/pages")
    work_after_backup()
    match each("pages", "missing", "older") {
      "pages" => for page in 0..2 { damage_page(page) }
      "missing" => remove_file("db/pages")
      else => write_file("db/pages", older)
    }

    result = simulate(() => run_command("restore db monday"))
    if result.exit_code != 0 { expect run_command("restore db monday").exit_code == 0 }
    power_loss()
    expect run_command("list db") == CommandResult { stdout: later_jobs }
    remove_file("db/pages")
    expect_lines(run_command("restore db monday"), rebuilt_lines + [in_service])
  })
}

test "whatever fails during a checkpoint, each logged change can still be restored" with scenarios {
  with_store(() => {
    work_after_backup()
    _ = simulate(() => run_command("recover db"))
    if each(false, true) { power_loss() }
    if each(false, true) { expect run_command("recover db").exit_code == 0 }
    remove_file("db/pages")
    expect_lines(run_command("restore db monday"), rebuilt_lines + [in_service])
  })
}
