// The `backup` command, the `backup` step, and two backups that want one name.
import server/scenarios {
  CommandResult, check_concurrent, main_host, power_loss, read_file_bytes, remove_file, run_command,
  start_command, write_file,
}
import ./helpers/commands {
  back_up, crash_all_after, expect_latest, expect_lines, expect_refused, expect_restore_refused,
  finish_run, take_steps, with_backups, with_safe, with_store,
}
import ./helpers/files {
  all_files, archive_file, archive_files, contents_of, damage_entry, damage_page, has_folder,
}
import ./helpers/histories { gap_in_page_0, later_jobs, relay, work_after_backup }
import ./helpers/messages { created, in_service, refusal }

test "a backup recovers silently, and counts every page" with scenarios {
  with_store(() => {
    expect_lines(run_command("backup db empty"), ["backup: saved 4 pages and 0 jobs"])
    crash_all_after("1 submit 7 ada\n1 sync\n")
    expect_lines(run_command("backup db db/inside"), ["backup: saved 4 pages and 1 job"])
    expect run_command("list db") == CommandResult { stdout: "job 7 ada queued 0s\n" }
  })
}

test "a backup never replaces a file, or takes a name that the store needs" with scenarios {
  with_store(() => {
    crash_all_after(relay)
    write_file("monday", "notes")
    before = all_files()
    expect run_command("backup db monday")
      == CommandResult { exit_code: 2, stderr: "weave: \"monday\": it already exists\n" }
    name = each("pages", "pages.staged", "node-4.log", "changes.archive")
    expect run_command("backup db db/./{name}").exit_code == 2
    expect contents_of("monday") == "notes".bytes and all_files() == before
  })
}

test "no backup is made while a page is out of service or damaged" with scenarios {
  with_store(() => {
    crash_all_after(relay)
    damage_entry(node: 3, index: 0)
    damage_page(3)
    expect run_command("backup db monday") == CommandResult {
      exit_code: 1,
      stderr: "weave: {gap_in_page_0}\n"
        + "weave: page 3 is out of service: it's damaged in the page file\n",
    }

    expect read_file_bytes("monday") is none
  })
}

test "a backup replaces folders that have the archive's names" with scenarios {
  with_store(() => {
    work_after_backup()
    for path in archive_files {
      remove_file(path)
      write_file("{path}/notes", "")
    }

    expect run_command("list db") == CommandResult { stdout: later_jobs }
    for path in archive_files { remove_file("{path}/notes") }
    back_up("tuesday")
    crash_all_after("1 finish 7\ncheckpoint\n")
    remove_file("db/pages")
    expect run_command("restore db tuesday").exit_code == 0
  })
}

test "whatever fails during a backup, it or the one before restores every change" with scenarios {
  with_store(() => {
    work_after_backup()
    result = simulate(() => run_command("backup db tuesday"))
    if each(false, true) { power_loss() }
    is_used = each(false, true)
    if is_used { crash_all_after("1 submit 300 ada\ncheckpoint\n") }

    remove_file("db/pages")
    works = ["monday", "tuesday"].map(file => run_command("restore db {file}").exit_code == 0)
    expect works[0] != works[1] and (works[1] or result.exit_code != 0)
    jobs = later_jobs + if is_used { "job 300 ada queued 0s\n" } else { "" }
    expect run_command("list db") == CommandResult { stdout: jobs }
    if read_file_bytes("tuesday") is not none {
      expect_lines(run_command("restore spare tuesday"), [created])
    }
  })
}

test "a step's backup has the unlogged changes too, and they no longer die with their node"
    with scenarios {
  with_safe(() => {
    write_file("script", "1 submit 7 ada\nbackup noon\ncrash 1\n2 recover\n2 start 7\n")
    expect run_command(each("run db script --backups safe", "run --backups safe db script")).stdout
        .lines()[1..3]
      == [
        "backup: saved 4 pages and 1 job",
        "crash: 0 changes never logged; newest copies: 0 on living nodes, "
          + "0 in the page file, 1 lost (page 0)",
      ]

    damage_page(0)
    expect_lines(run_command("restore db safe/noon"), [
      "restore: page 0 rebuilt to v2, from v1 in the backup and log 2",
      in_service,
    ])

    expect_lines(run_command("restore spare safe/noon"), [created])
    expect_lines(run_command("list spare"), ["job 7 ada queued 0s"])
  })
}

// The paths of the files in safe, even hidden ones.
fn safe_files() -> List<Text> {
  var paths = List<Text>()
  main_host().edit_disk(disk => { paths = disk.files.keys() })
  paths.filter(path => path.starts_with("safe/")).sorted()
}

test "a backup step is refused for the first reason that applies, and changes nothing"
    with scenarios {
  with_safe(() => {
    work_after_backup()
    (folder, is_down) = (each("", "safe", "missing"), each(false, true))
    (name, is_damaged) = (each("noon", "about.txt"), each(false, true))
    if is_damaged { damage_page(3) }
    expected = if folder == "" {
      "this run has no folder for backups"
    } else if is_down {
      "every node is down"
    } else if folder == "safe" and name == "about.txt" {
      "the name about.txt is taken"
    } else if is_damaged {
      "page 3 is out of service: it's damaged in the page file"
    } else if folder == "missing" {
      "backup {name} couldn't be written"
    } else {
      return
    }

    (before, after) = if is_down { ("crash 1 2 3", "restart 1") } else { ("2 sync", "crash 1") }
    result = run_command(
      if folder == "" { "run db" } else { "run db --backups {folder}" },
      input: "1 finish 7\n{before}\nbackup {name}\n{after}\n",
    )

    expect result.exit_code == 0 and result.stdout.lines().last_items(2)[0] == "refused: {expected}"
    reason = "weave: \"missing\": no such file or folder\n"
    expect result.stderr == if expected.contains("written") { reason } else { "" }
    expect safe_files() == ["safe/about.txt"] and not has_folder("missing")

    // The step didn't log the job's finish.
    expect_latest("monday", others: [], later_jobs)
  })
}

test "a backup step never takes a folder's name, or one that the store needs" with scenarios {
  with_safe(() => {
    (folder, name) = each(
      ("safe", "."),
      ("safe", ".."),
      (".", "safe"),
      ("db", "pages.staged"),
      ("db/.", "node-4.log"),
      ("safe/../db", "changes.archive"),
    )

    before = all_files()
    expect_lines(run_command("run db --backups {folder}", input: "backup {name}\n"), [
      "refused: the name {name} is taken",
    ])

    expect all_files() == before
    expect_lines(run_command(with_backups, input: "backup pages\n"), [
      "backup: saved 4 pages and 0 jobs",
    ])
  })
}

test "a gap refuses a backup step, and a damaged page that a node holds doesn't" with scenarios {
  with_safe(() => {
    crash_all_after(relay)
    damage_entry(node: 3, index: 0)
    result = run_command(with_backups, input: "backup noon\n")
    expect result.exit_code == 1 and result.stdout.lines().last() == "refused: {gap_in_page_0}"
    expect run_command("salvage db").exit_code == 0

    running = start_command(with_backups)
    take_steps(running, "1 show 100\n")
    expect running.stdout().contains("job 100")
    damage_page(1)
    expect finish_run(running, "backup noon\ncrash 1 2 3\n").exit_code == 0
    expect_lines(run_command("restore db safe/noon"), [
      "restore: page 1 rebuilt to v1, from v1 in the backup",
      in_service,
    ])
  })
}

test "a backup that doesn't fit on the disk is refused, and the run goes on" with scenarios {
  with_safe(pages: 40, () => {
    work_after_backup()
    main_host().edit_disk(disk => { disk.free_bytes = 100_000 })
    result = run_command(with_backups, input: "1 show 7\nbackup noon\n1 submit 300 ada\n")
    expect result.exit_code == 0
      and result.stdout.lines().last_items(2) == [
        "refused: backup noon couldn't be written",
        "node 1: job 300 ada queued 0s (page 3 v1, read from the page file)",
      ]

    expect result.stderr == "weave: \"safe/noon\": the disk is full\n"
    expect safe_files() == ["safe/about.txt"]
    main_host().edit_disk(disk => { disk.free_bytes = 1_000_000 })
    expect_latest("monday", others: [], later_jobs + "job 300 ada queued 0s\n")
  })
}

test "each step's backup is the latest in turn, whatever has the archive's name" with scenarios {
  with_safe(() => {
    work_after_backup()
    expect run_command("recover db").exit_code == 0
    kind = each("archive", "nothing", "text", "folder")
    if kind != "archive" { remove_file(archive_file) }
    if kind == "text" { write_file(archive_file, "text") }
    if kind == "folder" { write_file("{archive_file}/notes", "") }
    script = "1 submit 300 ada\nbackup noon\ncheckpoint\n2 start 300\nbackup evening\n"
    expect run_command(
      with_backups,
      input: script + "3 finish 300\n3 sync\ncrash 1 2 3\n",
    ).exit_code == 0
    expect_latest("safe/evening", ["monday", "safe/noon"], later_jobs + "job 300 ada done 0s\n")
  })
}

test "a page file or a spare header from before a backup step is an older copy" with scenarios {
  with_safe(() => {
    back_up()
    name = each("pages", "header.archive")
    older = contents_of("db/{name}")
    expect run_command(with_backups, input: "backup noon\ncrash 1 2 3\n").exit_code == 0
    if name == "pages" {
      return expect_refused(name, older, "is an older copy", jobs: "")
    }

    remove_file("db/pages")
    write_file("db/{name}", older)
    expect_restore_refused(
      refusal(`"header.archive" is missing, damaged or not the right one, and so is "pages"`)
    )
  })
}

test "whatever fails during a backup step, it or the one before restores every change"
    with scenarios {
  set_time_limit(120s)
  with_safe(pages: 1, () => {
    back_up()
    expect run_command("run db", input: "2 submit 7 ada\n").exit_code == 0
    script = "1 start 7\nbackup noon\ncrash 1 2 3\n"
    printed = simulate(() => run_command(with_backups, input: script)).stdout
    if each(false, true) { power_loss() }
    if each(false, true) { expect run_command("recover db").exit_code == 0 }

    remove_file("db/pages")
    works = ["monday", "safe/noon"].map(file => run_command("restore db {file}").exit_code == 0)
    expect works[0] != works[1]
    if printed.contains("backup: saved") { expect works[1] }
    if printed.contains("refused") { expect works[0] and read_file_bytes("safe/noon") is none }

    (before, jobs) = ("job 7 ada queued 0s\n", "job 7 ada running 0s\n")
    listed = run_command("list db")
    if read_file_bytes("safe/noon") is none {
      expect listed.exit_code == 0 and (listed.stdout == jobs or listed.stdout == before)
      return
    }

    expect listed == CommandResult { stdout: jobs }
    expect run_command("restore spare safe/noon").exit_code == 0
    expect run_command("list spare") == CommandResult { stdout: jobs }
  })
}

test "a backup or a restore beside a run acts as if one came after the other" with scenarios {
  with_store(() => {
    work_after_backup()
    write_file("script", "1 finish 7\n")
    command = each("backup db tuesday", "restore db monday")
    if command.starts_with("restore") { damage_page(1) }
    check_concurrent("run db script", command, reads: ["list db"], busy: ["in use"])
  })
}

test "of two commands that back up to one file at once, one is refused" with scenarios {
  with_safe(() => {
    expect run_command("init other --pages 1").exit_code == 0
    check_concurrent("backup db safe/noon", "backup other safe/noon", reads: [
      "restore db safe/noon",
      "restore other safe/noon",
    ])
  })
}

test "of two stores that back up under one name at once, one is refused" with scenarios {
  with_safe(() => {
    expect run_command("init other --pages 1").exit_code == 0
    check_concurrent(
      with_backups,
      "run other --backups safe",
      reads: ["restore db safe/noon", "restore other safe/noon"],
      first_input: "backup noon\n",
      second_input: "backup noon\n",
    )
  })
}

test "whichever way two stores back up to one file at once, the loser keeps its earlier backup"
    with scenarios {
  with_safe(pages: 1, () => {
    expect run_command("init other --pages 2").exit_code == 0
    var commands = List<Text>(), reads = List<Text>()
    for folder in ["db", "other"] {
      expect run_command("backup {folder} safe/{folder}").exit_code == 0
      commands.push(each("backup {folder} safe/noon", "run {folder} --backups safe"))
      reads.extend(["restore {folder} safe/noon", "restore {folder} safe/{folder}"])
    }

    step = "backup noon\n"
    check_concurrent(commands[0], commands[1], reads, first_input: step, second_input: step)
    expect safe_files().all(path => not path.starts_with("safe/."))
  })
}
