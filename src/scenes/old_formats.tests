// Stores that earlier versions of weave wrote.
import server/scenarios { CommandResult, check_all_or_nothing, run_command, write_file }
import ../main { on_new_machine }
import ../node_log
import ./helpers/commands { expect_lines, expect_refused }
import ./helpers/files { contents_of, damage_page, staged_page }
import ./helpers/histories { relay_jobs, use_store_with_gap, with_old_store }
import ./helpers/messages { in_service, older_page_file }

test "a store in the old format opens, and knows its files from then on" with scenarios {
  with_old_store(() => {
    old_log = contents_of("db/node-1.log")
    expect run_command(each("recover db", "salvage db")).exit_code == 0
    reason = "is in an old format, so it's an older copy or another store's"
    expect_refused("node-1.log", old_log, reason, relay_jobs)
  })
}

test "a store in the old format refuses a newer store's file" with scenarios {
  with_old_store(() => {
    expect run_command("init other").exit_code == 0
    name = each("node-1.log", "pages")
    expect_refused(name, contents_of("other/{name}"), "comes from another store", relay_jobs)
  })
}

test "a page file from before the store had stamps is an older copy" with scenarios {
  with_old_store(() => {
    older = contents_of("db/pages")
    expect run_command("recover db").exit_code == 0
    expect_refused("pages", older, "is an older copy", relay_jobs)
    write_file("db/pages", older)
    expect run_command("salvage db").stdout.lines()[0] == older_page_file
    expect run_command("list db") == CommandResult { stdout: "job 7 ada queued 0s\n" }
  })
}

test "a store in the old format finishes its staged batch" with scenarios {
  with_old_store(() => {
    write_file("db/pages.staged", staged_page(0))  // That format had no header there.
    damage_page(0)
    expect run_command("list db") == CommandResult { stdout: relay_jobs }
  })
}

test "whatever fails while a store gets its stamps, the table is the same afterward"
    with scenarios {
  with_old_store(() => { check_all_or_nothing("recover db", reads: ["list db"]) })
}

test "a good copy in the old format mends a gap too" with scenarios {
  with_old_store(() => {
    script = "3 submit 101 eve\n"
    write_file("db/node-3.log", use_store_with_gap(script, entries_start: node_log.header_bytes))
    expect run_command("list db")
      == CommandResult { stdout: relay_jobs + "job 101 eve queued 0s\n" }
  })
}

// This pins the formats of a backup and an archive. It has lost its page file.
const backed_up_store = embed "../../test/backed-up-store/"

test "a backup and an archive in the first format are restored" with scenarios {
  on_new_machine(() => {
    for (name, contents) in backed_up_store { write_file("db/{name}", contents) }
    expect_lines(run_command("restore db db/monday"), [
      "restore: page 0 rebuilt to v3, from v1 in the backup and logs 2 3",
      in_service,
    ])

    expect run_command("list db") == CommandResult { stdout: "job 7 ada running 42s\n" }
  })
}
