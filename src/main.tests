// These tests run the real main on a simulated machine. This file has the command line, `init` and
// scripts, and scenes/ has a file for each other topic.
import server/scenarios {
  CommandResult, check_concurrent, read_file_bytes, remove_file, run_command, write_file,
}
import ./scenes/helpers/commands { back_up, expect_lines, with_store }
import ./scenes/helpers/files { store_files }
import ./scenes/helpers/messages { refusal }

pub fn on_new_machine(scene: fn()) { scenarios.run(main, autostart: false, scene) }

test "a new store is empty" with scenarios {
  with_store(() => { expect run_command("list db") == CommandResult {} })
}

test "init never replaces a store, or the logs that are left of one" with scenarios {
  with_store(() => {
    expect run_command("init db") == refusal("there's already a store in that folder")
    remove_file("db/pages")
    write_file("db/node-2.log", "entries")
    expect run_command("init db") == refusal("there's already a store in that folder")
  })
}

test "init doesn't replace the blank logs of a store that could be restored" with scenarios {
  with_store(() => {
    back_up()
    remove_file("db/pages")
    expect run_command("init db") == refusal("there's already a store in that folder")
    for path in store_files { remove_file(path) }
    expect run_command("init db").exit_code == 0
  })
}

test "whatever fails during init, it can be finished" with scenarios {
  with_store(() => {
    _ = simulate(() => run_command("init other --pages 1"))
    if read_file_bytes("other/pages") is none {
      expect run_command("init other --pages 1").exit_code == 0
    }

    expect run_command("list other") == CommandResult {}
  })
}

test "a wrong command line or folder is refused" with scenarios {
  with_store(() => {
    expect run_command("init other --nodes 0").exit_code == 2
    expect run_command("init other --pages 0").exit_code == 2
    expect run_command("list other").exit_code == 3
  })
}

test "nodes share a job, and it's there after the run" with scenarios {
  with_store(() => {
    script = """
      1 submit 107 ada
      2 start 107
      2 charge 107 40
      2 sync
      2 save
      3 finish 107
      checkpoint
      3 submit 0 bob
      3 purge 0
      3 submit 1 eve
      1 start 107
      1 show 400
      4 sync

      """
    expect_lines(run_command("run db", input: script), [
      "node 1: job 107 ada queued 0s (page 1 v1, read from the page file)",
      "node 2: job 107 ada running 0s (page 1 v2, passed by node 1)",
      "node 2: job 107 ada running 40s (page 1 v3)",
      "node 2: logged 2 changes",
      "node 2: saved 1 page",
      "node 3: job 107 ada done 40s (page 1 v4, passed by node 2)",
      "checkpoint: saved 1 page",
      "node 3: job 0 bob queued 0s (page 0 v1, read from the page file)",
      "node 3: job 0 empty (page 0 v2)",
      "node 3: job 1 eve queued 0s (page 0 v3)",
      "refused: job 107 isn't queued",
      "refused: job 400 is past the end of the table",
      "refused: there's no node 4",
    ])
    expect run_command("list db")
      == CommandResult { stdout: "job 1 eve queued 0s\njob 107 ada done 40s\n" }
  })
}

test "a bad line ends the script, and the steps before it are kept" with scenarios {
  with_store(() => {
    write_file("script", "1 submit 1 ada\n\n1 start one\n1 submit 2 bob\n")
    result = run_command("run db script")
    expect result.exit_code == 2 and result.stderr == "weave: line 3: expected a job's number\n"
    expect run_command("list db") == CommandResult { stdout: "job 1 ada queued 0s\n" }
    expect run_command("run db missing").exit_code == 2
  })
}

test "a script that opens but can't be read is a wrong script" with scenarios {
  with_store(() => {
    write_file("scripts/first", "1 sync\n")
    expect run_command("run db scripts")
      == CommandResult { exit_code: 2, stderr: "weave: \"scripts\": it's a folder\n" }
  })
}

test "two runs at once act as if one ran after the other" with scenarios {
  with_store(() => {
    write_file("first", "1 submit 7 ada\n2 start 7\n")
    write_file("second", "2 submit 7 bob\n")
    second = each("run db second", "list db")
    check_concurrent("run db first", second, reads: ["list db"], busy: ["in use"])
  })
}
