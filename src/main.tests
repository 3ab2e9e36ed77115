// These tests run the real main on a simulated machine.
import server/scenarios { CommandResult, read_file_bytes, remove_file, run_command, write_file }

// Runs a scene on a machine that has a new store in db.
fn with_store(scene: fn()) {
  scenarios.run(main, autostart: false, () => {
    expect run_command("init db --nodes 3 --pages 4")
      == CommandResult { stdout: "created a store for 3 nodes and jobs 0 to 399\n" }
    scene()
  })
}

// Runs a script that's given as pairs of a step and what it should print.
fn expect_run(steps: [(Str, Str)], exit_code: Int = 0, stderr: Str = "") {
  input = steps.map(step => "{step.0}\n").join("")
  stdout = steps.map(step => "{step.1}\n").join("")
  expect run_command("run db", input: input) == CommandResult { exit_code, stdout, stderr }
}

fn refusal(message: Str) -> CommandResult {
  CommandResult { exit_code: 3, stderr: "weave: {message}\n" }
}

fn flip_byte(path: Str, at: Int) {
  var contents = read_file_bytes(path) else panic("the file exists")
  contents[at] ^= 0x40
  write_file(path, contents)
}

test "a new store is empty" with scenarios {
  with_store(() => { expect run_command("list db") == CommandResult {} })
}

test "init never replaces a store, or the logs that are left of one" with scenarios {
  with_store(() => {
    expect run_command("init db") == refusal("there's already a store in that folder")
    remove_file("db/pages")
    write_file("db/node-2.log", "entries")
    expect run_command("init db") == refusal("there's already a store in that folder")
  })
}

test "a wrong command line or folder is refused" with scenarios {
  with_store(() => {
    expect run_command("init other --nodes 0").exit_code == 2
    expect run_command("init other --pages 0").exit_code == 2
    expect run_command("list other").exit_code == 3
  })
}

test "a damaged page is reported" with scenarios {
  with_store(() => {
    flip_byte("db/pages", 2 * 4096 + 100)
    expect run_command("list db")
      == CommandResult { exit_code: 1, stderr: "weave: page 1 is damaged\n" }
  })
}

test "nodes share a job, and it's there after the run" with scenarios {
  with_store(() => {
    expect_run([
      ("1 submit 107 ada", "node 1: job 107 ada queued 0s (page 1 v1, read from the page file)"),
      ("2 start 107", "node 2: job 107 ada running 0s (page 1 v2, passed by node 1)"),
      ("2 charge 107 40", "node 2: job 107 ada running 40s (page 1 v3)"),
      ("2 sync", "node 2: logged 2 changes"),
      ("2 save", "node 2: saved 1 page"),
      ("3 finish 107", "node 3: job 107 ada done 40s (page 1 v4, passed by node 2)"),
      ("checkpoint", "checkpoint: saved 1 page"),
      ("3 submit 0 bob", "node 3: job 0 bob queued 0s (page 0 v1, read from the page file)"),
      ("3 purge 0", "node 3: job 0 empty (page 0 v2)"),
      ("3 submit 1 eve", "node 3: job 1 eve queued 0s (page 0 v3)"),
      ("1 start 107", "refused: job 107 isn't queued"),
      ("1 show 400", "refused: job 400 is past the end of the table"),
      ("4 sync", "refused: there's no node 4"),
    ])
    expect run_command("list db")
      == CommandResult { stdout: "job 1 eve queued 0s\njob 107 ada done 40s\n" }
  })
}

test "a bad line ends the script, and the steps before it are kept" with scenarios {
  with_store(() => {
    write_file("script", "1 submit 1 ada\n\n1 start one\n1 submit 2 bob\n")
    result = run_command("run db script")
    expect result.exit_code == 2 and result.stderr == "weave: line 3: expected a job's number\n"
    expect run_command("list db") == CommandResult { stdout: "job 1 ada queued 0s\n" }
    expect run_command("run db missing").exit_code == 2
  })
}
