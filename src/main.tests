// These tests run the real main on a simulated machine.
import server/scenarios { CommandResult, read_file_bytes, remove_file, run_command, write_file }

// Runs a scene on a machine that has a new store in db.
fn with_store(scene: fn()) {
  scenarios.run(main, autostart: false, () => {
    expect run_command("init db --nodes 3 --pages 4")
      == CommandResult { stdout: "created a store for 3 nodes and jobs 0 to 399\n" }
    scene()
  })
}

fn refusal(message: Str) -> CommandResult {
  CommandResult { exit_code: 3, stderr: "weave: {message}\n" }
}

fn flip_byte(path: Str, at: Int) {
  var contents = read_file_bytes(path) else panic("the file exists")
  contents[at] ^= 0x40
  write_file(path, contents)
}

test "a new store is empty" with scenarios {
  with_store(() => { expect run_command("list db") == CommandResult {} })
}

test "init never replaces a store, or the logs that are left of one" with scenarios {
  with_store(() => {
    expect run_command("init db") == refusal("there's already a store in that folder")
    remove_file("db/pages")
    write_file("db/node-2.log", "entries")
    expect run_command("init db") == refusal("there's already a store in that folder")
  })
}

test "a wrong command line or folder is refused" with scenarios {
  with_store(() => {
    expect run_command("init other --nodes 0").exit_code == 2
    expect run_command("init other --pages 0").exit_code == 2
    expect run_command("list other").exit_code == 3
  })
}

test "a damaged page is reported" with scenarios {
  with_store(() => {
    flip_byte("db/pages", 2 * 4096 + 100)
    expect run_command("list db")
      == CommandResult { exit_code: 1, stderr: "weave: page 1 is damaged\n" }
  })
}
