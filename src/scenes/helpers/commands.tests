// Runs commands in a scene, and checks how they end.
import server/scenarios {
  CommandResult, HostProcess, read_file_bytes, remove_file, run_command, wait_for, write_file,
}
import ../../main { on_new_machine }
import ./files { all_files }
import ./messages { misfit, not_latest }

// Runs a scene on a machine that has a new store in db.
pub fn with_store(pages: Int = 4, scene: fn()) {
  on_new_machine(() => {
    expect run_command("init db --nodes 3 --pages {pages}")
      == CommandResult { stdout: "created a store for 3 nodes and jobs 0 to {pages * 100 - 1}\n" }
    scene()
  })
}

pub const with_backups = "run db --backups safe"

// Runs a scene on a machine that also has the folder safe.
pub fn with_safe(pages: Int = 4, scene: fn()) {
  with_store(pages, () => {
    write_file("safe/about.txt", "Backups go here.\n")
    scene()
  })
}

pub fn expect_lines(result: CommandResult, lines: [Text]) {
  expect result == CommandResult { stdout: lines.map(line => "{line}\n").join("") }
}

// The changes that the script has logged stay in the logs, for the next command to recover.
pub fn crash_all_after(script: Str, folder: Str = "db") {
  expect run_command("run {folder}", input: "{script}crash 1 2 3\n").exit_code == 0
}

// Types the steps, each of which prints one line, and waits for them.
pub fn take_steps(running: HostProcess, steps: Str) {
  lines = running.stdout().lines().size + steps.lines().size
  running.type_text(steps)
  wait_for(1s, () => running.stdout().lines().size == lines)
}

// Types the last steps, and returns what the run printed from there on.
pub fn finish_run(running: HostProcess, steps: Str) -> CommandResult {
  printed = running.stdout().size
  running.type_text(steps)
  running.close_input()
  exit_code = running.wait_for_exit(1s) else panic("the run ends")
  CommandResult { exit_code, stdout: running.stdout()[printed..], stderr: running.stderr() }
}

pub fn back_up(file: Str = "monday") { expect run_command("backup db {file}").exit_code == 0 }

pub fn expect_salvaged(jobs: Str) {
  expect run_command("salvage db").exit_code == 0
  expect run_command("list db") == CommandResult { stdout: jobs }
}

// Puts the wrong file in the store. No command may serve or change anything then, and the store has
// to have these jobs once the right file is back.
pub fn expect_refused(name: Str, wrong: [u8], reason: Str, jobs: Str) {
  path = "db/{name}"
  right = read_file_bytes(path)
  write_file(path, wrong)
  before = all_files()
  for command in ["run db", "recover db", "list db", "logs db"] {
    expect run_command(command, input: "1 submit 8 eve\n") == misfit(name, reason)
    expect all_files() == before
  }

  if right is some(contents) { write_file(path, contents) } else { remove_file(path) }
  expect run_command("list db") == CommandResult { stdout: jobs }
}

pub fn expect_restore_refused(expected: CommandResult, file: Str = "monday") {
  before = all_files()
  expect run_command("restore db {file}") == expected
  expect all_files() == before
}

// Loses the page file, and expects just this one of the backups to bring back these jobs.
pub fn expect_latest(latest: Str, others: [Str], jobs: Str) {
  remove_file("db/pages")
  for file in others { expect_restore_refused(not_latest(file), file) }
  expect run_command("restore db {latest}").exit_code == 0
  expect run_command("list db") == CommandResult { stdout: jobs }
}
