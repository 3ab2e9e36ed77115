// A file that goes missing or is overwritten between two steps of a run.
import server/scenarios {
  CommandResult, HostProcess, read_file_bytes, remove_file, run_command, start_command, write_file,
}
import ./helpers/commands {
  back_up, crash_all_after, expect_latest, expect_lines, expect_salvaged, finish_run, take_steps,
  with_backups, with_safe, with_store,
}
import ./helpers/files { contents_of }
import ./helpers/messages { misfit, refusal }

test "if a log goes missing during a run, the living nodes save what they had logged"
    with scenarios {
  with_store(() => {
    running = start_command("run db")
    take_steps(running, "1 submit 7 ada\n1 sync\n1 submit 107 bob\n2 submit 207 eve\n")
    remove_file("db/node-1.log")
    step = each("crash 3\n", "1 sync\n", "2 show 107\n", "1 save\n", "checkpoint\n", "")
    expect finish_run(running, step).exit_code == 3

    // Job 107 couldn't be logged, so its page couldn't leave node 1.
    expect run_command("salvage db").exit_code == 0
    expect run_command("list db")
      == CommandResult { stdout: "job 7 ada queued 0s\njob 207 eve queued 0s\n" }
  })
}

type Worker = Int where 1 <= it <= 2

type SmallPage = Int where 0 <= it <= 3

// Node 1 or 2 submits a job on one of the pages, and may then sync.
data Submission { node: Worker, page: SmallPage, syncs: Bool }

type Submissions = List<Submission> where it.size <= 12

// The jobs that no other node has seen, on the pages where this node has unlogged changes.
fn stranded_jobs(submissions: [Submission], node: Int) -> Set<Int> {
  var unseen = List<Int>(), unlogged_pages = Set<Int>()
  for slot, each in submissions {
    if each.node == node {
      unseen.push(each.page * 100 + slot)
      unlogged_pages.add(each.page)
      if each.syncs { unlogged_pages.clear() }
    } else {
      unseen.retain(id => id / 100 != each.page)
      if unlogged_pages.has(each.page) { unlogged_pages.clear() }
    }
  }

  Set.of(unseen.filter(id => unlogged_pages.has(id / 100)))
}

test "a log that's lost during a run only costs the pages that can't leave its node" (
  submissions: Submissions,
  loser: Worker,
  is_removed: Bool,
  next_step: u8,
) with scenarios {
  with_store(() => {
    running = start_command("run db")
    var ids = List<Int>()
    for slot, each in submissions {
      ids.push(each.page * 100 + slot)
      take_steps(running, "{each.node} submit {ids[slot]} ada\n")
      if each.syncs { take_steps(running, "{each.node} sync\n") }
    }

    take_steps(running, "3 sync\n")  // The run has started, even if there were no submissions.
    log = "db/node-{loser}.log"
    if is_removed { remove_file(log) } else { write_file(log, "cut") }

    steps: List<Text> = ["crash 3", "{loser} sync", "{loser} save", "3 show 0", "checkpoint", ""]
    _ = finish_run(running, "{steps[Int(next_step) % steps.size]}\n")

    stranded = stranded_jobs(submissions, loser)
    kept = ids.filter(id => not stranded.has(id)).sorted()
    expect run_command("salvage db").exit_code == 0
    expect run_command("list db")
      == CommandResult { stdout: kept.map(id => "job {id} ada queued 0s\n").join("") }
  })
}

const overwritten_pages = refusal(
  `"pages" isn't the page file as this run left it. Put back the right file, or run `
    + "`weave restore`."
)

test "a run stops if its page file is overwritten, and the good backup stays the latest"
    with scenarios {
  with_safe(() => {
    expect run_command("init other --pages 4").exit_code == 0
    expect run_command("run db", input: "1 submit 7 ada\n").exit_code == 0
    before_run = contents_of("db/pages")
    running = start_command(with_backups)
    take_steps(running, "1 start 7\n1 sync\n")
    in_run = contents_of("db/pages")
    take_steps(running, "1 charge 7 10\ncheckpoint\nbackup good\n")
    right = contents_of("db/pages")

    kind = each("before", "during", "foreign")
    wrong = match kind {
      "before" => before_run
      "during" => in_run
      else => contents_of("other/pages")
    }

    write_file("db/pages", wrong)
    expect finish_run(running, each("1 show 7\n", "backup bad\n", "checkpoint\n", "crash 1\n", ""))
      == overwritten_pages
    expect contents_of("db/pages") == wrong and read_file_bytes("safe/bad") is none

    if kind == "foreign" or each(false, true) { write_file("db/pages", right) }
    expect run_command("restore db safe/good").exit_code == 0
    expect_lines(run_command("list db"), ["job 7 ada running 10s"])
  })
}

test "a run stops for a copy of its page file that only lacks the last save" with scenarios {
  with_store(() => {
    running = start_command("run db")
    take_steps(running, "1 submit 7 ada\n1 sync\n2 submit 107 bob\n")
    older = contents_of("db/pages")
    take_steps(running, "1 save\ncrash 1\n")
    right = contents_of("db/pages")
    write_file("db/pages", older)
    expect finish_run(running, each("2 show 7\n", "2 sync\n", "checkpoint\n", "crash 2 3\n"))
      == overwritten_pages

    if each(false, true) { write_file("db/pages", right) }
    expect_lines(run_command("list db"), ["job 7 ada queued 0s"])
  })
}

const overwritten_log = refusal(
  `"node-1.log" isn't node 1's log as this run left it. Put back the right file, or run `
    + "`weave salvage`."
)

// Overwrites node 1's log with a copy that lacks job 7's start, or with another store's. Returns
// the run and the right log.
fn overwrite_first_log() -> (HostProcess, List<u8>) {
  expect run_command("init other --pages 4").exit_code == 0
  crash_all_after("1 submit 8 eve\n1 start 8\n1 sync\n", folder: "other")
  running = start_command(with_backups)
  take_steps(running, "1 submit 7 ada\n1 sync\n")
  older = contents_of("db/node-1.log")
  take_steps(running, "1 start 7\n1 sync\n2 submit 107 bob\n")
  right = contents_of("db/node-1.log")
  write_file(
    "db/node-1.log",
    if each(false, true) { older } else { contents_of("other/node-1.log") },
  )
  (running, right)
}

const steps_that_use_the_log: List<Text> = [
  "crash 1\n2 recover\n2 show 7\n",
  "checkpoint\n",
  "backup noon\n",
  "1 finish 7\n1 sync\n",
  "",
]

test "a run stops if a log is overwritten, and the right one then mends the store" with scenarios {
  with_safe(() => {
    has_archive = each(false, true)
    if has_archive { back_up() }
    (running, right) = overwrite_first_log()
    wrong = contents_of("db/node-1.log")
    ended = finish_run(running, steps_that_use_the_log[each(0..steps_that_use_the_log.size)])
    expect CommandResult { ..ended, stdout: "" } == overwritten_log
    expect contents_of("db/node-1.log") == wrong and read_file_bytes("safe/noon") is none
    expect run_command("list db").stderr.starts_with(`weave: "node-1.log"`)

    write_file("db/node-1.log", right)
    jobs = "job 7 ada running 0s\njob 107 bob queued 0s\n"
    if has_archive and each(false, true) { return expect_latest("monday", others: [], jobs) }
    expect run_command("list db") == CommandResult { stdout: jobs }
    if has_archive { expect_latest("monday", others: [], jobs) }
  })
}

test "if a log is overwritten during a run, the living nodes save their pages" with scenarios {
  with_safe(() => {
    expect finish_run(overwrite_first_log().0, "crash 3\n") == overwritten_log
    expect_salvaged("job 7 ada running 0s\njob 107 bob queued 0s\n")
  })
}

test "a log that's overwritten after every node has died stops the run too" with scenarios {
  with_store(() => {
    running = start_command("run db")
    take_steps(running, "1 submit 7 ada\n1 sync\n")
    older = contents_of("db/node-1.log")
    take_steps(running, "1 start 7\n1 sync\ncrash 1 2 3\n")
    write_file("db/node-1.log", older)
    expect finish_run(running, "") == overwritten_log
    expect run_command("list db") == misfit("node-1.log", "is an older copy")
  })
}
