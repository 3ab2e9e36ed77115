// What a store has been through when a scene begins, and the jobs that it then has.
import server/scenarios { read_file_bytes, run_command, write_file }
import ../../main { on_new_machine }
import ../../node_log
import ./commands { back_up, crash_all_after, with_backups }
import ./files { contents_of, damage_entry, header_of, stage_first_two_pages, store_files }

// Node 1 logs v1 and v4 of page 0, node 2 logs v2, and node 3 logs v3. Node 2 also logs page 1.
pub const relay = """
  1 submit 7 ada
  2 start 7
  3 charge 7 10
  1 charge 7 5
  1 sync
  2 submit 100 bob
  2 sync

  """

pub const relay_jobs = "job 7 ada running 15s\njob 100 bob queued 0s\n"

// Leaves the store as if a recovery had been killed just after it staged its pages. Every change is
// then in two files.
pub fn stage_recovery() {
  (header, before) = (header_of("db"), store_files.map(path => read_file_bytes(path)))
  expect run_command("recover db").exit_code == 0
  stage_first_two_pages(header)
  for at, path in store_files {
    if before[at] is some(contents) { write_file(path, contents) }
  }
}

pub fn stage_relay() {
  crash_all_after(relay)
  stage_recovery()
}

// This is `relay`, but node 3 logs v1 of page 0 too. The backup has v2, and the page file has v0.
pub fn relay_with_backup_step() {
  script = relay.replace("1 submit 7 ada\n2 start 7\n", "3 submit 7 ada\n2 start 7\nbackup noon\n")
  expect run_command(with_backups, input: "{script}crash 1 2 3\n").exit_code == 0
}

pub const gap_in_page_0 = "page 0 is out of service: gap after v2, and the logs go on to v4"

// Steps on other pages, by the node whose log has the gap.
pub const meanwhile: List<Text> = [
  "3 submit 200 eve\n",
  "3 submit 200 eve\n3 sync\ncrash 1 2 3\n",
  "3 submit 200 eve\n3 sync\ncrash 3\ncheckpoint\n1 recover\n",
  "3 submit 200 eve\ncheckpoint\n3 submit 201 eve\n3 purge 201\n3 sync\ncrash 3\ncheckpoint\n",
]

// Makes a gap in node 3's log, uses the other pages, and returns the good copy.
pub fn use_store_with_gap(
  script: Str,
  index: Int = 0,
  entries_start: Int = node_log.sealed_bytes,
) -> List<u8> {
  good_log = contents_of("db/node-3.log")
  damage_entry(3, index, entries_start)
  expect run_command("run db", input: script).exit_code == 1
  expect run_command("recover db").stdout.contains(gap_in_page_0)
  good_log
}

// The backup has v1 of page 0. The archive has v2 and v3, from nodes 2 and 3, and v1 of page 1.
// Only the logs have v4 of page 0, from node 1, and v1 of page 2, from node 2.
pub fn work_after_backup() {
  crash_all_after("1 submit 7 ada\n1 sync\n")
  back_up()
  crash_all_after(
    "2 start 7\n2 submit 100 bob\n3 charge 7 10\ncheckpoint\n1 charge 7 5\n1 sync\n"
      + "2 submit 200 eve\n2 sync\n"
  )
}

pub const later_jobs = "job 7 ada running 15s\njob 100 bob queued 0s\njob 200 eve queued 0s\n"

pub const rebuilt_lines: List<Text> = [
  "restore: page 0 rebuilt to v4, from v1 in the backup and logs 1 2 3",
  "restore: page 1 rebuilt to v1, from v0 in the backup and log 2",
  "restore: page 2 rebuilt to v1, from v0 in the backup and log 2",
  "restore: page 3 rebuilt to v0, from v0 in the backup",
]

// Does just what `work_after_backup` does, in another store.
pub fn work_in_other_store() {
  expect run_command("init other --pages 4").exit_code == 0
  crash_all_after("1 submit 7 ada\n1 sync\n", folder: "other")
  expect run_command("backup other theirs").exit_code == 0
  crash_all_after("2 start 7\n2 submit 100 bob\n3 charge 7 10\ncheckpoint\n", folder: "other")
}

pub const four_jobs_on_page_9 =
  "1 submit 901 ann\n2 submit 902 bob\n1 submit 903 cy\n2 submit 904 dee\n2 sync\n"

// This was written before files had stamps. It has `relay_jobs`, and every log has some entries.
const old_store = embed "../../../test/old-store/"

pub fn with_old_store(scene: fn()) {
  on_new_machine(() => {
    for (name, contents) in old_store { write_file("db/{name}", contents) }
    scene()
  })
}
