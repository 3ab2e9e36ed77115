// Two ways to make a backup's file. Each writes a draft, syncs it, and gives it the name only if
// that's still free. So the file is whole or isn't there, and it never replaces another.
// io.save_new would do that too, but it needs the whole backup in memory.
//
// They differ in whose draft it is:
// - The command may only touch its FILE, and the limits allow no draft of our own beside that. So
//   `save_in_turn` has the disk make one. The disk allows one for a name at a time, so a second
//   command has to wait for its turn.
// - A step may use its whole folder, and its run goes on afterward. So `save_in_folder` makes a
//   draft with a random name, waits for nobody, and takes the file away again if it fails.
import file_changes
import io
import system { OpenFile }
import ./stamp

pub data NameTaken {}

// Returns once the file is on the disk. If `fill` fails, there's no file.
pub fn save_in_turn<E>(path: Path, fill: fn(fn([u8]) fails io.Error) fails E | io.Error) {
  claim before Disk.publish(_, _, _) {
    io.File.sync returned _
      and every Disk.draft(_, _, overwrite, _) returned _ { overwrite is :nothing }
  }

  claim if succeeds { Disk.publish returned :done and io.sync_parent returned _ }

  folder = match Disk.open_to_change(:path(path)) {
    :ok(opened) => opened
    :failed(reason) => fail io.error(path, reason)
  }

  draft = io.File.of(open_draft(folder, path), path.display())
  {
    file_changes.write_from(draft, 0, out => fill(bytes => out.add(bytes)))
    draft.sync()
    match Disk.publish(draft.handle, even_if_canceled: false, stays_open: false) {
      :done => {}
      :failed(:exists) => fail NameTaken {}
      :failed(reason) => fail io.error(path, reason)
      else => fail io.error(path, :other)
    }
  } catch failure {
    _ = Disk.unlink(draft.handle)  // If it stays, the next draft for this name removes it.
    fail failure
  }

  io.sync_parent(path)
}

// How long to wait for another command that's writing to the same name, and may yet fail.
const patience = 5s

fn open_draft(folder: OpenFile, path: Path) -> OpenFile {
  name = path.name() else fail io.error(path, :invalid)
  if path.display().ends_with("/") { fail io.error(path, :invalid) }
  deadline = Clock.monotonic() + patience
  loop {
    match Disk.draft(folder, name.bytes, :nothing, mode: none) {
      :ok(draft) => return draft
      :failed(:busy) if Clock.monotonic() < deadline => {
        if Timer.sleep(10ms) is not :woke { fail io.error(path, :canceled) }
      }
      :failed(:busy | :exists) => fail NameTaken {}
      :failed(reason) => fail io.error(path, reason)
    }
  }
}

// Returns once the file is on the disk, or else leaves nothing.
pub fn save_in_folder<E>(
  folder: Path,
  name: Str,
  fill: fn(fn([u8]) fails io.Error) fails E | io.Error,
) {
  claim if succeeds {
    any io.stage_with(_, staged, is_synced, _) returned _ {
      is_synced and any io.rename_new(from, _, durable) returned _ { from == staged and durable }
    }
  }

  file: Path = "{folder}/{name}"
  draft: Path = "{folder}/.{name}.{stamp.random_number()}~"
  var written: io.Stat? = none
  {
    io.stage_with(file, at: draft, fill: add => fill(add))
    written = io.stat(draft)
    io.rename_new(draft, file)
  } catch io.Error(failure) {
    // A rename may fail after it has moved the file. If these fail too, there's no more to be done.
    if written is some(ours) {
      remove_if_same(file, ours) catch _ {}
    }

    io.remove(draft) catch _ {}
    if failure.reason is :exists { fail NameTaken {} }
    fail io.error(file, failure.reason)
  }
}

fn remove_if_same(file: Path, ours: io.Stat) {
  if io.stat(file) is some(found) and found.is_same_file(ours) { io.remove(file) }
}
