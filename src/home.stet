// The folder that a store is in. Its path might lead to another store later in a run, and the run's
// lock wouldn't cover that one. So the path is private, and `open` is the only way to the files.
import error
import io

pub type Home { path: Path, first_seen: io.Stat }

pub fn Home.at(path: Path) -> Home {
  first_seen = io.Folder.open_to_edit(path).stat() else fail io.error(path, :missing)
  Home { path, first_seen }
}

pub fn Home.open(self) -> io.Folder {
  folder = io.Folder.open_to_edit(@path)
  if folder.stat() is some(seen) and seen.is_same_file(@first_seen) { return folder }
  fail error.other("the store's folder was replaced while in use")
}

// Whether none of the calls that change a store's files has been made.
pub spec fn changes_no_file() -> Bool {
  io.File.write_at never called
    and io.File.resize never called
    and io.Folder.save never called
    and io.Folder.save_with never called
    and io.Folder.rename never called
    and io.Folder.remove never called
}

// Whether the failure says that there's no such file, and not that the disk is failing.
pub fn is_absent(failure: io.Error) -> Bool {
  failure.reason is :missing | :is_folder | :link | :not_file
}
