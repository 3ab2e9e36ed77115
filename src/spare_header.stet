// A store with an archive keeps a spare copy of the page file's header. If the page file is lost, a
// restore judges the other files by that.
//
// It's the staging file of the latest header, renamed, which costs no more than removing that.
import io
import ./file_header { Header }
import ./home { is_absent }
import ./staging { pair_bytes }

pub const file_name = "header.archive"

// Keeps the staging file as the spare header, once the page file has that header.
pub fn keep_staged(folder: io.Folder) {
  rename_staged(folder) catch io.Error { reason: :is_folder, .. } {
    if folder.remove_folder_if_empty(file_name) {
      rename_staged(folder)
    } else {
      folder.remove(staging.file_name, durable: false)
    }
  }
}

fn rename_staged(folder: io.Folder) { folder.rename(staging.file_name, file_name, durable: false) }

pub fn save(folder: io.Folder, header: Header) {
  folder.save(file_name, staging.header_pair(header))
}

// A copy of the page file's header, and the file that has it.
pub data Spare { name: Text, header: Header }

// Returns the copies of a header that are outside the page file, the latest first. The spare one is
// only behind while a later one is staged, so it wins a tie.
pub fn find_all(folder: io.Folder) -> List<Spare> {
  var copies = List<Spare>()
  for name in [staging.file_name, file_name] {
    bytes = folder.open(name).read_exact(0, pair_bytes) catch io.Error(failure) {
      if is_absent(failure) { continue }
      fail failure
    }

    if staging.header_in(bytes else []) is some(header) { copies.push(Spare { name, header }) }
  }

  copies.sorted_by(spare => spare.header.roll.stamp.order()).reversed()
}
