// Lets a page file be opened again, if its header is damaged, or the staging file is damaged or
// doesn't belong. This is only for salvage.
import error
import io
import ./file_header { Header }
import ./page { Page, PageNumber, Version, page_bytes }
import ./page_file { read_header, read_page }
import ./shape { NodeNumber, PageCount, Shape }
import ./staging { Batch, Staged, pair_bytes }
import ./stamp { Roll }

pub type Repair {
  file: io.File,
  pub readonly header: Header,
  pub readonly is_header_guessed: Bool,
  pub readonly has_damaged_batch: Bool,
  staged: Map<PageNumber, Page>,  // what's kept of the batch
}

// This changes nothing. If the header has to be guessed, it's given this roll.
pub fn Repair.plan(folder: io.Folder, roll: Roll) -> Repair {
  file = folder.open(page_file.file_name)
  staged = staging.read_from(folder) else Staged {}
  stored = read_header(file, folder)
  found = stored else copy staged.header else guess_header(file, roll)
  header = found else fail error.other("the page file is past saving")

  // A batch that has no header might be an older copy, so it never takes a page back.
  may_belong = staged.header is none or staged.header == header
  sound = staged.pairs.chunks(pair_bytes).filter_map(pair => {
    page = try staging.page_in(pair, header.shape)
    is_kept = may_belong and page.version >= (read_page(file, page.number)?.version else 0)
    if is_kept { page } else { none }
  })

  Repair {
    file,
    header,
    is_header_guessed: stored is none,
    has_damaged_batch: sound.size * pair_bytes < staged.pairs.size,
    staged: Map.of(sound, page => (page.number, page)),
  }
}

// The page's version in the page file itself, or none if it's damaged there.
pub fn Repair.saved_version(self, number: PageNumber) -> Version? {
  read_page(@file, number)?.version
}

// Returns the page as it will be once the file is mended, and its batch is finished.
pub fn Repair.image(self, number: PageNumber) -> Page? {
  copy @staged.get(number) else read_page(@file, number)
}

pub fn Repair.apply(self, folder: io.Folder) {
  // It's written anew, since a page that's dropped from the batch may have been written in place by
  // a run whose sync failed. That page can be read, but isn't on the disk.
  if @is_header_guessed or @has_damaged_batch {
    folder.save_with(page_file.file_name, add => {
      add(@header.encode())
      @file.read_with(at: page_bytes, f: chunk => add(chunk))
    })
  }

  if not folder.exists(staging.file_name) { return }
  var batch = Batch(@header)
  for _, page in @staged { batch.add(page) }
  folder.save(staging.file_name, batch.bytes)
}

fn guess_header(file: io.File, roll: Roll) -> Header? {
  Header { shape: try guess_shape(file, NodeNumber.of(roll.logs.size)), roll }
}

// Returns none if no page in the file is sound, since it may not be a page file at all.
fn guess_shape(file: io.File, nodes: NodeNumber?) -> Shape? {
  pages = try PageCount.of(file.size().ceil_div(page_bytes) - 1)
  for number in 0..pages {
    if read_page(file, number) is not none { return Shape { nodes: try nodes, pages } }
  }

  none
}
