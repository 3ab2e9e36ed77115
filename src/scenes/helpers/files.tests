// Reads, copies and damages the files of a scene's store, which is in db.
import server/scenarios { main_host, read_file_bytes, write_file }
import ../../archive
import ../../node_log
import ../../page { page_bytes }

pub const store_files: List<Text> = [
  "db/pages", "db/node-1.log", "db/node-2.log", "db/node-3.log", "db/pages.staged",
]

pub const archive_file = "db/changes.archive"

pub const archive_files: List<Text> = [archive_file, "db/header.archive"]

pub fn contents_of(path: Str) -> List<u8> { read_file_bytes(path) else panic("the file exists") }

// Returns each of the store's files, or none for one that's missing.
pub fn all_files() -> List<List<u8>?> {
  (store_files + archive_files).map(path => read_file_bytes(path))
}

pub fn has_folder(path: Str) -> Bool {
  var found = false
  main_host().edit_disk(disk => { found = disk.is_folder(path) })
  found
}

pub fn in_other_store(path: Str) -> Text { path.replace("db/", "other/") }

// This leaves out any archive.
pub fn copy_store_to_other() {
  for path in store_files {
    if read_file_bytes(path) is some(contents) { write_file(in_other_store(path), contents) }
  }
}

pub fn flip_byte(path: Str, at: Int) {
  var contents = contents_of(path)
  contents[at] ^= 0x40
  write_file(path, contents)
}

// The header takes the first block.
pub fn page_offset(number: Int) -> Int { (number + 1) * page_bytes }

// Any byte of a header or a page would do, since each has a checksum.
const in_header = 15
pub const in_page = 100

pub fn damage_header(path: Str = "db/pages") { flip_byte(path, in_header) }

pub fn damage_page(number: Int) { flip_byte("db/pages", page_offset(number) + in_page) }

// This byte of an entry is in its job, so the label that names its page and version is left sound.
const in_change = 15

// A log in the old format has no seal, so its entries start at `node_log.header_bytes`.
pub fn damage_entry(node: Int, index: Int, entries_start: Int = node_log.sealed_bytes) {
  flip_byte("db/node-{node}.log", entries_start + index * node_log.entry_bytes + in_change)
}

// A record is an entry with a few bytes on each side. This leaves its label too.
pub fn damage_record(index: Int) {
  edge = (archive.record_bytes - node_log.entry_bytes) / 2
  flip_byte(archive_file, archive.title.size + index * archive.record_bytes + edge + in_change)
}

pub fn header_of(folder: Str) -> List<u8> { contents_of("{folder}/pages")[..page_bytes] }

// A staging file is a list of blocks, each after its page's number. The header has the last number.
fn staged_block(number: u32, block: [u8]) -> List<u8> { concat([number.le_bytes(), block]) }

pub fn staged_header(header: [u8]) -> List<u8> { staged_block(u32.max_value(), header) }

pub fn staged_page(number: Int) -> List<u8> {
  staged_block(u32(number), contents_of("db/pages")[page_offset(number)..][..page_bytes])
}

pub fn stage_first_two_pages(header: [u8]) {
  write_file("db/pages.staged", concat([staged_header(header), staged_page(0), staged_page(1)]))
}

// The staging file has to be that of `stage_first_two_pages`.
pub fn damage_staged_page(number: Int) {
  flip_byte("db/pages.staged", staged_page(0).size * (1 + number) + in_page)
}
