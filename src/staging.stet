// The staging file. Blocks are written in place in the page file, where a power cut could tear one.
// So each batch is first saved whole here, and the next run writes it again if it finds this file.
//
// The file is made of pairs, each a page's number and its block. The first has the header, which
// says what page file the pages are for. A new header is staged by itself, with no pages.
import error
import io
import ./file_header { Header }
import ./page { Page, PageNumber, Version, page_bytes }
import ./page_file
import ./shape { Shape }
import ./stamp { Roll }

pub const file_name = "pages.staged"
pub const pair_bytes = 4 + page_bytes

// No page has this number, so the header is staged under it.
const header_number: u32 = 0xffff_ffff

pub fn number_in(pair: [u8]) -> PageNumber { pair.load_le32(0) }
pub fn block_in(pair: [u8]) -> [u8] { pair[4..] }

pub fn header_pair(header: Header) -> List<u8> {
  concat([header_number.le_bytes(), header.encode()])
}

// Returns the header that these bytes begin with, if it's sound.
pub fn header_in(bytes: [u8]) -> Header? {
  if bytes.le32(0) == header_number { Header.decode(try bytes.slice(4, pair_bytes)) } else { none }
}

// Returns the pair's page, if its block really is the page that its number says.
pub fn page_in(pair: [u8], shape: Shape) -> Page? {
  number = Int(try pair.le32(0))
  if number < shape.pages { Page.decode(number, block_in(pair)) } else { none }
}

// The pages that are about to be saved.
pub type Batch {
  pub readonly bytes: List<u8>,  // the whole staging file
  pub readonly added: List<(PageNumber, Version)> = [],

  // For proofs: the highest version of each page that was added.
  pub readonly versions: ProofOnly<SpecMap<PageNumber, Version>> =
    proof_only(SpecMap<PageNumber, Version>()),
}
  claim @added.size > 0 or every number: PageNumber { not @versions.has(number) }

pub fn Batch.new(header: Header) -> Batch { Batch { bytes: header_pair(header) } }

pub fn Batch.add(edit self, page: Page) {
  claim @bytes == old @bytes + u32(page.number).le_bytes() + page.encode()

  @bytes.extend(u32(page.number).le_bytes())
  @bytes.append(page.encode())
  @added.push((page.number, page.version))
  @versions = proof_only(
    @versions.with_entry(page.number, max(@versions.get(page.number) else 0, page.version))
  )
}

pub fn Batch.pairs(self) -> [u8] { @bytes[pair_bytes..] }

// What an earlier run left staged. If it has no sound header, all of it counts as pages' pairs, as
// it was before stores had stamps.
pub data Staged { header: Header? = none, pairs: List<u8> = [] }

// Returns none if there's no staging file.
pub fn read_from(folder: io.Folder) -> Staged? {
  bytes = folder.read(file_name) catch io.Error { reason: :missing, .. } { return none }
  header = header_in(bytes) else return Staged { pairs: bytes }
  Staged { header, pairs: bytes[pair_bytes..] }
}

// A header that's staged by itself is to replace the page file's.
pub fn Staged.new_header(self) -> Header? {
  if @pairs.is_empty() { @header } else { none }
}

// Whether this is a new header that never reached the page file, which has this roll. It can be
// dropped, since nothing relies on it yet.
pub fn Staged.is_unused(self, roll: Roll) -> Bool {
  next = @new_header()?.roll.stamp else return false
  next.may_share_store(roll.stamp) and next.order() > roll.stamp.order()
}

// Fails unless this is sound, and is for the page file that has this header.
pub fn Staged.check(self, stored: Header) {
  ours = stored.roll.stamp
  if @header is some(header) and header != stored {
    theirs = header.roll.stamp
    if theirs.store != ours.store { fail stamp.refusal([file_name], :foreign) }
    if theirs.order() >= ours.order() {
      fail stamp.refusal([page_file.file_name, file_name], :older)
    }

    fail stamp.refusal([file_name], :older)
  }

  if @pairs.chunks(pair_bytes).any(pair => page_in(pair, stored.shape) is none) {
    fail error.other("the staging file is damaged")
  }

  if @header is none and ours.is_set() { fail stamp.refusal([file_name], :unstamped) }
}
