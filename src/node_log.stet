// One node's log: a header, a seal, and then entries of a fixed size.
//
// The header counts the entries that are known to be synced. That tells damage, which is among
// those entries, from the torn end that a crash can leave after them.
import crc
import cursor
import io
import ./home { Home }
import ./job
import ./page { Change, PageNumber, Slot, Version }
import ./page_file { PageFile, has_same_pages }
import ./shape { NodeNumber, PageCount }
import ./stamp { Listing, Roll, Seal, Stamp, Token }

const magic = "weave log 3\n"

// The header has three copies of the count, each with a checksum, and then the magic and the node.
// An append writes two of the copies. So a damaged byte leaves one of those, and a power cut that
// tears both leaves the third, which has the count from the append before.
const count_bytes = 12
const counts_bytes = 3 * count_bytes
pub const header_bytes = counts_bytes + magic.size + 1

// The second format had no seal, and the first also had just one copy of the count. They're still
// read, until a checkpoint replaces the log.
const second_magic = "weave log 2\n"
const first_magic = "weave log 1\n"
const first_header_bytes = count_bytes + first_magic.size + 1

// An entry is a body and a label, each with a checksum. Both name the page and the version, so if
// the body is damaged, the label still says which page has a gap.
const label_bytes = 16
const body_bytes = label_bytes + 1 + job.record_bytes
pub const entry_bytes = body_bytes + label_bytes

// The seal takes the place of a first entry, and is counted as one. So the entries can be read even
// if there's no telling which of the last two formats they're in.
pub const sealed_bytes = header_bytes + entry_bytes

// The change that brought a page to `version`. It's none if only the label could be read.
pub data Entry { node: NodeNumber, page: PageNumber, version: Version, change: Change? }

// Part of this node's log can't be read, or another file was put over it during the run. So any
// page might be missing changes.
pub data BrokenLog { node: NodeNumber, is_overwritten: Bool = false }

// A log only grows under one seal, so these tell it from any copy that has other entries.
pub data Extent { seal: Seal, size: Size }

pub fn Extent.has_entries(self) -> Bool { @size > sealed_bytes }

// A token that only this extent matches, since its turn is a checksum of the seal and the size. It
// has the seal's line, so the good copy that mends a gap still passes.
pub fn Extent.exact_token(self) -> Token {
  sealed = encode_seal(@seal, @size)
  Token { ..@seal.token, turn: sealed.load_le32(entry_bytes - 4) }
}

// What a log's first bytes and its size say.
pub data Head {
  extent: Extent? = none,   // none if the log is missing, or its seal can't be read
  has_grown: Bool = false,  // since it was sealed
  is_blank: Bool = false,   // it's sound, and has no entries
}

pub fn Head.seal(self) -> Seal? { @extent?.seal }

// Once it knows how this run left the file, it neither reads entries from another nor adds to one.
pub type NodeLog {
  home: Home,
  pub readonly node: NodeNumber,
  pub readonly left: Extent? = none,
  written_seal: List<u8>? = none,  // the bytes of `left`'s seal, if this run wrote them
}

pub fn NodeLog.of(home: Home, node: NodeNumber) -> NodeLog {
  claim result.node == node

  NodeLog { home, node }
}

pub fn file_name_of(node: NodeNumber) -> Text { "node-{node}.log" }

pub fn NodeLog.name(self) -> Text { file_name_of(@node) }

// Makes sure that no copy of the log from before the last checkpoint can pass for it. This has to
// come before each append, and only does anything for the first after a checkpoint.
pub fn NodeLog.prepare(edit self, edit pages: PageFile) {
  claim has_same_pages(old pages, pages)
  claim if succeeds { pages.roll.logs.get(@node - 1)?.is_open == true }

  // The page file never lists a token that the log doesn't have yet.
  claim before PageFile.restamp(_, roll) {
    any NodeLog.save(_, seal, _) returned _ { roll.logs.get(old @node - 1)?.token == seal.token }
  }

  listing = pages.roll.logs[@node - 1]
  if listing.is_open { return }

  kept = @stored_entries(listing.token)
  var roll = copy pages.roll
  token = listing.token.next(keeps_entries: not kept.is_empty())
  roll.logs[@node - 1] = Listing { token, is_open: true }
  @save(Seal { stamp: roll.stamp, token }, kept)
  pages.restamp(roll)
}

// Gives the log the roll's stamp. It keeps its token and its entries.
pub fn NodeLog.reseal(edit self, roll: Roll) {
  token = roll.logs[@node - 1].token
  @save(Seal { stamp: roll.stamp, token }, @stored_entries(token))
}

// Returns the bytes that follow the seal, to be saved under a new one.
fn NodeLog.stored_entries(self, token: Token) -> List<u8> {
  Opened { file, count, .. } = @open_checked()

  // A new seal would vouch for whatever has taken the log's place.
  if @head().seal()?.token != token { fail BrokenLog { node: @node } }
  file.read_exact(sealed_bytes, (count - 1) * entry_bytes) else fail BrokenLog { node: @node }
}

// The header's count, which includes the seal.
pub fn NodeLog.count(self) -> Int { @open_checked().count }

// Gets the latest count onto the disk, so that damage to the last batch can't pass for a torn end.
pub fn NodeLog.sync_count(self) { @open_checked().file.sync() }

// Returns once the entries are on the disk.
pub fn NodeLog.append(edit self, entries: [Entry]) {
  claim before io.File.sync(_) { io.File.write_at returned _ }
  claim if succeeds { io.File.sync returned _ }

  // What's synced is these entries, just after the ones that the header counts.
  claim before io.File.sync(_) {
    any NodeLog.checked_count(_, _, _) returned some(count) {
      any io.File.write_at(_, at, bytes) returned _ {
        at == header_bytes + count * entry_bytes and bytes == encode_entries(entries, count)
      }
    }
  }

  claim before io.File.write_at(_, _, _) { NodeLog.check_start returned _ }

  // The header doesn't count them until they're synced.
  claim before io.File.write_at(_, at, _) { at >= header_bytes or io.File.sync returned _ }

  Opened { file, start, count } = @open_checked()
  file.write_at(header_bytes + count * entry_bytes, encode_entries(entries, count))
  file.sync()

  // This needs no sync of its own. If it's lost, the entries are still read as the log's end.
  // The copy that's spared is at one end or the other, and has the count until now.
  spares_first = decode_count(start[..count_bytes]) == count
  encoded = encode_count(count + entries.size)
  file.write_at(if spares_first { count_bytes } else { 0 }, encoded + encoded)
  if edit @left is some(left) { left.size += entries.size * entry_bytes }
}

// A log's file, its first bytes, and the count there.
data Opened { file: io.File, start: List<u8>, count: Int }

// Fails unless the file is as this run left it, and ends just where its count says.
fn NodeLog.open_checked(self) -> Opened {
  folder = @home.open()
  file = folder.open_to_write(@name(), create: false) catch io.Error { reason: :missing, .. } {
    fail BrokenLog { node: @node }
  }

  (start, size) = read_start(file)
  @check_start(start, size)

  // Its seal may be too damaged to show that it's another file.
  if @left is some(left) and size != left.size { fail BrokenLog { node: @node } }
  count = @checked_count(start.first_items(header_bytes), size) else fail BrokenLog { node: @node }
  Opened { file, start, count }
}

// Returns as much as the file has of a header and a seal, and its size.
fn read_start(file: io.File) -> (List<u8>, Size) {
  size = file.size()
  (file.read_exact(0, min(size, sealed_bytes)) else [], size)
}

// Takes the file that's there now to be the log, for the rest of the run.
pub fn NodeLog.remember(edit self) { (@left, @written_seal) = (@head().extent, none) }

// Fails if another log, or an earlier copy of this one, has taken its place. One that's only
// missing or damaged passes.
pub fn NodeLog.check_not_overwritten(self) {
  file = @home.open().open(@name()) catch io.Error { reason: :missing, .. } { return }
  (start, size) = read_start(file)
  @check_start(start, size)
}

fn NodeLog.check_start(self, start: [u8], size: Size) {
  left = @left else return

  // Every append comes this way, so the usual case decodes nothing.
  if size == left.size and @written_seal is some(bytes) and start.ends_with(bytes) { return }
  seal = @head_of(start, size).seal() else return

  // A log that was cut short still counts all its entries.
  is_earlier = size < left.size
    and @synced_count(start.first_items(header_bytes), magic) is some(count)
    and count < (left.size - header_bytes) / entry_bytes
  if seal != left.seal or is_earlier { fail BrokenLog { node: @node, is_overwritten: true } }
}

// Returns the number of entries, if the file ends just where its header says.
fn NodeLog.checked_count(self, header: [u8], file_size: Size) -> Int? {
  count = try @synced_count(header, magic)
  if i128(count) * entry_bytes == file_size - header_bytes { count } else { none }
}

// Makes these entries the whole log, all at once. It writes a new file, since a sync that failed in
// an earlier run may have left bytes in the old one that can be read but aren't on the disk.
pub fn NodeLog.replace(edit self, entries: [Entry], seal: Seal) {
  @save(seal, encode_entries(entries, 1))
}

fn NodeLog.save(edit self, seal: Seal, encoded: [u8]) {
  header = @encode_header(1 + encoded.size / entry_bytes, magic)
  written = encode_seal(seal, encoded.size)
  @home.open().save(@name(), concat([header, written, encoded]))
  (@left, @written_seal) = (Extent { seal, size: sealed_bytes + encoded.size }, written)
}

// Entries that the header doesn't count may be readable, and yet not on the disk. Only a new file
// is sure to get them there. It has the same bytes, so it's judged and read as this one is.
pub fn NodeLog.make_durable(self) {
  folder = @home.open()
  file = folder.open(@name())
  if @checked_count(file.read_exact(0, header_bytes) else [], file.size()) is none {
    folder.save_with(@name(), add => file.read_with(f: chunk => add(chunk)))
  }
}

pub fn NodeLog.exists(self) -> Bool { @home.open().exists(@name()) }

pub fn NodeLog.head(self) -> Head {
  file = @home.open().open(@name()) catch io.Error { reason: :missing, .. } { return Head {} }
  (start, size) = read_start(file)
  @head_of(start, size)
}

fn NodeLog.head_of(self, start: [u8], size: Size) -> Head {
  if seal_in(start) is some((seal, sealed_size)) {
    is_blank = size == sealed_bytes and start.starts_with(@encode_header(1, magic))
    has_grown = size - sealed_bytes > sealed_size
    return Head { extent: Extent { seal, size }, has_grown, is_blank }
  }

  is_second_format = start.slice(counts_bytes, header_bytes - 1) == second_magic.bytes
  if not is_second_format and not is_first_format(start) { return Head {} }
  Head {
    extent: Extent { seal: Seal {}, size },
    is_blank: start == @encode_header(0, second_magic),
  }
}

fn is_first_format(start: [u8]) -> Bool {
  start.slice(count_bytes, first_header_bytes - 1) == first_magic.bytes
}

// `size` is that of the entries that are written with it.
fn encode_seal(seal: Seal, size: Size) -> List<u8> {
  var out = List<u8>()
  seal.stamp.encode(edit out)
  seal.token.encode(edit out)
  out.put_le64(u64(size))
  out.grow_to(entry_bytes - 4, 0)
  out.put_le32(crc.crc32c(0, out))
  out
}

// Reads the seal and its size from the start of a log.
fn seal_in(start: [u8]) -> (Seal, Size)? {
  bytes = try start.slice(header_bytes, sealed_bytes)
  var from = cursor.new(bytes)
  (stamp, token, stored_size) = (
    Stamp.decode(edit from),
    Token.decode(edit from),
    from.le64(),
  ) catch _ {
    return none
  }

  (seal, size) = (Seal { stamp, token }, try Size.of(stored_size))
  if bytes == encode_seal(seal, size) { (seal, size) } else { none }
}

// Passes on each entry that can be read. Returns false if the log may have had others, in which
// case there's no telling which pages they changed.
pub fn NodeLog.scan<E>(self, pages: PageCount, found: fn(Entry) fails E) -> Bool {
  claim if succeeds and result { NodeLog.check_start returned _ }

  file = @home.open().open(@name()) catch io.Error { reason: :missing, .. } { return false }
  file_size = file.size()
  var reader = file.into_reader()
  _ = reader.fill(sealed_bytes)
  @check_start(reader.buffered().first_items(sealed_bytes), file_size)
  is_sealed = seal_in(reader.buffered()) is not none
  (size, format) = if is_first_format(reader.buffered()) {
    (first_header_bytes, first_magic)
  } else {
    (header_bytes, if is_sealed { magic } else { second_magic })
  }

  header = reader.buffered().slice(0, size) else return false
  synced = @synced_count(header, format)
  reader.skip(if is_sealed { sealed_bytes } else { size })

  var index = if is_sealed { 1 } else { 0 }, is_whole = synced is not none
  while reader.fill(entry_bytes) >= entry_bytes {
    entry = decode_entry(reader.buffered()[..entry_bytes], index, @node)
    is_torn = synced is some(count) and index >= count and entry?.change is none
    if is_torn { break }
    if entry is some(readable) and readable.page < pages {
      found(readable)
    } else {
      is_whole = false
    }

    reader.skip(entry_bytes)
    index += 1
  }

  is_whole and synced is some(count) and index >= count
}

fn encode_count(count: Int) -> List<u8> {
  var out = List<u8>()
  out.put_le64(u64(count))
  out.put_le32(crc.crc32c(0, out))
  out
}

fn decode_count(bytes: [u8]) -> Size? {
  if bytes.load_le32(8) == crc.crc32c(0, bytes[..8]) { Size.of(bytes.load_le64(0)) } else { none }
}

fn NodeLog.encode_header(self, count: Int, format: Str) -> List<u8> {
  encoded = encode_count(count)
  concat([encoded, encoded, encoded, format, [u8(@node)]])
}

// Returns none if this isn't the header of this node's log, or if no copy of the count can be read.
// Without one, damage to any entry would pass for a torn end, and hide all the entries after it.
fn NodeLog.synced_count(self, header: [u8], format: Str) -> Size? {
  counts = try header.strip_suffix(concat([format, [u8(@node)]]))
  counts.chunks(count_bytes).filter_map(bytes => decode_count(bytes)).max()
}

// The checksum starts from the entry's index, so that bytes in the wrong place don't pass.
fn checksum(bytes: [u8], index: Int) -> u32 { crc.crc32c(u32.wrap(index), bytes) }

fn encode_entries(entries: [Entry], first_index: Int) -> List<u8> {
  var out = List<u8>()
  for at, entry in entries { entry.encode(first_index + at, edit out) }
  out
}

pub fn Entry.encode(self, index: Int, edit out: List<u8>) {
  if @change is some(change) {
    @put_name(edit out)
    out.push(u8(change.slot))
    job.encode(change.job, edit out)
    out.put_le32(checksum(out.last_items(body_bytes - 4), index))
  } else {
    out.grow_by(body_bytes, 0)
  }

  @put_name(edit out)
  out.put_le32(checksum(out.last_items(label_bytes - 4), index))
}

pub fn Entry.put_name(self, edit out: List<u8>) {
  out.put_le32(u32(@page))
  out.put_le64(u64(@version))
}

pub fn decode_entry(bytes: [u8], index: Int, node: NodeNumber) -> Entry? {
  body = bytes[..body_bytes]
  if decode_name(body, index) is some((page, version)) and decode_change(body) is some(change) {
    return Entry { node, page, version, change }
  }

  (page, version) = try decode_name(bytes[body_bytes..], index)
  Entry { node, page, version, change: none }
}

// Reads the start of a body or a label, if the checksum at its end is right.
fn decode_name(part: [u8], index: Int) -> (PageNumber, Version)? {
  end = part.size - 4
  if part.load_le32(end) != checksum(part[..end], index) { return none }
  version = try Version.of(part.load_le64(4))
  if version == 0 { none } else { (Int(part.load_le32(0)), version) }
}

fn decode_change(body: [u8]) -> Change? {
  slot = try Slot.of(body[12])
  Change { slot, job: job.decode(body[13..13 + job.record_bytes]) catch _ { return none } }
}
