// The folder that holds a table: the page file, one log for each node, and perhaps an archive.
import crc
import error
import io
import ./archive { Addition }
import ./home { Home }
import ./node_log { BrokenLog, Entry, Head, NodeLog }
import ./page { Page, PageNumber, Version }
import ./page_file { Mended, NodeNumber, PageFile, Shape, has_same_pages, max_nodes }
import ./stamp { Listing, Mark, Misfit, Roll, Seal, Token }

// Other runs are kept out for as long as this is open.
pub type Store {
  pub readonly home: Home,
  lock: io.Lock,
  pub pages: PageFile,
  pub readonly logs: List<NodeLog>,

  // How the logs were found when it was opened. One that has no seal to read is in neither.
  accepted: Map<NodeNumber, Seal> = Map(),
  refused: Map<NodeNumber, Misfit> = Map(),
  pub readonly is_page_file_older: Bool,
}

pub fn lock_folder(folder: io.Folder) -> io.Lock {
  folder.lock(0s) catch io.Error { reason: :busy, .. } {
    fail error.other("the store is in use by another run")
  }
}

fn logs_in(home: Home, nodes: NodeNumber) -> List<NodeLog> {
  List.filled_by(nodes, at => NodeLog.of(home, at + 1))
}

// Whether a store in this folder might use the file, which needn't exist.
pub fn is_own_file(folder: Path, file: Path) -> Bool {
  if not io.is_within(file, folder) { return false }
  var names: List<Text> = [
    page_file.file_name,
    page_file.staging_name,
    page_file.draft_name,
    archive.file_name,
  ]
  for node in 1..=max_nodes { names.push(node_log.file_name_of(node)) }
  names.any(name => io.is_within(file, "{folder}/{name}"))
}

pub fn create(path: Path, shape: Shape) {
  io.make_folders(path)
  home = Home.at(path)
  folder = home.open()
  _lock = lock_folder(folder)
  logs = logs_in(home, shape.nodes)

  // With an archive, even blank logs are needed to restore a page file that's missing.
  is_restorable = archive.exists(home) and not is_vacant(home)
  if page_file.exists_in(folder)
      or logs.any(log => log.exists() and (is_restorable or not log.head().is_blank)) {
    fail error.other("there's already a store in that folder")
  }

  fill(home, shape, number => Page.blank(number))
}

// Whether the folder is empty, or only has what an interrupted `fill` left.
pub fn is_vacant(home: Home) -> Bool {
  names = home.open().list_names()
  names.is_empty() or (names.has(page_file.draft_name) and not names.has(page_file.file_name))
}

// Makes a new store in a folder that's locked. The page file's draft comes first and gets its real
// name last, so a store that was only partly made can't be taken for one that lost its page file.
pub fn fill<E>(home: Home, shape: Shape, page_at: fn(PageNumber) -> Page fails E) {
  folder = home.open()
  _ = folder.open_to_write(page_file.draft_name)
  roll = Roll.fresh(shape.nodes)
  for at, log in logs_in(home, shape.nodes) {
    log.replace([], Seal { stamp: roll.stamp, token: roll.logs[at].token })
  }

  page_file.create(folder, page_file.draft_name, shape, roll, page_at)
  folder.rename(page_file.draft_name, page_file.file_name)
}

// Mends any damage that keeps the store from being opened. This is only for salvage.
pub fn mend(path: Path) -> Mended {
  home = Home.at(path)
  folder = home.open()
  _lock = lock_folder(folder)
  names = folder.list_names()
  logs = logs_in(home, max_nodes)
  nodes = logs.last_where(log => names.has(log.name()))?.node else 0
  page_file.mend(folder, Roll.guess(logs[..nodes].map(log => log.head().seal)))
}

// Fails, and changes nothing, if a file doesn't belong.
pub fn Store.open(path: Path) -> Store {
  claim before PageFile.finish_batch(_) {
    any Store.inspect(_, _) returned found {
      not found.is_page_file_older and every log in found.logs { not found.refused.has(log.node) }
    }
  }

  claim if succeeds { PageFile.finish_batch returned _ }

  home = Home.at(path)
  store = Store.inspect(home, lock_folder(home.open()))
  if store.refusal() is some(refusal) { fail refusal }
  store.pages.finish_batch()
  store
}

// The page file is trusted, even if it's an older copy. A refused log is taken to be missing.
pub fn Store.open_to_salvage(path: Path) -> Store {
  home = Home.at(path)
  store = Store.inspect(home, lock_folder(home.open()))
  store.pages.finish_batch()
  store
}

// Only judges the files. Before the store is used, act on its `refusal`, and finish any staged
// batch.
pub fn Store.inspect(home: Home, take lock: io.Lock) -> Store {
  claim io.File.write_at never called
    and io.Folder.save never called
    and io.Folder.remove never called

  pages = PageFile.open(home)
  logs = logs_in(home, pages.shape.nodes)
  var accepted = Map<NodeNumber, Seal>(), refused = Map<NodeNumber, Misfit>()
  var ahead = Map<NodeNumber, Seal>()
  for log in logs {
    head = log.head()
    seal = head.seal else continue
    match pages.roll.judge(seal, head.has_grown) {
      :own if head.has_grown and has_stray_entries(log, pages) => refused[log.node] = :older
      :own => accepted[log.node] = seal
      :ahead => ahead[log.node] = seal
      :refused(:older | :unstamped) if is_good_copy(log, seal, pages) => accepted[log.node] = seal
      :refused(misfit) => refused[log.node] = misfit
    }
  }

  // All of a store's logs are stamped together. So if the page file and another log have no stamp,
  // a log that has one is from elsewhere.
  is_page_file_older = not ahead.is_empty() and (pages.roll.stamp.is_set() or accepted.is_empty())
  for node, seal in ahead {
    if is_page_file_older { accepted[node] = seal } else { refused[node] = :foreign }
  }

  Store { home, lock, pages, logs, accepted, refused, is_page_file_older }
}

// Whether an older copy of a log has just the entries that are still needed, as the copy that mends
// a gap does. Its entries for pages that have been damaged since they were saved don't spoil it.
fn is_good_copy(log: NodeLog, seal: Seal, pages: PageFile) -> Bool {
  listing = pages.roll.logs[log.node - 1]
  if listing.needed is none or listing.token.line != seal.token.line { return false }

  entries = entries_of(log, pages)
  saved = saved_versions(pages, entries)
  listing.needed == digest_of_needed(entries, saved)
    or listing.needed == digest_of_needed(entries.filter(entry => saved.has(entry.page)), saved)
}

// Whether the log goes past a page, though the last checkpoint saved all that it had. Then it's a
// copy with a batch that the store lost to a power cut, and whose versions may have been reused.
fn has_stray_entries(log: NodeLog, pages: PageFile) -> Bool {
  listing = pages.roll.logs[log.node - 1]
  if listing.is_open or listing.needed is not none { return false }

  entries = entries_of(log, pages)
  saved = saved_versions(pages, entries)
  entries.any(entry => saved.get(entry.page) is some(version) and entry.version > version)
}

fn entries_of(log: NodeLog, pages: PageFile) -> List<Entry> {
  var entries = List<Entry>()
  _ = log.scan(pages.shape.pages, entry => entries.push(entry))
  entries
}

// The page file's version of each of the entries' pages, unless it's damaged there.
fn saved_versions(pages: PageFile, entries: [Entry]) -> Map<PageNumber, Version> {
  var saved = Map<PageNumber, Version>()
  for number in Set.of(entries.map(entry => entry.page)) {
    if pages.read(number) is some(image) { saved[number] = image.version }
  }

  saved
}

// Covers the page and version of each entry that isn't in a saved page, and is none if they all
// are. It leaves out their changes, since those may be damaged.
fn digest_of_needed(entries: [Entry], saved: Map<PageNumber, Version>) -> u32? {
  needed = entries.filter(entry => entry.version > (saved.get(entry.page) else 0))
  if needed.is_empty() { return none }

  var names = List<u8>()
  for entry in needed.sorted_by(each => (each.page, each.version)) { entry.put_name(edit names) }
  crc.crc32c(0, names)
}

// Names the file that doesn't belong, or both files if there's no telling which it is.
pub fn Store.refusal(self) -> error.Error? {
  if @is_page_file_older { return stamp.refusal([page_file.file_name], :older) }
  log = try @logs.first_where(each => @refused.has(each.node))
  misfit = @refused[log.node]
  if @accepted.is_empty() and @refused.size > 1 {
    stamp.refusal([page_file.file_name], :foreign)
  } else if @accepted.is_empty() and misfit is :foreign | :unstamped {
    stamp.refusal([log.name(), page_file.file_name], :foreign)
  } else if misfit is :rival {
    stamp.refusal([log.name(), page_file.file_name], misfit)
  } else {
    stamp.refusal([log.name()], misfit)
  }
}

// The roll as it has to be to agree with each log that was accepted.
fn Store.agreed_roll(self) -> Roll {
  var roll = copy @pages.roll
  for node, seal in @accepted {
    roll.logs[node - 1].token = seal.token
    if seal.stamp.order() > roll.stamp.order() { roll.stamp = seal.stamp }
  }

  roll
}

// Lists each log that was accepted, and stamps a store that has no stamp. Do this before other
// changes, which might take away the grounds for accepting a log.
pub fn Store.adopt_logs(edit self) {
  claim has_same_pages(old @pages, @pages)

  roll = @agreed_roll()
  if roll != @pages.roll or not roll.stamp.is_set() { @pages.restamp(roll) }
}

// The next cut then gives every log a new token, so no file from before this is accepted again.
pub fn Store.count_salvage(edit self) {
  claim has_same_pages(old @pages, @pages)

  var roll = @agreed_roll()
  roll.stamp.salvages += 1
  roll.archive = none
  @pages.restamp(roll)
}

// Makes this backup the latest, or ends the archive if it's none.
pub fn Store.set_backup(edit self, id: u64?) {
  claim has_same_pages(old @pages, @pages)

  roll = Roll { ..@pages.roll, archive: id.map(backup => Mark { backup }) }
  if roll != @pages.roll { @pages.restamp(roll) }
}

// The entries of all the logs. `broken` lists the nodes whose logs may have had more.
pub data Logs { by_page: Map<PageNumber, List<Entry>> = Map(), broken: List<NodeNumber> = [] }

spec fn is_filed_by_page(by_page: Map<PageNumber, List<Entry>>) -> Bool {
  every page, entries in by_page {
    every entry in entries { entry.page == page }
  }
}

pub fn Store.read_logs(self) -> Logs {
  claim if succeeds { is_filed_by_page(result.by_page) }

  // Every log is read, and one that isn't whole is reported.
  claim if succeeds {
    every log in @logs {
      result.broken.has(log.node)
        or any NodeLog.scan(scanned, _, _) returned true { scanned == log }
    }
  }

  var found = Logs {}
  for log in @logs {
    is_whole = not @refused.has(log.node) and log.scan(@pages.shape.pages, entry => {
      found.by_page.get_or_insert(entry.page, []).push(entry)
    })

    if not is_whole { found.broken.push(log.node) }
  }

  found
}

// Cuts each log down to its own share of these entries, and archives those of other pages.
pub fn Store.cut_logs(edit self, keep: [Entry]) {
  claim before NodeLog.replace(log, entries, _) {
    every entry in keep { entry.node != log.node or entries.has(entry) }
  }

  claim before NodeLog.replace(_, _, _) { PageFile.is_in_place returned true }

  // No log is cut until the page file has a new stamp, and each is sealed with a later one than it
  // had.
  claim before NodeLog.replace(_, _, seal) {
    PageFile.restamp returned _ and seal.stamp.serial > old @pages.roll.stamp.serial
  }

  claim has_same_pages(old @pages, @pages)

  @pages.check_in_place()
  heads = @logs.map(log => log.head())
  var roll = @closed_roll(keep), due = List<Size>()
  if roll.archive is some(mark) { roll.archive = @archive_logs(mark, heads, keep) }
  for at, head in heads {
    is_settled = head.is_blank and roll.is_current(at, head.seal)
    if not is_settled or keep.any(entry => entry.node == @logs[at].node) { due.push(at) }
  }

  // Pages may have been saved from entries that a power cut then took. So even if every log is
  // blank, one has to have the latest stamp, to show up an older page file.
  if due.is_empty() {
    if roll == @pages.roll and heads.any(head => head.seal?.stamp == roll.stamp) { return }
    due.push(0)
  }

  @pages.restamp(roll)
  roll.stamp = @pages.roll.stamp
  for at in due {
    log = @logs[at]
    share = keep.filter(entry => entry.node == log.node)
    if not roll.is_current(at, heads[at].seal) {
      roll.logs[at].token = roll.logs[at].token.next(keeps_entries: not share.is_empty())
    }

    log.replace(share, Seal { stamp: roll.stamp, token: roll.logs[at].token })
  }

  if roll != @pages.roll { @pages.restamp(roll) }
}

// An entry that's kept is archived when it's cut at last.
fn Store.archive_logs(self, mark: Mark, heads: [Head], keep: [Entry]) -> Mark {
  kept_pages = Set.of(keep.map(entry => entry.page))
  var addition = Addition.new(@home, mark)
  for at, log in @logs {
    // Another log may have taken its place during the run.
    if heads[at].seal?.token != @pages.roll.logs[at].token { fail BrokenLog { node: log.node } }
    if heads[at].is_blank { continue }
    is_whole = log.scan(@pages.shape.pages, entry => {
      if not kept_pages.has(entry.page) { addition.add(entry) }
    })

    if not is_whole { fail BrokenLog { node: log.node } }
  }

  addition.finish()
}

// The roll as it has to be once the logs have just these entries.
fn Store.closed_roll(self, keep: [Entry]) -> Roll {
  saved = saved_versions(@pages, keep)
  shares = keep.group_by(entry => entry.node)
  logs = @logs.map(log => {
    needed = digest_of_needed(shares.get(log.node) else [], saved)
    Listing { token: @pages.roll.logs[log.node - 1].token, needed }
  })

  Roll { ..@pages.roll, logs }
}
