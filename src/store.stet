// The folder that holds a table: the page file, one log for each node, and perhaps an archive.
import error
import io
import ./archive { Addition }
import ./home { Home, changes_no_file }
import ./node_log { BrokenLog, Entry, Head, NodeLog }
import ./page { Page, PageNumber, Version }
import ./page_file { PageFile, has_same_pages }
import ./shape { NodeNumber, Shape, max_nodes }
import ./staging
import ./stamp { Listing, Mark, Misfit, Roll, Seal, Token }
import ./survey { Logs, Survey }

// Other runs are kept out for as long as this is open.
pub type Store {
  pub readonly home: Home,
  lock: io.Lock,
  pub pages: PageFile,
  pub readonly logs: List<NodeLog>,
  survey: Survey,  // how the logs were found when it was opened
}
  claim every at, log in @logs { log.node == at + 1 }

pub fn lock_folder(folder: io.Folder) -> io.Lock {
  folder.lock(0s) catch io.Error { reason: :busy, .. } {
    fail error.other("the store is in use by another run")
  }
}

pub fn logs_in(home: Home, nodes: NodeNumber) -> List<NodeLog> {
  claim every at, log in result { log.node == at + 1 }

  List.filled_by(nodes, at => NodeLog.of(home, at + 1))
}

// Whether a store in this folder might use the file, which needn't exist.
pub fn is_own_file(folder: Path, file: Path) -> Bool {
  if not io.is_within(file, folder) { return false }
  var names: List<Text> = [page_file.file_name, staging.file_name, page_file.draft_name]
  names.extend(archive.file_names)
  for node in 1..=max_nodes { names.push(node_log.file_name_of(node)) }

  // A link that leads out of the folder is denied, and can't be the file.
  names.any(name => {
    io.is_within(file, "{folder}/{name}") catch io.Error { reason: :denied, .. } { false }
  })
}

pub fn create(path: Path, shape: Shape) {
  io.make_folders(path)
  home = Home.at(path)
  folder = home.open()
  _lock = lock_folder(folder)
  logs = logs_in(home, shape.nodes)

  // With an archive, even blank logs are needed to restore a page file that's missing.
  is_restorable = archive.exists(home) and not is_vacant(home)
  if page_file.exists_in(folder)
      or logs.any(log => log.exists() and (is_restorable or not log.head().is_blank)) {
    fail error.other("there's already a store in that folder")
  }

  fill(home, shape, number => Page.blank(number))
}

// Whether the folder is empty, or only has what an interrupted `fill` left.
pub fn is_vacant(home: Home) -> Bool {
  names = home.open().list_names()
  names.is_empty() or (names.has(page_file.draft_name) and not names.has(page_file.file_name))
}

// Makes a new store in a folder that's locked. The page file's draft comes first and gets its real
// name last, so a store that was only partly made can't be taken for one that lost its page file.
pub fn fill<E>(home: Home, shape: Shape, page_at: fn(PageNumber) -> Page fails E) {
  folder = home.open()
  _ = folder.open_to_write(page_file.draft_name)
  roll = Roll.fresh(shape.nodes)
  var logs = logs_in(home, shape.nodes)
  for at, edit log in logs {
    log.replace([], Seal { stamp: roll.stamp, token: roll.logs[at].token })
  }

  page_file.create(folder, page_file.draft_name, shape, roll, page_at)
  folder.rename(page_file.draft_name, page_file.file_name)
}

// Stands in for a roll that was lost with the page file's header.
pub fn guess_roll(home: Home) -> Roll {
  names = home.open().list_names()
  logs = logs_in(home, max_nodes)
  nodes = logs.last_where(log => names.has(log.name()))?.node else 0
  Roll.guess(logs[..nodes].map(log => log.head().seal()))
}

// Fails, and changes nothing, if a file doesn't belong.
pub fn Store.open(path: Path) -> Store {
  claim before PageFile.finish_batch(_) {
    any Store.inspect(_, _) returned found {
      not found.is_page_file_older()
        and every log in found.logs { not found.survey.refused.has(log.node) }
    }
  }

  claim if succeeds { PageFile.finish_batch returned _ }

  home = Home.at(path)
  store = Store.inspect(home, lock_folder(home.open()))
  if store.refusal() is some(refusal) { fail refusal }
  store.pages.finish_batch()
  store
}

// Only judges the files. Before the store is used, act on its `refusal`, and finish any staged
// batch.
pub fn Store.inspect(home: Home, take lock: io.Lock) -> Store {
  claim changes_no_file()

  pages = PageFile.open(home)
  var logs = logs_in(home, pages.shape.nodes)
  for edit log in logs { log.remember() }
  Store { home, lock, survey: survey_of(logs, pages), pages, logs }
}

fn survey_of(logs: [NodeLog], pages: PageFile) -> Survey {
  Survey.of(logs, pages.roll, pages.shape.pages, number => pages.read(number)?.version)
}

// Whether the page file is missing, is an older copy or has a damaged header.
pub fn has_lost_page_file(home: Home) -> Bool {
  if not page_file.has_header(home.open()) { return true }
  pages = PageFile.open(home)
  survey_of(logs_in(home, pages.shape.nodes), pages).is_roll_older
}

pub fn Store.is_page_file_older(self) -> Bool { @survey.is_roll_older }

// Names the file that doesn't belong, or both files if there's no telling which it is.
pub fn Store.refusal(self) -> error.Error? {
  if @is_page_file_older() { return stamp.refusal([page_file.file_name], :older) }
  log = try @logs.first_where(each => @survey.refused.has(each.node))
  misfit = @survey.refused[log.node]
  if @survey.accepted.is_empty() and @survey.refused.size > 1 {
    stamp.refusal([page_file.file_name], :foreign)
  } else if @survey.accepted.is_empty() and misfit is :foreign | :unstamped {
    stamp.refusal([log.name(), page_file.file_name], :foreign)
  } else if misfit is :rival {
    stamp.refusal([log.name(), page_file.file_name], misfit)
  } else {
    stamp.refusal([log.name()], misfit)
  }
}

// Lists each log that was accepted, and stamps a store that has no stamp. Do this before other
// changes, which might take away the grounds for accepting a log.
pub fn Store.adopt_logs(edit self) {
  claim has_same_pages(old @pages, @pages)

  roll = @survey.agreed(@pages.roll)
  if roll != @pages.roll or not roll.stamp.is_set() { @pages.restamp(roll) }
}

// Call this once the logs have been read whole, and before any page is saved from them. If a power
// cut then took an entry, the page file would have a change that never reached the archive.
pub fn Store.make_logs_durable(self) {
  if @pages.roll.archive is none { return }
  for log in @logs { log.make_durable() }
}

// The roll that a salvage leaves. Its salvaged pages don't follow from the archive, so it has none.
fn Store.salvaged_roll(self) -> Roll {
  var roll = @survey.agreed(@pages.roll)
  roll.stamp.salvages += 1
  roll.archive = none
  roll
}

// The next cut then gives every log a new token, so no file from before this is accepted again.
pub fn Store.count_salvage_and_end_archive(edit self) {
  claim has_same_pages(old @pages, @pages)

  @pages.restamp(@salvaged_roll())
}

// Does the same, and has the store refuse every earlier copy of a log at once. Each log is written
// anew with what could be read of it, under a token of a new line. The top of salvage.stet says why
// it gets the stamp that it does.
pub fn Store.disown_log_copies(edit self, entries: [Entry]) {
  claim has_same_pages(old @pages, @pages)
  claim if succeeds { @pages.roll.archive is none }

  var roll = @salvaged_roll()

  // The header is about to get the next stamp, so the one after that is still ahead of it.
  stamp = if @is_page_file_older() { roll.stamp.next().next() } else { @pages.roll.stamp }
  shares = entries.group_by(entry => entry.node)
  for at, edit log in @logs {
    roll.logs[at] = Listing { token: Token.fresh() }
    log.replace(shares.get(log.node) else [], Seal { stamp, token: roll.logs[at].token })
  }

  @pages.restamp(roll)
  @survey = survey_of(@logs, @pages)
}

pub fn Store.set_latest_backup(edit self, backup: u64) {
  claim has_same_pages(old @pages, @pages)

  @pages.restamp(Roll { ..@pages.roll, archive: Mark { backup } })
}

// Gives one log the page file's stamp, as cutting them would. Any will do, and it's written anew.
pub fn Store.reseal_shortest_log(edit self) {
  claim identical(@pages, old @pages)

  counts = @logs.map(log => log.count())
  shortest = counts.find_min_by(count => count) else panic("a store has a node")
  @logs[shortest].reseal(@pages.roll)
}

// Returns once the entries are on the disk, in the node's log.
pub fn Store.append(edit self, node: NodeNumber, entries: [Entry]) {
  claim has_same_pages(old @pages, @pages)
  claim if succeeds {
    any NodeLog.append(log, added) returned _ { log.node == node and added == entries }
  }

  // Nothing is added to a log until the page file lists it as open.
  claim before NodeLog.append(log, _) {
    any NodeLog.prepare(prepared, _) returned _ { prepared == log }
  }

  @logs[node - 1].prepare(edit @pages)
  @logs[node - 1].append(entries)
}

// Fails if a log was overwritten during the run.
pub fn Store.check_logs(self) {
  for log in @logs { log.check_not_overwritten() }
}

// An earlier copy of a log may have the listed token, and would pass in the next run. So each log
// that was overwritten is listed by its exact token, until the right file is back and is adopted.
pub fn Store.insist_on_right_logs(edit self) {
  claim has_same_pages(old @pages, @pages)

  var roll = copy @pages.roll
  for at, log in @logs {
    log.check_not_overwritten() catch BrokenLog(_) {
      if log.left is some(left) and left.has_entries() { roll.logs[at].token = left.exact_token() }
    }
  }

  if roll != @pages.roll { @pages.restamp(roll) }
}

pub fn Store.read_logs(self) -> Logs { @survey.read_logs(@logs, @pages.shape.pages) }

// Cuts each log down to its own share of these entries, and archives those of other pages.
pub fn Store.cut_logs(edit self, keep: [Entry]) {
  claim before NodeLog.replace(log, entries, _) {
    every entry in keep { entry.node != log.node or entries.has(entry) }
  }

  claim before NodeLog.replace(_, _, _) { PageFile.is_in_place returned true }

  // No log is cut until the page file has a new stamp, and each is sealed with a later one than it
  // had.
  claim before NodeLog.replace(_, _, seal) {
    PageFile.restamp returned _ and seal.stamp.serial > old @pages.roll.stamp.serial
  }

  // Nor until the logs have been archived, and the page file has the archive's new mark.
  claim before NodeLog.replace(_, _, _) {
    old @pages.roll.archive is none
      or any Store.archive_logs(_, _, _, kept) returned mark {
        kept == keep and any PageFile.restamp(_, roll) returned _ { roll.archive == mark }
      }
  }

  // Nor if another file has been put over a log, or over the page file.
  claim before NodeLog.replace(_, _, _) {
    PageFile.check_not_overwritten returned _ and Store.check_logs returned _
  }

  claim has_same_pages(old @pages, @pages)

  @pages.check_before(:lasting_change)
  @check_logs()
  heads = @logs.map(log => log.head())
  var roll = @closed_roll(keep), due = List<Size>()
  if roll.archive is some(mark) { roll.archive = @archive_logs(mark, heads, keep) }
  for at, head in heads {
    is_settled = head.is_blank and roll.is_current(at, head.seal())
    if not is_settled or keep.any(entry => entry.node == @logs[at].node) { due.push(at) }
  }

  // Pages may have been saved from entries that a power cut then took. So even if every log is
  // blank, one has to have the latest stamp, to show up an older page file.
  if due.is_empty() {
    if roll == @pages.roll and heads.any(head => head.seal()?.stamp == roll.stamp) { return }
    due.push(0)
  }

  @pages.restamp(roll)
  roll.stamp = @pages.roll.stamp
  for at in due {
    edit log = @logs[at]
    share = keep.filter(entry => entry.node == log.node)
    if not roll.is_current(at, heads[at].seal()) {
      roll.logs[at].token = roll.logs[at].token.next(keeps_entries: not share.is_empty())
    }

    log.replace(share, Seal { stamp: roll.stamp, token: roll.logs[at].token })
  }

  if roll != @pages.roll { @pages.restamp(roll) }
}

// An entry that's kept is archived when it's cut at last.
fn Store.archive_logs(self, mark: Mark, heads: [Head], keep: [Entry]) -> Mark {
  // Each log that isn't blank was read whole.
  claim if succeeds {
    every at, log in @logs {
      heads[at].is_blank or any NodeLog.scan(scanned, _, _) returned true { scanned == log }
    }
  }

  claim if succeeds {
    any Addition.finish(_) returned finished { finished == result }
  }

  kept_pages = Set.of(keep.map(entry => entry.page))
  var addition = Addition.new(@home, mark)
  for at, log in @logs {
    if heads[at].is_blank { continue }
    is_whole = log.scan(@pages.shape.pages, entry => {
      if not kept_pages.has(entry.page) { addition.add(entry) }
    })

    if not is_whole { fail BrokenLog { node: log.node } }
  }

  addition.finish()
}

// The roll as it has to be once the logs have just these entries.
fn Store.closed_roll(self, keep: [Entry]) -> Roll {
  saved = survey.saved_versions(keep, number => @pages.read(number)?.version)
  shares = keep.group_by(entry => entry.node)
  logs = @logs.map(log => {
    needed = survey.digest_of_needed(shares.get(log.node) else [], saved)
    Listing { token: @pages.roll.logs[log.node - 1].token, needed }
  })

  Roll { ..@pages.roll, logs }
}
