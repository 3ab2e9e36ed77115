// Judges a store's logs against a roll, and reads them. It only asks for the saved pages' versions,
// so it also works for a restore that has no page file to go by.
import crc
import ./node_log { BrokenLog, Entry, Extent, NodeLog }
import ./page { PageNumber, Version }
import ./shape { NodeNumber, PageCount }
import ./stamp { Listing, Misfit, Roll, Seal, Token }

// What a roll says of a log. The last two leave it to the log's entries, which are only read then.
type Verdict =
  | own
  | ahead  // It was sealed under a later roll, so it's the page file that doesn't belong.
  | refused(Misfit)
  | own_unless_stray
  | refused_unless_good_copy(Misfit)

// `listing` is the roll's for this log, and `has_grown` says whether anything was added to the log
// after it was sealed.
fn judge(roll: Roll, listing: Listing, extent: Extent, has_grown: Bool) -> Verdict {
  spec theirs = extent.seal.stamp
  spec ours = roll.stamp

  // Another store's log is never used, even by salvage.
  claim if theirs.store != 0 and ours.store != 0 and theirs.store != ours.store {
    result is :refused(_)
  }

  // A page file never passes with a log that was sealed after it.
  claim if result is :own | :own_unless_stray | :refused_unless_good_copy(_) {
    theirs.salvages < ours.salvages
      or (theirs.salvages == ours.salvages and theirs.serial <= ours.serial)
  }

  // A log that isn't listed by either kind of token only passes if it was sealed just now, and has
  // nothing new, or else as a good copy of one whose entries are still needed.
  claim if result is :own | :own_unless_stray
      and listing.token != extent.exact_token()
      and every each in roll.logs { each.token != extent.seal.token } {
    theirs == ours and not has_grown
  }

  claim if result is :refused_unless_good_copy(_) { listing.needed is not none }

  // One that was sealed just now does pass, so a run that's cut off between the two files leaves a
  // store that opens.
  claim if ours.store != 0 and theirs == ours and not has_grown { result is :own }

  Seal { stamp, token } = extent.seal
  if not stamp.may_share_store(roll.stamp) { return :refused(:foreign) }
  if stamp.order() > roll.stamp.order() { return :ahead }

  // A header that a power cut took back lists the same tokens as the one that took its place.
  if stamp.is_rival_of(roll.stamp) { return :refused(:rival) }

  // A log that's under another node's name is broken, but salvage can still use its entries.
  if roll.logs.any(each => each.token == token) {
    is_all_saved = not listing.is_open and listing.needed is none
    return if has_grown and is_all_saved { :own_unless_stray } else { :own }
  }

  if not stamp.is_set() { return judge_copy(listing, token, :unstamped) }
  if stamp.salvages < roll.stamp.salvages { return :refused(:before_salvage) }
  if stamp == roll.stamp {
    return if has_grown { :ahead } else { :own }
  }

  if extent.exact_token() == listing.token { :own } else { judge_copy(listing, token, :older) }
}

// An older copy can only stand in for a log of the same line, whose entries are still needed.
fn judge_copy(listing: Listing, token: Token, misfit: Misfit) -> Verdict {
  may_be_good = listing.needed is not none and listing.token.line == token.line
  if may_be_good { :refused_unless_good_copy(misfit) } else { :refused(misfit) }
}

// A log that has no seal to read is neither accepted nor refused.
pub type Survey {
  pub readonly accepted: Map<NodeNumber, Seal>,
  pub readonly refused: Map<NodeNumber, Misfit>,
  pub readonly is_roll_older: Bool,
}

// `saved_version` gives a page's version in the page file, or none if it's damaged there. If that's
// only the least that it can have been, set `may_be_saved_further`, and no entry counts as stray.
pub fn Survey.of<E>(
  logs: [NodeLog],
  roll: Roll,
  pages: PageCount,
  may_be_saved_further: Bool = false,
  saved_version: fn(PageNumber) -> Version? fails E,
) -> Survey {
  var accepted = Map<NodeNumber, Seal>(), refused = Map<NodeNumber, Misfit>()
  var ahead = Map<NodeNumber, Seal>()
  for log in logs {
    (head, listing) = (log.head(), roll.logs[log.node - 1])
    extent = head.extent else continue
    match judge(roll, listing, extent, head.has_grown) {
      :own => accepted[log.node] = extent.seal
      :ahead => ahead[log.node] = extent.seal
      :refused(misfit) => refused[log.node] = misfit
      :own_unless_stray => {
        is_stray = not may_be_saved_further and has_stray_entries(log, pages, saved_version)
        if is_stray { refused[log.node] = :older } else { accepted[log.node] = extent.seal }
      }
      :refused_unless_good_copy(misfit) => {
        is_good = is_good_copy(log, listing, pages, saved_version)
        if is_good { accepted[log.node] = extent.seal } else { refused[log.node] = misfit }
      }
    }
  }

  // All of a store's logs are stamped together. So if the page file and another log have no stamp,
  // a log that has one is from elsewhere.
  is_roll_older = not ahead.is_empty() and (roll.stamp.is_set() or accepted.is_empty())
  for node, seal in ahead {
    if is_roll_older { accepted[node] = seal } else { refused[node] = :foreign }
  }

  Survey { accepted, refused, is_roll_older }
}

// Whether an older copy of a log has just the entries that are still needed, as the copy that mends
// a gap does. Its entries for pages that have been damaged since they were saved don't spoil it.
fn is_good_copy<E>(
  log: NodeLog,
  listing: Listing,
  pages: PageCount,
  saved_version: fn(PageNumber) -> Version? fails E,
) -> Bool {
  entries = entries_of(log, pages)
  saved = saved_versions(entries, saved_version)
  listing.needed == digest_of_needed(entries, saved)
    or listing.needed == digest_of_needed(entries.filter(entry => saved.has(entry.page)), saved)
}

// Whether the log goes past a page, though the last checkpoint saved all that it had. Then it's a
// copy with a batch that the store lost to a power cut, and whose versions may have been reused.
fn has_stray_entries<E>(
  log: NodeLog,
  pages: PageCount,
  saved_version: fn(PageNumber) -> Version? fails E,
) -> Bool {
  entries = entries_of(log, pages)
  saved = saved_versions(entries, saved_version)
  entries.any(entry => saved.get(entry.page) is some(version) and entry.version > version)
}

fn entries_of(log: NodeLog, pages: PageCount) -> List<Entry> {
  var entries = List<Entry>()
  _ = log.scan(pages, entry => entries.push(entry))
  entries
}

// The page file's version of each of the entries' pages, unless it's damaged there.
pub fn saved_versions<E>(
  entries: [Entry],
  saved_version: fn(PageNumber) -> Version? fails E,
) -> Map<PageNumber, Version> {
  var saved = Map<PageNumber, Version>()
  for number in Set.of(entries.map(entry => entry.page)) {
    if saved_version(number) is some(version) { saved[number] = version }
  }

  saved
}

// Covers the page and version of each entry that isn't in a saved page, and is none if they all
// are. It leaves out their changes, since those may be damaged.
pub fn digest_of_needed(entries: [Entry], saved: Map<PageNumber, Version>) -> u32? {
  needed = entries.filter(entry => entry.version > (saved.get(entry.page) else 0))
  if needed.is_empty() { return none }

  var names = List<u8>()
  for entry in needed.sorted_by(each => (each.page, each.version)) { entry.put_name(edit names) }
  crc.crc32c(0, names)
}

// The roll as it has to be to agree with each log that was accepted.
pub fn Survey.agreed(self, take roll: Roll) -> Roll {
  for node, seal in @accepted {
    roll.logs[node - 1].token = seal.token
    if seal.stamp.order() > roll.stamp.order() { roll.stamp = seal.stamp }
  }

  roll
}

// The entries of all the logs. `broken` lists the nodes whose logs may have had more.
pub data Logs { by_page: Map<PageNumber, List<Entry>> = Map(), broken: List<NodeNumber> = [] }

// Fails for the first log that's broken, since any page might then be missing changes.
pub fn Logs.check_whole(self) {
  claim succeeds == @broken.is_empty()

  if @broken.first() is some(node) { fail BrokenLog { node } }
}

spec fn is_filed_by_page(by_page: Map<PageNumber, List<Entry>>) -> Bool {
  every page, entries in by_page {
    every entry in entries { entry.page == page }
  }
}

pub fn Survey.read_logs(self, logs: [NodeLog], pages: PageCount) -> Logs {
  claim if succeeds { is_filed_by_page(result.by_page) }

  // Every log is read, and one that isn't whole is reported.
  claim if succeeds {
    every log in logs {
      result.broken.has(log.node)
        or any NodeLog.scan(scanned, _, _) returned true { scanned == log }
    }
  }

  var found = Logs {}
  for log in logs {
    is_whole = not @refused.has(log.node)
      and log.scan(pages, entry => { found.by_page.get_or_insert(entry.page, []).push(entry) })

    if not is_whole { found.broken.push(log.node) }
  }

  found
}
