// Judges a store's logs against a roll, and reads them. It only asks for the saved pages' versions,
// so it also works for a restore that has no page file to go by.
import crc
import ./node_log { Entry, NodeLog }
import ./page { PageNumber, Version }
import ./shape { NodeNumber, PageCount }
import ./stamp { Listing, Misfit, Roll, Seal }

// A log that has no seal to read is neither accepted nor refused.
pub type Survey {
  pub readonly accepted: Map<NodeNumber, Seal>,
  pub readonly refused: Map<NodeNumber, Misfit>,
  pub readonly is_roll_older: Bool,
}

// `saved_version` gives a page's version in the page file, or none if it's damaged there.
pub fn Survey.of<E>(
  logs: [NodeLog],
  roll: Roll,
  pages: PageCount,
  saved_version: fn(PageNumber) -> Version? fails E,
) -> Survey {
  var accepted = Map<NodeNumber, Seal>(), refused = Map<NodeNumber, Misfit>()
  var ahead = Map<NodeNumber, Seal>()
  for log in logs {
    head = log.head()
    seal = head.seal() else continue
    listing = roll.logs[log.node - 1]
    match roll.judge(seal, head.has_grown) {
      :own if head.has_grown and has_stray_entries(log, listing, pages, saved_version) =>
        refused[log.node] = :older
      :own => accepted[log.node] = seal
      :ahead => ahead[log.node] = seal
      :refused(:older) if head.extent?.exact_token() == listing.token => accepted[log.node] = seal
      :refused(:older | :unstamped) if is_good_copy(log, seal, listing, pages, saved_version) =>
        accepted[log.node] = seal
      :refused(misfit) => refused[log.node] = misfit
    }
  }

  // All of a store's logs are stamped together. So if the page file and another log have no stamp,
  // a log that has one is from elsewhere.
  is_roll_older = not ahead.is_empty() and (roll.stamp.is_set() or accepted.is_empty())
  for node, seal in ahead {
    if is_roll_older { accepted[node] = seal } else { refused[node] = :foreign }
  }

  Survey { accepted, refused, is_roll_older }
}

// Whether an older copy of a log has just the entries that are still needed, as the copy that mends
// a gap does. Its entries for pages that have been damaged since they were saved don't spoil it.
fn is_good_copy<E>(
  log: NodeLog,
  seal: Seal,
  listing: Listing,
  pages: PageCount,
  saved_version: fn(PageNumber) -> Version? fails E,
) -> Bool {
  if listing.needed is none or listing.token.line != seal.token.line { return false }

  entries = entries_of(log, pages)
  saved = saved_versions(entries, saved_version)
  listing.needed == digest_of_needed(entries, saved)
    or listing.needed == digest_of_needed(entries.filter(entry => saved.has(entry.page)), saved)
}

// Whether the log goes past a page, though the last checkpoint saved all that it had. Then it's a
// copy with a batch that the store lost to a power cut, and whose versions may have been reused.
fn has_stray_entries<E>(
  log: NodeLog,
  listing: Listing,
  pages: PageCount,
  saved_version: fn(PageNumber) -> Version? fails E,
) -> Bool {
  if listing.is_open or listing.needed is not none { return false }

  entries = entries_of(log, pages)
  saved = saved_versions(entries, saved_version)
  entries.any(entry => saved.get(entry.page) is some(version) and entry.version > version)
}

fn entries_of(log: NodeLog, pages: PageCount) -> List<Entry> {
  var entries = List<Entry>()
  _ = log.scan(pages, entry => entries.push(entry))
  entries
}

// The page file's version of each of the entries' pages, unless it's damaged there.
pub fn saved_versions<E>(
  entries: [Entry],
  saved_version: fn(PageNumber) -> Version? fails E,
) -> Map<PageNumber, Version> {
  var saved = Map<PageNumber, Version>()
  for number in Set.of(entries.map(entry => entry.page)) {
    if saved_version(number) is some(version) { saved[number] = version }
  }

  saved
}

// Covers the page and version of each entry that isn't in a saved page, and is none if they all
// are. It leaves out their changes, since those may be damaged.
pub fn digest_of_needed(entries: [Entry], saved: Map<PageNumber, Version>) -> u32? {
  needed = entries.filter(entry => entry.version > (saved.get(entry.page) else 0))
  if needed.is_empty() { return none }

  var names = List<u8>()
  for entry in needed.sorted_by(each => (each.page, each.version)) { entry.put_name(edit names) }
  crc.crc32c(0, names)
}

// The roll as it has to be to agree with each log that was accepted.
pub fn Survey.agreed(self, take roll: Roll) -> Roll {
  for node, seal in @accepted {
    roll.logs[node - 1].token = seal.token
    if seal.stamp.order() > roll.stamp.order() { roll.stamp = seal.stamp }
  }

  roll
}

// The entries of all the logs. `broken` lists the nodes whose logs may have had more.
pub data Logs { by_page: Map<PageNumber, List<Entry>> = Map(), broken: List<NodeNumber> = [] }

spec fn is_filed_by_page(by_page: Map<PageNumber, List<Entry>>) -> Bool {
  every page, entries in by_page {
    every entry in entries { entry.page == page }
  }
}

pub fn Survey.read_logs(self, logs: [NodeLog], pages: PageCount) -> Logs {
  claim if succeeds { is_filed_by_page(result.by_page) }

  // Every log is read, and one that isn't whole is reported.
  claim if succeeds {
    every log in logs {
      result.broken.has(log.node)
        or any NodeLog.scan(scanned, _, _) returned true { scanned == log }
    }
  }

  var found = Logs {}
  for log in logs {
    is_whole = not @refused.has(log.node)
      and log.scan(pages, entry => { found.by_page.get_or_insert(entry.page, []).push(entry) })

    if not is_whole { found.broken.push(log.node) }
  }

  found
}
