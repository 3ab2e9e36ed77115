// One simulated node: its copies of pages, and the changes that it hasn't logged yet.
//
// The copies are private to this module, and `hand_over` is the only function that gives one out.
// Keep it so, since that's where the rule "log first" is enforced.
import ./job { Job }
import ./node_log { Entry, NodeLog }
import ./page { Change, Page, PageNumber, Slot, Version }
import ./page_file { has_same_pages }
import ./shape { NodeNumber }
import ./store { Store }

pub type Node {
  pub readonly number: NodeNumber,
  pub readonly is_up: Bool = true,
  copies: Map<PageNumber, Page> = Map(),
  pub readonly unlogged: List<Entry> = [],
  unlogged_pages: Set<PageNumber> = Set(),
  fresh_pages: Set<PageNumber> = Set(),  // the copies that are new or changed since its last save
}
  claim every page in @fresh_pages { @copies.has(page) }
  claim every entry in @unlogged { @unlogged_pages.has(entry.page) }
  claim every number, held in @copies { held.number == number }
  // Nothing can be taken from a dead node.
  claim @is_up or (@copies.is_empty() and @unlogged.is_empty())
  // A change only stops waiting when it's logged, or when its node dies.
  claim every method except [sync, hand_over, die] { (old @unlogged).is_prefix_of(@unlogged) }

pub fn Node.new(number: NodeNumber) -> Node { Node { number } }

pub fn Node.page_numbers(self) -> List<PageNumber> {
  claim every page: PageNumber { result.has(page) == (@version_of(page) is not none) }

  @copies.keys()
}

// Returns the pages that the node has got or changed since the last call.
pub fn Node.take_fresh_pages(edit self) -> List<PageNumber> {
  replace(edit @fresh_pages, Set()).keys()
}

// Returns none if the node has no copy of the page.
pub fn Node.version_of(self, page: PageNumber) -> Version? { @copies.get(page)?.version }

pub fn Node.has_unlogged_changes(self, page: PageNumber) -> Bool { @unlogged_pages.has(page) }

pub fn Node.job_at(self, page: PageNumber, slot: Slot) -> Job? { @copies[page].jobs[slot] }

// Changes the node's copy, and returns its new version. Nothing is written yet.
pub fn Node.change(edit self, page: PageNumber, change: Change) -> Version {
  // Every change to a copy waits to be logged, under the page's next version.
  claim old @version_of(page) == result - 1 and @version_of(page) == result
  claim @unlogged == old @unlogged + [Entry { node: @number, page, version: result, change }]

  @copies[page].apply(change)
  version = @copies[page].version
  @unlogged_pages.add(page)
  @fresh_pages.add(page)
  @unlogged.push(Entry { node: @number, page, version, change })
  version
}

// Logs all the waiting changes with one sync, and returns how many there were.
pub fn Node.sync(edit self, edit store: Store) -> Int {
  claim identical(@copies, old @copies) and has_same_pages(old store.pages, store.pages)
  claim if succeeds { @unlogged.is_empty() } else { @unlogged == old @unlogged }
  claim if succeeds and not (old @unlogged).is_empty() {
    any NodeLog.append(log, entries) returned _ { log.node == @number and entries == old @unlogged }
  }

  count = @unlogged.size
  if count > 0 { store.append(@number, @unlogged) }
  @unlogged.clear()
  @unlogged_pages.clear()
  count
}

// Gives out a page, for another node or for the page file. The node keeps its copy, which recovery
// may start from.
pub fn Node.hand_over(edit self, page: PageNumber, edit store: Store) -> Page {
  // A page never leaves before its changes are durably logged.
  claim if succeeds and (old @unlogged).any(entry => entry.page == page) {
    any NodeLog.append(log, entries) returned _ { log.node == @number and entries == old @unlogged }
  }

  claim @unlogged == old @unlogged
    or any NodeLog.append(log, entries) returned _ {
      log.node == @number and entries == old @unlogged
    }

  claim if succeeds {
    result.number == page and result.version == old @version_of(page)
  }

  claim identical(@copies, old @copies) and has_same_pages(old store.pages, store.pages)

  if @unlogged_pages.has(page) { _ = @sync(edit store) }
  @copies[page]
}

pub fn Node.receive(edit self, take page: Page) {
  require @is_up and not @unlogged_pages.has(page.number)

  number = page.number
  @copies[number] = page
  @fresh_pages.add(number)
}

pub fn Node.drop_copy(edit self, page: PageNumber) {
  require not @unlogged_pages.has(page)

  _ = @copies.swap_remove(page)
  _ = @fresh_pages.swap_remove(page)
}

pub fn Node.drop_copies(edit self) {
  require @unlogged.is_empty()

  @copies.clear()
  @fresh_pages.clear()
}

// Loses all that's in memory, and returns how many unlogged changes that included.
pub fn Node.die(edit self) -> Int {
  lost = @unlogged.size
  self = Node { number: @number, is_up: false }
  lost
}

pub fn Node.restart(edit self) { @is_up = true }
