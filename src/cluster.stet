// The nodes, working together on one store.
//
// There's no directory of owners. The steps of a simulation happen one at a time, so a page's
// newest copy is simply the one with the highest version, and the page file is only read when no
// node has a copy.
part recovery

import io
import ./archive
import ./backup
import ./job { Action, Job }
import ./node { Node }
import ./node_log { BrokenLog, Entry, NodeLog }
import ./page { Change, Page, PageNumber, Slot, Version, slots_per_page }
import ./page_file { PageFile, forgets_nothing, has_same_pages, pages_per_batch }
import ./shape { NodeNumber, PageCount }
import ./stamp
import ./store { Store }
import ./weave

pub type JobId = Int where it >= 0

// Where a node got a page from.
pub type Source = own_copy | node(NodeNumber) | page_file

// A job as a node now sees it, and the page that it's on.
pub data Reply { id: JobId, job: Job?, page: PageNumber, version: Version, source: Source }

// A refused step changes no job, and the cluster carries on. After any other failure it can't be
// known what's on the disk, so the cluster has to be dropped and opened again. If that failure is a
// BrokenLog, call `rescue` first.
pub type Refused =
  | no_such_node(NodeNumber)
  | node_down(NodeNumber)
  | node_up(NodeNumber)
  | all_down
  | no_such_job(JobId)
  | job(JobId, job.Refusal)
  | awaiting_recovery(PageNumber)
  | out_of_service(PageNumber, Obstacle)

pub type Cluster {
  store: Store,
  nodes: List<Node>,
  outages: Map<PageNumber, Outage> = Map(),
  waiting: Deque<PageNumber> = Deque(),  // the outages that recovery has yet to try, in order
  stopped: Set<PageNumber> = Set(),  // those whose last try failed, even if they're waiting again
  // the logged pages that the last crash left to the page file
  left_in_file: List<PageNumber> = [],

  // For proofs: the entries that the logs had when nodes last died, and every change since then.
  history: ProofOnly<List<Entry>> = proof_only([]),

  // For proofs: the page file has never given out an older page than it was known to have.
  is_file_faithful: ProofOnly<Bool> = proof_only(true),
}
  // A page is only out of service if no living node has its newest copy.
  claim every page, outage in @outages { is_outdated_everywhere(@nodes, page, outage.entries) }
  // Each change is in a living node's copy or in the page file, or else is waiting for recovery.
  claim every entry in @history { is_kept(@nodes, @store.pages, @outages, entry) }
  // No page that's in service is outdated.
  claim not @is_file_faithful or every entry in @history {
    @outages.has(entry.page) or is_up_to_date(@nodes, @store.pages, entry.page, entry.version)
  }

spec fn is_kept(
  nodes: [Node],
  file: PageFile,
  outages: Map<PageNumber, Outage>,
  entry: Entry,
) -> Bool {
  if outages.get(entry.page) is some(outage) { return outage.entries.has(entry) }
  file.known_version(entry.page) >= entry.version or any node in nodes {
    node.version_of(entry.page) is some(held) and held >= entry.version
  }
}

// Whether the logs were read, and the history has all that was found in them.
spec fn has_all_logged(history: [Entry]) -> Bool {
  any Store.read_logs(_) returned logs {
    logs.broken.is_empty() and every _, entries in logs.by_page {
      every entry in entries { history.has(entry) }
    }
  }
}

// Whether this version of the page has every change in the history.
spec fn Cluster.is_newest(self, page: PageNumber, version: Version) -> Bool {
  every entry in @history { entry.page != page or entry.version <= version }
}

// Whether the logs have a later version of the page than any node does.
spec fn is_outdated_everywhere(nodes: [Node], page: PageNumber, entries: [Entry]) -> Bool {
  every node in nodes {
    if node.version_of(page) is some(version) {
      any entry in entries { entry.version > version }
    }
  }
}

// Whether the copy that a node would be given has this version of the page, or a later one.
spec fn is_up_to_date(nodes: [Node], file: PageFile, page: PageNumber, version: Version) -> Bool {
  if every node in nodes { node.version_of(page) is none } {
    file.known_version(page) >= version
  } else {
    any node in nodes { node.version_of(page) is some(held) and held >= version }
  }
}

pub fn Cluster.open(folder: Path) -> (Cluster, List<Recovered>) {
  claim if succeeds { has_all_logged(result.0.history) }

  Cluster.start(Store.open(folder))
}

// However the last run ended, all its nodes are dead now, so this is a recovery like any other.
// Its checkpoint also rids the logs of torn ends, before anything is added to them.
pub fn Cluster.start(take store: Store) -> (Cluster, List<Recovered>) {
  claim if succeeds { has_all_logged(result.0.history) }

  nodes = store.logs.map(log => Node.new(log.node))
  var cluster = Cluster { store, nodes }
  _ = cluster.assess()
  cluster.store.adopt_logs()
  cluster.store.make_logs_durable()
  recovered = cluster.settle()
  (cluster, recovered)
}

pub fn Cluster.show(edit self, node: NodeNumber, id: JobId) -> Reply {
  // A page is only refused if it's lost, or is damaged in the page file.
  claim if fails Refused(:awaiting_recovery(page)) {
    page == id / slots_per_page and @outages.has(page)
  }

  claim if fails Refused(:out_of_service(page, _)) {
    page == id / slots_per_page and (@outages.has(page) or PageFile.read(_, page) returned none)
  }

  // Nobody is given an outdated page.
  claim if succeeds and @is_file_faithful { @is_newest(result.page, result.version) }
  claim if succeeds {
    result.page == id / slots_per_page
      and @nodes[node - 1].version_of(result.page) == result.version
      and @nodes[node - 1].job_at(result.page, id % slots_per_page) == result.job
  }

  at = @index_of_living(node)
  (page, slot) = @place_of(id)
  source = @fetch(at, page)
  version = @nodes[at].version_of(page) else panic("a fetched page has a copy")
  Reply { id, job: @nodes[at].job_at(page, slot), page, version, source }
}

// The change is only in the node's memory until it syncs, or the page leaves it.
pub fn Cluster.act(edit self, node: NodeNumber, id: JobId, action: Action) -> Reply {
  // The change gets a version that no other change to its page has.
  claim if succeeds and @is_file_faithful {
    every entry in old @history { entry.page != result.page or entry.version < result.version }
  }

  claim every Node.change(_, page, change) returned version {
    @history == old @history + [Entry { node, page, version, change }]
  }

  before = @show(node, id)
  changed = job.after(before.job, action) catch refusal { fail Refused.job(id, refusal) }
  (page, slot) = @place_of(id)
  change = Change { slot, job: changed }
  version = @nodes[@index_of_living(node)].change(page, change)
  @history = proof_only(@history + [Entry { node, page, version, change }])
  Reply { ..before, job: changed, version }
}

// Returns how many changes the node logged.
pub fn Cluster.sync(edit self, node: NodeNumber) -> Int {
  @nodes[@index_of_living(node)].sync(edit @store)
}

// Saves the copies that the node has got or changed since its last save, and returns how many were
// newer than what the page file had.
pub fn Cluster.save(edit self, node: NodeNumber) -> Int {
  edit saver = @nodes[@index_of_living(node)]
  pages = saver.take_fresh_pages()
  save_copies(edit saver, pages, edit @store)
}

fn save_copies(edit node: Node, pages: [PageNumber], edit store: Store) -> Int {
  claim every page: PageNumber { node.version_of(page) == (old node).version_of(page) }
  claim forgets_nothing(old store.pages, store.pages)

  var saved = 0
  for batch in pages.sorted().chunks(pages_per_batch) {
    copies = batch.map(page => node.hand_over(page, edit store))
    saved += store.pages.save(copies)
  }

  saved
}

// Saves every changed page, and then empties the nodes' memory and their logs, apart from the
// entries of pages that are out of service. Returns how many pages it saved.
pub fn Cluster.checkpoint(edit self) -> Int {
  // No log is cut until the page file has every node's version of every page, or a later one.
  claim before Store.cut_logs(cut, _) { is_all_saved(old @nodes, cut.pages) }

  // Each entry that's cut is in a saved page.
  claim before Store.cut_logs(cut, kept) {
    every entry in old @history {
      kept.has(entry) or cut.pages.known_version(entry.page) >= entry.version
    }
  }

  // The entries of lost pages are kept.
  claim before Store.cut_logs(_, kept) {
    every _, outage in old @outages {
      every entry in outage.entries { kept.has(entry) }
    }
  }

  // No copy outlasts the entries that would show it to be outdated.
  claim if succeeds { have_no_copies(@nodes) }

  if @first_living() is none { fail Refused.all_down }

  @store.pages.check_before(:dropping_entries(@left_in_file))
  @left_in_file.clear()
  saved = @save_newest_copies()
  drop_all_copies(edit @nodes)
  @store.cut_logs(@outages.values().flat_map(outage => outage.entries))
  saved
}

spec fn have_no_copies(nodes: [Node]) -> Bool {
  every node in nodes {
    every page: PageNumber { node.version_of(page) is none }
  }
}

fn drop_all_copies(edit nodes: List<Node>) {
  claim have_no_copies(nodes)

  for edit node in nodes { node.drop_copies() }
}

pub fn Cluster.first_living(self) -> NodeNumber? { @nodes.first_where(node => node.is_up)?.number }

spec fn is_saved(nodes: [Node], file: PageFile, page: PageNumber) -> Bool {
  every node in nodes { (node.version_of(page) else 0) <= file.known_version(page) }
}

spec fn is_all_saved(nodes: [Node], file: PageFile) -> Bool {
  every page: PageNumber { is_saved(nodes, file, page) }
}

spec fn have_same_copies(was: [Node], now: [Node]) -> Bool {
  now.size == was.size and every at in 0..now.size {
    every page: PageNumber { now[at].version_of(page) == was[at].version_of(page) }
  }
}

fn Cluster.save_newest_copies(edit self) -> Int {
  claim if succeeds { is_all_saved(old @nodes, @store.pages) }
  claim have_same_copies(old @nodes, @nodes) and forgets_nothing(old @store.pages, @store.pages)

  held = held_pages(@nodes)
  var saved = 0, done = 0
  while done < held.size {
    invariant have_same_copies(old @nodes, @nodes)
    invariant forgets_nothing(old @store.pages, @store.pages)
    invariant every page in held[..done] { is_saved(old @nodes, @store.pages, page) }

    batch = held[done..].first_items(pages_per_batch)
    copies = newest_copies(edit @nodes, batch, edit @store)
    saved += @store.pages.save(copies)
    done += batch.size
  }

  saved
}

// Returns the pages that any node has a copy of, in order.
fn held_pages(nodes: [Node]) -> List<PageNumber> {
  claim every page: PageNumber {
    result.has(page) or every node in nodes { node.version_of(page) is none }
  }

  var held = Set<PageNumber>()
  for at, node in nodes {
    invariant every page: PageNumber {
      held.has(page) or every done in nodes[..at] { done.version_of(page) is none }
    }

    held.extend(node.page_numbers())
  }

  held.keys().sorted()
}

fn newest_copies(edit nodes: List<Node>, pages: [PageNumber], edit store: Store) -> List<Page> {
  claim have_same_copies(old nodes, nodes) and has_same_pages(old store.pages, store.pages)
  claim if succeeds {
    result.size == pages.size and every at, newest in result {
      newest.number == pages[at]
        and every node in old nodes { (node.version_of(newest.number) else 0) <= newest.version }
    }
  }

  var copies = List<Page>()
  for done, page in pages {
    invariant have_same_copies(old nodes, nodes) and has_same_pages(old store.pages, store.pages)
    invariant copies.size == done and every at, newest in copies {
      newest.number == pages[at]
        and every node in old nodes { (node.version_of(newest.number) else 0) <= newest.version }
    }

    holder = newest_holder(nodes, page) else panic("a held page has a holder")
    copies.push(nodes[holder].hand_over(page, edit store))
  }

  copies
}

fn Cluster.index_of(self, node: NodeNumber) -> Size {
  if node > @nodes.size { fail Refused.no_such_node(node) }
  node - 1
}

fn Cluster.index_of_living(self, node: NodeNumber) -> Size {
  at = @index_of(node)
  if not @nodes[at].is_up { fail Refused.node_down(node) }
  at
}

fn Cluster.place_of(self, id: JobId) -> (PageNumber, Slot) {
  page = id / slots_per_page
  if page >= @page_count() { fail Refused.no_such_job(id) }
  (page, id % slots_per_page)
}

fn Cluster.check_in_service(self, page: PageNumber) {
  claim fails == @outages.has(page)

  outage = @outages.get(page) else return
  obstacle = outage.obstacle else fail Refused.awaiting_recovery(page)
  fail Refused.out_of_service(page, obstacle)
}

pub fn Cluster.page_count(self) -> PageCount { @store.pages.shape.pages }

pub fn Cluster.new_backup_header(self) -> backup.Header {
  pages = @store.pages
  backup.Header { id: stamp.random_number(), shape: pages.shape, stamp: pages.roll.stamp }
}

// Makes this backup the latest. It has to be on the disk, with every change so far.
pub fn Cluster.restart_archive(edit self, backup_id: u64) {
  claim before archive.clear(_) { Store.set_latest_backup returned _ }

  @store.set_latest_backup(backup_id)

  // This gives a log the new stamp, which shows up a page file that names the backup before.
  _ = @checkpoint()
  archive.clear(@store.home)
}

// Does the same without a checkpoint. The logs still have entries from before the backup, which a
// restore passes over.
pub fn Cluster.restart_archive_in_run(edit self, backup_id: u64) {
  // The old archive stays until the page file names the backup, and a log has its new stamp.
  claim before archive.clear(_) {
    any NodeLog.reseal(_, roll) returned _ { roll.archive?.backup == backup_id }
  }

  claim before NodeLog.reseal(_, roll) {
    Store.set_latest_backup returned _ and roll.stamp.serial > old @store.pages.roll.stamp.serial
  }

  @store.set_latest_backup(backup_id)
  @store.reseal_shortest_log()

  // A folder in the archive's place mustn't stop a run.
  archive.clear(@store.home) catch io.Error { reason: :not_empty, .. } {}
}

// Logs every node's changes, before a backup has them. If their last batch were later dropped as a
// torn end, other changes would get its versions, and a restore would pass those over.
pub fn Cluster.log_everything(edit self) {
  claim if succeeds {
    every node in @nodes { node.unlogged.is_empty() }
  }

  for edit node in @nodes { _ = node.sync(edit @store) }
  for log in @store.logs { log.sync_count() }
}

// Fails as `show` would for the lowest page that it would refuse. This changes nothing.
pub fn Cluster.check_every_page(self) {
  @store.pages.check_before(:lasting_change)
  for page in 0..@page_count() {
    @check_in_service(page)
    if newest_holder(@nodes, page) is none { _ = @read_saved(page) }
  }
}

// Returns the page as `show` would see it, but gives no node a copy.
pub fn Cluster.newest_page(edit self, page: PageNumber) -> Page {
  claim have_same_copies(old @nodes, @nodes)

  // It's logged before it leaves, and it's no lost or outdated page.
  claim if succeeds { is_from_node_or_file(result) }
  claim if succeeds {
    result.number == page
      and not @outages.has(page)
      and every node in old @nodes { (node.version_of(page) else 0) <= result.version }
  }

  claim if succeeds and @is_file_faithful and result.version >= @store.pages.known_version(page) {
    @is_newest(page, result.version)
  }

  @check_in_service(page)
  holder = newest_holder(@nodes, page) else return @read_saved(page)
  @nodes[holder].hand_over(page, edit @store)
}

// Reads a page that no node has a copy of, as none has after a checkpoint.
pub fn Cluster.read_saved(self, page: PageNumber) -> Page {
  require newest_holder(@nodes, page) is none
  claim if succeeds {
    last PageFile.read(_, page) returned saved and saved == result
  }

  claim if succeeds and @is_file_faithful and result.version >= @store.pages.known_version(page) {
    result.number == page and @is_newest(page, result.version)
  }

  @check_in_service(page)
  @store.pages.read(page) else fail Refused.out_of_service(page, :no_image)
}

// Gets the page's newest copy into the memory of the node at this index.
fn Cluster.fetch(edit self, at: Size, page: PageNumber) -> Source {
  claim before Node.receive(_, received) { is_from_node_or_file(received) }

  // No node works on a lost page, or on a copy that's older than another node's.
  claim if succeeds {
    not @outages.has(page)
      and @nodes[at].version_of(page) is some(version)
      and every node in @nodes { (node.version_of(page) else 0) <= version }
  }

  @check_in_service(page)
  holder = newest_holder(@nodes, page) else {
    @store.pages.check_before(:using_pages)
    saved = @read_saved(page)
    @is_file_faithful =
      proof_only(@is_file_faithful and saved.version >= @store.pages.known_version(page))
    @nodes[at].receive(saved)
    return :page_file
  }

  if @nodes[at].version_of(page) == @nodes[holder].version_of(page) { return :own_copy }
  passed = @nodes[holder].hand_over(page, edit @store)
  @nodes[at].receive(passed)
  :node(@nodes[holder].number)
}

// Returns the index of the first node that has the page's highest version.
fn newest_holder(nodes: [Node], page: PageNumber) -> Size? {
  claim (result is none) == nodes.all(node => node.version_of(page) is none)
  claim if result is some(holder) {
    holder < nodes.size
      and nodes[holder].version_of(page) is some(newest)
      and every node in nodes { (node.version_of(page) else 0) <= newest }
  }

  holder = try nodes.find_max_by(node => node.version_of(page) else -1)
  if nodes[holder].version_of(page) is none { none } else { holder }
}
