// Takes long random walks on a cluster, beside a model that's written from the spec. The model has
// no logs or images: it just remembers every change, and who has seen how many of them.
import io
import random
import system { FakeDisk }
import ./cluster { Cluster, Refused }
import ./job { Action, Job }
import ./page_file { Shape }
import ./store

with Fs, Disk, FileInfo, FileControl = FakeDisk.new()

const node_count = 3
const page_count = 3
const slots = [0, 1, 99]

data ModelPage {
  changes: List<(Int, Job?)> = [],  // each change's slot and job, so its size is the version
  logged: Int = 0,
  writer: Int = 0,  // the node that made the latest change
  saved: Int = 0,
  held: Map<Int, Int> = Map(),  // the version that each node has
  is_lost: Bool = false,
}

fn ModelPage.job(self, slot: Int) -> Job? {
  change = @changes.last_where(each => each.0 == slot) else return none
  change.1
}

fn ModelPage.best_image(self) -> Int { max(@held.values().max() else 0, @saved) }

data Walk {
  rng: random.Rng,
  pages: List<ModelPage> = List.filled(page_count, ModelPage {}),
  down: Set<Int> = Set(),
}

fn Walk.log_changes_of(edit self, node: Int) {
  for edit page in @pages {
    if page.writer == node { page.logged = page.changes.size }
  }
}

fn Walk.before_leaving(edit self, number: Int) {
  page = copy @pages[number]
  if page.logged < page.changes.size { @log_changes_of(page.writer) }
}

// Picks an action that the job allows, and says what it leads to.
fn Walk.choose_action(edit self, slot: Job?) -> (Action, Job?) {
  job = slot else return (:submit("ada"), Job { owner: "ada", state: :queued, cpu_seconds: 0 })
  seconds = @rng.below(1000)
  match job.state {
    :queued => (:start, Job { ..job, state: :running })
    :running if seconds < 100 => (:finish, Job { ..job, state: :done })
    :running => (:charge(seconds), Job { ..job, cpu_seconds: job.cpu_seconds + seconds })
    :done => (:purge, none)
  }
}

fn Walk.touch(edit self, edit cluster: Cluster, node: Int) {
  (number, slot) = (@rng.below(page_count), slots[@rng.below(slots.size)])
  id = number * 100 + slot
  if @pages[number].is_lost {
    expect cluster.show(node, id) fails Refused.awaiting_recovery(number)
    return
  }

  shown = cluster.show(node, id)
  if @pages[number].writer != node { @before_leaving(number) }
  expect shown.job == @pages[number].job(slot) and shown.version == @pages[number].changes.size

  if @rng.below(4) > 0 {
    (action, job) = @choose_action(shown.job)
    expect cluster.act(node, id, action).job == job
    @pages[number].changes.push((slot, job))
    @pages[number].writer = node
  }

  @pages[number].held[node] = @pages[number].changes.size
}

fn Walk.save(edit self, edit cluster: Cluster, node: Int) {
  _ = cluster.save(node)
  for number in 0..page_count {
    version = @pages[number].held.get(node) else continue
    if version > @pages[number].logged { @before_leaving(number) }
    @pages[number].saved = max(@pages[number].saved, version)
  }
}

fn Walk.checkpoint(edit self, edit cluster: Cluster) {
  _ = cluster.checkpoint()
  for edit page in @pages {
    (page.logged, page.saved) = (page.changes.size, page.best_image())
    page.held.clear()
  }
}

fn Walk.crash(edit self, edit cluster: Cluster, nodes: [Int]) {
  (_, assessment) = cluster.crash(nodes.map(node => node))
  @down.extend(nodes)
  for edit page in @pages {
    if nodes.has(page.writer) { page.changes.truncate(page.logged) }
    page.held.retain((holder, _) => not nodes.has(holder))
    page.is_lost = page.best_image() < page.changes.size
  }

  expect assessment.lost == @lost_pages()
}

fn Walk.lost_pages(self) -> List<Int> {
  List.filled_by(page_count, number => number).filter(number => @pages[number].is_lost)
}

fn Walk.recover(edit self, edit cluster: Cluster, node: Int) {
  limit = 1 + @rng.below(2)
  recovered = cluster.recover(node, limit)
  expect recovered.map(each => Int(each.page)) == @lost_pages().first_items(limit)
  for each in recovered {
    edit page = @pages[each.page]
    :rebuilt(rebuilt) = each.outcome else panic("no log has a gap")
    expect rebuilt.from == page.best_image() and rebuilt.to == page.changes.size
    page.held[node] = page.changes.size
    page.is_lost = false
  }
}

fn Walk.step(edit self, edit cluster: Cluster) {
  node = 1 + @rng.below(node_count)
  if @down.has(node) {
    cluster.restart(node)
    _ = @down.swap_remove(node)
    return
  }

  neighbor = node % node_count + 1
  match @rng.below(30) {
    0 => @checkpoint(edit cluster)
    1 | 2 => @save(edit cluster, node)
    3 | 4 => @crash(edit cluster, [node])
    5 if not @down.has(neighbor) => @crash(edit cluster, [node, neighbor])
    6..=8 => @recover(edit cluster, node)
    9..=12 => {
      _ = cluster.sync(node)
      @log_changes_of(node)
    }
    else => @touch(edit cluster, node)
  }
}

// Starts a run. Each page has to have all its logged changes, and may have some of the next ones.
fn Walk.open(edit self) -> Cluster {
  (cluster, _) = Cluster.open("db")
  for number in 0..page_count {
    found = cluster.read_saved(number)
    edit page = @pages[number]
    expect page.logged <= found.version <= page.changes.size
    page = ModelPage {
      changes: page.changes[..found.version],
      logged: found.version,
      saved: found.version,
    }

    for slot, job in found.jobs { expect job == page.job(slot) }
  }

  @down.clear()
  cluster
}

fn Walk.run(edit self, steps: Int) {
  var cluster = @open()
  for _ in 0..steps { @step(edit cluster) }
}

fn new_walk(seed: Int) -> Walk {
  store.create("db", Shape { nodes: node_count, pages: page_count })
  Walk { rng: random.new(seed) }
}

test "a cluster agrees with the model, whichever nodes die" {
  var walk = new_walk(each(0..40))
  for _ in 0..2 { walk.run(250) }
  walk.run(0)
}

// A failing sync leaves bytes that the next run can read, but that a later power cut takes away.
type Fault = power_cut | failing_sync | failing_change

// Each run is ended by a fault, often during the recovery from the one before.
test "no logged change is lost, however often the power or the disk fails" {
  var walk = new_walk(each(0..150))
  Disk.garbles_torn_writes = walk.rng.below(2) == 0
  for _ in 0..8 {
    delay = walk.rng.below(if walk.rng.below(2) == 0 { 15 } else { 80 })
    fault = Fault.all[walk.rng.below(Fault.all.size)]
    match fault {
      :power_cut => Disk.power_loss_after = delay
      :failing_sync => Disk.syncs_before_failure = delay / 3
      :failing_change => Disk.failing_changes = [delay]
    }

    walk.run(60) catch io.Error(_) {}
    (Disk.power_loss_after, Disk.syncs_before_failure, Disk.failing_changes) = (-1, none, [])
    if fault is :power_cut { Disk.restart(walk.rng.below(100)) }
  }

  Disk.restart(walk.rng.below(100))
  walk.run(0)
}
