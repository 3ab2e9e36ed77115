// Takes long random walks on a cluster, beside a model that's written from the spec. The model has
// no logs or images: it just remembers every change, who has seen how many of them, and what has
// been damaged.
import error
import io
import random
import system { FakeDisk }
import ./backing_up { Folders, NoBackup, Saved }
import ./backup { Backup }
import ./cluster { Assessment, Cluster, Obstacle, Recovered, Refused }
import ./job { Action, Job }
import ./node_log { BrokenLog, entry_bytes, sealed_bytes }
import ./page { Page, page_bytes }
import ./restore
import ./salvage
import ./shape { Shape }
import ./store { Store }

with Fs, Disk, FileInfo, FileControl = FakeDisk.new()

const node_count = 3
const page_count = 3
const slots = [0, 1, 99]

data ModelPage {
  changes: List<(Int, Job?)> = [],  // each change's slot and job, so its size is the version
  logged: Int = 0,
  writer: Int = 0,              // the node that made the latest change
  cut: Int = 0,                 // the logs no longer have the versions up to this one
  saved: Int? = 0,              // none if the page file's image is damaged
  held: Map<Int, Int> = Map(),  // the version that each node has
  fresh: Set<Int> = Set(),      // the nodes that got or changed their copy since they last saved
  damaged: Set<Int> = Set(),    // the versions whose entries are damaged
  gaps: Set<Int> = Set(),       // those that already were when the page was lost
  is_lost: Bool = false,
  stopped_by: Obstacle? = none,
  was_stopped: Bool = false,  // by its latest recovery, even if a crash has queued it again
}

fn ModelPage.job(self, slot: Int) -> Job? {
  change = @changes.last_where(each => each.0 == slot) else return none
  change.1
}

fn ModelPage.give_newest_to(edit self, node: Int) {
  if @held.get(node) != @changes.size { @fresh.add(node) }
  @held[node] = @changes.size
}

fn ModelPage.best_image(self) -> Int? {
  held = @held.values().max() else return @saved
  max(held, @saved else 0)
}

// What would keep a lost page from being rebuilt.
fn ModelPage.obstacle(self) -> Obstacle? {
  image = @best_image() else return :no_image
  gap = try @gaps.keys().filter(version => version > image).min()
  :gap(gap - 1, @logged)
}

// Why the page can't be served, if it can't.
fn ModelPage.refusal(self, number: Int) -> Refused? {
  if @stopped_by is some(obstacle) { return :out_of_service(number, obstacle) }
  if @is_lost { return :awaiting_recovery(number) }
  if @best_image() is none { :out_of_service(number, :no_image) } else { none }
}

data Walk {
  rng: random.Rng,
  pages: List<ModelPage> = List.filled(page_count, ModelPage {}),
  down: Set<Int> = Set(),
  does_damage: Bool = false,
  met: Set<Text> = Set(),  // the kinds of trouble that the walk has run into
  backups: Int = 0,
  has_backup_steps: Bool = false,

  // The latest backup is one of these, the newest first. A step that's cut off leaves it in doubt.
  may_be_latest: List<Int> = [],
  holes: Set<(Int, Int)> = Set(),  // each page and version that was damaged since the latest backup
}

fn Walk.log_changes_of(edit self, node: Int) {
  for edit page in @pages {
    if page.writer == node { page.logged = page.changes.size }
  }
}

fn Walk.before_leaving(edit self, number: Int) {
  page = copy @pages[number]
  if page.logged < page.changes.size { @log_changes_of(page.writer) }
}

// Picks an action that the job allows, and says what it leads to.
fn Walk.choose_action(edit self, slot: Job?) -> (Action, Job?) {
  job = slot else return (:submit("ada"), Job { owner: "ada", state: :queued, cpu_seconds: 0 })
  seconds = @rng.below(1000)
  match job.state {
    :queued => (:start, Job { ..job, state: :running })
    :running if seconds < 100 => (:finish, Job { ..job, state: :done })
    :running => (:charge(seconds), Job { ..job, cpu_seconds: job.cpu_seconds + seconds })
    :done => (:purge, none)
  }
}

fn Walk.touch(edit self, edit cluster: Cluster, node: Int) {
  (number, slot) = (@rng.below(page_count), slots[@rng.below(slots.size)])
  id = number * 100 + slot
  if @pages[number].refusal(number) is some(refusal) {
    _ = cluster.show(node, id) catch Refused(reason) {
      expect reason == refusal
      return
    }

    panic("a page that's out of service was served")
  }

  shown = cluster.show(node, id)
  if @pages[number].writer != node { @before_leaving(number) }
  expect shown.job == @pages[number].job(slot) and shown.version == @pages[number].changes.size

  if @rng.below(4) > 0 {
    (action, job) = @choose_action(shown.job)
    expect cluster.act(node, id, action).job == job
    @pages[number].changes.push((slot, job))
    @pages[number].writer = node
  }

  @pages[number].give_newest_to(node)
}

fn Walk.save(edit self, edit cluster: Cluster, node: Int) {
  _ = cluster.save(node)
  for number in 0..page_count {
    version = @pages[number].held.get(node) else continue
    if not @pages[number].fresh.swap_remove(node) { continue }
    if version > @pages[number].logged { @before_leaving(number) }
    @pages[number].saved = max(@pages[number].saved else 0, version)
  }
}

fn Walk.checkpoint(edit self, edit cluster: Cluster) {
  _ = cluster.checkpoint()
  for edit page in @pages {
    page.saved = page.best_image()
    page.held.clear()
    if not page.is_lost {
      (page.logged, page.cut) = (page.changes.size, page.changes.size)
    }

    // The entries that are kept are written again, as they were read.
    page.damaged = page.gaps
  }
}

// Returns how many unlogged changes died with the nodes, and where the newest copies are.
fn Walk.lose(edit self, nodes: [Int]) -> (Int, Assessment) {
  var unlogged = 0, assessment = Assessment {}
  @down.extend(nodes)
  for number, edit page in @pages {
    if nodes.has(page.writer) {
      unlogged += page.changes.size - page.logged
      page.changes.truncate(page.logged)
    }

    page.held.retain((holder, _) => not nodes.has(holder))
    if page.logged == page.cut and not page.is_lost { continue }
    (page.is_lost, page.stopped_by, page.gaps) = (false, none, Set())
    if page.held.any((_, version) => version >= page.logged) {
      assessment.on_living_nodes += 1
    } else if page.saved == page.logged {
      assessment.in_page_file += 1
      page.held.clear()
    } else {
      assessment.lost.push(number)
      (page.is_lost, page.gaps) = (true, page.damaged)
    }

    page.was_stopped = page.was_stopped and page.is_lost
  }

  (unlogged, assessment)
}

fn Walk.crash(edit self, edit cluster: Cluster, nodes: [Int]) {
  found = cluster.crash(nodes.map(node => node))
  expect found == @lose(nodes)
}

fn Walk.waiting_pages(self) -> List<Int> {
  List
    .filled_by(page_count, number => number)
    .filter(number => { @pages[number].is_lost and @pages[number].stopped_by is none })
}

fn Walk.recover(edit self, edit cluster: Cluster, node: Int) {
  limit = 1 + @rng.below(2)
  @expect_recovered(cluster.recover(node, limit), node, limit)
}

fn Walk.expect_recovered(edit self, recovered: [Recovered], node: Int, limit: Int) {
  expect recovered.map(each => Int(each.page)) == @waiting_pages().first_items(limit)
  for each in recovered {
    edit page = @pages[each.page]
    page.was_stopped = each.outcome is :stopped(_)
    match each.outcome {
      :stopped(obstacle) => {
        expect obstacle == page.obstacle()
        page.stopped_by = obstacle
        @met.add(if obstacle is :no_image { "no image" } else { "gap" })
      }
      :rebuilt(rebuilt) => {
        expect page.obstacle() is none
        expect rebuilt.from == page.best_image() and rebuilt.to == page.changes.size
        if not page.gaps.is_empty() { @met.add("gap before the image") }
        if page.saved is none { @met.add("only a node's image") }
        page.give_newest_to(node)
        (page.is_lost, page.gaps) = (false, Set())
      }
    }
  }
}

// The sync comes first, since damage to a batch whose count isn't on the disk looks like a torn
// write.
fn flip_byte(file: io.File, at: Int) {
  file.sync()
  bytes = file.read_exact(at, 1) else panic("the file has that byte")
  file.write_at(at, [bytes[0] ^ 0x40])
  file.sync()
}

fn Walk.any_log(edit self) -> Path { "db/node-{1 + @rng.below(node_count)}.log" }

// Damages a page in the page file, or the change in a log's entry.
fn Walk.damage(edit self) {
  if @rng.below(5) == 0 {
    number = @rng.below(page_count)
    if @pages[number].saved.take() is none { return }
    return flip_byte(
      io.open_to_write("db/pages"),
      (number + 1) * page_bytes + @rng.below(page_bytes),
    )
  }

  log = io.open_to_write(@any_log())
  count = (log.size() - sealed_bytes) / entry_bytes
  if count == 0 { return }
  at = sealed_bytes + @rng.below(count) * entry_bytes
  label = log.read_exact(at + entry_bytes - 16, 16) else panic("the log has that entry")
  edit page = @pages[label.load_le32(0)]
  version = Int(label.load_le64(4))
  if page.damaged.has(version) { return }
  page.damaged.add(version)
  @holes.add((label.load_le32(0), version))
  flip_byte(log, at + @rng.below(entry_bytes - 16))
}

fn Walk.step(edit self, edit cluster: Cluster) {
  if @does_damage and @rng.below(12) == 0 { return @damage() }
  node = 1 + @rng.below(node_count)
  if @down.has(node) {
    cluster.restart(node)
    _ = @down.swap_remove(node)
    return
  }

  if @has_backup_steps and @rng.below(15) == 0 { return @back_up_in_run(edit cluster) }
  neighbor = node % node_count + 1
  match @rng.below(30) {
    0 => @checkpoint(edit cluster)
    1 | 2 => @save(edit cluster, node)
    3 | 4 => @crash(edit cluster, [node])
    5 if not @down.has(neighbor) => @crash(edit cluster, [node, neighbor])
    6..=8 => @recover(edit cluster, node)
    9..=12 => {
      _ = cluster.sync(node)
      @log_changes_of(node)
    }
    else => @touch(edit cluster, node)
  }
}

fn ModelPage.expect_jobs(self, found: Page) {
  for slot, job in found.jobs { expect job == @job(slot) }
}

// The page as it is when it's in the page file, and nowhere else.
fn settled(take changes: List<(Int, Job?)>) -> ModelPage {
  version = changes.size
  ModelPage { changes, logged: version, cut: version, saved: version }
}

// Starts a run. Each page has to have all its logged changes, and may have some of the next ones.
// It can only be out of service because of damage. If the run before had no fault, the model also
// knows just what recovery has to do.
fn Walk.open(edit self, is_after_fault: Bool) -> Cluster {
  (cluster, recovered) = Cluster.open("db")
  if not is_after_fault {
    _ = @lose([1, 2, 3])
    @expect_recovered(recovered, node: 1, limit: page_count)
  }

  for number, edit page in @pages {
    found = cluster.read_saved(number) catch Refused(refusal) {
      :out_of_service(_, obstacle) = refusal else panic("a run recovers before it starts")
      if not is_after_fault { expect refusal == page.refusal(number) }
      page.settle_out_of_service(obstacle, is_lost: recovered.any(each => each.page == number))
      continue
    }

    if not is_after_fault { expect page.refusal(number) is none }
    expect page.logged <= found.version <= page.changes.size
    page = settled(page.changes[..found.version])
    page.expect_jobs(found)
  }

  @down.clear()
  cluster
}

fn ModelPage.settle_out_of_service(edit self, obstacle: Obstacle, is_lost: Bool) {
  match obstacle {
    :no_image => {
      expect @saved is none
      if not is_lost {
        self = ModelPage { ..settled(@changes[..@logged]), saved: none }
      }
    }
    :gap(reached, newest) => {
      expect @damaged.has(reached + 1) and @logged <= newest <= @changes.size
      @changes.truncate(newest)
      (@logged, @saved) = (newest, reached)
    }
  }

  // All its entries count as damaged from here on, so that the walk leaves them alone.
  @damaged = Set.of(List.filled_by(if is_lost { @changes.size } else { 0 }, at => at + 1))
  (@gaps, @held, @writer, @is_lost) = (@damaged, Map(), 0, is_lost)
  @stopped_by = if is_lost { obstacle } else { none }
  @was_stopped = is_lost
}

fn Walk.run(edit self, steps: Int, is_after_fault: Bool = false) {
  var cluster = @open(is_after_fault)
  for _ in 0..steps {
    @step(edit cluster)
    expect cluster.stopped_count() == @pages.count(page => page.was_stopped)
  }
}

// A page keeps its changes up to its gap, and those that are given up change no job. This has to
// come just after a run of no steps.
fn Walk.salvage(edit self) {
  plan = salvage.plan("db")
  told = copy plan.findings.pages
  _ = salvage.salvage(plan)
  for number, edit page in @pages {
    salvaged = told.first_where(each => each.page == number)
    expect (salvaged is none) == (page.refusal(number) is none)
    if salvaged is some(given_up) {
      if page.stopped_by is some(:gap(reached, newest)) {
        expect given_up.kept == reached and given_up.newest == newest
      }

      skipped = List.filled<(Int, Job?)>(given_up.newest - given_up.kept, (-1, none))
      page = settled(page.changes[..given_up.kept] + skipped)
    }
  }
}

fn new_walk(seed: Int, does_damage: Bool = false, has_backup_steps: Bool = false) -> Walk {
  store.create("db", Shape { nodes: node_count, pages: page_count })
  Walk { rng: random.new(seed), does_damage, has_backup_steps }
}

test "a cluster agrees with the model, whichever nodes die" {
  var walk = new_walk(each(0..40))
  for _ in 0..2 { walk.run(250) }
  walk.run(0)
}

// Between runs, a log goes missing or is cut short, and then is put back with a damaged count.
fn Walk.mislay_log(edit self) {
  path = @any_log()
  contents = io.read(path)
  if @rng.below(2) == 0 {
    io.remove(path)
  } else {
    io.save(path, contents[..@rng.below(contents.size)])
  }

  expect Cluster.open("db") fails BrokenLog { .. }
  io.save(path, contents)
  flip_byte(io.open_to_write(path), @rng.below(36))
}

fn Walk.run_with_damage(edit self, runs: Int) {
  for _ in 0..runs {
    @run(70)
    if @rng.below(2) == 0 { @mislay_log() }
    if @rng.below(2) == 0 {
      @run(0)
      @salvage()
    }
  }

  @run(0)
}

test "a cluster agrees with the model, whatever is damaged" {
  var walk = new_walk(each(0..100), does_damage: true)
  walk.run_with_damage(6)
}

test "walks with damage run into every kind of trouble" {
  var walk = new_walk(0, does_damage: true)
  walk.run_with_damage(300)
  expect walk.met == Set.of(["gap", "no image", "gap before the image", "only a node's image"])
}

// A failing sync leaves bytes that the next run can read, but that a later power cut takes away.
type Fault = power_cut | failing_sync | failing_change

fn Walk.plan_fault(edit self) -> Fault {
  delay = @rng.below(if @rng.below(2) == 0 { 15 } else { 80 })
  fault = Fault.all[@rng.below(Fault.all.size)]
  match fault {
    :power_cut => Disk.power_loss_after = delay
    :failing_sync => Disk.syncs_before_failure = delay / 3
    :failing_change => Disk.failing_changes = [delay]
  }

  fault
}

fn Walk.run_until_fault(edit self) {
  fault = @plan_fault()
  @run(60, is_after_fault: true) catch io.Error(_) {}
  @end_fault(fault)
}

fn Walk.end_fault(edit self, fault: Fault) {
  (Disk.power_loss_after, Disk.syncs_before_failure, Disk.failing_changes) = (-1, none, [])
  if fault is :power_cut { Disk.restart(@rng.below(100)) }
}

// Each run is ended by a fault, often during the recovery from the one before.
test "no logged change is lost, however often the power or the disk fails" {
  var walk = new_walk(each(0..150), does_damage: each(false, true))
  Disk.garbles_torn_writes = walk.rng.below(2) == 0
  for _ in 0..8 { walk.run_until_fault() }
  Disk.restart(walk.rng.below(100))
  walk.run(0, is_after_fault: true)
}

// Takes steps until they're done, or the run has to stop.
fn Walk.carry_on(edit self, take cluster: Cluster) {
  for _ in 0..60 {
    @step(edit cluster) catch _ { return }
  }
}

// Moves a file aside, and leaves a copy of it under its name.
fn swap_for_copy(path: Path) {
  io.rename(path, "aside")
  io.copy_file("aside", path)
}

test "no logged change is lost if a file is swapped for its copy during a run" {
  var walk = new_walk(each(0..30))
  var cluster = walk.open(is_after_fault: false)
  for _ in 0..walk.rng.below(60) { walk.step(edit cluster) }
  swap_for_copy(if each(false, true) { "db/pages" } else { walk.any_log() })
  walk.carry_on(cluster)
  walk.run(0, is_after_fault: true)
}

test "if the folder is swapped for its copy during a run, both are sound stores" {
  var walk = new_walk(each(0..30))
  var cluster = walk.open(is_after_fault: false)
  for _ in 0..walk.rng.below(60) { walk.step(edit cluster) }
  io.rename("db", "moved")
  io.make_folders("db")
  for name in io.list_names("moved") { io.copy_file("moved/{name}", "db/{name}") }
  var as_copied = copy walk
  walk.carry_on(cluster)

  // The copy has what was logged until then, and the folder that was moved has all that was logged.
  as_copied.run(0, is_after_fault: true)
  io.remove_tree("db")
  io.rename("moved", "db")
  walk.run(0, is_after_fault: true)
}

// The contents of a store's files, by name.
type Files = Map<Text, List<u8>>

const file_names: List<Text> = [
  "pages", "pages.staged", "node-1.log", "node-2.log", "node-3.log", "changes.archive",
  "header.archive",
]

fn copy_files() -> Files {
  Map.of(file_names.filter(name => io.exists("db/{name}")), name => (name, io.read("db/{name}")))
}

// Makes a new folder of these files, as copying a whole folder does.
fn put_back_folder(files: Files) {
  io.remove_tree("db")
  io.make_folders("db")
  for name, contents in files { io.save("db/{name}", contents) }
}

// Makes some runs, which end in all sorts of ways, and returns a copy of the files after each.
fn Walk.run_and_copy(edit self, runs: Int) -> List<Files> {
  List.filled_by(runs, _ => {
    if @rng.below(2) == 0 { @run_until_fault() } else { @run(@rng.below(3) * 6, true) }
    copy_files()
  })
}

// A page file that's copied after a power cut may have a torn page. That's damage like any other.
fn Walk.note_torn_pages(edit self, contents: [u8]) {
  for number, edit page in @pages {
    block = contents[(number + 1) * page_bytes..][..page_bytes]
    if Page.decode(number, block) is none { page.saved = none }
  }
}

// Tries each of the copied files by itself in the walk's store. Either the store has just the jobs
// that it should, or it's refused, with that file named and nothing changed.
fn Walk.try_each_file(
  self,
  copies: [Files],
  is_from_copy: Bool = false,
  must_refuse: Bool = false,
) {
  right = copy_files()
  for files in copies {
    for name, contents in files {
      var wrong = copy right, walk = copy self
      wrong[name] = contents
      put_back_folder(wrong)
      if name == "pages" or is_from_copy { walk.note_torn_pages(wrong["pages"]) }
      walk.run(0, is_after_fault: true) catch error.Error(failure) {
        if not is_from_copy { expect "{failure.reason}".contains("\"{name}\"") }
        expect wrong != right and copy_files() == wrong
        continue
      }

      expect not must_refuse
    }
  }
}

test "no file from another store loses a change or brings in a job" {
  seed = each(0..25)
  var other = new_walk(seed + 1000)
  copies = other.run_and_copy(4)
  io.remove_tree("db")
  var walk = new_walk(seed)
  _ = walk.run_and_copy(walk.rng.below(4))
  walk.try_each_file(copies)
}

test "no older copy of a file loses a change or brings in a job" {
  var walk = new_walk(each(0..250))
  copies = [copy_files()] + walk.run_and_copy(5)
  walk.try_each_file(copies)
}

// The two folders have the same store's id. A log that's ahead looks just like a page file that's
// behind, so the refusal may name the wrong one. And a staging file that's accepted may not mend
// the page that this store's would have, which is then reported as damaged.
test "no file from a copy of the folder loses a change or brings in a job, once both are used" {
  seed = each(0..300)
  var walk = new_walk(seed)
  _ = walk.run_and_copy(2)
  at_copying = copy_files()
  var other = Walk { ..walk, rng: random.new(seed + 1000) }
  copies = other.run_and_copy(3)
  put_back_folder(at_copying)
  _ = walk.run_and_copy(walk.rng.below(4))
  walk.try_each_file(copies, is_from_copy: true)
}

test "every file from before a salvage is refused" {
  var walk = new_walk(each(0..25), does_damage: each(false, true))
  copies = [copy_files()] + walk.run_and_copy(3)
  walk.run(0, is_after_fault: true)
  walk.run(0)
  at_salvage = copy_files()
  walk.salvage()
  _ = walk.run_and_copy(walk.rng.below(3))
  walk.try_each_file(copies + [at_salvage], must_refuse: true)
}

fn backup_path(number: Int) -> Path { "./backup-{number}" }

// The backup has each page as `show` would give it, so every change has left its node. The model's
// copies and saved pages stay as they are.
fn Walk.back_up_in_run(edit self, edit cluster: Cluster) {
  @backups += 1
  (name, file) = ("backup-{@backups}", backup_path(@backups))
  refusal =
    List.filled_by(page_count, at => @pages[at].refusal(at)).filter_map(each => each).first()
  @may_be_latest.insert(0, @backups)
  folders = Folders { backups: ".", store: "db" }
  saved = backing_up.by_step(edit cluster, folders, name) catch failure {
    match failure {
      Refused(reason) => expect reason == refusal
      NoBackup(reason) => {
        expect reason is :unwritten(_, _)

        // The failing disk ends the run, since the model can't tell what the step had logged.
        _ = @may_be_latest.remove(0)
        fail io.error(file, :other)
      }
      else => fail failure
    }

    _ = @may_be_latest.remove(0)
    @met.add("step refused")
    is_left = io.exists(file)
    expect not is_left
    return
  }

  @may_be_latest = [@backups]
  for node in 1..=node_count { @log_changes_of(node) }
  jobs = @pages.sum(page => slots.count(slot => page.job(slot) is not none))
  expect refusal is none and saved == Saved { pages: page_count, jobs }
  @met.add("step saved")

  opened = Backup.open(file)
  for number, page in @pages {
    found = opened.page(number)
    expect found.version == page.changes.size
    page.expect_jobs(found)
  }
}

// Also returns the backup that the store accepted.
fn Walk.restore_from_latest(self) -> (restore.Done, Backup) {
  for number in @may_be_latest[..@may_be_latest.size - 1] {
    if not io.exists(backup_path(number)) { continue }
    return restore_from(number) catch error.Error(refusal) {
      if "{refusal.reason}".contains("latest backup") { continue }
      fail refusal
    }
  }

  restore_from(@may_be_latest[@may_be_latest.size - 1])
}

fn restore_from(number: Int) -> (restore.Done, Backup) {
  opened = Backup.open(backup_path(number))
  (restore.restore("db", opened), opened)
}

// Salvages first, if a page is out of service.
fn Walk.back_up(edit self) {
  @run(0, is_after_fault: true)
  @run(0)
  if @pages.any(page => page.refusal(0) is not none) { @salvage() }

  @backups += 1
  _ = backing_up.by_command("db", backup_path(@backups), _ => {})
  @may_be_latest = [@backups]
  @holes.clear()
}

// A page may only stay out of service because of a damaged entry that the backup doesn't have.
fn Walk.restore(edit self) {
  before = copy_files()
  (done, latest) = @restore_from_latest() catch error.Error(refusal) {
    expect copy_files() == before
    fail refusal
  }

  :mended(outcomes) = done else panic("the store was there")
  for each in outcomes {
    match each.outcome {
      :rebuilt(rebuilt) => {
        @met.add("restored")
        @pages[each.page].saved = rebuilt.to
      }
      :stopped(obstacle) => {
        @met.add("not restored")
        expect obstacle is :gap(reached, _) and @holes.has((each.page, reached + 1))
        backed_up = latest.page(each.page).version
        expect @holes.any(((page, version)) => page == each.page and version > backed_up)
      }
    }
  }
}

// The restore may be cut off, and is then run again.
fn Walk.restore_after_faults(edit self) {
  for _ in 0..@rng.below(3) {
    fault = @plan_fault()
    @restore() catch failure {
      if failure is error.Error(_) {
        @end_fault(fault)
        fail failure
      }
    }

    @end_fault(fault)
  }

  @restore()
}

// Damages some pages or loses the page file, and restores them.
fn Walk.lose_and_restore(edit self) {
  if @rng.below(2) == 0 {
    for number, edit page in @pages {
      if @rng.below(3) == 0 { continue }
      file = io.open_to_write("db/pages")
      file.write_at((number + 1) * page_bytes, "damage")
      file.sync()
      page.saved = none
    }

    return @restore_after_faults()
  }

  io.rename("db/pages", "aside")
  @restore_after_faults() catch error.Error(failure) {
    expect "{failure.reason}".contains("has a gap") and not @holes.is_empty()
    @met.add("refused")
    io.rename("aside", "db/pages")
  }
}

fn Walk.run_with_restores(edit self, rounds: Int) {
  @back_up()
  for _ in 0..rounds {
    for _ in 0..@rng.below(4) { @run_until_fault() }
    if @rng.below(3) == 0 { @run(20, is_after_fault: true) }
    @lose_and_restore()
    @run(0, is_after_fault: true)
    if @holes.is_empty() { expect @pages.all(page => page.refusal(0) is none) }
    if @rng.below(4) == 0 { @back_up() }
  }
}

test "a restored page has every logged change and no other, whatever has failed" {
  var walk = new_walk(each(0..150), does_damage: each(false, true))
  Disk.garbles_torn_writes = walk.rng.below(2) == 0
  walk.run_with_restores(5)
}

test "walks with restores run into every kind of outcome" {
  var walk = new_walk(0, does_damage: true)
  walk.run_with_restores(100)
  expect walk.met.has_all(Set.of(["restored", "not restored", "refused"]))
}

// The page file is missing, so this is one fault more than a store is protected against otherwise.
fn restore_with_each_file(seed: Int, has_backup_steps: Bool = false) {
  var walk = new_walk(seed, has_backup_steps: has_backup_steps)
  walk.back_up()
  copies = [copy_files()] + walk.run_and_copy(4)
  var right = copy_files()
  _ = right.swap_remove("pages")
  for files in copies {
    for name, contents in files {
      var wrong = copy right, tried = copy walk
      wrong[name] = contents
      put_back_folder(wrong)
      tried.restore() catch error.Error(failure) {
        expect "{failure.reason}".contains("\"{name}\"") and wrong != right
        continue
      }

      tried.run(0, is_after_fault: true)
      expect tried.pages.all(page => page.refusal(0) is none)
    }
  }
}

test "no wrong file makes a restore lose a change or bring in a job" {
  restore_with_each_file(each(0..40))
}

// In these walks, a run is cut off when it has staged a header, and the next run drops that.
test "a header that was staged and dropped doesn't stand in for the page file's" {
  restore_with_each_file(each(10155, 1076, 2114, 4133, 7209, 9399, 12293))
}

test "a cluster agrees with the model, whenever a script takes its backups" {
  var walk = new_walk(each(0..50), does_damage: each(false, true), has_backup_steps: true)
  walk.run_with_damage(4)
}

test "a page restored from a step's backup has every logged change and no other" {
  var walk = new_walk(each(0..150), does_damage: each(false, true), has_backup_steps: true)
  Disk.garbles_torn_writes = walk.rng.below(2) == 0
  walk.run_with_restores(5)
}

test "walks with backup steps run into every kind of outcome" {
  var walk = new_walk(0, does_damage: true, has_backup_steps: true)
  walk.run_with_restores(100)
  expect walk.met.has_all(Set.of(["step saved", "step refused", "restored", "not restored"]))
}

test "no older copy of a file loses a change or brings in a job, after backup steps" {
  var walk = new_walk(each(0..100), has_backup_steps: true)
  copies = [copy_files()] + walk.run_and_copy(5)
  walk.try_each_file(copies)
}

test "no wrong file makes a restore from a step's backup lose a change or bring in a job" {
  restore_with_each_file(each(0..40), has_backup_steps: true)
}

// Writes into the file that's there, as cp does.
fn overwrite(name: Str, contents: [u8]) {
  file = io.open_to_write("db/{name}")
  file.resize(0)
  file.write_at(0, contents)
}

// Takes some steps, and ends the run as main does. Returns the name of the file that stopped it.
fn Walk.finish_run(edit self, take cluster: Cluster) -> Text? {
  {
    for _ in 0..@rng.below(40) { @step(edit cluster) }
    _ = cluster.settle()
  } catch failure {
    match failure {
      BrokenLog(log) => {
        cluster.rescue()
        return node_log.file_name_of(log.node)
      }
      error.Error(refusal) => {
        return file_names.first_where(name => "{refusal.reason}".contains("\"{name}\""))
          else panic("the file is named")
      }
      else => fail failure
    }
  }

  none
}

// Between two steps, a file is overwritten with any copy that there has been of it, or with another
// store's. The model sees to it that no step gives a wrong job. The run may only stop for that
// file, and only if it differs. No logged change is lost then, even from the archive.
fn overwrite_in_run(seed: Int, name: Str) {
  var other = new_walk(seed + 1000)
  other.run(20)
  var copies: List<List<u8>> = [io.read("db/{name}")]
  io.remove_tree("db")

  var walk = new_walk(seed, has_backup_steps: seed % 3 == 0)
  if seed % 3 < 2 { walk.back_up() }
  for files in walk.run_and_copy(1) { copies.push(files[name]) }
  var cluster = walk.open(is_after_fault: true)
  for _ in 0..1 + walk.rng.below(60) {
    walk.step(edit cluster)
    copies.push(io.read("db/{name}"))
  }

  versions = Set.of(copies).keys()
  right = io.read("db/{name}")
  recent = versions.last_items(if walk.rng.below(2) == 0 { 3 } else { versions.size })
  wrong = recent[walk.rng.below(recent.size)]
  overwrite(name, wrong)
  if walk.finish_run(cluster) is some(named) {
    expect named == name and wrong != right and io.read("db/{name}") == wrong

    // Until the right file is back, the store is refused, or the wrong one does no harm.
    stopped = copy_files()
    var heedless = copy walk
    heedless.expect_all_logged() catch error.Error(_) {}
    put_back_folder(stopped)
    overwrite(name, right)
  }

  walk.expect_all_logged()
}

// Expects each logged change in the store, and in what a restore makes of it.
fn Walk.expect_all_logged(edit self) {
  @run(0, is_after_fault: true)
  if @may_be_latest.is_empty() { return }
  io.remove("db/pages")
  @restore()
  @run(0, is_after_fault: true)
}

test "no page file that's overwritten between two steps loses a change or brings in a job" {
  overwrite_in_run(each(0..400), "pages")
}

test "no log that's overwritten between two steps loses a change or brings in a job" {
  seed = each(0..900)
  overwrite_in_run(seed, "node-{1 + seed / 3 % node_count}.log")
}
