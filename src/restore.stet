// Brings pages back from a backup, the archive and the logs. Unlike salvage, it never gives
// anything up. Whatever might refuse a restore comes before its first write, and so before its
// recovery.
import error
import io
import ./archive
import ./backup { Backup }
import ./cluster { Cluster, Outcome, Rebuilt, Recovered }
import ./home { Home, changes_no_file }
import ./node_log { Entry, NodeLog }
import ./page { Page, PageNumber, Version }
import ./page_file { PageFile, pages_per_batch }
import ./shape { PageCount, Shape }
import ./spare_header { Spare }
import ./staging
import ./stamp { Mark, Roll }
import ./store { Store }
import ./survey { Survey }
import ./weave

// `mended` lists each page that was rebuilt or is still out of service, in order.
pub type Done = created(Shape) | mended(List<Recovered>)

type ByPage = Map<PageNumber, List<Entry>>

// The entries since the backup, of the pages that are to be rebuilt.
data History { archived: ByPage, logged: ByPage }

// The pages to rebuild in a page file that's kept. Those in `gapped` are sound, but recovery would
// stop them short of their newest version.
data Plan { damaged: List<PageNumber>, gapped: List<PageNumber>, history: History }

pub fn restore(path: Path, backup: Backup) -> Done {
  io.make_folders(path)
  home = Home.at(path)
  lock = store.lock_folder(home.open())
  if store.is_vacant(home) {
    store.fill(home, backup.header.shape, number => backup.page(number))
    return :created(backup.header.shape)
  }

  var outcomes = List<Recovered>()
  if store.has_lost_page_file(home) { outcomes = rebuild_page_file(home, backup) }
  var opened = Store.inspect(home, lock)
  outcomes.append(mend_pages(edit opened, backup))

  // Recovery reports each sound page that still has a gap.
  tried = Set.of(outcomes.map(each => each.page))
  (_, recovered) = Cluster.start(opened)
  outcomes.extend(
    recovered.filter(each => each.outcome is :stopped(_) and not tried.has(each.page))
  )
  :mended(outcomes.sorted_by(each => each.page))
}

fn mend_pages(edit opened: Store, backup: Backup) -> List<Recovered> {
  claim before PageFile.finish_batch(_) { plan_pages returned _ }

  // A page is only saved if it was found damaged, or with a gap.
  claim never uses PageFile.save except [save_restored]
  claim before save_restored(_, numbers, given, _) {
    any plan_pages(_, _) returned planned {
      numbers == planned.damaged + planned.gapped and given == planned.history
    }
  }

  plan = plan_pages(opened, backup)
  opened.pages.finish_batch()
  opened.adopt_logs()
  opened.make_logs_durable()
  outcomes = save_restored(edit opened.pages, plan.damaged + plan.gapped, plan.history, backup)

  // A sound page that the backup doesn't get past its gap was left as it is, for recovery.
  gapped = Set.of(plan.gapped)
  outcomes.filter(each => each.outcome is :rebuilt(_) or not gapped.has(each.page))
}

// Finds the pages to rebuild and their entries, or refuses the restore.
fn plan_pages(opened: Store, backup: Backup) -> Plan {
  claim changes_no_file()
  claim if succeeds { opened.pages.roll.archive?.backup == backup.header.id }

  // No page is among them unless it was found damaged, or with a gap.
  claim if succeeds {
    (any PageFile.damaged_pages(_, _) returned found { found == result.damaged })
      and any pages_with_gaps(_, _, _) returned found { found == result.gapped }
  }

  if opened.refusal() is some(refusal) { fail refusal }
  logs = opened.read_logs()
  logs.check_whole()
  mark = mark_for(backup, opened.pages.roll)
  staged = opened.pages.staged_pages()
  damaged = opened.pages.damaged_pages(staged)
  gapped = pages_with_gaps(opened.pages, staged, logs.by_page)

  // The logs say how far a sound page goes, so only a damaged one needs all of the archive.
  wanted = Set.of(damaged + gapped)
  archived: ByPage = if wanted.is_empty() {
    Map()
  } else {
    must_be_whole = not damaged.is_empty()
    read_archive(
      opened.home,
      mark,
      opened.pages.shape.pages,
      must_be_whole,
      page => wanted.has(page),
    )
  }

  Plan { damaged, gapped, history: History { archived, logged: logs.by_page } }
}

// Returns the sound pages that have a gap, once the staged ones are written.
fn pages_with_gaps(
  file: PageFile,
  staged: Map<PageNumber, Page>,
  logged: ByPage,
) -> List<PageNumber> {
  var gapped = List<PageNumber>()
  for number, entries in logged {
    is_gapped = if staged.get(number) is some(image) {
      has_gap(image, entries)
    } else {
      file.read(number) is some(image) and has_gap(image, entries)
    }

    if is_gapped { gapped.push(number) }
  }

  gapped
}

fn has_gap(image: Page, entries: [Entry]) -> Bool {
  newest = weave.newest_version(entries)
  image.version < newest and weave.rebuild(image, entries).version < newest
}

// Rebuilds these pages from the backup, and saves those that come back whole.
fn save_restored(
  edit file: PageFile,
  numbers: [PageNumber],
  history: History,
  backup: Backup,
) -> List<Recovered> {
  claim before PageFile.save(_, pages) {
    every page in pages { numbers.has(page.number) and is_restored(page, history) }
  }

  var outcomes = List<Recovered>()
  for batch in numbers.chunks(pages_per_batch) {
    prove every number in batch { numbers.has(number) }
    var pages = List<Page>()
    for number in batch {
      (page, outcome) = history.bring_forward(backup.page(number))
      if outcome is :rebuilt(_) { pages.push(page) }
      outcomes.push(Recovered { page: number, outcome })
    }

    _ = file.save(pages)
  }

  outcomes
}

fn rebuild_page_file(home: Home, backup: Backup) -> List<Recovered> {
  shape = backup.header.shape
  logs = store.logs_in(home, shape.nodes)
  spare = find_spare(home, logs, backup)

  // A staged header may be one that the store dropped, which would make the right files look wrong.
  (roll, history) = plan_page_file(
    home, logs, spare.header.roll, backup,
  ) catch error.Error(refusal) {
    if spare.name != staging.file_name { fail refusal }
    fail stamp.fault([spare.name], "is the wrong file, or else {refusal.reason}")
  }

  // Each page is rebuilt once to see that they all can be, and again as it's written.
  outcomes = List.filled_by(shape.pages, page => {
    Recovered { page, outcome: :rebuilt(history.whole_page(backup.page(page)).1) }
  })

  for log in logs { log.make_durable() }
  page_file.recreate(home.open(), shape, roll, page => history.whole_page(backup.page(page)).0)
  outcomes
}

// Returns the roll for a new page file and every page's entries, or refuses the restore.
fn plan_page_file(home: Home, logs: [NodeLog], roll: Roll, backup: Backup) -> (Roll, History) {
  claim changes_no_file()
  claim if succeeds { result.0.archive?.backup == backup.header.id }

  shape = backup.header.shape
  archived = read_archive(
    home,
    mark_for(backup, roll),
    shape.pages,
    must_be_whole: true,
    is_wanted: _ => true,
  )

  // A page was saved as far as it's archived, or further if the last checkpoint kept entries. Those
  // were needed even if the backup has them, since a step's is ahead of the page file.
  has_kept_entries = roll.logs.any(listing => listing.needed is not none)
  found = Survey.of(
    logs,
    roll,
    shape.pages,
    may_be_saved_further: has_kept_entries,
    saved_version: page => {
      cut = weave.newest_version(archived.get(page) else [])
      if has_kept_entries { cut } else { max(backup.page(page).version, cut) }
    },
  )

  for node, misfit in found.refused { fail stamp.refusal([node_log.file_name_of(node)], misfit) }
  logged = found.read_logs(logs, shape.pages)
  logged.check_whole()
  (found.agreed(roll), History { archived, logged: logged.by_page })
}

// Returns a copy of the lost header that names this backup. The logs show up one that's outdated,
// just as they do an older page file, and one that was staged and then dropped for another.
fn find_spare(home: Home, logs: [NodeLog], backup: Backup) -> Spare {
  at_backup = backup.header.stamp
  seals = logs.map(log => log.head().seal())
  usable = spare_header.find_all(home.open()).filter(spare => {
    header = spare.header
    header.roll.stamp.store == at_backup.store
      and header.shape == backup.header.shape
      and not seals.any(seal => seal is some(found) and found.stamp.is_rival_of(header.roll.stamp))
      and not Survey.of(logs, header.roll, header.shape.pages, _ => none).is_roll_older
  })

  for spare in usable {
    if spare.header.roll.archive?.backup == backup.header.id { return spare }
  }

  now = Roll.guess(seals).stamp
  if not usable.is_empty()
      or not now.may_share_store(at_backup)
      or now.salvages > at_backup.salvages {
    fail backup.not_latest()
  }

  var names: List<Str> = [spare_header.file_name]
  if home.open().exists(staging.file_name) { names.push(staging.file_name) }
  fail stamp.fault(names, `is missing, damaged or not the right one, and so is "pages"`)
}

// Brings the page up to date, or refuses the restore.
fn History.whole_page(self, image: Page) -> (Page, Rebuilt) {
  claim if succeeds {
    result.0.number == image.number and is_restored(result.0, self)
  }

  (page, outcome) = @bring_forward(image)
  :rebuilt(rebuilt) = outcome else fail @gap_fault(page.number, page.version)
  (page, rebuilt)
}

fn History.gap_fault(self, page: PageNumber, reached: Version) -> error.Error {
  logged = @logged.get(page)?.first_where(entry => entry.version == reached + 1)
  name: Text = if logged is some(entry) {
    node_log.file_name_of(entry.node)
  } else {
    archive.file_name
  }

  stamp.fault(
    [name],
    "has a gap in page {page} after v{reached}, so the page file can't be rebuilt",
  )
}

fn mark_for(backup: Backup, roll: Roll) -> Mark {
  if roll.archive is some(mark) and mark.backup == backup.header.id { return mark }
  fail backup.not_latest()
}

// Returns the wanted pages' entries, as far as the archive can be read.
fn read_archive(
  home: Home,
  mark: Mark,
  pages: PageCount,
  must_be_whole: Bool,
  is_wanted: fn(PageNumber) -> Bool,
) -> ByPage {
  var by_page: ByPage = Map()
  is_whole = archive.scan(home, mark, pages, entry => {
    if is_wanted(entry.page) { by_page.get_or_insert(entry.page, []).push(entry) }
  })

  if is_whole or not must_be_whole { return by_page }
  fail stamp.fault(
    [archive.file_name],
    "is missing, past reading or not the right one, so there's no telling what it lacks",
  )
}

// Whether no entry of the page that was found, even a damaged one, goes past it.
spec fn is_restored(page: Page, history: History) -> Bool {
  (every entry in history.archived.get(page.number) else [] { entry.version <= page.version })
    and every entry in history.logged.get(page.number) else [] { entry.version <= page.version }
}

// Applies the entries to a page from the backup, as far as they allow.
fn History.bring_forward(self, image: Page) -> (Page, Outcome) {
  claim result.0.number == image.number
  claim (result.1 is :rebuilt(_)) == is_restored(result.0, self)

  // The page is the image as it was rebuilt from all its sound entries, and no others.
  claim any weave.rebuild(start, given) returned rebuilt {
    found = @entries_of(image.number)
    rebuilt == result.0
      and start == image
      and (every entry in found { entry.change is none or given.has(entry) })
      and every entry in given { found.has(entry) }
  }

  // An interrupted checkpoint leaves two copies of an entry, and one that's sound is enough.
  entries = @entries_of(image.number)
  sound = entries.filter(entry => entry.change is not none)
  page = weave.rebuild(image, sound)
  (from, to, newest) = (image.version, page.version, weave.newest_version(entries))
  if to < newest { return (page, :stopped(:gap(to, newest))) }

  logs = Set.of(sound.filter(entry => entry.version > from).map(entry => entry.node))
  (page, :rebuilt(Rebuilt { origin: :backup, from, to, logs: logs.keys().sorted() }))
}

fn History.entries_of(self, page: PageNumber) -> List<Entry> {
  (@archived.get(page) else []) + (@logged.get(page) else [])
}
