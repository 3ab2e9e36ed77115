// Brings pages back from a backup, the archive and the logs. Unlike salvage, it never gives
// anything up. Whatever might refuse a restore comes before its first write, and so before its
// recovery.
import io
import ./archive
import ./backup { Backup }
import ./cluster { Cluster, Outcome, Rebuilt, Recovered }
import ./home { Home }
import ./node_log { BrokenLog, Entry }
import ./page { Page, PageNumber }
import ./page_file { PageCount, Shape, pages_per_batch }
import ./stamp { Mark, Roll }
import ./store { Store }
import ./survey { Logs }
import ./weave

// `mended` lists each page that was rebuilt or is still out of service, in order.
pub type Done = created(Shape) | mended(List<Recovered>)

type ByPage = Map<PageNumber, List<Entry>>

// The entries since the backup, of the pages that are to be rebuilt.
data History { archived: ByPage, logged: ByPage }

pub fn restore(path: Path, backup: Backup) -> Done {
  io.make_folders(path)
  home = Home.at(path)
  lock = store.lock_folder(home.open())
  if store.is_vacant(home) {
    store.fill(home, backup.header.shape, number => backup.page(number))
    return :created(backup.header.shape)
  }

  var opened = Store.inspect(home, lock)
  var outcomes = mend_pages(edit opened, backup)

  // A sound page may have a gap too.
  tried = Set.of(outcomes.map(each => each.page))
  (_, recovered) = Cluster.start(opened)
  outcomes.extend(
    recovered.filter(each => each.outcome is :stopped(_) and not tried.has(each.page))
  )
  :mended(outcomes.sorted_by(each => each.page))
}

fn mend_pages(edit opened: Store, backup: Backup) -> List<Recovered> {
  (damaged, history) = plan_pages(opened, backup)
  opened.pages.finish_batch()
  opened.adopt_logs()

  var outcomes = List<Recovered>()
  for batch in damaged.chunks(pages_per_batch) {
    var pages = List<Page>()
    for number in batch {
      (page, outcome) = bring_forward(backup.page(number), history.entries_of(number))
      if outcome is :rebuilt(_) { pages.push(page) }
      outcomes.push(Recovered { page: number, outcome })
    }

    _ = opened.pages.save(pages)
  }

  outcomes
}

// Returns the damaged pages and their entries, or refuses the restore.
fn plan_pages(opened: Store, backup: Backup) -> (List<PageNumber>, History) {
  if opened.refusal() is some(refusal) { fail refusal }
  logged = whole(opened.read_logs())
  mark = mark_for(backup, opened.pages.roll)
  damaged = opened.pages.damaged_pages()
  if damaged.is_empty() { return ([], History { archived: Map(), logged }) }

  wanted = Set.of(damaged)
  archived = read_archive(opened.home, mark, opened.pages.shape.pages, page => wanted.has(page))
  (damaged, History { archived, logged })
}

fn whole(take logs: Logs) -> ByPage {
  if logs.broken.first() is some(node) { fail BrokenLog { node } }
  logs.by_page
}

fn mark_for(backup: Backup, roll: Roll) -> Mark {
  if roll.archive is some(mark) and mark.backup == backup.header.id { return mark }
  fail backup.not_latest()
}

fn read_archive(
  home: Home,
  mark: Mark,
  pages: PageCount,
  is_wanted: fn(PageNumber) -> Bool,
) -> ByPage {
  var by_page: ByPage = Map()
  is_whole = archive.scan(home, mark, pages, entry => {
    if is_wanted(entry.page) { by_page.get_or_insert(entry.page, []).push(entry) }
  })

  if is_whole { return by_page }
  fail stamp.fault(
    archive.file_name,
    "is missing, past reading or not the right one, so there's no telling what it lacks",
  )
}

fn History.entries_of(self, page: PageNumber) -> List<Entry> {
  (@archived.get(page) else []) + (@logged.get(page) else [])
}

// Applies the entries to a page from the backup, as far as they allow.
fn bring_forward(image: Page, entries: [Entry]) -> (Page, Outcome) {
  // An interrupted checkpoint leaves two copies of an entry, and one that's sound is enough.
  sound = entries.filter(entry => entry.change is not none)
  page = weave.rebuild(image, sound)
  (from, to, newest) = (image.version, page.version, weave.newest_version(entries))
  if to < newest { return (page, :stopped(:gap(to, newest))) }

  logs = Set.of(sound.filter(entry => entry.version > from).map(entry => entry.node))
  (page, :rebuilt(Rebuilt { holder: none, from, to, logs: logs.keys().sorted() }))
}
