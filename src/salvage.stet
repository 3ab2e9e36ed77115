// The way out when recovery has stopped and there's no good copy of a file to put back. It gives up
// what can't be recovered, so it only ever runs when a person asks for it.
//
// A salvage can be cut off anywhere. These are the stages of `give_up`, and the stamps they leave.
// 1. `stop_archiving`. The header lists the logs that were accepted. If there's an archive, it also
//    counts a salvage and ends that. The logs keep their seals, so a good copy still passes.
// 2. `disown_log_copies`, if a change is to be given up. Each log gets a new token and the header's
//    own stamp, so it passes as just sealed. Then the header counts a salvage and lists those
//    tokens, and every earlier copy of a log is refused.
// 3. `save_pages`. No stamp changes, and a page only skips versions after stage 2.
// 4. `empty_logs`. The header counts a salvage, and the logs still pass by their listed tokens.
//    Each is then emptied under a new token and the header's stamp, and the header lists those.
//
// A page file that's an older copy has to go on being refused until its pages are saved, which it
// is for as long as the logs' stamps are ahead of its own. So it skips stage 1, and in stage 2 the
// logs get a stamp that's ahead of the new header's too. The header only catches up in stage 4.
import error
import io
import ./archive
import ./home { Home, changes_no_file }
import ./node_log { Entry }
import ./page { Page, PageNumber, Version }
import ./page_file { PageFile, forgets_nothing, pages_per_batch }
import ./repair { Repair }
import ./shape { NodeNumber, Shape }
import ./store { Store }
import ./survey { Logs, Survey }
import ./weave

// The page has its changes up to `kept`. Any others, up to `newest`, are given up.
pub data Salvaged { page: PageNumber, had_image: Bool, kept: Version, newest: Version }

// All that a person has to be told before a salvage changes a file.
pub data Findings {
  is_page_file_older: Bool,
  guessed: Shape?,  // if the page file's header was damaged
  has_damaged_batch: Bool,
  broken_logs: List<NodeNumber>,
  pages: List<Salvaged>,
}

// Other runs are kept out until this is carried out or dropped.
pub type Plan {
  home: Home,
  lock: io.Lock,
  repair: Repair,
  logs: Logs,
  pub readonly findings: Findings,
}

// This changes nothing. The page file is trusted, even if it's an older copy. A refused log is
// taken to be missing.
pub fn plan(path: Path) -> Plan {
  claim changes_no_file()

  claim if succeeds {
    any Survey.read_logs(_, _, _) returned logs { logs == result.logs }
  }

  home = Home.at(path)
  lock = store.lock_folder(home.open())
  repair = Repair.plan(home.open(), store.guess_roll(home))
  (shape, roll) = (repair.header.shape, repair.header.roll)
  node_logs = store.logs_in(home, shape.nodes)
  found = Survey.of(node_logs, roll, shape.pages, number => repair.saved_version(number))
  logs = found.read_logs(node_logs, shape.pages)

  var pages = List<Salvaged>()
  for number in 0..shape.pages {
    (image, entries) = (repair.image(number), logs.by_page.get(number) else [])
    if image is some(saved) and saved.version >= weave.newest_version(entries) { continue }
    pages.push(salvage_page(number, image, entries).1)
  }

  findings = Findings {
    is_page_file_older: found.is_roll_older,
    guessed: if repair.is_header_guessed { shape } else { none },
    has_damaged_batch: repair.has_damaged_batch,
    broken_logs: logs.broken,
    pages,
  }

  Plan { home, lock, repair, logs, findings }
}

spec fn is_caught_up(file: PageFile, logs: Logs, number: PageNumber) -> Bool {
  entries = logs.by_page.get(number) else return true
  every entry in entries { entry.version <= file.known_version(number) }
}

// Saves each page as far as it can be rebuilt, empties the logs, and ends the archive. Returns
// whether there was one.
pub fn salvage(take planned: Plan) -> Bool {
  claim never uses Store.cut_logs except [give_up]
  claim never uses PageFile.save except [give_up]
  claim before give_up(_, logs, told) { logs == planned.logs and told == planned.findings.pages }

  Plan { home, lock, repair, logs, findings } = take planned
  repair.apply(home.open())
  opened = Store.inspect(home, lock)
  opened.pages.finish_batch()
  give_up(opened, logs, findings.pages)
}

fn give_up(take store: Store, logs: Logs, told: [Salvaged]) -> Bool {
  // No log is cut until the page file has each page at the highest version in the logs.
  claim before Store.cut_logs(cut, _) {
    every number in 0..cut.pages.shape.pages { is_caught_up(cut.pages, logs, number) }
  }

  // No page skips a version while a copy of a log that has it could be put back.
  claim before PageFile.save(_, _) {
    Store.disown_log_copies returned _ or every each in told { each.kept >= each.newest }
  }

  // No page is changed while the page file could go on with its archive.
  claim before PageFile.save(file, _) {
    file.roll.archive is none or (old store).is_page_file_older()
  }

  // A header that was guessed, or is an older copy, may not know of the archive.
  had_archive = store.pages.roll.archive is not none or archive.exists(store.home)

  if not store.is_page_file_older() { stop_archiving(edit store, had_archive) }

  // A page that has skipped versions would take just the later changes of a good log.
  if told.any(each => each.kept < each.newest) {
    store.disown_log_copies(logs.by_page.values().flat_map(entries => entries))
  }

  save_pages(edit store.pages, logs, told)
  empty_logs(edit store)
  if had_archive { archive.remove(store.home) }
  had_archive
}

// The store would be used if the salvage were cut off, and a restore could then undo it.
fn stop_archiving(edit store: Store, has_archive: Bool) {
  store.adopt_logs()
  if has_archive { store.count_salvage_and_end_archive() }
}

// Saves the pages that the person was told of, and checks that the file has the others.
fn save_pages(edit file: PageFile, logs: Logs, told: [Salvaged]) {
  claim before PageFile.save(saved, _) { saved.roll == old file.roll }
  claim if succeeds {
    every number in 0..file.shape.pages { is_caught_up(file, logs, number) }
  }

  behind = told.map(each => each.page)
  check_others_saved(edit file, logs, behind)

  var done = 0
  while done < told.size {
    invariant file.roll == old file.roll
    invariant every number in 0..file.shape.pages {
      behind[done..].has(number) or is_caught_up(file, logs, number)
    }

    batch = told[done..].first_items(pages_per_batch)
    _ = file.save(rebuild_as_told(file, logs, batch))
    done += batch.size
  }
}

fn rebuild_as_told(file: PageFile, logs: Logs, told: [Salvaged]) -> List<Page> {
  claim if succeeds {
    result.size == told.size and every at, page in result {
      page.number == told[at].page
        and every entry in logs.by_page.get(page.number) else [] { entry.version <= page.version }
    }
  }

  var rebuilt = List<Page>()
  for expected in told {
    number = expected.page
    (page, salvaged) = salvage_page(number, file.read(number), logs.by_page.get(number) else [])
    if salvaged != expected { fail changed_meanwhile() }
    rebuilt.push(page)
  }

  rebuilt
}

// The salvage is counted here whether or not it was before, so that every earlier file is refused.
fn empty_logs(edit store: Store) {
  store.count_salvage_and_end_archive()
  store.cut_logs([])
}

fn check_others_saved(edit file: PageFile, logs: Logs, behind: [PageNumber]) {
  claim file.roll == old file.roll and file.shape == old file.shape
  claim if succeeds {
    every number: PageNumber { behind.has(number) or is_caught_up(file, logs, number) }
  }

  skipped = Set.of(behind)
  for number, entries in logs.by_page {
    if skipped.has(number) or file.has(number, weave.newest_version(entries)) { continue }
    fail changed_meanwhile()
  }
}

// The findings may have waited a long time for their reader.
fn changed_meanwhile() -> error.Error {
  error.other("the page file changed during the salvage. Run it again.")
}

fn salvage_page(number: PageNumber, image: Page?, entries: [Entry]) -> (Page, Salvaged) {
  require image is none or image?.number == number
  claim result.0.number == number and every entry in entries { entry.version <= result.0.version }

  var page = weave.rebuild(image else Page.blank(number), entries)
  newest = weave.newest_version(entries)
  salvaged = Salvaged { page: number, had_image: image is not none, kept: page.version, newest }

  // The versions that are given up are never used again, so their entries can't come back to life.
  page.skip_to(max(page.version, newest))
  (page, salvaged)
}
