// The way out when recovery has stopped and there's no good copy of a file to put back. It gives up
// what can't be recovered, so it only ever runs when a person asks for it.
import ./archive
import ./node_log { Entry }
import ./page { Page, PageNumber, Version }
import ./page_file { NodeNumber, PageFile, forgets_nothing, pages_per_batch }
import ./store { Store }
import ./survey { Logs }
import ./weave

// The page has its changes up to `kept`. Any others, up to `newest`, are given up.
pub data Salvaged { page: PageNumber, had_image: Bool, kept: Version, newest: Version }

pub data Salvage { pages: List<Salvaged>, broken_logs: List<NodeNumber>, had_archive: Bool }

spec fn is_caught_up(file: PageFile, logs: Logs, number: PageNumber) -> Bool {
  entries = logs.by_page.get(number) else return true
  every entry in entries { entry.version <= file.known_version(number) }
}

// Saves each page as far as it can be rebuilt, empties the logs, and ends the archive.
pub fn salvage(take store: Store) -> Salvage {
  // No log is cut until the page file has each page at the highest version in the logs.
  claim before Store.cut_logs(cut, _) {
    any Store.read_logs(_) returned logs {
      every number in 0..cut.pages.shape.pages { is_caught_up(cut.pages, logs, number) }
    }
  }

  // No page is changed while the page file could go on with its archive.
  claim before PageFile.save(file, _) {
    file.roll.archive is none or (old store).is_page_file_older()
  }

  // A header that was guessed, or is an older copy, may not know of the archive.
  had_archive = store.pages.roll.archive is not none or archive.exists(store.home)

  // An older page file has to go on being refused until its pages are rebuilt. Any other would be
  // used if this were cut off, and its salvaged pages don't follow from the archive.
  if not store.is_page_file_older() {
    store.adopt_logs()
    if had_archive { store.count_salvage() }
  }

  logs = store.read_logs()
  var behind = List<PageNumber>()
  for number in 0..store.pages.shape.pages {
    newest = weave.newest_version(logs.by_page.get(number) else [])
    if not store.pages.has(number, newest) { behind.push(number) }
  }

  var pages = List<Salvaged>(), done = 0
  while done < behind.size {
    invariant every number in 0..store.pages.shape.pages {
      behind[done..].has(number) or is_caught_up(store.pages, logs, number)
    }

    batch = behind[done..].first_items(pages_per_batch)
    var rebuilt = List<Page>()
    for at, number in batch {
      invariant rebuilt.size == at and every index, page in rebuilt {
        page.number == batch[index]
          and every entry in logs.by_page.get(page.number) else [] { entry.version <= page.version }
      }

      (page, salvaged) =
        salvage_page(number, store.pages.read(number), logs.by_page.get(number) else [])
      rebuilt.push(page)
      pages.push(salvaged)
    }

    _ = store.pages.save(rebuilt)
    done += batch.size
  }

  store.count_salvage()
  store.cut_logs([])
  if had_archive { archive.remove(store.home) }
  Salvage { pages, broken_logs: logs.broken, had_archive }
}

fn salvage_page(number: PageNumber, image: Page?, entries: [Entry]) -> (Page, Salvaged) {
  require image is none or image?.number == number
  claim result.0.number == number and every entry in entries { entry.version <= result.0.version }

  var page = weave.rebuild(image else Page.blank(number), entries)
  newest = weave.newest_version(entries)
  salvaged = Salvaged { page: number, had_image: image is not none, kept: page.version, newest }

  // The versions that are given up are never used again, so their entries can't come back to life.
  page.skip_to(newest)
  (page, salvaged)
}
