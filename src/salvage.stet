// The way out when recovery has stopped and there's no good copy of a file to put back. It gives up
// what can't be recovered, so it only ever runs when a person asks for it.
import ./node_log { Entry }
import ./page { Page, PageNumber, Version }
import ./page_file { NodeNumber, pages_per_batch }
import ./store { Store }
import ./weave

// The page has its changes up to `kept`. Any others, up to `newest`, are given up.
pub data Salvaged { page: PageNumber, had_image: Bool, kept: Version, newest: Version }

pub data Salvage { pages: List<Salvaged>, broken_logs: List<NodeNumber> }

// Saves each page as far as it can be rebuilt, and empties the logs.
pub fn salvage(take store: Store) -> Salvage {
  logs = store.read_logs()
  var behind = List<PageNumber>()
  for number in 0..store.pages.shape.pages {
    newest = weave.newest_version(logs.by_page.get(number) else [])
    if not store.pages.has(number, newest) { behind.push(number) }
  }

  var pages = List<Salvaged>()
  for batch in behind.chunks(pages_per_batch) {
    rebuilt = batch.map(number => {
      (page, salvaged) =
        salvage_page(number, store.pages.read(number), logs.by_page.get(number) else [])
      pages.push(salvaged)
      page
    })

    _ = store.pages.save(rebuilt)
  }

  store.cut_logs([])
  Salvage { pages, broken_logs: logs.broken }
}

fn salvage_page(number: PageNumber, image: Page?, entries: [Entry]) -> (Page, Salvaged) {
  var page = weave.rebuild(image else Page.blank(number), entries)
  newest = weave.newest_version(entries)
  salvaged = Salvaged { page: number, had_image: image is not none, kept: page.version, newest }

  // The versions that are given up are never used again, so their entries can't come back to life.
  page.skip_to(newest)
  (page, salvaged)
}
