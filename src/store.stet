// The folder that holds a table: the page file and one log for each node.
import error
import io
import ./home { Home }
import ./node_log { Entry, NodeLog }
import ./page { PageNumber }
import ./page_file { Mended, NodeNumber, PageFile, Shape, max_nodes }

// Other runs are kept out for as long as this is open.
pub type Store { lock: io.Lock, pub pages: PageFile, pub readonly logs: List<NodeLog> }

fn lock_folder(folder: io.Folder) -> io.Lock {
  folder.lock(0s) catch io.Error { reason: :busy, .. } {
    fail error.other("the store is in use by another run")
  }
}

fn logs_in(home: Home, nodes: NodeNumber) -> List<NodeLog> {
  List.filled_by(nodes, at => NodeLog.of(home, at + 1))
}

// The page file comes last, so a store that was only partly made can be created again.
pub fn create(path: Path, shape: Shape) {
  io.make_folders(path)
  home = Home.at(path)
  folder = home.open()
  _lock = lock_folder(folder)
  logs = logs_in(home, shape.nodes)
  if page_file.exists_in(folder) or logs.any(log => log.exists() and not log.is_blank()) {
    fail error.other("there's already a store in that folder")
  }

  for log in logs { log.replace([]) }
  page_file.create(folder, shape)
}

// Mends any damage that keeps the store from being opened. This is only for salvage.
pub fn mend(path: Path) -> Mended {
  home = Home.at(path)
  folder = home.open()
  _lock = lock_folder(folder)
  names = folder.list_names()
  logs = logs_in(home, max_nodes)
  page_file.mend(folder, nodes: logs.last_where(log => names.has(log.name()))?.node)
}

pub fn Store.open(path: Path) -> Store {
  home = Home.at(path)
  lock = lock_folder(home.open())
  pages = PageFile.open(home)
  logs = logs_in(home, pages.shape.nodes)
  Store { lock, pages, logs }
}

// The entries of all the logs. `broken` lists the nodes whose logs may have had more.
pub data Logs { by_page: Map<PageNumber, List<Entry>> = Map(), broken: List<NodeNumber> = [] }

spec fn is_filed_by_page(by_page: Map<PageNumber, List<Entry>>) -> Bool {
  every page, entries in by_page {
    every entry in entries { entry.page == page }
  }
}

pub fn Store.read_logs(self) -> Logs {
  claim if succeeds { is_filed_by_page(result.by_page) }

  // Every log is read, and one that isn't whole is reported.
  claim if succeeds {
    every log in @logs {
      result.broken.has(log.node)
        or any NodeLog.scan(scanned, _, _) returned true { scanned == log }
    }
  }

  var found = Logs {}
  for log in @logs {
    is_whole = log.scan(@pages.shape.pages, entry => {
      found.by_page.get_or_insert(entry.page, []).push(entry)
    })

    if not is_whole { found.broken.push(log.node) }
  }

  found
}

// Cuts each log down to its own share of these entries.
pub fn Store.cut_logs(self, keep: [Entry]) {
  claim before NodeLog.replace(log, entries) {
    every entry in keep { entry.node != log.node or entries.has(entry) }
  }

  claim before NodeLog.replace(_, _) { PageFile.is_in_place returned true }

  // What this run saved is in the file that it opened, so any other may still need the entries.
  if not @pages.is_in_place() { fail error.other("the page file was replaced while in use") }
  for log in @logs { log.replace(keep.filter(entry => entry.node == log.node)) }
}
