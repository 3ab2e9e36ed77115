// The folder that holds a table: the page file and one log for each node.
import error
import io
import ./home { Home }
import ./node_log { Entry, NodeLog }
import ./page { PageNumber }
import ./page_file { Mended, NodeNumber, PageFile, Shape, max_nodes }
import ./stamp { Misfit, Roll, Seal, Token }

// Other runs are kept out for as long as this is open.
pub type Store {
  lock: io.Lock,
  pub pages: PageFile,
  pub readonly logs: List<NodeLog>,

  // How the logs were found when it was opened. One that has no seal to read is in neither.
  accepted: Map<NodeNumber, Seal> = Map(),
  refused: Map<NodeNumber, Misfit> = Map(),
}

fn lock_folder(folder: io.Folder) -> io.Lock {
  folder.lock(0s) catch io.Error { reason: :busy, .. } {
    fail error.other("the store is in use by another run")
  }
}

fn logs_in(home: Home, nodes: NodeNumber) -> List<NodeLog> {
  List.filled_by(nodes, at => NodeLog.of(home, at + 1))
}

// The page file comes last, so a store that was only partly made can be created again.
pub fn create(path: Path, shape: Shape) {
  io.make_folders(path)
  home = Home.at(path)
  folder = home.open()
  _lock = lock_folder(folder)
  logs = logs_in(home, shape.nodes)
  if page_file.exists_in(folder) or logs.any(log => log.exists() and not log.head().is_blank) {
    fail error.other("there's already a store in that folder")
  }

  roll = Roll.fresh(shape.nodes)
  for at, log in logs {
    log.replace([], Seal { stamp: roll.stamp, token: roll.logs[at].token })
  }

  page_file.create(folder, shape, roll)
}

// Mends any damage that keeps the store from being opened. This is only for salvage.
pub fn mend(path: Path) -> Mended {
  home = Home.at(path)
  folder = home.open()
  _lock = lock_folder(folder)
  names = folder.list_names()
  logs = logs_in(home, max_nodes)
  nodes = logs.last_where(log => names.has(log.name()))?.node else 0
  page_file.mend(folder, Roll.guess(logs[..nodes].map(log => log.head().seal)))
}

// Fails, and changes nothing, if a file doesn't belong.
pub fn Store.open(path: Path) -> Store {
  store = Store.inspect(path)
  if store.refusal() is some(refusal) { fail refusal }
  store.pages.finish_batch()
  store
}

// A log that doesn't belong is taken to be missing.
pub fn Store.open_to_salvage(path: Path) -> Store {
  store = Store.inspect(path)
  store.pages.finish_batch()
  store
}

fn Store.inspect(path: Path) -> Store {
  home = Home.at(path)
  lock = lock_folder(home.open())
  pages = PageFile.open(home)
  logs = logs_in(home, pages.shape.nodes)
  var accepted = Map<NodeNumber, Seal>(), refused = Map<NodeNumber, Misfit>()
  for log in logs {
    head = log.head()
    seal = head.seal else continue
    match pages.roll.judge(seal, head.has_grown) {
      :own => accepted[log.node] = seal
      :refused(misfit) => refused[log.node] = misfit
    }
  }

  Store { lock, pages, logs, accepted, refused }
}

// Names the file that doesn't belong. If no log agrees with the page file, that may be the one.
fn Store.refusal(self) -> error.Error? {
  log = try @logs.first_where(each => @refused.has(each.node))
  misfit = @refused[log.node]
  if @accepted.is_empty() and @refused.size > 1 {
    stamp.refusal([page_file.file_name], :foreign)
  } else if @accepted.is_empty() and misfit is :foreign | :unstamped {
    stamp.refusal([log.name(), page_file.file_name], :foreign)
  } else {
    stamp.refusal([log.name()], misfit)
  }
}

// Lists each log that was accepted under its own token. This has to come before any other change,
// which might take away the grounds for accepting it. It also stamps a store that has no stamp.
pub fn Store.adopt_logs(edit self) {
  var listings = copy @pages.roll.logs
  for node, seal in @accepted { listings[node - 1].token = seal.token }
  if listings != @pages.roll.logs or not @pages.roll.stamp.is_set() { @pages.restamp(listings) }
}

// The entries of all the logs. `broken` lists the nodes whose logs may have had more.
pub data Logs { by_page: Map<PageNumber, List<Entry>> = Map(), broken: List<NodeNumber> = [] }

spec fn is_filed_by_page(by_page: Map<PageNumber, List<Entry>>) -> Bool {
  every page, entries in by_page {
    every entry in entries { entry.page == page }
  }
}

pub fn Store.read_logs(self) -> Logs {
  claim if succeeds { is_filed_by_page(result.by_page) }

  // Every log is read, and one that isn't whole is reported.
  claim if succeeds {
    every log in @logs {
      result.broken.has(log.node)
        or any NodeLog.scan(scanned, _, _) returned true { scanned == log }
    }
  }

  var found = Logs {}
  for log in @logs {
    is_whole = not @refused.has(log.node) and log.scan(@pages.shape.pages, entry => {
      found.by_page.get_or_insert(entry.page, []).push(entry)
    })

    if not is_whole { found.broken.push(log.node) }
  }

  found
}

// Cuts each log down to its own share of these entries.
pub fn Store.cut_logs(edit self, keep: [Entry]) {
  claim before NodeLog.replace(log, entries, _) {
    every entry in keep { entry.node != log.node or entries.has(entry) }
  }

  claim before NodeLog.replace(_, _, _) { PageFile.is_in_place returned true }

  @pages.check_in_place()
  roll = @pages.roll
  var listings = copy roll.logs
  for at, log in @logs {
    (head, share) = (log.head(), keep.filter(entry => entry.node == log.node))
    is_current = head.seal is some(seal) and roll.is_current(at, seal)
    if is_current and head.is_blank and share.is_empty() { continue }
    if not is_current { listings[at].token = Token.fresh() }
    log.replace(share, Seal { stamp: roll.stamp, token: listings[at].token })
  }

  if listings != roll.logs { @pages.restamp(listings) }
}
