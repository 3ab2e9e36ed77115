// What happens when nodes die. Nothing is taken from a dead node's memory: the logs say how far
// each page got, and that's compared with the copies that are left.
part of cluster

// A page that lost its newest copy, with its entries from all the logs. It has an obstacle once
// recovery has tried it and failed.
pub data Outage { entries: List<Entry>, obstacle: Obstacle? = none }

pub type Obstacle = gap(reached: Version, newest: Version) | no_image

// Where the image that a rebuild started from was.
pub type Origin = node(NodeNumber) | page_file | backup

// `logs` are those that the rebuild drew on.
pub data Rebuilt { origin: Origin, from: Version, to: Version, logs: List<NodeNumber> }

pub type Outcome = rebuilt(Rebuilt) | stopped(Obstacle)
pub data Recovered { page: PageNumber, outcome: Outcome }

// Where the newest copies of the logged pages are, after a crash.
pub data Assessment { on_living_nodes: Int = 0, in_page_file: Int = 0, lost: List<PageNumber> = [] }

// The nodes lose their copies and their unlogged changes. Returns how many changes that was.
pub fn Cluster.crash(edit self, nodes: [NodeNumber]) -> (Int, Assessment) {
  claim if succeeds { has_all_logged(@history) }

  dying = nodes.map(node => @index_of_living(node))
  @history = proof_only([])  // It starts again from what the logs have.
  var unlogged = 0
  for at in dying { unlogged += @nodes[at].die() }
  (unlogged, @assess())
}

// The node comes back with nothing in its memory, and goes on adding to its log.
pub fn Cluster.restart(edit self, node: NodeNumber) {
  edit restarted = @nodes[@index_of(node)]
  if restarted.is_up { fail Refused.node_up(node) }
  restarted.restart()
}

// Works out which pages have lost their newest copy, and takes just those out of service. It starts
// afresh each time, so nodes may also die during a recovery.
fn Cluster.assess(edit self) -> Assessment {
  // Every lost page is found. A page is only in service afterward, whether or not it was before, if
  // its best copy has all that the logs have of it.
  claim if succeeds {
    any Store.read_logs(_) returned logs {
      logs.broken.is_empty() and every page, entries in logs.by_page { @is_assessed(page, entries) }
    }
  }

  claim if succeeds { has_all_logged(@history) }

  // A page whose newest copy is in the page file stays in service too.
  claim if succeeds {
    every page, outage in @outages { is_not_in_file(page, outage.entries) }
  }

  @store.pages.check_before(:using_pages)
  var logs = @store.read_logs()
  logs.check_whole()

  var assessment = Assessment {}
  @history = proof_only([])
  @outages.clear()
  @waiting.clear()
  @left_in_file.clear()
  spec found = logs.by_page
  pages = logs.by_page.keys().sorted()
  for at, page in pages {
    invariant every other: PageNumber {
      if logs.by_page.get(other) is some(entries) {
        found.get(other) == entries and not @outages.has(other)
      } else if found.get(other) is some(entries) {
        @is_assessed(other, entries)
      } else {
        true
      }
    }

    invariant every entry in @history { not logs.by_page.has(entry.page) }
    invariant every other, entries in found {
      logs.by_page.has(other) or every entry in entries { @history.has(entry) }
    }

    invariant every done in pages[..at] { not logs.by_page.has(done) }
    invariant every lost, outage in @outages { is_not_in_file(lost, outage.entries) }

    entries = logs.by_page.swap_remove(page) else panic("the page is one of the keys")
    newest = weave.newest_version(entries)
    if survives(@nodes, page, newest) {
      assessment.on_living_nodes += 1
    } else if @store.pages.has(page, newest) {
      // Any copies that are left are older, and mustn't be taken for the newest.
      drop_copies_of(edit @nodes, page)
      @left_in_file.push(page)
      assessment.in_page_file += 1
    } else {
      @outages[page] = Outage { entries }
      @waiting.push_back(page)
      assessment.lost.push(page)
    }

    @history = proof_only(@history + found[page])
  }

  @stopped.retain(page => @outages.has(page))
  assessment
}

spec fn Cluster.is_assessed(self, page: PageNumber, entries: [Entry]) -> Bool {
  if @outages.get(page) is some(outage) {
    outage.entries == entries and @waiting.items().has(page)
  } else {
    every entry in entries { is_up_to_date(@nodes, @store.pages, page, entry.version) }
  }
}

// Whether the page file was asked for the newest of these versions, and didn't have it.
spec fn is_not_in_file(page: PageNumber, entries: [Entry]) -> Bool {
  any PageFile.has(_, number, version) returned false {
    number == page and version == weave.newest_version(entries)
  }
}

fn drop_copies_of(edit nodes: List<Node>, page: PageNumber) {
  claim nodes.size == old nodes.size
  claim every at, node in nodes {
    every other: PageNumber {
      node.version_of(other) == if other == page { none } else { (old nodes)[at].version_of(other) }
    }
  }

  for edit node in nodes { node.drop_copy(page) }
}

fn survives(nodes: [Node], page: PageNumber, newest: Version) -> Bool {
  nodes.any(node => node.version_of(page) is some(version) and version >= newest)
}

// The node rebuilds the lost pages, or just the first `limit` of them, so that other steps can come
// in between. Each is back in service as soon as it's rebuilt.
pub fn Cluster.recover(edit self, node: NodeNumber, limit: Int? = none) -> List<Recovered> {
  at = @index_of_living(node)
  @store.pages.check_before(:using_pages)
  var recovered = List<Recovered>()
  while recovered.size != limit and @waiting.pop_front() is some(page) {
    outcome = @recover_page(at, page)
    if outcome is :stopped(obstacle) {
      @outages[page].obstacle = obstacle
      @stopped.add(page)
    } else {
      _ = @stopped.swap_remove(page)
    }

    recovered.push(Recovered { page, outcome })
  }

  recovered
}

pub fn Cluster.waiting_count(self) -> Int { @waiting.size }

// The rebuilt page is only put in the node's memory. Its entries stay in the logs until a
// checkpoint has saved it, so nothing is lost if this node dies too.
fn Cluster.recover_page(edit self, at: Size, page: PageNumber) -> Outcome {
  // A page whose newest copy survives on a living node is never rebuilt.
  claim before weave.rebuild(image, entries) {
    image.number == page and is_outdated_everywhere(old @nodes, page, entries)
  }

  // It starts from the best surviving image, and is given all the entries that were found.
  claim before weave.rebuild(image, entries) {
    (every node in old @nodes { (node.version_of(page) else 0) <= image.version })
      and (any PageFile.read(_, number) returned saved {
        number == page and (saved?.version else 0) <= image.version
      })
      and is_from_node_or_file(image)
      and entries == (old @outages)[page].entries
  }

  // A page only goes back in service as it was rebuilt, and with all that the logs have of it.
  claim before Node.receive(_, received) {
    any weave.rebuild(_, _) returned rebuilt { rebuilt == received }
  }

  claim if succeeds and not @outages.has(page) {
    @nodes[at].version_of(page) is some(version)
      and every entry in (old @outages)[page].entries { entry.version <= version }
  }

  // Only a gap, or having no image at all, keeps it out.
  claim if succeeds {
    match result {
      :rebuilt(_) => not @outages.has(page)
      :stopped(:gap(reached, _)) => {
        (any weave.rebuild(_, _) returned rebuilt { rebuilt.version == reached })
          and any entry in (old @outages)[page].entries { entry.version > reached }
      }
      :stopped(:no_image) => {
        (every node in old @nodes { node.version_of(page) is none })
          and any PageFile.read(_, number) returned saved { number == page and saved is none }
      }
    }
  }

  entries = @outages[page].entries
  (image, origin) = @best_image(page) else return :stopped(:no_image)
  rebuilt = weave.rebuild(image, entries)
  (from, to, newest) = (image.version, rebuilt.version, weave.newest_version(entries))
  if to < newest { return :stopped(:gap(to, newest)) }

  logs = Set.of(entries.filter(entry => entry.version > from).map(entry => entry.node))
  _ = @outages.swap_remove(page)
  @nodes[at].receive(rebuilt)
  :rebuilt(Rebuilt { origin, from, to, logs: logs.keys().sorted() })
}

// Whether the page is one that a node has handed over, or that was read from the page file.
spec fn is_from_node_or_file(page: Page) -> Bool {
  (any Node.hand_over(_, _, _) returned handed { handed == page })
    or any PageFile.read(_, _) returned saved { saved == page }
}

// Returns the highest version among the living nodes' copies and the page file's image.
fn Cluster.best_image(edit self, page: PageNumber) -> (Page, Origin)? {
  claim if succeeds and result is some((image, _)) {
    image.number == page
      and (every node in old @nodes { (node.version_of(page) else 0) <= image.version })
      and every PageFile.read(_, _) returned saved { (saved?.version else 0) <= image.version }
  }

  saved = @store.pages.read(page)
  holder = newest_holder(@nodes, page) else return (try saved, :page_file)
  held = @nodes[holder].hand_over(page, edit @store)
  if saved is some(image) and image.version > held.version { return (image, :page_file) }
  (held, :node(@nodes[holder].number))
}

// Recovers what's still waiting, and takes a checkpoint. If every node is down, nobody can, and
// it's left to the next run.
pub fn Cluster.settle(edit self) -> List<Recovered> {
  node = @first_living() else {
    @store.pages.check_before(:using_pages)
    @store.check_logs()
    return []
  }

  recovered = @recover(node)
  _ = @checkpoint()
  recovered
}

// A broken log ends the run, and the living nodes may have the only record of what was in it. So
// they save every page that may leave them, which is all but those with changes for that log.
pub fn Cluster.rescue(edit self) {
  @store.insist_on_right_logs()
  for edit node in @nodes {
    _ = node.sync(edit @store) catch BrokenLog(_) { 0 }
    pages = node.page_numbers().filter(page => not node.has_unlogged_changes(page))
    _ = save_copies(edit node, pages, edit @store)
  }
}

// Counts the pages that recovery has tried and couldn't bring back.
pub fn Cluster.stopped_count(self) -> Int { @stopped.size }
