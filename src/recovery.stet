// What happens when nodes die. Nothing is taken from a dead node's memory: the logs say how far
// each page got, and that's compared with the copies that are left.
part of cluster

// A page that lost its newest copy, with its entries from all the logs.
pub data Outage { entries: List<Entry> }

// Where the newest copies of the logged pages are, after a crash.
pub data Assessment { on_living_nodes: Int = 0, in_page_file: Int = 0, lost: List<PageNumber> = [] }

// Part of this node's log can't be read, so any page might be missing changes.
pub data BrokenLog { node: NodeNumber }

// The nodes lose their copies and their unlogged changes. Returns how many changes that was.
pub fn Cluster.crash(edit self, nodes: [NodeNumber]) -> (Int, Assessment) {
  dying = nodes.map(node => @index_of_living(node))
  var unlogged = 0
  for at in dying { unlogged += @nodes[at].die() }
  (unlogged, @assess())
}

// The node comes back with nothing in its memory, and goes on adding to its log.
pub fn Cluster.restart(edit self, node: NodeNumber) {
  edit restarted = @nodes[@index_of(node)]
  if restarted.is_up { fail Refused.node_up(node) }
  restarted.restart()
}

// Works out which pages have lost their newest copy, and takes just those out of service. It starts
// afresh each time, so nodes may also die during a recovery.
fn Cluster.assess(edit self) -> Assessment {
  var logs = @store.read_logs()
  if logs.broken.first() is some(node) {
    // The living nodes may have the only record of some changes.
    _ = @save_newest_copies()
    fail BrokenLog { node }
  }

  var assessment = Assessment {}
  @outages.clear()
  for page in logs.by_page.keys().sorted() {
    entries = logs.by_page.swap_remove(page) else panic("the page is one of the keys")
    newest = weave.newest_version(entries)
    if survives(@nodes, page, newest) {
      assessment.on_living_nodes += 1
    } else if @store.pages.read(page) is some(image) and image.version >= newest {
      // Any copies that are left are older, and mustn't be taken for the newest.
      for edit node in @nodes { node.drop_copy(page) }
      assessment.in_page_file += 1
    } else {
      @outages[page] = Outage { entries }
      assessment.lost.push(page)
    }
  }

  assessment
}

fn survives(nodes: [Node], page: PageNumber, newest: Version) -> Bool {
  nodes.any(node => node.version_of(page) is some(version) and version >= newest)
}
