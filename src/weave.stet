// Weaves one page's entries from all the logs into an image of that page. The logs share no clock,
// so only the versions put the entries in order.
import ./job { Job }
import ./node_log { Entry }
import ./page { Change, Page, Slot, Version, slots_per_page }

// The change that the logs give for a version. There's a gap, and so none, if no entry has that
// version, or its entry is damaged, or two entries disagree about it.
spec fn logged_change(entries: [Entry], version: Int) -> Change? {
  first = entries.first_where(entry => entry.version == version) else return none
  is_agreed = every entry in entries { entry.version != version or entry.change == first.change }
  if is_agreed { first.change } else { none }
}

// What a slot holds at a version: its latest change up to there, or else what the image has.
spec fn job_in(image: Page, entries: [Entry], version: Int, slot: Slot) -> Job? {
  if version <= image.version { return image.jobs[slot] }
  if logged_change(entries, version) is some(change) and change.slot == slot { return change.job }
  job_in(image, entries, version - 1, slot)
}

// Brings the image forward as far as the entries allow. They may come in any order.
pub fn rebuild(image: Page, entries: [Entry]) -> Page {
  require entries.all(entry => entry.page == image.number)
  claim result.number == image.number and result.version >= image.version

  // Each change is applied to the version just before its own, so none is out of order or repeated.
  claim before Page.apply(page, change) { logged_change(entries, page.version + 1) == change }
  claim every slot in 0..slots_per_page {
    result.jobs[slot] == job_in(image, entries, result.version, slot)
  }

  // It never passes a gap, and nothing else stops it.
  claim every version in image.version + 1..=result.version {
    any entry in entries { entry.version == version and entry.change is not none }
  }

  claim logged_change(entries, result.version + 1) is none

  changes = changes_by_version(entries)
  var page = copy image
  while changes.get(page.version + 1) is some(some(change)) { page.apply(change) }

  page
}

fn changes_by_version(entries: [Entry]) -> Map<Version, Change?> {
  claim every version: Version {
    (result.get(version) else none) == logged_change(entries, version)
  }

  var changes = Map<Version, Change?>()
  for at, entry in entries {
    invariant every version: Version {
      changes.has(version) == entries[..at].any(done => done.version == version)
        and (changes.get(version) else none) == logged_change(entries[..at], version)
    }

    is_disputed = changes.get(entry.version) is some(known) and known != entry.change
    changes[entry.version] = if is_disputed { none } else { entry.change }
  }

  changes
}

// The highest version that any log has heard of.
pub fn newest_version(entries: [Entry]) -> Version {
  claim every entry in entries { entry.version <= result }
  claim result == 0 or any entry in entries { entry.version == result }

  entries.max_by(entry => entry.version)?.version else 0
}
