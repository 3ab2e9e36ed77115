import random

// Sets slot 0's time to the version, so the result shows which change came last.
fn entry(version: Version, slot: Slot = 0) -> Entry {
  change = Change { slot, job: Job { owner: "ada", state: :running, cpu_seconds: version } }
  Entry { node: version % 3 + 1, page: 0, version, change }
}

fn page_after(changes: [Change]) -> Page {
  var page = Page.blank(0)
  for change in changes { page.apply(change) }
  page
}

fn page_at(version: Version) -> Page {
  page_after(List.filled_by(version, at => entry(at + 1)).filter_map(each => each.change))
}

test "entries in any order, even repeated, bring any image up to date" (
  changes: List<Change>,
  image_version: u8,
  seed: u8,
) {
  logged = List.filled_by(changes.size, at => {
    Entry { node: at % 3 + 1, page: 0, version: at + 1, change: changes[at] }
  })

  var entries = logged + logged.first_items(2), rng = random.new(seed)
  rng.shuffle(edit entries)
  image = page_after(changes.first_items(image_version))
  expect rebuild(image, entries) == page_after(changes)
}

test "it stops before an entry that's missing, damaged or disputed" {
  third: List<Entry> = each(
    [],
    [Entry { ..entry(3), change: none }],
    [entry(3), entry(3, slot: 1)],
    [entry(3), entry(3, slot: 1), entry(3)],
  )
  entries = [entry(4), entry(2)] + third + [entry(1)]
  expect rebuild(page_at(0), entries) == page_at(2)
  expect newest_version(entries) == 4
}

test "a gap that the image already covers doesn't matter" {
  expect rebuild(page_at(3), [entry(1), entry(4)]) == page_at(4)
}

expect rebuild(page_at(2), []) == page_at(2)
expect rebuild(page_at(0), [entry(Int.max_value())]) == page_at(0)
