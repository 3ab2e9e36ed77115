// Notices if the page file is overwritten or replaced during a run. A caller only says what it's
// about to do, and `check_before` knows what that relies on. Saving a page or a header needs no
// call of its own.
part of page_file

pub type Intent =
  // Trusting what the file has, in a step or at the end of a run.
  | using_pages
  // Doing what the next run will rely on, such as cutting the logs or naming a backup.
  | lasting_change
  // Letting these pages' entries go, with no copy on a node to compare the file with.
  | dropping_entries([PageNumber])

// This is inline so that a step only pays for its own case.
pub inline fn PageFile.check_before(self, intent: Intent) {
  match intent {
    :using_pages => @check_not_overwritten()
    :lasting_change => {
      // What this run saved is in the file that it opened, so it can't vouch for any other.
      if not @is_in_place() {
        fail error.other(`the page file was replaced while in use. Put back the right "pages".`)
      }

      @check_not_overwritten()
    }
    :dropping_entries(pages) => for number in pages { @check_still_saved(number) }
  }
}

// Whether this is still the file that the next run would open.
fn PageFile.is_in_place(self) -> Bool {
  @home.open().stat(file_name) is some(named) and named.is_same_file(@file.stat())
}

// Any whole copy from before the latest change has another stamp, or lacks the last page that was
// saved. Mere damage to a page passes.
fn PageFile.check_not_overwritten(self) {
  // A store is stamped before its first step.
  if not @roll.stamp.is_set() { return }
  var expected = List<u8>()
  @roll.stamp.encode(edit expected)
  if @file.read_exact(stamp_offset, expected.size) != expected { fail overwritten() }
  if @last_saved is some(number) { @check_still_saved(number) }
}

// Fails if the file has an older image of the page than this run saved.
fn PageFile.check_still_saved(self, number: PageNumber) {
  version = @saved.get(number) else return
  if read_page(@file, number) is some(page) and page.version < version { fail overwritten() }
}

fn overwritten() -> error.Error {
  stamp.fault(
    [file_name],
    "isn't the page file as this run left it. Put back the right file, or run `weave restore`.",
  )
}
