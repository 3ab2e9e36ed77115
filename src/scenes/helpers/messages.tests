// What the commands print, where tests on several topics expect it.
import server/scenarios { CommandResult }

pub fn refusal(message: Str) -> CommandResult {
  CommandResult { exit_code: 3, stderr: "weave: {message}\n" }
}

pub fn broken_log(node: Int) -> CommandResult {
  refusal(
    "node {node}'s log is missing, cut short or past reading. "
      + "Put back a good copy, or run `weave salvage`."
  )
}

pub fn misfit(name: Str, reason: Str) -> CommandResult {
  refusal("\"{name}\" {reason}. Put back the right file, or run `weave salvage`.")
}

pub fn not_latest(file: Str) -> CommandResult {
  refusal("\"{file}\" isn't this store's latest backup")
}

pub const wrong_archive = refusal(
  `"changes.archive" is missing, past reading or not the right one, `
    + "so there's no telling what it lacks"
)

pub const created =
  "restore: created a store for 3 nodes and jobs 0 to 399, as it was at the backup"

pub const in_service = "restore: every page is in service"

pub const older_page_file = "salvage: the page file was an older copy, so later changes may be lost"
