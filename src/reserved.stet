// The files that a list may never replace, even with o.
import file_changes { Snapshot }
import file_details
import io
import ./condition_file { ConditionFile }
import ./safe_file { NotAFile, SafeFile }
import ./saved

pub table Reserved | words: Str {
  table            | "the table"
  condition        | "the condition's file"
  other_list       | "the other list"
  any_condition    | "a saved condition"
}

// Why no list can be written.
pub type Refusal = leads_to(name: Text, Reserved) | disk(io.Error)

pub fn Refusal.message(self) -> Text {
  match self {
    :leads_to(name, other) => "{name} leads to {other.words}, and a list needs a file of its own."
    :disk(error) => "{error}"
  }
}

// Returns what a list's file holds, or fails if it has turned out to be reserved. `earlier` has the
// lists that were named before this one.
pub fn look_at(
  file: SafeFile,
  earlier: [SafeFile],
  condition_file: ConditionFile,
  table_stat: io.Stat,
) -> Snapshot {
  check_name(file, earlier, condition_file)

  // The file that was opened as the table may since have been renamed to the list's name.
  if io.stat(file.path) is some(stat) and stat.is_same_file(table_stat) {
    fail Refusal.leads_to(file.name, :table)
  }

  seen = file.look() catch NotAFile(_) { fail io.error(file.path, :not_file) }

  // So may the condition's file. The check after this one would refuse that too, but this tells the
  // user that it's their own file, and not just some saved condition.
  if has_moved_here(condition_file.file, seen) { fail Refusal.leads_to(file.name, :condition) }
  if seen.bytes is some(bytes) and saved.is_condition(bytes) {
    fail Refusal.leads_to(file.name, :any_condition)
  }

  seen
}

// This goes only by where the names lead, and it's the one check that's made at the start too.
pub fn check_name(file: SafeFile, earlier: [SafeFile], condition_file: ConditionFile) {
  if is_one_file(file.path, condition_file.table_path) { fail Refusal.leads_to(file.name, :table) }
  if is_one_file(file.path, condition_file.file.path) {
    fail Refusal.leads_to(file.name, :condition)
  }

  if earlier.any(other => is_one_file(file.path, other.path)) {
    fail Refusal.leads_to(file.name, :other_list)
  }
}

// Returns true if the file has gone from its own name, and what was seen is just what it held.
fn has_moved_here(file: SafeFile, seen: Snapshot) -> Bool {
  seen.bytes is not none and seen.bytes == file.own_bytes.value and not io.exists(file.path)
}

// Returns true if both paths lead to the same file, or would once it had been written.
fn is_one_file(first: Path, second: Path) -> Bool {
  if io.is_same_file(first, second) { return true }
  if io.stat(first) is not none or io.stat(second) is not none { return false }

  // is_within doesn't follow a link to a file that's missing, but a write does.
  (one, other) = (file_details.resolve_link(first), file_details.resolve_link(second))
  io.is_within(one, other) and io.is_within(other, one)
}
