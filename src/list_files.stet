// The files that the lists are written to.
import file_details
import io
import ./condition_file { ConditionFile }
import ./mailing_list { ListKind }

pub type ListFile { pub readonly kind: ListKind, path: Path, pub readonly name: Text }

pub fn ListFile.new(kind: ListKind, take path: Path, name: Str) -> ListFile {
  ListFile { kind, path, name }
}

// The lists that were named, which may be none.
pub type ListFiles { pub readonly files: List<ListFile> = [] }

// What a list may never be written over.
pub table Reserved | words: Str {
  table            | "the table"
  condition        | "the condition's file"
  other_list       | "the other list"
}

// Why no list can be written.
pub type Refusal = leads_to(name: Text, Reserved) | disk(io.Error)

pub fn Refusal.message(self) -> Text {
  match self {
    :leads_to(name, reserved) =>
      "{name} leads to {reserved.words}, and a list needs a file of its own."
    :disk(error) => "{error}"
  }
}

pub fn ListFiles.unnamed() -> ListFiles { ListFiles {} }

pub fn ListFiles.open(take files: List<ListFile>, saved: ConditionFile) -> ListFiles {
  claim never uses files except [files.read]

  for at in 0..files.size { check_name(files, at, saved) }
  ListFiles { files }
}

fn check_name(files: [ListFile], at: Size, saved: ConditionFile) {
  file = files[at]
  reserved: Reserved = {
    if is_one_file(file.path, saved.table) {
      :table
    } else if is_one_file(file.path, saved.path) {
      :condition
    } else if files[..at].any(other => is_one_file(file.path, other.path)) {
      :other_list
    } else {
      return
    }
  } catch error {
    fail Refusal.disk(error)
  }

  fail Refusal.leads_to(file.name, reserved)
}

// Returns true if both paths lead to the same file, or would once it had been written.
fn is_one_file(first: Path, second: Path) -> Bool {
  if io.is_same_file(first, second) { return true }
  if io.stat(first) is not none or io.stat(second) is not none { return false }

  // is_within doesn't follow a link to a file that's missing, but a write does.
  (one, other) = (file_details.resolve_link(first), file_details.resolve_link(second))
  io.is_within(one, other) and io.is_within(other, one)
}
