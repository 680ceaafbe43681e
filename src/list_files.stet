// The files that the lists are written to.
import file_changes { Snapshot }
import file_details
import io
import ./condition { Condition }
import ./condition_file { ConditionFile }
import ./mailing_list { ListKind, MailingList }
import ./safe_file { NotAFile, SafeFile }
import ./saved
import ./sheet { Sheet }

const owner_only = 0o600

pub type ListFile {
  pub readonly kind: ListKind,
  pub readonly file: SafeFile,
  // The list that this run last wrote there.
  written: Frozen<MailingList?> = Frozen.of(none),
}

pub fn ListFile.new(kind: ListKind, take path: Path, name: Str) -> ListFile {
  ListFile { kind, file: SafeFile.new(path, name) }
}

// The lists that were named, which may be none.
pub type ListFiles {
  pub readonly files: List<ListFile>,
  // The file that was opened as the table, which is known even once it's been changed or renamed.
  table_stat: io.Stat,
  // Whether the latest write was refused, or left a list unwritten.
  is_in_doubt: Bool = false,
}

// Says that the list that's remembered for this file is the condition's.
spec fn ListFile.last_had(self, sheet: Sheet, condition: Condition) -> Bool {
  @written.value is some(last) and last == MailingList.of(@kind, sheet, condition)
}

pub type Freshness = not_asked_for | up_to_date | out_of_date

// This goes by what was written, and doesn't look at the files.
pub fn ListFiles.freshness(self, sheet: Sheet, condition: Condition) -> Freshness {
  claim (result == :up_to_date)
    == (not @is_in_doubt
      and not @files.is_empty()
      and every target in @files { target.last_had(sheet, condition) })

  if @is_in_doubt { return :out_of_date }
  if @files.all(target => target.written.value is none) { return :not_asked_for }
  is_current = @files.all(target => {
    target.written.value is some(last) and last == MailingList.of(target.kind, sheet, condition)
  })

  if is_current { :up_to_date } else { :out_of_date }
}

// What a list may never be written over.
pub table Reserved | words: Str {
  table            | "the table"
  condition        | "the condition's file"
  other_list       | "the other list"
  any_condition    | "a saved condition"
}

// Why no list can be written.
pub type Refusal = leads_to(name: Text, Reserved) | in_the_way(names: List<Text>) | disk(io.Error)

pub fn Refusal.message(self) -> Text {
  match self {
    :leads_to(name, reserved) =>
      "{name} leads to {reserved.words}, and a list needs a file of its own."
    :in_the_way(names) => "something else is in {names.join(" and ")}. Press o to overwrite {if names.size == 1 { "it" } else { "them" }}."
    :disk(error) => "{error}"
  }
}

// The table has to stay open for as long as lists are written. Otherwise, if it were removed, a new
// list could be given its inode and be taken for it.
pub fn ListFiles.open(
  take files: List<ListFile>,
  table_file: io.File,
  condition_file: ConditionFile,
) -> ListFiles {
  claim never uses files except [files.read]

  for at in 0..files.size { check_name(files, at, condition_file) }
  ListFiles { files, table_stat: table_file.stat() catch error { fail Refusal.disk(error) } }
}

// How many records went into a list, or why it wasn't written.
pub type Outcome = wrote(count: Size) | failed(io.Error)

// A list that's ready to be written, and what its file holds now.
data Draft { list: MailingList, bytes: List<u8>, seen: Snapshot }

// A file keeps its device and its inode when it's changed or renamed.
spec fn is_table(found: io.Stat?, opened: io.Stat) -> Bool {
  found is some(file) and file.device == opened.device and file.inode == opened.inode
}

// Returns an outcome for each list. If it fails, nothing was written. With `overwrites`, it may
// also replace what the write before it stopped at.
pub fn ListFiles.write(
  edit self,
  sheet: Sheet,
  condition: Condition,
  condition_file: ConditionFile,
  overwrites: Bool = false,
) -> List<Outcome> {
  // What's written is this condition's list, to the file that was named for it.
  claim before Snapshot.replace_if_unchanged(_, path, bytes) {
    any target in old @files {
      path == target.file.path
        and bytes == MailingList.of(target.kind, sheet, condition).text(sheet).bytes
    }
  }

  // That isn't the table or the condition's file. It's checked shortly before the write.
  claim before Snapshot.replace_if_unchanged(_, path, _) {
    io.is_same_file(path, condition_file.table_path) returned false
      and io.is_same_file(path, condition_file.file.path) returned false
  }

  // Nor is it the file that was opened as the table, whatever has been done to that since.
  claim before Snapshot.replace_if_unchanged(_, path, _) {
    any io.stat(at) returned found { at == path and not is_table(found, old @table_stat) }
  }

  // Nor is it anyone's saved condition.
  claim before Snapshot.replace_if_unchanged(seen, _, _) {
    if seen.bytes is some(bytes) { not saved.is_condition(bytes) }
  }

  // All that's ever written over is what this run last wrote there, the same bytes, or else a
  // conflict that the caller chose to overwrite.
  claim before Snapshot.replace_if_unchanged(seen, path, bytes) {
    any target in old @files {
      path == target.file.path and target.file.may_replace(seen, bytes, overwrites)
    }
  }

  claim if fails { Snapshot.replace_if_unchanged never called and @is_in_doubt }

  // The lists aren't trusted unless each of them was written.
  claim @is_in_doubt or Snapshot.replace_if_unchanged never failed
  claim @is_in_doubt or Snapshot.replace_if_unchanged.calls.size == @files.size
  claim @is_in_doubt or every target in @files { target.last_had(sheet, condition) }

  @is_in_doubt = true
  before = copy @files
  for edit target in @files { target.file.forget_conflict() }

  var drafts = List<Draft>(), is_blocked = false
  for at, target in before {
    invariant drafts.size == at
    invariant every i in 0..at {
      drafts[i].list == MailingList.of(before[i].kind, sheet, condition)
    }

    invariant is_blocked or every i in 0..at {
      before[i].file.may_replace(drafts[i].seen, drafts[i].bytes, overwrites)
    }

    check_name(before, at, condition_file)
    seen = target.look(@table_stat, condition_file) catch io.Error(error) {
      fail Refusal.disk(error)
    }

    list = MailingList.of(target.kind, sheet, condition)
    draft = Draft { bytes: list.text(sheet).into_bytes(), list, seen }
    if target.file.blocks(draft.seen, draft.bytes, overwrites) { is_blocked = true }
    drafts.push(draft)
  }

  if is_blocked {
    for at, draft in drafts {
      edit file = @files[at].file
      if file.is_taken(draft.seen, draft.bytes) { file.note_conflict(draft.seen) }
    }

    fail Refusal.in_the_way(@conflicts())
  }

  var outcomes = List<Outcome>(), has_failed = false
  for at, draft in take drafts {
    invariant Snapshot.replace_if_unchanged.calls.size == at
    invariant has_failed or Snapshot.replace_if_unchanged never failed
    invariant every i in 0..@files.size { @files[i].kind == before[i].kind }
    invariant has_failed or every i in 0..at { @files[i].last_had(sheet, condition) }

    outcome = @files[at].write(draft)
    if outcome is :failed(_) { has_failed = true }
    outcomes.push(outcome)
  }

  @is_in_doubt = has_failed
  outcomes
}

// Returns the names of the files that the latest write stopped at.
pub fn ListFiles.conflicts(self) -> List<Text> {
  @files.filter(target => target.file.has_conflict()).map(target => target.file.name)
}

pub fn ListFiles.report(self, outcomes: [Outcome]) -> Text {
  var sentences = List<Text>()
  for at, target in @files {
    sentences.push(match outcomes[at] {
      :wrote(count) => "Wrote {count.with_noun("{target.kind.name} record")} to {target.file.name}."
      :failed(error) => "The {target.kind.name} list wasn't written: {error}."
    })
  }

  sentences.join(" ")
}

pub fn ListFiles.report_refusal(self, refusal: Refusal) -> Text {
  unwritten = if @files is [only] { "The {only.kind.name} list wasn't" } else { "Neither list was" }
  "{unwritten} written: {refusal.message()}"
}

// Returns what the file holds. It fails if that's the table, renamed, or any saved condition.
fn ListFile.look(self, table_stat: io.Stat, condition_file: ConditionFile) -> Snapshot {
  found = io.stat(@file.path)
  if found is some(stat) and stat.is_same_file(table_stat) {
    fail Refusal.leads_to(@file.name, :table)
  }

  seen = @file.look() catch NotAFile(_) { fail io.error(@file.path, :not_file) }
  if condition_file.exists()
      and seen.bytes == condition_file.file.own_bytes.value
      and not io.exists(condition_file.file.path) {
    fail Refusal.leads_to(@file.name, :condition)
  }

  if seen.bytes is some(bytes) and saved.is_condition(bytes) {
    fail Refusal.leads_to(@file.name, :any_condition)
  }

  seen
}

fn ListFile.write(edit self, take draft: Draft) -> Outcome {
  // What's remembered is what was written, and only if that succeeded.
  claim if result is :wrote(count) {
    Snapshot.replace_if_unchanged(_, old @file.path, (old draft).bytes) returned _
      and @written.value == (old draft).list
      and @file.own_bytes.value == (old draft).bytes
      and count == (old draft).list.rows.size
  } else {
    @written.value == old @written.value and @file.own_bytes.value == old @file.own_bytes.value
  }

  @file.replace(draft.seen, take draft.bytes, owner_only) catch error { return :failed(error) }
  count = draft.list.rows.size
  @written = Frozen.of(take draft.list)
  :wrote(count)
}

fn check_name(files: [ListFile], at: Size, condition_file: ConditionFile) {
  target = files[at]
  reserved: Reserved = {
    if is_one_file(target.file.path, condition_file.table_path) {
      :table
    } else if is_one_file(target.file.path, condition_file.file.path) {
      :condition
    } else if files[..at].any(other => is_one_file(target.file.path, other.file.path)) {
      :other_list
    } else {
      return
    }
  } catch error {
    fail Refusal.disk(error)
  }

  fail Refusal.leads_to(target.file.name, reserved)
}

// Returns true if both paths lead to the same file, or would once it had been written.
fn is_one_file(first: Path, second: Path) -> Bool {
  if io.is_same_file(first, second) { return true }
  if io.stat(first) is not none or io.stat(second) is not none { return false }

  // is_within doesn't follow a link to a file that's missing, but a write does.
  (one, other) = (file_details.resolve_link(first), file_details.resolve_link(second))
  io.is_within(one, other) and io.is_within(other, one)
}
