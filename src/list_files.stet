// The files that the lists are written to.
import file_changes { Snapshot }
import io
import ./condition { Condition }
import ./condition_file { ConditionFile }
import ./mailing_list { ListKind, MailingList }
import ./reserved { Refusal }
import ./safe_file { Conflict, InTheWay, SafeFile }
import ./saved
import ./sheet { Sheet }

const owner_only = 0o600

pub type ListFile {
  pub readonly kind: ListKind,
  pub readonly file: SafeFile,
  // The list that this run last wrote there.
  written: Frozen<MailingList?> = Frozen.of(none),
}

pub fn ListFile.new(kind: ListKind, take path: Path, name: Str) -> ListFile {
  ListFile { kind, file: SafeFile.new(path, name) }
}

// The lists that were named, which may be none.
pub type ListFiles {
  pub readonly files: List<ListFile>,
  // The file that was opened as the table, which is known even once it's been changed or renamed.
  table_stat: io.Stat,
  // Whether the latest write was refused, or left a list unwritten.
  is_in_doubt: Bool = false,
}

// Says that the list that's remembered for this file is the condition's.
spec fn ListFile.last_had(self, sheet: Sheet, condition: Condition) -> Bool {
  @written.value is some(last) and last == MailingList.of(@kind, sheet, condition)
}

pub type Freshness = not_asked_for | up_to_date | out_of_date

// This goes by what was written, and doesn't look at the files.
pub fn ListFiles.freshness(self, sheet: Sheet, condition: Condition) -> Freshness {
  claim (result == :up_to_date)
    == (not @is_in_doubt
      and not @files.is_empty()
      and every list in @files { list.last_had(sheet, condition) })

  if @is_in_doubt { return :out_of_date }
  if @files.all(list => list.written.value is none) { return :not_asked_for }
  is_current = @files.all(list => {
    list.written.value is some(last) and last == MailingList.of(list.kind, sheet, condition)
  })

  if is_current { :up_to_date } else { :out_of_date }
}

// The table has to stay open for as long as lists are written. Otherwise, if it were removed, a new
// list could be given its inode and be taken for it.
pub fn ListFiles.open(
  take files: List<ListFile>,
  table_file: io.File,
  condition_file: ConditionFile,
) -> ListFiles {
  claim never uses files except [files.read]

  {
    for at, list in files {
      reserved.check_name(list.file, files_before(files, at), condition_file)
    }

    ListFiles { files, table_stat: table_file.stat() }
  } catch io.Error(error) {
    fail Refusal.disk(error)
  }
}

fn files_before(lists: [ListFile], at: Size) -> List<SafeFile> {
  lists[..at].map(list => list.file)
}

// How many records went into a list, or why it wasn't written.
pub type Outcome = wrote(count: Size) | failed(io.Error)

// A list that's ready to be written, and what its file holds now.
data Draft { contents: MailingList, bytes: List<u8>, seen: Snapshot, is_blocked: Bool }

// A file keeps its device and its inode when it's changed or renamed.
spec fn is_table(found: io.Stat?, opened: io.Stat) -> Bool {
  found is some(file) and file.device == opened.device and file.inode == opened.inode
}

// Returns an outcome for each list. If it fails, nothing was written. With `overwrites`, it may
// also replace what the write before it stopped at.
pub fn ListFiles.write(
  edit self,
  sheet: Sheet,
  condition: Condition,
  condition_file: ConditionFile,
  overwrites: Bool = false,
) -> List<Outcome> {
  // What's written is this condition's list, to the file that was named for it.
  claim before Snapshot.replace_if_unchanged(_, path, bytes) {
    any list in old @files {
      path == list.file.path
        and bytes == MailingList.of(list.kind, sheet, condition).text(sheet).bytes
    }
  }

  // That isn't the table or the condition's file. It's checked shortly before the write.
  claim before Snapshot.replace_if_unchanged(_, path, _) {
    io.is_same_file(path, condition_file.table_path) returned false
      and io.is_same_file(path, condition_file.file.path) returned false
  }

  // Nor is it the file that was opened as the table, whatever has been done to that since.
  claim before Snapshot.replace_if_unchanged(_, path, _) {
    any io.stat(at) returned found { at == path and not is_table(found, old @table_stat) }
  }

  // Nor is it anyone's saved condition.
  claim before Snapshot.replace_if_unchanged(seen, _, _) {
    if seen.bytes is some(bytes) { not saved.is_condition(bytes) }
  }

  // All that's ever written over is what this run last wrote there, the same bytes, or else a
  // conflict that the caller chose to overwrite.
  claim before Snapshot.replace_if_unchanged(seen, path, bytes) {
    any list in old @files {
      path == list.file.path and list.file.may_replace(seen, bytes, overwrites)
    }
  }

  claim if fails { Snapshot.replace_if_unchanged never called and @is_in_doubt }

  // The lists aren't trusted unless each of them was written.
  claim @is_in_doubt or Snapshot.replace_if_unchanged never failed
  claim @is_in_doubt or Snapshot.replace_if_unchanged.calls.size == @files.size
  claim @is_in_doubt or every list in @files { list.last_had(sheet, condition) }

  @is_in_doubt = true
  before = copy @files
  @forget_conflicts()
  drafts = draft_each(
    before, sheet, condition, condition_file, @table_stat, overwrites,
  ) catch io.Error(error) {
    fail Refusal.disk(error)
  }

  if drafts.any(draft => draft.is_blocked) {
    @note_conflicts(drafts)
    fail InTheWay {}
  }

  @write_each(drafts)
}

// Fails if any list's file is one that it may never replace, or can't be read.
fn draft_each(
  lists: [ListFile],
  sheet: Sheet,
  condition: Condition,
  condition_file: ConditionFile,
  table_stat: io.Stat,
  overwrites: Bool,
) -> List<Draft> {
  var drafts = List<Draft>()
  for at, list in lists {
    invariant drafts.size == at
    invariant every i in 0..at {
      drafts[i].contents == MailingList.of(lists[i].kind, sheet, condition)
    }

    invariant every i in 0..at {
      drafts[i].is_blocked or lists[i].file.may_replace(drafts[i].seen, drafts[i].bytes, overwrites)
    }

    invariant every i in 0..at {
      any io.stat(path) returned found {
        path == lists[i].file.path and not is_table(found, table_stat)
      }
    }

    // The proof passes without this, but only after a long search.
    invariant every i in 0..at {
      if drafts[i].seen.bytes is some(found) { not saved.is_condition(found) }
    }

    seen = reserved.look_at(list.file, files_before(lists, at), condition_file, table_stat)
    contents = MailingList.of(list.kind, sheet, condition)
    bytes = contents.text(sheet).into_bytes()
    is_blocked = list.file.blocks(seen, bytes, overwrites)
    drafts.push(Draft { contents, bytes, seen, is_blocked })
  }

  drafts
}

// Says that the same lists go to the same files.
spec fn has_same_places(lists: [ListFile], others: [ListFile]) -> Bool {
  lists.size == others.size and every i in 0..lists.size {
    lists[i].kind == others[i].kind and lists[i].file.path == others[i].file.path
  }
}

fn ListFiles.forget_conflicts(edit self) {
  claim has_same_places(@files, old @files)

  for edit list in @files { list.file.forget_conflict() }
}

// This includes a conflict that was to be overwritten, so that the next warning names it too.
fn ListFiles.note_conflicts(edit self, drafts: [Draft]) {
  for at, draft in drafts {
    edit file = @files[at].file
    if file.is_taken(draft.seen, draft.bytes) { file.note_conflict(draft.seen) }
  }
}

// If one list can't be written, the other still is.
fn ListFiles.write_each(edit self, take drafts: List<Draft>) -> List<Outcome> {
  var outcomes = List<Outcome>(), has_failed = false
  for at, draft in take drafts {
    invariant Snapshot.replace_if_unchanged.calls.size == at
    invariant has_failed or Snapshot.replace_if_unchanged never failed
    invariant has_same_places(@files, old @files)
    invariant has_failed or every i in 0..at { @files[i].written.value == (old drafts)[i].contents }

    outcome = @files[at].write(draft)
    if outcome is :failed(_) { has_failed = true }
    outcomes.push(outcome)
  }

  @is_in_doubt = has_failed
  outcomes
}

pub fn ListFiles.conflicts(self) -> List<Conflict> { @files.map(list => list.file.conflict) }

// Returns the names of the files that the latest write stopped at.
pub fn ListFiles.names_in_the_way(self) -> List<Text> {
  @files.filter(list => list.file.has_conflict()).map(list => list.file.name)
}

pub fn ListFiles.report(self, outcomes: [Outcome]) -> Text {
  var sentences = List<Text>()
  for at, list in @files {
    sentences.push(match outcomes[at] {
      :wrote(count) => "Wrote {count.with_noun("{list.kind.name} record")} to {list.file.name}."
      :failed(error) => "The {list.kind.name} list wasn't written: {error}."
    })
  }

  sentences.join(" ")
}

// Says that nothing was written, and why.
pub fn ListFiles.report_unwritten(self, reason: Str) -> Text {
  unwritten = if @files is [only] { "The {only.kind.name} list wasn't" } else { "Neither list was" }
  "{unwritten} written: {reason}"
}

fn ListFile.write(edit self, take draft: Draft) -> Outcome {
  // What's remembered is what was written, and only if that succeeded.
  claim if result is :wrote(count) {
    Snapshot.replace_if_unchanged(_, old @file.path, (old draft).bytes) returned _
      and @written.value == (old draft).contents
      and @file.own_bytes.value == (old draft).bytes
      and count == (old draft).contents.rows.size
  } else {
    @written.value == old @written.value and @file.own_bytes.value == old @file.own_bytes.value
  }

  @file.replace(draft.seen, take draft.bytes, owner_only) catch error { return :failed(error) }
  count = draft.contents.rows.size
  @written = Frozen.of(take draft.contents)
  :wrote(count)
}
