// Loading and saving the condition's file.
import file_changes { Snapshot }
import io
import ./condition { Condition }
import ./safe_file { InTheWay, NotAFile, SafeFile }
import ./saved

const about_pipe = "that name leads to a pipe or a device, and not to a file"

pub type ConditionFile {
  pub readonly file: SafeFile,
  // The table's file, which a link could make the condition's name lead to at any time.
  pub readonly table_path: Path,
  // The condition that was last loaded or saved. With no file, that's an empty group.
  pub readonly condition: Condition,
  // Whether a save has since found something else there, or failed to read or write the file.
  is_in_doubt: Bool = false,
}
  claim every method {
    @file.path == old @file.path and @table_path == old @table_path
  }

pub type SaveProblem =
  | too_deep
  | unreadable
  | is_table
  | not_a_file
  | not_a_condition
  | disk(io.Error)

pub fn SaveProblem.message(self) -> Text {
  match self {
    :too_deep => "its groups are nested too deeply. Press t to tidy it."
    :unreadable => "it wouldn't open again as the same condition."
    :is_table => "that name now leads to the table, which is never written over."
    :not_a_file => "{about_pipe}. Move it away, and save again."
    :not_a_condition => "the file there isn't a saved condition. Move it away, and save again."
    :disk(error) => "{error}"
  }
}

// A file that's there has to hold a condition, so that a save can't replace some other file.
pub fn ConditionFile.open(
  take path: Path,
  name: Str,
  take table_path: Path,
  columns: [Text],
) -> ConditionFile {
  claim never uses files except [files.read]
  claim if succeeds {
    result.file.path == path
      and result.table_path == table_path
      and result.file.conflict.value is none
  }

  claim if succeeds and result.exists() {
    any io.read(from, _) returned bytes {
      from == path
        and result.file.own_bytes.value == bytes
        and saved.decode(bytes, columns) == result.condition
    }
  }

  file = SafeFile.load(path, name) catch NotAFile(_) { fail saved.Invalid { reason: about_pipe } }
  condition: Condition = match file.own_bytes.value {
    some(bytes) => saved.decode(bytes, columns)
    none => :group(:all_of, [])
  }

  ConditionFile { file, table_path, condition }
}

pub fn ConditionFile.name(self) -> Str { @file.name }

pub fn ConditionFile.exists(self) -> Bool { @file.own_bytes.value is not none }

// Returns true if, as far as the program has seen, the file would open as this condition.
pub fn ConditionFile.holds(self, condition: Condition) -> Bool {
  not @is_in_doubt and @condition == condition
}

// With `overwrites`, it may also replace what the save before it stopped at.
pub fn ConditionFile.save(
  edit self,
  condition: Condition,
  columns: [Text],
  overwrites: Bool = false,
) {
  // Work is never taken for saved when it wasn't.
  claim if succeeds {
    Snapshot.replace_if_unchanged returned _ and @condition == condition and @holds(condition)
  } else {
    @condition == old @condition and (@is_in_doubt or not old @is_in_doubt)
  }

  // Nor is what was saved before, once anything has gone wrong with the file.
  claim succeeds or fails :too_deep or fails :unreadable or not @holds(@condition)

  // What's written is this condition, to this file, and it opens as the same condition.
  claim before Snapshot.replace_if_unchanged(_, path, written) {
    path == old @file.path and saved.decode(written, columns) == condition
  }

  // It's not the table. That's checked shortly before the write, and not during it.
  claim before Snapshot.replace_if_unchanged(_, path, _) {
    io.is_same_file(path, old @table_path) returned false
  }

  // Nor is it a table or a letter, however that came to have this name.
  claim before Snapshot.replace_if_unchanged(seen, _, _) {
    if seen.bytes is some(bytes) { saved.is_condition(bytes) }
  }

  // All that's ever written over is what was opened or saved, the same bytes, or else a conflict
  // that was reported and that the caller chose to overwrite.
  claim before Snapshot.replace_if_unchanged(seen, _, written) {
    (old @file).may_replace(seen, written, overwrites)
  }

  claim if succeeds {
    any Snapshot.replace_if_unchanged(_, _, written) returned _ { @file.own_bytes.value == written }
  }

  // Stopping at someone else's work doesn't make it ours to write over.
  claim if fails { @file.own_bytes.value == old @file.own_bytes.value }

  // A new conflict is always reported, and is what was found in the file.
  claim if fails InTheWay(_) {
    any file_changes.snapshot(from, _) returned found {
      from == old @file.path and @file.conflict.value == found.bytes
    }
  } else {
    @file.conflict.value is none or @file.conflict.value == old @file.conflict.value
  }

  text = saved.encode(condition, columns) catch e {
    fail if e is saved.Unreadable(_) { SaveProblem.unreadable } else { SaveProblem.too_deep }
  }

  @is_in_doubt = true  // Whatever fails from here on, the file may no longer hold the condition.
  is_table = io.is_same_file(@file.path, @table_path) catch error { fail SaveProblem.disk(error) }
  if is_table { fail SaveProblem.is_table }

  seen = @file.look() catch e {
    fail match e {
      NotAFile(_) => SaveProblem.not_a_file
      io.Error(error) => SaveProblem.disk(error)
    }
  }

  is_blocked = @file.blocks(seen, text, overwrites)
  @file.forget_conflict()
  if seen.bytes is some(bytes) and not saved.is_condition(bytes) {
    fail SaveProblem.not_a_condition
  }

  if is_blocked {
    @file.note_conflict(seen)
    fail InTheWay {}
  }

  @file.replace(seen, text.into_bytes()) catch error { fail SaveProblem.disk(error) }
  @condition = condition
  @is_in_doubt = false
}
