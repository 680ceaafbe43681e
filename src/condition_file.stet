// Loading and saving the condition's file.
import io
import ./condition { Condition }
import ./saved

pub type ConditionFile {
  path: Path,
  pub readonly name: Text,
  // What the file held when it was last seen, or none if there was no file.
  contents: Frozen<List<u8>?>,
  // The condition that was last loaded or saved. With no file, that's an empty group.
  pub readonly condition: Condition,
}

pub type SaveProblem = too_deep | unreadable | changed_elsewhere | disk(io.Error)

pub fn SaveProblem.message(self) -> Text {
  match self {
    :too_deep => "its groups are nested too deeply. Press t to tidy it."
    :unreadable => "it wouldn't open again as the same condition."
    :changed_elsewhere => "something else has changed the file. Save again to replace it."
    :disk(error) => "{error}"
  }
}

// A file that's there has to hold a condition, so that a save can't replace some other file.
pub fn ConditionFile.open(take path: Path, name: Str, columns: [Text]) -> ConditionFile {
  bytes = io.read(path) catch io.Error { reason: :missing, .. } {
    return ConditionFile { path, name, contents: Frozen.of(none), condition: :group(:all_of, []) }
  }

  condition = saved.decode(bytes, columns)
  ConditionFile { path, name, contents: Frozen.of(bytes), condition }
}

pub fn ConditionFile.exists(self) -> Bool { @contents.value is not none }

pub fn ConditionFile.save(edit self, condition: Condition, columns: [Text]) {
  // Work is never taken for saved when it wasn't.
  claim if succeeds {
    io.update returned _ and @condition == condition
  } else {
    @condition == old @condition
  }

  text = saved.encode(condition, columns) catch e {
    fail if e is saved.Unreadable(_) { SaveProblem.unreadable } else { SaveProblem.too_deep }
  }

  var found: List<u8>? = none
  io.update(@path, wait: 2s, current => {
    if current is some(bytes)
        and not (@contents.value is some(known) and known == bytes)
        and bytes != text.bytes {
      found = copy bytes
      fail SaveProblem.changed_elsewhere
    }

    copy text.bytes
  }) catch e {
    match e {
      io.Error(error) => fail SaveProblem.disk(error)
      SaveProblem(problem) => {
        // The user has now been told, so the next save may replace it.
        @contents = Frozen.of(found)
        fail problem
      }
    }
  }

  @contents = Frozen.of(text.into_bytes())
  @condition = condition
}
