// The warning that something else is in the way of a save, or of the lists.

// Whose file something else was found in.
pub type Subject = condition | lists

// For each of a subject's files, what's in the way there, if anything is.
pub type Conflicts = List<Frozen<List<u8>?>>

pub type Warning {
  pub readonly subject: Subject,
  pub readonly conflicts: Conflicts,
  // This tells it from every earlier warning, even one with the same words.
  pub readonly number: Int,
  // How often the files were found to have changed again since the first warning about them.
  pub readonly changes: Int,
  // Whether it has been on the screen for long enough to be answered.
  pub readonly is_read: Bool = false,
}

// Only the latest warning shows, and only that one can be answered.
pub type Warnings {
  pub readonly latest: Warning? = none,
  // What was last said of each subject that isn't settled, whether or not that's showing.
  unsettled: Map<Subject, Warning> = Map(),
  count: Int = 0,
}

pub fn Warnings.new() -> Warnings { Warnings {} }

// Takes note of what's now in the way. Anything new gets a warning that hasn't been read.
pub fn Warnings.update(edit self, subject: Subject, take conflicts: Conflicts) {
  if @latest is some(shown) and shown.subject == subject {
    if shown.conflicts == conflicts { return }
    @latest = none
  }

  before = @unsettled.swap_remove(subject)
  if conflicts.all(conflict => conflict.value is none) { return }
  changes = match before {
    none => 0
    some(earlier) if earlier.conflicts == conflicts => earlier.changes
    some(earlier) => earlier.changes + 1
  }

  @count += 1
  warning = Warning { subject, conflicts, number: @count, changes }
  @unsettled[subject] = warning
  @latest = warning
}

pub fn Warnings.mark_as_read(edit self) {
  if edit @latest is some(shown) { shown.is_read = true }
}

// Returns whose files an overwrite may replace.
pub fn Warnings.answerable(self) -> Subject? {
  if @latest is some(shown) and shown.is_read { shown.subject } else { none }
}
