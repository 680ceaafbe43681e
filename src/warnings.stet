// Which warning is showing, about something else that's in the way of a save or of the lists. What
// is in the way is kept only by the files themselves, and warning_view.stet says when o counts.
import ./safe_file { Conflict }

// Whose file something else was found in.
pub type Subject = condition | lists

pub type Warning {
  pub readonly subject: Subject,
  // This tells it from every earlier warning, even one with the same words.
  pub readonly number: Int,
  // Whether it has been on the screen for long enough to be answered.
  pub readonly is_read: Bool = false,
}

// Only the latest warning shows, and only that one can be answered.
pub type Warnings {
  pub readonly latest: Warning? = none,
  // Each subject that has something in its way, whether or not that's showing, and how often that
  // was found to have changed again since the first warning.
  unsettled: Map<Subject, Int> = Map(),
  count: Int = 0,
}
  claim if @latest is some(shown) { shown.number == @count }

pub fn Warnings.new() -> Warnings { Warnings {} }

// Takes note of a save or a write, given what was in the way of each of its files before it and
// after it. Anything new gets a warning that hasn't been read.
pub fn Warnings.note(edit self, subject: Subject, before: [Conflict], after: [Conflict]) {
  is_showing = @latest?.subject == subject
  if after.all(conflict => conflict.value is none) {
    _ = @unsettled.swap_remove(subject)
    if is_showing { @latest = none }
  } else if after != before {
    @unsettled[subject] = if @unsettled.get(subject) is some(changes) { changes + 1 } else { 0 }
    @show(subject)
  } else if not is_showing {
    @show(subject)
  }
}

// Brings back a warning whose place was taken by a later one, once that has been settled.
pub fn Warnings.recall(edit self) {
  if @latest is none and @unsettled.keys().last() is some(subject) { @show(subject) }
}

fn Warnings.show(edit self, subject: Subject) {
  @count += 1
  @latest = Warning { subject, number: @count }
}

// Returns how often what a warning is about has changed again.
pub fn Warnings.changes(self, warning: Warning) -> Int {
  @unsettled.get(warning.subject) else panic("a warning goes once it's settled")
}

pub fn Warnings.mark_as_read(edit self) {
  if edit @latest is some(shown) { shown.is_read = true }
}

// Returns whose files an overwrite may replace.
pub fn Warnings.answerable(self) -> Subject? {
  if @latest is some(shown) and shown.is_read { shown.subject } else { none }
}
