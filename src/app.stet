// The state of the interface, and what the user can do to it.
import ./condition { Condition, Kind }
import ./condition_file { ConditionFile }
import ./form { Form }
import ./outline { Place }
import ./records_view { Position }
import ./sheet { Sheet }
import ./tidy
import ./workbench { Workbench }

// A test or a group that's being moved, and the condition without it.
pub data Hand { part: Condition, rest: Condition }

pub type Mode =
  | browsing
  | filling_in(Form)
  | holding(Hand)
  | changing_kind
  | removing
  | asking_to_save

pub data App {
  bench: Workbench,
  table_name: Text,
  column_widths: List<Int>,
  file: ConditionFile,
  mode: Mode = :browsing,
  // The highlighted line of the outline. That's where the held part is, if there is one.
  cursor: Place = [],
  // Where the cursor goes back to if a change is called off.
  home: Place = [],
  // What the last key did, or why it didn't.
  notice: Text = "",
  records_at: Position = Position {},
}

pub fn App.new(take sheet: Sheet, table_name: Str, take file: ConditionFile) -> App {
  column_widths = records_view.column_widths(sheet)
  App { bench: Workbench.new(sheet, file.condition), table_name, column_widths, file }
}

pub fn App.start_new_test(edit self) { @mode = :filling_in(Form {}) }

pub fn App.start_editing(edit self) {
  :test(test) =
    outline.part_at(@bench.condition, @cursor) else return @say("Only a test can be edited.")
  @mode = :filling_in(Form.editing(test, @bench.sheet.value))
}

// A finished test is held and not yet dropped, so that its effect is seen first.
pub fn App.advance_form(edit self) {
  :filling_in(form) = edit @mode else return
  test = form.advance(@bench.sheet.value) else return
  if form.is_edit {
    (rest, _) = outline.taken_out(@bench.condition, @cursor)
    @hold(Hand { part: :test(test), rest }, @cursor)
  } else {
    @hold(
      Hand { part: :test(test), rest: @bench.condition },
      outline.gap_near(@bench.condition, @cursor),
    )
  }
}

pub fn App.go_back_in_form(edit self) {
  :filling_in(form) = edit @mode else return
  if not form.go_back() { @mode = :browsing }
}

pub fn App.pick_up(edit self) {
  if @cursor.is_empty() { return @say("The outermost group can't be moved.") }
  (rest, part) = outline.taken_out(@bench.condition, @cursor)
  @hold(Hand { part, rest }, @cursor)
}

fn App.hold(edit self, take hand: Hand, take gap: Place) {
  @home = @cursor
  @bench.propose(outline.inserted(hand.rest, gap, hand.part))
  @cursor = gap
  @mode = :holding(hand)
}

pub fn App.is_previewing(self) -> Bool {
  match @mode {
    :browsing | :filling_in(_) | :asking_to_save => false
    :holding(_) | :changing_kind | :removing => true
  }
}

// Returns the condition that the cursor is in. What's about to be removed is still shown.
pub fn App.outlined(self) -> read Condition {
  if @mode is :removing { @bench.condition } else { @bench.proposal }
}

pub type Step = up | down | top | bottom

// Moves what's held to another gap.
pub fn App.carry(edit self, step: Step) {
  :holding(hand) = @mode else return
  gaps = outline.gaps(hand.rest)
  at = gaps.find(@cursor) else panic("what's held is always at a gap")
  to = match step {
    :up => max(at - 1, 0)
    :down => min(at + 1, gaps.size - 1)
    :top => 0
    :bottom => gaps.size - 1
  }

  @cursor = gaps[to]
  @bench.propose(outline.inserted(hand.rest, @cursor, hand.part))
}

table next_kind(kind: Kind) -> Kind {
  :all_of  => :any_of
  :any_of  => :none_of
  :none_of => :all_of
}

// Previews the next kind for the group at the cursor, or for the one that the cursor's test is in.
pub fn App.try_next_kind(edit self) {
  if @mode is :browsing { @home = @cursor }
  if outline.part_at(@bench.proposal, @cursor) is :test(_) { _ = @cursor.pop() }
  kind = next_kind(outline.kind_at(@bench.proposal, @cursor))
  @bench.propose(outline.with_kind(@bench.condition, @cursor, kind))
  @mode = :changing_kind
}

pub fn App.try_removing(edit self) {
  if @cursor.is_empty() { return @say("The outermost group can't be removed.") }
  @home = @cursor
  @bench.propose(outline.taken_out(@bench.condition, @cursor).0)
  @mode = :removing
}

// The new group differs in kind from the one around it, since otherwise it could never matter.
pub fn App.add_group(edit self) {
  around = outline.kind_at(@bench.condition, @cursor.first_items(max(@cursor.size - 1, 0)))
  @rearrange(
    outline.wrapped(@bench.condition, @cursor, if around == :all_of { :any_of } else { :all_of })
  )
  @say("Added a group. Move tests into it, or press k to change its kind.")
}

pub fn App.tidy(edit self) {
  tidied = tidy.tidy(@bench.condition)
  if tidied == @bench.condition { return @say("There's nothing to tidy.") }
  @rearrange(tidied)
  @cursor = []
  @say("Tidied. Every record has the same result as before.")
}

// Makes a change that needs no preview.
fn App.rearrange(edit self, take condition: Condition) {
  proved require tidy.is_equivalent(condition, @bench.condition)

  @bench.propose(condition)
  @bench.accept()
}

// Makes the change that's being previewed.
pub fn App.confirm(edit self) {
  @say("Done: {@bench.preview.gained.size} gained, {@bench.preview.lost.size} lost.")
  @bench.accept()
  @cursor = outline.nearest_place(@bench.condition, @cursor)
  @mode = :browsing
}

pub fn App.call_off(edit self) {
  @bench.withdraw()
  @cursor = @home
  @mode = :browsing
  @say("Nothing was changed.")
}

pub fn App.undo(edit self) {
  @say(if @bench.undo() { "Undone. Press r to redo it." } else { "There's nothing to undo." })
  @cursor = outline.nearest_place(@bench.condition, @cursor)
}

pub fn App.redo(edit self) {
  @say(if @bench.redo() { "Redone." } else { "There's nothing to redo." })
  @cursor = outline.nearest_place(@bench.condition, @cursor)
}

pub fn App.has_unsaved_changes(self) -> Bool { @bench.condition != @file.condition }

// Returns false if it couldn't be saved.
pub fn App.save(edit self) -> Bool {
  @file.save(@bench.condition, @bench.sheet.columns) catch problem {
    @say("Not saved: {problem.message()}")
    return false
  }

  @say("Saved the condition and its sentence in {@file.name}.")
  true
}

// Returns true if the program can end now, and otherwise asks about the unsaved changes.
pub fn App.request_quit(edit self) -> Bool {
  if @is_previewing() { @call_off() }
  if not @has_unsaved_changes() { return true }
  @mode = :asking_to_save
  false
}

fn App.say(edit self, notice: Str) { @notice = notice }
