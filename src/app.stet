// The state of the interface, and what the user can do to it.
import ./condition { Condition }
import ./form { Form }
import ./outline { Place }
import ./records_view { Position }
import ./sheet { Sheet }
import ./workbench { Workbench }

// A test or a group that's being moved, and the condition without it.
pub data Hand { part: Condition, rest: Condition }

pub type Mode = browsing | filling_in(Form) | holding(Hand)

pub data App {
  bench: Workbench,
  table_name: Text,
  mode: Mode = :browsing,
  // The highlighted line of the outline. That's where the held part is, if there is one.
  cursor: Place = [],
  // Where the cursor goes back to if a change is called off.
  home: Place = [],
  // What the last key did, or why it didn't.
  notice: Text = "",
  records_at: Position = Position {},
}

pub fn App.new(take sheet: Sheet, table_name: Str, condition: Condition) -> App {
  App { bench: Workbench.new(sheet, condition), table_name }
}

pub fn App.start_new_test(edit self) { @mode = :filling_in(Form {}) }

pub fn App.start_editing(edit self) {
  :test(test) =
    outline.part_at(@bench.condition, @cursor) else return @say("Only a test can be edited.")
  @mode = :filling_in(Form.editing(test, @bench.sheet.value))
}

// A finished test is held and not yet dropped, so that its effect is seen first.
pub fn App.advance_form(edit self) {
  :filling_in(form) = edit @mode else return
  test = form.advance(@bench.sheet.value) else return
  if form.is_edit {
    (rest, _) = outline.taken_out(@bench.condition, @cursor)
    @hold(Hand { part: :test(test), rest }, @cursor)
  } else {
    @hold(
      Hand { part: :test(test), rest: @bench.condition },
      outline.gap_near(@bench.condition, @cursor),
    )
  }
}

pub fn App.go_back_in_form(edit self) {
  :filling_in(form) = edit @mode else return
  if not form.go_back() { @mode = :browsing }
}

pub fn App.pick_up(edit self) {
  if @cursor.is_empty() { return @say("The outermost group can't be moved.") }
  (rest, part) = outline.taken_out(@bench.condition, @cursor)
  @hold(Hand { part, rest }, @cursor)
}

fn App.hold(edit self, take hand: Hand, take gap: Place) {
  @home = @cursor
  @bench.propose(outline.inserted(hand.rest, gap, hand.part))
  @cursor = gap
  @mode = :holding(hand)
}

pub fn App.is_previewing(self) -> Bool {
  match @mode {
    :browsing | :filling_in(_) => false
    :holding(_) => true
  }
}

pub type Step = up | down | top | bottom

// Moves what's held to another gap.
pub fn App.carry(edit self, step: Step) {
  :holding(hand) = @mode else return
  gaps = outline.gaps(hand.rest)
  at = gaps.find(@cursor) else panic("what's held is always at a gap")
  to = match step {
    :up => max(at - 1, 0)
    :down => min(at + 1, gaps.size - 1)
    :top => 0
    :bottom => gaps.size - 1
  }

  @cursor = gaps[to]
  @bench.propose(outline.inserted(hand.rest, @cursor, hand.part))
}

// Makes the change that's being previewed.
pub fn App.confirm(edit self) {
  @say("Done: {@bench.preview.gained.size} gained, {@bench.preview.lost.size} lost.")
  @bench.accept()
  @mode = :browsing
}

pub fn App.call_off(edit self) {
  @bench.withdraw()
  @cursor = @home
  @mode = :browsing
  @say("Nothing was changed.")
}

fn App.say(edit self, notice: Str) { @notice = notice }
