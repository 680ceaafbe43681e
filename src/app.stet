// The state of the interface, and what the user can do to it.
import ./column_test { Test }
import ./condition { Condition, Kind, tests_in }
import ./condition_file { ConditionFile, SaveProblem }
import ./form { Form }
import ./list_files { Freshness, ListFiles }
import ./outline { Place, copies, has_new_kind, is_put_in }
import ./records_view { Position }
import ./reserved { Refusal }
import ./safe_file { Conflict }
import ./sheet { Sheet }
import ./subsequence { is_subsequence }
import ./tidy
import ./warnings { Subject, Warnings }
import ./workbench { Workbench, is_one_step_before }

// Whether what's held is a new test, stands in for a test that's being edited, or is being moved.
pub type Origin = added | replaces(Condition) | moved

// A test or a group that's held, and the condition without it.
pub data Hand { part: Condition, rest: Condition, origin: ProofOnly<Origin> }

// Says that the hand has all of the condition, but for an edited test that was at `home`.
spec fn comes_from(hand: Hand, condition: Condition, home: [Size]) -> Bool {
  match hand.origin {
    :added => hand.rest == condition
    :replaces(edited) => is_put_in(condition, hand.rest, edited, home)
    :moved => is_put_in(condition, hand.rest, hand.part, home)
  }
}

pub type Mode =
  | browsing
  | filling_in(Form)
  | holding(Hand)
  | changing_kind
  | removing
  | asking_before_quitting

// The views can change only the notice and the scrolling, except through the methods below.
pub type App {
  pub readonly bench: Workbench,
  pub readonly table_name: Text,
  pub readonly column_widths: List<Int>,
  pub readonly condition_file: ConditionFile,
  pub readonly lists: ListFiles,
  // This takes a look at every record, so it's kept and not worked out for each frame.
  pub readonly freshness: Freshness,
  pub readonly mode: Mode = :browsing,
  // The highlighted line of the outline. That's where the held part is, if there is one.
  pub readonly cursor: Place = [],
  // Where the cursor goes back to if a change is called off.
  home: Place = [],
  pub readonly warnings: Warnings = Warnings.new(),
  // What the last key did, or why it didn't.
  pub notice: Text = "",
  pub records_at: Position = Position {},
}
  // The lists, the table's marks and the sentence are all drawn from the proposal. So it has to be
  // the condition itself, or else just the change that the mode and the cursor show.
  claim match @mode {
    :browsing | :filling_in(_) | :asking_before_quitting => @bench.proposal == @bench.condition
    :holding(hand) => is_put_in(@bench.proposal, hand.rest, hand.part, @cursor)
      and comes_from(hand, @bench.condition, @home)
    :changing_kind => any kind: Kind {
      has_new_kind(@bench.proposal, @bench.condition, @cursor, kind)
    }
    :removing => any part: Condition { is_put_in(@bench.condition, @bench.proposal, part, @cursor) }
  }
  // What the screen says of the lists is always about the condition as it is now.
  claim @freshness == @lists.freshness(@bench.sheet.value, @bench.condition)
  // A warning lasts only while what an overwrite would replace stays just as it was.
  claim every method {
    if (@warnings.latest, old @warnings.latest) is (some(warning), some(earlier))
        and warning.number == earlier.number {
      warning.subject == earlier.subject and match warning.subject {
        :condition => @condition_file.file.conflict == old @condition_file.file.conflict
        :lists => @lists.conflicts() == (old @lists).conflicts()
      }
    }
  }
  // Having read one warning never counts for another, or for a file that has changed since.
  claim every method except [mark_warning_as_read] {
    @warnings.answerable() is none or @warnings.latest == old @warnings.latest
  }
  // Nothing else changes the condition, so it stays as it was until what's held is dropped.
  claim every method except [confirm, add_group, tidy, undo, redo, change] {
    @bench.condition == old @bench.condition and @bench.has_history_of(old @bench)
  }
  // Every change is one step to undo. `change` says so itself, since undo and redo use it too.
  claim every method except [undo, redo, change] {
    @bench.condition == old @bench.condition
      or @bench.earlier() == (old @bench).earlier() + [old @bench.condition]
  }

pub fn App.new(
  take sheet: Sheet,
  table_name: Str,
  take condition_file: ConditionFile,
  take lists: ListFiles,
) -> App {
  claim result.bench.condition == condition_file.condition and result.mode is :browsing

  column_widths = records_view.column_widths(sheet)
  bench = Workbench.new(sheet, condition_file.condition)
  freshness = freshness_of(lists, bench)
  App { bench, table_name, column_widths, condition_file, lists, freshness }
}

// A preview doesn't count.
fn freshness_of(lists: ListFiles, bench: Workbench) -> Freshness {
  lists.freshness(bench.sheet.value, bench.condition)
}

// During a change, the cursor is the change's own, and stays where it is.
pub fn App.highlight(edit self, take place: Place) {
  if @mode is :browsing { @cursor = place }
}

pub fn App.start_new_test(edit self) {
  proved require @mode is :browsing

  @mode = :filling_in(Form {})
}

pub fn App.start_editing(edit self) {
  proved require @mode is :browsing

  :test(test) =
    outline.part_at(@bench.condition, @cursor) else return @say("Only a test can be edited.")
  @mode = :filling_in(Form.editing(test, @bench.sheet.value))
}

// Keeps what has been chosen and typed in the dialog so far.
pub fn App.fill_in(edit self, take form: Form) {
  if @mode is :filling_in(_) { @mode = :filling_in(form) }
}

// A finished test is held and not yet dropped, so that its effect is seen first.
pub fn App.advance_form(edit self) {
  :filling_in(form) = edit @mode else return
  test = form.advance(@bench.sheet.value) else return
  if form.is_edit {
    (rest, edited) = outline.taken_out(@bench.condition, @cursor)
    @hold(Hand { part: :test(test), rest, origin: proof_only(:replaces(edited)) }, @cursor)
  } else {
    @hold(
      Hand { part: :test(test), rest: @bench.condition, origin: proof_only(:added) },
      outline.gap_near(@bench.condition, @cursor),
    )
  }
}

pub fn App.go_back_in_form(edit self) {
  :filling_in(form) = edit @mode else return
  if not form.go_back() { @mode = :browsing }
}

pub fn App.pick_up(edit self) {
  proved require @mode is :browsing
  claim (old @cursor).is_empty() or (@mode is :holding(hand) and hand.origin is :moved)

  // Nobody is gained or lost until it's moved.
  claim @bench.proposal == @bench.condition

  if @cursor.is_empty() { return @say("The outermost group can't be moved.") }
  (rest, part) = outline.taken_out(@bench.condition, @cursor)
  @hold(Hand { part, rest, origin: proof_only(:moved) }, @cursor)
  proof if @mode is :holding(hand) {
    outline.putting_back_changes_nothing(
      @bench.condition, @bench.proposal, hand.rest, hand.part, @cursor,
    )
  }
}

fn App.hold(edit self, take hand: Hand, take gap: Place) {
  proved require comes_from(hand, @bench.condition, @cursor)

  @home = @cursor
  @bench.propose(outline.inserted(hand.rest, gap, hand.part))
  @cursor = gap
  @mode = :holding(hand)
}

pub fn App.is_previewing(self) -> Bool {
  match @mode {
    :browsing | :filling_in(_) | :asking_before_quitting => false
    :holding(_) | :changing_kind | :removing => true
  }
}

// Returns the condition that the cursor is in. What's about to be removed is still shown.
pub fn App.outlined(self) -> read Condition {
  if @mode is :removing { @bench.condition } else { @bench.proposal }
}

pub type Step = up | down | top | bottom

// Moves what's held to another gap.
pub fn App.carry(edit self, step: Step) {
  claim identical(@mode, old @mode)

  :holding(hand) = @mode else return
  gaps = outline.gaps(hand.rest)
  at = gaps.find(@cursor) else panic("what's held is always at a gap")
  to = match step {
    :up => max(at - 1, 0)
    :down => min(at + 1, gaps.size - 1)
    :top => 0
    :bottom => gaps.size - 1
  }

  @cursor = gaps[to]
  @bench.propose(outline.inserted(hand.rest, @cursor, hand.part))
}

table next_kind(kind: Kind) -> Kind {
  :all_of  => :any_of
  :any_of  => :none_of
  :none_of => :all_of
}

// Previews the next kind for the group at the cursor, or for the one that the cursor's test is in.
pub fn App.try_next_kind(edit self) {
  proved require @mode is :browsing | :changing_kind

  if @mode is :browsing { @home = @cursor }
  if outline.part_at(@bench.proposal, @cursor) is :test(_) { _ = @cursor.pop() }
  kind = next_kind(outline.kind_at(@bench.proposal, @cursor))
  @bench.propose(outline.with_kind(@bench.condition, @cursor, kind))
  @mode = :changing_kind
}

pub fn App.try_removing(edit self) {
  proved require @mode is :browsing

  if @cursor.is_empty() { return @say("The outermost group can't be removed.") }
  @home = @cursor
  @bench.propose(outline.taken_out(@bench.condition, @cursor).0)
  @mode = :removing
}

// A change to an equivalent condition needs no preview, since every record keeps its result.
type Change = to_proposal | to_equivalent(Condition) | undo | redo

// This is the only place where the condition changes, and so where the lists go out of date.
// Returns false if there was nothing to undo or to redo.
fn App.change(edit self, take change: Change) -> Bool {
  proved require change is :to_proposal or @mode is :browsing
  proved require if change is :to_equivalent(condition) {
    tidy.is_equivalent(condition, @bench.condition)
      and is_subsequence(tests_in(condition), tests_in(@bench.condition))
  }

  claim old change is :undo | :redo
    or @bench.condition == old @bench.condition
    or @bench.earlier() == (old @bench).earlier() + [old @bench.condition]

  var is_done = true
  match take change {
    :to_proposal => @bench.accept()
    :to_equivalent(condition) => {
      @bench.propose(condition)
      @bench.accept()
    }
    :undo => is_done = @bench.undo()
    :redo => is_done = @bench.redo()
  }

  @freshness = freshness_of(@lists, @bench)
  @mode = :browsing
  is_done
}

// Says that the two have the same tests, and the same result for every record.
spec fn is_rearranged(after: Condition, before: Condition) -> Bool {
  tidy.is_equivalent(after, before) and tests_in(after) == tests_in(before)
}

// The new group differs in kind from the one around it, since otherwise it could never matter.
pub fn App.add_group(edit self) {
  proved require @mode is :browsing
  claim is_rearranged(@bench.condition, old @bench.condition)

  around = outline.kind_at(@bench.condition, @cursor.first_items(max(@cursor.size - 1, 0)))
  kind: Kind = if around == :all_of { :any_of } else { :all_of }
  _ = @change(:to_equivalent(outline.wrapped(@bench.condition, @cursor, kind)))
  @say("Added a group. Move tests into it, or press k to change its kind.")
}

pub fn App.tidy(edit self) {
  proved require @mode is :browsing
  claim tidy.is_equivalent(@bench.condition, old @bench.condition)
  claim is_subsequence(tests_in(@bench.condition), tests_in(old @bench.condition))
  claim tidy.has_nothing_to_tidy(@bench.condition)

  tidied = tidy.tidy(@bench.condition)
  if tidied == @bench.condition { return @say("There's nothing to tidy.") }
  removed = @bench.condition.test_count() - tidied.test_count()
  _ = @change(:to_equivalent(tidied))
  @cursor = []
  about_tests = if removed > 0 { ", and removed {removed.with_noun("test", "tests")}" } else { "" }
  @say("Tidied{about_tests}. Every record has the same result as before.")
}

// Makes the change that's being previewed.
pub fn App.confirm(edit self) {
  claim @bench.condition == old @bench.proposal and @mode is :browsing

  // A move never loses or copies a test, wherever it's dropped.
  claim if old @mode is :holding(hand) and hand.origin is :moved {
    every test: Test {
      copies(test, @bench.condition) == copies(test, old @bench.condition)
    }
  }

  proof if @mode is :holding(hand) and hand.origin is :moved {
    outline.parts_add_up(@bench.condition, hand.rest, hand.part, @home)
    outline.parts_add_up(@bench.proposal, hand.rest, hand.part, @cursor)
  }

  @say("Done: {@bench.preview.gained.size} gained, {@bench.preview.lost.size} lost.")
  _ = @change(:to_proposal)
  @cursor = outline.nearest_place(@bench.condition, @cursor)
}

pub fn App.call_off(edit self) {
  claim @mode is :browsing

  @bench.withdraw()
  @cursor = @home
  @mode = :browsing
  @say("Nothing was changed.")
}

pub fn App.undo(edit self) {
  proved require @mode is :browsing
  claim if (old @bench).earlier().is_empty() {
    identical(@bench, old @bench)
  } else {
    is_one_step_before(@bench, old @bench)
  }

  is_undone = @change(:undo)
  @say(if is_undone { "Undone. Press r to redo it." } else { "There's nothing to undo." })
  @cursor = outline.nearest_place(@bench.condition, @cursor)
}

pub fn App.redo(edit self) {
  proved require @mode is :browsing
  claim if (old @bench).later().is_empty() {
    identical(@bench, old @bench)
  } else {
    is_one_step_before(old @bench, @bench)
  }

  is_redone = @change(:redo)
  @say(if is_redone { "Redone." } else { "There's nothing to redo." })
  @cursor = outline.nearest_place(@bench.condition, @cursor)
}

pub fn App.has_unsaved_changes(self) -> Bool { not @condition_file.holds(@bench.condition) }

// Returns false if it couldn't be saved.
pub fn App.save(edit self, overwrites: Bool = false) -> Bool {
  // What's saved is what the screen shows, since nothing is being previewed.
  proved require @mode is :browsing | :asking_before_quitting
  proved require not overwrites or @warnings.answerable() == :condition

  claim before ConditionFile.save(_, condition, columns, may_overwrite) {
    condition == old @bench.proposal
      and columns == old @bench.sheet.columns
      and may_overwrite == overwrites
  }

  // A second try could overwrite a conflict that nobody was told of.
  claim ConditionFile.save.calls.size <= 1
  claim if result { ConditionFile.save returned _ and not @has_unsaved_changes() }

  before = @conflicts(:condition)
  is_saved = {
    @condition_file.save(@bench.condition, @bench.sheet.columns, overwrites)
    @notice = "Saved the condition and its sentence in {@condition_file.name()}."
    true
  } catch e {
    if e is SaveProblem(problem) { @notice = "Not saved: {problem.message()}" }
    false
  }

  @warnings.note(:condition, before, @conflicts(:condition))
  is_saved
}

pub fn App.write_lists(edit self, overwrites: Bool = false) {
  // What's written is what the screen shows, since nothing is being previewed.
  proved require @mode is :browsing
  proved require not overwrites or @warnings.answerable() == :lists

  claim before ListFiles.write(_, sheet, condition, condition_file, may_overwrite) {
    identical(sheet, old @bench.sheet.value)
      and condition == old @bench.proposal
      and identical(condition_file, old @condition_file)
      and may_overwrite == overwrites
  }

  // A second try could overwrite a conflict that nobody was told of.
  claim ListFiles.write.calls.size <= 1

  // It doesn't save the condition.
  claim ConditionFile.save never called and identical(@condition_file, old @condition_file)

  if @lists.files.is_empty() {
    return @say("To write the lists, start with --selected FILE, --undecided FILE or both.")
  }

  before = @conflicts(:lists)
  {
    outcomes = @lists.write(@bench.sheet.value, @bench.condition, @condition_file, overwrites)
    @notice = @lists.report(outcomes)
  } catch e {
    if e is Refusal(refusal) { @notice = @lists.report_unwritten(refusal.message()) }
  }

  @freshness = freshness_of(@lists, @bench)
  @warnings.note(:lists, before, @conflicts(:lists))
}

// Returns what's in the way of each of the subject's files.
fn App.conflicts(self, subject: Subject) -> List<Conflict> {
  match subject {
    :condition => [@condition_file.file.conflict]
    :lists => @lists.conflicts()
  }
}

pub fn App.mark_warning_as_read(edit self) { @warnings.mark_as_read() }

pub fn App.answer_warning(edit self, subject: Subject) {
  proved require @mode is :browsing and @warnings.answerable() == subject

  match subject {
    :condition => _ = @save(overwrites: true)
    :lists => @write_lists(overwrites: true)
  }
}

pub fn App.recall_warning(edit self) { @warnings.recall() }

// Returns true if the program can end now, and otherwise asks about what hasn't been written.
pub fn App.request_quit(edit self) -> Bool {
  claim result == (@condition_file.holds(@bench.condition) and @freshness != :out_of_date)
  claim if result { @condition_file.condition == @bench.condition }

  if @is_previewing() { @call_off() }
  if not @has_unsaved_changes() and @freshness != :out_of_date { return true }
  @mode = :asking_before_quitting
  false
}

pub fn App.put_off_quitting(edit self) {
  if @mode is :asking_before_quitting { @mode = :browsing }
}

fn App.say(edit self, notice: Str) { @notice = notice }
