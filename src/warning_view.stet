// The warning about files that are in the way, and the key o that answers it.
import extra/term_ui as ui
import extra/tui { Run, Style }
import ./app { App }
import ./warnings { Warning }

const style = Style { color: :yellow, bold: true }

// An overwrite has its own key, since a second s or w could have been typed before the warning was
// drawn.
const overwrite_key = tui.Key.char('o')

// An o counts only while browsing, with the whole of a warning on the screen, and once that warning
// has been read. It's read when it has been whole and uncovered for a second. If what's in the way
// changes, there's a new warning, which has to be read afresh.
pub fn show(edit app: App) {
  warning = app.warnings.latest else return
  is_whole = draw(words(app, warning))
  may_be_covered = app.mode is :filling_in(_) | :asking_before_quitting
  if is_whole and not may_be_covered and has_shown_for_a_second("{warning.number}") {
    app.mark_warning_as_read()
  }

  subject = app.warnings.answerable() else return
  if is_whole and app.mode is :browsing and ui.is_pressed(overwrite_key) {
    app.answer_warning(subject)
  }
}

// A hidden warning comes back at any key but o, so that a double press can't answer two warnings.
pub fn before_key(edit app: App, event: tui.Event) {
  if not (event is :key(key, _) and key == overwrite_key) { app.recall_warning() }
}

// Returns true if the terminal has room for all of the text.
fn draw(text: Str) -> Bool {
  var is_whole = false
  ui.with_size(height: :fit, (columns, rows) => {
    ui.text(text, style)
    is_whole = tui.wrap([Run { text }], columns).size <= rows
  })

  is_whole
}

fn words(app: App, warning: Warning) -> Text {
  (changed, text): (Str, Text) = match warning.subject {
    :condition => ("The file", about_condition(app.condition_file.name()))
    :lists => ("Something", app.lists.report_unwritten(about_lists(app.lists.names_in_the_way())))
  }

  // If the words stayed the same, a refused o would look like a missed key.
  changes = app.warnings.changes(warning)
  match changes {
    0 => text
    1 => "{changed} has changed again. {text}"
    else => "{changed} has changed again ({changes} times). {text}"
  }
}

fn about_condition(name: Str) -> Text {
  "Not saved: something else has changed the file {name}. Press o to overwrite it."
}

fn about_lists(names: [Text]) -> Text {
  pronoun = if names.size == 1 { "it" } else { "them" }
  "something else is in {names.join(" and ")}. Press o to overwrite {pronoun}."
}

// One timer isn't enough when the program has been busy. A timer counts from the start of the key
// that set it, and not from when that was drawn, so the first of these waits for the frame. It also
// fires ahead of keys that are queued, so the last lets those through while they're still early.
const delays: List<Duration> = [1ms, 1s, 1ms]

// Returns true once. It starts afresh for a new name, or after a frame that didn't call it.
fn has_shown_for_a_second(name: Str) -> Bool {
  var is_over = false
  ui.with_state("reading", name, u8(0), read_step, write_step, (edit step) => {
    if delays.get(step) is some(delay) and ui.after("delay {step}", delay) {
      step += 1
      is_over = step == delays.size
    }
  })

  is_over
}

// A component keeps its state as bytes.
fn read_step(bytes: [u8]) -> u8? { bytes.first() }
fn write_step(step: u8, edit bytes: List<u8>) { bytes.push(step) }
