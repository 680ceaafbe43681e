// The panel that shows the condition as an outline, with a line for each group and test.
import extra/term_ui as ui
import extra/tui { Run, Style }
import ./app { App }
import ./condition { Condition, Kind }
import ./outline
import ./records_view
import ./sentence

pub const name = "outline"

const branch_width = 3
const scrollbar_width = 1

// However deep a line is, its branches leave this many columns for its words.
const min_words_width = 12

const muted = Style { dim: true }
const held = Style { color: :yellow, bold: true }
const doomed = Style { color: :red, strike: true }

table heading(kind: Kind) -> (Str, tui.Color) {
  :all_of  => ("ALL", :cyan)
  :any_of  => ("ANY", :green)
  :none_of => ("NONE", :magenta)
}

// While a record is highlighted below, each line shows its result for that record.
pub fn show(edit app: App) {
  // During a removal, the outline isn't the condition that the lists below are for.
  row = if app.mode is :removing {
    none
  } else {
    records_view.focused_row(app.bench, app.records_at)
  }

  title = if row is some(at) {
    "Condition, for {records_view.summary(app.bench.sheet.value, at).trim()}"
  } else {
    "Condition"
  }

  ui.panel(title, width: :weighted(3), () => ui.with_size((columns, _) => {
    root = app.outlined()
    places = outline.places(root)
    current = places.find(app.cursor) else panic("the cursor is always on a line")
    chosen = ui.list(name, places.size, current, line => {
      show_line(app, root, places[line], row, columns - scrollbar_width)
    })

    app.highlight(places[chosen])
  }))
}

// A line is one item of the list, however many rows its words wrap into.
fn show_line(app: App, root: Condition, place: [Size], row: Size?, columns: Int) {
  (sign, style) = emphasis(app, place)
  part = outline.part_at(root, place)
  words = line_words(part, app.bench.sheet.columns, style)
  signs = [Run { text: sign, style: Style { ..style, strike: false } }]
  var marks = List<Run>()
  if row is some(at) {
    marks.push(records_view.mark(part.result_for(app.bench.sheet.records[at])))
  }

  room = columns - tui.row_width(signs + marks) - min_words_width
  joins = shortened(branches(root, place), room)
  first = signs + joins + marks
  further = signs + joins.map(run => Run { ..run, text: below(run.text) })
  ui.row(() => {
    ui.canvas(width: :fixed(tui.row_width(first)), height: :auto, (edit frame) => {
      for at in 0..frame.rows {
        frame.put_row(0, at, if at == 0 { first } else { further })
      }
    })

    ui.styled_text(words, width: :fill)
  })
}

fn line_words(part: Condition, columns: [Text], style: Style) -> List<Run> {
  match part {
    :test(test) => [Run { text: sentence.describe_test(test, columns), style }]
    :group(kind, members) => {
      (word, color) = heading(kind)
      var runs: List<Run> = [
        Run { text: word, style: Style { color, bold: true } },
        Run { text: " of these", style },
      ]
      if members.is_empty() {
        runs.push(Run {
          text: " (empty: {if kind == :any_of { "nobody" } else { "everyone" }} passes)",
          style: muted,
        })
      }

      runs
    }
  }
}

// Returns what's drawn under a branch, in the further rows of a line.
fn below(branch: Str) -> Text {
  match branch {
    "├─ " => "│  "
    "└─ " => "   "
    else => branch
  }
}

// If there's no room for all of the branches, a count such as "+4" stands for the outermost ones.
fn shortened(take all: List<Run>, room: Int) -> List<Run> {
  fitting = max(room / branch_width, 2)  // the count and the line's own branch, at the least
  if all.size <= fitting { return all }
  hidden = all.size - fitting + 1
  [Run { text: "+{hidden}".pad_end(branch_width), style: muted }] + all[hidden..]
}

// Returns the sign and the style that pick out the lines that are about to change.
fn emphasis(app: App, place: [Size]) -> (Text, Style) {
  is_within_cursor = place.first_items(app.cursor.size) == app.cursor
  match app.mode {
    :holding(_) if is_within_cursor => ("» ", held)
    :changing_kind if place == app.cursor => ("» ", held)
    :removing if is_within_cursor => ("x ", doomed)
    else => ("  ", Style {})
  }
}

// Returns the lines that join a part to the groups around it, each in its group's color.
fn branches(root: Condition, place: [Size]) -> List<Run> {
  var runs = List<Run>()
  for depth, index in place {
    :group(kind, members) =
      outline.part_at(root, place[..depth]) else panic("a test has no members")
    text = match (depth == place.size - 1, index == members.size - 1) {
      (true, true) => "└─ "
      (true, false) => "├─ "
      (false, true) => "   "
      (false, false) => "│  "
    }

    runs.push(Run { text, style: Style { color: heading(kind).1 } })
  }

  runs
}
