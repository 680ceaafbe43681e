// The panel that shows the condition as an outline, with a line for each group and test.
import extra/term_ui as ui
import extra/tui { Run, Style }
import ./app { App }
import ./condition { Condition, Kind }
import ./outline
import ./records_view
import ./sentence

pub const name = "outline"

const muted = Style { dim: true }
const held = Style { color: :yellow, bold: true }
const doomed = Style { color: :red, strike: true }

table heading(kind: Kind) -> (Str, tui.Color) {
  :all_of  => ("ALL", :cyan)
  :any_of  => ("ANY", :green)
  :none_of => ("NONE", :magenta)
}

// While a record is highlighted below, each line shows its result for that record.
pub fn show(edit app: App) {
  // During a removal, the outline isn't the condition that the lists below are for.
  row = if app.mode is :removing {
    none
  } else {
    records_view.focused_row(app.bench, app.records_at)
  }

  title = if row is some(at) {
    "Condition, for {records_view.summary(app.bench.sheet.value, at).trim()}"
  } else {
    "Condition"
  }

  ui.panel(title, width: :weighted(3), () => {
    root = app.outlined()
    places = outline.places(root)
    current = places.find(app.cursor) else panic("the cursor is always on a line")
    chosen = ui.list(name, places.size, current, line => {
      ui.styled_text(line_runs(app, root, places[line], row), wraps: false)
    })

    app.highlight(places[chosen])
  })
}

fn line_runs(app: App, root: Condition, place: [Size], row: Size?) -> List<Run> {
  (sign, style) = emphasis(app, place)
  var runs = [Run { text: sign, style: Style { ..style, strike: false } }] + branches(root, place)
  part = outline.part_at(root, place)
  if row is some(at) {
    runs.push(records_view.mark(part.result_for(app.bench.sheet.records[at])))
  }

  match part {
    :test(test) => {
      text = sentence.describe_test(test, app.bench.sheet.columns)
      runs.push(Run { text, style })
    }
    :group(kind, members) => {
      (word, color) = heading(kind)
      runs.push(Run { text: word, style: Style { color, bold: true } })
      runs.push(Run { text: " of these", style })
      if members.is_empty() {
        runs.push(Run {
          text: " (empty: {if kind == :any_of { "nobody" } else { "everyone" }} passes)",
          style: muted,
        })
      }
    }
  }

  runs
}

// Returns the sign and the style that pick out the lines that are about to change.
fn emphasis(app: App, place: [Size]) -> (Text, Style) {
  is_within_cursor = place.first_items(app.cursor.size) == app.cursor
  match app.mode {
    :holding(_) if is_within_cursor => ("» ", held)
    :changing_kind if place == app.cursor => ("» ", held)
    :removing if is_within_cursor => ("x ", doomed)
    else => ("  ", Style {})
  }
}

// Returns the lines that join a part to the groups around it, each in its group's color.
fn branches(root: Condition, place: [Size]) -> List<Run> {
  var runs = List<Run>()
  for depth, index in place {
    :group(kind, members) =
      outline.part_at(root, place[..depth]) else panic("a test has no members")
    text = match (depth == place.size - 1, index == members.size - 1) {
      (true, true) => "└─ "
      (true, false) => "├─ "
      (false, true) => "   "
      (false, false) => "│  "
    }

    runs.push(Run { text, style: Style { color: heading(kind).1 } })
  }

  runs
}
