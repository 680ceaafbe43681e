// The panels that show records: the whole table, and those who are gained, lost or undecided.
import unicode
import extra/term_ui as ui
import extra/tui { Run, Style }
import ./column_test { Truth }
import ./sentence
import ./sheet { Sheet }
import ./workbench { Workbench }

const max_column_width = 40

// Where the user has scrolled to in each panel.
pub data Position {
  row: Size = 0,
  first_column: Size = 0,
  gained: Size = 0,
  lost: Size = 0,
  undecided: Size = 0,
}

// Returns the record that's highlighted in the panel that has the focus, if it's one of these.
pub fn focused_row(bench: Workbench, position: Position) -> Size? {
  if ui.has_focus("Gained") { return bench.preview.gained.get(position.gained) }
  if ui.has_focus("Lost") { return bench.preview.lost.get(position.lost) }
  if ui.has_focus("Undecided") { return bench.preview.undecided.get(position.undecided) }
  if ui.has_focus("Records") and position.row < bench.sheet.records.size {
    position.row
  } else {
    none
  }
}

pub fn mark(result: Truth) -> Run {
  match result {
    :yes => Run { text: "✓ ", style: Style { color: :green, bold: true } }
    :no => Run { text: "· ", style: Style { dim: true } }
    :unknown => Run { text: "? ", style: Style { color: :yellow, bold: true } }
  }
}

pub fn table(bench: Workbench, all_widths: [Int], edit position: Position) {
  sheet = bench.sheet.value

  // Inside the panel, these would work only while it had the focus.
  if ui.is_pressed(:left) and position.first_column > 0 { position.first_column -= 1 }
  if ui.is_pressed(:right) and position.first_column + 1 < sheet.columns.size {
    position.first_column += 1
  }

  ui.panel("Records", width: :weighted(2), () => {
    first = position.first_column
    widths = all_widths[first..]
    headings = cells(widths, at => sheet.columns[first + at])
    ui.label("  {numbered(sheet, "#")} {headings}", style: Style { bold: true })
    position.row = ui.list("Records", sheet.records.size, position.row, row => {
      text = "{numbered(sheet, "{row + 1}")} {cells(widths, at => sheet.text_at(row, first + at))}"
      ui.styled_text(
        [mark(bench.proposal.result_for(sheet.records[row])), Run { text }],
        wraps: false,
      )
    })
  })
}

pub fn gained(bench: Workbench, edit position: Position) {
  listing("Gained", :green, bench.preview.gained, edit position.gained, row => {
    [
      Run { text: "+ ", style: Style { color: :green } },
      Run { text: summary(bench.sheet.value, row) },
    ]
  })
}

// Someone who is lost only because of a blank is marked, and is among the undecided too.
pub fn lost(bench: Workbench, edit position: Position) {
  listing("Lost", :red, bench.preview.lost, edit position.lost, row => {
    is_undecided = bench.proposal.result_for(bench.sheet.records[row]) == :unknown
    sign = if is_undecided {
      mark(:unknown)
    } else {
      Run { text: "- ", style: Style { color: :red } }
    }

    [sign, Run { text: summary(bench.sheet.value, row) }]
  })
}

pub fn undecided(bench: Workbench, edit position: Position) {
  listing("Undecided", :yellow, bench.preview.undecided, edit position.undecided, row => {
    sheet = bench.sheet.value
    reasons = sentence.reasons(bench.proposal, sheet.records[row], sheet.columns)
    [
      Run { text: "{numbered(sheet, "{row + 1}")} {sheet.text_at(row, 0)}" },
      Run { text: ": {reasons}", style: Style { color: :yellow } },
    ]
  })
}

fn listing(
  title: Str,
  color: tui.Color,
  rows: [Size],
  edit chosen: Size,
  line: fn(Size) -> List<Run>,
) {
  ui.panel(
    "{title}: {rows.size.with_commas()}",
    width: :fill,
    height: :fill,
    border_style: Style { color },
    () => {
      if rows.is_empty() { return ui.label("nobody", style: Style { dim: true }) }
      chosen = ui.list(title, rows.size, chosen, at => ui.styled_text(line(rows[at]), wraps: false))
    },
  )
}

pub fn summary(sheet: Sheet, row: Size) -> Text {
  texts = List.filled_by(sheet.columns.size, column => sheet.text_at(row, column))
  "{numbered(sheet, "{row + 1}")} {texts.filter(text => not text.is_empty()).join(", ")}"
}

fn numbered(sheet: Sheet, number: Str) -> Text { number.pad_start("{sheet.records.size}".size) }

// This reads every cell, so it's done once and not for each frame.
pub fn column_widths(sheet: Sheet) -> List<Int> {
  List.filled_by(sheet.columns.size, column => column_width(sheet, column))
}

fn column_width(sheet: Sheet, column: Size) -> Int {
  var width = unicode.display_width(sheet.columns[column])
  for row in 0..sheet.records.size {
    width = max(width, unicode.display_width(sheet.text_at(row, column)))
  }

  min(width, max_column_width)
}

fn cells(widths: [Int], text_at: fn(Size) -> Text) -> Text {
  List.filled_by(widths.size, at => unicode.fit(text_at(at), widths[at])).join("  ").trim_end()
}
