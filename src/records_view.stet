// The panel that shows the table of records.
import unicode
import extra/term_ui as ui
import extra/tui { Style }
import ./sheet { Sheet }

const max_column_width = 24

// Widths are taken from this many records at the top, so that a long table draws as fast as a short
// one.
const measured_records = 100

// Where the user has scrolled to.
pub data Position { row: Size = 0, first_column: Size = 0 }

pub fn table(sheet: Sheet, edit position: Position) {
  ui.panel("Records", width: :fill, () => {
    if ui.is_pressed(:left) and position.first_column > 0 { position.first_column -= 1 }
    if ui.is_pressed(:right) and position.first_column + 1 < sheet.columns.size {
      position.first_column += 1
    }

    first = position.first_column
    widths = List.filled_by(sheet.columns.size - first, at => column_width(sheet, first + at))
    digits = "{sheet.records.size}".size
    headings = cells(widths, at => sheet.columns[first + at])
    ui.label("{"#".pad_start(digits)} {headings}", style: Style { bold: true })
    position.row = ui.list("records", sheet.records.size, position.row, row => {
      number = "{row + 1}".pad_start(digits)
      ui.label("{number} {cells(widths, at => sheet.text_at(row, first + at))}")
    })
  })
}

fn column_width(sheet: Sheet, column: Size) -> Int {
  var width = unicode.display_width(sheet.columns[column])
  for row in 0..min(sheet.records.size, measured_records) {
    width = max(width, unicode.display_width(sheet.text_at(row, column)))
  }

  min(width, max_column_width)
}

fn cells(widths: [Int], text_at: fn(Size) -> Text) -> Text {
  List.filled_by(widths.size, at => unicode.fit(text_at(at), widths[at])).join("  ").trim_end()
}
