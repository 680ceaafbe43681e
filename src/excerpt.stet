// Writes some of a table's records out as a table of their own, in the same style.
import ./sheet { Layout, Sheet, byte_order_mark, separators }

// A column to add after the table's own, with a cell for each row that's written.
pub data LastColumn { heading: Str, cells: [Text] }

// Returns the headings, and then the records at `rows`, which have to be in the table's order.
pub fn text(sheet: Sheet, rows: [Size], added: LastColumn? = none) -> Text {
  layout = sheet.layout
  var body = "", row = 0, done = 0
  sheet.each_written_record(cells => {
    if rows.get(done) == row {
      add_row(
        edit body,
        if added is some(column) { cells + [column.cells[done]] } else { cells },
        layout,
      )
      done += 1
    }

    row += 1
  })

  if done != rows.size { panic("the rows are the table's, once each and in order") }
  headings = if added is some(column) {
    sheet.headings + [copy column.heading]
  } else {
    copy sheet.headings
  }

  with_headings(headings, body, layout)
}

// A reader works out the layout from the start of the text. If the headings would mislead it, one
// of them is quoted, which is enough to rule out every other separator too.
fn with_headings(headings: [Text], body: Str, layout: Layout) -> Text {
  mark = if layout.has_mark { byte_order_mark } else { "" }
  if layout.has_sep_line {
    return "{mark}sep={Char(layout.separator)}{layout.line_ending.text()}{row_text(headings, layout)}{body}"
  }

  plain = "{mark}{row_text(headings, layout)}{body}"
  misleading = if sheet.has_sep_line(plain)
      or plain.starts_with(byte_order_mark) != layout.has_mark {
    0
  } else if not sheet.is_split_at(plain, layout.separator) {
    headings.find_where(heading => separators.any(one => heading.has(one)))
      else panic("only a separator splits a heading")
  } else {
    return plain
  }

  "{mark}{row_text(headings, layout, also_quoted: misleading)}{body}"
}

fn row_text(cells: [Text], layout: Layout, also_quoted: Size? = none) -> Text {
  var out = ""
  add_row(edit out, cells, layout, also_quoted)
  out
}

// csv's own writer also quotes a few cells that don't need it.
fn add_row(edit out: Text, cells: [Text], layout: Layout, also_quoted: Size? = none) {
  for at, cell in cells {
    if at > 0 { out.push(layout.separator) }
    needs_quotes = cell.bytes.any(byte => byte == layout.separator or byte is '"' | '\r' | '\n')
      or (cell.is_empty() and cells.size == 1)  // An empty line would be skipped.
    if needs_quotes or also_quoted == at {
      out.add("\"{cell.replace("\"", "\"\"")}\"")
    } else {
      out.add(cell)
    }
  }

  out.add(layout.line_ending.text())
}
