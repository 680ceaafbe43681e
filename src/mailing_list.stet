// What goes into the list of the selected records, and into that of the undecided.
import unicode
import ./column_test { Truth }
import ./condition { Condition, meaning }
import ./excerpt { LastColumn }
import ./sentence
import ./sheet { Sheet }

const reasons_heading = "why undecided"

pub table ListKind | result: Truth {
  selected         | :yes
  undecided        | :unknown
}

// Two lists from one table have the same text just when they're equal, since records that are
// written alike get the same result.
pub data MailingList {
  kind: ListKind,
  // Positions in the table.
  rows: List<Size>,
  // Why each of those is undecided. The selected list has none.
  reasons: List<Text>,
}

pub fn MailingList.of(kind: ListKind, sheet: Sheet, condition: Condition) -> MailingList {
  // It has just the records that it should, once each and in the table's order.
  claim result.kind == kind
  claim result.rows == range_list(0, sheet.records.size).filter(row => {
    meaning(condition, sheet.records[row]) == if kind == :selected { :yes } else { :unknown }
  })

  var rows = List<Size>()
  for row, record in sheet.records {
    if condition.result_for(record) == kind.result { rows.push(row) }
  }

  reasons: List<Text> = match kind {
    :selected => []
    :undecided => rows.map(row => sentence.reasons(condition, sheet.records[row], sheet.columns))
  }

  MailingList { kind, rows, reasons }
}

pub fn MailingList.text(self, sheet: Sheet) -> Text {
  match @kind {
    :selected => excerpt.text(sheet, @rows)
    :undecided => {
      heading = free_heading(sheet.columns)
      excerpt.text(sheet, @rows, LastColumn { heading, cells: @reasons })
    }
  }
}

// A table with a repeated heading wouldn't open.
fn free_heading(columns: [Text]) -> Text {
  taken = Set.of(columns.map(name => unicode.name_key(name)))
  var heading = copy reasons_heading, number = 1
  while taken.has(unicode.name_key(heading)) {
    number += 1
    heading = "{reasons_heading} {number}"
  }

  heading
}
