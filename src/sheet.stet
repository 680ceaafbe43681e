// The table of sample records.
import csv
import unicode
import ./value { Value }

const separators: List<csv.Separator> = [',', ';', '\t', '|']

// A value for each column, or none where the cell is blank.
pub type Record = List<Value?>

pub type Sheet { pub readonly columns: List<Text>, pub readonly records: List<Record> }

pub type Problem =
  | not_utf8
  | unknown_separator
  | no_headings
  | repeated_heading(Text)
  | malformed(csv.ParseError)

pub fn Problem.message(self) -> Text {
  match self {
    :not_utf8 => "it isn't UTF-8 text. In a spreadsheet, save it as \"CSV UTF-8\""
    :unknown_separator => "its \"sep=\" line has to name a comma, a semicolon, a tab or a bar"
    :no_headings => "it has no row of headings"
    :repeated_heading(name) => "two columns are called \"{name}\""
    :malformed(error) => "{error}"
  }
}

// Reads CSV whose first row names the columns. A line such as `sep=;` may come before that.
pub fn Sheet.read(bytes: [u8]) -> Sheet {
  text = bytes.utf8() else fail Problem.not_utf8
  read_any_way(text) catch csv.ParseError(error) { fail Problem.malformed(error) }
}

// If the first line names a separator, returns that and the rest of the text. The rest keeps that
// line's ending, so that the reader skips an empty line, and counts it.
fn named_separator(text: Str) -> (csv.Separator, Str)? {
  after = try text.trim_prefix("\u{feff}").strip_prefix("sep=")
  named = after.cut('\n').0.trim_suffix("\r")
  if named.char_count() != 1 { return none }
  separator = separators.first_where(one => one == named[0]) else fail Problem.unknown_separator
  (separator, after[named.size..])
}

// If none is named and no separator fits every row, it reports the fault that the likeliest meets.
fn read_any_way(text: Str) -> Sheet {
  if named_separator(text) is some((separator, rest)) { return read_rows(rest, separator) }

  possible = possible_separators(text)
  likeliest = possible.first() else return read_rows(text, ',')
  read_rows(text, likeliest) catch problem {
    for other in possible[1..] {
      return read_rows(text, other) catch _ { continue }
    }

    fail problem
  }
}

fn read_rows(text: Str, separator: csv.Separator) -> Sheet {
  var reader = csv.reader(text, separator)
  if not reader.next() { fail Problem.no_headings }
  columns = column_names(reader.row)

  var records = List<Record>(), last_row = reader.row_number
  while reader.next() {
    // A row of another length has often been split in the wrong place, so it isn't padded.
    if reader.row.size != columns.size {
      fail csv.ParseError { line: reader.line, kind: :wrong_cell_count }
    }

    // The reader skips empty lines, but with one column, that's how a blank is written.
    if columns.size == 1 { records.grow_by(reader.row_number - last_row - 1, [none]) }
    last_row = reader.row_number
    records.push(reader.row.map(cell => Value.read(cell)))
  }

  Sheet { columns, records }
}

// Returns those that split the headings, with the likeliest first. The guess looks at just a few
// rows, and allows for a title and for short rows, so it only sets the order.
fn possible_separators(text: Str) -> List<csv.Separator> {
  guess = csv.guess_separator(text)
  separators.filter(one => heading_count(text, one) > 1).sorted_by(one => one != guess)
}

// Returns 0 if the first row can't be read.
fn heading_count(text: Str, separator: csv.Separator) -> Size {
  var reader = csv.reader(text, separator)
  _ = reader.next() catch csv.ParseError(_) { return 0 }
  reader.row.size
}

fn column_names(headings: [Text]) -> List<Text> {
  var names = List<Text>(), keys = Set<Text>()
  for index, heading in headings {
    words = unicode.words(heading).join(" ")
    name = if words.is_empty() { "column {index + 1}" } else { words }
    if not keys.add(unicode.name_key(name)) { fail Problem.repeated_heading(name) }
    names.push(name)
  }

  names
}

// Returns a cell's text, which is empty for a blank.
pub fn Sheet.text_at(self, row: Size, column: Size) -> Text {
  if @records[row][column] is some(cell) { cell.text } else { "" }
}
