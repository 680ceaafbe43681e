// The table of sample records.
import csv
import unicode
import ./value { Value }

pub const separators: List<csv.Separator> = [',', ';', '\t', '|']
pub const byte_order_mark = "\u{feff}"

// A value for each column, or none where the cell is blank.
pub type Record = List<Value?>

// How a table's file is written.
pub data Layout {
  has_mark: Bool,
  has_sep_line: Bool,
  separator: csv.Separator,
  line_ending: csv.LineEnding,  // that of the headings
}

// The columns' names and the records have their spaces tidied. The headings and the source don't.
pub type Sheet {
  pub readonly columns: List<Text>,
  pub readonly records: List<Record>,
  pub readonly headings: List<Text>,
  pub readonly layout: Layout,
  source: Text,
}

pub type Problem =
  | not_utf8
  | unknown_separator
  | no_headings
  | repeated_heading(Text)
  | malformed(csv.ParseError)

pub fn Problem.message(self) -> Text {
  match self {
    :not_utf8 => "it isn't UTF-8 text. In a spreadsheet, save it as \"CSV UTF-8\""
    :unknown_separator => "its \"sep=\" line has to name a comma, a semicolon, a tab or a bar"
    :no_headings => "it has no row of headings"
    :repeated_heading(name) => "two columns are called \"{name}\""
    :malformed(error) => "{error}"
  }
}

// Reads CSV whose first row names the columns. A line such as `sep=;` may come before that.
pub fn Sheet.read(bytes: [u8]) -> Sheet {
  text = bytes.utf8() else fail Problem.not_utf8
  read_any_way(text) catch csv.ParseError(error) { fail Problem.malformed(error) }
}

// If the first line names a separator, returns that and the rest of the text. The rest keeps that
// line's ending, so that the reader skips an empty line, and counts it.
fn named_separator(text: Str) -> (csv.Separator, Str)? {
  after = try text.trim_prefix(byte_order_mark).strip_prefix("sep=")
  named = after.cut('\n').0.trim_suffix("\r")
  if named.char_count() != 1 { return none }
  separator = separators.first_where(one => one == named[0]) else fail Problem.unknown_separator
  (separator, after[named.size..])
}

// Returns true if the first line would be taken to name a separator, even one that's refused.
pub fn has_sep_line(text: Str) -> Bool {
  (named_separator(text) catch _ { return true }) is not none
}

// Returns the text from which the headings and the records are read.
fn rows_text(text: Str) -> Str {
  if named_separator(text) is some((_, rest)) { rest } else { text }
}

fn read_any_way(text: Str) -> Sheet {
  if named_separator(text) is some((separator, _)) { return read_rows(text, separator) }
  try_separators(text, separator => read_rows(text, separator))
}

// Returns true if a reader would choose this separator, for a text that it fits and that has no
// sep= line.
pub fn is_split_at(text: Str, separator: csv.Separator) -> Bool {
  chosen = try_separators(text, one => {
    if one != separator { _ = read_rows(text, one) }  // The given one is known to fit.
    one
  }) catch _ {
    return false
  }

  chosen == separator
}

// Chooses the separator of a text that names none: it's the likeliest with which `read` succeeds.
// If there's none, it fails with the fault that the likeliest meets.
fn try_separators<T, E>(text: Str, read: fn(csv.Separator) -> T fails E) -> T {
  possible = possible_separators(text)
  likeliest = possible.first() else return read(',')
  read(likeliest) catch problem {
    for other in possible[1..] {
      return read(other) catch _ { continue }
    }

    fail problem
  }
}

fn read_rows(text: Str, separator: csv.Separator) -> Sheet {
  var reader = csv.reader(rows_text(text), separator)
  if not reader.next() { fail Problem.no_headings }
  headings = copy reader.row
  columns = column_names(headings)
  last_heading_line = reader.line + headings.sum(heading => heading.count("\n"))
  layout = Layout {
    has_mark: text.starts_with(byte_order_mark),
    has_sep_line: has_sep_line(text),
    separator,
    line_ending: ending_of_line(text, last_heading_line),
  }

  var records = List<Record>()
  each_record(edit reader, cells => records.push(cells.map(cell => Value.read(cell))))
  Sheet { columns, records, headings, layout, source: text }
}

// Lines are numbered from 1.
fn ending_of_line(text: Str, number: Int) -> csv.LineEnding {
  line = text.split('\n').get(number - 1) else panic("the reader was on this line")
  if line.ends_with("\r") { :crlf } else { :lf }
}

// Passes on the cells of each record, from a reader that has just read the headings.
fn each_record(edit reader: csv.Reader, handle: fn([Text])) {
  width = reader.row.size
  var last_row = reader.row_number
  while reader.next() {
    // A row of another length has often been split in the wrong place, so it isn't padded.
    if reader.row.size != width {
      fail csv.ParseError { line: reader.line, kind: :wrong_cell_count }
    }

    // The reader skips empty lines, but with one column, that's how a blank is written.
    if width == 1 {
      for _ in last_row + 1..reader.row_number { handle([""]) }
    }

    last_row = reader.row_number

    // With more columns, a row of blanks is how a spreadsheet writes an empty line.
    if width > 1 and reader.row.all(cell => value.is_blank(cell)) { continue }
    handle(reader.row)
  }
}

// Passes on each record's cells just as the table has them. They're read from the source again,
// which takes far less memory than keeping each of them.
pub fn Sheet.each_written_record(self, handle: fn([Text])) {
  {
    var reader = csv.reader(rows_text(@source), @layout.separator)
    _ = reader.next()
    each_record(edit reader, handle)
  } catch _ {
    panic("the source was read once already")
  }
}

// Returns those that split the headings, with the likeliest first. The guess looks at just a few
// rows, and allows for a title and for short rows, so it only sets the order.
fn possible_separators(text: Str) -> List<csv.Separator> {
  guess = csv.guess_separator(text)
  separators.filter(one => heading_count(text, one) > 1).sorted_by(one => one != guess)
}

// Returns 0 if the first row can't be read.
fn heading_count(text: Str, separator: csv.Separator) -> Size {
  var reader = csv.reader(text, separator)
  _ = reader.next() catch csv.ParseError(_) { return 0 }
  reader.row.size
}

fn column_names(headings: [Text]) -> List<Text> {
  var names = List<Text>(), keys = Set<Text>()
  for index, heading in headings {
    words = unicode.words(heading).join(" ")
    name = if words.is_empty() { "column {index + 1}" } else { words }
    if not keys.add(unicode.name_key(name)) { fail Problem.repeated_heading(name) }
    names.push(name)
  }

  names
}

// Returns a cell's text, which is empty for a blank.
pub fn Sheet.text_at(self, row: Size, column: Size) -> Text {
  if @records[row][column] is some(cell) { cell.text } else { "" }
}
