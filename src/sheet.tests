test "a table is read, with its blanks" {
  separator = each(",", ";", "\t")
  sheet = Sheet.read("\u{feff}name,age\r\nAnn, 34\r\n\r\nBob,  \r\n".replace(",", separator))
  expect sheet.columns == ["name", "age"] and sheet.records.size == 2
  expect sheet.text_at(0, 1) == "34" and sheet.records[1][1] is none
}

test "headings and cells are shown on one line, and every column has a name" {
  sheet = Sheet.read("\" home\naddress\",,\n\"1 High St,\nLeeds\",,\n")
  expect sheet.columns == ["home address", "column 2", "column 3"]
  expect sheet.text_at(0, 0) == "1 High St, Leeds"
}

test "a table may have no records" { expect Sheet.read("name,age\n").records.is_empty() }

test "a damaged table is refused" {
  expect Sheet.read("") fails :no_headings
  expect Sheet.read([0x4d, 0xfc, 0x6c]) fails :not_utf8
  expect Sheet.read("\"a\"x,b\n1,2\n") fails :malformed(csv.ParseError { line: 1, .. })
  expect Sheet.read("Age,name,age \n") fails :repeated_heading("age")
  expect Sheet.read("a,b\n1,2\n{each("1", "1,2,3", "1,\"2")}\n") fails :malformed(csv.ParseError {
    line: 3,
    ..,
  })
}

test "whatever is read has a cell for each column" (text: Text) {
  sheet = Sheet.read(text) catch _ { return }
  expect sheet.records.all(record => record.size == sheet.columns.size)
}

test "a heading may have another separator in it" {
  expect Sheet.read("\",\", ; \n").columns == [",", ";"]
  sheet = Sheet.read("\"Surname, name\",likes;dislikes\n\"Archer, Ann\",tea;coffee\n")
  expect sheet.columns == ["Surname, name", "likes;dislikes"]
    and sheet.text_at(0, 1) == "tea;coffee"
}

type Cell = empty | spaces | zero | not_available | quote | separators | two_lines

// How a cell is written in the file, and what it should be read as.
table written(cell: Cell) -> (Str, Str) {
  :empty         => ("", "")
  :spaces        => (" \u{a0}", "")
  :zero          => ("0", "0")
  :not_available => ("n/a", "n/a")
  :quote         => (`""""`, `"`)
  :separators    => ("\",;\t|\"", ",; |")
  :two_lines     => ("\"a\r\nb\"", "a b")
}

test "each cell is read into its own row and column, and only a blank is blank" (
  drawn: List<[Cell; 3]>,
) {
  (separator, width) = (each(",", ";", "\t", "|"), each(1..=3))
  var rows = drawn.map(row => copy row[..width])

  // Empty lines at the end of a file aren't records.
  if width == 1 { rows.push([:zero]) }
  lines = rows.map(row => row.map(cell => written(cell).0).join(separator) + "\n")
  sheet = Sheet.read("{["a", "b", "c"][..width].join(separator)}\n{lines.join("")}")
  rows.retain(row => width == 1 or row.any(cell => cell is not :empty | :spaces))
  expect sheet.records.size == rows.size
  for at, row in rows {
    for column, cell in row {
      expect sheet.text_at(at, column) == written(cell).1
      expect (sheet.records[at][column] is none) == (cell is :empty | :spaces)
    }
  }
}

test "a table opens even if another separator splits some of its rows" {
  emails = Sheet.read("email\nann@a.org; ann@b.org\nbob@a.org; bob@b.org\n")
  expect emails.text_at(1, 0) == "bob@a.org; bob@b.org"

  survey = Sheet.read("name,tea;coffee;milk\nAnn,yes;no\nBob,no;no\n")
  expect survey.columns == ["name", "tea;coffee;milk"] and survey.text_at(1, 1) == "no;no"
}

test "the line that's blamed is the damaged one" {
  expect Sheet.read("name,tags\nAnn,x\nBob\nCara,a;b\nDev,a;b\nEve,a;b\n") fails :malformed(
    csv.ParseError { line: 3, .. }
  )
}

type Mark = x | comma | semicolon | bar
type Marks = List<Mark> where 1 <= it.size <= 3

fn as_text(marks: [Mark]) -> Text { marks.map(mark => ["x", ",", ";", "|"][Int(mark)]).join("") }

// As a spreadsheet does, this quotes only the cells that have the separator in them.
fn exported(rows: [List<Text>], separator: Str) -> Text {
  rows
    .map(row => {
      row.map(cell => if cell.contains(separator) { "\"{cell}\"" } else { cell }).join(separator)
        + "\n"
    })
    .join("")
}

test "whatever a spreadsheet exports opens, and as it was unless its headings split two ways" (
  marks: [Marks; 3],
  records: List<[Marks; 3]>,
  has_plain_headings: Bool,
) {
  (width, separator) = each((1, ","), (2, ","), (3, ","), (2, ";"), (3, "\t"), (2, "|"))
  is_plain = has_plain_headings or width == 1
  headings = List.filled_by(width, at => "h{at}{if is_plain { "" } else { as_text(marks[at]) }}")
  rows = records.map(record => record[..width].map(cell => as_text(cell)))
  sheet = Sheet.read(exported([headings] + rows, separator))

  // Where another separator is guessed, a row with nothing but that and tabs is a row of blanks.
  expect sheet.records.size == rows.count(row => {
    exported([row], separator).bytes
      .any(byte => byte != sheet.layout.separator and byte is not '\t' | '\n')
  })

  if not is_plain { return }

  expect sheet.columns == headings and sheet.records.size == rows.size
  for at, row in rows {
    expect List.filled_by(width, column => sheet.text_at(at, column)) == row
  }
}

test "whether a row is blank goes by the separator that's guessed or named" {
  table = "h0|\th1,,\th2,\n,\t,\t,\n"
  expect Sheet.read(table).layout.separator == ',' and Sheet.read(table).records.is_empty()
  expect Sheet.read("sep=\t\n{table}").records.size == 1
}

test "with one column, an empty line between records is a blank" {
  sheet =
    Sheet.read("\nemail\nann@example.org\n\ncara@example.org\n\n".replace("\n", each("\n", "\r\n")))
  expect sheet.records.size == 3 and sheet.records[1][0] is none
}

test "a first line of sep= is neither headings nor a record" {
  table = "{each("", "\u{feff}")}sep=;\nname;city;age\nAnn;Leeds;70\nBob;York;40\n"
  sheet = Sheet.read(table.replace("\n", each("\n", "\r\n")))
  expect sheet.columns == ["name", "city", "age"] and sheet.records.size == 2
  expect sheet.text_at(0, 0) == "Ann"
  expect Sheet.read("sep=;") fails :no_headings
  expect Sheet.read("sep=;\n") fails :no_headings
}

test "only the separator that sep= names is tried" {
  sheet = Sheet.read("sep=,\nname,likes;dislikes\nAnn,tea;coffee\n")
  expect sheet.columns == ["name", "likes;dislikes"] and sheet.records.size == 1
  expect Sheet.read("sep=;\nname;city\nAnn;Leeds\nBob,York\n") fails :malformed(csv.ParseError {
    line: 4,
    ..,
  })
}

test "with a sep= line, any export opens just as it was, or else its damaged line is blamed" (
  marks: [Marks; 3],
  records: List<[Marks; 3]>,
  has_mark: Bool,
  has_windows_ends: Bool,
  damaged: u8?,
) {
  (separator, width) = (each(",", ";", "\t", "|"), each(1..=3))
  headings = List.filled_by(width, at => "h{at}{as_text(marks[at])}")
  var rows = records.map(record => record[..width].map(cell => as_text(cell)))
  too_long = damaged.map(pick => pick % (rows.size + 1))
  if too_long is some(at) { rows.insert(at, headings + ["x"]) }
  lines = "{if has_mark { "\u{feff}" } else { "" }}sep={separator}\n{exported([headings] + rows, separator)}"
  table = lines.replace("\n", if has_windows_ends { "\r\n" } else { "\n" })

  if too_long is some(at) {
    expect Sheet.read(table) fails :malformed(csv.ParseError { line: at + 3, .. })
    return
  }

  sheet = Sheet.read(table)
  expect sheet.columns == headings and sheet.records.size == rows.size
  for at, row in rows {
    expect List.filled_by(width, column => sheet.text_at(at, column)) == row
  }
}

test "any other line with sep= is a part of the table" {
  first = each("sep=", "sep=ab", "sep=;;", "SEP=x", " sep=x", "\"sep=x\"", "\nsep=x")
  expect Sheet.read("{first}\n").columns[0].lower_ascii().starts_with("sep=")
  expect Sheet.read("name\nsep=;\n").text_at(0, 0) == "sep=;"
}
