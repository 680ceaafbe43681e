import csv

fn whole(table: Str) -> Text {
  opened = Sheet.read(table)
  text(opened, List.filled_by(opened.records.size, row => row))
}

test "the chosen rows keep the table's mark, sep= line, separator, line ends and cells" {
  start = "\u{feff}sep=;\r\nid;;note\r\n007; Ann  Lee ;\"tea;cake\"\r\n008;Bob;=1+1\r\n"
  sheet = Sheet.read("{start}009;Cy;\r\n")
  expect text(sheet, [0, 1]) == start
  expect text(sheet, [2], LastColumn { heading: "why", cells: ["a;b"] })
    == "\u{feff}sep=;\r\nid;;note;why\r\n009;Cy;;\"a;b\"\r\n"
}

test "an awkward cell comes through unchanged" {
  cell: Text = each(
    "\"a\nb\"",
    "\"a\r\nb\"",
    "\"a\rb\"",
    `"5"" nail"`,
    "x".repeat(500),
    " ",
    `\.`,
    "\u{feff}a",
    "a;b",
  )
  table: Text = each("note\n{cell}\n", "id,note\r\n1,{cell}\r\n")
  expect whole(table) == table
}

test "quotes that aren't needed are left out" {
  expect whole("\"name\",\"likes;dislikes\"\n\"Ann\",\"\"\n") == "name,likes;dislikes\nAnn,\n"
}

test "every row ends as the headings do, or else with a line feed" {
  expect whole("a,b\r\n1,2\n3,4") == "a,b\r\n1,2\r\n3,4\r\n"
  expect whole("\r\n\"a\r\n\",b\n1,2\r\n") == "\"a\r\n\",b\n1,2\n"
  expect whole("sep=|\n\n\"a\n\"|b\r\n") == "sep=|\r\n\"a\n\"|b\r\n"
  expect whole("a\tb") == "a\tb\n"
}

test "with one column, a blank is written in quotes, and a new column follows a comma" {
  sheet = Sheet.read("email\na@example.org\n\n\"\"\nb@example.org\n")
  expect text(sheet, [1, 2, 3]) == "email\n\"\"\n\"\"\nb@example.org\n"
  expect text(sheet, [1], LastColumn { heading: "why", cells: ["no email"] })
    == "email,why\n,no email\n"
}

test "a heading is quoted if the list would otherwise open as another table" {
  table = each(
    "\"a;b\"\n",
    "\"sep=;\"\n",
    "\"sep=x\"\n",
    "\"sep=\",\n",
    "\"\u{feff}a\",b\n",
    "a,\"b;c;d\"\n",
  )
  expect whole(table) == table

  // Only the row that's left out shows that this one's separator isn't a semicolon.
  expect text(Sheet.read("a,b;c;d\n1,2;3;4\n5,6\n"), [0]) == "a,\"b;c;d\"\n1,2;3;4\n"
}

type Piece = letter | zero | space | comma | semicolon | tab | bar | quote | cr | lf | mark | sep
type Cell = List<Piece> where it.size <= 3

fn spelled(cell: [Piece]) -> Text {
  spellings = ["x", "0", " ", ",", ";", "\t", "|", "\"", "\r", "\n", "\u{feff}", "sep="]
  cell.map(piece => spellings[Int(piece)]).join("")
}

fn all_quoted(row: [Text], separator: csv.Separator) -> Text {
  row.map(cell => "\"{cell.replace("\"", "\"\"")}\"").join("{Char(separator)}")
}

test "any rows of any table read back as they were, and no record has a needless quote" (
  first: [Cell; 3],
  records: List<(Bool, [Cell; 3])>,
  has_mark: Bool,
  has_sep_line: Bool,
  has_windows_ends: Bool,
) {
  width = each(1..=3)
  separator: csv.Separator = if width == 1 and not has_sep_line {
    ','
  } else {
    each(',', ';', '\t', '|')
  }

  ending = if has_windows_ends { "\r\n" } else { "\n" }
  start = (if has_mark { "\u{feff}" } else { "" })
    + if has_sep_line { "sep={Char(separator)}{ending}" } else { "" }
  headings = first[..width].map(cell => spelled(cell))
  all_rows = records.map(((_, cells)) => cells[..width].map(cell => spelled(cell)))
  source = start + ([headings] + all_rows).map(row => all_quoted(row, separator) + ending).join("")
  sheet = Sheet.read(source) catch :repeated_heading(_) { return }

  // With more than one column, a row of blanks isn't a record.
  kept = records.filter(((_, cells)) => {
    width == 1
      or cells[..width].any(cell => cell.any(piece => piece is not :space | :tab | :cr | :lf))
  })

  rows = kept.map(((_, cells)) => cells[..width].map(cell => spelled(cell)))
  chosen = List.filled_by(rows.size, row => Size(row)).filter(row => kept[row].0)
  written = text(sheet, chosen)
  reopened = Sheet.read(written)
  expect reopened.headings == headings and reopened.layout == sheet.layout
  expect reopened.records == chosen.map(row => sheet.records[row])

  // The empty line stops the reader from skipping a mark that belongs to a heading.
  rest = written.strip_prefix(start) else panic("it starts otherwise")
  expect csv.rows("\n{rest}", separator) == [headings] + chosen.map(row => rows[row])

  lines = chosen.map(
    row => rows[row]
        .map(cell => {
          is_plain = not cell.contains("\"")
            and (csv.rows("\n{cell}{Char(separator)}x", separator) catch _ { [] })
              == [[copy cell, "x"]]
          if is_plain and (width > 1 or cell != "") {
            copy cell
          } else {
            all_quoted([cell], separator)
          }
        })
        .join("{Char(separator)}")
      + ending
  )
  expect written.ends_with(ending + lines.join(""))
}
