import ./samples { Shape, a, all_of, b, comparing }

fn listed(kind: ListKind, table: Str, condition: Condition) -> Text {
  sheet = Sheet.read(table)
  MailingList.of(kind, sheet, condition).text(sheet)
}

test "each list has its own records, and the undecided have their reasons" {
  table = "a,b,c\n1,1,\n,1,\n0,,\n,,x\n1,1,\n"
  expect listed(:selected, table, all_of([a, b])) == "a,b,c\n1,1,\n1,1,\n"
  expect listed(:undecided, table, all_of([b, a]))
    == "a,b,c,why undecided\n,1,,no a\n,,x,\"no b, no a\"\n"
}

type Blank = empty | quoted | spaces | no_break_space | line_break
type Row = person(cells: [Bool; 3], sure: u8) | blanks([Blank; 3])

fn Row.cells(self, width: Size) -> List<Text> {
  List.filled_by(width, at => match self {
    :person(cells, sure) => if at == sure % width { "0" } else if cells[at] { "1" } else { "" }
    :blanks(cells) => ["", `""`, "  ", "\u{a0}", "\"\r\n\""][Int(cells[at])]
  })
}

test "rows of blanks, wherever they are, change no record and no list" (
  rows: List<Row>,
  shape: Shape,
  has_sep_line: Bool,
) {
  (separator, width) = (each(",", ";", "\t", "|"), each(2..=3))
  start =
    (if has_sep_line { "sep={separator}\n" } else { "" }) + ["a", "b", "c"][..width].join(separator)
  people = rows.filter(row => row is :person(_, _))
  [padded, plain] = [rows, people].map(kept => {
    ([start] + kept.map(row => row.cells(width).join(separator))).join("\n")
  }) else panic("there are two")

  expect Sheet.read(padded).records.size == people.size
  expect Sheet.read(padded).records == Sheet.read(plain).records
  condition = if width == 3 { shape.condition() } else { all_of([b]) }
  for kind in ListKind.all {
    expect listed(kind, padded, condition) == listed(kind, plain, condition)
  }
}

test "a list with no records still has the headings" {
  expect listed(:selected, "a\n0\n", a) == "a\n"
  expect listed(:undecided, "a\n0\n", a) == "a,why undecided\n"
}

test "the reasons go under the first heading that's free" {
  (taken, free) = each(
    ("why undecided 2", "why undecided"),
    (" WHY  undecided", "why undecided 2"),
    ("why undecided 2,why undecided,why undecided 4", "why undecided 3"),
  )
  expect listed(:undecided, "{taken}\n", all_of([])) == "{taken},{free}\n"
}

test "a long reason isn't cut" {
  heading = "x".repeat(500)
  expect listed(:undecided, "{heading}\nn/a\n", comparing(0, :at_least, "5"))
    == "{heading},why undecided\nn/a,can't compare {heading}\n"
}

test "two conditions give equal lists just when they give the same text" (x: Shape, y: Shape) {
  sheet = Sheet.read("a,b,c\n1,,\n1,,\n,,1\n0,1,\n1,1,1\n1,1,1\n")
  kind = each(ListKind.all)
  (first, second) =
    (MailingList.of(kind, sheet, x.condition()), MailingList.of(kind, sheet, y.condition()))
  expect (first == second) == (first.text(sheet) == second.text(sheet))
}
