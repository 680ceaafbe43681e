// What the panels show, and how they fit the terminal.
import system { FakeDisk }
import /src/samples { all_of, any_of, comparing, none_of }
import ./helpers/desk { Desk, in_file }
import ./helpers/examples { in_york, mailing, retired }
import ./helpers/keys { add_test, down, end_key, enter, hold_test, left, right, space, tab }
import ./helpers/screen { names_in, panel }

with Fs, Disk, FileInfo, FileControl = FakeDisk.new()

test "the screen shows the condition, the sentence and each record's result" {
  var desk = Desk.new(mailing)
  screen = desk.press("")
  expect screen.contains("2 selected of 5 records  people.csv")
  expect screen.contains("│  └─ city is \"York\"") and screen.contains("Select the records where")
  expect ["· 1 Ann   Leeds  34", "✓ 2 Bob", "? 3 Cara"].all(line => screen.contains(line))
  expect names_in(screen, "Undecided") == ["Cara"]
}

test "an empty group says what it does" {
  var desk = Desk.new(all_of([any_of([]), none_of([])]))
  screen = desk.press("")
  expect screen.contains("ANY of these (empty: nobody passes)")
  expect screen.contains("NONE of these (empty: everyone passes)")
}

test "an undecided record says which columns leave it so" {
  var desk = Desk.new(any_of([mailing, all_of([in_york, retired]), comparing(0, :at_least, "5")]))
  desk.session.resize((160, 24))
  screen = desk.press("")
  expect screen.contains("3 Cara: no age, can't compare name ")

  // Dev has no city, but he's too young for that to matter.
  expect screen.contains("4 Dev: can't compare name ")
}

test "the outline shows how a highlighted record fares on each line" {
  var desk = Desk.new(mailing)
  screen = desk.press(each("{tab}{tab}{down.repeat(2)}", "{tab}{tab}{tab}"))
  expect screen.contains("Condition, for 3 Cara, Leeds")
  lines = ["? ALL", "✓ ANY", "✓ city is \"Leeds\"", "· city is \"York\"", "? age is at least 65"]
  expect lines.all(line => screen.contains(line))
}

test "every key is listed at 80 columns, and the panels keep their size" {
  var desk = Desk.new(mailing)
  browsing = desk.press(down)
  expect browsing.contains("k all/any/none") and browsing.contains("scroll the table")
  expect browsing.contains("t tidy") and browsing.contains("w write lists")
  changing = desk.press(each(space, "k", "x", "n"))
  expect changing.lines()[20].starts_with("╰") and browsing.lines()[20].starts_with("╰")
}

test "a tiny terminal and a table with no records can be used" {
  var desk = Desk.new(table: "name\n")
  desk.session.resize((each(1, 20, 80), each(1, 6, 24)))
  _ = desk.press(hold_test("name\n", "name", "is", "Ann"))
  _ = desk.press("{tab}{tab}{enter}{tab}{tab}{down}{right}s")
  expect in_file() == all_of([comparing(0, :equals, "Ann")])
}

test "the records below a sep= line are numbered from 1" {
  var desk = Desk.new(all_of([retired]), "sep=;\nname;city;age\nAnn;Leeds;70\nBob;York;40\n")
  screen = desk.press("")
  expect screen.starts_with("1 selected of 2 records") and screen.contains("✓ 1 Ann")
}

test "a column is wide enough for a value far down the table" {
  var desk = Desk.new(table: "n\n{"1\n".repeat(200)}1234567\n")
  expect desk.press("{tab}{tab}{end_key}").contains("✓ 201 1234567")
}

test "the table cuts a cell short at 40 characters, but a test uses all of it" {
  table = "note,n\n{"x".repeat(45)}end,1\nshort,2\n"
  var desk = Desk.new(table: table)
  desk.session.resize((120, 24))
  expect panel(desk.press(""), "Records")[1] == "✓ 1 {"x".repeat(39)}…  1"
  _ = desk.press(add_test(table, "note", "contains", "end"))
  expect desk.app.bench.preview.selected == [0]
}

test "the dialog shows all of a long heading, and the comparison after it" {
  question = "Which of our newsletters would you like to receive by post?"
  var desk = Desk.new(table: "{question} (first),{question} (second)\n")
  screen = desk.press("n")
  expect screen.contains("(first)") and screen.contains("(second)")
  expect desk.press("{down}{enter}").contains("(second) …")
  expect desk.press("{down}{enter}").contains("(second) is not …")
}

test "the table scrolls sideways as far as its last column" {
  var desk = Desk.new(mailing)
  expect desk.press("{tab}{tab}{right}").contains("2 York   67")
  expect desk.press(right.repeat(9)).contains("2 67")
}

test "the table scrolls sideways from any panel, as the list of keys says" {
  var desk = Desk.new(mailing)
  expect desk.press(tab.repeat(each(0..4))).contains("←→ scroll the table")
  expect desk.press(right).contains("2 York   67")
  expect desk.press(left).contains("2 Bob   York")
}
