// What w writes, and when the screen calls the lists up to date.
import csv
import file_details
import io
import system { FakeDisk }
import /src/mailing_list { ListKind }
import /src/samples { all_of, comparing }
import /src/sheet { Sheet }
import ./helpers/desk { Desk, in_file, list_text }
import ./helpers/examples { customers, in_leeds, mailing, people, retired }
import ./helpers/keys {
  add_in_leeds, add_test, backspace, ctrl_c, down, end_key, enter, escape, space, tab,
}
import ./helpers/screen { out_of_date, panel, unwrapped, up_to_date }

with Fs, Disk, FileInfo, FileControl = FakeDisk.new()

const customer_headings = "name,city,age,member,spent,last order,email"
const ines = "Ines Costa,Leeds,70,no,205,2026-06-17,ines@example.org\n"
const lena = "Lena Müller,Leeds,52,yes,770,2025-05-23,lena@example.org\n"
const cara = "Cara Doyle,Leeds,,yes,1250,2026-12-19,cara@example.org,no age\n"
const grace = "Grace Lin,,58,yes,640,2026-10-21,grace@example.org,no city\n"

const add_leeds_from_50 = add_in_leeds + add_test(customers, "age", "is at least", "50")

test "w writes both lists and counts them, but doesn't save and isn't a step to undo" {
  var desk = Desk.new(all_of([]), customers, lists: ListKind.all)
  screen = unwrapped(desk.press("{add_leeds_from_50}w"))
  expect screen.contains(
    "Wrote 2 selected records to selected.csv. Wrote 2 undecided records to undecided.csv."
  )
  expect screen.contains("(not saved)") and in_file() == all_of([])
  expect list_text(:selected) == "{customer_headings}\n{ines}{lena}"
  expect list_text(:undecided) == "{customer_headings},why undecided\n{cara}{grace}"
  _ = desk.press("u")
  expect desk.app.bench.condition == all_of([in_leeds])
}

test "the lists are in the table's style, and as it was when it was opened" {
  start = "\u{feff}sep=;\r\nid;;note\r\n007; Ann  Lee ;\"tea;cake\"\r\n008;Bob;=1+1\r\n"
  var desk = Desk.new(all_of([]), "{start}009;Cy;\r\n", lists: ListKind.all)
  if each(true, false) { io.save("people.csv", people) } else { io.remove("people.csv") }
  _ = desk.press(add_test(start, "note", "is filled in") + "w")
  expect list_text(:selected) == start
  expect list_text(:undecided) == "\u{feff}sep=;\r\nid;;note;why undecided\r\n"
}

test "only the list that was named is written" {
  table = "name,age,spent,Why undecided\nAnn,70,90,\nBob,,£90,asked\nCy,40,,\n"
  condition = all_of([comparing(1, :at_least, "65"), comparing(2, :at_least, "50")])
  var desk = Desk.new(condition, table, lists: [:undecided])
  expect desk.press("w").contains("Wrote 1 undecided record to undecided.csv.")
  expect list_text(:selected) is none
  expect list_text(:undecided)
    == "name,age,spent,Why undecided,why undecided 2\nBob,,£90,asked,\"no age, can't compare spent\"\n"
}

test "a list of blank records opens as a table, and w says how to name one" {
  table = "email\na@example.org\n\"\"\nb@example.org\n\"\"\n"
  var desk = Desk.new(all_of([]), table, lists: ListKind.all), unnamed = Desk.new(all_of([]), table)
  keys = add_test(table, "email", "is blank") + "w"
  before = copy Fs.files
  expect unnamed.press(keys).contains("--selected FILE, --undecided FILE") and Fs.files == before
  _ = desk.press(keys)
  expect Sheet.read(io.read("out/selected.csv")).records == [[none], [none]]
}

test "a spreadsheet's empty rows aren't people" {
  table = customers.replace("Bilal", ",,,,,,\nBilal") + ",,,,,,\n\"\", ,,,,,\n"
  var desk = Desk.new(all_of([]), table, lists: ListKind.all)
  screen = desk.press("")
  expect screen.starts_with("16 selected of 16 records") and screen.contains("✓  2 Bilal Shah")
  expect desk.press(add_test(table, "email", "is blank") + "w").contains("Wrote 5 selected")
  with_no_email = customers.lines().filter(line => line.ends_with(","))
  expect list_text(:selected) == "{customer_headings}\n{with_no_email.join("\n")}\n"
  expect panel(desk.press("u{add_in_leeds}"), "Undecided") == [" 7 Grace Lin: no city"]

  expect Sheet.read("{table},,\n") fails :malformed(csv.ParseError { line: 21, .. })
  expect Sheet.read("name\nAnn\n\nBob\n").records.size == 3
}

test "w writes nothing during a preview, or as an answer to a question" {
  var desk = Desk.new(mailing, lists: ListKind.all)
  _ = desk.press("{down}{each(space, "k", "x", "n", "gq")}w")
  expect list_text(:selected) is none and list_text(:undecided) is none
}

test "if a list can't be written, the message says which was and which wasn't" {
  var desk = Desk.new(mailing, lists: ListKind.all)
  Fs.denied = ["out/selected.csv"]
  expect desk.press("w").contains("Neither list was written: ")
  Fs.denied = []
  _ = desk.press("w")
  file_details.chmod("out/selected.csv", 0o400)
  screen = unwrapped(desk.press("w"))
  expect screen.contains("The selected list wasn't written: ")
    and screen.contains("Wrote 1 undecided record")
}

test "w writes nothing while a pipe has a list's name, and says why" {
  var desk = Desk.new(mailing, lists: ListKind.all)
  file_details.make_pipe("chase/undecided.csv", 0o600)
  expect unwrapped(desk.press("w")).contains(
    `Neither list was written: "chase/undecided.csv": it's a pipe, a socket or a device that can't be used here`
  )
  expect list_text(:selected) is none
}

test "the lists are up to date just while w would write the same" {
  var desk = Desk.new(all_of([]), customers, lists: ListKind.all)
  expect not desk.press(add_leeds_from_50).contains(" date")
  for keys in ["w", "g", "t", "{end_key}e{backspace}1{enter}{space}"] {
    expect desk.press(keys).contains(up_to_date)
  }

  before = copy Fs.files
  expect desk.press("e{backspace}{backspace}60{enter}w").contains(up_to_date) and Fs.files == before
  expect desk.press(space).contains(out_of_date)
  expect desk.press("u").contains(up_to_date)
  expect desk.press("r").contains(out_of_date)

  expect desk.press("sq").contains("The lists are out of date") and not desk.session.has_quit()
  _ = desk.press(escape)
  screen = desk.press("w")
  expect screen.contains(up_to_date) and not screen.contains("Press o")
  expect list_text(:selected) == "{customer_headings}\n{ines}"
  expect list_text(:undecided) == "{customer_headings},why undecided\n{cara}"

  io.remove("out/selected.csv")
  expect desk.press("gu").contains(up_to_date)
  _ = desk.press("q")
  expect desk.session.has_quit()
}

test "other reasons put the undecided list out of date, and a list that isn't named doesn't count" {
  kind = each(ListKind.all)
  var desk = Desk.new(all_of([in_leeds, retired]), "name,city,age\nAnn,,\n", lists: [kind])
  screen = desk.press("w{down}{space}{down}{space}")
  expect screen.contains(if kind == :undecided { out_of_date } else { up_to_date })
}

test "the lists are out of date from a failed write until they're written" {
  var desk = Desk.new(mailing, lists: ListKind.all)
  if each(true, false) { _ = desk.press("w") }
  io.remove_tree("chase")
  screen = unwrapped(desk.press("w"))
  expect screen.contains("Wrote 2 selected")
    and screen.contains("The undecided list wasn't written")
  expect screen.contains(out_of_date) and desk.press("gu").contains(out_of_date)
  io.make_folders("chase")
  expect desk.press("w").contains(up_to_date)
}

test "whether the lists are up to date is wholly visible, beside long names, warnings and dialogs" {
  long = "a long name ".repeat(each(1, 9, 60))
  table = "{long.first_bytes(200)},b,c,d,e,f,g,h,i,j,k,l\n"
  var desk = Desk.new(all_of([]), table, lists: [:selected], table_name: long, list_name: long)
  io.save("out/selected.csv", "a letter")
  expect desk.press("w{each("", "k", "n", "n{enter}", "gq", "{tab}{tab}")}").contains(out_of_date)
}

test "quitting asks about lists that are out of date, and no answer writes them" {
  var desk = Desk.new(mailing, lists: ListKind.all)
  is_saved = each(true, false)
  _ = desk.press("wk{space}{if is_saved { "s" } else { "" }}")
  before = ListKind.all.map(kind => list_text(kind))
  screen = desk.press(each("q", ctrl_c))
  expect screen.contains("The lists are out of date")
    and screen.contains("changes aren't in") != is_saved

  answer = each("y", "n", escape, "w", "o")
  _ = desk.press(answer)
  expect desk.session.has_quit() == (answer is "y" | "n")
  expect ListKind.all.map(kind => list_text(kind)) == before
}

test "quitting doesn't speak of lists that are up to date, or were never asked for" {
  var desk = Desk.new(mailing, lists: ListKind.all)
  screen = desk.press("{each("", "w")}gq")
  expect screen.contains("Save before you quit?") and not screen.contains("out of date")
}
