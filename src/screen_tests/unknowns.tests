// Blanks and cells that can't be compared, and what the sentence says of them.
import system { FakeDisk }
import /src/column_test { Comparison }
import /src/samples { about_blanks, about_order, all_of, comparing }
import ./helpers/desk { Desk }
import ./helpers/examples { customers, payments, retired }
import ./helpers/keys { add_in_leeds, add_test }
import ./helpers/screen { panel, sentence_on }

with Fs, Disk, FileInfo, FileControl = FakeDisk.new()

test "the sentence says that a blank is unknown, and an earlier file's is replaced at a save" {
  Fs.files["mailing.json"] = copy `{"sentence":"Select the records where city is not \"Leeds\".","condition":{"all_of":[{"compare":{"column":"city","comparison":"differs","value":"Leeds"}}]}}`.bytes
  var desk = Desk.new(table: customers)
  screen = desk.press("")
  expect screen.starts_with("9 selected") and screen.contains("(saved)")
  expect panel(screen, "Undecided") == [" 7 Grace Lin: no city"]
  expect sentence_on(screen) == `Select the records where city is not "Leeds".` + about_blanks

  expect desk.press("s").contains("Saved the condition")
  expect Fs.files["mailing.json"].contains(`is not \"Leeds\".` + "{about_blanks}\"")
}

test "the sentence speaks once of cells with no order, if any test needs one" {
  var desk = Desk.new(all_of([retired]), customers)
  screen = desk.press("")
  expect screen.starts_with("5 selected") and screen.contains("Undecided: 2 ")
  expect sentence_on(screen) == "Select the records where age is at least 65.{about_order}"
  expect sentence_on(desk.press(add_in_leeds))
    == "Select the records where age is at least 65 and city is \"Leeds\".{about_order}"
}

test "the sentence says nothing of unknowns if there can be none" {
  var desk = Desk.new(all_of([]), customers)
  expect sentence_on(desk.press("")) == "Select every record."
  screen = desk.press(add_test(customers, "email", "is blank"))
  expect screen.starts_with("5 selected")
  expect sentence_on(screen) == "Select the records where email is blank."
}

test "the sentence says that a test for blanks is never unknown, beside one that can be" {
  var desk = Desk.new(all_of([]), customers)
  _ = desk.press(add_test(customers, "email", "is blank"))
  screen = desk.press(add_test(customers, "city", "is", "York"))
  expect screen.starts_with("2 selected")
  expect screen.contains("✓  2 Bilal Shah") and screen.contains("✓  5 Edith Moss")
  expect sentence_on(screen)
    == `Select the records where email is blank and city is "York". A blank counts as unknown, and undecided records are not selected. "Is blank" and "is filled in" are never unknown.`
}

test "is and is not leave a cell undecided if it can't be compared with the number or date" {
  (column, name, value) = each((1, "spent", "1200"), (2, "day", "2026-01-05"))
  (comparison, chosen): (Comparison, Text) = each((:equals, "Cy"), (:differs, "Di"))
  var desk = Desk.new(all_of([comparing(column, comparison, value)]), payments)
  desk.session.resize((100, 24))
  screen = desk.press("")
  expect desk.selected() == [chosen]
  expect panel(screen, "Undecided")
    == ["1 Ann", "2 Bob", "5 Ed"].map(who => "{who}: can't compare {name}")
  expect sentence_on(screen).ends_with("{value}.{about_order}")
}

test "with any other value, is and is not compare text" {
  var desk = Desk.new(all_of([comparing(1, :equals, "1,200")]), payments)
  expect desk.selected() == ["Ann"] and desk.undecided().is_empty()
  desk = Desk.new(all_of([comparing(1, :differs, "n/a")]), payments)
  expect desk.selected() == ["Ann", "Bob", "Cy", "Di"] and desk.undecided().is_empty()
  expect sentence_on(desk.press("")).ends_with(about_blanks)
}
