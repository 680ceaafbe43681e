// What t removes, what it keeps and what it says.
import system { FakeDisk }
import /src/column_test { Test }
import /src/samples { all_of, any_of, comparing, none_of }
import ./helpers/desk { Desk }
import ./helpers/examples { customers, in_leeds, in_york, mailing, payments, retired }
import ./helpers/keys { down }
import ./helpers/screen { sentence_on }

with Fs, Disk, FileInfo, FileControl = FakeDisk.new()

const from_50 = comparing(2, :at_least, "50")
const from_60 = comparing(2, :at_least, "60")
const is_member = comparing(3, :equals, "yes")
const nothing_to_tidy = "There's nothing to tidy."

test "t removes a needless test, which u brings back and r removes again" {
  before = all_of([from_50, in_leeds, retired])
  var desk = Desk.new(before, customers)
  screen = desk.press("{down.repeat(each(0..4))}t")
  expect desk.app.bench.condition == all_of([in_leeds, retired])
    and desk.selected() == ["Ines Costa"]
  expect screen.contains("Tidied, and removed 1 test. Every record has the same result as before.")
  expect sentence_on(screen)
    .starts_with(`Select the records where city is "Leeds" and age is at least 65.`)
  expect desk.press("u").contains("Undone") and desk.app.bench.condition == before
  expect desk.press("r").contains("Redone")
    and desk.app.bench.condition == all_of([in_leeds, retired])
}

test "t keeps the looser test in an ANY or a NONE" {
  var desk = Desk.new(any_of([retired, is_member, from_50]), customers)
  expect desk.press("t").starts_with("10 selected")
  expect desk.app.bench.condition == any_of([is_member, from_50])

  desk = Desk.new(none_of([retired, is_member, from_50]), customers)
  _ = desk.press("t")
  expect desk.app.bench.condition == none_of([is_member, from_50])
  expect desk.selected() == ["Dev Patel", "Femi Okoro", "Kofi Mensah", "Pia Novak"]
}

test "one t removes tests and groups together, and one u brings them all back" {
  before = all_of([any_of([from_50, retired]), from_60, in_york])
  var desk = Desk.new(before, customers)
  expect desk.press("t").contains("removed 2 tests.")
  expect desk.app.bench.condition == all_of([from_60, in_york])
  expect desk.selected() == ["Bilal Shah", "Edith Moss"]
  expect desk.press("t").contains(nothing_to_tidy)
  expect desk.press("u").contains("Undone") and desk.app.bench.condition == before
}

test "t finds nothing to tidy where every test is needed" {
  needed = each(
    all_of([comparing(2, :at_least, "30"), comparing(2, :at_most, "60")]),
    all_of([from_50, comparing(4, :at_least, "65")]),
    all_of([comparing(2, :at_least, "80"), comparing(2, :differs, "90")]),
    all_of([comparing(0, :starts_with, "A"), comparing(0, :starts_with, "Ann")]),
    all_of([retired, any_of([from_50, is_member])]),
    all_of([retired, :test(Test { column: 2, question: :is_filled_in })]),
  )
  var desk = Desk.new(needed, customers)
  expect desk.press("t").contains(nothing_to_tidy) and desk.app.bench.condition == needed
}

test "t doesn't speak of tests if only groups went" {
  var desk = Desk.new(any_of([mailing]))
  expect desk.press("t").contains("Tidied. Every record has the same result as before.")
}

test "t keeps a test beside is 90 only if it decides a cell that isn't a number" {
  is_90 = comparing(1, :equals, "90")
  var desk = Desk.new(all_of([comparing(1, :at_least, "50"), is_90]), payments)
  for keys in ["", "t"] {
    _ = desk.press(keys)
    expect desk.selected() == ["Di"] and desk.undecided() == ["Ann", "Bob", "Ed"]
  }

  expect desk.app.bench.condition == all_of([is_90])
  desk = Desk.new(all_of([is_90, comparing(1, :differs, "n/a")]), payments)
  expect desk.press("t").contains(nothing_to_tidy)
}
