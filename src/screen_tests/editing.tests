// Making, editing and removing tests, adding and changing groups, and undo.
import system { FakeDisk }
import /src/samples { all_of, any_of, comparing, none_of }
import ./helpers/desk { Desk }
import ./helpers/examples { in_leeds, in_york, mailing, people, retired }
import ./helpers/keys {
  backspace, down, enter, escape, hold_retired, hold_test, pick_column, space, tab, up,
}
import ./helpers/screen { names_in }

with Fs, Disk, FileInfo, FileControl = FakeDisk.new()

test "a new test is held before it takes effect" {
  var desk = Desk.new(all_of([]))
  expect desk.press("").contains("Press n")
  screen = desk.press(hold_retired)
  expect screen.contains("» └─ age is at least 65") and desk.app.bench.condition == all_of([])
  expect names_in(screen, "Lost") == ["Ann", "Cara", "Dev"]
  _ = desk.press(enter)
  expect desk.app.bench.condition == all_of([retired])
}

test "a new test starts below the cursor, even if the table had the focus" {
  var desk = Desk.new(all_of([any_of([in_leeds, in_york])]))
  _ = desk.press("{down.repeat(2)}{tab}{tab}{hold_retired}")
  expect desk.app.bench.proposal == all_of([any_of([in_leeds, retired, in_york])])
  _ = desk.press(up)
  expect desk.app.bench.proposal == all_of([any_of([retired, in_leeds, in_york])])
}

test "Up offers the column's commonest value" {
  var desk = Desk.new(all_of([]))
  expect desk.press("n{pick_column(people, "city")}{enter}").contains("Leeds, York")
  _ = desk.press("{up}{enter}{enter}")
  expect desk.app.bench.condition == all_of([in_leeds])
}

test "a test for blanks needs no value, and settles the undecided" {
  var desk = Desk.new(any_of([retired]))
  screen = desk.press(hold_test(people, "age", "is blank"))
  expect names_in(screen, "Gained") == ["Cara"] and screen.contains("Undecided: 0")
}

test "a bad value is explained, and Esc goes back a step at a time" {
  var desk = Desk.new(mailing)
  expect desk.press(hold_test(people, "age", "is at least", "old")).contains("needs a plain number")
  expect desk.press(escape).contains("is at most")
  expect desk.press(escape).contains("Which column?")
  expect not desk.press(escape).contains("New test") and desk.app.bench.proposal == mailing
}

test "an edited test is previewed against the old one" {
  var desk = Desk.new(mailing)
  expect desk.press("e").contains("Only a test")
  expect names_in(desk.press("{down.repeat(4)}e{backspace}9{enter}"), "Lost") == ["Bob"]
  _ = desk.press(enter)
  expect desk.app.bench.condition
    == all_of([any_of([in_leeds, in_york]), comparing(2, :at_least, "69")])
}

test "a group is put around a line, and tidied away again" {
  var desk = Desk.new(mailing)
  expect desk.press("t").contains("nothing to tidy")
  _ = desk.press("{down.repeat(4)}g")
  expect desk.app.bench.condition == all_of([any_of([in_leeds, in_york]), any_of([retired])])
  expect desk.press("t").contains("Tidied") and desk.app.bench.condition == mailing
  _ = desk.press("g")
  expect desk.app.bench.condition == any_of([mailing])
}

test "a change of kind is previewed, from the group's line or from one of its tests" {
  var desk = Desk.new(mailing)
  expect names_in(desk.press("{down.repeat(each(1, 3))}k"), "Lost") == ["Bob", "Eve"]
  expect desk.app.bench.condition == mailing
  expect desk.press("kk").contains("Lost: 0")
  _ = desk.press("k{space}")
  expect desk.app.bench.condition == all_of([none_of([in_leeds, in_york]), retired])
}

test "a removal is previewed" {
  var desk = Desk.new(mailing)
  expect desk.press("x").contains("can't be removed")
  screen = desk.press("{down.repeat(4)}x")
  expect screen.contains("x └─ age is at least 65")
    and names_in(screen, "Gained") == ["Ann", "Cara"]
  _ = desk.press(enter)
  expect desk.app.bench.condition == all_of([any_of([in_leeds, in_york])])
    and desk.app.cursor == [0, 1]
}

test "undo takes back a change, even the one that made the cursor's line" {
  var desk = Desk.new(all_of([]))
  expect desk.press("u").contains("nothing to undo")
  expect desk.press("{hold_retired}{enter}u").contains("5 selected") and desk.app.cursor == []
  expect desk.press("r").contains("2 selected")
}
