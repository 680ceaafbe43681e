// Picking a part up, carrying it and dropping it.
import system { FakeDisk }
import /src/outline
import /src/samples { all_of, any_of, comparing }
import ./helpers/desk { Desk }
import ./helpers/examples { customers, in_leeds, in_york, mailing, retired }
import ./helpers/keys { delete, down, end_key, escape, page_down, page_up, space, up }
import ./helpers/screen { names_in, panel }

with Fs, Disk, FileInfo, FileControl = FakeDisk.new()

test "a held test shows who would be gained and lost at each place" {
  var desk = Desk.new(mailing)
  picked_up = desk.press("{down.repeat(4)}{space}")
  expect picked_up.contains("Gained: 0") and picked_up.contains("Lost: 0")

  inside = desk.press(up)
  expect inside.contains("2 → 4 selected") and desk.app.bench.condition == mailing
  expect names_in(inside, "Gained") == ["Ann", "Cara"] and names_in(inside, "Lost").is_empty()
  expect names_in(inside, "Undecided") == ["Dev"]

  expect desk.press(space).contains("Done: 2 gained, 0 lost.")
  expect desk.app.bench.condition == all_of([any_of([in_leeds, in_york, retired])])
}

test "someone who becomes undecided is lost as well" {
  var desk = Desk.new(all_of([any_of([in_leeds, retired])]))
  screen = desk.press("{down.repeat(3)}{space}{down}")
  expect names_in(screen, "Lost") == ["Ann", "Bob", "Cara"] and screen.contains("? 3 Cara")
  expect names_in(screen, "Undecided") == ["Cara"]
}

test "Esc puts it back" {
  var desk = Desk.new(mailing)
  before = desk.press(down.repeat(2))
  _ = desk.press("{space}{down.repeat(9)}")
  _ = desk.press(escape)
  expect desk.press("z") == before and desk.app.cursor == [0, 0]
}

test "a group moves with its members, and the outermost one stays" {
  var desk = Desk.new(mailing)
  expect desk.press(space).contains("can't be moved")
  _ = desk.press("{down}{space}{down}{space}")
  expect desk.app.bench.condition == all_of([retired, any_of([in_leeds, in_york])])
}

test "Page Up and Page Down carry a test to either end, and Delete previews its removal" {
  is_member = comparing(3, :equals, "yes")
  var desk = Desk.new(all_of([in_leeds, any_of([retired, is_member])]), customers)
  _ = desk.press("{end_key}{space}")
  for (key, proposal) in [
    (page_up, all_of([is_member, in_leeds, any_of([retired])])),
    (page_down, all_of([in_leeds, any_of([retired]), is_member])),
  ] {
    screen = desk.press(key)
    expect desk.app.bench.proposal == proposal and screen.starts_with("4 → 0 selected")
    expect desk.undecided() == ["Cara Doyle"] and panel(screen, "Undecided").size == 1
  }

  _ = desk.press(escape)
  expect desk.press(delete).starts_with("4 → 1 selected")
  expect desk.press(space).contains("Done: 0 gained, 3 lost.")
  expect desk.app.bench.condition == all_of([in_leeds, any_of([retired])])
}

test "a held part can go anywhere and back without changing anything else" (moves: List<Bool>) {
  var desk = Desk.new(mailing)
  _ = desk.press("{down.repeat(2)}{space}")
  for is_up in moves.first_items(20) {
    _ = desk.press(if is_up { up } else { down })
    expect desk.app.bench.condition == mailing
    expect outline.taken_out(desk.app.bench.proposal, desk.app.cursor)
      == outline.taken_out(mailing, [0, 0])
  }
}
