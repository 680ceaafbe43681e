// The warning that something else is in the way, and when o answers it.
import io
import system { FakeDisk }
import /src/mailing_list { ListKind }
import /src/samples { all_of, any_of }
import ./helpers/desk { Desk, in_file, list_text }
import ./helpers/examples { customers, mailing, retired }
import ./helpers/keys { down, enter, escape, hold_retired, space, tab }
import ./helpers/screen { out_of_date, unwrapped, up_to_date }

with Fs, Disk, FileInfo, FileControl = FakeDisk.new()

const about_lists = "Neither list was written: something else is in"
const about_condition = "Not saved: something else has changed the file mailing.json."

test "someone else's save isn't replaced without a warning" {
  var desk = Desk.new(all_of([])), other = Desk.new(all_of([]))
  _ = other.press("{hold_retired}{enter}s")
  expect desk.press("gos").contains("something else has changed") and in_file() == all_of([retired])
  _ = desk.wait()
  expect not desk.press("o").contains("has changed") and in_file() == any_of([all_of([])])
}

test "keys that were typed before the warning don't answer it" {
  var desk = Desk.new(all_of([])), other = Desk.new(all_of([]))
  _ = other.press("{hold_retired}{enter}s")
  screen = desk.press(each("gss", "gqyqy", "gsqy", "gs{down}"))
  expect in_file() == all_of([retired]) and not desk.session.has_quit()
  expect screen.contains("else has changed the file")
}

test "no run of saves, quits and edits replaces someone else's save" (picks: List<u8>) {
  var desk = Desk.new(all_of([])), other = Desk.new(all_of([]))
  _ = other.press("{hold_retired}{enter}s")
  keys = ["s", "s", "q", "y", "g", "u", "r", "t", "k", space, enter, tab, down]
  _ = desk.press(picks.first_items(30).map(pick => keys[pick % keys.size]).join(""))
  expect in_file() == all_of([retired])
}

test "w only warns of a file in the way, the warning stays, and o writes both lists" {
  var desk = Desk.new(mailing, lists: ListKind.all)
  io.save("out/selected.csv", "a letter")
  for keys in ["ow", "www", "t", "s", "g", down, space, "o", enter] {
    expect unwrapped(desk.press(keys))
      .contains("{about_lists} selected.csv. Press o to overwrite it.")
    expect list_text(:selected) == "a letter" and list_text(:undecided) is none
    _ = desk.wait()
  }

  expect not desk.press("o").contains(about_lists)
  expect list_text(:selected) == "name,city,age\nBob,York,67\nEve,Leeds,70\n"
  expect list_text(:undecided) == "name,city,age,why undecided\nCara,Leeds,,no age\n"
}

test "o answers only the warning that's showing, even if it's pressed again" {
  var desk = Desk.new(mailing, lists: ListKind.all)
  _ = desk.press("w")
  io.save("chase/undecided.csv", "my notes")
  _ = Desk.new(all_of([retired]))
  (keys, shown, hidden) =
    each(("ws", about_condition, about_lists), ("sw", about_lists, about_condition))
  _ = desk.press(keys)
  warned = desk.wait()
  expect warned.contains(shown) and not warned.contains(hidden)

  _ = (desk.press("ooo"), desk.wait())
  answered = desk.press("o")
  expect not answered.contains(shown) and not answered.contains(hidden)
  expect answered.contains(out_of_date) == (shown == about_condition)
  expect (in_file() == mailing) == (shown == about_condition)
  expect (list_text(:undecided) == "my notes") == (shown == about_condition)

  expect desk.press(down).contains(hidden)
  _ = (desk.wait(), desk.press("o"))
  expect in_file() == mailing and list_text(:undecided) != "my notes"
}

test "a double tap on o doesn't replace a file that has appeared since the warning" {
  var desk = Desk.new(mailing, lists: ListKind.all)
  io.save("out/selected.csv", "old")
  _ = (desk.press("w"), desk.wait())
  io.save("chase/undecided.csv", "my notes")
  _ = (desk.press("o"), desk.wait(each(0s, 100ms, 999ms)), desk.press("o"))
  screen = unwrapped(desk.wait())
  expect list_text(:selected) == "old" and list_text(:undecided) == "my notes"
  expect screen.contains("{about_lists} selected.csv and undecided.csv.")
    and screen.contains("Something has changed again.")
  expect desk.press("o").contains(up_to_date)
}

test "a double tap on o doesn't replace a colleague's newer save" {
  var desk = Desk.new(mailing), other = Desk.new(mailing)
  _ = other.press("gs")
  _ = desk.press("s")
  for news in ["The file has changed again.", "The file has changed again (2 times)."] {
    _ = (other.press("gs"), desk.wait())
    screen = desk.press(each("oo", "so"))
    expect in_file() == other.app.bench.condition and screen.contains(news)
  }

  expect unwrapped(desk.wait()).contains("mailing.json. Press o")
  _ = desk.press("o")
  expect in_file() == mailing
}

test "a warning counts the changes that w finds" {
  var desk = Desk.new(table: customers, lists: [:selected])
  warning =
    "The selected list wasn't written: something else is in selected.csv. Press o to overwrite it."
  for (contents, news) in [
    ("one", "Press n to make your first test."),  // This is the status line, with no news after it.
    ("two", "Something has changed again."),
    ("three", "Something has changed again (2 times)."),
  ] {
    io.save("out/selected.csv", contents)
    expect unwrapped(desk.press("w")).contains("{news} {warning}")
  }

  _ = desk.wait()
  expect desk.press("o").contains("Wrote 16 selected records to selected.csv.")
}

test "a warning says that a file has changed again, even if another has shown in between" {
  var desk = Desk.new(mailing, lists: ListKind.all)
  _ = Desk.new(all_of([retired]))
  io.save("out/selected.csv", "old")
  _ = (desk.press("w"), desk.wait())
  io.save("out/selected.csv", "my notes")
  expect desk.press("swo").contains("Something has changed again.")
  expect list_text(:selected) == "my notes"
}

test "an o that's typed ahead does nothing, and isn't kept for later" {
  var desk = Desk.new(mailing, lists: ListKind.all)
  io.save("out/selected.csv", "old")
  _ = desk.press("two")
  expect desk.wait().contains(about_lists) and list_text(:selected) == "old"

  // The same warning needn't be read twice.
  expect desk.press("wo").contains(up_to_date)
}

test "an o that had to wait while the program was busy does nothing" {
  var desk = Desk.new(mailing, lists: ListKind.all)
  io.save("out/selected.csv", "old")
  _ = (desk.press("w"), desk.wait(each(0s, 200ms)))
  desk.session.advance(5s)
  _ = desk.press("o")
  expect list_text(:selected) == "old"
}

test "o does nothing in a terminal that's too small for the warning" {
  var desk = Desk.new(mailing, lists: ListKind.all)
  io.save("out/selected.csv", "old")
  if each(true, false) { _ = (desk.press("w"), desk.wait()) }
  desk.session.resize(each((80, 8), (40, 12), (1, 1)))
  _ = desk.press("w")
  expect not desk.wait().contains("overwrite it.")
  _ = desk.press("o")
  expect list_text(:selected) == "old"

  desk.session.resize((80, 24))
  _ = desk.wait()
  expect desk.press("o").contains(up_to_date)
}

test "time behind a dialog doesn't count, but a warning that was read stays so" {
  var desk = Desk.new(mailing, lists: ListKind.all)
  io.save("out/selected.csv", "old")
  dialog = each("n", "q")
  _ = (desk.press("w{dialog}"), desk.wait(), desk.press(escape), desk.press("o"))
  expect list_text(:selected) == "old"
  _ = (desk.wait(), desk.press(dialog), desk.press(escape))
  expect desk.press("o").contains(up_to_date)
}

test "o works just where all of the warning is drawn, whatever the file's name" {
  set_time_limit(120s)
  name =
    each("s.csv", "a long name ".repeat(9), "満足".repeat(20), "a\tb\t\tc\x01\x01", "a\nb\u{2028}c")
  var desk = Desk.new(mailing, lists: [:selected], list_name: name)
  desk.session.resize((each(9, 40, 78, 80), each(2, 5, 8, 9, 10, 11, 12, 14, 24)))
  io.save("out/selected.csv", "old")
  _ = desk.press("w")
  is_drawn = desk.wait().words().list().join("").contains("overwriteit")
  _ = desk.press("o")
  expect (list_text(:selected) != "old") == is_drawn
}
