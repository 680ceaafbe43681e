// The files that a list never replaces, even with o.
import file_details
import io
import system { FakeDisk }
import /src/mailing_list { ListKind }
import /src/samples { all_of }
import ./helpers/desk { Desk, list_text }
import ./helpers/examples { customers, mailing, people }
import ./helpers/keys { add_in_leeds }
import ./helpers/screen { unwrapped }

with Fs, Disk, FileInfo, FileControl = FakeDisk.new()

// Expects that w gives this reason and doesn't offer o, and that neither key changes any file.
fn Desk.expect_no_lists(edit self, reason: Str) {
  before = copy Fs.files
  screen = unwrapped(@press("w"))
  expect screen.contains("Neither list was written: selected.csv leads to {reason}")
  expect not screen.contains("Press o")
  _ = (@wait(), @press("o"))
  expect Fs.files == before
}

test "neither w nor o changes the table once a list's name has become a link to it" {
  var desk = Desk.new(mailing, lists: ListKind.all)
  if each(true, false) {
    io.save("out/selected.csv", people)  // The warning is then about the same bytes.
    _ = (desk.press("w"), desk.wait())
    io.remove("out/selected.csv")
  }

  file_details.make_symlink("../people.csv", "out/selected.csv")
  expect desk.press("owow").contains("selected.csv leads to the table")
  _ = desk.wait()
  expect not desk.press("o").contains("Press o") and io.read_text("people.csv") == people
}

test "a table that was changed in place and then renamed to a list's name is left alone" {
  var desk = Desk.new(all_of([]), customers, lists: ListKind.all)
  if each(true, false) {
    io.append_lines("people.csv", "Zed,Hull,1,no,1,,\n")
  } else {
    later = system.FileTime.from_seconds(1_900_000_000)
    file_details.set_times("people.csv", later, later)
  }

  io.rename("people.csv", "out/selected.csv")
  desk.expect_no_lists("the table")
  _ = desk.press(add_in_leeds)
  desk.expect_no_lists("the table")
}

test "a condition that a colleague saved is left alone once it's renamed to a list's name" {
  var desk = Desk.new(all_of([]), lists: ListKind.all)
  _ = desk.press("{add_in_leeds}s")
  var other = Desk.new()
  _ = other.press("gs")
  io.rename("mailing.json", "out/selected.csv")
  desk.expect_no_lists("a saved condition")
}

test "the condition's own file is named as such, until it has been saved again" {
  var desk = Desk.new(table: customers, lists: ListKind.all)
  expect desk.press("").contains("mailing.json (new)")
  expect desk.press(add_in_leeds).contains("mailing.json (not saved)")
  expect desk.press("s").contains("mailing.json (saved)")
  io.rename("mailing.json", "out/selected.csv")
  renamed = list_text(:selected)
  desk.expect_no_lists("the condition's file, and a list needs a file of its own.")
  _ = desk.press("s")
  desk.expect_no_lists("a saved condition, and a list needs a file of its own.")
  expect io.exists("mailing.json") and list_text(:selected) == renamed
}
