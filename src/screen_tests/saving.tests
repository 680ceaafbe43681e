// Saving the condition, and quitting with unsaved changes. See warnings.tests for when someone
// else has saved too.
import file_details
import io
import json
import system { FakeDisk }
import /src/samples { all_of }
import ./helpers/desk { Desk, in_file }
import ./helpers/examples { customers, in_leeds, mailing, retired }
import ./helpers/keys { add_in_leeds, ctrl_c, enter, escape, hold_retired, space }
import ./helpers/screen { panel, unwrapped }

with Fs, Disk, FileInfo, FileControl = FakeDisk.new()

test "s saves, and the header says whether that's needed" {
  var desk = Desk.new(all_of([]))
  expect desk.press("{hold_retired}s").contains("mailing.json (saved)") and in_file() == all_of([])
  expect desk.press(enter).contains("mailing.json (not saved)")
  expect desk.press("s").contains("mailing.json (saved)") and in_file() == all_of([retired])
  _ = desk.press("q")
  expect desk.session.has_quit()
}

test "a saved test with no group opens inside an ALL, and is saved so" {
  io.save("mailing.json", `{"sentence":"","condition":{"is_blank":"email"}}`)
  var desk = Desk.new(table: customers)
  screen = desk.press("")
  expect panel(screen, "Condition") == ["  ALL of these", "  └─ email is blank"]
  expect screen.starts_with("5 selected") and screen.contains("mailing.json (saved)")
  _ = desk.press("s")
  expect json.parse(io.read_text("mailing.json")).root().json()
    == `{"sentence":"Select the records where email is blank.","condition":{"all_of":[{"is_blank":"email"}]}}`
}

test "a condition that's one group too deep isn't saved until it's tidied" {
  set_time_limit(120s)
  var desk = Desk.new()
  expect desk.press("{add_in_leeds}{"g".repeat(254)}s").contains("Saved the condition")
  screen = desk.press("gs")
  expect screen.contains("Not saved: its groups are nested too deeply. Press t to tidy it.")
  expect screen.contains("(not saved)")
  expect desk.press("ts").contains("(saved)") and in_file() == all_of([in_leeds])
}

test "quitting asks about unsaved changes" {
  var desk = Desk.new(all_of([]))
  expect desk.press("{hold_retired}{enter}{each("q", ctrl_c, "{space}{ctrl_c}")}")
    .contains("Save before you quit?")
  answer = each("y", "n", escape)
  _ = desk.press(answer)
  expect desk.session.has_quit() == (answer != escape)
  expect in_file() == all_of(if answer == "y" { [retired] } else { [] })
}

test "a save that fails doesn't quit, and can be tried again" {
  var desk = Desk.new(all_of([]))
  Fs.free_bytes = 0
  screen = desk.press("{hold_retired}{enter}qy")
  expect screen.contains("Not saved:") and screen.contains("(not saved)")
  expect not desk.session.has_quit() and in_file() == all_of([])
  Fs.free_bytes = 1 << 20
  _ = desk.press("s")
  expect in_file() == all_of([retired])
}

test "a condition isn't called saved once the file is known to hold something else" {
  var desk = Desk.new(mailing), other = Desk.new(mailing)
  _ = other.press("gs")
  expect desk.press("s").contains("(not saved)")
  expect desk.press("q").contains("Save before you quit?")
  _ = (desk.press("y"), desk.wait(), desk.press("oq"))
  expect desk.session.has_quit() and in_file() == mailing
}

test "a condition isn't called saved once a link or a folder has taken its file's place" {
  var desk = Desk.new(mailing)
  io.remove("mailing.json")
  if each(true, false) {
    file_details.make_symlink("people.csv", "mailing.json")
  } else {
    io.make_folders("mailing.json")
  }

  screen = desk.press("s")
  expect screen.contains("Not saved:") and screen.contains("(not saved)")
  expect desk.press("q").contains("Save before you quit?")
}

test "a save is refused while a pipe has the condition's name, and works once that's gone" {
  var desk = Desk.new(all_of([]))
  _ = desk.press(add_in_leeds)
  io.remove("mailing.json")
  file_details.make_pipe("mailing.json", 0o600)
  screen = unwrapped(desk.press(each("s", "qy")))
  expect screen.contains("Not saved: that name leads to a pipe or a device")
  expect io.stat("mailing.json")?.kind == :pipe and not desk.session.has_quit()
  io.remove("mailing.json")
  expect desk.press("s").contains("(saved)") and in_file() == all_of([in_leeds])
}

test "a save says so if a folder has the condition's name" {
  var desk = Desk.new()
  io.make_folders("mailing.json")
  expect desk.press("s").contains(`Not saved: "mailing.json": it's a folder`)
}
