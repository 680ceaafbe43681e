// What holds whatever is pressed, and whichever panel has the focus.
import system { FakeDisk }
import /src/condition { Condition }
import /src/outline
import /src/sheet { Sheet }
import ./helpers/desk { Desk }
import ./helpers/examples { mailing, people }
import ./helpers/keys { down, enter, escape, hold_retired, home_key, left, right, space, tab, up }
import ./helpers/screen { names_in }

with Fs, Disk, FileInfo, FileControl = FakeDisk.new()

test "each listed key does the same whichever panel has the focus" {
  key = each(
    "n",
    space,
    "e",
    "x",
    "g",
    "k",
    "t",
    "u",
    "r",
    "s",
    "w",
    "q",
    right,
    "{right}{right}{left}",
  )
  var here = Desk.new(mailing), there = Desk.new(mailing)
  _ = here.press("{down.repeat(2)}{key}")
  _ = there.press("{down.repeat(2)}{tab.repeat(each(1..4))}{key}")
  expect (here.app.mode is :filling_in(_)) == (there.app.mode is :filling_in(_))
  expect here.app.is_previewing() == there.app.is_previewing()
  expect here.app.bench.proposal == there.app.bench.proposal and here.app.notice == there.app.notice
  expect here.app.records_at == there.app.records_at
  expect here.session.has_quit() == there.session.has_quit()
}

type Key = up | down | home | tab | enter | escape | letter(Letter) | new_test
type Letter = e | g | k | r | t | u | x

fn Key.typed(self) -> Text {
  match self {
    :up => up
    :down => down
    :home => home_key
    :tab => tab
    :enter => enter
    :escape => escape
    :letter(letter) => letter.name
    :new_test => hold_retired
  }
}

fn selected_names(condition: Condition) -> List<Text> {
  sheet = Sheet.read(people)
  rows = [0, 1, 2, 3, 4].filter(row => condition.result_for(sheet.records[row]) == :yes)
  rows.map(row => sheet.text_at(row, 0))
}

test "whatever is pressed, the screen shows just what Enter then does" (keys: List<Key>) {
  var desk = Desk.new(mailing)
  for key in keys.first_items(30) { _ = desk.press(key.typed()) }
  if desk.app.mode is :browsing { _ = desk.press(space) }
  if not desk.app.is_previewing() { return }

  screen = desk.press("")
  before = selected_names(desk.app.bench.condition)
  _ = desk.press(enter)
  after = selected_names(desk.app.bench.condition)
  expect names_in(screen, "Gained").join(" ")
    == after.filter(name => not before.has(name)).join(" ")
  expect names_in(screen, "Lost").join(" ") == before.filter(name => not after.has(name)).join(" ")
}

test "whatever is pressed or clicked, the cursor stays on a line" (picks: List<u8>) {
  var desk = Desk.new(mailing)
  _ = desk.press("")
  for pick in picks.first_items(60) {
    events = desk.session.active_events()
    desk.session.send_event(events[pick % events.size])
    _ = desk.press("")
    expect outline.places(desk.app.outlined()).has(desk.app.cursor)
  }
}
