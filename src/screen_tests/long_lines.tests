// Tests that are too long, or too deep, for one row of the Condition panel.
import system { FakeDisk }
import unicode
import extra/term_ui as ui
import /src/outline
import /src/outline_view
import /src/samples { Shape, all_of, any_of, comparing }
import /src/sentence
import ./helpers/desk { Desk }
import ./helpers/examples { in_leeds, retired }
import ./helpers/keys { add_test, down, end_key, escape, home_key, space, tab, up }
import ./helpers/screen { panel }

with Fs, Disk, FileInfo, FileControl = FakeDisk.new()

const satisfied = "How satisfied were you with the service that you received at our"
const survey = "name,{satisfied} shop,{satisfied} website\nAnn,good,bad\nBob,bad,good\n"

// Makes and drops a test on each of the survey's questions.
const survey_keys = add_test(survey, "{satisfied} shop", "is", "good")
  + add_test(survey, "{satisfied} website", "is", "bad")

// Returns the rows of the Condition panel, without its scrollbar.
fn outline_rows(screen: Str) -> List<Text> {
  panel(screen, "Condition").map(row => row.trim_suffix("┃").trim_end())
}

test "a long test goes on to further lines, under its own branch" {
  var desk = Desk.new(all_of([]), survey)
  screen = desk.press(survey_keys)
  expect panel(screen, "Condition") == [
    "  ALL of these",
    "  ├─ How satisfied were you with the service",
    "  │  that you received at our shop is \"good\"",
    "  └─ How satisfied were you with the service",
    "     that you received at our website is",
    "     \"bad\"",
  ]
  expect screen.starts_with("1 selected") and screen.contains("✓ 1 Ann")
}

test "a long test is highlighted, passed and moved as one" {
  var desk = Desk.new(all_of([]), survey)
  _ = desk.press(survey_keys)
  expect ui.highlighted_text(desk.draw()).lines().map(line => line.trim()) == [
    "└─ How satisfied were you with the service",
    "that you received at our website is",
    "\"bad\"",
  ]
  expect desk.press("{space}{up}{space}").contains("Done: 0 gained, 0 lost.")
  expect desk.app.bench.condition
    == all_of([comparing(2, :equals, "bad"), comparing(1, :equals, "good")])
}

test "a long test stays in view when a record's marks make it taller" {
  var desk = Desk.new(all_of(List.filled(4, comparing(1, :equals, "good"))), survey)
  expect outline_rows(desk.press("{end_key}{tab}{tab}")).last_items(3) == [
    "  └─ ✓ How satisfied were you with the",
    "       service that you received at our shop",
    "       is \"good\"",
  ]
}

test "a count stands for the outer branches of a line that's too deep for them" {
  var condition = any_of([in_leeds, retired])
  for _ in 0..11 { condition = all_of([condition]) }
  var desk = Desk.new(condition)
  expect outline_rows(desk.press(end_key)).last_items(6) == [
    "                             └─ ALL of these",
    "  +2                         └─ ANY of these",
    "  +3                         ├─ city is",
    "  +3                         │  \"Leeds\"",
    "  +3                         └─ age is at",
    "  +3                            least 65",
  ]
}

type Word = plain | unbroken | wide | accented | control

table spelling(word: Word) -> Str {
  :plain    => "how satisfied were you"
  :unbroken => "how_satisfied_were_you_with_the_service_that_you_received"
  :wide     => "満足しましたか"
  :accented => "e\u{301}te\u{301}"
  :control  => "a\x01\x01b"
}

type Heading = List<Word> where it.size <= 12
type Nesting = Int where 0 <= it <= 24
type Columns = Int where 30 <= it <= 120
type Rows = Int where 12 <= it <= 30
type Gesture = up | down | home | end | space | escape | resize(Columns, Rows)
type Gestures = List<Gesture> where it.size <= 12

// Returns what a row of the outline says, without its sign, its branches or any spaces.
fn letters(row: Str) -> Text {
  var rest = row.trim_prefix("x ").trim_prefix("» ").trim()
  if rest.strip_prefix("+") is some(counted) {
    rest = unicode.split_prefix_where(counted, one => one.is_digit()).1
  }

  unicode.trim_where(rest, one => one is ' ' | '│' | '├' | '└' | '─').replace(" ", "")
}

// The highlight has all of the test at the cursor, or else fills the panel with its start.
fn Desk.expect_readable(edit self) {
  frame = @draw()
  :test(test) = outline.part_at(@app.outlined(), @app.cursor) else return
  whole =
    sentence.describe_test(test, @app.bench.sheet.columns).replace(" ", "").replace("\x01", "?")
  highlighted = ui.highlighted_text(frame)
  rows = highlighted.lines().map(row => letters(row))
  expect whole.starts_with(rows.join("")) and not rows.has("")

  // Above the panel's rows are the header and its border.
  bottom = frame.text().lines().find_where(line => line.starts_with("╰")) else panic("no panel")
  expect rows.join("") == whole or rows.size == bottom - 2
}

test "any highlighted or held test can be read, and moves just as a short one would" (
  headings: [Heading; 3],
  shapes: [Shape; 3],
  nesting: Nesting,
  gestures: Gestures,
) {
  set_time_limit(120s)
  var inner = any_of(shapes.map(shape => shape.condition()) + [samples.b])
  for _ in 0..nesting { inner = all_of([inner]) }
  condition = all_of([samples.a, inner, samples.c])
  long_names = List.filled_by(3, at => "{headings[at].map(word => spelling(word)).join(" ")} q{at}")
  records = "1,0,1\n1,1,0\n1,1,1\n0,,1\n1,,1\n"
  var long = Desk.new(condition, "{long_names.join(",")}\n{records}")
  var short = Desk.new(condition, "a,b,c\n{records}")

  // This starts at the last of the nested tests.
  for gesture in [Gesture.end, :up] + gestures {
    keys: Str = match gesture {
      :up => up
      :down => down
      :home => home_key
      :end => end_key
      :space => space
      :escape => escape
      :resize(columns, rows) => {
        long.session.resize((columns, rows))
        ""
      }
    }

    _ = (long.press(keys), short.press(keys))
    long.expect_readable()
    expect long.app.cursor == short.app.cursor
    expect long.app.bench.condition == short.app.bench.condition
    expect long.app.bench.proposal == short.app.bench.proposal
    expect long.app.bench.preview.gained == short.app.bench.preview.gained
    expect long.app.bench.preview.lost == short.app.bench.preview.lost
  }
}

test "a long test stays in view, whatever is pressed or clicked" (picks: List<u8>) {
  (shop, website) = (comparing(1, :equals, "good"), comparing(2, :equals, "bad"))
  tall = comparing(1, :contains, "very ".repeat(70))
  var desk = Desk.new(all_of([shop, any_of([website, tall, shop]), website]), survey)
  _ = desk.press("{down.repeat(3)}{each("", space)}")
  for pick in picks.first_items(20) {
    events = desk.session.active_events()
    desk.session.send_event(events[pick % events.size])
    _ = desk.press("")
    if desk.session.focused_name() == outline_view.name { desk.expect_readable() }
  }
}
