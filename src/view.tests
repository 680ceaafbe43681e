// A Session runs the view with no terminal.
import ./condition { Condition }
import ./samples { all_of, any_of, comparing }
import ./sheet { Sheet }

const people = """
  name,city,age
  Ann,Leeds,34
  Bob,York,67
  Cara,Leeds,
  Dev,,45
  Eve,Leeds,70
  """

const up = "\x1b[A"
const down = "\x1b[B"
const right = "\x1b[C"
const escape = "\x1b"

const in_leeds = comparing(1, :equals, "Leeds")
const in_york = comparing(1, :equals, "York")
const retired = comparing(2, :at_least, "65")

// This selects Bob and Eve.
const mailing = all_of([any_of([in_leeds, in_york]), retired])

type Desk { app: App, session: ui.Session }

fn Desk.new(condition: Condition) -> Desk {
  Desk {
    app: App.new(Sheet.read(people), "people.csv", condition),
    session: ui.Session.new((80, 24)),
  }
}

// Types the keys, and returns the text on the screen.
fn Desk.press(edit self, keys: Str) -> Text {
  @session.send_keys(keys)
  edit app = @app
  frame = @session.render((edit provider) => with ui.View = edit provider { show(edit app) })
  frame.text()
}

// Returns the names that are listed in the lower panel that has this title.
fn names_in(screen: Str, title: Str) -> List<Str> {
  lines = screen.lines()
  top = lines.find_where(line => line.contains("{title}:"))
    else panic("there's no {title} in {screen}")
  panel =
    lines[top].cut_text("{title}:").0.count("┐") + lines[top].cut_text("{title}:").0.count("╮")
  text = lines[top + 1..].filter_map(line => line.split_text("││").get(panel)).join(" ")
  ["Ann", "Bob", "Cara", "Dev", "Eve"].filter(name => text.contains(name))
}

test "the screen shows the condition, the sentence and each record's result" {
  var desk = Desk.new(mailing)
  screen = desk.press("")
  expect screen.contains("2 selected of 5 records in people.csv")
  expect screen.contains("│  └─ city is \"York\"") and screen.contains("Select the records where")
  expect ["· 1 Ann   Leeds  34", "✓ 2 Bob", "? 3 Cara"].all(line => screen.contains(line))
  expect names_in(screen, "Undecided") == ["Cara"]
}

test "the table scrolls sideways as far as its last column" {
  var desk = Desk.new(mailing)
  expect desk.press("\t\t{right}").contains("2 York   67")
  expect desk.press(right.repeat(9)).contains("2 67")
}

test "a held test shows who would be gained and lost at each place" {
  var desk = Desk.new(mailing)
  picked_up = desk.press("{down.repeat(4)} ")
  expect picked_up.contains("Gained: 0") and picked_up.contains("Lost: 0")

  inside = desk.press(up)
  expect inside.contains("2 → 4 selected") and desk.app.bench.condition == mailing
  expect names_in(inside, "Gained") == ["Ann", "Cara"] and names_in(inside, "Lost").is_empty()
  expect names_in(inside, "Undecided") == ["Dev"]

  expect desk.press(" ").contains("Done: 2 gained, 0 lost.")
  expect desk.app.bench.condition == all_of([any_of([in_leeds, in_york, retired])])
}

test "someone who becomes undecided is lost as well" {
  var desk = Desk.new(all_of([any_of([in_leeds, retired])]))
  screen = desk.press("{down.repeat(3)} {down}")
  expect names_in(screen, "Lost") == ["Ann", "Bob", "Cara"] and screen.contains("? 3 Cara")
  expect names_in(screen, "Undecided") == ["Cara"]
}

test "Esc puts it back" {
  var desk = Desk.new(mailing)
  before = desk.press(down.repeat(2))
  _ = desk.press(" {down.repeat(9)}")
  _ = desk.press(escape)
  expect desk.press("z") == before and desk.app.cursor == [0, 0]
}

test "a group moves with its members, and the outermost one stays" {
  var desk = Desk.new(mailing)
  expect desk.press(" ").contains("can't be moved")
  _ = desk.press("{down} {down} ")
  expect desk.app.bench.condition == all_of([retired, any_of([in_leeds, in_york])])
}
