// A Session runs the view with no terminal.
import ./sheet { Sheet }

const people = """
  name,city,age
  Ann,Leeds,34
  Bob,York,67
  Cara,Leeds,
  Dev,,45
  """

const right = "\x1b[C"

// Returns the text on the screen after these keys are typed.
fn screen_after(keys: Str) -> Text {
  var app = App.new(Sheet.read(people), "people.csv"), session = ui.Session.new((80, 24))
  session.send_keys(keys)
  frame = session.render((edit provider) => with ui.View = edit provider { show(edit app) })
  frame.text()
}

test "the screen shows the records" {
  screen = screen_after("")
  expect screen.contains("people.csv: 4 records")
  expect screen.contains("# name  city   age") and screen.contains("2 Bob   York   67")
}

test "the table scrolls sideways as far as its last column" {
  expect screen_after(right).contains("2 York   67")
  expect screen_after(right.repeat(9)).contains("2 67")
}
