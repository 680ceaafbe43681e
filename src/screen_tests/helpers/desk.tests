// The program on a fake disk, with a `ui.Session` in place of a terminal.
import io
import system { FakeDisk }
import extra/term_ui as ui
import extra/tui
import /src/app { App }
import /src/condition { Condition }
import /src/condition_file { ConditionFile }
import /src/list_files { ListFile, ListFiles }
import /src/mailing_list { ListKind }
import /src/saved
import /src/sheet { Sheet }
import /src/view
import ./examples { people }

with Fs, Disk, FileInfo, FileControl = FakeDisk.new()

pub data Desk { app: App, session: ui.Session }

// Puts the table in people.csv and the condition in mailing.json, and starts the program at 80 by
// 24. With no condition, mailing.json is left as it is. The names are just those on the screen.
pub fn Desk.new(
  condition: Condition? = none,
  table: Str = people,
  lists: [ListKind] = [],
  table_name: Str = "people.csv",
  list_name: Str? = none,
) -> Desk {
  sheet = Sheet.read(table)
  Fs.files["people.csv"] = copy table.bytes
  if condition is some(given) {
    Fs.files["mailing.json"] = saved.encode(given, sheet.columns).into_bytes()
  }

  io.make_folders("out")
  io.make_folders("chase")
  condition_file = ConditionFile.open("mailing.json", "mailing.json", "people.csv", sheet.columns)
  files = lists.map(kind => ListFile.new(kind, list_path(kind), list_name else "{kind.name}.csv"))
  list_files = ListFiles.open(files, io.open("people.csv"), condition_file)
  Desk {
    app: App.new(sheet, table_name, condition_file, list_files),
    session: ui.Session.new((80, 24)),
  }
}

pub fn Desk.draw(edit self) -> tui.Frame {
  edit app = @app
  @session.render((edit provider) => with ui.View = edit provider { view.show(edit app) })
}

// Types the keys, and returns the text on the screen.
pub fn Desk.press(edit self, keys: Str) -> Text {
  @session.send_keys(keys)
  @draw().text()
}

// Lets time pass, with each timer firing when it's due, and returns the text on the screen.
pub fn Desk.wait(edit self, time: Duration = 1010ms) -> Text {
  var left = time
  while left > 0s {
    _ = @draw()
    step = min(@session.next_timeout() else left, left)
    @session.advance(step)
    left -= step
  }

  @draw().text()
}

// These two return the first cell of each record.
pub fn Desk.selected(self) -> List<Text> {
  @app.bench.preview.selected.map(row => @app.bench.sheet.text_at(row, 0))
}

pub fn Desk.undecided(self) -> List<Text> {
  @app.bench.preview.undecided.map(row => @app.bench.sheet.text_at(row, 0))
}

// Returns the condition that's saved in mailing.json.
pub fn in_file() -> Condition {
  saved.decode(Fs.files["mailing.json"], ["name", "city", "age"])
}

fn list_path(kind: ListKind) -> Path {
  if kind == :selected { "out/selected.csv" } else { "chase/undecided.csv" }
}

// Returns what's in a list's file, if there is one.
pub fn list_text(kind: ListKind) -> Text? {
  Fs.files.get(list_path(kind).display()).map(bytes => bytes.utf8_lossy())
}
