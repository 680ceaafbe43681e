// A generated test of the warnings, by someone who sees only the screen and the disk.
import system { FakeDisk }
import /src/mailing_list { ListKind }
import /src/samples { all_of, comparing }
import /src/saved
import ./helpers/desk { Desk }
import ./helpers/examples { mailing }
import ./helpers/keys { escape }

with Fs, Disk, FileInfo, FileControl = FakeDisk.new()

table Target | name_on_screen: Str | path: Str {
  condition  | "mailing.json"      | "mailing.json"
  selected   | "selected.csv"      | "out/selected.csv"
  undecided  | "undecided.csv"     | "chase/undecided.csv"
}

// Someone else's work, and how long a warning that's newer than it has named its file.
data Intrusion { target: Target, bytes: List<u8>, older_warning: Text, warned_for: Duration = 0s }

// Watches the screen and the disk, and knows nothing of the program's state.
type Onlooker { desk: Desk, intrusions: List<Intrusion> = [], count: Int = 0 }

// Returns the warning without its spaces, or an empty text unless all of its words can be read. In
// the bottom row, an ellipsis for the rows below may take the place of the full stop.
fn Onlooker.warning(edit self) -> Text {
  var text = ""
  for row in @desk.draw().runs() {
    runs = row.filter(run => run.text.trim() != "…")
    if runs.all(run => run.style.color == :yellow and run.style.bold) {
      for run in runs { text.add(run.text.replace(" ", "")) }
    }
  }

  words = text.trim_suffix("…").trim_suffix(".")
  if words.ends_with("overwriteit") or words.ends_with("overwritethem") { words } else { "" }
}

fn Onlooker.intrude(edit self, target: Target) {
  @count += 1
  bytes = if target == :condition {
    saved.encode(all_of([comparing(0, :equals, "{@count}")]), ["name"]).into_bytes()
  } else {
    "notes {@count}".into_bytes()
  }

  Fs.files[target.path] = bytes
  @intrusions.retain(earlier => earlier.target != target)
  older_warning = @warning()
  @intrusions.push(Intrusion { target, bytes, older_warning })
}

fn Onlooker.wait(edit self, time: Duration) {
  warning = @warning()
  _ = @desk.wait(time)
  for edit one in @intrusions {
    if warning == one.older_warning { continue }
    one.older_warning = ""
    if warning.contains(one.target.name_on_screen) { one.warned_for += time }
  }

  expect @intrusions.all(one => Fs.files[one.target.path] == one.bytes)
}

fn Onlooker.press(edit self, keys: Str) {
  warning = @warning()
  _ = @desk.press(keys)
  for one in @intrusions.filter(one => Fs.files[one.target.path] != one.bytes) {
    expect keys.has('o') and warning.contains(one.target.name_on_screen) and one.warned_for >= 1s
  }

  @intrusions.retain(one => Fs.files[one.target.path] == one.bytes)
  @wait(0s)
}

type Width = Int where 1 <= it <= 100
type Height = Int where 1 <= it <= 30
type Typing = w | s | o | oo | wo | so | swo | g | q | y | n | escape
type Pause = at_once | brief | nearly_enough | enough
type Happening = typing(Typing) | intrusion(Target) | resizing(Width, Height)
type Happenings = List<(Happening, Pause)> where it.size <= 12

test "whatever happens, a file is overwritten only after a second's warning, and then it can be" (
  happenings: Happenings,
  saves_first: Bool,
) {
  set_time_limit(120s)
  var onlooker = Onlooker { desk: Desk.new(mailing, lists: ListKind.all) }
  onlooker.intrude(:condition)
  onlooker.intrude(:selected)
  onlooker.press(if saves_first { "s" } else { "w" })
  for (happening, pause) in happenings {
    if onlooker.desk.session.has_quit() { return }
    match happening {
      :typing(keys) => onlooker.press(if keys == :escape { escape } else { keys.name })
      :intrusion(target) => onlooker.intrude(target)
      :resizing(columns, rows) => onlooker.desk.session.resize((columns, rows))
    }

    onlooker.wait([0ms, 100ms, 990ms, 1010ms][Int(pause)])
  }

  if onlooker.desk.session.has_quit() { return }
  onlooker.press("o")
  onlooker.desk.session.resize((80, 24))
  onlooker.press(escape)
  for key in ["w", "s"] {
    onlooker.press(key)
    onlooker.wait(1010ms)
    onlooker.press("o")
  }

  expect onlooker.intrusions.is_empty()
}
