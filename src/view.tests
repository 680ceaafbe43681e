import io
import system { FakeDisk }
import ./condition { Condition, Kind }
import ./flat_model as flat { Check, Token }
import ./mailing_list { ListKind }
import ./samples { Shape, about_blanks, about_order, all_of, any_of, comparing, none_of }
import ./saved
import ./screen_tests/helpers/desk { Desk, in_file, list_text }
import ./screen_tests/helpers/examples {
  customers, in_leeds, in_york, mailing, payments, people, retired,
}
import ./screen_tests/helpers/keys {
  add_in_leeds, add_test, backspace, ctrl_c, down, end_key, enter, escape, hold_retired, hold_test,
  home_key, left, pick_column, refill_dialog, right, space, tab, up,
}
import ./screen_tests/helpers/screen {
  names_in, out_of_date, panel, sentence_on, unwrapped, up_to_date,
}
import ./tidy

with Fs, Disk, FileInfo, FileControl = FakeDisk.new()

test "someone else's save isn't replaced without a warning" {
  var desk = Desk.new(all_of([])), other = Desk.new(all_of([]))
  _ = other.press("{hold_retired}{enter}s")
  expect desk.press("gos").contains("something else has changed") and in_file() == all_of([retired])
  _ = desk.wait()
  expect not desk.press("o").contains("has changed") and in_file() == any_of([all_of([])])
}

test "keys that were typed before the warning don't answer it" {
  var desk = Desk.new(all_of([])), other = Desk.new(all_of([]))
  _ = other.press("{hold_retired}{enter}s")
  screen = desk.press(each("gss", "gqyqy", "gsqy", "gs{down}"))
  expect in_file() == all_of([retired]) and not desk.session.has_quit()
  expect screen.contains("else has changed the file")
}

test "no run of saves, quits and edits replaces someone else's save" (picks: List<u8>) {
  var desk = Desk.new(all_of([])), other = Desk.new(all_of([]))
  _ = other.press("{hold_retired}{enter}s")
  keys = ["s", "s", "q", "y", "g", "u", "r", "t", "k", space, enter, tab, down]
  _ = desk.press(picks.first_items(30).map(pick => keys[pick % keys.size]).join(""))
  expect in_file() == all_of([retired])
}

const about_lists = "Neither list was written: something else is in"
const about_condition = "Not saved: something else has changed the file mailing.json."

test "w only warns of a file in the way, the warning stays, and o writes both lists" {
  var desk = Desk.new(mailing, lists: ListKind.all)
  io.save("out/selected.csv", "a letter")
  for keys in ["ow", "www", "t", "s", "g", down, space, "o", enter] {
    expect unwrapped(desk.press(keys))
      .contains("{about_lists} selected.csv. Press o to overwrite it.")
    expect list_text(:selected) == "a letter" and list_text(:undecided) is none
    _ = desk.wait()
  }

  expect not desk.press("o").contains(about_lists)
  expect list_text(:selected) == "name,city,age\nBob,York,67\nEve,Leeds,70\n"
  expect list_text(:undecided) == "name,city,age,why undecided\nCara,Leeds,,no age\n"
}

test "o answers only the warning that's showing, even if it's pressed again" {
  var desk = Desk.new(mailing, lists: ListKind.all)
  _ = desk.press("w")
  io.save("chase/undecided.csv", "my notes")
  _ = Desk.new(all_of([retired]))
  (keys, shown, hidden) =
    each(("ws", about_condition, about_lists), ("sw", about_lists, about_condition))
  _ = desk.press(keys)
  warned = desk.wait()
  expect warned.contains(shown) and not warned.contains(hidden)

  _ = (desk.press("ooo"), desk.wait())
  answered = desk.press("o")
  expect not answered.contains(shown) and not answered.contains(hidden)
  expect answered.contains(out_of_date) == (shown == about_condition)
  expect (in_file() == mailing) == (shown == about_condition)
  expect (list_text(:undecided) == "my notes") == (shown == about_condition)

  expect desk.press(down).contains(hidden)
  _ = (desk.wait(), desk.press("o"))
  expect in_file() == mailing and list_text(:undecided) != "my notes"
}

test "a double tap on o doesn't replace a file that has appeared since the warning" {
  var desk = Desk.new(mailing, lists: ListKind.all)
  io.save("out/selected.csv", "old")
  _ = (desk.press("w"), desk.wait())
  io.save("chase/undecided.csv", "my notes")
  _ = (desk.press("o"), desk.wait(each(0s, 100ms, 999ms)), desk.press("o"))
  screen = unwrapped(desk.wait())
  expect list_text(:selected) == "old" and list_text(:undecided) == "my notes"
  expect screen.contains("{about_lists} selected.csv and undecided.csv.")
    and screen.contains("Something has changed again.")
  expect desk.press("o").contains(up_to_date)
}

test "a double tap on o doesn't replace a colleague's newer save" {
  var desk = Desk.new(mailing), other = Desk.new(mailing)
  _ = other.press("gs")
  _ = desk.press("s")
  for news in ["The file has changed again.", "The file has changed again (2 times)."] {
    _ = (other.press("gs"), desk.wait())
    screen = desk.press(each("oo", "so"))
    expect in_file() == other.app.bench.condition and screen.contains(news)
  }

  expect unwrapped(desk.wait()).contains("mailing.json. Press o")
  _ = desk.press("o")
  expect in_file() == mailing
}

test "a warning says that a file has changed again, even if another has shown in between" {
  var desk = Desk.new(mailing, lists: ListKind.all)
  _ = Desk.new(all_of([retired]))
  io.save("out/selected.csv", "old")
  _ = (desk.press("w"), desk.wait())
  io.save("out/selected.csv", "my notes")
  expect desk.press("swo").contains("Something has changed again.")
  expect list_text(:selected) == "my notes"
}

test "an o that's typed ahead does nothing, and isn't kept for later" {
  var desk = Desk.new(mailing, lists: ListKind.all)
  io.save("out/selected.csv", "old")
  _ = desk.press("two")
  expect desk.wait().contains(about_lists) and list_text(:selected) == "old"

  // The same warning needn't be read twice.
  expect desk.press("wo").contains(up_to_date)
}

test "an o that had to wait while the program was busy does nothing" {
  var desk = Desk.new(mailing, lists: ListKind.all)
  io.save("out/selected.csv", "old")
  _ = (desk.press("w"), desk.wait(each(0s, 200ms)))
  desk.session.advance(5s)
  _ = desk.press("o")
  expect list_text(:selected) == "old"
}

test "o does nothing in a terminal that's too small for the warning" {
  var desk = Desk.new(mailing, lists: ListKind.all)
  io.save("out/selected.csv", "old")
  if each(true, false) { _ = (desk.press("w"), desk.wait()) }
  desk.session.resize(each((80, 8), (40, 12), (1, 1)))
  _ = desk.press("w")
  expect not desk.wait().contains("overwrite it.")
  _ = desk.press("o")
  expect list_text(:selected) == "old"

  desk.session.resize((80, 24))
  _ = desk.wait()
  expect desk.press("o").contains(up_to_date)
}

table Target | name_on_screen: Str | path: Str {
  condition  | "mailing.json"      | "mailing.json"
  selected   | "selected.csv"      | "out/selected.csv"
  undecided  | "undecided.csv"     | "chase/undecided.csv"
}

// Someone else's work, and how long a warning that's newer than it has named its file.
data Intrusion { target: Target, bytes: List<u8>, older_warning: Text, warned_for: Duration = 0s }

// Watches the screen and the disk, and knows nothing of the program's state.
type Onlooker { desk: Desk, intrusions: List<Intrusion> = [], count: Int = 0 }

// Returns the warning without its spaces, or an empty text unless all of its words can be read. In
// the bottom row, an ellipsis for the rows below may take the place of the full stop.
fn Onlooker.warning(edit self) -> Text {
  var text = ""
  for row in @desk.draw().runs() {
    runs = row.filter(run => run.text.trim() != "…")
    if runs.all(run => run.style.color == :yellow and run.style.bold) {
      for run in runs { text.add(run.text.replace(" ", "")) }
    }
  }

  words = text.trim_suffix("…").trim_suffix(".")
  if words.ends_with("overwriteit") or words.ends_with("overwritethem") { words } else { "" }
}

fn Onlooker.intrude(edit self, target: Target) {
  @count += 1
  bytes = if target == :condition {
    saved.encode(all_of([comparing(0, :equals, "{@count}")]), ["name"]).into_bytes()
  } else {
    "notes {@count}".into_bytes()
  }

  Fs.files[target.path] = bytes
  @intrusions.retain(earlier => earlier.target != target)
  older_warning = @warning()
  @intrusions.push(Intrusion { target, bytes, older_warning })
}

fn Onlooker.wait(edit self, time: Duration) {
  warning = @warning()
  _ = @desk.wait(time)
  for edit one in @intrusions {
    if warning == one.older_warning { continue }
    one.older_warning = ""
    if warning.contains(one.target.name_on_screen) { one.warned_for += time }
  }

  expect @intrusions.all(one => Fs.files[one.target.path] == one.bytes)
}

fn Onlooker.press(edit self, keys: Str) {
  warning = @warning()
  _ = @desk.press(keys)
  for one in @intrusions.filter(one => Fs.files[one.target.path] != one.bytes) {
    expect keys.has('o') and warning.contains(one.target.name_on_screen) and one.warned_for >= 1s
  }

  @intrusions.retain(one => Fs.files[one.target.path] == one.bytes)
  @wait(0s)
}

type Width = Int where 1 <= it <= 100
type Height = Int where 1 <= it <= 30
type Typing = w | s | o | oo | wo | so | swo | g | q | y | n | escape
type Pause = at_once | brief | nearly_enough | enough
type Happening = typing(Typing) | intrusion(Target) | resizing(Width, Height)
type Happenings = List<(Happening, Pause)> where it.size <= 12

test "whatever happens, a file is overwritten only after a second's warning, and then it can be" (
  happenings: Happenings,
  saves_first: Bool,
) {
  set_time_limit(120s)
  var onlooker = Onlooker { desk: Desk.new(mailing, lists: ListKind.all) }
  onlooker.intrude(:condition)
  onlooker.intrude(:selected)
  onlooker.press(if saves_first { "s" } else { "w" })
  for (happening, pause) in happenings {
    if onlooker.desk.session.has_quit() { return }
    match happening {
      :typing(keys) => onlooker.press(if keys == :escape { escape } else { keys.name })
      :intrusion(target) => onlooker.intrude(target)
      :resizing(columns, rows) => onlooker.desk.session.resize((columns, rows))
    }

    onlooker.wait([0ms, 100ms, 990ms, 1010ms][Int(pause)])
  }

  if onlooker.desk.session.has_quit() { return }
  onlooker.press("o")
  onlooker.desk.session.resize((80, 24))
  onlooker.press(escape)
  for key in ["w", "s"] {
    onlooker.press(key)
    onlooker.wait(1010ms)
    onlooker.press("o")
  }

  expect onlooker.intrusions.is_empty()
}

test "time behind a dialog doesn't count, but a warning that was read stays so" {
  var desk = Desk.new(mailing, lists: ListKind.all)
  io.save("out/selected.csv", "old")
  dialog = each("n", "q")
  _ = (desk.press("w{dialog}"), desk.wait(), desk.press(escape), desk.press("o"))
  expect list_text(:selected) == "old"
  _ = (desk.wait(), desk.press(dialog), desk.press(escape))
  expect desk.press("o").contains(up_to_date)
}

test "o works just where all of the warning is drawn, whatever the file's name" {
  set_time_limit(120s)
  name =
    each("s.csv", "a long name ".repeat(9), "満足".repeat(20), "a\tb\t\tc\x01\x01", "a\nb\u{2028}c")
  var desk = Desk.new(mailing, lists: [:selected], list_name: name)
  desk.session.resize((each(9, 40, 78, 80), each(2, 5, 8, 9, 10, 11, 12, 14, 24)))
  io.save("out/selected.csv", "old")
  _ = desk.press("w")
  is_drawn = desk.wait().words().list().join("").contains("overwriteit")
  _ = desk.press("o")
  expect (list_text(:selected) != "old") == is_drawn
}

fn first_words(lines: [Text], count: Int) -> List<Text> {
  lines.map(line => line.words().list().first_items(count).join(" ").trim_suffix(","))
}

const names: List<Text> = ["1 Ann", "2 Bob", "3 Cara", "4 Dev", "5 Eve"]
const everyone: List<Int> = [0, 1, 2, 3, 4]

// The program beside the model, which has the condition, its history and what's in the files.
type Pair {
  desk: Desk,
  tokens: List<Token>,
  in_file: List<Token>,
  earlier: List<List<Token>> = [],
  later: List<List<Token>> = [],
  lists: List<Text?> = [none, none],
}

// Returns what w should write: the selected list, and then the undecided.
fn lists_for(tokens: [Token]) -> List<Text?> {
  var selected = "name,city,age\n", undecided = "name,city,age,why undecided\n"
  for person, line in people.lines()[1..] {
    why = flat.reasons(tokens, person).join(", ")
    match flat.result(tokens, person) {
      :yes => selected.add("{line}\n")
      :unknown => undecided.add(if why.has(',') { "{line},\"{why}\"\n" } else { "{line},{why}\n" })
      :no => {}
    }
  }

  [selected, undecided]
}

fn Pair.has_old_lists(self) -> Bool { @lists[0] is not none and @lists != lists_for(@tokens) }

// Checks what every screen has, where `shown` is the condition or the one that's being previewed.
fn Pair.expect_common(self, screen: Str, shown: [Token]) {
  expect @desk.app.bench.condition == flat.as_condition(@tokens)
  expect in_file() == flat.as_condition(@in_file)
  expect screen.contains(if @tokens == @in_file { "(saved)" } else { "(not saved)" })
  expect ListKind.all.map(kind => list_text(kind)) == @lists
  expect screen.contains(up_to_date) == (@lists == lists_for(@tokens))
  expect screen.contains(out_of_date) == @has_old_lists()
  expect panel(screen, "In words").join(" ")
    == sentence.describe(flat.as_condition(shown), ["name", "city", "age"])

  undecided = everyone
    .filter(person => flat.result(shown, person) == :unknown)
    .map(person => "{names[person]}: {flat.reasons(shown, person).join(", ")}")
  expect screen.contains("Undecided: {undecided.size} ")
  expect panel(screen, "Undecided") == or_nobody(undecided)
}

fn or_nobody(take lines: List<Text>) -> List<Text> {
  if lines.is_empty() { ["nobody"] } else { lines }
}

fn selected_count(tokens: [Token]) -> Int {
  everyone.count(person => flat.result(tokens, person) == :yes)
}

// Checks each line's depth and words, and that just those from `start` to `end` have the sign.
fn expect_outline(screen: Str, tokens: [Token], sign: Str = " ", start: Int = 0, end: Int = 0) {
  lines = panel(screen, "Condition")
  starts = flat.line_starts(tokens)
  expect lines.size == starts.size
  for line, at in starts {
    words = match tokens[at] {
      :test(check) => copy check.words
      :open(kind) => "{kind.name.trim_suffix("_of").upper_ascii()} of these"
      :close => panic("that has no line")
    }

    expect lines[line].starts_with(if start <= at < end { sign } else { " " })
    expect lines[line].cut_text(words).0.char_count() == 2 + 3 * flat.groups_around(tokens, at).size
    expect lines[line].contains(words)
  }
}

fn Pair.expect_browsing(edit self) {
  screen = @desk.press("")
  @expect_common(screen, @tokens)
  expect_outline(screen, @tokens)
  expect screen.starts_with("{selected_count(@tokens)} selected of 5")
  expect first_words(panel(screen, "Records")[1..], 3) == everyone.map(person => {
    mark = match flat.result(@tokens, person) {
      :yes => "✓"
      :no => "·"
      :unknown => "?"
    }

    "{mark} {names[person]}"
  })
}

fn Pair.expect_preview(self, screen: Str, shown: [Token]) {
  @expect_common(screen, shown)
  expect screen.starts_with("{selected_count(@tokens)} → {selected_count(shown)} selected of 5")
  var gained = List<Text>(), lost = List<Text>()
  for person, name in names {
    (was, now) = (flat.result(@tokens, person), flat.result(shown, person))
    if was != :yes and now == :yes { gained.push("+ {name}") }
    if was == :yes and now == :no { lost.push("- {name}") }
    if was == :yes and now == :unknown { lost.push("? {name}") }
  }

  expect screen.contains("Gained: {gained.size} ") and screen.contains("Lost: {lost.size} ")
  expect first_words(panel(screen, "Gained"), 3) == or_nobody(gained)
  expect first_words(panel(screen, "Lost"), 3) == or_nobody(lost)
}

fn Pair.change_to(edit self, take tokens: List<Token>) {
  if tokens == @tokens { return }
  @earlier.push(replace(edit @tokens, tokens))
  @later.clear()
}

// `stray` stands for the keys that only work while browsing.
type Nudge = up | down | top | bottom | stray
type Nudges = List<Nudge> where it.size <= 4
type Ending = space | enter | escape | interrupt
type Presses = Int where 1 <= it <= 3

type Action =
  | move(Nudges, Ending)
  | add(Check, Nudges, Ending)
  | edit_to(Check, Nudges, Ending)
  | change_kind(Presses, Ending)
  | remove(Ending)
  | add_group
  | tidy
  | undo
  | redo
  | save
  | write

// Each action is taken on a line of the outline.
type Actions = List<(u8, Action)> where it.size <= 8

const stray_keys = "nexsgturqwo"

fn Pair.finish(edit self, take shown: List<Token>, ending: Ending) {
  _ = @desk.press(match ending {
    :space => space
    :enter => enter
    :escape => escape
    :interrupt => ctrl_c
  })

  if ending is :space | :enter { return @change_to(shown) }
  if ending is :escape { return }

  // Ctrl-C calls the change off too, and ends the program unless there's work to write.
  expect @desk.session.has_quit() == (@tokens == @in_file and not @has_old_lists())
  if not @desk.session.has_quit() {
    expect @desk.press("").contains("Save before you quit?")
    _ = @desk.press(escape)
  }
}

// In a flat row, Up and Down move what's held by one token, inside the outermost brackets.
fn Pair.carry(
  edit self,
  rest: [Token],
  part: [Token],
  start: Int,
  nudges: [Nudge],
  ending: Ending,
) {
  var at = start
  for nudge in [Nudge.stray] + nudges {
    (keys, to): (Text, Int) = match nudge {
      :up => (up, max(at - 1, 1))
      :down => (down, min(at + 1, rest.size - 1))
      :top => (home_key, 1)
      :bottom => (end_key, rest.size - 1)
      :stray => ("k{stray_keys}", at)
    }

    at = to
    screen = @desk.press(keys)
    shown = flat.spliced(rest, at, at, part)
    @expect_preview(screen, shown)
    expect_outline(screen, shown, "»", at, at + part.size)
  }

  @finish(flat.spliced(rest, at, at, part), ending)
}

// Fills in the dialog from its first step, over whatever it held.
fn Pair.choose(edit self, check: Check) {
  _ = @desk.press(match check {
    :in_leeds => refill_dialog(people, "city", "is", "Leeds")
    :in_york => refill_dialog(people, "city", "is", "York")
    :retired => refill_dialog(people, "age", "is at least", "65")
    :has_no_age => refill_dialog(people, "age", "is blank")
    :unordered => refill_dialog(people, "name", "is at least", "5")
    :uncompared => refill_dialog(people, "name", "is not", "5")
  })
}

fn Pair.change_kind(edit self, at: Int, presses: Presses, ending: Ending) {
  group = if @tokens[at] is :open(_) { at } else { flat.groups_around(@tokens, at).last() else 0 }
  var shown = copy @tokens
  for _ in 0..presses {
    :open(kind) = shown[group] else panic("that isn't a group")
    shown[group] = :open(Kind.all[(Int(kind) + 1) % 3])
    screen = @desk.press("k{down}{stray_keys}")
    @expect_preview(screen, shown)
    expect_outline(screen, shown, "»", group, group + 1)
  }

  @finish(shown, ending)
}

fn Pair.take(edit self, line: Int, action: Action) {
  _ = @desk.press("{home_key}{down.repeat(line)}")
  tokens = copy @tokens
  at = flat.line_starts(tokens)[line]
  end = flat.end_of(tokens, at)
  rest = flat.spliced(tokens, at, end, [])
  match action {
    :move(nudges, ending) => {
      _ = @desk.press(space)
      if at > 0 { @carry(rest, tokens[at..end], at, nudges, ending) }
    }
    :add(check, nudges, ending) => {
      _ = @desk.press("n")
      @choose(check)
      @carry(
        tokens,
        [:test(check)],
        if tokens[at] is :test(_) { end } else { end - 1 },
        nudges,
        ending,
      )
    }
    :edit_to(check, nudges, ending) => {
      _ = @desk.press("e")
      :test(edited) = tokens[at] else return
      for _ in 0..if edited == :has_no_age { 1 } else { 2 } { _ = @desk.press(escape) }
      @choose(check)
      @carry(rest, [:test(check)], at, nudges, ending)
    }
    :change_kind(presses, ending) => @change_kind(at, presses, ending)
    :remove(ending) => {
      _ = @desk.press("x")
      if at == 0 { return }
      screen = @desk.press("k{down}{stray_keys}")
      @expect_preview(screen, rest)
      expect_outline(screen, tokens, "x", at, end)
      @finish(rest, ending)
    }
    :add_group => {
      _ = @desk.press("g")
      around = tokens[flat.groups_around(tokens, at).last() else 0]
      opening = Token.open(if around == :open(:all_of) { :any_of } else { :all_of })
      @change_to(flat.spliced(tokens, at, end, [opening] + tokens[at..end] + [Token.close]))
    }
    :tidy => {
      screen = @desk.press("t")
      @change_to(flat.as_tokens(tidy.tidy(flat.as_condition(tokens))))
      removed = tokens.count(token => token is :test(_)) - @tokens.count(token => token is :test(_))
      expect screen.contains("removed {removed} test") == (removed > 0)
    }
    :undo => {
      _ = @desk.press("u")
      if @earlier.pop() is some(before) { @later.push(replace(edit @tokens, before)) }
    }
    :redo => {
      _ = @desk.press("r")
      if @later.pop() is some(after) { @earlier.push(replace(edit @tokens, after)) }
    }
    :save => {
      _ = @desk.press("s")
      @in_file = tokens
    }
    :write => {
      _ = @desk.press("w")
      @lists = lists_for(tokens)
    }
  }
}

test "every screen, and the files, agree with a plain model" (
  actions: Actions,
  writes_first: Bool,
) {
  set_time_limit(120s)
  start = all_of([any_of([in_leeds, in_york]), none_of([]), retired])
  var pair = Pair {
    desk: Desk.new(start, lists: ListKind.all),
    tokens: flat.as_tokens(start),
    in_file: flat.as_tokens(start),
  }

  pair.desk.session.resize((180, 44))
  pair.expect_browsing()
  if writes_first { pair.take(0, :write) }
  for (line, action) in actions {
    pair.take(line % flat.line_starts(pair.tokens).size, action)
    pair.expect_browsing()
    if pair.desk.session.has_quit() { return }
  }
}
