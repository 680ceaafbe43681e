// Takes generated actions in both the program and the flat model, and compares every screen.
import system { FakeDisk }
import /src/condition { Kind }
import /src/mailing_list { ListKind }
import /src/samples { all_of, any_of, none_of }
import /src/sentence
import /src/tidy
import ./helpers/desk { Desk, in_file, list_text }
import ./helpers/examples { in_leeds, in_york, people, retired }
import ./helpers/flat_model as flat { Check, Token }
import ./helpers/keys { ctrl_c, down, end_key, enter, escape, home_key, refill_dialog, space, up }
import ./helpers/screen { out_of_date, panel, up_to_date }

with Fs, Disk, FileInfo, FileControl = FakeDisk.new()

const names: List<Text> = ["1 Ann", "2 Bob", "3 Cara", "4 Dev", "5 Eve"]
const everyone: List<Int> = [0, 1, 2, 3, 4]

fn first_words(lines: [Text], count: Int) -> List<Text> {
  lines.map(line => line.words().list().first_items(count).join(" ").trim_suffix(","))
}

fn or_nobody(take lines: List<Text>) -> List<Text> {
  if lines.is_empty() { ["nobody"] } else { lines }
}

fn selected_count(tokens: [Token]) -> Int {
  everyone.count(person => flat.result(tokens, person) == :yes)
}

// Returns what w should write: the selected list, and then the undecided.
fn lists_for(tokens: [Token]) -> List<Text?> {
  var selected = "name,city,age\n", undecided = "name,city,age,why undecided\n"
  for person, line in people.lines()[1..] {
    why = flat.reasons(tokens, person).join(", ")
    match flat.result(tokens, person) {
      :yes => selected.add("{line}\n")
      :unknown => undecided.add(if why.has(',') { "{line},\"{why}\"\n" } else { "{line},{why}\n" })
      :no => {}
    }
  }

  [selected, undecided]
}

// Checks each line's depth and words, and that just those from `start` to `end` have the sign.
fn expect_outline(screen: Str, tokens: [Token], sign: Str = " ", start: Int = 0, end: Int = 0) {
  lines = panel(screen, "Condition")
  starts = flat.line_starts(tokens)
  expect lines.size == starts.size
  for line, at in starts {
    words = match tokens[at] {
      :test(check) => copy check.words
      :open(kind) => "{kind.name.trim_suffix("_of").upper_ascii()} of these"
      :close => panic("that has no line")
    }

    expect lines[line].starts_with(if start <= at < end { sign } else { " " })
    expect lines[line].cut_text(words).0.char_count() == 2 + 3 * flat.groups_around(tokens, at).size
    expect lines[line].contains(words)
  }
}

// The program beside the model, which has the condition, its history and what's in the files.
type Pair {
  desk: Desk,
  tokens: List<Token>,
  in_file: List<Token>,
  earlier: List<List<Token>> = [],
  later: List<List<Token>> = [],
  lists: List<Text?> = [none, none],
}

fn Pair.has_old_lists(self) -> Bool { @lists[0] is not none and @lists != lists_for(@tokens) }

// Checks what every screen has, where `shown` is the condition or the one that's being previewed.
fn Pair.expect_common(self, screen: Str, shown: [Token]) {
  expect @desk.app.bench.condition == flat.as_condition(@tokens)
  expect in_file() == flat.as_condition(@in_file)
  expect screen.contains(if @tokens == @in_file { "(saved)" } else { "(not saved)" })
  expect ListKind.all.map(kind => list_text(kind)) == @lists
  expect screen.contains(up_to_date) == (@lists == lists_for(@tokens))
  expect screen.contains(out_of_date) == @has_old_lists()
  expect panel(screen, "In words").join(" ")
    == sentence.describe(flat.as_condition(shown), ["name", "city", "age"])

  undecided = everyone
    .filter(person => flat.result(shown, person) == :unknown)
    .map(person => "{names[person]}: {flat.reasons(shown, person).join(", ")}")
  expect screen.contains("Undecided: {undecided.size} ")
  expect panel(screen, "Undecided") == or_nobody(undecided)
}

fn Pair.expect_browsing(edit self) {
  screen = @desk.press("")
  @expect_common(screen, @tokens)
  expect_outline(screen, @tokens)
  expect screen.starts_with("{selected_count(@tokens)} selected of 5")
  expect first_words(panel(screen, "Records")[1..], 3) == everyone.map(person => {
    mark = match flat.result(@tokens, person) {
      :yes => "✓"
      :no => "·"
      :unknown => "?"
    }

    "{mark} {names[person]}"
  })
}

fn Pair.expect_preview(self, screen: Str, shown: [Token]) {
  @expect_common(screen, shown)
  expect screen.starts_with("{selected_count(@tokens)} → {selected_count(shown)} selected of 5")
  var gained = List<Text>(), lost = List<Text>()
  for person, name in names {
    (was, now) = (flat.result(@tokens, person), flat.result(shown, person))
    if was != :yes and now == :yes { gained.push("+ {name}") }
    if was == :yes and now == :no { lost.push("- {name}") }
    if was == :yes and now == :unknown { lost.push("? {name}") }
  }

  expect screen.contains("Gained: {gained.size} ") and screen.contains("Lost: {lost.size} ")
  expect first_words(panel(screen, "Gained"), 3) == or_nobody(gained)
  expect first_words(panel(screen, "Lost"), 3) == or_nobody(lost)
}

fn Pair.change_to(edit self, take tokens: List<Token>) {
  if tokens == @tokens { return }
  @earlier.push(replace(edit @tokens, tokens))
  @later.clear()
}

// `stray` stands for the keys that only work while browsing.
type Nudge = up | down | top | bottom | stray
type Nudges = List<Nudge> where it.size <= 4
type Ending = space | enter | escape | interrupt
type Presses = Int where 1 <= it <= 3

type Action =
  | move(Nudges, Ending)
  | add(Check, Nudges, Ending)
  | edit_to(Check, Nudges, Ending)
  | change_kind(Presses, Ending)
  | remove(Ending)
  | add_group
  | tidy
  | undo
  | redo
  | save
  | write

// Each action is taken on a line of the outline.
type Actions = List<(u8, Action)> where it.size <= 8

const stray_keys = "nexsgturqwo"

fn Pair.finish(edit self, take shown: List<Token>, ending: Ending) {
  _ = @desk.press(match ending {
    :space => space
    :enter => enter
    :escape => escape
    :interrupt => ctrl_c
  })

  if ending is :space | :enter { return @change_to(shown) }
  if ending is :escape { return }

  // Ctrl-C calls the change off too, and ends the program unless there's work to write.
  expect @desk.session.has_quit() == (@tokens == @in_file and not @has_old_lists())
  if not @desk.session.has_quit() {
    expect @desk.press("").contains("Save before you quit?")
    _ = @desk.press(escape)
  }
}

// In a flat row, Up and Down move what's held by one token, inside the outermost brackets.
fn Pair.carry(
  edit self,
  rest: [Token],
  part: [Token],
  start: Int,
  nudges: [Nudge],
  ending: Ending,
) {
  var at = start
  for nudge in [Nudge.stray] + nudges {
    (keys, to): (Text, Int) = match nudge {
      :up => (up, max(at - 1, 1))
      :down => (down, min(at + 1, rest.size - 1))
      :top => (home_key, 1)
      :bottom => (end_key, rest.size - 1)
      :stray => ("k{stray_keys}", at)
    }

    at = to
    screen = @desk.press(keys)
    shown = flat.spliced(rest, at, at, part)
    @expect_preview(screen, shown)
    expect_outline(screen, shown, "»", at, at + part.size)
  }

  @finish(flat.spliced(rest, at, at, part), ending)
}

// Fills in the dialog from its first step, over whatever it held.
fn Pair.choose(edit self, check: Check) {
  _ = @desk.press(match check {
    :in_leeds => refill_dialog(people, "city", "is", "Leeds")
    :in_york => refill_dialog(people, "city", "is", "York")
    :retired => refill_dialog(people, "age", "is at least", "65")
    :has_no_age => refill_dialog(people, "age", "is blank")
    :unordered => refill_dialog(people, "name", "is at least", "5")
    :uncompared => refill_dialog(people, "name", "is not", "5")
  })
}

fn Pair.change_kind(edit self, at: Int, presses: Presses, ending: Ending) {
  group = if @tokens[at] is :open(_) { at } else { flat.groups_around(@tokens, at).last() else 0 }
  var shown = copy @tokens
  for _ in 0..presses {
    :open(kind) = shown[group] else panic("that isn't a group")
    shown[group] = :open(Kind.all[(Int(kind) + 1) % 3])
    screen = @desk.press("k{down}{stray_keys}")
    @expect_preview(screen, shown)
    expect_outline(screen, shown, "»", group, group + 1)
  }

  @finish(shown, ending)
}

fn Pair.take(edit self, line: Int, action: Action) {
  _ = @desk.press("{home_key}{down.repeat(line)}")
  tokens = copy @tokens
  at = flat.line_starts(tokens)[line]
  end = flat.end_of(tokens, at)
  rest = flat.spliced(tokens, at, end, [])
  match action {
    :move(nudges, ending) => {
      _ = @desk.press(space)
      if at > 0 { @carry(rest, tokens[at..end], at, nudges, ending) }
    }
    :add(check, nudges, ending) => {
      _ = @desk.press("n")
      @choose(check)
      @carry(
        tokens,
        [:test(check)],
        if tokens[at] is :test(_) { end } else { end - 1 },
        nudges,
        ending,
      )
    }
    :edit_to(check, nudges, ending) => {
      _ = @desk.press("e")
      :test(edited) = tokens[at] else return
      for _ in 0..if edited == :has_no_age { 1 } else { 2 } { _ = @desk.press(escape) }
      @choose(check)
      @carry(rest, [:test(check)], at, nudges, ending)
    }
    :change_kind(presses, ending) => @change_kind(at, presses, ending)
    :remove(ending) => {
      _ = @desk.press("x")
      if at == 0 { return }
      screen = @desk.press("k{down}{stray_keys}")
      @expect_preview(screen, rest)
      expect_outline(screen, tokens, "x", at, end)
      @finish(rest, ending)
    }
    :add_group => {
      _ = @desk.press("g")
      around = tokens[flat.groups_around(tokens, at).last() else 0]
      opening = Token.open(if around == :open(:all_of) { :any_of } else { :all_of })
      @change_to(flat.spliced(tokens, at, end, [opening] + tokens[at..end] + [Token.close]))
    }
    :tidy => {
      screen = @desk.press("t")
      @change_to(flat.as_tokens(tidy.tidy(flat.as_condition(tokens))))
      removed = tokens.count(token => token is :test(_)) - @tokens.count(token => token is :test(_))
      expect screen.contains("removed {removed} test") == (removed > 0)
    }
    :undo => {
      _ = @desk.press("u")
      if @earlier.pop() is some(before) { @later.push(replace(edit @tokens, before)) }
    }
    :redo => {
      _ = @desk.press("r")
      if @later.pop() is some(after) { @earlier.push(replace(edit @tokens, after)) }
    }
    :save => {
      _ = @desk.press("s")
      @in_file = tokens
    }
    :write => {
      _ = @desk.press("w")
      @lists = lists_for(tokens)
    }
  }
}

test "every screen, and the files, agree with a plain model" (
  actions: Actions,
  writes_first: Bool,
) {
  set_time_limit(120s)
  start = all_of([any_of([in_leeds, in_york]), none_of([]), retired])
  var pair = Pair {
    desk: Desk.new(start, lists: ListKind.all),
    tokens: flat.as_tokens(start),
    in_file: flat.as_tokens(start),
  }

  pair.desk.session.resize((180, 44))
  pair.expect_browsing()
  if writes_first { pair.take(0, :write) }
  for (line, action) in actions {
    pair.take(line % flat.line_starts(pair.tokens).size, action)
    pair.expect_browsing()
    if pair.desk.session.has_quit() { return }
  }
}
