import ./samples {
  Operand, Pieces, Rich, Shape, a, about_blank_tests, about_blanks, about_order, all_of, any_of, b,
  c, comparing, every_record, none_of,
}
import ./sheet { Sheet }

// Returns the selection, and the closing sentences, which may be empty.
fn split_closing(text: Str) -> (Text, Text) {
  for closing in [about_blanks, about_order] {
    ending = closing + if text.ends_with(about_blank_tests) { about_blank_tests } else { "" }
    if text.strip_suffix(ending) is some(selection) { return (selection, ending) }
  }

  (text, "")
}

fn said(condition: Condition) -> Text {
  (selection, _) = split_closing(describe(condition, ["a", "b", "c"]))
  selection.trim_prefix("Select the records where ").replace(" is 1", "")
}

test "a whole sentence" {
  condition = all_of([
    comparing(0, :equals, "Leeds"),
    any_of([comparing(1, :at_least, "65"), comparing(2, :less_than, "2026-01-01")]),
  ])
  expect describe(condition, ["city", "age", "last order"])
    == `Select the records where city is "Leeds", and either age is at least 65 or last order is before 2026-01-01.`
      + about_order
}

fn tests_of(rich: Rich) -> List<Rich> {
  if rich is :group(_, members) { members.flat_map(member => tests_of(member)) } else { [rich] }
}

test "the closing sentence follows from the tests, however they're grouped" (rich: Rich) {
  tests = tests_of(rich)
  has_order = tests.any(test => {
    test is :compare(_, :less_than | :at_most | :more_than | :at_least, _)
      or test is :compare(_, :equals | :differs, :number | :date)
  })

  has_other = tests.any(test => test is not :is_blank(_) | :is_filled_in(_))
  (selection, ending) = split_closing(describe(rich.condition("Leeds"), ["a", "b"]))
  closing = if has_order { about_order } else if has_other { about_blanks } else { "" }
  has_both = has_other and tests.any(test => test is :is_blank(_) | :is_filled_in(_))
  expect ending == closing + if has_both { about_blank_tests } else { "" }
  expect not selection.contains("unknown")
}

test "each way of grouping reads differently" {
  expect said(all_of([a, b, c])) == "a and b and c."
  expect said(any_of([all_of([a, b]), c])) == "a and b, or c."
  expect said(all_of([a, any_of([b, c])])) == "a, and either b or c."
  expect said(all_of([none_of([a, b]), c])) == "neither a nor b, and c."
  expect said(none_of([a, all_of([b, c])])) == "none of these is true: a; b and c."
  expect said(all_of([a, none_of([all_of([b, c])])])) == "a, and it is not true that (b and c)."
  expect said(all_of([a, any_of([b, all_of([c, a])])])) == "a, and either b or (c and a)."
  expect said(all_of([any_of([a]), none_of([b])])) == "a and b is not 1."
}

test "dates come before and after each other" {
  orders =
    Comparison.all.filter(one => one.basis == :order).map(one => comparing(0, one, "2026-01-01"))
  expect said(all_of(orders)).replace(" 2026-01-01", "")
    == "a is before and a is on or before and a is after and a is on or after."
}

test "empty groups" {
  expect said(each(all_of([]), none_of([]))) == "Select every record."
  expect said(any_of([])) == "Select no records."
  expect said(all_of([a, any_of([])])) == "a, and (an empty group, which never passes)."
}

test "names and values can't pass for parts of the sentence" {
  expect describe(comparing(0, :contains, `x" or "y`), ["Name and address"])
    == `Select the records where "Name and address" contains "x"" or ""y".` + about_blanks

  // A survey may well have this heading. Without quotes it would seem to be about the other tests.
  expect describe(all_of([a, :test(Test { column: 1, question: :is_blank })]), [
    "a", "None of these",
  ])
    == `Select the records where a is 1 and "None of these" is blank.`
      + about_order
      + about_blank_tests
}

test "the opposite of a comparison is worded as one that gives the opposite answers" {
  comparison = each(Comparison.all.filter(one => one is not :contains | :starts_with))
  five = Value.read("5") else panic("that isn't blank")
  opposite = Comparison.all.first_where(one => one.words == opposite_words(comparison, five))
    else panic("no such words")
  for record in Sheet.read("n,m\n4,\n5,\n6,\nn/a,\n,x\n").records {
    expect comparing(0, opposite, "5").result_for(record)
      == none_of([comparing(0, comparison, "5")]).result_for(record)
  }
}

// Splits the text at each separator that isn't in brackets or quotes, or in "is on or before".
fn split_outside_brackets(text: Str, separator: Str) -> List<Text> {
  var parts = List<Text>(), depth = 0, start = 0, is_quoted = false
  for at, byte in text.bytes {
    if byte == '"' { is_quoted = not is_quoted }
    if is_quoted { continue }
    if byte == '(' { depth += 1 }
    if byte == ')' { depth -= 1 }
    if depth == 0
        and text.bytes[at..].starts_with(separator)
        and not text[..at].ends_with(" is on") {
      parts.push(text[start..at])
      start = at + separator.size
    }
  }

  parts.push(text[start..])
  parts
}

// What a reader couldn't be sure of.
type Doubt { about: Text }

// Returns what's inside the quotes, where a doubled quote stands for one.
fn unquoted(text: Str) -> Text? {
  inside = try (try text.strip_prefix("\"")).strip_suffix("\"")
  if inside.replace("\"\"", "").has('"') { none } else { inside.replace("\"\"", "\"") }
}

// A name that's not in quotes can't have a word or a mark that the sentence groups things with.
fn understand_column(text: Str, columns: [Text]) -> Size? {
  if unquoted(text) is some(name) { return columns.find(name) }
  grouping: [Str] = ["and", "or", "nor", "not", "either", "neither", "none", "is"]
  if text.lower_ascii().split(' ').any(word => grouping.has(word)) { return none }
  if text.bytes.any(byte => byte is ',' | ';' | ':' | '(' | ')' | '"') { return none }
  columns.find(text)
}

// Only a number or a date can go without quotes.
fn understand_value(text: Str) -> Text? {
  if text.bytes.all(byte => byte is '0'..='9' | '+' | '-' | '.') {
    copy text
  } else {
    unquoted(text)
  }
}

// Each way to word a comparison, and whether it means the opposite.
const wordings: List<(Text, Comparison, Bool)> = [
  ("is", :equals, false),
  ("is not", :equals, true),
  ("contains", :contains, false),
  ("does not contain", :contains, true),
  ("starts with", :starts_with, false),
  ("does not start with", :starts_with, true),
  ("is less than", :less_than, false),
  ("is before", :less_than, false),
  ("is at most", :at_most, false),
  ("is on or before", :at_most, false),
  ("is more than", :more_than, false),
  ("is after", :more_than, false),
  ("is at least", :at_least, false),
  ("is on or after", :at_least, false),
]

// Tries every place where the name could end, and fails unless just one makes sense.
fn understand_test(text: Str, columns: [Text]) -> Condition {
  var readings = List<Condition>()
  for at, byte in text.bytes {
    if byte != ' ' { continue }
    column = understand_column(text[..at], columns) else continue
    rest = text[at + 1..]
    if rest == "is blank" { readings.push(:test(Test { column, question: :is_blank })) }
    if rest == "is filled in" {
      readings.push(:test(Test { column, question: :is_filled_in }))
    }

    for (wording, comparison, is_opposite) in wordings {
      value = understand_value(rest.strip_prefix("{wording} ") else continue) else continue
      test = comparing(column, comparison, value)
      readings.push(if is_opposite { none_of([test]) } else { test })
    }
  }

  [only] = readings else fail Doubt { about: text }
  only
}

// Each way to join a group's members: its opening, its separator, and how strongly that separates.
const joinings: List<(Text, Text, Int, Kind)> = [
  ("none of these is true: ", "; ", 2, :none_of),
  ("", ", and ", 2, :all_of),
  ("", ", or ", 2, :any_of),
  ("", " and ", 1, :all_of),
  ("either ", " or ", 1, :any_of),
  ("neither ", " nor ", 1, :none_of),
]

// Reads a clause as a person would, who splits it at its strongest marks first. That person doesn't
// know whether "and" comes before "or", so each member can only have weaker marks, or brackets.
fn understand(text: Str, columns: [Text], weaker_than: Int = 3) -> Condition fails Doubt {
  for (opening, separator, strength, kind) in joinings {
    parts = split_outside_brackets(text.trim_prefix(opening), separator)
    if parts.size == 1 { continue }
    if strength >= weaker_than or not text.starts_with(opening) { fail Doubt { about: text } }
    return :group(kind, parts.map(part => understand(part, columns, strength)))
  }

  if text.strip_prefix("it is not true that (") is some(rest) {
    return none_of([understand(rest.trim_suffix(")"), columns)])
  }

  if text.starts_with("(") { return understand(text[1..text.size - 1], columns) }
  match text {
    "Select every record" | "an empty group, which always passes" => all_of([])
    "Select no records" | "an empty group, which never passes" => any_of([])
    else => understand_test(text, columns)
  }
}

// Returns the column and the value of each test, in order.
fn subjects(condition: Condition) -> List<(Size, Text)> {
  match condition {
    :test(test) => [
      (test.column, if test.question is :compare(_, value) { value.text } else { "" }),
    ]
    :group(_, members) => members.flat_map(member => subjects(member))
  }
}

fn expect_understood(condition: Condition, columns: [Text], records: [Record]) {
  (sentence, ending) = split_closing(describe(condition, columns))
  understood =
    understand(sentence.trim_prefix("Select the records where ").trim_suffix("."), columns)
  expect subjects(understood) == subjects(condition)
  for record in records {
    expect understood.result_for(record) == condition.result_for(record)

    // The reader has to be told of whatever leaves a record undecided.
    for column in condition.undecided_columns(record) {
      closing = ending.trim_suffix(about_blank_tests)
      expect closing == about_order or (closing == about_blanks and record[column] is none)
    }
  }
}

test "someone who has only the sentence selects the same records" (shape: Shape) {
  sheet = every_record()
  expect_understood(shape.condition(), sheet.columns, sheet.records)
}

// Every pair of cells that tell the comparisons of a Rich condition apart.
fn telling_records(text: Str) -> List<Record> {
  written: List<Text> = [
    "",
    text,
    "{text}x",
    "x{text}",
    "4",
    "5",
    "55",
    "15",
    "2026-01-01",
    "2026-01-02",
    "2026-01-03",
    "2026-01-02x",
    "x2026-01-02",
  ]
  cells = written.map(cell => Value.read(cell))
  cells.flat_map(first => cells.map(second => copy [first, second][..]))
}

test "every comparison and its opposite are understood" {
  test = Rich.compare(true, each(Comparison.all), each(Operand.all)).condition("Leeds")
  expect_understood(each(all_of([test]), none_of([test])), ["a", "b"], telling_records("Leeds"))
}

test "an awkward name or value is understood, wherever it stands" {
  word = each(samples.awkward_texts)
  text: Text = each(word, "{word} x", "x {word} y", "x{word}")
  test = comparing(0, :equals, text)
  other = comparing(1, :at_most, "2026-01-02")
  inner = any_of([test, all_of([none_of([test]), other]), none_of([all_of([test, other])])])
  for condition in [test, all_of([test, inner]), any_of([inner, test]), none_of([test, inner])] {
    expect_understood(condition, [text, "b"], telling_records(text))
  }
}

test "any condition is understood, whatever its names and values" (
  rich: Rich,
  first: Pieces,
  second: Pieces,
  value: Pieces,
) {
  text = samples.joined(value)
  columns = samples.columns_headed(samples.joined(first), samples.joined(second))
  expect_understood(rich.condition(text), columns, telling_records(text))
}

test "the reader is in doubt where a person would be" {
  unclear = each("a is 1 and either b is 1 or a is 1", "a is 1, and b is 1, or a is 1", "a is x")
  expect understand(unclear, ["a", "b"]) fails Doubt { .. }
}
