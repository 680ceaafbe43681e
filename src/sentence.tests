import ./samples { Shape, a, all_of, any_of, b, c, comparing, every_record, none_of }
import ./sheet { Sheet }

fn said(condition: Condition) -> Text {
  describe(condition, ["a", "b", "c"]).trim_prefix("Select the records where ").replace(" is 1", "")
}

test "a whole sentence" {
  condition = all_of([
    comparing(0, :equals, "Leeds"),
    any_of([comparing(1, :at_least, "65"), comparing(2, :less_than, "2026-01-01")]),
  ])
  expect describe(condition, ["city", "age", "last order"])
    == `Select the records where city is "Leeds", and either age is at least 65 or last order is before 2026-01-01.`
}

test "each way of grouping reads differently" {
  expect said(all_of([a, b, c])) == "a and b and c."
  expect said(any_of([all_of([a, b]), c])) == "a and b, or c."
  expect said(all_of([a, any_of([b, c])])) == "a, and either b or c."
  expect said(all_of([none_of([a, b]), c])) == "neither a nor b, and c."
  expect said(none_of([a, all_of([b, c])])) == "none of these is true: a; b and c."
  expect said(all_of([a, none_of([all_of([b, c])])])) == "a, and it is not true that (b and c)."
  expect said(all_of([a, any_of([b, all_of([c, a])])])) == "a, and either b or (c and a)."
  expect said(all_of([any_of([a]), none_of([b])])) == "a and b is not 1."
}

test "dates come before and after each other" {
  orders = Comparison.all.filter(one => one.needs_order).map(one => comparing(0, one, "2026-01-01"))
  expect said(all_of(orders)).replace(" 2026-01-01", "")
    == "a is before and a is on or before and a is after and a is on or after."
}

test "empty groups" {
  expect said(each(all_of([]), none_of([]))) == "Select every record."
  expect said(any_of([])) == "Select no records."
  expect said(all_of([a, any_of([])])) == "a, and (an empty group, which never passes)."
}

test "names and values can't pass for parts of the sentence" {
  expect describe(comparing(0, :contains, `x" or "y`), ["Name and address"])
    == `Select the records where "Name and address" contains "x"" or ""y".`
}

test "the opposite of a comparison is worded as one that gives the opposite answers" {
  comparison = each(Comparison.all.filter(one => one is not :contains | :starts_with))
  five = Value.read("5") else panic("that isn't blank")
  opposite = Comparison.all.first_where(one => one.words == opposite_words(comparison, five))
    else panic("no such words")
  for record in Sheet.read("n,m\n4,\n5,\n6,\nn/a,\n,\n").records {
    expect comparing(0, opposite, "5").result_for(record)
      == none_of([comparing(0, comparison, "5")]).result_for(record)
  }
}

// Splits the text at each separator that isn't in brackets.
fn split_outside_brackets(text: Str, separator: Str) -> List<Text> {
  var parts = List<Text>(), depth = 0, start = 0
  for at, byte in text.bytes {
    if byte == '(' { depth += 1 }
    if byte == ')' { depth -= 1 }
    if depth == 0 and text[at..].starts_with(separator) {
      parts.push(text[start..at])
      start = at + separator.size
    }
  }

  parts.push(text[start..])
  parts
}

// Reads a sentence as a person would, who splits it at its strongest marks first.
fn understand(text: Str) -> Condition {
  ways: [(Str, Str, Kind); 6] = [
    ("none of these is true: ", "; ", :none_of),
    ("", ", and ", :all_of),
    ("", ", or ", :any_of),
    ("", " and ", :all_of),
    ("either ", " or ", :any_of),
    ("neither ", " nor ", :none_of),
  ]
  for (opening, separator, kind) in ways {
    parts = split_outside_brackets(text.trim_prefix(opening), separator)
    if parts.size > 1 { return :group(kind, parts.map(part => understand(part))) }
  }

  if text.strip_prefix("it is not true that ") is some(rest) { return none_of([understand(rest)]) }
  if text.starts_with("(") { return understand(text[1..text.size - 1]) }
  match text {
    "Select every record" | "an empty group, which always passes" => all_of([])
    "Select no records" | "an empty group, which never passes" => any_of([])
    "c is blank" => :test(Test { column: 2, question: :is_blank })
    "c is filled in" => :test(Test { column: 2, question: :is_filled_in })
    else =>
      comparing(Int(text[0] - 'a'), if text.contains("not") { :differs } else { :equals }, "1")
  }
}

test "someone who has only the sentence selects the same records" (shape: Shape) {
  sheet = every_record()
  sentence = describe(shape.condition(), sheet.columns)
  understood = understand(sentence.trim_prefix("Select the records where ").trim_suffix("."))
  for record in sheet.records {
    expect understood.result_for(record) == shape.condition().result_for(record)
  }
}
