import ./samples { Pieces, Rich, Shape, a, all_of, any_of, b, comparing, none_of }

const columns: List<Text> = ["a", "b", "c"]

test "the file has the sentence and the condition" {
  condition = all_of([
    comparing(0, :at_least, "65"),
    none_of([:test(Test { column: 1, question: :is_blank })]),
  ])
  expect json.parse(encode(condition, ["age", "email"])).root().json()
    == `{"sentence":"Select the records where age is at least 65 and email is filled in. A blank, or a cell that can't be put in order, counts as unknown, and undecided records are not selected. \"Is blank\" and \"is filled in\" are never unknown.","condition":{"all_of":[{"compare":{"column":"age","comparison":"at_least","value":"65"}},{"none_of":[{"is_blank":"email"}]}]}}`
}

test "what's saved reads back the same" (shapes: List<Shape>, comparison: Comparison, value: Text) {
  question = Question.comparing(comparison, value) catch _ { Question.is_filled_in }
  condition = any_of(shapes.map(shape => shape.condition()) + [:test(Test { column: 1, question })])
  expect decode(encode(condition, columns), columns) == condition
}

test "any condition is saved with its sentence, whatever its names and values" (
  rich: Rich,
  first: Pieces,
  second: Pieces,
  value: Pieces,
) {
  names = samples.columns_headed(samples.joined(first), samples.joined(second))
  condition = all_of([rich.condition(samples.joined(value))])
  text = encode(condition, names)
  expect decode(text, names) == condition
  expect json.decode_saved<Document>(text).sentence == sentence.describe(condition, names)
}

// No table has these two columns. They stand for any slip that would change a saved condition.
test "a condition is refused rather than saved if it would open as another" {
  expect encode(all_of([b]), ["a", "A"]) fails Unreadable {}
}

test "columns are found by name" {
  expect decode(encode(all_of([a]), columns), ["c", "A"]) == all_of([b])
  expect decode(encode(all_of([a]), columns), ["b"]) fails Invalid {
    reason: `it tests "a", and the table has no such column`,
  }
}

test "a file that isn't a condition is refused" {
  good = encode(all_of([comparing(0, :at_least, "65")]), columns)
  bad: Text = each(
    "",
    "a,b\n1,2\n",
    good.replace("65", "old"),
    good.replace("all_of", "most_of"),
    good[..good.size - 9],
  )
  expect decode(bad, columns) fails Invalid { .. }
}

test "a condition is refused rather than saved if it's too deep to read back" {
  var condition = a
  for _ in 0..255 { condition = none_of([condition]) }
  expect decode(encode(condition, columns), columns) == condition
  expect encode(none_of([condition]), columns) fails TooDeep {}
}
