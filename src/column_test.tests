import ./samples { close_tests, telling_cells }

fn answer(cell: Str, comparison: Comparison, value: Str) -> Truth {
  Test { column: 0, question: Question.comparing(comparison, value) }.answer([Value.read(cell)])
}

test "each comparison, below, at and above its value" {
  (comparison, expected): (Comparison, [Truth; 3]) = each(
    (:equals, [:no, :yes, :no]),
    (:differs, [:yes, :no, :yes]),
    (:less_than, [:yes, :no, :no]),
    (:at_most, [:yes, :yes, :no]),
    (:more_than, [:no, :no, :yes]),
    (:at_least, [:no, :yes, :yes]),
  )
  expect ["9", "65.0", "100"].map(cell => answer(cell, comparison, "65")) == expected
  dates = ["2025-12-31", "2026-01-01", "2026-01-02"]
  expect dates.map(cell => answer(cell, comparison, "2026-01-01")) == expected
}

test "text is matched whatever its capitals" {
  expect answer("Leeds", :equals, "LEEDS") == :yes and answer("Leeds", :equals, "Lee") == :no
  expect answer("Leeds", :contains, "EED") == :yes and answer("York", :contains, "eed") == :no
  expect answer("LS1 4AP", :starts_with, "ls") == :yes and answer("ALS", :starts_with, "ls") == :no
}

test "a blank is unknown to every comparison" {
  expect answer(" ", each(Comparison.all), "5") == :unknown
}

test "a cell that isn't a number has no order, and may or may not be a given number" {
  comparison = each(Comparison.all.filter(one => one is not :contains | :starts_with))
  expect answer(each("n/a", "12a", "2026-01-01"), comparison, "12") == :unknown
  expect answer(each("never", "2026"), comparison, "2026-01-01") == :unknown
}

test "any cell can be compared with text" {
  expect answer("12", :equals, "12a") == :no and answer("12", :differs, "12a") == :yes
}

test "a value that can't be compared is refused" {
  expect Question.comparing(each(Comparison.all), " ") fails :blank
  expect Question.comparing(:at_least, each("£90", "01/02/2026")) fails :has_no_order
}

test "two tests' possible answers are just those that some cell gets" {
  records = telling_cells.map(cell => [Value.read(cell)])
  tests = close_tests().filter(test => test.question is not :compare(:contains | :starts_with, _))
  for a in tests {
    for b in tests {
      possible = possible_answers(a, b) else panic("they weren't compared")
      expect Set.of(possible) == Set.of(records.map(record => (a.answer(record), b.answer(record))))
      expect possible_answers(a, Test { ..b, column: 1 }) is none
    }
  }
}

test "a search in the text is compared only with repeats of itself" {
  comparison: Comparison = each(:contains, :starts_with)
  (value, repeats): (Str, List<Text>) =
    each((" leeds ", ["Leeds", "LEEDS"]), ("65", ["65"]), ("Lee", []))
  search = Test { column: 0, question: Question.comparing(comparison, value) }
  for other in close_tests() {
    is_compared =
      other.question is :compare(own, compared) and own == comparison and repeats.has(compared.text)
    expect (possible_answers(search, other) is not none) == is_compared
    expect (possible_answers(other, search) is not none) == is_compared
  }
}
