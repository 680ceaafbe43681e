import ./samples { all_of, any_of, close_tests, comparing, telling_cells }
import ./value { Value }

const is_blank: Condition = :test(Test { column: 0, question: :is_blank })
const is_filled_in: Condition = :test(Test { column: 0, question: :is_filled_in })
const from_50 = comparing(0, :at_least, "50")
const from_65 = comparing(0, :at_least, "65")
const elsewhere = comparing(1, :at_least, "65")

test "an ALL keeps the stricter test in its place, and the other kinds the looser" {
  expect without_needless_tests(:all_of, [from_50, elsewhere, from_65]) == [elsewhere, from_65]
  expect without_needless_tests(each(:any_of, :none_of), [from_65, elsewhere, from_50])
    == [elsewhere, from_50]
}

test "the first stays if just the same cells pass both" {
  (first, second) = each(
    (comparing(0, :equals, "Leeds"), comparing(0, :equals, "LEEDS")),
    (comparing(0, :equals, "85.0"), comparing(0, :equals, "85")),
    (comparing(0, :contains, "example"), comparing(0, :contains, "Example")),
    (comparing(0, :starts_with, "Ann A"), comparing(0, :starts_with, " ann   a")),
    (is_blank, is_blank),
    (comparing(0, :more_than, "2026-01-31"), comparing(0, :at_least, "2026-02-01")),
  )
  kind = each(Kind.all)
  expect without_needless_tests(kind, [first, second]) == [first]
  expect without_needless_tests(kind, [second, first, first]) == [second]
}

test "strictness goes by any cell there could be" {
  (looser, stricter) = each(
    (from_65, comparing(0, :more_than, "65")),
    (comparing(0, :more_than, "64"), from_65),
    (from_65, comparing(0, :equals, "70")),
    (comparing(0, :differs, "40"), from_65),
    (comparing(0, :differs, "York"), comparing(0, :equals, "Leeds")),
  )
  members = each([looser, stricter], [stricter, looser])
  expect without_needless_tests(:all_of, members) == [stricter]
  expect without_needless_tests(each(:any_of, :none_of), members) == [looser]
}

test "a test stays unless one other beside it makes it needless" {
  members: List<Condition> = each(
    [comparing(0, :at_least, "30"), comparing(0, :at_most, "60")],
    [from_50, elsewhere],
    [comparing(0, :at_least, "80"), comparing(0, :differs, "90")],
    [comparing(0, :starts_with, "A"), comparing(0, :starts_with, "Ann")],
    [comparing(0, :contains, "85"), comparing(0, :contains, "85.0")],
    [from_65, any_of([from_50, elsewhere])],
    [all_of([from_50, elsewhere]), all_of([from_50, elsewhere])],
    [comparing(0, :at_least, "5"), comparing(0, :at_most, "3"), comparing(0, :equals, "4")],
  )
  expect without_needless_tests(each(Kind.all), members) == members
}

test "a test stays if it decides what happens to a blank, or to a cell with no order" {
  looser = each(is_filled_in, comparing(0, :differs, "n/a"), comparing(0, :differs, "2026-01-01"))
  members = each([looser, from_65], [from_65, looser])
  expect without_needless_tests(each(Kind.all), members) == members
}

// A plain model, which tries each test on real cells.
fn is_stricter(a: Test, b: Test, cells: [Value?]) -> Bool {
  if [a, b].any(test => test.question is :compare(:contains | :starts_with, _)) {
    (:compare(how, value), :compare(other_how, other)) = (a.question, b.question) else return false
    return how == other_how and value.text.equals_no_case_ascii(other.text)
  }

  cells.all(cell => a.answer([cell]) != :yes or b.answer([cell]) == :yes)
}

fn gives_way(kind: Kind, tests: [Test], at: Int, to: Int, cells: [Value?]) -> Bool {
  (strict, loose) = if kind == :all_of { (tests[to], tests[at]) } else { (tests[at], tests[to]) }
  if not is_stricter(strict, loose, cells) { return false }
  if is_stricter(loose, strict, cells) and at <= to { return false }
  both = Condition.group(kind, [:test(tests[at]), :test(tests[to])])
  one = Condition.group(kind, [:test(tests[to])])
  cells.all(cell => one.result_for([cell]) == both.result_for([cell]))
}

fn expect_as_modeled(kind: Kind, tests: [Test], cells: [Value?]) {
  places = List.filled_by(tests.size, at => Int(at))
  staying = places.filter(at => not places.any(to => gives_way(kind, tests, at, to, cells)))
  expect without_needless_tests(kind, tests.map(test => Condition.test(test)))
    == staying.map(at => Condition.test(tests[at]))
}

test "every pair of tests agrees with a plain model" {
  (kind, tests, cells) =
    (each(Kind.all), close_tests(), telling_cells.map(cell => Value.read(cell)))
  for a in tests {
    for b in tests { expect_as_modeled(kind, [a, b], cells) }
  }
}

type Picks = List<u8> where it.size <= 12

test "longer groups agree with the plain model" (kind: Kind, picks: Picks) {
  (tests, cells) = (close_tests(), telling_cells.map(cell => Value.read(cell)))
  expect_as_modeled(kind, picks.map(pick => tests[pick % tests.size]), cells)
}
