// Takes away the tests that another test in the same group makes needless.
import ./column_test { Test, Truth, possible_answers }
import ./condition { Condition, Kind }

pub fn without_needless_tests(kind: Kind, members: [Condition]) -> List<Condition> {
  var kept = List<Condition>()
  for member in members {
    if kept.any(earlier => which_goes(kind, earlier, member) == :second) { continue }
    kept.retain(earlier => which_goes(kind, earlier, member) != :first)
    kept.push(member)
  }

  kept
}

type Which = first | second | neither

// Says which of two members of a group the other makes needless.
fn which_goes(kind: Kind, first: Condition, second: Condition) -> Which {
  (:test(a), :test(b)) = (first, second) else return :neither
  answers = possible_answers(a, b) else return :neither
  is_first_stricter = answers.all(((of_a, of_b)) => of_a != :yes or of_b == :yes)
  is_second_stricter = answers.all(((of_a, of_b)) => of_b != :yes or of_a == :yes)
  (keeps_first, keeps_second) = match kind {
    :all_of => (is_first_stricter, is_second_stricter)
    :any_of | :none_of => (is_second_stricter, is_first_stricter)
  }

  // Which cells pass isn't all that counts. "is filled in" is looser than "is at least 65", but it
  // says no to a blank where the other is unknown, so the group needs both.
  if keeps_first {
    if answers.all(((of_a, of_b)) => is_enough(kind, of_a, of_b)) { return :second }
  } else if keeps_second {
    if answers.all(((of_a, of_b)) => is_enough(kind, of_b, of_a)) { return :first }
  }

  :neither
}

// Says that a group has the same result with just the kept answer as with both.
table is_enough(kind: Kind, kept: Truth, removed: Truth) -> Bool {
  :all_of             | :no      | _        => true
  :all_of             | _        | :yes     => true
  :any_of or :none_of | :yes     | _        => true
  :any_of or :none_of | _        | :no      => true
  _                   | :unknown | :unknown => true
  _                   | _        | _        => false
}
