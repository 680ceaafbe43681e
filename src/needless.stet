// Takes away the tests that another test in the same group makes needless.
import ./column_test { Test, Truth, possible_answers }
import ./condition { Condition, Kind, meaning, tests_among, tests_in }
import ./sheet { Record }
import ./subsequence { is_subsequence }

// Says that every cell that passes `a` also passes `b`.
spec fn is_as_strict(a: Test, b: Test) -> Bool {
  a.column == b.column
    and every record: Record { a.answer(record) != :yes or b.answer(record) == :yes }
}

spec fn makes_needless(kind: Kind, kept: Condition, removed: Condition) -> Bool {
  :test(a) = kept else return false
  :test(b) = removed else return false
  if kind == :all_of { is_as_strict(a, b) } else { is_as_strict(b, a) }
}

// Says too that no record's result depends on the removed test.
spec fn stands_in_for(kind: Kind, kept: Condition, removed: Condition) -> Bool {
  makes_needless(kind, kept, removed) and every record: Record {
    is_enough(kind, meaning(kept, record), meaning(removed, record))
  }
}

pub spec fn has_no_needless_test(kind: Kind, members: [Condition]) -> Bool {
  every j in 0..members.size {
    every i in 0..j { which_goes(kind, members[i], members[j]) == :neither }
  }
}

pub fn without_needless_tests(kind: Kind, members: [Condition]) -> List<Condition> {
  claim every record: Record {
    meaning(:group(kind, result), record) == meaning(:group(kind, members), record)
  }

  // A test goes only if one that stays is as strict, in an ALL, or else as loose.
  claim every member in members {
    result.has(member) or any other in result { makes_needless(kind, other, member) }
  }

  claim every member in result { members.has(member) }
  claim is_subsequence(tests_among(result), tests_among(members))
  claim has_no_needless_test(kind, result)
  claim if has_no_needless_test(kind, members) { result == members }

  var kept = List<Condition>()
  for at, member in members {
    invariant every done in members[..at] {
      kept.has(done) or any other in kept { stands_in_for(kind, other, done) }
    }

    invariant every other in kept { members.has(other) }
    invariant is_subsequence(tests_among(kept), tests_among(members[..at]))
    invariant has_no_needless_test(kind, kept)
    invariant if has_no_needless_test(kind, members) { kept == members[..at] }

    // The tests stay in order, whether or not this member is kept.
    proof {
      spec so_far = tests_among(members[..at])
      spec before = tests_among(kept)
      spec left = tests_among(spared_by(kind, kept, member))
      subsequence.survives_joining(before, so_far, [], tests_in(member))
      retaining_keeps_order(kind, kept, member)
      subsequence.is_transitive(left, before, so_far)
      subsequence.is_reflexive(tests_in(member))
      subsequence.survives_joining(left, so_far, tests_in(member), tests_in(member))
    }

    if kept.any(earlier => which_goes(kind, earlier, member) == :second) { continue }
    kept.retain(earlier => which_goes(kind, earlier, member) != :first)
    kept.push(member)
  }

  proof stand_ins_keep_results(kind, kept, members)
  kept
}

type Which = first | second | neither

// Says which of two members of a group the other makes needless.
fn which_goes(kind: Kind, first: Condition, second: Condition) -> Which {
  claim if result == :first { stands_in_for(kind, second, first) }
  claim if result == :second { stands_in_for(kind, first, second) }

  (:test(a), :test(b)) = (first, second) else return :neither
  answers = possible_answers(a, b) else return :neither
  is_first_stricter = answers.all(((of_a, of_b)) => of_a != :yes or of_b == :yes)
  is_second_stricter = answers.all(((of_a, of_b)) => of_b != :yes or of_a == :yes)
  (keeps_first, keeps_second) = match kind {
    :all_of => (is_first_stricter, is_second_stricter)
    :any_of | :none_of => (is_second_stricter, is_first_stricter)
  }

  // Which cells pass isn't all that counts. "is filled in" is looser than "is at least 65", but it
  // says no to a blank where the other is unknown, so the group needs both.
  if keeps_first {
    if answers.all(((of_a, of_b)) => is_enough(kind, of_a, of_b)) { return :second }
  } else if keeps_second {
    if answers.all(((of_a, of_b)) => is_enough(kind, of_b, of_a)) { return :first }
  }

  :neither
}

// Says that a group has the same result with just the kept answer as with both.
table is_enough(kind: Kind, kept: Truth, removed: Truth) -> Bool {
  :all_of             | :no      | _        => true
  :all_of             | _        | :yes     => true
  :any_of or :none_of | :yes     | _        => true
  :any_of or :none_of | _        | :no      => true
  _                   | :unknown | :unknown => true
  _                   | _        | _        => false
}

proof fn stand_ins_keep_results(kind: Kind, kept: [Condition], members: [Condition]) {
  require every other in kept { members.has(other) }
  require every member in members {
    kept.has(member) or any other in kept { stands_in_for(kind, other, member) }
  }

  claim every record: Record {
    meaning(:group(kind, kept), record) == meaning(:group(kind, members), record)
  }
}

spec fn spared_by(kind: Kind, kept: [Condition], member: Condition) -> [Condition] {
  kept.filter(earlier => which_goes(kind, earlier, member) != :first)
}

proof fn retaining_keeps_order(kind: Kind, kept: [Condition], member: Condition) {
  claim is_subsequence(tests_among(spared_by(kind, kept, member)), tests_among(kept))

  last = kept.last() else return
  rest = kept[..kept.size - 1]
  retaining_keeps_order(kind, rest, member)
  subsequence.is_reflexive(tests_in(last))
  subsequence.survives_joining(
    tests_among(spared_by(kind, rest, member)),
    tests_among(rest),
    if which_goes(kind, last, member) != :first { tests_in(last) } else { [] },
    tests_in(last),
  )
}
