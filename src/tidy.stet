// Takes away the groups and tests that make no difference.
import ./condition { Condition, Kind, meaning, tests_among, tests_in }
import ./needless { has_no_needless_test, without_needless_tests }
import ./sheet { Record }
import ./subsequence { is_subsequence }

// Says that the inner group's members could just as well be in the outer one.
table merges(outer: Kind, inner: Kind) -> Bool {
  :all_of             | :all_of => true
  :any_of or :none_of | :any_of => true
  _                   | _       => false
}

pub spec fn is_equivalent(a: Condition, b: Condition) -> Bool {
  every record: Record { meaning(a, record) == meaning(b, record) }
}

spec fn is_tidy(condition: Condition) -> Bool {
  :group(kind, members) = condition else return true
  is_simplest(kind, members)
    and has_no_needless_test(kind, members)
    and every member in members { is_tidy(member) and stays_apart(kind, member) }
}

spec fn is_simplest(kind: Kind, members: [Condition]) -> Bool {
  match kind {
    :all_of | :any_of => members.size != 1
    :none_of => members is not [] | [:group(:none_of, _)] | [:group(:all_of, [])]
  }
}

spec fn stays_apart(kind: Kind, member: Condition) -> Bool {
  not (member is :group(inner, _) and merges(kind, inner))
}

spec fn are_tidy_in(kind: Kind, members: [Condition]) -> Bool {
  every member in members { is_tidy(member) and stays_apart(kind, member) }
}

// Only the outermost group may be an ALL or an ANY around one test.
pub spec fn has_nothing_to_tidy(root: Condition) -> Bool {
  root is :group(:all_of | :any_of, [:test(_)]) or (root is :group(_, _) and is_tidy(root))
}

// The outermost group stays, even around one test, since new tests need somewhere to go.
pub fn tidy(root: Condition) -> Condition {
  claim is_equivalent(result, root)
  claim is_subsequence(tests_in(result), tests_in(root))
  claim result is :group(_, _)
  claim has_nothing_to_tidy(result)
  claim if has_nothing_to_tidy(root) { result == root }

  tidied = without_needless_parts(root)
  if tidied is :group(_, _) { return tidied }
  :group(if root is :group(:any_of, _) { :any_of } else { :all_of }, [tidied])
}

pub proof fn once_is_enough(root: Condition) { claim tidy(tidy(root)) == tidy(root) }

// One pass is enough, since a group's tests are compared after its inner groups have been merged
// into it, and before it's judged by how many members it has left.
fn without_needless_parts(condition: Condition) -> Condition {
  claim is_equivalent(result, condition)
  claim is_subsequence(tests_in(result), tests_in(condition))
  claim is_tidy(result)
  claim if is_tidy(condition) { result == condition }
  claim if condition is :group(:all_of | :any_of, [:test(only)]) { result == :test(only) }

  :group(kind, members) = condition else return condition
  var kept = List<Condition>()
  for at, member in members {
    invariant every record: Record {
      meaning(:group(kind, kept), record) == meaning(:group(kind, members[..at]), record)
    }

    invariant is_subsequence(tests_among(kept), tests_among(members[..at]))

    invariant are_tidy_in(kind, kept)
    invariant if are_tidy_in(kind, members) { kept == members[..at] }

    tidied = without_needless_parts(member)
    proof subsequence.survives_joining(
      tests_among(kept),
      tests_among(members[..at]),
      tests_in(tidied),
      tests_in(member),
    )
    kept.append(as_members_of(kind, tidied))
  }

  needed = without_needless_tests(kind, kept)
  proof subsequence.is_transitive(tests_among(needed), tests_among(kept), tests_in(condition))
  simplest(kind, needed)
}

fn as_members_of(kind: Kind, take member: Condition) -> List<Condition> {
  claim every record: Record {
    meaning(:group(kind, result), record) == meaning(:group(kind, [member]), record)
  }

  claim tests_among(result) == tests_in(member)
  claim if is_tidy(member) { are_tidy_in(kind, result) }

  if member is :group(inner, members) and merges(kind, inner) { members } else { [member] }
}

fn simplest(kind: Kind, take members: List<Condition>) -> Condition {
  claim every record: Record {
    meaning(result, record) == meaning(:group(kind, members), record)
  }

  claim tests_in(result) == tests_among(members)
  claim if has_no_needless_test(kind, members) and are_tidy_in(kind, members) { is_tidy(result) }

  match (kind, members) {
    (:all_of | :any_of, [only]) => only
    (:none_of, [:group(:none_of, [only])]) => only
    (:none_of, [:group(:none_of, inner)]) => :group(:any_of, inner)

    // An empty group always passes or always fails. Written as ALL or ANY, it can merge away.
    (:none_of, []) => :group(:all_of, [])
    (:none_of, [:group(:all_of, [])]) => :group(:any_of, [])
    else => :group(kind, members)
  }
}
