// Finding, adding and removing the parts of a condition by where they are.
import ./column_test { Test }
import ./condition { Condition, Kind, tests_in }
import ./tidy { is_equivalent }

// Which member to go into at each level. The outermost group's place is empty.
pub type Place = List<Size>

// Returns the place of every group and test, from the top of the outline to the bottom.
pub fn places(root: Condition) -> List<Place> {
  var found: List<Place> = [[]]
  if root is :group(_, members) {
    for index, member in members { found.append(under(index, places(member))) }
  }

  found
}

// Returns every place where something could be inserted, from top to bottom.
pub fn gaps(root: Condition) -> List<Place> {
  :group(_, members) = root else return []
  var found: List<Place> = [[0]]
  for index, member in members {
    found.append(under(index, gaps(member)))
    found.push([index + 1])
  }

  found
}

// Returns the gap at the end of the group at `place`, or just below the test that's there.
pub fn gap_near(root: Condition, place: [Size]) -> Place {
  match part_at(root, place) {
    :group(_, members) => place + [members.size]
    :test(_) => place[..place.size - 1] + [place[place.size - 1] + 1]
  }
}

fn under(index: Size, take inner: List<Place>) -> List<Place> {
  for edit place in inner { place.insert(0, index) }
  inner
}

pub fn part_at(root: Condition, place: [Size]) -> read Condition {
  if place.is_empty() { return root }
  :group(_, members) = root else panic("a test has no members")
  part_at(members[place[0]], place[1..])
}

pub fn kind_at(root: Condition, place: [Size]) -> Kind {
  :group(kind, _) = part_at(root, place) else panic("only a group has a kind")
  kind
}

// Returns `place` if something is there, and otherwise the line above where it would be.
pub fn nearest_place(root: Condition, place: Place) -> Place {
  places(root).last_where(other => other <= place) else panic("the empty place comes first")
}

// How many times a test appears in a condition.
pub spec fn copies(test: Test, condition: Condition) -> Int {
  match condition {
    :test(own) => if own == test { 1 } else { 0 }
    :group(_, members) => members.sum(member => copies(test, member))
  }
}

// Says that `after` is the same group as `before`, of the same kind, except for its member at `at`.
spec fn differs_only_in(at: Size, before: Condition, after: Condition) -> Bool {
  :group(kind, members) = before else return false
  :group(new_kind, new_members) = after else return false
  new_kind == kind
    and new_members.size == members.size
    and at < members.size
    and every i in 0..members.size { i == at or new_members[i] == members[i] }
}

// Says that `whole` is `rest` with `part` put in at `place`, and that nothing else differs.
pub spec fn is_put_in(whole: Condition, rest: Condition, part: Condition, place: [Size]) -> Bool {
  :group(kind, members) = whole else return false
  :group(rest_kind, others) = rest else return false
  if place.is_empty() or place[0] >= members.size or kind != rest_kind { return false }
  at = place[0]
  if place.size == 1 { return members[at] == part and others == members.without(at) }
  differs_only_in(at, rest, whole) and is_put_in(members[at], others[at], part, place[1..])
}

// Says that `after` has a new group of this kind around just the part at `place`, and that nothing
// else differs.
pub spec fn is_wrapped(after: Condition, before: Condition, place: [Size], kind: Kind) -> Bool {
  :group(new_kind, new_members) = after else return false
  if place.is_empty() { return new_kind == kind and new_members == [before] }
  :group(_, members) = before else return false
  differs_only_in(place[0], before, after)
    and is_wrapped(new_members[place[0]], members[place[0]], place[1..], kind)
}

// Says that the group at `place` is now of this kind, and that nothing else differs.
pub spec fn has_new_kind(after: Condition, before: Condition, place: [Size], kind: Kind) -> Bool {
  :group(new_kind, new_members) = after else return false
  :group(_, members) = before else return false
  if place.is_empty() { return new_kind == kind and new_members == members }
  differs_only_in(place[0], before, after)
    and has_new_kind(new_members[place[0]], members[place[0]], place[1..], kind)
}

// Returns the condition with `part` at `gap`.
pub fn inserted(take root: Condition, gap: [Size], take part: Condition) -> Condition {
  claim is_put_in(result, root, part, gap)
  claim every test: Test {
    copies(test, result) == copies(test, root) + copies(test, part)
  }

  :group(kind, members) = root else panic("a test has no members")
  var changed = copy members
  if gap.size == 1 {
    changed.insert(gap[0], part)
  } else {
    changed[gap[0]] = inserted(members[gap[0]], gap[1..], part)
  }

  :group(kind, changed)
}

// Returns what's left without the part at `place`, and that part.
pub fn taken_out(root: Condition, place: [Size]) -> (Condition, Condition) {
  claim is_put_in(root, result.0, result.1, place)
  claim every test: Test {
    copies(test, result.0) + copies(test, result.1) == copies(test, root)
  }

  :group(kind, members) = root else panic("a test has no members")
  var changed = copy members
  if place.size == 1 {
    part = changed.remove(place[0])
    return (:group(kind, changed), part)
  }

  (rest, part) = taken_out(members[place[0]], place[1..])
  changed[place[0]] = rest
  (:group(kind, changed), part)
}

// Returns the condition with a new group around the part at `place`.
pub fn wrapped(root: Condition, place: [Size], kind: Kind) -> Condition {
  claim is_wrapped(result, root, place, kind)
  claim tests_in(result) == tests_in(root)
  claim kind == :none_of or is_equivalent(result, root)

  if place.is_empty() { return :group(kind, [root]) }
  :group(outer, members) = root else panic("a test has no members")
  var changed = copy members
  changed[place[0]] = wrapped(members[place[0]], place[1..], kind)
  :group(outer, changed)
}

// Returns the condition with the group at `place` changed to another kind.
pub fn with_kind(root: Condition, place: [Size], kind: Kind) -> Condition {
  claim has_new_kind(result, root, place, kind)
  claim tests_in(result) == tests_in(root)

  :group(outer, members) = root else panic("only a group has a kind")
  if place.is_empty() { return :group(kind, members) }
  var changed = copy members
  changed[place[0]] = with_kind(members[place[0]], place[1..], kind)
  :group(outer, changed)
}

// A condition's tests are those of any one part, and those of the rest.
pub proof fn parts_add_up(whole: Condition, rest: Condition, part: Condition, place: [Size]) {
  require is_put_in(whole, rest, part, place)
  claim every test: Test {
    copies(test, whole) == copies(test, rest) + copies(test, part)
  }

  if place.size > 1 and whole is :group(_, members) and rest is :group(_, others) {
    at = place[0]
    parts_add_up(members[at], others[at], part, place[1..])
  }
}

// A part that's put back where it came from leaves the condition just as it was.
pub proof fn putting_back_changes_nothing(
  before: Condition,
  after: Condition,
  rest: Condition,
  part: Condition,
  place: [Size],
) {
  require is_put_in(before, rest, part, place), is_put_in(after, rest, part, place)
  claim after == before

  if place.size > 1
      and before is :group(_, was)
      and after is :group(_, now)
      and rest is :group(_, others) {
    at = place[0]
    putting_back_changes_nothing(was[at], now[at], others[at], part, place[1..])
  }
}
