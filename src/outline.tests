import ./samples { Shape, a, all_of, any_of, b, c, none_of }

const nested = all_of([a, any_of([b]), none_of([])])

test "places and gaps go down the outline" {
  expect places(nested) == [[], [0], [1], [1, 0], [2]]
  expect gaps(nested) == [[0], [1], [1, 0], [1, 1], [2], [2, 0], [3]]
}

test "each kind of edit" {
  expect inserted(nested, [2, 0], c) == all_of([a, any_of([b]), none_of([c])])
  expect taken_out(nested, [1, 0]) == (all_of([a, any_of([]), none_of([])]), b)
  expect wrapped(nested, [0], :any_of) == all_of([any_of([a]), any_of([b]), none_of([])])
  expect wrapped(nested, [], :any_of) == any_of([nested])
  expect with_kind(nested, [1], :none_of) == all_of([a, none_of([b]), none_of([])])
}

test "a part that's taken out can go back, or in any other gap" (shapes: List<Shape>, pick: u16) {
  root = all_of([a] + shapes.map(shape => shape.condition()))
  inner = places(root)[1..]
  place = inner[pick % inner.size]
  (rest, part) = taken_out(root, place)
  expect part == part_at(root, place) and inserted(rest, place, part) == root

  all_gaps = gaps(rest)
  expect all_gaps.has(place)
  gap = all_gaps[pick % all_gaps.size]
  expect taken_out(inserted(rest, gap, part), gap) == (rest, part)
}
