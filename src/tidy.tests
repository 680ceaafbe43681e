import ./column_test { Test }
import ./samples {
  Shape, a, all_of, any_of, b, c, close_tests, every_record, none_of, telling_cells,
}
import ./value { Value }

test "needless groups go" {
  expect tidy(all_of([a, all_of([b, any_of([c])])])) == all_of([a, b, c])
  expect tidy(all_of([any_of([a, any_of([b, c])])])) == any_of([a, b, c])
  expect tidy(none_of([a, any_of([b, c])])) == none_of([a, b, c])
  expect tidy(none_of([none_of([a, b])])) == any_of([a, b])
  expect tidy(all_of([a, none_of([none_of([all_of([b, c])])])])) == all_of([a, b, c])
  expect tidy(all_of([a, all_of([]), none_of([])])) == all_of([a])
  expect tidy(any_of([a, any_of([]), none_of([none_of([])])])) == any_of([a])
}

test "groups that matter stay" {
  needed = each(
    all_of([a, any_of([b, c])]),
    none_of([a, none_of([b, c])]),
    none_of([a, all_of([b, c])]),
    none_of([a]),
    all_of([a, any_of([])]),
    any_of([a, all_of([])]),
  )
  expect tidy(needed) == needed
}

test "every record keeps its result, and one tidying is enough" (shape: Shape) {
  tidied = tidy(shape.condition())
  expect tidy(tidied) == tidied
  for record in every_record().records {
    expect tidied.result_for(record) == shape.condition().result_for(record)
  }
}

// The kinds of needless group that NOTES.md lists. `around` is none for the outermost group.
fn has_needless_group(condition: Condition, around: Kind?) -> Bool {
  :group(kind, members) = condition else return false
  is_needless = match (kind, members) {
    (:none_of, [:group(:none_of, _)]) => true
    (:all_of | :any_of, [:group(_, _)]) => true
    (:all_of | :any_of, [:test(_)]) => around is not none
    (:all_of, _) => around == :all_of
    (:any_of, _) => around == :any_of or around == :none_of
    else => false
  }

  is_needless or members.any(member => has_needless_group(member, kind))
}

test "no needless group is left" (shape: Shape) {
  expect not has_needless_group(tidy(shape.condition()), none)
}

test "a removed test can leave a needless group, whose removal brings more tests together" {
  expect tidy(all_of([a, any_of([b, all_of([b, b])]), b])) == all_of([a, b])
  expect tidy(none_of([a, none_of([none_of([b, a])]), b])) == none_of([a, b])
  expect tidy(none_of([none_of([a, a])])) == all_of([a])
  expect tidy(any_of([a, a])) == any_of([a])
}

// A condition made of `close_tests`, for a test to generate.
type Close = test(u8) | group(Kind, List<Close>)

fn Close.condition(self, tests: [Test]) -> Condition {
  match self {
    :test(pick) => :test(tests[pick % tests.size])
    :group(kind, members) => :group(kind, members.map(member => member.condition(tests)))
  }
}

test "nested tests on one column are tidied in one go, and every cell keeps its result" (
  close: Close,
) {
  before = close.condition(close_tests())
  tidied = tidy(before)
  expect tidy(tidied) == tidied and not has_needless_group(tidied, none)
  for cell in telling_cells {
    expect tidied.result_for([Value.read(cell)]) == before.result_for([Value.read(cell)])
  }
}
