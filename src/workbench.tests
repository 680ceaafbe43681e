import ./samples { a, all_of, any_of, b }

fn trying_any() -> Workbench {
  var bench = Workbench.new(Sheet.read("a,b\n1,1\n1,0\n,0\n"), all_of([a, b]))
  bench.propose(any_of([a, b]))
  bench
}

test "a proposal is previewed, and takes effect when it's accepted" {
  var bench = trying_any()
  expect bench.condition == all_of([a, b])
  expect bench.preview.value == Preview { selected: [0, 1], undecided: [2], gained: [1], lost: [] }
  bench.accept()
  expect bench.condition == any_of([a, b])
  expect bench.preview.value == Preview { selected: [0, 1], undecided: [2], gained: [], lost: [] }
}

test "a proposal that's withdrawn leaves no trace" {
  var bench = trying_any()
  bench.withdraw()
  expect bench.preview.value == Preview { selected: [0], undecided: [], gained: [], lost: [] }
}

test "undo and redo go through the changes, and a new change ends redo" {
  var bench = trying_any()
  bench.accept()
  bench.accept()  // This changes nothing, so it isn't a step.
  expect bench.undo() and bench.condition == all_of([a, b]) and not bench.undo()
  expect bench.redo() and bench.condition == any_of([a, b]) and not bench.redo()
  expect bench.undo()
  bench.propose(all_of([a]))
  bench.accept()
  expect not bench.redo()
}
