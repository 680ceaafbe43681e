import ./samples { Shape, all_of, any_of, comparing, every_record }
import ./sheet { Sheet }

test "moving a test out of its group gains some people and loses others" {
  sheet = Sheet.read("city,age\nLeeds,70\nLeeds,30\nYork,70\nLeeds,\n,30\n")
  in_leeds = comparing(0, :equals, "Leeds")
  retired = comparing(1, :at_least, "65")
  expect Preview.of(all_of([in_leeds, retired]), any_of([in_leeds, retired]), sheet.records)
    == Preview { selected: [0, 1, 2, 3], undecided: [4], gained: [1, 2, 3], lost: [] }

  // Row 3 is lost because it becomes undecided. Row 4 wasn't selected, so it isn't lost.
  expect Preview.of(in_leeds, retired, sheet.records)
    == Preview { selected: [0, 2], undecided: [3], gained: [2], lost: [1, 3] }
}

test "the old selection, less the lost and with the gained, is the new one" (x: Shape, y: Shape) {
  records = every_record().records
  before = Preview.of(x.condition(), x.condition(), records)
  after = Preview.of(x.condition(), y.condition(), records)
  expect before.gained.is_empty() and before.lost.is_empty()
  expect (before.selected.filter(row => not after.lost.has(row)) + after.gained).sorted()
    == after.selected
}
