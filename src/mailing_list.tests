import ./samples { Shape, a, all_of, b, comparing }

fn listed(kind: ListKind, source: Str, condition: Condition) -> Text {
  table = Sheet.read(source)
  MailingList.of(kind, table, condition).text(table)
}

test "each list has its own records, and the undecided have their reasons" {
  table = "a,b\n1,1\n,1\n0,\n,\n1,1\n"
  expect listed(:selected, table, all_of([a, b])) == "a,b\n1,1\n1,1\n"
  expect listed(:undecided, table, all_of([b, a]))
    == "a,b,why undecided\n,1,no a\n,,\"no b, no a\"\n"
}

test "a list with no records still has the headings" {
  expect listed(:selected, "a\n0\n", a) == "a\n"
  expect listed(:undecided, "a\n0\n", a) == "a,why undecided\n"
}

test "the reasons go under the first heading that's free" {
  (taken, free) = each(
    ("why undecided 2", "why undecided"),
    (" WHY  undecided", "why undecided 2"),
    ("why undecided 2,why undecided,why undecided 4", "why undecided 3"),
  )
  expect listed(:undecided, "{taken}\n", all_of([])) == "{taken},{free}\n"
}

test "a long reason isn't cut" {
  heading = "x".repeat(500)
  expect listed(:undecided, "{heading}\nn/a\n", comparing(0, :at_least, "5"))
    == "{heading},why undecided\nn/a,can't compare {heading}\n"
}

test "two conditions give equal lists just when they give the same text" (x: Shape, y: Shape) {
  table = Sheet.read("a,b,c\n1,,\n1,,\n,,1\n0,1,\n1,1,1\n1,1,1\n")
  kind = each(ListKind.all)
  (first, second) =
    (MailingList.of(kind, table, x.condition()), MailingList.of(kind, table, y.condition()))
  expect (first == second) == (first.text(table) == second.text(table))
}
