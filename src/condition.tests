import ./samples { Shape, a, all_of, any_of, b, c, every_record, none_of }
import ./sheet { Sheet }

// Returns the results where (a, b) is yes yes, yes no, yes blank, no yes and so on.
fn truth_table(condition: Condition) -> Text {
  records = every_record().records
  List.filled_by(9, at => condition.result_for(records[at * 3]).name[..1]).join("")
}

test "the three kinds of group" {
  expect truth_table(all_of([a, b])) == "ynunnnunu"
  expect truth_table(any_of([a, b])) == "yyyynuyuu"
  expect truth_table(none_of([a, b])) == "nnnnyunuu"
}

test "empty groups" {
  expect truth_table(each(all_of([]), none_of([]))) == "yyyyyyyyy"
  expect truth_table(any_of([])) == "nnnnnnnnn"
}

test "the brackets matter" {
  only_c = every_record().records[12]
  expect all_of([a, any_of([b, c])]).result_for(only_c) == :no
  expect any_of([all_of([a, b]), c]).result_for(only_c) == :yes
}

test "a blank isn't picked up by asking for the opposite" (shape: Shape) {
  for record in every_record().records {
    is_unknown = shape.condition().result_for(record) == :unknown
    expect (none_of([shape.condition()]).result_for(record) == :unknown) == is_unknown
  }
}

test "asking about one blank doesn't settle another" {
  c_is_blank = Shape.c_is_blank.condition()
  sheet = Sheet.read("a,b,c\n,1,\n")
  expect all_of([a, c_is_blank]).result_for(sheet.records[0]) == :unknown
  expect any_of([a, c_is_blank]).result_for(sheet.records[0]) == :yes
  expect all_of([c, c_is_blank]).result_for(sheet.records[0]) == :unknown
}

test "each reason is given once, in the order of the condition" {
  sheet = Sheet.read("a,b,c,name\n,,,Ann\n")
  expect any_of([c, all_of([a, c]), none_of([a])]).undecided_columns(sheet.records[0]) == [2, 0]
}
