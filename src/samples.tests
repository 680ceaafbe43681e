// Short ways for tests to write conditions and records, and small ones to generate.
import ./column_test { Comparison, Question, Test, Truth }
import ./condition { Condition, Kind }
import ./sheet { Record, Sheet }

// Every combination of yes, no and blank in three columns.
pub fn every_record() -> Sheet {
  var text = "a,b,c\n"
  cells = ["1", "0", ""]
  for n in 0..27 {
    text.add("{cells[n / 9]},{cells[n / 3 % 3]},{cells[n % 3]}\n")
  }

  Sheet.read(text)
}

pub fn comparing(column: Size, comparison: Comparison, value: Str) -> Condition {
  :test(Test {
    column,
    question: Question.comparing(comparison, value) catch _ { panic("a bad value") },
  })
}

// Tests that a column of `every_record` is 1.
pub const a: Condition = comparing(0, :equals, "1")
pub const b: Condition = comparing(1, :equals, "1")
pub const c: Condition = comparing(2, :equals, "1")

pub fn all_of(take members: List<Condition>) -> Condition { :group(:all_of, members) }
pub fn any_of(take members: List<Condition>) -> Condition { :group(:any_of, members) }
pub fn none_of(take members: List<Condition>) -> Condition { :group(:none_of, members) }

// The outline of a condition on `every_record`, for a test to generate.
pub type Shape = on_a | on_b | on_c | c_is_blank | group(Kind, List<Shape>)

pub fn Shape.condition(self) -> Condition {
  match self {
    :on_a => a
    :on_b => b
    :on_c => c
    :c_is_blank => :test(Test { column: 2, question: :is_blank })
    :group(kind, members) => :group(kind, members.map(member => member.condition()))
  }
}
