// A simple test on one column, and its answer for a record.
import ./sheet { Record }
import ./value { Order, Standing, Value, possible_standings }

pub type Truth = yes | no | unknown

pub fn Truth.of(holds: Bool) -> Truth {
  if holds { :yes } else { :no }
}

// What a comparison goes by. With `order_or_text`, that's the order if its value has one.
pub type Basis = text | order | order_or_text

pub table Comparison | words: Str     | basis: Basis {
  equals             | "is"           | :order_or_text
  differs            | "is not"       | :order_or_text
  contains           | "contains"     | :text
  starts_with        | "starts with"  | :text
  less_than          | "is less than" | :order
  at_most            | "is at most"   | :order
  more_than          | "is more than" | :order
  at_least           | "is at least"  | :order
}

// Returns true if the comparison is unknown for a cell that can't be put in order with the value.
pub fn Comparison.goes_by_order(self, value: Value) -> Bool {
  match @basis {
    :text => false
    :order => true
    :order_or_text => value.has_order()
  }
}

pub type Question = compare(Comparison, Value) | is_blank | is_filled_in

pub data Test { column: Size, question: Question }

pub table ValueProblem | message: Str {
  blank                | "A value is needed. To find empty cells, use \"is blank\"."
  has_no_order         | "This needs a plain number such as 1200.50, or a date such as 2026-12-31."
}

// Text isn't put in order, since that would quietly give wrong answers for £90 or 01/02/2026.
pub fn Question.comparing(comparison: Comparison, written: Str) -> Question {
  value = Value.read(written) else fail ValueProblem.blank
  if comparison.goes_by_order(value) and not value.has_order() { fail ValueProblem.has_no_order }
  :compare(comparison, value)
}

pub spec fn has_value(record: Record, column: Size) -> Bool {
  column < record.size and record[column] is not none
}

// Says that the test compares a cell that's blank, or that it can't put in order with its value.
pub spec fn lacks_usable_cell(test: Test, record: Record) -> Bool {
  :compare(comparison, value) = test.question else return false
  some(some(cell)) = record.get(test.column) else return true
  match comparison {
    :contains | :starts_with => false
    :equals | :differs => can_be_ordered(value, value) and not can_be_ordered(cell, value)
    :less_than | :at_most | :more_than | :at_least => not can_be_ordered(cell, value)
  }
}

spec fn can_be_ordered(a: Value, b: Value) -> Bool {
  (a.is_number() and b.is_number()) or (a.is_date() and b.is_date())
}

pub fn Test.answer(self, record: Record) -> Truth {
  // A blank counts as unknown, unless the test asks about the blank itself.
  claim match @question {
    :compare(_, _) => has_value(record, @column) or result == :unknown
    :is_blank => result == if has_value(record, @column) { :no } else { :yes }
    :is_filled_in => result == if has_value(record, @column) { :yes } else { :no }
  }

  // Nothing else is unknown, but a cell that has no order where one is needed.
  claim (result == :unknown) == lacks_usable_cell(self, record)

  if @column < record.size and record[@column] is some(cell) {
    match @question {
      :compare(comparison, value) => compare(cell, comparison, value)
      :is_blank => :no
      :is_filled_in => :yes
    }
  } else {
    answer_for_blank(@question)
  }
}

// Nobody is selected or left out on a guess at a number or a date. "Is" and "is not" decide just
// the cells that "is at least" does, and "is" passes just those that are at least and at most the
// value.
pub proof fn equality_goes_by_order(column: Size, value: Value, record: Record) {
  require value.is_number() or value.is_date()

  spec equals = Test { column, question: :compare(:equals, value) }.answer(record)
  spec differs = Test { column, question: :compare(:differs, value) }.answer(record)
  spec at_least = Test { column, question: :compare(:at_least, value) }.answer(record)
  spec at_most = Test { column, question: :compare(:at_most, value) }.answer(record)
  claim (equals == :unknown) == (at_least == :unknown)
  claim (differs == :unknown) == (at_least == :unknown)
  claim (equals == :yes) == (at_least == :yes and at_most == :yes)
  claim (differs == :yes) == (equals == :no)
}

fn compare(cell: Value, comparison: Comparison, value: Value) -> Truth {
  if not comparison.goes_by_order(value) {
    return Truth.of(passes_as_text(cell, comparison, value))
  }

  // A cell such as "n/a" is neither above nor below a number, and 1,200 may or may not be 1200.
  order = cell.compare(value) else return :unknown
  Truth.of(passes_in_order(comparison, order))
}

fn passes_as_text(cell: Value, comparison: Comparison, value: Value) -> Bool {
  match comparison {
    :equals => cell.is_same_as(value)
    :differs => not cell.is_same_as(value)
    :contains => cell.contains(value)
    :starts_with => cell.starts_with(value)
    :less_than | :at_most | :more_than | :at_least => panic("these always go by order")
  }
}

fn passes_in_order(comparison: Comparison, order: Order) -> Bool {
  match comparison {
    :equals => order == :equal
    :differs => order != :equal
    :less_than => order == :less
    :at_most => order != :greater
    :more_than => order == :greater
    :at_least => order != :less
    :contains | :starts_with => panic("these never go by order")
  }
}

// Returns each pair of answers that the two tests could give for one record, in any table. Returns
// none for tests that aren't compared with each other.
pub fn possible_answers(a: Test, b: Test) -> List<(Truth, Truth)>? {
  claim if result is some(answers) {
    a.column == b.column
      and every record: Record { answers.has((a.answer(record), b.answer(record))) }
  }

  if a.column != b.column { return none }
  if searches_text(a.question) or searches_text(b.question) {
    if not is_repeat(a.question, b.question) { return none }
    return [(:yes, :yes), (:no, :no), (:unknown, :unknown)]
  }

  // A question with no value gives one answer for every standing, so any value will do for it.
  standings: List<(Standing, Standing)> = match (a.question, b.question) {
    (:compare(_, first), :compare(_, second)) => possible_standings(first, second)
    (:compare(_, only), _) | (_, :compare(_, only)) => possible_standings(only, only)
    else => [(:unrelated, :unrelated)]
  }

  standings.map(((to_a, to_b)) => (answer_for(a.question, to_a), answer_for(b.question, to_b)))
    + [(answer_for_blank(a.question), answer_for_blank(b.question))]
}

fn searches_text(question: Question) -> Bool {
  question is :compare(comparison, _) and comparison.basis == :text
}

fn is_repeat(a: Question, b: Question) -> Bool {
  :compare(comparison, value) = a else return false
  b is :compare(other, other_value) and other == comparison and other_value.is_spelled_as(value)
}

// Returns the answer for any filled cell that stands like this beside the question's value.
fn answer_for(question: Question, standing: Standing) -> Truth {
  :compare(comparison, value) = question else return Truth.of(question is :is_filled_in)
  if comparison.goes_by_order(value) and standing is :same_text | :unrelated { return :unknown }
  Truth.of(match comparison {
    :equals => standing is :level | :same_text
    :differs => standing is :below | :above | :unrelated
    :less_than => standing is :below
    :at_most => standing is :below | :level
    :more_than => standing is :above
    :at_least => standing is :above | :level
    :contains | :starts_with => panic("a standing doesn't say what's in the text")
  })
}

table answer_for_blank(question: Question) -> Truth {
  :compare(_, _) => :unknown
  :is_blank      => :yes
  :is_filled_in  => :no
}
