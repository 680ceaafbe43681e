// A simple test on one column, and its answer for a record.
import ./sheet { Record }
import ./value { Order, Value }

pub type Truth = yes | no | unknown

pub fn Truth.of(holds: Bool) -> Truth {
  if holds { :yes } else { :no }
}

pub table Comparison | words: Str     | needs_order: Bool {
  equals             | "is"           | false
  differs            | "is not"       | false
  contains           | "contains"     | false
  starts_with        | "starts with"  | false
  less_than          | "is less than" | true
  at_most            | "is at most"   | true
  more_than          | "is more than" | true
  at_least           | "is at least"  | true
}

pub type Question = compare(Comparison, Value) | is_blank | is_filled_in

pub data Test { column: Size, question: Question }

pub table ValueProblem | message: Str {
  blank                | "A value is needed. To find empty cells, use \"is blank\"."
  has_no_order         | "This needs a plain number such as 1200.50, or a date such as 2026-12-31."
}

// Text isn't put in order, since that would quietly give wrong answers for £90 or 01/02/2026.
pub fn Question.comparing(comparison: Comparison, written: Str) -> Question {
  value = Value.read(written) else fail ValueProblem.blank
  if comparison.needs_order and not (value.is_number() or value.is_date()) {
    fail ValueProblem.has_no_order
  }

  :compare(comparison, value)
}

pub spec fn has_value(record: Record, column: Size) -> Bool {
  column < record.size and record[column] is not none
}

// Says that the test compares a cell that's blank, or that it can't put in order with its value.
pub spec fn lacks_usable_cell(test: Test, record: Record) -> Bool {
  :compare(comparison, value) = test.question else return false
  some(some(cell)) = record.get(test.column) else return true
  comparison.needs_order and not can_be_ordered(cell, value)
}

spec fn can_be_ordered(a: Value, b: Value) -> Bool {
  (a.is_number() and b.is_number()) or (a.is_date() and b.is_date())
}

pub fn Test.answer(self, record: Record) -> Truth {
  // A blank counts as unknown, unless the test asks about the blank itself.
  claim match @question {
    :compare(_, _) => has_value(record, @column) or result == :unknown
    :is_blank => result == if has_value(record, @column) { :no } else { :yes }
    :is_filled_in => result == if has_value(record, @column) { :yes } else { :no }
  }

  // Nothing else is unknown, but a cell that has no order where one is needed.
  claim (result == :unknown) == lacks_usable_cell(self, record)

  if @column < record.size and record[@column] is some(cell) {
    match @question {
      :compare(comparison, value) => compare(cell, comparison, value)
      :is_blank => :no
      :is_filled_in => :yes
    }
  } else {
    match @question {
      :compare(_, _) => :unknown
      :is_blank => :yes
      :is_filled_in => :no
    }
  }
}

fn compare(cell: Value, comparison: Comparison, value: Value) -> Truth {
  match comparison {
    :equals => Truth.of(cell.is_same_as(value))
    :differs => Truth.of(not cell.is_same_as(value))
    :contains => Truth.of(cell.contains(value))
    :starts_with => Truth.of(cell.starts_with(value))
    :less_than => in_order(cell, value, order => order == :less)
    :at_most => in_order(cell, value, order => order != :greater)
    :more_than => in_order(cell, value, order => order == :greater)
    :at_least => in_order(cell, value, order => order != :less)
  }
}

// A cell such as "n/a" is neither above nor below a number.
fn in_order(cell: Value, value: Value, accepts: fn(Order) -> Bool) -> Truth {
  if cell.compare(value) is some(order) { Truth.of(accepts(order)) } else { :unknown }
}
