// Puts a condition into plain English.
//
// The reader must never have to guess what goes with what. So commas separate the members of the
// outermost group, the groups just inside it use no commas, and deeper ones are in brackets.
import unicode
import ./column_test { Comparison, Test, has_value }
import ./condition { Condition, Kind, is_unusable }
import ./sheet { Record }
import ./value { Value }

// A column's name is quoted if it could be mistaken for a part of the sentence.
const joining_words: List<Text> = [
  "and", "or", "nor", "not", "none", "either", "neither", "both", "is",
]

const punctuation = ascii_set(",;:()\"")

type Level = outermost | inner | bracketed

pub fn describe(condition: Condition, columns: [Text]) -> Text {
  match condition {
    :group(:all_of | :none_of, []) => "Select every record."
    :group(:any_of, []) => "Select no records."
    else => {
      opening = "Select the records where {clause(condition, columns, :outermost)}."
      words = closing(unknowns(condition)) else return opening
      if has_blank_test(condition) {
        "{opening} {words} {blank_tests_are_known}"
      } else {
        "{opening} {words}"
      }
    }
  }
}

// Which cells can leave one of a condition's tests unknown.
type Unknowns = no_cells | blanks | blanks_and_unordered

table closing(cells: Unknowns) -> Str? {
  :no_cells             => none
  :blanks               => "A blank counts as unknown, and undecided records are not selected."
  :blanks_and_unordered => "A blank, or a cell that can't be put in order, counts as unknown, and undecided records are not selected."
}

// Without this, the closing sentence would seem to be about these tests too.
const blank_tests_are_known = `"Is blank" and "is filled in" are never unknown.`

fn has_blank_test(condition: Condition) -> Bool {
  match condition {
    :test(test) => test.question is :is_blank | :is_filled_in
    :group(_, members) => members.any(member => has_blank_test(member))
  }
}

fn unknowns(condition: Condition) -> Unknowns {
  // In any table, the reader is told of every kind of cell that leaves a test unknown.
  claim every record: Record, column: Size {
    not is_unusable(condition, record, column)
      or result == :blanks_and_unordered
      or (result == :blanks and not has_value(record, column))
  }

  match condition {
    :test(test) => match test.question {
      :compare(comparison, value) if comparison.goes_by_order(value) => :blanks_and_unordered
      :compare(_, _) => :blanks
      :is_blank | :is_filled_in => :no_cells
    }
    :group(_, members) => {
      found = members.map(member => unknowns(member))
      if found.has(:blanks_and_unordered) { return :blanks_and_unordered }
      if found.has(:blanks) { :blanks } else { :no_cells }
    }
  }
}

// Says why the condition leaves a record undecided, as in "no age, can't compare spent".
pub fn reasons(condition: Condition, record: Record, columns: [Text]) -> Text {
  condition.undecided_columns(record)
    .map(
      column => "{if record[column] is none { "no" } else { "can't compare" }} {columns[column]}"
    )
    .join(", ")
}

fn clause(condition: Condition, columns: [Text], level: Level) -> Text {
  match condition {
    :test(test) => describe_test(test, columns)
    :group(:all_of | :none_of, []) => "(an empty group, which always passes)"
    :group(:any_of, []) => "(an empty group, which never passes)"
    :group(:all_of | :any_of, [only]) => clause(only, columns, level)
    :group(:none_of, [:test(test)]) => describe_opposite(test, columns)
    :group(:none_of, [only]) => "it is not true that ({clause(only, columns, :inner)})"
    :group(kind, members) => {
      parts = members.map(
        member => clause(member, columns, if level == :outermost { :inner } else { :bracketed })
      )
      match level {
        :outermost if members.any(has_parts) => join_with_commas(kind, parts)
        :outermost | :inner => join(kind, parts)
        :bracketed => "({join(kind, parts)})"
      }
    }
  }
}

fn has_parts(condition: Condition) -> Bool {
  match condition {
    :test(_) => false
    :group(_, [only]) => has_parts(only)
    :group(_, _) => true
  }
}

fn join(kind: Kind, parts: [Text]) -> Text {
  match kind {
    :all_of => parts.join(" and ")
    :any_of => "either {parts.join(" or ")}"
    :none_of => "neither {parts.join(" nor ")}"
  }
}

fn join_with_commas(kind: Kind, parts: [Text]) -> Text {
  match kind {
    :all_of => parts.join(", and ")
    :any_of => parts.join(", or ")
    :none_of => "none of these is true: {parts.join("; ")}"
  }
}

pub fn describe_test(test: Test, columns: [Text]) -> Text {
  column = column_name(columns[test.column])
  match test.question {
    :compare(comparison, value) => "{column} {words(comparison, value)} {value_text(value)}"
    :is_blank => "{column} is blank"
    :is_filled_in => "{column} is filled in"
  }
}

fn describe_opposite(test: Test, columns: [Text]) -> Text {
  column = column_name(columns[test.column])
  match test.question {
    :compare(comparison, value) =>
      "{column} {opposite_words(comparison, value)} {value_text(value)}"
    :is_blank => "{column} is filled in"
    :is_filled_in => "{column} is blank"
  }
}

fn words(comparison: Comparison, value: Value) -> Text {
  match comparison {
    :less_than if value.is_date() => "is before"
    :at_most if value.is_date() => "is on or before"
    :more_than if value.is_date() => "is after"
    :at_least if value.is_date() => "is on or after"
    else => comparison.words
  }
}

fn opposite_words(comparison: Comparison, value: Value) -> Text {
  match comparison {
    :equals => words(:differs, value)
    :differs => words(:equals, value)
    :contains => "does not contain"
    :starts_with => "does not start with"
    :less_than => words(:at_least, value)
    :at_most => words(:more_than, value)
    :more_than => words(:at_most, value)
    :at_least => words(:less_than, value)
  }
}

fn column_name(name: Str) -> Text {
  has_joining_word = unicode.words(name).any(word => joining_words.has(unicode.lower(word)))
  if has_joining_word or name.find_in(punctuation) is not none { quoted(name) } else { name }
}

fn value_text(value: Value) -> Text {
  if value.has_order() { value.text } else { quoted(value.text) }
}

fn quoted(text: Str) -> Text { "\"{text.replace("\"", "\"\"")}\"" }
