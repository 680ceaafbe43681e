// The JSON file that holds a condition and its sentence.
import json { Json }
import unicode
import ./column_test { Comparison, Question, Test }
import ./condition { Condition }
import ./sentence

// The sentence is for people. It's written afresh at each save, and never read.
data Document { sentence: Text, condition: Part }

Document is Json { is_saved = true }

// Columns are saved by name, so that a condition can be opened with another export of the table.
type Part =
  | all_of(List<Part>)
  | any_of(List<Part>)
  | none_of(List<Part>)
  | compare(Compare)
  | is_blank(column: Text)
  | is_filled_in(column: Text)

data Compare { column: Text, comparison: Comparison, value: Text }

pub type Invalid { pub reason: Text }

pub type Unreadable {}

// Fails with TooDeep or Unreadable if the result couldn't be read back.
pub fn encode(condition: Condition, columns: [Text]) -> Text {
  // This is checked on every call. That a fair condition passes the check is only tested.
  claim if succeeds { decode(result, columns) == condition }

  document = Document {
    sentence: sentence.describe(condition, columns),
    condition: to_part(condition, columns),
  }

  text = json.pretty(json.encode_deep(document)) + "\n"
  reread = decode(text, columns) catch _ { fail Unreadable {} }
  if reread != condition { fail Unreadable {} }
  text
}

fn to_part(condition: Condition, columns: [Text]) -> Part {
  match condition {
    :test(test) => {
      column = columns[test.column]
      match test.question {
        :compare(comparison, value) => :compare(Compare { column, comparison, value: value.text })
        :is_blank => :is_blank(column)
        :is_filled_in => :is_filled_in(column)
      }
    }
    :group(kind, members) => {
      parts = members.map(member => to_part(member, columns))
      match kind {
        :all_of => :all_of(parts)
        :any_of => :any_of(parts)
        :none_of => :none_of(parts)
      }
    }
  }
}

// Returns true for any saved condition, even one for another table's columns.
pub fn is_condition(bytes: [u8]) -> Bool {
  _ = json.decode_saved<Document>(bytes) catch _ { return false }
  true
}

pub fn decode(bytes: [u8], columns: [Text]) -> Condition {
  claim if succeeds { result is :group(_, _) }

  document = json.decode_saved<Document>(bytes) catch e {
    fail Invalid { reason: "it isn't a saved condition: {e}" }
  }

  condition = from_part(document.condition, columns)
  if condition is :test(_) { :group(:all_of, [condition]) } else { condition }
}

fn from_part(part: Part, columns: [Text]) -> Condition {
  match part {
    :all_of(parts) => :group(:all_of, parts.map(inner => from_part(inner, columns)))
    :any_of(parts) => :group(:any_of, parts.map(inner => from_part(inner, columns)))
    :none_of(parts) => :group(:none_of, parts.map(inner => from_part(inner, columns)))
    :is_blank(column) => test_on(column, :is_blank, columns)
    :is_filled_in(column) => test_on(column, :is_filled_in, columns)
    :compare(saved) => {
      question = Question.comparing(saved.comparison, saved.value) catch problem {
        fail Invalid { reason: "its test of \"{saved.column}\" has a bad value. {problem.message}" }
      }

      test_on(saved.column, question, columns)
    }
  }
}

fn test_on(name: Str, take question: Question, columns: [Text]) -> Condition {
  key = unicode.name_key(name)
  column = columns.find_where(heading => unicode.name_key(heading) == key)
    else fail Invalid { reason: "it tests \"{name}\", and the table has no such column" }
  :test(Test { column, question })
}
