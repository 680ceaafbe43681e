// Making a test in three steps: its column, its comparison and its value.
import ./column_test { Comparison, Question, Test }
import ./sheet { Sheet }

const max_examples = 12

pub type Stage = column | comparison | value

pub type Choice = compare(Comparison) | is_blank | is_filled_in

pub const choices: List<Choice> =
  Comparison.all.map(one => Choice.compare(one)) + [Choice.is_blank, Choice.is_filled_in]

pub fn Choice.words(self) -> Text {
  match self {
    :compare(comparison) => comparison.words
    :is_blank => "is blank"
    :is_filled_in => "is filled in"
  }
}

pub data Form {
  // Whether the test replaces the one at the cursor.
  is_edit: Bool = false,
  stage: Stage = :column,
  column: Size = 0,
  // A position in `choices`.
  choice: Size = 0,
  value: Text = "",
  // The column's commonest values, to pick from.
  examples: List<Text> = [],
  problem: Text = "",
}

// It begins at the last step, since the value is what's changed most often.
pub fn Form.editing(test: Test, sheet: Sheet) -> Form {
  (stage, choice, value): (Stage, Choice, Text) = match test.question {
    :compare(comparison, compared) => (:value, :compare(comparison), compared.text)
    :is_blank => (:comparison, :is_blank, "")
    :is_filled_in => (:comparison, :is_filled_in, "")
  }

  Form {
    is_edit: true,
    stage,
    column: test.column,
    choice: choices.find(choice) else panic("every choice is listed"),
    value,
    examples: commonest_values(sheet, test.column),
  }
}

// Goes on to the next step, or returns the test if it's finished.
pub fn Form.advance(edit self, sheet: Sheet) -> Test? {
  question: Question = match (@stage, choices[@choice]) {
    (:column, _) => {
      @examples = commonest_values(sheet, @column)
      @stage = :comparison
      return none
    }
    (:comparison, :compare(_)) => {
      @stage = :value
      return none
    }
    (:value, :compare(comparison)) => Question.comparing(comparison, @value) catch problem {
      @problem = problem.message
      return none
    }
    (_, :is_blank) => :is_blank
    (_, :is_filled_in) => :is_filled_in
  }

  Test { column: @column, question }
}

// Returns false if there's no earlier step.
pub fn Form.go_back(edit self) -> Bool {
  @problem.clear()
  @stage = match @stage {
    :column => return false
    :comparison => :column
    :value => :comparison
  }

  true
}

fn commonest_values(sheet: Sheet, column: Size) -> List<Text> {
  var counts = Map<Text, Int>()
  for record in sheet.records {
    if record[column] is some(cell) { counts.increment(cell.text) }
  }

  counts.entry_list()
    .sorted_by(entry => -entry.value)
    .first_items(max_examples)
    .map(entry => entry.key)
}
