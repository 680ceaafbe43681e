// Short ways for tests to write conditions and records, and small ones to generate.
import ./column_test { Comparison, Question, Test, Truth }
import ./condition { Condition, Kind }
import ./sheet { Record, Sheet }
import ./value { Value }

// Every combination of yes, no and blank in three columns. A fourth keeps the last from being
// skipped.
pub fn every_record() -> Sheet {
  var text = "a,b,c,n\n"
  cells = ["1", "0", ""]
  for n in 0..27 {
    text.add("{cells[n / 9]},{cells[n / 3 % 3]},{cells[n % 3]},{n}\n")
  }

  Sheet.read(text)
}

pub fn comparing(column: Size, comparison: Comparison, value: Str) -> Condition {
  :test(Test {
    column,
    question: Question.comparing(comparison, value) catch _ { panic("a bad value") },
  })
}

// Tests that a column of `every_record` is 1.
pub const a: Condition = comparing(0, :equals, "1")
pub const b: Condition = comparing(1, :equals, "1")
pub const c: Condition = comparing(2, :equals, "1")

pub fn all_of(take members: List<Condition>) -> Condition { :group(:all_of, members) }
pub fn any_of(take members: List<Condition>) -> Condition { :group(:any_of, members) }
pub fn none_of(take members: List<Condition>) -> Condition { :group(:none_of, members) }

// The two closing sentences, each with the space before it.
pub const about_blanks = " A blank counts as unknown, and undecided records are not selected."
pub const about_order = " A blank, or a cell that can't be put in order, counts as unknown, and undecided records are not selected."

// What follows either of them if there's an "is blank" or an "is filled in".
pub const about_blank_tests = ` "Is blank" and "is filled in" are never unknown.`

// The outline of a condition on `every_record`, for a test to generate.
pub type Shape = on_a | on_b | on_c | c_is_blank | group(Kind, List<Shape>)

pub fn Shape.condition(self) -> Condition {
  match self {
    :on_a => a
    :on_b => b
    :on_c => c
    :c_is_blank => :test(Test { column: 2, question: :is_blank })
    :group(kind, members) => :group(kind, members.map(member => member.condition()))
  }
}

// Text that could be taken for a part of a sentence, or of a file.
pub const awkward_texts: List<Text> = [
  "and",
  "OR",
  "nor",
  "not",
  "either",
  "Neither",
  "both",
  "is",
  "is on",
  "None of these",
  "contains",
  "starts with",
  "it is not true that",
  "is blank",
  ",",
  ";",
  ":",
  ".",
  "(",
  ")",
  "\"",
  "\\",
  "5",
  "5.",
  "2026-01-01",
  "Müller",
]

// The reader of sentences tries every word as the end of a name, so long names would be slow.
pub type ShortText = Text where it.size <= 40

pub type Piece = awkward(u8) | spaced(u8) | other(ShortText)
pub type Pieces = List<Piece> where 1 <= it.size <= 3

pub fn joined(pieces: [Piece]) -> Text {
  pieces
    .map(piece => match piece {
      :awkward(pick) => awkward_texts[pick % awkward_texts.size]
      :spaced(pick) => " {awkward_texts[pick % awkward_texts.size]} "
      :other(text) => text
    })
    .join("")
}

// Returns the columns of a table with these two headings, with a 2 after the second if the two
// would be the same. They're quoted, since otherwise a semicolon in them could be the table's
// separator.
pub fn columns_headed(first: Str, second: Str) -> List<Text> {
  row = [first, second].map(heading => "\"{heading.replace("\"", "\"\"")}\"").join(",")
  sheet = Sheet.read(row) catch :repeated_heading(_) { return columns_headed(first, "{second}2") }
  sheet.columns
}

pub type Operand = text | number | date

// A condition on two columns that can ask any question, for a test to generate.
pub type Rich =
  | compare(on_first: Bool, Comparison, Operand)
  | is_blank(on_first: Bool)
  | is_filled_in(on_first: Bool)
  | group(Kind, List<Rich>)

// `text` is the value wherever one can be text, unless it's blank.
pub fn Rich.condition(self, text: Str) -> Condition {
  match self {
    :compare(on_first, comparison, operand) => {
      value: Str = match operand {
        :text if comparison.basis != :order and Value.read(text) is not none => text
        :text | :number => "5"
        :date => "2026-01-02"
      }

      comparing(if on_first { 0 } else { 1 }, comparison, value)
    }
    :is_blank(on_first) => :test(Test { column: if on_first { 0 } else { 1 }, question: :is_blank })
    :is_filled_in(on_first) =>
      :test(Test { column: if on_first { 0 } else { 1 }, question: :is_filled_in })
    :group(kind, members) => :group(kind, members.map(member => member.condition(text)))
  }
}

// Values that tie, that are neighbors, and that are at the ends of the calendar.
pub const close_values: List<Text> = [
  "-1", "0", "64", "65", "65.0", "Leeds", "LEEDS", "n/a", "0000-01-01", "0000-01-02", "2024-02-28",
  "2024-03-01", "2025-12-31", "2026-01-01", "9999-12-30", "9999-12-31",
]

// These stand for every cell there could be: one at each of `close_values`, one in each gap around
// them, another text and a blank.
pub const telling_cells: List<Text> = close_values + [
  "-2", "-0.5", "1", "64.5", "66", "1999-01-01", "2024-02-29", "2025-01-01", "2027-01-01", "York",
  "",
]

// Every test of the first column that can be made with `close_values`.
pub fn close_tests() -> List<Test> {
  var questions: List<Question> = [:is_blank, :is_filled_in]
  for value in close_values {
    for comparison in Comparison.all {
      questions.push(Question.comparing(comparison, value) catch :has_no_order { continue })
    }
  }

  questions.map(question => Test { column: 0, question })
}
