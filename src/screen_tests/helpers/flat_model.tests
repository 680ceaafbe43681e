// A plain model of the builder, for tests to compare the screen with. It keeps a condition as a
// flat row of tests and brackets, and works out its answers without any of the program's code.
import /src/column_test { Test, Truth }
import /src/condition { Condition, Kind }
import /src/samples { comparing }

// A test on the five `people` of examples.tests. `answers` has a letter for each of them, and
// `reason` is what the screen should say where that's unknown.
pub table Check | words: Str           | answers: Str | reason: Str {
  in_leeds      | `city is "Leeds"`    | "ynyuy"      | "no city"
  in_york       | `city is "York"`     | "nynun"      | "no city"
  retired       | "age is at least 65" | "nyuny"      | "no age"
  has_no_age    | "age is blank"       | "nnynn"      | ""
  unordered     | "name is at least 5" | "uuuuu"      | "can't compare name"
  uncompared    | "name is not 5"      | "uuuuu"      | "can't compare name"
}

pub type Token = open(Kind) | close | test(Check)

// Returns the position after the test or the group that starts at `start`.
pub fn end_of(tokens: [Token], start: Int) -> Int {
  var depth = 0
  for at in start..tokens.size {
    if tokens[at] is :open(_) { depth += 1 }
    if tokens[at] is :close { depth -= 1 }
    if depth == 0 { return at + 1 }
  }

  panic("a group isn't closed")
}

// Returns where each of the groups around `at` starts, from the outermost inward.
pub fn groups_around(tokens: [Token], at: Int) -> List<Int> {
  List
    .filled_by(at, start => Int(start))
    .filter(start => tokens[start] is :open(_) and end_of(tokens, start) > at)
}

// Returns the position of each token that has a line in the outline.
pub fn line_starts(tokens: [Token]) -> List<Int> {
  List.filled_by(tokens.size, at => Int(at)).filter(at => tokens[at] is not :close)
}

fn members(group: [Token]) -> List<List<Token>> {
  line_starts(group)
    .filter(at => groups_around(group, at) == [0])
    .map(at => copy group[at..end_of(group, at)])
}

// No is 0, unknown is 1 and yes is 2, so that ALL is the least of its members, and ANY the
// greatest.
fn score(tokens: [Token], person: Int) -> Int {
  match tokens[0] {
    :test(check) => "nuy".find(check.answers[person]) else panic("not an answer")
    :open(kind) => {
      scores = members(tokens).map(member => score(member, person))
      match kind {
        :all_of => scores.min() else 2
        :any_of => scores.max() else 0
        :none_of => 2 - (scores.max() else 0)
      }
    }
    :close => panic("nothing starts here")
  }
}

pub fn result(tokens: [Token], person: Int) -> Truth {
  [Truth.no, :unknown, :yes][score(tokens, person)]
}

// A test is a reason if it's unknown, and so is every group around it.
pub fn reasons(tokens: [Token], person: Int) -> List<Text> {
  var found = List<Text>()
  for at, token in tokens {
    parts = groups_around(tokens, at) + [at]
    if token is :test(check)
        and parts.all(start => result(tokens[start..end_of(tokens, start)], person) == :unknown) {
      found.push_unique(check.reason)
    }
  }

  found
}

pub fn Check.condition(self) -> Condition {
  match self {
    :in_leeds => comparing(1, :equals, "Leeds")
    :in_york => comparing(1, :equals, "York")
    :retired => comparing(2, :at_least, "65")
    :has_no_age => :test(Test { column: 2, question: :is_blank })
    :unordered => comparing(0, :at_least, "5")
    :uncompared => comparing(0, :differs, "5")
  }
}

pub fn as_condition(tokens: [Token]) -> Condition {
  match tokens[0] {
    :test(check) => check.condition()
    :open(kind) => :group(kind, members(tokens).map(member => as_condition(member)))
    :close => panic("nothing starts here")
  }
}

pub fn as_tokens(condition: Condition) -> List<Token> {
  match condition {
    :test(_) => [
      :test(Check.all.first_where(check => check.condition() == condition) else panic("no check")),
    ]
    :group(kind, inner) =>
      [Token.open(kind)] + inner.flat_map(member => as_tokens(member)) + [Token.close]
  }
}

// Returns the tokens with `middle` in place of those from `start` to `end`.
pub fn spliced(tokens: [Token], start: Int, end: Int, middle: [Token]) -> List<Token> {
  tokens[..start] + middle + tokens[end..]
}
