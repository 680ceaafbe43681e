// Tests in nested groups, and what they say about a record.
import ./column_test { Test, Truth, lacks_usable_cell }
import ./sheet { Record }

pub type Kind = all_of | any_of | none_of

pub type Condition = test(Test) | group(Kind, List<Condition>)

// What a condition means. A group is decided as soon as no unknown member could change its result.
pub spec fn meaning(condition: Condition, record: Record) -> Truth {
  match condition {
    :test(test) => test.answer(record)
    :group(kind, members) => {
      passed = members.count(member => meaning(member, record) == :yes)
      failed = members.count(member => meaning(member, record) == :no)
      match kind {
        :all_of => if failed > 0 { :no } else if passed == members.size { :yes } else { :unknown }
        :any_of => if passed > 0 { :yes } else if failed == members.size { :no } else { :unknown }
        :none_of => if passed > 0 { :no } else if failed == members.size { :yes } else { :unknown }
      }
    }
  }
}

// A member whose result is `decisive` settles its group as `settled`. If every member is known and
// none is decisive, the group's result is `otherwise`.
table rule(kind: Kind) -> (Truth, Truth, Truth) {
  :all_of  => (:no, :no, :yes)
  :any_of  => (:yes, :yes, :no)
  :none_of => (:yes, :no, :yes)
}

pub fn Condition.result_for(self, record: Record) -> Truth {
  claim result == meaning(self, record)

  match self {
    :test(test) => test.answer(record)
    :group(kind, members) => {
      (decisive, settled, otherwise) = rule(kind)
      var has_unknown = false
      for at, member in members {
        invariant every done in members[..at] { meaning(done, record) != decisive }
        invariant has_unknown == any done in members[..at] { meaning(done, record) == :unknown }

        found = member.result_for(record)
        if found == decisive { return settled }
        if found == :unknown { has_unknown = true }
      }

      if has_unknown { :unknown } else { otherwise }
    }
  }
}

// Says that a test of this column is unknown, and that so is every group around that test.
pub spec fn hangs_on(condition: Condition, record: Record, column: Int) -> Bool {
  meaning(condition, record) == :unknown and match condition {
    :test(test) => test.column == column
    :group(_, members) => any member in members { hangs_on(member, record, column) }
  }
}

// Says that the record's cell is blank, or has no order beside a value that it's compared with.
pub spec fn is_unusable(condition: Condition, record: Record, column: Int) -> Bool {
  match condition {
    :test(test) => test.column == column and lacks_usable_cell(test, record)
    :group(_, members) => any member in members { is_unusable(member, record, column) }
  }
}

// Returns the columns that leave the record undecided. A blank in a group that's decided anyway
// isn't one of them.
pub fn Condition.undecided_columns(self, record: Record) -> List<Size> {
  claim every column: Size { result.has(column) == hangs_on(self, record, column) }

  if @result_for(record) != :unknown { return [] }
  match self {
    :test(test) => [test.column]
    :group(_, members) => {
      var columns = Set<Size>()
      for at, member in members {
        invariant every column: Size {
          columns.has(column) == any done in members[..at] { hangs_on(done, record, column) }
        }

        columns.extend(member.undecided_columns(record))
      }

      columns.keys()
    }
  }
}

// An undecided record is always given a reason.
pub proof fn undecided_has_a_reason(condition: Condition, record: Record) {
  require meaning(condition, record) == :unknown
  claim any column: Size { hangs_on(condition, record, column) }

  match condition {
    :test(test) => prove hangs_on(condition, record, test.column)
    :group(_, members) => {
      if members.first_where(member => meaning(member, record) == :unknown) is some(member) {
        undecided_has_a_reason(member, record)
      }
    }
  }
}

// A cell that has a usable value is never blamed.
pub proof fn reasons_are_true(condition: Condition, record: Record, column: Size) {
  require hangs_on(condition, record, column)
  claim is_unusable(condition, record, column)

  if condition is :group(_, members)
      and members.first_where(member => hangs_on(member, record, column)) is some(member) {
    reasons_are_true(member, record, column)
  }
}

// Says that `filled` is the record with some of its blanks filled in.
pub spec fn fills_blanks(record: Record, filled: Record) -> Bool {
  filled.size == record.size
    and every i in 0..record.size { record[i] is none or filled[i] == record[i] }
}

// Says that the condition has an "is blank" or an "is filled in" on this column.
pub spec fn asks_if_blank(condition: Condition, column: Int) -> Bool {
  match condition {
    :test(test) => test.column == column and test.question is :is_blank | :is_filled_in
    :group(_, members) => any member in members { asks_if_blank(member, column) }
  }
}

// Says that each column in which the condition looks for a blank is the same in both records.
pub spec fn keeps_asked_blanks(condition: Condition, record: Record, filled: Record) -> Bool {
  every i in 0..record.size {
    not asks_if_blank(condition, i) or filled.get(i) == record.get(i)
  }
}

// Nobody is selected or left out on a guess: a record that's decided gets the same result whatever
// its blanks turn out to be. Only a blank that the condition itself asks about has to stay blank.
pub proof fn blanks_are_never_guessed(condition: Condition, record: Record, filled: Record) {
  require fills_blanks(record, filled), keeps_asked_blanks(condition, record, filled)
  claim meaning(condition, record) == :unknown
    or meaning(condition, filled) == meaning(condition, record)

  if condition is :group(_, members) {
    prove every member in members {
      meaning(member, record) == :unknown or meaning(member, filled) == meaning(member, record)
    } by {
      blanks_are_never_guessed(member, record, filled)
    }
  }
}

// No reason is left out: while the columns that it hangs on stay as they are, a record stays
// undecided, however many of its other blanks are filled in.
pub proof fn other_blanks_settle_nothing(condition: Condition, record: Record, filled: Record) {
  require fills_blanks(record, filled), keeps_asked_blanks(condition, record, filled)
  require every i in 0..record.size { not hangs_on(condition, record, i) or filled[i] == record[i] }

  claim meaning(condition, filled) == meaning(condition, record)

  blanks_are_never_guessed(condition, record, filled)
  if condition is :group(_, members) and meaning(condition, record) == :unknown {
    prove every member in members { meaning(member, filled) == meaning(member, record) } by {
      other_blanks_settle_nothing(member, record, filled)
    }
  }
}

// All of a condition's tests, in the order that they're written.
pub spec fn tests_in(condition: Condition) -> [Test] {
  match condition {
    :test(test) => [test]
    :group(_, members) => members.flat_map(member => tests_in(member))
  }
}

pub spec fn tests_among(members: [Condition]) -> [Test] {
  members.flat_map(member => tests_in(member))
}

pub fn Condition.test_count(self) -> Int {
  claim result == tests_in(self).size

  :group(_, members) = self else return 1
  var count = 0
  for at, member in members {
    invariant count == tests_among(members[..at]).size

    count += member.test_count()
  }

  count
}
