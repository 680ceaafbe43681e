// The condition, the change that's being tried on it, and a preview that always matches the two.
import ./condition { Condition }
import ./preview { Preview, is_exact, selects }
import ./sheet { Sheet }

// The interface copies its state for every key, so what's large is frozen.
pub type Workbench {
  pub readonly sheet: Frozen<Sheet>,
  pub readonly condition: Condition,
  // What the condition would become. It's the same as the condition while nothing is being tried.
  pub readonly proposal: Condition,
  pub readonly preview: Frozen<Preview>,
  past: List<Frozen<Condition>> = [],
  undone: List<Frozen<Condition>> = [],
}
  // The preview is never out of date.
  claim is_exact(@preview.value, @condition, @proposal, @sheet.records)
  // The table stays as it was opened.
  claim every method { identical(@sheet, old @sheet) }

// The conditions that undo goes back through, and those that redo goes on through. In both, the
// nearest is the last.
pub spec fn Workbench.earlier(self) -> [Condition] { @past.map(step => step.value) }
pub spec fn Workbench.later(self) -> [Condition] { @undone.map(step => step.value) }

pub spec fn Workbench.has_history_of(self, other: Workbench) -> Bool {
  @earlier() == other.earlier() and @later() == other.later()
}

pub fn Workbench.new(take sheet: Sheet, condition: Condition) -> Workbench {
  claim result.condition == condition and result.proposal == condition
  claim result.earlier().is_empty() and result.later().is_empty()

  preview = Frozen.of(Preview.of(condition, condition, sheet.records))
  Workbench { sheet: Frozen.of(sheet), condition, proposal: condition, preview }
}

pub fn Workbench.propose(edit self, take proposal: Condition) {
  claim @condition == old @condition and @proposal == proposal
  claim @has_history_of(old self)

  @preview = Frozen.of(Preview.of(@condition, proposal, @sheet.records))
  @proposal = proposal
}

pub fn Workbench.withdraw(edit self) {
  claim @condition == old @condition and @proposal == @condition
  claim @has_history_of(old self)

  @propose(@condition)
}

pub fn Workbench.accept(edit self) {
  claim @condition == old @proposal and @proposal == @condition

  // Nobody enters or leaves the selection without having been shown, and all who were shown do.
  claim every row, record in @sheet.records {
    (old @preview).gained.has(row)
        == (selects(@condition, record) and not selects(old @condition, record))
      and (old @preview).lost.has(row)
        == (selects(old @condition, record) and not selects(@condition, record))
  }

  // Each change is one step to undo, and ends redo.
  claim if @condition == old @condition {
    @has_history_of(old self)
  } else {
    @earlier() == (old self).earlier() + [old @condition] and @later().is_empty()
  }

  if @proposal == @condition { return }
  @past.push(Frozen.of(@condition))
  @undone.clear()
  @settle_on(@proposal)
}

// Says that `back` is one step earlier than `ahead` in the same history.
pub spec fn is_one_step_before(back: Workbench, ahead: Workbench) -> Bool {
  ahead.earlier() == back.earlier() + [back.condition]
    and back.later() == ahead.later() + [ahead.condition]
}

// Returns false if there's nothing to undo.
pub fn Workbench.undo(edit self) -> Bool {
  claim result == not (old self).earlier().is_empty()
  claim if result {
    is_one_step_before(self, old self) and @proposal == @condition
  } else {
    identical(self, old self)
  }

  earlier = @past.pop() else return false
  @undone.push(Frozen.of(@condition))
  @settle_on(earlier.value)
  true
}

// Returns false if there's nothing to redo.
pub fn Workbench.redo(edit self) -> Bool {
  claim result == not (old self).later().is_empty()
  claim if result {
    is_one_step_before(old self, self) and @proposal == @condition
  } else {
    identical(self, old self)
  }

  later = @undone.pop() else return false
  @past.push(Frozen.of(@condition))
  @settle_on(later.value)
  true
}

fn Workbench.settle_on(edit self, take condition: Condition) {
  @preview = Frozen.of(Preview.of(condition, condition, @sheet.records))
  @proposal = condition
  @condition = condition
}
