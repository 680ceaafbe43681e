// The condition, the change that's being tried on it, and a preview that always matches the two.
import ./condition { Condition }
import ./preview { Preview, is_exact, selects }
import ./sheet { Sheet }

// The interface copies its state for every key, so what's large is frozen.
pub type Workbench {
  pub readonly sheet: Frozen<Sheet>,
  pub readonly condition: Condition,
  // What the condition would become. It's the same as the condition while nothing is being tried.
  pub readonly proposal: Condition,
  pub readonly preview: Frozen<Preview>,
  past: List<Frozen<Condition>> = [],
  undone: List<Frozen<Condition>> = [],
}
  // The preview is never out of date.
  claim is_exact(@preview.value, @condition, @proposal, @sheet.records)

pub fn Workbench.new(take sheet: Sheet, condition: Condition) -> Workbench {
  preview = Frozen.of(Preview.of(condition, condition, sheet.records))
  Workbench { sheet: Frozen.of(sheet), condition, proposal: condition, preview }
}

pub fn Workbench.propose(edit self, take proposal: Condition) {
  claim @condition == old @condition and @proposal == proposal

  @preview = Frozen.of(Preview.of(@condition, proposal, @sheet.records))
  @proposal = proposal
}

pub fn Workbench.withdraw(edit self) {
  claim @condition == old @condition and @proposal == @condition

  @propose(@condition)
}

pub fn Workbench.accept(edit self) {
  claim @condition == old @proposal and @proposal == @condition

  // Nobody enters or leaves the selection without having been shown, and all who were shown do.
  claim every row, record in @sheet.records {
    (old @preview).gained.has(row)
        == (selects(@condition, record) and not selects(old @condition, record))
      and (old @preview).lost.has(row)
        == (selects(old @condition, record) and not selects(@condition, record))
  }

  if @proposal == @condition { return }
  @past.push(Frozen.of(@condition))
  @undone.clear()
  @settle_on(@proposal)
}

// Returns false if there's nothing to undo.
pub fn Workbench.undo(edit self) -> Bool {
  earlier = @past.pop() else return false
  @undone.push(Frozen.of(@condition))
  @settle_on(earlier.value)
  true
}

// Returns false if there's nothing to redo.
pub fn Workbench.redo(edit self) -> Bool {
  later = @undone.pop() else return false
  @past.push(Frozen.of(@condition))
  @settle_on(later.value)
  true
}

fn Workbench.settle_on(edit self, take condition: Condition) {
  @preview = Frozen.of(Preview.of(condition, condition, @sheet.records))
  @proposal = condition
  @condition = condition
}
