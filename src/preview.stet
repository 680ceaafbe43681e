// Who enters and leaves the selection when one condition takes the place of another.
import ./condition { Condition, meaning }
import ./sheet { Record }

// Each list has positions in the table. `selected` and `undecided` are for the new condition.
pub data Preview {
  selected: List<Size>,
  undecided: List<Size>,
  gained: List<Size>,
  lost: List<Size>,
}

pub spec fn selects(condition: Condition, record: Record) -> Bool {
  meaning(condition, record) == :yes
}

// Says that each list has just the rows that it should, once each and in the table's order.
pub spec fn is_exact(
  preview: Preview,
  before: Condition,
  after: Condition,
  records: [Record],
) -> Bool {
  rows = range_list(0, records.size)
  preview.selected == rows.filter(row => selects(after, records[row]))
    and preview.undecided == rows.filter(row => meaning(after, records[row]) == :unknown)
    and preview.gained
      == rows.filter(row => selects(after, records[row]) and not selects(before, records[row]))
    and preview.lost
      == rows.filter(row => selects(before, records[row]) and not selects(after, records[row]))
}

pub fn Preview.of(before: Condition, after: Condition, records: [Record]) -> Preview {
  claim is_exact(result, before, after, records)

  var preview = Preview { selected: [], undecided: [], gained: [], lost: [] }
  for row, record in records {
    invariant is_exact(preview, before, after, records[..row])

    was_selected = before.result_for(record) == :yes
    now = after.result_for(record)
    if now == :yes { preview.selected.push(row) }
    if now == :unknown { preview.undecided.push(row) }
    if now == :yes and not was_selected { preview.gained.push(row) }
    if now != :yes and was_selected { preview.lost.push(row) }
  }

  preview
}
