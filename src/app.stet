// The state of the interface, and what the user can do to it.
import ./records_view { Position }
import ./sheet { Sheet }

pub data App {
  // The state is copied for every key, so what's large is frozen.
  sheet: Frozen<Sheet>,
  table_name: Text,
  records_at: Position = Position {},
}

pub fn App.new(take sheet: Sheet, table_name: Str) -> App {
  App { sheet: Frozen.of(sheet), table_name }
}
