// What the screen shows, and what each key does.
import extra/term_ui as ui
import extra/tui { Style }
import ./app { App }
import ./records_view

// This runs again after every key, so it changes the state only inside a handler.
pub fn show(edit app: App) {
  count = app.sheet.records.size.with_noun("record", "records")
  ui.label("{app.table_name}: {count}", style: Style { bold: true })
  records_view.table(app.sheet.value, edit app.records_at)
  if ui.is_pressed(:char('q'), help: "quit") { ui.quit() }
  ui.key_help()
}
