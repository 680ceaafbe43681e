// What the screen shows, and what each key does.
import unicode
import extra/term_ui as ui
import extra/tui { Style }
import ./app { App, Step }
import ./form_view
import ./outline_view
import ./records_view
import ./sentence
import ./workbench { Workbench }

const max_file_label = 32

// This runs again after every key, so it changes the state only inside a handler.
pub fn show(edit app: App) {
  ui.intercept_keys(event => {
    app.notice.clear()  // A notice lasts until the next key.

    // Ctrl-C asks about unsaved changes once. Otherwise it's left to end the program.
    event is :key(:char('c'), :ctrl) and app.mode is not :asking_to_save and not app.request_quit()
  })

  header(app)
  ui.row(height: :fill, () => {
    outline_view.show(edit app)
    in_words(app.bench)
  })

  ui.row(height: :fill, () => {
    if app.is_previewing() {
      records_view.gained(app.bench, edit app.records_at)
      records_view.lost(app.bench, edit app.records_at)
    } else {
      records_view.table(app.bench, edit app.records_at)
    }

    records_view.undecided(app.bench, edit app.records_at)
  })

  ui.text(status(app), style: Style { bold: true })
  ui.key_help()

  match app.mode {
    :browsing => browsing_keys(edit app)
    :filling_in(_) => test_form(edit app)
    :holding(_) => {
      carrying_keys(edit app)
      deciding_keys(edit app, "drop")
    }
    :changing_kind => {
      if ui.is_pressed(:char('k'), help: "next kind") { app.try_next_kind() }
      deciding_keys(edit app, "keep this kind")
    }
    :removing => deciding_keys(edit app, "remove")
    :asking_to_save => save_question(edit app)
  }
}

fn header(app: App) {
  preview = app.bench.preview.value
  now = preview.selected.size
  before = now - preview.gained.size + preview.lost.size
  change = if app.is_previewing() { "{before.with_commas()} → " } else { "" }
  total = app.bench.sheet.records.size.with_noun("record", "records")
  state = if app.has_unsaved_changes() {
    "not saved"
  } else if app.file.exists() {
    "saved"
  } else {
    "new"
  }

  ui.row(gap: 2, () => {
    ui.label("{change}{now.with_commas()} selected of {total}", style: Style { bold: true })
    ui.label(app.table_name, style: Style { dim: true }, width: :fill)
    ui.label(unicode.truncate_start("{app.file.name} ({state})", max_file_label))
  })
}

fn in_words(bench: Workbench) {
  ui.panel("In words", width: :weighted(2), () => ui.scroll("sentence", () => {
    ui.text(sentence.describe(bench.proposal, bench.sheet.columns))
  }))
}

fn status(app: App) -> Text {
  if not app.notice.is_empty() { return app.notice }
  match app.mode {
    :browsing if app.bench.condition is :group(_, []) => "Press n to make your first test."
    :browsing | :filling_in(_) | :asking_to_save => " "
    :holding(_) => "Move it with ↑ and ↓. Nothing changes until you drop it."
    :changing_kind => "This is what that kind of group would do."
    :removing => "This is what removing it would do."
  }
}

fn test_form(edit app: App) {
  :filling_in(form) = edit app.mode else return
  request = form_view.show(edit form, app.bench.sheet.columns) else return
  match request {
    :advance => app.advance_form()
    :go_back => app.go_back_in_form()
  }

  if app.mode is :holding(_) { ui.focus(outline_view.name) }
}

fn browsing_keys(edit app: App) {
  if ui.is_pressed(:char('n'), help: "new test") { app.start_new_test() }
  if ui.is_pressed(:char(' '), help: "pick up") or ui.is_pressed(:enter) {
    app.pick_up()
    ui.focus(outline_view.name)
  }

  if ui.is_pressed(:char('e'), help: "edit") { app.start_editing() }
  if ui.is_pressed(:char('g'), help: "group") { app.add_group() }
  if ui.is_pressed(:char('k'), help: "kind") { app.try_next_kind() }
  if ui.is_pressed(:char('x'), help: "remove") or ui.is_pressed(:delete) { app.try_removing() }
  if ui.is_pressed(:char('t'), help: "tidy") { app.tidy() }
  if ui.is_pressed(:char('u'), help: "undo") { app.undo() }
  if ui.is_pressed(:char('r')) { app.redo() }
  if ui.is_pressed(:char('s'), help: "save") { _ = app.save() }
  if ui.is_pressed(:char('q'), help: "quit") and app.request_quit() { ui.quit() }
}

fn save_question(edit app: App) {
  ui.dialog("save", "Save before you quit?", () => {
    ui.text("Your latest changes aren't in {app.file.name}.")
    if ui.is_pressed(:char('y'), help: "save and quit") {
      if app.save() { ui.quit() } else { app.mode = :browsing }
    }

    if ui.is_pressed(:char('n'), help: "just quit") { ui.quit() }
    if ui.is_pressed(:escape, help: "go back") { app.mode = :browsing }
    ui.separator()
    ui.key_help()
  })
}

table step_for(key: tui.Key) -> Step? {
  :up                => :up
  :down              => :down
  :home or :page_up  => :top
  :end or :page_down => :bottom
  else               => none
}

fn carrying_keys(edit app: App) {
  // The outline would move its highlight, and leave the held part behind.
  if ui.has_focus(outline_view.name) {
    ui.intercept_keys(event => {
      :key(key, :plain) = event else return false
      app.carry(step_for(key) else return false)
      true
    })
  }
}

fn deciding_keys(edit app: App, action: Str) {
  if ui.is_pressed(:char(' '), help: action) or ui.is_pressed(:enter) {
    app.confirm()
    ui.focus(outline_view.name)
  }

  if ui.is_pressed(:escape, help: "cancel") {
    app.call_off()
    ui.focus(outline_view.name)
  }
}
