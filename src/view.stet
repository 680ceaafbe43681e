// What the screen shows, and what each key does.
import unicode
import extra/term_ui as ui
import extra/tui { Run, Style }
import ./app { App, Mode, Step }
import ./form_view
import ./outline_view
import ./records_view
import ./sentence
import ./warning_view
import ./workbench { Workbench }

const max_file_label = 32

// This runs again after every key, so it changes the state only inside a handler.
pub fn show(edit app: App) {
  ui.intercept_keys(event => {
    app.notice.clear()  // A notice lasts until the next key.
    warning_view.before_key(edit app, event)

    // Ctrl-C asks about unwritten work once. Otherwise it's left to end the program.
    event is :key(:char('c'), :ctrl)
      and app.mode is not :asking_before_quitting
      and not app.request_quit()
  })

  header(app)
  ui.row(height: :fill, () => {
    outline_view.show(edit app)
    in_words(app.bench)
  })

  ui.row(height: :fill, () => {
    if app.is_previewing() {
      records_view.gained(app.bench, edit app.records_at)
      records_view.lost(app.bench, edit app.records_at)
    } else {
      records_view.table(app.bench, app.column_widths, edit app.records_at)
    }

    records_view.undecided(app.bench, edit app.records_at)
  })

  ui.text(status(app), style: Style { bold: not app.notice.is_empty() })
  warning_view.show(edit app)
  key_bar(app.mode)

  match app.mode {
    :browsing => browsing_keys(edit app)
    :filling_in(_) => test_form(edit app)
    :holding(_) => {
      carrying_keys(edit app)
      deciding_keys(edit app)
    }
    :changing_kind => {
      if ui.is_pressed(:char('k')) { app.try_next_kind() }
      deciding_keys(edit app)
    }
    :removing => deciding_keys(edit app)
    :asking_before_quitting => quitting_question(edit app)
  }
}

fn header(app: App) {
  preview = app.bench.preview.value
  now = preview.selected.size
  before = now - preview.gained.size + preview.lost.size
  change = if app.is_previewing() { "{before.with_commas()} → " } else { "" }
  total = app.bench.sheet.records.size.with_noun("record", "records")
  state = if app.has_unsaved_changes() {
    "not saved"
  } else if app.condition_file.exists() {
    "saved"
  } else {
    "new"
  }

  ui.row(gap: 2, () => {
    ui.label("{change}{now.with_commas()} selected of {total}", style: Style { bold: true })
    ui.label(app.table_name, style: Style { dim: true }, width: :fill)
    ui.label(unicode.truncate_start("{app.condition_file.name()} ({state})", max_file_label))
  })

  // This has a row of its own, since the one above can be full.
  match app.freshness {
    :not_asked_for => {}
    :up_to_date => ui.label("lists up to date", style: Style { color: :green }, align: :right)
    :out_of_date =>
      ui.label("lists out of date", style: Style { color: :yellow, bold: true }, align: :right)
  }
}

fn in_words(bench: Workbench) {
  ui.panel("In words", width: :weighted(2), () => ui.scroll("sentence", () => {
    ui.text(sentence.describe(bench.proposal, bench.sheet.columns))
  }))
}

fn status(app: App) -> Text {
  if not app.notice.is_empty() { return app.notice }
  match app.mode {
    :browsing if app.bench.condition is :group(_, []) => "Press n to make your first test."
    :browsing => "✓ selected, ? undecided, · left out. Tab to a record to see why."
    :filling_in(_) | :asking_before_quitting => " "
    :holding(_) => "This is what dropping it here would do. Nothing has changed yet."
    :changing_kind => "This is what that kind of group would do."
    :removing => "This is what removing it would do."
  }
}

// This always takes two rows, so that the panels don't jump when something is picked up.
fn key_bar(mode: Mode) {
  match mode {
    :browsing => {
      keys([
        ("n", "new test"),
        ("space", "pick up"),
        ("e", "edit"),
        ("x", "remove"),
        ("g", "group"),
        ("k", "all/any/none"),
        ("t", "tidy"),
      ])
      keys([
        ("u", "undo"),
        ("r", "redo"),
        ("s", "save"),
        ("w", "write lists"),
        ("q", "quit"),
        ("tab", "panels"),
        ("←→", "scroll the table"),
      ])
    }
    :holding(_) => preview_keys([("↑↓", "move"), ("space", "drop")])
    :changing_kind => preview_keys([("k", "next kind"), ("space", "keep this kind")])
    :removing => preview_keys([("space", "remove")])
    :filling_in(_) | :asking_before_quitting => ui.column(height: :fixed(2), () => {})
  }
}

fn preview_keys(own: [(Str, Str)]) {
  keys(own)
  keys([("escape", "cancel"), ("tab", "scroll the lists")])
}

fn keys(pairs: [(Str, Str)]) {
  var runs = List<Run>()
  for (key, action) in pairs {
    if not runs.is_empty() { runs.push(Run { text: "  " }) }
    runs.push(Run { text: key, style: Style { bold: true } })
    runs.push(Run { text: " {action}", style: Style { dim: true } })
  }

  ui.styled_text(runs, wraps: false)
}

fn test_form(edit app: App) {
  :filling_in(before) = app.mode else return
  var form = copy before
  asked = form_view.show(edit form, app.bench.sheet.columns)
  app.fill_in(form)
  request = asked else return
  match request {
    :advance => app.advance_form()
    :go_back => app.go_back_in_form()
  }

  if app.mode is :holding(_) { ui.focus(outline_view.name) }
}

// Only one key is handled, since the rest may not apply in the mode that it leads to. The key o is
// in warning_view.
fn browsing_keys(edit app: App) {
  proved require app.mode is :browsing

  if ui.is_pressed(:char('n')) { return app.start_new_test() }
  if ui.is_pressed(:char(' ')) or ui.is_pressed(:enter) {
    app.pick_up()
    return ui.focus(outline_view.name)
  }

  if ui.is_pressed(:char('e')) { return app.start_editing() }
  if ui.is_pressed(:char('g')) { return app.add_group() }
  if ui.is_pressed(:char('k')) { return app.try_next_kind() }
  if ui.is_pressed(:char('x')) or ui.is_pressed(:delete) { return app.try_removing() }
  if ui.is_pressed(:char('t')) { return app.tidy() }
  if ui.is_pressed(:char('u')) { return app.undo() }
  if ui.is_pressed(:char('r')) { return app.redo() }
  if ui.is_pressed(:char('s')) { _ = app.save() }
  if ui.is_pressed(:char('w')) { return app.write_lists() }
  if ui.is_pressed(:char('q')) and app.request_quit() { ui.quit() }
}

fn quitting_question(edit app: App) {
  proved require app.mode is :asking_before_quitting

  ui.dialog("save", "Save before you quit?", () => {
    ui.text(
      if app.has_unsaved_changes() {
        "Your latest changes aren't in {app.condition_file.name()}."
      } else {
        "The condition has no unsaved changes."
      }
    )
    if app.freshness == :out_of_date {
      ui.text(
        "The lists are out of date, and saving won't write them. To do that, go back and press w."
      )
    }

    if ui.is_pressed(:char('y'), help: "save and quit") {
      if app.save() { ui.quit() } else { app.put_off_quitting() }
    }

    if ui.is_pressed(:char('n'), help: "just quit") { ui.quit() }
    if ui.is_pressed(:escape, help: "go back") { app.put_off_quitting() }
    ui.separator()
    ui.key_help()
  })
}

table step_for(key: tui.Key) -> Step? {
  :up                => :up
  :down              => :down
  :home or :page_up  => :top
  :end or :page_down => :bottom
  else               => none
}

fn carrying_keys(edit app: App) {
  // The outline would move its highlight, and leave the held part behind.
  if ui.has_focus(outline_view.name) {
    ui.intercept_keys(event => {
      :key(key, :plain) = event else return false
      app.carry(step_for(key) else return false)
      true
    })
  }
}

fn deciding_keys(edit app: App) {
  if ui.is_pressed(:char(' ')) or ui.is_pressed(:enter) {
    app.confirm()
    ui.focus(outline_view.name)
  }

  if ui.is_pressed(:escape) {
    app.call_off()
    ui.focus(outline_view.name)
  }
}
