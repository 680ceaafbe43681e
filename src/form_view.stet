// The dialog in which a test is made or edited.
import extra/term_ui as ui
import extra/tui { Style }
import ./form { Form, choices }

pub type Request = advance | go_back

pub fn show(edit form: Form, columns: [Text]) -> Request? {
  var request: Request? = none
  ui.dialog(
    "test {form.stage.name}",
    if form.is_edit { "Edit test" } else { "New test" },
    width: :fixed(60),
    () => {
      match form.stage {
        :column => {
          prompt("Which column?")
          form.column = menu(columns, form.column)
        }
        :comparison => {
          prompt("{columns[form.column]} …")
          form.choice = menu(choices.map(choice => choice.words()), form.choice)
        }
        :value => {
          prompt("{columns[form.column]} {choices[form.choice].words()} …")
          if value_input(edit form) { request = :advance }
        }
      }

      if ui.is_pressed(:enter, help: "next") { request = :advance }
      if ui.is_pressed(:escape, help: "back") { request = :go_back }
      ui.separator()
      ui.key_help()
    },
  )
  request
}

fn prompt(text: Str) { ui.text(text, style: Style { bold: true }) }

fn menu(items: [Text], chosen: Size) -> Size {
  ui.list("menu", items.size, chosen, height: :at_most(choices.size), at => ui.row(() => {
    ui.label("  ", width: :fixed(2))
    ui.text(items[at], width: :fill)
  }))
}

// Returns true at Enter.
fn value_input(edit form: Form) -> Bool {
  is_entered = ui.text_input(
    "value",
    edit form.value,
    placeholder: "type a value, and press Enter",
    history: form.examples.reversed(),
  )
  if not form.problem.is_empty() { ui.text(form.problem, style: Style { color: :red }) }
  if not form.examples.is_empty() {
    ui.label("")
    ui.label("↑ picks from: {form.examples.join(", ")}", style: Style { dim: true })
  }

  is_entered
}
