// Types into the built program, PROGRAM, on a terminal of its own, and checks what it draws
// and saves.
import exec
import io
import net
import settings
import tasks
import extra/tui

const down = "\x1b[B"
const enter = "\r"

// Age is the second column, and "is" is the first comparison.
const hold_age_is_70 = "n{down}{enter}{enter}70{enter}"

// Plays the program's output on `screen`, which is a terminal emulator, until that shows `text`.
fn wait_for(terminal: net.Conn, edit screen: tui.Pane, text: Str) {
  while not screen.frame(0).text().contains(text) {
    output = tasks.limit_waits(10s, () => terminal.next()) catch _ { none }
    _ = screen.push(output else panic("it didn't show {text}, but {screen.frame(0).text()}"))
  }
}

fn main() {
  program = settings.program("PROGRAM") else panic("PROGRAM isn't set")
  options = exec.Start {
    input: :terminal,
    output: :terminal,
    rows: 24,
    columns: 80,
    input_permit: exec.any_input(),
  }

  io.save("people.csv", "name,age\nAnn,34\nBob,\nCara,70\n")
  :started(child) =
    exec.start("{program} people.csv mailing.json", options) else panic("it didn't start")
  terminal = Exec.stream(child, :input) else panic("it has no terminal")
  var screen = tui.Pane.new(80, 24, 0)
  wait_for(terminal, edit screen, "3 records")
  terminal.add(hold_age_is_70.bytes)
  wait_for(terminal, edit screen, "Lost: 2")
  terminal.add(" sq".bytes)

  // Read to the end, since it can't end while the terminal's buffer is full.
  while tasks.limit_waits(10s, () => terminal.next()) is not none {}
  if not exec.wait_for_end(child) is :exited(0) { panic("it didn't end cleanly") }
  saved = io.read_text("mailing.json")
  if not saved.contains("Select the records where age is 70. A blank, or a cell that can't be") {
    panic("it saved {saved}")
  }
}
