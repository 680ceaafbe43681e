// sieve TABLE
//
// Builds a condition that selects records from a table.
import cli
import io
import screen_io { ScreenIo }
import system
import terminal
import extra/term_ui as ui
import ./app { App }
import ./sheet { Sheet }
import ./view

// Builds a condition that selects records from TABLE, a CSV file with a row of headings.
data Options { table: cli.File }

Options is cli.Cli { table as "TABLE" }

type Failure { message: Text }

// How long the program has to finish after a signal such as SIGTERM.
const time_to_stop = 5s

// Takes over the terminal, runs the view until it ends, and then puts the terminal back.
fn run_on_screen(edit app: App) -> ui.Ending {
  (ending, received) = terminal.full_screen(time_to_stop, screen => with ScreenIo = screen.io() {
    ui.run(edit app, (edit draft, edit provider) => with ui.View = edit provider {
      view.show(edit draft)
    })
  })

  // If a signal stopped the program, it exits by that signal once main has returned.
  if received is some(signal) { Signals.exit_with_signal(signal) }
  ending
}

fn load_sheet(file: cli.File) -> Sheet {
  bytes = io.read(file.path()) catch e { fail Failure { message: "can't read the table: {e}" } }
  Sheet.read(bytes) catch problem {
    fail Failure { message: "can't use {file.text()}: {problem.message()}" }
  }
}

fn run(options: Options) -> ui.Ending {
  var app = App.new(load_sheet(options.table), options.table.text(), :group(:all_of, []))
  run_on_screen(edit app) catch e { fail Failure { message: "can't use the terminal: {e}" } }
}

fn main() -> u8 {
  options = cli.read<Options>("sieve") catch e { return cli.report(e) }
  ending = run(options) catch failure {
    return io.report(1, "sieve: {system.unquoted_line(failure.message)}")
  }

  match ending {
    :quit => 0
    :interrupted => 130  // as a shell reports Ctrl-C
  }
}
