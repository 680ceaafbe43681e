// sieve TABLE CONDITION [--selected FILE] [--undecided FILE]
//
// Builds a condition that selects records from a table.
import cli
import file_changes { Snapshot }
import io
import screen_io { ScreenIo }
import system
import terminal
import extra/term_ui as ui
import ./app { App }
import ./condition_file { ConditionFile }
import ./list_files { ListFile, ListFiles }
import ./saved
import ./sentence
import ./sheet { Sheet }
import ./view

// Saving the condition and writing the lists are the only ways that any file is changed.
claim never uses files except [files.read, Snapshot.replace_if_unchanged]
claim never uses Snapshot.replace_if_unchanged except [ConditionFile.save, ListFiles.write]
claim never uses ConditionFile.save except [App.save]
claim never uses ListFiles.write except [App.write_lists]

// Reading a pipe or a device could wait forever, with the keys dead. Only the table may be one,
// since it's read before the screen is taken over.
claim never uses io.open except [open_table]

claim before io.read(path, _) {
  any io.stat(at) returned found { at == path and cannot_stall(found) }
}

// This check has to be made afresh for each key.
claim before file_changes.snapshot(path, _) inside view.show {
  any io.stat(at) returned found { at == path and cannot_stall(found) }
}

spec fn cannot_stall(found: io.Stat?) -> Bool {
  if found is some(stat) { stat.kind is :file | :folder } else { true }
}

// Builds a condition that selects records from TABLE, a CSV file with a row of headings.
// It's saved in CONDITION, a JSON file, which is opened first if it exists.
data Options {
  table: cli.File,
  condition: cli.File,
  selected: cli.File?,   // where the key w writes the selected records
  undecided: cli.File?,  // where it writes the undecided records, with the reasons
}

Options is cli.Cli {
  table as "TABLE",
  condition as "CONDITION",
  selected as "--selected FILE",
  undecided as "--undecided FILE"
}

type Failure { message: Text }

// How long the program has to finish after a signal such as SIGTERM.
const time_to_stop = 5s

// Takes over the terminal, runs the view until it ends, and then puts the terminal back.
fn run_on_screen(edit app: App) -> ui.Ending {
  (ending, received) = terminal.full_screen(time_to_stop, screen => with ScreenIo = screen.io() {
    ui.run(edit app, (edit draft, edit provider) => with ui.View = edit provider {
      view.show(edit draft)
    })
  })

  // If a signal stopped the program, it exits by that signal once main has returned.
  if received is some(signal) { Signals.exit_with_signal(signal) }
  ending
}

fn open_table(file: cli.File) -> (io.File, Sheet) {
  {
    opened = io.open(file.path())
    sheet = Sheet.read(opened.read_all())
    (opened, sheet)
  } catch e {
    fail Failure {
      message: match e {
        io.Error(error) => "can't read the table: {error}"
        sheet.Problem(problem) => "can't use {file.text()}: {problem.message()}"
      },
    }
  }
}

fn open_condition(file: cli.File, table_path: Path, columns: [Text]) -> ConditionFile {
  ConditionFile.open(file.path(), file.text(), table_path, columns) catch e {
    fail Failure {
      message: match e {
        io.Error(error) => "can't read the condition: {error}"
        saved.Invalid(invalid) => "can't use {file.text()}: {invalid.reason}"
      },
    }
  }
}

fn open_lists(options: Options, table_file: io.File, condition_file: ConditionFile) -> ListFiles {
  var files = List<ListFile>()
  if options.selected is some(file) {
    files.push(ListFile.new(:selected, file.path(), file.text()))
  }

  if options.undecided is some(file) {
    files.push(ListFile.new(:undecided, file.path(), file.text()))
  }

  ListFiles.open(files, table_file, condition_file) catch refusal {
    fail Failure { message: "can't write a list: {refusal.message()}" }
  }
}

fn run(options: Options) -> ui.Ending {
  (table_file, sheet) = open_table(options.table)  // It stays open, as the lists need.
  condition_file = open_condition(options.condition, options.table.path(), sheet.columns)
  lists = open_lists(options, table_file, condition_file)
  var app = App.new(sheet, options.table.text(), condition_file, lists)
  ending = run_on_screen(edit app) catch e {
    fail Failure { message: "can't use the terminal: {e}" }
  }

  // A signal gives no chance to ask, so this leaves enough to build the condition again.
  if app.has_unsaved_changes() {
    unsaved = sentence.describe(app.bench.condition, app.bench.sheet.columns)
    Log.line("Not saved: {system.unquoted_line(unsaved)}")
  }

  ending
}

fn main() -> u8 {
  options = cli.read<Options>("sieve") catch e { return cli.report(e) }
  ending = run(options) catch failure {
    return io.report(1, "sieve: {system.unquoted_line(failure.message)}")
  }

  match ending {
    :quit => 0
    :interrupted => 130  // as a shell reports Ctrl-C
  }
}
