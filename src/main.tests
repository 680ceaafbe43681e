// These tests run the real main on a fake terminal. Time is simulated, so waiting takes no time.
import file_details
import sockets { FakeSignals }
import system { FakeDisk, FakeEnv, FakeLog, FakeStdin, FakeStdout }
import tasks
import unix { FakeTerminal }
import ./samples { about_blanks }
import ./screen_tests/helpers/keys { add_test, ctrl_c }

const people = "name,age\nAnn,34\nBob,\n"
const only_ann = add_test(people, "name", "is", "Ann")

fn disk_with_table() -> FakeDisk {
  var disk = FakeDisk.new()
  disk.files["people.csv"] = copy people.bytes
  disk
}

with Env = FakeEnv { vars: Map(), arguments: ["people.csv", "mailing.json"] },
  Fs, Disk, FileInfo, FileControl = disk_with_table(),
  Log = FakeLog.new(),
  Signals = FakeSignals.new(),
  Stdin = FakeStdin { input: [], stays_open: true },
  Stdout, Console = FakeStdout.new(),
  Terminal = FakeTerminal.new()

test "q quits, and the terminal is put back" {
  // If the q were lost, the program would rightly keep running.
  run_as_written()
  Stdin.after(2s, "q")
  expect main() == 0 and Terminal.mode is :normal
  expect Stdout.out.contains("Ann")
}

test "Ctrl-C isn't a success" {
  run_as_written()
  Stdin.after(1s, ctrl_c)
  expect main() == 130
}

test "the terminal is put back after SIGTERM" {
  run_as_written()  // If the signal were lost, the program would rightly keep running.
  Signals.after(1s, :term)
  _ = main()
  expect Terminal.mode is :normal and Signals.exit_signal == :term
}

test "it says so if there's no terminal" {
  Terminal.attached = false
  expect main() == 1 and Log.lines.any(line => line.contains("can't use the terminal"))
}

test "it says what's wrong with a table" {
  run_as_written()
  Fs.files["people.csv"] = copy "name,age\nAnn\n".bytes
  expect main() == 1
    and Log.lines.any(line => line.contains("people.csv") and line.contains("line 2"))
}

test "it lists the separators if sep= names another" {
  run_as_written()
  Fs.files["people.csv"] = copy "sep={each(":", " ", "\"", "x", "§")}\nname:city\nAnn:Leeds\n".bytes
  Stdin.after(1s, "q")
  expect main() == 1
  expect Log.lines.any(line => line.contains("a comma, a semicolon, a tab or a bar"))
}

test "a condition is saved with its sentence, and opened again" {
  run_as_written()
  Stdin.after(1s, "{only_ann}sq")
  expect main() == 0
  expect Fs.files["mailing.json"].contains(
    `"Select the records where name is \"Ann\".` + "{about_blanks}\""
  )

  Stdout.out.clear()
  Stdin.after(1s, "q")
  expect main() == 0 and Stdout.out.contains("1 selected of 2")
}

test "a file that isn't a condition is left alone, even if it's the table" {
  run_as_written()
  Env.arguments = ["people.csv", "people.csv"]
  before = Fs.files["people.csv"]
  Stdin.after(1s, "sq")
  expect main() == 1 and Fs.files["people.csv"] == before
}

test "the start is refused if a pipe has the condition's name" {
  run_as_written()
  file_details.make_pipe("mailing.json", 0o600)
  expect main() == 1
  expect Log.lines.any(line => line.contains("can't use mailing.json: that name leads to a pipe"))
}

test "the start is refused if a folder has the condition's name" {
  run_as_written()
  io.make_folders("mailing.json")
  expect main() == 1
  expect Log.lines.has(`sieve: can't read the condition: "mailing.json": it's a folder`)
}

test "the table is left alone if the condition's name becomes a link to it" {
  run_as_written()
  before = Fs.files["people.csv"]
  Stdin.after(2s, "{only_ann}ssos")
  Stdin.after(4s, "os")
  Stdin.after(5s, "qn")
  _ = tasks.map([true, false], is_main => if is_main {
    expect main() == 0
  } else {
    _ = tasks.sleep(1s)
    file_details.make_symlink("people.csv", "mailing.json")
  })

  expect Fs.files["people.csv"] == before and Stdout.out.contains("now leads to the table")
}

test "the table is left alone if it's renamed to the condition's name" {
  run_as_written()
  before = Fs.files["people.csv"]
  Stdin.after(2s, "{only_ann}ssos")
  Stdin.after(4s, "os")
  Stdin.after(5s, "qn")
  _ = tasks.map([true, false], is_main => if is_main {
    expect main() == 0
  } else {
    _ = tasks.sleep(1s)
    io.rename("people.csv", "mailing.json")
  })

  expect Fs.files["mailing.json"] == before and Stdout.out.contains("isn't a saved condition")
}

test "unsaved work is printed if the program is stopped" {
  run_as_written()
  Stdin.after(1s, only_ann)
  if each(true, false) { Signals.after(2s, :term) } else { Stdin.after(2s, ctrl_c.repeat(2)) }
  expect main() == 130 and not Fs.files.has("mailing.json")
  expect Log.lines.has("Not saved: Select the records where name is \"Ann\".{about_blanks}")
}

test "a long unsaved sentence is printed to its end" {
  run_as_written()
  heading = "x".repeat(2000)
  Fs.files["people.csv"] = copy "{heading}\nAnn\n".bytes
  Stdin.after(1s, "{only_ann}qn")
  expect main() == 0
  expect Log.lines.has("Not saved: Select the records where {heading} is \"Ann\".{about_blanks}")
}

test "the start is refused if a list's name leads to the table, the condition or the other list" {
  run_as_written()
  file_details.make_symlink("people.csv", "soft.csv")
  file_details.make_hard_link("people.csv", "hard.csv")
  file_details.make_symlink("mailing.json", "condition.csv")
  file_details.make_symlink("other.csv", "near.csv")
  file_details.make_symlink("near.csv", "far.csv")
  file_details.make_symlink(".", "here")
  if each(true, false) {
    io.save("mailing.json", saved.encode(:group(:all_of, []), []))
    io.save("other.csv", "a letter")
  }

  (name, reason) = each(
    ("people.csv", "the table"),
    ("soft.csv", "the table"),
    ("hard.csv", "the table"),
    ("mailing.json", "the condition's file"),
    ("condition.csv", "the condition's file"),
    ("other.csv", "the other list"),
    ("./other.csv", "the other list"),
    ("here/other.csv", "the other list"),
    ("far.csv", "the other list"),
  )
  (one, other) = each(("--selected", "--undecided"), ("--undecided", "--selected"))
  Env.arguments = ["people.csv", "mailing.json", one, name, other, "other.csv"]
  before = copy Fs.files
  Stdin.after(1s, "wosq")
  expect main() == 1 and Fs.files == before
  expect Log.lines.any(line => line.contains("leads to {reason}"))
}

test "the lists go to the files that the options name" {
  run_as_written()
  Env.arguments = [
    "--undecided", "maybe.csv", "people.csv", "mailing.json", "--selected", "yes.csv",
  ]
  Stdin.after(1s, add_test(people, "age", "is", "34") + "wsq")
  expect main() == 0
  expect Fs.files["yes.csv"] == "name,age\nAnn,34\n".bytes
  expect Fs.files["maybe.csv"] == "name,age,why undecided\nBob,,no age\n".bytes
}

test "o answers a warning after a second, and not before" {
  run_as_written()
  Env.arguments = ["people.csv", "mailing.json", "--selected", "yes.csv"]
  io.save("yes.csv", "old")
  delay = each(0ms, 990ms, 1010ms)
  Stdin.after(1s, "w")
  Stdin.after(1s + delay, "o")
  Stdin.after(5s, "qn")
  expect main() == 0 and (io.read_text("yes.csv") == "old") == (delay < 1s)
}
