import file_details
import sim
import system { FakeDisk }
import tasks
import ./reserved { Reserved }
import ./samples { a, all_of, b, c }

with Fs, Disk, FileInfo, FileControl = FakeDisk.new()

const source = "a,b,c\n1,0,\n0,1,1\n,,0\n"

type Office { sheet: Sheet, condition_file: ConditionFile, lists: ListFiles }

fn Office.new() -> Office {
  io.save("people.csv", source)
  sheet = Sheet.read(source)
  var condition_file =
    ConditionFile.open("mailing.json", "mailing.json", "people.csv", sheet.columns)
  condition_file.save(all_of([]), sheet.columns)
  files = [
    ListFile.new(:selected, "yes.csv", "yes.csv"),
    ListFile.new(:undecided, "maybe.csv", "maybe.csv"),
  ]
  Office {
    lists: ListFiles.open(files, io.open("people.csv"), condition_file),
    sheet,
    condition_file,
  }
}

fn Office.write(edit self, condition: Condition, overwrites: Bool = false) -> List<Outcome> {
  @lists.write(@sheet, condition, @condition_file, overwrites)
}

// Returns the names of the files that are in the way of a write, which has to fail for that reason.
fn Office.stops_at(edit self, condition: Condition, overwrites: Bool = false) -> List<Text> {
  expect @write(condition, overwrites) fails InTheWay {}
  @lists.names_in_the_way()
}

// Returns whether each list was written.
fn Office.try_writing(edit self, condition: Condition) -> List<Bool> {
  outcomes = @write(condition) catch _ { return [false, false] }
  outcomes.map(outcome => outcome is :wrote(_))
}

fn on_disk() -> List<Text> { [io.read_text("yes.csv"), io.read_text("maybe.csv")] }

const for_a: List<Text> = ["a,b,c\n1,0,\n", "a,b,c,why undecided\n,,0,no a\n"]
const for_b: List<Text> = ["a,b,c\n0,1,1\n", "a,b,c,why undecided\n,,0,no b\n"]
const for_c: List<Text> = ["a,b,c\n0,1,1\n", "a,b,c,why undecided\n1,0,,no c\n"]

test "a list replaces what this run wrote, or the same bytes, and nothing else" {
  var office = Office.new(), later = Office.new()
  _ = office.write(a)
  _ = office.write(b)
  expect on_disk() == for_b
  expect later.stops_at(a) == ["yes.csv", "maybe.csv"]
  expect later.stops_at(c) == ["maybe.csv"]
  expect later.try_writing(b) == [true, true] and on_disk() == for_b

  // This run wrote that too, but not last.
  io.save("maybe.csv", each(for_a[1], ""))
  expect office.stops_at(c) == ["maybe.csv"]
}

test "an overwrite replaces only what the write before it stopped at" {
  var office = Office.new()
  io.save("yes.csv", "a letter")
  expect office.stops_at(a, overwrites: each(true, false)) == ["yes.csv"]
  io.save("yes.csv", "a longer letter")
  expect office.stops_at(a, overwrites: true) == ["yes.csv"]
  io.save("maybe.csv", "a longer letter")
  expect office.stops_at(a, overwrites: true) == ["yes.csv", "maybe.csv"]
  expect on_disk() == ["a longer letter", "a longer letter"]

  _ = office.write(a, overwrites: true)
  expect on_disk() == for_a and office.lists.names_in_the_way().is_empty()
  io.save("yes.csv", "a longer letter")
  expect office.stops_at(a, overwrites: true) == ["yes.csv"]
}

fn mode_of(path: Path) -> Int {
  (file_details.metadata(path, true) else panic("it's missing")).mode & 0o777
}

test "a new list can be read only by its owner, and an old one keeps its permissions" {
  var office = Office.new()
  _ = office.write(a)
  expect mode_of("yes.csv") == 0o600 and mode_of("maybe.csv") == 0o600
  file_details.chmod("yes.csv", 0o664)
  _ = office.write(b)
  expect mode_of("yes.csv") == 0o664 and on_disk() == for_b
}

test "nothing is written once a list's name leads to another of the files" {
  var office = Office.new()
  (target, reserved): (Path, Reserved) =
    each(("people.csv", :table), ("mailing.json", :condition), ("yes.csv", :other_list))
  if each(true, false) {
    file_details.make_symlink(target, "maybe.csv")
  } else if reserved == :other_list {
    io.save(target, for_a[0])
    file_details.make_hard_link(target, "maybe.csv")
  } else if each(true, false) {
    file_details.make_hard_link(target, "maybe.csv")
  } else {
    io.rename(target, "maybe.csv")
  }

  before = copy Fs.files
  for overwrites in [false, true] {
    expect office.write(a, overwrites) fails :leads_to("maybe.csv", found) and found == reserved
  }

  expect Fs.files == before
}

test "a renamed table is left alone, even if it's just like a list that this run wrote" {
  var office = Office.new()
  _ = office.write(all_of([]))
  io.rename("people.csv", "yes.csv")
  if each(true, false) { io.save("people.csv", "a newer export") }
  expect office.write(a) fails :leads_to("yes.csv", :table)
  expect io.read_text("yes.csv") == source
}

test "a list with every record isn't taken for the table once that has gone" {
  var office = Office.new()
  _ = office.write(all_of([]))
  io.remove("people.csv")
  expect office.try_writing(a) == [true, true] and on_disk() == for_a
}

type Name = table | condition | selected | undecided

table path_of(name: Name) -> Path {
  :table     => "people.csv"
  :condition => "mailing.json"
  :selected  => "yes.csv"
  :undecided => "maybe.csv"
}

// What someone else does to a file. A swap puts a new file in its place, as many editors do.
type Meddling = touch | append | swap | save_condition | remove | rename(Name) | link(Name)
type Meddlings = List<(Name, Meddling)> where it.size <= 4
type Rounds = List<Meddlings> where it.size <= 4

// This may be for another table's columns.
fn colleagues_save() -> Text { saved.encode(all_of([b]), ["x", "y"]) }

fn meddle(path: Path, meddling: Meddling) {
  later = system.FileTime.from_seconds(1_900_000_000)
  match meddling {
    :touch => file_details.set_times(path, later, later)
    :append => io.append_lines(path, "\n")
    :swap => io.save(path, "a newer export")
    :save_condition => io.save(path, colleagues_save())
    :remove => io.remove(path)
    :rename(to) => io.rename(path, path_of(to))
    :link(at) => file_details.make_hard_link(path, path_of(at))
  }
}

test "whatever is done to the files, a list replaces anything but the table or a condition" (
  rounds: Rounds,
) {
  var office = Office.new()
  conditions = [io.read_text("mailing.json"), colleagues_save()]
  file_details.make_hard_link("people.csv", "opened.csv")  // This follows the table anywhere.
  for meddlings in rounds {
    for (name, meddling) in meddlings {
      meddle(path_of(name), meddling) catch io.Error { reason: :missing | :exists, .. } {}
    }

    var is_reserved = io.is_same_file("yes.csv", "maybe.csv")
    for path in [path_of(:selected), path_of(:undecided)] {
      text = io.read_text(path) catch io.Error { reason: :missing, .. } { continue }
      if conditions.any(one => one.trim() == text.trim())
          or io.is_same_file(path, "opened.csv")
          or io.is_same_file(path, "people.csv")
          or io.is_same_file(path, "mailing.json") {
        is_reserved = true
      }
    }

    before = copy Fs.files
    _ = office.try_writing(a)
    if is_reserved {
      expect office.write(a, overwrites: true) fails :leads_to(_, _)
      expect Fs.files == before
    } else {
      _ = office.write(a, overwrites: true)
      expect on_disk() == for_a
    }
  }
}

test "a folder or a pipe in a list's place stops both lists" {
  var office = Office.new()
  if each(true, false) {
    io.make_folders("maybe.csv")
  } else {
    file_details.make_pipe("maybe.csv", 0o600)
  }

  expect office.write(a) fails :disk(io.Error { reason: :is_folder | :not_file, .. })
  expect not io.exists("yes.csv")
}

test "whatever fails, each list is the old one or the new, and the new if it was written" {
  var office = Office.new()
  _ = office.write(a)
  was_written = simulate(() => office.try_writing(b))
  Disk.restart(Sim.below(9))
  for at, text in on_disk() {
    expect text == for_b[at] or (not was_written[at] and text == for_a[at])
  }

  expect io.read_text("people.csv") == source
  expect office.lists.freshness(office.sheet, a) == :out_of_date
  expect (office.lists.freshness(office.sheet, b) == :up_to_date) == (was_written == [true, true])
}

test "of several copies that write at once, none replaces another's list" {
  start = Office.new()
  conditions = [a, b]
  results = simulate(only: [], () => tasks.map(conditions, condition => {
    var office = copy start
    office.try_writing(condition)
  }))

  for at, text in on_disk() {
    expect results[0][at] != results[1][at]
    expect text == if results[0][at] { for_a[at] } else { for_b[at] }
  }
}
