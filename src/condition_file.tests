import sim
import system { FakeDisk }
import tasks
import ./samples { a, all_of, b, c }

with Fs, Disk, FileInfo, FileControl = FakeDisk.new()

const columns: List<Text> = ["a", "b", "c"]

fn opened() -> ConditionFile {
  ConditionFile.open("mailing.json", "mailing.json", "people.csv", columns)
}

// Returns false if it couldn't be saved.
fn is_saved(edit file: ConditionFile, condition: Condition) -> Bool {
  file.save(condition, columns) catch _ { return false }
  true
}

fn opened_with(condition: Condition) -> ConditionFile {
  var file = opened()
  file.save(condition, columns)
  opened()
}

test "whatever fails, the file opens as the old condition or the new, and the new if it was saved" {
  var file = opened_with(all_of([a]))
  was_saved = simulate(() => is_saved(edit file, all_of([b])))
  Disk.restart(Sim.below(9))
  expect file.condition == opened().condition or not file.holds(file.condition)
  expect opened().condition == all_of([b]) or (not was_saved and opened().condition == all_of([a]))
}

test "of several copies that save at once, just one succeeds, and the file is that one's" {
  start = if each(true, false) { opened_with(all_of([])) } else { opened() }
  conditions = [all_of([a]), all_of([b]), all_of([c])]
  saves = simulate(only: [], () => tasks.map(conditions, condition => {
    var file = copy start
    is_saved(edit file, condition)
  }))

  expect saves.count(succeeded => succeeded) == 1
  expect opened().condition == conditions[saves.find(true) else panic("nobody saved")]
}

test "each change by someone else gets a warning of its own" {
  var file = opened_with(all_of([a]))
  for other in [saved.encode(all_of([c]), ["x", "y", "z"]), saved.encode(all_of([c]), columns)] {
    Fs.files["mailing.json"] = copy other.bytes
    expect file.save(all_of([b]), columns, overwrites: each(true, false)) fails InTheWay {}
    expect Fs.files["mailing.json"] == other.bytes
  }

  file.save(all_of([b]), columns, overwrites: true)
  expect opened().condition == all_of([b])
}

test "a file that isn't a condition is left alone, and the save works once it's moved" {
  var file = opened_with(all_of([a]))
  other = each("a letter", "a,b,c\n1,0,1\n", `{"name": "Ann"}`, "")
  Fs.files["mailing.json"] = copy other.bytes
  for _ in 0..3 {
    expect file.save(all_of([a]), columns, overwrites: true) fails :not_a_condition
  }

  expect Fs.files["mailing.json"] == other.bytes and not file.holds(all_of([a]))

  io.rename("mailing.json", "other")
  expect is_saved(edit file, all_of([a])) and opened().condition == all_of([a])
}

test "there's no warning if nothing would be lost" {
  var file = opened_with(all_of([a]))
  if each(true, false) { io.remove("mailing.json") } else { _ = opened_with(all_of([b])) }
  expect is_saved(edit file, all_of([b])) and opened().condition == all_of([b])
}
