// What a terminal sends for each key, and the keys that make a test.
import /src/sheet { Sheet }
import ./examples { people }

pub const up = "\x1b[A"
pub const down = "\x1b[B"
pub const right = "\x1b[C"
pub const left = "\x1b[D"
pub const home_key = "\x1b[H"
pub const end_key = "\x1b[F"
pub const page_up = "\x1b[5~"
pub const page_down = "\x1b[6~"
pub const space = " "
pub const enter = "\r"
pub const tab = "\t"
pub const escape = "\x1b"
pub const backspace = "\x7f"
pub const delete = "\x1b[3~"
pub const ctrl_c = "\x03"

// This is Ctrl-U.
const clear_line = "\x15"

// The dialog's menu, in the order that it should have.
const comparisons: List<Text> = [
  "is", "is not", "contains", "starts with", "is less than", "is at most", "is more than",
  "is at least", "is blank", "is filled in",
]

// Makes a test on one of the table's columns, and leaves it held.
pub fn hold_test(table: Str, column: Str, comparison: Str, value: Str? = none) -> Text {
  typing = if value is some(text) { "{text}{enter}" } else { "" }
  "n{pick_column(table, column)}{pick(comparisons, comparison)}{typing}"
}

// Makes a test, and drops it where it starts.
pub fn add_test(table: Str, column: Str, comparison: Str, value: Str? = none) -> Text {
  hold_test(table, column, comparison, value) + space
}

// Fills in the dialog from its first step, over whatever it held.
pub fn refill_dialog(table: Str, column: Str, comparison: Str, value: Str? = none) -> Text {
  typing = if value is some(text) { "{clear_line}{text}{enter}" } else { "" }
  "{home_key}{pick_column(table, column)}{home_key}{pick(comparisons, comparison)}{typing}"
}

pub fn pick_column(table: Str, column: Str) -> Text {
  sheet = Sheet.read(table) catch _ { panic("the table doesn't open") }
  pick(sheet.columns, column)
}

// Goes down from the top of a menu to this item, and chooses it.
fn pick(menu: [Text], item: Str) -> Text {
  at = menu.find_where(one => one == item) else panic("the menu has no {item}")
  down.repeat(at) + enter
}

pub const hold_retired: Text = hold_test(people, "age", "is at least", "65")
pub const add_in_leeds: Text = add_test(people, "city", "is", "Leeds")
