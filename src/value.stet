// What a cell holds, or what a test compares it with.
import time
import unicode

// A decimal number, exact at any length. `whole` has no leading zeros, `fraction` has no trailing
// ones, and zero isn't negative, so that equal numbers have equal fields.
type Number { is_negative: Bool, whole: Text, fraction: Text }

type Quantity = number(Number) | date(time.Date)

pub type Value { pub readonly text: Text, key: Text, quantity: Quantity? }

pub type Order = less | equal | greater

// A blank is nothing, or only spaces.
pub fn is_blank(written: Str) -> Bool { unicode.trim(written).is_empty() }

// Returns none for a blank. Each run of spaces or line breaks becomes one space, so that any cell
// can be typed on one line.
pub fn Value.read(written: Str) -> Value? {
  if is_blank(written) { return none }
  text = unicode.words(written).join(" ")
  Value { text, key: unicode.name_key(text), quantity: read_quantity(text) }
}

fn read_quantity(text: Str) -> Quantity? {
  if time.Date.read(text) is some(date) { return :date(date) }
  :number(try read_number(text))
}

fn read_number(text: Str) -> Number? {
  (before, after) = (text.strip_prefix("-") else text.trim_prefix("+")).cut('.')
  decimals = after else ""
  if before.is_empty() and decimals.is_empty() { return none }
  if not (is_digits(before) and is_digits(decimals)) { return none }

  (_, whole) = unicode.split_prefix_where(before, c => c == '0')
  (fraction, _) = unicode.split_suffix_where(decimals, c => c == '0')
  is_zero = whole.is_empty() and fraction.is_empty()
  Number { is_negative: text.starts_with("-") and not is_zero, whole, fraction }
}

fn is_digits(text: Str) -> Bool { text.bytes.all(byte => byte.is_digit()) }

pub fn Value.is_number(self) -> Bool { @quantity is some(:number(_)) }

pub fn Value.is_date(self) -> Bool { @quantity is some(:date(_)) }

// Only numbers and dates can be put in order.
pub fn Value.has_order(self) -> Bool { @quantity is not none }

// Capitals don't matter, and nor does the way that a number is written.
pub fn Value.is_same_as(self, other: Value) -> Bool {
  if not @has_order() and not other.has_order() { return @key == other.key }
  @compare(other) == :equal
}

// Capitals don't matter here either, but 85.0 isn't 85.
pub fn Value.is_spelled_as(self, other: Value) -> Bool { @key == other.key }

pub fn Value.contains(self, part: Value) -> Bool { @key.contains(part.key) }

pub fn Value.starts_with(self, start: Value) -> Bool { @key.starts_with(start.key) }

// Returns none unless both are numbers or both are dates.
pub fn Value.compare(self, other: Value) -> Order? {
  if @quantity is some(:number(a)) and other.quantity is some(:number(b)) {
    return compare_numbers(a, b)
  }

  if @quantity is some(:date(a)) and other.quantity is some(:date(b)) {
    return if a == b { :equal } else if a < b { :less } else { :greater }
  }

  none
}

fn compare_numbers(a: Number, b: Number) -> Order {
  if a == b { return :equal }
  is_less = match (a.is_negative, b.is_negative) {
    (false, false) => is_nearer_zero(a, b)
    (true, true) => is_nearer_zero(b, a)
    else => a.is_negative
  }

  if is_less { :less } else { :greater }
}

fn is_nearer_zero(a: Number, b: Number) -> Bool {
  if a.whole.size != b.whole.size { return a.whole.size < b.whole.size }
  if a.whole != b.whole { a.whole < b.whole } else { a.fraction < b.fraction }
}

// How a cell stands beside a value. The first three are for two numbers, or two dates.
pub type Standing = below | level | above | same_text | unrelated

pub spec fn standing_of(cell: Value, value: Value) -> Standing {
  match cell.compare(value) {
    some(:less) => :below
    some(:equal) => :level
    some(:greater) => :above
    none => if cell.is_same_as(value) { :same_text } else { :unrelated }
  }
}

const first_day = time.Date { year: 0, month: 1, day: 1 }
const last_day = time.Date { year: 9999, month: 12, day: 31 }

// Returns each way that one cell could stand beside `a` and beside `b`, in any table.
pub fn possible_standings(a: Value, b: Value) -> List<(Standing, Standing)> {
  // That some cell does stand in each of these ways is only tested.
  claim every cell: Value { result.has((standing_of(cell, a), standing_of(cell, b))) }

  match a.compare(b) {
    some(:less) => standings_beside_rising(a, b)
    some(:greater) => standings_beside_rising(b, a).map(((to_b, to_a)) => (to_a, to_b))
    _ if a.is_same_as(b) => standings_beside(a).map(to_both => (to_both, to_both))
    else => standings_beside(a).map(to_a => (to_a, Standing.unrelated))
      + standings_beside(b).map(to_b => (Standing.unrelated, to_b))
  }
}

fn standings_beside(value: Value) -> List<Standing> {
  if not value.has_order() { return [:unrelated, :same_text] }
  var found: List<Standing> = [:unrelated, :level]
  if has_room_below(value) { found.push(:below) }
  if has_room_above(value) { found.push(:above) }
  found
}

fn standings_beside_rising(low: Value, high: Value) -> List<(Standing, Standing)> {
  var found: List<(Standing, Standing)> = [
    (:unrelated, :unrelated),
    (:level, :below),
    (:above, :level),
  ]
  if has_room_below(low) { found.push((:below, :below)) }
  if has_room_between(low, high) { found.push((:above, :below)) }
  if has_room_above(high) { found.push((:above, :above)) }
  found
}

// Numbers can have any length, so it's only dates that run out.
fn has_room_below(value: Value) -> Bool {
  some(:date(date)) = value.quantity else return true
  first_day < date
}

fn has_room_above(value: Value) -> Bool {
  some(:date(date)) = value.quantity else return true
  date < last_day
}

fn has_room_between(low: Value, high: Value) -> Bool {
  some(:date(earlier)) = low.quantity else return true
  some(:date(later)) = high.quantity else return true
  earlier.day_number() + 1 < later.day_number()
}
