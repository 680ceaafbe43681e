// What a cell holds, or what a test compares it with.
import time
import unicode

// A decimal number, exact at any length. `whole` has no leading zeros, `fraction` has no trailing
// ones, and zero isn't negative, so that equal numbers have equal fields.
type Number { is_negative: Bool, whole: Text, fraction: Text }

type Quantity = number(Number) | date(time.Date)

pub type Value { pub readonly text: Text, key: Text, quantity: Quantity? }

pub type Order = less | equal | greater

// Returns none for a blank, which is nothing or only spaces. Each run of spaces or line breaks
// becomes one space, so that any cell can be typed on one line.
pub fn Value.read(written: Str) -> Value? {
  text = unicode.words(written).join(" ")
  if text.is_empty() { return none }
  Value { text, key: unicode.name_key(text), quantity: read_quantity(text) }
}

fn read_quantity(text: Str) -> Quantity? {
  if time.Date.read(text) is some(date) { return :date(date) }
  :number(try read_number(text))
}

fn read_number(text: Str) -> Number? {
  (before, after) = (text.strip_prefix("-") else text.trim_prefix("+")).cut('.')
  decimals = after else ""
  if before.is_empty() and decimals.is_empty() { return none }
  if not (is_digits(before) and is_digits(decimals)) { return none }

  (_, whole) = unicode.split_prefix_where(before, c => c == '0')
  (fraction, _) = unicode.split_suffix_where(decimals, c => c == '0')
  is_zero = whole.is_empty() and fraction.is_empty()
  Number { is_negative: text.starts_with("-") and not is_zero, whole, fraction }
}

fn is_digits(text: Str) -> Bool { text.bytes.all(byte => byte.is_digit()) }

pub fn Value.is_number(self) -> Bool { @quantity is some(:number(_)) }

pub fn Value.is_date(self) -> Bool { @quantity is some(:date(_)) }

// Capitals don't matter, and nor does the way that a number is written.
pub fn Value.is_same_as(self, other: Value) -> Bool {
  @key == other.key or @compare(other) == :equal
}

pub fn Value.contains(self, part: Value) -> Bool { @key.contains(part.key) }

pub fn Value.starts_with(self, start: Value) -> Bool { @key.starts_with(start.key) }

// Returns none unless both are numbers or both are dates.
pub fn Value.compare(self, other: Value) -> Order? {
  if @quantity is some(:number(a)) and other.quantity is some(:number(b)) {
    return compare_numbers(a, b)
  }

  if @quantity is some(:date(a)) and other.quantity is some(:date(b)) {
    return if a == b { :equal } else if a < b { :less } else { :greater }
  }

  none
}

fn compare_numbers(a: Number, b: Number) -> Order {
  if a == b { return :equal }
  is_less = match (a.is_negative, b.is_negative) {
    (false, false) => is_nearer_zero(a, b)
    (true, true) => is_nearer_zero(b, a)
    else => a.is_negative
  }

  if is_less { :less } else { :greater }
}

fn is_nearer_zero(a: Number, b: Number) -> Bool {
  if a.whole.size != b.whole.size { return a.whole.size < b.whole.size }
  if a.whole != b.whole { a.whole < b.whole } else { a.fraction < b.fraction }
}
