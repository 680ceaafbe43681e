fn value(text: Str) -> Value { Value.read(text) else panic("that's a blank") }

fn order(a: Str, b: Str) -> Order? { value(a).compare(value(b)) }

test "nothing but spaces is a blank" { expect Value.read(each("", " ", "\t\n", "\u{a0}")) is none }

test "capitals, outer spaces and the form of a number don't matter" {
  expect value(" MÜLLER ").is_same_as(value("Mu\u{308}ller"))
  expect value("10").is_same_as(value(each("10.00", "+10", "010", "10.")))
  expect value("0").is_same_as(value("-0.0"))
  expect not value("Muller").is_same_as(value("Müller"))
  expect not value("10").is_same_as(value(each("1", "100", "-10", "ten")))
}

test "numbers are exact at any length" {
  expect order("9", "10") == :less and order(".5", "0.45") == :greater
  expect order("123456789012345678901234567890", "123456789012345678901234567891") == :less
  expect order("0.1", "0.10000000000000000000001") == :less
}

fn as_hundredths(n: Int) -> Text {
  "{if n < 0 { "-" } else { "" }}{n.abs() / 100}.{(n.abs() % 100).zero_pad(2)}"
}

test "numbers are in the same order as integers" (a: i32, b: i32) {
  expected: Order = if a < b { :less } else if a == b { :equal } else { :greater }
  expect order("{a}", "{b}") == expected
  expect order(as_hundredths(a), as_hundredths(b)) == expected
}

test "dates are in order, and nothing else is" {
  expect order("2026-12-31", "9999-01-01") == :less
    and order("2026-02-01", "2026-01-31") == :greater
  expect order("2026-02-01", "2026-02-01") == :equal
  expect order("2026-02-01", each("2026", "2026-02-30", "01/02/2026")) is none
  expect order(each("n/a", "-", ".", "--1", "-+1", "1.2.3", "1,200", "1e3", "£5"), "5") is none
}

// This is why `is_same_as` needn't look at the spelling of a number or a date.
test "ignoring capitals never turns other text into a number or a date" {
  for code in 0..=0x10ffff {
    character = Char.of(u32(code)) else continue
    if character.is_space() or character is '0'..='9' | '+' | '-' | '.' { continue }
    expect not unicode.name_key("{character}").bytes.all(byte => "0123456789+-.".has(byte))
  }
}
