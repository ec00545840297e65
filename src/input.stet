// What the pack list and the drawings have in common: lengths, and mistakes on a line.

// A kilometer. It's far beyond any shelf, and keeps sums of lengths from overflowing.
pub const max_millimeters = 1_000_000

pub type Millimeters = Int where 1 <= it <= max_millimeters

pub data Mistake { line: Int, message: Text }

// `what` names the length in the message, as in "the width".
pub fn parse_millimeters(text: Str, what: Str, line: Int) -> Millimeters {
  if text.parse_digits(10) is some(number) and Millimeters.of(number) is some(length) {
    return length
  }

  range = "from 1 to {max_millimeters}"
  fail Mistake { line, message: "{what} must be whole millimeters {range}, not '{text}'" }
}

expect parse_millimeters("1", "it", 7) == 1
expect parse_millimeters("1000000", "it", 7) == 1_000_000

test "a length is a whole number in range" {
  text = each("", "0", "-5", "7.5", "7cm", "1000001", "99999999999999999999")
  expect parse_millimeters(text, "it", 7) fails Mistake { line: 7, .. }
}
