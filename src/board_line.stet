// Reads a board's line, which may end with a location, as in "depth 400, bay A, height 1200 ===".
import unicode
import ./input { Mistake, parse_millimeters }
import ./location { Location }
import ./shelf { Fixture }

pub const example = "=== Top: width 900, headroom 320, depth 400 ==="

pub fn parse(written: Str, line: Int) -> Fixture {
  text = unicode.trim(written)
  if not text.ends_with("=") { fail malformed(line) }  // Its last number may have been cut short.
  (label, some(measurements)) = text.trim_chars("=").cut_last(':') else fail malformed(line)
  name = unicode.words(label).join(" ")
  if name.is_empty() { fail malformed(line) }
  if has_measurements(name) {
    fail Mistake { line, message: "a line has one board, with one set of measurements" }
  }

  spaced = measurements.replace(",", " ")
  words = unicode.words(spaced)
  ["width", width, "headroom", headroom, "depth", depth, ..] = words else fail malformed(line)

  Fixture {
    name,
    width: parse_millimeters(width, "the width", line),
    headroom: parse_millimeters(headroom, "the headroom", line),
    depth: parse_millimeters(depth, "the depth", line),
    location: parse_location(words[6..], line),
  }
}

// `words` are those that follow the depth.
fn parse_location(words: [Str], line: Int) -> Location? {
  match words {
    [] => none
    ["bay", spelling, "height", height] => {
      Location(spelling, parse_millimeters(height, "the height", line))
    }
    ["bay" | "height", ..] => fail Mistake {
      line,
      message: "give a one-word bay and a height, like this: bay A, height 1200",
    }
    else => fail malformed(line)
  }
}

fn malformed(line: Int) -> Mistake {
  Mistake { line, message: "a board is drawn like this: {example}" }
}

// A name may have colons, but a measurement after one means that it has swallowed another board.
fn has_measurements(name: Str) -> Bool {
  (_, some(rest)) = name.cut(':') else return false
  rest.lower_ascii().replace(",", " ").split(':').any(part => {
    unicode.words(part) is ["width" | "headroom" | "depth", length, ..] and length[0].is_digit()
  })
}
