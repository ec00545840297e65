// Where a board is: its bay, however that's spelled, and its height from the floor.
import unicode
import ./input { Millimeters }

// The spelling is the one on the board's line, and is only for printing. So to tell whether two
// boards are in one place, compare their bays and heights, and not whole Locations.
pub type Location {
  pub readonly bay: Bay,
  pub readonly bay_spelling: Text,
  pub readonly height: Millimeters,
}

pub fn Location.new(bay_spelling: Str, height: Millimeters) -> Location {
  Location { bay: Bay(bay_spelling), bay_spelling, height }
}

// Only this module can make one, so bays are never compared or sorted by their spelling.
pub type Bay { pub readonly key: Text }

// Invisible characters go first, since one could keep a letter and its accent apart.
fn Bay.new(spelling: Str) -> Bay {
  var visible = ""
  for c in spelling.chars {
    if not is_invisible(c) { visible.push_char(c) }
  }

  Bay { key: unicode.name_key(visible) }
}

fn is_invisible(c: Char) -> Bool {
  unicode.is_default_ignorable(c) or unicode.category(c) is :control
}

expect Bay("\u{200e}A\u{1}\u{7f}") == Bay("a")

test "bays that look different are different" {
  spellings: List<Text> = ["Cafe", "Café", "Cafè", "A2", "A²", "A-2", "A02", "Ａ2", "\u{200b}"]
  expect Set.of(spellings.map(spelling => Bay(spelling))).size == spellings.size
}
