import unicode
import ./location { Location }
import ./packs { Pack }
import ./samples { all_pictures, jam, oats, tea }
import ./stack { Stack }

const cheese = Pack { ..jam, code: "KÄSE" }
const matcha = Pack { ..tea, code: "抹茶" }
const catalog: Catalog = Map.of([jam, oats, tea, cheese, matcha], pack => (pack.code, pack))
const board = "=== Top: width 900, headroom 320, depth 400 ==="

fn stack_of(packs: [Pack]) -> Item { :stack(Stack { packs: copy packs }) }

fn items_in(rows: Str) -> List<Item> { parse("{rows}\n{board}", catalog)[0].items }

fn mistake_in(text: Str) -> Text {
  _ = parse(text, catalog) catch e { return "{e.line}: {e.message}" }
  "no mistake"
}

test "each board carries the rows above it" {
  text =
    "# Spring\r\n\r\nTEA [40] OAT\r\n{board}\r\n= Bay 2:  low: width 3 headroom 2 depth 1 =\r\n"
  expect parse(text, catalog) == [
    DrawnShelf {
      line: 4,
      fixture: Fixture { name: "Top", width: 900, headroom: 320, depth: 400 },
      items: [stack_of([tea]), :gap(40), stack_of([oats])],
    },
    DrawnShelf {
      line: 5,
      fixture: Fixture { name: "Bay 2: low", width: 3, headroom: 2, depth: 1 },
      items: [],
    },
  ]
}

test "a code sits on the one that starts in its column" {
  rows = """
                 JAM
    TEA          TEA
    TEA TEA [40] OAT
    """
  expect items_in(rows)
    == [stack_of([tea, tea]), stack_of([tea]), :gap(40), stack_of([oats, tea, jam])]
}

test "spaces between codes take no room on the shelf" {
  expect items_in("  TEA        OAT\t") == items_in("TEA OAT")
}

test "columns are counted as they look on screen" {
  expect items_in("          JAM\nKÄSE\u{a0}抹茶 OAT")
    == [stack_of([cheese]), stack_of([matcha]), stack_of([oats, jam])]
}

test "a pack can't float" {
  rows = each("    JAM\nTEA", "    JAM\nTEA  OAT", "    JAM\nTEA [9]", "    JAM\nTEA\nTEA OAT")
  expect mistake_in("{rows}\n{board}")
    == "1: JAM in column 5 sits on nothing. Line its first letter up with a code below"
}

test "a mistake in the goods is reported with its line" {
  expect mistake_in("\ntea\n{board}") == "2: tea isn't in the pack list"
  expect mistake_in("[5]\nTEA\n{board}") == "1: a gap belongs in the bottom row"
  expect mistake_in("[5 ]\n{board}") == "1: a gap is drawn like [40], not '[5'"
  expect mistake_in("[0]\n{board}")
    == "1: a gap must be whole millimeters from 1 to 1000000, not '0'"
  expect mistake_in("TEA\tOAT\n{board}") == "1: line codes up with spaces, since tabs vary in width"
}

test "a mistake in the boards is reported with its line" {
  expect mistake_in("# Nothing") == "1: there are no shelves. Draw one like this: {board}"
  expect mistake_in("{board}\nTEA") == "2: these goods need a board below them: {board}"
  expect mistake_in("{board}\n{board}") == "2: there's already a shelf named Top"
  malformed = each("=====", "= : width 1 headroom 1 depth 1 =", "= A: width 1 depth 1 =")
  expect mistake_in(malformed) == "1: a board is drawn like this: {board}"
}

test "a board is read as it's written, or refused if its line has more measurements" {
  name = each("Top", "Bay 2: 3", "Half width 2", "Bay 2: depth trial", "Eye level = buy level")
  expect parse("= {name}: width 1, headroom 2, depth 3 =", catalog)[0].fixture
    == Fixture { name, width: 1, headroom: 2, depth: 3 }

  first = each(" width 1, headroom 2, depth 3", "depth,3 width,1", " Headroom\u{a0}20cm")
  between = each(" === === Right", " | Right", " === # was", "")
  line = "= {name}:{first}{between}: width 4, headroom 5, depth 6 ="
  expect mistake_in(line) == "1: a line has one board, with one set of measurements"
}

const sizes = "width 1, headroom 2, depth 3"

test "a board may end with a bay and a height" {
  spelling = each("A", "a", "12", "Süd-2", "height", "=")
  ending = each(", bay {spelling}, height 1200 ===", " bay\u{a0}{spelling},height 1200=")
  found = parse("= Top: {sizes}{ending}", catalog)[0].fixture.location
  expect found == Location(spelling, 1200)
  expect found?.bay_spelling == spelling and found?.height == 1200
}

test "a bay or a height in a shelf's name is only part of the name" {
  name = each("Aisle 3: bay 2", "Top: height 1200", "Top: bay A, height 1200")
  expect parse("= {name}: {sizes} =", catalog)[0].fixture
    == Fixture { name, width: 1, headroom: 2, depth: 3 }
}

test "a location is one word for the bay, and then a height" {
  ending = each(
    "bay A",
    "height 5",
    "height 5, bay A",
    "bay, height 5",
    "bay A B, height 5",
    "bay A,B, height 5",
    "bay A, height 5 mm",
  )
  expect mistake_in("= Top: {sizes}, {ending} =")
    == "1: give a one-word bay and a height, like this: bay A, height 1200"
}

test "a bay has no colon, a height is a length, and nothing else may end a board" {
  expect mistake_in("= Top: {sizes}, bay A:1, height 5 =")
    == "1: a line has one board, with one set of measurements"
  expect mistake_in("= Top: {sizes} mm =") == "1: a board is drawn like this: {board}"
  height = each("0", "-5", "1.5", "1000001")
  expect mistake_in("= Top: {sizes}, bay A, height {height} =")
    == "1: the height must be whole millimeters from 1 to 1000000, not '{height}'"
}

test "the first board that's unlike the drawing's first is reported" {
  located = "{sizes}, bay A, height 5"
  advice = "Give them for every board or for none"
  expect mistake_in("= A: {located} =\n= B: {located} =\nJAM\n= C: {sizes} =\n= D: {sizes} =")
    == "4: shelf A has a bay and a height, but shelf C doesn't. {advice}"
  expect mistake_in("= A: {sizes} =\n= B: {located} =\n= C: {located} =")
    == "2: shelf B has a bay and a height, but shelf A doesn't. {advice}"
}

test "a drawing that's cut anywhere is refused, or gives its first shelves unchanged" {
  location = each("", ", bay A, height 1200", ", bay =, height 1200")
  ending = each("=", " ===", " === \t\u{a0}\r")
  rest = "width 900, headroom 320, depth 400{location}{ending}"
  text = "JAM\nTEA [40] OAT\n=== Top: {rest}\n\n# Low\nKÄSE\n= Bay 2: eye = buy: {rest}\n"
  whole = parse(text, catalog)
  for (end, _) in unicode.char_indices(text) {
    shelves = parse(text[..end], catalog) catch _ { continue }
    expect whole.starts_with(shelves)
  }
}

test "a board's line that doesn't end with = is shown how a board is drawn" {
  whole = "=== Top: {sizes}, bay A, height 1200 "
  line = whole[..each(5..=whole.size)]
  expect mistake_in("TEA\n{line}\n{board}") == "2: a board is drawn like this: {board}"
}

// All of Unicode's line breaks but LF.
const unusual_breaks: List<Text> = ["\r", "\u{b}", "\u{c}", "\u{85}", "\u{2028}", "\u{2029}"]
const sample_lines: List<Text> = ["# Spring", "    ", "JAM", "TEA OAT", board, "# The end"]

test "two lines that an editor may show apart are never read as one" {
  at = each(1..sample_lines.size)
  text = sample_lines[..at].join("\n") + each(unusual_breaks) + sample_lines[at..].join("\n")
  expect mistake_in(text)
    == "{at}: this line has an unusual line break. End each line with LF or CR LF"
}

test "an extra break at either end of a line changes nothing" {
  extra = each(unusual_breaks)
  text = sample_lines.join(each("{extra}\n", "\n{extra}", "{extra}\r\n"))
  expect parse(text, catalog) == parse(sample_lines.join("\n"), catalog)
}

// An outline has a symbol for each line: r for a row, = for a board, # for a comment, _ for a
// blank.
fn draw_outline(outline: Str, blank: Str) -> Text {
  var text = ""
  for at, symbol in outline.bytes {
    text.add(match symbol {
      'r' => "JAM\n"
      '=' => "= {at}: width 1, headroom 1, depth 1 =\n"
      '#' => " # A note\n"
      else => "{blank}\n"
    })
  }

  text
}

test "in any order of lines, a shelf's rows make one stack unless a blank comes between them" {
  blank = each("", "  \t\r", "\u{a0}\u{c}")
  for outline in all_pictures("r=#_", 6) {
    text = draw_outline("{outline}=", blank)
    var above_blank = List<Int>()
    for at, symbol in outline.bytes {
      (between, next_row) = outline[at + 1..].cut('r')
      if symbol == 'r' and next_row is not none and between.has('_') and not between.has('=') {
        above_blank.push(at + 1)
      }
    }

    if above_blank.first() is some(line) {
      expect mistake_in(text).starts_with("{line}: there's a blank line between this row")
    } else {
      heights = outline.split('=').map(lines => lines.count("r"))
      shelves = parse(text, catalog)
      expect shelves.size == heights.size
      for at, height in heights {
        expect shelves[at].items
          == if height == 0 { [] } else { [stack_of(List.filled(height, jam))] }
      }
    }
  }
}

test "a forgotten board is reported even if the rows don't line up" {
  expect mistake_in("[5] TEA TEA\n\nJAM\n{board}").starts_with("1: there's a blank line")
}

test "of several mistakes, the first shelf's are reported first, and its goods last of those" {
  (first, located) = ("= A: {sizes} =", "= A: {sizes}, bay A, height 5 =")
  mistakes: List<(Text, Text)> = [
    ("EGG\n{first}\nTEA\rTEA\n=", "1: EGG isn't"),
    ("{first}\nEGG\n\nEGG\n=\r=", "5: this line has an unusual"),
    ("{first}\nEGG\n\nEGG\n=", "2: there's a blank line"),
    ("{first}\nEGG\n=", "3: a board is drawn"),
    ("{first}\nEGG\n{located}", "3: shelf A has a bay"),
    ("{first}\nEGG\n{first}", "3: there's already"),
    ("{first}\nEGG\n# a\rb", "3: this line has an unusual"),
  ]
  for (text, start) in mistakes { expect mistake_in(text).starts_with(start) }
}

test "rows that are on no shelf are told that they need a board, blank line or not" {
  expect mistake_in("{board}\nTEA\n\nJAM") == "4: these goods need a board below them: {board}"
}
