// Reads a front view of some shelves. Each has rows of codes, and then the board that they stand
// on:
//
//     TEA TEA
//     TEA TEA [40] OAT
//     === Top: width 900, headroom 320, depth 400 ===
//
// A board's line may also give its location, as in "depth 400, bay A, height 1200 ===".
import unicode
import ./input { Millimeters, Mistake, parse_millimeters }
import ./location { Location }
import ./packs { Catalog, Pack, is_keyed_by_code }
import ./section { Line, Section, are_whole_shelves, has_split_shelf }
import ./shelf { Fixture, Item }
import ./stack { Stack }

// A shelf as it was drawn, which may not fit. `line` is where its board is.
pub data DrawnShelf { line: Int, fixture: Fixture, items: List<Item> }

pub spec fn fixtures_in(drawing: [DrawnShelf]) -> [Fixture] { drawing.map(drawn => drawn.fixture) }

// `column` counts places on screen and not bytes, so words that look lined up are lined up.
type Word { column: Int, text: Str }

const board_example = "=== Top: width 900, headroom 320, depth 400 ==="

spec fn are_listed(items: [Item], catalog: Catalog) -> Bool {
  every item in items {
    if item is :stack(stack) {
      every pack in stack.packs { catalog.get(pack.code) == pack }
    }
  }
}

pub fn parse(text: Str, catalog: Catalog) -> List<DrawnShelf> {
  claim if succeeds { not has_split_shelf(text.lines(), text.lines().size) }
  claim if succeeds { result.all_distinct(drawn => drawn.fixture.name) }
  claim if succeeds {
    result.all(drawn => drawn.fixture.location is none)
      or result.all(drawn => drawn.fixture.location is not none)
  }

  claim if succeeds and is_keyed_by_code(catalog) {
    every drawn in result { are_listed(drawn.items, catalog) }
  }

  lines = text.lines()
  var shelves = List<DrawnShelf>(), names = Set<Text>(), lines_read = 0
  loop {
    invariant are_whole_shelves(lines, lines_read)
    invariant every drawn in shelves { names.has(drawn.fixture.name) }

    section = Section.read(lines, lines_read)
    board = section.board else {
      check_ending(shelves, section.rows)
      return shelves
    }

    line = board.number
    fixture = parse_board(unicode.trim(board.text), line)
    if shelves.first() is some(first) { check_located_alike(first.fixture, fixture, line) }
    add_name(edit names, fixture.name, line)
    shelves.push(DrawnShelf { line, fixture, items: parse_goods(section.rows, catalog) })
    lines_read = line
  }
}

fn add_name(edit names: Set<Text>, name: Str, line: Int) {
  if names.has(name) {
    fail Mistake { line, message: "there's already a shelf named {name}" }
  }

  names.add(name)
}

// `rows` are those below the last board.
fn check_ending(shelves: [DrawnShelf], rows: [Line]) {
  if rows.last() is some(row) {
    fail Mistake {
      line: row.number,
      message: "these goods need a board below them: {board_example}",
    }
  }

  if shelves.is_empty() {
    fail Mistake { line: 1, message: "there are no shelves. Draw one like this: {board_example}" }
  }
}

fn parse_board(text: Str, line: Int) -> Fixture {
  if not text.ends_with("=") { fail malformed(line) }  // Its last number may have been cut short.
  (label, some(measurements)) = text.trim_chars("=").cut_last(':') else fail malformed(line)
  name = unicode.words(label).join(" ")
  if name.is_empty() { fail malformed(line) }
  if has_measurements(name) {
    fail Mistake { line, message: "a line has one board, with one set of measurements" }
  }

  spaced = measurements.replace(",", " ")
  words = unicode.words(spaced)
  ["width", width, "headroom", headroom, "depth", depth, ..] = words else fail malformed(line)

  Fixture {
    name,
    width: parse_millimeters(width, "the width", line),
    headroom: parse_millimeters(headroom, "the headroom", line),
    depth: parse_millimeters(depth, "the depth", line),
    location: parse_location(words[6..], line),
  }
}

// `words` are those that follow the depth.
fn parse_location(words: [Str], line: Int) -> Location? {
  match words {
    [] => none
    ["bay", spelling, "height", height] => {
      Location(spelling, parse_millimeters(height, "the height", line))
    }
    ["bay" | "height", ..] => fail Mistake {
      line,
      message: "give a one-word bay and a height, like this: bay A, height 1200",
    }
    else => fail malformed(line)
  }
}

fn malformed(line: Int) -> Mistake {
  Mistake { line, message: "a board is drawn like this: {board_example}" }
}

fn check_located_alike(first: Fixture, fixture: Fixture, line: Int) {
  if (first.location is none) == (fixture.location is none) { return }
  (given, missing) = if first.location is none {
    (fixture.name, first.name)
  } else {
    (first.name, fixture.name)
  }

  difference = "shelf {given} has a bay and a height, but shelf {missing} doesn't"
  fail Mistake { line, message: "{difference}. Give them for every board or for none" }
}

// A name may have colons, but a measurement after one means that it has swallowed another board.
fn has_measurements(name: Str) -> Bool {
  (_, some(rest)) = name.cut(':') else return false
  rest.lower_ascii().replace(",", " ").split(':').any(part => {
    unicode.words(part) is ["width" | "headroom" | "depth", length, ..] and length[0].is_digit()
  })
}

// The bottom row sets the order of the stacks, and each row above it adds a pack to some of them.
fn parse_goods(rows: [Line], catalog: Catalog) -> List<Item> {
  claim if succeeds and is_keyed_by_code(catalog) { are_listed(result, catalog) }

  bottom = rows.last() else return []
  var items = List<Item>()
  var below = Map<Int, Int>()  // For each column of the row below, the index of its item.
  for word in words_in(bottom) {
    below[word.column] = items.size
    items.push(parse_item(word.text, bottom.number, catalog))
  }

  for row in reverse rows[..rows.size - 1] {
    var reached = Map<Int, Int>()
    for word in words_in(row) {
      if word.text.starts_with("[") {
        fail Mistake { line: row.number, message: "a gap belongs in the bottom row" }
      }

      pack = find_pack(word.text, row.number, catalog)
      at = below.get(word.column) else fail unsupported(word, row.number)
      if edit items[at] is :stack(stack) {
        stack.packs.push(pack)
      } else {
        fail unsupported(word, row.number)
      }

      reached[word.column] = at
    }

    below = reached
  }

  items
}

fn unsupported(word: Word, line: Int) -> Mistake {
  what = "{word.text} in column {word.column + 1}"
  Mistake { line, message: "{what} sits on nothing. Line its first letter up with a code below" }
}

fn words_in(row: Line) -> List<Word> {
  if row.text.trim_end().has('\t') {
    fail Mistake {
      line: row.number,
      message: "line codes up with spaces, since tabs vary in width",
    }
  }

  var words = List<Word>(), rest = row.text, column = 0
  loop {
    (spaces, from_word) = unicode.split_prefix_where(rest, c => c.is_space())
    (text, after) = unicode.split_prefix_where(from_word, c => not c.is_space())
    if text.is_empty() { return words }
    column += unicode.display_width(spaces)
    words.push(Word { column, text })
    column += unicode.display_width(text)
    rest = after
  }
}

fn parse_item(text: Str, line: Int, catalog: Catalog) -> Item {
  gap = text.strip_prefix("[") else return :stack(Stack { packs: [find_pack(text, line, catalog)] })
  width = gap.strip_suffix("]")
    else fail Mistake { line, message: "a gap is drawn like [40], not '{text}'" }
  :gap(parse_millimeters(width, "a gap", line))
}

fn find_pack(code: Str, line: Int, catalog: Catalog) -> Pack {
  catalog.get(code) else fail Mistake { line, message: "{code} isn't in the pack list" }
}
