// Reads a front view of some shelves. Each has rows of codes, and then the board that they stand
// on:
//
//     TEA TEA
//     TEA TEA [40] OAT
//     === Top: width 900, headroom 320, depth 400 ===
//
// A board's line may also give its location, as in "depth 400, bay A, height 1200 ===".
import unicode
import ./input { Millimeters, Mistake, parse_millimeters }
import ./location { Location }
import ./packs { Catalog, Pack, is_keyed_by_code }
import ./shelf { Fixture, Item }
import ./stack { Stack }

// A shelf as it was drawn, which may not fit. `line` is where its board is.
pub data DrawnShelf { line: Int, fixture: Fixture, items: List<Item> }

pub spec fn fixtures_in(drawing: [DrawnShelf]) -> [Fixture] { drawing.map(drawn => drawn.fixture) }

type LineKind = blank | comment | row | board

type Row { line: Int, text: Str }

// `column` counts places on screen and not bytes, so words that look lined up are lined up.
type Word { column: Int, text: Str }

const board_example = "=== Top: width 900, headroom 320, depth 400 ==="

spec fn are_listed(items: [Item], catalog: Catalog) -> Bool {
  every item in items {
    if item is :stack(stack) {
      every pack in stack.packs { catalog.get(pack.code) == pack }
    }
  }
}

spec fn has_no_board(lines: [Str], from: Int, to: Int) -> Bool {
  every at, line in lines {
    if from <= at < to { kind_of(line) != :board }
  }
}

// Whether two rows of one shelf, both before the line `end`, have a blank line between them.
spec fn has_split_shelf(lines: [Str], end: Int) -> Bool {
  any lower in 0..min(end, lines.size) {
    kind_of(lines[lower]) == :row and has_row_over_blank(lines, lower)
  }
}

// Whether a row and then a blank come between the line `end` and the latest board before it.
spec fn has_row_over_blank(lines: [Str], end: Int) -> Bool {
  any blank in 0..min(end, lines.size) {
    any upper in 0..blank {
      kind_of(lines[upper]) == :row
        and kind_of(lines[blank]) == :blank
        and has_no_board(lines, upper, end)
    }
  }
}

pub fn parse(text: Str, catalog: Catalog) -> List<DrawnShelf> {
  claim if succeeds { not has_split_shelf(text.lines(), text.lines().size) }
  claim if succeeds { result.all_distinct(drawn => drawn.fixture.name) }
  claim if succeeds {
    result.all(drawn => drawn.fixture.location is none)
      or result.all(drawn => drawn.fixture.location is not none)
  }

  claim if succeeds and is_keyed_by_code(catalog) {
    every drawn in result { are_listed(drawn.items, catalog) }
  }

  var shelves = List<DrawnShelf>(), names = Set<Text>(), rows = List<Row>()
  var is_below_blank = false  // Whether there's been a blank line since the latest row.
  var split_at: Int? = none   // The line of the first row with a blank between it and the next.
  lines = text.lines()
  for index, raw in lines {
    invariant every drawn in shelves { names.has(drawn.fixture.name) }
    invariant every upper in 0..index {
      if kind_of(lines[upper]) == :row and has_no_board(lines, upper, index) { not rows.is_empty() }
    }

    invariant if has_row_over_blank(lines, index) { is_below_blank or split_at is not none }
    invariant if has_split_shelf(lines, index) { split_at is not none and not rows.is_empty() }

    line = index + 1
    written = single_line(raw, line)
    kind = kind_of(raw)
    if kind is :blank { is_below_blank = true }
    if kind is :blank | :comment { continue }
    if kind is :row {
      if is_below_blank and split_at is none { split_at = rows.last()?.line }
      is_below_blank = false
      rows.push(Row { line, text: written })
      continue
    }

    if split_at is some(upper) { fail split_shelf(upper) }
    fixture = parse_board(unicode.trim(written), line)
    if shelves.first() is some(first) { check_located_alike(first.fixture, fixture, line) }
    if names.has(fixture.name) {
      fail Mistake { line, message: "there's already a shelf named {fixture.name}" }
    }

    names.add(fixture.name)
    shelves.push(DrawnShelf { line, fixture, items: parse_goods(rows, catalog) })
    rows.clear()
  }

  if rows.last() is some(row) {
    fail Mistake { line: row.line, message: "these goods need a board below them: {board_example}" }
  }

  if shelves.is_empty() {
    fail Mistake { line: 1, message: "there are no shelves. Draw one like this: {board_example}" }
  }

  shelves
}

fn kind_of(line: Str) -> LineKind {
  match unicode.trim(line).get(0) {
    none => :blank
    some('#') => :comment
    some('=') => :board
    else => :row
  }
}

fn split_shelf(line: Int) -> Mistake {
  advice = "Add a board or take out the blank line"
  Mistake { line, message: "there's a blank line between this row and the next. {advice}" }
}

// Only some editors start a new line at these.
fn is_unusual_break(c: Char) -> Bool {
  c is '\r' | '\u{b}' | '\u{c}' | '\u{85}' | '\u{2028}' | '\u{2029}'
}

// Drops such breaks from a line's ends. With one inside it, there's no telling what the buyer saw.
fn single_line(raw: Str, line: Int) -> Str {
  text = unicode.trim_where(raw, is_unusual_break)
  if text.chars.any(is_unusual_break) {
    fail Mistake {
      line,
      message: "this line has an unusual line break. End each line with LF or CR LF",
    }
  }

  text
}

fn parse_board(text: Str, line: Int) -> Fixture {
  if not text.ends_with("=") { fail malformed(line) }  // Its last number may have been cut short.
  (label, some(measurements)) = text.trim_chars("=").cut_last(':') else fail malformed(line)
  name = unicode.words(label).join(" ")
  if name.is_empty() { fail malformed(line) }
  if has_measurements(name) {
    fail Mistake { line, message: "a line has one board, with one set of measurements" }
  }

  spaced = measurements.replace(",", " ")
  words = unicode.words(spaced)
  ["width", width, "headroom", headroom, "depth", depth, ..] = words else fail malformed(line)

  Fixture {
    name,
    width: parse_millimeters(width, "the width", line),
    headroom: parse_millimeters(headroom, "the headroom", line),
    depth: parse_millimeters(depth, "the depth", line),
    location: parse_location(words[6..], line),
  }
}

// `words` are those that follow the depth.
fn parse_location(words: [Str], line: Int) -> Location? {
  match words {
    [] => none
    ["bay", spelling, "height", height] => {
      Location(spelling, parse_millimeters(height, "the height", line))
    }
    ["bay" | "height", ..] => fail Mistake {
      line,
      message: "give a one-word bay and a height, like this: bay A, height 1200",
    }
    else => fail malformed(line)
  }
}

fn malformed(line: Int) -> Mistake {
  Mistake { line, message: "a board is drawn like this: {board_example}" }
}

fn check_located_alike(first: Fixture, fixture: Fixture, line: Int) {
  if (first.location is none) == (fixture.location is none) { return }
  (given, missing) = if first.location is none {
    (fixture.name, first.name)
  } else {
    (first.name, fixture.name)
  }

  difference = "shelf {given} has a bay and a height, but shelf {missing} doesn't"
  fail Mistake { line, message: "{difference}. Give them for every board or for none" }
}

// A name may have colons, but a measurement after one means that it has swallowed another board.
fn has_measurements(name: Str) -> Bool {
  (_, some(rest)) = name.cut(':') else return false
  rest.lower_ascii().replace(",", " ").split(':').any(part => {
    unicode.words(part) is ["width" | "headroom" | "depth", length, ..] and length[0].is_digit()
  })
}

// The bottom row sets the order of the stacks, and each row above it adds a pack to some of them.
fn parse_goods(rows: [Row], catalog: Catalog) -> List<Item> {
  claim if succeeds and is_keyed_by_code(catalog) { are_listed(result, catalog) }

  bottom = rows.last() else return []
  var items = List<Item>()
  var below = Map<Int, Int>()  // For each column of the row below, the index of its item.
  for word in bottom.words() {
    below[word.column] = items.size
    items.push(parse_item(word.text, bottom.line, catalog))
  }

  for row in reverse rows[..rows.size - 1] {
    var reached = Map<Int, Int>()
    for word in row.words() {
      if word.text.starts_with("[") {
        fail Mistake { line: row.line, message: "a gap belongs in the bottom row" }
      }

      pack = find_pack(word.text, row.line, catalog)
      at = below.get(word.column) else fail unsupported(word, row.line)
      if edit items[at] is :stack(stack) {
        stack.packs.push(pack)
      } else {
        fail unsupported(word, row.line)
      }

      reached[word.column] = at
    }

    below = reached
  }

  items
}

fn unsupported(word: Word, line: Int) -> Mistake {
  what = "{word.text} in column {word.column + 1}"
  Mistake { line, message: "{what} sits on nothing. Line its first letter up with a code below" }
}

fn Row.words(self) -> List<Word> {
  if @text.trim_end().has('\t') {
    fail Mistake { line: @line, message: "line codes up with spaces, since tabs vary in width" }
  }

  var words = List<Word>(), rest = @text, column = 0
  loop {
    (spaces, from_word) = unicode.split_prefix_where(rest, c => c.is_space())
    (text, after) = unicode.split_prefix_where(from_word, c => not c.is_space())
    if text.is_empty() { return words }
    column += unicode.display_width(spaces)
    words.push(Word { column, text })
    column += unicode.display_width(text)
    rest = after
  }
}

fn parse_item(text: Str, line: Int, catalog: Catalog) -> Item {
  gap = text.strip_prefix("[") else return :stack(Stack { packs: [find_pack(text, line, catalog)] })
  width = gap.strip_suffix("]")
    else fail Mistake { line, message: "a gap is drawn like [40], not '{text}'" }
  :gap(parse_millimeters(width, "a gap", line))
}

fn find_pack(code: Str, line: Int, catalog: Catalog) -> Pack {
  catalog.get(code) else fail Mistake { line, message: "{code} isn't in the pack list" }
}
