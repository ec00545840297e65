// Reads a front view of some shelves. Each has rows of codes, and then the board that they stand
// on:
//
//     TEA TEA
//     TEA TEA [40] OAT
//     === Top: width 900, headroom 320, depth 400 ===
import ./board_line
import ./goods { are_listed }
import ./input { Mistake }
import ./packs { Catalog, is_keyed_by_code }
import ./section { Line, Section, are_whole_shelves, has_split_shelf }
import ./shelf { Fixture, Item }

// A shelf as it was drawn, which may not fit. `line` is where its board is.
pub data DrawnShelf { line: Int, fixture: Fixture, items: List<Item> }

pub spec fn fixtures_in(drawing: [DrawnShelf]) -> [Fixture] { drawing.map(drawn => drawn.fixture) }

pub fn parse(text: Str, catalog: Catalog) -> List<DrawnShelf> {
  claim if succeeds { not has_split_shelf(text.lines(), text.lines().size) }
  claim if succeeds { result.all_distinct(drawn => drawn.fixture.name) }
  claim if succeeds {
    result.all(drawn => drawn.fixture.location is none)
      or result.all(drawn => drawn.fixture.location is not none)
  }

  claim if succeeds and is_keyed_by_code(catalog) {
    every drawn in result { are_listed(drawn.items, catalog) }
  }

  lines = text.lines()
  var shelves = List<DrawnShelf>(), names = Set<Text>(), lines_read = 0
  loop {
    // Each turn reads one whole shelf.
    invariant are_whole_shelves(lines, lines_read)
    invariant every drawn in shelves { names.has(drawn.fixture.name) }

    section = Section.read(lines, lines_read)
    board = section.board else {
      check_ending(shelves, section.rows)
      return shelves
    }

    line = board.number
    fixture = board_line.parse(board.text, line)
    if shelves.first() is some(first) { check_located_alike(first.fixture, fixture, line) }
    add_name(edit names, fixture.name, line)
    shelves.push(DrawnShelf { line, fixture, items: goods.parse(section.rows, catalog) })
    lines_read = line
  }
}

fn check_located_alike(first: Fixture, fixture: Fixture, line: Int) {
  if (first.location is none) == (fixture.location is none) { return }
  (given, missing) = if first.location is none {
    (fixture.name, first.name)
  } else {
    (first.name, fixture.name)
  }

  difference = "shelf {given} has a bay and a height, but shelf {missing} doesn't"
  fail Mistake { line, message: "{difference}. Give them for every board or for none" }
}

fn add_name(edit names: Set<Text>, name: Str, line: Int) {
  if names.has(name) {
    fail Mistake { line, message: "there's already a shelf named {name}" }
  }

  names.add(name)
}

// `rows` are those below the last board.
fn check_ending(shelves: [DrawnShelf], rows: [Line]) {
  if rows.last() is some(row) {
    fail Mistake {
      line: row.number,
      message: "these goods need a board below them: {board_line.example}",
    }
  }

  if shelves.is_empty() {
    fail Mistake {
      line: 1,
      message: "there are no shelves. Draw one like this: {board_line.example}",
    }
  }
}
