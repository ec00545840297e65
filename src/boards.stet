// What makes two shelves one board, and which boards come out or go in during a reset.
import ./input { Millimeters }
import ./location { Bay }
import ./shelf { Fixture, Shelf }

pub data BoardSize { width: Millimeters, depth: Millimeters }

pub fn BoardSize.of(fixture: Fixture) -> BoardSize {
  BoardSize { width: fixture.width, depth: fixture.depth }
}

// A board stays through a reset if all of this is the same in both drawings.
pub data Board { bay: Bay, height: Millimeters, size: BoardSize }

pub fn Board.of(fixture: Fixture) -> Board {
  proved require fixture.location is not none

  place = fixture.location else panic("the drawing has heights")
  Board { bay: place.bay, height: place.height, size: BoardSize.of(fixture) }
}

pub fn have_locations(shelves: [Shelf]) -> Bool {
  claim result == every shelf in shelves { shelf.fixture.location is not none }

  shelves.all(shelf => shelf.fixture.location is not none)
}

// Where the board is, apart from how its bay is spelled.
pub spec fn place_of(fixture: Fixture) -> (Bay, Int)? {
  if fixture.location is some(here) { (here.bay, here.height) } else { none }
}

pub spec fn is_same_board(a: Fixture, b: Fixture) -> Bool {
  place_of(a) == place_of(b) and a.width == b.width and a.depth == b.depth
}

pub spec fn has_board(shelves: [Shelf], fixture: Fixture) -> Bool {
  any shelf in shelves { is_same_board(shelf.fixture, fixture) }
}

// The list has each of the shelves whose board `others` lacks, once, and nothing else.
pub spec fn lists_missing(list: [Fixture], others: [Shelf], shelves: [Shelf]) -> Bool {
  list.all_distinct(fixture => place_of(fixture))
    and list.all(fixture => shelves.any(shelf => shelf.fixture == fixture))
    and shelves.all(shelf => list.has(shelf.fixture) != has_board(others, shelf.fixture))
}

pub table Direction | sign: Int {
  upward            | 1
  downward          | -1
}

type Turn { order: (Int, Int), fixture: Fixture }

// The shelves whose boards `others` lacks. They go bay by bay, as `shelves` first names the bays.
pub fn missing_from(others: [Shelf], shelves: [Shelf], direction: Direction) -> List<Fixture> {
  proved require have_locations(others) and have_locations(shelves)
  proved require shelves.all_distinct(shelf => place_of(shelf.fixture))
  claim lists_missing(result, others, shelves)
  claim never panics

  staying = Set.of(others.map(other => Board.of(other.fixture)))
  var first_named = Map<Bay, Int>(), turns = List<Turn>()
  for at, shelf in shelves {
    invariant lists_missing(turns.map(turn => turn.fixture), others, shelves[..at])

    board = Board.of(shelf.fixture)
    bay_rank: Int = first_named.get_or_insert(board.bay, at)
    prove staying.has(board) == has_board(others, shelf.fixture)
    if staying.has(board) { continue }
    order = (bay_rank, direction.sign * board.height)
    turns.push(Turn { order, fixture: shelf.fixture })
  }

  prove lists_missing(turns.map(turn => turn.fixture), others, shelves)
  turns.sorted_by(turn => turn.order).map(turn => turn.fixture)
}
