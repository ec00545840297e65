// The boards that come out or go in, when both drawings say where their boards are.
import ./shelf { BoardSize, Fixture, Shelf }

pub fn have_locations(shelves: [Shelf]) -> Bool {
  shelves.all(shelf => shelf.fixture.location is not none)
}

pub table Direction | sign: Int {
  upward            | 1
  downward          | -1
}

// The shelves whose boards `others` lacks. They go bay by bay, as `shelves` first names the bays.
pub fn missing_from(others: [Shelf], shelves: [Shelf], direction: Direction) -> List<Fixture> {
  proved require have_locations(others) and have_locations(shelves)

  var ranks = Map<Text, Int>()
  for at, shelf in shelves {
    _ = ranks.get_or_insert(shelf.fixture.board().location.bay, at)
  }

  staying = Set.of(others.map(other => other.fixture.board()))
  missing = shelves.map(shelf => shelf.fixture).filter(fixture => not staying.has(fixture.board()))
  missing.sorted_by(fixture => {
    location = fixture.board().location
    (ranks.get(location.bay) else panic("every bay has a rank"), direction.sign * location.height)
  })
}

pub data BoardQuantity { size: BoardSize, count: Int }

// The sizes of which `held` has more boards than `other`, by rising width and then depth.
pub fn surplus(held: [Fixture], other: [Fixture]) -> List<BoardQuantity> {
  other_counts = count_by_size(other)
  quantities = count_by_size(held).filter_map((size, held_count) => {
    count = held_count - (other_counts.get(size) else 0)
    if count > 0 { BoardQuantity { size, count } } else { none }
  })

  quantities.sorted_by(quantity => (quantity.size.width, quantity.size.depth))
}

fn count_by_size(fixtures: [Fixture]) -> Map<BoardSize, Int> {
  var counts = Map<BoardSize, Int>()
  for fixture in fixtures { counts.increment(fixture.board_size()) }
  counts
}
