// The boards that come out or go in, when both drawings say where their boards are.
import ./shelf { Fixture, Shelf }

pub fn have_locations(shelves: [Shelf]) -> Bool {
  shelves.all(shelf => shelf.fixture.location is not none)
}

pub table Direction | sign: Int {
  upward            | 1
  downward          | -1
}

// The shelves whose boards `others` lacks. They go bay by bay, as `shelves` first names the bays.
pub fn missing_from(others: [Shelf], shelves: [Shelf], direction: Direction) -> List<Fixture> {
  proved require have_locations(others) and have_locations(shelves)

  var ranks = Map<Text, Int>()
  for at, shelf in shelves {
    _ = ranks.get_or_insert(shelf.fixture.board().location.bay, at)
  }

  staying = Set.of(others.map(other => other.fixture.board()))
  missing = shelves.map(shelf => shelf.fixture).filter(fixture => not staying.has(fixture.board()))
  missing.sorted_by(fixture => {
    location = fixture.board().location
    (ranks.get(location.bay) else panic("every bay has a rank"), direction.sign * location.height)
  })
}
