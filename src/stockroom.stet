// The net amounts of packs and of boards that a reset fetches from the stockroom, or returns to it.
import ./boards { BoardSize }
import ./packs { Pack }
import ./shelf { Fixture }
import ./stock { Stock }

pub data PackQuantity { pack: Pack, count: Int }

pub spec fn packs_listed(quantities: [PackQuantity], code: Str) -> Int {
  quantities.sum(quantity => if quantity.pack.code == code { quantity.count } else { 0 })
}

// The products of which `held` has more than `other`, and by how many packs.
pub fn surplus_packs(held: Stock, other: Stock) -> List<PackQuantity> {
  proved require every code, holding in held { holding.pack.code == code }
  proved require every code: Text { (held.get(code)?.capacity else 0) >= 0 }
  proved require every code: Text { (other.get(code)?.capacity else 0) >= 0 }
  claim never panics
  claim every code: Text {
    packs_listed(result, code)
      == if held.get(code) is some(holding) {
        max(holding.capacity - (other.get(code)?.capacity else 0), 0)
      } else {
        0
      }
  }

  held.filter_map((code, holding) => {
    count = holding.capacity - (other.get(code)?.capacity else 0)
    if count > 0 { PackQuantity { pack: holding.pack, count } } else { none }
  })
}

pub data BoardQuantity { size: BoardSize, count: Int }

pub spec fn boards_listed(quantities: [BoardQuantity], size: BoardSize) -> Int {
  quantities.sum(quantity => if quantity.size == size { quantity.count } else { 0 })
}

pub spec fn count_of_size(fixtures: [Fixture], size: BoardSize) -> Int {
  fixtures.count(fixture => fixture.width == size.width and fixture.depth == size.depth)
}

// The sizes of which `held` has more boards than `other`, by rising width and then depth.
pub fn surplus_boards(held: [Fixture], other: [Fixture]) -> List<BoardQuantity> {
  claim every size: BoardSize {
    boards_listed(result, size) == max(count_of_size(held, size) - count_of_size(other, size), 0)
  }

  (held_counts, other_counts) = (count_by_size(held), count_by_size(other))
  quantities = held_counts.filter_map((size, held_count) => {
    count = held_count - (other_counts.get(size) else 0)
    if count > 0 { BoardQuantity { size, count } } else { none }
  })

  prove every size: BoardSize {
    boards_listed(quantities, size)
      == if held_counts.get(size) is some(count) {
        max(count - (other_counts.get(size) else 0), 0)
      } else {
        0
      }
  }

  quantities.sorted_by(quantity => (quantity.size.width, quantity.size.depth))
}

fn count_by_size(fixtures: [Fixture]) -> Map<BoardSize, Int> {
  claim every size: BoardSize { (result.get(size) else 0) == count_of_size(fixtures, size) }
  claim every _, count in result { count > 0 }

  var counts = Map<BoardSize, Int>()
  for fixture in fixtures { counts.increment(BoardSize.of(fixture)) }
  counts
}
