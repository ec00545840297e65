// How many packs the shelves hold, counting those behind the ones that are drawn.
import ./input { Millimeters }
import ./packs { Pack }
import ./shelf { Shelf }
import ./stack { Stack }

// `facings` are the packs that are seen from the front, and `capacity` is all of them.
pub data Holding { pack: Pack, facings: Int = 0, capacity: Int = 0 }

// The holdings by product code, in the order that the products first appear.
pub type Stock = Map<Text, Holding>

// For each level of a stack, returns how many packs stand in line from front to back. The bottom
// line fills the shelf's depth, and a higher one only goes as far back as the line that carries it.
pub fn packs_per_level(stack: Stack, shelf_depth: Millimeters) -> List<Int> {
  require every pack in stack.packs { pack.depth <= shelf_depth }
  claim result.size == stack.packs.size
  claim every level, count in result {
    count >= 1 and count * stack.packs[level].depth <= shelf_depth
  }

  claim (result[0] + 1) * stack.packs[0].depth > shelf_depth

  var counts = List<Int>(), support = Int(shelf_depth)
  for level, pack in stack.packs {
    invariant if level == 0 {
      support == shelf_depth
    } else {
      counts[0] == shelf_depth / stack.packs[0].depth
    }

    count = max(support / pack.depth, 1)  // The pack that's drawn counts, even if it overhangs.
    counts.push(count)
    support = count * pack.depth
  }

  counts
}

pub fn count(shelves: [Shelf]) -> Stock {
  var stock = Map<Text, Holding>()
  for shelf in shelves {
    for placed in shelf.stacks {
      counts = packs_per_level(placed.stack, shelf.fixture.depth)
      for level, pack in placed.stack.packs {
        edit holding = stock.get_or_insert_by(pack.code, () => Holding { pack })
        holding.facings += 1
        holding.capacity += counts[level]
      }
    }
  }

  stock
}

pub fn Holding.is_short(self) -> Bool { @capacity < @pack.min_stock }
