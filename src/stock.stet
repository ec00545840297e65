// How many packs the shelves hold, counting those behind the ones that are drawn.
import ./input { Millimeters }
import ./packs { Pack }
import ./shelf { Shelf }
import ./stack { PlacedStack, Stack }

// `facings` are the packs that are seen from the front, and `capacity` is all of them.
pub data Holding { pack: Pack, facings: Int = 0, capacity: Int = 0 }

// The holdings by product code, in the order that the products first appear.
pub type Stock = Map<Text, Holding>

// How many packs stand in line from front to back, at one level of a stack.
spec fn packs_in_line(stack: Stack, shelf_depth: Int, level: Int) -> Int {
  claim result >= 0

  if level < 0 or level >= stack.packs.size { return 0 }
  support = if level == 0 {
    shelf_depth
  } else {
    packs_in_line(stack, shelf_depth, level - 1) * stack.packs[level - 1].depth
  }

  max(support / stack.packs[level].depth, 1)
}

// How many packs of a product the lowest `levels` of a stack hold.
spec fn capacity_below(levels: Int, stack: Stack, shelf_depth: Int, code: Str) -> Int {
  range_list(0, levels).sum(level => {
    is_counted = stack.packs.get(level) is some(pack) and pack.code == code
    if is_counted { packs_in_line(stack, shelf_depth, level) } else { 0 }
  })
}

spec fn capacity_in(stacks: [PlacedStack], shelf_depth: Int, code: Str) -> Int {
  stacks.sum(placed => capacity_below(placed.stack.packs.size, placed.stack, shelf_depth, code))
}

pub spec fn capacity_of(shelves: [Shelf], code: Str) -> Int {
  claim result >= 0

  shelves.sum(shelf => capacity_in(shelf.stacks, shelf.fixture.depth, code))
}

spec fn facings_in(stacks: [PlacedStack], code: Str) -> Int {
  stacks.sum(placed => placed.stack.packs.count(pack => pack.code == code))
}

spec fn facings_of(shelves: [Shelf], code: Str) -> Int {
  shelves.sum(shelf => facings_in(shelf.stacks, code))
}

pub spec fn is_shown(shelves: [Shelf], pack: Pack) -> Bool {
  any shelf in shelves {
    any placed in shelf.stacks { placed.stack.packs.has(pack) }
  }
}

// For each level of a stack, returns how many packs stand in line from front to back. The bottom
// line fills the shelf's depth, and a higher one only goes as far back as the line that carries it.
pub fn packs_per_level(stack: Stack, shelf_depth: Millimeters) -> List<Int> {
  require every pack in stack.packs { pack.depth <= shelf_depth }
  claim result.size == stack.packs.size
  claim every level, count in result {
    count >= 1 and count * stack.packs[level].depth <= shelf_depth
  }

  claim (result[0] + 1) * stack.packs[0].depth > shelf_depth

  // Only the front pack may reach past the line below it, and there's no room on that for another.
  claim every level in 1..result.size {
    reach = result[level - 1] * stack.packs[level - 1].depth
    (result[level] == 1 or result[level] * stack.packs[level].depth <= reach)
      and (result[level] + 1) * stack.packs[level].depth > reach
  }

  claim every level, count in result { count == packs_in_line(stack, shelf_depth, level) }

  var counts = List<Int>(), support = Int(shelf_depth)
  for level, pack in stack.packs {
    invariant if level == 0 {
      support == shelf_depth
    } else {
      counts[0] == shelf_depth / stack.packs[0].depth
        and support == counts[level - 1] * stack.packs[level - 1].depth
    }

    count = max(support / pack.depth, 1)  // The pack that's drawn counts, even if it overhangs.
    counts.push(count)
    support = count * pack.depth
  }

  counts
}

pub fn count(shelves: [Shelf]) -> Stock {
  claim every code: Text {
    (result.get(code)?.capacity else 0) == capacity_of(shelves, code)
  }

  claim every code: Text {
    (result.get(code)?.facings else 0) == facings_of(shelves, code)
  }

  claim every code, holding in result {
    holding.pack.code == code and is_shown(shelves, holding.pack)
  }

  claim every pack: Pack {
    if is_shown(shelves, pack) { result.has(pack.code) }
  }

  var stock = Map<Text, Holding>()
  for done, shelf in shelves {
    invariant every code: Text {
      (stock.get(code)?.capacity else 0) == capacity_of(shelves[..done], code)
    }

    invariant every code: Text {
      (stock.get(code)?.facings else 0) == facings_of(shelves[..done], code)
    }

    for at, placed in shelf.stacks {
      invariant every code: Text {
        (stock.get(code)?.capacity else 0)
          == capacity_of(shelves[..done], code)
            + capacity_in(shelf.stacks[..at], shelf.fixture.depth, code)
      }

      invariant every code: Text {
        (stock.get(code)?.facings else 0)
          == facings_of(shelves[..done], code) + facings_in(shelf.stacks[..at], code)
      }

      counts = packs_per_level(placed.stack, shelf.fixture.depth)
      spec earlier = stock
      for level, pack in placed.stack.packs {
        invariant every code: Text {
          (stock.get(code)?.capacity else 0)
            == (earlier.get(code)?.capacity else 0)
              + capacity_below(level, placed.stack, shelf.fixture.depth, code)
        }

        invariant every code: Text {
          (stock.get(code)?.facings else 0)
            == (earlier.get(code)?.facings else 0)
              + placed.stack.packs[..level].count(each => each.code == code)
        }

        edit holding = stock.get_or_insert_by(pack.code, () => Holding { pack })
        holding.facings = holding.facings.checked_add(1) else too_many_packs()
        holding.capacity = holding.capacity.checked_add(counts[level]) else too_many_packs()
      }
    }
  }

  stock
}

pub fn too_many_packs() -> never { panic("a product has fewer than 2^63 packs") }

pub fn Holding.is_short(self) -> Bool { @capacity < @pack.min_stock }
