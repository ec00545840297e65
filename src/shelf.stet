// A shelf with goods on it. Only this module can make or change one, so every Shelf fits.
import ./input { Millimeters, max_millimeters }
import ./location { Location }
import ./packs { Pack }
import ./stack { PlacedStack, Stack }

// The shelf itself, without its goods.
pub data Fixture {
  name: Text,
  width: Millimeters,
  headroom: Millimeters,
  depth: Millimeters,
  location: Location? = none,
}

// What a drawing puts along a shelf, from left to right.
pub type Item = gap(Millimeters) | stack(Stack)

pub type Misfit = too_wide(needed: Int) | too_tall(Stack) | too_deep(Pack)
pub data DoesNotFit { misfits: List<Misfit> }

pub type Shelf { pub readonly fixture: Fixture, pub readonly stacks: List<PlacedStack> }
  // No pack sticks out past either end.
  claim every placed in @stacks {
    0 <= placed.left and placed.left + placed.stack.width() <= @fixture.width
  }
  claim every placed in @stacks { has_room(@fixture, placed.stack) }
  // The stacks are in order, and no two share any space.
  claim every j in 0..@stacks.size {
    every i in 0..j {
      @stacks[i].left + @stacks[i].stack.width() <= @stacks[j].left
    }
  }

pub spec fn fixtures_of(shelves: [Shelf]) -> [Fixture] { shelves.map(shelf => shelf.fixture) }

pub spec fn has_distinct_names(shelves: [Shelf]) -> Bool {
  shelves.all_distinct(shelf => shelf.fixture.name)
}

pub spec fn has_room(fixture: Fixture, stack: Stack) -> Bool {
  stack.packs.sum(pack => Int(pack.height)) <= fixture.headroom
    and every pack in stack.packs { pack.depth <= fixture.depth }
}

pub proof fn height_limits_packs(fixture: Fixture, stack: Stack) {
  require has_room(fixture, stack)
  claim stack.packs.size <= fixture.headroom
}

pub proof fn width_limits_stacks(shelf: Shelf, count: Int) {
  require 0 <= count <= shelf.stacks.size
  claim count == 0 or count <= shelf.stacks[count - 1].end() <= shelf.fixture.width

  if count > 0 { width_limits_stacks(shelf, count - 1) }
}

pub proof fn base_has_room(fixture: Fixture, base: Stack, whole: Stack) {
  require base.is_base_of(whole, base.packs.size), has_room(fixture, whole)
  claim has_room(fixture, base)
}

pub proof fn same_stacks_are_equal(a: Shelf, b: Shelf) {
  claim if every placed: PlacedStack { a.stacks.has(placed) == b.stacks.has(placed) } {
    a.stacks == b.stacks
  } by {
    same_members_sorted(a.stacks, b.stacks, (x, y) => x.left < y.left)
  }
}

pub spec fn fits(fixture: Fixture, items: [Item]) -> Bool {
  items.sum(item => item.width()) <= fixture.width and every item in items {
    if item is :stack(stack) { has_room(fixture, stack) }
  }
}

// Each stack stands where the items before it end, and there are no others.
pub spec fn Shelf.holds_exactly(self, items: [Item]) -> Bool {
  @stacks.size == items.count(item => item is :stack(_))
    and @stacks.all(placed => items.has(:stack(placed.stack)))
    and every at, item in items {
      if item is :stack(stack) {
        any placed in @stacks {
          placed.stack == stack and placed.left == items[..at].sum(each => each.width())
        }
      }
    }
}

pub spec fn Shelf.has_steady_stacks(self) -> Bool {
  every placed in @stacks { placed.stack.is_steady() }
}

pub spec fn have_steady_stacks(shelves: [Shelf]) -> Bool {
  every shelf in shelves { shelf.has_steady_stacks() }
}

fn Item.width(self) -> Int {
  claim if self is :gap(width) { result == width }
  claim if self is :stack(stack) { result == stack.width() }

  match self {
    :gap(width) => width
    :stack(stack) => stack.width()
  }
}

// This and Stack.height are inline so that `place` is proved not to overflow the height.
inline fn Fixture.misfits(self, stack: Stack) -> List<Misfit> {
  claim result.is_empty() == has_room(self, stack)

  var misfits = List<Misfit>()
  if stack.height() > @headroom { misfits.push(:too_tall(stack)) }
  for pack in stack.packs {
    if pack.depth > @depth { misfits.push(:too_deep(pack)) }
  }

  misfits
}

// Sets the items side by side from the left end, or fails with everything that doesn't fit.
pub fn Shelf.arrange(fixture: Fixture, items: [Item]) -> Shelf {
  claim succeeds == fits(fixture, items)
  claim if succeeds { result.fixture == fixture }
  claim if succeeds { result.holds_exactly(items) }

  var stacks = List<PlacedStack>(), misfits = List<Misfit>(), left = 0
  for item in items {
    if item is :stack(stack) {
      misfits.append(fixture.misfits(stack))
      stacks.push(PlacedStack { left, stack })
    }

    left += item.width()
  }

  if left > fixture.width { misfits.push(:too_wide(left)) }
  if not misfits.is_empty() { fail DoesNotFit { misfits } }
  Shelf { fixture, stacks }
}

pub fn Shelf.bare(fixture: Fixture) -> Shelf { Shelf { fixture, stacks: [] } }

pub fn Shelf.with_more_headroom(self, headroom: Millimeters) -> Shelf {
  proved require headroom >= @fixture.headroom

  Shelf { fixture: Fixture { ..@fixture, headroom }, stacks: @stacks }
}

// Whether no goods stand between these two distances from the left end.
pub fn Shelf.is_clear(self, left: Int, right: Int) -> Bool {
  @stacks.all(placed => right <= placed.left or placed.right() <= left)
}

// Returns false, and changes nothing, unless exactly this stack stands there.
pub fn Shelf.remove(edit self, placed: PlacedStack) -> Bool {
  claim result == (old @stacks).has(placed)
  claim every other: PlacedStack {
    @stacks.has(other) == ((old @stacks).has(other) and other != placed)
  }

  claim @fixture == old @fixture

  at = @stacks.find(placed) else return false
  @stacks.remove(at)
  true
}

// Returns false, and changes nothing, if the stack doesn't fit there or the space is occupied.
pub fn Shelf.place(edit self, placed: PlacedStack) -> Bool {
  proved require placed.stack.packs.size <= max_millimeters
  claim result
    == (0 <= placed.left
      and placed.end() <= @fixture.width
      and has_room(@fixture, placed.stack)
      and every other in old @stacks { other.end() <= placed.left or placed.end() <= other.left })

  claim every other: PlacedStack {
    @stacks.has(other) == ((old @stacks).has(other) or (result and other == placed))
  }

  claim @fixture == old @fixture

  if placed.left < 0 or placed.left > @fixture.width - placed.stack.width() { return false }
  if not @fixture.misfits(placed.stack).is_empty() { return false }
  if not @is_clear(placed.left, placed.right()) { return false }
  at = @stacks.find_where(other => other.left > placed.left) else @stacks.size
  @stacks.insert(at, placed)
  true
}
