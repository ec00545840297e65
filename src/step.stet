// The instructions that staff can be given, and what each one does to a shelf.
import ./block { Block }
import ./shelf { Shelf }
import ./stack { PlacedStack }

// In the steps for a top, the block is at its full height, and its lowest `base` levels remain.
pub type Step =
  | remove(Block)
  | remove_top(Block, base: Int)
  | slide(Block, to: Int)
  | place(Block)
  | place_top(Block, base: Int)

// The stacks that the step changes, as they stand before it.
fn Step.departures(self) -> List<PlacedStack> {
  match self {
    :remove(block) | :remove_top(block, _) | :slide(block, _) => block.stacks()
    :place(_) => []
    :place_top(block, base) => block.stacks().map(placed => placed.below(base))
  }
}

// The stacks that the step changes, as they stand after it.
fn Step.arrivals(self) -> List<PlacedStack> {
  match self {
    :remove(_) => []
    :remove_top(block, base) => block.stacks().map(placed => placed.below(base))
    :slide(block, to) => block.moved_to(to).stacks()
    :place(block) | :place_top(block, _) => block.stacks()
  }
}

// The left and right ends of the stretch of shelf that the step uses. A slide uses its whole path.
pub fn Step.span(self) -> (Int, Int) {
  match self {
    :remove(block) | :place(block) => (block.left, block.right())
    :remove_top(block, _) | :place_top(block, _) => (block.left, block.right())
    :slide(block, to) => (min(block.left, to), max(block.right(), block.moved_to(to).right()))
  }
}

// Carries the step out. Returns false if that's impossible, and may then leave it half done.
pub fn Step.follow(self, edit shelf: Shelf) -> Bool {
  // The goods that it moves were there.
  claim if result {
    every placed in @departures() { (old shelf.stacks).has(placed) }
  }

  // No other goods were in the way.
  claim if result {
    every other in old shelf.stacks {
      @departures().has(other)
        or other.left + other.stack.width() <= @span().0
        or @span().1 <= other.left
    }
  }

  // It moves those goods and no others.
  claim if result {
    every placed: PlacedStack {
      shelf.stacks.has(placed)
        == (@arrivals().has(placed)
          or ((old shelf.stacks).has(placed) and not @departures().has(placed)))
    }
  }

  departures = @departures()
  for at, placed in departures {
    invariant every other: PlacedStack {
      shelf.stacks.has(other) == ((old shelf.stacks).has(other) and not departures[..at].has(other))
    }

    if not shelf.remove(placed) { return false }
  }

  (left, right) = @span()
  if not shelf.is_clear(left, right) { return false }

  arrivals = @arrivals()
  spec remaining = shelf.stacks
  for at, placed in arrivals {
    invariant every other: PlacedStack {
      shelf.stacks.has(other) == (remaining.has(other) or arrivals[..at].has(other))
    }

    if not shelf.place(placed) { return false }
  }

  true
}
