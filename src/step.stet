// The instructions that staff can be given, and what each one does to a shelf.
import ./block { Block }
import ./shelf { Shelf }
import ./stack { PlacedStack }

pub type Step = remove(Block) | slide(Block, to: Int) | place(Block)

// The stacks that leave their places.
fn Step.departures(self) -> List<PlacedStack> {
  match self {
    :remove(block) | :slide(block, _) => block.stacks()
    :place(_) => []
  }
}

// The stacks that come to rest, in their new places.
fn Step.arrivals(self) -> List<PlacedStack> {
  match self {
    :remove(_) => []
    :slide(block, to) => block.moved_to(to).stacks()
    :place(block) => block.stacks()
  }
}

// The left and right ends of the stretch of shelf that the step uses. A slide uses its whole path.
pub fn Step.span(self) -> (Int, Int) {
  match self {
    :remove(block) | :place(block) => (block.left, block.right())
    :slide(block, to) => (min(block.left, to), max(block.right(), block.moved_to(to).right()))
  }
}

// Carries the step out. Returns false if that's impossible, and may then leave it half done.
pub fn Step.follow(self, edit shelf: Shelf) -> Bool {
  // The goods that it moves were there.
  claim if result {
    every placed in @departures() { (old shelf.stacks).has(placed) }
  }

  // No other goods were in the way.
  claim if result {
    every other in old shelf.stacks {
      @departures().has(other)
        or other.left + other.stack.width() <= @span().0
        or @span().1 <= other.left
    }
  }

  // It moves those goods and no others.
  claim if result {
    every placed: PlacedStack {
      shelf.stacks.has(placed)
        == (@arrivals().has(placed)
          or ((old shelf.stacks).has(placed) and not @departures().has(placed)))
    }
  }

  departures = @departures()
  for at, placed in departures {
    invariant every other: PlacedStack {
      shelf.stacks.has(other) == ((old shelf.stacks).has(other) and not departures[..at].has(other))
    }

    if not shelf.remove(placed) { return false }
  }

  (left, right) = @span()
  if not shelf.is_clear(left, right) { return false }

  arrivals = @arrivals()
  spec remaining = shelf.stacks
  for at, placed in arrivals {
    invariant every other: PlacedStack {
      shelf.stacks.has(other) == (remaining.has(other) or arrivals[..at].has(other))
    }

    if not shelf.place(placed) { return false }
  }

  true
}
