// A shelf with goods on it. Only this module can make or change one, so every Shelf fits.
import ./input { Millimeters }
import ./packs { Pack }
import ./stack { PlacedStack, Stack }

// The shelf itself, without its goods.
pub data Fixture { name: Text, width: Millimeters, headroom: Millimeters, depth: Millimeters }

// What a drawing puts along a shelf, from left to right.
pub type Item = gap(Millimeters) | stack(Stack)

pub type Misfit = too_wide(needed: Int) | too_tall(Stack) | too_deep(Pack)
pub data DoesNotFit { misfits: List<Misfit> }

pub type Shelf { pub readonly fixture: Fixture, pub readonly stacks: List<PlacedStack> }
  // No pack sticks out past either end.
  claim every placed in @stacks {
    0 <= placed.left and placed.left + placed.stack.width() <= @fixture.width
  }
  claim every placed in @stacks { has_room(@fixture, placed.stack) }
  // The stacks are in order, and no two share any space.
  claim every j in 0..@stacks.size {
    every i in 0..j {
      @stacks[i].left + @stacks[i].stack.width() <= @stacks[j].left
    }
  }

pub spec fn has_room(fixture: Fixture, stack: Stack) -> Bool {
  stack.packs.sum(pack => Int(pack.height)) <= fixture.headroom
    and every pack in stack.packs { pack.depth <= fixture.depth }
}

fn Item.width(self) -> Int {
  match self {
    :gap(width) => width
    :stack(stack) => stack.width()
  }
}

fn Fixture.misfits(self, stack: Stack) -> List<Misfit> {
  claim result.is_empty() == has_room(self, stack)

  var misfits = List<Misfit>()
  if stack.height() > @headroom { misfits.push(:too_tall(stack)) }
  for pack in stack.packs {
    if pack.depth > @depth { misfits.push(:too_deep(pack)) }
  }

  misfits
}

// Sets the items side by side from the left end, or fails with everything that doesn't fit.
pub fn Shelf.arrange(fixture: Fixture, items: [Item]) -> Shelf {
  claim succeeds
    == (items.sum(item => item.width()) <= fixture.width and every item in items {
      if item is :stack(stack) { has_room(fixture, stack) }
    })

  claim if succeeds { result.fixture == fixture }

  // Each stack stands where the items before it end, and there are no others.
  claim if succeeds {
    every at, item in items {
      if item is :stack(stack) {
        any placed in result.stacks {
          placed.stack == stack and placed.left == items[..at].sum(each => each.width())
        }
      }
    }
  }

  claim if succeeds { result.stacks.size == items.count(item => item is :stack(_)) }

  var stacks = List<PlacedStack>(), misfits = List<Misfit>(), left = 0
  for item in items {
    if item is :stack(stack) {
      misfits.append(fixture.misfits(stack))
      stacks.push(PlacedStack { left, stack })
    }

    left += item.width()
  }

  if left > fixture.width { misfits.push(:too_wide(left)) }
  if not misfits.is_empty() { fail DoesNotFit { misfits } }
  Shelf { fixture, stacks }
}
