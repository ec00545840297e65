// The instructions that staff can be given, and what each one does to a shelf.
import ./block { Block, block_has_no_gaps }
import ./input { max_millimeters }
import ./shelf { Fixture, Shelf, base_has_room, has_room }
import ./stack { PlacedStack }
import ./stretch { Stretch }

// In the steps for a top, the block is at its full height, and its lowest `base` levels remain. A
// slide's `shift` is how far it goes to the right.
pub type Step =
  | remove(Block)
  | remove_top(Block, base: Int)
  | slide(Stretch, shift: Int)
  | place(Block)
  | place_top(Block, base: Int)

pub fn is_placement(step: Step) -> Bool { step is :place(_) | :place_top(_, _) }

// Whether the step needs this stack on the shelf, and moves or changes it.
pub spec fn Step.takes(self, placed: PlacedStack) -> Bool {
  match self {
    :remove(block) | :remove_top(block, _) => {
      block.has_stack_at(placed.left) and placed.stack == block.stack
    }
    :slide(stretch, _) => stretch.has(placed.stack, placed.left)
    :place(_) => false
    :place_top(block, base) => {
      block.has_stack_at(placed.left) and placed.stack.is_base_of(block.stack, base)
    }
  }
}

// Whether this stack is one that the step leaves in place of those.
pub spec fn Step.brings(self, placed: PlacedStack) -> Bool {
  match self {
    :remove(_) => false
    :remove_top(block, base) => {
      block.has_stack_at(placed.left) and placed.stack.is_base_of(block.stack, base)
    }
    :slide(stretch, shift) => stretch.has(placed.stack, placed.left - shift)
    :place(block) | :place_top(block, _) => {
      block.has_stack_at(placed.left) and placed.stack == block.stack
    }
  }
}

// The leftmost and rightmost blocks that the step handles. Only a slide can have several.
pub spec fn Step.leftmost(self) -> Block {
  match self {
    :remove(block) | :remove_top(block, _) | :place(block) | :place_top(block, _) => block
    :slide(stretch, _) => stretch.blocks[0]
  }
}

pub spec fn Step.rightmost(self) -> Block {
  if self is :slide(stretch, _) { stretch.blocks[stretch.blocks.size - 1] } else { @leftmost() }
}

// Whether the goods are this far to the right of where they began, at some moment of the step.
spec fn Step.passes(self, shift: Int) -> Bool { 0 <= shift <= @shift() or @shift() <= shift <= 0 }

// Whether the goods, or a gap between them, are ever over the millimeter that begins at this
// distance. Gaps count because staff would take along anything that stood in one.
pub spec fn Step.touches(self, distance: Int) -> Bool {
  any part in @leftmost().left..@rightmost().end() { @passes(distance - part) }
}

pub spec fn Step.keeps_clear_of(self, other: PlacedStack) -> Bool {
  opaque

  every distance in other.left..other.end() { not @touches(distance) }
}

// The goods that the step takes are there, and no others are in its way.
pub spec fn Step.is_possible_on(self, stacks: [PlacedStack]) -> Bool {
  every placed: PlacedStack {
    if @takes(placed) {
      stacks.has(placed)
    } else {
      not stacks.has(placed) or @keeps_clear_of(placed)
    }
  }
}

// A top has packs both in it and under it, and no position can overflow.
pub spec fn Step.is_well_formed(self) -> Bool {
  0 <= @start()
    and @end() <= max_millimeters
    and if self is :remove_top(block, base) | :place_top(block, base) {
      0 < base < block.stack.packs.size
    }
}

// Whether the step stays within the shelf's measurements.
pub spec fn Step.suits(self, fixture: Fixture) -> Bool {
  @is_well_formed()
    and @end() <= fixture.width
    and if self is :slide(stretch, _) {
      every block in stretch.blocks { has_room(fixture, block.stack) }
    } else {
      has_room(fixture, @leftmost().stack)
    }
}

pub spec fn Step.shift(self) -> Int {
  if self is :slide(_, shift) { shift } else { 0 }
}

pub spec fn Step.start(self) -> Int { @leftmost().left + min(@shift(), 0) }

pub spec fn Step.end(self) -> Int { @rightmost().end() + max(@shift(), 0) }

proof fn touches_one_stretch(step: Step, distance: Int) {
  about step.touches(distance)
  claim step.touches(distance) == (step.start() <= distance < step.end())
}

pub proof fn keeps_clear_outside_its_stretch(step: Step, other: PlacedStack) {
  about step.keeps_clear_of(other)
  claim step.keeps_clear_of(other) == (other.end() <= step.start() or step.end() <= other.left)

  touches_one_stretch(step, max(other.left, step.start()))
}

pub proof fn keeps_clear_of_block(steps: [Step], block: Block, stacks: [PlacedStack], first: Int) {
  require block.is_at(stacks, first)
  claim every step in steps {
    (step.end() <= block.left or block.end() <= step.start())
      == every at in first..first + block.count { step.keeps_clear_of(stacks[at]) }
  } by {
    if step.start() < block.end() {
      block_has_no_gaps(block, stacks, first, max(block.left, step.start()))
    }
  }
}

proof fn brings_what_fits(step: Step, fixture: Fixture, placed: PlacedStack) {
  require step.brings(placed)
  claim step.start() <= placed.left and placed.end() <= step.end()
  claim if step.suits(fixture) { has_room(fixture, placed.stack) }

  if step.suits(fixture) and step is not :slide(_, _) {
    base_has_room(fixture, placed.stack, step.leftmost().stack)
  }
}

// The stacks that the step changes, as they stand before it.
fn Step.departures(self) -> List<PlacedStack> {
  proved require @is_well_formed()
  claim every placed: PlacedStack { result.has(placed) == @takes(placed) }
  claim result.all_distinct(placed => placed.left)

  match self {
    :remove(block) | :remove_top(block, _) => block.stacks()
    :slide(stretch, _) => stretch.stacks(shift: 0)
    :place(_) => []
    :place_top(block, base) => block.stacks().map(placed => placed.below(base))
  }
}

// The stacks that the step changes, as they stand after it.
fn Step.arrivals(self) -> List<PlacedStack> {
  proved require @is_well_formed()
  claim every placed: PlacedStack { result.has(placed) == @brings(placed) }
  claim every j in 0..result.size {
    every i in 0..j { result[i].end() <= result[j].left }
  }

  match self {
    :remove(_) => []
    :remove_top(block, base) => block.stacks().map(placed => placed.below(base))
    :slide(stretch, shift) => stretch.stacks(shift)
    :place(block) | :place_top(block, _) => block.stacks()
  }
}

// The left and right ends of the stretch of shelf that the step uses. A slide uses its whole path.
pub fn Step.span(self) -> (Int, Int) {
  proved require @is_well_formed()
  claim every distance: Int { @touches(distance) == (result.0 <= distance < result.1) }
  claim result.0 == @start() and result.1 == @end()

  match self {
    :remove(block) | :place(block) => (block.left, block.right())
    :remove_top(block, _) | :place_top(block, _) => (block.left, block.right())
    :slide(stretch, shift) => (stretch.left() + min(shift, 0), stretch.right() + max(shift, 0))
  }
}

// Carries the step out. Returns false if that's impossible, and may then leave it half done.
pub fn Step.follow(self, edit shelf: Shelf) -> Bool {
  proved require @suits(shelf.fixture)
  claim result == @is_possible_on(old shelf.stacks)

  // It moves those goods and no others.
  claim if result {
    every placed: PlacedStack {
      shelf.stacks.has(placed)
        == (@brings(placed) or ((old shelf.stacks).has(placed) and not @takes(placed)))
    }
  }

  claim shelf.fixture == old shelf.fixture

  departures = @departures()
  for at, placed in departures {
    invariant every other: PlacedStack {
      shelf.stacks.has(other) == ((old shelf.stacks).has(other) and not departures[..at].has(other))
    }

    invariant every done in 0..at { (old shelf.stacks).has(departures[done]) }

    if not shelf.remove(placed) { return false }
  }

  prove every placed: PlacedStack {
    if @takes(placed) { departures.has(placed) and (old shelf.stacks).has(placed) }
  }

  (left, right) = @span()
  if not shelf.is_clear(left, right) { return false }

  arrivals = @arrivals()
  spec remaining = shelf.stacks
  for at, placed in arrivals {
    invariant every other: PlacedStack {
      shelf.stacks.has(other) == (remaining.has(other) or arrivals[..at].has(other))
    }

    proof brings_what_fits(self, shelf.fixture, placed)
    if not shelf.place(placed) { return false }
  }

  true
}
