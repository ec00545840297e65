// The rules that one shelf's steps have to keep, and checks that try the steps against them. The
// rules call none of the code that makes blocks or steps, so a slip there can't change them.
part proofs/rules

import ./block { blocks_of, is_whole_block, stacks_in }
import ./boards { BoardSize }
import ./shelf { Shelf, same_stacks_are_equal }
import ./stack { PlacedStack }
import ./step { Step, keeps_clear_of_block }

// Whether this stack is on the shelf once the steps are done.
pub spec fn stands_after(before: [PlacedStack], steps: [Step], placed: PlacedStack) -> Bool {
  last = steps.last() else return before.has(placed)
  last.brings(placed)
    or (stands_after(before, steps[..steps.size - 1], placed) and not last.takes(placed))
}

// In its turn, each step finds the goods that it takes, and no others in its way.
pub spec fn can_follow(before: [PlacedStack], steps: [Step]) -> Bool {
  every at, step in steps {
    every placed: PlacedStack {
      is_there = stands_after(before, steps[..at], placed)
      if step.takes(placed) { is_there } else { not is_there or step.keeps_clear_of(placed) }
    }
  }
}

// The steps can be followed, and leave exactly the new stacks.
pub spec fn produces(before: [PlacedStack], steps: [Step], after: [PlacedStack]) -> Bool {
  opaque

  can_follow(before, steps)
    and every placed: PlacedStack { stands_after(before, steps, placed) == after.has(placed) }
}

// Whether the old stack at this index is in a block that's all on the new shelf, in the same place.
pub spec fn is_unchanged(before: [PlacedStack], after: [PlacedStack], at: Int) -> Bool {
  opaque

  any first in 0..=at {
    any end in at + 1..=before.size {
      is_whole_block(before, first, end) and every each in first..end { after.has(before[each]) }
    }
  }
}

pub spec fn leaves_alone(steps: [Step], placed: PlacedStack) -> Bool {
  every step in steps { step.keeps_clear_of(placed) }
}

pub spec fn leaves_unchanged_alone(
  before: [PlacedStack],
  steps: [Step],
  after: [PlacedStack],
) -> Bool {
  every at, placed in before {
    if is_unchanged(before, after, at) { leaves_alone(steps, placed) }
  }
}

// No step builds or slides a stack that would topple, or leaves one behind when a top comes off.
pub spec fn bring_steady_stacks(steps: [Step]) -> Bool {
  every step in steps {
    every placed: PlacedStack {
      if step.brings(placed) { placed.stack.is_steady() }
    }
  }
}

pub proof fn unchanged_goes_by_block(
  before: [PlacedStack],
  after: [PlacedStack],
  first: Int,
  end: Int,
) {
  require is_whole_block(before, first, end)
  claim every at in first..end {
    is_unchanged(before, after, at) == every each in first..end { after.has(before[each]) }
  }
}

// Whether each step is possible in its turn, and the last leaves exactly the new goods.
pub fn leads_to(before: Shelf, steps: [Step], after: Shelf) -> Bool {
  proved require BoardSize.of(before.fixture) == BoardSize.of(after.fixture)
  proved require every step in steps { step.suits(before.fixture) or step.suits(after.fixture) }
  claim result == produces(before.stacks, steps, after.stacks)

  var shelf = before.with_more_headroom(max(before.fixture.headroom, after.fixture.headroom))
  for done, step in steps {
    invariant can_follow(before.stacks, steps[..done])
    invariant every placed: PlacedStack {
      shelf.stacks.has(placed) == stands_after(before.stacks, steps[..done], placed)
    }

    if not step.follow(edit shelf) { return false }
  }

  proof same_stacks_are_equal(shelf, after)
  shelf.stacks == after.stacks
}

// Whether the steps keep away from every old block that's also on the new shelf, in the same place.
pub fn spares_unchanged_blocks(before: Shelf, steps: [Step], after: Shelf) -> Bool {
  proved require every step in steps { step.is_well_formed() }
  claim result == leaves_unchanged_alone(before.stacks, steps, after.stacks)

  spans = steps.map(step => step.span())
  blocks = blocks_of(before.stacks)
  for done, block in blocks {
    invariant every at, placed in before.stacks {
      if at < stacks_in(blocks[..done]) and is_unchanged(before.stacks, after.stacks, at) {
        leaves_alone(steps, placed)
      }
    }

    spec first = stacks_in(blocks[..done])
    proof unchanged_goes_by_block(before.stacks, after.stacks, first, first + block.count)
    proof keeps_clear_of_block(steps, block, before.stacks, first)
    stacks = block.stacks()
    prove stacks == before.stacks[first..first + block.count]
    if not stacks.all(placed => after.stacks.has(placed)) { continue }
    if spans.any(((left, right)) => block.left < right and left < block.right()) { return false }
  }

  true
}
