// The blocks that staff slide together, from left to right. They needn't touch.
import ./block { Block, blocks_of }
import ./stack { PlacedStack }

pub data Stretch { blocks: List<Block> } where blocks.size > 0

pub fn Stretch.of(stacks: [PlacedStack]) -> Stretch {
  proved require stacks.size > 0 and every placed in stacks { placed.is_in_range() }

  Stretch { blocks: blocks_of(stacks) }
}

pub fn Stretch.leftmost(self) -> read Block { @blocks[0] }

pub fn Stretch.rightmost(self) -> read Block { @blocks[@blocks.size - 1] }

pub fn Stretch.left(self) -> Int { @leftmost().left }

pub fn Stretch.right(self) -> Int {
  proved require @is_in_range()

  @rightmost().right()
}

// No position can overflow, and the blocks are in order.
pub spec fn Stretch.is_in_range(self) -> Bool {
  every j, block in @blocks {
    block.is_in_range() and every i in 0..j { @blocks[i].end() <= block.left }
  }
}

// Whether this is one of the stretch's stacks, once they've all moved to the right by `shift`.
pub spec fn Stretch.has(self, placed: PlacedStack, shift: Int) -> Bool {
  any block in @blocks {
    block.has_stack_at(placed.left - shift) and placed.stack == block.stack
  }
}

// Whether the stretch's stacks are those at `first..end` of the list.
pub spec fn Stretch.is_at(self, stacks: [PlacedStack], first: Int, end: Int) -> Bool {
  0 <= first < end <= stacks.size
    and @is_in_range()
    and @blocks[0].left == stacks[first].left
    and @blocks[@blocks.size - 1].end() == stacks[end - 1].end()
    and every placed: PlacedStack {
      @has(placed, 0) == any at in first..end { stacks[at] == placed }
    }
}

pub fn Stretch.has_gaps(self) -> Bool {
  proved require @is_in_range()

  for at in 1..@blocks.size {
    if @blocks[at - 1].right() < @blocks[at].left { return true }
  }

  false
}

pub fn Stretch.stacks(self, shift: Int) -> List<PlacedStack> {
  @blocks.flat_map(block => block.moved_to(block.left + shift).stacks())
}
