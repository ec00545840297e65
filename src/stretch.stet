// The blocks that staff slide together, from left to right. They needn't touch.
import ./block { Block, block_is_its_stacks, blocks_of, stacks_in }
import ./input { max_millimeters }
import ./stack { PlacedStack, Stack, are_apart }

pub type Stretch { pub readonly blocks: List<Block> } where blocks.size > 0
  claim every j in 0..@blocks.size {
    every i in 0..j { @blocks[i].end() <= @blocks[j].left }
  }

pub fn Stretch.of(stacks: [PlacedStack]) -> Stretch {
  proved require stacks.size > 0 and every placed in stacks { placed.is_in_range() }
  proved require are_apart(stacks)
  claim result.is_at(stacks, 0, stacks.size)

  blocks = blocks_of(stacks)
  proof blocks_are_their_stacks(blocks, stacks, blocks.size)
  Stretch { blocks }
}

proof fn blocks_are_their_stacks(blocks: [Block], stacks: [PlacedStack], count: Int) {
  require 0 <= count <= blocks.size, are_apart(stacks)
  require every at, block in blocks { block.is_at(stacks, stacks_in(blocks[..at])) }

  spec end = stacks_in(blocks[..count])
  claim count <= end <= stacks.size
  claim if count > 0 {
    blocks[0].left == stacks[0].left and blocks[count - 1].end() == stacks[end - 1].end()
  }

  claim every j in 0..count {
    every i in 0..j { blocks[i].end() <= blocks[j].left }
  }

  claim every stack: Stack, left: Int {
    (any at in 0..count { blocks[at].has_stack_at(left) and stack == blocks[at].stack })
      == any at in 0..end { stacks[at].stack == stack and stacks[at].left == left }
  }

  if count > 0 {
    blocks_are_their_stacks(blocks, stacks, count - 1)
    block_is_its_stacks(blocks[count - 1], stacks, stacks_in(blocks[..count - 1]))
  }
}

pub fn Stretch.leftmost(self) -> read Block { @blocks[0] }

pub fn Stretch.rightmost(self) -> read Block { @blocks[@blocks.size - 1] }

pub fn Stretch.left(self) -> Int { @leftmost().left }

pub fn Stretch.right(self) -> Int {
  proved require @is_in_range()

  @rightmost().right()
}

pub spec fn Stretch.is_in_range(self) -> Bool {
  every block in @blocks { block.is_in_range() }
}

pub spec fn Stretch.has(self, stack: Stack, left: Int) -> Bool {
  claim if result {
    @left() <= left and left + stack.width() <= @rightmost().end()
  }

  any block in @blocks { block.has_stack_at(left) and stack == block.stack }
}

// Whether the stretch's stacks are those at `first..end` of the list.
pub spec fn Stretch.is_at(self, stacks: [PlacedStack], first: Int, end: Int) -> Bool {
  0 <= first < end <= stacks.size
    and (every block in @blocks {
      any at in first..end { stacks[at].stack == block.stack }
    })
    and @is_in_range()
    and @left() == stacks[first].left
    and @rightmost().end() == stacks[end - 1].end()
    and every stack: Stack, left: Int {
      @has(stack, left)
        == any at in first..end { stacks[at].stack == stack and stacks[at].left == left }
    }
}

pub fn Stretch.has_gaps(self) -> Bool {
  proved require @is_in_range()

  for at in 1..@blocks.size {
    if @blocks[at - 1].right() < @blocks[at].left { return true }
  }

  false
}

pub fn Stretch.stacks(self, shift: Int) -> List<PlacedStack> {
  proved require @is_in_range() and 0 <= @left() + shift and @right() + shift <= max_millimeters
  claim every placed: PlacedStack {
    result.has(placed) == @has(placed.stack, placed.left - shift)
  }

  claim are_apart(result)

  var stacks = List<PlacedStack>()
  for done, block in @blocks {
    invariant every placed: PlacedStack {
      stacks.has(placed) == any at in 0..done {
        @blocks[at].has_stack_at(placed.left - shift) and placed.stack == @blocks[at].stack
      }
    }

    moved = block.moved_to(block.left + shift)
    stacks.append(moved.stacks())
  }

  stacks
}
