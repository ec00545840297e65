// Staff handle goods in blocks: identical stacks that stand side by side, with no gaps.
import ./input { max_millimeters }
import ./stack { PlacedStack, Stack, are_apart }

pub data Block { left: Int, stack: Stack, count: Int } where count >= 1

// Where the block's first `count` stacks end.
pub spec fn Block.edge(self, count: Int) -> Int { @left + count * @stack.width() }

pub spec fn Block.end(self) -> Int {
  claim result >= @left + @stack.width()

  @edge(@count)
}

pub spec fn Block.is_in_range(self) -> Bool { 0 <= @left and @end() <= max_millimeters }

pub spec fn Block.has_stack_at(self, left: Int) -> Bool {
  claim if result { @left <= left and left + @stack.width() <= @end() }

  any at in 0..@count { left == @edge(at) }
}

// Whether the block's stacks are those of the list, from index `first` on.
pub spec fn Block.is_at(self, stacks: [PlacedStack], first: Int) -> Bool {
  0 <= first and first + @count <= stacks.size and every at in first..first + @count {
    stacks[at].stack == @stack and stacks[at].left == @edge(at - first)
  }
}

// Whether the stack at this index is identical to the one on its left, and touches it.
pub spec fn continues(stacks: [PlacedStack], at: Int) -> Bool {
  0 < at < stacks.size
    and stacks[at].left == stacks[at - 1].end()
    and stacks[at].stack == stacks[at - 1].stack
}

// Whether these stacks make up a block that goes no further on either side.
pub spec fn is_whole_block(stacks: [PlacedStack], first: Int, end: Int) -> Bool {
  0 <= first < end <= stacks.size
    and not continues(stacks, first)
    and not continues(stacks, end)
    and every at in first + 1..end { continues(stacks, at) }
}

pub spec fn stacks_in(blocks: [Block]) -> Int { blocks.sum(block => block.count) }

pub proof fn block_has_no_gaps(block: Block, stacks: [PlacedStack], first: Int, distance: Int) {
  require block.is_at(stacks, first), block.left <= distance < block.end()
  claim any at in first..first + block.count { stacks[at].left <= distance < stacks[at].end() }

  at = first + (distance - block.left) / block.stack.width()
  prove stacks[at].left <= distance < stacks[at].end()
}

// What `is_at` means, in terms that need no multiplying.
pub proof fn block_is_its_stacks(block: Block, stacks: [PlacedStack], first: Int) {
  require block.is_at(stacks, first)
  claim stacks[first].left == block.left and stacks[first + block.count - 1].end() == block.end()
  claim every left: Int {
    block.has_stack_at(left) == any at in first..first + block.count { stacks[at].left == left }
  }
}

pub fn Block.right(self) -> Int {
  proved require @is_in_range()
  claim result == @end()

  @left + @count * @stack.width()
}

pub fn Block.moved_to(self, left: Int) -> Block { Block { ..self, left } }

pub fn Block.stacks(self) -> List<PlacedStack> {
  proved require @is_in_range()
  claim result.size == @count and @is_at(result, 0)
  claim are_apart(result)
  claim every placed: PlacedStack {
    result.has(placed) == (placed.stack == @stack and @has_stack_at(placed.left))
  }

  width = @stack.width()
  List.filled_by(@count, at => PlacedStack { left: @left + at * width, stack: @stack })
}

fn Block.is_continued_by(self, next: PlacedStack) -> Bool {
  proved require @is_in_range()

  next.left == @right() and next.stack == @stack
}

// Gathers stacks, which run from left to right, into as few blocks as possible.
pub fn blocks_of(stacks: [PlacedStack]) -> List<Block> {
  proved require every placed in stacks { placed.is_in_range() }
  claim every block in result { block.is_in_range() }

  // The blocks have all the stacks, in order.
  claim stacks_in(result) == stacks.size
  claim every at, block in result { block.is_at(stacks, stacks_in(result[..at])) }
  claim every at, block in result {
    first = stacks_in(result[..at])
    is_whole_block(stacks, first, first + block.count)
  }

  var blocks = List<Block>()
  for done, placed in stacks {
    invariant stacks_in(blocks) == done
    invariant every at, block in blocks { block.is_at(stacks, stacks_in(blocks[..at])) }
    invariant every at in 0..blocks.size { not continues(stacks, stacks_in(blocks[..at])) }

    if blocks.last() is some(last) and last.is_continued_by(placed) {
      blocks[blocks.size - 1].count += 1
    } else {
      blocks.push(Block { left: placed.left, stack: placed.stack, count: 1 })
    }
  }

  blocks
}
