// Staff handle goods in blocks: identical stacks that stand side by side, with no gaps.
import ./stack { PlacedStack, Stack }

pub data Block { left: Int, stack: Stack, count: Int } where count >= 1

pub fn Block.right(self) -> Int { @left + @count * @stack.width() }

pub fn Block.moved_to(self, left: Int) -> Block { Block { ..self, left } }

pub fn Block.stacks(self) -> List<PlacedStack> {
  width = @stack.width()
  List.filled_by(@count, at => PlacedStack { left: @left + at * width, stack: @stack })
}

fn Block.is_continued_by(self, next: PlacedStack) -> Bool {
  next.left == @right() and next.stack == @stack
}

// Gathers stacks, which run from left to right, into as few blocks as possible.
pub fn blocks_of(stacks: [PlacedStack]) -> List<Block> {
  var blocks = List<Block>()
  for placed in stacks {
    if blocks.last() is some(last) and last.is_continued_by(placed) {
      blocks[blocks.size - 1].count += 1
    } else {
      blocks.push(Block { left: placed.left, stack: placed.stack, count: 1 })
    }
  }

  blocks
}
