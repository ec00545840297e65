// Packs that sit on each other, and where they stand along a shelf.
import ./input { Millimeters, max_millimeters }
import ./packs { Pack }

// The packs that are seen from the front, from the bottom up. A pack by itself is a stack of one.
pub data Stack { packs: List<Pack> } where packs.size > 0

// A stack takes the room of its widest pack.
pub fn Stack.width(self) -> Millimeters {
  claim every pack in @packs { pack.width <= result }
  claim any pack in @packs { pack.width == result }

  widest = @packs.max_by(pack => pack.width) else panic("a stack has a pack")
  widest.width
}

pub fn Stack.is_uneven(self) -> Bool { @packs.any(pack => pack.width != @packs[0].width) }

// With left edges in line, each pack's middle is over every pack below it, short of its right edge.
pub spec fn Stack.is_steady(self) -> Bool {
  every upper in 0..@packs.size {
    every lower in 0..upper { @packs[upper].width < 2 * @packs[lower].width }
  }
}

pub inline fn Stack.height(self) -> Int { @packs.sum(pack => Int(pack.height)) }

// Whether this is the lowest `levels` of another stack.
pub spec fn Stack.is_base_of(self, whole: Stack, levels: Int) -> Bool {
  claim if result { @width() <= whole.width() }

  @packs.size == levels and levels <= whole.packs.size and @packs == whole.packs[..levels]
}

pub fn Stack.below(self, level: Int) -> Stack {
  proved require 0 < level <= @packs.size
  claim result.is_base_of(self, level)

  Stack { packs: copy @packs[..level] }
}

pub fn Stack.above(self, level: Int) -> Stack {
  proved require 0 <= level < @packs.size

  Stack { packs: copy @packs[level..] }
}

// The packs of the bottom product, up to where another product sits on them.
pub fn Stack.foundation(self) -> Stack {
  claim result.packs[0] == @packs[0]

  @below(@packs.find_where(pack => pack.code != @packs[0].code) else @packs.size)
}

// Names the packs from the top down, as in "JAM on TEA (Green tea) 2 high".
pub fn Stack.describe(self) -> Text {
  runs = @packs.chunks_by(pack => pack.code).map(run => {
    if run.size == 1 { run[0].label() } else { "{run[0].label()} {run.size} high" }
  })

  runs.reversed().join(" on ")
}

// `left` is the distance in millimeters from the shelf's left end to the stack's left edge.
pub data PlacedStack { left: Int, stack: Stack }

// Whether some shelf is wide enough to have it there, so that its position can't overflow.
pub spec fn PlacedStack.is_in_range(self) -> Bool { 0 <= @left and @end() <= max_millimeters }

pub fn PlacedStack.right(self) -> Int {
  proved require @is_in_range()

  @left + @stack.width()
}

// The same for claims, whose arithmetic can't overflow.
pub spec fn PlacedStack.end(self) -> Int { @left + @stack.width() }

// The stacks run from left to right, and no two share any space.
pub spec fn are_apart(stacks: [PlacedStack]) -> Bool {
  every j in 0..stacks.size {
    every i in 0..j { stacks[i].end() <= stacks[j].left }
  }
}

pub fn PlacedStack.below(self, level: Int) -> PlacedStack {
  proved require 0 < level <= @stack.packs.size

  PlacedStack { left: @left, stack: @stack.below(level) }
}
