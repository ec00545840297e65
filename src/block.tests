import ./samples { tea }

test "a gap or a different stack ends a block" {
  (low, high) = (Stack { packs: [tea] }, Stack { packs: [tea, tea] })
  stacks = [(0, low), (70, low), (141, low), (211, high)].map(((left, stack)) => PlacedStack {
    left,
    stack,
  })

  blocks = blocks_of(stacks)
  expect blocks == [
    Block { left: 0, stack: low, count: 2 },
    Block { left: 141, stack: low, count: 1 },
    Block { left: 211, stack: high, count: 1 },
  ]
  expect blocks.flat_map(block => block.stacks()) == stacks
}
