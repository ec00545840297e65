import ./packs { Pack }
import ./samples { jam, oats, tea }
import ./shelf { Fixture }
import ./stack { Stack }

fn block_of(pack: Pack, left: Int, count: Int = 1) -> Block {
  Block { left, stack: Stack { packs: [pack] }, count }
}

fn slide(blocks: [Block], to: Int) -> Step {
  :slide(Stretch.of(blocks.flat_map(block => block.stacks())), to - blocks[0].left)
}

// Starts with tea at 0-140 and jam at 300-380, and returns where the stacks are after the step.
fn lefts_after(step: Step) -> List<Int>? {
  fixture = Fixture { name: "Top", width: 600, headroom: 200, depth: 400 }
  (teas, jams) = (Stack { packs: [tea] }, Stack { packs: [jam] })
  var shelf = Shelf.arrange(fixture, [:stack(teas), :stack(teas), :gap(160), :stack(jams)])
  if step.follow(edit shelf) { shelf.stacks.map(placed => placed.left) } else { none }
}

test "only goods that are there can be removed" {
  expect lefts_after(:remove(block_of(tea, 0, 2))) == [300]
  expect lefts_after(:remove(block_of(tea, 70))) == [0, 300]
  expect lefts_after(:remove(block_of(tea, 0, 3))) is none
  expect lefts_after(:remove(block_of(tea, 300))) is none
}

test "goods are only placed in free space that they fit" {
  expect lefts_after(:place(block_of(jam, 140, 2))) == [0, 70, 140, 220, 300]
  expect lefts_after(:place(block_of(jam, 440, 2))) == [0, 70, 300, 440, 520]
  expect lefts_after(:place(block_of(oats, 400))) is none
  expect lefts_after(:place(block_of(jam, each(139, 141, 441), 2))) is none
}

test "packs can be put on top where there's headroom, and taken off again" {
  jams = Block { left: 0, stack: Stack { packs: [jam, jam] }, count: 1 }
  headroom = each(219, 220)
  fixture = Fixture { name: "Top", width: 80, headroom, depth: 400 }
  start = Shelf.arrange(fixture, [:stack(Stack { packs: [jam] })])
  var shelf = copy start
  expect Step.place_top(jams, 1).follow(edit shelf) == (headroom == 220)
  if headroom == 220 {
    expect shelf.stacks == jams.stacks()
    expect Step.remove_top(jams, 1).follow(edit shelf)
    expect shelf == start
  }
}

test "a block can slide up to its neighbor, but not into it, over it or off the shelf" {
  expect lefts_after(slide([block_of(tea, 0, 2)], 10)) == [10, 80, 300]
  expect lefts_after(slide([block_of(tea, 0, 2)], 160)) == [160, 230, 300]
  expect lefts_after(slide([block_of(jam, 300)], 140)) == [0, 70, 140]
  expect lefts_after(slide([block_of(jam, 300)], 139)) is none
  expect lefts_after(slide([block_of(tea, 0, 2)], each(161, 400, -1))) is none
}

test "blocks slide together and keep their gap, if they're all there and stay on the shelf" {
  (teas, jams) = (block_of(tea, 0, 2), block_of(jam, 300))
  expect lefts_after(slide([teas, jams], 220)) == [220, 290, 520]
  expect lefts_after(slide([teas, jams], each(221, -1))) is none
  expect lefts_after(slide([teas, block_of(jam, 200), jams], 10)) is none
}
