// The packs that come off a shelf, or go onto it, above those that remain throughout a reset.
part proofs/tops

import ./block { Block, block_is_its_stacks, blocks_of, stacks_in }
import ./rules { bring_steady_stacks, no_steps, one_step, produces, steps_join }
import ./runs { runs_are_slices, size_of }
import ./shelf { Shelf }
import ./stack { PlacedStack, Stack }
import ./step { Step }

// What a block has above its lowest `base` levels.
pub data Top { block: Block, base: Int }

pub fn Top.removal(self) -> Step {
  if @base == 0 { :remove(@block) } else { :remove_top(@block, @base) }
}

pub fn Top.placement(self) -> Step {
  if @base == 0 { :place(@block) } else { :place_top(@block, @base) }
}

pub spec fn are_bases(bases: [Int], stacks: [PlacedStack]) -> Bool {
  bases.size == stacks.size and every at, base in bases { 0 <= base <= stacks[at].stack.packs.size }
}

// The stacks, when those at `first..end` have only their bases.
pub spec fn trimmed(stacks: [PlacedStack], bases: [Int], first: Int, end: Int) -> [PlacedStack] {
  opaque

  claim every placed: PlacedStack {
    result.has(placed) == any at in 0..stacks.size {
      placed.left == stacks[at].left
        and if first <= at < end {
          placed.stack.is_base_of(stacks[at].stack, bases.get(at) else 0)
        } else {
          placed.stack == stacks[at].stack
        }
    }
  }

  last = stacks.last() else return []
  others = trimmed(stacks[..stacks.size - 1], bases, first, end)
  if not (first < stacks.size <= end) { return others + [last] }
  base = bases.get(stacks.size - 1) else 0
  if base <= 0 or base > last.stack.packs.size { return others }
  others + [PlacedStack { left: last.left, stack: Stack { packs: last.stack.packs[..base] } }]
}

// `bases` says how many levels of each stack remain on the shelf throughout.
pub fn tops_above(shelf: Shelf, bases: [Int]) -> List<Top> {
  proved require are_bases(bases, shelf.stacks)

  // Removing the tops leaves just the bases, and placing them on those gives the whole shelf.
  claim produces(
    shelf.stacks,
    result.map(top => top.removal()),
    trimmed(shelf.stacks, bases, 0, bases.size),
  )
  claim produces(
    trimmed(shelf.stacks, bases, 0, bases.size),
    result.map(top => top.placement()),
    shelf.stacks,
  )
  claim every top in result { top.is_harmless(shelf, bases) }

  runs = bases.chunks_by(base => base)
  proof runs_are_slices(bases, base => base)
  proof handles_nothing(shelf, bases)
  var tops = List<Top>(), first = 0
  for runs_done, run in runs {
    invariant first == size_of(runs[..runs_done]) and handles(tops, shelf, bases, first)

    prove every at in first..first + run.size {
      bases[at] == run[at - first] and bases[at] == run[0]
    }

    blocks = blocks_of(shelf.stacks[first..first + run.size])
    for done, block in blocks {
      invariant handles(tops, shelf, bases, first + stacks_in(blocks[..done]))

      top = Top { block, base: run[0] }
      proof handles_next(tops, shelf, bases, first + stacks_in(blocks[..done]), top)
      if top.base < block.stack.packs.size { tops.push(top) }
    }

    first += run.size
  }

  proof handles_everything(tops, shelf, bases)
  tops
}

// It's the top of one of the shelf's stacks. Its steps stay within the shelf, and away from every
// stack that remains whole.
pub spec fn Top.is_harmless(self, shelf: Shelf, bases: [Int]) -> Bool {
  (any at, placed in shelf.stacks { placed.stack == @block.stack and bases.get(at) == @base })
    and @removal().suits(shelf.fixture)
    and @placement().suits(shelf.fixture)
    and every at, placed in shelf.stacks {
      if bases.get(at) == placed.stack.packs.size {
        @removal().keeps_clear_of(placed) and @placement().keeps_clear_of(placed)
      }
    }
}
