// The steps that reset one shelf. They're tried on a copy of the shelf before anyone sees them.
import ./block { Block, blocks_of }
import ./matching { pair_up }
import ./rules { leads_to, leaves_unchanged_alone, produces, spares_unchanged_blocks }
import ./shelf { Shelf }
import ./stack { PlacedStack }
import ./step { Step }
import ./tops { tops_above }

// The steps are removals, then slides, and then placements. No step moves the `staying` blocks.
pub type Plan {
  pub readonly before: Shelf,
  pub readonly after: Shelf,
  pub readonly steps: List<Step>,
  pub readonly staying: List<Block>,
}
  claim @before.fixture == @after.fixture
  claim produces(@before.stacks, @steps, @after.stacks)
  claim leaves_unchanged_alone(@before.stacks, @steps, @after.stacks)

pub fn Plan.new(before: Shelf, after: Shelf) -> Plan {
  require before.fixture == after.fixture
  claim result.before == before and result.after == after

  pairs = pair_up(before.stacks, after.stacks)
  var old_bases = List.filled(before.stacks.size, 0), new_bases = List.filled(after.stacks.size, 0)
  var remaining = List<Remnant>()
  for pair in pairs {
    (source, target) = (before.stacks[pair.before], after.stacks[pair.after])
    base = source.stack.packs.common_prefix(target.stack.packs).size
    old_bases[pair.before] = base
    new_bases[pair.after] = base
    remaining.push(Remnant { placed: source.below(base), shift: target.left - source.left })
  }

  removals = tops_above(before, old_bases).map(top => top.removal())
  placements = tops_above(after, new_bases).map(top => top.placement())
  steps = removals + slides(remaining) + placements
  if not leads_to(before, steps, after) { panic("the steps must produce the new shelf") }
  if not spares_unchanged_blocks(before, steps, after) {
    panic("unchanged blocks must be left alone")
  }

  staying = blocks_of(remaining.filter(each => each.shift == 0).map(each => each.placed))
  Plan { before, after, steps, staying }
}

// What's left of an old stack after the removals, and how far to the right it has to go.
type Remnant { placed: PlacedStack, shift: Int }

// Remaining stacks keep their order, so a block can only be in the way of one that's going in the
// same direction behind it. The one in front goes first.
fn slides(remaining: [Remnant]) -> List<Step> {
  var leftward = List<Step>(), rightward = List<Step>()
  for run in remaining.chunks_by(each => each.shift) {
    shift = run[0].shift
    for block in blocks_of(run.map(each => each.placed)) {
      if shift < 0 { leftward.push(:slide(block, block.left + shift)) }
      if shift > 0 { rightward.push(:slide(block, block.left + shift)) }
    }
  }

  leftward + rightward.reversed()
}
