// The steps that reset one shelf. They're tried on a copy of the shelf before anyone sees them.
import ./block { Block, blocks_of }
import ./matching { pair_up }
import ./rules { leads_to, leaves_unchanged_alone, produces, spares_unchanged_blocks }
import ./shelf { Shelf, base_has_room, has_room }
import ./slides { Remnant, slide_into_place }
import ./step { Step }
import ./tops { tops_above }

// The steps are removals, then slides, and then placements. No step moves the `staying` blocks.
pub type Plan {
  pub readonly before: Shelf,
  pub readonly after: Shelf,
  pub readonly steps: List<Step>,
  pub readonly staying: List<Block>,
}
  claim @before.fixture == @after.fixture
  claim produces(@before.stacks, @steps, @after.stacks)
  claim leaves_unchanged_alone(@before.stacks, @steps, @after.stacks)

pub fn Plan.new(before: Shelf, after: Shelf) -> Plan {
  require before.fixture == after.fixture
  claim result.before == before and result.after == after

  pairs = pair_up(before.stacks, after.stacks)
  var old_bases = List.filled(before.stacks.size, 0), new_bases = List.filled(after.stacks.size, 0)
  var remaining = List<Remnant>()
  for done, pair in pairs {
    invariant remaining.size == done and every at, each in remaining {
      (source, target) = (before.stacks[pairs[at].before], after.stacks[pairs[at].after])
      each.placed.left == source.left
        and each.moved().left == target.left
        and each.placed.stack.is_base_of(source.stack, old_bases[pairs[at].before])
        and each.placed.stack.is_base_of(target.stack, new_bases[pairs[at].after])
    }

    (source, target) = (before.stacks[pair.before], after.stacks[pair.after])
    base = source.stack.packs.common_prefix(target.stack.packs).size
    old_bases[pair.before] = base
    new_bases[pair.after] = base
    remaining.push(Remnant(source.below(base), to: target.left))
  }

  prove every at, each in remaining { has_room(before.fixture, each.placed.stack) } by {
    base_has_room(before.fixture, each.placed.stack, before.stacks[pairs[at].before].stack)
  }

  removals = tops_above(before, old_bases).map(top => top.removal())
  placements = tops_above(after, new_bases).map(top => top.placement())
  steps = removals + slide_into_place(remaining, before.fixture) + placements
  if not leads_to(before, steps, after) { panic("the steps must produce the new shelf") }
  if not spares_unchanged_blocks(before, steps, after) {
    panic("unchanged blocks must be left alone")
  }

  staying = blocks_of(remaining.filter(each => each.shift == 0).map(each => each.placed))
  Plan { before, after, steps, staying }
}
