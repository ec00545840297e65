// The steps that reset one shelf. They're proved to keep the rules, and also tried on a copy.
part proofs/plan

import ./block { Block, blocks_of }
import ./boards { BoardSize }
import ./matching { pair_up, shelf_can_be_scored }
import ./rules {
  bare_shelf_starts_by_placing, bring_steady_stacks, is_unchanged, leads_to, leaves_unchanged_alone,
  no_steps, produces, spares_unchanged_blocks, stands_after, steps_join,
}
import ./shelf { Shelf, has_room }
import ./slides { Remnant, can_slide, slide_into_place }
import ./stack { PlacedStack }
import ./step { Step, is_placement }
import ./tops { are_bases, removals_leave_bases, tops_above, trimmed }

// The staff visit a shelf twice: for the `clearing`, which is removals and then slides, and for the
// `filling`. No step moves the `staying` blocks.
pub type Plan {
  pub readonly before: Shelf,
  pub readonly after: Shelf,
  pub readonly clearing: List<Step>,
  pub readonly filling: List<Step>,
  pub readonly staying: List<Block>,
}
  claim BoardSize.of(@before.fixture) == BoardSize.of(@after.fixture)
  claim every step in @clearing { step.suits(@before.fixture) }
  claim every step in @filling { step.suits(@after.fixture) }
  claim every block in @staying { block.is_in_range() }
  claim produces(@before.stacks, @clearing + @filling, @after.stacks)
  claim leaves_unchanged_alone(@before.stacks, @clearing + @filling, @after.stacks)
  claim not @clearing.any(is_placement) and @filling.all(is_placement)
  claim if @before.stacks.is_empty() { @clearing.is_empty() }
  // Between the visits, the goods fit the new headroom, and a shelf that ends bare is already so.
  claim every placed: PlacedStack {
    if stands_after(@before.stacks, @clearing, placed) {
      has_room(@after.fixture, placed.stack) and not @after.stacks.is_empty()
    }
  }
  // Stacks that would topple are taken down, and never slid or left, unless they're still wanted.
  claim if @after.has_steady_stacks() {
    bring_steady_stacks(@clearing + @filling)
      and every block in @staying { block.stack.is_steady() }
  }

// The shelf's name and headroom may change.
pub fn Plan.new(before: Shelf, after: Shelf) -> Plan {
  require BoardSize.of(before.fixture) == BoardSize.of(after.fixture)
  claim result.before == before and result.after == after

  // Any two layouts of a shelf get a plan. The only recursion halves the old stacks each time.
  claim never panics except ["deep recursion"]
  claim terminates

  kept = Kept(before, after)
  removals = tops_above(before, kept.old_bases).map(top => top.removal())
  slides = slide_into_place(kept.remnants, before.fixture)
  placements = tops_above(after, kept.new_bases).map(top => top.placement())
  proof steps_keep_the_rules(before, after, kept, removals, slides, placements)
  check_steps(before, removals + slides + placements, after)

  staying = blocks_of(kept.remnants.filter(each => each.shift == 0).map(each => each.placed))
  Plan { before, after, clearing: removals + slides, filling: placements, staying }
}

// These checks are proved never to fail, and no proof rests on them. They still run because
// `stet build` and `stet test` don't wait for the proofs, and because a proof can't see a fault in
// the compiler. Either way a wrong plan stops here, before the staff follow it, and a test that
// makes a plan fails.
fn check_steps(before: Shelf, steps: [Step], after: Shelf) {
  proved require BoardSize.of(before.fixture) == BoardSize.of(after.fixture)
  proved require every step in steps { step.suits(before.fixture) or step.suits(after.fixture) }
  proved require produces(before.stacks, steps, after.stacks)
  proved require leaves_unchanged_alone(before.stacks, steps, after.stacks)
  claim never panics

  if not leads_to(before, steps, after) { panic("the steps must produce the new shelf") }
  if not spares_unchanged_blocks(before, steps, after) {
    panic("unchanged blocks must be left alone")
  }
}

pub fn Plan.has_steps(self) -> Bool { not @clearing.is_empty() or not @filling.is_empty() }

// The goods that remain on a shelf throughout. A base is how many levels of an old stack, or of a
// new one, they make up.
type Kept { remnants: List<Remnant>, old_bases: List<Int>, new_bases: List<Int> }

fn Kept.new(before: Shelf, after: Shelf) -> Kept {
  proved require before.fixture.width == after.fixture.width
  claim are_bases(result.old_bases, before.stacks) and are_bases(result.new_bases, after.stacks)
  claim can_slide(result.remnants, before.fixture)
  claim every each in result.remnants { has_room(after.fixture, each.placed.stack) }
  claim if before.stacks.is_empty() or after.stacks.is_empty() { result.remnants.is_empty() }

  // The remnants start as the bases of the old stacks, and end as those of the new ones.
  claim every placed: PlacedStack {
    result.remnants.any(each => each.placed == placed)
      == trimmed(before.stacks, result.old_bases, 0, before.stacks.size).has(placed)
  }

  claim every placed: PlacedStack {
    result.remnants.any(each => each.moved() == placed)
      == trimmed(after.stacks, result.new_bases, 0, after.stacks.size).has(placed)
  }

  claim every at, placed in before.stacks {
    if is_unchanged(before.stacks, after.stacks, at) {
      result.old_bases[at] == placed.stack.packs.size
        and result.remnants.any(each => each.placed == placed and each.shift == 0)
        and any new_at, base in result.new_bases {
          after.stacks[new_at] == placed and base == placed.stack.packs.size
        }
    }
  }

  // A shelf's measurements limit its stacks and packs, and so the search's scores.
  proof {
    shelf_can_be_scored(before)
    shelf_can_be_scored(after)
  }

  pairs = pair_up(before.stacks, after.stacks)
  var old_bases = List.filled(before.stacks.size, 0), new_bases = List.filled(after.stacks.size, 0)
  var remnants = List<Remnant>()
  for done, pair in pairs {
    invariant every at, base in old_bases {
      base == 0 or any each in 0..done { pairs[each].before == at }
    }

    // A new stack, like an old one, has no base until it's paired.
    invariant every at, base in new_bases {
      base == 0 or any each in 0..done { pairs[each].after == at }
    }

    invariant remnants.size == done and every at, each in remnants {
      (source, target) = (before.stacks[pairs[at].before], after.stacks[pairs[at].after])
      each.placed.left == source.left
        and each.moved().left == target.left
        and each.placed.stack.is_base_of(source.stack, old_bases[pairs[at].before])
        and each.placed.stack.is_base_of(target.stack, new_bases[pairs[at].after])
        and (source != target or each.placed == source)
    }

    (source, target) = (before.stacks[pair.before], after.stacks[pair.after])
    base = source.stack.packs.common_prefix(target.stack.packs).size
    old_bases[pair.before] = base
    new_bases[pair.after] = base
    remnants.push(Remnant(source.below(base), to: target.left))
  }

  Kept { remnants, old_bases, new_bases }
}
