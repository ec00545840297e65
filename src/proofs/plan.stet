// Why the removals, the slides and the placements keep the rules when they're put together.
part of plan

proof fn steps_keep_the_rules(
  before: Shelf,
  after: Shelf,
  kept: Kept,
  removals: [Step],
  slides: [Step],
  placements: [Step],
) {
  require before.fixture.width == after.fixture.width, kept == Kept(before, after)
  require removals == tops_above(before, kept.old_bases).map(top => top.removal())
  require slides == slide_into_place(kept.remnants, before.fixture)
  require placements == tops_above(after, kept.new_bases).map(top => top.placement())

  spec steps = removals + slides + placements
  claim produces(before.stacks, steps, after.stacks)
  claim leaves_unchanged_alone(before.stacks, steps, after.stacks)
  claim every step in steps { step.suits(before.fixture) or step.suits(after.fixture) }
  claim if before.stacks.is_empty() { removals.is_empty() and slides.is_empty() }
  claim every placed: PlacedStack {
    if stands_after(before.stacks, removals + slides, placed) {
      kept.remnants.any(each => each.moved() == placed)
    }
  }

  // Whatever stays or slides is the lower part of a new stack.
  claim if after.has_steady_stacks() {
    every each in kept.remnants { each.placed.stack.is_steady() }
  }

  claim if after.has_steady_stacks() { bring_steady_stacks(steps) } by {
    prove every each in kept.remnants { each.moved().stack.is_steady() }
    removals_leave_bases(tops_above(before, kept.old_bases), before, kept.old_bases)
    prove bring_steady_stacks(slides)
  }

  // Each kind of step starts from the stacks that the one before it leaves.
  cleared = trimmed(before.stacks, kept.old_bases, 0, before.stacks.size)
  unslid = kept.remnants.map(each => each.placed)
  slid = kept.remnants.map(each => each.moved())
  unfilled = trimmed(after.stacks, kept.new_bases, 0, after.stacks.size)

  // The removals leave the remnants.
  no_steps(cleared, unslid)
  steps_join(before.stacks, removals, cleared, [], unslid)

  // The slides take those to where the new stacks' bases are.
  steps_join(before.stacks, removals, unslid, slides, slid)

  // The placements build the new stacks on them.
  no_steps(slid, unfilled)
  steps_join(before.stacks, removals + slides, slid, [], unfilled)
  steps_join(before.stacks, removals + slides, unfilled, placements, after.stacks)

  // An unchanged stack has no top and no shift, so each kind of step keeps clear of it.
  prove leaves_unchanged_alone(before.stacks, removals, after.stacks)
    and leaves_unchanged_alone(before.stacks, slides, after.stacks)
    and leaves_unchanged_alone(before.stacks, placements, after.stacks)

  // A shelf that starts bare has nothing to remove or slide.
  bare_shelf_starts_by_placing(before.stacks, steps, after.stacks)
}
