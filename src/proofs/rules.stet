// Lemmas that build up a list of steps that `produces` a shelf.
part of rules

pub proof fn no_steps(before: [PlacedStack], after: [PlacedStack]) {
  require every placed: PlacedStack { before.has(placed) == after.has(placed) }
  claim produces(before, [], after)
}

pub proof fn one_step(before: [PlacedStack], step: Step, after: [PlacedStack]) {
  require step.is_possible_on(before)
  require every placed: PlacedStack {
    after.has(placed) == (step.brings(placed) or (before.has(placed) and not step.takes(placed)))
  }

  claim produces(before, [step], after)
}

pub proof fn steps_join(
  before: [PlacedStack],
  earlier: [Step],
  middle: [PlacedStack],
  later: [Step],
  after: [PlacedStack],
) {
  require produces(before, earlier, middle), produces(middle, later, after)
  claim produces(before, earlier + later, after)

  steps = earlier + later
  prove every at in earlier.size..=steps.size {
    every placed: PlacedStack {
      stands_after(before, steps[..at], placed)
        == stands_after(middle, later[..at - earlier.size], placed)
    }
  }
}

pub proof fn bare_shelf_starts_by_placing(
  before: [PlacedStack],
  steps: [Step],
  after: [PlacedStack],
) {
  require produces(before, steps, after)
  claim if before.is_empty() and not steps.is_empty() { steps[0] is :place(_) | :place_top(_, _) }

  first = steps.first() else return
  placed = PlacedStack { left: first.leftmost().left, stack: first.leftmost().stack }
  prove first.leftmost().edge(0) == placed.left
}
