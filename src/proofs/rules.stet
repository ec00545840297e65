// Lemmas that build up a list of steps that `produces` a shelf.
part of rules

pub proof fn no_steps(before: [PlacedStack], after: [PlacedStack]) {
  require every placed: PlacedStack { before.has(placed) == after.has(placed) }
  claim produces(before, [], after)
}

pub proof fn one_step(before: [PlacedStack], step: Step, after: [PlacedStack]) {
  require step.is_possible_on(before)
  require every placed: PlacedStack {
    after.has(placed) == (step.brings(placed) or (before.has(placed) and not step.takes(placed)))
  }

  claim produces(before, [step], after)
}

pub proof fn steps_join(
  before: [PlacedStack],
  earlier: [Step],
  middle: [PlacedStack],
  later: [Step],
  after: [PlacedStack],
) {
  require produces(before, earlier, middle), produces(middle, later, after)
  claim produces(before, earlier + later, after)

  steps = earlier + later
  prove every at in 0..earlier.size { steps[..at] == earlier[..at] }
  prove every at in earlier.size..=steps.size {
    every placed: PlacedStack {
      stands_after(before, steps[..at], placed)
        == stands_after(middle, later[..at - earlier.size], placed)
    }
  } by {
    prove steps[..at] == earlier + later[..at - earlier.size]
    goes_on_from(before, earlier, middle, later[..at - earlier.size])
  }

  goes_on_from(before, earlier, middle, later)
}

proof fn goes_on_from(
  before: [PlacedStack],
  earlier: [Step],
  middle: [PlacedStack],
  later: [Step],
) {
  require every placed: PlacedStack { stands_after(before, earlier, placed) == middle.has(placed) }
  claim every placed: PlacedStack {
    stands_after(before, earlier + later, placed) == stands_after(middle, later, placed)
  }

  if later.size > 0 {
    goes_on_from(before, earlier, middle, later[..later.size - 1])
    prove (earlier + later)[..earlier.size + later.size - 1] == earlier + later[..later.size - 1]
  }
}
