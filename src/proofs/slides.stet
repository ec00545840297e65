// The proof goes a stretch at a time, for the slides in both directions at once.
part of slides

// Where the remnants are when those before `left_end` have done any slide to the left, and those
// from `right_start` on have done any to the right.
spec fn partway(remnants: [Remnant], left_end: Int, right_start: Int) -> [PlacedStack] {
  opaque

  claim result.size == remnants.size
  claim every at, each in remnants {
    has_moved = if each.shift < 0 { at < left_end } else { at >= right_start }
    result[at] == if has_moved { each.moved() } else { each.placed }
  }

  last = remnants.last() else return []
  has_moved = if last.shift < 0 { remnants.size <= left_end } else { remnants.size > right_start }
  partway(remnants[..remnants.size - 1], left_end, right_start)
    + [if has_moved { last.moved() } else { last.placed }]
}

// These are the slides of the first `done` remnants, each from left to right.
spec fn handles(
  leftward: [Step],
  rightward: [Step],
  remnants: [Remnant],
  fixture: Fixture,
  done: Int,
) -> Bool {
  opaque

  size = remnants.size
  produces(partway(remnants, 0, size), leftward, partway(remnants, done, size))
    and produces(partway(remnants, size, done), rightward.reversed(), partway(remnants, size, 0))
    and are_harmless(leftward, remnants, fixture)
    and are_harmless(rightward, remnants, fixture)
}

proof fn handles_nothing(remnants: [Remnant], fixture: Fixture) {
  claim handles([], [], remnants, fixture, 0)
}

// The slide's goods are the remnants at `first..end`, and it goes as far as each of them has to.
spec fn is_slide_of(slide: Step, remnants: [Remnant], first: Int, end: Int) -> Bool {
  slide is :slide(stretch, shift)
    and stretch.is_at(remnants.map(each => each.placed), first, end)
    and every at in first..end { remnants[at].shift == shift }
}

proof fn handles_next(
  leftward: [Step],
  rightward: [Step],
  remnants: [Remnant],
  fixture: Fixture,
  first: Int,
  end: Int,
  slide: Step,
) {
  require can_slide(remnants, fixture), is_slide_of(slide, remnants, first, end)
  require handles(leftward, rightward, remnants, fixture, first)

  claim if slide.shift() < 0 {
    handles(leftward + [slide], rightward, remnants, fixture, end)
  }

  claim if slide.shift() > 0 {
    handles(leftward, rightward + [slide], remnants, fixture, end)
  }

  claim if slide.shift() == 0 { handles(leftward, rightward, remnants, fixture, end) }

  size = remnants.size
  (start, finish) = (partway(remnants, 0, size), partway(remnants, size, 0))
  is_harmless(slide, remnants, fixture, first, end)

  (before_left, after_left) = (partway(remnants, first, size), partway(remnants, end, size))
  if slide.shift() < 0 {
    slides_freely(slide, before_left, after_left, first, end)
    steps_join(start, leftward, before_left, [slide], after_left)
  } else {
    prove before_left == after_left
  }

  (before_right, after_right) = (partway(remnants, size, end), partway(remnants, size, first))
  if slide.shift() > 0 {
    slides_freely(slide, before_right, after_right, first, end)

    // This stretch is further right than those so far, so its slide goes before theirs.
    steps_join(before_right, [slide], after_right, rightward.reversed(), finish)
  }
}

proof fn is_harmless(slide: Step, remnants: [Remnant], fixture: Fixture, first: Int, end: Int) {
  require can_slide(remnants, fixture), is_slide_of(slide, remnants, first, end)
  claim if slide.shift() != 0 { are_harmless([slide], remnants, fixture) }
}

// If a stretch is between the same neighbors at both ends of its slide, nothing is on its path.
proof fn slides_freely(
  slide: Step,
  before: [PlacedStack],
  after: [PlacedStack],
  first: Int,
  end: Int,
) {
  require slide is :slide(stretch, _) and stretch.is_at(before, first, end)
  require are_apart(before), are_apart(after), after.size == before.size
  require every at, placed in before {
    shift = if first <= at < end { slide.shift() } else { 0 }
    after[at].stack == placed.stack and after[at].left == placed.left + shift
  }

  claim produces(before, [slide], after)

  prove every placed: PlacedStack {
    slide.takes(placed) == any at in first..end { before[at] == placed }
  }

  one_step(before, slide, after)
}

proof fn handles_everything(
  leftward: [Step],
  rightward: [Step],
  remnants: [Remnant],
  fixture: Fixture,
) {
  require handles(leftward, rightward, remnants, fixture, remnants.size)

  spec start = remnants.map(each => each.placed)
  spec finish = remnants.map(each => each.moved())
  claim produces(start, leftward + rightward.reversed(), finish)

  size = remnants.size
  steps_join(start, leftward, partway(remnants, size, size), rightward.reversed(), finish)
}

proof fn run_needs_one_slide(remnants: [Remnant], first: Int, end: Int) {
  require 0 <= first < end <= remnants.size
  require first == 0 or remnants[first - 1].shift != remnants[first].shift
  require every at in first..end { remnants[at].shift == remnants[first].shift }
  claim slides_needed(remnants, end)
    == slides_needed(remnants, first) + if remnants[first].shift == 0 { 0 } else { 1 }

  if end > first + 1 { run_needs_one_slide(remnants, first, end - 1) }
}
