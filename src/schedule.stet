// Matches the old drawing's shelves with the new one's, and puts the work on them in order.
import ./boards { BoardSize }
import ./plan { Plan }
import ./refusal { Problem, Refusal }
import ./rules { bring_steady_stacks }
import ./shelf { Fixture, Shelf }

// The staff go through these lists in turn. A board that stays has the same plan in the first and
// the last. One that comes out has a plan that ends bare, and one that goes in has one that starts
// so.
pub data Schedule {
  to_clear: List<Frozen<Plan>>,
  to_take_out: List<Fixture> = [],
  to_fit: List<Fixture> = [],
  to_fill: List<Frozen<Plan>>,
  is_by_location: Bool = false,
}

pub fn Schedule.changes_boards(self) -> Bool {
  not @to_take_out.is_empty() or not @to_fit.is_empty()
}

// The staff are never told to build, slide or leave a stack that would topple.
pub spec fn Schedule.topples_nothing(self) -> Bool {
  every plan in @to_clear + @to_fill {
    bring_steady_stacks(plan.clearing + plan.filling)
      and plan.staying.all(block => block.stack.is_steady())
      and plan.after.has_steady_stacks()
  }
}

pub spec fn has_distinct_names(shelves: [Shelf]) -> Bool {
  shelves.all_distinct(shelf => shelf.fixture.name)
}

spec fn is_same_shelf(a: Fixture, b: Fixture) -> Bool {
  a.name == b.name and a.width == b.width and a.headroom == b.headroom and a.depth == b.depth
}

spec fn has_fixtures_of(shelves: [Shelf], others: [Shelf]) -> Bool {
  every other in others {
    any shelf in shelves { is_same_shelf(shelf.fixture, other.fixture) }
  }
}

// From top to bottom, each shelf is drawn where the other drawing has it.
pub spec fn are_same_shelves(before: [Shelf], after: [Shelf]) -> Bool {
  before.size == after.size
    and every at, shelf in after { is_same_shelf(before[at].fixture, shelf.fixture) }
}

// Each shelf has exactly one plan, from its old layout to its new one, in both drawings' order.
pub spec fn Schedule.matches_by_name(self, before: [Shelf], after: [Shelf]) -> Bool {
  not @is_by_location
    and not @changes_boards()
    and @to_clear == @to_fill
    and are_same_shelves(before, after)
    and @to_fill.size == after.size
    and every at, plan in @to_fill { plan.before == before[at] and plan.after == after[at] }
}

// Fails unless both drawings show the same shelves, in the same order.
pub fn Schedule.by_name(before: [Shelf], after: [Shelf]) -> Schedule {
  proved require has_distinct_names(before) and has_distinct_names(after)
  claim succeeds == are_same_shelves(before, after)
  claim if succeeds { result.matches_by_name(before, after) }

  check_same_fixtures(before, after)

  var plans = List<Frozen<Plan>>()
  for done, wanted in after {
    invariant done <= before.size and plans.size == done and every at, plan in plans {
      plan.before == before[at]
        and plan.after == after[at]
        and is_same_shelf(before[at].fixture, after[at].fixture)
    }

    current = before[done]
    if current.fixture.name != wanted.fixture.name {
      fail Refusal { problems: [out_of_order(current.fixture, wanted.fixture)] }
    }

    plans.push(Frozen.of(Plan(current, wanted)))
  }

  Schedule { to_clear: plans, to_fill: plans }
}

// Fails with every shelf that's missing or resized, whatever their order.
fn check_same_fixtures(before: [Shelf], after: [Shelf]) {
  proved require has_distinct_names(before) and has_distinct_names(after)
  claim succeeds == (has_fixtures_of(before, after) and has_fixtures_of(after, before))

  var unmatched = Map.of(before, shelf => (shelf.fixture.name, shelf))
  var problems = List<Problem>()
  for done, wanted in after {
    invariant every name, shelf in unmatched { shelf.fixture.name == name and before.has(shelf) }
    invariant every shelf in before {
      unmatched.has(shelf.fixture.name)
        == every at in 0..done { after[at].fixture.name != shelf.fixture.name }
    }

    invariant problems.is_empty() == has_fixtures_of(before, after[..done])

    match unmatched.swap_remove(wanted.fixture.name) {
      some(current) if has_same_sizes(current.fixture, wanted.fixture) => {}
      some(current) => problems.push(resized(current.fixture, wanted.fixture))
      none => problems.push(only_in("new", wanted.fixture))
    }
  }

  for done, current in before {
    invariant problems.is_empty()
      == (has_fixtures_of(before, after) and has_fixtures_of(after, before[..done]))

    if unmatched.has(current.fixture.name) { problems.push(only_in("old", current.fixture)) }
  }

  if not problems.is_empty() { fail Refusal { problems } }
}

fn has_same_sizes(before: Fixture, after: Fixture) -> Bool {
  BoardSize.of(before) == BoardSize.of(after) and before.headroom == after.headroom
}

fn only_in(drawing: Str, fixture: Fixture) -> Problem {
  Problem { message: "shelf {fixture.name} is only in the {drawing} drawing" }
}

fn resized(before: Fixture, after: Fixture) -> Problem {
  Problem {
    message: "shelf {after.name} has {sizes(after)}, but the old drawing says {sizes(before)}",
  }
}

fn out_of_order(before: Fixture, after: Fixture) -> Problem {
  difference = "shelf {after.name} is drawn where the old drawing has shelf {before.name}"
  advice = "Keep the shelves in the same order, or give heights in both drawings"
  Problem { message: "{difference}. {advice}" }
}

fn sizes(fixture: Fixture) -> Text {
  "width {fixture.width}, headroom {fixture.headroom}, depth {fixture.depth}"
}
