// Finds the differences that keep two drawings' shelves from being matched by name.
import ./boards { BoardSize }
import ./by_name_rules { are_same_shelves, is_same_shelf }
import ./refusal { Problem }
import ./shelf { Fixture, Shelf, has_distinct_names }

spec fn has_fixtures_of(shelves: [Shelf], others: [Shelf]) -> Bool {
  every other in others {
    any shelf in shelves { is_same_shelf(shelf.fixture, other.fixture) }
  }
}

// Names every shelf that's missing or resized, or else the first that's out of order.
pub fn problems_between(before: [Shelf], after: [Shelf]) -> List<Problem> {
  proved require has_distinct_names(before) and has_distinct_names(after)
  claim result.is_empty() == are_same_shelves(before, after)

  problems = missing_or_resized(before, after)
  if not problems.is_empty() { return problems }
  for done, wanted in after {
    invariant done <= before.size
      and every at in 0..done { is_same_shelf(before[at].fixture, after[at].fixture) }

    current = before[done]
    if current.fixture.name != wanted.fixture.name {
      return [out_of_order(current.fixture, wanted.fixture)]
    }
  }

  []
}

fn missing_or_resized(before: [Shelf], after: [Shelf]) -> List<Problem> {
  proved require has_distinct_names(before) and has_distinct_names(after)
  claim result.is_empty() == (has_fixtures_of(before, after) and has_fixtures_of(after, before))

  var unmatched = Map.of(before, shelf => (shelf.fixture.name, shelf))
  var problems = List<Problem>()
  for done, wanted in after {
    invariant every name, shelf in unmatched { shelf.fixture.name == name and before.has(shelf) }
    invariant every shelf in before {
      unmatched.has(shelf.fixture.name)
        == every at in 0..done { after[at].fixture.name != shelf.fixture.name }
    }

    invariant problems.is_empty() == has_fixtures_of(before, after[..done])

    match unmatched.swap_remove(wanted.fixture.name) {
      some(current) if has_same_sizes(current.fixture, wanted.fixture) => {}
      some(current) => problems.push(resized(current.fixture, wanted.fixture))
      none => problems.push(only_in("new", wanted.fixture))
    }
  }

  for done, current in before {
    invariant problems.is_empty()
      == (has_fixtures_of(before, after) and has_fixtures_of(after, before[..done]))

    if unmatched.has(current.fixture.name) { problems.push(only_in("old", current.fixture)) }
  }

  problems
}

fn has_same_sizes(before: Fixture, after: Fixture) -> Bool {
  BoardSize.of(before) == BoardSize.of(after) and before.headroom == after.headroom
}

fn only_in(drawing: Str, fixture: Fixture) -> Problem {
  Problem { message: "shelf {fixture.name} is only in the {drawing} drawing" }
}

fn resized(before: Fixture, after: Fixture) -> Problem {
  Problem {
    message: "shelf {after.name} has {sizes(after)}, but the old drawing says {sizes(before)}",
  }
}

fn out_of_order(before: Fixture, after: Fixture) -> Problem {
  difference = "shelf {after.name} is drawn where the old drawing has shelf {before.name}"
  advice = "Keep the shelves in the same order, or give heights in both drawings"
  Problem { message: "{difference}. {advice}" }
}

fn sizes(fixture: Fixture) -> Text {
  "width {fixture.width}, headroom {fixture.headroom}, depth {fixture.depth}"
}
