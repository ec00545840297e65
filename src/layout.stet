// Decides whether a whole drawing is accepted, and says why if it isn't.
import ./balance { are_steady }
import ./clashes { has_no_clash }
import ./drawing { DrawnShelf, fixtures_in }
import ./min_stock { has_one_pack_per_code, holds_min_stock }
import ./refusal { Problem, Refusal }
import ./shelf { Fixture, Misfit, Shelf, fits }

// A reset's old drawing is `current`. Its new one is `proposed`, and so is one that's only checked.
pub type Role = current | proposed

spec fn has_no_misfit(drawing: [DrawnShelf]) -> Bool {
  every drawn in drawing { fits(drawn.fixture, drawn.items) }
}

spec fn are_as_drawn(shelves: [Shelf], drawing: [DrawnShelf]) -> Bool {
  shelves.size == drawing.size and every at, drawn in drawing {
    shelves[at].fixture == drawn.fixture and shelves[at].holds_exactly(drawn.items)
  }
}

// Fails with all that's wrong, in the order below, so that the buyer can mend it at once. A current
// drawing may be short of stock or unsteady, since that can be the reason for the reset.
pub fn accept(drawing: [DrawnShelf], role: Role) -> List<Shelf> {
  // This holds of a drawing that was read with one pack list.
  proved require every shelves: List<Shelf> {
    if are_as_drawn(shelves, drawing) { has_one_pack_per_code(shelves) }
  }

  spec is_possible = has_no_misfit(drawing) and has_no_clash(fixtures_in(drawing))
  spec is_steady = every drawn in drawing { are_steady(drawn.items) }
  claim if succeeds { is_possible and are_as_drawn(result, drawing) }
  claim if succeeds and role is :proposed { is_steady and holds_min_stock(result) }

  // Nothing else gets a drawing refused.
  claim if is_possible and role is :current { succeeds }
  claim if is_possible and is_steady and fails {
    any shelves: List<Shelf> {
      are_as_drawn(shelves, drawing) and not holds_min_stock(shelves)
    }
  }

  (shelves, misfits) = arrange(drawing)
  var problems = misfits + clashes.problems_in(drawing)
  if role is :proposed {
    // Stock is only counted once the shelves can be set up as they're drawn.
    if problems.is_empty() { problems.append(min_stock.problems_in(shelves)) }
    problems.append(balance.problems_in(drawing))
  }

  if not problems.is_empty() { fail Refusal { problems } }
  shelves
}

// Returns the shelves whose goods fit, and what doesn't fit on the others.
fn arrange(drawing: [DrawnShelf]) -> (List<Shelf>, List<Problem>) {
  claim result.1.is_empty() == has_no_misfit(drawing)
  claim if result.1.is_empty() { are_as_drawn(result.0, drawing) }

  var shelves = List<Shelf>(), problems = List<Problem>()
  for drawn in drawing {
    shelf = Shelf.arrange(drawn.fixture, drawn.items) catch e {
      for message in Set.of(e.misfits.map(misfit => explain(misfit, drawn.fixture))) {
        problems.push(Problem {
          line: drawn.line,
          message: "shelf {drawn.fixture.name}: {message}",
        })
      }

      continue
    }

    shelves.push(shelf)
  }

  (shelves, problems)
}

fn explain(misfit: Misfit, fixture: Fixture) -> Text {
  (what, measure, needed, available) = match misfit {
    :too_wide(width) => ("the row", "width", width, fixture.width)
    :too_tall(stack) => (stack.describe(), "headroom", stack.height(), fixture.headroom)
    :too_deep(pack) => (pack.label(), "depth", Int(pack.depth), fixture.depth)
  }

  "{what} needs {needed} mm of {measure} and has {available}, so it's {needed - available} mm over"
}
