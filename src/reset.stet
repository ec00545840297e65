// The reset of a whole drawing: a plan for each shelf, and the stock that comes and goes.
import ./layout { Problem, Refusal }
import ./packs { Pack }
import ./plan { Plan }
import ./shelf { Fixture, Shelf }
import ./stock { Stock }

pub data Quantity { pack: Pack, count: Int }

pub data Reset {
  plans: List<Plan>,  // In the order of the new drawing.
  to_fetch: List<Quantity>,
  to_return: List<Quantity>,
}

// Shelves are matched by name. Fails unless both drawings show the same shelves.
pub fn Reset.new(before: [Shelf], after: [Shelf]) -> Reset {
  var unmatched = Map.of(before, shelf => (shelf.fixture.name, shelf))
  var plans = List<Plan>(), problems = List<Problem>()
  for wanted in after {
    match unmatched.swap_remove(wanted.fixture.name) {
      some(current) if current.fixture == wanted.fixture => plans.push(Plan(current, wanted))
      some(current) => problems.push(resized(current.fixture, wanted.fixture))
      none => problems.push(only_in("new", wanted.fixture))
    }
  }

  for current in before {
    if unmatched.has(current.fixture.name) { problems.push(only_in("old", current.fixture)) }
  }

  if not problems.is_empty() { fail Refusal { problems } }

  (old_stock, new_stock) = (stock.count(before), stock.count(after))
  Reset { plans, to_fetch: surplus(new_stock, old_stock), to_return: surplus(old_stock, new_stock) }
}

fn only_in(drawing: Str, fixture: Fixture) -> Problem {
  Problem { message: "shelf {fixture.name} is only in the {drawing} drawing" }
}

fn resized(before: Fixture, after: Fixture) -> Problem {
  Problem {
    message: "shelf {after.name} has {sizes(after)}, but the old drawing says {sizes(before)}",
  }
}

fn sizes(fixture: Fixture) -> Text {
  "width {fixture.width}, headroom {fixture.headroom}, depth {fixture.depth}"
}

// The products of which `held` has more than `other`, and by how many packs.
fn surplus(held: Stock, other: Stock) -> List<Quantity> {
  held.filter_map((code, holding) => {
    count = holding.capacity - (other.get(code)?.capacity else 0)
    if count > 0 { Quantity { pack: holding.pack, count } } else { none }
  })
}
