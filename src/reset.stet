// The reset of a whole drawing: a plan for each shelf, and the stock that comes and goes.
import ./layout { Problem, Refusal }
import ./packs { Pack }
import ./plan { Plan }
import ./shelf { Fixture, Shelf }
import ./stock { Stock, capacity_of }

pub data Quantity { pack: Pack, count: Int }

pub data Reset {
  plans: List<Plan>,  // In the order of the new drawing.
  to_fetch: List<Quantity>,
  to_return: List<Quantity>,
}

pub spec fn has_distinct_names(shelves: [Shelf]) -> Bool {
  shelves.all_distinct(shelf => shelf.fixture.name)
}

spec fn is_same_shelf(a: Fixture, b: Fixture) -> Bool {
  a.name == b.name and a.width == b.width and a.headroom == b.headroom and a.depth == b.depth
}

spec fn has_fixtures_of(shelves: [Shelf], others: [Shelf]) -> Bool {
  every other in others {
    any shelf in shelves { is_same_shelf(shelf.fixture, other.fixture) }
  }
}

spec fn amount_of(quantities: [Quantity], code: Str) -> Int {
  quantities.sum(quantity => if quantity.pack.code == code { quantity.count } else { 0 })
}

// Shelves are matched by name. Fails unless both drawings show the same shelves.
pub fn Reset.new(before: [Shelf], after: [Shelf]) -> Reset {
  proved require has_distinct_names(before) and has_distinct_names(after)
  claim succeeds == (has_fixtures_of(before, after) and has_fixtures_of(after, before))

  claim never panics except ["deep recursion", stock.too_many_packs]
  claim terminates

  // Each shelf has exactly one plan, from its old layout to its new one.
  claim if succeeds { result.plans.size == after.size }
  claim if succeeds {
    every at, plan in result.plans {
      plan.after == after[at]
        and before.has(plan.before)
        and is_same_shelf(plan.before.fixture, plan.after.fixture)
    }
  }

  claim if succeeds { result.plans.all_distinct(plan => plan.before.fixture.name) }
  claim if succeeds {
    every shelf in before {
      any plan in result.plans { plan.before == shelf }
    }
  }

  // The stockroom lists have just what each product gains or loses.
  claim if succeeds {
    every code: Text {
      gain = capacity_of(after, code) - capacity_of(before, code)
      amount_of(result.to_fetch, code) == max(gain, 0)
        and amount_of(result.to_return, code) == max(-gain, 0)
    }
  }

  var unmatched = Map.of(before, shelf => (shelf.fixture.name, shelf))
  var plans = List<Plan>(), problems = List<Problem>()
  for done, wanted in after {
    invariant every name, shelf in unmatched { shelf.fixture.name == name and before.has(shelf) }
    invariant every shelf in before {
      unmatched.has(shelf.fixture.name)
        == every at in 0..done { after[at].fixture.name != shelf.fixture.name }
    }

    invariant problems.is_empty() == has_fixtures_of(before, after[..done])
    invariant if problems.is_empty() {
      plans.size == done and every at, plan in plans {
        plan.after == after[at]
          and before.has(plan.before)
          and is_same_shelf(plan.before.fixture, plan.after.fixture)
      }
    }

    match unmatched.swap_remove(wanted.fixture.name) {
      some(current) if has_same_sizes(current.fixture, wanted.fixture) =>
        plans.push(Plan(current, wanted))
      some(current) => problems.push(resized(current.fixture, wanted.fixture))
      none => problems.push(only_in("new", wanted.fixture))
    }
  }

  for done, current in before {
    invariant problems.is_empty()
      == (has_fixtures_of(before, after) and has_fixtures_of(after, before[..done]))

    if unmatched.has(current.fixture.name) { problems.push(only_in("old", current.fixture)) }
  }

  if not problems.is_empty() { fail Refusal { problems } }

  (old_stock, new_stock) = (stock.count(before), stock.count(after))
  Reset { plans, to_fetch: surplus(new_stock, old_stock), to_return: surplus(old_stock, new_stock) }
}

fn has_same_sizes(before: Fixture, after: Fixture) -> Bool {
  before.board_size() == after.board_size() and before.headroom == after.headroom
}

fn only_in(drawing: Str, fixture: Fixture) -> Problem {
  Problem { message: "shelf {fixture.name} is only in the {drawing} drawing" }
}

fn resized(before: Fixture, after: Fixture) -> Problem {
  Problem {
    message: "shelf {after.name} has {sizes(after)}, but the old drawing says {sizes(before)}",
  }
}

fn sizes(fixture: Fixture) -> Text {
  "width {fixture.width}, headroom {fixture.headroom}, depth {fixture.depth}"
}

// The products of which `held` has more than `other`, and by how many packs.
fn surplus(held: Stock, other: Stock) -> List<Quantity> {
  proved require every code, holding in held { holding.pack.code == code }
  claim every code: Text {
    amount_of(result, code)
      == if held.get(code) is some(holding) {
        max(holding.capacity - (other.get(code)?.capacity else 0), 0)
      } else {
        0
      }
  }

  held.filter_map((code, holding) => {
    count = holding.capacity - (other.get(code)?.capacity else 0)
    if count > 0 { Quantity { pack: holding.pack, count } } else { none }
  })
}
