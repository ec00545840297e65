// Matches shelves by name, when either drawing has no heights.
import ./by_name_rules { are_same_shelves, matches_by_name }
import ./mismatches
import ./plan { Plan }
import ./refusal { Refusal }
import ./schedule { Schedule }
import ./shelf { Shelf, has_distinct_names }

// Fails unless both drawings show the same shelves, in the same order.
pub fn schedule(before: [Shelf], after: [Shelf]) -> Schedule {
  proved require has_distinct_names(before) and has_distinct_names(after)
  claim succeeds == are_same_shelves(before, after)
  claim if succeeds { matches_by_name(result, before, after) }

  problems = mismatches.problems_between(before, after)
  if not problems.is_empty() { fail Refusal { problems } }

  var plans = List<Frozen<Plan>>()
  for at, wanted in after { plans.push(Frozen.of(Plan(before[at], wanted))) }
  Schedule { to_clear: plans, to_fill: plans }
}
