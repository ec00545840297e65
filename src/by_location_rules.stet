// The rules that a schedule has to keep when shelves are matched by location.
import ./boards { has_board, is_same_board, lists_missing, place_of }
import ./plan { Plan }
import ./rules { stands_after }
import ./schedule { Schedule }
import ./shelf { Fixture, Shelf }
import ./stack { PlacedStack }

// Every shelf is visited in its own drawing's order. A board that stays has one plan, from its old
// goods to its new ones. Any other is emptied and taken out, or fitted and filled.
pub spec fn matches_by_location(schedule: Schedule, before: [Shelf], after: [Shelf]) -> Bool {
  schedule.is_by_location
    and clears(schedule, before, after)
    and lists_missing(schedule.to_take_out, after, before)
    and lists_missing(schedule.to_fit, before, after)
    and fills(schedule, before, after)
}

spec fn clears(schedule: Schedule, before: [Shelf], after: [Shelf]) -> Bool {
  schedule.to_clear.size == before.size and every at, plan in schedule.to_clear {
    plan.before == before[at]
      and is_same_board(plan.before.fixture, plan.after.fixture)
      and if has_board(after, plan.before.fixture) {
        schedule.to_fill.has(plan)
      } else {
        plan.after.stacks.is_empty()
      }
  }
}

spec fn fills(schedule: Schedule, before: [Shelf], after: [Shelf]) -> Bool {
  schedule.to_fill.size == after.size and every at, plan in schedule.to_fill {
    plan.after == after[at]
      and is_same_board(plan.before.fixture, plan.after.fixture)
      and if has_board(before, plan.after.fixture) {
        schedule.to_clear.has(plan)
      } else {
        plan.before.stacks.is_empty() and plan.clearing.is_empty()
      }
  }
}

// Whether the stack is on the plan's shelf while the boards are changed.
spec fn remains(plan: Plan, placed: PlacedStack) -> Bool {
  stands_after(plan.before.stacks, plan.clearing, placed)
}

pub spec fn takes_out_only_bare_boards(schedule: Schedule) -> Bool {
  every plan in schedule.to_clear {
    if schedule.to_take_out.has(plan.before.fixture) {
      every placed: PlacedStack { not remains(plan.value, placed) }
    }
  }
}

// No board goes in where another has just gone, or where an old one or its goods still are.
pub spec fn fits_only_in_free_space(schedule: Schedule) -> Bool {
  schedule.to_fit.all_distinct(fitted => place_of(fitted)) and every plan in schedule.to_clear {
    schedule.to_take_out.has(plan.before.fixture)
      or every fitted in schedule.to_fit { is_out_of_the_way(plan.value, fitted) }
  }
}

spec fn is_out_of_the_way(plan: Plan, fitted: Fixture) -> Bool {
  if plan.before.fixture.location is some(here)
      and fitted.location is some(there)
      and here.bay == there.bay {
    here.height != there.height and every placed: PlacedStack {
      top = here.height + placed.stack.packs.sum(pack => Int(pack.height))
      not (remains(plan, placed) and here.height < there.height < top)
    }
  }
}
