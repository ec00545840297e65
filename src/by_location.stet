// Matches shelves by where their boards are, when both drawings have heights.
import ./boards { Board, has_board, have_locations, is_same_board, place_of }
import ./by_location_rules {
  fits_only_in_free_space, matches_by_location, takes_out_only_bare_boards,
}
import ./clashes { has_no_clash }
import ./plan { Plan }
import ./schedule { Schedule }
import ./shelf { Shelf, fixtures_of }

pub fn schedule(before: [Shelf], after: [Shelf]) -> Schedule {
  proved require have_locations(before) and have_locations(after)
  proved require has_no_clash(fixtures_of(before)) and has_no_clash(fixtures_of(after))
  claim matches_by_location(result, before, after)
  claim takes_out_only_bare_boards(result)
  claim fits_only_in_free_space(result)

  old_shelves = Map.of(before, shelf => (Board.of(shelf.fixture), shelf))
  prove before.all_distinct(shelf => place_of(shelf.fixture))
  prove after.all_distinct(shelf => place_of(shelf.fixture))
  prove every wanted in after {
    old_shelves.has(Board.of(wanted.fixture)) == has_board(before, wanted.fixture)
  }

  prove every board, shelf in old_shelves { before.has(shelf) and Board.of(shelf.fixture) == board }
  var to_fill = List<Frozen<Plan>>()
  for done, wanted in after {
    invariant to_fill.size == done and every at, plan in to_fill {
      plan.after == after[at]
        and is_same_board(plan.before.fixture, plan.after.fixture)
        and if has_board(before, plan.after.fixture) {
          before.has(plan.before)
        } else {
          plan.before.stacks.is_empty()
        }
    }

    current = old_shelves.get(Board.of(wanted.fixture)) else Shelf.bare(wanted.fixture)
    to_fill.push(Frozen.of(Plan(current, wanted)))
  }

  plans = Map.of(to_fill, plan => (Board.of(plan.after.fixture), plan))
  prove every plan in to_fill { plans.get(Board.of(plan.after.fixture)) == plan }
  prove every current in before {
    plans.has(Board.of(current.fixture)) == has_board(after, current.fixture)
  }

  to_clear = before.map(current => match plans.get(Board.of(current.fixture)) {
    some(plan) => plan
    none => Frozen.of(Plan(current, Shelf.bare(current.fixture)))
  })

  prove every at, current in before {
    every plan in to_fill {
      if is_same_board(current.fixture, plan.after.fixture) {
        to_clear[at] == plan and plan.before == current
      }
    }
  }

  Schedule {
    to_clear,
    to_take_out: boards.missing_from(after, before, :downward),
    to_fit: boards.missing_from(before, after, :upward),
    to_fill,
    is_by_location: true,
  }
}
