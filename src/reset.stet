// The reset of a whole drawing: the work on the shelves, and the stock that comes and goes.
import ./boards { BoardSize, have_locations }
import ./by_location
import ./by_location_rules {
  fits_only_in_free_space, matches_by_location, takes_out_only_bare_boards,
}
import ./by_name
import ./by_name_rules { are_same_shelves, matches_by_name }
import ./clashes { has_no_clash }
import ./schedule { Schedule }
import ./shelf { Shelf, fixtures_of, has_distinct_names, have_steady_stacks }
import ./stock { capacity_of }
import ./stockroom {
  BoardQuantity, PackQuantity, boards_listed, count_of_size, packs_listed, surplus_boards,
  surplus_packs,
}

pub data Reset {
  schedule: Schedule,
  to_fetch: List<PackQuantity>,
  to_return: List<PackQuantity>,
  boards_to_fetch: List<BoardQuantity>,
  boards_to_return: List<BoardQuantity>,
}

// Shelves are matched by location if both drawings give one, and otherwise by name.
pub fn Reset.new(before: [Shelf], after: [Shelf]) -> Reset {
  proved require has_distinct_names(before) and has_distinct_names(after)
  proved require has_no_clash(fixtures_of(before)) and has_no_clash(fixtures_of(after))
  spec are_located = have_locations(before) and have_locations(after)
  claim succeeds == (are_located or are_same_shelves(before, after))

  claim never panics except ["deep recursion", stock.too_many_packs]
  claim terminates

  claim if succeeds and not are_located { matches_by_name(result.schedule, before, after) }
  claim if succeeds and are_located { matches_by_location(result.schedule, before, after) }
  claim if succeeds { takes_out_only_bare_boards(result.schedule) }
  claim if succeeds { fits_only_in_free_space(result.schedule) }
  claim if succeeds and have_steady_stacks(after) { result.schedule.topples_nothing() }

  // The stockroom lists have just what each product gains or loses.
  claim if succeeds {
    every code: Text {
      gain = capacity_of(after, code) - capacity_of(before, code)
      packs_listed(result.to_fetch, code) == max(gain, 0)
        and packs_listed(result.to_return, code) == max(-gain, 0)
    }
  }

  // A board is only fetched or returned if it can't be reused.
  claim if succeeds {
    every size: BoardSize {
      gain = count_of_size(result.schedule.to_fit, size)
        - count_of_size(result.schedule.to_take_out, size)
      boards_listed(result.boards_to_fetch, size) == max(gain, 0)
        and boards_listed(result.boards_to_return, size) == max(-gain, 0)
    }
  }

  schedule = if have_locations(before) and have_locations(after) {
    by_location.schedule(before, after)
  } else {
    by_name.schedule(before, after)
  }

  (old_stock, new_stock) = (stock.count(before), stock.count(after))
  Reset {
    to_fetch: surplus_packs(new_stock, old_stock),
    to_return: surplus_packs(old_stock, new_stock),
    boards_to_fetch: surplus_boards(schedule.to_fit, schedule.to_take_out),
    boards_to_return: surplus_boards(schedule.to_take_out, schedule.to_fit),
    schedule,
  }
}
