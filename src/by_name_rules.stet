// The rules that a schedule has to keep when shelves are matched by name.
import ./schedule { Schedule }
import ./shelf { Fixture, Shelf }

pub spec fn is_same_shelf(a: Fixture, b: Fixture) -> Bool {
  a.name == b.name and a.width == b.width and a.headroom == b.headroom and a.depth == b.depth
}

// From top to bottom, each shelf is drawn where the other drawing has it.
pub spec fn are_same_shelves(before: [Shelf], after: [Shelf]) -> Bool {
  before.size == after.size
    and every at, shelf in after { is_same_shelf(before[at].fixture, shelf.fixture) }
}

// Each shelf has exactly one plan, from its old layout to its new one, in both drawings' order.
pub spec fn matches_by_name(schedule: Schedule, before: [Shelf], after: [Shelf]) -> Bool {
  not schedule.is_by_location
    and not schedule.changes_boards()
    and schedule.to_clear == schedule.to_fill
    and are_same_shelves(before, after)
    and schedule.to_fill.size == after.size
    and every at, plan in schedule.to_fill { plan.before == before[at] and plan.after == after[at] }
}
