// The work on the shelves, in order. by_name.stet and by_location.stet each make one.
import ./plan { Plan }
import ./rules { bring_steady_stacks }
import ./shelf { Fixture }

// The staff go through these lists in turn. A board that stays has the same plan in the first and
// the last. One that comes out has a plan that ends bare, and one that goes in has one that starts
// so.
pub data Schedule {
  to_clear: List<Frozen<Plan>>,
  to_take_out: List<Fixture> = [],
  to_fit: List<Fixture> = [],
  to_fill: List<Frozen<Plan>>,
  is_by_location: Bool = false,
}

pub fn Schedule.changes_boards(self) -> Bool {
  not @to_take_out.is_empty() or not @to_fit.is_empty()
}

// The staff are never told to build, slide or leave a stack that would topple.
pub spec fn Schedule.topples_nothing(self) -> Bool {
  every plan in @to_clear + @to_fill {
    bring_steady_stacks(plan.clearing + plan.filling)
      and plan.staying.all(block => block.stack.is_steady())
      and plan.after.has_steady_stacks()
  }
}
