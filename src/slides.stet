// Slides the goods that remain on a shelf to their new places, in an order that keeps them apart.
part proofs/slides

import ./rules { one_step, produces, steps_join }
import ./runs { runs_are_slices, size_of }
import ./shelf { Fixture, has_room }
import ./stack { PlacedStack, are_apart }
import ./step { Step }
import ./stretch { Stretch }

// What's left of an old stack after the removals, and how far to the right it has to go.
pub type Remnant { pub readonly placed: PlacedStack, pub readonly shift: Int }
  claim Int.min_value() <= @placed.left + @shift <= Int.max_value()

pub fn Remnant.new(take placed: PlacedStack, to: Int) -> Remnant {
  proved require placed.left >= 0 and to >= 0

  shift = to - placed.left
  Remnant { placed, shift }
}

pub spec fn Remnant.moved(self) -> PlacedStack {
  PlacedStack { left: @placed.left + @shift, stack: @placed.stack }
}

// The remnants fit on the shelf both before and after they move, and keep their order.
pub spec fn can_slide(remnants: [Remnant], fixture: Fixture) -> Bool {
  every j, each in remnants {
    has_room(fixture, each.placed.stack)
      and 0 <= min(each.placed.left, each.moved().left)
      and max(each.placed.end(), each.moved().end()) <= fixture.width
      and every i in 0..j {
        remnants[i].placed.end() <= each.placed.left
          and remnants[i].moved().end() <= each.moved().left
      }
  }
}

// Neighbors with the same shift go in one step. Goods that stay, or go elsewhere, end a stretch.
//
// Remaining stacks keep their order, so a stretch can only be in the way of one that's going in the
// same direction behind it. The one in front goes first.
pub fn slide_into_place(remnants: [Remnant], fixture: Fixture) -> List<Step> {
  proved require can_slide(remnants, fixture)
  claim produces(remnants.map(each => each.placed), result, remnants.map(each => each.moved()))
  claim are_harmless(result, remnants, fixture)
  claim result.size == slides_needed(remnants, remnants.size)
  claim result.size <= moving_blocks(remnants, remnants.size)

  runs = remnants.chunks_by(each => each.shift)
  proof runs_are_slices(remnants, each => each.shift)
  proof handles_nothing(remnants, fixture)
  var leftward = List<Step>(), rightward = List<Step>()
  for runs_done, run in runs {
    invariant handles(leftward, rightward, remnants, fixture, size_of(runs[..runs_done]))
    invariant leftward.size + rightward.size == slides_needed(remnants, size_of(runs[..runs_done]))

    shift = run[0].shift
    spec first = size_of(runs[..runs_done])
    prove every at in first..first + run.size {
      remnants[at] == run[at - first] and remnants[at].shift == shift
    }

    slide = Step.slide(Stretch.of(run.map(each => each.placed)), shift)
    proof handles_next(leftward, rightward, remnants, fixture, first, first + run.size, slide)
    proof run_needs_one_slide(remnants, first, first + run.size)
    if shift < 0 { leftward.push(slide) } else if shift > 0 { rightward.push(slide) }
  }

  proof handles_everything(leftward, rightward, remnants, fixture)
  leftward + rightward.reversed()
}

// How many of the first `count` remnants move, and can't go along with the one on their left.
spec fn slides_needed(remnants: [Remnant], count: Int) -> Int {
  claim result <= moving_blocks(remnants, count)

  last = remnants.get(count - 1) else return 0
  is_carried = count > 1 and remnants[count - 2].shift == last.shift
  slides_needed(remnants, count - 1) + if last.shift == 0 or is_carried { 0 } else { 1 }
}

// How many of the first `count` remnants move, and begin a block or a part of one that splits off.
spec fn moving_blocks(remnants: [Remnant], count: Int) -> Int {
  last = remnants.get(count - 1) else return 0
  is_same_block = remnants.get(count - 2) is some(neighbor)
    and neighbor.shift == last.shift
    and neighbor.placed.stack == last.placed.stack
    and neighbor.placed.end() == last.placed.left
  moving_blocks(remnants, count - 1) + if last.shift == 0 or is_same_block { 0 } else { 1 }
}

// The steps slide only remnants, within the shelf, and away from every one that's in its place.
pub spec fn are_harmless(steps: [Step], remnants: [Remnant], fixture: Fixture) -> Bool {
  every step in steps {
    step is :slide(stretch, _)
      and stretch.blocks.all(block => remnants.any(each => each.placed.stack == block.stack))
      and step.suits(fixture)
      and every each in remnants { each.shift != 0 or step.keeps_clear_of(each.placed) }
  }
}
