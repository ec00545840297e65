// Finds the stacks that would topple. Only the packs' widths count.
import ./drawing { DrawnShelf }
import ./packs { Pack }
import ./refusal { Problem }
import ./shelf { Item }
import ./stack { Stack }

// A pack that's too wide for `lower`, the narrowest one below it.
type Overhang { upper: Pack, lower: Pack }

pub spec fn are_steady(items: [Item]) -> Bool {
  every item in items {
    if item is :stack(stack) { stack.is_steady() }
  }
}

// Names each pair of products once for each shelf.
pub fn problems_in(drawing: [DrawnShelf]) -> List<Problem> {
  claim result.is_empty() == every drawn in drawing { are_steady(drawn.items) }

  var problems = List<Problem>()
  for drawn in drawing {
    for overhang in overhangs_among(drawn.items) { problems.push(explain(overhang, drawn)) }
  }

  problems
}

fn overhangs_among(items: [Item]) -> Set<Overhang> {
  claim result.is_empty() == are_steady(items)

  var found = Set<Overhang>()
  for item in items {
    if item is :stack(stack) { found.extend(overhangs_in(stack)) }
  }

  found
}

fn overhangs_in(stack: Stack) -> List<Overhang> {
  claim result.is_empty() == stack.is_steady()

  var found = List<Overhang>(), narrowest = 0
  for level, upper in stack.packs {
    lower = stack.packs[narrowest]
    if upper.width >= 2 * lower.width { found.push(Overhang { upper, lower }) }
    if upper.width < lower.width { narrowest = level }
  }

  found
}

fn explain(overhang: Overhang, drawn: DrawnShelf) -> Problem {
  Overhang { upper, lower } = overhang
  wide = "{upper.label()} is {upper.width} mm wide"
  narrow = "{lower.label()} below it is only {lower.width}"
  Problem {
    line: drawn.line,
    message: "shelf {drawn.fixture.name}: {wide} and {narrow}, so the stack would topple",
  }
}
