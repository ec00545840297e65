// Decides whether a whole drawing is accepted, and says why if it isn't.
import ./bays { Clash, has_no_clash }
import ./drawing { DrawnShelf }
import ./packs { Pack }
import ./shelf { Fixture, Misfit, Shelf, fits }
import ./stock { capacity_of, is_shown }

// `line` is none for a problem with the drawing as a whole.
pub data Problem { line: Int? = none, message: Text }
pub data Refusal { problems: List<Problem> }

// Fails with every misfit and every clash, so that the buyer can mend them all at once.
pub fn arrange(drawing: [DrawnShelf]) -> List<Shelf> {
  claim succeeds
    == (has_no_clash(drawing) and every drawn in drawing { fits(drawn.fixture, drawn.items) })
  claim if succeeds { result.size == drawing.size }
  claim if succeeds {
    every at, drawn in drawing {
      result[at].fixture == drawn.fixture and result[at].holds_exactly(drawn.items)
    }
  }

  var shelves = List<Shelf>(), problems = List<Problem>()
  for drawn in drawing {
    shelf = Shelf.arrange(drawn.fixture, drawn.items) catch e {
      for message in Set.of(e.misfits.map(misfit => explain(misfit, drawn.fixture))) {
        problems.push(Problem {
          line: drawn.line,
          message: "shelf {drawn.fixture.name}: {message}",
        })
      }

      continue
    }

    shelves.push(shelf)
  }

  clashes = bays.clashes(drawing)
  problems.append(clashes.map(explain_clash))
  if shelves.size < drawing.size or not clashes.is_empty() { fail Refusal { problems } }
  shelves
}

fn explain(misfit: Misfit, fixture: Fixture) -> Text {
  (what, measure, needed, available) = match misfit {
    :too_wide(width) => ("the row", "width", width, fixture.width)
    :too_tall(stack) => (stack.describe(), "headroom", stack.height(), fixture.headroom)
    :too_deep(pack) => (pack.label(), "depth", Int(pack.depth), fixture.depth)
  }

  "{what} needs {needed} mm of {measure} and has {available}, so it's {needed - available} mm over"
}

fn explain_clash(clash: Clash) -> Problem {
  Clash { lower, upper } = clash
  place = "at height {upper.height} mm in bay {upper.bay_spelling}"
  if lower.height == upper.height {
    return Problem {
      line: max(lower.line, upper.line),
      message: "shelves {lower.name} and {upper.name} are both {place}",
    }
  }

  reach = "shelf {lower.name}: its headroom reaches {lower.top()} mm"
  excess = lower.top() - upper.height
  Problem {
    line: lower.line,
    message: "{reach} and shelf {upper.name} is {place}, so it's {excess} mm over",
  }
}

pub spec fn holds_min_stock(shelves: [Shelf]) -> Bool {
  every pack: Pack {
    if is_shown(shelves, pack) { capacity_of(shelves, pack.code) >= pack.min_stock }
  }
}

// This is true of shelves that were read with one pack list.
pub spec fn has_one_pack_per_code(shelves: [Shelf]) -> Bool {
  every pack: Pack {
    every other: Pack {
      if is_shown(shelves, pack) and is_shown(shelves, other) and pack.code == other.code {
        pack == other
      }
    }
  }
}

pub fn check_min_stock(shelves: [Shelf]) {
  proved require has_one_pack_per_code(shelves)
  claim succeeds == holds_min_stock(shelves)

  short = stock.count(shelves).values().filter(holding => holding.is_short())
  problems = short.map(holding => {
    room = "there's room for {holding.capacity.with_noun("pack")} of {holding.pack.label()}"
    Problem { message: "{room}, but its minimum stock is {holding.pack.min_stock.with_commas()}" }
  })

  if not problems.is_empty() { fail Refusal { problems } }
}
