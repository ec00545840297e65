// Finds the shelves that get in each other's way in a bay. A board's thickness isn't counted.
part proofs/clashes

import ./drawing { DrawnShelf, fixtures_in }
import ./input { Millimeters }
import ./location { Location }
import ./refusal { Problem }
import ./shelf { Fixture }

// The part of a bay that a shelf takes up. `line` is where its board is drawn.
type Space { line: Int, name: Text, location: Location, headroom: Millimeters }

fn Space.top(self) -> Int { @location.height + @headroom }

// `upper` is the next board up from `lower`, or at the same height.
type Clash { lower: Space, upper: Space }

spec fn are_clear(a: Fixture, b: Fixture) -> Bool {
  if a.location is some(here) and b.location is some(there) and here.bay == there.bay {
    here.height + a.headroom <= there.height or there.height + b.headroom <= here.height
  }
}

pub spec fn has_no_clash(fixtures: [Fixture]) -> Bool {
  every j in 0..fixtures.size {
    every i in 0..j { are_clear(fixtures[i], fixtures[j]) }
  }
}

pub fn problems_in(drawing: [DrawnShelf]) -> List<Problem> {
  claim result.is_empty() == has_no_clash(fixtures_in(drawing))

  clashes_in(drawing).map(explain)
}

fn clashes_in(drawing: [DrawnShelf]) -> List<Clash> {
  claim result.is_empty() == has_no_clash(fixtures_in(drawing))

  // Of shelves that share a height, the one with the most headroom is compared with the next up.
  spaces = drawing.filter_map(space_of)
    .sorted_by(space => (space.location.bay.key[..], space.location.height, space.headroom))
  proof spaces_show_clashes(drawing)
  proof permutation_all_pairs(spaces, drawing.filter_map(space_of), spaces_are_clear)
  prove has_no_clash(fixtures_in(drawing)) == spaces_have_no_clash(spaces)
  prove every j in 0..spaces.size {
    every i in 0..j {
      if spaces[i].location.bay == spaces[j].location.bay {
        spaces[j - 1].location.bay == spaces[j].location.bay
          and spaces[i].location.height <= spaces[j].location.height
      }
    }
  }

  var found = List<Clash>()
  for at in 1..spaces.size {
    invariant found.is_empty() == spaces_have_no_clash(spaces.first_items(at))

    (lower, upper) = (spaces[at - 1], spaces[at])
    if lower.location.bay == upper.location.bay and lower.top() > upper.location.height {
      found.push(Clash { lower, upper })
    }
  }

  found
}

fn space_of(drawn: DrawnShelf) -> Space? {
  fixture = drawn.fixture
  location = try fixture.location
  Space { line: drawn.line, name: fixture.name, location, headroom: fixture.headroom }
}

fn explain(clash: Clash) -> Problem {
  Clash { lower, upper } = clash
  place = "at height {upper.location.height} mm in bay {upper.location.bay_spelling}"
  if lower.location.height == upper.location.height {
    return Problem {
      line: max(lower.line, upper.line),
      message: "shelves {lower.name} and {upper.name} are both {place}",
    }
  }

  reach = "shelf {lower.name}: its headroom reaches {lower.top()} mm"
  excess = lower.top() - upper.location.height
  Problem {
    line: lower.line,
    message: "{reach} and shelf {upper.name} is {place}, so it's {excess} mm over",
  }
}
