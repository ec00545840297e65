type Short = Int where 1 <= it <= 6
data Sample { is_left: Bool, height: Short, headroom: Short }

test "there's a clash exactly when two shelves need the same millimeter of a bay" (
  samples: List<Sample>,
) {
  var drawing = List<DrawnShelf>(), taken = Set<(Bool, Int)>(), is_crowded = false
  for line, sample in samples {
    for level in sample.height..sample.height + sample.headroom {
      if taken.has((sample.is_left, level)) { is_crowded = true }
      taken.add((sample.is_left, level))
    }

    location = Location(if sample.is_left { "A" } else { "Á" }, sample.height)
    fixture = Fixture { name: "{line}", width: 1, headroom: sample.headroom, depth: 1, location }
    drawing.push(DrawnShelf { line, fixture, items: [] })
    expect problems_in(drawing).is_empty() != is_crowded
  }
}
