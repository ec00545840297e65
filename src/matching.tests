import ./samples { all_pictures, sketch, tea }
import ./stack { Stack }

fn pairs_for(before: Str, after: Str) -> List<(Int, Int)> {
  pair_up(sketch(before).stacks, sketch(after).stacks).map(pair => (pair.before, pair.after))
}

test "of two blocks that swap, the one with more packs remains" {
  expect pairs_for("abb", "bba") == [(1, 0), (2, 1)]
  expect pairs_for("Ab", "bA") == [(0, 1)]
}

test "an unchanged block remains, even if more could slide without it" {
  expect pairs_for("aaab", "......baaa") == [(3, 0)]
}

test "a block that grows or shrinks stays where it is" {
  expect pairs_for("..aa", "aaaa") == [(0, 1), (1, 2)]
  expect pairs_for("aaaa", "..aa") == [(1, 0), (2, 1)]
}

test "a block that shifts by one pack slides whole" {
  expect pairs_for("aaa", "baaa") == [(0, 1), (1, 2), (2, 3)]
}

test "the nearer of two equal stacks is the one that slides" {
  expect pairs_for("a......a", ".......a") == [(1, 0)]
}

test "the preference for sliding left never outweighs a millimeter" {
  expect pairs_for("baa", "a.aa") == [(1, 1), (2, 2)]
}

test "a pack that has changed size doesn't remain, even under the same code" {
  small = PlacedStack { left: 0, stack: Stack { packs: [tea] } }
  large = PlacedStack { left: 0, stack: Stack { packs: [Pack { ..tea, width: 75 }] } }
  expect pair_up([small], [large]) == []
}

// The stacks of this test each hold one product.
fn shared_facings(a: PlacedStack, b: PlacedStack) -> Int {
  if a.stack.packs[0] == b.stack.packs[0] { min(a.stack.packs.size, b.stack.packs.size) } else { 0 }
}

// Tries every way to keep stacks in order.
fn most_facings(before: [PlacedStack], after: [PlacedStack]) -> Int {
  if before.is_empty() or after.is_empty() { return 0 }
  skipping = max(most_facings(before[1..], after), most_facings(before, after[1..]))
  shared = shared_facings(before[0], after[0])
  if shared == 0 {
    skipping
  } else {
    max(skipping, shared + most_facings(before[1..], after[1..]))
  }
}

test "where nothing is pinned, no other choice keeps more packs on the shelf" {
  pictures = all_pictures("abA", 4)

  // The leading gap puts every new stack in a place where no old one stands.
  afters = pictures.map(picture => sketch(".{picture}").stacks)
  for before in pictures.map(picture => sketch(picture).stacks) {
    for after in afters {
      kept =
        pair_up(before, after).sum(pair => shared_facings(before[pair.before], after[pair.after]))
      expect kept == most_facings(before, after)
    }
  }
}

// Facings kept, facings that don't slide, and minus the distance slid. Higher is better.
type Merit = (Int, Int, Int)

fn with_pair(merit: Merit, source: PlacedStack, target: PlacedStack) -> Merit {
  var kept = 0
  while source.stack.packs.get(kept) is some(pack) and target.stack.packs.get(kept) == pack {
    kept += 1
  }

  distance = (target.left - source.left).abs()
  (merit.0 + kept, merit.1 + if distance == 0 { kept } else { 0 }, merit.2 - distance)
}

fn best_merit(before: [PlacedStack], after: [PlacedStack]) -> Merit {
  if before.is_empty() or after.is_empty() { return (0, 0, 0) }
  skipping = max(best_merit(before[1..], after), best_merit(before, after[1..]))
  max(skipping, with_pair(best_merit(before[1..], after[1..]), before[0], after[0]))
}

fn expect_best_alignment(before: [PlacedStack], after: [PlacedStack]) {
  var numbers = Map<Pack, Int>(), pairs = List<Pair>(), merit: Merit = (0, 0, 0)
  sources = candidates(before, edit numbers)
  align(sources, candidates(after, edit numbers), edit pairs)
  for pair in pairs {
    merit = with_pair(merit, before[pair.before], after[pair.after])
  }

  expect merit == best_merit(before, after)
}

test "between pins, the most is kept, then the fewest slide, and then the least distance" {
  (symbols, size) = each(("aw123.", 3), ("aw.", 5))
  shelves = all_pictures(symbols, size).map(picture => sketch(picture).stacks)
  for before in shelves {
    for after in shelves { expect_best_alignment(before, after) }
  }
}
