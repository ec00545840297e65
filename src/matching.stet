// Chooses which stacks remain on a shelf during a reset, and which new place each of them takes.
//
// Goods can't slide past each other, so the stacks that remain are a common subsequence of the old
// and new shelves. Unchanged blocks are pinned first, and each stretch between them is then matched
// by itself. A stack can remain in part, if the new one begins with the same packs.
import ./block { blocks_of }
import ./stack { PlacedStack }

// A stack that remains: its index on the old shelf, and its index on the new one.
pub data Pair { before: Int, after: Int }

// What the search needs to know of a stack. Its products are numbered, to be quick to compare.
type Candidate { index: Int, left: Int, products: List<Int> }

// Higher is better, and an earlier field outranks the later ones.
type Score { facings_kept: Int = 0, facings_unmoved: Int = 0, nearness: Int = 0 }

Score is Ordered

// Returns the pairs from left to right.
pub fn pair_up(before: [PlacedStack], after: [PlacedStack]) -> List<Pair> {
  var numbers = Map<Text, Int>()
  sources = candidates(before, edit numbers)
  targets = candidates(after, edit numbers)

  var pairs = List<Pair>(), next = Pair { before: 0, after: 0 }
  for pin in pinned(before, after) {
    align(sources[next.before..pin.before], targets[next.after..pin.after], edit pairs)
    pairs.push(pin)
    next = Pair { before: pin.before + 1, after: pin.after + 1 }
  }

  align(sources[next.before..], targets[next.after..], edit pairs)
  pairs
}

fn candidates(stacks: [PlacedStack], edit numbers: Map<Text, Int>) -> List<Candidate> {
  var found = List<Candidate>()
  for index, placed in stacks {
    var products = List<Int>()
    for pack in placed.stack.packs {
      unused = numbers.size
      products.push(numbers.get_or_insert(pack.code, unused))
    }

    found.push(Candidate { index, left: placed.left, products })
  }

  found
}

// Pairs the stacks of each old block that's still wanted where it stands, even under other
// products. Only a block's whole width is pinned, since one that shifts by the width of a pack
// should slide and not be split.
fn pinned(before: [PlacedStack], after: [PlacedStack]) -> List<Pair> {
  (standing, wanted) = (foundations(before), foundations(after))
  var pins = List<Pair>(), first = 0
  for block in blocks_of(before) {
    start = wanted.partition_point(placed => placed.left < block.left)
    if wanted[start..].starts_with(standing[first..first + block.count]) {
      for at in 0..block.count { pins.push(Pair { before: first + at, after: start + at }) }
    }

    first += block.count
  }

  pins
}

fn foundations(stacks: [PlacedStack]) -> List<PlacedStack> {
  stacks.map(placed => PlacedStack { left: placed.left, stack: placed.stack.foundation() })
}

// Adds the pairs with the best total score. This is Hirschberg's algorithm, which needs no table of
// every source against every target.
fn align(sources: [Candidate], targets: [Candidate], edit pairs: List<Pair>) {
  if sources.is_empty() or targets.is_empty() { return }
  if sources is [source] {
    alike = targets.filter(target => target.products[0] == source.products[0])
    if alike.max_by(target => Score.of(source, target)) is some(best) {
      pairs.push(Pair { before: source.index, after: best.index })
    }

    return
  }

  middle = sources.size / 2
  split = best_split(sources[..middle], sources[middle..], targets)
  align(sources[..middle], targets[..split], edit pairs)
  align(sources[middle..], targets[split..], edit pairs)
}

// Returns how many of the targets should be offered to the left half of the sources.
fn best_split(left_half: [Candidate], right_half: [Candidate], targets: [Candidate]) -> Int {
  from_left = best_scores(left_half, targets)
  from_right = best_scores(right_half.reversed(), targets.reversed()).reversed()
  totals = List.filled_by(targets.size + 1, at => from_left[at].plus(from_right[at]))
  totals.find_max_by(total => total) else panic("there's at least one way to split")
}

// For each n, returns the best score for matching the sources with the first n targets.
fn best_scores(sources: [Candidate], targets: [Candidate]) -> List<Score> {
  var scores = List.filled(targets.size + 1, Score {})
  for source in sources {
    var without_either = Score {}
    for at, target in targets {
      without_source = scores[at + 1]
      var best = max(without_source, scores[at])
      if source.products[0] == target.products[0] {
        best = max(best, without_either.plus(Score.of(source, target)))
      }

      scores[at + 1] = best
      without_either = without_source
    }
  }

  scores
}

fn Score.of(source: Candidate, target: Candidate) -> Score {
  facings = source.products.common_prefix(target.products).size
  shift = target.left - source.left

  // Left wins a tie, so that a block's stacks all choose the same way and stay together.
  tie_break = if shift > 0 { 1 } else { 0 }
  Score {
    facings_kept: facings,
    facings_unmoved: if shift == 0 { facings } else { 0 },
    nearness: -(2 * shift.abs() + tie_break),
  }
}

fn Score.plus(self, other: Score) -> Score {
  Score {
    facings_kept: @facings_kept + other.facings_kept,
    facings_unmoved: @facings_unmoved + other.facings_unmoved,
    nearness: @nearness + other.nearness,
  }
}
