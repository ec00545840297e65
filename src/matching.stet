// Chooses which stacks remain on a shelf during a reset, and which new place each of them takes.
//
// Goods can't slide past each other, so the stacks that remain are a common subsequence of the old
// and new shelves. Unchanged blocks are pinned first, and each stretch between them is then matched
// by itself. A stack can remain in part, if the new one begins with the same packs.
import ./block { blocks_of, stacks_in }
import ./input { max_millimeters }
import ./packs { Pack }
import ./rules { is_unchanged, unchanged_goes_by_block }
import ./shelf { Shelf, width_limits_stacks }
import ./stack { PlacedStack, are_apart }

// A stack that remains: its index on the old shelf, and its index on the new one.
pub data Pair { before: Int, after: Int }

// What the search needs to know of a stack. Its products are numbered, to be quick to compare.
type Candidate { index: Int, left: Int, products: List<Int> }
  claim 0 <= @left <= max_millimeters and 0 < @products.size <= max_millimeters

// Higher is better, and an earlier field outranks the later ones.
type Score { facings_kept: Int = 0, facings_unmoved: Int = 0, nearness: Int = 0 }

Score is Ordered

// What a millimeter of sliding takes off `nearness`. It outweighs the tie breaks of a whole shelf,
// which has no more stacks than millimeters. A field of their own would slow the search.
const cost_per_millimeter = max_millimeters + 1

pub spec fn never_cross(pairs: [Pair]) -> Bool {
  every j in 0..pairs.size {
    every i in 0..j {
      pairs[i].before < pairs[j].before and pairs[i].after < pairs[j].after
    }
  }
}

// The pairs run from left to right, and each has two stacks with the same pack at the bottom.
pub spec fn is_matching(pairs: [Pair], before: [PlacedStack], after: [PlacedStack]) -> Bool {
  never_cross(pairs) and every pair in pairs {
    0 <= pair.before < before.size
      and 0 <= pair.after < after.size
      and before[pair.before].stack.packs[0] == after[pair.after].stack.packs[0]
  }
}

// Whether the old stack at this index is paired with a new one that's identical, in the same place.
pub spec fn is_pinned(pairs: [Pair], before: [PlacedStack], after: [PlacedStack], at: Int) -> Bool {
  any pair in pairs {
    pair.before == at and after.get(pair.after) == before.get(at)
  }
}

// Within these limits, no score overflows.
pub spec fn can_be_scored(stacks: [PlacedStack]) -> Bool {
  stacks.size <= max_millimeters and every placed in stacks {
    placed.is_in_range() and placed.stack.packs.size <= max_millimeters
  }
}

pub proof fn shelf_can_be_scored(shelf: Shelf) {
  claim can_be_scored(shelf.stacks)

  width_limits_stacks(shelf, shelf.stacks.size)
}

// Returns the pairs from left to right.
pub fn pair_up(before: [PlacedStack], after: [PlacedStack]) -> List<Pair> {
  proved require can_be_scored(before) and can_be_scored(after)
  proved require are_apart(before) and are_apart(after)
  claim is_matching(result, before, after)
  claim every at in 0..before.size {
    if is_unchanged(before, after, at) { is_pinned(result, before, after, at) }
  }

  var numbers = Map<Pack, Int>()
  sources = candidates(before, edit numbers)
  targets = candidates(after, edit numbers)
  prove every source in sources {
    every target in targets {
      if source.products[0] == target.products[0] {
        before[source.index].stack.packs[0] == after[target.index].stack.packs[0]
      }
    }
  }

  pins = pinned(before, after)
  var pairs = List<Pair>(), next = Pair { before: 0, after: 0 }
  for done, pin in pins {
    invariant next.before == if done == 0 { 0 } else { pins[done - 1].before + 1 }
    invariant next.after == if done == 0 { 0 } else { pins[done - 1].after + 1 }
    invariant every pair in pairs { pair.before < next.before and pair.after < next.after }
    invariant is_matching(pairs, before, after)
    invariant every at in 0..done { pairs.has(pins[at]) }

    align(sources[next.before..pin.before], targets[next.after..pin.after], edit pairs)
    pairs.push(pin)
    next = Pair { before: pin.before + 1, after: pin.after + 1 }
  }

  align(sources[next.before..], targets[next.after..], edit pairs)
  pairs
}

spec fn are_distinct(numbers: Map<Pack, Int>) -> Bool {
  every pack, number in numbers {
    number < numbers.size
      and every other, its_number in numbers { its_number != number or other == pack }
  }
}

fn candidates(stacks: [PlacedStack], edit numbers: Map<Pack, Int>) -> List<Candidate> {
  proved require can_be_scored(stacks) and are_distinct(numbers)
  claim are_distinct(numbers)
  claim every pack, number in old numbers { numbers.get(pack) == number }
  claim result.size == stacks.size
  claim every at, candidate in result {
    candidate.index == at and numbers.get(stacks[at].stack.packs[0]) == candidate.products[0]
  }

  var found = List<Candidate>()
  for index, placed in stacks {
    invariant found.size == index and every at, candidate in found {
      candidate.index == at and numbers.get(stacks[at].stack.packs[0]) == candidate.products[0]
    }

    spec known = numbers
    var products = List<Int>()
    for level, pack in placed.stack.packs {
      invariant every each, number in known { numbers.get(each) == number }
      invariant if level > 0 { numbers.get(placed.stack.packs[0]) == products[0] }

      unused = numbers.size
      products.push(numbers.get_or_insert(pack, unused))
    }

    found.push(Candidate { index, left: placed.left, products })
  }

  found
}

// Pairs the stacks of each old block that's still wanted where it stands, even under other
// products. Only a block's whole width is pinned, since one that shifts by the width of a pack
// should slide and not be split.
fn pinned(before: [PlacedStack], after: [PlacedStack]) -> List<Pair> {
  proved require every placed in before { placed.is_in_range() }
  proved require are_apart(before) and are_apart(after)
  claim is_matching(result, before, after)
  claim every at in 0..before.size {
    if is_unchanged(before, after, at) { is_pinned(result, before, after, at) }
  }

  (standing, wanted) = (foundations(before), foundations(after))
  blocks = blocks_of(before)
  var pins = List<Pair>(), first = 0
  for done, block in blocks {
    invariant first == stacks_in(blocks[..done])
    invariant is_matching(pins, before, after)
    invariant every pin in pins {
      pin.before < first and before[pin.before].left == after[pin.after].left
    }

    invariant every at in 0..first {
      if is_unchanged(before, after, at) { is_pinned(pins, before, after, at) }
    }

    proof unchanged_goes_by_block(before, after, first, first + block.count)
    prove if is_unchanged(before, after, first) {
      every at in first..first + block.count { wanted.has(standing[at]) }
    }

    if find_all(standing[first..first + block.count], wanted) is some(places) {
      prove every at, place in places {
        after[place].left == before[first + at].left
          and after[place].stack.packs[0] == before[first + at].stack.packs[0]
      }

      spec earlier = pins.size
      pins.append(List.filled_by(block.count, at => Pair { before: first + at, after: places[at] }))
      prove every at in first..first + block.count { pins[earlier + at - first].before == at }
    }

    first += block.count
  }

  pins
}

// Returns the index of each of the stacks in `row`, or none if any is missing. They needn't be
// neighbors there, since other goods may go where an overhang was.
fn find_all(stacks: [PlacedStack], row: [PlacedStack]) -> List<Int>? {
  proved require are_apart(row)
  claim (result is not none) == every placed in stacks { row.has(placed) }
  claim if result is some(indexes) {
    indexes.size == stacks.size and every at, index in indexes { row.get(index) == stacks[at] }
  }

  var indexes = List<Int>()
  for placed in stacks {
    index = row.partition_point(other => other.left < placed.left)
    if row.get(index) != placed { return none }
    indexes.push(index)
  }

  indexes
}

fn foundations(stacks: [PlacedStack]) -> List<PlacedStack> {
  stacks.map(placed => PlacedStack { left: placed.left, stack: placed.stack.foundation() })
}

spec fn are_in_order(candidates: [Candidate]) -> Bool {
  every j in 0..candidates.size {
    every i in 0..j { candidates[i].index < candidates[j].index }
  }
}

// Adds the pairs with the best total score. This is Hirschberg's algorithm, which needs no table of
// every source against every target.
fn align(sources: [Candidate], targets: [Candidate], edit pairs: List<Pair>) {
  proved require are_in_order(sources) and are_in_order(targets) and sources.size <= max_millimeters
  claim (old pairs).is_prefix_of(pairs)
  claim never_cross(pairs[old pairs.size..])
  claim every at in old pairs.size..pairs.size {
    any source in sources {
      any target in targets {
        pairs[at].before == source.index
          and pairs[at].after == target.index
          and source.products[0] == target.products[0]
      }
    }
  }

  if sources.is_empty() or targets.is_empty() { return }
  if sources is [source] {
    alike = targets.filter(target => target.products[0] == source.products[0])
    if alike.max_by(target => Score.of(source, target)) is some(best) {
      pairs.push(Pair { before: source.index, after: best.index })
    }

    return
  }

  middle = sources.size / 2
  split = best_split(sources[..middle], sources[middle..], targets)
  align(sources[..middle], targets[..split], edit pairs)
  align(sources[middle..], targets[split..], edit pairs)
}

// Returns how many of the targets should be offered to the left half of the sources.
fn best_split(left_half: [Candidate], right_half: [Candidate], targets: [Candidate]) -> Int {
  proved require left_half.size + right_half.size <= max_millimeters
  claim 0 <= result <= targets.size

  from_left = best_scores(left_half, targets)
  from_right = best_scores(right_half.reversed(), targets.reversed()).reversed()
  totals = List.filled_by(targets.size + 1, at => from_left[at].plus(from_right[at]))
  totals.find_max_by(total => total) else panic("there's at least one way to split")
}

// For each n, returns the best score for matching the sources with the first n targets.
fn best_scores(sources: [Candidate], targets: [Candidate]) -> List<Score> {
  proved require sources.size <= max_millimeters
  claim result.size == targets.size + 1
  claim every score in result { score.is_within(sources.size) }

  var scores = List.filled(targets.size + 1, Score {})
  for done, source in sources {
    invariant every score in scores { score.is_within(done) }

    var without_either = Score {}
    for at, target in targets {
      invariant without_either.is_within(done)

      without_source = scores[at + 1]
      var best = max(without_source, scores[at])
      if source.products[0] == target.products[0] {
        best = max(best, without_either.plus(Score.of(source, target)))
      }

      scores[at + 1] = best
      without_either = without_source
    }
  }

  scores
}

// Whether this many pairs could add up to the score.
spec fn Score.is_within(self, pairs: Int) -> Bool {
  limit = pairs * max_millimeters
  0 <= @facings_unmoved <= @facings_kept <= limit
    and -(cost_per_millimeter + 1) * limit <= @nearness <= 0
}

fn Score.of(source: Candidate, target: Candidate) -> Score {
  claim result.is_within(1)

  facings = source.products.common_prefix(target.products).size
  shift = target.left - source.left

  // Left wins a tie, so that a block's stacks all choose the same way and stay together.
  tie_break = if shift > 0 { 1 } else { 0 }
  Score {
    facings_kept: facings,
    facings_unmoved: if shift == 0 { facings } else { 0 },
    nearness: -(cost_per_millimeter * shift.abs() + tie_break),
  }
}

fn Score.plus(self, other: Score) -> Score {
  proved require @is_within(max_millimeters) and other.is_within(max_millimeters)

  Score {
    facings_kept: @facings_kept + other.facings_kept,
    facings_unmoved: @facings_unmoved + other.facings_unmoved,
    nearness: @nearness + other.nearness,
  }
}
