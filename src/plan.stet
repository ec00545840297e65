// The steps that reset one shelf. They're tried on a copy of the shelf before anyone sees them.
import ./block { Block, blocks_of }
import ./matching { Pair, pair_up }
import ./shelf { Shelf }
import ./stack { PlacedStack }
import ./step { Step }

// The steps are removals, then slides, and then placements. No step touches the `staying` blocks.
pub type Plan {
  pub readonly before: Shelf,
  pub readonly after: Shelf,
  pub readonly steps: List<Step>,
  pub readonly staying: List<Block>,
}
  claim leads_to(@before, @steps, @after)
  claim spares_unchanged_blocks(@before, @steps, @after)

pub fn Plan.new(before: Shelf, after: Shelf) -> Plan {
  require before.fixture == after.fixture

  pairs = pair_up(before.stacks, after.stacks)
  var steps = List<Step>()
  for block in blocks_without(before.stacks, pairs.map(pair => pair.before)) {
    steps.push(:remove(block))
  }

  // Remaining stacks keep their order, so a block can only be in the way of one that's going in the
  // same direction behind it. The one in front goes first.
  moves = moves_of(pairs, before.stacks, after.stacks)
  for move in moves {
    if move.to < move.block.left { steps.push(:slide(move.block, move.to)) }
  }

  for move in reverse moves {
    if move.to > move.block.left { steps.push(:slide(move.block, move.to)) }
  }

  for block in blocks_without(after.stacks, pairs.map(pair => pair.after)) {
    steps.push(:place(block))
  }

  if not leads_to(before, steps, after) { panic("the steps must produce the new shelf") }
  if not spares_unchanged_blocks(before, steps, after) {
    panic("unchanged blocks must be left alone")
  }

  staying = moves.filter(move => move.to == move.block.left).map(move => move.block)
  Plan { before, after, steps, staying }
}

// A block that remains on the shelf, and where its left edge ends up.
type Move { block: Block, to: Int }

// Gathers the paired stacks into blocks that travel together.
fn moves_of(pairs: [Pair], before: [PlacedStack], after: [PlacedStack]) -> List<Move> {
  var moves = List<Move>()
  for run in pairs.chunks_by(pair => after[pair.after].left - before[pair.before].left) {
    shift = after[run[0].after].left - before[run[0].before].left
    for block in blocks_of(run.map(pair => before[pair.before])) {
      moves.push(Move { block, to: block.left + shift })
    }
  }

  moves
}

fn blocks_without(stacks: [PlacedStack], indexes: [Int]) -> List<Block> {
  excluded = Set.of(indexes)
  var others = List<PlacedStack>()
  for index, placed in stacks {
    if not excluded.has(index) { others.push(placed) }
  }

  blocks_of(others)
}

// Whether each step is possible in its turn, and the last leaves exactly the new shelf.
fn leads_to(before: Shelf, steps: [Step], after: Shelf) -> Bool {
  var shelf = copy before
  for step in steps {
    if not step.follow(edit shelf) { return false }
  }

  shelf == after
}

// Whether the steps keep away from every old block that's also on the new shelf, in the same place.
fn spares_unchanged_blocks(before: Shelf, steps: [Step], after: Shelf) -> Bool {
  spans = steps.map(step => step.span())
  blocks_of(before.stacks)
    .filter(block => block.stacks().all(placed => after.stacks.has(placed)))
    .all(block => spans.all(((left, right)) => right <= block.left or block.right() <= left))
}
