// The proof goes a block at a time, for the removals and the placements at once.
part of tops

// These are the tops of the first `done` stacks.
spec fn handles(tops: [Top], shelf: Shelf, bases: [Int], done: Int) -> Bool {
  opaque

  (stacks, size) = (shelf.stacks, shelf.stacks.size)
  produces(stacks, tops.map(top => top.removal()), trimmed(stacks, bases, 0, done))
    and produces(
      trimmed(stacks, bases, 0, size),
      tops.map(top => top.placement()),
      trimmed(stacks, bases, done, size),
    )
    and every top in tops { top.is_harmless(shelf, bases) }
}

proof fn handles_nothing(shelf: Shelf, bases: [Int]) { claim handles([], shelf, bases, 0) }

// The top's block is the stacks from index `first` on, which all have its base.
spec fn Top.is_at(self, shelf: Shelf, bases: [Int], first: Int) -> Bool {
  are_bases(bases, shelf.stacks)
    and @block.is_at(shelf.stacks, first)
    and every at in first..first + @block.count { bases[at] == @base }
}

proof fn handles_next(tops: [Top], shelf: Shelf, bases: [Int], first: Int, next: Top) {
  require handles(tops, shelf, bases, first), next.is_at(shelf, bases, first)
  claim if next.base < next.block.stack.packs.size {
    handles(tops + [next], shelf, bases, first + next.block.count)
  } else {
    handles(tops, shelf, bases, first + next.block.count)
  }

  (stacks, size, end) = (shelf.stacks, shelf.stacks.size, first + next.block.count)
  (removals, placements) = (tops.map(top => top.removal()), tops.map(top => top.placement()))
  (clearing, cleared) = (trimmed(stacks, bases, 0, first), trimmed(stacks, bases, 0, end))
  (filling, filled) = (trimmed(stacks, bases, first, size), trimmed(stacks, bases, end, size))
  if next.base < next.block.stack.packs.size {
    stays_in_its_place(next, shelf, bases, first)
    comes_off(next, shelf, bases, first)
    goes_on(next, shelf, bases, first)
    steps_join(stacks, removals, clearing, [next.removal()], cleared)

    // The placements start from a shelf with nothing but bases.
    steps_join(trimmed(stacks, bases, 0, size), placements, filling, [next.placement()], filled)
    prove (tops + [next]).map(top => top.removal()) == removals + [next.removal()]
    prove (tops + [next]).map(top => top.placement()) == placements + [next.placement()]
  } else {
    no_steps(clearing, cleared)
    no_steps(filling, filled)
  }
}

proof fn stays_in_its_place(top: Top, shelf: Shelf, bases: [Int], first: Int) {
  require top.is_at(shelf, bases, first), top.base < top.block.stack.packs.size
  claim every at, placed in shelf.stacks {
    first <= at < first + top.block.count
      or (top.removal().keeps_clear_of(placed) and top.placement().keeps_clear_of(placed))
  }

  claim top.is_harmless(shelf, bases)

  block_is_its_stacks(top.block, shelf.stacks, first)
}

proof fn comes_off(top: Top, shelf: Shelf, bases: [Int], first: Int) {
  require top.is_at(shelf, bases, first), top.base < top.block.stack.packs.size

  spec before = trimmed(shelf.stacks, bases, 0, first)
  spec after = trimmed(shelf.stacks, bases, 0, first + top.block.count)
  claim produces(before, [top.removal()], after)

  block_is_its_stacks(top.block, shelf.stacks, first)
  one_step(before, top.removal(), after)
}

proof fn goes_on(top: Top, shelf: Shelf, bases: [Int], first: Int) {
  require top.is_at(shelf, bases, first), top.base < top.block.stack.packs.size

  spec before = trimmed(shelf.stacks, bases, first, shelf.stacks.size)
  spec after = trimmed(shelf.stacks, bases, first + top.block.count, shelf.stacks.size)
  claim produces(before, [top.placement()], after)

  block_is_its_stacks(top.block, shelf.stacks, first)
  one_step(before, top.placement(), after)
}

proof fn handles_everything(tops: [Top], shelf: Shelf, bases: [Int]) {
  require handles(tops, shelf, bases, shelf.stacks.size)

  spec bare = trimmed(shelf.stacks, bases, 0, shelf.stacks.size)
  claim produces(bare, tops.map(top => top.placement()), shelf.stacks)
}

pub proof fn removals_leave_bases(tops: [Top], shelf: Shelf, bases: [Int]) {
  require are_bases(bases, shelf.stacks), every top in tops { top.is_harmless(shelf, bases) }
  require every placed in trimmed(shelf.stacks, bases, 0, bases.size) { placed.stack.is_steady() }
  claim bring_steady_stacks(tops.map(top => top.removal()))

  prove every at, placed in shelf.stacks {
    every stack: Stack {
      if stack.is_base_of(placed.stack, bases[at]) {
        trimmed(shelf.stacks, bases, 0, bases.size).has(PlacedStack { left: placed.left, stack })
      }
    }
  }
}
