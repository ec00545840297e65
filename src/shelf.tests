import ./samples { jam, oats, tea }

const two_teas = Stack { packs: [tea, tea] }
const one_oats = Stack { packs: [oats] }
const row: List<Item> = [:stack(two_teas), :gap(30), :stack(one_oats)]
const exact = Fixture { name: "Top", width: 240, headroom: 280, depth: 90 }

fn misfits_of(fixture: Fixture, items: [Item]) -> List<Misfit> {
  _ = Shelf.arrange(fixture, items) catch e { return e.misfits }
  []
}

test "a shelf that fits exactly is accepted" {
  expect Shelf.arrange(exact, row).stacks
    == [PlacedStack { left: 0, stack: two_teas }, PlacedStack { left: 100, stack: one_oats }]
}

test "one millimeter too much is refused" {
  expect misfits_of(Fixture { ..exact, width: 239 }, row) == [:too_wide(240)]
  expect misfits_of(Fixture { ..exact, headroom: 279 }, row) == [:too_tall(two_teas)]
  expect misfits_of(Fixture { ..exact, depth: 89 }, row) == [:too_deep(oats)]
}

test "a gap at the right end needs room too" {
  expect misfits_of(exact, row + [:gap(1)]) == [:too_wide(241)]
}

test "a pack that overhangs the one below needs its own width" {
  overhanging = Stack { packs: [tea, jam] }
  expect misfits_of(Fixture { ..exact, width: 79 }, [:stack(overhanging)]) == [:too_wide(80)]
}
