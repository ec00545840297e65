import ./samples { jam, oats, tea }
import ./shelf { Fixture }

fn shelf_of(depth: Millimeters, stacks: [Stack]) -> Shelf {
  fixture = Fixture { name: "Top", width: 900, headroom: 500, depth }
  Shelf.arrange(fixture, stacks.map(stack => :stack(stack)))
}

test "only whole packs count" {
  expect packs_per_level(Stack { packs: [tea, tea] }, 360) == [6, 6]
  expect packs_per_level(Stack { packs: [tea, tea] }, 359) == [5, 5]
}

test "a higher level stops where the packs below it do" {
  expect packs_per_level(Stack { packs: [oats, tea] }, 179) == [1, 1]
  expect packs_per_level(Stack { packs: [tea, oats] }, 100) == [1, 1]
}

test "a product's packs are added up over all the shelves" {
  top = shelf_of(240, [Stack { packs: [tea, tea] }, Stack { packs: [jam, tea] }])
  bottom = shelf_of(400, [Stack { packs: [tea] }])
  expect count([top, bottom]).values() == [
    Holding { pack: tea, facings: 4, capacity: 18 },
    Holding { pack: jam, facings: 1, capacity: 3 },
  ]
}

test "room for exactly the minimum stock is enough" {
  pack = Pack { ..tea, min_stock: 12 }
  expect not Holding { pack, capacity: 12 }.is_short()
  expect Holding { pack, capacity: 11 }.is_short()
}
