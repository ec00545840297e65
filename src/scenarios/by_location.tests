// Resets that match shelves by where they are, and may change the boards.
import server/scenarios
import ../clerk
import ../fitter
import ../main { examples, printed, run_reset, run_steadied, run_with }

test "with heights, new names, order and headroom are nothing to do" with scenarios {
  before = """
    TEA TEA
    === Left: width 900, headroom 300, depth 400, bay A, height 100 ===
    JAM
    === Right: width 900, headroom 300, depth 400, bay B, height 100 ===
    """
  after = """
    JAM
    === Left: width 900, headroom 250, depth 400, bay B, height 100 ===
    TEA TEA
    === Tea: width 900, headroom 300, depth 400, bay A, height 100 ===
    """
  list = """
    Nothing to do. The shelves already match the new drawing.
    """
  expect run_reset(before, after) == printed(list)
}

test "a raised board is emptied, taken out, fitted and filled" with scenarios {
  before = """
    TEA
    === Top: width 900, headroom 300, depth 400, bay A, height 1200 ===
    === Bare: width 900, headroom 300, depth 400, bay A, height 100 ===
    """
  after = """
    TEA
    === Top: width 900, headroom 300, depth 400, bay A, height 1250 ===
    === Bare: width 900, headroom 300, depth 400, bay A, height 100 ===
    """
  list = """
    Measure from the left end of each shelf. Pack counts are for full shelves.

    MAKE ROOM
      Shelf Top (bay A, height 1200 mm)
        1. Remove TEA (Green tea), 1 wide, from 0-70 mm (6 packs)
      Shelf Bare (bay A, height 100 mm): no changes

    CHANGE THE BOARDS
        2. Take out shelf Top (bay A, height 1200 mm), a board of 900 x 400 mm
        3. Fit shelf Top (bay A, height 1250 mm), a board of 900 x 400 mm

    FILL
      Shelf Top (bay A, height 1250 mm)
        4. Place  TEA (Green tea), 1 wide, at 0-70 mm (6 packs)
    """
  expect run_reset(before, after) == printed(list)
}

test "the README's example changes one board and leaves the other" with scenarios {
  list = """
    Measure from the left end of each shelf. Pack counts are for full shelves.

    FETCH FROM THE STOCKROOM
      2 packs of JAM (Plum jam)
      1 board of 900 x 480 mm

    MAKE ROOM
      Shelf Top (bay A, height 1200 mm)
        1. Remove JAM (Plum jam), 2 wide, from 0-160 mm (10 packs)
      Shelf Middle (bay A, height 850 mm): no changes

    CHANGE THE BOARDS
        2. Take out shelf Top (bay A, height 1200 mm), a board of 900 x 400 mm
        3. Fit shelf Top (bay A, height 1250 mm), a board of 900 x 480 mm

    FILL
      Shelf Top (bay A, height 1250 mm)
        4. Place  JAM (Plum jam), 2 wide, at 0-160 mm (12 packs)

    RETURN TO THE STOCKROOM
      1 board of 900 x 400 mm
    """
  expect run_with(examples, "reset packs.csv boards-old.txt boards-new.txt") == printed(list)
}

test "a deeper board in the same place is a new board" with scenarios {
  before = """
    BOX
    TIN
    === Top: width 900, headroom 300, depth 300, bay A, height 1200 ===
    """
  after = """
    BOX
    TIN
    === Top: width 900, headroom 300, depth 400, bay A, height 1200 ===
    """
  list = """
    Measure from the left end of each shelf. Pack counts are for full shelves.
    Where stacked packs differ in width, line up their left edges.

    FETCH FROM THE STOCKROOM
      1 pack of TIN
      1 pack of BOX
      1 board of 900 x 400 mm

    MAKE ROOM
      Shelf Top (bay A, height 1200 mm)
        1. Remove BOX on TIN, 1 wide, from 0-120 mm (6 packs)

    CHANGE THE BOARDS
        2. Take out shelf Top (bay A, height 1200 mm), a board of 900 x 300 mm
        3. Fit shelf Top (bay A, height 1200 mm), a board of 900 x 400 mm

    FILL
      Shelf Top (bay A, height 1200 mm)
        4. Place  BOX on TIN, 1 wide, at 0-120 mm (8 packs)

    RETURN TO THE STOCKROOM
      1 board of 900 x 300 mm
    """
  expect run_reset(before, after) == printed(list)
}

test "a shelf is squeezed in, above goods that are lowered for it" with scenarios {
  before = """
    TEA TEA
    === Top: width 900, headroom 300, depth 400, bay A, height 500 ===
    JAM JAM
    JAM JAM TIN
    === Bottom: width 900, headroom 370, depth 400, bay A, height 100 ===
    """
  after = """
    TEA TEA
    === Top: width 900, headroom 250, depth 400, bay A, height 550 ===
    JAM JAM JAM
    === Middle: width 900, headroom 200, depth 400, bay A, height 320 ===
    JAM JAM TIN
    === Bottom: width 900, headroom 190, depth 400, bay A, height 100 ===
    """
  list = """
    Measure from the left end of each shelf. Pack counts are for full shelves.

    FETCH FROM THE STOCKROOM
      5 packs of JAM (Plum jam)
      1 board of 900 x 400 mm

    MAKE ROOM
      Shelf Top (bay A, height 500 mm)
        1. Remove TEA (Green tea), 2 wide, from 0-140 mm (12 packs)
      Shelf Bottom (bay A, height 100 mm)
           Leave  JAM (Plum jam), 2 wide, at 0-160 mm
           Leave  TIN, 1 wide, at 160-230 mm
        2. Remove JAM (Plum jam), 2 wide, off the top at 0-160 mm (10 packs)

    CHANGE THE BOARDS
        3. Take out shelf Top (bay A, height 500 mm), a board of 900 x 400 mm
        4. Fit shelf Middle (bay A, height 320 mm), a board of 900 x 400 mm
        5. Fit shelf Top (bay A, height 550 mm), a board of 900 x 400 mm

    FILL
      Shelf Top (bay A, height 550 mm)
        6. Place  TEA (Green tea), 2 wide, at 0-140 mm (12 packs)
      Shelf Middle (bay A, height 320 mm)
        7. Place  JAM (Plum jam), 3 wide, at 0-240 mm (15 packs)
    """
  expect run_reset(before, after) == printed(list)
}

test "a board that stays keeps its goods when the shelves are renumbered" with scenarios {
  before = """
    JAM
    === 1: width 900, headroom 300, depth 400, bay A, height 500 ===
    BOX BOX
    === 2: width 900, headroom 170, depth 400, bay A, height 300 ===
    TEA TEA TIN
    === 3: width 900, headroom 170, depth 400, bay A, height 100 ===
    """
  after = """
    JAM
    === 1: width 900, headroom 300, depth 400, bay A, height 500 ===
    TEA TEA
    TEA TEA [30] TIN
    === 2: width 900, headroom 400, depth 400, bay A, height 100 ===
    """
  list = """
    Measure from the left end of each shelf. Pack counts are for full shelves.

    FETCH FROM THE STOCKROOM
      12 packs of TEA (Green tea)

    MAKE ROOM
      Shelf 1 (bay A, height 500 mm): no changes
      Shelf 2 (bay A, height 300 mm)
        1. Remove BOX, 2 wide, from 0-240 mm (8 packs)
      Shelf 3 (bay A, height 100 mm)
           Leave  TEA (Green tea), 2 wide, at 0-140 mm
        2. Slide  TIN, 1 wide, from 140-210 mm to 170-240 mm (30 mm right)

    CHANGE THE BOARDS
        3. Take out shelf 2 (bay A, height 300 mm), a board of 900 x 400 mm

    FILL
      Shelf 2 (bay A, height 100 mm)
        4. Place  TEA (Green tea), 2 wide, on top at 0-140 mm (12 packs)

    RETURN TO THE STOCKROOM
      8 packs of BOX
      1 board of 900 x 400 mm
    """
  expect run_reset(before, after) == printed(list)
}

test "boards go bay by bay, and the stockroom lists may have boards alone" with scenarios {
  before = """
    TIN
    === Base: width 900, headroom 200, depth 450, bay B, height 100 ===
    === A1: width 900, headroom 200, depth 400, bay A, height 400 ===
    === B1: width 900, headroom 200, depth 450, bay B, height 400 ===
    === B2: width 900, headroom 200, depth 450, bay B, height 700 ===
    """
  after = """
    === A2: width 1000, headroom 200, depth 300, bay A, height 800 ===
    === B1: width 900, headroom 200, depth 400, bay B, height 450 ===
    === A1: width 600, headroom 200, depth 400, bay A, height 500 ===
    TIN
    === Base: width 900, headroom 200, depth 450, bay B, height 100 ===
    """
  list = """
    Measure from the left end of each shelf. Pack counts are for full shelves.

    FETCH FROM THE STOCKROOM
      1 board of 600 x 400 mm
      1 board of 1000 x 300 mm

    MAKE ROOM
      Shelf Base (bay B, height 100 mm): no changes
      Shelf A1 (bay A, height 400 mm): already empty
      Shelf B1 (bay B, height 400 mm): already empty
      Shelf B2 (bay B, height 700 mm): already empty

    CHANGE THE BOARDS
        1. Take out shelf B2 (bay B, height 700 mm), a board of 900 x 450 mm
        2. Take out shelf B1 (bay B, height 400 mm), a board of 900 x 450 mm
        3. Take out shelf A1 (bay A, height 400 mm), a board of 900 x 400 mm
        4. Fit shelf A1 (bay A, height 500 mm), a board of 600 x 400 mm
        5. Fit shelf A2 (bay A, height 800 mm), a board of 1000 x 300 mm
        6. Fit shelf B1 (bay B, height 450 mm), a board of 900 x 400 mm

    RETURN TO THE STOCKROOM
      2 boards of 900 x 450 mm
    """
  expect run_reset(before, after) == printed(list)
}

test "a fitter and a clerk who follow the list end with the new boards and goods" (
  sites: List<fitter.Site>,
) with scenarios {
  before = fitter.shelves_of(sites, is_new: false)
  drawn = fitter.shelves_of(sites, is_new: true)
  after = fitter.steadied(drawn)
  outcome = run_steadied(fitter.draw(drawn), fitter.draw(after), text => {
    run_reset(fitter.draw(before), text, clerk.pack_list)
  })

  expect outcome.exit_code == 0
  fitter.expect_list_works(outcome.stdout, before, after)
}
