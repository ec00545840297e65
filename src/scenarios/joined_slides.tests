// Neighbors that slide just as far, the same way, share a step.
import server/scenarios
import ../main { board, expect_clerk_can_reset, printed, run_reset }

test "blocks that shuffle along slide in one step" with scenarios {
  list = """
    Measure from the left end of each shelf. Pack counts are for full shelves.

    MAKE ROOM
      Shelf Top
        1. Remove BOX, 2 wide, from 0-240 mm (8 packs)
        2. Slide  3 blocks, JAM (Plum jam) to TIN, from 240-530 mm to 0-290 mm (240 mm left)

    RETURN TO THE STOCKROOM
      8 packs of BOX
    """
  expect run_reset("BOX BOX JAM TEA TIN TIN\n{board()}", "JAM TEA TIN TIN\n{board()}")
    == printed(list)
}

test "a joined slide to the right names its leftmost block first, and takes one number"
    with scenarios {
  list = """
    Measure from the left end of each shelf. Pack counts are for full shelves.

    FETCH FROM THE STOCKROOM
      4 packs of BOX

    MAKE ROOM
      Shelf Top
        1. Slide  2 blocks, TEA (Green tea) 2 high to JAM (Plum jam), from 0-220 mm to 120-340 mm (120 mm right)

    FILL
      Shelf Top
        2. Place  BOX, 1 wide, at 0-120 mm (4 packs)
    """
  before = "TEA TEA\nTEA TEA JAM\n{board()}"
  after = "    TEA TEA\nBOX TEA TEA JAM\n{board()}"
  expect run_reset(before, after) == printed(list)
}

test "a joined slide keeps its gaps, and names both ends even if they're alike" with scenarios {
  list = """
    Measure from the left end of each shelf. Pack counts are for full shelves.

    MAKE ROOM
      Shelf Top
        1. Slide  2 blocks, TIN to TIN, from 50-460 mm to 0-410 mm (50 mm left), keeping the gaps
    """
  expect run_reset("[50] TIN TIN [200] TIN\n{board()}", "TIN TIN [200] TIN\n{board()}")
    == printed(list)
}

test "only slides that go just as far, the same way, are joined" with scenarios {
  list = """
    Measure from the left end of each shelf. Pack counts are for full shelves.

    MAKE ROOM
      Shelf Top
        1. Slide  TEA (Green tea), 1 wide, from 10-80 mm to 0-70 mm (10 mm left)
        2. Slide  2 blocks, JAM (Plum jam) to TIN, from 100-250 mm to 70-220 mm (30 mm left)
        3. Slide  2 blocks, BOX to TEA (Green tea), from 250-440 mm to 280-470 mm (30 mm right)
    """
  before = "[10] TEA [20] JAM TIN BOX TEA\n{board()}"
  after = "TEA JAM TIN [60] BOX TEA\n{board()}"
  expect run_reset(before, after) == printed(list)
}

test "slides on different shelves aren't joined" with scenarios {
  before = """
    [40] TEA TEA
    === Top: width 900, headroom 300, depth 400 ===
    [180] JAM
    === Low: width 900, headroom 300, depth 400 ===
    """
  after = """
    TEA TEA
    === Top: width 900, headroom 300, depth 400 ===
    [140] JAM
    === Low: width 900, headroom 300, depth 400 ===
    """
  list = """
    Measure from the left end of each shelf. Pack counts are for full shelves.

    MAKE ROOM
      Shelf Top
        1. Slide  TEA (Green tea), 2 wide, from 40-180 mm to 0-140 mm (40 mm left)
      Shelf Low
        2. Slide  JAM (Plum jam), 1 wide, from 180-260 mm to 140-220 mm (40 mm left)
    """
  expect run_reset(before, after) == printed(list)
}

test "slides are joined with heights, and name what's left after the removals" with scenarios {
  before = """
    === Top: width 900, headroom 300, depth 400, bay A, height 1200 ===
         TIN TEA
    [60] BOX TEA
    === Low: width 900, headroom 300, depth 400, bay A, height 800 ===
    """
  after = """
    JAM
    === Top: width 900, headroom 300, depth 400, bay A, height 1250 ===
    TIN
    BOX TEA
    === Low: width 900, headroom 300, depth 400, bay A, height 800 ===
    """
  list = """
    Measure from the left end of each shelf. Pack counts are for full shelves.
    Where stacked packs differ in width, line up their left edges.

    FETCH FROM THE STOCKROOM
      5 packs of JAM (Plum jam)

    MAKE ROOM
      Shelf Top (bay A, height 1200 mm): already empty
      Shelf Low (bay A, height 800 mm)
        1. Remove TEA (Green tea), 1 wide, off the top at 180-250 mm (6 packs)
        2. Slide  2 blocks, TIN on BOX to TEA (Green tea), from 60-250 mm to 0-190 mm (60 mm left)

    CHANGE THE BOARDS
        3. Take out shelf Top (bay A, height 1200 mm), a board of 900 x 400 mm
        4. Fit shelf Top (bay A, height 1250 mm), a board of 900 x 400 mm

    FILL
      Shelf Top (bay A, height 1250 mm)
        5. Place  JAM (Plum jam), 1 wide, at 0-80 mm (5 packs)

    RETURN TO THE STOCKROOM
      6 packs of TEA (Green tea)
    """
  expect run_reset(before, after) == printed(list)
}

test "slides aren't joined across a block that has to be left alone" with scenarios {
  list = """
    Measure from the left end of each shelf. Pack counts are for full shelves.

    MAKE ROOM
      Shelf Top
           Leave  BOX, 1 wide, at 130-250 mm
        1. Slide  TIN, 1 wide, from 50-120 mm to 0-70 mm (50 mm left)
        2. Slide  JAM (Plum jam), 1 wide, from 300-380 mm to 250-330 mm (50 mm left)
    """
  expect run_reset("[50] TIN [10] BOX [50] JAM\n{board()}", "TIN [60] BOX JAM\n{board()}")
    == printed(list)
}

test "slides to the right go from right to left, and aren't joined across a block" with scenarios {
  list = """
    Measure from the left end of each shelf. Pack counts are for full shelves.

    MAKE ROOM
      Shelf Top
           Leave  BOX, 1 wide, at 110-230 mm
        1. Slide  JAM (Plum jam), 1 wide, from 230-310 mm to 270-350 mm (40 mm right)
        2. Slide  TEA (Green tea), 1 wide, from 0-70 mm to 40-110 mm (40 mm right)
    """
  before = "TEA [40] BOX JAM\n{board()}"
  after = "[40] TEA BOX [40] JAM\n{board()}"
  expect run_reset(before, after) == printed(list)
}

test "a clerk can slide the goods on both sides of a stack, whatever becomes of it" with scenarios {
  gap: List<Text> = List.filled(each(0, 2), "")
  middle: List<Text> = each(["AC"], ["A", ""], ["", "A"], ["", "", ""], ["C"], ["B"])
  before: List<Text> = ["B"] + gap + ["AC"] + gap + ["B"]
  after: List<Text> = ["", "B"] + each(gap + middle + gap, middle + gap + gap) + ["B"]
  expect_clerk_can_reset([before, after], [after, before])
}
