// Stacks that would topple.
import server/scenarios
import ../main { board, failed, printed, run_check, run_reset }

const lid_topples = "LID is 140 mm wide and TIN below it is only 70, so the stack would topple"

test "a pack can't be twice as wide as any pack below it" with scenarios {
  toppling = "LID\nBOX\nTIN TIN\n{board()}"
  expect run_check(toppling) == failed(1, "bay.txt:4: shelf Top: {lid_topples}")
  for before in [board(), toppling] {
    expect run_reset(before, toppling) == failed(1, "new.txt:4: shelf Top: {lid_topples}")
  }
}

test "a stack that would topple can be taken down, and 139 mm may stand on 70" with scenarios {
  list = """
    Measure from the left end of each shelf. Pack counts are for full shelves.
    Where stacked packs differ in width, line up their left edges.

    FETCH FROM THE STOCKROOM
      3 packs of PAN

    MAKE ROOM
      Shelf Top
           Leave  TIN, 1 wide, at 0-70 mm
        1. Remove TRAY, 1 wide, off the top at 0-400 mm (1 pack)

    FILL
      Shelf Top
        2. Place  PAN, 1 wide, on top at 0-139 mm (3 packs)

    RETURN TO THE STOCKROOM
      1 pack of TRAY
    """
  expect run_reset("TRAY\nTIN\n{board()}", "PAN\nTIN\n{board()}") == printed(list)
}

test "each pair that would topple is named once a shelf, after what doesn't fit" with scenarios {
  problems = """
    bay.txt:4: shelf Top: the row needs 940 mm of width and has 900, so it's 40 mm over
    bay.txt:4: shelf Top: {lid_topples}
    bay.txt:4: shelf Top: TRAY is 400 mm wide and TEA (Green tea) below it is only 70, so the stack would topple
    bay.txt:7: shelf Bottom: {lid_topples}
    """
  top = "        TRAY\nLID LID TEA\nTIN TIN BOX [260]\n{board()}"
  expect run_check("{top}LID\nTIN\n{board("Bottom")}") == failed(1, problems)
}

test "a stack that would topple doesn't hide a shortage of stock" with scenarios {
  shortage = "bay.txt: there's room for 5 packs of TIN, but its minimum stock is 6"
  sheet = "code,width,height,depth,min_stock\nTIN,70,100,70,6\nLID,140,30,100,"
  expect run_check("LID\nTIN\n{board()}", sheet)
    == failed(1, "{shortage}\nbay.txt:3: shelf Top: {lid_topples}")
}

test "a drawing that topples and is short of stock can start a reset, but not end one"
    with scenarios {
  (faulty, sound) = ("LID\nTIN COF\n{board()}", "TIN COF COF\n{board()}")
  shortage = "new.txt: there's room for 5 packs of COF (Coffee), but its minimum stock is 10"
  list = """
    Measure from the left end of each shelf. Pack counts are for full shelves.
    Where stacked packs differ in width, line up their left edges.

    FETCH FROM THE STOCKROOM
      5 packs of COF (Coffee)

    MAKE ROOM
      Shelf Top
           Leave  TIN, 1 wide, at 0-70 mm
        1. Remove LID, 1 wide, off the top at 0-140 mm (3 packs)
        2. Slide  COF (Coffee), 1 wide, from 140-240 mm to 170-270 mm (30 mm right)

    FILL
      Shelf Top
        3. Place  COF (Coffee), 1 wide, at 70-170 mm (5 packs)

    RETURN TO THE STOCKROOM
      3 packs of LID
    """
  expect run_reset(faulty, sound) == printed(list)
  expect run_reset(sound, faulty) == failed(1, "{shortage}\nnew.txt:3: shelf Top: {lid_topples}")
}
