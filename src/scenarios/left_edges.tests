// When a list tells the staff to line up the left edges of stacked packs.
import server/scenarios
import ../main { board, expect_clerk_can_reset, printed, run_reset }

test "the staff are told how to line up an uneven stack in the new drawing" with scenarios {
  list = """
    Measure from the left end of each shelf. Pack counts are for full shelves.
    Where stacked packs differ in width, line up their left edges.

    FETCH FROM THE STOCKROOM
      10 packs of TIN
      6 packs of BOX

    MAKE ROOM
      Shelf Top: already empty

    FILL
      Shelf Top
        1. Place  BOX on TIN, 2 wide, at 0-240 mm (16 packs)
    """
  expect run_reset(board(), "BOX BOX\nTIN TIN\n{board()}") == printed(list)
}

test "the staff are told how an uneven stack in the old drawing lines up" with scenarios {
  list = """
    Measure from the left end of each shelf. Pack counts are for full shelves.
    Where stacked packs differ in width, line up their left edges.

    MAKE ROOM
      Shelf Top
           Leave  BOX, 1 wide, at 0-120 mm
        1. Remove TIN, 1 wide, off the top at 0-120 mm (5 packs)

    RETURN TO THE STOCKROOM
      5 packs of TIN
    """
  expect run_reset("TIN\nBOX\n{board()}", "BOX\n{board()}") == printed(list)
}

test "left edges aren't mentioned for a shelf with no step, or packs of one width" with scenarios {
  list = """
    Measure from the left end of each shelf. Pack counts are for full shelves.

    FETCH FROM THE STOCKROOM
      5 packs of TIN
      6 packs of TEA (Green tea)

    MAKE ROOM
      Shelf Top: no changes
      Shelf Bottom: already empty

    FILL
      Shelf Bottom
        1. Place  TIN on TEA (Green tea), 1 wide, at 0-70 mm (11 packs)
    """
  top = "BOX\nTIN\n{board()}"
  expect run_reset(top + board("Bottom"), "{top}TIN\nTEA\n{board("Bottom")}") == printed(list)
}

test "a stack that stays counts for left edges if it's uneven and its shelf has a step"
    with scenarios {
  kept: Text = each("AB", "AC", "CA", "ABC", "ACA")
  (before, after): (List<Text>, List<Text>) =
    each((["D"], ["D"]), (["D"], []), ([], ["D"]), (["D"], ["", "D"]))
  expect_clerk_can_reset([[], [kept] + before], [[], [kept] + after])
  expect_clerk_can_reset([[kept], before], [[kept], after])
}
