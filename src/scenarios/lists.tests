// The list that `reset` prints, and the goods that it leaves alone.
import server/scenarios
import ../clerk
import ../main { board, examples, expect_clerk_can_reset, printed, run_reset, run_with }

test "reset prints the instructions, shelf by shelf" with scenarios {
  list = """
    Measure from the left end of each shelf. Pack counts are for full shelves.

    FETCH FROM THE STOCKROOM
      12 packs of TEA (Green tea)
      10 packs of MUS (Muesli)
      2 packs of HON (Honey)

    MAKE ROOM
      Shelf Top
           Leave  TEA (Green tea) 2 high, 2 wide, at 0-140 mm
        1. Remove COCO (Cocoa), 2 wide, from 140-320 mm (8 packs)
        2. Remove HON (Honey), 2 wide, from 660-810 mm (10 packs)
        3. Slide  COF (Coffee), 3 wide, from 320-620 mm to 210-510 mm (110 mm left)
      Shelf Bottom
           Leave  OAT (Oats), 3 wide, at 0-420 mm
           Leave  JAM (Plum jam) 2 high, 3 wide, at 560-800 mm
        4. Remove OAT (Oats), 1 wide, from 420-560 mm (5 packs)

    FILL
      Shelf Top
        5. Place  TEA (Green tea) 2 high, 1 wide, at 140-210 mm (12 packs)
        6. Place  MUS (Muesli), 2 wide, at 550-870 mm (10 packs)
      Shelf Bottom
        7. Place  HON (Honey) 2 high, 1 wide, at 420-495 mm (12 packs)

    RETURN TO THE STOCKROOM
      8 packs of COCO (Cocoa)
      5 packs of OAT (Oats)
    """
  expect run_with(examples, "reset packs.csv winter.txt spring.txt") == printed(list)
}

test "a clerk who follows the list ends with the new layout and an empty trolley" (
  first: List<clerk.Edit>,
  others: List<List<clerk.Edit>>,
) with scenarios {
  shelves = [first] + others
  before = shelves.map(edits => clerk.slots_of(edits, is_new: false))
  after = shelves.map(edits => clerk.slots_of(edits, is_new: true))
  expect_clerk_can_reset(before, after)
}

test "goods are left alone when only the product on top of them changes" with scenarios {
  shelf = board("A", depth: 90)
  steps = """
    MAKE ROOM
      Shelf A
           Leave  COCO (Cocoa), 1 wide, at 160-250 mm
        1. Remove JAM (Plum jam), 2 wide, from 0-160 mm (2 packs)
        2. Remove JAM (Plum jam), 1 wide, off the top at 160-250 mm (1 pack)

    FILL
      Shelf A
        3. Place  HON (Honey), 1 wide, on top at 160-250 mm (1 pack)
        4. Place  JAM (Plum jam), 2 wide, at 250-410 mm (2 packs)
    """
  before = "        JAM\nJAM JAM COCO\n{shelf}"
  after = "      HON\n[160] COCO JAM JAM\n{shelf}"
  expect run_reset(before, after).stdout.contains(steps)
}

test "goods are left alone when others go into the room that was under their overhang"
    with scenarios {
  shelf = board("A", headroom: 400, depth: 90)
  steps = """
    MAKE ROOM
      Shelf A
           Leave  TIN, 1 wide, at 300-400 mm
           Leave  TIN, 1 wide, at 500-600 mm
    """
  sheet = "code,width,height,depth\nJAM,100,90,90\nTIN,100,90,90\nBOX,200,90,90"
  before = "            BOX BOX\nJAM JAM JAM TIN TIN\n{shelf}"
  after = "[300] TIN JAM TIN JAM JAM JAM\n{shelf}"
  expect run_reset(before, after, sheet).stdout.contains(steps)
}

// A larger block crosses to the other side, so the search alone would keep that one instead.
test "a bottom product stays, whatever changes above it and between its stacks" with scenarios {
  bottom = each("A", "D", "DD")
  (old_slot, new_slot) = (bottom + each("", "B", "C", "BC"), bottom + each("", "B", "C"))
  freed = max(clerk.width_of(old_slot) - clerk.width_of(new_slot), 0)
  refilled = [new_slot] + List.filled(freed, "{each("", "D")}")
  larger: List<Text> = ["BBB", "BBB", "BBB"]
  gaps: List<Text> = List.filled(larger.sum(slot => clerk.width_of(slot)), "")
  expect_clerk_can_reset([larger + [old_slot, old_slot]], [gaps + refilled + refilled + larger])
}
