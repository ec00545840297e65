// Whether the goods fit their shelves, and the report that `check` prints if they do.
import server/scenarios
import ../clerk
import ../main { board, examples, failed, printed, run_check, run_reset, run_steadied, run_with }

test "check reports the room and the stock" with scenarios {
  report = """
    Shelf   Width  Filled  Free  Headroom  Tallest  Packs
    Top       900     830    70       300      280     61
    Bottom    900     735   165       280      260     57

    Product          Facings  Capacity  Minimum
    TEA (Green tea)        6        36       24
    COF (Coffee)           3        15       10
    MUS (Muesli)           2        10        -
    OAT (Oats)             3        15       12
    HON (Honey)            2        12        -
    JAM (Plum jam)         6        30        -

    Everything fits. Lengths are in millimeters.
    """
  expect run_with(examples, "check packs.csv spring.txt") == printed(report)
}

test "a row may fill its shelf exactly, with sizes as a spreadsheet saves them" with scenarios {
  sheet = "\u{feff}Depth;Code;Height;Width;Min stock\r\n90;OAT;100;140;4\r\n60;TEA;140;70;\r\n"
  goods = "TEA\nOAT [40] TEA\n"
  report = """
    Shelf  Width  Filled  Free  Headroom  Tallest  Packs
    Top      250     210    40       240      240     17

    Product  Facings  Capacity  Minimum
    OAT            1         4        4
    TEA            2        13        -

    Everything fits. Lengths are in millimeters.
    """
  expect run_check(goods + board(width: 250, headroom: 240, depth: 430), sheet) == printed(report)
  expect run_check(goods + board(width: 249, headroom: 240, depth: 430), sheet) == failed(
    1,
    "bay.txt:3: shelf Top: the row needs 250 mm of width and has 249, so it's 1 mm over",
  )
}

test "heights don't change check's report" with scenarios {
  expect run_check("TEA\n{board(at: ("A", 1200))}") == run_check("TEA\n{board()}")
}

test "a clerk who measures and counts the shelves agrees with the report" (
  first: List<clerk.Edit>,
  others: List<List<clerk.Edit>>,
) with scenarios {
  drawn = ([first] + others).map(edits => clerk.slots_of(edits, is_new: true))
  shelves = clerk.steadied(drawn)
  outcome = run_steadied(clerk.draw(drawn), clerk.draw(shelves), text => {
    run_check(text, clerk.pack_list)
  })

  clerk.expect_report_is_right(outcome.stdout, shelves)
}

test "check lists each thing that doesn't fit, once" with scenarios {
  crowded = """
    JAM JAM
    TEA TEA
    TEA TEA
    === Top: width 159, headroom 389, depth 400 ===
    OAT OAT
    === Bottom: width 900, headroom 300, depth 80 ===
    """
  problems = """
    bay.txt:4: shelf Top: JAM (Plum jam) on TEA (Green tea) 2 high needs 390 mm of headroom and has 389, so it's 1 mm over
    bay.txt:4: shelf Top: the row needs 160 mm of width and has 159, so it's 1 mm over
    bay.txt:6: shelf Bottom: OAT (Oats) needs 90 mm of depth and has 80, so it's 10 mm over
    """
  expect run_check(crowded) == failed(1, problems)
}

test "both drawings have to fit, but only the new one needs its minimum stock" with scenarios {
  shelf = board("A", width: 200, depth: 80)
  (good, wide, short) = ("JAM\n{shelf}", "JAM JAM JAM\n{shelf}", "COF\n{shelf}")
  too_wide = "shelf A: the row needs 240 mm of width and has 200, so it's 40 mm over"
  expect run_reset(good, wide) == failed(1, "new.txt:2: {too_wide}")
  expect run_reset(wide, good) == failed(1, "old.txt:2: {too_wide}")
  expect run_reset(good, short)
    == failed(1, "new.txt: there's room for 1 pack of COF (Coffee), but its minimum stock is 10")
  expect run_reset(short, good).exit_code == 0
}
