// What the command makes of a drawing's lines. drawing.tests has the details of the grammar.
import server/scenarios
import ../main { board, failed, printed, run_check, run_reset }

const blank_line_mistake =
  "there's a blank line between this row and the next. Add a board or take out the blank line"

test "a forgotten board doesn't stack two shelves' goods" with scenarios {
  expect run_check("TEA TEA TEA\n\nJAM JAM JAM JAM\n{board("Bottom")}")
    == failed(2, "bay.txt:1: {blank_line_mistake}")
}

test "a blank line between rows is refused in either drawing of a reset" with scenarios {
  split = "BOX\nBOX\n# the lower shelf\n   \nJAM JAM\n{board("Bottom")}"
  good = "JAM JAM\n{board("Bottom")}"
  expect run_reset(split, good) == failed(2, "old.txt:2: {blank_line_mistake}")
  expect run_reset(good, split) == failed(2, "new.txt:2: {blank_line_mistake}")
}

test "comments, and blank lines that aren't between rows, are harmless" with scenarios {
  report = """
    Shelf  Width  Filled  Free  Headroom  Tallest  Packs
    Top      900     140   760       300      280     24

    Product          Facings  Capacity  Minimum
    TEA (Green tea)        4        24        -

    Everything fits. Lengths are in millimeters.
    """
  expect run_check("\nTEA TEA\n# two high\nTEA TEA\n\n{board()}\n") == printed(report)
}

test "a code that's a column out of line sits on nothing" with scenarios {
  advice = "Line its first letter up with a code below"
  expect run_check("     JAM\nTEA TEA\n{board()}")
    == failed(2, "bay.txt:1: JAM in column 6 sits on nothing. {advice}")
}

test "packs that a lone CR shows on top of each other aren't taken as side by side" with scenarios {
  expect run_check("JAM\rJAM\n{board()}")
    == failed(2, "bay.txt:1: this line has an unusual line break. End each line with LF or CR LF")
}

test "a row isn't measured against a second board on the same line" with scenarios {
  bays = """
    JAM JAM JAM
    === Left: width 200, headroom 200, depth 80 ===   === Right: width 900, headroom 200, depth 80 ===
    """
  expect run_check(bays)
    == failed(2, "bay.txt:2: a line has one board, with one set of measurements")
}

test "a board's line that's cut short doesn't move the board" with scenarios {
  example = "=== Top: width 900, headroom 320, depth 400 ==="
  cut_short = "TEA\n=== Top: width 900, headroom 300, depth 400, bay A, height 120"
  expect run_reset("TEA\n{board(at: ("A", 1200))}", cut_short)
    == failed(2, "new.txt:2: a board is drawn like this: {example}")
}

test "a drawing gives heights for every board or for none" with scenarios {
  difference = "shelf Top has a bay and a height, but shelf Bottom doesn't"
  expect run_check("TEA\n{board(at: ("A", 500))}JAM\n{board("Bottom")}")
    == failed(2, "bay.txt:4: {difference}. Give them for every board or for none")
}

test "shelves need different names, even in different bays" with scenarios {
  expect run_check("TEA\n{board(at: ("A", 1200))}JAM\n{board(at: ("B", 1200))}")
    == failed(2, "bay.txt:4: there's already a shelf named Top")
}
