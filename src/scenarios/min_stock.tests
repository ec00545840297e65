// Minimum stock, and the warning that a pack list's minimums aren't being checked.
import server/scenarios { CommandResult }
import ../main { board, failed, printed, run_check, run_reset, run_with }

test "a product that's drawn needs room for its minimum stock" with scenarios {
  expect run_check("COF\n{board(width: 100, depth: 799)}")
    == failed(1, "bay.txt: there's room for 9 packs of COF (Coffee), but its minimum stock is 10")
  expect run_check("COF\n{board(width: 100, depth: 800)}").exit_code == 0
}

test "a board that's fitted needs its minimum stock, and one that comes out doesn't"
    with scenarios {
  good = "COF\n{board("A", width: 100, depth: 800, at: ("A", 100))}"
  short = "COF\n{board("B", width: 100, depth: 799, at: ("A", 200))}"
  expect run_reset(good, short)
    == failed(1, "new.txt: there's room for 9 packs of COF (Coffee), but its minimum stock is 10")
  expect run_reset(short, good).exit_code == 0
}

test "a shortage isn't mentioned while goods don't fit or boards clash" with scenarios {
  too_wide = "shelf Low: the row needs 70 mm of width and has 69, so it's 1 mm over"
  expect run_check("COF\n{board()}TEA\n{board("Low", width: 69)}")
    == failed(1, "bay.txt:4: {too_wide}")
  expect run_check("COF\n{board(at: ("A", 100))}{board("Low", at: ("A", 100))}")
    == failed(1, "bay.txt:3: shelves Top and Low are both at height 100 mm in bay A")
}

fn unchecked_stock_warning(file: Str, ignored: Str) -> Text {
  reason = "minimum stock isn't checked, since there's no min_stock column"
  "{file}: {reason}. Ignored columns: {ignored}\n"
}

test "check warns that a minimum under another heading isn't checked" with scenarios {
  heading = each("Minimum", "MinStock", "Minimum stock")
  sheet = "code,name,width,height,depth,{heading},Price\nTEA,Green tea,70,140,60,24,2.10\n"
  report = """
    Shelf  Width  Filled  Free  Headroom  Tallest  Packs
    Top      900     140   760       300      140     12

    Product          Facings  Capacity  Minimum
    TEA (Green tea)        2        12        -

    Everything fits. Lengths are in millimeters.
    """
  warning = unchecked_stock_warning("packs.csv", "{heading}, Price")
  expect run_check("TEA TEA\n{board()}", sheet) == printed(report, warning)
}

test "reset warns once that a minimum under another heading isn't checked" with scenarios {
  list = """
    Measure from the left end of each shelf. Pack counts are for full shelves.

    FETCH FROM THE STOCKROOM
      6 packs of TEA (Green tea)

    MAKE ROOM
      Shelf Top
           Leave  TEA (Green tea), 1 wide, at 0-70 mm

    FILL
      Shelf Top
        1. Place  TEA (Green tea), 1 wide, at 70-140 mm (6 packs)
    """
  warning = unchecked_stock_warning("packs.csv", "MinStock")
  sheet = "code,name,width,height,depth,MinStock\nTEA,Green tea,70,140,60,24\n"
  expect run_reset("TEA\n{board()}", "TEA TEA\n{board()}", sheet) == printed(list, warning)
}

// `listed` is how the warning names a heading, or "" if it doesn't.
table Heading      | written: Str                    | listed: Str     | is_min_stock: Bool {
  product_name     | " Name"                         | ""              | false
  empty            | ""                              | ""              | false
  blank            | "\" \u{a0}\n\""                 | ""              | false
  minimum          | "Minimum"                       | "Minimum"       | false
  padded           | " Minimum\u{a0}"                | "Minimum"       | false
  capitals         | "MINIMUM"                       | "MINIMUM"       | false
  two_words        | "Minimum stock"                 | "Minimum stock" | false
  wrapped          | "\"Minimum\u{a0}\r\n\t stock\"" | "Minimum stock" | false
  hyphenated       | "Größe-2"                       | "Größe-2"       | false
  min_stock        | "min_stock"                     | ""              | true
  spaced_min_stock | "\"Min \nStock\""               | ""              | true
}

// Every column but the required ones says 24, and the drawing has room for 12.
test "whatever the headings, a minimum is checked or every ignored column is named" (
  first: List<Heading>,
  last: List<Heading>,
) with scenarios {
  names = first.map(heading => heading.written)
    + ["code,width,height,depth"]
    + last.map(heading => heading.written)
  cells = "24,".repeat(first.size) + "TEA,70,140,60" + ",24".repeat(last.size)
  extra = first + last
  var listed = List<Str>()
  for heading in extra {
    if heading.listed != "" { listed.push_unique(heading.listed) }
  }

  (sheet, drawn) = ("{names.join(",")}\n{cells}", "TEA TEA\n{board()}")
  outcomes = [("bay.txt", run_check(drawn, sheet)), ("new.txt", run_reset(drawn, drawn, sheet))]
  for (file, outcome) in outcomes {
    if extra.count(heading => heading.is_min_stock) > 1
        or extra.count(heading => heading is :product_name) > 1 {
      expect outcome.exit_code == 2
      expect outcome.stderr.lines() is [line]
        and line.starts_with("packs.csv:1: there are two columns")
    } else if extra.any(heading => heading.is_min_stock) {
      label = if extra.has(:product_name) { "TEA (24)" } else { "TEA" }
      expect outcome
        == failed(1, "{file}: there's room for 12 packs of {label}, but its minimum stock is 24")
    } else if listed.is_empty() {
      expect outcome.exit_code == 0 and outcome.stderr == ""
    } else {
      expect outcome.exit_code == 0
      expect outcome.stderr == unchecked_stock_warning("packs.csv", listed.join(", "))
    }
  }
}

test "the warning about minimum stock comes before any complaint, and changes nothing else"
    with scenarios {
  command = each("check ./packs in", "reset ./packs in good", "reset ./packs good in")
  shelf = board("A", width: 200)
  picture: Text? = each(none, "EGG\n{shelf}", "JAM JAM JAM\n{shelf}", board("B"))
  var drawings: List<(Str, [u8])> = [("good", shelf.bytes)]
  if picture is some(text) { drawings.push(("in", text.bytes)) }
  sheet = "code,width,height,depth\nJAM,80,110,80"
  priced = "code,width,height,depth,Price\nJAM,80,110,80,2.10"
  plain = run_with(drawings + [("packs", sheet.bytes)], command)
  stderr = unchecked_stock_warning("./packs", "Price") + plain.stderr
  expect run_with(drawings + [("packs", priced.bytes)], command)
    == CommandResult { ..plain, stderr }
}

test "an accepted pack list gets the warning about minimum stock, even with no products"
    with scenarios {
  expect run_check(board(), "code,width,height,depth,Price").stderr
    == unchecked_stock_warning("packs.csv", "Price")
  expect run_check(board(), "code,width,height,depth,Price\nA,1,2,3,4\nA,1,2,3,4")
    == failed(2, "packs.csv:3: A is listed twice")
}

test "a min_stock column stops the warning about minimum stock, even if its cells are empty"
    with scenarios {
  expect run_check(board(), "code,width,height,depth,Price,min-stock\nA,1,2,3,4,").stderr == ""
}
