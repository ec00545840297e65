const header = "code,width,height,depth\n"

fn mistake_in(text: Str) -> Text {
  _ = parse(text) catch e { return "{e.line}: {e.message}" }
  "no mistake"
}

test "columns are found by name, and others are ignored" {
  list = parse("Depth, Code ,price,Name,height,width,Min stock\n60, TEA ,2.10,Green tea,140,70,12")
  expect list.catalog.values()
    == [Pack { code: "TEA", name: "Green tea", width: 70, height: 140, depth: 60, min_stock: 12 }]
}

test "a spreadsheet's export is read as it is" {
  list = parse("\u{feff}code;width;height;depth\r\nKÄSE;1;2;3\r\n;;;\r\n")
  expect list.catalog.values() == [Pack { code: "KÄSE", width: 1, height: 2, depth: 3 }]
}

test "a name is kept to one line" {
  list = parse("code,name,width,height,depth\nA,\"Green\ntea\",1,2,3\n")
  expect list.catalog.values()[0].name == "Green tea"
}

test "a mistake is reported with its line" {
  expect mistake_in("") == "1: there's no column named 'code'"
  expect mistake_in("code,width,height\n") == "1: there's no column named 'depth'"
  expect mistake_in("{header}A,1,2,3\nA,1,2,3") == "3: A is listed twice"
  expect mistake_in("{header}A,1,2.5,3")
    == "2: the height of A must be whole millimeters from 1 to 1000000, not '2.5'"
  expect mistake_in("code,width,height,depth,min_stock\nA,1,2,3,-1")
    == "2: min_stock must be a number of packs, not '-1'"
  expect mistake_in("{header}\"A,1,2,3") == "2: a quote isn't closed"
}

test "a code that couldn't be drawn is refused" {
  code = each("", "A B", "#1", "=A", "[5]", "A\u{1b}")
  expect mistake_in("{header}{code},1,2,3").starts_with("2: a code must be one word")
}

test "a heading is found whatever spaces it was typed with" {
  heading = each("Min stock\u{a0}", "Min\u{a0}stock", "Min  stock", "\"Min\nstock\"", "min-stock")
  expect parse("code,width,height,depth,{heading}\nA,1,2,3,12").catalog.values()[0].min_stock == 12
}

test "unknown columns are ignored even if they share a name" {
  expect parse("code,Price,width,height,depth,Price\nA,2.10,1,2,3,1.99").catalog.values()
    == [Pack { code: "A", width: 1, height: 2, depth: 3 }]
}

test "extra columns change nothing, unless one repeats a column that's used" {
  (names, cells) = ("code,name,width,height,depth,min_stock", "A,Tea,1,2,3,4")
  unknown: List<Text> = ["", " ", "note", "Note", "case width"]
  expect parse("{each(unknown)},{names},{each(unknown)}\n8,{cells},9") == parse("{names}\n{cells}")

  used = each(names.split(',').map(name => "{name}"))
  expect mistake_in("{names},{used.upper_ascii()}\n{cells},9")
    == "1: there are two columns named '{used}'"
}

test "a row has a cell for each column" {
  expect mistake_in("{header}{each("A,1,2", "A,1,2,3,4")}")
    == "2: a row has a different number of cells than the header"
}

test "a wrapped cell with tabs or semicolons in it doesn't get a pack list refused" {
  wrapped = ",\"Minimum\u{a0}\r\n\t stock\""
  text = each(
    "code,width,height,depth{wrapped.repeat(3)}\nA,1,2,3,24,24,24",
    "code,width,height,depth,note\nA,1,2,3,\"Deliveries\nMon; Wed\nTue; Fri\nSat; Sun\"",
  )
  expect parse(text).catalog.values() == [Pack { code: "A", width: 1, height: 2, depth: 3 }]
}

test "what's in an ignored column never changes how the rows are split" {
  separators: List<Text> = [",", ";", "\t", "|"]
  (separator, inner) = (each(separators), each(separators))
  note = "\"{"x{each("", "\n")}y{inner}z".repeat(each(1, 9))}\""
  names = "code,width,height,depth,".replace(",", separator) + each("note", note)
  cells = "A,1,2,3,".replace(",", separator) + note
  expect parse("{names}\n{cells}").catalog.values()
    == [Pack { code: "A", width: 1, height: 2, depth: 3 }]
}
