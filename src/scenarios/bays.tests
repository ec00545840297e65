// Boards that clash in a bay, and which spellings mean the same bay.
import server/scenarios { CommandResult }
import ../main { board, failed, printed, run_check, run_reset }

test "headroom may reach the next board up in its bay, but not pass it" with scenarios {
  bay = """
    JAM
    === Bottom: width 900, headroom 301, depth 400, bay A, height 100 ===
    === Other: width 900, headroom 300, depth 400, bay B, height 200 ===
    TEA
    === Upper: width 900, headroom 300, depth 400, bay A, height 400 ===
    """
  problem = """
    shelf Bottom: its headroom reaches 401 mm and shelf Upper is at height 400 mm in bay A, so it's 1 mm over
    """
  good = bay.replace("301", "300")
  expect run_check(good).exit_code == 0
  expect run_check(bay) == failed(1, "bay.txt:2: {problem}")
  for other in [good, board()] {
    expect run_reset(bay, other) == failed(1, "old.txt:2: {problem}")
    expect run_reset(other, bay) == failed(1, "new.txt:2: {problem}")
  }
}

test "boards in a bay can't share a height, which is reported with the other problems"
    with scenarios {
  bay = """
    = One: width 900, headroom 300, depth 400, bay A, height 100 =
    = Top: width 900, headroom 100, depth 400, bay A, height 350 =
    = Two: width 600, headroom 100, depth 300, bay A, height 100 =
    TEA
    = Far: width 69, headroom 300, depth 400, bay B, height 100 =
    """
  problems = """
    bay.txt:5: shelf Far: the row needs 70 mm of width and has 69, so it's 1 mm over
    bay.txt:3: shelves Two and One are both at height 100 mm in bay A
    bay.txt:1: shelf One: its headroom reaches 400 mm and shelf Top is at height 350 mm in bay A, so it's 50 mm over
    """
  expect run_check(bay) == failed(1, problems)
}

test "another spelling of a bay doesn't hide a clash" with scenarios {
  problem = """
    bay.txt:4: shelf Low: its headroom reaches 1100 mm and shelf Upper is at height 900 mm in bay Café, so it's 200 mm over
    """
  low = board("Low", at: ("ca\u{200b}fe\u{301}", 800))
  expect run_check("{board("Upper", at: ("Café", 900))}TEA\nTEA\n{low}") == failed(1, problem)
}

test "boards that share a height are said to be in the bay as the second spells it" with scenarios {
  expect run_check(board("One", at: ("Süß", 100)) + board("Two", at: ("SÜSS", 100)))
    == failed(1, "bay.txt:2: shelves One and Two are both at height 100 mm in bay SÜSS")
}

test "bay a is bay A, and each board keeps its own spelling" with scenarios {
  after = """
    TEA TEA
    === Top: width 900, headroom 300, depth 400, bay a, height 1200 ===
    === Side: width 900, headroom 300, depth 400, bay B, height 100 ===
    === Middle: width 900, headroom 300, depth 400, bay a, height 800 ===
    === Low: width 900, headroom 300, depth 400, bay A, height 400 ===
    """
  list = """
    Measure from the left end of each shelf. Pack counts are for full shelves.

    FETCH FROM THE STOCKROOM
      6 packs of TEA (Green tea)
      3 boards of 900 x 400 mm

    MAKE ROOM
      Shelf Top (bay A, height 1200 mm)
           Leave  TEA (Green tea), 1 wide, at 0-70 mm

    CHANGE THE BOARDS
        1. Fit shelf Low (bay A, height 400 mm), a board of 900 x 400 mm
        2. Fit shelf Middle (bay a, height 800 mm), a board of 900 x 400 mm
        3. Fit shelf Side (bay B, height 100 mm), a board of 900 x 400 mm

    FILL
      Shelf Top (bay a, height 1200 mm)
        4. Place  TEA (Green tea), 1 wide, at 70-140 mm (6 packs)
    """
  expect run_reset("TEA\n{board(at: ("A", 1200))}", after) == printed(list)
}

test "an accent makes another bay, but how it's typed doesn't" with scenarios {
  before = "TEA\n{board("Left", at: ("Café", 800))}JAM\n{board("Right", at: ("Cafe", 800))}"
  after = "TEA\n{board("Left", at: ("CAFE\u{301}", 800))}JAM\n{board("Right", at: ("cafe", 800))}"
  expect run_reset(before, after)
    == printed("Nothing to do. The shelves already match the new drawing.")
}

test "a direction mark makes no new bay, and isn't sent to the terminal" with scenarios {
  list = run_reset(board(at: ("A", 800)), "TEA\n" + board(at: ("A\u{200e}", 800))).stdout
  expect list.contains("Shelf Top (bay A\u{fffd}, height 800 mm)") and not list.contains("board")
}

// Each row has ways to spell one bay. Sorted by their bytes, the rows would be mixed together.
const spellings: List<List<Text>> = [
  ["A", "a", "\u{feff}A", "a\u{fe0f}", "A\u{2060}"],
  ["Cafe", "CAFE", "cafe", "Ca\u{ad}fe", "\u{200b}cafE"],
  ["Café", "CAFÉ", "Cafe\u{301}", "cafe\u{200b}\u{301}", "CAFE\u{34f}\u{301}"],
  ["Süß", "SÜSS", "su\u{308}ẞ", "süss", "S\u{200d}üß"],
  ["ậς", "ẬΣ", "a\u{323}\u{302}σ", "A\u{302}\u{323}Σ", "â\u{200c}\u{323}ς"],
]

type OneOfFive = Int where 0 <= it < 5

// A board is left out of a drawing that has no spelling for it.
data SpelledBoard { bay: OneOfFive, level: OneOfFive, in_old: OneOfFive?, in_new: OneOfFive? }

// Boards in a bay clash if they share a level, or have the lowest two.
fn SpelledBoard.height(self) -> Int { [100, 300, 600, 900, 1200][@level] }

fn SpelledBoard.spelling_in(self, file: Str) -> Text? {
  choice = if file == "old" { @in_old } else { @in_new }
  spellings[@bay][try choice]
}

// The shelves are named for their file and their index. A bay's first spelling is its plain one.
fn draw_spelled(boards: [SpelledBoard], file: Str, is_plain: Bool) -> Text {
  var text = board("Other", at: ("Other", 1))  // A drawing needs a shelf.
  for index, drawn in boards {
    own = drawn.spelling_in(file) else continue
    bay = if is_plain { spellings[drawn.bay][0] } else { own }
    text.add("TEA\n{board("{file}{index}", at: (bay, drawn.height()))}")
  }

  text
}

fn reset_spelled(boards: [SpelledBoard], is_plain: Bool) -> CommandResult {
  run_reset(draw_spelled(boards, "old", is_plain), draw_spelled(boards, "new", is_plain))
}

// Gives each board its own spelling, wherever a list or a complaint has the plain one.
fn respell(output: Str, boards: [SpelledBoard]) -> Text {
  var text: Text = output
  for file in ["old", "new"] {
    for index, drawn in boards {
      own = drawn.spelling_in(file) else continue
      place = "at height {drawn.height()} mm in bay"
      for wording in ["(bay", "is {place}", "are both {place}"] {
        mention = "{file}{index} {wording}"
        text = text.replace("{mention} {spellings[drawn.bay][0]}", "{mention} {own}")
      }
    }
  }

  text
}

test "respelling bays changes nothing but their printed spellings" (boards: List<SpelledBoard>)
    with scenarios {
  plain = reset_spelled(boards, is_plain: true)
  expect plain.exit_code is 0 | 1
  (stdout, stderr) = (respell(plain.stdout, boards), respell(plain.stderr, boards))
  expect reset_spelled(boards, is_plain: false) == CommandResult { ..plain, stdout, stderr }
}
