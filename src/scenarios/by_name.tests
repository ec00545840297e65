// Resets that match shelves by name, and the warning that only one drawing has heights.
import server/scenarios { CommandResult }
import ../main { board, failed, printed, run_reset }

test "both drawings have to show the same shelves" with scenarios {
  problems = """
    new.txt: shelf A has width 900, headroom 301, depth 400, but the old drawing says width 900, headroom 300, depth 400
    new.txt: shelf C is only in the new drawing
    new.txt: shelf B is only in the old drawing
    """
  expect run_reset(board("A") + board("B"), board("A", headroom: 301) + board("C"))
    == failed(1, problems)
}

test "shelves that are matched by name can't change places" with scenarios {
  before = "TIN\n{board("Top")}TEA\n{board("Tea")}JAM\n{board("Jam")}"
  after = "TIN\n{board("Top")}JAM\n{board("Jam")}TEA\n{board("Tea")}"
  problem = "shelf Jam is drawn where the old drawing has shelf Tea"
  advice = "Keep the shelves in the same order, or give heights in both drawings"
  expect run_reset(before, after) == failed(1, "new.txt: {problem}. {advice}")
}

test "order isn't mentioned if a shelf is missing or resized" with scenarios {
  resized = "shelf C has width 900, headroom 300, depth 401, but the old drawing says"
  (last, problem): (Text, Text) = each(
    ("", "shelf C is only in the old drawing"),
    (board("C") + board("D"), "shelf D is only in the new drawing"),
    (board("C", depth: 401), "{resized} width 900, headroom 300, depth 400"),
  )
  expect run_reset(board("A") + board("B") + board("C"), board("B") + board("A") + last)
    == failed(1, "new.txt: {problem}")
}

fn no_heights_warning(file: Str) -> Text {
  "{file}: this drawing has no heights, so shelves are matched by name and no board is moved\n"
}

test "heights that only the new drawing has aren't ignored without a word" with scenarios {
  list = "Nothing to do. The shelves already match the new drawing."
  expect run_reset("TEA\n{board()}", "TEA\n{board(at: ("A", 1200))}")
    == printed(list, no_heights_warning("old.txt"))
}

test "if only one drawing has heights, the list doesn't mention them" with scenarios {
  list = """
    Measure from the left end of each shelf. Pack counts are for full shelves.

    FETCH FROM THE STOCKROOM
      6 packs of TEA (Green tea)

    MAKE ROOM
      Shelf Top
           Leave  TEA (Green tea), 1 wide, at 0-70 mm

    FILL
      Shelf Top
        1. Place  TEA (Green tea), 1 wide, at 70-140 mm (6 packs)
    """
  (plain, with_height) = (board(), board(at: ("A", 1200)))
  expect run_reset("TEA\n{plain}", "TEA TEA\n{with_height}")
    == printed(list, no_heights_warning("old.txt"))
  expect run_reset("TEA\n{with_height}", "TEA TEA\n{plain}")
    == printed(list, no_heights_warning("new.txt"))
}

test "if only one drawing has heights, names and measurements have to match" with scenarios {
  (from, to) = each(("Top", "Tea"), ("900", "901"), ("300", "301"), ("400", "401"))
  (plain, with_height) = (board(), board(at: ("A", 1200)))
  refused = run_reset(plain, plain.replace(from, to))
  expect refused.exit_code == 1
  expect run_reset(with_height, plain.replace(from, to))
    == CommandResult { ..refused, stderr: no_heights_warning("new.txt") + refused.stderr }
  expect run_reset(plain, with_height.replace(from, to))
    == CommandResult { ..refused, stderr: no_heights_warning("old.txt") + refused.stderr }
}

// Drawings of two shelves, with goods on the upper one.
table Sample | goods: Str | names: Str | is_accepted_as_old: Bool | is_accepted_as_new: Bool {
  plain      | "TIN"      | "AB"       | true                     | true
  fuller     | "TIN TIN"  | "AB"       | true                     | true
  reordered  | "TIN"      | "BA"       | true                     | true
  renamed    | "TIN"      | "AC"       | true                     | true
  short      | "JAM"      | "AB"       | true                     | false
  toppling   | "LID\nTIN" | "AB"       | true                     | false
  too_wide   | "LID LID"  | "AB"       | false                    | false
  unreadable | "EGG"      | "AB"       | false                    | false
}

fn Sample.draw(self, has_heights: Bool) -> Text {
  var text = "{@goods}\n"
  for index, letter in @names.bytes {
    at: (Str, Int)? = if has_heights { ("A", 1000 - 300 * index) } else { none }
    text.add(board("{Char(letter)}", width: 200, at: at))
  }

  text
}

test "heights in one drawing only add a warning, once each drawing is accepted" with scenarios {
  sheet = "code,width,height,depth,min_stock\nTIN,70,100,70,\nLID,140,30,100,\nJAM,80,110,80,6"
  (before, after) = (each(Sample.all), each(Sample.all))
  are_accepted = before.is_accepted_as_old and after.is_accepted_as_new
  plain = run_reset(before.draw(has_heights: false), after.draw(has_heights: false), sheet)
  for lacking in ["old.txt", "new.txt"] {
    old_text = before.draw(has_heights: lacking != "old.txt")
    new_text = after.draw(has_heights: lacking != "new.txt")
    warning = if are_accepted { no_heights_warning(lacking) } else { "" }
    expect run_reset(old_text, new_text, sheet)
      == CommandResult { ..plain, stderr: warning + plain.stderr }
  }
}
