// Sorts a drawing's lines into sections, each with one shelf's rows and the board below them.
import unicode
import ./input { Mistake }

type LineKind = blank | comment | row | board

// `number` counts from 1.
pub data Line { number: Int, text: Str }

// `board` is none for the section that follows the last board.
pub data Section { rows: List<Line>, board: Line? }

spec fn has_no_board(lines: [Str], from: Int, to: Int) -> Bool {
  every at, line in lines {
    if from <= at < to { kind_of(line) != :board }
  }
}

// Whether two rows of one shelf, both before the line `end`, have a blank line between them.
pub spec fn has_split_shelf(lines: [Str], end: Int) -> Bool {
  any lower in 0..min(end, lines.size) {
    kind_of(lines[lower]) == :row and has_row_over_blank(lines, lower)
  }
}

// Whether a row and then a blank come between the line `end` and the latest board before it.
spec fn has_row_over_blank(lines: [Str], end: Int) -> Bool {
  any blank in 0..min(end, lines.size) {
    any upper in 0..blank {
      kind_of(lines[upper]) == :row
        and kind_of(lines[blank]) == :blank
        and has_no_board(lines, upper, end)
    }
  }
}

// No shelf in the first `count` lines is split, and another begins after them.
pub spec fn are_whole_shelves(lines: [Str], count: Int) -> Bool {
  0 <= count <= lines.size
    and (count == 0 or kind_of(lines[count - 1]) == :board)
    and not has_split_shelf(lines, count)
}

// Reads from the index `first` through the next board.
pub fn Section.read(lines: [Str], first: Int) -> Section {
  proved require are_whole_shelves(lines, first)
  claim if succeeds and result.board is some(board) { are_whole_shelves(lines, board.number) }
  claim if succeeds and result.board is none and result.rows.is_empty() {
    not has_split_shelf(lines, lines.size)
  }

  var rows = List<Line>()
  for index in first..lines.size {
    invariant every row in rows {
      first < row.number <= index and kind_of(lines[row.number - 1]) == :row
    }

    invariant every at in first..index {
      if kind_of(lines[at]) == :row {
        not rows.is_empty() and rows[0].number <= at + 1 <= rows[rows.size - 1].number
      }
    }

    line = Line { number: index + 1, text: single_line(lines[index], index + 1) }
    match kind_of(lines[index]) {
      :blank | :comment => {}
      :row => rows.push(line)
      :board => {
        check_no_blank_between(rows, lines)
        return Section { rows, board: line }
      }
    }
  }

  Section { rows, board: none }
}

// A blank line between two rows may be where a board was left out.
fn check_no_blank_between(rows: [Line], lines: [Str]) {
  proved require every row in rows {
    0 < row.number <= lines.size and kind_of(lines[row.number - 1]) == :row
  }

  proved require every at in 1..rows.size { rows[at - 1].number < rows[at].number }
  claim if succeeds and not rows.is_empty() {
    every index in rows[0].number..rows[rows.size - 1].number { kind_of(lines[index]) != :blank }
  }

  for at in 1..rows.size {
    (upper, lower) = (rows[at - 1].number, rows[at].number)
    if lines[upper..lower - 1].any(line => kind_of(line) is :blank) { fail split_shelf(upper) }
  }
}

fn split_shelf(line: Int) -> Mistake {
  advice = "Add a board or take out the blank line"
  Mistake { line, message: "there's a blank line between this row and the next. {advice}" }
}

fn kind_of(line: Str) -> LineKind {
  match unicode.trim(line).get(0) {
    none => :blank
    some('#') => :comment
    some('=') => :board
    else => :row
  }
}

// Only some editors start a new line at these.
fn is_unusual_break(c: Char) -> Bool {
  c is '\r' | '\u{b}' | '\u{c}' | '\u{85}' | '\u{2028}' | '\u{2029}'
}

// Drops such breaks from a line's ends. With one inside it, there's no telling what the buyer saw.
fn single_line(raw: Str, line: Int) -> Str {
  text = unicode.trim_where(raw, is_unusual_break)
  if text.chars.any(is_unusual_break) {
    fail Mistake {
      line,
      message: "this line has an unusual line break. End each line with LF or CR LF",
    }
  }

  text
}
