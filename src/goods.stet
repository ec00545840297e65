// Reads the rows of codes and gaps that stand on one board.
import unicode
import ./input { Mistake, parse_millimeters }
import ./packs { Catalog, Pack, is_keyed_by_code }
import ./section { Line }
import ./shelf { Item }
import ./stack { Stack }

// `column` counts places on screen and not bytes, so words that look lined up are lined up.
type Word { column: Int, text: Str }

pub spec fn are_listed(items: [Item], catalog: Catalog) -> Bool {
  every item in items {
    if item is :stack(stack) {
      every pack in stack.packs { catalog.get(pack.code) == pack }
    }
  }
}

// The bottom row sets the order of the stacks, and each row above it adds a pack to some of them.
pub fn parse(rows: [Line], catalog: Catalog) -> List<Item> {
  claim if succeeds and is_keyed_by_code(catalog) { are_listed(result, catalog) }

  bottom = rows.last() else return []
  var items = List<Item>()
  var below = Map<Int, Int>()  // For each column of the row below, the index of its item.
  for word in words_in(bottom) {
    below[word.column] = items.size
    items.push(parse_item(word.text, bottom.number, catalog))
  }

  for row in reverse rows[..rows.size - 1] {
    var reached = Map<Int, Int>()
    for word in words_in(row) {
      if word.text.starts_with("[") {
        fail Mistake { line: row.number, message: "a gap belongs in the bottom row" }
      }

      pack = find_pack(word.text, row.number, catalog)
      at = below.get(word.column) else fail unsupported(word, row.number)
      if edit items[at] is :stack(stack) {
        stack.packs.push(pack)
      } else {
        fail unsupported(word, row.number)
      }

      reached[word.column] = at
    }

    below = reached
  }

  items
}

fn unsupported(word: Word, line: Int) -> Mistake {
  what = "{word.text} in column {word.column + 1}"
  Mistake { line, message: "{what} sits on nothing. Line its first letter up with a code below" }
}

fn words_in(row: Line) -> List<Word> {
  if row.text.trim_end().has('\t') {
    fail Mistake {
      line: row.number,
      message: "line codes up with spaces, since tabs vary in width",
    }
  }

  var words = List<Word>(), rest = row.text, column = 0
  loop {
    (spaces, from_word) = unicode.split_prefix_where(rest, c => c.is_space())
    (text, after) = unicode.split_prefix_where(from_word, c => not c.is_space())
    if text.is_empty() { return words }
    column += unicode.display_width(spaces)
    words.push(Word { column, text })
    column += unicode.display_width(text)
    rest = after
  }
}

fn parse_item(text: Str, line: Int, catalog: Catalog) -> Item {
  gap = text.strip_prefix("[") else return :stack(Stack { packs: [find_pack(text, line, catalog)] })
  width = gap.strip_suffix("]")
    else fail Mistake { line, message: "a gap is drawn like [40], not '{text}'" }
  :gap(parse_millimeters(width, "a gap", line))
}

fn find_pack(code: Str, line: Int, catalog: Catalog) -> Pack {
  catalog.get(code) else fail Mistake { line, message: "{code} isn't in the pack list" }
}
