// A model of a fitter, who changes the boards as the printed list says and shows the clerk to each
// shelf. Like the clerk, it calls nothing of the program's.
import ./clerk { Clerk, Edit }

pub table Bay | label: Str {
  first       | "A"
  second      | "Á"
  third       | "10"
}

// In the order of the stockroom lists. Each holds as many packs as the clerk's usual shelf.
pub table Plank | width: Int | depth: Int {
  plain         | 40         | 10
  deep          | 40         | 11
  wide          | 100        | 10
}

fn Plank.dimensions(self) -> Text { "{@width} x {@depth} mm" }

pub type Small = Int where 1 <= it <= 5
pub type Fate = stays(Plank) | changes(before: Plank?, after: Plank?)

// A place for a board, `rise` above the last such place in its bay. The ranks order the drawings.
pub data Site {
  bay: Bay,
  rise: Small,
  fate: Fate,
  edits: List<Edit>,
  old_rank: Small,
  new_rank: Small,
}

data Board { bay: Bay, height: Int, plank: Plank }

pub type Shelf { board: Board, headroom: Int, slots: List<Text> }

// Each shelf has as much headroom as the next board up allows, and its stacks are cut to fit.
pub fn shelves_of(sites: [Site], is_new: Bool) -> List<Shelf> {
  var heights = Map<Bay, Int>(), used = List<(Board, Site)>()
  for site in sites {
    edit height = heights.get_or_insert(site.bay, 0)
    height += site.rise
    drawn: Plank? = match site.fate {
      :stays(plank) => plank
      :changes(before, after) => if is_new { after } else { before }
    }

    if drawn is some(plank) { used.push((Board { bay: site.bay, height, plank }, site)) }
  }

  // A drawing needs a shelf.
  if used.is_empty() {
    return [
      Shelf { board: Board { bay: :first, height: 1, plank: :plain }, headroom: 1, slots: [] },
    ]
  }

  used.sort_by(((_, site)) => if is_new { site.new_rank } else { site.old_rank })
  used.map(((board, site)) => {
    above = used.filter(((other, _)) => other.bay == board.bay and other.height > board.height)
    headroom = above.map(((other, _)) => other.height - board.height).min() else 9
    slots = clerk.slots_of(site.edits, is_new).map(slot => "{slot.first_bytes(headroom)}")
    Shelf { board, headroom, slots }
  })
}

pub fn steadied(shelves: [Shelf]) -> List<Shelf> {
  shelves.map(shelf => Shelf { ..shelf, slots: shelf.slots.map(slot => clerk.steady_part(slot)) })
}

// The shelves are named by their indexes, so a board's name often changes.
pub fn draw(shelves: [Shelf]) -> Text {
  var text = ""
  for index, shelf in shelves {
    Board { bay, height, plank } = shelf.board
    sizes = "width {plank.width}, headroom {shelf.headroom}, depth {plank.depth}"
    text.add(clerk.draw_rows(shelf.slots))
    text.add("= {index}: {sizes}, bay {bay.label}, height {height} =\n")
  }

  text
}

fn label(board: Board, drawing: [Board]) -> Text {
  name = drawing.find(board) else panic("the board is in the drawing")
  "{name} (bay {board.bay.label}, height {board.height} mm)"
}

// Goes up or down each bay in turn, and collects the boards that the other drawing lacks.
fn walk_bays(drawing: [Board], other: [Board], is_upward: Bool) -> List<Board> {
  var found = List<Board>()
  top = drawing.map(board => board.height).max() else 0
  for bay in Set.of(drawing.map(board => board.bay)) {
    for distance in 0..=top {
      height = if is_upward { distance } else { top - distance }
      found.append(drawing.filter(board => board.bay == bay and board.height == height))
    }
  }

  found.filter(board => not other.has(board))
}

fn board_steps(verb: Str, boards: [Board], drawing: [Board]) -> List<(Text, Board)> {
  boards.map(board => {
    ("{verb} shelf {label(board, drawing)}, a board of {board.plank.dimensions()}", board)
  })
}

// The clerk knows a board by its index in `boards`, which has those of both drawings.
type Fitter { clerk: Clerk, boards: List<Board>, mounted: List<Board> }

fn Fitter.index_of(self, board: Board) -> Int { @boards.find(board) else panic("it's been drawn") }

// Returns the boards that the section's headings name.
fn Fitter.visit(edit self, lines: [Str], drawing: [Board]) -> List<Board> {
  var visited = List<Board>()
  for line in lines {
    heading = line.strip_prefix("  Shelf ") else {
      @clerk.follow(line)
      continue
    }

    (name, _) = heading.cut(':')
    board = drawing.first_where(each => label(each, drawing) == name) else panic("it's been drawn")
    expect @mounted.has(board)
    visited.push(board)
    @clerk.follow("Shelf {@index_of(board)}{heading.trim_prefix(name)}")
  }

  visited
}

fn Fitter.take_out(edit self, board: Board) {
  expect @mounted.has(board) and @clerk.tallest_on(@index_of(board)) == 0
  @mounted.retain(other => other != board)
}

fn Fitter.fit(edit self, board: Board) {
  for other in @mounted.filter(each => each.bay == board.bay) {
    expect other.height != board.height
    expect not (other.height < board.height < other.height + @clerk.tallest_on(@index_of(other)))
  }

  @mounted.push(board)
}

// After its packs, a stockroom list has the boards of which one drawing has more than the other.
fn Fitter.carry(edit self, lines: [Str], drawing: [Board], other: [Board]) {
  var expected = List<Text>()
  for plank in Plank.all {
    count = drawing.count(each => each.plank == plank) - other.count(each => each.plank == plank)
    noun = if count == 1 { "board" } else { "boards" }
    if count > 0 { expected.push("  {count} {noun} of {plank.dimensions()}") }
  }

  expect lines.last_items(expected.size).join("\n") == expected.join("\n")
  for line in lines[..lines.size - expected.size] { @clerk.follow(line) }
}

const headings: List<Text> = [
  "FETCH FROM THE STOCKROOM",
  "MAKE ROOM",
  "CHANGE THE BOARDS",
  "FILL",
  "RETURN TO THE STOCKROOM",
]

// Each section's lines, with its heading, or none if the list leaves it out.
fn sections_of(list: Str) -> List<List<Str>> {
  printed = list.split_text("\n\n").map(paragraph => paragraph.lines())
  sections =
    headings.map(heading => printed.filter(lines => lines[0] == heading).flat_map(lines => lines))
  expect sections.filter(lines => lines.size > 1) == printed[1..]
  sections
}

fn Fitter.follow(edit self, list: Str, before: [Board], after: [Board]) {
  [fetching, clearing, changing, filling, returning] =
    sections_of(list) else panic("there are five")
  leaving = walk_bays(before, after, is_upward: false)
  arriving = walk_bays(after, before, is_upward: true)

  @carry(fetching, after, before)
  expect @visit(clearing, before) == before
  for board in leaving {
    expect not list.contains("Shelf {label(board, before)}: no changes")
  }

  steps = board_steps("Take out", leaving, before) + board_steps("Fit", arriving, after)
  expect changing.size == if steps.is_empty() { 0 } else { steps.size + 1 }
  for at, (wording, board) in steps {
    expect changing[at + 1].trim() == "{@clerk.count_step()}. {wording}"
    if at < leaving.size { @take_out(board) } else { @fit(board) }
  }

  filled = @visit(filling, after)
  expect filled == after.filter(board => filled.has(board))
  @carry(returning, before, after)
}

fn goods_on(boards: [Board], shelves: [Shelf]) -> List<List<Text>> {
  boards.map(board => shelves.filter(shelf => shelf.board == board).flat_map(shelf => shelf.slots))
}

pub fn expect_list_works(list: Str, before: [Shelf], after: [Shelf]) {
  (old_boards, new_boards) = (before.map(shelf => shelf.board), after.map(shelf => shelf.board))
  boards = Set.of(old_boards + new_boards).keys()
  (old_goods, new_goods) = (goods_on(boards, before), goods_on(boards, after))
  var fitter = Fitter { clerk: Clerk(old_goods), boards, mounted: old_boards }
  if list.starts_with("Nothing to do.") {
    fitter.clerk.follow(list)
  } else {
    fitter.follow(list, old_boards, new_boards)
    expect list.contains(" 1. ")
  }

  expect Set.of(fitter.mounted) == Set.of(new_boards)
  fitter.clerk.expect_finished(list, old_goods, new_goods)
}
