// A model of a clerk who follows the printed list on real shelves, a millimeter at a time. It calls
// nothing of the program's, so it doesn't share the program's mistakes.
//
// A slot is a stack's codes from the bottom up, such as "CCB", or "" for a gap of 1 mm.

pub const pack_list = "code,width,height,depth\nA,2,1,10\nB,2,1,5\nC,3,1,10\nD,1,1,3\n"
const shelf_width = 40
const shelf_depth = 10
const headroom = 4
const max_slots = 12
const left_edges_line = "Where stacked packs differ in width, line up their left edges."

pub table Product | code: Str | width: Int | depth: Int {
  a               | "A"       | 2          | 10
  b               | "B"       | 2          | 5
  c               | "C"       | 3          | 10
  d               | "D"       | 1          | 3
}

// Half of the tallest stack at most. With so few of these, equal stacks are common.
pub type Pile = nothing | one(Product) | two_of(Product) | mixed(Product, Product)

fn Pile.slot(self) -> Text {
  match self {
    :nothing => ""
    :one(product) => product.code
    :two_of(product) => product.code.repeat(2)
    :mixed(lower, upper) => lower.code + upper.code
  }
}

// A shelf is generated as edits, so that its two drawings usually have something in common.
pub type Edit =
  | keep(Pile)
  | keep_two(Pile)
  | add(Pile)
  | drop(Pile)
  | change(Pile, Pile)
  | change_top(base: Pile, before: Pile, after: Pile)
  | change_two_tops(base: Pile, before: Pile, after: Pile)

pub fn slots_of(edits: [Edit], is_new: Bool) -> List<Text> {
  var slots = List<Text>()
  for each_edit in edits {
    count = if each_edit is :keep_two(_) | :change_two_tops(_, _, _) { 2 } else { 1 }
    match each_edit {
      :keep(pile) | :keep_two(pile) => slots.grow_by(count, pile.slot())
      :add(pile) => if is_new { slots.push(pile.slot()) }
      :drop(pile) => if not is_new { slots.push(pile.slot()) }
      :change(before, after) => slots.push(if is_new { after.slot() } else { before.slot() })
      :change_top(base, before, after) | :change_two_tops(base, before, after) => {
        slots.grow_by(count, base.slot() + if is_new { after.slot() } else { before.slot() })
      }
    }
  }

  slots.truncate(max_slots)  // This many always fit.
  slots
}

// The shelves are named by their indexes.
pub fn draw(shelves: [List<Text>]) -> Text {
  var text = ""
  for index, slots in shelves {
    text.add(draw_rows(slots))
    text.add("= {index}: width {shelf_width}, headroom {headroom}, depth {shelf_depth} =\n")
  }

  text
}

pub fn draw_rows(slots: [Text]) -> Text {
  var text = ""
  for level in reverse 0..headroom {
    blank = if level == 0 { "[1] " } else { "    " }
    for slot in slots {
      if slot.get(level) is some(code) { text.add("{Char(code)}   ") } else { text.add(blank) }
    }

    text.add("\n")
  }

  text
}

fn products_in(slot: Str) -> List<Product> {
  slot.bytes.map(code => {
    Product.all.first_where(product => product.code[0] == code) else panic("the goods are known")
  })
}

pub fn width_of(slot: Str) -> Int { products_in(slot).map(product => product.width).max() else 1 }

fn is_uneven(slot: Str) -> Bool {
  products_in(slot).any(product => product.width < width_of(slot))
}

// The stack up to the first pack whose middle is at or past the right edge of any pack below it.
pub fn steady_part(slot: Str) -> Text {
  products = products_in(slot)
  for level, upper in products {
    middle = upper.width / 2
    if products[..level].any(lower => middle >= lower.width) { return slot[..level] }
  }

  slot
}

pub fn steadied(shelves: [List<Text>]) -> List<List<Text>> {
  shelves.map(slots => slots.map(slot => steady_part(slot)))
}

// Fills a stack from front to back, and returns a code for each pack above its lowest `base`
// levels.
fn packs_above(slot: Str, base: Int) -> Text {
  var packs = "", support = shelf_depth
  for level, product in products_in(slot) {
    var reach = 0
    while reach == 0 or reach + product.depth <= support {
      reach += product.depth
      if level >= base { packs.add(product.code) }
    }

    support = reach
  }

  packs
}

// Measures and counts the shelves, and expects each row of `check`'s report to agree.
pub fn expect_report_is_right(report: Str, shelves: [List<Text>]) {
  var rows: List<Text> = ["Shelf Width Filled Free Headroom Tallest Packs"]
  var facings = "", packs = ""
  for index, slots in shelves {
    filled = slots.filter(slot => slot != "").sum(slot => width_of(slot))
    tallest = slots.map(slot => slot.size).max() else 0
    held = slots.map(slot => packs_above(slot, 0)).join("")
    widths = "{shelf_width} {filled} {shelf_width - filled}"
    rows.push("{index} {widths} {headroom} {tallest} {held.size}")
    facings.add(slots.join(""))
    packs.add(held)
  }

  rows.append(["", "Product Facings Capacity Minimum"])
  for code in Set.of(products_in(facings).map(product => "{product.code}")) {
    rows.push("{code} {facings.count(code)} {packs.count(code)} -")
  }

  rows.append(["", "Everything fits. Lengths are in millimeters."])
  expect report.lines().map(line => line.words().list().join(" ")) == rows
}

// One millimeter of a shelf: what stands on it, and how far that reaches to the left of it.
data Cell { slot: Text = "", offset: Int = 0 }

fn cells_of(slots: [Text]) -> List<Cell> {
  slots.flat_map(slot => List.filled_by(width_of(slot), offset => Cell { slot, offset }))
}

fn whole_shelf(slots: [Text]) -> List<Cell> {
  var cells = cells_of(slots)
  cells.grow_to(shelf_width, Cell {})
  cells
}

// By a shelf and a left edge, how many levels of the stack there are meant, from the bottom up.
type Levels = Map<(Int, Int), Int>

// A slide, and where its goods ended up.
data Slid { shelf: Int, shift: Int, left: Int, right: Int }

pub type Clerk {
  shelves: List<List<Cell>>,
  current: Int = 0,
  step_count: Int = 0,
  is_returning: Bool = false,
  trolley: Map<Text, Int> = Map(),
  touched: Set<(Int, Int)> = Set(),  // Each shelf and millimeter that a step has used.
  unmoved: Levels = Map(),
  told_to_leave: Levels = Map(),
  last_slide: Slid? = none,
}

pub fn Clerk.new(drawing: [List<Text>]) -> Clerk {
  var clerk = Clerk { shelves: drawing.map(slots => whole_shelf(slots)) }
  for index, cells in clerk.shelves {
    for left, cell in cells {
      if cell.slot != "" and cell.offset == 0 { clerk.unmoved[(index, left)] = cell.slot.size }
    }
  }

  clerk
}

pub fn Clerk.follow(edit self, list: Str) {
  for line in list.lines() {
    if line == left_edges_line { continue }
    match line.words().list() {
      [] | ["Measure" | "FETCH" | "MAKE" | "FILL", ..] => {}
      ["RETURN", ..] => @is_returning = true
      [count, "pack" | "packs", "of", code] => {
        @load(code, if @is_returning { -number(count) } else { number(count) })
      }
      ["Nothing", "to", "do.", ..] => for index in 0..@shelves.size { @leave_shelf(index) }
      ["Shelf", name] => @current = number(name)
      ["Shelf", name, "no", "changes"] => @leave_shelf(number(name.trim_suffix(":")))
      ["Shelf", name, "already", "empty"] => {
        expect @shelves[number(name.trim_suffix(":"))] == whole_shelf([])
      }
      ["Leave", ..] => @leave(read_instruction(line))
      [label, "Slide", _, "blocks,", ..] => {
        expect label == "{@count_step()}."
        @slide_together(line)
      }
      [label, "Remove" | "Slide" | "Place", ..] => {
        expect label == "{@count_step()}."
        @obey(read_instruction(line))
      }
      else => panic("the clerk understands every line")
    }
  }
}

// Returns the number that the step should have.
pub fn Clerk.count_step(edit self) -> Int {
  @step_count += 1
  @step_count
}

// Every pack is 1 mm high.
pub fn Clerk.tallest_on(self, index: Int) -> Int {
  @shelves[index].map(cell => cell.slot.size).max() else 0
}

pub fn expect_list_works(list: Str, before: [List<Text>], after: [List<Text>]) {
  var clerk = Clerk(before)
  clerk.follow(list)
  clerk.expect_finished(list, before, after)
}

pub fn Clerk.expect_finished(edit self, list: Str, before: [List<Text>], after: [List<Text>]) {
  expect @shelves == after.map(slots => whole_shelf(slots))
  expect @trolley.all((_, count) => count == 0)

  // The clerk is told how to line packs up, once, just when working on a shelf where that matters.
  needs_telling =
    @touched.any(((index, _)) => (before[index] + after[index]).any(slot => is_uneven(slot)))
  expect list.count(left_edges_line) == if needs_telling { 1 } else { 0 }
  if needs_telling { expect list.lines()[1] == left_edges_line }

  // The list says to leave every pack that no step moves, and no other.
  @unmoved.retain((_, levels) => levels > 0)
  expect @told_to_leave == @unmoved

  for index, slots in before {
    var left = 0
    for block in slots.chunks_by(slot => slot) {
      cells = cells_of(block)
      if block[0] != "" and @shelves[index][left..].starts_with(cells) {
        for at in 0..cells.size { expect not @touched.has((index, left + at)) }
      }

      if block[0] != "" { @expect_bottom_stays(index, left, block) }
      left += cells.size
    }
  }
}

// The bottom product's packs, up to where another sits on them.
fn bottom_of(slot: Str) -> List<u8> { copy (slot.bytes.chunks_by(code => code).first() else []) }

// If an old block's bottom product has ended up as it began, no step may have moved it.
fn Clerk.expect_bottom_stays(self, index: Int, left: Int, block: [Text]) {
  bottom = bottom_of(block[0])
  edges = List.filled_by(block.size, at => left + at * width_of(block[0]))
  found = edges.map(edge => @shelves[index][edge])
  if found.all(cell => cell.offset == 0 and bottom_of(cell.slot) == bottom) {
    for edge in edges { expect (@unmoved.get((index, edge)) else 0) >= bottom.size }
  }
}

fn number(text: Str) -> Int {
  text.replace(",", "").to_int() else panic("the list has a number here")
}

// `ends` has the left and right ends of each stretch that `place` names.
data Instruction { verb: Text, slot: Text, count: Int, place: Text, ends: List<Int> }

// Takes a line such as "    1. Slide  B on A 2 high, 3 wide, from 0-6 mm to 1-7 mm (1 mm right)".
fn read_instruction(line: Str) -> Instruction {
  [wording, wide, place] = line[14..].split(',').list() else panic("a step has three parts")
  Instruction {
    verb: line[7..14].trim(),
    slot: read_slot(wording),
    count: number(wide.trim().trim_suffix(" wide")),
    place,
    ends: read_ends(place),
  }
}

fn read_slot(wording: Str) -> Text {
  runs = wording.split_text(" on ").map(run => {
    if run.words().list() is [code, height, "high"] { code.repeat(number(height)) } else { "{run}" }
  })

  runs.reversed().join("")
}

fn read_ends(place: Str) -> List<Int> {
  place.words().filter(word => word.has('-')).flat_map(word => word.split('-').map(number))
}

fn Clerk.leave(edit self, instruction: Instruction) {
  expect steady_part(instruction.slot) == instruction.slot
  var edge = instruction.ends[0]
  for _ in 0..instruction.count {
    expect @shelves[@current][edge].slot.starts_with(instruction.slot)
    expect not @told_to_leave.has((@current, edge))
    @told_to_leave[(@current, edge)] = instruction.slot.size
    edge += width_of(instruction.slot)
  }

  expect instruction.ends[1] == edge
}

fn Clerk.leave_shelf(edit self, index: Int) {
  for left, cell in @shelves[index] {
    if cell.slot != "" and cell.offset == 0 { @told_to_leave[(index, left)] = cell.slot.size }
  }
}

fn Clerk.note_moved(edit self, left: Int, above: Int) {
  if edit @unmoved.get((@current, left)) is some(levels) { levels = min(levels, above) }
}

fn Clerk.obey(edit self, instruction: Instruction) {
  Instruction { verb, slot, count, place, ends } = instruction
  left = ends[0]
  goods = cells_of(List.filled(count, slot))
  is_top = place.contains(" top ")
  if not is_top { expect ends[1] == left + goods.size }

  if verb == "Slide" {
    @slide(goods, place)
    return
  }

  is_removal = verb == "Remove"
  var edge = left, packs = ""
  for _ in 0..count {
    found = @shelves[@current][edge].slot
    base: Text = if is_removal { found.trim_suffix(slot) } else { found }
    expect is_top == (base != "")
    tall = cells_of([base + slot])
    var low = cells_of([base])
    low.grow_to(tall.size, Cell {})
    if is_removal { @exchange(edge, tall, low) } else { @exchange(edge, low, tall) }
    @note_moved(edge, above: base.size)
    packs.add(packs_above(base + slot, base.size))
    edge += tall.size
  }

  expect ends[1] == edge
  expect place.contains("({packs.size} pack")
  for code in packs.chars {
    @load("{code}", if is_removal { 1 } else { -1 })
  }
}

// Takes a line such as "    1. Slide  3 blocks, A to B on C, from 0-7 mm to 1-8 mm (1 mm right)",
// and moves whatever stands in that stretch.
fn Clerk.slide_together(edit self, line: Str) {
  (wording, some(place)) = line[14..].cut_text(", from ") else panic("a slide says where")
  [count, names] = wording.split_text(" blocks, ").list() else panic("it counts and names blocks")
  ends = read_ends(place)
  goods = copy @shelves[@current][ends[0]..ends[1]]
  runs = goods.chunks_by(cell => cell.slot).map(run => run[0].slot)
  expect number(count) == runs.count(slot => slot != "") and number(count) >= 2
  expect names.split_text(" to ").map(read_slot) == [runs[0], runs[runs.size - 1]]
  expect goods[0].offset == 0 and goods.last()?.offset == width_of(runs[runs.size - 1]) - 1
  @slide(goods, place)
}

fn Clerk.slide(edit self, goods: [Cell], place: Str) {
  [left, right, new_left, new_right] = read_ends(place) else panic("a slide has two places")
  shift = new_left - left
  expect shift != 0 and new_right == right + shift
  gaps = if goods.has(Cell {}) { ", keeping the gaps" } else { "" }
  expect place.ends_with("({shift.abs()} mm {if shift < 0 { "left" } else { "right" }}){gaps}")
  for at, cell in goods {
    if cell.slot != "" and cell.offset == 0 { @note_moved(left + at, above: 0) }
  }

  empty = List.filled(goods.size, Cell {})
  for moved in 0..shift.abs() {
    @exchange(left + moved * shift.sign(), goods, empty)
    @exchange(left + (moved + 1) * shift.sign(), empty, goods)
  }

  // Slides that go just as far should have been one, unless other goods stand between them.
  if @last_slide is some(last) and last.shelf == @current and last.shift == shift {
    between = @shelves[@current][min(last.right, new_right)..max(last.left, new_left)]
    expect between.any(cell => cell.slot != "")
  }

  @last_slide = Slid { shelf: @current, shift, left: new_left, right: new_right }
}

fn Clerk.exchange(edit self, left: Int, found: [Cell], put: [Cell]) {
  for at, cell in put {
    expect @shelves[@current][left + at] == found[at]
    expect steady_part(cell.slot) == cell.slot
    @shelves[@current][left + at] = cell
    @touched.add((@current, left + at))
  }
}

fn Clerk.load(edit self, code: Str, count: Int) {
  edit held = @trolley.get_or_insert(code, 0)
  held += count
  expect held >= 0
}
