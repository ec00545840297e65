// A model of a clerk who follows the printed list on real shelves, a millimeter at a time. It calls
// nothing of the program's, so it doesn't share the program's mistakes.

pub const pack_list = "code,width,height,depth\nA,2,1,10\nB,2,1,5\nC,3,1,10\n"
const shelf_width = 40
const max_slots = 12

// What can be drawn on a shelf that's 10 mm deep. `packs` has a letter for each pack that it holds.
pub table Slot | top: Str | bottom: Str | width: Int | wording: Str | packs: Str {
  a            | ""       | "A"         | 2          | "A"          | "A"
  b            | ""       | "B"         | 2          | "B"          | "BB"
  c            | ""       | "C"         | 3          | "C"          | "C"
  two_a        | "A"      | "A"         | 2          | "A 2 high"   | "AA"
  b_on_c       | "B"      | "C"         | 3          | "B on C"     | "BBC"
  c_on_a       | "C"      | "A"         | 3          | "C on A"     | "CA"
  gap          | ""       | "[1]"       | 1          | ""           | ""
}

// A shelf is generated as edits, so that its two drawings usually have something in common.
pub type Edit = keep(Slot) | keep_two(Slot) | add(Slot) | drop(Slot) | change(Slot, Slot)

pub fn slots_of(edits: [Edit], is_new: Bool) -> List<Slot> {
  var slots = List<Slot>()
  for each_edit in edits {
    match each_edit {
      :keep(slot) => slots.push(slot)
      :keep_two(slot) => slots.extend([slot, slot])
      :add(slot) => if is_new { slots.push(slot) }
      :drop(slot) => if not is_new { slots.push(slot) }
      :change(before, after) => slots.push(if is_new { after } else { before })
    }
  }

  slots.truncate(max_slots)  // This many always fit.
  slots
}

// The shelves are named by their indexes.
pub fn draw(shelves: [List<Slot>]) -> Text {
  var text = ""
  for index, slots in shelves {
    text.add("{slots.map(slot => slot.top.pad_end(4)).join("")}\n")
    text.add("{slots.map(slot => slot.bottom.pad_end(4)).join("")}\n")
    text.add("= {index}: width {shelf_width}, headroom 2, depth 10\n")
  }

  text
}

// One millimeter of a shelf: what stands on it, and how far that reaches to the left of it.
data Cell { slot: Slot = :gap, offset: Int = 0 }

fn cells_of(slots: [Slot]) -> List<Cell> {
  slots.flat_map(slot => List.filled_by(slot.width, offset => Cell { slot, offset }))
}

fn whole_shelf(slots: [Slot]) -> List<Cell> {
  var cells = cells_of(slots)
  cells.grow_to(shelf_width, Cell {})
  cells
}

type Clerk {
  shelves: List<List<Cell>>,
  current: Int = 0,
  trolley: Map<Text, Int> = Map(),
  touched: Set<(Int, Int)> = Set(),  // Each shelf and millimeter that a step has used.
}

pub fn expect_list_works(list: Str, before: [List<Slot>], after: [List<Slot>]) {
  var clerk = Clerk { shelves: before.map(slots => whole_shelf(slots)) }, is_returning = false
  for line in list.lines() {
    match line.words().list() {
      ["RETURN", ..] => is_returning = true
      [count, "pack" | "packs", "of", code] => {
        clerk.load(code, if is_returning { -number(count) } else { number(count) })
      }
      ["Shelf", name, ..] => clerk.current = number(name.trim_suffix(":"))
      [_, "Remove" | "Slide" | "Place", ..] => clerk.obey(line[7..])
      else => {}
    }
  }

  expect clerk.shelves == after.map(slots => whole_shelf(slots))
  expect clerk.trolley.all((_, count) => count == 0)
  for index, slots in before {
    var left = 0
    for block in slots.chunks_by(slot => slot) {
      cells = cells_of(block)
      if block[0] != :gap and clerk.shelves[index][left..].starts_with(cells) {
        for at in 0..cells.size { expect not clerk.touched.has((index, left + at)) }
      }

      left += cells.size
    }
  }
}

fn number(text: Str) -> Int {
  text.replace(",", "").to_int() else panic("the list has a number here")
}

// Takes a line such as "Slide  A 2 high, 3 wide, from 0-6 mm to 1-7 mm (1 mm right)".
fn Clerk.obey(edit self, instruction: Str) {
  [wording, wide, place] = instruction[7..].split(',').list() else panic("a step has three parts")
  slot = Slot.all.first_where(each => each.wording == wording) else panic("the goods are known")
  count = number(wide.trim().trim_suffix(" wide"))
  ends = place.words().filter(word => word.has('-')).flat_map(word => word.split('-').map(number))
  (left, packs) = (ends[0], slot.packs.repeat(count))
  goods = cells_of(List.filled(count, slot))
  empty = List.filled(goods.size, Cell {})
  is_top = place.contains(" top ")
  if not is_top { expect ends[1] == left + goods.size }

  if instruction.starts_with("Slide") {
    shift = ends[2] - left
    expect shift != 0 and ends[3] == ends[1] + shift
    expect place.ends_with("({shift.abs()} mm {if shift < 0 { "left" } else { "right" }})")
    for moved in 0..shift.abs() {
      @exchange(left + moved * shift.sign(), goods, empty)
      @exchange(left + (moved + 1) * shift.sign(), empty, goods)
    }

    return
  }

  expect place.contains("({packs.size} pack")
  is_removal = instruction.starts_with("Remove")
  if is_top {
    var edge = left
    for _ in 0..count { edge += @change_top(edge, slot, is_removal) }
    expect ends[1] == edge
  } else if is_removal {
    @exchange(left, goods, empty)
  } else {
    @exchange(left, empty, goods)
  }

  for code in packs.chars {
    @load("{code}", if is_removal { 1 } else { -1 })
  }
}

// Takes `top` off the stack at `left`, or puts it on. Returns the width of the stack with its top.
fn Clerk.change_top(edit self, left: Int, top: Slot, is_removal: Bool) -> Int {
  bottom = @shelves[@current][left].slot.bottom
  tall = cells_of([slot_with(top.bottom, bottom)])
  var low = cells_of([slot_with("", bottom)])
  low.grow_to(tall.size, Cell {})
  if is_removal { @exchange(left, tall, low) } else { @exchange(left, low, tall) }
  tall.size
}

fn slot_with(top: Str, bottom: Str) -> Slot {
  Slot.all.first_where(slot => slot.top == top and slot.bottom == bottom)
    else panic("the list only builds stacks that are drawn")
}

fn Clerk.exchange(edit self, left: Int, found: [Cell], put: [Cell]) {
  for at, cell in put {
    expect @shelves[@current][left + at] == found[at]
    @shelves[@current][left + at] = cell
    @touched.add((@current, left + at))
  }
}

fn Clerk.load(edit self, code: Str, count: Int) {
  edit held = @trolley.get_or_insert(code, 0)
  held += count
  expect held >= 0
}
