// What `reset` prints for the staff.
//
// Every shelf is cleared before any is filled, so goods that change shelves are at hand when
// they're needed. Boards are changed in between.
import printf
import ./block { Block }
import ./boards { BoardSize }
import ./input { max_millimeters }
import ./plan { Plan }
import ./reset { Reset }
import ./schedule { Schedule }
import ./shelf { Fixture, Shelf, has_room, height_limits_packs }
import ./step { Step }
import ./stock
import ./stockroom { BoardQuantity, PackQuantity }
import ./stretch { Stretch }

// The steps are numbered through the whole list.
type Page { shows_locations: Bool, text: Text = "", step_count: Int = 0 }

pub fn render(reset: Reset) -> Text {
  claim never panics except [too_many_steps]
  claim terminates

  schedule = reset.schedule
  if not schedule.changes_boards() and not schedule.to_clear.any(plan => plan.has_steps()) {
    return "Nothing to do. The shelves already match the new drawing.\n"
  }

  var page = Page { shows_locations: schedule.is_by_location }
  page.add_line("Measure from the left end of each shelf. Pack counts are for full shelves.")
  if (schedule.to_clear + schedule.to_fill).any(plan => needs_lining_up(plan.value)) {
    page.add_line("Where stacked packs differ in width, line up their left edges.")
  }

  page.add_quantities("FETCH FROM THE STOCKROOM", reset.to_fetch, reset.boards_to_fetch)
  page.add_heading("MAKE ROOM")
  leaving = Set.of(schedule.to_take_out)
  for plan in schedule.to_clear {
    page.add_clearing(plan.value, comes_out: leaving.has(plan.before.fixture))
  }

  page.add_board_changes(schedule)
  if schedule.to_fill.any(plan => not plan.filling.is_empty()) { page.add_heading("FILL") }
  for plan in schedule.to_fill { page.add_filling(plan.value) }
  page.add_quantities("RETURN TO THE STOCKROOM", reset.to_return, reset.boards_to_return)
  page.text
}

// An uneven stack counts even if the shelf's steps are all about other goods.
fn needs_lining_up(plan: Plan) -> Bool {
  plan.has_steps() and (has_uneven_stack(plan.before) or has_uneven_stack(plan.after))
}

fn has_uneven_stack(shelf: Shelf) -> Bool { shelf.stacks.any(placed => placed.stack.is_uneven()) }

fn Page.add_line(edit self, line: Str) { @text.add("{printf.replace_control_chars(line)}\n") }

fn Page.add_heading(edit self, heading: Str) {
  @add_line("")
  @add_line(heading)
}

fn Page.add_quantities(edit self, heading: Str, packs: [PackQuantity], boards: [BoardQuantity]) {
  if packs.is_empty() and boards.is_empty() { return }
  @add_heading(heading)
  for quantity in packs {
    @add_line("  {quantity.count.with_noun("pack")} of {quantity.pack.label()}")
  }

  for quantity in boards {
    @add_line("  {quantity.count.with_noun("board")} of {dimensions(quantity.size)}")
  }
}

fn Page.label(self, fixture: Fixture) -> Text {
  if @shows_locations and fixture.location is some(location) {
    "{fixture.name} (bay {location.bay_spelling}, height {location.height} mm)"
  } else {
    fixture.name
  }
}

fn Page.add_clearing(edit self, plan: Plan, comes_out: Bool) {
  fixture = plan.before.fixture
  if not plan.has_steps() and not comes_out {
    @add_line("  Shelf {@label(fixture)}: no changes")
  } else if plan.before.stacks.is_empty() {
    @add_line("  Shelf {@label(fixture)}: already empty")
  } else {
    @add_line("  Shelf {@label(fixture)}")
    for block in plan.staying {
      @add_line("       Leave  {contents(block)}, at {position(block)}")
    }

    @add_steps(plan.clearing, fixture)
  }
}

fn Page.add_board_changes(edit self, schedule: Schedule) {
  if schedule.changes_boards() { @add_heading("CHANGE THE BOARDS") }
  for fixture in schedule.to_take_out { @add_board_step("Take out", fixture) }
  for fixture in schedule.to_fit { @add_board_step("Fit", fixture) }
}

fn Page.add_board_step(edit self, verb: Str, fixture: Fixture) {
  @add_step("{verb} shelf {@label(fixture)}, a board of {dimensions(BoardSize.of(fixture))}")
}

fn dimensions(size: BoardSize) -> Text { "{size.width} x {size.depth} mm" }

fn Page.add_filling(edit self, plan: Plan) {
  if plan.filling.is_empty() { return }
  @add_line("  Shelf {@label(plan.after.fixture)}")
  @add_steps(plan.filling, plan.after.fixture)
}

fn Page.add_steps(edit self, steps: [Step], fixture: Fixture) {
  proved require every step in steps { step.suits(fixture) }

  for step in steps { @add_step(instruction(step, fixture)) }
}

fn Page.add_step(edit self, wording: Str) {
  @step_count = @step_count.checked_add(1) else too_many_steps()
  @add_line("{"{@step_count}".pad_start(5)}. {wording}")
}

fn too_many_steps() -> never { panic("a list has fewer than 2^63 steps") }

fn instruction(step: Step, fixture: Fixture) -> Text {
  proved require step.suits(fixture)

  match step {
    :remove(block) => "Remove {goods_above(0, block, "from", fixture)}"
    :remove_top(block, base) => "Remove {goods_above(base, block, "off the top at", fixture)}"
    :place(block) => "Place  {goods_above(0, block, "at", fixture)}"
    :place_top(block, base) => "Place  {goods_above(base, block, "on top at", fixture)}"
    :slide(stretch, shift) => {
      (left, right) = (stretch.left(), stretch.right())
      path = "from {extent(left, right)} to {extent(left + shift, right + shift)}"
      direction = if shift < 0 { "left" } else { "right" }
      gaps = if stretch.has_gaps() { ", keeping the gaps" } else { "" }
      "Slide  {summary(stretch)}, {path} ({shift.abs()} mm {direction}){gaps}"
    }
  }
}

fn summary(stretch: Stretch) -> Text {
  if stretch.blocks is [block] { return contents(block) }
  ends = "{stretch.leftmost().stack.describe()} to {stretch.rightmost().stack.describe()}"
  "{stretch.blocks.size} blocks, {ends}"
}

fn contents(block: Block) -> Text { "{block.stack.describe()}, {block.count} wide" }

fn position(block: Block) -> Text {
  proved require block.is_in_range()

  extent(block.left, block.right())
}

fn extent(left: Int, right: Int) -> Text { "{left}-{right} mm" }

// Says what a block has above its lowest `base` levels, where that is and how many packs it takes.
fn goods_above(base: Int, block: Block, preposition: Str, fixture: Fixture) -> Text {
  proved require block.is_in_range() and has_room(fixture, block.stack)
  proved require 0 <= base < block.stack.packs.size
  claim never panics

  goods = "{block.stack.above(base).describe()}, {block.count} wide"
  counts = stock.packs_per_level(block.stack, fixture.depth)

  // No side of a block has more packs than millimeters, so the total can't overflow.
  proof height_limits_packs(fixture, block.stack)
  prove block.count <= max_millimeters
  prove every count in counts[base..] { 1 <= count <= max_millimeters }
  prove 0 <= counts[base..].sum() <= max_millimeters * max_millimeters
  packs = block.count * counts[base..].sum()
  "{goods}, {preposition} {position(block)} ({packs.with_noun("pack")})"
}
