import ./samples { all_pictures, sketch }

fn Plan.steps(self) -> List<Step> { @clearing + @filling }

fn steps_for(before: Str, after: Str) -> List<Step> { Plan(sketch(before), sketch(after)).steps() }

// The only block in a sketch.
fn block(picture: Str) -> Block { blocks_of(sketch(picture).stacks)[0] }

test "an unchanged shelf needs no steps" {
  plan = Plan(sketch("aa.B"), sketch("aa.B"))
  expect plan.steps() == []
  expect plan.staying == [block("aa"), block(".....B")]
}

test "goods are removed, then slid and then placed" {
  expect steps_for("aabb", "bbc")
    == [:remove(block("aa")), :slide(block("....bb"), 0), :place(block("....c"))]
}

test "the block in front slides first" {
  expect steps_for("ab", ".ab") == [:slide(block("..b"), 3), :slide(block("a"), 1)]
  expect steps_for(".ab", "ab") == [:slide(block(".a"), 0), :slide(block("...b"), 2)]
}

test "a block parts to let another in" {
  expect steps_for("aaa", "abaa") == [:slide(block("..aa"), 4), :place(block("..b"))]
}

test "a block that changes height keeps its lower packs" {
  expect steps_for("aaa", "aAA") == [:place_top(block("..AA"), 1)]
  expect steps_for("AA", ".aa") == [:remove_top(block("AA"), 1), :slide(block("aa"), 1)]
}

test "a block that moves and changes size slides in one piece" {
  before = ".".repeat(each(0..6)) + "a".repeat(each(1..5))
  after = ".".repeat(each(0..6)) + "a".repeat(each(1..5))
  expect steps_for(before, after).count(step => step is :slide(_, _)) <= 1
}

test "every pair of small shelves has a plan that passes the checks" {
  shelves = all_pictures("abA.", 4).map(picture => sketch(picture))
  for before in shelves {
    for after in shelves { expect leads_to(before, Plan(before, after).steps(), after) }
  }
}

test "so does every pair with mixed widths, mixed stacks and overhangs" {
  shelves = all_pictures("aw1234.", 3).map(picture => sketch(picture))
  for before in shelves {
    for after in shelves { expect leads_to(before, Plan(before, after).steps(), after) }
  }
}

test "a change of headroom changes no step" {
  for low in all_pictures("aw.", 3) {
    for tall in all_pictures("aA2.", 3) {
      expect Plan(sketch(low, headroom: 1), sketch(tall)).steps() == steps_for(low, tall)
      expect Plan(sketch(tall), sketch(low, headroom: 1)).steps() == steps_for(tall, low)
    }
  }
}

test "an overhang comes off before a neighbor slides under it, and goes on after one leaves" {
  expect steps_for("1b", "ab") == [:remove_top(block("1"), 1), :slide(block("...b"), 2)]
  expect steps_for("ab", "1b") == [:slide(block("..b"), 3), :place_top(block("1"), 1)]
}

test "the checks reject wrong steps" {
  (before, after) = (sketch("ab"), sketch("ba"))
  expect leads_to(
    before,
    [:remove(block("a")), :slide(block("..b"), 0), :place(block("..a"))],
    after,
  )
  expect not leads_to(before, [:remove(block("a")), :slide(block("..b"), 0)], after)
  expect not leads_to(
    before,
    [:remove(block("a")), :place(block("..a")), :slide(block("..b"), 0)],
    after,
  )
  expect not leads_to(before, [:slide(block("a"), 4)], sketch("..ba"))

  needless: List<Step> = [:remove(block("a")), :place(block("a"))]
  expect leads_to(before, needless, before)
  expect not spares_unchanged_blocks(before, needless, before)
}
