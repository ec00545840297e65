import ./samples { all_pictures, sketch }
import ./stretch { Stretch }

fn Plan.steps(self) -> List<Step> { @clearing + @filling }

fn steps_for(before: Str, after: Str) -> List<Step> { Plan(sketch(before), sketch(after)).steps() }

// The only block in a sketch.
fn block(picture: Str) -> Block { blocks_of(sketch(picture).stacks)[0] }

// Slides everything in a sketch.
fn slide(picture: Str, shift: Int) -> Step { :slide(Stretch.of(sketch(picture).stacks), shift) }

test "an unchanged shelf needs no steps" {
  plan = Plan(sketch("aa.B"), sketch("aa.B"))
  expect plan.steps() == []
  expect plan.staying == [block("aa"), block(".....B")]
}

test "goods are removed, then slid and then placed" {
  expect steps_for("aabb", "bbc")
    == [:remove(block("aa")), slide("....bb", -4), :place(block("....c"))]
}

test "the block in front slides first" {
  expect steps_for("ab", ".a.b") == [slide("..b", 2), slide("a", 1)]
  expect steps_for(".a.b", "ab") == [slide(".a", -1), slide("....b", -2)]
}

test "neighbors that go just as far slide together" {
  expect steps_for("ab", ".ab") == [slide("ab", 1)]
  expect steps_for(".ab", "ab") == [slide(".ab", -1)]
  expect steps_for("acb", ".a..b") == [:remove(block("..c")), slide("a..b", 1)]
}

test "slides aren't joined across goods that stay or go the other way" {
  expect steps_for("a..c..b", ".a.c...b") == [slide("........b", 1), slide("a", 1)]
  expect steps_for("a..c..b", ".ac....b")
    == [slide("....c", -1), slide("........b", 1), slide("a", 1)]
}

test "a block parts to let another in" {
  expect steps_for("aaa", "abaa") == [slide("..aa", 2), :place(block("..b"))]
}

test "a block that changes height keeps its lower packs" {
  expect steps_for("aaa", "aAA") == [:place_top(block("..AA"), 1)]
  expect steps_for("AA", ".aa") == [:remove_top(block("AA"), 1), slide("aa", 1)]
}

test "a block that moves and changes size slides in one piece" {
  before = ".".repeat(each(0..6)) + "a".repeat(each(1..5))
  after = ".".repeat(each(0..6)) + "a".repeat(each(1..5))
  sizes = steps_for(before, after)
    .map(step => if step is :slide(stretch, _) { stretch.blocks.size } else { 0 })
  expect sizes.sum() <= 1
}

test "every pair of small shelves has a plan that passes the checks" {
  shelves = all_pictures("abA.", 4).map(picture => sketch(picture))
  for before in shelves {
    for after in shelves { expect leads_to(before, Plan(before, after).steps(), after) }
  }
}

test "so does every pair with mixed widths, mixed stacks and overhangs" {
  shelves = all_pictures("aw1234.", 3).map(picture => sketch(picture))
  for before in shelves {
    for after in shelves { expect leads_to(before, Plan(before, after).steps(), after) }
  }
}

test "a change of headroom changes no step" {
  for low in all_pictures("aw.", 3) {
    for tall in all_pictures("aA2.", 3) {
      expect Plan(sketch(low, headroom: 1), sketch(tall)).steps() == steps_for(low, tall)
      expect Plan(sketch(tall), sketch(low, headroom: 1)).steps() == steps_for(tall, low)
    }
  }
}

test "an overhang comes off before a neighbor slides under it, and goes on after one leaves" {
  expect steps_for("1b", "ab") == [:remove_top(block("1"), 1), slide("...b", -1)]
  expect steps_for("ab", "1b") == [slide("..b", 1), :place_top(block("1"), 1)]
}

test "the checks reject wrong steps" {
  (before, after) = (sketch("ab"), sketch("ba"))
  expect leads_to(before, [:remove(block("a")), slide("..b", -2), :place(block("..a"))], after)
  expect not leads_to(before, [:remove(block("a")), slide("..b", -2)], after)
  expect not leads_to(before, [:remove(block("a")), :place(block("..a")), slide("..b", -2)], after)
  expect not leads_to(before, [slide("a", 4)], sketch("..ba"))

  // Neither block would hit c, but it stands in their stretch.
  around = [slide("a......b", 1)]
  expect not leads_to(sketch("a..c..b"), around, sketch(".a.c...b"))
  expect not spares_unchanged_blocks(sketch("a..c..b"), around, sketch(".a.c...b"))

  needless: List<Step> = [:remove(block("a")), :place(block("a"))]
  expect leads_to(before, needless, before)
  expect not spares_unchanged_blocks(before, needless, before)
}
