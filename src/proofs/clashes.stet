// Why it's enough to compare each shelf with its neighbor in a sorted list.
part of clashes

spec fn spaces_are_clear(a: Space, b: Space) -> Bool {
  a.location.bay != b.location.bay or a.top() <= b.location.height or b.top() <= a.location.height
}

spec fn spaces_have_no_clash(spaces: [Space]) -> Bool {
  every j in 0..spaces.size {
    every i in 0..j { spaces_are_clear(spaces[i], spaces[j]) }
  }
}

proof fn spaces_show_clashes(drawing: [DrawnShelf]) {
  claim has_no_clash(fixtures_in(drawing)) == spaces_have_no_clash(drawing.filter_map(space_of))

  last = drawing.last() else return
  others = drawing[..drawing.size - 1]
  spaces_show_clashes(others)
  if space_of(last) is some(space) {
    earlier = others.filter_map(space_of)
    prove spaces_have_no_clash(earlier + [space])
      == (spaces_have_no_clash(earlier)
        and every other in earlier { spaces_are_clear(other, space) })
  }
}
