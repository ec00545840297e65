// Why it's enough to compare each shelf with its neighbor in a sorted list.
part of bays

spec fn are_apart(a: Space, b: Space) -> Bool {
  a.location.bay != b.location.bay or a.top() <= b.location.height or b.top() <= a.location.height
}

spec fn are_all_apart(spaces: [Space]) -> Bool {
  every j in 0..spaces.size {
    every i in 0..j { are_apart(spaces[i], spaces[j]) }
  }
}

proof fn spaces_show_clashes(drawing: [DrawnShelf]) {
  claim has_no_clash(drawing) == are_all_apart(drawing.filter_map(space_of))

  last = drawing.last() else return
  others = drawing[..drawing.size - 1]
  spaces_show_clashes(others)
  if space_of(last) is some(space) {
    earlier = others.filter_map(space_of)
    prove are_all_apart(earlier + [space])
      == (are_all_apart(earlier) and every other in earlier { are_apart(other, space) })
  }
}
