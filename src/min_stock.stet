// Finds the products that are drawn with too little room for their minimum stock.
import ./packs { Pack }
import ./refusal { Problem }
import ./shelf { Shelf }
import ./stock { capacity_of, is_shown }

pub spec fn holds_min_stock(shelves: [Shelf]) -> Bool {
  every pack: Pack {
    if is_shown(shelves, pack) { capacity_of(shelves, pack.code) >= pack.min_stock }
  }
}

// This is true of shelves that were read with one pack list.
pub spec fn has_one_pack_per_code(shelves: [Shelf]) -> Bool {
  every pack: Pack {
    every other: Pack {
      if is_shown(shelves, pack) and is_shown(shelves, other) and pack.code == other.code {
        pack == other
      }
    }
  }
}

pub fn problems_in(shelves: [Shelf]) -> List<Problem> {
  proved require has_one_pack_per_code(shelves)
  claim result.is_empty() == holds_min_stock(shelves)

  short = stock.count(shelves).values().filter(holding => holding.is_short())
  short.map(holding => {
    room = "there's room for {holding.capacity.with_noun("pack")} of {holding.pack.label()}"
    Problem { message: "{room}, but its minimum stock is {holding.pack.min_stock.with_commas()}" }
  })
}
