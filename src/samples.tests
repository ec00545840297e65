// Packs and shelves that the tests share.
import ./packs { Pack }
import ./shelf { Fixture, Item, Shelf }
import ./stack { Stack }

pub const tea = Pack { code: "TEA", name: "Green tea", width: 70, height: 140, depth: 60 }
pub const oats = Pack { code: "OAT", name: "Oats", width: 140, height: 250, depth: 90 }
pub const jam = Pack { code: "JAM", width: 80, height: 110, depth: 80 }

// Makes a shelf from a sketch such as "aa.B". A letter is a pack that's 2 mm wide, a capital is a
// stack of two of them, and a dot is a gap of 1 mm.
pub fn sketch(picture: Str) -> Shelf {
  items: List<Item> = picture.bytes.map(letter => {
    if letter == '.' { return :gap(1) }
    pack = Pack { code: "{Char(letter.lower_ascii())}", width: 2, height: 1, depth: 1 }
    :stack(Stack { packs: List.filled(if letter is 'A'..='Z' { 2 } else { 1 }, pack) })
  })

  Shelf.arrange(Fixture { name: "Top", width: 100, headroom: 2, depth: 1 }, items)
}

// Every picture of up to `max_size` of these symbols.
pub fn all_pictures(symbols: Str, max_size: Int) -> List<Text> {
  if max_size == 0 { return [""] }
  var pictures: List<Text> = [""]
  for rest in all_pictures(symbols, max_size - 1) {
    for symbol in symbols.chars { pictures.push("{symbol}{rest}") }
  }

  pictures
}
