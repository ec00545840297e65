// Packs and shelves that the tests share.
import ./input { Millimeters }
import ./packs { Pack }
import ./shelf { Fixture, Item, Shelf }
import ./stack { Stack }

pub const tea = Pack { code: "TEA", name: "Green tea", width: 70, height: 140, depth: 60 }
pub const oats = Pack { code: "OAT", name: "Oats", width: 140, height: 250, depth: 90 }
pub const jam = Pack { code: "JAM", width: 80, height: 110, depth: 80 }

// Makes a shelf from a sketch such as "aa.B". A letter is a pack that's 2 mm wide, or 3 mm for a w.
// A capital is a stack of two of them, a digit is a mixed stack, and a dot is a gap of 1 mm.
pub fn sketch(picture: Str, headroom: Millimeters = 3) -> Shelf {
  items: List<Item> = picture.bytes.map(symbol => {
    if symbol == '.' { return :gap(1) }
    :stack(Stack { packs: codes_of(symbol).bytes.map(sketched_pack) })
  })

  Shelf.arrange(Fixture { name: "Top", width: 100, headroom, depth: 1 }, items)
}

// From the bottom up.
fn codes_of(symbol: u8) -> Text {
  match symbol {
    '1' => "aw"
    '2' => "awb"
    '3' => "aaw"
    '4' => "wa"
    'A'..='Z' => "{Char(symbol.lower_ascii())}".repeat(2)
    else => "{Char(symbol)}"
  }
}

fn sketched_pack(code: u8) -> Pack {
  Pack { code: "{Char(code)}", width: if code == 'w' { 3 } else { 2 }, height: 1, depth: 1 }
}

// Every picture of up to `max_size` of these symbols.
pub fn all_pictures(symbols: Str, max_size: Int) -> List<Text> {
  if max_size == 0 { return [""] }
  var pictures: List<Text> = [""]
  for rest in all_pictures(symbols, max_size - 1) {
    for symbol in symbols.chars { pictures.push("{symbol}{rest}") }
  }

  pictures
}
