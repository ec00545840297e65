// What `check` prints for a drawing that's accepted.
import unicode
import ./shelf { Shelf }
import ./stock

pub fn render(shelves: [Shelf]) -> Text {
  "{shelf_table(shelves)}\n{product_table(shelves)}\nEverything fits. Lengths are in millimeters.\n"
}

fn shelf_table(shelves: [Shelf]) -> Text {
  var rows: List<List<Text>> = [
    ["Shelf", "Width", "Filled", "Free", "Headroom", "Tallest", "Packs"],
  ]
  for at, shelf in shelves {
    fixture = shelf.fixture
    filled = shelf.stacks.sum(placed => Int(placed.stack.width()))
    tallest = shelf.stacks.map(placed => placed.stack.height()).max() else 0
    packs = stock.count(shelves[at..at + 1]).values().sum(holding => holding.capacity)
    rows.push([
      fixture.name,
      "{fixture.width}",
      "{filled}",
      "{fixture.width - filled}",
      "{fixture.headroom}",
      "{tallest}",
      "{packs}",
    ])
  }

  unicode.format_table(rows, [:left, :right, :right, :right, :right, :right, :right])
}

fn product_table(shelves: [Shelf]) -> Text {
  var rows: List<List<Text>> = [["Product", "Facings", "Capacity", "Minimum"]]
  for _, holding in stock.count(shelves) {
    minimum = if holding.pack.min_stock == 0 { "-" } else { "{holding.pack.min_stock}" }
    rows.push([holding.pack.label(), "{holding.facings}", "{holding.capacity}", minimum])
  }

  unicode.format_table(rows, [:left, :right, :right, :right])
}
