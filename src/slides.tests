// Compares the slides with a model that lists one for each block, and then joins what it can.
import ./block { Block }
import ./samples { sketch }

data Slide { blocks: List<Block>, shift: Int }

fn right_of(block: Block) -> Int { block.left + block.count * block.stack.width() }

fn slides_by_block(remnants: [Remnant]) -> List<Slide> {
  var slides = List<Slide>()
  for remnant in remnants {
    PlacedStack { left, stack } = remnant.placed
    if slides.last() is some(last)
        and last.shift == remnant.shift
        and last.blocks[0].stack == stack
        and right_of(last.blocks[0]) == left {
      slides[slides.size - 1].blocks[0].count += 1
    } else {
      slides.push(Slide { blocks: [Block { left, stack, count: 1 }], shift: remnant.shift })
    }
  }

  slides.filter(slide => slide.shift < 0) + slides.filter(slide => slide.shift > 0).reversed()
}

// Whether these blocks are all the goods from the first of them to the last.
fn stand_alone(blocks: [Block], remnants: [Remnant]) -> Bool {
  (left, right) = (blocks[0].left, right_of(blocks[blocks.size - 1]))
  remnants.count(each => left <= each.placed.left < right) == blocks.sum(block => block.count)
}

fn join(slides: [Slide], remnants: [Remnant]) -> List<Slide> {
  var joined = List<Slide>()
  for slide in slides {
    if joined.last() is some(last) and last.shift == slide.shift {
      blocks = (last.blocks + slide.blocks).sorted_by(block => block.left)
      if stand_alone(blocks, remnants) {
        joined[joined.size - 1].blocks = blocks
        continue
      }
    }

    joined.push(slide)
  }

  joined
}

// Every way to leave gaps of up to 2 mm before each of the goods.
fn spacings(goods: Str) -> List<Text> {
  if goods.is_empty() { return [""] }
  spacings(goods[1..])
    .flat_map(rest => List.filled_by(3, gap => ".".repeat(gap) + goods[..1] + rest))
}

test "the slides are those of each block, joined wherever no other goods are between them" {
  shelves = spacings(each("aaaa", "aaAw", "awwa", "abab")).map(picture => sketch(picture))
  for before in shelves {
    for after in shelves {
      remnants = List.filled_by(
        before.stacks.size,
        at => Remnant(before.stacks[at], to: after.stacks[at].left),
      )
      slides = slide_into_place(remnants, before.fixture).map(step => {
        :slide(stretch, shift) = step else panic("every step is a slide")
        Slide { blocks: stretch.blocks, shift }
      })

      expect slides == join(slides_by_block(remnants), remnants)
    }
  }
}
