# Notes

## Open questions
None.

## Rules that must always hold
1. No accepted shelf exceeds its width, headroom or depth, by even a millimeter, and a shelf that
   fits exactly is accepted.
2. Following the instructions produces exactly the new layout, of boards and of goods.
3. No instruction puts goods in occupied space, or slides them through other goods.
4. A block whose position and contents are unchanged is left alone, so long as its board stays,
   whatever the shelf is now called.
5. Stock capacity never counts packs that the shelf isn't deep enough to hold.
6. Two accepted drawings always get a list if both have heights, or they show the same shelves in
   the same order. Shelves that are matched by name never get a list, or "Nothing to do", otherwise.
7. If an accepted pack list has ignored columns and no minimum stock column, the user is told.
8. Goods that are drawn with a blank line between them are never taken for one stack.
9. In an accepted drawing, no two boards in a bay share a height, and no shelf's headroom passes the
   next board up. A board's thickness isn't counted.
10. No board is taken out with goods on it, or fitted where there's a board or goods.
11. No list has more steps than it would with a slide for each block, and a list with nothing to
    join is just that list.
12. No list builds, slides or leaves standing a stack that would topple.
13. Respelling a bay, in case, encoding or invisible characters, changes only its printed spelling.

## Other rules
- A length is a whole number of millimeters from 1 to 1,000,000.
- A code is one word, in which case matters. It can't begin with `#`, `=` or `[`.
- The pack list's cells are separated by commas, semicolons, tabs or bars, as its headings are.
- The pack list's columns may be in any order and case, and unknown ones are ignored. A column
  that's used can't be repeated, and `min_stock` may be written with spaces or a hyphen.
- The warning about minimum stock comes before any complaint about a drawing. It names each ignored
  heading once, in the file's order, with its spaces tidied. Blank ones don't count, and `Price` and
  `PRICE` are two. A `min_stock` column stops the warning, even if all its cells are empty.
- A drawing needs at least one shelf, and codes aren't lined up by tabs.
- No two shelves of a drawing share a name, even in different bays, since `check` gives the name alone.
- A drawing's lines end with LF or CR LF. Any other line break inside a line is refused. A stray
  one at either end of a row is dropped, and isn't a blank line.
- A line with only spaces, of any kind, is blank. One between two rows of a shelf exits with 2, and
  names the last row above the first such blank. Rows below the last board are on no shelf, so
  they're only told that they need a board.
- A board's line that doesn't end with `=` is only shown how a board is drawn, whatever else is wrong.
- A board's depth may be followed by a bay and a height. A bay is one word without commas or colons.
  A drawing gives them for every board or for none, or else exits with 2 at the first board that's
  unlike its first.
- Bays go by Unicode's default rules for case and equivalent letters. So `ß` is `SS`, but Turkish `ı`
  isn't `I`, and a full-width `Ａ` isn't `A`. The invisible characters are the control characters and
  those that Unicode calls ignorable. Shelf names are compared exactly.
- Boards that clash in a bay exit with 1, in any drawing. Each pair of neighbors that clash is named,
  after any goods that don't fit. Too much headroom is reported at the lower board's line, and a
  shared height at the later one's. Clashes are sorted by bay, however it's spelled, and each spells
  its bay as the second board that it names does.
- A gap at the right end of a row counts toward the width that the row needs.
- Packs stack one on one, with their left edges in line. A list says so exactly when a shelf that
  has a step holds a stack of packs that differ in width, in the old drawing or the new.
- A pack may overhang a smaller one below it, and the stack then takes the width of its widest pack.
- Stacks that would topple are reported last, at their board's line. Each pack that's too wide is
  named with the narrowest below it, or the lowest such. A pair is named once for each shelf.
- A higher level of a stack holds packs only as far back as the level below reaches, but at least one.
- Capacity is checked against `min_stock`. A product that isn't drawn needn't meet it, and nor need
  a reset's old drawing.
- If either drawing of a reset has no heights, shelves are matched by name, and must have the same
  width, headroom, depth and order. They're listed with no bay or height. Only the first place where
  the order differs is named, and only if no shelf is missing or resized.
- The warning that one drawing has no heights comes once each has been accepted by itself, with the
  new one's stock and balance, and before any complaint that their shelves differ.
- If both have heights, a board stays when both have one with its bay, height, width and depth. Every
  other old board is emptied and taken out, and every other new one is fitted and filled.
- The list visits the shelves twice: to make room, and then to fill. With heights, the first visit
  has the old drawing's order and names and the second has the new one's. Boards change in between.
- All boards come out before any goes in. They go bay by bay, as their own drawing first names the
  bays, even by a board that stays. The highest comes out first, and the lowest goes in first.
- An empty board that comes out is "already empty", and one that stays empty has "no changes". A new
  board with no goods isn't listed under FILL.
- "Nothing to do" means that neither goods nor boards change. With heights, names and headroom may.
- An unchanged block is a whole run of identical stacks in the old drawing. Part of a changed run
  may move.
- An unchanged block stays even if moving it would save work elsewhere. Around such blocks, a reset
  keeps as many facings on the shelf as it can, then slides the fewest, and then the least distance.
- A shelf's slides to the left come first, from left to right, and then those to the right, from
  right to left. Slides that follow one another, as far and the same way, are joined into one step.
- A joined slide moves all the goods in its stretch. So by rules 2 and 4, slides aren't joined across
  goods that stay or go the other way. They are joined across the room left by goods that came off.
- A joined slide's blocks and gaps are those that are left after the removals, so an overhang that
  came off can leave a gap to keep. Its count of blocks has no commas, like a block's width.
- When a stack changes only at its top, the packs below may stay or slide. A block's bottom product
  always stays if it's wanted in the same places and just as high, whatever goes on top of it.
- The stockroom lists are net amounts, and assume that the shelves are full. Boards of one size are
  reused in any bay, but never turned around. They follow the packs, by rising width and then depth.
