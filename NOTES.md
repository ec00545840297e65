# Notes

## Rules that must always hold
1. No accepted shelf exceeds its width, headroom or depth, by even a millimeter, and a shelf that
   fits exactly is accepted.
2. In an accepted drawing, no two boards in a bay share a height, and no shelf's headroom passes the
   next board up.
3. Following the instructions produces exactly the new layout, of boards and of goods.
4. No instruction puts goods in occupied space or slides them through other goods. Nor does one take
   out a board with goods on it, or fit one where there's a board or goods.
5. A block whose position and contents are unchanged is left alone, so long as its board stays,
   whatever the shelf is now called, and even if moving it would save work elsewhere.
6. No list builds, slides or leaves standing a stack that would topple.
7. No list has more steps than it would with a slide for each block.
8. Two accepted drawings always get a list if both have heights, or they show the same shelves in
   the same order. Otherwise they never get a list, or "Nothing to do".
9. Stock capacity never counts packs that the shelf isn't deep enough to hold.
10. If an accepted pack list has ignored columns and no minimum stock column, the user is told.
11. Goods that are drawn with a blank line between them are never taken for one stack.
12. Respelling a bay, in case, encoding or invisible characters, changes only its printed spelling.

## Other rules
These are the ones that neither SPEC.md nor README.md gives.

### The files
- A length is a whole number of millimeters from 1 to 1,000,000.
- A code is one word, in which case matters. It can't begin with `#`, `=` or `[`.
- The pack list's cells are separated by commas, semicolons, tabs or bars, as its headings are. Its
  columns may be in any order and case, but one that's used can't be repeated.
- A drawing needs at least one shelf, and codes aren't lined up by tabs.
- A drawing's lines end with LF or CR LF, and one with only spaces, of any kind, is blank. Any other
  line break is refused inside a line. At either end of a row it's dropped, and isn't a blank line.
- Bays go by Unicode's default rules for case and equivalent letters. So `ß` is `SS`, but Turkish `ı`
  isn't `I`, and a full-width `Ａ` isn't `A`. The invisible characters are the control characters and
  those that Unicode calls ignorable.
- A stack takes the width of its widest pack, and a gap at the right end of a row counts toward the
  width that the row needs.

### Warnings and complaints
- The warning about minimum stock comes before any complaint about a drawing. It names each ignored
  heading once, in the file's order, with its spaces tidied. `Price` and `PRICE` are two.
- The warning that one drawing has no heights comes once each has been accepted by itself, and before
  any complaint that their shelves differ.
- A blank line between rows is reported at the last row above the first such blank. Rows below the
  last board are on no shelf, so they're only told that they need a board.
- A board's line that doesn't end with `=` is only shown how a board is drawn, whatever else is wrong.
- If only some boards have heights, the first that's unlike the drawing's first is reported.
- A refusal lists the goods that don't fit, then the boards that clash, then the products that are
  short of stock, and last the stacks that would topple. Shortages are left out if there's either of
  the first two.
- Each pair of neighboring boards that clash is named. Too much headroom is reported at the lower
  board's line, and a shared height at the later one's. Clashes are sorted by bay, however it's
  spelled, and each spells its bay as the second board that it names does.
- A stack that would topple is reported at its board's line. Each pack that's too wide is named with
  the narrowest below it, or the lowest such. A pair is named once for each shelf.
- When shelves are matched by name, only the first place where their order differs is named, and only
  if no shelf is missing or resized.

### The list
- Around the unchanged blocks, a reset keeps as many facings on the shelf as it can, then slides the
  fewest, and then the least distance.
- When a stack changes only at its top, the packs below may stay or slide. A block's bottom product
  always stays if it's wanted in the same places and just as high, whatever goes on top of it.
- A shelf's slides to the left come first, from left to right, and then those to the right, from
  right to left.
- A joined slide's blocks and gaps are those that are left after the removals. So slides are joined
  across the room left by goods that came off, and an overhang that came off can leave a gap to keep.
  Its count of blocks has no commas, like a block's width.
- Shelves that are matched by name are listed with no bay or height.
- Boards are changed in the order that their own drawing first names the bays, even by a board that
  stays.
- An empty board that comes out is "already empty", and one that stays empty has "no changes". A new
  board with no goods isn't listed under FILL.
- "Nothing to do" means that neither goods nor boards change. With heights, names and headroom may.
- A board that's reused is never turned around. The stockroom lists have boards after the packs, by
  rising width and then depth.
