# Reviews

## 2027-01-07, at 14a0165: no bug found

### Tried, on the built program
- 10,000 random resets, with and without heights, whose printed lists a separate model followed. It
  checked free space, unchanged blocks, the final layout, pack and block counts, "keeping the gaps"
  and the stockroom lists. They had 3,107 joined slides. In the 55 places where like slides followed
  one another unjoined, other goods stood between them.
- About 80 cases by hand: exact fits and a millimeter over, ties, overhangs, renamed shelves, falling
  headroom, byte-order marks, other encodings, wide and control characters, quotes in the pack list,
  files doubled or cut short, links, pipes and a full disk.
- Size: 10,000 shelves with 100,000 products took 1 s, and a stack of 1,000,000 packs 4 s. Time grows
  with the square of one shelf's stacks: 0.3 s for 5,000 and 31 s for 50,000, which no real shelf has.

### For the owner to decide
None of these breaks a stated rule, but each could hurt a user. All exit with 0.

1. **A board's thickness isn't counted.** With TEA, 140 mm tall, on a board at height 800 with
   headroom 140, the list fits a board at height 940. A real board needs more room than that.
2. **A missing board makes two shelves into one, unless a blank line is left.** The lines `TEA`,
   `# Bottom shelf`, `JAM` and one board are read as TEA on JAM, and "Everything fits". The same goes
   for a board that's commented out, and for a U+2028 or a form feed at the end or start of a row,
   which some editors show as a blank line.
3. **Minimum stock can go unchecked.** With room for 5 packs, a minimum of 99 passes with a warning
   under the heading `Minimum`. It passes with none under a blank heading, or if there's also an empty
   `min_stock` column. A product that's left out of the new drawing all goes back to the stockroom,
   whatever its minimum.
4. **If only one drawing has heights, they're ignored without a word.** The same goods on a shelf of
   the same name get "Nothing to do. The shelves already match the new drawing", whatever its height.
5. **`bay a` isn't `bay A`.** That slip hides two boards at one height. Between two drawings, it has
   staff empty, take out, refit and refill a shelf that hasn't changed.
6. **A file that's cut short can still be read.** A board's line needs no closing `===`, so one cut
   from `height 1200 ===` to `height 120` moves the board to 120 mm. With heights, a new drawing that's
   cut after a board has all the later shelves taken out.
7. **A stray quote in the pack list can give a product another's sizes.** The rows `A,"Big,700,70,70,`
   and `B,Small 9",80,80,80,` are one valid CSV row, so A is 80 mm wide. Only its odd name shows it.
8. **Two boards on a line are read as one if the first lacks its colon.** In `=== Left width 100,
   headroom 100, depth 100 === === Top: width 900, headroom 300, depth 400 ===`, all before the colon
   is the name, and the goods are checked against 900 mm.
9. **An overhang counts as support.** On a 400 mm shelf, a pack 210 mm deep carries one 390 mm deep,
   which is counted as carrying six of 60 mm. Two of those are wholly over empty space.

## 2027-01-07, at 17e8420: a second review, no bug found

### Tried, on the built program
- 20,000 random shelves against the build from before slides were joined (493d629). The 5,880 joined
  slides were just what the ticket makes of that build's slides, and no other line changed but for its
  number.
- The same shelves, of up to about 40 stacks, against a separate search. Each reset kept the most
  facings, then slid the fewest, then the least distance. `check`'s two tables matched a separate count.
- 20,000 runs on the example files with random damage. None crashed, and none printed part of a
  report or a list before refusing.
- About 110 cases by hand: the command line, CSV as spreadsheets save it, codes in other scripts and
  emoji, names that look alike, three or four boards that clash, and the gaps that NOTES.md names.
- Size, mostly of what's refused: 100,000 misfits, clashes, renamed shelves or short products, a
  million empty rows in the pack list, and a shelf of 100,000 facings. Each took under a second.

### For the owner to decide
These are numbered on from the first review's. None breaks a stated rule, and all but 16 exit with 0.

10. **Goods can come off and go back in the very same place.** From `JAM JAM JAM JAM TEA TEA TEA TEA`
    to `[320] TEA TEA TEA JAM JAM JAM JAM`, with JAM 80 mm wide, the list removes all the TEA, slides
    the JAM past, and places three TEA just where they stood. Only a whole block of the old drawing
    counts as unchanged, so losing one facing is enough. SPEC.md could also be read as protecting them.
11. **Without heights, shelves that change places are "Nothing to do".** Draw shelf `Tea` above `Jam`,
    and then `Jam` above `Tea`, each with its goods and both of one size. The list says "The shelves
    already match the new drawing". It's likeliest where shelves are named for what's on them.
12. **A pack can't lie across two, and a stack that would topple is accepted.** `BOX` (120 mm) drawn
    over `TIN TIN` (70 mm each) is put on the first tin alone, and the second goes at 120 mm, not 70.
    A 400 mm tray on one tin, with their left edges in line, is accepted, and staff are told to slide it.
13. **Bays that look the same can differ.** `bay Café` with `é` as one character isn't the one with
    `e` and an accent. As in 5, that hides a clash or refits a shelf, but here nobody can see why.
    `Top` and `Top` with a zero-width space also pass as two shelves, which the list prints alike.
14. **Codes in a right-to-left script are placed in the order that they're typed.** In the row
    `תה קפה`, the first code goes at the left end, though most editors show it on the right. The
    shelf is then the mirror image of what the buyer saw.
15. **A row that begins with `#` is dropped, even if it's all goods.** With product `101` in the pack
    list, `#101 #101` is an empty shelf on which "Everything fits", and a reset to it clears the shelf.
16. **An old drawing that's a millimeter over gets no list.** Three 70 mm packs on a 209 mm shelf exit
    with 1, even if the reset is to take one off. The same would follow if a pack's size were updated
    for next season, since both drawings use one pack list.
17. **A pack list that's cut short can still be read,** like the drawing in 6. If its last cell is a
    depth of 450 that's cut to 45, the pack fits a 400 mm shelf, eight deep.
