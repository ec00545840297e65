# Shelf Picture Reset Lists

`shelves` is a command for a supermarket's category buyers, who decide what goes on each shelf. A
buyer draws the shelves as text, and the command checks that the goods really fit. Given this
season's drawing and the next one's, it prints a reset list, which tells the store's staff what to
remove, slide and place.

## Your first reset

These commands run as shown from the top of this project. Build the program first.

```
$ stet build -o tmp/shelves
```

A drawing shows the shelves from the front, with a product's code for each pack that you'd see. Here
is a bay in winter, and the same bay as the buyer wants it in spring.

```
$ cat examples/winter.txt
# Breakfast bay, winter

TEA TEA
TEA TEA COCO COCO COF COF COF [40] HON HON
=== Top: width 900, headroom 300, depth 400 ===

                JAM JAM JAM
OAT OAT OAT OAT JAM JAM JAM
=== Bottom: width 900, headroom 280, depth 450 ===
```

```
$ cat examples/spring.txt
# Breakfast bay, spring

TEA TEA TEA
TEA TEA TEA COF COF COF [40] MUS MUS
=== Top: width 900, headroom 300, depth 400 ===

            HON      JAM JAM JAM
OAT OAT OAT HON [65] JAM JAM JAM
=== Bottom: width 900, headroom 280, depth 450 ===
```

The sizes of the packs are in examples/packs.csv. Give `reset` that pack list, the old drawing and
the new one, and it prints the list for the staff.

```
$ tmp/shelves reset examples/packs.csv examples/winter.txt examples/spring.txt
Measure from the left end of each shelf. Pack counts are for full shelves.

FETCH FROM THE STOCKROOM
  12 packs of TEA (Green tea)
  10 packs of MUS (Muesli)
  2 packs of HON (Honey)

MAKE ROOM
  Shelf Top
       Leave  TEA (Green tea) 2 high, 2 wide, at 0-140 mm
    1. Remove COCO (Cocoa), 2 wide, from 140-320 mm (8 packs)
    2. Remove HON (Honey), 2 wide, from 660-810 mm (10 packs)
    3. Slide  COF (Coffee), 3 wide, from 320-620 mm to 210-510 mm (110 mm left)
  Shelf Bottom
       Leave  OAT (Oats), 3 wide, at 0-420 mm
       Leave  JAM (Plum jam) 2 high, 3 wide, at 560-800 mm
    4. Remove OAT (Oats), 1 wide, from 420-560 mm (5 packs)

FILL
  Shelf Top
    5. Place  TEA (Green tea) 2 high, 1 wide, at 140-210 mm (12 packs)
    6. Place  MUS (Muesli), 2 wide, at 550-870 mm (10 packs)
  Shelf Bottom
    7. Place  HON (Honey) 2 high, 1 wide, at 420-495 mm (12 packs)

RETURN TO THE STOCKROOM
  8 packs of COCO (Cocoa)
  5 packs of OAT (Oats)
```

Before you rely on a list, read [the limits](#limits) and
[how far you can trust it](#how-far-you-can-trust-it).

## Checking a drawing

While you work on a drawing, `check` tells you how much room is left and how many packs the shelves
hold. If the goods don't fit, are short of their minimum stock or would topple, it says so instead.
A reset's new drawing has to pass the same checks. Its old one may be short of stock or topple, since
that can be the reason for the reset.

```
$ tmp/shelves check examples/packs.csv examples/spring.txt
Shelf   Width  Filled  Free  Headroom  Tallest  Packs
Top       900     830    70       300      280     61
Bottom    900     735   165       280      260     57

Product          Facings  Capacity  Minimum
TEA (Green tea)        6        36       24
COF (Coffee)           3        15       10
MUS (Muesli)           2        10        -
OAT (Oats)             3        15       12
HON (Honey)            2        12        -
JAM (Plum jam)         6        30        -

Everything fits. Lengths are in millimeters.
```

## Writing a pack list

The pack list is CSV, with sizes in whole millimeters. `name` and `min_stock`, the fewest packs that
a drawing with that product must hold, are optional.

```
code,name,width,height,depth,min_stock
TEA,Green tea,70,140,60,24
COF,Coffee,100,180,80,10
COCO,Cocoa,90,150,90,
```

Other columns are ignored, and the command doesn't guess what a heading means. `Min stock` and
`min-stock` are read, but a minimum under `Minimum` or `MinStock` isn't checked. So if a pack list has
ignored columns and no `min_stock`, both commands say so on standard error:

```
packs.csv: minimum stock isn't checked, since there's no min_stock column. Ignored columns: Minimum, Price
```

That's only a warning, and it changes neither the output nor the exit code.

## Drawing the shelves

The drawings in [the first reset](#your-first-reset) follow these rules.

- A line that begins with `=` is a shelf's board, and the rows above it stand on it. Bays go one
  below the other, since a line has only one board.
- A board's line must also end with `=`, apart from trailing spaces, or it's refused with exit code 2.
  That catches a line that's cut short.
- A code sits on the code below it that starts in the same column.
- A stack would topple if a pack is at least twice as wide as the narrowest pack anywhere below it, so
  139 mm may stand on 70 mm, and 140 mm may not. That's refused with exit code 1, except in a reset's
  old drawing, so that it can be taken down.
- Packs stand side by side from the left end. `[40]` leaves a gap of 40 mm, and spaces take no room.
- A line that begins with `#` is a comment, and may go anywhere.
- A blank line between two rows of one shelf is refused with exit code 2, since a board may have
  been left out. Blank lines are harmless anywhere else.

## Reading a reset list

A step handles one block: identical stacks that stand side by side. But neighboring blocks that slide
the same distance in the same direction share a step:

```
    2. Slide  3 blocks, JAM (Plum jam) to TIN, from 240-530 mm to 0-290 mm (240 mm left)
```

Staff move that whole stretch together. The step names its leftmost block and then its rightmost, and
if there's any gap between the blocks, it ends `(240 mm left), keeping the gaps`. Slides aren't joined
across goods that stay where they are or go the other way.

Positions assume that stacked packs have their left edges in line. If a shelf that has a step holds
a stack of packs with different widths, in either drawing, the list's second line says so: "Where
stacked packs differ in width, line up their left edges."

## Changing the boards

A board's line may also give its bay and its height from the floor, which lets a reset
move the boards as well as the goods.

```
=== Top: width 900, headroom 300, depth 400, bay A, height 1200 ===
```

- Give both for every board of a drawing, or for none. Anything else is refused with exit code 2.
- A bay is one word without commas or colons. Bays that differ only in case, in how the same letters
  are encoded, or by invisible characters are one bay, but `Cafe` and `Café` are two. Each board's bay
  is printed as its own line spells it.
- Shelves need different names, even in different bays.
- A shelf's height plus its headroom may reach the next board up in its bay, but not pass it, and two
  boards in a bay can't share a height. Either mistake is refused with exit code 1.

When both drawings give heights, shelves are matched by where they are. A board stays if both have
one with the same bay, height, width and depth, though its name and headroom may change. Every other
old board is emptied and taken out, and every other new one is fitted and filled.

In this example the top shelf is raised and made deeper, and the middle one only gains headroom.

```
$ cat examples/boards-old.txt
# Preserves bay, as it stands

JAM JAM
=== Top: width 900, headroom 300, depth 400, bay A, height 1200 ===

HON HON HON
=== Middle: width 900, headroom 300, depth 400, bay A, height 850 ===
```

```
$ cat examples/boards-new.txt
# Preserves bay, with a higher and deeper top shelf

JAM JAM
=== Top: width 900, headroom 300, depth 480, bay A, height 1250 ===

HON HON HON
=== Middle: width 900, headroom 350, depth 400, bay A, height 850 ===
```

```
$ tmp/shelves reset examples/packs.csv examples/boards-old.txt examples/boards-new.txt
Measure from the left end of each shelf. Pack counts are for full shelves.

FETCH FROM THE STOCKROOM
  2 packs of JAM (Plum jam)
  1 board of 900 x 480 mm

MAKE ROOM
  Shelf Top (bay A, height 1200 mm)
    1. Remove JAM (Plum jam), 2 wide, from 0-160 mm (10 packs)
  Shelf Middle (bay A, height 850 mm): no changes

CHANGE THE BOARDS
    2. Take out shelf Top (bay A, height 1200 mm), a board of 900 x 400 mm
    3. Fit shelf Top (bay A, height 1250 mm), a board of 900 x 480 mm

FILL
  Shelf Top (bay A, height 1250 mm)
    4. Place  JAM (Plum jam), 2 wide, at 0-160 mm (12 packs)

RETURN TO THE STOCKROOM
  1 board of 900 x 400 mm
```

MAKE ROOM has the old drawing's order and names, and FILL has the new one's. All boards come out
before any goes in. They come out bay by bay, highest first, and go in lowest first. A board's size is
its width and then its depth. Boards of one size are reused in any bay, so the stockroom lists give
the net number.

Unless both drawings give heights, shelves are matched by name, and must have the same width, headroom
and depth. They must also be drawn in the same order, or the reset is refused with exit code 1. If
just one drawing has heights, a warning on standard error names the other. It changes neither the
output nor the exit code.

```
old.txt: this drawing has no heights, so shelves are matched by name and no board is moved
```

## Exit codes

The exit code is 1 if a drawing is understood but refused, 2 if a file or the command line can't be
understood, and 3 if the report or the list couldn't be written. A closed pipe, as with `| head`,
ends it quietly with 141.

## Limits

**Some mistakes in the files go unnoticed.**
- A forgotten board, with no blank line left in its place, makes two shelves into one.
- A row that begins with `#` is a comment, even if it looks like goods.
- Two boards on a line are read as one if the first lacks its colon.
- A drawing that's cut off just after a board is still read, and so may be a pack list that's cut short.
- A stray quote that's valid CSV can join two rows of the pack list, which gives one product another's
  sizes.
- Codes are placed from the left in the order that they're typed, even in a right-to-left script.
- Shelf names that only look alike are different names.

**The shelves are simpler than real ones.**
- A board's thickness isn't counted, so allow for it in the headroom that you give.
- A pack can't lie across two others.
- Balance is judged by the packs' widths alone.
- A level of a stack is counted as far back as the one just below it reaches, even if that one overhangs.

**Minimum stock isn't always checked.**
- A product that isn't drawn needn't meet its minimum.
- A minimum under any heading but `min_stock` is ignored, so a drawing that's short of stock can still
  get "Everything fits". There's no warning if that heading is blank, or if there's also a `min_stock`
  column, even an empty one.

**A reset may ask more than you expect.**
- A block that loses a facing has changed, so it may come off and go back in the same place.
- The old drawing has to fit too, even if the reset would take off what doesn't fit.
- One pack list serves both drawings, so a pack can't have an old size and a new one.

## How far you can trust it

The program's main promises are proved, which means that a computer has checked them for every
possible drawing, and not just for examples. If a drawing is accepted, its goods fit the shelves. If
the staff follow a list, they end with exactly the new layout. They never have to put goods where
others stand, and on a board that stays they never touch a block that hasn't changed.

Reading your files and wording the list are only tested, on many examples. So is the search for the
least work. And no proof can tell whether your sizes are right, or whether you drew what you meant,
so look over `check`'s tables before you hand out a list.

The rest of this section gives the details. The proofs start from the shelves as they were read, and
stop at the steps and totals that are handed over to be printed.

**Proved of every drawing:**
- No accepted shelf exceeds its width, headroom or depth, and no two stacks on it overlap.
- A drawing is refused for its heights exactly when two boards in a bay share one, or a shelf's
  headroom passes a board above it.
- A shelf is never said not to fit when it does. It holds just the stacks that were read for it, each
  where the packs and gaps to its left end.
- No level of a stack is counted as holding more packs than fit in the shelf's depth. The bottom
  level is counted as full, and a higher one as far back as the level below reaches, but at least one.
- A product's facings and capacity are the totals over all the shelves. The minimum stock check
  refuses exactly when a product that's drawn has too little capacity, and such a drawing never gets
  a report or becomes the goal of a reset.
- The balance check complains exactly when some stack would topple, by the rule above. Such a drawing
  never gets a report, or a list that leads to it.

**Proved of every reset:**
- Two accepted drawings get a list exactly when both have heights, or they have the same shelves, with
  the same measurements, in the same order.
- Making the list always ends, and can't crash unless memory or stack runs out, or there are 2^63
  steps or packs of one product. Nothing is proved about how long it takes.
- Each shelf gets one set of steps, which turns its old layout into exactly its new one.
- With heights, the boards that come out are just those that the new drawing lacks, and those that go
  in are just those that the old one lacks, once each. A new board is filled from empty.
- No board is taken out with goods on it, or fitted where there's a board or goods.
- Each step finds the goods that it names, and stays within the shelf's measurements. It never puts
  goods in occupied space, or slides them through other goods. No other goods stand in the stretch
  that a slide moves, even in its gaps.
- No list builds, slides or leaves standing a stack that would topple, even if the old drawing has one.
- When a shelf's slides are worked out, each run of neighbors that go the same distance in the same
  direction gets one. So there are never more slides than blocks that slide. That the list then has
  just those slides is only tested.
- On a board that stays, whatever it's now called, no step touches a block of the old drawing whose
  stacks are all unchanged, in the same places. If part of a block changes, the rest may be moved too.
- A shelf's placements come after its removals and slides, so they can wait for the second visit.
- The stockroom lists have just the capacity that each product gains or loses, and the net number of
  boards of each size.

The rules for steps are stated in src/rules.stet and src/step.stet, apart from the code that plans
them. Every run also tries each shelf's steps on a copy. Those checks are proved never to fail, and
are there in case the program was built without its proofs, or the compiler has a fault.

**Only tested:**
- Reading the files: that the sizes, products and stacks are the ones that you wrote, that blank lines,
  comments, rows and boards are told apart, and that a damaged file causes no crash. All that's proved
  there is that shelves have distinct names, that all boards have heights or none has, that every pack
  comes from the pack list, and that no accepted shelf has a blank line between two of its rows.
- That a drawing that's cut short is refused, or gives just its first shelves, unchanged.
- That the command passes the right drawings on, and its messages and exit codes, including the
  warnings about minimum stock and heights, and the order of its complaints.
- Which spellings mean the same bay, and that respelling one changes nothing else. The proofs take the
  bays as they were read.
- That a block's bottom product stays when only the products on top of it change.
- That once unchanged blocks are left alone, the steps keep as much else as they can on the shelf, and
  slide it as little as they can. Their choice is compared with every other, on small shelves.
- That joining slides keeps their order, and changes nothing where there's nothing to join. They're
  compared with a model that starts from a slide for each block, on small shelves.
- The printed words and numbers, with each step's pack or block count, "keeping the gaps", the "Leave"
  lines and `check`'s tables.
  A model of a clerk measures generated shelves and follows their lists, a millimeter at a time.
  It also checks that a list has the line about left edges exactly when it should.
- The order of the printed sections, and of the boards in their steps and in the stockroom lists. A
  model of a fitter follows generated lists along with the clerk.

To run the proofs, use `stet prove --thorough`. To run the tests, use `stet test --thorough --scripts`.
