# Notes

## Open questions
- **Can the shelves themselves change between seasons?** The spec only speaks of moving goods. So a
  reset is refused unless both drawings have the same shelves, with the same measurements.
- **What is stock capacity checked against?** The spec names no target. The pack list may give a
  product a `min_stock`, and a drawing that shows the product has to hold that many packs.
- **Does "shelf by shelf" mean one visit to each shelf?** Two shelves that swap goods can't be
  finished one after the other. So the list goes shelf by shelf twice: first to remove and slide,
  and then to place.

## Rules that must always hold
1. No accepted shelf exceeds its width, headroom or depth, by even a millimeter, and a shelf that
   fits exactly is accepted.
2. Following the instructions produces exactly the new layout.
3. No instruction puts goods in occupied space, or slides them through other goods.
4. A block whose position and contents are unchanged is left alone.
5. Stock capacity never counts packs that the shelf isn't deep enough to hold.
