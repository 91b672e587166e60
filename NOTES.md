# Notes

## Open questions about the spec
None.

## Rules that must always hold
1. Two points fold to the same representative exactly when the group carries one onto the other.
2. Every copy that reaches the window is listed once, and no other. So a point on a mirror or a center
   of rotation is never listed twice.
3. A cell whose shape doesn't suit the group is refused, so no copy is ever stretched or skewed, in
   any kind of cell, turned or not.
4. Each group has the slides, turns and reflections that its name stands for, and a copy is called
   mirrored exactly when it is.
5. Nothing in fractions of the cell is ever rounded. An answer is exact, or the call fails.
6. Tiles laid edge to edge reproduce the pattern exactly, and no smaller upright rectangle does for
   every motif.
7. Every copy in the plane is exactly one placement moved by whole tiles.
8. Fitting makes a whole number of tiles go round the roller, and changes nothing that's given in
   fractions of the cell.
9. In an even number of steps, places that are whole cells apart snap to points that are the same
   whole cells apart. README.md says where floats can't keep this rule or the next.
10. In a multiple of 12 steps, a place on a mirror is still on it after snapping.

## Other rules
- Copies and placements come in the order of the pattern's operations, then by row, and then by column.
- A drop's or a brick's fraction is judged by its value, so -1/-2 and 2/4 are both 1/2.
- A shape with no points is refused.
- `then` fails with `:unrelated_transforms` when transforms of different patterns make a shear that an
  operation can't hold.
- A call with several faults is refused for the first. For a drop, a brick or a diamond, the order is
  the width, the height, and any fraction. For a fit, it's the circumference, no tile, too many repeats,
  and the size.
- `cell.window` is larger than the viewport by about a millionth of a column at each side and of a row
  at the top and bottom, and by more where floats run out of digits, a hundred million cells from the
  origin. So it may admit a copy that just misses, but never loses one. In a drop, a brick or a
  diamond, a column is the width and a row is the height. Columns and rows turn with the cell.
- The page has only a float's range. A place, a reported side, or a tile's width or height beyond
  10^308 comes out infinite or NaN, and a reported angle can round to 0 or 180. Where a column's width
  or a row's height is below 10^-307, places lose digits, and `snap` and `window` may miss or be refused.
- To keep its width, p1 or p2 on equal sides at 60 degrees is fitted as a brick by 1/2. At 120 degrees
  it's fitted as a brick that slides back by 1/2, which `Cell.brick` doesn't offer.
- A tile already has the fitted height if it's within a float's rounding of it, which is taken as four
  epsilons, or 9 parts in 10^16. So a tile of 0.1 is left as it is on a roller of 0.3.
- A float can't hold a fitted size if the tile's width or height comes out infinite, even a width that
  already was, or if it's so tiny that the height misses by more than that rounding.
