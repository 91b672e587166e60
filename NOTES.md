# Notes

## Open questions about the spec
None.

## Rules that must always hold
1. Two points fold to the same representative exactly when the group carries one onto the other.
2. A point on a mirror or a center of rotation is never listed twice.
3. Every copy that reaches the window is listed, and no other.
4. A cell whose shape doesn't suit the group is refused, so no copy is ever stretched or skewed, in
   any kind of cell, turned or not.
5. Each group has the slides, turns and reflections that its name stands for, and a copy is called
   mirrored exactly when it is.
6. Nothing in fractions of the cell is ever rounded. An answer is exact, or the call fails.
7. Tiles laid edge to edge reproduce the pattern exactly, and no smaller upright rectangle does for
   every motif.
8. Every copy in the plane is exactly one placement moved by whole tiles.
9. A whole number of fitted tiles goes round the roller.
10. Fitting changes nothing that's given in fractions of the cell.
11. In an even number of steps, places that are whole cells apart snap to points that are the same
    whole cells apart. README.md says where floats can't keep this rule or the next.
12. In a multiple of 12 steps, a place on a mirror is still on it after snapping.

## Other rules
- cm and cmm take a rhombus, so that in every group the slides are exactly the whole cells. The
  crystallographers' rectangle of twice the area is refused.
- Two copies count as one only if each of the motif's points lands on the same place in both. So a
  stroke along a mirror is listed once, and one that a mirror turns end for end is listed both ways.
- A copy that only touches the window reaches it.
- `copies` goes by a motif's bounds. So its time grows with the square of a diagonal motif's length, and
  a stroke of 10,000 cells takes 10 s.
- A drop's or a brick's fraction is judged by its value, so -1/-2 and 2/4 are both 1/2. By 0, the cell
  is `==` to its rectangle. By any other fraction it suits only p1 and p2, whatever it measures.
- The sides and angle that a drop, a brick or a diamond reports are rounded, and decide nothing. At
  the ends of a float's range, a side can be infinite, and the angle 0 or 180.
- A quarter turn changes only what's on the page, which includes the tile and so the placements.
- A cell that's given by its sides and angle has a tile only with a right angle, or with equal sides
  at 60 or 120 degrees. Any other is refused, even if a rectangle would fit, as in `Cell(2, 1, 60)`.
- A point's place in a tile is never refused, and nor are the placements in a cell that has a tile.
- A cell is matched with no tolerance: sides of 2 and 2.001 aren't equal.
- A cell needs finite sides above 0, and an angle strictly between 0 and 180 degrees.
- Where several symmetries give one copy, the one that's listed is unmirrored if any is, and doesn't
  depend on the window. `transform_between` prefers an unmirrored one too.
- Copies and placements come in the order of the pattern's operations, then by row, and then by column.
- A polygon is filled by the nonzero rule, and includes its outline. A shape with no points is refused.
- `cell.window` is larger than the viewport by about a millionth of a column at each side and of a row
  at the top and bottom, and by more where floats run out of digits, a hundred million cells from the
  origin. So it may admit a copy that just misses, but never loses one. In a drop, a brick or a
  diamond, a column is the width and a row is the height. Columns and rows turn with the cell.
- The page calls have only a float's range. A place, or a tile's width or height, beyond 10^308 comes
  out infinite or NaN. Where a column's width or a row's height is below 10^-307, places lose digits,
  and `snap` and `window` may miss or be refused.
- `copies` moves the window back to the motif. So it can fail with `:out_of_range` when the window is
  very fine and the motif is far out, though the answer would fit, as with steps of 10^-15 and a motif
  1,001 cells from the origin.
- `then` fails with `:unrelated_transforms` when transforms of different patterns make a shear that an
  operation can't hold.
- Fitting keeps the tile's width exactly, unless the group would then skew a copy. There the width is
  scaled as the height is, since no other width keeps both the group and the tile's outline.
- To keep its width, p1 or p2 on equal sides at 60 degrees is fitted as a brick by 1/2. At 120 degrees
  it's fitted as a brick that slides back by 1/2, which `Cell.brick` doesn't offer.
- A tile already has the fitted height if it's within a float's rounding of it, which is taken as four
  epsilons, or 9 parts in 10^16. So a tile of 0.1 is left as it is on a roller of 0.3.
- A float can't hold a fitted size if the tile's width or height comes out infinite, even a width that
  already was, or if it's so tiny that the height misses by more than that rounding.
- Where a fit has several faults, the refusal names the first of: the circumference, no tile, too many
  repeats, the size.
