# Notes

## Open questions about the spec
- **Which cell suits cm and cmm?** We take the rhombus, so that in every group the slides are exactly
  the whole cells. Crystallographers' tables use a rectangle of twice the area, which we refuse.
- **Is a symmetric motif listed twice?** Two copies count as one only if each of the motif's points
  lands on the same place in both. So a dot on a mirror or a center is listed once, and so is a stroke
  along a mirror. A stroke that a mirror turns end for end is listed both ways, since it may be an
  arrow, and an outline may stand for a picture that isn't symmetric.
- **Does a copy that only touches the window reach it?** We say yes.
- **Does `copies` have to be quick for long diagonal shapes?** It tries every cell in their bounds, so
  its time grows with the square of their length. A diagonal stroke of 10,000 cells takes 10 s to give
  10,001 copies. A viewport is such a shape in a flat cell: 25 sides across, in p1, takes 8 ms at 10
  degrees, 0.8 s at 1 and 78 s at 0.1. `max_tries` refuses those at once. Trying just the likely
  columns of each row would serve them, but would change what `max_tries` counts.
- **Should `snap` keep a pointer on a mirror?** It rounds each coordinate by itself, so a place that's
  exactly on a mirror can land one step off it, and is then listed on both sides. In p3m1 at 120
  degrees, (1/8, 1/4) snaps to (1/12, 1/4) in twelfths. A snap that knew the group could prevent that.

## Rules that must always hold
1. Two points fold to the same representative exactly when the group carries one onto the other.
2. A point on a mirror or a center of rotation is never listed twice.
3. Every copy that reaches the window is listed, and no other.
4. A cell whose shape doesn't suit the group is refused, so no copy is ever stretched or skewed.
5. Each group has the slides, turns and reflections that its name stands for, and a copy is called
   mirrored exactly when it is.
6. Nothing in fractions of the cell is ever rounded. An answer is exact, or the call fails.

## Other rules
- A cell is matched with no tolerance: sides of 2 and 2.001 aren't equal.
- A cell needs finite sides above 0, and an angle strictly between 0 and 180 degrees.
- Where several symmetries give one copy, the one that's listed is unmirrored if any is, and doesn't
  depend on the window. `transform_between` prefers an unmirrored one too.
- Copies come in the order of the pattern's operations, then by row, and then by column.
- A polygon is filled by the nonzero rule, and includes its outline. A shape with no points is refused.
- `cell.window` is larger than the viewport by about a millionth of a column at each side and of a row
  at the top and bottom, and by more where floats run out of digits, a hundred million cells from the
  origin. So it may admit a copy that just misses, but never loses one.
- The page calls have only a float's range. A place beyond 10^308 comes out infinite or NaN. Where a
  column's width or a row's height is below 10^-307, places lose digits, and `snap` and `window` may
  miss or be refused.
- `copies` moves the window back to the motif. So it can fail with `:out_of_range` when the window is
  very fine and the motif is far out, though the answer would fit, as with steps of 10^-15 and a motif
  1,001 cells from the origin.
- `then` fails with `:unrelated_transforms` when transforms of different patterns make a shear that an
  operation can't hold.
