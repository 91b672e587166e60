# Notes

## Open questions about the spec
- **Which cell suits cm and cmm?** We take the rhombus, so that in every group the slides are exactly
  the whole cells. Crystallographers' tables use a rectangle of twice the area, which we refuse.
- **Is a symmetric motif listed twice?** Two copies count as one only if each of the motif's points
  lands on the same place in both. So a dot on a mirror or a center is listed once, and so is a stroke
  along a mirror. A stroke that a mirror turns end for end is listed both ways, since it may be an
  arrow, and an outline may stand for a picture that isn't symmetric.
- **Does a copy that only touches the window reach it?** We say yes.

## Rules that must always hold
1. Two points fold to the same representative exactly when the group carries one onto the other.
2. A point on a mirror or a center of rotation is never listed twice.
3. Every copy that reaches the window is listed, and no other.
4. A cell whose shape doesn't suit the group is refused, so no copy is ever stretched or skewed.
5. Each group has the slides, turns and reflections that its name stands for, and a copy is called
   mirrored exactly when it is.
6. Nothing in fractions of the cell is ever rounded. An answer is exact, or the call fails.
