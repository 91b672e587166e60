# wallpaper
Exact transforms for the seventeen wallpaper groups, for textile and tile editors written in Stet.
Choose a group and a cell. The package folds any point to one representative, and lists the copies
of a motif that reach a window, each with its transform and its handedness.

Add it to your project with `stet add PATH/TO/THIS/FOLDER tiles/wallpaper`, and then:

```stet
import tiles/wallpaper { Cell, Pattern, Point, Shape }

fn main() {
  pattern = Pattern(:pg, Cell(80.0, 60.0))
  Console.print("{pattern.fold(Point(7, 9, over: 10))}")

  stroke = Shape.stroke([Point(1, 1, over: 10), Point(3, 2, over: 10)])
  for listed in pattern.copies(stroke, Shape.box(0, 0, 1, 1)) {
    start = listed.transform.apply(stroke.points[0])
    Console.print("{listed.transform} {listed.handedness}, starts at {start}")
  }
}
```
```text
(3/10, 2/5)
(x, y) same, starts at (1/10, 1/10)
(-x+1, y+1/2) mirrored, starts at (9/10, 3/5)
```

demo/main.stet goes from a drawing on the page to an SVG sheet of all seventeen groups:

    stet build demo/main.stet -o tmp/demo && tmp/demo > tmp/sheet.svg

## Groups and cells
`Cell(a, b, degrees)` has two sides and the angle between them, which is 90 if you leave it out.
`Pattern(group, cell)` fails with `:unsuitable_cell` unless the cell has exactly this shape:

| Groups | Sides | Angle |
|-|-|-|
| p1, p2 | any | any |
| pm, pg, pmm, pmg, pgg | any | 90 |
| cm, cmm | equal | any |
| p4, p4m, p4g | equal | 90 |
| p3, p3m1, p31m, p6, p6m | equal | 120 or 60 |

Origins and axes follow the International Tables for Crystallography, except that cm and cmm use a
rhombus, with the mirrors on its diagonals. `Group.all` and `Group.from_name` serve a menu.

## Calls
Points are exact fractions of the cell's two sides, so `Point(1, 2, over: 3)` is (1/3, 2/3). Every
refusal is a `Problem`, which prints as a message.

| Call | What it gives |
|-|-|
| `pattern.operations` | The group's 1 to 12 operations. Each symmetry is one of them, and then a slide by whole cells. |
| `pattern.has(transform)` | Whether a transform is one of those symmetries. |
| `pattern.fold(point)` | The representative: of the point's copies with 0 ≤ x, y < 1, the one with the least y, and then the least x. |
| `pattern.orbit(point)` | All of the point's copies with 0 ≤ x, y < 1, once each. |
| `pattern.transform_between(from, to)` | A symmetry that carries one point onto the other, or none. |
| `pattern.copies(motif, window)` | Each copy of the motif that shares a point with the window. |
| `Shape.dot`, `stroke`, `polygon`, `box` | A motif or a window. A polygon is filled, and needn't be convex. |
| `shape.moved(transform)`, `shape.meets(other)` | A copy's own points, and whether two shapes share a point. |
| `transform.apply(point)`, `then(next)`, `inverse()` | The moved point, two transforms in turn, and the way back. |

These four join the cell to your page, where its first side lies along the x axis. They use floats,
and they're the only calls that round.

| Call | What it gives |
|-|-|
| `cell.snap(place, over)` | The point at a pointer's place, in steps of 1 / `over`. |
| `cell.to_page(point)` | A point's place on the page. |
| `cell.matrix(transform)` | The six numbers of an SVG or canvas transform. |
| `cell.window(corner, opposite)` | A window that covers a viewport. Lines have no width, so first widen it by half your pen's. |

## Sizes
A point's numerators and its even common denominator go up to 10^18, and a call that needs more fails
with `:out_of_range`. Steps of a billionth work out to a hundred million cells from the origin.

`copies` tries each operation in every cell where the bounds of the motif and the window could
overlap, which for a long diagonal shape, or a viewport on a nearly flat cell, is far more cells than
have a copy. If users can zoom out or flatten the cell without end, pass `max_tries`, and it fails at
once when there would be more. In bench/main.stet, on p6m, a point is made and folded in 100 ns, the
1,600 copies of a 200-point stroke take 5 ms, and 12 million copies of a 10-point stroke take 3 s.

## What's proved
**Folding**
- Two points fold to the same representative exactly when one of the pattern's symmetries carries one
  onto the other. `transform_between` then finds such a symmetry, which is unmirrored if any is.
- The representative is the least of the point's own copies with 0 ≤ x, y < 1, by y and then by x.
  Folding never fails. `orbit` lists just those copies, once each.

**Copies**
- `copies` lists every copy that shares a point with the window, and no other. Each one's transform
  is a symmetry of the pattern, and is unmirrored if any that makes that copy is.
- No two listed copies put all of the motif's points in the same places, so a point on a mirror or a
  center is never listed twice.
- Without `max_tries`, it doesn't refuse a motif and a window whose points are within a hundred
  million cells of the origin, and have even denominators of at most a billion.
- `meets` is true exactly when two shapes share a point. `moved` moves each point exactly, and fails
  only if one would be out of range.

plane.stet says what "share a point" means, without calling the code: some point with rational
coordinates is in both shapes, on a line or inside a polygon by the nonzero rule.

**Cells and groups**
- `Cell` accepts just finite sides above 0 and an angle strictly between 0 and 180 degrees. `Pattern`
  accepts just the cells in the table above, with no tolerance.
- A pattern's operations form a group, and none of them stretches or skews a copy. That's about
  exact lengths in a cell with those equal sides and that angle, and not about floats on the page.
- A copy is called mirrored exactly when its transform swaps left turns with right ones.

**Numbers**
- A point is exactly the fraction that you gave, and two points at one place are `==`. `Point` refuses
  only a denominator of 0, or a place that no point of the sizes above can hold.
- `apply`, `then` and `inverse` are exact whenever they succeed. `apply` fails only if the answer is
  out of range. With slides of at most 10^18 cells, `inverse` never fails, and nor does `then` for
  two symmetries of one pattern.

**Crashes**
- None of the package's own sums, indexes or conversions can overflow or panic, whatever you pass.

The proofs rely on the claims of Stet's own libraries, including its big integers. They don't rule
out a panic inside those, or running out of time or memory.

## What's checked at run time
`Pattern` tests that its generators make at most twelve operations, and no shear. It would panic, and
not give a wrong answer. Tests build every group, the hexagonal ones at both angles.

## What's only tested
- That each group is the one that it's named for. All seventeen are compared with the tables, as
  written out in group.tests, and their centers and mirrors with Conway's signatures.
- That the table refuses no more cells than it has to, since the group would stretch or skew a copy
  in each.
- The order of the copies, and that which symmetry is listed for one doesn't depend on the window.
  The whole list is compared with a search that has its own geometry, on random dots, strokes and
  polygons in every group, with mixed denominators and up to a billion cells out.
- How `max_tries` counts, and that beyond the sizes above `copies` only fails with `:out_of_range`.
- That `Shape.dot` and `Shape.box` have the points that you gave, and how values print.
- The four calls for the page. That includes that `cell.window` covers its viewport and little more,
  and that a symmetry's matrix is rigid, in tiny, huge, long, tall and nearly flat cells.
