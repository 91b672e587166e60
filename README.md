# wallpaper
This package is for textile and tile editors that are written in Stet. A person draws something once,
and the package works out where all of its repeated copies go. It uses exact fractions, so no copy
drifts, goes missing or is drawn twice. It can also find the rectangle that a printer repeats, and
resize a pattern to go round a roller.

It relies on four terms:
- A **cell** is the parallelogram that repeats across the plane. Points are fractions of its two sides,
  so `Point(1, 2, over: 3)` is a third of the way along the first and two thirds along the second.
- A **group** is one of the seventeen ways that a flat pattern can repeat, by slides, turns and
  reflections, which are its *symmetries*. For example, p1 only slides, and pm also has mirrors. A group
  and a cell together make a `Pattern`.
- A **motif** is what the person drew, which is a dot, a stroke or a filled polygon.
- A **window** is the area that you want to fill with the motif's copies, such as the part that's on screen.

## Listing a motif's copies
Make a project, and add this package to it:

    stet new sketch tool empty
    cd sketch
    stet add PATH/TO/THIS/FOLDER tiles/wallpaper

Put this in src/main.stet, and run it with `stet run src/main.stet`. The group is pg, which mirrors the
motif as it slides it by half a cell, and the window is one cell.

```stet
import tiles/wallpaper { Cell, Pattern, Point, Shape }

fn main() {
  pattern = Pattern(:pg, Cell(80.0, 60.0))
  motif = Shape.stroke([Point(1, 1, over: 10), Point(3, 2, over: 10)])
  window = Shape.box(0, 0, 1, 1)
  for listed in pattern.copies(motif, window) {
    start = listed.transform.apply(motif.points[0])
    Console.print("{listed.transform} {listed.handedness}, starts at {start}")
  }

  Console.print("{pattern.fold(Point(7, 9, over: 10))}")
}
```
```text
(x, y) same, starts at (1/10, 1/10)
(-x+1, y+1/2) mirrored, starts at (9/10, 3/5)
(3/10, 2/5)
```

Each copy has the transform that makes it, and says whether it's mirrored. The last line *folds* a point
to the one representative that all of its copies share, which tells an editor that two clicks are on the
same point of the design.

In this folder, demo/main.stet draws an SVG sheet of all seventeen groups:

    stet build demo/main.stet -o tmp/demo && tmp/demo > tmp/sheet.svg

## What you can rely on
It's proved that two points fold together exactly when the pattern carries one onto the other, that
each copy that reaches the window is listed once, and that a cell that doesn't suit its group is
refused. It's only tested that each group is the one that it's named for, and that the copies come in
order. Drawing and snapping on your page use floats, and are only tested too. The full lists are under
[What's proved](#whats-proved) and [What's only tested](#whats-only-tested), and the limits are in
[the fine print](#the-fine-print).

## Choosing a cell
`Cell(a, b, degrees)` has two sides and the angle between them, which is 90 if you leave it out.
`Pattern(group, cell)` fails with `:unsuitable_cell` unless the cell has exactly this shape:

| Groups | Sides | Angle |
|-|-|-|
| p1, p2 | any | any |
| pm, pg, pmm, pmg, pgg | any | 90 |
| cm, cmm | equal | any |
| p4, p4m, p4g | equal | 90 |
| p3, p3m1, p31m, p6, p6m | equal | 120 or 60 |

Three more cells take a width w and a height h. A *drop* shifts each column, and a *brick* each row, by
the fraction f, which is `numerator / over`. It has to be at least 0 and below 1, with a denominator of
at most 1,000 in lowest terms.

| Cell | Its sides on the page | Groups |
|-|-|-|
| `Cell.drop(w, h, numerator, over)` | (w, f·h) and (0, h) | p1 and p2. By 0, it's `Cell(w, h)`. |
| `Cell.brick(w, h, numerator, over)` | (w, 0) and (f·w, h) | The same. |
| `Cell.diamond(w, h)` | (w/2, h/2) and (−w/2, h/2) | p1, p2, cm and cmm. If w is exactly h, all that a square suits. |

`cell.turned()` gives any cell a quarter turn on the page, taking the place (x, y) to (−y, x).

## Printing a pattern
A printer takes one upright rectangle that repeats without a seam, which is the cell's *tile*. Draw the
copies that reach its outline, and clip them to it. To count or stitch each copy once per repeat, use
the *placements*, which are the copies that start in the tile.

```stet
import tiles/wallpaper { Cell, Pattern, Point, Shape, Tile }

fn main() {
  cell = Cell.drop(60.0, 80.0, 1, over: 2)
  (pattern, tile) = (Pattern(:p1, cell), Tile(cell))
  stroke = Shape.stroke([Point(6, 1, over: 8), Point(10, 1, over: 8)])
  Console.print("{tile.width} by {tile.height}, {pattern.placements(stroke).size} strokes a repeat")

  for listed in pattern.copies(stroke, tile.outline) {
    ends = stroke.moved(listed.transform).points.map(point => cell.to_page(point))
    Console.print("draw {ends[0].x},{ends[0].y} to {ends[1].x},{ends[1].y}")
  }
}
```
```text
120 by 80, 2 strokes a repeat
draw 105,0 to 135,20
draw -15,0 to 15,20
draw 45,40 to 75,60
draw 105,80 to 135,100
```

A roller prints along the page's y axis, and leaves a seam unless a whole number of tiles goes round it.
`pattern.fit_to_roller(circumference)` gives the nearest number of `repeats`, and the `pattern` resized
to suit. A half rounds up, and there's always at least one.

```stet
import tiles/wallpaper { Cell, Pattern, Tile }

fn main() {
  bricks = Pattern(:p2, Cell.brick(90.0, 30.0, 1, over: 3))
  fit = bricks.fit_to_roller(672.0)
  tile = Tile(fit.pattern.cell)
  Console.print("{fit.repeats} repeats of {tile.width} by {tile.height}")
}
```
```text
7 repeats of 90 by 96
```

No motif needs redrawing, since nothing changes in fractions of the cell. But **in some groups the width
changes too,** so read [Fitting](#fitting) before you print.

## Calls
Every refusal is a `Problem`, which prints as a message. These calls are exact:

| Call | What it gives |
|-|-|
| `Group.all`, `Group.from_name(name)` | The groups, for a menu. |
| `pattern.operations` | The group's 1 to 12 operations. Each symmetry is one of them, and then a slide by whole cells. |
| `pattern.has(transform)` | Whether a transform is one of those symmetries. |
| `pattern.orbit(point)` | All of the point's copies with 0 ≤ x, y < 1, once each. |
| `pattern.fold(point)` | The representative, which is the one of those with the least y, and then the least x. |
| `pattern.transform_between(from, to)` | A symmetry that carries one point onto the other, or none. |
| `pattern.copies(motif, window)` | Each copy of the motif that shares a point with the window, even if it only touches. |
| `Shape.dot`, `stroke`, `polygon`, `box` | A motif or a window. A polygon is filled, and needn't be convex. |
| `shape.moved(transform)`, `shape.meets(other)` | A copy's own points, and whether two shapes share a point. |
| `transform.apply(point)`, `then(next)`, `inverse()` | The moved point, two transforms in turn, and the way back. |
| `tile.outline` | A window whose corners are the origin, the one along x, the far one, and the one along y. |
| `tile.place(point)` | The point's place after moving by whole tiles. Its `x` and `y` are `Fraction`s of the width and height, from 0 to below 1. |
| `pattern.placements(motif)` | The copies whose first point is in the tile, leaving out its two far edges. They're merged and ordered as in `copies`. |

These calls join the cell to your page, where an unturned `Cell(a, b, degrees)` has its first side along
the x axis. They use floats, so they round.

| Call | What it gives |
|-|-|
| `cell.snap(place, over)` | The point at a pointer's place, in steps of 1 / `over`. |
| `cell.to_page(point)` | A point's place on the page. |
| `cell.matrix(transform)` | The six numbers of an SVG or canvas transform. |
| `cell.window(corner, opposite)` | A window that covers a viewport. |
| `Tile(cell)` | The tile, with its `width` and `height` on the page, and its exact `area` in cells. |

## What's proved
Each promise ends with the name of its statement. A plain name, such as `tile_is_upright`, is a law in
[proved.stet](proved.stet), under the same heading. Any other is the function or the type that carries the
claims, and links to its file.

**Folding**
- Two points fold to the same representative exactly when one of the pattern's symmetries carries one
  onto the other (`copies_fold_together`, `only_copies_fold_together`).
- `transform_between` then finds such a symmetry, which is unmirrored if any is
  ([Pattern.transform_between](fold.stet), `unmirrored_is_preferred`).
- The representative is the least of the point's own copies with 0 ≤ x, y < 1, by y and then by x
  (`folds_to_a_copy`, `folds_to_the_least`). Folding never fails ([Pattern.fold](fold.stet)).
- `orbit` lists just those copies, once each (`orbit_is_the_copies_at_home`, [Pattern.orbit](fold.stet)).

**Copies**
- `copies` lists every copy that shares a point with the window, and no other. Each one's transform
  is a symmetry of the pattern, and is unmirrored if any that makes that copy is. No two put all of the
  motif's points in the same places, so a point that's exactly on a mirror or a center is never listed
  twice ([Pattern.copies](copies.stet)).
- Without `max_tries`, it doesn't refuse a motif and a window whose points are within a hundred million
  cells of the origin, and have even denominators of at most a billion ([Pattern.copies](copies.stet)).
- `meets` is true exactly when two shapes share a point ([Shape.meets](shape.stet)).
- `moved` moves each point exactly, and fails only if one would be out of range ([Shape.moved](shape.stet)).

[plane.stet](plane.stet) says what "share a point" means, without calling the code: some point with
rational coordinates is in both shapes, on a line or inside a polygon by SVG's nonzero rule.

**Cells and groups**
- `Cell` accepts just finite sides above 0 and an angle strictly between 0 and 180 degrees
  ([Cell.new](cell.stet)). The other cells accept just finite widths and heights above 0, and the
  fractions above ([Cell.drop, Cell.brick, Cell.diamond](cell.stet)).
- `Pattern` accepts just the cells in the two tables above, with no tolerance
  ([Pattern.new](pattern.stet), `cells_are_matched_exactly`).
- A turn keeps the groups that a cell suits, and four give back the cell (`turning_keeps_the_groups`,
  `four_turns_give_back_the_cell`).
- A pattern's operations form a group ([Pattern](pattern.stet)). None of them stretches or skews a copy,
  going by the cell's exact shape and not by floats on the page (`no_copy_is_stretched`).
- A copy is called mirrored exactly when its transform swaps left turns with right ones
  (`mirrored_swaps_left_and_right`).

**Tiles**
- Just the cells that [the fine print](#cells-and-tiles) names have a tile, turned or not
  ([Tile.new](tile.stet)).
- The outline's sides are upright slides by whole cells, and no shorter such slide is upright. That's on
  an exact page, which [exact_page.stet](exact_page.stet) defines without calling the code
  ([Tile](tile.stet), `tile_is_upright`, `tile_is_smallest`).
- Tiles laid edge to edge reproduce the pattern. Whenever `copies` answers for the outline, a point
  anywhere is on some copy exactly when, moved into the tile, it's on a listed one (`tiles_cover_once`,
  `tiles_reproduce_the_pattern`).
- `place` gives the exact fractions, in lowest terms, for every point ([Tile.place](tile.stet),
  [Fraction](fraction.stet), `tile_measures_the_page`).
- `placements` lists just the copies that start in the tile, unmirrored where they can be, and fails
  only if there's no tile ([Pattern.placements](placements.stet)).
- Every copy in the plane is exactly one placement, moved by whole tiles (`every_copy_has_a_placement`,
  `no_copy_has_two_placements`).

**Rollers**
- Fitting keeps the group, the quarter turns and the operations, and the fitted cell suits the group
  ([Pattern.fit_to_roller](roller.stet), [Pattern](pattern.stet)).
- It keeps every fold, and the tile's outline, area and places (`fitting_keeps_the_folds`,
  `fitting_keeps_the_tile`).
- A motif has the same placements after fitting, and the same copies in a window unless `copies`
  refuses (`fitting_keeps_the_placements`, `fitting_keeps_the_copies`).
- The repeats are `circumference / tile.height` to the nearest whole number, and at least 1. A half
  rounds up, and so does a quotient that's short of one by up to 6 parts in 10^16. One that's short by
  12 parts or more rounds down ([Pattern.fit_to_roller](roller.stet)).
- A bad circumference, a cell with no tile and more than a million repeats each get their own refusal,
  which nothing else gets ([Pattern.fit_to_roller](roller.stet)).

**Numbers**
- A point is exactly the fraction that you gave. `Point` refuses only a denominator of 0, or a place
  that no point can hold ([Point.new](point.stet)). Two points at one place are `==`
  (`one_place_is_one_point`).
- `apply` is exact, and fails only if the answer is out of range ([Transform.apply](transform.stet)).
- `then` and `inverse` are exact whenever they succeed (`then_carries_on`, `inverse_carries_back`). With
  slides of at most 10^18 cells, `inverse` never fails, and nor does `then` for two symmetries of one
  pattern ([Transform.inverse, Transform.then](transform.stet), [Pattern](pattern.stet)).
- None of the package's own sums, indexes or conversions can overflow or panic, whatever you pass
  ([must only panic explicitly](wallpaper.stet)).

The proofs rely on the claims of Stet's own libraries, including its big integers. They don't rule
out a panic inside those, or running out of time or memory.

## What's checked at run time
`Pattern` tests that its generators make at most twelve operations, and no shear. It would panic, and
not give a wrong answer. Tests build every group, the hexagonal ones at both angles.

`fit_to_roller` checks on every call that the repeats times the fitted tile's `height` make the
circumference, to one part in 10^15. If they don't, it fails with `:size_out_of_range`.

## What's only tested
[tests/cells.tests](tests/cells.tests) lists the forms of cell that the tests cover.
- **Groups.** Each is compared with the crystallographers' tables and with Conway's signature. The first
  table above refuses only cells in which the group would stretch or skew a copy.
- **Copies.** A search that has its own geometry checks their order, up to a billion cells out, and that
  the symmetry that's listed for a copy doesn't depend on the window. Tests also cover how `max_tries`
  counts, that long strips are listed in good time, and that huge numbers only fail with `:out_of_range`.
- **Placements.** Their order and their symmetries are compared with the copies that reach the outline.
- **The page.** Tests cover `to_page`, the floats that cells and tiles report, and that a tile's outline
  and places agree with those. They check that a window covers its viewport and little more, and that a
  symmetry's matrix is rigid, even in tiny, huge, long, tall and nearly flat cells. They also check that
  a turn changes no operation, fold or copy.
- **Snapping.** Ties are compared with exact rounding, and places on mirrors with a search of the grid.
- **Rollers.** No proof says that you get a fit, but tests get one at sizes from 10^-280 to 10^280. They
  check what happens to the width, that a cell that already fits is left as it is, that a half in decimal
  sizes rounds up, and that copies and placements keep their order and their symmetries.
- **The rest.** Tests cover each refusal's words, which refusal a bad width, height or fraction gets, the
  points of `Shape.dot` and `Shape.box`, and how values print.

## The fine print
### Cells and tiles
Origins and axes follow the International Tables for Crystallography, except that cm and cmm use a
rhombus, with the mirrors on its diagonals, so that in every group the slides are exactly the whole
cells. The crystallographers' rectangle of twice the area is refused.

A drop, a brick or a diamond reports `a`, `b` and `degrees`, but those are rounded, and decide nothing.
To save any cell, keep the numbers that made it, its turns and any roller, since the sides and angle
that it reports don't rebuild it.

The tile is the smallest upright rectangle, from the origin toward positive x and y on the page, whose
sides are slides by whole cells. Every drop, brick and diamond has one, and so does a cell with a right
angle, or with equal sides at 60 or 120 degrees. Any other is refused with `:no_tile`, even if a
rectangle would fit, as in `Cell(2.0, 1.0, 60.0)`.

A quarter turn changes a cell's tile and so the placements, but not its groups, operations, folds or the
copies in an exact window.

### Lines and copies
Lines have no width here, so a wide pen's ink can reach a viewport or a tile from a copy that misses it.
For such a pen, use a `cell.window` that goes half of its width further.

Two copies count as one only if each of the motif's points lands on the same place in both. So a stroke
along a mirror is listed once. But a shape whose points only swap places, such as a stroke across a mirror
or a square turned about its center, is listed once for each way.

### Fitting
A cell that already fits is left as it is. Otherwise the tile keeps its width, except where that would
skew the copies. In these patterns the width is scaled as the height is, so check it against your cloth:
- p4, p4m, p4g, p3, p3m1, p31m, p6 and p6m.
- cm and cmm, unless the cell is a diamond.
- pm, pg, pmm, pmg and pgg, if the cell is a diamond.

Start each fit from the original pattern, since fits add up. A tile that's far taller than the roller is
crushed to fit it, so compare the tile before and after.

A half is judged to a float's rounding: `circumference / tile.height` may fall short of it by four epsilons,
or 9 parts in 10^16. That covers sizes that are typed as decimals, so a tile of 86.4 goes round 648 eight
times. It may not cover sizes below 10^-307, or ones that your own sums have rounded many times.

A fit fails with `:impossible_circumference` unless that's finite and above 0, with `:no_tile`, with
`:too_many_repeats` above a million after rounding, or with `:size_out_of_range` if a float can't hold
the fitted size.

### Snapping
`snap` rounds each coordinate to its nearest step. One that's halfway goes to the even step, counted
from the origin. So if `over` is even, places that are whole cells apart snap to points that are the
same whole cells apart.

If `over` is a multiple of 12, a place on a mirror of any group that the cell suits goes to the nearest
point that's on both the grid and that mirror. From halfway between two, it goes to the one whose
coordinates are both even steps. A place where mirrors cross stays on them all.

"Halfway" and "on a mirror" are to a float's rounding: a place counts if moving one coordinate by its
tolerance would put it there. For a coordinate of c cells, that's 8ε · (|c| + 4) cells, where ε is
2.2 · 10^-16, so it's 7 · 10^-15 at the origin. If 10^13 steps make less than 4 cells, they replace the 4.
- A side that leans adds its coordinate's tolerance to the other's, times the columns or rows that it
  leans across. That's f in a drop or a brick, 1 for each side of a diamond, and otherwise
  |b · cos(degrees) / a| for the second side.
- A tie is never allowed more than 1/16 of a step. So ties are found out to 10^13 steps from the
  origin, divided by the lean if that's above 1. Beyond that, one may go to either step.
- A place stays on its mirrors out to 10^11 cells from the origin, however fine the steps. Beyond that,
  the tolerance grows too wide to tell mirrors apart, and in the end every place goes to a twelfth.
- Of two places that are whole cells apart, one can be just within its tolerance and the other just
  outside, and then their points may be a step off. That can happen to a place that you work out from
  one many cells further out, since it keeps the far one's error. So snap first, and move the point.

### Sizes and speed
A point's numerators and its even common denominator go up to 10^18, and a call that needs more fails
with `:out_of_range`, even if it only needs them on the way to a small answer. Steps of a billionth work
out to a hundred million cells from the origin. `copies` moves the window back to the motif, so it can
fail for a window in steps of 10^-15 and a motif that's only 1,001 cells out.

`copies` tries each operation in the cells where the motif's bounds come near the window. So for a small
motif in a viewport, the time grows with a strip's length, whichever way it runs: the 400,000 copies on
a brick ribbon in bench/ribbons.stet take 0.1 s. A long diagonal motif, or a hollow window, still takes
far more tries than it has copies. The time grows with the square of a diagonal motif's length, and a
stroke of 10,000 cells takes 10 s.

If users can zoom out or flatten the cell without end, pass `max_tries`, and `copies` fails at once when
there could be more. That counts each operation in every cell where the bounds of the motif and the
window could overlap, including those that would be skipped. The bounds follow the cell's sides, so the
brick ribbon counts 100 million. Listing copies is also slower for shapes of many points, which
`max_tries` doesn't count.

In bench/main.stet, on p6m, a point is made and folded in 100 ns, the 1,600 copies of a 200-point stroke
take 5 ms, and 12 million copies of a 10-point stroke take 2 s.

`place` and `placements` take points of any size. `placements` tries each cell in the tile's bounds,
however large or far the motif is. The most is at a drop of 999/1000, where 200 points in p2 take
about 10 ms.
