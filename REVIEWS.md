# Reviews
The owner has settled every question below. README.md and NOTES.md say what holds today.

## 2027-01-08, at 6a09ef1
No bug found.

### What was tried
All of it was through a separate program that adds the package as README.md says.
- 14,190 fits, in every group and kind of cell, at each turn, against a model in exact fractions. It
  compared the repeats and the fitted tile, outline, sides, angle, matrices, `window` and `snap`, and
  the placements for denominators below 10. Each was also fitted a second time, and compared with the
  original's placements and, for those denominators, its copies. The model differed only in four halves
  (1 below), and in six windows that were over three billion cells out and wider, as NOTES.md allows.
- Two million random rounds of the public calls, on numbers at the ends of a float's and an Int's range,
  NaN and subnormals. Nothing panicked, and every fit that was returned went round its roller.
- README.md's three examples, the demo, and building a `Pattern`, `Cell` or `Shape` with braces to get
  round its checks, which the compiler refuses.
- Times for long windows, fine outlines and a drop of 999/1000, and the gaps that NOTES.md names.

### For the owner to decide
README.md or NOTES.md allows each of these, but a user could be hurt. The likeliest harm is first.

1. **Should a half round up when the sizes are decimals?** The ticket says that a half rounds up, but
   ordinary sizes can round down, with no warning. NOTES.md allows it, as the float is just below a half.
   - pm on `Cell(80.0, 86.4)` goes round 648 exactly 7.5 times on paper. It gives 7 repeats, not 8.
   - p2 on `Cell.brick(90.0, 86.4, 1, over: 3)` goes round 648 exactly 2.5 times. It gives 2 repeats
     of 324, not 3 of 216. Yet `Cell(90.0, 259.2)`, which has the same tile on paper, gives 3.
2. **Should `snap` keep a place on its mirror?** NOTES.md says that it can land a step off. On a
   hexagonal cell that happens half the time, however fine the steps. In p3m1 on
   `Cell(60.0, 60.0, 120.0)`, the page's y axis is a mirror. Of the places (0, 0), (0, 1) … (0, 999),
   499 leave it when snapped with `over: 1200`. (0, 1) becomes (1/100, 23/1200), whose orbit has 6
   points and not 3, so a dot drawn there is doubled.
3. **Does `copies` have to be quick for a long upright window?** README.md warns of diagonal shapes and
   flat cells, but a strip of cloth on a brick or a diamond is just as slow. Take p2, the stroke from
   (1/10, 1/10) to (3/10, 2/10), and the `cell.window` from (0, 0) to (100, 50000), a 50 m ribbon in mm.
   Its 400,000 copies take 0.13 s on `Cell(5.0, 5.0)`, and 73 s on `Cell.brick(5.0, 5.0, 1, over: 2)`.
   `Cell.diamond(5.0, 10.0)` takes 33 s. A fifth of the length takes 3 s on the brick.
   Fine outlines are slow too: in p6m, a motif and a window of 2,000 points each took 21 s for 18,000
   copies, against 0.6 s at 200 points. `max_tries` doesn't count points.
4. **Should a fit say that it changed the width?** p4, or cm, on `Cell(400.0, 400.0)` and a roller of
   640 gives a tile of 320 by 320. No other width keeps the group and the outline, and README.md warns
   of it, but a `RollerFit` doesn't, and the cloth's width is already planned.
5. **Should a symmetric outline count once?** In p4m, `Shape.box(1, 1, 3, 3, over: 4)` has 8 placements,
   which are all the same square with its corners in another order. Someone who uses the placements to
   "count or stitch each copy once" stitches it eight times.
6. **How should an editor save a fitted cell of 120 degrees?** p1 on `Cell(40.0, 40.0, 120.0)`, fitted
   to 630, is a backward brick that no constructor makes. Rebuilt from its `a`, `b` and `degrees`, it
   fails with `:no_tile`. The editor has to keep the old cell and the roller, and fit again.

## 2027-01-08, at 1ee6cf3
No bug found. The review above was mostly of fitting and extreme numbers, so this one looked elsewhere.

### What was tried
- 8,500 calls of `copies` and `placements` from a separate program, against a search in Python with its
  own table of the groups and its own geometry. All 167,892 copies agreed, in their printed transforms,
  handedness and page matrices. That covered every group and kind of cell, after up to five fits and
  turns in a row. The shapes had holes, crossings, retraced edges and points on mirrors and centers. The
  windows were such shapes, tiles' outlines, and viewports, some reversed or with no width.
- The project's 135 tests as JavaScript and as Wasm, for an editor in a browser. All passed.
- Folded points, shapes, copies and tile places as keys of a `Set`, and releasing the separate program.
- `max_tries` at its edge and on a huge viewport, and `snap` at ties and with an `over` of 0 or below.
- Times. The benchmark is as fast as before the last two tickets. Steps of 10^-17 only double the time
  of `copies`. At 999/1000, `placements` takes about 13 ms in a drop or a brick at each turn, and
  `copies` takes 1.5 s for the drop's outline.

### For the owner to decide
No rule forbids these, but a user could be hurt. They add to the six above, which are still open.

1. **Should `snap` break a tie the same way in every repeat?** On `Cell(64.0, 64.0)` with the demo's
   `over: 12_000`, every odd pixel is halfway between two steps. So places that the group carries onto
   each other can snap to points that it doesn't, and a click on a dot's copy doesn't fold to the dot.
   - In p1, (1, 0) and (−63, 0) are one cell apart, but fold to (47/3000, 0) and (187/12000, 0).
   - In pm, (1, 0) and (63, 0) are mirror images, and differ in the same way.
2. **Should a fit warn when it crushes the design?** p2 on `Cell.brick(90.0, 30.0, 33, over: 100)`, a
   third typed as 33%, has a tile 3,000 high. On README.md's roller of 672 it's fitted with no warning,
   and its rows go from 30 to 6.72 high, where a true third gives 32. The ticket asks for one repeat at
   least. Fits also add up: pm on `Cell(80.0, 640.0)` is 820 high on a roller of 820, but 410 if it was
   fitted to 1,018 first. README.md doesn't say to fit from the original each time.
3. **How should an editor save any drop, brick, diamond or turned cell?** This widens 6 above. A `Cell`
   doesn't report its kind, width, height, fraction or turns, and `a`, `b` and `degrees` don't rebuild it.
   Rebuilt from those, `Cell.drop(60.0, 80.0, 1, over: 2)` has no tile. `Cell.diamond(50.0, 50.0)` is
   still accepted by p4m, but lies at 45 degrees to the old one, with a tile of 35.36 and not 50.
4. **Does `copies` have to be quick for a large, fine motif in a small window?** In p6m on
   `Cell(5.0, 5.0, 120.0)`, take a stroke of 2,000 points round a circle of radius 50 cells. The viewport
   from (0, 0) to (1, 1) has 1,136 copies, which take 9 s. NOTES.md says that every cell in the bounds is
   tried, but README.md only warns of long diagonal shapes and flat cells.
5. **Should a refusal say that a drop or a brick suits only p1 and p2?** cm rightly refuses
   `Cell.drop(4.0, 5.0, 3, over: 5)`, but says "cm needs a cell with equal sides", and the cell reports
   sides of 5 and 5. No other size would help, and the message doesn't suggest a diamond.
