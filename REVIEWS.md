# Reviews

## 2027-01-08, at 6a09ef1
No bug found.

### What was tried
All of it was through a separate program that adds the package as README.md says.
- 14,190 fits, in every group and kind of cell, at each turn, against a model in exact fractions. It
  compared the repeats and the fitted tile, outline, sides, angle, matrices, `window` and `snap`, and
  the placements for denominators below 10. Each was also fitted a second time, and compared with the
  original's placements and, for those denominators, its copies. The model differed only in four halves
  (1 below), and in six windows that were over three billion cells out and wider, as NOTES.md allows.
- Two million random rounds of the public calls, on numbers at the ends of a float's and an Int's range,
  NaN and subnormals. Nothing panicked, and every fit that was returned went round its roller.
- README.md's three examples, the demo, and building a `Pattern`, `Cell` or `Shape` with braces to get
  round its checks, which the compiler refuses.
- Times for long windows, fine outlines and a drop of 999/1000, and the gaps that NOTES.md names.

### For the owner to decide
README.md or NOTES.md allows each of these, but a user could be hurt. The likeliest harm is first.

1. **Should a half round up when the sizes are decimals?** The ticket says that a half rounds up, but
   ordinary sizes can round down, with no warning. NOTES.md allows it, as the float is just below a half.
   - pm on `Cell(80.0, 86.4)` goes round 648 exactly 7.5 times on paper. It gives 7 repeats, not 8.
   - p2 on `Cell.brick(90.0, 86.4, 1, over: 3)` goes round 648 exactly 2.5 times. It gives 2 repeats
     of 324, not 3 of 216. Yet `Cell(90.0, 259.2)`, which has the same tile on paper, gives 3.
2. **Should `snap` keep a place on its mirror?** NOTES.md says that it can land a step off. On a
   hexagonal cell that happens half the time, however fine the steps. In p3m1 on
   `Cell(60.0, 60.0, 120.0)`, the page's y axis is a mirror. Of the places (0, 0), (0, 1) … (0, 999),
   499 leave it when snapped with `over: 1200`. (0, 1) becomes (1/100, 23/1200), whose orbit has 6
   points and not 3, so a dot drawn there is doubled.
3. **Does `copies` have to be quick for a long upright window?** README.md warns of diagonal shapes and
   flat cells, but a strip of cloth on a brick or a diamond is just as slow. Take p2, the stroke from
   (1/10, 1/10) to (3/10, 2/10), and the `cell.window` from (0, 0) to (100, 50000), a 50 m ribbon in mm.
   Its 400,000 copies take 0.13 s on `Cell(5.0, 5.0)`, and 73 s on `Cell.brick(5.0, 5.0, 1, over: 2)`.
   `Cell.diamond(5.0, 10.0)` takes 33 s. A fifth of the length takes 3 s on the brick.
   Fine outlines are slow too: in p6m, a motif and a window of 2,000 points each took 21 s for 18,000
   copies, against 0.6 s at 200 points. `max_tries` doesn't count points.
4. **Should a fit say that it changed the width?** p4, or cm, on `Cell(400.0, 400.0)` and a roller of
   640 gives a tile of 320 by 320. No other width keeps the group and the outline, and README.md warns
   of it, but a `RollerFit` doesn't, and the cloth's width is already planned.
5. **Should a symmetric outline count once?** In p4m, `Shape.box(1, 1, 3, 3, over: 4)` has 8 placements,
   which are all the same square with its corners in another order. Someone who uses the placements to
   "count or stitch each copy once" stitches it eight times.
6. **How should an editor save a fitted cell of 120 degrees?** p1 on `Cell(40.0, 40.0, 120.0)`, fitted
   to 630, is a backward brick that no constructor makes. Rebuilt from its `a`, `b` and `degrees`, it
   fails with `:no_tile`. The editor has to keep the old cell and the roller, and fit again.
