test "the README's example" {
  pg = Pattern(:pg, Cell(80.0, 60.0))
  expect "{pg.fold(Point(7, 9, over: 10))}" == "(3/10, 2/5)"

  stroke = Shape.stroke([Point(1, 1, over: 10), Point(3, 2, over: 10)])
  lines = pg.copies(stroke, Shape.box(0, 0, 1, 1)).map(listed => {
    start = listed.transform.apply(stroke.points[0])
    "{listed.transform} {listed.handedness}, starts at {start}"
  })

  expect lines
    == ["(x, y) same, starts at (1/10, 1/10)", "(-x+1, y+1/2) mirrored, starts at (9/10, 3/5)"]
}

test "the README's half-drop" {
  half_drop = Cell.drop(60.0, 80.0, 1, over: 2)
  (p1, sheet) = (Pattern(:p1, half_drop), Tile(half_drop))
  stroke = Shape.stroke([Point(6, 1, over: 8), Point(10, 1, over: 8)])
  expect (sheet.width, sheet.height, p1.placements(stroke).size) == (120.0, 80.0, 2)

  lines = p1.copies(stroke, sheet.outline).map(listed => {
    ends = stroke.moved(listed.transform).points.map(end => half_drop.to_page(end))
    "{ends[0].x},{ends[0].y} to {ends[1].x},{ends[1].y}"
  })

  expect lines == ["105,0 to 135,20", "-15,0 to 15,20", "45,40 to 75,60", "105,80 to 135,100"]
}

test "the README's roller" {
  fit = Pattern(:p2, Cell.brick(90.0, 30.0, 1, over: 3)).fit_to_roller(672.0)
  sheet = Tile(fit.pattern.cell)
  expect "{fit.repeats} repeats of {sheet.width} by {sheet.height}" == "7 repeats of 90 by 96"
}

test "steps of a billionth work a hundred million cells out" {
  p6m = Pattern(:p6m, Cell(1.0, 1.0, degrees: each(60.0, 120.0)))
  (over, far) = (999_999_999, 99_999_999_900_000_000)
  motif = Shape.dot(Point(far - 1, -far + 5, over))
  window = Shape.box(-far + 1, far - over, -far + over, far - 1, over)
  copies = p6m.copies(motif, window)
  expect copies.size == 12
  expect copies.all(listed => motif.moved(listed.transform).meets(window))
}
