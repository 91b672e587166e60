import ../cell { Cell, PagePoint }
import ../pattern { Pattern }
import ../point { Point }

fn snapped(cell: Cell, x: F64, y: F64, over: Int) -> Point { cell.snap(PagePoint { x, y }, over) }

test "a click on a dot's copy finds the dot" {
  cell = Cell(64.0, 64.0)
  (p1, pm) = (Pattern(:p1, cell), Pattern(:pm, cell))
  dot = snapped(cell, 1.0, 0.0, 12_000)
  expect p1.fold(snapped(cell, -63.0, 0.0, 12_000)) == p1.fold(dot)
  expect pm.fold(snapped(cell, 63.0, 0.0, 12_000)) == pm.fold(dot)
}

fn along_square(side: F64, x: F64) -> Text { "{snapped(Cell(side, side), x, 0.0, 12_000)}" }

test along_square {
  64.0, 1.0     => "(47/3000, 0)"
  64.0, -63.0   => "(-2953/3000, 0)"
  64.0, 63.0    => "(2953/3000, 0)"
  64.0, 3.0     => "(281/6000, 0)"
  320.0, 41.0   => "(769/6000, 0)"
  320.0, 361.0  => "(6769/6000, 0)"
  320.0, -279.0 => "(-5231/6000, 0)"
}
