// The two ways to give a cell. This file only chooses between them: each one's geometry is in its
// own module, which sees just the numbers that define it, and works on the page before any quarter
// turns.

import ./angled { Angled }
import ./frame { Frame }
import ./group { Lattice }
import ./page { Axis, PageMatrix, PagePoint }
import ./point { Point }
import ./problem { Problem }
import ./staggered { Staggered }
import ./transform { Transform }

internal type Kind = angled(Angled) | staggered(Staggered)

// Returns the numbers that a cell reports, which may be rounded.
internal fn Kind.sides_and_angle(self) -> (F64, F64, F64) {
  match self {
    :angled(cell) => (cell.a, cell.b, cell.degrees)
    :staggered(cell) => cell.rounded_sides_and_angle()
  }
}

internal fn Kind.suits(self, lattice: Lattice) -> Bool {
  match self {
    :angled(cell) => cell.suits(lattice)
    :staggered(cell) => cell.suits(lattice)
  }
}

// Whether it's the hexagonal cell of 60 degrees, which has other operations than the one of 120.
internal fn Kind.is_acute_hexagonal(self) -> Bool {
  self is :angled(cell) and cell.suits(:hexagonal) and cell.degrees == 60.0
}

internal fn Kind.to_page(self, point: Point) -> PagePoint {
  match self {
    :angled(cell) => cell.to_page(point)
    :staggered(cell) => cell.to_page(point)
  }
}

// Returns the fractions of the cell's two sides that make a place on the page.
internal fn Kind.from_page(self, place: PagePoint) -> (F64, F64) {
  match self {
    :angled(cell) => cell.from_page(place)
    :staggered(cell) => cell.from_page(place)
  }
}

// Returns how many rows the first side leans across, and how many columns the second does.
internal fn Kind.leans(self) -> (F64, F64) {
  match self {
    :angled(cell) => cell.leans()
    :staggered(cell) => cell.leans()
  }
}

internal fn Kind.matrix(self, transform: Transform) -> PageMatrix {
  match self {
    :angled(cell) => cell.matrix(transform)
    :staggered(cell) => cell.matrix(transform)
  }
}

// Returns a point of the window's grid that's just past the place, in the directions of the signs.
internal fn Kind.just_beyond(self, place: PagePoint, sign_x: F64, sign_y: F64) -> Point
    fails Problem {
  match self {
    :angled(cell) => cell.just_beyond(place, sign_x, sign_y)
    :staggered(cell) => cell.just_beyond(place, sign_x, sign_y)
  }
}

// Returns the sides of the cell's tile, if it has one.
internal inline fn Kind.frame(self) -> Frame? {
  match self {
    :angled(cell) => cell.frame()
    :staggered(cell) => cell.frame()
  }
}

// Returns the cell stretched along one axis, so that its tile has this length along it.
internal fn Kind.stretched_to(self, length: F64, axis: Axis) -> Kind {
  match self {
    :angled(cell) if cell.suits(:rectangular) => :angled(cell.stretched_to(length, axis))
    :angled(cell) => :staggered(cell.as_half_brick().stretched_to(length, axis))
    :staggered(cell) => :staggered(cell.stretched_to(length, axis))
  }
}

// The same, but it scales a square or hexagonal cell alike both ways.
internal fn Kind.scaled_to(self, length: F64, axis: Axis) -> Kind {
  match self {
    :angled(cell) => :angled(cell.scaled_to(length, axis))
    :staggered(cell) => :staggered(cell.scaled_to(length))
  }
}
