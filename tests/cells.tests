// The cells that the tests use. Every list of "each kind of cell" comes from the table of forms.

import random

import ../cell { Cell, cell_of }
import ../group { Group }
import ../layout { one_half }
import ../staggered { Staggered }

pub table Form     | has_tile: Bool | is_staggered: Bool {
  oblique          | false          | false
  rhombus          | false          | false
  rectangle        | true           | false
  square           | true           | false
  acute_hexagonal  | true           | false
  obtuse_hexagonal | true           | false
  drop             | true           | true
  brick            | true           | true
  backward_brick   | true           | true
  diamond          | true           | true
  square_diamond   | true           | true
}

// Each form takes what it needs of these. One whose sizes are equal uses the width for both.
pub data Sizes { width: F64, height: F64, degrees: F64 = 90.0, fraction: (Int, Int) }

pub fn Form.cell(self, sizes: Sizes) -> Cell {
  Sizes { width, height, degrees, fraction } = sizes
  match self {
    :oblique => Cell(width, height, degrees)
    :rhombus => Cell(width, width, degrees)
    :rectangle => Cell(width, height)
    :square => Cell(width, width)
    :acute_hexagonal => Cell(width, width, 60.0)
    :obtuse_hexagonal => Cell(width, width, 120.0)
    :drop => Cell.drop(width, height, fraction.0, fraction.1)
    :brick => Cell.brick(width, height, fraction.0, fraction.1)
    :backward_brick => backward_brick(width, height)
    :diamond => Cell.diamond(width, height)
    :square_diamond => Cell.diamond(width, width)
  }
}

// The cell whose sides are (width, 0) and (-width / 2, height). A caller only gets one from a fit.
pub fn backward_brick(width: F64, height: F64) -> Cell {
  cell_of(:staggered(Staggered { width, height, layout: :brick(one_half, :backward) }))
}

// These have everyday sizes, and any tile is only a few cells long.
fn Form.examples(self) -> List<Cell> {
  match self {
    :oblique => [Cell(30.0, 50.0, 70.0)]
    :rhombus => [Cell(40.0, 40.0, 25.0)]
    :rectangle => [Cell(30.0, 50.0), Cell(80.0, 60.0)]
    :square => [Cell(40.0, 40.0), Cell(50.0, 50.0)]
    :acute_hexagonal => [Cell(40.0, 40.0, 60.0)]
    :obtuse_hexagonal => [Cell(40.0, 40.0, 120.0)]
    :drop =>
      [(1, 2), (6, 10), (2, 7)].map(((numerator, over)) => Cell.drop(60.0, 80.0, numerator, over))
    :brick => [Cell.brick(90.0, 30.0, 5, over: 6)]
    :backward_brick => [backward_brick(40.0, 30.0)]
    :diamond => [Cell.diamond(60.0, 100.0)]
    :square_diamond => [Cell.diamond(50.0, 50.0)]
  }
}

// The examples of every form, and a brick whose tile is too long for the tests that search one.
pub fn everyday_cells() -> List<Cell> {
  Form.all.flat_map(form => form.examples()) + [Cell.brick(90.0, 30.0, 999, over: 1000)]
}

// The examples of every form that has a tile, after each number of turns.
pub fn tiled_cells() -> List<Cell> {
  at_each_turn(tiled_forms().flat_map(form => form.examples()))
}

// An example with no more symmetry than the group needs.
pub fn plainest_cell(group: Group) -> Cell {
  form: Form = match group.lattice {
    :oblique => :oblique
    :rectangular => :rectangle
    :rhombic => :rhombus
    :square => :square
    :hexagonal => :obtuse_hexagonal
  }

  form.examples()[0]
}

pub fn tiled_forms() -> List<Form> { Form.all.filter(form => form.has_tile) }
pub fn staggered_forms() -> List<Form> { Form.all.filter(form => form.is_staggered) }

// One cell of each of the forms, turned so many times.
pub fn cells_of(forms: [Form], sizes: Sizes, times: Int) -> List<Cell> {
  forms.map(form => turned(form.cell(sizes), times))
}

pub fn turned(cell: Cell, times: Int) -> Cell {
  if times == 0 { cell } else { turned(cell.turned(), times - 1) }
}

pub fn at_each_turn(cells: [Cell]) -> List<Cell> {
  cells.flat_map(cell => List.filled_by(4, times => turned(cell, times)))
}

// Sizes as a person would type them: a few digits each, in one unit of any size.
pub fn typed_sizes(edit rng: random.Rng) -> Sizes {
  unit = 10.0.powi([-1, rng.below(401) - 200][rng.below(2)])
  Sizes {
    width: F64(1 + rng.below(999)) * unit,
    height: F64(1 + rng.below(999)) * unit,
    degrees: F64(10 + rng.below(1781)) / 10.0,
    fraction: random_fraction(edit rng),
  }
}

// The width and the height may differ by more than a float can hold.
pub fn extreme_sizes(edit rng: random.Rng) -> Sizes {
  Sizes {
    width: random_length(edit rng),
    height: random_length(edit rng),
    fraction: random_fraction(edit rng),
  }
}

fn random_length(edit rng: random.Rng) -> F64 {
  (1.0 + rng.float()) * 10.0.powi(rng.below(561) - 280)
}

// Any fraction that a drop or a brick can have but 0. Half of the time it's the least or the
// greatest for its denominator, and half of the time that's 2, 3 or 1,000.
fn random_fraction(edit rng: random.Rng) -> (Int, Int) {
  over = if rng.below(2) == 0 { [2, 3, 1000][rng.below(3)] } else { 2 + rng.below(999) }
  numerator = if rng.below(2) == 0 { [1, over - 1][rng.below(2)] } else { 1 + rng.below(over - 1) }
  (numerator, over)
}

// An angled cell in any unit, which may be very long, very tall or nearly flat.
pub fn random_angled_cell(edit rng: random.Rng) -> Cell {
  short = random_length(edit rng)
  long = short * 10.0.pow(9.0 * rng.float())
  flat = 10.0.pow(-12.0 * rng.float())
  degrees = [90.0, 1.0 + 178.0 * rng.float(), flat, 180.0 - flat][rng.below(4)]
  if rng.below(2) == 0 { Cell(long, short, degrees) } else { Cell(short, long, degrees) }
}

// Changes just what the group needs of an angled cell.
pub fn suited(cell: Cell, group: Group) -> Cell {
  match group.lattice {
    :oblique => cell
    :rectangular => Cell(cell.a, cell.b)
    :rhombic => Cell(cell.a, cell.a, cell.degrees)
    :square => Cell(cell.a, cell.a)
    :hexagonal => Cell(cell.a, cell.a, if cell.degrees < 90.0 { 60.0 } else { 120.0 })
  }
}
