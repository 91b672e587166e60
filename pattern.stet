// A wallpaper group on a cell that suits it.

part bands, copies, distinct, fold, placements, roller, search
part proofs/distinct, proofs/placements, proofs/roller, proofs/search, proofs/sizes

import ./block { Block, End, cells_around, cells_within, max_slide, ordinary_reach }
import ./cell { Cell, is_length }
import ./group { Group, all_keep, generate, has_mirrored_last, is_group, max_operations }
import ./plane {
  Motion, Region, Spot, motion_of, outline_is_overlapped, overlap_is_seen_from_motif,
  slid_cells_are_touched, slide_is_bounded, slides_between, spot, touched_outline_is_overlapped,
  unslid,
}
import ./point { Point, max_number }
import ./problem { Problem }
import ./shape { Shape }
import ./tile { Tile, has_tile, have_one_frame, slid_spot, tile_is_within_corners }
import ./transform { Handedness, Metric, Operation, Transform, identity }

pub type Pattern {
  pub readonly group: Group,
  pub readonly cell: Cell,
  // The identity is first, and the mirrored operations are last.
  pub readonly operations: List<Operation>,
}
  claim @cell.suits(@group.lattice)
  claim @operations == generate(generators_of(@group, @cell))
  claim @operations.size <= max_operations
  claim is_group(@operations)
  claim has_mirrored_last(@operations)

  // No copy is ever stretched or skewed.
  claim every metric: Metric {
    if @cell.may_have(metric) { all_keep(@operations, metric) }
  }

pub fn Pattern.new(group: Group, cell: Cell) -> Pattern fails Problem {
  claim succeeds == cell.suits(group.lattice)
  claim if succeeds { result.group == group and identical(result.cell, cell) }

  if not cell.suits(group.lattice) { fail Problem.unsuitable_cell(group) }
  Pattern { group, cell, operations: generate(generators_of(group, cell)) }
}

fn generators_of(group: Group, cell: Cell) -> List<Operation> {
  var generators = group.generators()
  if group.lattice == :hexagonal and cell.kind.is_acute_hexagonal() {
    generators = generators.map(with_second_side_reversed)
  }

  generators
}

// A cell of 60 degrees is one of 120 whose second side points the other way.
fn with_second_side_reversed(operation: Operation) -> Operation {
  Operation { ..operation, xy: -operation.xy, yx: -operation.yx }
}

// Whether the transform is one of the pattern's symmetries.
pub fn Pattern.has(self, transform: Transform) -> Bool { @operations.has(transform.operation) }
