// The ways in which a call of this package can be refused.

import ./group { Group, Lattice }

pub type Problem =
  | zero_denominator
  | out_of_range
  | unrelated_transforms
  | impossible_cell
  | unsuitable_cell(Group)
  | empty_shape
  | too_many_tries(Size)
  | not_finite
  | impossible_width
  | impossible_height
  | fraction_over_zero
  | fraction_out_of_range
  | fraction_too_fine
  | no_tile
  | impossible_circumference
  | too_many_repeats
  | size_out_of_range

pub Problem is Shown {
  fn text(self) -> Text {
    match self {
      :zero_denominator => "a point's denominator can't be 0"
      // A step on the way may be out of range, even though the answer would fit.
      :out_of_range => "working this out exactly takes a number beyond 10^18"
      :unrelated_transforms => "the two transforms don't belong to one pattern"
      :impossible_cell =>
        "a cell needs finite sides above 0, and an angle between 0 and 180 degrees"
      :unsuitable_cell(group) => "{group.name} needs {needs(group.lattice)}"
      :empty_shape => "a shape needs at least one point"
      :too_many_tries(limit) => "the motif has more than {limit} placements to try (max_tries)"
      :not_finite => "a place on the page has to be finite"
      :impossible_width => "a cell's width has to be finite and above 0"
      :impossible_height => "a cell's height has to be finite and above 0"
      :fraction_over_zero => "a drop's or a brick's denominator can't be 0"
      :fraction_out_of_range => "a drop's or a brick's fraction has to be at least 0 and below 1"
      :fraction_too_fine => "a drop's or a brick's denominator can be at most 1,000 in lowest terms"
      :no_tile => "this cell has no upright tile, so use a drop, a brick or a diamond"
      :impossible_circumference => "a roller's circumference has to be finite and above 0"
      :too_many_repeats => "more than a million repeats would go round the roller"
      :size_out_of_range => "the fitted tile would be too large or too small for a float to hold"
    }
  }
}

// A refusal doesn't hold its cell, so this has to be true of every kind.
fn needs(lattice: Lattice) -> Text {
  no_offset = "no drop or brick of any size will do, unless its fraction is 0"
  square_diamond = "a diamond that's exactly as wide as it's high"
  match lattice {
    :oblique => "a cell of any shape"
    :rectangular =>
      "a cell that's given by its sides and a right angle, or {square_diamond}; {no_offset}"
    :rhombic => "a cell that's given by equal sides and any angle, or a diamond; {no_offset}"
    :square =>
      "a cell that's given by equal sides and a right angle, or {square_diamond}; {no_offset}"
    :hexagonal => "a cell that's given by equal sides and an angle of 120 or 60 degrees; "
      + "no drop, brick or diamond of any size will do"
  }
}
