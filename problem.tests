// The words of every refusal. Which refusal a call gets is tested with that call.

import random

import ./cell { Cell }
import ./pattern { Pattern }
import ./point { Point, max_number }
import ./shape { Shape }
import ./tests/cells { Form, Sizes, cells_of }
import ./tests/samples { pattern_of }

fn message(problem: Problem) -> Text { "{problem}" }

test message {
  :zero_denominator         => "a point's denominator can't be 0"
  :out_of_range             => "working this out exactly takes a number beyond 10^18"
  :unrelated_transforms     => "the two transforms don't belong to one pattern"
  :impossible_cell          => "a cell needs finite sides above 0, and an angle between 0 and 180 degrees"
  :empty_shape              => "a shape needs at least one point"
  :too_many_tries(17)       => "the motif has more than 17 placements to try (max_tries)"
  :not_finite               => "a place on the page has to be finite"
  :impossible_width         => "a cell's width has to be finite and above 0"
  :impossible_height        => "a cell's height has to be finite and above 0"
  :fraction_over_zero       => "a drop's or a brick's denominator can't be 0"
  :fraction_out_of_range    => "a drop's or a brick's fraction has to be at least 0 and below 1"
  :fraction_too_fine        => "a drop's or a brick's denominator can be at most 1,000 in lowest terms"
  :no_tile                  => "this cell has no upright tile, so use a drop, a brick or a diamond"
  :impossible_circumference => "a roller's circumference has to be finite and above 0"
  :too_many_repeats         => "more than a million repeats would go round the roller"
  :size_out_of_range        => "the fitted tile would be too large or too small for a float to hold"
}

fn refusal(group: Group, cell: Cell) -> Text {
  _ = Pattern(group, cell) catch problem {
    expect problem == :unsuitable_cell(group)
    return "{problem}"
  }

  panic("the cell was accepted")
}

test "a refusal says what the group needs" {
  expect Pattern(:p4g, Cell(2.0, 3.0)) fails :unsuitable_cell(:p4g)
  expect "{Problem.unsuitable_cell(:p4g)}"
    == "p4g needs a cell that's given by equal sides and a right angle, or a diamond that's exactly "
      + "as wide as it's high; no drop or brick of any size will do, unless its fraction is 0"
  expect "{Problem.unsuitable_cell(:pg)}"
    == "pg needs a cell that's given by its sides and a right angle, or a diamond that's exactly "
      + "as wide as it's high; no drop or brick of any size will do, unless its fraction is 0"
}

test "cm rules out a drop whose sides measure the same, and offers a diamond" {
  expect refusal(:cm, Cell.drop(4.0, 5.0, 3, over: 5))
    == "cm needs a cell that's given by equal sides and any angle, or a diamond"
      + "; no drop or brick of any size will do, unless its fraction is 0"
}

test "p6m rules out a diamond that measures 60 degrees, and offers sides and an angle" {
  expect refusal(:p6m, Cell.diamond(60.0, 103.92304845413264))
    == "p6m needs a cell that's given by equal sides and an angle of 120 or 60 degrees"
      + "; no drop, brick or diamond of any size will do"
}

// The word that a message has for each form of cell.
table word_for(form: Form) -> Str {
  :oblique or :rhombus or :rectangle or :square => "sides"
  :acute_hexagonal or :obtuse_hexagonal         => "sides"
  :drop                                         => "drop"
  :brick or :backward_brick                     => "brick"
  :diamond or :square_diamond                   => "diamond"
}

// The cells that go by the word, in all the sizes that matter.
fn cells_called(word: Str) -> List<Cell> {
  forms = Form.all.filter(form => word_for(form) == word)
  var found = List<Cell>()
  for height in [4.0, 5.0, 3.2, 4.0 * 3.0.sqrt()] {
    for degrees in [60.0, 70.0, 90.0] {
      found.append(
        cells_of(forms, Sizes { width: 4.0, height, degrees, fraction: (3, 5) }, times: 0)
      )
    }
  }

  found
}

test "a refusal offers just the kinds of cell that can suit the group, and rules out the rest" {
  group = each(Group.all)
  kinds = ["sides", "drop", "brick", "diamond"].map(word => (word, cells_called(word)))
  for refused in kinds.flat_map(kind => kind.1.filter(cell => not cell.suits(group.lattice))) {
    text = refusal(group, refused)
    (offered, ruled_out) = text.cut_text("; no ")
    for (word, cells) in kinds {
      can_suit = cells.any(cell => cell.suits(group.lattice))
      expect offered.contains(word) == can_suit
      expect ruled_out?.contains(word) == not can_suit
    }
  }
}

// The answer is just (x, y), so a refusal can only blame the working.
fn expect_own_copy_or_true_reason(group: Group, point: Point) {
  dot = Shape.dot(point)
  copies = pattern_of(group).copies(dot, dot) catch problem {
    expect problem == :out_of_range
    expect "{problem}" == "working this out exactly takes a number beyond 10^18"
    return
  }

  expect copies.map(listed => "{listed.transform}") == ["(x, y)"]
}

test "a far dot's own copy isn't said to be too large" {
  expect_own_copy_or_true_reason(:p1, Point(500_000_000_000_000_000, 0))
}

test "no dot's own copy is said to be too large" (group: Group, seed: u64) {
  var rng = random.new(seed)
  numerators = [1, rng.below(max_number), max_number - 1, max_number, -max_number]
  over = [2, 2 + 2 * rng.below(max_number / 2), max_number][rng.below(3)]
  expect_own_copy_or_true_reason(
    group,
    Point(numerators[rng.below(5)], numerators[rng.below(5)], over),
  )
}
