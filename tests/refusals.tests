import random

import ../cell { Cell }
import ../group { Group }
import ../pattern { Pattern }
import ../point { Point, max_number }
import ../shape { Shape }
import ./samples { pattern_of }

fn refusal(group: Group, cell: Cell) -> Text {
  _ = Pattern(group, cell) catch problem {
    expect problem == :unsuitable_cell(group)
    return "{problem}"
  }

  panic("the cell was accepted")
}

test "cm rules out a drop whose sides measure the same, and offers a diamond" {
  expect refusal(:cm, Cell.drop(4.0, 5.0, 3, over: 5))
    == "cm needs a cell that's given by equal sides and any angle, or a diamond"
      + "; no drop or brick of any size will do, unless its fraction is 0"
}

test "p6m rules out a diamond that measures 60 degrees, and offers sides and an angle" {
  expect refusal(:p6m, Cell.diamond(60.0, 103.92304845413264))
    == "p6m needs a cell that's given by equal sides and an angle of 120 or 60 degrees"
      + "; no drop, brick or diamond of any size will do"
}

// The answer is just (x, y), so a refusal can only blame the working.
fn expect_own_copy_or_true_reason(group: Group, point: Point) {
  dot = Shape.dot(point)
  copies = pattern_of(group).copies(dot, dot) catch problem {
    expect problem == :out_of_range
    expect "{problem}" == "working this out exactly takes a number beyond 10^18"
    return
  }

  expect copies.map(listed => "{listed.transform}") == ["(x, y)"]
}

test "a far dot's own copy isn't said to be too large" {
  expect_own_copy_or_true_reason(:p1, Point(500_000_000_000_000_000, 0))
}

test "nor is any dot's" (group: Group, seed: u64) {
  var rng = random.new(seed)
  numerators = [1, rng.below(max_number), max_number - 1, max_number, -max_number]
  over = [2, 2 + 2 * rng.below(max_number / 2), max_number][rng.below(3)]
  expect_own_copy_or_true_reason(
    group,
    Point(numerators[rng.below(5)], numerators[rng.below(5)], over),
  )
}

// Each kind of cell, by the word that a message has for it, in all the sizes that matter.
fn kinds() -> List<(Text, List<Cell>)> {
  heights = [4.0, 5.0, 3.2, 4.0 * 3.0.sqrt()]
  [
    ("sides", heights.flat_map(b => [60.0, 70.0, 90.0].map(degrees => Cell(4.0, b, degrees)))),
    ("drop", heights.map(height => Cell.drop(4.0, height, 3, over: 5))),
    ("brick", heights.map(height => Cell.brick(4.0, height, 3, over: 5))),
    ("diamond", heights.map(height => Cell.diamond(4.0, height))),
  ]
}

test "a refusal offers just the kinds of cell that can suit the group, and rules out the rest" {
  group = each(Group.all)
  for refused in kinds().flat_map(kind => kind.1.filter(cell => not cell.suits(group.lattice))) {
    message = refusal(group, refused)
    (offered, ruled_out) = message.cut_text("; no ")
    for (word, cells) in kinds() {
      can_suit = cells.any(cell => cell.suits(group.lattice))
      expect offered.contains(word) == can_suit
      expect ruled_out?.contains(word) == not can_suit
    }
  }
}
