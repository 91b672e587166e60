fn message(problem: Problem) -> Text { "{problem}" }

test message {
  :zero_denominator     => "a point's denominator can't be 0"
  :out_of_range         => "the exact answer needs a number beyond 10^18"
  :unrelated_transforms => "the two transforms don't belong to one pattern"
  :impossible_cell      => "a cell needs finite sides above 0, and an angle between 0 and 180 degrees"
  :empty_shape          => "a shape needs at least one point"
  :too_many_tries(17)   => "the motif has more than 17 placements to try (max_tries)"
  :not_finite           => "a place on the page has to be finite"
}
