fn message(problem: Problem) -> Text { "{problem}" }

test message {
  :zero_denominator     => "a point's denominator can't be 0"
  :out_of_range         => "working this out exactly takes a number beyond 10^18"
  :unrelated_transforms => "the two transforms don't belong to one pattern"
  :impossible_cell      => "a cell needs finite sides above 0, and an angle between 0 and 180 degrees"
  :empty_shape          => "a shape needs at least one point"
  :too_many_tries(17)   => "the motif has more than 17 placements to try (max_tries)"
  :not_finite           => "a place on the page has to be finite"
}

test "a refused width, height or fraction says what's wrong" {
  expect message(:impossible_width) == "a cell's width has to be finite and above 0"
  expect message(:impossible_height) == "a cell's height has to be finite and above 0"
  expect message(:fraction_over_zero) == "a drop's or a brick's denominator can't be 0"
  expect message(:fraction_out_of_range)
    == "a drop's or a brick's fraction has to be at least 0 and below 1"
  expect message(:fraction_too_fine)
    == "a drop's or a brick's denominator can be at most 1,000 in lowest terms"
}

test "a refused fit says what's wrong" {
  expect message(:impossible_circumference)
    == "a roller's circumference has to be finite and above 0"
  expect message(:too_many_repeats) == "more than a million repeats would go round the roller"
  expect message(:size_out_of_range)
    == "the fitted tile would be too large or too small for a float to hold"
}
