// The ways in which a call of this package can be refused.

pub type Problem = zero_denominator | out_of_range | unrelated_transforms

pub Problem is Shown {
  fn text(self) -> Text {
    match self {
      :zero_denominator => "a point's denominator can't be 0"
      :out_of_range => "the exact answer needs a number beyond 10^18"
      :unrelated_transforms => "the two transforms don't belong to one pattern"
    }
  }
}
