// A slow and plain geometry on whole numbers, which shares no code with the package.

pub data Dot { x: Int, y: Int }
pub data Figure { dots: List<Dot>, is_filled: Bool }

pub fn Figure.meets(self, other: Figure) -> Bool {
  @dots.any(dot => other.covers(dot))
    or other.dots.any(dot => @covers(dot))
    or @edges().any(((a, b)) => other.edges().any(((c, d)) => cross_inside(a, b, c, d)))
}

fn Figure.edges(self) -> List<(Dot, Dot)> {
  count = if @is_filled { @dots.size } else { @dots.size - 1 }
  List.filled_by(count, index => (@dots[index], @dots[(index + 1) % @dots.size]))
}

fn Figure.covers(self, dot: Dot) -> Bool {
  if @dots.has(dot) { return true }

  // The edges take up a whole turn as seen from inside, and nothing from outside.
  var angle = 0.0
  for (a, b) in @edges() {
    along = (a.x - dot.x) * (b.x - dot.x) + (a.y - dot.y) * (b.y - dot.y)
    across = (a.x - dot.x) * (b.y - dot.y) - (a.y - dot.y) * (b.x - dot.x)
    if across == 0 and along < 0 { return true }
    angle += F64(across).atan2(F64(along))
  }

  @is_filled and angle.abs() > 3.0
}

// Solves a + s * (b - a) == c + t * (d - c), by Cramer's rule.
fn cross_inside(a: Dot, b: Dot, c: Dot, d: Dot) -> Bool {
  whole = (b.x - a.x) * (d.y - c.y) - (b.y - a.y) * (d.x - c.x)
  s = (c.x - a.x) * (d.y - c.y) - (c.y - a.y) * (d.x - c.x)
  t = (c.x - a.x) * (b.y - a.y) - (c.y - a.y) * (b.x - a.x)
  (0 < s < whole and 0 < t < whole) or (whole < s < 0 and whole < t < 0)
}
