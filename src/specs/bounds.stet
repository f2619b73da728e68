// Says what a rectangle holds, and why its corners bound every distance.

part of bounds

// A coordinate that's NaN makes its sides NaN too.
spec fn Bounds.holds(self, points: [Point]) -> Bool {
  every point in points {
    (@low.x.is_nan() or @low.x <= point.x <= @high.x)
      and (@low.y.is_nan() or @low.y <= point.y <= @high.y)
  }
}

proof fn gap_is_between(a: F64, a_low: F64, a_high: F64, b: F64, b_low: F64, b_high: F64) {
  require a_low <= a <= a_high, b_low <= b <= b_high
  require (a_low - b_high).is_finite(), (a_high - b_low).is_finite()
  claim a_low - b_high <= a - b <= a_high - b_low

  prove a_low - b_high <= a - b_high <= a - b
  prove a - b <= a_high - b <= a_high - b_low
}

proof fn square_is_no_larger(gap: F64, least: F64, most: F64) {
  require least <= gap <= most
  claim 0.0 <= gap * gap <= larger_square(least, most)

  if gap > 0.0 { squares_keep_order(gap, most) }
  if gap < 0.0 {
    squares_keep_order(-gap, -least)
    prove -gap * -gap == gap * gap
    prove -least * -least == least * least
  }
}
