// Rounding never swaps the order of two results, which is why a bound on floats can be trusted.

pub proof fn sums_keep_order(a: F64, b: F64, larger_a: F64, larger_b: F64) {
  require 0.0 <= a <= larger_a, 0.0 <= b <= larger_b, (larger_a + larger_b).is_finite()
  claim a + b <= larger_a + larger_b

  prove a + b <= larger_a + b
}

pub proof fn products_keep_order(small: F64, large: F64, factor: F64) {
  require 0.0 <= small <= large, large.is_finite(), factor > 0.0, factor.is_finite()
  claim small * factor <= large * factor
}

// This holds even if a square overflows.
pub proof fn squares_keep_order(small: F64, large: F64) {
  require 0.0 < small <= large
  claim small * small <= large * large

  if large.is_finite() {
    prove small * small <= small * large
    prove small * large <= large * large
  }
}
