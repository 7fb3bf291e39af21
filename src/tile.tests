test "every scale is an exact quotient" {
  for limit in 0..=max_distance { expect scale_for(u16(limit + 1)) == 65_535 / (limit / 2 + 1) }
}

test "an average is exact on both sides of every step from one level to the next" {
  for total in u32(max_weight)..=121 * max_weight {
    for level in u32(1)..=256 {
      expect quotient(level * total, total) == level
      expect quotient(level * total - 1, total) == level - 1
    }
  }
}
