test "every scale is an exact quotient" {
  for limit in 0..=max_distance { expect scale_for(u16(limit + 1)) == 65_535 / (limit / 2 + 1) }
}

test "an average is exact on both sides of every step from one level to the next" {
  for total in i32(max_weight)..=121 * max_weight {
    for level in i32(1)..=256 {
      step = (level - mid_level) * total - total / 2
      if level < 256 { expect rounded_average(step, total) == level }
      expect rounded_average(step - 1, total) == level - 1
    }
  }
}

test "each shift is listed once, at its number" {
  for shift, (dx, dy) in shifts { expect (dy > 0 or dx > 0) and shift_of(dx, dy) == shift }
}
