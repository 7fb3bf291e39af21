import ./noise { Point }

fn level_curve(levels: Int) -> Curve {
  Curve { points: [Point { brightness: 100, grain: levels * grain_per_level }] }
}

test "a tolerance is 175% of its channel's grain, up to the largest difference" {
  all = tolerances([level_curve(4), Curve { points: [] }, level_curve(200)], 100)
  for level in 0..256 {
    expect all[0][level] == 7 * 8 and all[1][level] == 0 and all[2][level] == 255 * 8
  }
}

test "the strength scales each tolerance" {
  (strength, eighths) = each((0, 0), (50, 28), (200, 112), (65_535, 255 * 8))
  expect tolerances([level_curve(4)], u16(strength))[0][100] == eighths
}
