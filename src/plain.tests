import ./scenes { even_tolerances, painted }

test weight {
  0, 0     => 31
  1, 0     => 0
  50, 100  => 31
  75, 100  => 8
  90, 100  => 1
  100, 100 => 0
}

fn speck(level: Int) -> Picture {
  painted(15, 15, 1, (x, y, _) => if x == 7 and y == 7 { level } else { 100 })
}

test "an average, worked by hand" {
  // The limit is 9 * 20 = 180. The 112 patches that miss the speck are 120 from its own, and weigh
  // 14 each. The other 8 are 240 from it. So the speck becomes 100 + 120 * 31 / (31 + 112 * 14).
  expect denoise(speck(220), even_tolerances(20)).samples[7 * 15 + 7] == 102
}

test "a speck that differs by more than the limit is kept, and doesn't leak" {
  expect denoise(speck(191), even_tolerances(10)) == speck(191)
  expect denoise(speck(150), even_tolerances(10)) != speck(150)
}

test "the limit follows the brightness" {
  var shadows_only = even_tolerances(0)
  shadows_only[0][..128].fill(20 * 8)
  bumpy = painted(16, 4, 1, (x, y, _) => (if x < 8 { 40 } else { 200 }) + (x + y) % 2 * 4)
  cleaned = denoise(bumpy, shadows_only)
  for y in 0..4 {
    expect cleaned.row(y)[..6].all(level => level == 42)
    expect cleaned.row(y)[9..] == bumpy.row(y)[9..]
  }
}

test "an edge in one channel keeps the others from being mixed across it" {
  edge = painted(8, 3, 3, (x, _, channel) => if x < 4 { 100 } else { [104, 104, 250][channel] })
  expect denoise(edge, even_tolerances(5)) == edge
}
