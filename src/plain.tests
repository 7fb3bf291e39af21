import ./scenes { even_tolerances, painted }

test weight {
  0, 0     => 31
  1, 0     => 0
  50, 100  => 31
  75, 100  => 8
  90, 100  => 1
  100, 100 => 0
}

fn speck(level: Int) -> Picture {
  painted(15, 15, 1, (x, y, _) => if x == 7 and y == 7 { level } else { 100 })
}

test "a speck's average is the one that was worked by hand" {
  // The limit is 9 * 20 = 180. The 112 patches that miss the speck are 120 from its own, and weigh
  // 14 each. The other 8 are 240 from it. So the speck becomes 100 + 120 * 31 / (31 + 112 * 14).
  expect denoise(speck(220), even_tolerances(20)).samples[7 * 15 + 7] == 102
}

test "a speck that differs by more than the limit is kept, and doesn't leak" {
  expect denoise(speck(191), even_tolerances(10)) == speck(191)
  expect denoise(speck(150), even_tolerances(10)) != speck(150)
}

test "the noise limit follows the brightness" {
  var shadows_only = even_tolerances(0)
  shadows_only[0][..128].fill(20 * 8)
  bumpy = painted(16, 4, 1, (x, y, _) => (if x < 8 { 40 } else { 200 }) + (x + y) % 2 * 4)
  cleaned = denoise(bumpy, shadows_only)
  for y in 0..4 {
    expect cleaned.row(y)[..6].all(level => level == 42)
    expect cleaned.row(y)[9..] == bumpy.row(y)[9..]
  }
}

test "an edge in one channel keeps the others from being mixed across it" {
  edge = painted(8, 3, 3, (x, _, channel) => if x < 4 { 100 } else { [104, 104, 250][channel] })
  expect denoise(edge, even_tolerances(5)) == edge
}

test scaled {
  40, 45, 70  => 44
  40, 45, 130 => 47
  45, 40, 70  => 41
  45, 40, 130 => 38
  40, 45, 0   => 40
  40, 45, 100 => 45
  40, 41, 49  => 40
  40, 41, 50  => 41
  41, 40, 49  => 41
  41, 40, 50  => 40
}

test "an amount scales the change, but not past the levels of the look-alikes" {
  // The filter takes 118 from the speck, and nothing near it is darker than 100.
  (amount, level) = each((0, 220), (25, 190), (101, 101), (102, 100), (103, 100), (200, 100))
  expect denoise(speck(220), even_tolerances(20), amount).samples[7 * 15 + 7] == level
}

test "one dark pixel lets the change go further, if it's in the search area" {
  (x, level) = each((1, 100), (2, 60), (12, 60), (13, 100))
  var photo = speck(220)
  photo.samples[2 * 15 + x] = 60
  expect denoise(photo, even_tolerances(20), 200).samples[7 * 15 + 7] == level
}

test "a dark pixel lets the change go further if it's at the noise limit, but not if it's over" {
  // The limit is 180, and the two patches only differ in their middles.
  (dark, level) = each((40, 40), (39, 100))
  var photo = speck(220)
  photo.samples[2 * 15 + 2] = u8(dark)
  expect denoise(photo, even_tolerances(20), 200).samples[7 * 15 + 7] == level
}
