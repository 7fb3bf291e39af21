import ./scenes { Texture, painted, with_grain }

fn usable_readings(picture: Picture) -> List<Reading> {
  readings(picture).filter(reading => reading.is_usable)
}

test "a square's reading is the one that was worked by hand" {
  // One sample is 32 above the rest, and one is 32 below. Each is in 2 pairs of each kind, so the
  // 256 pairs of a kind differ by half a level on average. The squares around them have no grain,
  // so theirs isn't in a flat block.
  picture =
    painted(38, 38, 1, (x, y, _) => 100 + 32 * (Int((x, y) == (8, 8)) - Int((x, y) == (9, 8))))
  expect readings(picture)
    == [Reading { channel: 0, brightness: 100, grain: 128, is_usable: false }]
}

test "a square has no grain if over four fifths of its samples are its darkest or its brightest" {
  // The other samples are all on one side of the plain ones, unless there's a stray.
  (plain_count, has_stray, has_grain) =
    each((204, false, true), (205, false, false), (250, true, true))
  (plain, step) = each((1, 1), (100, 1), (100, -1), (254, -1))
  picture = painted(22, 22, 1, (x, y, _) => {
    if has_stray and (x, y) == (15, 15) { return plain - step }
    if x < 16 and y < 16 and 16 * y + x < plain_count { plain } else { plain + step * (1 + x) }
  })

  expect readings(picture).size == Int(has_grain)
}

test "pure grain is flat, whatever its strength" {
  grain = each(2.0, 8.0, 30.0)
  found = usable_readings(with_grain(painted(70, 70, 1, (_, _, _) => 128), 1, (_, _) => grain))
  expect found.size == 16
  for reading in found {
    expect (F64(reading.grain) / 256.0 / grain - 1.0).abs() < 0.15
  }
}

test "hair and fabric aren't flat" {
  texture = each(Texture.all)
  clean = painted(70, 70, 1, (x, y, _) => texture.level(x, y))
  expect usable_readings(with_grain(clean, 2, (_, _) => 8.0)) == []
}

test "flat squares only count in a block of four" {
  // Three squares of the block are flat, and the fourth has a weave in its middle.
  (left, top) = each((4, 4), (20, 4), (4, 20), (20, 20))
  clean = painted(38, 38, 1, (x, y, _) => {
    if left <= x < left + 12 and top <= y < top + 12 { Texture.weave.level(x, y) } else { 100 }
  })

  expect usable_readings(with_grain(clean, 7, (_, _) => 8.0)) == []
}

test "an edge or a steep slope isn't flat" {
  edge = painted(38, 38, 1, (x, _, _) => if x < 9 or x >= 25 { 60 } else { 140 })
  slope = painted(38, 38, 1, (_, y, _) => 60 + 4 * y)
  expect usable_readings(with_grain(each(edge, slope), 3, (_, _) => 8.0)) == []
}

test "detail in one channel rules out the whole square" {
  detailed = each(0..3)
  clean = painted(38, 38, 3, (x, y, channel) => {
    if channel == detailed { Texture.weave.level(x, y) } else { 100 }
  })

  expect usable_readings(with_grain(clean, 4, (_, _) => 8.0)) == []
}

test "detail in a clipped channel only rules out that channel" {
  clean = painted(38, 38, 3, (x, _, channel) => if channel < 2 { 100 } else { 9 * Int(x % 4 == 0) })
  found = usable_readings(with_grain(clean, 4, (_, channel) => if channel < 2 { 8.0 } else { 0.0 }))
  expect found.map(reading => reading.channel) == [0, 1, 0, 1, 0, 1, 0, 1]
}

test "a channel with no grain gives no reading" {
  clean = painted(38, 38, 3, (_, _, channel) => if channel == 1 { 255 } else { 100 })
  found =
    usable_readings(with_grain(clean, 5, (_, channel) => if channel == 1 { 0.0 } else { 8.0 }))
  expect found.map(reading => reading.channel) == [0, 2, 0, 2, 0, 2, 0, 2]
}

type Place = Int where 0 <= it < 54
type Small = Int where 1 <= it <= 4

test "a small detail on a plain background is never measured, even if other channels have grain" (
  corner: (Place, Place),
  size: (Small, Small),
  background: u8,
  detail: u8,
  are_grainy: [Bool; 3],
) {
  clean = painted(54, 54, 3, (x, y, _) => {
    if 0 <= x - corner.0 < size.0 and 0 <= y - corner.1 < size.1 { detail } else { background }
  })

  photo = with_grain(clean, 8, (_, channel) => if are_grainy[channel] { 8.0 } else { 0.0 })
  expect usable_readings(photo).filter(reading => not are_grainy[reading.channel]) == []
}

test "a picture that's too small for four squares gives no reading" {
  (width, height) = each((1, 1), (21, 40), (40, 21), (37, 40), (40, 37), (1, 40))
  expect usable_readings(with_grain(painted(width, height, 3, (_, _, _) => 100), 6, (_, _) => 8.0))
    == []
}
