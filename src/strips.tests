import random
import ./blend { full_amount }
import ./matching { search_radius }
import ./picture { Channels }
import ./scenes { even_tolerances, painted }

// Samples and tolerances of about the same size, so that the weights take all their values.
fn speckled(
  width: Size,
  height: Size,
  channels: Channels,
  depth: u8,
  seed: Int,
) -> (Picture, Tolerances) {
  var rng = random.new(seed)
  darkest = rng.between(0, 255 - depth)
  photo = painted(width, height, channels, (_, _, _) => darkest + rng.between(0, depth))
  var tolerances = even_tolerances(0)
  for channel in 0..3 {
    for level in 0..256 {
      tolerances[channel][level] = u16(rng.between(0, 8 * Int(depth)))
    }
  }

  (photo, tolerances)
}

type SmallSide = Int where 1 <= it <= 14

test "small pictures give the plain filter's bytes, in strips of any height" (
  width: SmallSide,
  height: SmallSide,
  channels: Channels,
  strip_height: SmallSide,
  depth: u8,
  seed: u16,
) {
  (photo, tolerances) = speckled(width, height, channels, depth, seed)
  expect denoise(photo, tolerances, full_amount, strip_height) == plain.denoise(photo, tolerances)
}

test "small pictures give the plain filter's bytes at any amount" (
  width: SmallSide,
  height: SmallSide,
  channels: Channels,
  amount: Amount,
  strip_height: SmallSide,
  depth: u8,
  seed: u16,
) {
  (photo, tolerances) = speckled(width, height, channels, depth, seed)
  expect denoise(photo, tolerances, amount, strip_height)
    == plain.denoise(photo, tolerances, amount)
}

test "up to an amount of 100, a result lies between the photo's level and the filter's" (
  seed: u16,
) {
  (photo, tolerances) = speckled(9, 7, 3, 60, seed)
  full = denoise(photo, tolerances, full_amount)
  expect denoise(photo, tolerances, 0) == photo
  for i, level in denoise(photo, tolerances, seed % 101).samples {
    expect min(photo.samples[i], full.samples[i]) <= level <= max(photo.samples[i], full.samples[i])
  }
}

test "there's no seam between tiles or strips" {
  (width, height) = each(
    (max_width - 1, 2),
    (max_width, 2),
    (max_width + 1, 2),
    (2 * max_width + 3, 2),
    (3, usual_height),
    (3, usual_height + 1),
    (3, 2 * usual_height + 7),
  )

  (photo, tolerances) = speckled(width, height, each(1, 3), 40, 1)
  expect denoise(photo, tolerances, full_amount) == plain.denoise(photo, tolerances)
}

test "there's no seam above an amount of 100, where a range reaches across tiles and strips" {
  (width, height) = each((max_width + 7, 2), (3, usual_height + 7))
  (photo, tolerances) = speckled(width, height, each(1, 3), 40, 1)
  expect denoise(photo, tolerances, 200) == plain.denoise(photo, tolerances, 200)
}

test "a full tile, and the corner where four meet, give the plain filter's bytes" {
  (photo, tolerances) = speckled(max_width + 2, usual_height + 2, 1, 40, 2)
  expect denoise(photo, tolerances, full_amount) == plain.denoise(photo, tolerances)
}

test "the filter's largest sums and distances don't wrap" {
  white = painted(12, 12, 3, (_, _, _) => 255)
  checkered = painted(12, 12, 3, (x, y, _) => (x + y) % 2 * 255)
  (photo, tolerances) = (each(white, checkered), even_tolerances(each(0, 200, 255)))
  expect denoise(photo, tolerances, full_amount) == plain.denoise(photo, tolerances)
}

test "every result lies between the darkest and the brightest in its search area" (
  width: SmallSide,
  height: SmallSide,
  channels: Channels,
  tolerance: u8,
  seed: u16,
) {
  (speckles, _) = speckled(width, height, channels, 255, seed)
  photo = painted(width, height, channels, (x, y, channel) => {
    8 * (x + y) + speckles.row(y)[x * channels + channel] / 8
  })

  amount = each(full_amount, 101 + seed % 100)
  for i, level in denoise(photo, even_tolerances(tolerance), amount).samples {
    (x, y) = (i / channels % width, i / channels / width)
    var area = List<u8>()
    for v in max(y - search_radius, 0)..min(y + search_radius + 1, height) {
      for u in max(x - search_radius, 0)..min(x + search_radius + 1, width) {
        area.push(photo.row(v)[u * channels + i % channels])
      }
    }

    expect area.any(other => other <= level) and area.any(other => other >= level)
  }
}

test "nothing crosses an edge that's stronger than the noise limit" (seed: u16) {
  // The limit is 9 * 10. The sides are more than that apart, so a patch can't match one from the
  // other side, and the dark side's result is the same whatever is on the bright side.
  (dark, _) = speckled(16, 6, 1, 255, seed)
  results = [200, 255].map(bright => {
    photo = painted(16, 6, 1, (x, y, _) => if x < 8 { Int(dark.row(y)[x]) / 16 } else { bright })
    denoise(photo, even_tolerances(10), full_amount)
  })

  for y in 0..6 { expect results[0].row(y)[..8] == results[1].row(y)[..8] }
}

test "at any amount, it makes no difference whether an unlike speck is black or white" (
  amount: Amount,
  channels: Channels,
  seed: u16,
) {
  // The grain is 16 levels deep, and the speck alone puts a patch over the limit of 9 * 8 a
  // channel.
  var rng = random.new(seed)
  wall = painted(13, 13, channels, (_, _, _) => 120 + rng.below(16))
  results = [0, 255].map(speck => {
    photo = painted(13, 13, channels, (x, y, channel) => {
      if (x, y) == (6, 6) { speck } else { wall.row(y)[x * channels + channel] }
    })

    denoise(photo, even_tolerances(8), amount)
  })

  for i, level in results[0].samples {
    (x, y) = (i / channels % 13, i / channels / 13)
    expect level == results[1].samples[i] or max((x - 6).abs(), (y - 6).abs()) <= 1
  }
}
