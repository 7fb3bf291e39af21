// The fast way to measure a picture's grain. flat.stet and noise.stet say what the answer is.
import parallel
import ./flat { grain_per_level, max_spread_percent, pairs, patch_area, patch_side, reach }
import ./noise { Curve, Point, band_count, band_width, min_flat_percent, min_patches }
import ./picture { Channels, Picture }
import ./vectors { Sums, add_products, bytes, channel_of, lanes }

// A channel with a grain of 0 has no reading. `is_flat` is about this patch alone.
pub type Patch { grains: [u16; 3], brightnesses: [u8; 3], is_flat: Bool }

pub fn measure(picture: Picture) -> List<Curve> {
  tested claim same as noise.measure

  rows = parallel.filled_by(flat.patches_along(picture.height), i => patch_row(picture, i))
  fit(rows, picture.channels)
}

// A vector of bytes is four patches wide, and a group of patches is four vectors wide.
const vector_width = 2 * lanes
const group_size = 16
const group_width = group_size * patch_side

// One channel of the pixels that a group's pairs reach, in whole vectors.
const plane_width = group_width + vector_width
type Plane = [[u8; plane_width]; patch_side + reach]

// Measures a row of patches. They're numbered from 0 at the top.
pub fn patch_row(picture: Picture, number: Size) -> List<Patch> {
  if picture.channels == 1 {
    measure_row<1>(picture, number * patch_side)
  } else {
    measure_row<3>(picture, number * patch_side)
  }
}

simd fn measure_row<channels>(picture: Picture, top: Size) -> List<Patch> {
  unmeasured = Patch { grains: [0; 3], brightnesses: [0; 3], is_flat: true }
  var patches = List.filled(flat.patches_along(picture.width), unmeasured)
  var planes: [Plane; channels] = [[[0; plane_width]; patch_side + reach]; channels]
  var padded = [u8(0); plane_width * channels]
  for first in 0..patches.size by group_size {
    for y in 0..patch_side + reach {
      rest = picture.row(top + y)[first * patch_side * channels..]
      if rest.size < padded.size { padded[..rest.size].copy_from(rest) }
      samples = if rest.size < padded.size { padded[..] } else { rest[..padded.size] }
      for x in 0..plane_width by vector_width {
        for channel in 0..channels {
          levels = channel_of<channels>(samples[x * channels..], channel)
          for k in 0..vector_width { planes[channel][y][x + k] = levels[k] }
        }
      }
    }

    for channel in 0..channels {
      measure_group(planes[channel], channel, edit patches[first..].first_items(group_size))
    }
  }

  patches
}

simd fn measure_group(plane: Plane, channel: Size, edit patches: [Patch]) {
  require channel < 3, patches.size <= group_size

  // Each patch has four sums, for four columns each: of each pair's differences, and of its levels.
  var quarters = [[i32(0); 4 * group_size]; pairs.size + 1]
  for left in 0..group_width by vector_width {
    found = sum_columns(plane, left)
    for i in 0..=pairs.size {
      for k in 0..lanes / 2 { quarters[i][left / 4 + k] = found[i][k] }
    }
  }

  var all: Sums = [0; group_size], least: Sums = [i32.max_value(); group_size]
  var most: Sums = [0; group_size]
  for i in 0..pairs.size {
    totals = join_quarters(quarters[i])
    for k in 0..group_size {
      (all[k], least[k], most[k]) =
        (all[k] +% totals[k], min(least[k], totals[k]), max(most[k], totals[k]))
    }
  }

  levels = join_quarters(quarters[pairs.size])
  for k, edit patch in patches {
    grain = Int(all[k]) * grain_per_level / (pairs.size * patch_area)
    patch.grains[channel] = u16(grain)
    patch.brightnesses[channel] = u8(levels[k] / patch_area)
    are_alike = Int(most[k]) * 100 <= Int(least[k]) * (100 + max_spread_percent)
    patch.is_flat = patch.is_flat & ((grain == 0) | are_alike)
  }
}

// No sum here can wrap, since a patch has only 256 bytes.
inline fn join_quarters(quarters: [i32; 4 * group_size]) -> Sums {
  var totals: Sums = [0; group_size]
  for k in 0..group_size {
    totals[k] = quarters[4 * k] +% quarters[4 * k + 1] +% quarters[4 * k + 2] +% quarters[4 * k + 3]
  }

  totals
}

// Adds up each pair's differences in four patches, and then their levels. Two levels differ by
// their sum less twice the smaller, and the pairs can share those sums.
inline fn sum_columns(plane: Plane, left: Size) -> [Sums; pairs.size + 1] {
  require left + vector_width <= group_width

  var found: [Sums; pairs.size + 1] = [[0; lanes / 2]; pairs.size + 1]
  for y in 0..patch_side {
    for i in 0..pairs.size {
      ((x1, y1), (x2, y2)) = pairs[i]
      smaller = bytes(k => min(plane[y + y1][left + x1 + k], plane[y + y2][left + x2 + k]))
      add_products(edit found[i], smaller, [u8.wrap(-2); vector_width])
    }
  }

  for x in 0..=reach {
    // The sum of the levels above each row, for patches that are moved x to the right.
    var above: [Sums; patch_side + reach + 1] = [[0; lanes / 2]; patch_side + reach + 1]
    for y in 0..patch_side + reach {
      var sums = copy above[y]
      add_products(edit sums, bytes(k => plane[y][left + x + k]), [1; vector_width])
      above[y + 1] = sums
    }

    for i in 0..pairs.size {
      ((x1, y1), (x2, y2)) = pairs[i]
      for k in 0..lanes / 2 {
        if x1 == x { found[i][k] +%= above[y1 + patch_side][k] -% above[y1][k] }
        if x2 == x { found[i][k] +%= above[y2 + patch_side][k] -% above[y2][k] }
      }
    }

    if x == 0 { found[pairs.size] = above[patch_side] }
  }

  found
}

// What's known of one band of brightness in one channel. The counts by byte find the flat patches'
// lower quartile without sorting them: first its high byte, and then its low one.
type Band {
  patches: Int = 0,
  brightness_sum: Int = 0,
  by_high_byte: [Int; 256] = [0; 256],
  high_byte: Int = 0,
  by_low_byte: [Int; 256] = [0; 256],
}

// Returns a curve for each channel, given all of a picture's rows of patches.
pub fn fit(rows: [List<Patch>], channels: Channels) -> List<Curve> {
  are_trusted = in_flat_areas(rows)
  List.filled_by(channels, channel => fit_channel(rows, are_trusted, channel))
}

// Marks the patches that belong to a square of four flat ones.
fn in_flat_areas(rows: [List<Patch>]) -> List<List<Bool>> {
  var marks = rows.map(row => List.filled(row.size, false))
  for y in 1..rows.size {
    (above, below) = (rows[y - 1], rows[y])
    for x in 1..below.size {
      if above[x - 1].is_flat & above[x].is_flat & below[x - 1].is_flat & below[x].is_flat {
        (marks[y - 1][x - 1], marks[y - 1][x]) = (true, true)
        (marks[y][x - 1], marks[y][x]) = (true, true)
      }
    }
  }

  marks
}

fn fit_channel(rows: [List<Patch>], are_trusted: [List<Bool>], channel: Size) -> Curve {
  require channel < 3

  var bands = List.filled(band_count, Band {})
  each_reading(rows, are_trusted, channel, (grain, brightness, is_trusted) => {
    edit band = bands[brightness / band_width]
    band.patches += 1
    if is_trusted {
      band.brightness_sum += brightness
      band.by_high_byte[grain >> 8] += 1
    }
  })

  for edit band in bands {
    band.high_byte = find_rank(band.by_high_byte, band.by_high_byte.sum() / 4).0
  }

  each_reading(rows, are_trusted, channel, (grain, brightness, is_trusted) => {
    edit band = bands[brightness / band_width]
    band.by_low_byte[grain & 255] += Int(is_trusted & (grain >> 8 == band.high_byte))
  })

  // allow(slow-guard): it checks the order of at most 16 points.
  Curve { points: bands.filter_map(band => band.point()) }
}

inline fn each_reading(
  rows: [List<Patch>],
  are_trusted: [List<Bool>],
  channel: Size,
  visit: fn(u16, u8, Bool),
) {
  for y, row in rows {
    marks = are_trusted[y]
    for x, patch in row {
      grain = patch.grains[channel]
      if grain > 0 { visit(grain, patch.brightnesses[channel], marks[x]) }
    }
  }
}

fn Band.point(self) -> Point? {
  flats = @by_high_byte.sum()
  if flats < min_patches or flats * 100 < @patches * min_flat_percent { return none }

  (high_byte, rank) = find_rank(@by_high_byte, flats / 4)
  (low_byte, _) = find_rank(@by_low_byte, rank)
  Point { brightness: u8(@brightness_sum / flats), grain: high_byte * 256 + low_byte }
}

// Returns the value that has this rank, counting from 0, and its rank among its equals. With too
// few values, the first is past the last count.
fn find_rank(counts: [Int], rank: Int) -> (Int, Int) {
  var left = rank
  for value, count in counts {
    if left < count { return (value, left) }
    left -= count
  }

  (counts.size, left)
}
