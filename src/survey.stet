// The fast way to measure each square of a picture, by sums in vectors. flat.stet is the plain way,
// and fitting.stet turns the squares into curves.
part proofs/survey

import ./flat {
  grain_per_level, max_spread_percent, measured_pairs, pairs, reach, square_area, square_side,
}
import ./grain_model { Layer, has_no_detail, of_levels, squares_along }
import ./model
import ./picture { Picture }
import ./vectors { Sums, add_products, bytes, channel_of, lanes }

pub type ShortGrain = u16 where it <= 255 * grain_per_level

// A channel with a grain of 0 has no reading, and isn't even. flat.stet defines these words.
pub data Square {
  grains: [ShortGrain; 3],
  brightnesses: [u8; 3],
  are_even: [Bool; 3],
  has_no_detail: Bool,
}

pub inline fn Square.is_flat(self, channel: Size) -> Bool {
  require channel < 3

  @has_no_detail & @are_even[channel]
}

pub inline fn Square.is_clipped(self, channel: Size) -> Bool {
  require channel < 3

  flat.is_clipped(@brightnesses[channel], @grains[channel])
}

// Whether this is the photo's square (x, y), as far as its first few channels go.
pub spec fn Square.is_at(self, photo: Picture, x: Int, y: Int, channels: Int) -> Bool {
  opaque

  @has_no_detail == has_no_detail(photo, x, y, channels) and every channel in 0..3 {
    layer = Layer { photo, channel }
    if channel < channels {
      @grains[channel] == layer.grain(x, y)
        and @brightnesses[channel] == layer.brightness(x, y)
        and @are_even[channel] == layer.has_even_grain(x, y)
    } else {
      @grains[channel] == 0
    }
  }
}

pub spec fn is_row(squares: [Square], photo: Picture, y: Int) -> Bool {
  squares.size == squares_along(photo.width)
    and every x, square in squares { square.is_at(photo, x, y, photo.channels) }
}

pub spec fn are_rows(rows: [List<Square>], photo: Picture) -> Bool {
  rows.size == squares_along(photo.height) and every y, row in rows { is_row(row, photo, y) }
}

// A vector of bytes is four squares wide, and a group of squares is four vectors wide.
const vector_width = 2 * lanes
const group_size = 16
const group_width = group_size * square_side

// One channel of the pixels that a group's pairs reach, in whole vectors.
const plane_width = group_width + vector_width
type Plane = [[u8; plane_width]; square_side + reach]

// Measures a row of squares. They're numbered from 0 at the top.
pub fn square_row(picture: Picture, number: Size) -> List<Square> {
  proved require number < squares_along(picture.height)
  claim is_row(result, picture, number)

  if picture.channels == 1 {
    measure_row<1>(picture, number)
  } else {
    measure_row<3>(picture, number)
  }
}

simd fn measure_row<channels>(picture: Picture, number: Size) -> List<Square> {
  proved require picture.channels == channels, number < squares_along(picture.height)
  claim is_row(result, picture, number)

  unmeasured = Square {
    grains: [0; 3],
    brightnesses: [0; 3],
    are_even: [false; 3],
    has_no_detail: true,
  }

  var squares = List.filled(flat.squares_along(picture.width), unmeasured)
  var planes: [Plane; channels] = [[[0; plane_width]; square_side + reach]; channels]
  var padded = [u8(0); plane_width * channels]
  for first in 0..squares.size by group_size {
    invariant every x, square in squares {
      square.is_at(picture, x, number, if x < first { channels } else { 0 })
    }

    for y in 0..square_side + reach {
      invariant every channel, plane in planes {
        has_rows(plane, crop_of(picture, channel, first, number), y)
      }

      rest = picture.row(number * square_side + y)[first * square_side * channels..]
      if rest.size < padded.size { padded[..rest.size].copy_from(rest) }
      samples = if rest.size < padded.size { padded[..] } else { rest[..padded.size] }
      separate<channels>(samples, y, edit planes)
      prove every channel, plane in planes {
        has_row(plane[y], crop_of(picture, channel, first, number), y, plane_width)
      }
    }

    for channel in 0..channels {
      invariant every x, square in squares {
        square.is_at(
          picture,
          x,
          number,
          if x < first { channels } else if x < first + group_size { channel } else { 0 },
        )
      }

      crop: ProofOnly<Crop> = proof_only(crop_of(picture, channel, first, number))
      measure_group(planes[channel], channel, edit squares[first..].first_items(group_size), crop)
    }
  }

  squares
}

// Copies each channel of the samples to row y of its plane.
inline fn separate<channels>(samples: [u8], y: Size, edit planes: [Plane; channels]) {
  require samples.size == plane_width * channels, y < square_side + reach
  spec before = old planes
  claim every channel, plane in planes {
    every other in 0..plane.size {
      other == y or identical(plane[other], before[channel][other])
    }
  }

  claim every channel, plane in planes {
    every x in 0..plane_width { plane[y][x] == samples[x * channels + channel] }
  }

  for part in 0..plane_width / vector_width {
    invariant every channel, plane in planes {
      every x in 0..part * vector_width { plane[y][x] == samples[x * channels + channel] }
    }

    left = part * vector_width
    for channel in 0..channels {
      levels = channel_of<channels>(samples[left * channels..], channel)
      for k in 0..vector_width { planes[channel][y][left + k] = levels[k] }
    }
  }
}

simd fn measure_group(plane: Plane, channel: Size, edit squares: [Square], crop: ProofOnly<Crop>) {
  require channel < 3, squares.size <= group_size
  spec layer = crop.layer
  proved require has_rows(plane, crop, plane.size), layer.channel == channel
  proved require 0 <= crop.x, crop.x + squares.size <= squares_along(layer.photo.width)
  proved require every k, square in squares {
    square.is_at(layer.photo, crop.x + k, crop.y, channel)
  }

  claim every k, square in squares { square.is_at(layer.photo, crop.x + k, crop.y, channel + 1) }

  quarters = sum_quarters(plane)
  var all: Sums = [0; group_size], least: Sums = [i32.max_value(); group_size]
  var most: Sums = [0; group_size], least_of_all: Sums = [i32.max_value(); group_size]
  for i in 0..pairs.size {
    invariant every k in 0..squares.size {
      has_tallies(all[k], least[k], most[k], layer, crop.x + k, crop.y, min(i, measured_pairs))
        and least_of_all[k] == least_of(layer, crop.x + k, crop.y, i)
    }

    totals = join_quarters(quarters[i])
    prove every k in 0..squares.size { totals[k] == layer.total(i, crop.x + k, crop.y) } by {
      is_a_total(plane, crop, i, k)
    }

    for k in 0..group_size { least_of_all[k] = min(least_of_all[k], totals[k]) }
    if i >= measured_pairs { continue }
    for k in 0..group_size {
      (all[k], least[k], most[k]) =
        (all[k] +% totals[k], min(least[k], totals[k]), max(most[k], totals[k]))
    }
  }

  levels = join_quarters(quarters[of_levels])
  for k, edit square in squares {
    invariant every j in 0..squares.size {
      squares[j].is_at(layer.photo, crop.x + j, crop.y, if j < k { channel + 1 } else { channel })
    }

    proof is_a_total(plane, crop, of_levels, k)
    proof extremes_decide(layer, crop.x + k, crop.y)
    is_bare = flat.is_bare(square_samples(plane, k, crop))
    grain = if is_bare {
      0
    } else {
      Int(all[k]) * grain_per_level / (measured_pairs * square_area)
    }

    prove grain == layer.grain(crop.x + k, crop.y)
    square.grains[channel] = u16(grain)
    square.brightnesses[channel] = u8(levels[k] / square_area)
    are_alike = Int(most[k]) * 100 <= Int(least[k]) * (100 + max_spread_percent)
    is_even = are_alike and not flat.is_repeat(least_of_all[k], all[k])
    square.are_even[channel] = (grain != 0) & is_even
    square.has_no_detail =
      square.has_no_detail & ((grain == 0) | is_even | square.is_clipped(channel))
    prove square.is_at(layer.photo, crop.x + k, crop.y, channel + 1)
  }
}

inline fn square_samples(plane: Plane, k: Size, crop: ProofOnly<Crop>) -> flat.Samples {
  require k < group_size
  proved require has_rows(plane, crop, plane.size),
    crop.x + k < squares_along(crop.layer.photo.width)
  claim result[..] == crop.layer.samples(crop.x + k, crop.y)

  var samples: flat.Samples = [0; square_area]
  for y in 0..square_side {
    for x in 0..square_side { samples[y * square_side + x] = plane[y][k * square_side + x] }
  }

  samples
}

// Each square has four sums, for four columns each: of each pair's differences, and of its levels.
inline fn sum_quarters(plane: Plane) -> [[i32; 4 * group_size]; pairs.size + 1] {
  claim every kind, sums in result {
    every n, sum in sums { sum == quarter(plane, kind, n) }
  }

  var quarters = [[i32(0); 4 * group_size]; pairs.size + 1]
  for part in 0..group_width / vector_width {
    invariant every kind, sums in quarters {
      every n in 0..part * lanes / 2 { sums[n] == quarter(plane, kind, n) }
    }

    first = part * lanes / 2
    found = sum_columns(plane, part * vector_width)
    for i in 0..pairs.size + 1 {
      prove every k in 0..lanes / 2 { found[i][k] == quarter(plane, i, first + k) }
      for k in 0..lanes / 2 { quarters[i][first + k] = found[i][k] }
    }
  }

  quarters
}

inline fn join_quarters(quarters: [i32; 4 * group_size]) -> Sums {
  claim every k in 0..group_size {
    total = Int(quarters[4 * k]) + quarters[4 * k + 1] + quarters[4 * k + 2] + quarters[4 * k + 3]
    if 0 <= total <= 255 * square_area { result[k] == total }
  }

  var totals: Sums = [0; group_size]
  for k in 0..group_size {
    totals[k] = quarters[4 * k] +% quarters[4 * k + 1] +% quarters[4 * k + 2] +% quarters[4 * k + 3]
  }

  totals
}

// Adds up each pair's differences in four squares, and then their levels. Two levels differ by
// their sum less twice the smaller, and the pairs can share those sums.
inline fn sum_columns(plane: Plane, left: Size) -> [Sums; pairs.size + 1] {
  require left + vector_width <= group_width
  claim every kind, sums in result {
    has_quarters(sums, plane, kind, left, square_side, reach + 1)
  }

  var found: [Sums; pairs.size + 1] = [[0; lanes / 2]; pairs.size + 1]
  for y in 0..square_side {
    for i in 0..pairs.size {
      invariant every kind in 0..pairs.size {
        has_quarters(found[kind], plane, kind, left, if kind < i { y + 1 } else { y }, 0)
      }

      subtract_smaller(edit found[i], plane, i, left, y)
    }
  }

  for x in 0..reach + 1 {
    // Each pair has the levels of its ends that are less than x to the right.
    invariant every kind in 0..pairs.size {
      has_quarters(found[kind], plane, kind, left, square_side, x)
    }

    invariant if x > 0 { has_levels_above(found[of_levels], plane, left, square_side) }

    above = sum_above(plane, left + x)
    for i in 0..pairs.size {
      invariant every kind in 0..pairs.size {
        has_quarters(found[kind], plane, kind, left, square_side, if kind < i { x + 1 } else { x })
      }

      spec before = found[i]
      add_ends(edit found[i], above, i, x)
      proof has_ends_added(before, found[i], above, plane, i, left, x)
    }

    if x == 0 { found[of_levels] = above[square_side] }
  }

  found
}

inline fn subtract_smaller(edit sums: Sums, plane: Plane, kind: Size, left: Size, y: Size) {
  require kind < pairs.size, left + vector_width <= group_width, y < square_side
  proved require has_quarters(sums, plane, kind, left, y, 0)
  claim has_quarters(sums, plane, kind, left, y + 1, 0)

  ((x1, y1), (x2, y2)) = pairs[kind]
  smaller = bytes(k => min(plane[y + y1][left + x1 + k], plane[y + y2][left + x2 + k]))
  prove every k in 0..vector_width { smaller[k] == smaller_at(plane, kind, left + k, y) }
  add_products(edit sums, smaller, [u8.wrap(-2); vector_width])
}

// Returns the sums of the levels above each row.
inline fn sum_above(plane: Plane, left: Size) -> Above {
  require left + vector_width <= plane_width
  claim every y, sums in result { has_levels_above(sums, plane, left, y) }

  var above: Above = [[0; lanes / 2]; square_side + reach + 1]
  for y in 0..square_side + reach {
    invariant every done in 0..y + 1 { has_levels_above(above[done], plane, left, done) }

    var sums = copy above[y]
    add_products(edit sums, bytes(k => plane[y][left + k]), [1; vector_width])
    prove has_levels_above(sums, plane, left, y + 1)
    above[y + 1] = sums
  }

  above
}

type Above = [Sums; square_side + reach + 1]

// Adds the levels at each end of a pair that's x to the right.
inline fn add_ends(edit sums: Sums, above: Above, kind: Size, x: Size) {
  require kind < pairs.size
  claim adds_ends(old sums, sums, above, kind, x)

  ((x1, y1), (x2, y2)) = pairs[kind]
  for k in 0..lanes / 2 {
    if x1 == x { sums[k] +%= above[y1 + square_side][k] -% above[y1][k] }
    if x2 == x { sums[k] +%= above[y2 + square_side][k] -% above[y2][k] }
  }
}
