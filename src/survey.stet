// The fast way to measure a picture's grain. flat.stet and noise.stet say what the answer is.
part proofs/counting, proofs/survey

import parallel
import ./flat {
  Reading, grain_per_level, max_spread_percent, measured_pairs, pairs, square_area, square_side,
  reach,
}
import ./grain_model { Layer, flats_below, is_flat_in, of_levels, squares_along }
import ./model
import ./noise { Curve, Point, Quorum, band_count, band_width }
import ./picture { Channels, Picture }
import ./rectangles { Rectangle }
import ./vectors { Sums, add_products, bytes, channel_of, lanes }

type ShortGrain = u16 where it <= 255 * grain_per_level

// A channel with a grain of 0 has no reading, and isn't even. `is_flat` is about this square alone:
// each of its channels is even, is clipped or has no grain.
pub type Square {
  grains: [ShortGrain; 3],
  brightnesses: [u8; 3],
  are_even: [Bool; 3],
  is_flat: Bool,
}

// Whether this is the photo's square (x, y), as far as its first few channels go.
spec fn Square.is_at(self, photo: Picture, x: Int, y: Int, channels: Int) -> Bool {
  opaque

  @is_flat == is_flat_in(photo, x, y, channels) and every channel in 0..3 {
    layer = Layer { photo, channel }
    if channel < channels {
      @grains[channel] == layer.grain(x, y)
        and @brightnesses[channel] == layer.brightness(x, y)
        and @are_even[channel] == layer.has_even_grain(x, y)
    } else {
      @grains[channel] == 0
    }
  }
}

pub spec fn is_row(squares: [Square], photo: Picture, y: Int) -> Bool {
  squares.size == squares_along(photo.width)
    and every x, square in squares { square.is_at(photo, x, y, photo.channels) }
}

pub spec fn are_rows(rows: [List<Square>], photo: Picture) -> Bool {
  rows.size == squares_along(photo.height) and every y, row in rows { is_row(row, photo, y) }
}

// The rows are all one size, and have too few squares for a count or a sum to overflow.
pub spec fn is_grid(rows: [List<Square>]) -> Bool {
  every row in rows { row.size == rows[0].size and rows.size * row.size <= 1 << 48 }
}

pub fn measure(picture: Picture, marked: [Rectangle]) -> List<Curve> {
  claim same as noise.measure
  claim grain_model.are_curves_of(result, picture, marked)

  rows = parallel.filled_by(flat.squares_along(picture.height), i => square_row(picture, i))
  proof grain_model.has_few_squares(picture.width, picture.height)
  fit(rows, picture.channels, marked)
}

// A vector of bytes is four squares wide, and a group of squares is four vectors wide.
const vector_width = 2 * lanes
const group_size = 16
const group_width = group_size * square_side

// One channel of the pixels that a group's pairs reach, in whole vectors.
const plane_width = group_width + vector_width
type Plane = [[u8; plane_width]; square_side + reach]

// Measures a row of squares. They're numbered from 0 at the top.
pub fn square_row(picture: Picture, number: Size) -> List<Square> {
  proved require number < squares_along(picture.height)
  claim is_row(result, picture, number)

  if picture.channels == 1 {
    measure_row<1>(picture, number)
  } else {
    measure_row<3>(picture, number)
  }
}

simd fn measure_row<channels>(picture: Picture, number: Size) -> List<Square> {
  proved require picture.channels == channels, number < squares_along(picture.height)
  claim is_row(result, picture, number)

  unmeasured = Square { grains: [0; 3], brightnesses: [0; 3], are_even: [false; 3], is_flat: true }
  var squares = List.filled(flat.squares_along(picture.width), unmeasured)
  var planes: [Plane; channels] = [[[0; plane_width]; square_side + reach]; channels]
  var padded = [u8(0); plane_width * channels]
  for first in 0..squares.size by group_size {
    invariant every x, square in squares {
      square.is_at(picture, x, number, if x < first { channels } else { 0 })
    }

    for y in 0..square_side + reach {
      invariant every channel, plane in planes {
        has_rows(plane, crop_of(picture, channel, first, number), y)
      }

      rest = picture.row(number * square_side + y)[first * square_side * channels..]
      if rest.size < padded.size { padded[..rest.size].copy_from(rest) }
      samples = if rest.size < padded.size { padded[..] } else { rest[..padded.size] }
      separate<channels>(samples, y, edit planes)
      prove every channel, plane in planes {
        has_row(plane[y], crop_of(picture, channel, first, number), y, plane_width)
      }
    }

    for channel in 0..channels {
      invariant every x, square in squares {
        square.is_at(
          picture,
          x,
          number,
          if x < first { channels } else if x < first + group_size { channel } else { 0 },
        )
      }

      crop: ProofOnly<Crop> = proof_only(crop_of(picture, channel, first, number))
      measure_group(planes[channel], channel, edit squares[first..].first_items(group_size), crop)
    }
  }

  squares
}

// Copies each channel of the samples to row y of its plane.
inline fn separate<channels>(samples: [u8], y: Size, edit planes: [Plane; channels]) {
  require samples.size == plane_width * channels, y < square_side + reach
  spec before = old planes
  claim every channel, plane in planes {
    every other in 0..plane.size {
      other == y or identical(plane[other], before[channel][other])
    }
  }

  claim every channel, plane in planes {
    every x in 0..plane_width { plane[y][x] == samples[x * channels + channel] }
  }

  for part in 0..plane_width / vector_width {
    invariant every channel, plane in planes {
      every x in 0..part * vector_width { plane[y][x] == samples[x * channels + channel] }
    }

    left = part * vector_width
    for channel in 0..channels {
      levels = channel_of<channels>(samples[left * channels..], channel)
      for k in 0..vector_width { planes[channel][y][left + k] = levels[k] }
    }
  }
}

simd fn measure_group(plane: Plane, channel: Size, edit squares: [Square], crop: ProofOnly<Crop>) {
  require channel < 3, squares.size <= group_size
  spec layer = crop.layer
  proved require has_rows(plane, crop, plane.size), layer.channel == channel
  proved require 0 <= crop.x, crop.x + squares.size <= squares_along(layer.photo.width)
  proved require every k, square in squares {
    square.is_at(layer.photo, crop.x + k, crop.y, channel)
  }

  claim every k, square in squares { square.is_at(layer.photo, crop.x + k, crop.y, channel + 1) }

  quarters = sum_quarters(plane)
  var all: Sums = [0; group_size], least: Sums = [i32.max_value(); group_size]
  var most: Sums = [0; group_size], least_of_all: Sums = [i32.max_value(); group_size]
  for i in 0..pairs.size {
    invariant every k in 0..squares.size {
      has_tallies(all[k], least[k], most[k], layer, crop.x + k, crop.y, min(i, measured_pairs))
        and least_of_all[k] == least_of(layer, crop.x + k, crop.y, i)
    }

    totals = join_quarters(quarters[i])
    prove every k in 0..squares.size { totals[k] == layer.total(i, crop.x + k, crop.y) } by {
      is_a_total(plane, crop, i, k)
    }

    for k in 0..group_size { least_of_all[k] = min(least_of_all[k], totals[k]) }
    if i >= measured_pairs { continue }
    for k in 0..group_size {
      (all[k], least[k], most[k]) =
        (all[k] +% totals[k], min(least[k], totals[k]), max(most[k], totals[k]))
    }
  }

  levels = join_quarters(quarters[of_levels])
  for k, edit square in squares {
    invariant every j in 0..squares.size {
      squares[j].is_at(layer.photo, crop.x + j, crop.y, if j < k { channel + 1 } else { channel })
    }

    proof is_a_total(plane, crop, of_levels, k)
    proof extremes_decide(layer, crop.x + k, crop.y)
    is_bare = flat.is_bare(square_samples(plane, k, crop))
    grain = if is_bare {
      0
    } else {
      Int(all[k]) * grain_per_level / (measured_pairs * square_area)
    }

    prove grain == layer.grain(crop.x + k, crop.y)
    square.grains[channel] = u16(grain)
    square.brightnesses[channel] = u8(levels[k] / square_area)
    are_alike = Int(most[k]) * 100 <= Int(least[k]) * (100 + max_spread_percent)
    is_even = are_alike and not flat.is_repeat(least_of_all[k], all[k])
    square.are_even[channel] = (grain != 0) & is_even
    square.is_flat = square.is_flat & ((grain == 0) | is_even | square.is_clipped(channel))
    prove square.is_at(layer.photo, crop.x + k, crop.y, channel + 1)
  }
}

inline fn square_samples(plane: Plane, k: Size, crop: ProofOnly<Crop>) -> flat.Samples {
  require k < group_size
  proved require has_rows(plane, crop, plane.size),
    crop.x + k < squares_along(crop.layer.photo.width)
  claim result[..] == crop.layer.samples(crop.x + k, crop.y)

  var samples: flat.Samples = [0; square_area]
  for y in 0..square_side {
    for x in 0..square_side { samples[y * square_side + x] = plane[y][k * square_side + x] }
  }

  samples
}

// Each square has four sums, for four columns each: of each pair's differences, and of its levels.
inline fn sum_quarters(plane: Plane) -> [[i32; 4 * group_size]; pairs.size + 1] {
  claim every kind, sums in result {
    every n, sum in sums { sum == quarter(plane, kind, n) }
  }

  var quarters = [[i32(0); 4 * group_size]; pairs.size + 1]
  for part in 0..group_width / vector_width {
    invariant every kind, sums in quarters {
      every n in 0..part * lanes / 2 { sums[n] == quarter(plane, kind, n) }
    }

    first = part * lanes / 2
    found = sum_columns(plane, part * vector_width)
    for i in 0..pairs.size + 1 {
      prove every k in 0..lanes / 2 { found[i][k] == quarter(plane, i, first + k) }
      for k in 0..lanes / 2 { quarters[i][first + k] = found[i][k] }
    }
  }

  quarters
}

inline fn join_quarters(quarters: [i32; 4 * group_size]) -> Sums {
  claim every k in 0..group_size {
    total = Int(quarters[4 * k]) + quarters[4 * k + 1] + quarters[4 * k + 2] + quarters[4 * k + 3]
    if 0 <= total <= 255 * square_area { result[k] == total }
  }

  var totals: Sums = [0; group_size]
  for k in 0..group_size {
    totals[k] = quarters[4 * k] +% quarters[4 * k + 1] +% quarters[4 * k + 2] +% quarters[4 * k + 3]
  }

  totals
}

// Adds up each pair's differences in four squares, and then their levels. Two levels differ by
// their sum less twice the smaller, and the pairs can share those sums.
inline fn sum_columns(plane: Plane, left: Size) -> [Sums; pairs.size + 1] {
  require left + vector_width <= group_width
  claim every kind, sums in result {
    has_quarters(sums, plane, kind, left, square_side, reach + 1)
  }

  var found: [Sums; pairs.size + 1] = [[0; lanes / 2]; pairs.size + 1]
  for y in 0..square_side {
    for i in 0..pairs.size {
      invariant every kind in 0..pairs.size {
        has_quarters(found[kind], plane, kind, left, if kind < i { y + 1 } else { y }, 0)
      }

      subtract_smaller(edit found[i], plane, i, left, y)
    }
  }

  for x in 0..reach + 1 {
    // Each pair has the levels of its ends that are less than x to the right.
    invariant every kind in 0..pairs.size {
      has_quarters(found[kind], plane, kind, left, square_side, x)
    }

    invariant if x > 0 { has_levels_above(found[of_levels], plane, left, square_side) }

    above = sum_above(plane, left + x)
    for i in 0..pairs.size {
      invariant every kind in 0..pairs.size {
        has_quarters(found[kind], plane, kind, left, square_side, if kind < i { x + 1 } else { x })
      }

      spec before = found[i]
      add_ends(edit found[i], above, i, x)
      proof has_ends_added(before, found[i], above, plane, i, left, x)
    }

    if x == 0 { found[of_levels] = above[square_side] }
  }

  found
}

inline fn subtract_smaller(edit sums: Sums, plane: Plane, kind: Size, left: Size, y: Size) {
  require kind < pairs.size, left + vector_width <= group_width, y < square_side
  proved require has_quarters(sums, plane, kind, left, y, 0)
  claim has_quarters(sums, plane, kind, left, y + 1, 0)

  ((x1, y1), (x2, y2)) = pairs[kind]
  smaller = bytes(k => min(plane[y + y1][left + x1 + k], plane[y + y2][left + x2 + k]))
  prove every k in 0..vector_width { smaller[k] == smaller_at(plane, kind, left + k, y) }
  add_products(edit sums, smaller, [u8.wrap(-2); vector_width])
}

// Returns the sums of the levels above each row.
inline fn sum_above(plane: Plane, left: Size) -> Above {
  require left + vector_width <= plane_width
  claim every y, sums in result { has_levels_above(sums, plane, left, y) }

  var above: Above = [[0; lanes / 2]; square_side + reach + 1]
  for y in 0..square_side + reach {
    invariant every done in 0..y + 1 { has_levels_above(above[done], plane, left, done) }

    var sums = copy above[y]
    add_products(edit sums, bytes(k => plane[y][left + k]), [1; vector_width])
    prove has_levels_above(sums, plane, left, y + 1)
    above[y + 1] = sums
  }

  above
}

type Above = [Sums; square_side + reach + 1]

// Adds the levels at each end of a pair that's x to the right.
inline fn add_ends(edit sums: Sums, above: Above, kind: Size, x: Size) {
  require kind < pairs.size
  claim adds_ends(old sums, sums, above, kind, x)

  ((x1, y1), (x2, y2)) = pairs[kind]
  for k in 0..lanes / 2 {
    if x1 == x { sums[k] +%= above[y1 + square_side][k] -% above[y1][k] }
    if x2 == x { sums[k] +%= above[y2 + square_side][k] -% above[y2][k] }
  }
}

// What's known of one band of brightness in one channel. The counts by byte find the flat squares'
// lower quartile without sorting them: first its high byte, and then its low one.
type Band {
  squares: Int = 0,
  brightness_sum: Int = 0,
  by_high_byte: [Int; 256] = [0; 256],
  high_byte: Int = 0,
  rank: Int = 0,  // The quartile's, among the grains with that high byte
  by_low_byte: [Int; 256] = [0; 256],
}

// Returns a curve for each channel, given all of a picture's rows of squares.
pub fn fit(rows: [List<Square>], channels: Channels, marked: [Rectangle] = []) -> List<Curve> {
  proved require is_grid(rows)
  claim every photo: Picture {
    if are_rows(rows, photo) and channels == photo.channels {
      grain_model.are_curves_of(result, photo, marked)
    }
  }

  choice: ProofOnly<List<Rectangle>> = proof_only(marked)
  if not marked.is_empty() {
    are_marked = rectangles.marks(marked, rows.first()?.size else 0, rows.size)
    return List.filled_by(channels, channel => {
      noise.fit(chosen(rows, are_marked, channel, choice), :marked)
    })
  }

  curves = parallel.filled_by(channels, channel => first_curve(rows, channel))
  if not noise.needs_second_measure(curves) { return curves }

  List.filled_by(channels, channel => {
    curve = curves[channel]
    if curve.points.is_empty() {
      noise.fit(chosen(rows, confirmed(rows, channel, curves), channel, choice), :second)
    } else {
      curve
    }
  })
}

fn first_curve(rows: [List<Square>], channel: Size) -> Curve {
  require channel < 3
  proved require is_grid(rows)
  claim every photo: Picture {
    if are_rows(rows, photo) and channel < photo.channels {
      result.points == Layer { photo, channel }.first_points()
    }
  }

  are_trusted = in_flat_blocks(rows, channel)
  prove every photo: Picture {
    if are_rows(rows, photo) and channel < photo.channels {
      listed_before(rows, are_trusted, channel, true, 0, rows.size)
        == Layer { photo, channel }.readings()
    }
  } by {
    lists_the_readings(rows, are_trusted, Layer { photo, channel }, 0, rows.size)
  }

  fit_channel(rows, are_trusted, channel)
}

// Marks a channel's trusted squares that have even grain in a band that the first measure found.
fn confirmed(rows: [List<Square>], channel: Size, curves: [Curve]) -> List<List<Bool>> {
  require channel < curves.size <= 3
  proved require is_grid(rows)
  claim has_a_mark_each(result, rows)
  claim every photo: Picture {
    if are_rows(rows, photo) and grain_model.are_first_curves_of(curves, photo) {
      grain_model.marks_the_chosen(result, Layer { photo, channel }, [])
    }
  }

  are_trusted = in_flat_blocks(rows, channel)
  marks = List.filled_by(rows.size, y => List.filled_by(rows[y].size, x => {
    are_trusted[y][x] and rows[y][x].is_confirmed(curves)
  }))

  prove every photo: Picture {
    every y, row in marks {
      every x, mark in row {
        if are_rows(rows, photo) and grain_model.are_first_curves_of(curves, photo) {
          mark == Layer { photo, channel }.is_chosen([], x, y)
        }
      }
    }
  } by {
    confirms_as_the_model(rows[y][x], photo, curves, x, y)
  }

  marks
}

fn Square.is_confirmed(self, curves: [Curve]) -> Bool {
  require curves.size <= 3
  claim result == any channel, curve in curves {
    @are_even[channel] and curve.has_band_of(@brightnesses[channel])
  }

  for channel, curve in curves {
    if @are_even[channel] and curve.has_band_of(@brightnesses[channel]) { return true }
  }

  false
}

// Returns one channel's readings of the chosen squares, which all count as flat.
fn chosen(
  rows: [List<Square>],
  are_chosen: [List<Bool>],
  channel: Size,
  marked: ProofOnly<List<Rectangle>>,
) -> List<Reading> {
  require channel < 3
  claim every photo: Picture {
    if are_chosen_in(rows, are_chosen, channel, photo, marked) {
      result == Layer { photo, channel }.chosen(marked)
    }
  }

  var found = List<Reading>()
  for y, row in rows {
    invariant every photo: Picture {
      if are_chosen_in(rows, are_chosen, channel, photo, marked) {
        found == Layer { photo, channel }.chosen_before(marked, 0, y)
      }
    }

    for x, square in row {
      invariant every photo: Picture {
        if are_chosen_in(rows, are_chosen, channel, photo, marked) {
          found == Layer { photo, channel }.chosen_before(marked, x, y)
        }
      }

      if are_chosen[y][x] and square.reading(channel, true, true) is some(reading) {
        found.push(reading)
      }
    }
  }

  found
}

spec fn are_chosen_in(
  rows: [List<Square>],
  marks: [List<Bool>],
  channel: Int,
  photo: Picture,
  marked: [Rectangle],
) -> Bool {
  are_rows(rows, photo)
    and grain_model.marks_the_chosen(marks, Layer { photo, channel }, marked)
    and channel < photo.channels
}

// Marks the squares that belong to a block of four flat ones with even grain in this channel.
fn in_flat_blocks(rows: [List<Square>], channel: Size) -> List<List<Bool>> {
  require channel < 3
  proved require is_grid(rows)
  claim has_a_mark_each(result, rows)
  claim every photo: Picture {
    if are_rows(rows, photo) and channel < photo.channels {
      marks_the_trusted(result, Layer { photo, channel })
    }
  }

  var marks = rows.map(row => List.filled(row.size, false))
  for y in 1..rows.size {
    invariant has_a_mark_each(marks, rows)
    invariant every photo: Picture {
      if are_rows(rows, photo) and channel < photo.channels {
        has_marks(marks, Layer { photo, channel }, 0, y)
      }
    }

    (above, below) = (rows[y - 1], rows[y])
    for x in 1..below.size {
      invariant every photo: Picture {
        if are_rows(rows, photo) and channel < photo.channels {
          has_marks(marks, Layer { photo, channel }, x, y)
        }
      }

      is_flat = above[x - 1].is_flat_for(channel)
        & above[x].is_flat_for(channel)
        & below[x - 1].is_flat_for(channel)
        & below[x].is_flat_for(channel)
      prove every photo: Picture {
        if are_rows(rows, photo) and channel < photo.channels {
          is_flat == Layer { photo, channel }.ends_flat_block(x, y)
        }
      }

      if is_flat {
        (marks[y - 1][x - 1], marks[y - 1][x]) = (true, true)
        (marks[y][x - 1], marks[y][x]) = (true, true)
      }
    }
  }

  marks
}

inline fn Square.is_flat_for(self, channel: Size) -> Bool {
  require channel < 3

  @is_flat & @are_even[channel]
}

fn fit_channel(rows: [List<Square>], are_trusted: [List<Bool>], channel: Size) -> Curve {
  require channel < 3
  proved require is_grid(rows), has_a_mark_each(are_trusted, rows)
  spec readings = listed_before(rows, are_trusted, channel, true, 0, rows.size)
  claim never panics
  claim result.points == grain_model.points(readings, band_count, :first)

  proof lists_the_unclipped(rows, are_trusted, channel, 0, rows.size)
  spec unclipped_readings = grain_model.unclipped(readings)
  all = calmest_points(rows, are_trusted, channel, counts_clipped: true)
  unclipped = if has_clipped(rows, channel) {
    calmest_points(rows, are_trusted, channel, counts_clipped: false)
  } else {
    copy all
  }

  var points = List<Point>()
  for band in 0..band_count {
    invariant points == grain_model.points(readings, band, :first)

    prove unclipped[band] == grain_model.calmest_point(unclipped_readings, band, :first)
    if (unclipped[band] else all[band]) is some(point) { points.push(point) }
  }

  proof grain_model.points_are_in_order(readings, band_count, :first)

  // allow(slow-guard): it checks the order of at most 16 points.
  Curve { points }
}

fn has_clipped(rows: [List<Square>], channel: Size) -> Bool {
  require channel < 3
  claim result == any row in rows {
    any square in row { square.is_clipped(channel) }
  }

  for row in rows {
    if row.any(square => square.is_clipped(channel)) { return true }
  }

  false
}

// Returns each band's point, which is that of its calm squares if there are enough of them.
fn calmest_points(
  rows: [List<Square>],
  are_trusted: [List<Bool>],
  channel: Size,
  counts_clipped: Bool,
) -> List<Point?> {
  require channel < 3
  proved require is_grid(rows), has_a_mark_each(are_trusted, rows)
  spec readings = listed_before(rows, are_trusted, channel, counts_clipped, 0, rows.size)
  claim result.size == band_count
  claim every band, point in result { point == grain_model.calmest_point(readings, band, :first) }

  points = band_points(rows, are_trusted, channel, counts_clipped)
  are_calm = List.filled_by(rows.size, y => List.filled_by(rows[y].size, x => {
    are_trusted[y][x] and rows[y][x].is_calm(channel, points)
  }))

  calm_points = band_points(rows, are_calm, channel, counts_clipped)
  prove every band, point in points {
    if point is some(found) {
      calm_points[band]
        == grain_model.point_among(grain_model.calmer_than(readings, found.grain), band, :first)
    } else {
      calm_points[band] is none
    }
  } by {
    grain = point?.grain else 0
    lists_the_calm(rows, are_trusted, are_calm, channel, counts_clipped, band, grain, 0, rows.size)
    calm = grain_model.calmer_than(readings, grain)
    grain_model.points_agree(
      listed_before(rows, are_calm, channel, counts_clipped, 0, rows.size),
      calm,
      band,
      :first,
    )
    prove grain > 0 or grain_model.flat_count(calm, band) == 0
  }

  List.filled_by(band_count, band => calm_points[band] else points[band])
}

inline fn Square.is_calm(self, channel: Size, points: [Point?]) -> Bool {
  require channel < 3, points.size == band_count

  points[@brightnesses[channel] / band_width] is some(point)
    and noise.is_calm(@grains[channel], point)
}

// Returns each band's point, if it has one.
fn band_points(
  rows: [List<Square>],
  are_trusted: [List<Bool>],
  channel: Size,
  counts_clipped: Bool,
) -> List<Point?> {
  require channel < 3
  proved require is_grid(rows), has_a_mark_each(are_trusted, rows)
  spec readings = listed_before(rows, are_trusted, channel, counts_clipped, 0, rows.size)
  claim result.size == band_count
  claim every band, point in result { point == grain_model.point_among(readings, band, :first) }

  proof lists_few(rows, are_trusted, channel, counts_clipped, 0, rows.size)
  var bands = List.filled(band_count, Band {})
  for y, row in rows {
    invariant have_counted(bands, listed_before(rows, are_trusted, channel, counts_clipped, 0, y))

    marks = are_trusted[y]
    for x, square in row {
      spec seen = listed_before(rows, are_trusted, channel, counts_clipped, x, y)

      invariant have_counted(bands, seen)

      proof lists_few(rows, are_trusted, channel, counts_clipped, x, y)
      if square.reading(channel, marks[x], counts_clipped) is some(reading) {
        count_high_byte(edit bands, reading, proof_only(seen))
      }
    }
  }

  for number, edit band in bands {
    invariant bands.size == band_count,
      every n in 0..band_count { bands[n].by_low_byte == [0; 256] }
    invariant every n in 0..band_count {
      if n < number { bands[n].has_chosen(readings, n) } else { bands[n].has_counted(readings, n) }
    }

    proof counts_add_up(band.by_high_byte, readings, number, 0, 256)
    prove band.by_high_byte.sum() == grain_model.flat_count(readings, number)
    (band.high_byte, band.rank) = find_rank(band.by_high_byte, band.by_high_byte.sum() / 4)
    prove band.has_chosen(readings, number)
  }

  for y, row in rows {
    invariant have_refined(
      bands,
      readings,
      listed_before(rows, are_trusted, channel, counts_clipped, 0, y),
    )

    marks = are_trusted[y]
    for x, square in row {
      spec seen = listed_before(rows, are_trusted, channel, counts_clipped, x, y)

      invariant have_refined(bands, readings, seen)

      proof lists_few(rows, are_trusted, channel, counts_clipped, x, y)
      if square.reading(channel, marks[x], counts_clipped) is some(reading) {
        count_low_byte(edit bands, reading, proof_only(readings), proof_only(seen))
      }
    }
  }

  var points = List<Point?>()
  for number, band in bands {
    invariant every n, point in points { point == grain_model.point_among(readings, n, :first) }

    points.push(band.point(proof_only(readings), proof_only(number)))
  }

  points
}

inline fn Square.reading(self, channel: Size, is_trusted: Bool, counts_clipped: Bool) -> Reading? {
  require channel < 3

  if @grains[channel] == 0 or (not counts_clipped and @is_clipped(channel)) { return none }
  Reading {
    channel,
    brightness: @brightnesses[channel],
    grain: @grains[channel],
    is_flat: is_trusted,
  }
}

inline fn Square.is_clipped(self, channel: Size) -> Bool {
  require channel < 3

  flat.is_clipped(@brightnesses[channel], @grains[channel])
}

inline fn count_high_byte(edit bands: [Band], reading: Reading, seen: ProofOnly<List<Reading>>) {
  proved require have_counted(bands, seen), seen.size <= 1 << 48
  claim never panics
  claim have_counted(bands, seen + [reading])

  edit band = bands[reading.brightness / band_width]
  band.squares += 1
  if reading.is_flat {
    band.brightness_sum += reading.brightness
    band.by_high_byte[reading.grain >> 8] += 1
  }
}

inline fn count_low_byte(
  edit bands: [Band],
  reading: Reading,
  readings: ProofOnly<List<Reading>>,
  seen: ProofOnly<List<Reading>>,
) {
  proved require have_refined(bands, readings, seen), seen.size <= 1 << 48
  claim never panics
  claim have_refined(bands, readings, seen + [reading])

  edit band = bands[reading.brightness / band_width]
  band.by_low_byte[reading.grain & 255] += Int(
    reading.is_flat & (reading.grain >> 8 == band.high_byte)
  )
  prove every n in 0..band_count { bands[n].has_chosen(readings, n) }

  prove every n in 0..band_count { bands[n].has_refined(seen + [reading], n) } by {
    counts_one_more(seen, reading, n)
  }
}

fn Band.point(self, readings: ProofOnly<List<Reading>>, number: ProofOnly<Int>) -> Point? {
  proved require 0 <= number < band_count,
    @has_chosen(readings, number),
    @has_refined(readings, number)
  proved require readings.size <= 1 << 48
  claim result == grain_model.point_among(readings, number, :first)

  proof counts_add_up(@by_high_byte, readings, number, 0, 256)
  flats = @by_high_byte.sum()
  prove flats == grain_model.flat_count(readings, number)
  if flats < Quorum.first.squares or flats * 100 < @squares * Quorum.first.percent { return none }

  proof counts_add_up(@by_low_byte, readings, number, 256 * @high_byte, 1)
  prove @rank < @by_low_byte[..256].sum()
  grain = @high_byte * 256 + find_rank(@by_low_byte, @rank).0
  proof {
    // The two bytes together are the lower quartile.
    prove flats_below(readings, number, grain)
      <= flats / 4
      < flats_below(readings, number, grain + 1)
    grain_model.was_read(readings, number, grain)
    grain_model.is_ranked(readings, number, flats / 4, grain, 255 * grain_per_level)
    grain_model.mean_is_in_band(readings, number)
  }

  Point { brightness: u8(@brightness_sum / flats), grain }
}

// Returns the value that has this rank, counting from 0, and its rank among its equals. With too
// few values, the first is past the last count.
fn find_rank(counts: [Int], rank: Int) -> (Int, Int) {
  proved require every count in counts { count >= 0 }
  claim 0 <= result.0 <= counts.size, result.1 == rank - counts[..result.0].sum()
  claim if rank >= 0 { result.1 >= 0 }
  claim result.0 == counts.size or result.1 < counts[result.0]

  var left = rank
  for value, count in counts {
    if left < count { return (value, left) }
    left -= count
  }

  (counts.size, left)
}
