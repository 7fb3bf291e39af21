// The fast way to fit a curve to each channel, from the squares that survey.stet measures.
// noise.stet is the plain way.
part proofs/counting

import parallel
import ./flat { Reading, grain_per_level }
import ./grain_model { Layer, usable_below, squares_along }
import ./noise { Curve, Point, Quorum, band_count, band_width }
import ./picture { Channels, Picture }
import ./rectangles { Rectangle }
import ./survey { Square, are_rows }

pub fn measure(picture: Picture, marked: [Rectangle]) -> List<Curve> {
  claim same as noise.measure
  claim grain_model.are_curves_of(result, picture, marked)

  rows = parallel.filled_by(flat.squares_along(picture.height), i => survey.square_row(picture, i))
  proof grain_model.has_few_squares(picture.width, picture.height)
  fit(rows, picture.channels, marked)
}

// The rows are all one size, and have too few squares for a count or a sum to overflow.
pub spec fn is_grid(rows: [List<Square>]) -> Bool {
  every row in rows { row.size == rows[0].size and rows.size * row.size <= 1 << 48 }
}

// Returns a curve for each channel, given all of a picture's rows of squares.
pub fn fit(rows: [List<Square>], channels: Channels, marked: [Rectangle] = []) -> List<Curve> {
  proved require is_grid(rows)
  claim every photo: Picture {
    if are_rows(rows, photo) and channels == photo.channels {
      grain_model.are_curves_of(result, photo, marked)
    }
  }

  choice: ProofOnly<List<Rectangle>> = proof_only(marked)
  if not marked.is_empty() {
    are_marked = rectangles.marks(marked, rows.first()?.size else 0, rows.size)
    return List.filled_by(channels, channel => {
      noise.fit(chosen(rows, are_marked, channel, choice), :marked)
    })
  }

  curves = parallel.filled_by(channels, channel => first_curve(rows, channel))
  if not noise.needs_second_measure(curves) { return curves }

  List.filled_by(channels, channel => {
    curve = curves[channel]
    if curve.points.is_empty() {
      noise.fit(chosen(rows, confirmed(rows, channel, curves), channel, choice), :second)
    } else {
      curve
    }
  })
}

fn first_curve(rows: [List<Square>], channel: Size) -> Curve {
  require channel < 3
  proved require is_grid(rows)
  claim every photo: Picture {
    if are_rows(rows, photo) and channel < photo.channels {
      result.points == Layer { photo, channel }.first_points()
    }
  }

  are_in_blocks = in_flat_blocks(rows, channel)
  prove every photo: Picture {
    if are_rows(rows, photo) and channel < photo.channels {
      listed_before(rows, are_in_blocks, channel, :with_clipped, 0, rows.size)
        == Layer { photo, channel }.readings()
    }
  } by {
    lists_the_readings(rows, are_in_blocks, Layer { photo, channel }, 0, rows.size)
  }

  fit_channel(rows, are_in_blocks, channel)
}

// Marks the squares of a channel's flat blocks that have even grain, in any channel, in a band that
// the first measure found.
fn confirmed(rows: [List<Square>], channel: Size, curves: [Curve]) -> List<List<Bool>> {
  require channel < curves.size <= 3
  proved require is_grid(rows)
  claim has_a_mark_each(result, rows)
  claim every photo: Picture {
    if are_rows(rows, photo) and grain_model.are_first_curves_of(curves, photo) {
      grain_model.marks_the_chosen(result, Layer { photo, channel }, [])
    }
  }

  are_in_blocks = in_flat_blocks(rows, channel)
  marks = List.filled_by(rows.size, y => List.filled_by(rows[y].size, x => {
    are_in_blocks[y][x] and is_confirmed(rows[y][x], curves)
  }))

  prove every photo: Picture {
    every y, row in marks {
      every x, mark in row {
        if are_rows(rows, photo) and grain_model.are_first_curves_of(curves, photo) {
          mark == Layer { photo, channel }.is_chosen([], x, y)
        }
      }
    }
  } by {
    confirms_as_the_model(rows[y][x], photo, curves, x, y)
  }

  marks
}

fn is_confirmed(square: Square, curves: [Curve]) -> Bool {
  require curves.size <= 3
  claim result == any channel, curve in curves {
    square.are_even[channel] and curve.has_band_of(square.brightnesses[channel])
  }

  for channel, curve in curves {
    if square.are_even[channel] and curve.has_band_of(square.brightnesses[channel]) { return true }
  }

  false
}

// Returns one channel's readings of the chosen squares, which are all usable.
fn chosen(
  rows: [List<Square>],
  are_chosen: [List<Bool>],
  channel: Size,
  marked: ProofOnly<List<Rectangle>>,
) -> List<Reading> {
  require channel < 3
  claim every photo: Picture {
    if are_chosen_in(rows, are_chosen, channel, photo, marked) {
      result == Layer { photo, channel }.chosen(marked)
    }
  }

  var found = List<Reading>()
  for y, row in rows {
    invariant every photo: Picture {
      if are_chosen_in(rows, are_chosen, channel, photo, marked) {
        found == Layer { photo, channel }.chosen_before(marked, 0, y)
      }
    }

    for x, square in row {
      invariant every photo: Picture {
        if are_chosen_in(rows, are_chosen, channel, photo, marked) {
          found == Layer { photo, channel }.chosen_before(marked, x, y)
        }
      }

      if are_chosen[y][x]
          and reading_of(square, channel, :with_clipped, is_usable: true) is some(reading) {
        found.push(reading)
      }
    }
  }

  found
}

spec fn are_chosen_in(
  rows: [List<Square>],
  marks: [List<Bool>],
  channel: Int,
  photo: Picture,
  marked: [Rectangle],
) -> Bool {
  are_rows(rows, photo)
    and grain_model.marks_the_chosen(marks, Layer { photo, channel }, marked)
    and channel < photo.channels
}

// Marks the squares that belong to a block that's flat in this channel.
fn in_flat_blocks(rows: [List<Square>], channel: Size) -> List<List<Bool>> {
  require channel < 3
  proved require is_grid(rows)
  claim has_a_mark_each(result, rows)
  claim every photo: Picture {
    if are_rows(rows, photo) and channel < photo.channels {
      marks_the_flat_blocks(result, Layer { photo, channel })
    }
  }

  var marks = rows.map(row => List.filled(row.size, false))
  for y in 1..rows.size {
    invariant has_a_mark_each(marks, rows)
    invariant every photo: Picture {
      if are_rows(rows, photo) and channel < photo.channels {
        has_marks(marks, Layer { photo, channel }, 0, y)
      }
    }

    (above, below) = (rows[y - 1], rows[y])
    for x in 1..below.size {
      invariant every photo: Picture {
        if are_rows(rows, photo) and channel < photo.channels {
          has_marks(marks, Layer { photo, channel }, x, y)
        }
      }

      is_flat_block = above[x - 1].is_flat(channel)
        & above[x].is_flat(channel)
        & below[x - 1].is_flat(channel)
        & below[x].is_flat(channel)
      prove every photo: Picture {
        if are_rows(rows, photo) and channel < photo.channels {
          is_flat_block == Layer { photo, channel }.ends_flat_block(x, y)
        }
      }

      if is_flat_block {
        (marks[y - 1][x - 1], marks[y - 1][x]) = (true, true)
        (marks[y][x - 1], marks[y][x]) = (true, true)
      }
    }
  }

  marks
}

// Whether a band's clipped squares count as being in it.
type Clipping = with_clipped | without_clipped

fn fit_channel(rows: [List<Square>], are_usable: [List<Bool>], channel: Size) -> Curve {
  require channel < 3
  proved require is_grid(rows), has_a_mark_each(are_usable, rows)
  spec readings = listed_before(rows, are_usable, channel, :with_clipped, 0, rows.size)
  claim never panics
  claim result.points == grain_model.points(readings, band_count, :first)

  proof lists_the_unclipped(rows, are_usable, channel, 0, rows.size)
  spec unclipped_readings = grain_model.unclipped(readings)
  all = calmest_points(rows, are_usable, channel, :with_clipped)
  unclipped = if has_clipped(rows, channel) {
    calmest_points(rows, are_usable, channel, :without_clipped)
  } else {
    copy all
  }

  var points = List<Point>()
  for band in 0..band_count {
    invariant points == grain_model.points(readings, band, :first)

    prove unclipped[band] == grain_model.calmest_point(unclipped_readings, band, :first)
    if (unclipped[band] else all[band]) is some(point) { points.push(point) }
  }

  proof grain_model.points_are_in_order(readings, band_count, :first)

  // allow(slow-guard): it checks the order of at most 16 points.
  Curve { points }
}

fn has_clipped(rows: [List<Square>], channel: Size) -> Bool {
  require channel < 3
  claim result == any row in rows {
    any square in row { square.is_clipped(channel) }
  }

  for row in rows {
    if row.any(square => square.is_clipped(channel)) { return true }
  }

  false
}

// Returns each band's point, which is that of its calm squares if there are enough of them.
fn calmest_points(
  rows: [List<Square>],
  are_usable: [List<Bool>],
  channel: Size,
  clipping: Clipping,
) -> List<Point?> {
  require channel < 3
  proved require is_grid(rows), has_a_mark_each(are_usable, rows)
  spec readings = listed_before(rows, are_usable, channel, clipping, 0, rows.size)
  claim result.size == band_count
  claim every band, point in result { point == grain_model.calmest_point(readings, band, :first) }

  points = band_points(rows, are_usable, channel, clipping)
  are_calm = List.filled_by(rows.size, y => List.filled_by(rows[y].size, x => {
    are_usable[y][x] and is_calm(rows[y][x], channel, points)
  }))

  calm_points = band_points(rows, are_calm, channel, clipping)
  prove every band, point in points {
    if point is some(found) {
      calm_points[band]
        == grain_model.point_among(grain_model.calmer_than(readings, found.grain), band, :first)
    } else {
      calm_points[band] is none
    }
  } by {
    grain = point?.grain else 0
    lists_the_calm(rows, are_usable, are_calm, channel, clipping, band, grain, 0, rows.size)
    calm = grain_model.calmer_than(readings, grain)
    grain_model.points_agree(
      listed_before(rows, are_calm, channel, clipping, 0, rows.size),
      calm,
      band,
      :first,
    )
    prove grain > 0 or grain_model.usable_count(calm, band) == 0
  }

  List.filled_by(band_count, band => calm_points[band] else points[band])
}

inline fn is_calm(square: Square, channel: Size, points: [Point?]) -> Bool {
  require channel < 3, points.size == band_count

  points[square.brightnesses[channel] / band_width] is some(point)
    and noise.is_calm(square.grains[channel], point)
}

// What's known of one band of brightness in one channel. The counts by byte find the usable
// squares' lower quartile without sorting them: first its high byte, and then its low one.
type Band {
  squares: Int = 0,
  brightness_sum: Int = 0,
  by_high_byte: [Int; 256] = [0; 256],
  high_byte: Int = 0,
  rank: Int = 0,  // The quartile's, among the grains with that high byte
  by_low_byte: [Int; 256] = [0; 256],
}

// Returns each band's point, if it has one.
fn band_points(
  rows: [List<Square>],
  are_usable: [List<Bool>],
  channel: Size,
  clipping: Clipping,
) -> List<Point?> {
  require channel < 3
  proved require is_grid(rows), has_a_mark_each(are_usable, rows)
  spec readings = listed_before(rows, are_usable, channel, clipping, 0, rows.size)
  claim result.size == band_count
  claim every band, point in result { point == grain_model.point_among(readings, band, :first) }

  proof lists_few(rows, are_usable, channel, clipping, 0, rows.size)
  var bands = List.filled(band_count, Band {})
  for y, row in rows {
    invariant have_counted(bands, listed_before(rows, are_usable, channel, clipping, 0, y))

    marks = are_usable[y]
    for x, square in row {
      spec seen = listed_before(rows, are_usable, channel, clipping, x, y)

      invariant have_counted(bands, seen)

      proof lists_few(rows, are_usable, channel, clipping, x, y)
      if reading_of(square, channel, clipping, is_usable: marks[x]) is some(reading) {
        count_high_byte(edit bands, reading, proof_only(seen))
      }
    }
  }

  for number, edit band in bands {
    invariant bands.size == band_count,
      every n in 0..band_count { bands[n].by_low_byte == [0; 256] }
    invariant every n in 0..band_count {
      if n < number { bands[n].has_chosen(readings, n) } else { bands[n].has_counted(readings, n) }
    }

    proof counts_add_up(band.by_high_byte, readings, number, 0, 256)
    prove band.by_high_byte.sum() == grain_model.usable_count(readings, number)
    (band.high_byte, band.rank) = find_rank(band.by_high_byte, band.by_high_byte.sum() / 4)
    prove band.has_chosen(readings, number)
  }

  for y, row in rows {
    invariant have_refined(
      bands,
      readings,
      listed_before(rows, are_usable, channel, clipping, 0, y),
    )

    marks = are_usable[y]
    for x, square in row {
      spec seen = listed_before(rows, are_usable, channel, clipping, x, y)

      invariant have_refined(bands, readings, seen)

      proof lists_few(rows, are_usable, channel, clipping, x, y)
      if reading_of(square, channel, clipping, is_usable: marks[x]) is some(reading) {
        count_low_byte(edit bands, reading, proof_only(readings), proof_only(seen))
      }
    }
  }

  var points = List<Point?>()
  for number, band in bands {
    invariant every n, point in points { point == grain_model.point_among(readings, n, :first) }

    points.push(band.point(proof_only(readings), proof_only(number)))
  }

  points
}

inline fn reading_of(
  square: Square,
  channel: Size,
  clipping: Clipping,
  is_usable: Bool,
) -> Reading? {
  require channel < 3

  if square.grains[channel] == 0 or (clipping is :without_clipped and square.is_clipped(channel)) {
    return none
  }

  Reading {
    channel,
    brightness: square.brightnesses[channel],
    grain: square.grains[channel],
    is_usable,
  }
}

inline fn count_high_byte(edit bands: [Band], reading: Reading, seen: ProofOnly<List<Reading>>) {
  proved require have_counted(bands, seen), seen.size <= 1 << 48
  claim never panics
  claim have_counted(bands, seen + [reading])

  edit band = bands[reading.brightness / band_width]
  band.squares += 1
  if reading.is_usable {
    band.brightness_sum += reading.brightness
    band.by_high_byte[reading.grain >> 8] += 1
  }
}

inline fn count_low_byte(
  edit bands: [Band],
  reading: Reading,
  readings: ProofOnly<List<Reading>>,
  seen: ProofOnly<List<Reading>>,
) {
  proved require have_refined(bands, readings, seen), seen.size <= 1 << 48
  claim never panics
  claim have_refined(bands, readings, seen + [reading])

  edit band = bands[reading.brightness / band_width]
  band.by_low_byte[reading.grain & 255] += Int(
    reading.is_usable & (reading.grain >> 8 == band.high_byte)
  )
  prove every n in 0..band_count { bands[n].has_chosen(readings, n) }

  prove every n in 0..band_count { bands[n].has_refined(seen + [reading], n) } by {
    counts_one_more(seen, reading, n)
  }
}

fn Band.point(self, readings: ProofOnly<List<Reading>>, number: ProofOnly<Int>) -> Point? {
  proved require 0 <= number < band_count,
    @has_chosen(readings, number),
    @has_refined(readings, number)
  proved require readings.size <= 1 << 48
  claim result == grain_model.point_among(readings, number, :first)

  proof counts_add_up(@by_high_byte, readings, number, 0, 256)
  usable = @by_high_byte.sum()
  prove usable == grain_model.usable_count(readings, number)
  if usable < Quorum.first.squares or usable * 100 < @squares * Quorum.first.percent { return none }

  proof counts_add_up(@by_low_byte, readings, number, 256 * @high_byte, 1)
  prove @rank < @by_low_byte[..256].sum()
  grain = @high_byte * 256 + find_rank(@by_low_byte, @rank).0
  proof {
    // The two bytes together are the lower quartile.
    prove usable_below(readings, number, grain)
      <= usable / 4
      < usable_below(readings, number, grain + 1)
    grain_model.was_read(readings, number, grain)
    grain_model.is_ranked(readings, number, usable / 4, grain, 255 * grain_per_level)
    grain_model.mean_is_in_band(readings, number)
  }

  Point { brightness: u8(@brightness_sum / usable), grain }
}

// Returns the value that has this rank, counting from 0, and its rank among its equals. With too
// few values, the first is past the last count.
fn find_rank(counts: [Int], rank: Int) -> (Int, Int) {
  proved require every count in counts { count >= 0 }
  claim 0 <= result.0 <= counts.size, result.1 == rank - counts[..result.0].sum()
  claim if rank >= 0 { result.1 >= 0 }
  claim result.0 == counts.size or result.1 < counts[result.0]

  var left = rank
  for value, count in counts {
    if left < count { return (value, left) }
    left -= count
  }

  (counts.size, left)
}
