// Finds the flat squares of a picture, and measures the grain in each.
//
// In a flat square two pixels differ only by grain, so they differ by about as much whichever way
// they lie and however far apart they are. That isn't so of an edge, a slope, hair or a weave. The
// test compares the square with itself, so it needs no guess at how strong the grain is.
//
// - A square is *even* in a channel if it passes that test there.
// - It has *no detail* if each of its channels is even, is clipped or has no grain.
// - It's *flat* in a channel if it has even grain there, and no detail.
// - A *flat block* is four such squares, two by two.
//
// This is the plain form. The command runs survey.stet and fitting.stet instead, which give the
// same answers.
part proofs/flat

import parallel
import ./grain_model { Layer, marks_the_chosen, of_levels }
import ./noise { Curve }
import ./picture { Channels, Picture }
import ./rectangles { Rectangle }

pub const square_side = 16
pub const square_area = square_side * square_side

// Grain is the average difference between two samples that would be equal without it, in 256ths of
// a level.
pub const grain_per_level = 256
pub type Grain = Int where 0 <= it <= 255 * grain_per_level

// One channel of a square, as a curve is fitted to it. A band's grain only comes from its usable
// readings. The others may have detail in their `grain`, and only count toward the band's size.
pub data Reading { channel: Size, brightness: u8, grain: Grain, is_usable: Bool }

// Whether a square is so near to black or white that some of its grain was cut off. Its brightness
// was rounded down, so 254 treats both ends alike.
pub inline fn is_clipped(brightness: u8, grain: Grain) -> Bool {
  min(Int(brightness), 254 - Int(brightness)) * grain_per_level < grain
}

test is_clipped {
  0, 1      => true
  4, 1024   => false
  4, 1025   => true
  250, 1024 => false
  250, 1025 => true
  254, 1    => true
}

// The pairs of pixels that are compared, as (x, y) from each pixel of a square. None are within
// two pixels of each other, since a camera's processing smears grain that far. They're spread over
// lengths and directions so that some pair runs along any hair, or nearly repeats with any weave.
// noise.tests tries that.
pub const pairs = [
  ((0, 0), (6, 0)),
  ((0, 0), (0, 3)),
  ((0, 0), (3, 1)),
  ((3, 0), (0, 1)),
  ((0, 0), (2, 2)),
  ((2, 0), (0, 2)),
  ((0, 0), (5, 3)),
  ((5, 0), (0, 3)),
  ((0, 0), (2, 5)),
  ((2, 0), (0, 5)),

  // These are all the other ways to lie `reach` pixels apart, across or down.
  ((0, 0), (6, 1)),
  ((0, 0), (6, 2)),
  ((0, 0), (6, 3)),
  ((0, 0), (6, 4)),
  ((0, 0), (6, 5)),
  ((0, 0), (6, 6)),
  ((0, 0), (5, 6)),
  ((0, 0), (4, 6)),
  ((0, 0), (3, 6)),
  ((0, 0), (2, 6)),
  ((0, 0), (1, 6)),
  ((0, 0), (0, 6)),
  ((1, 0), (0, 6)),
  ((2, 0), (0, 6)),
  ((3, 0), (0, 6)),
  ((4, 0), (0, 6)),
  ((5, 0), (0, 6)),
  ((6, 0), (0, 6)),
  ((6, 0), (0, 5)),
  ((6, 0), (0, 4)),
  ((6, 0), (0, 3)),
  ((6, 0), (0, 2)),
  ((6, 0), (0, 1)),
]

// The grain is measured on this many of the pairs. The rest only look for a pattern that repeats.
pub const measured_pairs = 10

// How far the pairs reach past a square's right and bottom edges.
pub const reach = 6

// How much more one measured pair may differ than another. Fine grain seldom comes to 25%, but
// smeared grain often does.
pub const max_spread_percent = 35

// The least that any pair may differ, as a percentage of the grain. A knit can make the measured
// pairs differ alike, but then another usually joins one stitch to the next.
pub const min_difference_percent = 75

// What one channel of a square shows by itself.
type Finding { channel: Size, brightness: u8, grain: Grain, is_even: Bool }

fn Finding.reading(self, is_usable: Bool) -> Reading {
  Reading { channel: @channel, brightness: @brightness, grain: @grain, is_usable }
}

// A finding for each channel that has grain.
type Square = List<Finding>

// Cuts the picture into squares, and returns their readings. One is usable if its square lies in a
// block that's flat in its channel.
pub fn readings(picture: Picture) -> List<Reading> {
  claim every channel in 0..picture.channels {
    in_channel(result, channel) == Layer { photo: picture, channel }.readings()
  }

  rows = parallel.filled_by(squares_along(picture.height), i => square_row(picture, i))
  var found = List<Reading>()
  for y, row in rows {
    // `found` has the readings of the rows above.
    invariant are_found(found, picture, 0, y)

    for x, square in row {
      invariant are_found(found, picture, x, y)

      var are_usable = [false; 3]
      for channel in 0..3 { are_usable[channel] = is_in_flat_block(rows, x, y, channel) }
      prove every channel in 0..picture.channels {
        are_usable[channel] == Layer { photo: picture, channel }.is_in_flat_block(x, y)
      } by {
        finds_blocks_as_the_model(rows, Layer { photo: picture, channel }, x, y)
      }

      spec before = found
      found.append(square.map(each => each.reading(is_usable: are_usable[each.channel])))
      proof gives_the_readings(picture, x, y, picture.channels, are_usable)
      proof adds_a_square(before, found, picture, x, y, are_usable)
    }
  }

  found
}

// Marks the squares of a channel's flat blocks that have even grain, in any channel, in a band that
// the first measure found. Hair passes as flat here and there, but too seldom to make such a band.
pub fn confirmed(picture: Picture, curves: [Curve], channel: Size) -> List<List<Bool>> {
  proved require grain_model.are_first_curves_of(curves, picture), channel < picture.channels
  claim marks_the_chosen(result, Layer { photo: picture, channel }, [])

  rows = parallel.filled_by(squares_along(picture.height), i => square_row(picture, i))
  List.filled_by(rows.size, y => List.filled_by(rows[y].size, x => {
    is_confirmed(rows, x, y, channel, picture, curves)
  }))
}

fn is_confirmed(
  rows: [List<Square>],
  x: Size,
  y: Size,
  channel: Size,
  photo: Picture,
  curves: [Curve],
) -> Bool {
  proved require are_rows(rows, photo), grain_model.are_first_curves_of(curves, photo)
  proved require y < rows.size, x < rows[y].size, channel < photo.channels
  claim result == Layer { photo, channel }.is_chosen([], x, y)

  proof finds_blocks_as_the_model(rows, Layer { photo, channel }, x, y)
  proof confirms_as_the_model(photo, curves, x, y, photo.channels)
  is_in_flat_block(rows, x, y, channel)
    and rows[y][x].any(each => each.is_even and curves[each.channel].has_band_of(each.brightness))
}

// Returns one channel's readings of the chosen squares, which are all usable.
pub fn chosen(
  picture: Picture,
  are_chosen: [List<Bool>],
  channel: Size,
  marked: ProofOnly<List<Rectangle>>,
) -> List<Reading> {
  spec layer = Layer { photo: picture, channel }
  proved require marks_the_chosen(are_chosen, layer, marked), channel < picture.channels
  claim result == layer.chosen(marked)

  var found = List<Reading>()
  for y, marks in are_chosen {
    invariant found == layer.chosen_before(marked, 0, y)

    for x, square in square_row(picture, y) {
      invariant found == layer.chosen_before(marked, x, y)

      all = square.map(each => each.reading(is_usable: true))
      proof gives_the_readings(picture, x, y, picture.channels, [true; 3])
      proof has_one_reading(layer, x, y, picture.channels, [true; 3])
      if marks[x] {
        found.append(all.filter(reading => reading.channel == channel))
      }
    }
  }

  found
}

pub inline spec fn in_channel(found: [Reading], channel: Int) -> [Reading] {
  found.filter(each => each.channel == channel)
}

pub fn squares_along(side: Size) -> Size { max(side - reach, 0) / square_side }

// Tangled hair runs every way, so here and there a square of it passes as flat. A whole block of
// four seldom does.
fn is_in_flat_block(rows: [List<Square>], x: Int, y: Int, channel: Int) -> Bool {
  is_flat_at(rows, x, y, channel) and [(-1, -1), (1, -1), (-1, 1), (1, 1)].any(((dx, dy)) => {
    is_flat_at(rows, x + dx, y, channel)
      and is_flat_at(rows, x, y + dy, channel)
      and is_flat_at(rows, x + dx, y + dy, channel)
  })
}

// Whether a square has even grain in this channel, and no detail in another. A clipped channel has
// too little of its grain left to be even, so it has no say about the others.
fn is_flat_at(rows: [List<Square>], x: Int, y: Int, channel: Int) -> Bool {
  rows.get(y) is some(row)
    and row.get(x) is some(square)
    and square.any(each => each.channel == channel and each.is_even)
    and square.all(each => each.is_even or is_clipped(each.brightness, each.grain))
}

// Sums down each column of samples in a row of squares. `differences` has a list for each pair.
// A column has 16 bytes, so its sum can't wrap, and `+%` saves a guard in the hot loops.
type ColumnSums { levels: List<u16>, differences: List<List<u16>> }

fn square_row(picture: Picture, number: Size) -> List<Square> {
  claim is_row(result, picture, number)

  channels = picture.channels
  squares = squares_along(picture.width)
  if squares == 0 { return [] }

  (top, columns) = (number * square_side, squares * square_side * channels)
  zeros = List.filled(columns, u16(0))
  var sums = ColumnSums { levels: zeros, differences: List.filled(pairs.size, zeros) }
  for y in top..top + square_side {
    invariant sums.are_of(picture, top, y - top)

    spec levels = sums.levels
    add_levels(edit sums.levels, picture.row(y)[..columns])
    proof adds_a_row(levels, sums.levels, picture, of_levels, top, y - top)
    for i, ((x1, y1), (x2, y2)) in pairs {
      invariant every kind, found in sums.differences {
        are_columns(found, picture, kind, top, if kind < i { y - top + 1 } else { y - top })
      }

      first = picture.row(y + y1)[x1 * channels..]
      second = picture.row(y + y2)[x2 * channels..]
      prove are_levels(first[..columns], picture, x1, y + y1)
      prove are_levels(second[..columns], picture, x2, y + y2)
      spec before = sums.differences[i]
      add_differences(edit sums.differences[i], first[..columns], second[..columns])
      proof adds_a_row(before, sums.differences[i], picture, i, top, y - top)
    }
  }

  List.filled_by(squares, x => sums.square(picture, x, number))
}

fn ColumnSums.square(self, photo: Picture, x: Size, y: Size) -> Square {
  proved require x < grain_model.squares_along(photo.width),
    @are_of(photo, y * square_side, square_side)
  claim result == findings(photo, x, y, photo.channels)

  channels = photo.channels
  var found = List<Finding>()
  for channel in 0..channels {
    spec layer = Layer { photo, channel }
    first_column = x * square_side * channels + channel
    if is_bare(square_samples(photo, x, y, channel)) { continue }

    var totals = [0; pairs.size]
    for i in 0..pairs.size {
      invariant every kind in 0..i { totals[kind] == layer.total(kind, x, y) }

      totals[i] = square_total(@differences[i], first_column, channels)
      proof adds_columns(@differences[i], layer, i, x, y, square_side)
    }

    measured = totals[..measured_pairs]
    grain = measured.sum() * grain_per_level / (measured_pairs * square_area)
    prove every kinds in 0..measured_pairs + 1 {
      totals[..kinds].sum() == layer.pairs_total(x, y, kinds)
    }

    prove grain == layer.grain(x, y)
    if grain == 0 { continue }
    proof adds_columns(@levels, layer, of_levels, x, y, square_side)
    brightness = u8(square_total(@levels, first_column, channels) / square_area)
    prove brightness == layer.brightness(x, y)
    is_even = are_alike(measured) and totals.all(total => not is_repeat(total, measured.sum()))
    prove is_even == layer.is_even(x, y)
    found.push(Finding { channel, brightness, grain, is_even })
  }

  found
}

// One channel of a square's own pixels, row by row.
pub type Samples = [u8; square_area]

fn square_samples(photo: Picture, x: Size, y: Size, channel: Size) -> Samples {
  require x < squares_along(photo.width), channel < photo.channels
  claim result[..] == Layer { photo, channel }.samples(x, y)

  var samples: Samples = [0; square_area]
  for i in 0..square_area {
    row = photo.row(y * square_side + i / square_side)
    samples[i] = row[(x * square_side + i % square_side) * photo.channels + channel]
  }

  samples
}

// Whether more than four fifths of the samples are at their darkest level, or at their brightest.
// A black border, a blown highlight or a sky with stars has no grain, and says nothing about the
// rest.
pub inline fn is_bare(samples: Samples) -> Bool {
  claim result == grain_model.is_bare(samples)

  var darkest: u8 = 255, brightest: u8 = 0
  for done, level in samples {
    invariant every i in 0..done { darkest <= samples[i] <= brightest }
    invariant if done == 0 {
      darkest == 255 and brightest == 0
    } else {
      samples[..done].has(darkest) and samples[..done].has(brightest)
    }

    (darkest, brightest) = (min(darkest, level), max(brightest, level))
  }

  most = max(samples.count(level => level == darkest), samples.count(level => level == brightest))
  5 * most > 4 * square_area
}

fn are_alike(totals: [Int]) -> Bool {
  claim result == every a in totals {
    every b in totals { a * 100 <= b * (100 + max_spread_percent) }
  }

  least = totals.min() else return true
  totals.all(total => total * 100 <= least * (100 + max_spread_percent))
}

// Whether one pair differs by much less than the measured ones, which add up to `measured`.
pub inline fn is_repeat(total: Int, measured: Int) -> Bool {
  total * measured_pairs * 100 < measured * min_difference_percent
}

fn square_total(columns: [u16], first: Size, step: Size) -> Int {
  claim result == spaced_total(columns, first, step, square_side)

  var total = 0
  for x in 0..square_side { total += columns[first + x * step] }

  total
}

simd fn add_levels(edit sums: [u16], row: [u8]) {
  require row.size == sums.size
  claim every i, sum in sums { sum == (old sums)[i] +% u16(row[i]) }

  for i in 0..sums.size { sums[i] +%= u16(row[i]) }
}

simd fn add_differences(edit sums: [u16], first: [u8], second: [u8]) {
  require first.size == sums.size, second.size == sums.size
  claim every i, sum in sums {
    sum == (old sums)[i] +% u16((Int(first[i]) - second[i]).abs())
  }

  for i in 0..sums.size {
    sums[i] +%= u16(max(first[i], second[i]) - min(first[i], second[i]))
  }
}
