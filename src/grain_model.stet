// What a photo's grain should be measured as. This is never run: the code that measures grain is
// proved to give these answers.
part proofs/bands, proofs/marked

import ./flat {
  Reading, grain_per_level, max_spread_percent, measured_pairs, min_difference_percent, pairs,
  square_area, square_side, reach,
}
import ./model
import ./noise { Curve, Point, Quorum, band_count, band_width }
import ./picture { Picture }
import ./rectangles { Rectangle }

// One channel of a photo.
pub spec data Layer { photo: Picture, channel: Int }

pub spec fn Layer.level(self, x: Int, y: Int) -> Int {
  opaque

  claim 0 <= result <= 255

  model.stored(@photo, x, y, @channel)
}

// A square has a total of how much each kind of pair differs, and last one of its levels.
pub const of_levels = pairs.size

// What one pixel adds to a total.
pub spec fn Layer.term(self, kind: Int, x: Int, y: Int) -> Int {
  opaque

  claim 0 <= result <= 255

  if not 0 <= kind < pairs.size { return @level(x, y) }
  ((x1, y1), (x2, y2)) = pairs[kind]
  (@level(x + x1, y + y1) - @level(x + x2, y + y2)).abs()
}

pub spec fn Layer.column_total(self, kind: Int, x: Int, top: Int, rows: Int) -> Int {
  claim 0 <= result <= 255 * max(rows, 0)

  if rows <= 0 { return 0 }
  @column_total(kind, x, top, rows - 1) + @term(kind, x, top + rows - 1)
}

pub spec fn Layer.columns_total(self, kind: Int, left: Int, top: Int, columns: Int) -> Int {
  claim 0 <= result <= 255 * square_side * max(columns, 0)

  if columns <= 0 { return 0 }
  @columns_total(kind, left, top, columns - 1)
    + @column_total(kind, left + columns - 1, top, square_side)
}

// From here on, x and y count squares and not pixels.
pub spec fn Layer.total(self, kind: Int, x: Int, y: Int) -> Int {
  opaque

  claim 0 <= result <= 255 * square_area

  @columns_total(kind, x * square_side, y * square_side, square_side)
}

pub spec fn Layer.pairs_total(self, x: Int, y: Int, kinds: Int) -> Int {
  claim 0 <= result <= 255 * square_area * max(kinds, 0)

  if kinds <= 0 { 0 } else { @pairs_total(x, y, kinds - 1) + @total(kinds - 1, x, y) }
}

// A square's own samples, row by row.
pub spec fn Layer.samples(self, x: Int, y: Int) -> [u8] {
  opaque

  claim result.size == square_area

  range_list(0, square_area).map(i => {
    u8(@level(x * square_side + i % square_side, y * square_side + i / square_side))
  })
}

// Whether more than four fifths of the samples are at their darkest level, or at their brightest.
pub spec fn is_bare(samples: [u8]) -> Bool {
  opaque

  any level in samples {
    5 * samples.count(each => each == level) > 4 * samples.size
      and ((every each in samples { each >= level }) or every each in samples { each <= level })
  }
}

pub spec fn Layer.grain(self, x: Int, y: Int) -> Int {
  opaque

  claim 0 <= result <= 255 * grain_per_level

  if is_bare(@samples(x, y)) { return 0 }
  @pairs_total(x, y, measured_pairs) * grain_per_level / (measured_pairs * square_area)
}

pub spec fn Layer.brightness(self, x: Int, y: Int) -> Int {
  claim 0 <= result <= 255

  @total(of_levels, x, y) / square_area
}

// Whether a square's pixels differ by about as much whichever way they lie, and don't repeat.
pub spec fn Layer.is_even(self, x: Int, y: Int) -> Bool {
  opaque

  are_alike = every a in 0..measured_pairs {
    every b in 0..measured_pairs {
      @total(a, x, y) * 100 <= @total(b, x, y) * (100 + max_spread_percent)
    }
  }

  are_alike and every kind in 0..pairs.size {
    @total(kind, x, y) * measured_pairs * 100
      >= @pairs_total(x, y, measured_pairs) * min_difference_percent
  }
}

// A channel that's clipped has too little of its grain left to be even, so it shows no detail.
pub spec fn has_no_detail(photo: Picture, x: Int, y: Int, channels: Int) -> Bool {
  every channel in 0..channels {
    layer = Layer { photo, channel }
    grain = layer.grain(x, y)
    grain == 0 or layer.is_even(x, y) or is_clipped(layer.brightness(x, y), grain)
  }
}

pub inline spec fn squares_along(side: Int) -> Int { max(side - reach, 0) / square_side }

pub inline spec fn Layer.has_even_grain(self, x: Int, y: Int) -> Bool {
  @grain(x, y) != 0 and @is_even(x, y)
}

// A square is flat in this channel if it has even grain here, and no detail in any channel.
pub spec fn Layer.is_flat(self, x: Int, y: Int) -> Bool {
  opaque

  0 <= x < squares_along(@photo.width)
    and 0 <= y < squares_along(@photo.height)
    and has_no_detail(@photo, x, y, @photo.channels)
    and @has_even_grain(x, y)
}

// Whether all of the block of four squares that ends with this one is flat.
pub spec fn Layer.ends_flat_block(self, x: Int, y: Int) -> Bool {
  @is_flat(x - 1, y - 1) and @is_flat(x, y - 1) and @is_flat(x - 1, y) and @is_flat(x, y)
}

pub spec fn Layer.is_in_flat_block(self, x: Int, y: Int) -> Bool {
  opaque

  @ends_flat_block(x, y)
    or @ends_flat_block(x + 1, y)
    or @ends_flat_block(x, y + 1)
    or @ends_flat_block(x + 1, y + 1)
}

// A square with no grain has no reading.
pub spec fn Layer.reading(self, x: Int, y: Int, is_usable: Bool) -> [Reading] {
  if @grain(x, y) == 0 or not 0 <= @channel < 3 { return [] }
  [Reading { channel: @channel, brightness: u8(@brightness(x, y)), grain: @grain(x, y), is_usable }]
}

// The readings of the squares that are above this one's row, or to its left.
pub spec fn Layer.readings_before(self, x: Int, y: Int) -> [Reading] {
  decreases (max(y, 0), max(x, 0))
  claim result.size <= max(y, 0) * squares_along(@photo.width) + max(x, 0)

  if x > 0 {
    return @readings_before(x - 1, y) + @reading(x - 1, y, @is_in_flat_block(x - 1, y))
  }

  if y > 0 { @readings_before(squares_along(@photo.width), y - 1) } else { [] }
}

pub spec fn Layer.readings(self) -> [Reading] { @readings_before(0, squares_along(@photo.height)) }

pub inline spec fn is_usable_in_band(reading: Reading, band: Int) -> Bool {
  reading.brightness / band_width == band and reading.is_usable
}

// How many of a band's usable readings have less than this grain.
pub spec fn usable_below(readings: [Reading], band: Int, grain: Int) -> Int {
  claim 0 <= result <= readings.size

  readings.count(each => is_usable_in_band(each, band) and each.grain < grain)
}

pub spec fn usable_count(readings: [Reading], band: Int) -> Int {
  claim result == usable_below(readings, band, 256 * grain_per_level)

  readings.count(each => is_usable_in_band(each, band))
}

pub spec fn square_count(readings: [Reading], band: Int) -> Int {
  claim 0 <= result <= readings.size

  readings.count(each => each.brightness / band_width == band)
}

pub spec fn brightness_sum(readings: [Reading], band: Int) -> Int {
  claim 0 <= result <= 255 * readings.size

  readings.sum(each => if is_usable_in_band(each, band) { Int(each.brightness) } else { 0 })
}

// The grain of the usable reading that has this rank in its band, counting from 0.
pub spec fn ranked(readings: [Reading], band: Int, rank: Int, at_most: Int) -> Int {
  claim 0 <= result <= max(at_most, 0)

  if at_most <= 0 { return 0 }
  if usable_below(readings, band, at_most) <= rank {
    at_most
  } else {
    ranked(readings, band, rank, at_most - 1)
  }
}

// A band with enough usable readings has one point, with their mean brightness and lower quartile.
pub spec fn point_among(readings: [Reading], band: Int, quorum: Quorum) -> Point? {
  opaque

  usable = usable_count(readings, band)
  if usable < quorum.squares or usable * 100 < square_count(readings, band) * quorum.percent {
    return none
  }

  Point {
    brightness: u8(min(brightness_sum(readings, band) / usable, 255)),
    grain: ranked(readings, band, usable / 4, 255 * grain_per_level),
  }
}

// The same readings, of which only those with less than half of this grain are still usable.
pub spec fn calmer_than(readings: [Reading], grain: Int) -> [Reading] {
  claim result.size == readings.size

  readings.map(each => Reading { ..each, is_usable: each.is_usable and 2 * each.grain < grain })
}

// The first measure goes by a band's calm readings alone, if there are enough of them.
pub spec fn calmest_point(readings: [Reading], band: Int, quorum: Quorum) -> Point? {
  opaque

  point = point_among(readings, band, quorum) else return none
  if quorum is not :first { return point }
  point_among(calmer_than(readings, point.grain), band, quorum) else point
}

pub inline spec fn is_clipped(brightness: Int, grain: Int) -> Bool {
  brightness * grain_per_level < grain
    or brightness * grain_per_level + grain > 254 * grain_per_level
}

pub spec fn unclipped(readings: [Reading]) -> [Reading] {
  claim result.size <= readings.size

  readings.filter(each => not is_clipped(each.brightness, each.grain))
}

// A band is measured without its clipped readings if it can be, and otherwise with them.
pub spec fn band_point(readings: [Reading], band: Int, quorum: Quorum) -> Point? {
  opaque

  calmest_point(unclipped(readings), band, quorum) else calmest_point(readings, band, quorum)
}

pub spec fn points(readings: [Reading], bands: Int, quorum: Quorum) -> [Point] {
  if bands <= 0 { return [] }
  points(readings, bands - 1, quorum)
    + if band_point(readings, bands - 1, quorum) is some(point) { [point] } else { [] }
}

// What the first measure finds.
pub spec fn Layer.first_points(self) -> [Point] { points(@readings(), band_count, :first) }

// Whether a square has even grain in this channel, in a band that the first measure found there.
pub spec fn Layer.confirms(self, x: Int, y: Int) -> Bool {
  opaque

  @has_even_grain(x, y) and any point in @first_points() {
    point.brightness / band_width == @brightness(x, y) / band_width
  }
}

// Whether a square's 22 by 22 pixels lie within a single rectangle.
pub spec fn is_marked(marked: [Rectangle], x: Int, y: Int) -> Bool {
  any each in marked {
    each.left <= 16 * x
      and 16 * x + 22 <= each.left + each.width
      and each.top <= 16 * y
      and 16 * y + 22 <= each.top + each.height
  }
}

// The squares that are measured in the rectangles, or else those that a second measure uses.
pub spec fn Layer.is_chosen(self, marked: [Rectangle], x: Int, y: Int) -> Bool {
  opaque

  if marked.size > 0 { return is_marked(marked, x, y) }
  @is_in_flat_block(x, y)
    and any channel in 0..@photo.channels { Layer { photo: @photo, channel }.confirms(x, y) }
}

// Whether there's a mark for each square, which says if it's chosen.
pub spec fn marks_the_chosen(marks: [List<Bool>], layer: Layer, marked: [Rectangle]) -> Bool {
  marks.size == squares_along(layer.photo.height) and every y, row in marks {
    row.size == squares_along(layer.photo.width)
      and every x, mark in row { mark == layer.is_chosen(marked, x, y) }
  }
}

// Like `readings_before`, but of the chosen squares alone, which are all usable.
pub spec fn Layer.chosen_before(self, marked: [Rectangle], x: Int, y: Int) -> [Reading] {
  decreases (max(y, 0), max(x, 0))

  if x > 0 {
    return @chosen_before(marked, x - 1, y)
      + if @is_chosen(marked, x - 1, y) { @reading(x - 1, y, is_usable: true) } else { [] }
  }

  if y > 0 { @chosen_before(marked, squares_along(@photo.width), y - 1) } else { [] }
}

pub spec fn Layer.chosen(self, marked: [Rectangle]) -> [Reading] {
  @chosen_before(marked, 0, squares_along(@photo.height))
}

// A channel that has no band is measured again, if another has one.
spec fn Layer.is_measured_again(self) -> Bool {
  @first_points().size == 0 and any channel in 0..@photo.channels {
    Layer { photo: @photo, channel }.first_points().size > 0
  }
}

spec fn Layer.points(self, marked: [Rectangle]) -> [Point] {
  if marked.size > 0 { return points(@chosen(marked), band_count, :marked) }
  if @is_measured_again() { points(@chosen([]), band_count, :second) } else { @first_points() }
}

pub spec fn are_first_curves_of(curves: [Curve], photo: Picture) -> Bool {
  curves.size == photo.channels
    and every channel, curve in curves { curve.points == Layer { photo, channel }.first_points() }
}

// With no rectangles, the flat squares have to be found.
pub spec fn are_curves_of(curves: [Curve], photo: Picture, marked: [Rectangle]) -> Bool {
  curves.size == photo.channels
    and every channel, curve in curves { curve.points == Layer { photo, channel }.points(marked) }
}

// Rule 4: with no rectangles, each point's grain is that of a square of its own band of brightness,
// whose pixels differ alike in every direction, and which lies in a block of four flat squares.
pub proof fn is_measured_on_a_flat_square(layer: Layer, point: Point) {
  require 0 <= layer.channel < layer.photo.channels, layer.points([]).has(point)
  claim layer.has_square_in_flat_block(point.brightness / band_width, point.grain)

  if layer.is_measured_again() {
    is_from_a_reading(layer.chosen([]), band_count, :second, point)
    are_from_chosen_squares(layer, 0, squares_along(layer.photo.height))
  } else {
    is_from_a_reading(layer.readings(), band_count, :first, point)
    are_from_flat_blocks(layer, 0, squares_along(layer.photo.height))
  }
}

// A band that can be measured without its clipped squares has a point, whose grain is that of a
// usable square that isn't clipped.
pub proof fn is_measured_on_an_unclipped_square(readings: [Reading], band: Int, quorum: Quorum) {
  require 0 <= band < band_count, point_among(unclipped(readings), band, quorum) is not none
  claim any point in points(readings, band_count, quorum) {
    point.brightness / band_width == band and any each in readings {
      is_usable_in_band(each, band)
        and each.grain == point.grain
        and not is_clipped(each.brightness, each.grain)
    }
  }

  calmest_is_among_them(unclipped(readings), band, quorum)
  keeps_a_point(readings, band_count, band, quorum)
}

// A channel gets a grain if, in one band, three squares of its flat blocks are confirmed by any
// channel.
pub proof fn leaves_no_channel_out(curves: [Curve], photo: Picture, channel: Int, band: Int) {
  readings = Layer { photo, channel }.chosen([])

  require are_curves_of(curves, photo, []), any curve in curves { curve.points.size > 0 }
  require 0 <= channel < photo.channels, 0 <= band < band_count, usable_count(readings, band) >= 3

  claim curves[channel].points.size > 0

  keeps_a_point(readings, band_count, band, :second)
}

// With rectangles, each point's grain is that of a square of its own band that's within one of
// them.
pub proof fn is_measured_on_a_marked_square(layer: Layer, marked: [Rectangle], point: Point) {
  require marked.size > 0, layer.points(marked).has(point)
  claim layer.has_marked_square(marked, point.brightness / band_width, point.grain)

  is_from_a_reading(layer.chosen(marked), band_count, :marked, point)
  are_from_marked_squares(layer, marked, 0, squares_along(layer.photo.height))
}

// One such square is enough for its band, flat or not, so long as it has any grain.
pub proof fn one_marked_square_is_enough(layer: Layer, marked: [Rectangle], x: Int, y: Int) {
  require 0 <= layer.channel < layer.photo.channels, is_marked(marked, x, y), layer.grain(x, y) > 0
  require 0 <= x < squares_along(layer.photo.width), 0 <= y < squares_along(layer.photo.height)

  band = layer.brightness(x, y) / band_width
  claim any point in layer.points(marked) { point.brightness / band_width == band }

  readings = layer.chosen(marked)
  counts_a_marked_square(layer, marked, x, y, 0, squares_along(layer.photo.height))
  keeps_a_point(readings, band_count, band, :marked)
  calmest_is_among_them(readings, band, :marked)
  calmest_is_among_them(unclipped(readings), band, :marked)
}

// Rule 7: two photos that only differ outside the rectangles are measured alike.
pub proof fn ignores_what_is_outside(
  first: Picture,
  second: Picture,
  marked: [Rectangle],
  curves: [Curve],
) {
  require marked.size > 0, agree_within(first, second, marked), are_curves_of(curves, first, marked)
  claim are_curves_of(curves, second, marked)

  prove every channel in 0..first.channels {
    Layer { photo: first, channel }.chosen(marked)
      == Layer { photo: second, channel }.chosen(marked)
  } by {
    chosen_agree(first, second, marked, channel, 0, squares_along(first.height))
  }
}

// Whether two photos have one size, and the same levels at each pixel that's in a rectangle.
spec fn agree_within(first: Picture, second: Picture, marked: [Rectangle]) -> Bool {
  (first.width, first.height, first.channels) == (second.width, second.height, second.channels)
    and every each in marked {
      every y in each.top..each.top + each.height {
        every x in each.left..each.left + each.width { agree_at(first, second, x, y) }
      }
    }
}

spec fn agree_at(first: Picture, second: Picture, x: Int, y: Int) -> Bool {
  opaque

  every channel in 0..first.channels {
    Layer { photo: first, channel }.level(x, y) == Layer { photo: second, channel }.level(x, y)
  }
}

spec fn Layer.has_marked_square(self, marked: [Rectangle], band: Int, grain: Int) -> Bool {
  opaque

  any y in 0..squares_along(@photo.height) {
    any x in 0..squares_along(@photo.width) {
      is_marked(marked, x, y) and @brightness(x, y) / band_width == band and @grain(x, y) == grain
    }
  }
}

spec fn Layer.has_square_in_flat_block(self, band: Int, grain: Int) -> Bool {
  opaque

  any y in 0..squares_along(@photo.height) {
    any x in 0..squares_along(@photo.width) {
      @is_in_flat_block(x, y)
        and @is_even(x, y)
        and @brightness(x, y) / band_width == band
        and @grain(x, y) == grain
    }
  }
}
