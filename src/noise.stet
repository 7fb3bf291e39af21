// Learns how strong a picture's grain is at each brightness, channel by channel.
import ./flat { Grain, Reading, grain_per_level }
import ./grain_model { usable_below }
import ./picture { Picture }
import ./rectangles { Rectangle }

pub const band_width = 16
pub const band_count = 256 / band_width

// How many of a band's squares have to be usable, and what share of them. Where there's only hair,
// a few pass as flat by chance. Sand always does, so the first measure prefers the squares that
// are much calmer than the rest, if there are that many of them.
pub table Quorum | squares: Int | percent: Int | prefers_calm: Bool {
  first          | 3            | 10           | true
  second         | 3            | 0            | false
  marked         | 1            | 0            | false
}

// The grain at one brightness.
pub data Point { brightness: u8, grain: Grain }

// A channel's grain, with a point for each band of brightness that had enough usable squares.
pub data Curve { points: List<Point> }
  where every i in 1..points.size { points[i - 1].brightness < points[i].brightness }

// Returns a curve for each channel. If there are rectangles, only they are measured. This is the
// plain form of `fitting.measure`.
pub fn measure(picture: Picture, marked: [Rectangle] = []) -> List<Curve> {
  claim grain_model.are_curves_of(result, picture, marked)

  choice: ProofOnly<List<Rectangle>> = proof_only(marked)
  if not marked.is_empty() {
    are_marked = rectangles.marks(
      marked,
      flat.squares_along(picture.width),
      flat.squares_along(picture.height),
    )
    return List.filled_by(picture.channels, channel => {
      fit(flat.chosen(picture, are_marked, channel, choice), :marked)
    })
  }

  readings = flat.readings(picture)
  by_channel =
    List.filled_by(picture.channels, channel => readings.filter(each => each.channel == channel))
  curves = by_channel.map(own => fit(own, :first))
  if not needs_second_measure(curves) { return curves }

  List.filled_by(picture.channels, channel => {
    curve = curves[channel]
    if curve.points.is_empty() {
      are_chosen = flat.confirmed(picture, curves, channel)
      fit(flat.chosen(picture, are_chosen, channel, choice), :second)
    } else {
      curve
    }
  })
}

// A patch's noise limit adds up its channels' grain, so one with none would keep the rest grainy.
pub fn needs_second_measure(curves: [Curve]) -> Bool {
  curves.any(curve => curve.points.is_empty()) and curves.any(curve => not curve.points.is_empty())
}

pub fn fit(readings: [Reading], quorum: Quorum) -> Curve {
  claim never panics
  claim result.points == grain_model.points(readings, band_count, quorum)

  unclipped = readings.filter(reading => not flat.is_clipped(reading.brightness, reading.grain))
  var points = List<Point>()
  for band in 0..band_count {
    invariant points == grain_model.points(readings, band, quorum)

    // Clipped squares show too little grain, so they're a last resort.
    found = calmest_point(unclipped, band, quorum) else calmest_point(readings, band, quorum)
    if found is some(point) { points.push(point) }
  }

  proof grain_model.points_are_in_order(readings, band_count, quorum)

  // allow(slow-guard): it checks the order of at most 16 points.
  Curve { points }
}

fn calmest_point(readings: [Reading], band: Int, quorum: Quorum) -> Point? {
  claim result == grain_model.calmest_point(readings, band, quorum)

  point = try point_among(readings, band, quorum)
  if not quorum.prefers_calm { return point }

  calm = readings.map(reading => {
    Reading { ..reading, is_usable: reading.is_usable and is_calm(reading.grain, point) }
  })

  point_among(calm, band, quorum) else point
}

// Whether a square has so much less grain than its band that the rest of the band is texture.
pub inline fn is_calm(grain: Grain, band: Point) -> Bool { 2 * grain < band.grain }

fn point_among(readings: [Reading], band: Int, quorum: Quorum) -> Point? {
  claim result == grain_model.point_among(readings, band, quorum)

  in_band = readings.filter(reading => reading.brightness / band_width == band)
  var usable = in_band.filter(reading => reading.is_usable)
  prove usable.size == grain_model.usable_count(readings, band)
  if usable.size < quorum.squares or usable.size * 100 < in_band.size * quorum.percent {
    return none
  }

  // Faint detail that passed as flat can only add to a reading, so this takes the lower quartile.
  usable.sort_by_int(reading => reading.grain)
  brightness = u8(usable.sum(reading => Int(reading.brightness)) / usable.size)
  prove usable.sum(reading => Int(reading.brightness)) == grain_model.brightness_sum(readings, band)
  proof has_its_rank(readings, band, usable, usable.size / 4)
  Point { brightness, grain: usable[usable.size / 4].grain }
}

proof fn has_its_rank(readings: [Reading], band: Int, usable: [Reading], rank: Int) {
  in_band = readings.filter(reading => reading.brightness / band_width == band)

  require is_permutation(usable, in_band.filter(reading => reading.is_usable)),
    0 <= rank < usable.size
  require every j in 0..usable.size {
    every i in 0..j { usable[i].grain <= usable[j].grain }
  }

  grain = usable[rank].grain
  claim grain == grain_model.ranked(readings, band, rank, 255 * grain_per_level)

  prove usable[rank..].count(each => each.grain < grain) == 0
  prove usable[..rank + 1].count(each => each.grain < grain + 1) == rank + 1
  prove usable.count(each => each.grain < grain) == usable_below(readings, band, grain)
  prove usable.count(each => each.grain < grain + 1) == usable_below(readings, band, grain + 1)
  grain_model.is_ranked(readings, band, rank, grain, 255 * grain_per_level)
}

// The curve is straight between its points, and level beyond them. With no points there's no sign
// of any grain.
pub fn Curve.grain_at(self, level: u8) -> Grain {
  // No brightness is taken to be grainier than something that was measured.
  claim result == 0 or any point in @points { result <= point.grain }

  // Nor smoother, and a brightness that was measured gets just its own grain.
  claim @points.is_empty() or any point in @points { result >= point.grain }
  claim every point in @points {
    if point.brightness == level { result == point.grain }
  }

  // Any other takes its grain from the nearest points.
  claim every i in 1..@points.size {
    (left, right) = (@points[i - 1], @points[i])
    if left.brightness <= level < right.brightness {
      min(left.grain, right.grain) <= result <= max(left.grain, right.grain)
    }
  }

  claim if @points.first() is some(first) and level <= first.brightness { result == first.grain }
  claim if @points.last() is some(last) and level >= last.brightness { result == last.grain }

  prove every j in 0..@points.size {
    every i in 0..j { @points[i].brightness < @points[j].brightness }
  }

  above = @points.find_where(point => point.brightness > level) else {
    return @points.last()?.grain else 0
  }

  high = @points[above]
  if above == 0 { return high.grain }

  low = @points[above - 1]
  from_low = Int(level) - low.brightness
  to_high = Int(high.brightness) - level
  (low.grain * to_high + high.grain * from_low) / (from_low + to_high)
}

// The table's words, which grain_table.stet reads back.
pub const no_grain = "No grain was found."
pub const band_heading = "brightness"

pub fn channel_names(channels: Size) -> List<Text> {
  if channels == 1 { ["gray"] } else { ["red", "green", "blue"] }
}

pub fn band_name(band: Int) -> Text { "{band * band_width}-{(band + 1) * band_width - 1}" }

// Returns a table with a row for each band in which any channel was measured.
pub fn report(curves: [Curve]) -> Text {
  if curves.all(curve => curve.points.is_empty()) { return "{no_grain}\n" }

  column_width = 7
  var text = Text(band_heading)
  for name in channel_names(curves.size) { text.add(name.pad_start(column_width)) }
  text.push('\n')

  for band in 0..band_count {
    grains = curves.map(curve => curve.grain_in(band))
    if grains.all(grain => grain is none) { continue }

    text.add(band_name(band).pad_start(band_heading.size))
    for grain in grains {
      cell = if grain is some(n) { (F64(n) / F64(grain_per_level)).to_fixed(1) } else { "-" }
      text.add(cell.pad_start(column_width))
    }

    text.push('\n')
  }

  text
}

// Whether this brightness is in a band that was measured.
pub fn Curve.has_band_of(self, brightness: u8) -> Bool {
  @points.any(point => point.brightness / band_width == brightness / band_width)
}

fn Curve.grain_in(self, band: Int) -> Grain? {
  @points.first_where(point => point.brightness / band_width == band)?.grain
}
