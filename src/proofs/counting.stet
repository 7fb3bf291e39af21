// Why counting grains by their bytes finds the model's quartile.
part of fitting

spec fn has_a_mark_each(marks: [List<Bool>], rows: [List<Square>]) -> Bool {
  marks.size == rows.size and every y, row in marks { row.size == rows[y].size }
}

// Whether the blocks of four that end before (end_x, end_y) have marked their squares.
spec fn has_marks(marks: [List<Bool>], layer: Layer, end_x: Int, end_y: Int) -> Bool {
  marks.size == squares_along(layer.photo.height) and every y, row in marks {
    row.size == squares_along(layer.photo.width) and every x, mark in row {
      mark
        == (was_seen(layer, x, y, end_x, end_y)
          or was_seen(layer, x + 1, y, end_x, end_y)
          or was_seen(layer, x, y + 1, end_x, end_y)
          or was_seen(layer, x + 1, y + 1, end_x, end_y))
    }
  }
}

inline spec fn was_seen(layer: Layer, x: Int, y: Int, end_x: Int, end_y: Int) -> Bool {
  (y < end_y or (y == end_y and x < end_x)) and layer.ends_flat_block(x, y)
}

spec fn marks_the_flat_blocks(marks: [List<Bool>], layer: Layer) -> Bool {
  marks.size == squares_along(layer.photo.height) and every y, row in marks {
    row.size == squares_along(layer.photo.width)
      and every x, mark in row { mark == layer.is_in_flat_block(x, y) }
  }
}

// One channel's readings, from the squares that are above this one's row or to its left.
spec fn listed_before(
  rows: [List<Square>],
  marks: [List<Bool>],
  channel: Int,
  clipping: Clipping,
  x: Int,
  y: Int,
) -> [Reading] {
  require 0 <= channel < 3
  decreases (max(y, 0), max(x, 0))

  if x <= 0 {
    above = rows.get(y - 1) else return []
    return listed_before(rows, marks, channel, clipping, above.size, y - 1)
  }

  before = listed_before(rows, marks, channel, clipping, x - 1, y)
  is_usable = marks.get(y) is some(marked) and marked.get(x - 1) == true
  if rows.get(y) is some(row)
      and row.get(x - 1) is some(square)
      and reading_of(square, channel, clipping, is_usable) is some(reading) {
    before + [reading]
  } else {
    before
  }
}

proof fn lists_few(
  rows: [List<Square>],
  marks: [List<Bool>],
  channel: Int,
  clipping: Clipping,
  x: Int,
  y: Int,
) {
  width = rows.first()?.size else 0

  require is_grid(rows),
    0 <= channel < 3,
    0 <= x <= width,
    0 <= y <= rows.size,
    x == 0 or y < rows.size
  decreases (y, x)

  claim listed_before(rows, marks, channel, clipping, x, y).size <= y * width + x <= 1 << 48

  if x > 0 {
    lists_few(rows, marks, channel, clipping, x - 1, y)
  } else if y > 0 {
    lists_few(rows, marks, channel, clipping, width, y - 1)
  }
}

proof fn lists_the_readings(
  rows: [List<Square>],
  marks: [List<Bool>],
  layer: Layer,
  x: Int,
  y: Int,
) {
  require are_rows(rows, layer.photo),
    marks_the_flat_blocks(marks, layer),
    0 <= layer.channel < layer.photo.channels
  require 0 <= x <= squares_along(layer.photo.width), 0 <= y <= rows.size, x == 0 or y < rows.size
  decreases (y, x)
  claim listed_before(rows, marks, layer.channel, :with_clipped, x, y)
    == layer.readings_before(x, y)

  if x > 0 {
    lists_the_readings(rows, marks, layer, x - 1, y)
    prove rows[y][x - 1].is_at(layer.photo, x - 1, y, layer.photo.channels)
  } else if y > 0 {
    lists_the_readings(rows, marks, layer, squares_along(layer.photo.width), y - 1)
  }
}

proof fn lists_the_unclipped(
  rows: [List<Square>],
  marks: [List<Bool>],
  channel: Int,
  x: Int,
  y: Int,
) {
  require 0 <= channel < 3
  decreases (max(y, 0), max(x, 0))

  readings = listed_before(rows, marks, channel, :with_clipped, x, y)
  unclipped = listed_before(rows, marks, channel, :without_clipped, x, y)
  claim unclipped == grain_model.unclipped(readings)
  claim unclipped == readings or any row in rows {
    any square in row { square.is_clipped(channel) }
  }

  if x > 0 {
    lists_the_unclipped(rows, marks, channel, x - 1, y)
  } else if rows.get(y - 1) is some(above) {
    lists_the_unclipped(rows, marks, channel, above.size, y - 1)
  }
}

// In one band, the calm marks list the readings that are calmer than its grain.
proof fn lists_the_calm(
  rows: [List<Square>],
  marks: [List<Bool>],
  calm_marks: [List<Bool>],
  channel: Int,
  clipping: Clipping,
  band: Int,
  grain: Int,
  x: Int,
  y: Int,
) {
  require 0 <= channel < 3, has_a_mark_each(marks, rows), has_a_mark_each(calm_marks, rows)
  require every v, row in rows {
    every u, square in row {
      if square.brightnesses[channel] / band_width == band {
        calm_marks[v][u] == (marks[v][u] and 2 * square.grains[channel] < grain)
      }
    }
  }

  decreases (max(y, 0), max(x, 0))
  claim grain_model.agree_in_band(
    listed_before(rows, calm_marks, channel, clipping, x, y),
    grain_model.calmer_than(listed_before(rows, marks, channel, clipping, x, y), grain),
    band,
  )

  if x > 0 {
    lists_the_calm(rows, marks, calm_marks, channel, clipping, band, grain, x - 1, y)
  } else if rows.get(y - 1) is some(above) {
    lists_the_calm(rows, marks, calm_marks, channel, clipping, band, grain, above.size, y - 1)
  }
}

// Each count is of `step` grains, and the first is of those from `base` on.
spec fn are_counts(
  counts: [Int; 256],
  readings: [Reading],
  band: Int,
  base: Int,
  step: Int,
) -> Bool {
  every i, count in counts {
    count
      == usable_below(readings, band, base + step * (i + 1))
        - usable_below(readings, band, base + step * i)
  }
}

spec fn Band.has_counted(self, readings: [Reading], number: Int) -> Bool {
  opaque

  @squares == grain_model.square_count(readings, number)
    and @brightness_sum == grain_model.brightness_sum(readings, number)
    and are_counts(@by_high_byte, readings, number, 0, 256)
}

// Whether the quartile has the high byte that was chosen.
spec fn Band.has_chosen(self, readings: [Reading], number: Int) -> Bool {
  opaque

  usable = grain_model.usable_count(readings, number)
  @has_counted(readings, number)
    and 0 <= @high_byte <= 256
    and if usable > 0 {
      usable_below(readings, number, 256 * @high_byte)
          <= usable / 4
          < usable_below(readings, number, 256 * (@high_byte + 1))
        and @rank == usable / 4 - usable_below(readings, number, 256 * @high_byte)
    }
}

spec fn Band.has_refined(self, readings: [Reading], number: Int) -> Bool {
  opaque

  are_counts(@by_low_byte, readings, number, 256 * @high_byte, 1)
}

spec fn have_counted(bands: [Band], seen: [Reading]) -> Bool {
  bands.size == band_count and every number, band in bands { band.has_counted(seen, number) }
}

spec fn have_refined(bands: [Band], readings: [Reading], seen: [Reading]) -> Bool {
  bands.size == band_count and every number, band in bands {
    band.has_chosen(readings, number) and band.has_refined(seen, number)
  }
}

proof fn counts_add_up(counts: [Int; 256], readings: [Reading], band: Int, base: Int, step: Int) {
  require are_counts(counts, readings, band, base, step), step == 1 or step == 256
  claim every i, count in counts { 0 <= count <= readings.size } by {
    grain_model.counts_rise(readings, band, base + step * i, base + step * (i + 1))
  }

  claim every n in 0..257 {
    counts[..n].sum()
      == usable_below(readings, band, base + step * n) - usable_below(readings, band, base)
  }
}

proof fn counts_one_more(readings: [Reading], reading: Reading, band: Int) {
  more = readings + [reading]
  is_counted = grain_model.is_usable_in_band(reading, band)
  claim every grain in 0..1 << 17 {
    usable_below(more, band, grain)
      == usable_below(readings, band, grain) + Int(is_counted and reading.grain < grain)
  }

  claim grain_model.square_count(more, band)
    == grain_model.square_count(readings, band) + Int(reading.brightness / band_width == band)
  claim grain_model.brightness_sum(more, band)
    == grain_model.brightness_sum(readings, band)
      + if is_counted { Int(reading.brightness) } else { 0 }
}

proof fn confirms_as_the_model(square: Square, photo: Picture, curves: [Curve], x: Int, y: Int) {
  require square.is_at(photo, x, y, photo.channels), grain_model.are_first_curves_of(curves, photo)
  claim is_confirmed(square, curves)
    == any channel in 0..photo.channels { Layer { photo, channel }.confirms(x, y) }
}
