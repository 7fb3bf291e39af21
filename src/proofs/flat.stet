// Why the plain readings are the model's.
part of flat

// Whether these are the samples of row y, from pixel x on.
spec fn are_levels(samples: [u8], photo: Picture, x: Int, y: Int) -> Bool {
  every i, level in samples {
    level == Layer { photo, channel: i % photo.channels }.level(i / photo.channels + x, y)
  }
}

spec fn are_columns(sums: [u16], photo: Picture, kind: Int, top: Int, rows: Int) -> Bool {
  sums.size == grain_model.squares_along(photo.width) * square_side * photo.channels
    and every i, sum in sums {
      sum == Layer { photo, channel: i % photo.channels }.column_total(
        kind,
        i / photo.channels,
        top,
        rows,
      )
    }
}

spec fn ColumnSums.are_of(self, photo: Picture, top: Int, rows: Int) -> Bool {
  are_columns(@levels, photo, of_levels, top, rows)
    and @differences.size == pairs.size
    and every kind, sums in @differences { are_columns(sums, photo, kind, top, rows) }
}

proof fn adds_a_row(before: [u16], after: [u16], photo: Picture, kind: Int, top: Int, rows: Int) {
  require 0 <= rows < square_side,
    are_columns(before, photo, kind, top, rows),
    after.size == before.size
  require every i, sum in after {
    sum
      == before[i] +% u16(
        Layer { photo, channel: i % photo.channels }.term(kind, i / photo.channels, top + rows)
      )
  }

  claim are_columns(after, photo, kind, top, rows + 1)
}

spec fn spaced_total(columns: [u16], first: Int, step: Int, count: Int) -> Int {
  if count <= 0 { return 0 }
  spaced_total(columns, first, step, count - 1) + (columns.get(first + (count - 1) * step) else 0)
}

proof fn adds_columns(sums: [u16], layer: Layer, kind: Int, x: Int, y: Int, count: Int) {
  channels = layer.photo.channels

  require are_columns(sums, layer.photo, kind, y * square_side, square_side),
    0 <= layer.channel < channels
  require 0 <= x < grain_model.squares_along(layer.photo.width), 0 <= count <= square_side

  claim spaced_total(sums, x * square_side * channels + layer.channel, channels, count)
    == layer.columns_total(kind, x * square_side, y * square_side, count)

  if count > 0 { adds_columns(sums, layer, kind, x, y, count - 1) }
}

// These two are of a square's first few channels.
spec fn findings(photo: Picture, x: Int, y: Int, channels: Int) -> [Finding] {
  if not 1 <= channels <= 3 { return [] }
  (earlier, layer) = (findings(photo, x, y, channels - 1), Layer { photo, channel: channels - 1 })
  if layer.grain(x, y) == 0 { return earlier }
  last = Finding {
    channel: layer.channel,
    brightness: u8(layer.brightness(x, y)),
    grain: layer.grain(x, y),
    is_even: layer.is_even(x, y),
  }

  earlier + [last]
}

spec fn square_readings(
  photo: Picture,
  x: Int,
  y: Int,
  channels: Int,
  are_usable: [Bool; 3],
) -> [Reading] {
  if not 1 <= channels <= 3 { return [] }
  square_readings(photo, x, y, channels - 1, are_usable)
    + Layer { photo, channel: channels - 1 }.reading(x, y, are_usable[channels - 1])
}

spec fn is_row(row: [Square], photo: Picture, y: Int) -> Bool {
  row.size == grain_model.squares_along(photo.width)
    and every x, square in row { square == findings(photo, x, y, photo.channels) }
}

spec fn are_rows(rows: [List<Square>], photo: Picture) -> Bool {
  rows.size == grain_model.squares_along(photo.height)
    and every y, row in rows { is_row(row, photo, y) }
}

proof fn finds_detail_as_the_model(photo: Picture, x: Int, y: Int, channels: Int) {
  require 0 <= channels <= 3
  claim grain_model.has_no_detail(photo, x, y, channels)
    == every each in findings(photo, x, y, channels) {
      each.is_even or is_clipped(each.brightness, each.grain)
    }

  if channels > 0 { finds_detail_as_the_model(photo, x, y, channels - 1) }
}

proof fn has_an_even_finding(layer: Layer, x: Int, y: Int, channels: Int) {
  require 0 <= channels <= 3
  claim (0 <= layer.channel < channels and layer.has_even_grain(x, y))
    == any each in findings(layer.photo, x, y, channels) {
      each.channel == layer.channel and each.is_even
    }

  if channels > 0 { has_an_even_finding(layer, x, y, channels - 1) }
}

proof fn is_flat_as_the_model(rows: [List<Square>], layer: Layer, x: Int, y: Int) {
  require are_rows(rows, layer.photo), 0 <= layer.channel < layer.photo.channels
  claim is_flat_at(rows, x, y, layer.channel) == layer.is_flat(x, y)

  finds_detail_as_the_model(layer.photo, x, y, layer.photo.channels)
  has_an_even_finding(layer, x, y, layer.photo.channels)
}

proof fn finds_blocks_as_the_model(rows: [List<Square>], layer: Layer, x: Size, y: Size) {
  require are_rows(rows, layer.photo), 0 <= layer.channel < layer.photo.channels
  claim is_in_flat_block(rows, x, y, layer.channel) == layer.is_in_flat_block(x, y)

  prove every u in x - 1..x + 2 {
    every v in y - 1..y + 2 { is_flat_at(rows, u, v, layer.channel) == layer.is_flat(u, v) }
  } by {
    is_flat_as_the_model(rows, layer, u, v)
  }
}

spec fn are_found(found: [Reading], photo: Picture, x: Int, y: Int) -> Bool {
  every channel in 0..photo.channels {
    in_channel(found, channel) == Layer { photo, channel }.readings_before(x, y)
  }
}

proof fn gives_the_readings(photo: Picture, x: Int, y: Int, channels: Int, are_usable: [Bool; 3]) {
  require 0 <= channels <= 3

  square = findings(photo, x, y, channels)
  claim every each in square { each.channel < channels }
  claim square.map(each => each.reading(are_usable[each.channel]))
    == square_readings(photo, x, y, channels, are_usable)

  if channels > 0 { gives_the_readings(photo, x, y, channels - 1, are_usable) }
}

proof fn has_one_reading(layer: Layer, x: Int, y: Int, channels: Int, are_usable: [Bool; 3]) {
  require 0 <= layer.channel < 3, channels <= 3
  claim in_channel(square_readings(layer.photo, x, y, channels, are_usable), layer.channel)
    == if layer.channel < channels { layer.reading(x, y, are_usable[layer.channel]) } else { [] }

  if channels > 0 { has_one_reading(layer, x, y, channels - 1, are_usable) }
}

proof fn adds_a_square(
  before: [Reading],
  after: [Reading],
  photo: Picture,
  x: Size,
  y: Size,
  are_usable: [Bool; 3],
) {
  require are_found(before, photo, x, y)
  require every channel in 0..photo.channels {
    are_usable[channel] == Layer { photo, channel }.is_in_flat_block(x, y)
  }

  require after == before + square_readings(photo, x, y, photo.channels, are_usable)
  claim are_found(after, photo, x + 1, y)

  prove every channel in 0..photo.channels {
    in_channel(after, channel) == Layer { photo, channel }.readings_before(x + 1, y)
  } by {
    has_one_reading(Layer { photo, channel }, x, y, photo.channels, are_usable)
  }
}

proof fn confirms_as_the_model(photo: Picture, curves: [Curve], x: Int, y: Int, channels: Int) {
  require grain_model.are_first_curves_of(curves, photo), 0 <= channels <= photo.channels

  square = findings(photo, x, y, channels)
  claim every each in square { each.channel < channels }
  claim (any each in square {
    each.is_even and curves[each.channel].has_band_of(each.brightness)
  }) == any channel in 0..channels { Layer { photo, channel }.confirms(x, y) }

  if channels > 0 { confirms_as_the_model(photo, curves, x, y, channels - 1) }
}
