// Why the plain readings are the model's.
part of flat

// Whether these are the samples of row y, from pixel x on.
spec fn are_levels(samples: [u8], photo: Picture, x: Int, y: Int) -> Bool {
  every i, level in samples {
    level == Layer { photo, channel: i % photo.channels }.level(i / photo.channels + x, y)
  }
}

spec fn are_columns(sums: [u16], photo: Picture, kind: Int, top: Int, rows: Int) -> Bool {
  sums.size == grain_model.patches_along(photo.width) * patch_side * photo.channels
    and every i, sum in sums {
      sum == Layer { photo, channel: i % photo.channels }.column_total(
        kind,
        i / photo.channels,
        top,
        rows,
      )
    }
}

spec fn ColumnSums.are_of(self, photo: Picture, top: Int, rows: Int) -> Bool {
  are_columns(@levels, photo, of_levels, top, rows)
    and @differences.size == pairs.size
    and every kind, sums in @differences { are_columns(sums, photo, kind, top, rows) }
}

proof fn adds_a_row(before: [u16], after: [u16], photo: Picture, kind: Int, top: Int, rows: Int) {
  require 0 <= rows < patch_side,
    are_columns(before, photo, kind, top, rows),
    after.size == before.size
  require every i, sum in after {
    sum
      == before[i] +% u16(
        Layer { photo, channel: i % photo.channels }.term(kind, i / photo.channels, top + rows)
      )
  }

  claim are_columns(after, photo, kind, top, rows + 1)
}

spec fn spaced_total(columns: [u16], first: Int, step: Int, count: Int) -> Int {
  if count <= 0 { return 0 }
  spaced_total(columns, first, step, count - 1) + (columns.get(first + (count - 1) * step) else 0)
}

proof fn adds_columns(sums: [u16], layer: Layer, kind: Int, x: Int, y: Int, count: Int) {
  channels = layer.photo.channels

  require are_columns(sums, layer.photo, kind, y * patch_side, patch_side),
    0 <= layer.channel < channels
  require 0 <= x < grain_model.patches_along(layer.photo.width), 0 <= count <= patch_side

  claim spaced_total(sums, x * patch_side * channels + layer.channel, channels, count)
    == layer.columns_total(kind, x * patch_side, y * patch_side, count)

  if count > 0 { adds_columns(sums, layer, kind, x, y, count - 1) }
}

// The readings of a patch's first few channels. With no verdict, each says whether it's even.
spec fn patch_readings(photo: Picture, x: Int, y: Int, channels: Int, verdict: Bool?) -> [Reading] {
  if channels <= 0 { return [] }
  layer = Layer { photo, channel: channels - 1 }
  patch_readings(photo, x, y, channels - 1, verdict)
    + layer.reading(x, y, verdict else layer.is_even(x, y))
}

spec fn is_row(row: [Patch], photo: Picture, y: Int) -> Bool {
  row.size == grain_model.patches_along(photo.width)
    and every x, patch in row { patch == patch_readings(photo, x, y, photo.channels, none) }
}

spec fn are_rows(rows: [List<Patch>], photo: Picture) -> Bool {
  rows.size == grain_model.patches_along(photo.height)
    and every y, row in rows { is_row(row, photo, y) }
}

proof fn are_all_even(photo: Picture, x: Int, y: Int, channels: Int) {
  require 0 <= channels <= 3
  claim (every each in patch_readings(photo, x, y, channels, none) { each.is_flat })
    == grain_model.is_flat_in(photo, x, y, channels)

  if channels > 0 { are_all_even(photo, x, y, channels - 1) }
}

proof fn is_flat_as_the_model(rows: [List<Patch>], photo: Picture, x: Int, y: Int) {
  require are_rows(rows, photo)
  claim is_flat_at(rows, x, y) == grain_model.is_flat(photo, x, y)

  are_all_even(photo, x, y, photo.channels)
}

proof fn has_a_reading(photo: Picture, x: Int, y: Int, channels: Int, channel: Int) {
  require 0 <= channels <= 3
  claim (any each in patch_readings(photo, x, y, channels, none) { each.channel == channel })
    == (0 <= channel < channels and Layer { photo, channel }.grain(x, y) != 0)

  if channels > 0 { has_a_reading(photo, x, y, channels - 1, channel) }
}

proof fn vouches_as_the_model(rows: [List<Patch>], photo: Picture, u: Int, v: Int, x: Int, y: Int) {
  require are_rows(rows, photo), grain_model.is_flat(photo, x, y)
  claim vouches(rows, u, v, x, y)
    == (grain_model.is_flat(photo, u, v) and grain_model.match_in_grain(photo, x, y, u, v))

  is_flat_as_the_model(rows, photo, u, v)
  if grain_model.is_flat(photo, u, v) {
    prove every channel in 0..3 {
      layer = Layer { photo, channel }
      has_grain_at(rows, x, y, channel) == (channel < photo.channels and layer.grain(x, y) != 0)
        and has_grain_at(rows, u, v, channel)
          == (channel < photo.channels and layer.grain(u, v) != 0)
    } by {
      has_a_reading(photo, x, y, photo.channels, channel)
      has_a_reading(photo, u, v, photo.channels, channel)
    }
  }
}

proof fn trusts_as_the_model(rows: [List<Patch>], photo: Picture, x: Size, y: Size) {
  require are_rows(rows, photo)
  claim (is_flat_at(rows, x, y) and is_in_flat_area(rows, x, y))
    == grain_model.is_trusted(photo, x, y)

  is_flat_as_the_model(rows, photo, x, y)
  if grain_model.is_flat(photo, x, y) {
    prove every u in x - 1..x + 2 {
      every v in y - 1..y + 2 {
        vouches(rows, u, v, x, y)
          == (grain_model.is_flat(photo, u, v) and grain_model.match_in_grain(photo, x, y, u, v))
      }
    } by {
      vouches_as_the_model(rows, photo, u, v, x, y)
    }
  }
}

spec fn are_found(found: [Reading], photo: Picture, x: Int, y: Int) -> Bool {
  every channel in 0..photo.channels {
    in_channel(found, channel) == Layer { photo, channel }.readings_before(x, y)
  }
}

proof fn takes_a_verdict(photo: Picture, x: Int, y: Int, channels: Int, is_flat: Bool) {
  claim patch_readings(photo, x, y, channels, none).map(reading => Reading { ..reading, is_flat })
    == patch_readings(photo, x, y, channels, is_flat)

  if channels > 0 { takes_a_verdict(photo, x, y, channels - 1, is_flat) }
}

proof fn has_one_reading(layer: Layer, x: Int, y: Int, channels: Int, is_flat: Bool) {
  require layer.channel >= 0
  claim in_channel(patch_readings(layer.photo, x, y, channels, is_flat), layer.channel)
    == if layer.channel < channels { layer.reading(x, y, is_flat) } else { [] }

  if channels > 0 { has_one_reading(layer, x, y, channels - 1, is_flat) }
}

proof fn adds_a_patch(
  before: [Reading],
  after: [Reading],
  patch: [Reading],
  photo: Picture,
  x: Size,
  y: Size,
  is_flat: Bool,
) {
  require are_found(before, photo, x, y), is_flat == grain_model.is_trusted(photo, x, y)
  require patch == patch_readings(photo, x, y, photo.channels, none)
  require after == before + patch.map(reading => Reading { ..reading, is_flat })
  claim are_found(after, photo, x + 1, y)

  takes_a_verdict(photo, x, y, photo.channels, is_flat)
  prove every channel in 0..photo.channels {
    in_channel(after, channel) == Layer { photo, channel }.readings_before(x + 1, y)
  } by {
    has_one_reading(Layer { photo, channel }, x, y, photo.channels, is_flat)
  }
}

proof fn confirms_as_the_model(photo: Picture, curves: [Curve], x: Int, y: Int, channels: Int) {
  require grain_model.are_first_curves_of(curves, photo), 0 <= channels <= photo.channels

  patch = patch_readings(photo, x, y, channels, none)
  claim every each in patch { each.channel < channels }
  claim (any each in patch { curves[each.channel].has_band_of(each.brightness) })
    == any channel in 0..channels { Layer { photo, channel }.confirms(x, y) }

  if channels > 0 { confirms_as_the_model(photo, curves, x, y, channels - 1) }
}
