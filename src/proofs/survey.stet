// Why the vectors' sums over a square are the model's totals.
part of survey

// Where a plane was cut from. x and y count squares.
spec data Crop { layer: Layer, x: Int, y: Int }

// The first `count` levels of a row, apart from any that are past the photo's edge.
spec fn has_row(levels: [u8; plane_width], crop: Crop, y: Int, count: Int) -> Bool {
  every x, level in levels {
    if x < count and crop.x * square_side + x < crop.layer.photo.width {
      level == crop.layer.level(crop.x * square_side + x, crop.y * square_side + y)
    }
  }
}

spec fn has_rows(plane: Plane, crop: Crop, count: Int) -> Bool {
  every y, levels in plane {
    if y < count { has_row(levels, crop, y, plane_width) }
  }
}

inline spec fn crop_of(photo: Picture, channel: Int, x: Int, y: Int) -> Crop {
  Crop { layer: Layer { photo, channel }, x, y }
}

spec fn level_at(plane: Plane, x: Int, y: Int) -> Int {
  opaque

  claim 0 <= result <= 255

  if 0 <= y < plane.size and 0 <= x < plane_width { plane[y][x] } else { 0 }
}

// These two add up four columns from x on, above row y.
spec fn levels_above(plane: Plane, x: Int, y: Int) -> Int {
  claim 0 <= result <= 4 * 255 * max(y, 0)

  if y <= 0 { return 0 }
  levels_above(plane, x, y - 1)
    + level_at(plane, x, y - 1)
    + level_at(plane, x + 1, y - 1)
    + level_at(plane, x + 2, y - 1)
    + level_at(plane, x + 3, y - 1)
}

spec fn smaller_above(plane: Plane, kind: Int, x: Int, y: Int) -> Int {
  claim 0 <= result <= 4 * 255 * max(y, 0)

  if y <= 0 { return 0 }
  smaller_above(plane, kind, x, y - 1)
    + smaller_at(plane, kind, x, y - 1)
    + smaller_at(plane, kind, x + 1, y - 1)
    + smaller_at(plane, kind, x + 2, y - 1)
    + smaller_at(plane, kind, x + 3, y - 1)
}

spec fn smaller_at(plane: Plane, kind: Int, x: Int, y: Int) -> Int {
  opaque

  claim 0 <= result <= 255

  if not 0 <= kind < pairs.size { return 0 }
  ((x1, y1), (x2, y2)) = pairs[kind]
  min(level_at(plane, x + x1, y + y1), level_at(plane, x + x2, y + y2))
}

spec fn has_levels_above(sums: Sums, plane: Plane, left: Int, y: Int) -> Bool {
  every k, sum in sums { sum == levels_above(plane, left + 4 * k, y) }
}

// Four columns of a pair's differences, once the ends that are less than `moved` to the right have
// been added.
spec fn quarter_so_far(plane: Plane, kind: Int, x: Int, rows: Int, moved: Int) -> Int {
  if not 0 <= kind < pairs.size {
    return if moved > 0 { levels_above(plane, x, rows) } else { 0 }
  }

  ((x1, y1), (x2, y2)) = pairs[kind]
  first = if x1 < moved {
    levels_above(plane, x + x1, y1 + rows) - levels_above(plane, x + x1, y1)
  } else {
    0
  }

  second = if x2 < moved {
    levels_above(plane, x + x2, y2 + rows) - levels_above(plane, x + x2, y2)
  } else {
    0
  }

  first + second - 2 * smaller_above(plane, kind, x, rows)
}

spec fn has_quarters(
  sums: Sums,
  plane: Plane,
  kind: Int,
  left: Int,
  rows: Int,
  moved: Int,
) -> Bool {
  opaque

  every k, sum in sums {
    sum == quarter_so_far(plane, kind, left + 4 * k, rows, moved)
  }
}

spec fn adds_ends(before: Sums, after: Sums, above: Above, kind: Int, x: Int) -> Bool {
  require 0 <= kind < pairs.size

  ((x1, y1), (x2, y2)) = pairs[kind]
  every k in 0..lanes / 2 {
    first: i32 = if x1 == x { above[y1 + square_side][k] -% above[y1][k] } else { 0 }
    second: i32 = if x2 == x { above[y2 + square_side][k] -% above[y2][k] } else { 0 }
    after[k] == before[k] +% first +% second
  }
}

proof fn has_ends_added(
  before: Sums,
  after: Sums,
  above: Above,
  plane: Plane,
  kind: Int,
  left: Int,
  x: Int,
) {
  require 0 <= kind < pairs.size, adds_ends(before, after, above, kind, x)
  require has_quarters(before, plane, kind, left, square_side, x)
  require every y, sums in above { has_levels_above(sums, plane, left + x, y) }
  claim has_quarters(after, plane, kind, left, square_side, x + 1)
}

spec fn quarter(plane: Plane, kind: Int, number: Int) -> Int {
  opaque

  quarter_so_far(plane, kind, 4 * number, square_side, reach + 1)
}

proof fn is_a_term(plane: Plane, crop: Crop, kind: Int, x: Int, y: Int) {
  require has_rows(plane, crop, plane.size),
    0 <= kind <= of_levels,
    0 <= x < group_width,
    0 <= y < square_side
  require crop.x * square_side + x + reach < crop.layer.photo.width

  term = crop.layer.term(kind, crop.x * square_side + x, crop.y * square_side + y)
  claim if kind == of_levels {
    term == level_at(plane, x, y)
  } else {
    ((x1, y1), (x2, y2)) = pairs[kind]
    term
      == level_at(plane, x + x1, y + y1)
        + level_at(plane, x + x2, y + y2)
        - 2 * smaller_at(plane, kind, x, y)
  }
}

proof fn is_four_columns(plane: Plane, crop: Crop, kind: Int, x: Int, rows: Int) {
  require has_rows(plane, crop, plane.size),
    0 <= kind <= of_levels,
    0 <= x <= group_width - 4,
    0 <= rows <= square_side

  (layer, left, top) = (crop.layer, crop.x * square_side + x, crop.y * square_side)

  require left + 4 + reach <= layer.photo.width

  claim quarter_so_far(plane, kind, x, rows, reach + 1)
    == layer.column_total(kind, left, top, rows)
      + layer.column_total(kind, left + 1, top, rows)
      + layer.column_total(kind, left + 2, top, rows)
      + layer.column_total(kind, left + 3, top, rows)

  if rows > 0 {
    is_four_columns(plane, crop, kind, x, rows - 1)
    is_a_term(plane, crop, kind, x, rows - 1)
    is_a_term(plane, crop, kind, x + 1, rows - 1)
    is_a_term(plane, crop, kind, x + 2, rows - 1)
    is_a_term(plane, crop, kind, x + 3, rows - 1)
  }
}

proof fn adds_a_quarter(plane: Plane, crop: Crop, kind: Int, k: Int, part: Int) {
  require has_rows(plane, crop, plane.size),
    0 <= kind <= of_levels,
    0 <= k < group_size,
    0 <= part < 4
  require 0 <= crop.x, crop.x + k < squares_along(crop.layer.photo.width)

  (left, top) = ((crop.x + k) * square_side, crop.y * square_side)
  claim crop.layer.columns_total(kind, left, top, 4 * part + 4)
    == crop.layer.columns_total(kind, left, top, 4 * part) + quarter(plane, kind, 4 * k + part)

  is_four_columns(plane, crop, kind, 4 * (4 * k + part), square_side)
}

proof fn is_a_total(plane: Plane, crop: Crop, kind: Int, k: Int) {
  require has_rows(plane, crop, plane.size), 0 <= kind <= of_levels, 0 <= k < group_size
  require 0 <= crop.x, crop.x + k < squares_along(crop.layer.photo.width)
  claim crop.layer.total(kind, crop.x + k, crop.y)
    == quarter(plane, kind, 4 * k)
      + quarter(plane, kind, 4 * k + 1)
      + quarter(plane, kind, 4 * k + 2)
      + quarter(plane, kind, 4 * k + 3)

  adds_a_quarter(plane, crop, kind, k, 0)
  adds_a_quarter(plane, crop, kind, k, 1)
  adds_a_quarter(plane, crop, kind, k, 2)
  adds_a_quarter(plane, crop, kind, k, 3)
}

// The least and the most of a square's first few totals.
spec fn least_of(layer: Layer, x: Int, y: Int, kinds: Int) -> Int {
  claim every kind in 0..kinds { result <= layer.total(kind, x, y) }
  claim kinds <= 0 or any kind in 0..kinds { result == layer.total(kind, x, y) }

  if kinds <= 0 {
    i32.max_value()
  } else {
    min(least_of(layer, x, y, kinds - 1), layer.total(kinds - 1, x, y))
  }
}

spec fn most_of(layer: Layer, x: Int, y: Int, kinds: Int) -> Int {
  claim every kind in 0..kinds { result >= layer.total(kind, x, y) }
  claim kinds <= 0 or any kind in 0..kinds { result == layer.total(kind, x, y) }

  if kinds <= 0 {
    0
  } else {
    max(most_of(layer, x, y, kinds - 1), layer.total(kinds - 1, x, y))
  }
}

inline spec fn has_tallies(
  all: Int,
  least: Int,
  most: Int,
  layer: Layer,
  x: Int,
  y: Int,
  kinds: Int,
) -> Bool {
  all == layer.pairs_total(x, y, kinds)
    and least == least_of(layer, x, y, kinds)
    and most == most_of(layer, x, y, kinds)
}

proof fn extremes_decide(layer: Layer, x: Int, y: Int) {
  claim layer.is_even(x, y)
    == (most_of(layer, x, y, measured_pairs) * 100
        <= least_of(layer, x, y, measured_pairs) * (100 + max_spread_percent)
      and not flat.is_repeat(
        least_of(layer, x, y, pairs.size),
        layer.pairs_total(x, y, measured_pairs),
      ))
}

// A row of squares is the same in a part of the photo as it is in the whole.
pub proof fn is_a_row_of_the_whole(
  squares: [Square],
  part: Picture,
  photo: Picture,
  first: Int,
  y: Int,
) {
  require part.is_part_of(photo, first * square_side),
    0 <= y < squares_along(part.height),
    is_row(squares, part, y)
  claim is_row(squares, photo, first + y)

  prove every x, square in squares { square.is_at(photo, x, first + y, photo.channels) } by {
    prove every channel in 0..photo.channels {
      (a, b) = (Layer { photo: part, channel }, Layer { photo, channel })
      a.grain(x, y) == b.grain(x, first + y)
        and a.brightness(x, y) == b.brightness(x, first + y)
        and a.is_even(x, y) == b.is_even(x, first + y)
    } by {
      squares_agree(Layer { photo: part, channel }, Layer { photo, channel }, first, x, y)
    }
  }
}

spec fn is_layer_of_part(a: Layer, b: Layer, first: Int) -> Bool {
  a.photo.is_part_of(b.photo, first * square_side)
    and a.channel == b.channel
    and 0 <= a.channel < a.photo.channels
}

proof fn squares_agree(a: Layer, b: Layer, first: Int, x: Int, y: Int) {
  require is_layer_of_part(a, b, first),
    0 <= x < squares_along(a.photo.width),
    0 <= y < squares_along(a.photo.height)
  claim a.grain(x, y) == b.grain(x, first + y), a.brightness(x, y) == b.brightness(x, first + y)
  claim a.is_even(x, y) == b.is_even(x, first + y)

  prove every kind in 0..of_levels + 1 { a.total(kind, x, y) == b.total(kind, x, first + y) } by {
    totals_agree(a, b, first, kind, x * square_side, y, square_side)
  }
}

proof fn totals_agree(a: Layer, b: Layer, first: Int, kind: Int, left: Int, y: Int, columns: Int) {
  require is_layer_of_part(a, b, first), 0 <= y < squares_along(a.photo.height)
  require 0 <= left, 0 <= columns, left + columns + reach <= a.photo.width
  claim a.columns_total(kind, left, y * square_side, columns)
    == b.columns_total(kind, left, (first + y) * square_side, columns)

  if columns > 0 {
    totals_agree(a, b, first, kind, left, y, columns - 1)
    columns_agree(a, b, first, kind, left + columns - 1, y, square_side)
  }
}

proof fn columns_agree(a: Layer, b: Layer, first: Int, kind: Int, x: Int, y: Int, rows: Int) {
  require is_layer_of_part(a, b, first), 0 <= y < squares_along(a.photo.height)
  require 0 <= x < a.photo.width - reach, 0 <= rows <= square_side
  claim a.column_total(kind, x, y * square_side, rows)
    == b.column_total(kind, x, (first + y) * square_side, rows)

  if rows > 0 {
    columns_agree(a, b, first, kind, x, y, rows - 1)
    v = y * square_side + rows - 1
    levels_agree(a, b, first, x, v)
  }
}

proof fn levels_agree(a: Layer, b: Layer, first: Int, x: Int, y: Int) {
  require is_layer_of_part(a, b, first), 0 <= x < a.photo.width, 0 <= y < a.photo.height
  claim a.level(x, y) == b.level(x, first * square_side + y)
}
