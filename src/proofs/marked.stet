// Why only the pixels in the rectangles are measured, and all of their squares.
part of grain_model

proof fn are_from_marked_squares(layer: Layer, marked: [Rectangle], x: Int, y: Int) {
  require marked.size > 0, is_place(layer.photo, x, y)
  decreases (y, x)
  claim every each in layer.chosen_before(marked, x, y) {
    layer.has_marked_square(marked, each.brightness / band_width, each.grain)
  }

  if x > 0 {
    are_from_marked_squares(layer, marked, x - 1, y)
  } else if y > 0 {
    are_from_marked_squares(layer, marked, squares_along(layer.photo.width), y - 1)
  }
}

// Whether (x, y) is a square, the end of a row of them or the end of the last row.
spec fn is_place(photo: Picture, x: Int, y: Int) -> Bool {
  rows = squares_along(photo.height)
  0 <= x <= squares_along(photo.width) and 0 <= y <= rows and (x == 0 or y < rows)
}

// Square (u, v) is counted once (x, y) is past it.
proof fn counts_a_marked_square(layer: Layer, marked: [Rectangle], u: Int, v: Int, x: Int, y: Int) {
  require 0 <= layer.channel < 3, is_marked(marked, u, v), layer.grain(u, v) > 0
  require 0 <= u < squares_along(layer.photo.width), 0 <= v, is_place(layer.photo, x, y)
  require v < y or (v == y and u < x)
  decreases (y, x)
  claim usable_count(layer.chosen_before(marked, x, y), layer.brightness(u, v) / band_width) > 0

  if x > 0 {
    if (u, v) != (x - 1, y) { counts_a_marked_square(layer, marked, u, v, x - 1, y) }
  } else {
    counts_a_marked_square(layer, marked, u, v, squares_along(layer.photo.width), y - 1)
  }
}

proof fn chosen_agree(
  first: Picture,
  second: Picture,
  marked: [Rectangle],
  channel: Int,
  x: Int,
  y: Int,
) {
  require marked.size > 0, agree_within(first, second, marked), 0 <= channel < first.channels
  decreases (max(y, 0), max(x, 0))

  (a, b) = (Layer { photo: first, channel }, Layer { photo: second, channel })
  claim a.chosen_before(marked, x, y) == b.chosen_before(marked, x, y)

  if x > 0 {
    chosen_agree(first, second, marked, channel, x - 1, y)
    if is_marked(marked, x - 1, y) { readings_agree(a, b, x - 1, y) }
  } else if y > 0 {
    chosen_agree(first, second, marked, channel, squares_along(first.width), y - 1)
  }
}

// Whether two layers have the same levels in a square and all that its pairs reach.
spec fn agree_from(a: Layer, b: Layer, left: Int, top: Int) -> Bool {
  a.channel == b.channel
    and 0 <= a.channel < a.photo.channels
    and every y in top..top + square_side + reach {
      every x in left..left + square_side + reach { agree_at(a.photo, b.photo, x, y) }
    }
}

proof fn readings_agree(a: Layer, b: Layer, x: Int, y: Int) {
  require agree_from(a, b, x * square_side, y * square_side)
  claim a.reading(x, y, is_usable: true) == b.reading(x, y, is_usable: true)

  prove every kind in 0..of_levels + 1 { a.total(kind, x, y) == b.total(kind, x, y) } by {
    totals_agree(a, b, kind, x * square_side, y * square_side, square_side)
  }
}

proof fn totals_agree(a: Layer, b: Layer, kind: Int, left: Int, top: Int, columns: Int) {
  require agree_from(a, b, left, top), 0 <= columns <= square_side
  claim a.columns_total(kind, left, top, columns) == b.columns_total(kind, left, top, columns)

  if columns > 0 {
    totals_agree(a, b, kind, left, top, columns - 1)
    columns_agree(a, b, kind, left, top, left + columns - 1, square_side)
  }
}

proof fn columns_agree(a: Layer, b: Layer, kind: Int, left: Int, top: Int, x: Int, rows: Int) {
  require agree_from(a, b, left, top), left <= x < left + square_side, 0 <= rows <= square_side
  claim a.column_total(kind, x, top, rows) == b.column_total(kind, x, top, rows)

  if rows > 0 {
    columns_agree(a, b, kind, left, top, x, rows - 1)
    y = top + rows - 1
    if 0 <= kind < pairs.size {
      ((x1, y1), (x2, y2)) = pairs[kind]
      prove agree_at(a.photo, b.photo, x + x1, y + y1)
      prove agree_at(a.photo, b.photo, x + x2, y + y2)
    }

    prove a.term(kind, x, y) == b.term(kind, x, y)
  }
}
