// Makes less or more of the filter's change to each sample.
import ./matching { search_radius, search_side }
import ./model { Range }
import ./picture { Picture }

// A percentage of the filter's change.
pub type Amount = Int where 0 <= it <= 200
pub const full_amount = 100

// Scales the change from `before` to each filtered level.
pub simd fn scale(before: [u8], amount: Amount, edit levels: [u8]) {
  require before.size == levels.size
  claim every i, level in levels {
    level == model.scaled(before[i], old levels[i], amount).clamp(0, 255)
  }

  for i in 0..levels.size {
    (own, filtered) = (u16(before[i]), u16(levels[i]))
    size = ((max(own, filtered) - min(own, filtered)) * u16(amount) + 50) / 100
    levels[i] = u8(if filtered < own { own.saturating_sub(size) } else { min(own + size, 255) })
  }
}

// Stops each level at the darkest or the brightest in its search area. `strip` has whole rows of
// the result, from `top` on.
pub fn keep_in_range(photo: Picture, top: Size, edit strip: [u8]) {
  require strip.size % (photo.width * photo.channels) == 0
  claim every i, level in strip {
    level == model.range_from(photo, top, i).nearest(old strip[i])
  }

  row_size = photo.width * photo.channels
  for y in 0..strip.size / row_size {
    invariant every i, level in strip {
      level
        == if i < y * row_size {
          model.range_from(photo, top, i).nearest(old strip[i])
        } else {
          Int(old strip[i])
        }
    }

    areas = area_ranges(photo, top + y)
    prove every i in y * row_size..(y + 1) * row_size {
      areas.at(i - y * row_size) == model.range_from(photo, top, i)
    } by {
      model.ranges_by_row(photo, top, y, i - y * row_size)
    }

    areas.stop(edit strip[y * row_size..(y + 1) * row_size])
  }
}

// A range of levels for each sample of a row.
type Ranges { darkest: List<u8>, brightest: List<u8> }
  claim @darkest.size == @brightest.size

spec fn Ranges.at(self, i: Int) -> Range {
  Range { darkest: @darkest.get(i) else 255, brightest: @brightest.get(i) else 0 }
}

fn Ranges.empty(size: Size) -> Ranges {
  Ranges { darkest: List.filled(size, u8(255)), brightest: List.filled(size, u8(0)) }
}

// Widens the ranges from `start` on, so that each takes in one of those that are given.
simd fn Ranges.widen(edit self, start: Size, darkest: [u8], brightest: [u8]) {
  require darkest.size == brightest.size, start + darkest.size <= @darkest.size
  claim @darkest.size == old @darkest.size
  claim every i, level in @darkest {
    level
      == if start <= i < start + darkest.size {
        min(old @darkest[i], darkest[i - start])
      } else {
        old @darkest[i]
      }
  }

  claim every i, level in @brightest {
    level
      == if start <= i < start + darkest.size {
        max(old @brightest[i], brightest[i - start])
      } else {
        old @brightest[i]
      }
  }

  for i in 0..darkest.size {
    @darkest[start + i] = min(@darkest[start + i], darkest[i])
    @brightest[start + i] = max(@brightest[start + i], brightest[i])
  }
}

simd fn Ranges.stop(self, edit levels: [u8]) {
  require levels.size == @darkest.size
  claim every i, level in levels { level == @at(i).nearest(old levels[i]) }

  for i in 0..levels.size { levels[i] = min(max(levels[i], @darkest[i]), @brightest[i]) }
}

// The range of each column of row `y`'s search areas. Those beyond the photo's sides are empty.
fn column_ranges(photo: Picture, y: Size) -> Ranges {
  claim result.darkest.size == (photo.width + 2 * search_radius) * photo.channels
  claim are_columns(result, photo, y, search_side)

  var columns = Ranges.empty((photo.width + 2 * search_radius) * photo.channels)
  for rows in 0..search_side {
    // Each column has taken in its first `rows`.
    invariant columns.darkest.size == (photo.width + 2 * search_radius) * photo.channels
    invariant are_columns(columns, photo, y, rows)

    v = y + rows - search_radius
    if 0 <= v < photo.height {
      columns.widen(search_radius * photo.channels, photo.row(v), photo.row(v))
    }
  }

  columns
}

spec fn are_columns(found: Ranges, photo: Picture, y: Int, rows: Int) -> Bool {
  every i in 0..found.darkest.size {
    found.at(i)
      == model.column_range(photo, i / photo.channels - search_radius, y, i % photo.channels, rows)
  }
}

spec fn are_areas(found: Ranges, photo: Picture, y: Int, columns: Int) -> Bool {
  found.darkest.size == photo.width * photo.channels and every i in 0..found.darkest.size {
    found.at(i) == model.area_range(photo, i / photo.channels, y, i % photo.channels, columns)
  }
}

fn area_ranges(photo: Picture, y: Size) -> Ranges {
  claim are_areas(result, photo, y, search_side)

  row_size = photo.width * photo.channels
  columns = column_ranges(photo, y)
  var areas = Ranges.empty(row_size)
  for done in 0..search_side {
    invariant are_areas(areas, photo, y, done)

    start = done * photo.channels
    areas.widen(0, columns.darkest[start..][..row_size], columns.brightest[start..][..row_size])
  }

  areas
}

test "every change is scaled to the nearest level, as far as black or white" {
  before = List.filled_by(256 * 256, i => u8(i / 256))
  var levels = List.filled_by(256 * 256, i => u8(i % 256))
  amount = each(0, 1, 50, 70, 100, 130, 200)
  scale(before, amount, edit levels)
  for i, level in levels {
    change = F64((i % 256 - i / 256) * amount) / 100.0
    expect level == (F64(i / 256) + change.round()).to_int_clamped(0, 255)
  }
}
