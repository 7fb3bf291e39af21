// Why an amount keeps rule 2, and is otherwise just what was asked for.
part of model

spec fn is_searched(photo: Picture, x: Int, y: Int, u: Int, v: Int) -> Bool {
  is_inside = 0 <= u < photo.width and 0 <= v < photo.height
  is_inside and (u - x).abs() <= search_radius and (v - y).abs() <= search_radius
}

spec fn Pixel.is_inside(self) -> Bool { 0 <= @x < @photo.width and 0 <= @y < @photo.height }

spec fn Pixel.range(self, channel: Int) -> Range {
  area_range(@photo, @x, @y, channel, search_side)
}

spec fn Pixel.has_area_between(self, channel: Int, low: Int, high: Int) -> Bool {
  every u in 0..@photo.width {
    every v in 0..@photo.height {
      if is_searched(@photo, @x, @y, u, v) { low <= stored(@photo, u, v, channel) <= high }
    }
  }
}

// The scaled change is at most half of a level off, and a half goes away from zero.
pub proof fn scales_to_the_nearest(own: Int, filtered: Int, amount: Int) {
  require amount >= 0

  (exact, found) = ((filtered - own) * amount, 100 * (scaled(own, filtered, amount) - own))
  claim (found - exact).abs() <= 50
  claim if (found - exact).abs() == 50 { found.abs() > exact.abs() }
}

// Rule 2: at any amount, a result is within any bounds that its search area is within.
pub proof fn blends_in_range(pixel: Pixel, amount: Int, channel: Int, low: Int, high: Int) {
  require pixel.is_inside(), pixel.has_area_between(channel, low, high)
  claim low <= pixel.blended(amount, channel) <= high

  area_is_between(pixel, channel, search_side, low, high)
  area_has(pixel.photo, pixel.x, pixel.y, channel, search_side, pixel.x, pixel.y)
}

// And that holds nothing else back. A scaled level is saved as it is if it's between any two
// levels of its search area.
pub proof fn only_stops_out_of_range(
  pixel: Pixel,
  amount: Int,
  channel: Int,
  dark: (Int, Int),
  bright: (Int, Int),
) {
  (photo, x, y) = (pixel.photo, pixel.x, pixel.y)
  wanted = scaled(pixel.level_of(0, 0, channel), pixel.cleaned(channel), amount)

  require is_searched(photo, x, y, dark.0, dark.1), is_searched(photo, x, y, bright.0, bright.1)
  require stored(photo, dark.0, dark.1, channel)
    <= wanted
    <= stored(photo, bright.0, bright.1, channel)

  claim pixel.blended(amount, channel) == wanted

  area_has(photo, x, y, channel, search_side, dark.0, dark.1)
  area_has(photo, x, y, channel, search_side, bright.0, bright.1)
}

// Rule 9: up to 100, a result goes from the photo's level to the filter's, and is never stopped.
pub proof fn blends_between(pixel: Pixel, amount: Int, channel: Int) {
  require pixel.is_inside(), 0 <= amount <= 100

  (own, filtered) = (stored(pixel.photo, pixel.x, pixel.y, channel), pixel.cleaned(channel))
  found = pixel.blended(amount, channel)
  claim found == scaled(own, filtered, amount)
  claim min(own, filtered) <= found <= max(own, filtered)
  claim if amount == 0 { found == own }
  claim if amount == 100 { found == filtered }

  Range { darkest, brightest } = pixel.range(channel)
  prove pixel.has_area_between(channel, darkest, brightest) by {
    prove every u in 0..pixel.photo.width {
      every v in 0..pixel.photo.height {
        if is_searched(pixel.photo, pixel.x, pixel.y, u, v) {
          darkest <= stored(pixel.photo, u, v, channel) <= brightest
        }
      }
    } by {
      area_has(pixel.photo, pixel.x, pixel.y, channel, search_side, u, v)
    }
  }

  stays_in_range(pixel, channel, darkest, brightest)
  prove pixel.level_of(0, 0, channel) == own
  prove min(own, filtered) <= scaled(own, filtered, amount) <= max(own, filtered)
}

// The range of a sample's search area, by an index that counts from the start of row `top`.
pub spec fn range_from(photo: Picture, top: Int, index: Int) -> Range {
  opaque

  claim 0 <= result.darkest <= 255, 0 <= result.brightest <= 255

  (x, y) = (index / photo.channels % photo.width, top + index / photo.channels / photo.width)
  area_range(photo, x, y, index % photo.channels, search_side)
}

pub proof fn ranges_by_row(photo: Picture, top: Int, y: Int, i: Int) {
  row_size = photo.width * photo.channels

  require y >= 0, 0 <= i < row_size

  claim range_from(photo, top, y * row_size + i)
    == area_range(photo, i / photo.channels, top + y, i % photo.channels, search_side)

  index = y * row_size + i
  prove index / photo.channels == y * photo.width + i / photo.channels
    and index % photo.channels == i % photo.channels
}

// How the fast code gets to a saved level: it only scales if it isn't at 100, and only stops above.
pub proof fn blends_in_steps(
  photo: Picture,
  tolerances: Tolerances,
  amount: Int,
  top: Int,
  index: Int,
) {
  whole = top * photo.width * photo.channels + index

  require amount >= 0, top >= 0, index >= 0, whole < photo.samples.size

  filtered = cleaned_from(photo, tolerances, top, index)
  wanted = scaled(photo.samples[whole], filtered, amount).clamp(0, 255)
  claim blended_from(photo, tolerances, amount, top, index)
    == if amount == 100 {
      filtered
    } else if amount < 100 {
      wanted
    } else {
      range_from(photo, top, index).nearest(wanted)
    }

  (x, y) = (index / photo.channels % photo.width, top + index / photo.channels / photo.width)
  (pixel, channel) = (Pixel { photo, tolerances, x, y }, index % photo.channels)
  prove pixel.level_of(0, 0, channel) == photo.samples[whole]
  if amount <= 100 { blends_between(pixel, amount, channel) }
}

pub proof fn area_has(photo: Picture, x: Int, y: Int, channel: Int, columns: Int, u: Int, v: Int) {
  require is_searched(photo, x, y, u, v), u < x - search_radius + columns

  range = area_range(photo, x, y, channel, columns)
  claim range.darkest <= stored(photo, u, v, channel) <= range.brightest

  if u < x - search_radius + columns - 1 { area_has(photo, x, y, channel, columns - 1, u, v) }
}

spec fn Range.is_between(self, low: Int, high: Int) -> Bool {
  min(low, 255) <= @darkest and @brightest <= max(high, 0)
}

proof fn area_is_between(pixel: Pixel, channel: Int, columns: Int, low: Int, high: Int) {
  require 0 <= columns <= search_side, pixel.has_area_between(channel, low, high)
  claim area_range(pixel.photo, pixel.x, pixel.y, channel, columns).is_between(low, high)

  if columns > 0 {
    area_is_between(pixel, channel, columns - 1, low, high)
    column_range_is_between(
      pixel,
      pixel.x + columns - 1 - search_radius,
      channel,
      search_side,
      low,
      high,
    )
  }
}

proof fn column_range_is_between(
  pixel: Pixel,
  u: Int,
  channel: Int,
  rows: Int,
  low: Int,
  high: Int,
) {
  require (u - pixel.x).abs() <= search_radius, 0 <= rows <= search_side
  require pixel.has_area_between(channel, low, high)
  claim column_range(pixel.photo, u, pixel.y, channel, rows).is_between(low, high)

  if rows > 0 {
    column_range_is_between(pixel, u, channel, rows - 1, low, high)
  }
}
