// Why an amount keeps rules 1 and 2, and is otherwise just what was asked for.
part of model

spec fn is_searched(photo: Picture, x: Int, y: Int, u: Int, v: Int) -> Bool {
  is_inside = 0 <= u < photo.width and 0 <= v < photo.height
  is_inside and (u - x).abs() <= search_radius and (v - y).abs() <= search_radius
}

spec fn Pixel.is_inside(self) -> Bool { 0 <= @x < @photo.width and 0 <= @y < @photo.height }

spec fn Pixel.has_area_between(self, channel: Int, low: Int, high: Int) -> Bool {
  every u in 0..@photo.width {
    every v in 0..@photo.height {
      if is_searched(@photo, @x, @y, u, v) { low <= stored(@photo, u, v, channel) <= high }
    }
  }
}

// The scaled change is at most half of a level off, and a half goes away from zero.
pub proof fn scales_to_the_nearest(own: Int, average: Int, amount: Int) {
  require amount >= 0

  (exact, found) = ((average - own) * amount, 100 * (scaled(own, average, amount) - own))
  claim (found - exact).abs() <= 50
  claim if (found - exact).abs() == 50 { found.abs() > exact.abs() }
}

// Rule 2: at any amount, a result is within any bounds that its search area is within.
pub proof fn blends_in_range(pixel: Pixel, amount: Int, channel: Int, low: Int, high: Int) {
  require pixel.is_inside(), pixel.has_area_between(channel, low, high)
  claim low <= pixel.cleaned(amount, channel) <= high

  blends_among_look_alikes(pixel, amount, channel, low, high)
}

spec fn Pixel.is_like(self, dx: Int, dy: Int) -> Bool {
  dx.abs() <= search_radius and dy.abs() <= search_radius and @distance_to(dx, dy) <= @limit()
}

// Nothing else is held back. A scaled level is saved as it is if it's between the levels of any two
// look-alikes, and otherwise goes as far as the nearer of them.
pub proof fn only_stops_out_of_range(
  pixel: Pixel,
  amount: Int,
  channel: Int,
  dark: (Int, Int),
  bright: (Int, Int),
) {
  require pixel.is_like(dark.0, dark.1), pixel.is_like(bright.0, bright.1)

  wanted = scaled(pixel.level_of(0, 0, channel), pixel.average(channel), amount)
  claim pixel.cleaned(amount, channel) <= max(wanted, pixel.level_of(dark.0, dark.1, channel))
  claim pixel.cleaned(amount, channel) >= min(wanted, pixel.level_of(bright.0, bright.1, channel))

  // The range takes in both of them.
  range_has(pixel, channel, search_area, dark.0, dark.1)
  range_has(pixel, channel, search_area, bright.0, bright.1)
}

// Rule 9: up to 100, a result goes from the photo's level to the filter's, and is never stopped.
pub proof fn blends_between(pixel: Pixel, amount: Int, channel: Int) {
  require pixel.is_inside(), 0 <= amount <= 100

  (own, average) = (stored(pixel.photo, pixel.x, pixel.y, channel), pixel.average(channel))
  found = pixel.cleaned(amount, channel)
  claim found == scaled(own, average, amount)
  claim min(own, average) <= found <= max(own, average)
  claim if amount == 0 { found == own }
  claim if amount == 100 { found == average }

  is_never_stopped(pixel, amount, channel)
}

pub proof fn is_never_stopped(pixel: Pixel, amount: Int, channel: Int) {
  require 0 <= amount <= 100

  (own, average) = (pixel.level_of(0, 0, channel), pixel.average(channel))
  claim pixel.cleaned(amount, channel) == scaled(own, average, amount)
  claim min(own, average) <= scaled(own, average, amount) <= max(own, average)

  Range { darkest, brightest } = pixel.range(channel, search_area)
  prove every dx in -search_radius..=search_radius {
    every dy in -search_radius..=search_radius {
      if pixel.is_like(dx, dy) { darkest <= pixel.level_of(dx, dy, channel) <= brightest }
    }
  } by {
    range_has(pixel, channel, search_area, dx, dy)
  }

  stays_among_look_alikes(pixel, channel, darkest, brightest)
}

proof fn range_has(pixel: Pixel, channel: Int, count: Int, dx: Int, dy: Int) {
  number = (dx + search_radius) * search_side + dy + search_radius

  require pixel.is_like(dx, dy), number < count

  range = pixel.range(channel, count)
  claim range.darkest <= pixel.level_of(dx, dy, channel) <= range.brightest

  if number < count - 1 { range_has(pixel, channel, count - 1, dx, dy) }
}

proof fn range_is_between(pixel: Pixel, channel: Int, count: Int, low: Int, high: Int) {
  require 0 <= count <= search_area, pixel.has_look_alikes_between(channel, low, high)

  range = pixel.range(channel, count)
  claim low <= range.darkest, range.brightest <= high

  if count > 0 { range_is_between(pixel, channel, count - 1, low, high) }
}

proof fn ranges_agree(a: Pixel, b: Pixel, channel: Int, count: Int) {
  require have_the_same_look_alikes(a, b, channel), 0 <= count <= search_area
  claim a.range(channel, count) == b.range(channel, count)

  prove a.is_like(0, 0)

  if count > 0 { ranges_agree(a, b, channel, count - 1) }
}

proof fn totals_agree(a: Pixel, b: Pixel, columns: Int, channel: Int) {
  require have_the_same_look_alikes(a, b, channel), 0 <= columns <= search_side
  claim a.total_weight(columns) == b.total_weight(columns)
  claim a.total_sum(columns, channel) == b.total_sum(columns, channel)

  if columns > 0 {
    totals_agree(a, b, columns - 1, channel)
    columns_agree(a, b, columns - 1 - search_radius, search_side, channel)
  }
}

proof fn columns_agree(a: Pixel, b: Pixel, dx: Int, rows: Int, channel: Int) {
  require have_the_same_look_alikes(a, b, channel),
    dx.abs() <= search_radius,
    0 <= rows <= search_side
  claim a.column_weight(dx, rows) == b.column_weight(dx, rows)
  claim a.column_sum(dx, rows, channel) == b.column_sum(dx, rows, channel)

  if rows > 0 {
    dy = rows - 1 - search_radius
    columns_agree(a, b, dx, rows - 1, channel)
    prove a.weight_of(dx, dy) == b.weight_of(dx, dy)
    prove a.weight_of(dx, dy) == 0 or a.level_of(dx, dy, channel) == b.level_of(dx, dy, channel)
  }
}
