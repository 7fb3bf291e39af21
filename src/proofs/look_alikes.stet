// Why a pixel's average and its range depend on its look-alikes alone. filter_rules.stet builds on
// these.
part of model

proof fn unlike_patches_weigh_nothing(pixel: Pixel, dx: Int, dy: Int) {
  require pixel.distance_to(dx, dy) > pixel.limit()
  claim pixel.weight_of(dx, dy) == 0
}

proof fn average_is_between(pixel: Pixel, channel: Int, low: Int, high: Int) {
  require pixel.has_look_alikes_between(channel, low, high)
  claim low <= pixel.average(channel) <= high

  total_is_between(pixel, search_side, channel, low, high)
}

proof fn total_is_between(pixel: Pixel, columns: Int, channel: Int, low: Int, high: Int) {
  require 0 <= columns <= search_side, pixel.has_look_alikes_between(channel, low, high)

  total = pixel.total_weight(columns)
  claim low * total <= pixel.total_sum(columns, channel) <= high * total

  if columns > 0 {
    total_is_between(pixel, columns - 1, channel, low, high)
    column_is_between(pixel, columns - 1 - search_radius, search_side, channel, low, high)
  }
}

proof fn column_is_between(pixel: Pixel, dx: Int, rows: Int, channel: Int, low: Int, high: Int) {
  require -search_radius <= dx <= search_radius, 0 <= rows <= search_side
  require pixel.has_look_alikes_between(channel, low, high)

  total = pixel.column_weight(dx, rows)
  claim low * total <= pixel.column_sum(dx, rows, channel) <= high * total

  if rows > 0 {
    dy = rows - 1 - search_radius
    column_is_between(pixel, dx, rows - 1, channel, low, high)
    if pixel.distance_to(dx, dy) > pixel.limit() { unlike_patches_weigh_nothing(pixel, dx, dy) }
  }
}

// Up to an amount of 100 the range never matters, so the fast filter doesn't work it out.
pub proof fn is_never_stopped(pixel: Pixel, amount: Int, channel: Int) {
  require 0 <= amount <= 100

  (own, average) = (pixel.level_of(0, 0, channel), pixel.average(channel))
  claim pixel.cleaned(amount, channel) == scaled(own, average, amount)
  claim min(own, average) <= scaled(own, average, amount) <= max(own, average)

  Range { darkest, brightest } = pixel.range(channel, search_area)
  prove every dx in -search_radius..=search_radius {
    every dy in -search_radius..=search_radius {
      if pixel.is_like(dx, dy) { darkest <= pixel.level_of(dx, dy, channel) <= brightest }
    }
  } by {
    range_has(pixel, channel, search_area, dx, dy)
  }

  average_is_between(pixel, channel, darkest, brightest)
}

proof fn range_has(pixel: Pixel, channel: Int, count: Int, dx: Int, dy: Int) {
  number = (dx + search_radius) * search_side + dy + search_radius

  require pixel.is_like(dx, dy), number < count

  range = pixel.range(channel, count)
  claim range.darkest <= pixel.level_of(dx, dy, channel) <= range.brightest

  if number < count - 1 { range_has(pixel, channel, count - 1, dx, dy) }
}

proof fn range_is_between(pixel: Pixel, channel: Int, count: Int, low: Int, high: Int) {
  require 0 <= count <= search_area, pixel.has_look_alikes_between(channel, low, high)

  range = pixel.range(channel, count)
  claim low <= range.darkest, range.brightest <= high

  if count > 0 { range_is_between(pixel, channel, count - 1, low, high) }
}

proof fn ranges_agree(a: Pixel, b: Pixel, channel: Int, count: Int) {
  require have_the_same_look_alikes(a, b, channel), 0 <= count <= search_area
  claim a.range(channel, count) == b.range(channel, count)

  prove a.is_like(0, 0)

  if count > 0 { ranges_agree(a, b, channel, count - 1) }
}

proof fn totals_agree(a: Pixel, b: Pixel, columns: Int, channel: Int) {
  require have_the_same_look_alikes(a, b, channel), 0 <= columns <= search_side
  claim a.total_weight(columns) == b.total_weight(columns)
  claim a.total_sum(columns, channel) == b.total_sum(columns, channel)

  if columns > 0 {
    totals_agree(a, b, columns - 1, channel)
    columns_agree(a, b, columns - 1 - search_radius, search_side, channel)
  }
}

proof fn columns_agree(a: Pixel, b: Pixel, dx: Int, rows: Int, channel: Int) {
  require have_the_same_look_alikes(a, b, channel),
    dx.abs() <= search_radius,
    0 <= rows <= search_side
  claim a.column_weight(dx, rows) == b.column_weight(dx, rows)
  claim a.column_sum(dx, rows, channel) == b.column_sum(dx, rows, channel)

  if rows > 0 {
    dy = rows - 1 - search_radius
    columns_agree(a, b, dx, rows - 1, channel)
    prove a.weight_of(dx, dy) == b.weight_of(dx, dy)
    prove a.weight_of(dx, dy) == 0 or a.level_of(dx, dy, channel) == b.level_of(dx, dy, channel)
  }
}
