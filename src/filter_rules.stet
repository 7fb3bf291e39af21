// What the owner is promised about each level of the cleaned picture, with the numbers that
// NOTES.md gives the rules. A look-alike is a neighbor whose patch is within the noise limit.
part of model

// Rule 1: at any amount, it makes no difference what's in the patches that are over the limit.
pub proof fn unlike_patches_change_nothing(a: Pixel, b: Pixel, amount: Int, channel: Int) {
  require have_the_same_look_alikes(a, b, channel)
  claim a.cleaned(amount, channel) == b.cleaned(amount, channel)

  totals_agree(a, b, search_side, channel)
  ranges_agree(a, b, channel, search_area)
  prove a.is_like(0, 0)
  prove a.average(channel) == b.average(channel)
}

// Nothing leaks across an edge: a level is within any bounds that its look-alikes are within.
pub proof fn stays_among_look_alikes(pixel: Pixel, amount: Int, channel: Int, low: Int, high: Int) {
  require pixel.has_look_alikes_between(channel, low, high)
  claim low <= pixel.cleaned(amount, channel) <= high

  range_is_between(pixel, channel, search_area, low, high)
}

// Rule 2: at any amount, a level is within any bounds that its search area is within.
pub proof fn stays_in_search_area(pixel: Pixel, amount: Int, channel: Int, low: Int, high: Int) {
  require pixel.is_inside(), pixel.has_search_area_between(channel, low, high)
  claim low <= pixel.cleaned(amount, channel) <= high

  stays_among_look_alikes(pixel, amount, channel, low, high)
}

// Rule 9: up to 100, a level goes from the photo's to the filter's average, and is never stopped.
pub proof fn stays_between_photo_and_average(pixel: Pixel, amount: Int, channel: Int) {
  require pixel.is_inside(), 0 <= amount <= 100

  (own, average) = (stored(pixel.photo, pixel.x, pixel.y, channel), pixel.average(channel))
  found = pixel.cleaned(amount, channel)
  claim found == scaled(own, average, amount)
  claim min(own, average) <= found <= max(own, average)
  claim if amount == 0 { found == own }
  claim if amount == 100 { found == average }

  is_never_stopped(pixel, amount, channel)
}

// The scaled change is at most half of a level off, and a half goes away from zero.
pub proof fn scales_to_the_nearest(own: Int, average: Int, amount: Int) {
  require amount >= 0

  (exact, found) = ((average - own) * amount, 100 * (scaled(own, average, amount) - own))
  claim (found - exact).abs() <= 50
  claim if (found - exact).abs() == 50 { found.abs() > exact.abs() }
}

// Nothing else is held back. A scaled level is saved as it is if it's between the levels of any two
// look-alikes, and otherwise goes as far as the nearer of them.
pub proof fn only_stops_out_of_range(
  pixel: Pixel,
  amount: Int,
  channel: Int,
  dark: (Int, Int),
  bright: (Int, Int),
) {
  require pixel.is_like(dark.0, dark.1), pixel.is_like(bright.0, bright.1)

  wanted = scaled(pixel.level_of(0, 0, channel), pixel.average(channel), amount)
  claim pixel.cleaned(amount, channel) <= max(wanted, pixel.level_of(dark.0, dark.1, channel))
  claim pixel.cleaned(amount, channel) >= min(wanted, pixel.level_of(bright.0, bright.1, channel))

  // The range takes in both of them.
  range_has(pixel, channel, search_area, dark.0, dark.1)
  range_has(pixel, channel, search_area, bright.0, bright.1)
}

// If nothing is tolerated, nothing changes.
pub proof fn no_tolerance_changes_nothing(pixel: Pixel, amount: Int, channel: Int) {
  require 0 <= channel < pixel.photo.channels
  require every row in pixel.tolerances {
    every tolerance in row { tolerance == 0 }
  }

  own = pixel.level_of(0, 0, channel)
  claim pixel.cleaned(amount, channel) == own

  prove pixel.limit() == 0
  stays_among_look_alikes(pixel, amount, channel, own, own)
}

// The rest of this file defines the terms that those claims use.

spec fn Pixel.is_inside(self) -> Bool { 0 <= @x < @photo.width and 0 <= @y < @photo.height }

spec fn Pixel.is_like(self, dx: Int, dy: Int) -> Bool {
  dx.abs() <= search_radius and dy.abs() <= search_radius and @distance_to(dx, dy) <= @limit()
}

// Whether each neighbor is over the noise limit of both pixels, or is just the same for both.
spec fn have_the_same_look_alikes(a: Pixel, b: Pixel, channel: Int) -> Bool {
  a.limit() == b.limit() and every dx in -search_radius..=search_radius {
    every dy in -search_radius..=search_radius {
      if a.distance_to(dx, dy) <= a.limit() or b.distance_to(dx, dy) <= b.limit() {
        a.distance_to(dx, dy) == b.distance_to(dx, dy)
          and a.level_of(dx, dy, channel) == b.level_of(dx, dy, channel)
      }
    }
  }
}

spec fn Pixel.has_look_alikes_between(self, channel: Int, low: Int, high: Int) -> Bool {
  every dx in -search_radius..=search_radius {
    every dy in -search_radius..=search_radius {
      if @distance_to(dx, dy) <= @limit() { low <= @level_of(dx, dy, channel) <= high }
    }
  }
}

// This goes by the photo's own samples, so it doesn't rely on how the model mirrors them.
spec fn Pixel.has_search_area_between(self, channel: Int, low: Int, high: Int) -> Bool {
  every u in 0..@photo.width {
    every v in 0..@photo.height {
      if (u - @x).abs() <= search_radius and (v - @y).abs() <= search_radius {
        low <= stored(@photo, u, v, channel) <= high
      }
    }
  }
}
