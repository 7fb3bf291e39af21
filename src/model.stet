// What every level of a cleaned picture should be. This is never run: the filters are proved to
// give these levels, and filter_rules.stet shows that these levels keep the owner's rules.
part filter_rules, proofs/look_alikes, proofs/parts

import ./matching {
  Tolerances, max_distance, max_weight, patch_radius, search_area, search_radius, search_side,
  tolerance_per_level,
}
import ./picture { Picture }

// A level of the photo, which is mirrored at its edges.
pub spec fn level(photo: Picture, x: Int, y: Int, channel: Int) -> Int {
  opaque

  claim 0 <= result <= 255

  stored(photo, reflected(x, photo.width), reflected(y, photo.height), channel)
}

pub spec fn stored(photo: Picture, x: Int, y: Int, channel: Int) -> Int {
  photo.samples.get((y * photo.width + x) * photo.channels + channel) else 0
}

pub spec fn reflected(at: Int, side: Int) -> Int {
  if at < 0 { min(-at, side - 1) } else if at < side { at } else { max(2 * (side - 1) - at, 0) }
}

// The sums over a patch are written out, for one that's 3 by 3.
claim patch_radius == 1

// How much the patches around (x, y) and (u, v) differ.
pub spec fn distance(photo: Picture, x: Int, y: Int, u: Int, v: Int) -> Int {
  opaque

  claim 0 <= result <= max_distance

  row_distance(photo, x, y - 1, u, v - 1)
    + row_distance(photo, x, y, u, v)
    + row_distance(photo, x, y + 1, u, v + 1)
}

pub spec fn row_distance(photo: Picture, x: Int, y: Int, u: Int, v: Int) -> Int {
  opaque

  claim 0 <= result <= max_distance / 3

  pixel_distance(photo, x - 1, y, u - 1, v)
    + pixel_distance(photo, x, y, u, v)
    + pixel_distance(photo, x + 1, y, u + 1, v)
}

pub spec fn pixel_distance(photo: Picture, x: Int, y: Int, u: Int, v: Int) -> Int {
  opaque

  claim 0 <= result <= max_distance / 9

  first = (level(photo, x, y, 0) - level(photo, u, v, 0)).abs()
  if photo.channels == 1 { return first }
  first
    + (level(photo, x, y, 1) - level(photo, u, v, 1)).abs()
    + (level(photo, x, y, 2) - level(photo, u, v, 2)).abs()
}

// The most that another patch may differ from the one around (x, y).
pub spec fn noise_limit(photo: Picture, tolerances: Tolerances, x: Int, y: Int) -> Int {
  opaque

  claim 0 <= result <= max_distance

  total = row_tolerance(photo, tolerances, x, y - 1)
    + row_tolerance(photo, tolerances, x, y)
    + row_tolerance(photo, tolerances, x, y + 1)
  total / tolerance_per_level
}

pub spec fn row_tolerance(photo: Picture, tolerances: Tolerances, x: Int, y: Int) -> Int {
  opaque

  claim 0 <= result <= max_distance * tolerance_per_level / 3

  pixel_tolerance(photo, tolerances, x - 1, y)
    + pixel_tolerance(photo, tolerances, x, y)
    + pixel_tolerance(photo, tolerances, x + 1, y)
}

pub spec fn pixel_tolerance(photo: Picture, tolerances: Tolerances, x: Int, y: Int) -> Int {
  opaque

  claim 0 <= result <= max_distance * tolerance_per_level / 9

  first = Int(tolerances[0][level(photo, x, y, 0)])
  if photo.channels == 1 { return first }
  first + tolerances[1][level(photo, x, y, 1)] + tolerances[2][level(photo, x, y, 2)]
}

// The weight is level up to half of the limit, and then falls along a parabola to nothing.
pub spec fn weight(difference: Int, limit: Int) -> Int {
  opaque

  claim 0 <= result <= max_weight

  if not 0 <= difference <= limit { return 0 }
  span = limit / 2 + 1
  closeness = min(limit + 1 - difference, span) * (65_535 / span)
  closeness * closeness * (max_weight + 1) / (1 << 32)
}

// A pixel of a photo that's being cleaned. Its neighbors are named by their offsets from it.
pub spec data Pixel { photo: Picture, tolerances: Tolerances, x: Int, y: Int }

pub spec fn Pixel.distance_to(self, dx: Int, dy: Int) -> Int {
  distance(@photo, @x, @y, @x + dx, @y + dy)
}

pub spec fn Pixel.limit(self) -> Int { noise_limit(@photo, @tolerances, @x, @y) }

pub spec fn Pixel.level_of(self, dx: Int, dy: Int, channel: Int) -> Int {
  level(@photo, @x + dx, @y + dy, channel)
}

pub spec fn Pixel.weight_of(self, dx: Int, dy: Int) -> Int {
  opaque

  claim 0 <= result <= max_weight

  if dx == 0 and dy == 0 { max_weight } else { weight(@distance_to(dx, dy), @limit()) }
}

// These two add up the first `rows` of one column of the search area.
pub spec fn Pixel.column_weight(self, dx: Int, rows: Int) -> Int {
  claim 0 <= result <= max(rows, 0) * max_weight
  claim if dx == 0 and rows > search_radius { result >= max_weight }

  if rows <= 0 { return 0 }
  @column_weight(dx, rows - 1) + @weight_of(dx, rows - 1 - search_radius)
}

pub spec fn Pixel.column_sum(self, dx: Int, rows: Int, channel: Int) -> Int {
  claim 0 <= result <= 255 * @column_weight(dx, rows)

  if rows <= 0 { return 0 }
  dy = rows - 1 - search_radius
  @column_sum(dx, rows - 1, channel) + @weight_of(dx, dy) * @level_of(dx, dy, channel)
}

// These two add up its first `columns`.
pub spec fn Pixel.total_weight(self, columns: Int) -> Int {
  claim 0 <= result <= max(columns, 0) * search_side * max_weight
  claim if columns > search_radius { result >= max_weight }

  if columns <= 0 { return 0 }
  @total_weight(columns - 1) + @column_weight(columns - 1 - search_radius, search_side)
}

pub spec fn Pixel.total_sum(self, columns: Int, channel: Int) -> Int {
  claim 0 <= result <= 255 * @total_weight(columns)

  if columns <= 0 { return 0 }
  @total_sum(columns - 1, channel) + @column_sum(columns - 1 - search_radius, search_side, channel)
}

// The weighted average of the search area, rounded to the nearest level.
pub spec fn Pixel.average(self, channel: Int) -> Int {
  opaque

  claim 0 <= result <= 255

  total = @total_weight(search_side)
  (@total_sum(search_side, channel) + total / 2) / total
}

// Adds `amount` percent of the filter's change to a level, with a half going away from zero.
pub spec fn scaled(own: Int, average: Int, amount: Int) -> Int {
  size = ((average - own).abs() * amount + 50) / 100
  if average < own { own - size } else { own + size }
}

pub spec data Range { darkest: Int, brightest: Int }

// The range of a pixel's own level, and those of its first `count` neighbors that are within the
// noise limit. The neighbors go column by column.
pub spec fn Pixel.range(self, channel: Int, count: Int) -> Range {
  claim 0 <= result.darkest <= @level_of(0, 0, channel) <= result.brightest <= 255

  own = @level_of(0, 0, channel)
  if count <= 0 { return Range { darkest: own, brightest: own } }
  so_far = @range(channel, count - 1)
  (dx, dy) = ((count - 1) / search_side - search_radius, (count - 1) % search_side - search_radius)
  if @distance_to(dx, dy) > @limit() { return so_far }
  found = @level_of(dx, dy, channel)
  Range { darkest: min(so_far.darkest, found), brightest: max(so_far.brightest, found) }
}

// The cleaned picture's level. It stops at the ends of its look-alikes' range, and so at 0 and 255.
pub spec fn Pixel.cleaned(self, amount: Int, channel: Int) -> Int {
  opaque

  claim 0 <= result <= 255

  wanted = scaled(@level_of(0, 0, channel), @average(channel), amount)
  Range { darkest, brightest } = @range(channel, search_area)
  min(max(wanted, darkest), brightest)
}

// The cleaned level of a sample, whose index counts from the start of row `top`.
pub spec fn cleaned_from(
  photo: Picture,
  tolerances: Tolerances,
  amount: Int,
  top: Int,
  index: Int,
) -> Int {
  opaque

  claim 0 <= result <= 255

  (x, y) = (index / photo.channels % photo.width, top + index / photo.channels / photo.width)
  Pixel { photo, tolerances, x, y }.cleaned(amount, index % photo.channels)
}

pub inline spec fn cleaned(photo: Picture, tolerances: Tolerances, amount: Int, index: Int) -> Int {
  cleaned_from(photo, tolerances, amount, 0, index)
}

// Whether these are the cleaned picture's samples from row `top` on.
pub spec fn are_cleaned(
  samples: [u8],
  photo: Picture,
  tolerances: Tolerances,
  amount: Int,
  top: Int,
) -> Bool {
  every i, found in samples { found == cleaned_from(photo, tolerances, amount, top, i) }
}
