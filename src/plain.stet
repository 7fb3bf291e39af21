// The filter in its plain form, which says what every byte of the result is. It works on the whole
// picture, a pixel at a time. The command runs strips.stet instead, which is tested against this.
import ./matching {
  Limit, Tolerances, max_weight, patch_radius, search_radius, tolerance_per_level,
}
import ./picture { Picture, mirrored }

pub fn denoise(photo: Picture, tolerances: Tolerances) -> Picture {
  claim result.width == photo.width and result.height == photo.height
  claim result.channels == photo.channels
  claim every i, level in result.samples { is_in_range(photo, position(photo, i), level) }

  var samples = List<u8>(), neighbors = List<Neighbor>()
  for i in 0..photo.samples.size {
    at = position(photo, i)
    if at.channel == 0 { neighbors = weighed_neighbors(photo, tolerances, at.x, at.y) }
    samples.push(average(photo, at, neighbors))
  }

  Picture { ..photo, samples }
}

// Whether a level lies between the darkest and the brightest in a sample's search area.
spec fn is_in_range(photo: Picture, at: Position, level: Int) -> Bool {
  has_darker = any x in 0..photo.width {
    any y in 0..photo.height {
      is_searched(photo, at, x, y) and stored(photo, at, x, y) <= level
    }
  }

  has_brighter = any x in 0..photo.width {
    any y in 0..photo.height {
      is_searched(photo, at, x, y) and stored(photo, at, x, y) >= level
    }
  }

  has_darker and has_brighter
}

spec fn is_searched(photo: Picture, at: Position, x: Int, y: Int) -> Bool {
  is_inside = 0 <= x < photo.width and 0 <= y < photo.height
  is_inside and (x - at.x).abs() <= search_radius and (y - at.y).abs() <= search_radius
}

// The level of another pixel, in the same channel as `at`.
spec fn stored(photo: Picture, at: Position, x: Int, y: Int) -> Int {
  photo.samples.get((y * photo.width + x) * photo.channels + at.channel) else 0
}

type Position { x: Size, y: Size, channel: Size }

fn position(photo: Picture, index: Size) -> Position {
  require index < photo.samples.size
  claim result.x < photo.width and result.y < photo.height and result.channel < photo.channels
  claim (result.y * photo.width + result.x) * photo.channels + result.channel == index

  pixel = index / photo.channels
  Position { x: pixel % photo.width, y: pixel / photo.width, channel: index % photo.channels }
}

fn sample(photo: Picture, x: Int, y: Int, channel: Size) -> u8 {
  pixel = mirrored(y, photo.height) * photo.width + mirrored(x, photo.width)
  photo.samples[pixel * photo.channels + channel]
}

type Offset = Int where -search_radius <= it <= search_radius
type Weight = Int where 0 <= it <= max_weight
type Neighbor { dx: Offset, dy: Offset, weight: Weight }

// Returns the other pixels of the search area that have any weight.
fn weighed_neighbors(photo: Picture, tolerances: Tolerances, x: Size, y: Size) -> List<Neighbor> {
  claim every neighbor in result {
    distance(photo, x, y, neighbor.dx, neighbor.dy) <= noise_limit(photo, tolerances, x, y)
  }

  limit = noise_limit(photo, tolerances, x, y)
  var neighbors = List<Neighbor>()
  for dy in -search_radius..=search_radius {
    for dx in -search_radius..=search_radius {
      if dx == 0 and dy == 0 { continue }
      found = weight(distance(photo, x, y, dx, dy), limit)
      if found > 0 { neighbors.push(Neighbor { dx, dy, weight: found }) }
    }
  }

  neighbors
}

// The most that another patch may differ from the one around (x, y).
fn noise_limit(photo: Picture, tolerances: Tolerances, x: Size, y: Size) -> Limit {
  var total = 0
  for v in y - patch_radius..=y + patch_radius {
    for u in x - patch_radius..=x + patch_radius {
      for channel in 0..photo.channels {
        total += tolerances[channel][sample(photo, u, v, channel)]
      }
    }
  }

  total / tolerance_per_level
}

// Adds up the differences between the patch around (x, y) and the one that's (dx, dy) from it.
fn distance(photo: Picture, x: Size, y: Size, dx: Offset, dy: Offset) -> Size {
  var total = 0
  for v in y - patch_radius..=y + patch_radius {
    for u in x - patch_radius..=x + patch_radius {
      for channel in 0..photo.channels {
        total += (Int(sample(photo, u, v, channel)) - sample(photo, u + dx, v + dy, channel)).abs()
      }
    }
  }

  total
}

// The weight is level up to half of the limit, and then falls along a parabola to nothing.
pub fn weight(distance: Size, limit: Limit) -> Weight {
  claim if distance > limit { result == 0 }
  claim if distance <= limit / 2 { result >= max_weight - 3 }

  fraction = closeness(distance, limit)
  fraction * fraction * (max_weight + 1) / (1 << 32)
}

// Returns a fraction of 65,536, which falls in a straight line over the upper half of the limit.
fn closeness(distance: Size, limit: Limit) -> Int {
  claim 0 <= result < 65_536

  span = limit / 2 + 1
  (limit + 1 - distance).clamp(0, span) * (65_535 / span)
}

// A patch that's more alike never gets less weight.
pub proof fn closer_weighs_more(closer: Size, further: Size, limit: Limit) {
  require closer <= further
  claim weight(closer, limit) >= weight(further, limit)
}

// Returns the weighted average of a sample and its neighbors, rounded to the nearest level.
fn average(photo: Picture, at: Position, neighbors: [Neighbor]) -> u8 {
  require at.x < photo.width, at.y < photo.height, at.channel < photo.channels
  claim is_in_range(photo, at, result)

  var sum = max_weight * Int(sample(photo, at.x, at.y, at.channel)), total = max_weight

  // Where the darkest and the brightest samples so far are.
  spec var dark = (at.x, at.y)
  spec var bright = (at.x, at.y)
  for neighbor in neighbors {
    invariant total > 0
    invariant is_searched(photo, at, dark.0, dark.1) and is_searched(photo, at, bright.0, bright.1)
    invariant sum >= stored(photo, at, dark.0, dark.1) * total
    invariant sum <= stored(photo, at, bright.0, bright.1) * total

    (x, y) = (at.x + neighbor.dx, at.y + neighbor.dy)
    level = sample(photo, x, y, at.channel)
    sum += neighbor.weight * level
    total += neighbor.weight

    spec here = (mirrored(x, photo.width), mirrored(y, photo.height))
    spec dark = if level < stored(photo, at, dark.0, dark.1) { here } else { dark }
    spec bright = if level > stored(photo, at, bright.0, bright.1) { here } else { bright }
  }

  u8((sum + total / 2) / total)
}
