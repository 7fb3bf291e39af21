// The filter in its plain form, which says what every byte of the result is. It works on the whole
// picture, a pixel at a time. The command runs strips.stet instead, which gives the same bytes.
import ./blend { Amount, full_amount }
import ./matching {
  Limit, Tolerances, max_weight, patch_radius, search_area, search_radius, search_side,
  tolerance_per_level,
}
import ./model { Pixel, Range }
import ./picture { Picture, mirrored }

pub fn denoise(photo: Picture, tolerances: Tolerances, amount: Amount = full_amount) -> Picture {
  claim result.width == photo.width and result.height == photo.height
  claim result.channels == photo.channels
  claim every i, level in result.samples { level == model.cleaned(photo, tolerances, amount, i) }

  var samples = List<u8>(), neighbors = List<Neighbor>()
  for i in 0..photo.samples.size {
    spec pixel = Pixel {
      photo,
      tolerances,
      x: i / photo.channels % photo.width,
      y: i / photo.channels / photo.width,
    }

    invariant if i % photo.channels != 0 { are_weighed(neighbors, pixel, search_side, 0) }

    at = position(photo, i)
    if at.channel == 0 { neighbors = look_alikes(photo, tolerances, at.x, at.y) }
    average = weighted_average(photo, at, neighbors)
    prove average == pixel.average(at.channel)
    wanted = scaled(photo.samples[i], average, amount)
    samples.push(nearest_in_range(photo, at, neighbors, wanted))
    prove samples[i] == pixel.cleaned(amount, at.channel)
  }

  Picture { ..photo, samples }
}

type Position { x: Size, y: Size, channel: Size }

fn position(photo: Picture, index: Size) -> Position {
  require index < photo.samples.size
  claim result.x < photo.width and result.y < photo.height and result.channel < photo.channels
  claim (result.y * photo.width + result.x) * photo.channels + result.channel == index

  pixel = index / photo.channels
  Position { x: pixel % photo.width, y: pixel / photo.width, channel: index % photo.channels }
}

fn sample(photo: Picture, x: Int, y: Int, channel: Size) -> u8 {
  claim result == model.level(photo, x, y, channel)

  pixel = mirrored(y, photo.height) * photo.width + mirrored(x, photo.width)
  photo.samples[pixel * photo.channels + channel]
}

type Offset = Int where -search_radius <= it <= search_radius
type Weight = Int where 0 <= it <= max_weight
type Neighbor { dx: Offset, dy: Offset, weight: Weight }

spec fn weighted_sum(neighbors: [Neighbor], photo: Picture, x: Int, y: Int, channel: Int) -> Int {
  neighbors.sum(each => each.weight * model.level(photo, x + each.dx, y + each.dy, channel))
}

spec fn range_of(neighbors: [Neighbor], photo: Picture, x: Int, y: Int, channel: Int) -> Range {
  own = model.level(photo, x, y, channel)
  last = neighbors.last() else return Range { darkest: own, brightest: own }
  so_far = range_of(neighbors[..neighbors.size - 1], photo, x, y, channel)
  found = model.level(photo, x + last.dx, y + last.dy, channel)
  Range { darkest: min(so_far.darkest, found), brightest: max(so_far.brightest, found) }
}

// The neighbors make up the model's ranges and sums for some columns of the search area and some
// rows of the next, apart from the pixel's own share.
spec fn are_weighed(neighbors: [Neighbor], pixel: Pixel, columns: Int, rows: Int) -> Bool {
  dx = columns - search_radius
  own = if dx > 0 or (dx == 0 and rows > search_radius) { max_weight } else { 0 }
  own + neighbors.sum(each => each.weight)
      == pixel.total_weight(columns) + pixel.column_weight(dx, rows)
    and every channel in 0..3 {
      range_of(neighbors, pixel.photo, pixel.x, pixel.y, channel)
        == pixel.range(channel, columns * search_side + rows)
    }
    and every channel in 0..3 {
      own * pixel.level_of(0, 0, channel)
          + weighted_sum(neighbors, pixel.photo, pixel.x, pixel.y, channel)
        == pixel.total_sum(columns, channel) + pixel.column_sum(dx, rows, channel)
    }
}

// Returns the other pixels of the search area whose patches are within the noise limit. Those that
// are only just within it have no weight.
fn look_alikes(photo: Picture, tolerances: Tolerances, x: Size, y: Size) -> List<Neighbor> {
  spec pixel = Pixel { photo, tolerances, x, y }
  claim are_weighed(result, pixel, search_side, 0)
  claim every neighbor in result {
    distance(photo, x, y, neighbor.dx, neighbor.dy) <= noise_limit(photo, tolerances, x, y)
  }

  limit = noise_limit(photo, tolerances, x, y)
  var neighbors = List<Neighbor>()
  for dx in -search_radius..search_radius + 1 {
    for dy in -search_radius..search_radius + 1 {
      invariant are_weighed(neighbors, pixel, dx + search_radius, dy + search_radius)

      if dx == 0 and dy == 0 { continue }
      difference = distance(photo, x, y, dx, dy)
      found = weight(difference, limit)
      prove found == pixel.weight_of(dx, dy)
      if difference <= limit { neighbors.push(Neighbor { dx, dy, weight: found }) }
    }
  }

  neighbors
}

// The most that another patch may differ from the one around (x, y).
fn noise_limit(photo: Picture, tolerances: Tolerances, x: Size, y: Size) -> Limit {
  claim result == model.noise_limit(photo, tolerances, x, y)

  var total = 0
  for v in y - patch_radius..=y + patch_radius {
    spec above = total
    for u in x - patch_radius..=x + patch_radius {
      spec before = total
      for channel in 0..photo.channels {
        total += tolerances[channel][sample(photo, u, v, channel)]
      }

      prove total == before + model.pixel_tolerance(photo, tolerances, u, v)
    }

    prove total == above + model.row_tolerance(photo, tolerances, x, v)
  }

  total / tolerance_per_level
}

// Adds up the differences between the patch around (x, y) and the one that's (dx, dy) from it.
fn distance(photo: Picture, x: Size, y: Size, dx: Offset, dy: Offset) -> Size {
  claim result == model.distance(photo, x, y, x + dx, y + dy)

  var total = 0
  for v in y - patch_radius..=y + patch_radius {
    spec above = total
    for u in x - patch_radius..=x + patch_radius {
      spec before = total
      for channel in 0..photo.channels {
        total += (Int(sample(photo, u, v, channel)) - sample(photo, u + dx, v + dy, channel)).abs()
      }

      prove total == before + model.pixel_distance(photo, u, v, u + dx, v + dy)
    }

    prove total == above + model.row_distance(photo, x, v, x + dx, v + dy)
  }

  total
}

// The weight is level up to half of the limit, and then falls along a parabola to nothing.
pub fn weight(distance: Size, limit: Limit) -> Weight {
  claim result == model.weight(distance, limit)
  claim if distance > limit { result == 0 }
  claim if distance <= limit / 2 { result >= max_weight - 3 }

  fraction = closeness(distance, limit)
  fraction * fraction * (max_weight + 1) / (1 << 32)
}

// Returns a fraction of 65,536, which falls in a straight line over the upper half of the limit.
fn closeness(distance: Size, limit: Limit) -> Int {
  claim 0 <= result < 65_536

  span = limit / 2 + 1
  (limit + 1 - distance).clamp(0, span) * (65_535 / span)
}

// A patch that's more alike never gets less weight.
pub proof fn closer_weighs_more(closer: Size, further: Size, limit: Limit) {
  require closer <= further
  claim weight(closer, limit) >= weight(further, limit)
}

// Returns the weighted average of a sample and its neighbors, rounded to the nearest level.
fn weighted_average(photo: Picture, at: Position, neighbors: [Neighbor]) -> u8 {
  require at.x < photo.width, at.y < photo.height, at.channel < photo.channels
  spec weights = max_weight + neighbors.sum(each => each.weight)
  spec own = max_weight * model.level(photo, at.x, at.y, at.channel)
  claim result
    == (own + weighted_sum(neighbors, photo, at.x, at.y, at.channel) + weights / 2) / weights

  var sum = max_weight * Int(sample(photo, at.x, at.y, at.channel)), total = max_weight
  for done, neighbor in neighbors {
    invariant total == max_weight + neighbors[..done].sum(each => each.weight)
    invariant sum == own + weighted_sum(neighbors[..done], photo, at.x, at.y, at.channel)
    invariant 0 <= sum <= 255 * total

    sum += neighbor.weight * sample(photo, at.x + neighbor.dx, at.y + neighbor.dy, at.channel)
    total += neighbor.weight
  }

  u8((sum + total / 2) / total)
}

// Adds `amount` percent of the filter's change to a level, with a half going away from zero.
fn scaled(own: u8, average: u8, amount: Amount) -> Int {
  claim result == model.scaled(own, average, amount)

  hundredths = (Int(average) - own) * amount
  own + (hundredths + 50 * hundredths.sign()) / 100
}

// Stops a level at the darkest or the brightest among a sample and its neighbors.
fn nearest_in_range(photo: Picture, at: Position, neighbors: [Neighbor], wanted: Int) -> u8 {
  require at.x < photo.width, at.y < photo.height, at.channel < photo.channels
  spec range = range_of(neighbors, photo, at.x, at.y, at.channel)
  claim result == min(max(wanted, range.darkest), range.brightest)

  own = sample(photo, at.x, at.y, at.channel)
  var darkest = own, brightest = own
  for done, neighbor in neighbors {
    invariant Range { darkest, brightest }
      == range_of(neighbors[..done], photo, at.x, at.y, at.channel)

    level = sample(photo, at.x + neighbor.dx, at.y + neighbor.dy, at.channel)
    darkest = min(darkest, level)
    brightest = max(brightest, level)
  }

  u8(wanted.clamp(darkest, brightest))
}
