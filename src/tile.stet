// The fast filter, for a piece of the picture that's small enough to stay in a core's cache.
//
// Each channel is copied to a plane of 16-bit numbers, with a margin all round. A plane's rows lie
// end to end, so a shifted copy of it is the same plane at another index, and each stage is one
// loop over whole vectors. The stages work on the margins between the rows too, and those results
// are dropped.
//
// Sums in the hot loops are written with `+%`, which has no guard. None of them wraps, as the claim
// below the constants shows.
import ./matching {
  Limit, Tolerances, max_distance, max_weight, patch_radius, search_radius, tolerance_per_level,
}
import ./picture { Picture, mirrored }
import ./plain

const lanes = 32
type Vector = [u16; lanes]

const margin = search_radius + patch_radius
const stride = 128
pub const max_width = stride - 2 * margin
pub const max_height = 32

pub type Width = Int where 1 <= it <= max_width
pub type Height = Int where 1 <= it <= max_height

// The index of the top left pixel. A spare row at each end lets the loops keep to whole vectors.
const origin = (margin + 1) * stride
const plane_size = max_height * stride + 2 * origin
type Plane = [u16; plane_size]

// How far along a plane a neighbor is. The distance between two patches is the same both ways, so
// only the later half of the search area is listed, and each shift serves its opposite too.
type Shift = Int where 1 <= it <= search_radius * stride + search_radius
const shifts = later_shifts()

// The shifts are taken a batch at a time, so that most of the adding is done in 16 bits.
const batch_size = 4
type Batch = [Shift; batch_size]

// A patch's tolerances, a batch's weighted levels and a pixel's weights each add up to a u16.
claim max_distance * tolerance_per_level <= 65_535
  and 2 * batch_size * max_weight * 255 <= 65_535
  and (2 * shifts.size + 1) * max_weight <= 65_535

// Where a tile is in the picture.
pub data Area { left: Size, top: Size, width: Width, height: Height }

// Working space, which can be used for one tile after another.
pub type Tile<channels> {
  levels: [Plane; channels],
  cutoffs: Plane,                       // One more than each pixel's noise limit
  scales: Plane,                        // See `scale_for`
  terms: Plane,                         // What `sum_patches` adds up
  columns: Plane,                       // Its partial sums
  distances: [Plane; batch_size],       // From each patch to its shifted copy, for each shift
  totals: Plane,                        // Each pixel's weights so far
  sums: [[u32; plane_size]; channels],  // Its weighted levels so far
}

fn later_shifts() -> List<Shift> {
  var found = List<Shift>()
  for dy in 0..=search_radius {
    for dx in -search_radius..=search_radius {
      if dy > 0 or dx > 0 { found.push(dy * stride + dx) }
    }
  }

  found
}

pub fn Tile.new<channels>() -> Box<Tile<channels>> {
  Box.of(Tile {
    levels: [[0; plane_size]; channels],
    cutoffs: [0; plane_size],
    scales: [0; plane_size],
    terms: [0; plane_size],
    columns: [0; plane_size],
    distances: [[0; plane_size]; batch_size],
    totals: [0; plane_size],
    sums: [[0; plane_size]; channels],
  })
}

// `strip` is for the picture's rows from `area.top` on, and only the area's part of it is written.
pub fn Tile.denoise<channels>(
  edit self,
  photo: Picture,
  tolerances: Tolerances,
  area: Area,
  edit strip: [u8],
) {
  require photo.channels == channels

  @copy_in(photo, tolerances, area)
  @filter(area.height)
  for y in 0..area.height {
    start = (y * photo.width + area.left) * channels
    @copy_out(y, edit strip[start..start + area.width * channels])
  }
}

// Fills in the levels, and puts each pixel's tolerance in `terms`.
fn Tile.copy_in<channels>(edit self, photo: Picture, tolerances: Tolerances, area: Area) {
  var sources = [0; stride]
  for x in 0..area.width + 2 * margin {
    sources[x] = mirrored(area.left + x - margin, photo.width) * channels
  }

  for y in -margin..area.height + margin {
    row = photo.row(mirrored(area.top + y, photo.height))
    for x in 0..area.width + 2 * margin {
      at = origin + y * stride + x - margin
      pixel = row[sources[x]..][..channels]
      var tolerance: u16 = 0
      for channel in 0..channels {
        @levels[channel][at] = pixel[channel]
        tolerance += tolerances[channel][pixel[channel]]
      }

      @terms[at] = tolerance
    }
  }
}

simd fn Tile.filter<channels>(edit self, height: Height) {
  end = origin + height * stride
  sum_patches(@terms, edit @columns, edit @cutoffs, origin, end)
  for at in origin..end {
    @cutoffs[at] = @cutoffs[at] / tolerance_per_level + 1
    @scales[at] = scale_for(@cutoffs[at])
    @totals[at] = max_weight
    for channel in 0..channels { @sums[channel][at] = max_weight * u32(@levels[channel][at]) }
  }

  for first in 0..shifts.size by batch_size {
    var batch: Batch = [1; batch_size]
    for slot in 0..batch_size { batch[slot] = shifts[first + slot] }
    for slot in 0..batch_size { @compare(batch[slot], slot, height) }
    @add_batch(batch, height)
  }
}

// Finds the distance from each patch to the one that's `shift` after it. It starts `shift` before
// the tile, since those patches' distances are the tile's own for the opposite shift.
inline fn Tile.compare<channels>(edit self, shift: Shift, slot: Size, height: Height) {
  require slot < batch_size

  start = origin - (shift + lanes - 1) / lanes * lanes
  end = origin + height * stride
  for at in start - stride - lanes..end + stride + lanes by lanes {
    var differences: Vector = [0; lanes]
    for channel in 0..channels {
      here = load(@levels[channel], at)
      there = load(@levels[channel], at + shift)
      for k in 0..lanes {
        differences[k] +%= u16.wrap(i16.wrap(here[k] -% there[k]).abs())
      }
    }

    store(edit @terms, at, differences)
  }

  sum_patches(@terms, edit @columns, edit @distances[slot], start, end)
}

// Adds up the 3 by 3 terms around each index from `start` to `end`.
inline fn sum_patches(terms: Plane, edit columns: Plane, edit sums: Plane, start: Size, end: Size) {
  require start >= stride + lanes, end <= plane_size - stride - 2 * lanes

  for at in start - lanes..end + lanes by lanes {
    store(edit columns, at, sum_of_three(terms, at, stride))
  }

  for at in start..end by lanes { store(edit sums, at, sum_of_three(columns, at, 1)) }
}

// Weighs each pixel's neighbors at the batch's shifts and their opposites, and adds them in.
inline fn Tile.add_batch<channels>(edit self, batch: Batch, height: Height) {
  for at in origin..origin + height * stride by lanes {
    cutoffs = load(@cutoffs, at)
    scales = load(@scales, at)
    var totals = load(@totals, at)
    var sums: [Vector; channels] = [[0; lanes]; channels]
    for slot in 0..batch_size {
      for side in 0..2 {
        // A distance is kept at the earlier of its two patches.
        neighbor = if side == 0 { at + batch[slot] } else { at - batch[slot] }
        distances = load(@distances[slot], if side == 0 { at } else { neighbor })
        var weights: Vector = [0; lanes]
        for k in 0..lanes { weights[k] = weight(distances[k], cutoffs[k], scales[k]) }
        for k in 0..lanes { totals[k] +%= weights[k] }
        for channel in 0..channels {
          levels = load(@levels[channel], neighbor)
          for k in 0..lanes { sums[channel][k] +%= weights[k] *% levels[k] }
        }
      }
    }

    store(edit @totals, at, totals)
    for channel in 0..channels {
      for k in 0..lanes { @sums[channel][at + k] +%= u32(sums[channel][k]) }
    }
  }
}

simd fn Tile.copy_out<channels>(self, y: Size, edit pixels: [u8]) {
  require y < max_height, pixels.size <= max_width * channels

  start = origin + y * stride
  var averages = [[u8(0); stride]; channels]
  for channel in 0..channels {
    for x in 0..stride {
      total = u32(@totals[start + x])
      averages[channel][x] = u8.wrap(quotient(@sums[channel][start + x] +% total / 2, total))
    }
  }

  for x in 0..pixels.size / channels {
    for channel in 0..channels { pixels[x * channels + channel] = averages[channel][x] }
  }
}

// How many of the distances below a cutoff its weight falls over.
inline fn span_of(cutoff: u16) -> u16 { (cutoff +% 1) / 2 }

// What a span is multiplied by to fill 16 bits. It's worked out once for each pixel.
inline fn scale_for(cutoff: u16) -> u16 { u16.wrap(quotient(65_535, u32(span_of(cutoff)))) }

inline fn weight(distance: u16, cutoff: u16, scale: u16) -> u16 {
  closeness = min(cutoff.saturating_sub(distance), span_of(cutoff)) *% scale
  u16.wrap((u32(closeness) * u32(closeness)) >> 16) >> 11
}

// The 16-bit weight is the plain one, given its exact scale.
pub proof fn weighs_as_plain(distance: u16, limit: Limit) {
  claim weight(distance, u16(limit + 1), u16(65_535 / (limit / 2 + 1)))
    == plain.weight(distance, limit)
}

// Vectors can't divide integers. Below 2^24 an F32's rounding is too small to reach the next whole
// number, so this is exact.
inline fn quotient(dividend: u32, divisor: u32) -> Int {
  (F32(i32.wrap(dividend)) / F32(i32.wrap(divisor))).to_int_clamped(0, 65_535)
}

inline fn sum_of_three(plane: Plane, at: Size, step: Size) -> Vector {
  require step <= at, at + step + lanes <= plane_size

  var sum: Vector = [0; lanes]
  for k in 0..lanes {
    sum[k] = plane[at - step + k] +% plane[at + k] +% plane[at + step + k]
  }

  sum
}

inline fn load(plane: Plane, at: Size) -> Vector {
  require at + lanes <= plane_size

  var vector: Vector = [0; lanes]
  for k in 0..lanes { vector[k] = plane[at + k] }
  vector
}

inline fn store(edit plane: Plane, at: Size, vector: Vector) {
  require at + lanes <= plane_size

  for k in 0..lanes { plane[at + k] = vector[k] }
}
