// Finds the flat patches of a picture, and measures the grain in each.
//
// In a flat patch two pixels differ only by grain, so they differ by about as much whichever way
// they lie and however far apart they are. That isn't so of an edge, a slope, hair or a weave. The
// test compares the patch with itself, so it needs no guess at how strong the grain is.
import parallel
import ./picture { Picture }

const patch_side = 16
const patch_area = patch_side * patch_side

// Grain is the average difference between two samples that would be equal without it, in 256ths of
// a level.
pub const grain_per_level = 256
pub type Grain = Int where 0 <= it <= 255 * grain_per_level

// One channel of a flat patch.
pub data Reading { channel: Size, brightness: u8, grain: Grain }

// The pairs of pixels that are compared, as (x, y) from each pixel of a patch. None are next to
// each other, since a camera's processing smears grain over neighbors.
const pairs = [
  ((0, 0), (2, 0)),
  ((0, 0), (0, 2)),
  ((0, 0), (3, 0)),
  ((0, 0), (0, 3)),
  ((0, 0), (2, 2)),
  ((2, 0), (0, 2)),
  ((0, 0), (4, 4)),
  ((4, 0), (0, 4)),
]

// How far the pairs reach past a patch's right and bottom edges.
const reach = 4

// How much more one kind of pair may differ than another. Pure grain seldom comes to 25%.
const max_spread_percent = 30

// Cuts the picture into squares, and returns the readings of those that are flat.
pub fn readings(picture: Picture) -> List<Reading> {
  rows =
    parallel.filled_by(patches_along(picture.height), i => row_readings(picture, i * patch_side))
  rows.join([])
}

fn patches_along(side: Size) -> Size { max(side - reach, 0) / patch_side }

fn row_readings(picture: Picture, top: Size) -> List<Reading> {
  channels = picture.channels
  patches = patches_along(picture.width)
  if patches == 0 { return [] }

  // Each of these lists has a sum for each column of samples in this row of patches.
  columns = patches * patch_side * channels
  var levels = List.filled(columns, u16(0))
  var differences = List.filled(pairs.size, levels)
  for y in top..top + patch_side {
    add_levels(edit levels, picture.row(y)[..columns])
    for i, ((x1, y1), (x2, y2)) in pairs {
      first = picture.row(y + y1)[x1 * channels..]
      second = picture.row(y + y2)[x2 * channels..]
      add_differences(edit differences[i], first[..columns], second[..columns])
    }
  }

  var found = List<Reading>()
  for patch in 0..patches {
    // A patch only counts if it's flat in every channel.
    start = found.size
    for channel in 0..channels {
      first_column = patch * patch_side * channels + channel
      var totals = [0; pairs.size]
      for i in 0..pairs.size {
        totals[i] = patch_total(differences[i], first_column, channels)
      }

      if not is_flat(totals) {
        found.truncate(start)
        break
      }

      // A black border or a blown highlight has no grain, and says nothing about the rest.
      grain = totals.sum() * grain_per_level / (pairs.size * patch_area)
      if grain == 0 { continue }
      brightness = u8(patch_total(levels, first_column, channels) / patch_area)
      found.push(Reading { channel, brightness, grain })
    }
  }

  found
}

fn is_flat(totals: [Int]) -> Bool {
  least = totals.min() else return true
  totals.all(total => total * 100 <= least * (100 + max_spread_percent))
}

fn patch_total(columns: [u16], first: Size, step: Size) -> Int {
  var total = 0
  for x in 0..patch_side { total += columns[first + x * step] }
  total
}

simd fn add_levels(edit sums: [u16], row: [u8]) {
  require row.size == sums.size

  for i in 0..sums.size { sums[i] += row[i] }
}

simd fn add_differences(edit sums: [u16], first: [u8], second: [u8]) {
  require first.size == sums.size, second.size == sums.size

  for i in 0..sums.size {
    sums[i] += max(first[i], second[i]) - min(first[i], second[i])
  }
}
