// Finds the flat patches of a picture, and measures the grain in each.
//
// In a flat patch two pixels differ only by grain, so they differ by about as much whichever way
// they lie and however far apart they are. That isn't so of an edge, a slope, hair or a weave. The
// test compares the patch with itself, so it needs no guess at how strong the grain is.
//
// This is the plain form. The command runs survey.stet instead, which is tested against it.
import parallel
import ./picture { Channels, Picture }

pub const patch_side = 16
pub const patch_area = patch_side * patch_side

// Grain is the average difference between two samples that would be equal without it, in 256ths of
// a level.
pub const grain_per_level = 256
pub type Grain = Int where 0 <= it <= 255 * grain_per_level

// One channel of a patch. Unless the patch is flat, its `grain` has detail in it too.
pub data Reading { channel: Size, brightness: u8, grain: Grain, is_flat: Bool }

// The pairs of pixels that are compared, as (x, y) from each pixel of a patch. None are within
// two pixels of each other, since a camera's processing smears grain that far.
pub const pairs = [
  ((0, 0), (3, 0)),
  ((0, 0), (0, 3)),
  ((0, 0), (3, 1)),
  ((1, 0), (0, 3)),
  ((0, 0), (2, 2)),
  ((2, 0), (0, 2)),
  ((0, 0), (4, 4)),
  ((4, 0), (0, 4)),
]

// How far the pairs reach past a patch's right and bottom edges.
pub const reach = 4

// How much more one kind of pair may differ than another. Fine grain seldom comes to 25%, but
// smeared grain often does.
pub const max_spread_percent = 35

// A reading for each channel that isn't all one level.
type Patch = List<Reading>

// Cuts the picture into square patches, and returns their readings. One only counts as flat if its
// patch is flat in every channel, and lies in a flat area.
pub fn readings(picture: Picture) -> List<Reading> {
  rows = parallel.filled_by(patches_along(picture.height), i => patch_row(picture, i * patch_side))
  var found = List<Reading>()
  for y, row in rows {
    for x, patch in row {
      is_flat = is_flat_at(rows, x, y) and is_in_flat_area(rows, x, y)
      for reading in patch { found.push(Reading { ..reading, is_flat }) }
    }
  }

  found
}

pub fn patches_along(side: Size) -> Size { max(side - reach, 0) / patch_side }

// Tangled hair runs every way, so here and there a patch of it passes as flat. A whole square of
// four patches seldom does.
fn is_in_flat_area(rows: [List<Patch>], x: Int, y: Int) -> Bool {
  [(-1, -1), (1, -1), (-1, 1), (1, 1)].any(((dx, dy)) => {
    is_flat_at(rows, x + dx, y) and is_flat_at(rows, x, y + dy) and is_flat_at(rows, x + dx, y + dy)
  })
}

fn is_flat_at(rows: [List<Patch>], x: Int, y: Int) -> Bool {
  rows.get(y) is some(row) and row.get(x) is some(patch) and patch.all(reading => reading.is_flat)
}

// Sums down each column of samples in a row of patches. `differences` has a list for each pair.
// A column has 16 bytes, so its sum can't wrap, and `+%` saves a guard in the hot loops.
type ColumnSums { levels: List<u16>, differences: List<List<u16>> }

fn patch_row(picture: Picture, top: Size) -> List<Patch> {
  channels = picture.channels
  patches = patches_along(picture.width)
  if patches == 0 { return [] }

  columns = patches * patch_side * channels
  zeros = List.filled(columns, u16(0))
  var sums = ColumnSums { levels: zeros, differences: List.filled(pairs.size, zeros) }
  for y in top..top + patch_side {
    add_levels(edit sums.levels, picture.row(y)[..columns])
    for i, ((x1, y1), (x2, y2)) in pairs {
      first = picture.row(y + y1)[x1 * channels..]
      second = picture.row(y + y2)[x2 * channels..]
      add_differences(edit sums.differences[i], first[..columns], second[..columns])
    }
  }

  List.filled_by(patches, i => sums.patch(i * patch_side, channels))
}

fn ColumnSums.patch(self, left: Size, channels: Channels) -> Patch {
  var found = List<Reading>()
  for channel in 0..channels {
    first_column = left * channels + channel
    var totals = [0; pairs.size]
    for i in 0..pairs.size {
      totals[i] = patch_total(@differences[i], first_column, channels)
    }

    // A black border or a blown highlight has no grain, and says nothing about the rest.
    grain = totals.sum() * grain_per_level / (pairs.size * patch_area)
    if grain == 0 { continue }
    brightness = u8(patch_total(@levels, first_column, channels) / patch_area)
    found.push(Reading { channel, brightness, grain, is_flat: are_alike(totals) })
  }

  found
}

fn are_alike(totals: [Int]) -> Bool {
  least = totals.min() else return true
  totals.all(total => total * 100 <= least * (100 + max_spread_percent))
}

fn patch_total(columns: [u16], first: Size, step: Size) -> Int {
  var total = 0
  for x in 0..patch_side { total += columns[first + x * step] }
  total
}

simd fn add_levels(edit sums: [u16], row: [u8]) {
  require row.size == sums.size

  for i in 0..sums.size { sums[i] +%= u16(row[i]) }
}

simd fn add_differences(edit sums: [u16], first: [u8], second: [u8]) {
  require first.size == sums.size, second.size == sums.size

  for i in 0..sums.size {
    sums[i] +%= u16(max(first[i], second[i]) - min(first[i], second[i]))
  }
}
