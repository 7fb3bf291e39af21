// The fast filter, for a piece of the picture that's one line of vectors wide (see lines.stet).
//
// It works down the tile a few rows at a time, in four stages, and keeps only the latest rows of
// each, so that everything stays in a core's cache:
// 1. `load` lays out a row of the photo in the forms that the other stages read.
// 2. `compare` finds the distance from each patch to its shifted copy, for each shift.
// 3. `average` turns a row's distances into weights, and adds up its neighbors four at a time.
// 4. `blend` scales each change, at any amount but the full one. It's in tile_blend.stet.
//
// Sums in the hot loops are written with `+%`, which has no guard. Each stage claims that its sums
// equal the model's exact ones, so none that reaches a result wraps. The terms of those claims, and
// their lemmas, are in proofs/.
part tile_blend, proofs/averaging, proofs/blending, proofs/tile

import ./blend { Amount, full_amount }
import ./lines { Line, PackedLine, line_width, phases }
import ./matching {
  Limit, Tolerances, max_distance, max_weight, patch_radius, search_area, search_radius,
  search_side, tolerance_per_level,
}
import ./model { Pixel }
import ./picture { Picture, mirrored }
import ./plain
import ./vectors {
  Bytes, Sums, Words, add_products, as_bytes, as_signed, as_words, bytes, if_less, lanes, look_up,
  pair, pair_products, plus, unzip, words, zeros, zip, zipped_lane,
}

// How far from a pixel the samples that decide its result can be.
pub const margin = search_radius + patch_radius
pub const max_width = line_width - 2 * margin
pub type Width = Int where 1 <= it <= max_width

// Where a tile is in the picture.
pub data Area { left: Size, top: Size, width: Width, height: Size }

// The distance between two patches is the same both ways, so only the later half of the search
// area is compared, and each shift serves its opposite too.
const shift_count = search_side * search_side / 2
type Shift = Int where 0 <= it < shift_count
type Across = Int where -search_radius <= it <= search_radius
type Down = Int where 0 <= it <= search_radius
const shifts: List<(Across, Down)> = List.filled_by(shift_count, offset_of)

// Rows are numbered from above the tile's margin, so that its first one is even.
const first_row = 8

// How many rows are compared at a time, and how many of the latest rows each stage keeps.
const batch_height = 8
const kept_rows = 32  // `blend` needs 19, and a power of two is quicker to divide by.
const kept_distance_rows = batch_height + search_radius

const cache_line_size = 64

// A line with the extra phases at each end that a sideways shift reaches.
const wide_phases = phases + 2 * search_radius

// A patch's tolerances add up to a u16. A pixel's weighted levels are exact as an F32.
claim max_distance * tolerance_per_level <= 65_535
  and search_side * search_side * max_weight * 255 < 1 << 24

// Two levels differ by their sum less twice the smaller, which takes fewer instructions for a color
// pixel than three differences do. These are the parts of that. A gray pixel only has its `sum`.
type Colors { sum: Words, red_and_green: Words, twice_blue: Words }

// A dot product takes the levels as signed bytes, so they're kept less this.
const mid_level = 128

// A stack has a pixel's levels in four rows, which one dot product adds up. Three stacks cover a
// column of the search area and one more row. That row is below the area for an even row, and above
// it for the odd row that follows, so the two use the same stacks.
const stack_height = 4
const stacks_per_column = 3
const stacked_rows = stacks_per_column * stack_height

// Working space, which can be used for one tile after another. Row r is kept at r modulo the size.
pub type Tile<channels> {
  // The low and the high byte of each level's tolerance
  tolerance_bytes: [[[Bytes; 4]; 2]; channels],
  colors: [[Colors; wide_phases]; kept_rows],

  // For each even row, the levels of it and the three above, side by side, in `zip`'s two halves
  stacks: [[[[Bytes; 2]; channels]; wide_phases]; kept_rows / 2],

  // The tolerances of each pixel and the two beside it
  tolerances: [Line; kept_rows],

  // For each shift, the last two rows of `differences`, which the next batch needs too
  carried: [[Line; 2]; shift_count],
  distances: [u16; kept_distance_rows * shift_count * line_width + 2 * lanes],  // See `slot_of`

  // A row of samples on its way in or out
  samples: [u8; line_width * channels],
}

pub inline spec fn Tile.is_for<channels>(self, tolerances: Tolerances) -> Bool {
  has_table(@tolerance_bytes, tolerances)
}

pub fn Tile.new<channels>(tolerances: Tolerances) -> Box<Tile<channels>> {
  claim result.is_for(tolerances)

  black = Colors { sum: zeros, red_and_green: zeros, twice_blue: zeros }
  var tile = Box.of(Tile<channels> {
    tolerance_bytes: [[[[0; 2 * lanes]; 4]; 2]; channels],
    colors: [[black; wide_phases]; kept_rows],
    stacks: [[[[[0; 2 * lanes]; 2]; channels]; wide_phases]; kept_rows / 2],
    tolerances: [[zeros; phases]; kept_rows],
    carried: [[[zeros; phases]; 2]; shift_count],
    distances: [0; kept_distance_rows * shift_count * line_width + 2 * lanes],
    samples: [0; line_width * channels],
  })

  for channel in 0..channels {
    invariant every done in 0..channel {
      every level in 0..256 {
        entry(tile.tolerance_bytes[done], level) == tolerances[done][level]
      }
    }

    for level, tolerance in tolerances[channel] {
      for i, byte in tolerance.le_bytes() {
        tile.tolerance_bytes[channel][i][level / 64][level % 64] = byte
      }
    }
  }

  tile
}

// Whether a strip's pixel is left of the area, or in one of the area's first few rows.
inline spec fn Area.reaches(self, x: Int, y: Int, rows: Int) -> Bool {
  x < @left or (x < @left + @width and y < rows)
}

// Whether all of those pixels have the levels that are to be saved.
pub spec fn is_done(
  strip: [u8],
  photo: Picture,
  tolerances: Tolerances,
  amount: Int,
  area: Area,
  rows: Int,
) -> Bool {
  opaque

  every i, level in strip {
    pixel = i / photo.channels
    if area.reaches(pixel % photo.width, pixel / photo.width, rows) {
      level == model.cleaned_from(photo, tolerances, amount, area.top, i)
    }
  }
}

// `strip` is for the picture's rows from `area.top` on, and only the area's part of it is written.
pub fn Tile.denoise<channels>(
  edit self,
  photo: Picture,
  tolerances: ProofOnly<Tolerances>,
  amount: Amount,
  area: Area,
  edit strip: [u8],
) {
  require photo.channels == channels
  proved require @is_for(tolerances), area.left + area.width <= photo.width
  proved require area.top + area.height <= photo.height,
    strip.size == area.height * photo.width * channels
  proved require is_done(strip, photo, tolerances, amount, area, 0)
  claim is_done(strip, photo, tolerances, amount, area, area.height)

  view: ProofOnly<View> = proof_only(view_of(photo, tolerances, area))

  // The first batch is above the area, and only gives the distances to the neighbors up there.
  end = first_row + area.height
  var loaded: Size = first_row - margin
  for top in 0..end by batch_height {
    invariant loaded == if top == 0 { first_row - margin } else { top + margin }
    invariant @is_loaded(view, loaded)
    invariant is_done(strip, photo, tolerances, amount, area, max(top - first_row, 0))

    // Each batch leaves the next one its last differences.
    invariant carries_shifts(@carried, view, top, 0, shift_count)

    // It leaves its last rows of distances too.
    invariant keeps_distances(@distances, view, top, top, 0, top)

    bottom = min(top + batch_height, end)
    for row in loaded..bottom + margin {
      invariant @is_loaded(view, row)

      @fetch(photo, area, row, view)
      @load(row, view)
    }

    loaded = bottom + margin
    @compare(top, bottom, view)
    for row in max(top, first_row)..bottom {
      invariant is_done(strip, photo, tolerances, amount, area, row - first_row)

      start = ((row - first_row) * photo.width + area.left) * channels
      size = area.width * channels

      // The processor can't guess at these, since a tile's rows are far apart.
      ahead =
        (area.top + row - first_row + batch_height + margin) * photo.width + area.left - margin
      for at in 0..=line_width * channels by cache_line_size {
        photo.samples.prefetch(ahead * channels + at)
        strip.prefetch(start + at)
      }

      @clean_row(row, amount, view)
      spec before = strip
      strip[start..start + size].copy_from(@samples[margin * channels..][..size])
      proof writes_a_row(before, strip, @samples, photo, tolerances, amount, area, row - first_row)
    }
  }
}

// Copies the area's part of a row to `samples`, with its margins.
fn Tile.fetch<channels>(edit self, photo: Picture, area: Area, row: Size, view: ProofOnly<View>) {
  proved require photo.channels == channels, area.left + area.width <= photo.width
  proved require identical(view, view_of(photo, view.tolerances, area))
  claim has_samples(@samples, channels, view, row, 0, view.width)

  y = area.top + row - first_row
  levels = photo.row(mirrored(y, photo.height))
  (left, right) = (area.left - margin, area.left + area.width + margin)
  (start, end) = (max(left, 0), min(right, photo.width))
  inside = levels[start * channels..end * channels]
  @samples[(start - left) * channels..][..inside.size].copy_from(inside)
  prove every i in (start - left) * channels..(end - left) * channels {
    @samples[i] == view.level(i / channels, row, i % channels)
  } by {
    is_in_row(photo, levels, left + i / channels, y, i % channels)
  }

  for side, (from, to) in [(left, start), (end, right)] {
    invariant has_samples(
      @samples,
      channels,
      view,
      row,
      if side == 0 { start - left } else { 0 },
      (if side == 2 { right } else { end }) - left,
    )

    for x in from..to {
      invariant has_samples(@samples, channels, view, row, start - left, end - left)
      invariant has_samples(@samples, channels, view, row, 0, x - left)

      pixel = levels[mirrored(x, photo.width) * channels..]
      for channel in 0..channels { @samples[(x - left) * channels + channel] = pixel[channel] }
    }
  }
}

simd fn Tile.load<channels>(edit self, row: Size, view: ProofOnly<View>) {
  proved require view.fits(channels), row >= first_row - margin, @is_for(view.tolerances)
  proved require has_samples(@samples, channels, view, row, 0, view.width), @is_loaded(view, row)
  claim @is_loaded(view, row + 1)

  var levels: [Line; channels] = [[zeros; phases]; channels], tolerances: Line = [zeros; phases]
  for channel in 0..channels {
    invariant every done in 0..channel {
      every phase in 0..phases { has_levels(levels[done][phase], view, row, phase, done) }
    }

    packed = lines.deal<channels>(@samples, channel)
    for phase in 0..phases {
      invariant every done in 0..phase {
        has_levels(levels[channel][done], view, row, done, channel)
      }

      levels[channel][phase] = lines.unpack(packed, phase)
    }

    for half in 0..phases / 2 {
      invariant every phase in 0..2 * half {
        has_own_tolerances(tolerances[phase], view, row, phase, channel + 1)
      }

      invariant every phase in 2 * half..phases {
        has_own_tolerances(tolerances[phase], view, row, phase, channel)
      }

      (even, odd) = look_up_tolerances(@tolerance_bytes[channel], packed[half])
      prove every k in 0..lanes {
        x = phases * k + 2 * half
        (if view.has(x, 0) {
          even[k] == view.tolerances[channel][view.level(x, row, channel)]
        })
          and if view.has(x + 1, 0) {
            odd[k] == view.tolerances[channel][view.level(x + 1, row, channel)]
          }
      }

      tolerances[2 * half] = plus(tolerances[2 * half], even)
      tolerances[2 * half + 1] = plus(tolerances[2 * half + 1], odd)
    }
  }

  @tolerances[row % kept_rows] = lines.sum_across(tolerances)
  proof adds_tolerances_across(tolerances, view, row)
  for wide in 0..wide_phases {
    // The other rows are left alone.
    invariant every slot in 0..kept_rows {
      slot == row % kept_rows or identical(@colors[slot], (old @colors)[slot])
    }

    invariant every done in 0..wide {
      has_colors(@colors[row % kept_rows][done], view, row, done - search_radius)
    }

    edit colors = @colors[row % kept_rows][wide]
    first = lines.phase_at(levels[0], wide - search_radius)
    prove has_levels(first, view, row, wide - search_radius, 0)
    if channels == 1 {
      colors.sum = first
    } else {
      green = lines.phase_at(levels[channels / 2], wide - search_radius)
      blue = lines.phase_at(levels[channels - 1], wide - search_radius)
      prove has_levels(green, view, row, wide - search_radius, 1)
      prove has_levels(blue, view, row, wide - search_radius, 2)
      colors.sum = plus(plus(first, green), blue)
      colors.red_and_green = pair(first, green)
      colors.twice_blue = plus(blue, blue)
    }
  }

  if row % 2 == 0 and row >= first_row - 2 { @stack(row, view) }
}

// Returns the tolerances of the levels in each word's low byte, and of those in its high byte.
inline fn look_up_tolerances(halves: [[Bytes; 4]; 2], levels: Words) -> (Words, Words) {
  claim every k in 0..lanes { result.0[k] == entry(halves, levels[k] % 256) }
  claim every k in 0..lanes { result.1[k] == entry(halves, levels[k] / 256) }

  low = as_words(look_up(halves[0], as_bytes(levels)))
  high = as_words(look_up(halves[1], as_bytes(levels)))
  even = words(k => (low[k] & 0x00ff) | (high[k] <<% 8))
  odd = words(k => (low[k] >> 8) | (high[k] & 0xff00))
  prove every k in 0..lanes { even[k] == low[k] % 256 + 256 * (high[k] % 256) }
  (even, odd)
}

inline fn Tile.stack<channels>(edit self, row: Size, view: ProofOnly<View>) {
  require row >= first_row - 2
  proved require view.fits(channels), row % 2 == 0
  proved require keeps_colors(@colors, view, row + 1), keeps_stacks(@stacks, view, row)
  claim keeps_stacks(@stacks, view, row + 1)

  slot = row % kept_rows / 2
  for wide in 0..wide_phases {
    invariant every other in 0..kept_rows / 2 {
      other == slot or identical(@stacks[other], (old @stacks)[other])
    }

    invariant every done in 0..wide {
      has_stacks(@stacks[slot][done], view, row, done - search_radius)
    }

    edit stacks = @stacks[slot][wide]
    for channel in 0..channels {
      invariant every done in 0..channel {
        every half in 0..2 {
          has_stack(stacks[done][half], view, row, wide - search_radius, done, half)
        }
      }

      upper = pair(
        kept_levels<channels>(@colors, row - 3, wide, channel, view),
        kept_levels<channels>(@colors, row - 2, wide, channel, view),
      )
      lower = pair(
        kept_levels<channels>(@colors, row - 1, wide, channel, view),
        kept_levels<channels>(@colors, row, wide, channel, view),
      )
      prove every k in 0..lanes {
        x = phases * k + wide - search_radius
        if view.has(x, 0) {
          upper[k] == view.level(x, row - 3, channel) + 256 * view.level(x, row - 2, channel)
            and lower[k] == view.level(x, row - 1, channel) + 256 * view.level(x, row, channel)
        }
      }

      for half in 0..2 {
        four = zip(upper, lower, half)
        stacks[channel][half] = bytes(k => four[k] -% mid_level)

        prove has_stack(stacks[channel][half], view, row, wide - search_radius, channel, half)
      }
    }
  }
}

inline fn kept_levels<channels>(
  kept: [[Colors; wide_phases]; kept_rows],
  row: Size,
  wide: Size,
  channel: Size,
  view: ProofOnly<View>,
) -> Words {
  require wide < wide_phases
  proved require view.fits(channels),
    channel < channels,
    has_color_row(kept[row % kept_rows], view, row)
  claim has_levels(result, view, row, wide - search_radius, channel)

  kept[row % kept_rows][wide].levels<channels>(channel)
}

inline fn Colors.levels<channels>(self, channel: Size) -> Words {
  claim every k in 0..lanes { result[k] == @level(channels, channel, k) }

  if channels == 1 { return words(k => @sum[k]) }
  match channel {
    0 => words(k => @red_and_green[k] & 255)
    1 => words(k => @red_and_green[k] >> 8)
    else => words(k => @twice_blue[k] >> 1)
  }
}

// Finds the distances for the rows from `top` up to `bottom`. They go two at a time, since two
// rows' patches share two of their three rows.
simd fn Tile.compare<channels>(edit self, top: Size, bottom: Size, view: ProofOnly<View>) {
  proved require view.fits(channels), top % 2 == 0, top < bottom <= top + batch_height
  proved require first_row <= bottom < 1 << 55, keeps_colors(@colors, view, bottom + margin)
  proved require carries_shifts(@carried, view, top, 0, shift_count)
  proved require keeps_distances(@distances, view, top, top, 0, top)
  claim keeps_distances(@distances, view, top, bottom, shift_count, top)
  claim if bottom % 2 == 0 { carries_shifts(@carried, view, bottom, 0, shift_count) }

  // The compiler would unroll a `for`, and then run out of registers.
  var shift: Size = 0
  while shift < shift_count {
    invariant shift <= shift_count, keeps_distances(@distances, view, top, bottom, shift, top)
    invariant carries_shifts(@carried, view, top, shift, shift_count)
    invariant if bottom % 2 == 0 { carries_shifts(@carried, view, bottom, 0, shift) }

    (dx, dy) = shifts[shift]
    proof is_listed(shift)
    var above: Line = [zeros; phases], middle: Line = [zeros; phases]
    lines.copy_line(@carried[shift][0], edit above)
    lines.copy_line(@carried[shift][1], edit middle)

    // The tile needs `dy` rows above it. The two rows before those only fill `above` and `middle`.
    for row in max(top, (first_row - dy - 2) / 2 * 2)..bottom by 2 {
      invariant row % 2 == 0, carries(above, middle, view, row, shift)
      invariant keeps_distances(@distances, view, top, bottom, shift, row)

      below = @differences(row + 1, dx, dy, view)
      prove if row > 0 { has_differences(below, view, row + 1, dx, dy) }
      var shared: Line = [zeros; phases]
      for phase in 0..phases {
        invariant keeps_distances(@distances, view, top, bottom, shift, row)
        invariant if row >= first_row - dy { keeps_phases(@distances, view, row, shift, phase) }
        invariant every done in 0..phase {
          identical(shared[done], plus(middle[done], below[done]))
        }

        spec before = @distances
        shared[phase] = plus(middle[phase], below[phase])
        found = plus(above[phase], shared[phase])
        proof if row >= first_row - dy {
          adds_three_rows(above, middle, below, found, view, row, shift, phase)
        }

        @store_distances(row, shift, phase, found, view)
        proof all_survive_a_store(before, @distances, view, top, bottom, shift, row, phase)
      }

      spec earlier = middle
      (above, middle) = (copy below, @differences(row + 2, dx, dy, view))
      prove if row + 1 < bottom { has_differences(middle, view, row + 2, dx, dy) }
      spec is_needed = first_row - dy <= row + 1 < bottom
      for phase in 0..phases {
        invariant keeps_distances(@distances, view, top, bottom, shift, row + 1)
        invariant if is_needed { keeps_phases(@distances, view, row + 1, shift, phase) }

        spec before = @distances
        found = plus(shared[phase], middle[phase])
        proof if is_needed {
          adds_three_rows(earlier, below, middle, found, view, row + 1, shift, phase)
        }

        @store_distances(row + 1, shift, phase, found, view)
        proof all_survive_a_store(before, @distances, view, top, bottom, shift, row + 1, phase)
      }

      prove keeps_distances(@distances, view, top, bottom, shift, row + 2)
    }

    prove keeps_distances(@distances, view, top, bottom, shift + 1, top)
    prove if bottom % 2 == 0 { carries(above, middle, view, bottom, shift) }
    lines.copy_line(above, edit @carried[shift][0])
    lines.copy_line(middle, edit @carried[shift][1])
    shift += 1
  }
}

// How much each pixel of a row, and the two beside it, differ from those that are (dx, dy) away.
inline fn Tile.differences<channels>(
  self,
  row: Size,
  dx: Across,
  dy: Down,
  view: ProofOnly<View>,
) -> Line {
  spec is_loaded = has_color_row(@colors[row % kept_rows], view, row)
    and has_color_row(@colors[(row + dy) % kept_rows], view, row + dy)
  proved require view.fits(channels)
  claim if is_loaded { has_differences(result, view, row, dx, dy) }

  var found: Line = [zeros; phases]
  for phase in 0..phases {
    invariant if is_loaded {
      every done in 0..phase { has_own_differences(found[done], view, row, done, dx, dy) }
    }

    a = @colors[row % kept_rows][search_radius + phase]
    b = @colors[(row + dy) % kept_rows][search_radius + phase + dx]
    prove if is_loaded {
      has_colors(a, view, row, phase) and has_colors(b, view, row + dy, phase + dx)
    }

    found[phase] = a.difference_from<channels>(b)
    prove if is_loaded { has_own_differences(found[phase], view, row, phase, dx, dy) }
  }

  lines.sum_across(found)
}

inline fn Colors.difference_from<channels>(self, other: Colors) -> Words {
  claim every k in 0..lanes {
    (here, there) = (@red_and_green[k], other.red_and_green[k])
    smaller = 2 * Int(min(here % 256, there % 256) + min(here / 256, there / 256))
      + min(@twice_blue[k], other.twice_blue[k])
    exact = if channels == 1 {
      (Int(@sum[k]) - other.sum[k]).abs()
    } else {
      Int(@sum[k]) + other.sum[k] - smaller
    }

    if 0 <= exact <= 3 * 255 { result[k] == exact }
  }

  if channels == 1 {
    return words(k => u16.wrap(i16.wrap(@sum[k] -% other.sum[k]).abs()))
  }

  (here, there) = (as_bytes(@red_and_green), as_bytes(other.red_and_green))
  red_and_green = pair_products(bytes(k => min(here[k], there[k])), [2; 2 * lanes])
  blue = words(k => min(@twice_blue[k], other.twice_blue[k]))
  words(k => @sum[k] +% other.sum[k] -% red_and_green[k] -% blue[k])
}

inline fn Tile.store_distances<channels>(
  edit self,
  row: Size,
  shift: Shift,
  phase: Size,
  found: Words,
  view: ProofOnly<View>,
) {
  proved require phase < phases
  claim differ_only_at(old @distances, @distances, start_of(row, shift, phase))
  spec is_right = keeps_phases(old @distances, view, row, shift, phase)
    and has_distances(found, 0, view, row, shift, phase)
  claim if is_right { keeps_phases(@distances, view, row, shift, phase + 1) }

  slot = slot_of(row, shift, phase)
  for k in 0..lanes { @distances[slot + k] = found[k] }
}

fn offset_of(shift: Int) -> (Across, Down) {
  position = shift + search_radius + 1
  (position % search_side - search_radius, position / search_side)
}

inline fn shift_of(dx: Across, dy: Down) -> Shift { dy * search_side + dx - 1 }

// Where a vector of distances starts. A phase past either end of the line is read one lane along,
// so `distances` has a spare vector at each end.
inline fn slot_of(row: Size, shift: Shift, phase: Int) -> Size {
  claim if 0 <= phase < phases { result == start_of(row, shift, phase) }
  claim if -phases <= phase < 0 { result == start_of(row, shift, phase + phases) - 1 }
  claim if phases <= phase < 2 * phases { result == start_of(row, shift, phase - phases) + 1 }

  line = row % kept_distance_rows * shift_count + shift
  lanes + line * line_width + (phase & (phases - 1)) * lanes + (phase >> 3)
}

// Leaves a row of the cleaned picture in `samples`.
simd fn Tile.clean_row<channels>(edit self, row: Size, amount: Amount, view: ProofOnly<View>) {
  require row >= first_row
  proved require @can_average(view, row), has_colors_around(@colors, view, row)
  claim has_results(@samples, view, row, amount)

  var levels: [Line; channels] = [[zeros; phases]; channels]

  // Each parity gets its own copy of the code, in which the offsets are constants.
  if row % 2 == 0 {
    @average(row, 0, edit levels, view)
  } else {
    @average(row, 1, edit levels, view)
  }

  if amount != full_amount {
    @blend(row, amount, edit levels, view)
  } else {
    proof keeps_the_averages(levels, view, row)
  }

  prove are_cleaned(levels, view, row, amount)

  var packed: [PackedLine; channels] = [[zeros; phases / 2]; channels]
  for channel in 0..channels {
    invariant every done in 0..channel {
      every x in margin..view.width - margin {
        lines.packed_level(packed[done], x) == view.pixel(x, row).cleaned(amount, done)
      }
    }

    packed[channel] = lines.pack(levels[channel])
  }

  lines.gather<channels>(packed, edit @samples)
}

// Finds each pixel's weighted average. `parity` is 0 for an even row, and 1 for an odd one.
inline fn Tile.average<channels>(
  self,
  row: Size,
  parity: Int,
  edit levels: [Line; channels],
  view: ProofOnly<View>,
) {
  require row >= first_row, 0 <= parity <= 1
  proved require parity == row % 2, @can_average(view, row)
  claim every channel in 0..channels {
    every phase in 0..phases {
      has_averages(levels[channel][phase], Group { view, row, phase }, channel)
    }
  }

  first_dy = -search_radius - parity  // The offset of the highest row in a column's stacks
  var phase: Size = 0
  while phase < phases {
    invariant every channel in 0..channels {
      every done in 0..phase {
        has_averages(levels[channel][done], Group { view, row, phase: done }, channel)
      }
    }

    group: ProofOnly<Group> = proof_only(Group { view, row, phase })
    (cutoffs, scales) = @limits(row, phase, view)
    var totals: [Sums; 2] = [[0; lanes / 2]; 2]
    var sums: [[Sums; 2]; channels] = [[[0; lanes / 2]; 2]; channels]
    for column in 0..search_side {
      invariant every half in 0..2 {
        has_added(totals, sums, group, half, column - search_radius, first_dy)
      }

      dx = column - search_radius
      for stack in 0..stacks_per_column {
        dy = first_dy + stack * stack_height
        var weights = [zeros; stack_height]
        for i in 0..stack_height {
          invariant every done in 0..i { has_fine_weights(weights[done], group, dx, dy + done) }

          weights[i] = @weights_to(row, phase, dx, dy + i, cutoffs, scales, view)
        }

        stacks = @stacks[(row / 2 + 2 * stack - 1) % (kept_rows / 2)][phase + column]
        add_stacks<channels>(edit totals, edit sums, weights, stacks, group, proof_only((dx, dy)))
      }

      proof ends_a_column(totals, sums, group, 0, dx, first_dy + stacked_rows)
      proof ends_a_column(totals, sums, group, 1, dx, first_dy + stacked_rows)
    }

    for channel in 0..channels {
      invariant every done in 0..channel { has_averages(levels[done][phase], group, done) }

      levels[channel][phase] = rounded_averages(sums[channel], totals)
      proof ends_the_area(levels[channel][phase], totals, sums, group, first_dy, channel)
    }

    phase += 1
  }
}

// Returns each pixel's cutoff and its scale.
inline fn Tile.limits<channels>(
  self,
  row: Size,
  phase: Size,
  view: ProofOnly<View>,
) -> (Words, Words) {
  require row >= first_row, phase < phases
  proved require has_tolerances_around(@tolerances, view, row)
  spec group = Group { view, row, phase }
  claim has_limits(result.0, result.1, group)

  above = @tolerances[(row - 1) % kept_rows][phase]
  below = @tolerances[(row + 1) % kept_rows][phase]
  totals = plus(plus(above, @tolerances[row % kept_rows][phase]), below)
  cutoffs = words(k => totals[k] / tolerance_per_level + 1)

  (cutoffs, words(k => scale_for(cutoffs[k])))
}

inline fn Tile.weights_to<channels>(
  self,
  row: Size,
  phase: Size,
  dx: Across,
  dy: Int,
  cutoffs: Words,
  scales: Words,
  view: ProofOnly<View>,
) -> Words {
  spec group = Group { view, row, phase }
  proved require phase < phases, @can_average(view, row), has_limits(cutoffs, scales, group)
  claim has_fine_weights(result, group, dx, dy)

  if dx == 0 and dy == 0 { return [max_weight << weight_shift; lanes] }
  if not -search_radius <= dy <= search_radius { return zeros }

  found = @distances_to(row, phase, dx, dy, view)
  weights = words(k => fine_weight(found[k], cutoffs[k], scales[k]))
  prove every k in 0..lanes {
    if group.has(k) {
      weights[k] >> weight_shift == padded_weight(group.pixel(k), dx, dy)
    }
  } by {
    weighs_as_plain(found[k], group.pixel(k).limit())
  }

  weights
}

// Adds four neighbors to each pixel's sums. `first` is the offset of the highest.
inline fn add_stacks<channels>(
  edit totals: [Sums; 2],
  edit sums: [[Sums; 2]; channels],
  weights: [Words; stack_height],
  stacks: [[Bytes; 2]; channels],
  group: ProofOnly<Group>,
  first: ProofOnly<(Int, Int)>,
) {
  spec dx = first.0
  spec dy = first.1
  proved require -search_radius <= dx <= search_radius,
    has_stacks(stacks, group.view, group.row + dy + 3, group.phase + dx)
  proved require every i in 0..stack_height { has_fine_weights(weights[i], group, dx, dy + i) }
  proved require every half in 0..2 { has_added(totals, sums, group, half, dx, dy) }
  claim every half in 0..2 { has_added(totals, sums, group, half, dx, dy + stack_height) }

  (upper, lower) = (pair_weights(weights[0], weights[1]), pair_weights(weights[2], weights[3]))
  for half in 0..2 {
    invariant every other in 0..2 {
      has_added(totals, sums, group, other, dx, if other < half { dy + stack_height } else { dy })
    }

    spec totals_before = totals
    spec before = sums
    four = zip(upper, lower, half)
    add_products(edit totals[half], four, [1; 2 * lanes])
    proof adds_four_weights(totals_before[half], totals[half], four, group, half, dx, dy)
    for channel in 0..channels {
      invariant every other in 0..channels {
        identical(sums[other][1 - half], before[other][1 - half])
          and has_sums(
            sums[other][half],
            group,
            half,
            dx,
            if other < channel { dy + stack_height } else { dy },
            other,
          )
      }

      spec earlier = sums[channel][half]
      add_products(edit sums[channel][half], four, stacks[channel][half])
      proof adds_four_levels(
        earlier,
        sums[channel][half],
        four,
        stacks[channel][half],
        group,
        half,
        dx,
        dy,
        channel,
      )
    }
  }
}

inline fn rounded_averages(sums: [Sums; 2], totals: [Sums; 2]) -> Words {
  claim are_averages(result, sums, totals)

  var averages: [Sums; 2] = [[0; lanes / 2]; 2]
  for half in 0..2 {
    invariant every done in 0..half {
      every k in 0..lanes / 2 {
        is_average(averages[done][k], sums[done][k], totals[done][k])
      }
    }

    for k in 0..lanes / 2 {
      averages[half][k] = rounded_average(sums[half][k], totals[half][k])
    }
  }

  unzip(averages)
}

// A distance is kept at the earlier of its two patches.
inline fn Tile.distances_to<channels>(
  self,
  row: Size,
  phase: Size,
  dx: Across,
  dy: Across,
  view: ProofOnly<View>,
) -> Words {
  proved require phase < phases, dx != 0 or dy != 0, @can_average(view, row)
  spec group = Group { view, row, phase }
  claim every k in 0..lanes {
    if group.has(k) { result[k] == group.pixel(k).distance_to(dx, dy) }
  } by {
    pixel = group.pixel(k)
    is_the_same_both_ways(view.photo, pixel.x, pixel.y, pixel.x + dx, pixel.y + dy)
  }

  slot = if dy > 0 or (dy == 0 and dx > 0) {
    proof is_at_its_slot(@distances, view, row, dx, dy, phase)
    slot_of(row, shift_of(dx, dy), phase)
  } else {
    proof is_at_its_slot(@distances, view, row + dy, -dx, -dy, phase + dx)
    slot_of(row + dy, shift_of(-dx, -dy), phase + dx)
  }

  words(k => @distances[slot + k])
}

// How many of the distances below a cutoff its weight falls over. A cutoff is one more than a
// limit.
inline fn span_of(cutoff: u16) -> u16 { (cutoff +% 1) / 2 }

// What a span is multiplied by to fill 16 bits. Vectors can't divide integers, and the extra half
// keeps an F32's rounding from reaching a whole number.
inline fn scale_for(cutoff: u16) -> u16 {
  spec is_possible = 1 <= cutoff <= max_distance + 1
  claim if is_possible { result == 65_535 / ((cutoff + 1) / 2) }

  quotient = F32(65_535.5) / F32(span_of(cutoff))
  proof if is_possible { floors_exactly(quotient, 65_535, span_of(cutoff), 65_535) }
  u16(quotient.to_int_clamped(0, 65_535))
}

// A fine weight has this many bits below the real one.
const weight_shift = 11

inline fn fine_weight(distance: u16, cutoff: u16, scale: u16) -> u16 {
  closeness = min(cutoff.saturating_sub(distance), span_of(cutoff)) *% scale
  u16.wrap((u32(closeness) * u32(closeness)) >> 16)
}

// The 16-bit weight is the plain one, given its exact scale.
pub proof fn weighs_as_plain(distance: u16, limit: Limit) {
  claim fine_weight(distance, u16(limit + 1), u16(65_535 / (limit / 2 + 1))) >> weight_shift
    == plain.weight(distance, limit)
  claim fine_weight(distance, u16(limit + 1), u16(65_535 / (limit / 2 + 1))) >> weight_shift
    == model.weight(distance, limit)
}

// Makes each of two fine weights a real one, in a byte of its own.
inline fn pair_weights(low: Words, high: Words) -> Words {
  claim every k in 0..lanes {
    result[k] == (low[k] >> weight_shift) + 256 * (high[k] >> weight_shift)
  }

  words(k => (low[k] >> weight_shift) | ((high[k] >> (weight_shift - 8)) & (max_weight << 8)))
}

// `sum` is of levels less `mid_level`. The extra half keeps the quotient so far from a whole number
// that multiplying by a rounded reciprocal, which the channels share, can't change its floor.
inline fn rounded_average(sum: i32, total: i32) -> i32 {
  claim is_average(result, sum, total)

  reciprocal = F32(1) / F32(total)
  rounding = (F32(total >> 1) + 0.5).mul_add(reciprocal, F32(mid_level))
  quotient = F32(sum).mul_add(reciprocal, rounding)
  proof if are_possible(sum, total) {
    rounds_little(F32(sum), F32(total), F32(total >> 1))
    floors_exactly(quotient, sum + mid_level * total + total / 2, total, 255)
  }

  i32(quotient.to_int_clamped(0, 255))
}
