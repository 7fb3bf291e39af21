// What each stage of the fast filter leaves in a Tile, in the model's terms.
part of tile

// The photo as a tile sees it: its pixel 0 of row 0 is at (left, top). Only the first `width`
// pixels of a line are the photo's, and nothing is claimed about the rest.
spec data View { photo: Picture, tolerances: Tolerances, left: Int, top: Int, width: Int }

spec fn view_of(photo: Picture, tolerances: Tolerances, area: Area) -> View {
  View {
    photo,
    tolerances,
    left: area.left - margin,
    top: area.top - first_row,
    width: area.width + 2 * margin,
  }
}

inline spec fn View.fits(self, channels: Int) -> Bool {
  @photo.channels == channels and @width <= line_width
}

// Whether a pixel is the photo's, and so are this many on each side of it.
inline spec fn View.has(self, x: Int, around: Int) -> Bool { around <= x < @width - around }

inline spec fn View.level(self, x: Int, row: Int, channel: Int) -> Int {
  model.level(@photo, @left + x, @top + row, channel)
}

spec fn has_table<channels>(halves: [[[Bytes; 4]; 2]; channels], tolerances: Tolerances) -> Bool {
  every channel in 0..min(channels, 3) {
    every level in 0..256 { entry(halves[channel], level) == tolerances[channel][level] }
  }
}

inline spec fn entry(halves: [[Bytes; 4]; 2], level: Int) -> Int {
  require 0 <= level < 256

  halves[0][level / 64][level % 64] + 256 * Int(halves[1][level / 64][level % 64])
}

spec fn has_samples(
  samples: [u8],
  channels: Int,
  view: View,
  row: Int,
  from: Int,
  to: Int,
) -> Bool {
  require channels > 0

  every i, level in samples {
    if from * channels <= i < to * channels { level == view.level(i / channels, row, i % channels) }
  }
}

proof fn is_in_row(photo: Picture, levels: [u8], x: Int, y: Int, channel: Int) {
  row_size = photo.width * photo.channels
  start = model.reflected(y, photo.height) * row_size

  require 0 <= channel < photo.channels, 0 <= start, start + row_size <= photo.samples.size
  require levels == photo.samples[start..start + row_size]

  claim levels[model.reflected(x, photo.width) * photo.channels + channel]
    == model.level(photo, x, y, channel)
}

// A phase may be beyond either end of the line.
spec fn has_levels(levels: Words, view: View, row: Int, phase: Int, channel: Int) -> Bool {
  every k in 0..lanes {
    x = phases * k + phase
    if view.has(x, 0) { levels[k] == view.level(x, row, channel) }
  }
}

spec fn has_colors(colors: Colors, view: View, row: Int, phase: Int) -> Bool {
  opaque

  every k in 0..lanes {
    x = phases * k + phase
    (red, green, blue) = (view.level(x, row, 0), view.level(x, row, 1), view.level(x, row, 2))
    if view.has(x, 0) {
      if view.photo.channels == 1 {
        colors.sum[k] == red
      } else {
        colors.sum[k] == red + green + blue
          and colors.red_and_green[k] == red + 256 * green
          and colors.twice_blue[k] == 2 * blue
      }
    }
  }
}

spec fn Colors.level(self, channels: Int, channel: Int, k: Int) -> Int {
  require 0 <= k < lanes

  if channels == 1 { return @sum[k] }
  match channel {
    0 => @red_and_green[k] % 256
    1 => @red_and_green[k] / 256
    else => @twice_blue[k] / 2
  }
}

spec fn has_color_row(colors: [Colors; wide_phases], view: View, row: Int) -> Bool {
  every wide in 0..wide_phases { has_colors(colors[wide], view, row, wide - search_radius) }
}

// The tolerances of a phase's first few channels, added up.
spec fn has_own_tolerances(sums: Words, view: View, row: Int, phase: Int, count: Int) -> Bool {
  every k in 0..lanes {
    x = phases * k + phase
    if view.has(x, 0) { sums[k] == view.tolerance(x, row, count) }
  }
}

spec fn View.tolerance(self, x: Int, row: Int, count: Int) -> Int {
  claim 0 <= result <= max(count, 0) * 255 * tolerance_per_level

  if not 1 <= count <= 3 { return 0 }
  @tolerance(x, row, count - 1) + @tolerances[count - 1][@level(x, row, count - 1)]
}

spec fn has_tolerances(sums: Line, view: View, row: Int) -> Bool {
  opaque

  every phase in 0..phases {
    every k in 0..lanes {
      x = phases * k + phase
      if view.has(x, patch_radius) {
        sums[phase][k]
          == model.row_tolerance(view.photo, view.tolerances, view.left + x, view.top + row)
      }
    }
  }
}

proof fn adds_tolerances_across(line: Line, view: View, row: Int) {
  require view.width <= line_width
  require every phase in 0..phases {
    has_own_tolerances(line[phase], view, row, phase, view.photo.channels)
  }

  claim has_tolerances(lines.sum_across(line), view, row)

  prove every phase in 0..phases {
    every k in 0..lanes {
      x = phases * k + phase
      if view.has(x, 0) {
        line[phase][k]
          == model.pixel_tolerance(view.photo, view.tolerances, view.left + x, view.top + row)
      }
    }
  }
}

spec fn has_stack(stack: Bytes, view: View, row: Int, phase: Int, channel: Int, half: Int) -> Bool {
  opaque

  every k in 0..lanes / 2 {
    x = phases * zipped_lane(half, k) + phase
    if view.has(x, 0) {
      as_signed(stack[4 * k]) == view.level(x, row - 3, channel) - mid_level
        and as_signed(stack[4 * k + 1]) == view.level(x, row - 2, channel) - mid_level
        and as_signed(stack[4 * k + 2]) == view.level(x, row - 1, channel) - mid_level
        and as_signed(stack[4 * k + 3]) == view.level(x, row, channel) - mid_level
    }
  }
}

spec fn has_stacks(stacks: [[Bytes; 2]], view: View, row: Int, phase: Int) -> Bool {
  every channel, halves in stacks {
    every half in 0..2 { has_stack(halves[half], view, row, phase, channel, half) }
  }
}

spec fn has_stack_row<channels>(
  stacks: [[[Bytes; 2]; channels]; wide_phases],
  view: View,
  row: Int,
) -> Bool {
  every wide in 0..wide_phases { has_stacks(stacks[wide], view, row, wide - search_radius) }
}

// The oldest row that's still kept, once those before `end` are loaded.
inline spec fn oldest(end: Int) -> Int { max(end - kept_rows, first_row - margin) }

spec fn keeps_colors(colors: [[Colors; wide_phases]; kept_rows], view: View, end: Int) -> Bool {
  every row in oldest(end)..end { has_color_row(colors[row % kept_rows], view, row) }
}

spec fn keeps_tolerances(sums: [Line; kept_rows], view: View, end: Int) -> Bool {
  every row in oldest(end)..end { has_tolerances(sums[row % kept_rows], view, row) }
}

spec fn keeps_stacks<channels>(
  stacks: [[[[Bytes; 2]; channels]; wide_phases]; kept_rows / 2],
  view: View,
  end: Int,
) -> Bool {
  every row in oldest(end)..end {
    if row % 2 == 0 and row >= first_row - 2 {
      has_stack_row(stacks[row % kept_rows / 2], view, row)
    }
  }
}

inline spec fn Tile.is_loaded<channels>(self, view: View, end: Int) -> Bool {
  keeps_colors(@colors, view, end)
    and keeps_tolerances(@tolerances, view, end)
    and keeps_stacks(@stacks, view, end)
}

inline spec fn across(shift: Int) -> Int {
  (shift + search_radius + 1) % search_side - search_radius
}

inline spec fn down(shift: Int) -> Int { (shift + search_radius + 1) / search_side }

proof fn is_listed(shift: Int) {
  require 0 <= shift < shift_count
  claim shifts[shift].0 == across(shift) and shifts[shift].1 == down(shift)
}

spec fn has_own_differences(
  found: Words,
  view: View,
  row: Int,
  phase: Int,
  dx: Int,
  dy: Int,
) -> Bool {
  every k in 0..lanes {
    x = phases * k + phase
    (u, v) = (view.left + x, view.top + row)
    if view.has(x, 0) and view.has(x + dx, 0) {
      found[k] == model.pixel_distance(view.photo, u, v, u + dx, v + dy)
    }
  }
}

spec fn has_differences(found: Line, view: View, row: Int, dx: Int, dy: Int) -> Bool {
  opaque

  every phase in 0..phases {
    every k in 0..lanes {
      x = phases * k + phase
      (u, v) = (view.left + x, view.top + row)
      if view.has(x, patch_radius) and view.has(x + dx, patch_radius) {
        found[phase][k] == model.row_distance(view.photo, u, v, u + dx, v + dy)
      }
    }
  }
}

// The differences of a row and the one above it, if any patch that's needed has them.
spec fn carries(above: Line, middle: Line, view: View, row: Int, shift: Int) -> Bool {
  (dx, dy) = (across(shift), down(shift))
  (if row >= first_row - dy { has_differences(above, view, row - 1, dx, dy) })
    and if row + 1 >= first_row - dy { has_differences(middle, view, row, dx, dy) }
}

spec fn carries_shifts(
  carried: [[Line; 2]; shift_count],
  view: View,
  row: Int,
  from: Int,
  to: Int,
) -> Bool {
  every shift in 0..shift_count {
    if from <= shift < to {
      carries(carried[shift][0], carried[shift][1], view, row, shift)
    }
  }
}

spec fn has_distances(
  found: [u16],
  start: Int,
  view: View,
  row: Int,
  shift: Int,
  phase: Int,
) -> Bool {
  opaque

  0 <= start <= found.size - lanes and every k in 0..lanes {
    x = phases * k + phase
    (u, v) = (view.left + x, view.top + row)
    if view.has(x, patch_radius) and view.has(x + across(shift), patch_radius) {
      found[start + k] == model.distance(view.photo, u, v, u + across(shift), v + down(shift))
    }
  }
}

inline spec fn start_of(row: Int, shift: Int, phase: Int) -> Int {
  lanes * (1 + (row % kept_distance_rows * shift_count + shift) * phases + phase)
}

// The first few phases of a line of distances.
spec fn keeps_phases(kept: [u16], view: View, row: Int, shift: Int, count: Int) -> Bool {
  opaque

  every phase in 0..count {
    has_distances(kept, start_of(row, shift, phase), view, row, shift, phase)
  }
}

// The distances that a batch's rows need, as far as `compare` has got when it reaches this shift
// and this row. Those above the batch were found earlier.
spec fn keeps_distances(
  kept: [u16],
  view: View,
  top: Int,
  bottom: Int,
  at_shift: Int,
  at_row: Int,
) -> Bool {
  every shift in 0..shift_count {
    every row in max(top - search_radius, first_row - down(shift))..bottom {
      if row < top or shift < at_shift or (shift == at_shift and row < at_row) {
        keeps_phases(kept, view, row, shift, phases)
      }
    }
  }
}

spec fn differ_only_at(before: [u16], after: [u16], start: Int) -> Bool {
  before.size == after.size
    and every i in 0..after.size { start <= i < start + lanes or after[i] == before[i] }
}

// The ring has enough rows that a store never lands on a distance that's still needed.
proof fn all_survive_a_store(
  before: [u16],
  after: [u16],
  view: View,
  top: Int,
  bottom: Int,
  at_shift: Int,
  at_row: Int,
  phase: Int,
) {
  start = start_of(at_row, at_shift, phase)

  require 0 <= top <= at_row < top + batch_height, bottom <= top + batch_height
  require 0 <= at_shift < shift_count, 0 <= phase < phases, differ_only_at(before, after, start)
  require keeps_distances(before, view, top, bottom, at_shift, at_row)

  claim keeps_distances(after, view, top, bottom, at_shift, at_row)
}

// A patch's distance is the sum of its three rows' differences, and that sum doesn't wrap.
proof fn adds_three_rows(
  above: Line,
  middle: Line,
  below: Line,
  found: Words,
  view: View,
  row: Int,
  shift: Int,
  phase: Int,
) {
  (dx, dy) = (across(shift), down(shift))

  require 0 <= phase < phases
  require has_differences(above, view, row - 1, dx, dy), has_differences(middle, view, row, dx, dy)
  require has_differences(below, view, row + 1, dx, dy)
  require every k in 0..lanes {
    total = Int(above[phase][k]) + middle[phase][k] + below[phase][k]
    if total <= 65_535 { found[k] == total }
  }

  claim has_distances(found, 0, view, row, shift, phase)
}

proof fn writes_a_row(
  before: [u8],
  after: [u8],
  samples: [u8],
  photo: Picture,
  tolerances: Tolerances,
  amount: Int,
  area: Area,
  y: Int,
) {
  (view, channels) = (view_of(photo, tolerances, area), photo.channels)
  start = (y * photo.width + area.left) * channels

  require y >= 0, area.left + area.width <= photo.width, samples.size == line_width * channels
  require is_done(before, photo, tolerances, amount, area, y),
    has_results(samples, view, y + first_row, amount)
  require after.size == before.size
  require every i, level in after {
    level
      == if start <= i < start + area.width * channels {
        samples[i - start + margin * channels]
      } else {
        before[i]
      }
  }

  claim is_done(after, photo, tolerances, amount, area, y + 1)

  prove every i, level in after {
    if area.reaches(i / channels % photo.width, i / channels / photo.width, y + 1) {
      level == model.cleaned_from(photo, tolerances, amount, area.top, i)
    }
  }
}
