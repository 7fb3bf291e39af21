// Why the fast filter's weights, sums and averages are the model's.
part of tile

// The pixels of one vector.
spec data Group { view: View, row: Int, phase: Int }

// Whether a lane's pixel is in the tile's area, and not in its margin.
inline spec fn Group.has(self, lane: Int) -> Bool { @view.has(phases * lane + @phase, margin) }

inline spec fn Group.pixel(self, lane: Int) -> Pixel { @view.pixel(phases * lane + @phase, @row) }

inline spec fn View.pixel(self, x: Int, row: Int) -> Pixel {
  Pixel { photo: @photo, tolerances: @tolerances, x: @left + x, y: @top + row }
}

// All that the earlier stages have to leave for a row to be averaged.
inline spec fn Tile.can_average<channels>(self, view: View, row: Int) -> Bool {
  view.fits(channels)
    and first_row <= row < 1 << 55
    and has_tolerances_around(@tolerances, view, row)
    and has_stacks_around(@stacks, view, row)
    and keeps_distances(@distances, view, row, row + 1, shift_count, row)
}

spec fn has_tolerances_around(sums: [Line; kept_rows], view: View, row: Int) -> Bool {
  every near in max(row - 1, 0)..row + 2 { has_tolerances(sums[near % kept_rows], view, near) }
}

spec fn has_stacks_around<channels>(
  stacks: [[[[Bytes; 2]; channels]; wide_phases]; kept_rows / 2],
  view: View,
  row: Int,
) -> Bool {
  every number in max(row / 2 - 1, 0)..row / 2 + 4 {
    has_stack_row(stacks[number % (kept_rows / 2)], view, 2 * number)
  }
}

spec fn has_limits(cutoffs: Words, scales: Words, group: Group) -> Bool {
  every k in 0..lanes {
    limit = group.pixel(k).limit()
    if group.has(k) {
      cutoffs[k] == limit + 1 and scales[k] == 65_535 / (limit / 2 + 1)
    }
  }
}

// A phase past either end of a line is found one lane along.
proof fn is_at_its_slot(kept: [u16], view: View, row: Size, dx: Across, dy: Down, phase: Int) {
  require dy > 0 or dx > 0, -phases <= phase < 2 * phases, view.width <= line_width

  shift = dy * search_side + dx - 1

  require keeps_phases(kept, view, row, shift, phases)

  along = if phase < 0 { -1 } else if phase < phases { 0 } else { 1 }
  inside = phase - along * phases
  claim every k in 0..lanes {
    x = phases * k + phase
    if view.has(x, patch_radius) and view.has(x + dx, patch_radius) {
      kept[start_of(row, shift, inside) + along + k] == view.pixel(x, row).distance_to(dx, dy)
    }
  }

  prove has_distances(kept, start_of(row, shift, inside), view, row, shift, inside)
}

proof fn is_the_same_both_ways(photo: Picture, x: Int, y: Int, u: Int, v: Int) {
  claim model.distance(photo, x, y, u, v) == model.distance(photo, u, v, x, y)

  rows_are_the_same_both_ways(photo, x, y - 1, u, v - 1)
}

proof fn rows_are_the_same_both_ways(photo: Picture, x: Int, y: Int, u: Int, v: Int) {
  claim model.row_distance(photo, x, y, u, v) == model.row_distance(photo, u, v, x, y)
}

// A stack may reach one row past the search area, which has no weight.
spec fn padded_weight(pixel: Pixel, dx: Int, dy: Int) -> Int {
  opaque

  claim 0 <= result <= max_weight

  if -search_radius <= dy <= search_radius { pixel.weight_of(dx, dy) } else { 0 }
}

spec fn has_fine_weights(weights: Words, group: Group, dx: Int, dy: Int) -> Bool {
  every k in 0..lanes {
    if group.has(k) {
      weights[k] >> weight_shift == padded_weight(group.pixel(k), dx, dy)
    }
  }
}

// The weights of four neighbors, from (dx, dy) downward.
spec fn has_four_weights(four: Bytes, group: Group, half: Int, dx: Int, dy: Int) -> Bool {
  opaque

  every k in 0..lanes / 2 {
    pixel = group.pixel(zipped_lane(half, k))
    if group.has(zipped_lane(half, k)) {
      four[4 * k] == padded_weight(pixel, dx, dy)
        and four[4 * k + 1] == padded_weight(pixel, dx, dy + 1)
        and four[4 * k + 2] == padded_weight(pixel, dx, dy + 2)
        and four[4 * k + 3] == padded_weight(pixel, dx, dy + 3)
    }
  }
}

// These two add up the neighbors that are left of column dx, and those above (dx, dy).
spec fn weight_before(pixel: Pixel, dx: Int, dy: Int) -> Int {
  opaque

  claim if dx <= search_side { 0 <= result <= 1 << 13 }

  pixel.total_weight(dx + search_radius)
    + pixel.column_weight(dx, min(dy + search_radius, search_side))
}

spec fn sum_before(pixel: Pixel, dx: Int, dy: Int, channel: Int) -> Int {
  opaque

  claim 0 <= result <= 255 * weight_before(pixel, dx, dy)

  pixel.total_sum(dx + search_radius, channel)
    + pixel.column_sum(dx, min(dy + search_radius, search_side), channel)
}

spec fn has_totals(totals: Sums, group: Group, half: Int, dx: Int, dy: Int) -> Bool {
  opaque

  every k in 0..lanes / 2 {
    lane = zipped_lane(half, k)
    if group.has(lane) { totals[k] == weight_before(group.pixel(lane), dx, dy) }
  }
}

spec fn has_sums(sums: Sums, group: Group, half: Int, dx: Int, dy: Int, channel: Int) -> Bool {
  opaque

  every k in 0..lanes / 2 {
    pixel = group.pixel(zipped_lane(half, k))
    if group.has(zipped_lane(half, k)) {
      sums[k] == sum_before(pixel, dx, dy, channel) - mid_level * weight_before(pixel, dx, dy)
    }
  }
}

spec fn has_added(
  totals: [Sums; 2],
  sums: [[Sums; 2]],
  group: Group,
  half: Int,
  dx: Int,
  dy: Int,
) -> Bool {
  require 0 <= half < 2

  has_totals(totals[half], group, half, dx, dy)
    and every channel, halves in sums { has_sums(halves[half], group, half, dx, dy, channel) }
}

proof fn adds_one_level(pixel: Pixel, dx: Int, dy: Int, channel: Int, weight: Int, signed: Int) {
  require weight == padded_weight(pixel, dx, dy),
    signed == pixel.level_of(dx, dy, channel) - mid_level
  claim sum_before(pixel, dx, dy + 1, channel) - mid_level * weight_before(pixel, dx, dy + 1)
    == sum_before(pixel, dx, dy, channel)
      - mid_level * weight_before(pixel, dx, dy)
      + weight * signed
}

proof fn adds_four_weights(
  before: Sums,
  after: Sums,
  four: Bytes,
  group: Group,
  half: Int,
  dx: Int,
  dy: Int,
) {
  require -search_radius <= dx <= search_radius,
    has_totals(before, group, half, dx, dy),
    has_four_weights(four, group, half, dx, dy)
  require vectors.adds_products(before, after, four, [1; 2 * lanes])
  claim has_totals(after, group, half, dx, dy + 4)
}

proof fn adds_four_levels(
  before: Sums,
  after: Sums,
  four: Bytes,
  stack: Bytes,
  group: Group,
  half: Int,
  dx: Int,
  dy: Int,
  channel: Int,
) {
  require -search_radius <= dx <= search_radius,
    has_sums(before, group, half, dx, dy, channel),
    has_four_weights(four, group, half, dx, dy)
  require has_stack(stack, group.view, group.row + dy + 3, group.phase + dx, channel, half)
  require vectors.adds_products(before, after, four, stack)
  claim has_sums(after, group, half, dx, dy + 4, channel)

  prove every k in 0..lanes / 2 {
    if group.has(zipped_lane(half, k)) {
      pixel = group.pixel(zipped_lane(half, k))
      after[k]
        == sum_before(pixel, dx, dy + 4, channel) - mid_level * weight_before(pixel, dx, dy + 4)
    }
  } by {
    pixel = group.pixel(zipped_lane(half, k))
    adds_one_level(pixel, dx, dy, channel, four[4 * k], as_signed(stack[4 * k]))
    adds_one_level(pixel, dx, dy + 1, channel, four[4 * k + 1], as_signed(stack[4 * k + 1]))
    adds_one_level(pixel, dx, dy + 2, channel, four[4 * k + 2], as_signed(stack[4 * k + 2]))
  }
}

proof fn ends_a_column(
  totals: [Sums; 2],
  sums: [[Sums; 2]],
  group: Group,
  half: Int,
  dx: Int,
  dy: Int,
) {
  require 0 <= half < 2,
    dx >= -search_radius,
    dy > search_radius,
    has_added(totals, sums, group, half, dx, dy)
  require dy - stacked_rows <= -search_radius
  claim has_added(totals, sums, group, half, dx + 1, dy - stacked_rows)
}

// Even the margin's levels have to be bytes, since two phases are packed into one word.
spec fn has_averages(levels: Words, group: Group, channel: Int) -> Bool {
  every k in 0..lanes {
    levels[k] < 256 and if group.has(k) { levels[k] == group.pixel(k).average(channel) }
  }
}

spec fn has_results(samples: [u8], view: View, row: Int, amount: Int) -> Bool {
  channels = view.photo.channels
  every i, level in samples {
    if view.has(i / channels, margin) {
      level == view.pixel(i / channels, row).cleaned(amount, i % channels)
    }
  }
}

inline spec fn are_possible(sum: Int, total: Int) -> Bool {
  max_weight <= total <= search_side * search_side * max_weight
    and 0 <= sum + mid_level * total <= 255 * total
}

spec fn is_average(level: Int, sum: Int, total: Int) -> Bool {
  opaque

  0 <= level <= 255
    and if are_possible(sum, total) { level == (sum + mid_level * total + total / 2) / total }
}

spec fn are_averages(levels: Words, sums: [Sums; 2], totals: [Sums; 2]) -> Bool {
  every k in 0..lanes {
    (half, place) = (k % 8 / 4, k / 8 * 4 + k % 4)
    is_average(levels[k], sums[half][place], totals[half][place])
  }
}

proof fn ends_the_area(
  levels: Words,
  totals: [Sums; 2],
  sums: [[Sums; 2]],
  group: Group,
  dy: Int,
  channel: Int,
) {
  require 0 <= channel < sums.size,
    dy <= -search_radius,
    are_averages(levels, sums[channel], totals)
  require every half in 0..2 { has_added(totals, sums, group, half, search_radius + 1, dy) }
  claim has_averages(levels, group, channel)

  prove every k in 0..lanes {
    if group.has(k) { levels[k] == group.pixel(k).average(channel) }
  } by {
    (half, place) = (k % 8 / 4, k / 8 * 4 + k % 4)
    pixel = group.pixel(k)
    prove zipped_lane(half, place) == k
    prove totals[half][place] == pixel.total_weight(search_side)
    prove sums[channel][half][place] + mid_level * totals[half][place]
      == pixel.total_sum(search_side, channel)
  }
}

// With a half added to the dividend, a rounded quotient has the floor of the exact one.
proof fn floors_exactly(quotient: F32, dividend: Int, divisor: Int, most: Int) {
  require 1 <= divisor <= 4096, 0 <= dividend <= 1_000_000, dividend / divisor <= most <= 65_535
  require quotient.abs() <= 70_000.0,
    (F64(quotient) * F64(divisor) - (F64(dividend) + 0.5)).abs() <= 0.4
  claim quotient.to_int_clamped(0, most) == dividend / divisor
}

proof fn rounds_little(sum: F32, total: F32, half: F32) {
  require 31.0 <= total <= 4096.0, 0.0 <= half <= 4096.0, -500_000.0 <= sum <= 500_000.0

  reciprocal = F32(1) / total
  quotient = sum.mul_add(reciprocal, (half + 0.5).mul_add(reciprocal, F32(mid_level)))
  claim quotient.abs() <= 70_000.0
  claim (F64(quotient) * F64(total) - (F64(sum) + F64(half) + 0.5 + 128.0 * F64(total))).abs()
    <= 0.25
}
