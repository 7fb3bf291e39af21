// Why the fast filter's ranges and saved levels are the model's.
part of tile

spec fn has_colors_around(
  colors: [[Colors; wide_phases]; kept_rows],
  view: View,
  row: Int,
) -> Bool {
  every near in max(row - search_radius, 0)..row + search_radius + 1 {
    has_color_row(colors[near % kept_rows], view, near)
  }
}

proof fn has_its_levels(colors: Colors, view: View, row: Int, phase: Int) {
  require has_colors(colors, view, row, phase)
  claim every channel in 0..view.photo.channels {
    every k in 0..lanes {
      x = phases * k + phase
      if view.has(x, 0) {
        colors.level(view.photo.channels, channel, k) == view.level(x, row, channel)
      }
    }
  }
}

spec fn Levels.level(self, channel: Int, k: Int) -> Int {
  require 0 <= k < lanes

  match channel {
    0 => @first_two[k] % 256
    1 => @first_two[k] / 256
    else => @twice_third[k] / 2
  }
}

spec fn are_darker(found: Levels, a: Levels, b: Levels) -> Bool {
  every channel in 0..3 {
    every k in 0..lanes {
      found.level(channel, k) == min(a.level(channel, k), b.level(channel, k))
    }
  }
}

spec fn are_brighter(found: Levels, a: Levels, b: Levels) -> Bool {
  every channel in 0..3 {
    every k in 0..lanes {
      found.level(channel, k) == max(a.level(channel, k), b.level(channel, k))
    }
  }
}

// The ranges that take in each pixel's first `count` neighbors.
spec fn has_ranges(darkest: Levels, brightest: Levels, group: Group, count: Int) -> Bool {
  opaque

  every channel in 0..group.view.photo.channels {
    every k in 0..lanes {
      range = group.pixel(k).range(channel, count)
      if group.has(k) {
        darkest.level(channel, k) == range.darkest
          and brightest.level(channel, k) == range.brightest
      }
    }
  }
}

spec fn has_cleaned(levels: Words, group: Group, amount: Int, channel: Int) -> Bool {
  opaque

  every k in 0..lanes {
    levels[k] < 256 and if group.has(k) { levels[k] == group.pixel(k).cleaned(amount, channel) }
  }
}

spec fn has_cleaned_or_averages(
  levels: Words,
  group: Group,
  amount: Int,
  channel: Int,
  is_cleaned: Bool,
) -> Bool {
  opaque

  if is_cleaned {
    has_cleaned(levels, group, amount, channel)
  } else {
    has_averages(levels, group, channel)
  }
}

spec fn are_cleaned(levels: [Line], view: View, row: Int, amount: Int) -> Bool {
  every channel, line in levels {
    every phase in 0..phases {
      has_cleaned(line[phase], Group { view, row, phase }, amount, channel)
    }
  }
}

proof fn blends_a_group(
  found: Words,
  own: Words,
  average: Words,
  low: Words,
  high: Words,
  group: Group,
  amount: Amount,
  channel: Int,
) {
  require has_levels(own, group.view, group.row, group.phase, channel),
    has_averages(average, group, channel)
  require every k in 0..lanes {
    found[k] == blend.blended(own[k], average[k], amount, low[k], high[k])
  }

  require every k in 0..lanes {
    range = group.pixel(k).range(channel, search_area)
    if group.has(k) {
      if amount > full_amount {
        low[k] == range.darkest and high[k] == range.brightest
      } else {
        low[k] == 0 and high[k] == 255
      }
    }
  }

  claim has_cleaned(found, group, amount, channel)

  prove every k in 0..lanes {
    if group.has(k) { found[k] == group.pixel(k).cleaned(amount, channel) }
  } by {
    if amount <= full_amount { model.is_never_stopped(group.pixel(k), amount, channel) }
  }
}

proof fn keeps_the_averages(levels: [Line], view: View, row: Int) {
  require every channel, line in levels {
    every phase in 0..phases {
      has_averages(line[phase], Group { view, row, phase }, channel)
    }
  }

  claim are_cleaned(levels, view, row, full_amount)

  prove every channel in 0..levels.size {
    every x in 0..line_width {
      view.pixel(x, row).cleaned(full_amount, channel) == view.pixel(x, row).average(channel)
    }
  } by {
    model.is_never_stopped(view.pixel(x, row), full_amount, channel)
  }
}
