// The fast filter's last stage, which scales each change by the amount.
part of tile

// A level for each channel of a vector's pixels, as at one end of their ranges. The first two
// channels share a word, so that one instruction compares both. Gray only uses the first.
type Levels { first_two: Words, twice_third: Words }

const all_black = Levels { first_two: zeros, twice_third: zeros }
const all_white = Levels { first_two: [255 + 256 * 255; lanes], twice_third: [2 * 255; lanes] }

// Turns each average into a cleaned level, by scaling its change by the amount.
simd fn Tile.blend<channels>(
  self,
  row: Size,
  amount: Amount,
  edit levels: [Line; channels],
  view: ProofOnly<View>,
) {
  require row >= first_row
  proved require @can_average(view, row), has_colors_around(@colors, view, row)
  proved require every channel in 0..channels {
    every phase in 0..phases {
      has_averages(levels[channel][phase], Group { view, row, phase }, channel)
    }
  }

  claim are_cleaned(levels, view, row, amount)

  var phase: Size = 0
  while phase < phases {
    invariant every channel in 0..channels {
      every other in 0..phases {
        has_cleaned_or_averages(
          levels[channel][other],
          Group { view, row, phase: other },
          amount,
          channel,
          other < phase,
        )
      }
    }

    spec group = Group { view, row, phase }
    colors = @colors[row % kept_rows][phase + search_radius]
    proof has_its_levels(colors, view, row, phase)
    own = levels_of<channels>(colors)

    // A smaller amount stays between two levels that are both in range, so nothing has to stop it.
    (darkest, brightest) = if amount > full_amount {
      @ranges(row, phase, view)
    } else {
      (all_black, all_white)
    }

    for channel in 0..channels {
      (before, average) = (own.in_channel(channel), levels[channel][phase])
      (low, high) = (darkest.in_channel(channel), brightest.in_channel(channel))
      found = words(k => blend.blended(before[k], average[k], amount, low[k], high[k]))
      prove has_cleaned(found, group, amount, channel) by {
        blends_a_group(found, before, average, low, high, group, amount, channel)
      }

      levels[channel][phase] = found
    }

    phase += 1
  }
}

// Returns the darkest and the brightest levels among each pixel and its look-alikes.
inline fn Tile.ranges<channels>(
  self,
  row: Size,
  phase: Size,
  view: ProofOnly<View>,
) -> (Levels, Levels) {
  require row >= first_row, phase < phases
  proved require @can_average(view, row), has_colors_around(@colors, view, row)
  claim has_ranges(result.0, result.1, Group { view, row, phase }, search_area)

  spec group = Group { view, row, phase }
  (cutoffs, _) = @limits(row, phase, view)
  colors = @colors[row % kept_rows][phase + search_radius]
  proof has_its_levels(colors, view, row, phase)
  own = levels_of<channels>(colors)
  var darkest = copy own, brightest = copy own
  for column in 0..search_side {
    invariant has_ranges(darkest, brightest, group, column * search_side)

    for down in 0..search_side {
      invariant has_ranges(darkest, brightest, group, column * search_side + down)

      (dx, dy) = (column - search_radius, down - search_radius)
      if dx == 0 and dy == 0 { continue }

      other = @colors[(row + dy) % kept_rows][phase + column]
      proof has_its_levels(other, view, row + dy, phase + dx)

      // A pixel stands in for its unlike neighbors.
      distances = @distances_to(row, phase, dx, dy, view)
      like = levels_of<channels>(other).if_within(distances, cutoffs, own)
      (darkest, brightest) = (darkest.darker(like), brightest.brighter(like))
    }
  }

  (darkest, brightest)
}

inline fn levels_of<channels>(colors: Colors) -> Levels {
  claim every channel in 0..channels {
    every k in 0..lanes {
      level = colors.level(channels, channel, k)
      if level < 256 { result.level(channel, k) == level }
    }
  }

  Levels {
    first_two: if channels == 1 { colors.sum } else { colors.red_and_green },
    twice_third: colors.twice_blue,
  }
}

inline fn Levels.in_channel(self, channel: Size) -> Words {
  claim every k in 0..lanes { result[k] == @level(channel, k) }

  match channel {
    0 => words(k => @first_two[k] & 255)
    1 => words(k => @first_two[k] >> 8)
    else => words(k => @twice_third[k] >> 1)
  }
}

// Keeps the pixels whose distances are below their cutoffs, and takes the others from `rest`.
inline fn Levels.if_within(self, distances: Words, cutoffs: Words, rest: Levels) -> Levels {
  claim every channel in 0..3 {
    every k in 0..lanes {
      result.level(channel, k)
        == if distances[k] < cutoffs[k] { @level(channel, k) } else { rest.level(channel, k) }
    }
  }

  Levels {
    first_two: if_less(distances, cutoffs, @first_two, rest.first_two),
    twice_third: if_less(distances, cutoffs, @twice_third, rest.twice_third),
  }
}

// These two go channel by channel.
inline fn Levels.darker(self, other: Levels) -> Levels {
  claim are_darker(result, self, other)

  (here, there) = (as_bytes(@first_two), as_bytes(other.first_two))
  Levels {
    first_two: as_words(bytes(k => min(here[k], there[k]))),
    twice_third: words(k => min(@twice_third[k], other.twice_third[k])),
  }
}

inline fn Levels.brighter(self, other: Levels) -> Levels {
  claim are_brighter(result, self, other)

  (here, there) = (as_bytes(@first_two), as_bytes(other.first_two))
  Levels {
    first_two: as_words(bytes(k => max(here[k], there[k]))),
    twice_third: words(k => max(@twice_third[k], other.twice_third[k])),
  }
}
