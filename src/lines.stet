// How the fast filter holds a row of 256 pixels in vectors.
//
// The pixels are dealt out to eight vectors, which are called phases: pixel x is in lane x / 8 of
// phase x % 8. So the pixels beside those of one vector are the same lanes of another vector, and
// looking sideways is just a load. Only a step past the last phase has to move the lanes along.
// What that moves in at either end is wrong, but it stays in the margin that the filter drops.
import ./vectors {
  Bytes, Words, as_bytes, as_words, bytes, channel_of, from_next_lane, from_previous_lane, lanes,
  pair, plus, words, zeros,
}

pub const phases = 8
pub const line_width = phases * lanes
pub type Line = [Words; phases]

// One channel of a row. Each word has the samples of two phases, with the even one in its low byte.
pub type PackedLine = [Words; phases / 2]

// Copies a line, one vector at a time.
pub inline fn copy_line(from: Line, edit to: Line) {
  claim identical(to, from)

  for phase in 0..phases {
    for k in 0..lanes { to[phase][k] = from[phase][k] }
  }
}

// Deals out one channel of a row's samples.
pub inline fn deal<channels>(samples: [u8], channel: Size) -> PackedLine {
  require samples.size == line_width * channels, channel < channels
  claim every part in 0..4 {
    every k in 0..lanes {
      x = phases * k + 2 * part
      result[part][k]
        == samples[x * channels + channel] + 256 * Int(samples[(x + 1) * channels + channel])
    }
  }

  var in_order: PackedLine = [zeros; 4]
  for part in 0..4 {
    in_order[part] = as_words(channel_of<channels>(samples[2 * lanes * channels * part..], channel))
  }

  // Sort each vector by phase, and then gather each phase's eight lanes from the four vectors.
  var sorted: PackedLine = [zeros; 4], dealt: PackedLine = [zeros; 4]
  for part in 0..4 { sorted[part] = words(k => in_order[part][k % 8 * 4 + k / 8]) }
  for part in 0..4 { dealt[part] = words(k => sorted[k / 8][part * 8 + k % 8]) }
  dealt
}

// The level of pixel x.
pub spec fn packed_level(packed: PackedLine, x: Int) -> Int {
  opaque

  require 0 <= x < line_width

  both = packed[x % phases / 2][x / phases]
  if x % 2 == 0 { both % 256 } else { both / 256 }
}

// Undoes `deal`, for all of the channels.
pub inline fn gather<channels>(dealt: [PackedLine; channels], edit samples: [u8]) {
  require samples.size == line_width * channels
  claim every i, level in samples { level == packed_level(dealt[i % channels], i / channels) }

  for part in 0..4 {
    invariant every i in 0..2 * lanes * channels * part {
      samples[i] == packed_level(dealt[i % channels], i / channels)
    }

    var in_order: [Bytes; channels] = [[0; 2 * lanes]; channels]
    for channel in 0..channels {
      invariant every c in 0..channel {
        every k in 0..2 * lanes {
          in_order[c][k] == packed_level(dealt[c], 2 * lanes * part + k)
        }
      }

      sorted = words(k => dealt[channel][k / 8][part * 8 + k % 8])
      in_order[channel] = as_bytes(words(k => sorted[k % 4 * 8 + k / 4]))
      prove every k in 0..lanes {
        in_order[channel][2 * k] + 256 * Int(in_order[channel][2 * k + 1])
          == dealt[channel][k % 4][part * 8 + k / 4]
      }
    }

    for third in 0..channels {
      invariant every i in 0..2 * lanes * (channels * part + third) {
        samples[i] == packed_level(dealt[i % channels], i / channels)
      }

      first = 2 * lanes * third
      mixed = bytes(k => in_order[(first + k) % channels][(first + k) / channels])
      for k in 0..2 * lanes { samples[2 * lanes * channels * part + first + k] = mixed[k] }
    }
  }
}

pub inline fn pack(line: Line) -> PackedLine {
  proved require every levels in line {
    every level in levels { level < 256 }
  }

  claim every x in 0..line_width { packed_level(result, x) == line[x % phases][x / phases] }

  var packed: PackedLine = [zeros; phases / 2]
  for half in 0..phases / 2 { packed[half] = pair(line[2 * half], line[2 * half + 1]) }
  packed
}

pub inline fn unpack(packed: PackedLine, phase: Size) -> Words {
  require phase < phases
  claim every k in 0..lanes {
    result[k]
      == if phase % 2 == 0 { packed[phase / 2][k] % 256 } else { packed[phase / 2][k] / 256 }
  }

  both = words(k => packed[phase / 2][k])
  if phase % 2 == 0 { words(k => both[k] & 255) } else { words(k => both[k] >> 8) }
}

// Returns a phase that may be up to a whole line before the first, or after the last.
pub inline fn phase_at(line: Line, phase: Int) -> Words {
  require -phases <= phase < 2 * phases
  claim every k in 0..lanes {
    result[k]
      == if phase < 0 {
        line[phase + phases][max(k - 1, 0)]
      } else if phase >= phases {
        line[phase - phases][min(k + 1, lanes - 1)]
      } else {
        line[phase][k]
      }
  }

  inside = words(k => line[phase & (phases - 1)][k])
  if phase < 0 {
    from_previous_lane(inside)
  } else if phase >= phases {
    from_next_lane(inside)
  } else {
    inside
  }
}

spec fn is_sum_across(sums: Words, line: Line, phase: Int) -> Bool {
  require 0 <= phase < phases

  every k in 0..lanes {
    left = if phase == 0 { line[phases - 1][max(k - 1, 0)] } else { line[phase - 1][k] }
    right = if phase == phases - 1 { line[0][min(k + 1, lanes - 1)] } else { line[phase + 1][k] }
    total = Int(left) + line[phase][k] + right
    if total <= 65_535 { sums[k] == total }
  }
}

// Adds to each pixel's number those of the pixels on its left and right.
pub inline fn sum_across(line: Line) -> Line {
  claim every phase in 0..phases { is_sum_across(result[phase], line, phase) }

  var sums: Line = [zeros; phases]
  for half in 0..phases / 2 {
    even = 2 * half
    both = plus(line[even], line[even + 1])
    sums[even] = plus(phase_at(line, even - 1), both)
    sums[even + 1] = plus(both, phase_at(line, even + 2))
  }

  sums
}
