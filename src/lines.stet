// How the fast filter holds a row of 256 pixels in vectors.
//
// The pixels are dealt out to eight vectors, which are called phases: pixel x is in lane x / 8 of
// phase x % 8. So the pixels beside those of one vector are the same lanes of another vector, and
// looking sideways is just a load. Only a step past the last phase has to move the lanes along.
// What that moves in at either end is wrong, but it stays in the margin that the filter drops.
import ./vectors {
  Bytes, Words, as_bytes, as_words, bytes, channel_of, from_next_lane, from_previous_lane, lanes,
  plus, words, zeros,
}

pub const phases = 8
pub const line_width = phases * lanes
pub type Line = [Words; phases]

// One channel of a row. Each word has the samples of two phases, with the even one in its low byte.
pub type PackedLine = [Words; phases / 2]

// Deals out one channel of a row's samples.
pub inline fn deal<channels>(samples: [u8], channel: Size) -> PackedLine {
  require samples.size == line_width * channels, channel < channels

  var in_order: PackedLine = [zeros; 4]
  for part in 0..4 {
    in_order[part] = as_words(channel_of<channels>(samples[2 * lanes * channels * part..], channel))
  }

  // Sort each vector by phase, and then gather each phase's eight lanes from the four vectors.
  var sorted: PackedLine = [zeros; 4], dealt: PackedLine = [zeros; 4]
  for part in 0..4 { sorted[part] = words(k => in_order[part][k % 8 * 4 + k / 8]) }
  for part in 0..4 { dealt[part] = words(k => sorted[k / 8][part * 8 + k % 8]) }
  dealt
}

// Undoes `deal`, for all of the channels.
pub inline fn gather<channels>(dealt: [PackedLine; channels], edit samples: [u8]) {
  require samples.size == line_width * channels

  for part in 0..4 {
    var in_order: [Bytes; channels] = [[0; 2 * lanes]; channels]
    for channel in 0..channels {
      sorted = words(k => dealt[channel][k / 8][part * 8 + k % 8])
      in_order[channel] = as_bytes(words(k => sorted[k % 4 * 8 + k / 4]))
    }

    for third in 0..channels {
      first = 2 * lanes * third
      mixed = bytes(k => in_order[(first + k) % channels][(first + k) / channels])
      for k in 0..2 * lanes { samples[2 * lanes * channels * part + first + k] = mixed[k] }
    }
  }
}

pub inline fn unpack(packed: PackedLine, phase: Size) -> Words {
  require phase < phases

  both = words(k => packed[phase / 2][k])
  if phase % 2 == 0 { words(k => both[k] & 255) } else { words(k => both[k] >> 8) }
}

// Returns a phase that may be up to a whole line before the first, or after the last.
pub inline fn phase_at(line: Line, phase: Int) -> Words {
  require -phases <= phase < 2 * phases

  inside = words(k => line[phase & (phases - 1)][k])
  if phase < 0 {
    from_previous_lane(inside)
  } else if phase >= phases {
    from_next_lane(inside)
  } else {
    inside
  }
}

// Adds to each pixel's number those of the pixels on its left and right.
pub inline fn sum_across(line: Line) -> Line {
  var sums: Line = [zeros; phases]
  for half in 0..phases / 2 {
    even = 2 * half
    both = plus(line[even], line[even + 1])
    sums[even] = plus(phase_at(line, even - 1), both)
    sums[even + 1] = plus(both, phase_at(line, even + 2))
  }

  sums
}
