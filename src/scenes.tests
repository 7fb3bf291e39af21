// Pictures for the other tests.
import math { pi, tau }
import random
import ./matching { Tolerances }
import ./netpbm
import ./picture { Channels, Picture, Side }

// `level` is given x, y and the channel.
pub fn painted(
  width: Side,
  height: Side,
  channels: Channels,
  level: fn(Int, Int, Int) -> Int,
) -> Picture {
  var samples = List<u8>()
  for y in 0..height {
    for x in 0..width {
      for channel in 0..channels { samples.push(u8(level(x, y, channel))) }
    }
  }

  Picture { width, height, channels, samples }
}

pub fn file_of(picture: Picture) -> List<u8> { concat([netpbm.header(picture), picture.samples]) }

// Adds Gaussian grain. `grain` is given a sample's level and channel, and returns the average
// difference that two such samples should have.
pub fn with_grain(picture: Picture, seed: Int, grain: fn(Int, Int) -> F64) -> Picture {
  difference_per_deviation = 1.128
  var rng = random.new(seed), grainy = copy picture
  for i, level in picture.samples {
    deviation = grain(level, i % picture.channels) / difference_per_deviation
    noisy = F64(level) + rng.normal() * deviation
    grainy.samples[i] = u8(noisy.round().to_int_clamped(0, 255))
  }

  grainy
}

// Smears each sample over its neighbors, which keeps 6/16 of the grain and takes a pixel off each
// edge.
pub fn smeared(fine: Picture) -> Picture {
  painted(fine.width - 2, fine.height - 2, fine.channels, (x, y, channel) => {
    var total = 8
    for dy, down in [1, 2, 1] {
      for dx, across in [1, 2, 1] {
        total += down * across * Int(fine.row(y + dy)[(x + dx) * fine.channels + channel])
      }
    }

    total / 16
  })
}

// These have fine detail that's 40 levels deep, around a level of 100.
pub type Texture = upright_hair | slanted_hair | weave

pub fn Texture.level(self, x: Int, y: Int) -> Int {
  is_light = match self {
    :upright_hair => x % 5 < 2
    :slanted_hair => (x + 2 * y) % 7 < 3
    :weave => (x / 2 + y / 2) % 2 == 0
  }

  if is_light { 120 } else { 80 }
}

// Cloth with threads that run one way, that cross, or that go over and under each other.
pub type Cloth = ribbed | plaid | basket

// The threads are `pitch` pixels apart, and each is 30 levels deep, around a level of 120.
pub fn Cloth.level(self, pitch: F64, degrees: Int, x: Int, y: Int) -> Int {
  angle = F64(degrees).to_radians()
  warp = (tau * (F64(x) * angle.cos() + F64(y) * angle.sin()) / pitch).sin()
  weft = (tau * (F64(y) * angle.cos() - F64(x) * angle.sin()) / pitch).sin()
  depth = match self {
    :ribbed => warp
    :plaid => warp + weft
    :basket => 2.0 * warp * weft
  }

  (120.0 + 15.0 * depth).round().to_int_clamped(0, 255)
}

// V-shaped stitches that are `pitch` pixels wide, and 60 levels deep above a level of 80.
pub fn knit(side: Side, pitch: Int, degrees: Int) -> Picture {
  angle = F64(degrees).to_radians()
  painted(side, side, 1, (x, y, _) => {
    across = (F64(x) * angle.cos() + F64(y) * angle.sin()) / F64(pitch)
    down = (F64(y) * angle.cos() - F64(x) * angle.sin()) / F64(pitch)
    loops = (pi * (1.3 * down + 2.0 * (across - across.floor() - 0.5).abs())).sin()
    (80.0 + 60.0 * (pi * across).sin().abs() * loops * loops).round().to_int_clamped(0, 255)
  })
}

// Straight hair whose strands are a pixel wide, and each have a level of their own.
pub fn fine_hair(side: Side, degrees: Int) -> Picture {
  var rng = random.new(degrees)
  strands = List.filled_by(4 * side, _ => F64(rng.between(95, 145)))
  angle = F64(degrees).to_radians()
  painted(side, side, 1, (x, y, _) => {
    across = F64(2 * side) + F64(x) * angle.cos() + F64(y) * angle.sin()
    strand = across.to_int() else panic("it's within the strands")
    share = across - F64(strand)
    (strands[strand] * (1.0 - share) + strands[strand + 1] * share).round().to_int_clamped(0, 255)
  })
}

// Fields of 40 by 40 that each have their own brightness and grain. Some are a weave, some have a
// channel that's all one level, some have one speck, which is too little to count as grain, and
// some have a channel that's mostly black.
pub fn quilt(width: Size, height: Size, channels: Channels, seed: Int) -> Picture {
  var rng = random.new(seed)
  fields = List.filled_by(16, _ => (rng.below(8), rng.below(3) * 50, rng.between(1, 150)))
  painted(width, height, channels, (x, y, channel) => {
    (kind, darkest, depth) = fields[(x / 40 + y / 40 * 5) % 16]
    match kind {
      0 => darkest + (x / 2 + y / 2) % 2 * depth
      1 if channel == 0 => darkest
      2 if channel == 0 => darkest + Int(x % 40 == 20 and y % 40 == 16)
      3 if channel == 0 => max(rng.below(depth + 4) - depth, 0)
      else => darkest + rng.below(depth)
    }
  })
}

// Tolerates the same difference, in levels, at every brightness.
pub fn even_tolerances(levels: u8) -> Tolerances { [[u16(levels) * 8; 256]; 3] }
