// Vectors of 64 bytes, and the operations on them that the fast code uses.
//
// Each loop here is spelled in a way that the compiler turns into one or two instructions, so look
// at `stet asm` after rewording one.

pub const lanes = 32
pub type Words = [u16; lanes]
pub type Bytes = [u8; 2 * lanes]
pub type Sums = [i32; lanes / 2]

pub const zeros: Words = [0; lanes]

pub inline fn words(lane: fn(Int) -> u16) -> Words {
  claim every k in 0..lanes { result[k] == lane(k) }

  var all: Words = [0; lanes]
  for k in 0..lanes { all[k] = lane(k) }
  all
}

pub inline fn bytes(lane: fn(Int) -> u8) -> Bytes {
  claim every k in 0..2 * lanes { result[k] == lane(k) }

  var all: Bytes = [0; 2 * lanes]
  for k in 0..2 * lanes { all[k] = lane(k) }
  all
}

// These two keep the same bits, with the low byte first, and take no instructions.
pub inline fn as_bytes(from: Words) -> Bytes {
  claim every k in 0..lanes { from[k] == result[2 * k] + 256 * Int(result[2 * k + 1]) }

  bytes(k => u8.wrap(from[k / 2] >> (8 * (k % 2))))
}

pub inline fn as_words(from: Bytes) -> Words {
  claim every k in 0..lanes { result[k] == from[2 * k] + 256 * Int(from[2 * k + 1]) }

  words(k => u16(from[2 * k]) | (u16(from[2 * k + 1]) << 8))
}

// The sums wrap, so a caller has to know that they fit.
pub inline fn plus(a: Words, b: Words) -> Words {
  claim every k in 0..lanes {
    if a[k] + b[k] <= 65_535 { result[k] == a[k] + b[k] }
  }

  words(k => a[k] +% b[k])
}

pub inline fn if_less(a: Words, b: Words, then: Words, otherwise: Words) -> Words {
  claim every k in 0..lanes {
    result[k] == if a[k] < b[k] { then[k] } else { otherwise[k] }
  }

  words(k => if a[k] < b[k] { then[k] } else { otherwise[k] })
}

// Joins two numbers below 256 into one word.
pub inline fn pair(low: Words, high: Words) -> Words {
  claim every k in 0..lanes {
    if low[k] < 256 and high[k] < 256 { result[k] == low[k] + 256 * high[k] }
  }

  words(k => low[k] | (high[k] <<% 8))
}

// Each lane takes the value of the one after it, or before it. The end lane keeps its own.
pub inline fn from_next_lane(from: Words) -> Words { words(k => from[min(k + 1, lanes - 1)]) }
pub inline fn from_previous_lane(from: Words) -> Words { words(k => from[max(k - 1, 0)]) }

pub spec fn as_signed(byte: u8) -> Int {
  if byte < 128 { Int(byte) } else { Int(byte) - 256 }
}

// Multiplies the bytes, with `signed` read as i8s, and adds up the products two at a time.
pub inline fn pair_products(unsigned: Bytes, signed: Bytes) -> Words {
  claim every k in 0..lanes {
    if signed[2 * k] == 2 and signed[2 * k + 1] == 2 {
      result[k] == 2 * (Int(unsigned[2 * k]) + unsigned[2 * k + 1])
    }
  }

  var factors = [i8(0); 2 * lanes], sums = [i16(0); lanes]
  for k in 0..2 * lanes { factors[k] = i8.wrap(signed[k]) }
  for k in 0..lanes {
    sum = i32(unsigned[2 * k]) * i32(factors[2 * k])
      + i32(unsigned[2 * k + 1]) * i32(factors[2 * k + 1])
    sums[k] = i16(sum.clamp(-32_768, 32_767))
  }

  words(k => u16.wrap(sums[k]))
}

pub spec fn four_products(unsigned: Bytes, signed: Bytes, k: Int) -> Int {
  opaque

  require 0 <= k < lanes / 2

  Int(unsigned[4 * k]) * as_signed(signed[4 * k])
    + Int(unsigned[4 * k + 1]) * as_signed(signed[4 * k + 1])
    + Int(unsigned[4 * k + 2]) * as_signed(signed[4 * k + 2])
    + Int(unsigned[4 * k + 3]) * as_signed(signed[4 * k + 3])
}

// A sum that starts this far from the ends of an i32 can't wrap.
pub spec fn adds_products(before: Sums, after: Sums, unsigned: Bytes, signed: Bytes) -> Bool {
  every k in 0..lanes / 2 {
    if -1 << 30 <= before[k] <= 1 << 30 {
      after[k] == before[k] + four_products(unsigned, signed, k)
    }
  }
}

// Multiplies the bytes in the same way, and adds four of the products to each sum.
pub inline fn add_products(edit sums: Sums, unsigned: Bytes, signed: Bytes) {
  claim adds_products(old sums, sums, unsigned, signed)

  var factors = [i8(0); 2 * lanes]
  for k in 0..2 * lanes { factors[k] = i8.wrap(signed[k]) }
  prove every k in 0..2 * lanes { factors[k] == as_signed(signed[k]) }
  for k in 0..lanes / 2 {
    invariant every later in k..lanes / 2 { sums[later] == (old sums)[later] }

    var total: i32 = 0
    for i in 0..4 { total +%= i32(unsigned[4 * k + i]) * i32(factors[4 * k + i]) }

    prove total == four_products(unsigned, signed, k)
    sums[k] +%= total
  }
}

// The lane that `zip` puts at this place in this half.
pub spec fn zipped_lane(half: Int, place: Int) -> Int {
  opaque

  claim if 0 <= half < 2 and 0 <= place < lanes / 2 { 0 <= result < lanes }

  place / 4 * 8 + 4 * half + place % 4
}

// Puts each lane of `a` beside that lane of `b`. That fills two vectors, and this returns one of
// them. Of every eight lanes, half 0 has the first four and half 1 has the rest.
pub inline fn zip(a: Words, b: Words, half: Int) -> Bytes {
  require 0 <= half < 2
  claim every k in 0..lanes / 2 {
    a[zipped_lane(half, k)] == result[4 * k] + 256 * Int(result[4 * k + 1])
      and b[zipped_lane(half, k)] == result[4 * k + 2] + 256 * Int(result[4 * k + 3])
  }

  as_bytes(words(k => {
    lane = k / 8 * 8 + 4 * half + k % 8 / 2
    if k % 2 == 0 { a[lane] } else { b[lane] }
  }))
}

// Puts numbers that are in `zip`'s two halves back in order. Each has to fit in a word.
pub inline fn unzip(halves: [Sums; 2]) -> Words {
  claim every k in 0..lanes {
    (half, place) = (k % 8 / 4, k / 8 * 4 + k % 4)
    zipped_lane(half, place) == k and result[k] == halves[half][place].clamp(0, 65_535)
  }

  words(k => {
    lane = k / 8 * 4 + k % 4
    u16((if k % 8 < 4 { halves[0][lane] } else { halves[1][lane] }).clamp(0, 65_535))
  })
}

// Returns one channel of 64 pixels, whose channels lie side by side.
pub inline fn channel_of<channels>(samples: [u8], channel: Size) -> Bytes {
  require samples.size >= 2 * lanes * channels, channel < channels
  claim every k in 0..2 * lanes { result[k] == samples[k * channels + channel] }

  bytes(k => samples[k * channels + channel])
}

// Reads a table, a quarter at a time, since one instruction can choose among 64 bytes.
pub inline fn look_up(table: [Bytes; 4], indexes: Bytes) -> Bytes {
  claim every k in 0..2 * lanes { result[k] == table[indexes[k] / 64][indexes[k] % 64] }

  var found: Bytes = [0; 2 * lanes]
  for quarter in 0..4 {
    part = bytes(k => table[quarter][k])
    here = bytes(k => part[indexes[k] & 63])
    found = bytes(k => if indexes[k] >= u8(64 * quarter) { here[k] } else { found[k] })
  }

  found
}
