// Compares the built program with the plain versions. The proofs are about the source, and the
// other tests run vector code a lane at a time, so this is what tries the processor's own
// instructions.
import error
import exec
import io
import random
import /src/blend { Amount, full_amount }
import /src/matching
import /src/netpbm
import /src/noise
import /src/picture { Channels, Picture, Side }
import /src/plain
import /src/strips

// The ramp is a little over a tile wide and a strip high, and has more than one group of squares.
table Scene | width: Side | height: Side {
  ramp      | 279         | 55
  black     | 40          | 38
  white     | 40          | 38
  harsh     | 70          | 54
  extremes  | 88          | 38
  large     | 523         | 401
}

fn Scene.level(self, x: Int, y: Int, channel: Int, edit rng: random.Rng) -> Int {
  match self {
    // These run from black to white, the other way for green, and get grainier as they brighten.
    :ramp | :large => {
      along = x * 255 / (@width - 1)
      level = if channel == 1 { 255 - along } else { along }
      (level + rng.between(-12 - level / 12, 12 + level / 12)).clamp(0, 255)
    }
    :black => rng.below(4)
    :white => 255 - rng.below(4)
    :harsh => 255 * rng.below(2)

    // Beside some grain to measure, this has the least and the largest sums, and the largest
    // distances.
    :extremes => match x {
      0..=39 => rng.below(256)
      40..=55 => 0
      56..=71 => 255
      else => (x + y) % 2 * 255
    }
  }
}

fn Scene.paint(self, channels: Channels) -> Picture {
  var rng = random.new(channels), samples = List<u8>()
  for i in 0..@width * @height * channels {
    pixel = i / channels
    samples.push(u8(@level(pixel % @width, pixel / @width, i % channels, edit rng)))
  }

  Picture { width: @width, height: @height, channels, samples }
}

fn compare(scene: Scene, channels: Channels, strength: u16, amount: Amount = full_amount) {
  program = Env.get("PROGRAM") else fail error.other("PROGRAM isn't set")
  name = "{scene.name} with {channels} channels at strength {strength} and amount {amount}"
  photo = scene.paint(channels)
  curves = noise.measure(photo)
  tolerances = matching.tolerances(curves, strength)

  // The large scene is for files of several pieces, and would take the plain filter too long.
  cleaned = if scene is :large {
    strips.denoise(photo, tolerances, amount)
  } else {
    plain.denoise(photo, tolerances, amount)
  }

  if (cleaned == photo) != (strength == 0 or amount == 0) {
    fail error.other("{name} doesn't try the filter")
  }

  changes = List.filled_by(photo.samples.size, i => Int(photo.samples[i]) - cleaned.samples[i])
  removed = Picture {
    ..photo,
    samples: changes.map(change => u8((128 + 4 * change).clamp(0, 255))),
  }

  // A header with a long comment makes the program read the photo whole.
  header = netpbm.header(photo)
  for comment in ["", " #{"-".repeat(5000)}"] {
    io.save("photo", concat([header.bytes[..2], comment, header.bytes[2..], photo.samples]))
    report = exec.output(
      "{program} photo cleaned removed --strength {strength} --amount {amount}",
      timeout: 60s,
    )
    if report != noise.report(curves) { fail error.other("the grain differs for {name}") }
    if netpbm.decode(io.read("cleaned")) != cleaned {
      fail error.other("the cleaned picture differs for {name}")
    }

    if netpbm.decode(io.read("removed")) != removed {
      fail error.other("the removed picture differs for {name}")
    }
  }
}

const cases: List<(Scene, List<u16>)> = [
  (:ramp, [100, 300]),
  (:black, [100, 65_535]),
  (:white, [100, 65_535]),
  (:harsh, [40, 100, 65_535]),
  (:extremes, [0, 100, 65_535]),
  (:large, [100]),
]

// These are at the largest strength, which makes the largest changes.
const amount_cases: List<(Scene, List<Amount>)> = [
  (:ramp, [200]),
  (:harsh, [0, 50, 199]),
  (:extremes, [99, 101, 200]),
]

// At these strengths some neighbors are over the noise limit, and can't set where a level stops.
const unlike_cases: List<(Scene, u16)> = [(:ramp, 70), (:harsh, 40), (:extremes, 100)]

fn main() {
  for (scene, strength) in unlike_cases {
    for channels in [1, 3] { compare(scene, channels, strength, 200) }
  }

  for (scene, strengths) in cases {
    for strength in strengths {
      for channels in [1, 3] { compare(scene, channels, strength) }
    }
  }

  for (scene, amounts) in amount_cases {
    for amount in amounts {
      for channels in [1, 3] { compare(scene, channels, 65_535, amount) }
    }
  }
}
