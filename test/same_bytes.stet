// Compares the built program with the plain filter. The other tests run vector code a lane at a
// time, so this is the one that tries the processor's own instructions, on several cores.
import error
import exec
import io
import random
import /src/matching
import /src/netpbm
import /src/noise
import /src/picture { Channels, Picture }
import /src/plain
import /src/removed

// It's a little over a tile wide and a strip high, with a ramp that gets grainier as it brightens.
fn grainy_ramp(channels: Channels) -> Picture {
  (width, height) = (253, 73)
  var rng = random.new(channels), samples = List<u8>()
  for i in 0..width * height * channels {
    x = i / channels % width
    samples.push(u8(20 + x / 8 + rng.below(20 + x / 8)))
  }

  Picture { width, height, channels, samples }
}

fn main() {
  program = Env.get("PROGRAM") else fail error.other("PROGRAM isn't set")
  for channels in [1, 3] {
    photo = grainy_ramp(channels)
    expected = plain.denoise(photo, matching.tolerances(noise.measure(photo), 100))
    if expected == photo { fail error.other("the plain filter changed nothing") }
    expected_removed = removed.between(photo, copy expected)

    // A header with a long comment makes the program read the photo whole.
    header = netpbm.header(photo)
    for comment in ["", " #{"-".repeat(5000)}"] {
      io.save("photo", concat([header.bytes[..2], comment, header.bytes[2..], photo.samples]))
      _ = exec.output("{program} photo cleaned removed", timeout: 60s)
      if netpbm.decode(io.read("cleaned")) != expected {
        fail error.other("the bytes differ from the plain filter's, with {channels} channels")
      }

      if netpbm.decode(io.read("removed")) != expected_removed {
        fail error.other("the removed picture is wrong, with {channels} channels")
      }
    }
  }
}
