// A picture in memory.

pub type Side = Size where it >= 1

// A gray picture has one sample for each pixel. A color picture has red, green and blue.
pub type Channels = Int where it == 1 or it == 3

// The samples go row by row from the top left, with a pixel's channels side by side.
pub data Picture { width: Side, height: Side, channels: Channels, samples: List<u8> }
  where samples.size == width * height * channels
