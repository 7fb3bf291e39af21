// A picture in memory.

pub type Side = Size where it >= 1

// A gray picture has one sample for each pixel. A color picture has red, green and blue.
pub type Channels = Int where it == 1 or it == 3

// The samples go row by row from the top left, with a pixel's channels side by side.
pub data Picture { width: Side, height: Side, channels: Channels, samples: List<u8> }
  where samples.size == width * height * channels

pub fn Picture.row(self, y: Size) -> [u8] {
  require y < @height

  row_size = @width * @channels
  @samples[y * row_size..(y + 1) * row_size]
}
