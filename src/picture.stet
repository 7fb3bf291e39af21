// A picture in memory.

pub type Side = Size where it >= 1

// A gray picture has one sample for each pixel. A color picture has red, green and blue.
pub type Channels = Int where it == 1 or it == 3

// The samples go row by row from the top left, with a pixel's channels side by side.
pub data Picture { width: Side, height: Side, channels: Channels, samples: List<u8> }
  where samples.size == width * height * channels

pub fn Picture.row(self, y: Size) -> [u8] {
  require y < @height

  row_size = @width * @channels
  @samples[y * row_size..(y + 1) * row_size]
}

// Whether this picture is a copy of another's rows from `first` on.
pub spec fn Picture.is_part_of(self, whole: Picture, first: Int) -> Bool {
  start = first * @width * @channels
  @width == whole.width
    and @channels == whole.channels
    and 0 <= first
    and first + @height <= whole.height
    and appears_at(whole.samples, @samples, start)
}

// Returns the position that stands in for `at`, as if each edge of the picture were a mirror.
// Repeating the edge instead would count its grain many times over. The clamp is for a picture so
// small that the reflection passes its other edge.
pub fn mirrored(at: Int, side: Side) -> Size {
  require at > Int.min_value()
  claim result < side

  // Mirroring never brings in anything from further away.
  claim every inside in 0..side { (result - inside).abs() <= (at - inside).abs() }

  last = side - 1
  reflected = if at < 0 { -at } else if at > last { last - (at - last) } else { at }
  reflected.clamp(0, last)
}

test mirrored {
  -2, 5 => 2
  0, 5  => 0
  4, 5  => 4
  6, 5  => 2
  -3, 2 => 1
  4, 2  => 0
}
