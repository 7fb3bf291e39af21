// Cuts the picture into strips, which are filtered on all cores, a tile at a time.
import ./matching { Tolerances }
import ./picture { Picture }
import ./plain
import ./tile { Area, Height, Tile, max_height, max_width }

pub fn denoise(
  photo: Picture,
  tolerances: Tolerances,
  strip_height: Height = max_height,
) -> Picture {
  tested claim same as plain.denoise

  row_size = photo.width * photo.channels
  var samples = List.filled(photo.samples.size, u8(0))
  samples.parallel_chunks(strip_height * row_size, (start, edit strip) => {
    if photo.channels == 1 {
      denoise_strip<1>(photo, tolerances, start / row_size, edit strip)
    } else {
      denoise_strip<3>(photo, tolerances, start / row_size, edit strip)
    }
  })

  Picture { ..photo, samples }
}

fn denoise_strip<channels>(photo: Picture, tolerances: Tolerances, top: Size, edit strip: [u8]) {
  height = strip.size / (photo.width * channels)
  var tile = Tile.new<channels>()
  for left in 0..photo.width by max_width {
    width = min(max_width, photo.width - left)
    tile.denoise(photo, tolerances, Area { left, top, width, height }, edit strip)
  }
}
