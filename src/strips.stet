// Cuts the picture into strips, which are filtered on all cores, a tile at a time.
import ./matching { Tolerances }
import ./picture { Picture }
import ./plain
import ./tile { Area, Tile, max_width }

// Each strip also works through the rows just above it, so a taller one wastes less.
const usual_height = 64
type Height = Size where it >= 1

pub fn denoise(
  photo: Picture,
  tolerances: Tolerances,
  strip_height: Height = usual_height,
) -> Picture {
  tested claim same as plain.denoise

  row_size = photo.width * photo.channels
  var samples = List.filled(photo.samples.size, u8(0))
  samples.parallel_chunks(strip_height * row_size, (start, edit strip) => {
    if photo.channels == 1 {
      denoise_strip<1>(photo, tolerances, start / row_size, edit strip)
    } else {
      denoise_strip<3>(photo, tolerances, start / row_size, edit strip)
    }
  })

  Picture { ..photo, samples }
}

fn denoise_strip<channels>(photo: Picture, tolerances: Tolerances, top: Size, edit strip: [u8]) {
  height = strip.size / (photo.width * channels)
  var tile = Tile.new<channels>(tolerances)
  for left in 0..photo.width by max_width {
    width = min(max_width, photo.width - left)
    tile.denoise(photo, Area { left, top, width, height }, edit strip)
  }
}
