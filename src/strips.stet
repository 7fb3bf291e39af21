// Cuts the picture into strips, which are filtered on all cores, a tile at a time.
import ./matching { Tolerances }
import ./picture { Picture }
import ./plain
import ./tile { Area, Tile, max_width }

// Each strip also works through the rows just above it, so a taller one wastes less. But it
// takes more memory, and keeps the other cores waiting longer at the start and the end.
pub const usual_height = 48
pub type Height = Size where it >= 1

pub fn denoise(
  photo: Picture,
  tolerances: Tolerances,
  strip_height: Height = usual_height,
) -> Picture {
  tested claim same as plain.denoise

  row_size = photo.width * photo.channels
  var samples = List.filled(photo.samples.size, u8(0))
  samples.parallel_chunks(strip_height * row_size, (start, edit strip) => {
    denoise_strip(photo, tolerances, start / row_size, edit strip)
  })

  Picture { ..photo, samples }
}

// Fills `strip` with the result's rows from `top` on.
pub fn denoise_strip(photo: Picture, tolerances: Tolerances, top: Size, edit strip: [u8]) {
  if photo.channels == 1 {
    denoise_tiles<1>(photo, tolerances, top, edit strip)
  } else {
    denoise_tiles<3>(photo, tolerances, top, edit strip)
  }
}

fn denoise_tiles<channels>(photo: Picture, tolerances: Tolerances, top: Size, edit strip: [u8]) {
  height = strip.size / (photo.width * channels)
  var tile = Tile.new<channels>(tolerances)
  for left in 0..photo.width by max_width {
    invariant tile.is_for(tolerances)

    width = min(max_width, photo.width - left)
    tile.denoise(photo, proof_only(tolerances), Area { left, top, width, height }, edit strip)
  }
}
