// Cuts the picture into strips, which are filtered on all cores, a tile at a time.
import ./blend { Amount }
import ./matching { Tolerances }
import ./model
import ./picture { Picture }
import ./plain
import ./tile { Area, Tile, is_done, max_width }

// Each strip also works through the rows just above it, so a taller one wastes less. But it
// takes more memory, and keeps the other cores waiting longer at the start and the end.
pub const usual_height = 48
pub type Height = Size where it >= 1

pub fn denoise(
  photo: Picture,
  tolerances: Tolerances,
  amount: Amount,
  strip_height: Height = usual_height,
) -> Picture {
  claim same as plain.denoise
  claim result.width == photo.width,
    result.height == photo.height,
    result.channels == photo.channels
  claim model.are_cleaned(result.samples, photo, tolerances, amount, 0)

  row_size = photo.width * photo.channels
  var samples = List.filled(photo.samples.size, u8(0))
  samples.parallel_chunks(min(strip_height, photo.height) * row_size, (start, edit strip) => {
    invariant every i in 0..min(start, samples.size) {
      samples[i] == model.cleaned(photo, tolerances, amount, i)
    }

    prove start % row_size == 0 and strip.size % row_size == 0
    denoise_strip(photo, tolerances, amount, start / row_size, edit strip)
    prove every i, level in strip {
      level == model.cleaned(photo, tolerances, amount, start + i)
    } by {
      model.counts_from_a_row(photo, tolerances, amount, start / row_size, i)
    }
  })

  Picture { ..photo, samples }
}

// Fills `strip` with the result's rows from `top` on.
pub fn denoise_strip(
  photo: Picture,
  tolerances: Tolerances,
  amount: Amount,
  top: Size,
  edit strip: [u8],
) {
  proved require is_whole_rows(photo, top, strip.size)
  claim model.are_cleaned(strip, photo, tolerances, amount, top)

  if photo.channels == 1 {
    denoise_tiles<1>(photo, tolerances, amount, top, edit strip)
  } else {
    denoise_tiles<3>(photo, tolerances, amount, top, edit strip)
  }
}

spec fn is_whole_rows(photo: Picture, top: Int, size: Int) -> Bool {
  row_size = photo.width * photo.channels
  size % row_size == 0 and top + size / row_size <= photo.height
}

fn denoise_tiles<channels>(
  photo: Picture,
  tolerances: Tolerances,
  amount: Amount,
  top: Size,
  edit strip: [u8],
) {
  proved require photo.channels == channels, is_whole_rows(photo, top, strip.size)
  claim model.are_cleaned(strip, photo, tolerances, amount, top)

  height = strip.size / (photo.width * channels)
  var tile = Tile.new<channels>(tolerances)
  for left in 0..photo.width by max_width {
    // The pixels to the left of this tile are finished.
    invariant every i, level in strip {
      if i / channels % photo.width < left {
        level == model.cleaned_from(photo, tolerances, amount, top, i)
      }
    }

    area = Area { left, top, width: min(max_width, photo.width - left), height }
    tile.denoise(photo, proof_only(tolerances), amount, area, edit strip)
  }
}
