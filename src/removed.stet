// The picture of what was removed.
import ./matching { Tolerances }
import ./model
import ./picture { Picture }

const unchanged = 128

// Grain is too faint to judge at its real size.
const gain = 4

const chunk_size = 256 * 1024

// The result is mid-gray where nothing changed, lighter where the photo was lighter than the
// cleaned picture, and darker where it was darker.
pub fn between(photo: Picture, take cleaned: Picture) -> Picture {
  require cleaned.samples.size == photo.samples.size
  claim result.width == photo.width and result.height == photo.height
  claim result.channels == photo.channels
  claim every i, level in result.samples { shows(photo.samples[i], cleaned.samples[i], level) }

  var samples = take cleaned.samples
  samples.parallel_chunks(chunk_size, (start, edit chunk) => {
    draw(photo.samples[start..start + chunk.size], edit chunk)
  })

  Picture { ..photo, samples }
}

// No change is hidden or turned around, and one of less than 32 levels can be read back exactly.
// A larger one is black or white.
spec fn shows(before: u8, after: u8, level: u8) -> Bool {
  change = Int(before) - after
  (Int(level) - 128).sign() == change.sign()
    and if change.abs() < 32 { level == 128 + 4 * change } else { level == 0 or level == 255 }
}

// Whether these levels show what is taken out of the photo's samples from `start` on.
pub spec fn is_drawn_at(
  levels: [u8],
  start: Int,
  photo: Picture,
  tolerances: Tolerances,
  amount: Int,
) -> Bool {
  0 <= start and start + levels.size <= photo.samples.size and every i, level in levels {
    shows(photo.samples[start + i], u8(model.cleaned(photo, tolerances, amount, start + i)), level)
  }
}

// Replaces each cleaned level with the one that shows how it differs from `before`.
pub simd fn draw(before: [u8], edit levels: [u8]) {
  require before.size == levels.size
  claim every i, level in levels { shows(before[i], old levels[i], level) }

  // This keeps to bytes, and a change of this much is already white or black.
  largest: u8 = unchanged / gain
  for i in 0..levels.size {
    lighter = min(before[i].saturating_sub(levels[i]), largest) * gain
    darker = min(levels[i].saturating_sub(before[i]), largest) * gain
    levels[i] = u8(unchanged).saturating_add(lighter) - darker
  }
}

test "every change is drawn as four times itself, around mid-gray" {
  before = List.filled_by(256 * 256, i => u8(i / 256))
  var levels = List.filled_by(256 * 256, i => u8(i % 256))
  draw(before, edit levels)
  for i, level in levels {
    expect level == (128 + 4 * (i / 256 - i % 256)).clamp(0, 255)
  }
}

test "a change is shown four times as large, as far as black or white" {
  photo = Picture { width: 5, height: 1, channels: 1, samples: [9, 10, 7, 255, 0] }
  cleaned = Picture { ..photo, samples: [9, 9, 9, 0, 255] }
  expect between(photo, cleaned).samples == [128, 132, 120, 255, 0]
}
