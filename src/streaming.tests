import random
import system { FakeDisk }
import ./blend { full_amount }
import ./picture { Channels }
import ./plain
import ./scenes { even_tolerances, file_of, painted }

with Fs, Disk, FileInfo, FileControl = FakeDisk.new()

// Saves a grainy picture that brightens downward as "photo", and opens it.
fn open_photo(width: Size, height: Size, channels: Channels, seed: Int) -> (Picture, Source) {
  var rng = random.new(seed)
  photo = painted(width, height, channels, (_, y, _) => y / 40 * 30 + rng.below(20 + y / 8))
  io.save("photo", file_of(photo))
  (photo, open("photo") else panic("a good photo can be streamed"))
}

fn save_results(
  source: Source,
  tolerances: Tolerances,
  strip_height: Height,
  piece_size: PieceSize = usual_piece_size,
  amount: Amount = full_amount,
) {
  file_changes.save_by_writer("removed", true, (edit removed_file) => {
    file_changes.save_by_writer("cleaned", true, (edit cleaned_file) => {
      source.clean(
        tolerances,
        amount,
        edit cleaned_file,
        edit removed_file,
        strip_height,
        piece_size,
      )
    })
  })
}

fn expect_plain_results(
  width: Size,
  height: Size,
  channels: Channels,
  strip_height: Height,
  piece_size: PieceSize = usual_piece_size,
  amount: Amount = full_amount,
) {
  (photo, source) = open_photo(width, height, channels, width + height)
  save_results(source, even_tolerances(12), strip_height, piece_size, amount)
  cleaned = plain.denoise(photo, even_tolerances(12), amount)
  expect io.read("cleaned") == file_of(cleaned)
  expect io.read("removed") == file_of(removed.between(photo, cleaned))
}

type SmallSide = Int where 1 <= it <= 16

test "small photos give the plain filter's files, in strips of any height" (
  width: SmallSide,
  height: SmallSide,
  channels: Channels,
  strip_height: SmallSide,
) {
  expect_plain_results(width, height, channels, strip_height)
}

test "there's no seam between strips, even if the last is shorter than a margin" {
  height = each(usual_height, usual_height + 1, usual_height + margin, 3 * usual_height + 7)
  expect_plain_results(3, height, each(1, 3), usual_height)
}

test "there's no seam at any amount, even where a level's range reaches into the next strips" {
  expect_plain_results(4, 30, each(1, 3), each(1, 7), amount: each(70, 200))
}

test "a written piece may end inside the header, a pixel, a row or a strip" {
  expect_plain_results(5, 17, 3, 8, each(1, 7, 15, 64, 131))
}

test "the grain is the plain measure's, however the rows of squares fall into reads" {
  (photo, source) = open_photo(54, each(1, 21, 22, 37, 38, 54, 70, 87, 118), each(1, 3), 1)
  expect source.measure() == noise.measure(photo)
  expect source.measure()[0].points.is_empty() == (photo.height < 38)
}

test "a photo that's rewritten or cut after it was opened gives no result" {
  (_, source) = open_photo(4, 4, 1, 1)
  Fs.time += 1_000_000_000
  file = io.open_to_write("photo")
  if each(true, false) { file.write_at(12, "new") } else { file.resize(12) }
  expect save_results(source, even_tolerances(12), 2) fails io.Error { reason: :changed, .. }
  expect not io.exists("cleaned") and not io.exists("removed")
}

test "a damaged file, or a very long header, is left to the reader of whole files" {
  long_header = "P5 #{"-".repeat(header_room)}\n2 1 255 ab"
  io.save("photo", each("", "P5 2 1 255 a", "P5 2 1 255 abc", "P5 2 1 25 ab", long_header))
  expect open("photo") is none
}

test "rectangles give the plain measure's grain, in whichever read they lie" {
  (photo, source) = open_photo(54, 118, each(1, 3), 1)
  marked = [Rectangle { left: 16, top: each(0, 32, 48, 80), width: 22, height: 38 }]
  expect source.measure(marked) == noise.measure(photo, marked)
  expect source.measure(marked) != source.measure()
}
