// Reads and writes binary PGM (gray) and PPM (color) files with 8 bits a sample.
//
// A file has "P5" or "P6", and then its width, height and largest sample in decimal. White space
// and # comments separate those. One byte of white space follows, and then the samples.

must not panic

import ./picture { Channels, Picture, Side }

pub table Problem | message: LogLine {
  wrong_format    | "it isn't a binary PGM or PPM picture"
  bad_header      | "its header is damaged"
  cut_header      | "it ends inside its header"
  no_pixels       | "it has no pixels"
  wrong_depth     | "its samples don't run from 0 to 255"
  truncated       | "it ends before its last pixel"
  trailing_bytes  | "it has more data after its last pixel"
}

pub fn decode(file: [u8]) -> Picture fails Problem {
  // The samples are the end of the file, so a header can't ask for more memory than the file fills.
  claim if succeeds {
    result.samples.size < file.size and result.samples == file[file.size - result.samples.size..]
  }

  Layout { width, height, channels, header_size } = read_layout(file, file.size)
  Picture { width, height, channels, samples: copy file[header_size..] }
}

// What a file's header says, and where its samples begin.
pub data Layout { width: Side, height: Side, channels: Channels, header_size: Size }

// A header usually ends within this many bytes. Only very long comments take it further.
pub const header_room = 4096

// Reads the header from the start of a file, and checks it against the size of the whole file.
pub fn read_layout(start: [u8], file_size: Size) -> Layout fails Problem {
  claim if succeeds {
    result.header_size > 0
      and result.header_size + result.width * result.height * result.channels == file_size
  }

  (layout, whole_size) = read_header(start)
  if file_size < whole_size { fail :truncated }
  if file_size > whole_size { fail :trailing_bytes }
  layout
}

// Also returns the size that the whole file should have. If the header goes on past `start`, this
// fails with `cut_header`.
pub fn read_header(start: [u8]) -> (Layout, Size) fails Problem {
  claim if succeeds {
    Layout { width, height, channels, header_size } = result.0
    header_size > 0 and header_size + width * height * channels == result.1
  }

  channels: Channels = match start {
    ['P', '5', ..] => 1
    ['P', '6', ..] => 3
    else => fail :wrong_format
  }

  (width, after_width) = read_number(start[2..])
  (height, after_height) = read_number(after_width)
  (largest_sample, after_header) = read_number(after_height)
  if not (after_header.first() is some(byte) and byte.is_space()) { fail :bad_header }
  if width == 0 or height == 0 { fail :no_pixels }
  if largest_sample != 255 { fail :wrong_depth }

  header_size = start.size - after_header.size + 1
  pixels = width.checked_mul(height) else fail :truncated
  size = pixels.checked_mul(channels) else fail :truncated
  whole_size = size.checked_add(header_size) else fail :truncated
  (Layout { width, height, channels, header_size }, Size.of(whole_size) else fail :truncated)
}

// Returns what goes before the picture's samples in its file.
pub fn header(picture: Picture) -> Text {
  header_for(picture.width, picture.height, picture.channels)
}

pub fn header_for(width: Side, height: Side, channels: Channels) -> Text {
  magic = if channels == 1 { "P5" } else { "P6" }
  "{magic}\n{width} {height}\n255\n"
}

// Reads a separator and a number, and returns the number with the bytes that follow it.
fn read_number(bytes: [u8]) -> (Size, [u8]) fails Problem {
  claim if succeeds {
    result.1.size <= bytes.size and result.1 == bytes[bytes.size - result.1.size..]
  }

  start = separator_size(bytes)
  end = bytes.skip(start, digits)
  if end == bytes.size { fail :cut_header }
  if start == 0 { fail :bad_header }

  number = bytes[start..end].parse_digits(10) else fail :bad_header
  (Size.of(number) else fail :bad_header, bytes[end..])
}

const digits = ascii_set("0123456789")

// Counts the white space and comments at the start of the bytes.
fn separator_size(bytes: [u8]) -> Size {
  claim result <= bytes.size

  var is_in_comment = false
  for at, byte in bytes {
    if byte == '#' { is_in_comment = true }
    if byte is '\n' | '\r' { is_in_comment = false }
    if not is_in_comment and not byte.is_space() { return at }
  }

  bytes.size
}
