test "reads a gray picture and a color one" {
  expect decode("P5\n2 1\n255\nab")
    == Picture { width: 2, height: 1, channels: 1, samples: ['a', 'b'] }
  expect decode("P6\n1 1\n255\nabc")
    == Picture { width: 1, height: 1, channels: 3, samples: ['a', 'b', 'c'] }
}

test "a header may have comments and any white space" {
  picture = decode("P5 # by 9 cameras\r\t1# wide\n\n 2 #\n255 ab")
  expect picture == Picture { width: 1, height: 2, channels: 1, samples: ['a', 'b'] }
}

test "samples that look like white space or a comment are kept" {
  expect decode("P5 3 1 255\n\n #").samples == ['\n', ' ', '#']
}

test "a bad file is refused with its reason" {
  expect decode(each("", "P", "P3 1 1 255 1 2 3", "GIF89a")) fails :wrong_format
  expect decode("P5") fails :cut_header
  expect decode("P51 1 255 a") fails :bad_header
  expect decode("P5 -1 1 255 a") fails :bad_header
  expect decode("P5 1 1 255") fails :cut_header
  expect decode("P5 1 1 255ab") fails :bad_header
  expect decode("P5 99999999999999999999 1 255 a") fails :bad_header
  expect decode("P5 0 1 255 ") fails :no_pixels
  expect decode("P5 1 0 255 ") fails :no_pixels
  expect decode("P5 1 1 65535 ab") fails :wrong_depth
  expect decode("P5 1 1 127 a") fails :wrong_depth
  expect decode("P6 1 1 255 ab") fails :truncated
  expect decode("P6 4294967296 4294967296 255 ") fails :truncated
  expect decode("P5 1 1 255 ab") fails :trailing_bytes
}

test "the start of a file gives its layout, if the header ends there" {
  expect read_layout("P6 4 2 255\na", 35)
    == Layout { width: 4, height: 2, channels: 3, header_size: 11 }
  expect read_layout("P6 4 2 255\na", 34) fails :truncated
  expect read_layout("P6 4 2 255\na", 36) fails :trailing_bytes
  expect read_layout("P6 4 2 255", 35) fails :cut_header
}

test "a good header that's cut anywhere after its format asks for more" {
  whole = "P6 # by 9 cameras\n40 2#\n255\n"
  expect read_header(whole.bytes[..each(2..whole.size)]) fails :cut_header
  expect read_header(whole).1 == whole.size + 240
}

type SmallSide = Int where 1 <= it <= 12

test "what's written reads back the same" (
  width: SmallSide,
  height: SmallSide,
  channels: Channels,
  first: u8,
) {
  samples = List.filled_by(width * height * channels, i => u8.wrap(first + i * 37))
  picture = Picture { width, height, channels, samples }
  expect decode(concat([header(picture), samples])) == picture
}
