fn read(file: [u8], channels: Channels, piece_size: Size = 4096) -> List<Curve> {
  var parser = Parser.new(channels)
  for piece in file.chunks(piece_size) { parser.add(piece) }
  parser.finish()
}

test read_grain {
  "0"     => 0
  "0.1"   => 26
  "0.2"   => 51
  "7"     => 1792
  "07.5"  => 1920
  "255.0" => 65_280
  "255.1" => none
  "256"   => none
  "5.25"  => none
  "7.50"  => none
  "7."    => none
  ".5"    => none
  "7.x"   => none
  "7,5"   => none
  "+7"    => none
  "-0"    => none
  "1e1"   => none
}

test "an edited table gives a point in the middle of each band, wherever its pieces end" {
  table = "\n brightness\tred green  blue \r\n \t\r\n0-15 - 3.5 -\n48-63 - - -\n240-255 4 0 -"
  file = table + each("", "\r", "\n", "\r\n\n")
  expect read(file, 3, each(1, 2, 7, 4096)).map(curve => curve.points) == [
    [Point { brightness: 248, grain: 1024 }],
    [Point { brightness: 8, grain: 896 }, Point { brightness: 248, grain: 0 }],
    [],
  ]
}

test "a table may have no numbers" {
  file = each("No grain was found.", "\nNo grain was found.\r\n\n", "brightness gray\n0-15 -")
  expect read(file, 1) == [Curve { points: [] }]
}

test "a heading with no rows isn't a table" {
  (heading, channels) = each(("brightness gray", 1), ("brightness red green blue", 3))
  expect read(heading + each("", "\n", "\r\n \t\n"), channels) fails Problem.no_rows
}

test "a file with no line in it isn't a table" {
  expect read(each("", "\n", " \t\r\n\r"), each(1, 3)) fails Problem.empty
}

test "the first wrong line is named, counting blank ones" {
  (file, line, mistake) = each<(Text, Size, Mistake)>(
    ("brightness red green blue\n0-15 x", 1, :wrong_heading),
    ("\n\n0-15 4", 3, :wrong_heading),
    ("brightness", 1, :wrong_heading),
    ("brightness Gray", 1, :wrong_heading),
    ("No grain was found. Sorry", 1, :too_many_words),
    ("No grain was found.\n\nbrightness gray", 3, :after_no_grain),
    ("brightness gray\nNo grain was found.", 2, :wrong_size),
    ("brightness gray\nbrightness gray", 2, :wrong_band),
    ("brightness gray\n0-15", 2, :wrong_size),
    ("brightness gray\n0-15 4 4", 2, :wrong_size),
    ("brightness gray\n0-15 4 4 4 4", 2, :too_many_words),
    ("brightness gray\n16-32 4", 2, :wrong_band),
    ("brightness gray\n256-271 4", 2, :wrong_band),
    ("brightness gray\n16-31 4\n16-31 4", 3, :out_of_order),
    ("brightness gray\n16-31 -\n\r\n0-15 4", 4, :out_of_order),
    ("brightness gray\n16-31 5.25\n0-15 4", 2, :wrong_cell),
    ("brightness gray\n0-15\r4", 2, :stray_byte),
    ("brightness gray\r\r\n", 1, :stray_byte),
    ("brightness gray\n\u{c}\n", 2, :stray_byte),
  )

  expect read(file, 1) fails Problem.wrong_line(line, mistake)
}

test "a color photo needs its three channels in order" {
  heading = each("gray", "red green", "red blue green")
  expect read("brightness {heading}\n", 3) fails Problem.wrong_line(1, :wrong_heading)
}

test "a printed table is printed back unchanged" (
  cells: [[(u8, Grain)?; 16]; 3],
  channels: Channels,
) {
  curves = cells[..channels].map(column => {
    var points = List<Point>()
    for band, cell in column {
      if cell is some((offset, grain)) {
        points.push(Point { brightness: u8(16 * band + offset % 16), grain })
      }
    }

    Curve { points }
  })

  printed = noise.report(curves)
  expect noise.report(read(printed, channels)) == printed
}

test "every grain that there is, and a table with none, is printed back unchanged" {
  for grain in 0..=255 * grain_per_level {
    printed = noise.report([Curve { points: [Point { brightness: u8(grain % 256), grain }] }])
    expect noise.report(read(printed, 1)) == printed
  }

  expect noise.report(read("No grain was found.\n", each(1, 3))) == "No grain was found.\n"
}
