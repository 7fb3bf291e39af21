// What the command takes for grain when it has no help, and what it leaves alone.
import server/scenarios { CommandResult, run_command, write_file }
import /src/main { read_picture, with_tool, write_photo }
import /src/netpbm
import /src/noise
import /src/photos
import /src/picture { Picture }
import /src/scenes { Cloth, Texture, file_of, painted, with_grain }

// The average difference between two gray pictures, in the columns from `left` up to `right`.
fn error_in(picture: Picture, truth: Picture, left: Size, right: Size) -> F64 {
  var total = 0
  for y in 0..truth.height {
    for x in left..right { total += (Int(picture.row(y)[x]) - truth.row(y)[x]).abs() }
  }

  F64(total) / F64((right - left) * truth.height)
}

// The total difference between neighbors in one channel, in 32 by 32 pixels at the left edge.
fn roughness(picture: Picture, channel: Size, top: Size) -> Int {
  var total = 0
  for y in top..top + 32 {
    for x in 0..32 {
      at = x * picture.channels + channel
      total += (Int(picture.row(y)[at]) - picture.row(y)[at + picture.channels]).abs()
    }
  }

  total
}

fn negative(picture: Picture) -> Picture {
  Picture { ..picture, samples: picture.samples.map(level => 255 - level) }
}

// A blur that left so little grain would be about 20 levels off in the texture.
test "the grain goes, and hair and fabric stay" with scenarios {
  texture = each(Texture.all)
  truth = painted(96, 38, 1, (x, y, _) => if x < 38 { 100 } else { texture.level(x, y) })
  photo = with_grain(truth, 2, (_, _) => 8.0)
  with_tool(() => {
    write_photo(file_of(photo))
    expect run_command("photo out removed").exit_code == 0
    cleaned = read_picture("out")
    expect error_in(cleaned, truth, 0, 38) < error_in(photo, truth, 0, 38) / 3.0
    expect error_in(cleaned, truth, 38, 96) < error_in(photo, truth, 38, 96) / 2.0
  })
}

test "a plaid isn't taken for grain, even if nothing flat has its brightness" with scenarios {
  truth = painted(96, 40, 1, (x, y, _) => {
    if x < 40 { 40 } else { 100 + 20 * Int(x % 6 < 3) + 20 * Int(y % 6 < 3) }
  })

  photo = with_grain(truth, 3, (_, _) => 4.0)
  with_tool(() => {
    write_photo(file_of(photo))
    result = run_command("photo out removed")
    expect error_in(read_picture("out"), truth, 40, 96) < error_in(photo, truth, 40, 96)
    expect result.stdout.lines().size == 2 and result.stdout.contains("32-47")
  })
}

test "a sweater keeps its stitches, and only the wall above it is measured" with scenarios {
  with_tool(() => {
    write_file("knit", photos.knit)
    expect run_command("knit out removed")
      == CommandResult { stdout: "brightness   gray\n     16-31    4.4\n" }
    expect roughness(read_picture("out"), 0, 80) > roughness(read_picture("knit"), 0, 80) * 9 / 10
  })
}

test "sand stays rough below a plain sky that's as bright" with scenarios {
  with_tool(() => {
    write_file("beach", photos.beach)
    expect run_command("beach out removed")
      == CommandResult { stdout: "brightness   gray\n     64-79    4.4\n" }
    expect roughness(read_picture("out"), 0, 160)
      > roughness(read_picture("beach"), 0, 160) * 9 / 10
  })
}

// README.md gives this as a limit.
test "sand that's little over twice the grain can set its band's grain" with scenarios {
  with_tool(() => {
    write_photo(photos.dune)
    expect run_command("photo out removed")
      == CommandResult { stdout: "brightness   gray\n     64-79    7.8\n" }
  })
}

test "a part of a wall that's only a little calmer doesn't set its grain" with scenarios {
  with_tool(() => {
    write_file("wall", photos.uneven)
    expect run_command("wall out removed")
      == CommandResult { stdout: "brightness   gray\n     64-79    6.3\n" }
  })
}

test "lights in a black sky aren't taken for the grain of the shadows" with scenarios {
  // The sky is above a wall, with a dark coat beside it.
  truth = painted(150, 86, 1, (x, y, _) => {
    if y < 44 {
      return if 8 <= x % 48 < 11 and 8 <= y < 11 { 250 } else { 0 }
    }

    if x < 54 { 120 } else { Cloth.plaid.level(4.5, 20, x, y) / 2 - 36 }
  })

  photo = with_grain(truth, 4, (level, _) => if level is 0 | 250 { 0.0 } else { 2.0 })
  with_tool(() => {
    write_photo(file_of(photo))
    result = run_command("photo out removed")
    expect error_in(read_picture("out"), truth, 54, 150) < error_in(photo, truth, 54, 150) * 1.1
    expect result.stdout.lines().size == 2 and result.stdout.contains("112-127")
  })
}

test "stars in a black sky aren't grain, even if I point at them" with scenarios {
  with_tool(() => {
    write_file("stars", photos.stars)
    expect run_command("stars out removed {each("", "--flat 0,0,86,54")}")
      == CommandResult { stdout: "No grain was found.\n" }
    expect read_picture("out") == read_picture("stars")
  })
}

// README.md gives this as a limit.
test "a wall whose faint grain is all to one side gets no row, even if I point at it"
    with scenarios {
  with_tool(() => {
    write_photo(photos.faint)
    expect run_command("photo out removed --flat 0,0,38,38")
      == CommandResult { stdout: "No grain was found.\n" }
    expect read_picture("out") == read_picture("photo")
  })
}

test "a sky that's nearly all black gets no row" with scenarios {
  with_tool(() => {
    write_file("frame", photos.frame)
    expect run_command("frame out removed")
      == CommandResult { stdout: "brightness   gray\n     16-31    5.5\n" }
  })
}

test "a sky that's clipped to black or white doesn't leave its band grainy" with scenarios {
  night = netpbm.decode(photos.night)
  (photo, band) = each((night, "   0-15"), (negative(night), "240-255"))
  with_tool(() => {
    write_photo(file_of(photo))
    expect run_command("photo out removed")
      == CommandResult { stdout: "brightness   gray\n   {band}    4.3\n" }
    expect roughness(read_picture("out"), 0, 70) < roughness(photo, 0, 70) / 4
  })
}

test "a photo that's all clipped sky is measured on its clipped squares" with scenarios {
  with_tool(() => {
    write_file("sky", photos.sky)
    expect run_command("sky out removed")
      == CommandResult { stdout: "brightness   gray\n      0-15    1.2\n" }
  })
}

test "a wall under a street lamp is cleaned, though its blue is nearly all black" with scenarios {
  with_tool(() => {
    write_file("lamp", photos.lamp)
    result = run_command("lamp out removed")
    expect result.exit_code == 0
    expect result.stdout.lines() == [
      "brightness    red  green   blue",
      "     48-63      -    5.8      -",
      "    96-111    5.4      -      -",
    ]

    (photo, cleaned) = (read_picture("lamp"), read_picture("out"))
    for channel in 0..2 {
      expect roughness(cleaned, channel, 0) < roughness(photo, channel, 0) / 4
    }
  })
}

test "a little wall that only stands out from the cloth in blue is cleaned" with scenarios {
  with_tool(() => {
    write_file("cloth", photos.color_cloth)
    result = run_command("cloth out removed")
    expect result.exit_code == 0
    expect result.stdout.lines() == [
      "brightness    red  green   blue",
      "     32-47    4.6    4.5      -",
      "    96-111      -      -    4.7",
    ]

    (photo, cleaned) = (read_picture("cloth"), read_picture("out"))
    for channel in 0..3 {
      expect roughness(cleaned, channel, 0) < roughness(photo, channel, 0) / 4
    }
  })
}

test "a little wall that stands out in no channel isn't measured" with scenarios {
  with_tool(() => {
    write_file("cloth", photos.gray_cloth)
    expect run_command("cloth out removed") == CommandResult { stdout: "No grain was found.\n" }
    expect read_picture("out") == read_picture("cloth")
  })
}

test "a channel that's measured again doesn't take a tangle of hair for grain" with scenarios {
  with_tool(() => {
    write_file("tangle", photos.tangle)
    result = run_command("tangle out removed")
    expect result.exit_code == 0
    expect result.stdout.lines() == [
      "brightness    red  green   blue",
      "     80-95    3.9    3.8      -",
      "    96-111      -      -    3.8",
    ]

    expect result.stdout == noise.report(noise.measure(read_picture("tangle")))
  })
}
