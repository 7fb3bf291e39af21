// These tests run the real main on a simulated machine.
import server/scenarios {
  CommandResult, check_all_or_nothing, main_host, read_file, read_file_bytes, run_command,
  write_file,
}
import ./photos
import ./plain
import ./scenes { Cloth, Texture, file_of, painted, with_grain }

const tiny_photo = "P5\n2 1\n255\nab"

fn with_tool(scene: fn()) {
  scenarios.run(
    main,
    autostart: false,
    files: [("tiny", tiny_photo), ("cut", "P5 2 1 255 a")],
    scene,
  )
}

// Saves the photo as "photo". With a long header, it has to be read whole.
fn write_photo(file: [u8], has_long_header: Bool = false) {
  comment = if has_long_header { " #{"-".repeat(5000)}" } else { "" }
  write_file("photo", concat([file[..2], comment, file[2..]]))
}

// Saves a gray wall with 8 levels of grain as "wall", and returns it.
fn write_wall() -> Picture {
  wall = with_grain(painted(38, 38, 1, (_, _, _) => 40), 1, (_, _) => 8.0)
  write_file("wall", file_of(wall))
  wall
}

fn read_picture(name: Str) -> Picture {
  netpbm.decode(read_file_bytes(name) else panic("{name} wasn't saved"))
}

// The sum of a saved picture's samples, which is how the owner's cases say what's in it.
fn total_of(name: Str) -> Int { read_picture(name).samples.sum(level => Int(level)) }

fn expect_nothing_saved() {
  expect read_file_bytes("out") is none and read_file_bytes("removed") is none
}

// The average difference between two gray pictures, in the columns from `left` up to `right`.
fn error_in(picture: Picture, truth: Picture, left: Size, right: Size) -> F64 {
  var total = 0
  for y in 0..truth.height {
    for x in left..right { total += (Int(picture.row(y)[x]) - truth.row(y)[x]).abs() }
  }

  F64(total) / F64((right - left) * truth.height)
}

// The total difference between neighbors in one channel, in 32 by 32 pixels at the left edge.
fn roughness(picture: Picture, channel: Size, top: Size) -> Int {
  var total = 0
  for y in top..top + 32 {
    for x in 0..32 {
      at = x * picture.channels + channel
      total += (Int(picture.row(y)[at]) - picture.row(y)[at + picture.channels]).abs()
    }
  }

  total
}

fn negative(picture: Picture) -> Picture {
  Picture { ..picture, samples: picture.samples.map(level => 255 - level) }
}

// It's all 100, but for a speck at 15,15 and one more pixel at 10,10.
fn specks(speck: Int, other: Int) -> Picture {
  painted(21, 21, 1, (x, y, _) => {
    if (x, y) == (15, 15) { speck } else if (x, y) == (10, 10) { other } else { 100 }
  })
}

test "a grainy photo is measured and cleaned, and what was removed is saved" with scenarios {
  with_tool(() => {
    wall = write_wall()
    expect run_command("wall out removed")
      == CommandResult { stdout: "brightness   gray\n     32-47    7.7\n" }
    cleaned = read_picture("out")
    expect cleaned.samples.sum(level => (Int(level) - 40).abs()) < 2 * 38 * 38
    for i, level in read_picture("removed").samples {
      expect cleaned.samples[i] + (Int(level) - 128) / 4 == wall.samples[i]
    }
  })
}

test "a photo with no grain to measure is left as it is" with scenarios {
  with_tool(() => {
    expect run_command("tiny out removed") == CommandResult { stdout: "No grain was found.\n" }
    expect read_file("out") == tiny_photo
    expect read_picture("removed").samples == [128, 128]
  })
}

test "a photo that's missing or damaged is reported, and nothing is saved" with scenarios {
  with_tool(() => {
    expect run_command("absent out removed")
      == CommandResult { exit_code: 1, stderr: "degrain: \"absent\": no such file or folder\n" }
    expect run_command("cut out removed")
      == CommandResult { exit_code: 1, stderr: "degrain: cut: it ends before its last pixel\n" }
    expect_nothing_saved()
  })
}

test "the photo is never overwritten, however it's named" with scenarios {
  with_tool(() => {
    result = run_command(each("tiny tiny removed", "tiny out tiny", "tiny out ./tiny"))
    expect result.exit_code == 2 and result.stderr.contains("a result would overwrite the photo")
    expect read_file("tiny") == tiny_photo
    expect_nothing_saved()
  })
}

test "a disk that ignores case doesn't hide the photo, or the other result" with scenarios {
  with_tool(() => {
    main_host().edit_disk(disk => { disk.ignores_case = true })
    expect run_command(each("tiny TINY removed", "tiny out Tiny", "tiny out OUT")).exit_code == 2
    expect read_file("tiny") == tiny_photo
  })
}

test "the two results can't share a file" with scenarios {
  with_tool(() => {
    result = run_command(each("tiny out out", "tiny out ./out"))
    expect result.exit_code == 2 and result.stderr.contains("one result would overwrite the other")
    expect read_file("out") is none
  })
}

test "whatever fails, a result's file is the old one or the whole new one" with scenarios {
  with_tool(() => {
    write_file("out", "old")
    write_file("removed", "old")
    check_all_or_nothing("tiny out removed", ignored_files: [each("out", "removed")])
  })
}

test "a photo that has to be read whole gives the same results" with scenarios {
  with_tool(() => {
    wall = write_wall()
    write_photo(file_of(wall), has_long_header: true)
    expect run_command("photo out2 removed2") == run_command("wall out removed")
    expect read_picture("out2") == read_picture("out")
    expect read_picture("removed2") == read_picture("removed")
  })
}

test "the cleaned picture is saved even if the other result can't be" with scenarios {
  with_tool(() => {
    result = run_command("tiny out nowhere/removed")
    expect result.exit_code == 1 and result.stderr.contains("no such file or folder")
    expect read_file("out") == tiny_photo
  })
}

test "a disk with room for one result gets the cleaned picture" with scenarios {
  with_tool(() => {
    main_host().edit_disk(disk => { disk.free_bytes = tiny_photo.size + 5 })
    expect run_command("tiny out removed").exit_code == 1
    expect read_file("out") == tiny_photo and read_file("removed") is none
  })
}

test "nothing is saved if the cleaned picture can't be" with scenarios {
  with_tool(() => {
    expect run_command("tiny nowhere/out removed").exit_code == 1
    expect read_file("removed") is none
  })
}

test "a strength of 0 changes nothing, and one below 0 is refused" with scenarios {
  with_tool(() => {
    wall = write_wall()
    expect run_command("wall out removed --strength 0").exit_code == 0
    expect read_picture("out") == wall
    expect run_command("wall out removed --strength -1").exit_code == 2
  })
}

// A blur that left so little grain would be about 20 levels off in the texture.
test "the grain goes, and hair and fabric stay" with scenarios {
  texture = each(Texture.all)
  truth = painted(96, 38, 1, (x, y, _) => if x < 38 { 100 } else { texture.level(x, y) })
  photo = with_grain(truth, 2, (_, _) => 8.0)
  with_tool(() => {
    write_photo(file_of(photo))
    expect run_command("photo out removed").exit_code == 0
    cleaned = read_picture("out")
    expect error_in(cleaned, truth, 0, 38) < error_in(photo, truth, 0, 38) / 3.0
    expect error_in(cleaned, truth, 38, 96) < error_in(photo, truth, 38, 96) / 2.0
  })
}

test "a plaid isn't taken for grain, even if nothing flat has its brightness" with scenarios {
  truth = painted(96, 40, 1, (x, y, _) => {
    if x < 40 { 40 } else { 100 + 20 * Int(x % 6 < 3) + 20 * Int(y % 6 < 3) }
  })

  photo = with_grain(truth, 3, (_, _) => 4.0)
  with_tool(() => {
    write_photo(file_of(photo))
    result = run_command("photo out removed")
    expect error_in(read_picture("out"), truth, 40, 96) < error_in(photo, truth, 40, 96)
    expect result.stdout.lines().size == 2 and result.stdout.contains("32-47")
  })
}

test "lights in a black sky aren't taken for the grain of the shadows" with scenarios {
  // The sky is above a wall, with a dark coat beside it.
  truth = painted(150, 86, 1, (x, y, _) => {
    if y < 44 {
      return if 8 <= x % 48 < 11 and 8 <= y < 11 { 250 } else { 0 }
    }

    if x < 54 { 120 } else { Cloth.plaid.level(4.5, 20, x, y) / 2 - 36 }
  })

  photo = with_grain(truth, 4, (level, _) => if level is 0 | 250 { 0.0 } else { 2.0 })
  with_tool(() => {
    write_photo(file_of(photo))
    result = run_command("photo out removed")
    expect error_in(read_picture("out"), truth, 54, 150) < error_in(photo, truth, 54, 150) * 1.1
    expect result.stdout.lines().size == 2 and result.stdout.contains("112-127")
  })
}

test "a sky that's clipped to black or white doesn't leave its band grainy" with scenarios {
  night = netpbm.decode(photos.night)
  (photo, band) = each((night, "   0-15"), (negative(night), "240-255"))
  with_tool(() => {
    write_photo(file_of(photo))
    expect run_command("photo out removed")
      == CommandResult { stdout: "brightness   gray\n   {band}    4.3\n" }
    expect roughness(read_picture("out"), 0, 70) < roughness(photo, 0, 70) / 4
  })
}

test "a photo that's all clipped sky is measured on that" with scenarios {
  with_tool(() => {
    write_file("sky", photos.sky)
    expect run_command("sky out removed")
      == CommandResult { stdout: "brightness   gray\n      0-15    1.2\n" }
  })
}

test "a little wall that only stands out from the cloth in blue is cleaned" with scenarios {
  with_tool(() => {
    write_file("cloth", photos.color_cloth)
    result = run_command("cloth out removed")
    expect result.exit_code == 0
    expect result.stdout.lines() == [
      "brightness    red  green   blue",
      "     32-47    4.6    4.5      -",
      "    96-111      -      -    4.7",
    ]

    (photo, cleaned) = (read_picture("cloth"), read_picture("out"))
    for channel in 0..3 {
      expect roughness(cleaned, channel, 0) < roughness(photo, channel, 0) / 4
    }
  })
}

test "a little wall that stands out in no channel isn't measured" with scenarios {
  with_tool(() => {
    write_file("cloth", photos.gray_cloth)
    expect run_command("cloth out removed") == CommandResult { stdout: "No grain was found.\n" }
    expect read_picture("out") == read_picture("cloth")
  })
}

test "a channel that's measured again doesn't take a tangle of hair for grain" with scenarios {
  with_tool(() => {
    write_file("tangle", photos.tangle)
    result = run_command("tangle out removed")
    expect result.exit_code == 0
    expect result.stdout.lines() == [
      "brightness    red  green   blue",
      "     80-95    3.9    3.8      -",
      "    96-111      -      -    3.8",
    ]

    expect result.stdout == noise.report(noise.measure(read_picture("tangle")))
  })
}

test "smeared grain is measured in the rectangles that I point at" with scenarios {
  with_tool(() => {
    write_photo(photos.dusk, has_long_header: each(false, true))
    expect run_command("photo out removed --flat 0,0,38,54 --flat 80,0,38,38 --flat 0,0,38,22")
      == CommandResult { stdout: "brightness   gray\n     32-47    5.6\n    96-111    3.6\n" }

    // The total is the owner's, from the cases that came with --flat.
    expect total_of("out") == 455_648
  })
}

test "one square in the photo's corner is enough, and the strength still applies" with scenarios {
  with_tool(() => {
    write_photo(photos.dusk, has_long_header: each(false, true))
    strength = each(0, 100)
    expect run_command("--flat 96,32,22,22 photo out removed --strength {strength}")
      == CommandResult { stdout: "brightness   gray\n    96-111    3.6\n" }
    expect (read_picture("out") == read_picture("photo")) == (strength == 0)
  })
}

test "a wrong rectangle is quoted, and nothing is saved" with scenarios {
  (rectangle, reason) = each(
    ("1,0,36,54", "holds no square"),
    ("80,0,39,38", "reaches outside the photo, which is 118 by 54"),
    ("00,17,38,38", "reaches outside"),
    ("0,0,38", "has to be X,Y,WIDTH,HEIGHT"),
    ("-x,0,38,38", "has to be X,Y,WIDTH,HEIGHT"),
  )

  with_tool(() => {
    write_photo(photos.dusk, has_long_header: each(false, true))
    result = run_command("photo out removed --flat 80,0,38,38 --flat {rectangle}")
    expect result.exit_code == 2 and result.stdout == ""
    expect result.stderr.contains(rectangle) and result.stderr.contains(reason)
    expect_nothing_saved()
  })
}

const edited_table =
  "brightness red green blue\r\n\r\n32-47\t-\t3.5\t-\r\n48-63 - - -\r\n  64-79  4  6.1  -\r\n"
    + "96-111 7.5 - 4.2\r\n"

test "a photo that's too small to measure is cleaned by an edited table" with scenarios {
  with_tool(() => {
    write_photo(photos.scarf, has_long_header: each(false, true))
    write_file("table", edited_table)
    result = run_command("photo out removed --grain table --strength 90")
    expect result.exit_code == 0
    expect result.stdout.lines() == [
      "brightness    red  green   blue",
      "     32-47      -    3.5      -",
      "     64-79    4.0    6.1      -",
      "    96-111    7.5      -    4.2",
    ]

    // The total is the owner's, from the cases that came with --grain.
    expect total_of("out") == 96_263
  })
}

test "a table that was printed is printed back, whatever the photo's own grain" with scenarios {
  with_tool(() => {
    wall = write_wall()
    write_file("dusk", photos.dusk)
    first = run_command(each("tiny out removed", "dusk out removed --flat 0,0,38,54"))
    write_file("table", first.stdout)
    expect run_command("wall out removed --grain table") == first
    expect (read_picture("out") == wall) == (first.stdout == "No grain was found.\n")
  })
}

test "a wrong table is named with its first wrong line, and nothing is saved" with scenarios {
  (table, message) = each(
    (
      "brightness red green blue\n\n32-47 4.1 4.0 4.2\n64-79 5.25 5.0 5.1\n48-63 4.5 4.4 4.6\n",
      "line 4: a cell has to be -, or a number from 0 to 255 with at most one decimal",
    ),
    ("brightness gray\nx", "line 1: it isn't the heading that's printed for this photo's channels"),
    ("", "it has no table in it"),
    ("brightness red green blue\n", "it has a heading and no rows"),
  )

  with_tool(() => {
    write_photo(photos.scarf, has_long_header: each(false, true))
    write_file("wrong.txt", table)
    expect run_command("photo out removed --grain wrong.txt")
      == CommandResult { exit_code: 1, stderr: "degrain: wrong.txt: {message}\n" }
    expect_nothing_saved()
  })
}

test "a table that's missing is reported, and nothing is saved" with scenarios {
  with_tool(() => {
    expect run_command("tiny out removed --grain absent")
      == CommandResult { exit_code: 1, stderr: "degrain: \"absent\": no such file or folder\n" }
    expect_nothing_saved()
  })
}

test "a folder that's given as the table is called a folder" with scenarios {
  with_tool(() => {
    write_file("tables/gray.txt", "brightness gray\n96-111 4\n")
    expect run_command("tiny out removed --grain tables")
      == CommandResult { exit_code: 1, stderr: "degrain: \"tables\": it's a folder\n" }
    expect_nothing_saved()
  })
}

test "the table is never overwritten, however it's named" with scenarios {
  with_tool(() => {
    main_host().edit_disk(disk => { disk.ignores_case = true })
    write_file("scarf", photos.scarf)
    write_file("table", edited_table)
    results = each("table out", "out ./table", "out TABLE")
    result = run_command("scarf {results} --grain table {each("", "--replace")}")
    expect result.exit_code == 2 and result.stderr.contains("a result would overwrite the table")
    expect read_file("table") == edited_table and read_file("out") is none
  })
}

test "--flat and --grain can't be given together" with scenarios {
  with_tool(() => {
    _ = write_wall()
    write_file("table", "No grain was found.\n")
    result = run_command("wall out removed --flat 0,0,38,38 --grain table")
    expect result.exit_code == 2 and result.stderr.contains("can't be used together")
    expect_nothing_saved()
  })
}

test "an amount below 100 keeps a share of the grain" with scenarios {
  with_tool(() => {
    write_photo(photos.plaster, has_long_header: each(false, true))
    expect run_command("photo out removed --amount 70")
      == CommandResult { stdout: "brightness   gray\n     64-79    7.6\n" }

    // The totals are the owner's, from the cases that came with --amount.
    expect total_of("out") == 115_374 and total_of("removed") == 204_872

    expect run_command("out again removed --flat 0,0,40,40 --amount 0")
      == CommandResult { stdout: "brightness   gray\n     64-79    2.8\n" }
    expect read_file_bytes("again") == read_file_bytes("out")
    expect read_picture("removed").samples.all(level => level == 128)
  })
}

test "an amount above 100 takes out more of a smeared grain" with scenarios {
  with_tool(() => {
    write_photo(photos.smeared, has_long_header: each(false, true))
    expect run_command("photo out removed --flat 0,0,24,24 --amount 130")
      == CommandResult { stdout: "brightness   gray\n     48-63    6.6\n" }

    // The totals are the owner's, from the cases that came with --amount.
    expect total_of("out") == 32_323 and total_of("removed") == 73_540

    expect run_command("out again removed --flat 0,0,24,24 --amount 100")
      == CommandResult { stdout: "brightness   gray\n     48-63    2.0\n" }
  })
}

test "no amount makes a pixel darker or brighter than all of its search area" with scenarios {
  with_tool(() => {
    write_photo(photos.plaster, has_long_header: each(false, true))
    expect run_command("photo out removed --amount 200").exit_code == 0

    // The filter takes a 97 to 75 and a 48 to 70, so twice its change would give 53 and 92.
    cleaned = read_picture("out")
    expect cleaned.samples[413] == 56 and cleaned.samples[1526] == 85

    // No case of the owner's has this amount, so the totals are those of the plain filter's result.
    photo = netpbm.decode(photos.plaster)
    expect cleaned == plain.denoise(photo, matching.tolerances(noise.measure(photo), 100), 200)
    expect total_of("out") == 115_383 and total_of("removed") == 204_704
  })
}

test "an amount works with a table and a strength" with scenarios {
  with_tool(() => {
    write_photo(photos.swatch, has_long_header: each(false, true))
    write_file("table", "brightness red green blue\n48-63 - 5.5 5\n80-95 6 - -\n")
    result = run_command("photo out removed --grain table --strength 120 --amount 50")
    expect result.exit_code == 0
    expect result.stdout.lines() == [
      "brightness    red  green   blue",
      "     48-63      -    5.5    5.0",
      "     80-95    6.0      -      -",
    ]

    // The totals are the owner's, from the cases that came with --amount.
    expect total_of("out") == 22_057 and total_of("removed") == 36_844
  })
}

test "no amount changes the table, and 100 changes nothing at all" with scenarios {
  with_tool(() => {
    write_photo(photos.plaster, has_long_header: each(false, true))
    amount = each(0, 100, 200)
    expect run_command("photo out2 removed2 --amount {amount}") == run_command("photo out removed")
    expect (read_file_bytes("out2") == read_file_bytes("out")) == (amount == 100)
    expect (read_file_bytes("removed2") == read_file_bytes("removed")) == (amount == 100)
  })
}

test "an amount that isn't a whole number from 0 to 200 is refused" with scenarios {
  with_tool(() => {
    amount = each("201", "70.5", "-1", "70%", "1e2", "half", "99999999999999999999", "")
    result = run_command("tiny out removed --amount {amount}")
    expect result.exit_code == 2 and result.stdout == "" and result.stderr.contains("--amount")
    expect_nothing_saved()
  })
}

test "a sweater keeps its stitches, and only the wall above it is measured" with scenarios {
  with_tool(() => {
    write_file("knit", photos.knit)
    expect run_command("knit out removed")
      == CommandResult { stdout: "brightness   gray\n     16-31    4.4\n" }
    expect roughness(read_picture("out"), 0, 80) > roughness(read_picture("knit"), 0, 80) * 9 / 10
  })
}

test "sand stays rough below a plain sky that's as bright" with scenarios {
  with_tool(() => {
    write_file("beach", photos.beach)
    expect run_command("beach out removed")
      == CommandResult { stdout: "brightness   gray\n     64-79    4.4\n" }
    expect roughness(read_picture("out"), 0, 160)
      > roughness(read_picture("beach"), 0, 160) * 9 / 10
  })
}

test "a part of a wall that's only a little calmer doesn't set its grain" with scenarios {
  with_tool(() => {
    write_file("wall", photos.uneven)
    expect run_command("wall out removed")
      == CommandResult { stdout: "brightness   gray\n     64-79    6.3\n" }
  })
}

test "a wall under a street lamp is cleaned, though its blue is nearly all black" with scenarios {
  with_tool(() => {
    write_file("lamp", photos.lamp)
    result = run_command("lamp out removed")
    expect result.exit_code == 0
    expect result.stdout.lines() == [
      "brightness    red  green   blue",
      "     48-63      -    5.8      -",
      "    96-111    5.4      -      -",
    ]

    (photo, cleaned) = (read_picture("lamp"), read_picture("out"))
    for channel in 0..2 {
      expect roughness(cleaned, channel, 0) < roughness(photo, channel, 0) / 4
    }
  })
}

test "stars in a black sky aren't grain, even if I point at them" with scenarios {
  with_tool(() => {
    write_file("stars", photos.stars)
    expect run_command("stars out removed {each("", "--flat 0,0,86,54")}")
      == CommandResult { stdout: "No grain was found.\n" }
    expect read_picture("out") == read_picture("stars")
  })
}

test "a sky that's nearly all black gets no row" with scenarios {
  with_tool(() => {
    write_file("frame", photos.frame)
    expect run_command("frame out removed")
      == CommandResult { stdout: "brightness   gray\n     16-31    5.5\n" }
  })
}

test "a speck that's over the noise limit doesn't change my pixel at an amount of 200"
    with scenarios {
  speck = each(0, 100)
  photo = specks(speck, 110)
  with_tool(() => {
    write_photo(file_of(photo), has_long_header: each(false, true))
    write_file("table", "brightness gray\n96-111 4\n")
    expect run_command("photo out removed --grain table --amount 200")
      == CommandResult { stdout: "brightness   gray\n    96-111    4.0\n" }
    expect read_picture("out").row(10)[10] == 100
    expect read_picture("out") == specks(speck, 100)
  })
}
