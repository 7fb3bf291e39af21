// The option --flat.
import server/scenarios { CommandResult, run_command, write_file }
import /src/main {
  expect_nothing_saved, read_picture, total_of, with_tool, write_photo, write_wall,
}
import /src/photos

test "smeared grain is measured in the rectangles that I point at" with scenarios {
  with_tool(() => {
    write_photo(photos.dusk, has_long_header: each(false, true))
    expect run_command("photo out removed --flat 0,0,38,54 --flat 80,0,38,38 --flat 0,0,38,22")
      == CommandResult { stdout: "brightness   gray\n     32-47    5.6\n    96-111    3.6\n" }

    // The total is the owner's, from the cases that came with --flat.
    expect total_of("out") == 455_648
  })
}

test "one square in the photo's corner is enough, and the strength still applies" with scenarios {
  with_tool(() => {
    write_photo(photos.dusk, has_long_header: each(false, true))
    strength = each(0, 100)
    expect run_command("--flat 96,32,22,22 photo out removed --strength {strength}")
      == CommandResult { stdout: "brightness   gray\n    96-111    3.6\n" }
    expect (read_picture("out") == read_picture("photo")) == (strength == 0)
  })
}

test "a wrong rectangle is quoted, and nothing is saved" with scenarios {
  (rectangle, reason) = each(
    ("1,0,36,54", "holds no square"),
    ("80,0,39,38", "reaches outside the photo, which is 118 by 54"),
    ("00,17,38,38", "reaches outside"),
    ("0,0,38", "has to be X,Y,WIDTH,HEIGHT"),
    ("-x,0,38,38", "has to be X,Y,WIDTH,HEIGHT"),
  )

  with_tool(() => {
    write_photo(photos.dusk, has_long_header: each(false, true))
    result = run_command("photo out removed --flat 80,0,38,38 --flat {rectangle}")
    expect result.exit_code == 2 and result.stdout == ""
    expect result.stderr.contains(rectangle) and result.stderr.contains(reason)
    expect_nothing_saved()
  })
}

test "--flat and --grain can't be given together" with scenarios {
  with_tool(() => {
    _ = write_wall()
    write_file("table", "No grain was found.\n")
    result = run_command("wall out removed --flat 0,0,38,38 --grain table")
    expect result.exit_code == 2 and result.stderr.contains("can't be used together")
    expect_nothing_saved()
  })
}
