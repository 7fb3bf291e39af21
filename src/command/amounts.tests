// The option --amount.
import server/scenarios { CommandResult, read_file_bytes, run_command, write_file }
import /src/main { expect_nothing_saved, read_picture, total_of, with_tool, write_photo }
import /src/matching
import /src/netpbm
import /src/noise
import /src/photos
import /src/picture { Picture }
import /src/plain
import /src/scenes { file_of, painted }

// It's all 100, but for a speck at 15,15 and one more pixel at 10,10.
fn specks(speck: Int, other: Int) -> Picture {
  painted(21, 21, 1, (x, y, _) => {
    if (x, y) == (15, 15) { speck } else if (x, y) == (10, 10) { other } else { 100 }
  })
}

test "an amount below 100 keeps a share of the grain" with scenarios {
  with_tool(() => {
    write_photo(photos.plaster, has_long_header: each(false, true))
    expect run_command("photo out removed --amount 70")
      == CommandResult { stdout: "brightness   gray\n     64-79    7.6\n" }

    // The totals are the owner's, from the cases that came with --amount.
    expect total_of("out") == 115_374 and total_of("removed") == 204_872

    expect run_command("out again removed --flat 0,0,40,40 --amount 0")
      == CommandResult { stdout: "brightness   gray\n     64-79    2.8\n" }
    expect read_file_bytes("again") == read_file_bytes("out")
    expect read_picture("removed").samples.all(level => level == 128)
  })
}

test "an amount above 100 takes out more of a smeared grain" with scenarios {
  with_tool(() => {
    write_photo(photos.smeared, has_long_header: each(false, true))
    expect run_command("photo out removed --flat 0,0,24,24 --amount 130")
      == CommandResult { stdout: "brightness   gray\n     48-63    6.6\n" }

    // The totals are the owner's, from the cases that came with --amount.
    expect total_of("out") == 32_323 and total_of("removed") == 73_540

    expect run_command("out again removed --flat 0,0,24,24 --amount 100")
      == CommandResult { stdout: "brightness   gray\n     48-63    2.0\n" }
  })
}

test "no amount makes a pixel darker or brighter than all of its search area" with scenarios {
  with_tool(() => {
    write_photo(photos.plaster, has_long_header: each(false, true))
    expect run_command("photo out removed --amount 200").exit_code == 0

    // The filter takes a 97 to 75 and a 48 to 70, so twice its change would give 53 and 92.
    cleaned = read_picture("out")
    expect cleaned.samples[413] == 56 and cleaned.samples[1526] == 85

    // No case of the owner's has this amount, so the totals are those of the plain filter's result.
    photo = netpbm.decode(photos.plaster)
    expect cleaned == plain.denoise(photo, matching.tolerances(noise.measure(photo), 100), 200)
    expect total_of("out") == 115_383 and total_of("removed") == 204_704
  })
}

test "a speck that's over the noise limit doesn't change my pixel at an amount of 200"
    with scenarios {
  speck = each(0, 100)
  photo = specks(speck, 110)
  with_tool(() => {
    write_photo(file_of(photo), has_long_header: each(false, true))
    write_file("table", "brightness gray\n96-111 4\n")
    expect run_command("photo out removed --grain table --amount 200")
      == CommandResult { stdout: "brightness   gray\n    96-111    4.0\n" }
    expect read_picture("out").row(10)[10] == 100
    expect read_picture("out") == specks(speck, 100)
  })
}

test "an amount works with a table and a strength" with scenarios {
  with_tool(() => {
    write_photo(photos.swatch, has_long_header: each(false, true))
    write_file("table", "brightness red green blue\n48-63 - 5.5 5\n80-95 6 - -\n")
    result = run_command("photo out removed --grain table --strength 120 --amount 50")
    expect result.exit_code == 0
    expect result.stdout.lines() == [
      "brightness    red  green   blue",
      "     48-63      -    5.5    5.0",
      "     80-95    6.0      -      -",
    ]

    // The totals are the owner's, from the cases that came with --amount.
    expect total_of("out") == 22_057 and total_of("removed") == 36_844
  })
}

test "no amount changes the table, and 100 is the same as no amount" with scenarios {
  with_tool(() => {
    write_photo(photos.plaster, has_long_header: each(false, true))
    amount = each(0, 100, 200)
    expect run_command("photo out2 removed2 --amount {amount}") == run_command("photo out removed")
    expect (read_file_bytes("out2") == read_file_bytes("out")) == (amount == 100)
    expect (read_file_bytes("removed2") == read_file_bytes("removed")) == (amount == 100)
  })
}

test "an amount that isn't a whole number from 0 to 200 is refused" with scenarios {
  with_tool(() => {
    amount = each("201", "70.5", "-1", "70%", "1e2", "half", "99999999999999999999", "")
    result = run_command("tiny out removed --amount {amount}")
    expect result.exit_code == 2 and result.stdout == "" and result.stderr.contains("--amount")
    expect_nothing_saved()
  })
}
