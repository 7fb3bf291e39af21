// The option --grain.
import server/scenarios { CommandResult, main_host, read_file, run_command, write_file }
import /src/main {
  expect_nothing_saved, read_picture, total_of, with_tool, write_photo, write_wall,
}
import /src/photos

const edited_table =
  "brightness red green blue\r\n\r\n32-47\t-\t3.5\t-\r\n48-63 - - -\r\n  64-79  4  6.1  -\r\n"
    + "96-111 7.5 - 4.2\r\n"

test "a photo that's too small to measure is cleaned by an edited table" with scenarios {
  with_tool(() => {
    write_photo(photos.scarf, has_long_header: each(false, true))
    write_file("table", edited_table)
    result = run_command("photo out removed --grain table --strength 90")
    expect result.exit_code == 0
    expect result.stdout.lines() == [
      "brightness    red  green   blue",
      "     32-47      -    3.5      -",
      "     64-79    4.0    6.1      -",
      "    96-111    7.5      -    4.2",
    ]

    // The total is the owner's, from the cases that came with --grain.
    expect total_of("out") == 96_263
  })
}

test "a table that was printed is printed back, whatever the photo's own grain" with scenarios {
  with_tool(() => {
    wall = write_wall()
    write_file("dusk", photos.dusk)
    first = run_command(each("tiny out removed", "dusk out removed --flat 0,0,38,54"))
    write_file("table", first.stdout)
    expect run_command("wall out removed --grain table") == first
    expect (read_picture("out") == wall) == (first.stdout == "No grain was found.\n")
  })
}

test "only the last table that's given is read" with scenarios {
  with_tool(() => {
    write_photo(photos.door)
    write_file("wrong.txt", "brightness gray\n80-95 x\n")
    write_file("none.txt", "No grain was found.\n")
    expect run_command("photo out removed --grain wrong.txt --grain none.txt")
      == CommandResult { stdout: "No grain was found.\n" }
    expect read_picture("out") == read_picture("photo")
    expect read_picture("removed").samples.all(level => level == 128)
  })
}

test "a wrong table is named with its first wrong line, and nothing is saved" with scenarios {
  (table, message) = each(
    (
      "brightness red green blue\n\n32-47 4.1 4.0 4.2\n64-79 5.25 5.0 5.1\n48-63 4.5 4.4 4.6\n",
      "line 4: a cell has to be -, or a number from 0 to 255 with at most one decimal",
    ),
    ("brightness gray\nx", "line 1: it isn't the heading that's printed for this photo's channels"),
    ("", "it has no table in it"),
    ("brightness red green blue\n", "it has a heading and no rows"),
  )

  with_tool(() => {
    write_photo(photos.scarf, has_long_header: each(false, true))
    write_file("wrong.txt", table)
    expect run_command("photo out removed --grain wrong.txt")
      == CommandResult { exit_code: 1, stderr: "degrain: wrong.txt: {message}\n" }
    expect_nothing_saved()
  })
}

test "a table that's missing is reported, and nothing is saved" with scenarios {
  with_tool(() => {
    expect run_command("tiny out removed --grain absent")
      == CommandResult { exit_code: 1, stderr: "degrain: \"absent\": no such file or folder\n" }
    expect_nothing_saved()
  })
}

test "a folder that's given as the table is called a folder" with scenarios {
  with_tool(() => {
    write_file("tables/gray.txt", "brightness gray\n96-111 4\n")
    expect run_command("tiny out removed --grain tables")
      == CommandResult { exit_code: 1, stderr: "degrain: \"tables\": it's a folder\n" }
    expect_nothing_saved()
  })
}

test "the table is never overwritten, however it's named" with scenarios {
  with_tool(() => {
    main_host().edit_disk(disk => { disk.ignores_case = true })
    write_file("scarf", photos.scarf)
    write_file("table", edited_table)
    results = each("table out", "out ./table", "out TABLE")
    result = run_command("scarf {results} --grain table {each("", "--replace")}")
    expect result.exit_code == 2 and result.stderr.contains("a result would overwrite the table")
    expect read_file("table") == edited_table and read_file("out") is none
  })
}
