// These tests run the real main on a simulated machine. Those in command/ use the same helpers, and
// have a file for each feature.
import server/scenarios { CommandResult, read_file, read_file_bytes, run_command, write_file }
import ./netpbm
import ./photos
import ./picture { Picture }
import ./scenes { file_of, painted, with_grain }

pub const tiny_photo = "P5\n2 1\n255\nab"

pub fn with_tool(scene: fn()) {
  scenarios.run(
    main,
    autostart: false,
    files: [("tiny", tiny_photo), ("cut", "P5 2 1 255 a")],
    scene,
  )
}

// Saves the photo as "photo". With a long header, it has to be read whole.
pub fn write_photo(file: [u8], has_long_header: Bool = false) {
  comment = if has_long_header { " #{"-".repeat(5000)}" } else { "" }
  write_file("photo", concat([file[..2], comment, file[2..]]))
}

// Saves a gray wall with 8 levels of grain as "wall", and returns it.
pub fn write_wall() -> Picture {
  wall = with_grain(painted(38, 38, 1, (_, _, _) => 40), 1, (_, _) => 8.0)
  write_file("wall", file_of(wall))
  wall
}

pub fn read_picture(name: Str) -> Picture {
  netpbm.decode(read_file_bytes(name) else panic("{name} wasn't saved"))
}

// The sum of a saved picture's samples, which is how the owner's cases say what's in it.
pub fn total_of(name: Str) -> Int { read_picture(name).samples.sum(level => Int(level)) }

pub fn expect_nothing_saved() {
  expect read_file_bytes("out") is none and read_file_bytes("removed") is none
}

test "a grainy photo is measured and cleaned, and what was removed is saved" with scenarios {
  with_tool(() => {
    wall = write_wall()
    expect run_command("wall out removed")
      == CommandResult { stdout: "brightness   gray\n     32-47    7.7\n" }
    cleaned = read_picture("out")
    expect cleaned.samples.sum(level => (Int(level) - 40).abs()) < 2 * 38 * 38
    for i, level in read_picture("removed").samples {
      expect cleaned.samples[i] + (Int(level) - 128) / 4 == wall.samples[i]
    }
  })
}

test "the results drop the photo's comment, and the removed picture is grain" with scenarios {
  with_tool(() => {
    write_photo(photos.door)
    expect run_command("photo out removed -s 70")
      == CommandResult { stdout: "brightness   gray\n     80-95    6.9\n" }
    for name in ["out", "removed"] { expect read_file_bytes(name) == file_of(read_picture(name)) }

    // The totals are the owner's, from the case that came with this photo.
    expect total_of("out") == 140_926 and total_of("removed") == 204_708

    expect run_command("removed again removed2 --flat 0,0,40,40")
      == CommandResult { stdout: "brightness   gray\n   112-127   19.0\n   128-143   18.9\n" }
  })
}

test "a photo with no grain to measure is left as it is" with scenarios {
  with_tool(() => {
    expect run_command("tiny out removed") == CommandResult { stdout: "No grain was found.\n" }
    expect read_file("out") == tiny_photo
    expect read_picture("removed").samples == [128, 128]
  })
}

test "a photo that has to be read whole gives the same results" with scenarios {
  with_tool(() => {
    wall = write_wall()
    write_photo(file_of(wall), has_long_header: true)
    expect run_command("photo out2 removed2") == run_command("wall out removed")
    expect read_picture("out2") == read_picture("out")
    expect read_picture("removed2") == read_picture("removed")
  })
}

test "a strength of 0 changes nothing, and one below 0 is refused" with scenarios {
  with_tool(() => {
    wall = write_wall()
    expect run_command("wall out removed --strength 0").exit_code == 0
    expect read_picture("out") == wall
    expect run_command("wall out removed --strength -1").exit_code == 2
  })
}
