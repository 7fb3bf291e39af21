// Which files the command refuses, and which it leaves when something fails.
import server/scenarios {
  CommandResult, check_all_or_nothing, main_host, read_file, run_command, write_file,
}
import /src/main { expect_nothing_saved, tiny_photo, total_of, with_tool, write_photo }
import /src/photos

test "a photo that's missing or damaged is reported, and nothing is saved" with scenarios {
  with_tool(() => {
    expect run_command("absent out removed")
      == CommandResult { exit_code: 1, stderr: "degrain: \"absent\": no such file or folder\n" }
    expect run_command("cut out removed")
      == CommandResult { exit_code: 1, stderr: "degrain: cut: it ends before its last pixel\n" }
    expect_nothing_saved()
  })
}

test "a photo that lacks only its last pixel is refused, and nothing is saved" with scenarios {
  with_tool(() => {
    write_photo(photos.door[..photos.door.size - 1], has_long_header: each(false, true))
    expect run_command("photo out removed")
      == CommandResult { exit_code: 1, stderr: "degrain: photo: it ends before its last pixel\n" }
    expect_nothing_saved()
  })
}

test "the photo is never overwritten, however it's named" with scenarios {
  with_tool(() => {
    result = run_command(each("tiny tiny removed", "tiny out tiny", "tiny out ./tiny"))
    expect result.exit_code == 2 and result.stderr.contains("a result would overwrite the photo")
    expect read_file("tiny") == tiny_photo
    expect_nothing_saved()
  })
}

test "a disk that ignores case doesn't hide the photo, or the other result" with scenarios {
  with_tool(() => {
    main_host().edit_disk(disk => { disk.ignores_case = true })
    expect run_command(each("tiny TINY removed", "tiny out Tiny", "tiny out OUT")).exit_code == 2
    expect read_file("tiny") == tiny_photo
  })
}

test "the two results can't share a file" with scenarios {
  with_tool(() => {
    result = run_command(each("tiny out out", "tiny out ./out"))
    expect result.exit_code == 2 and result.stderr.contains("one result would overwrite the other")
    expect read_file("out") is none
  })
}

test "whatever fails, a result's file is the old one or the whole new one" with scenarios {
  with_tool(() => {
    write_file("out", "old")
    write_file("removed", "old")
    check_all_or_nothing("tiny out removed", ignored_files: [each("out", "removed")])
  })
}

test "the cleaned picture is saved even if the other result can't be" with scenarios {
  with_tool(() => {
    result = run_command("tiny out nowhere/removed")
    expect result.exit_code == 1 and result.stderr.contains("no such file or folder")
    expect read_file("out") == tiny_photo
  })
}

test "the picture that stays when the other result fails is fully cleaned" with scenarios {
  with_tool(() => {
    write_photo(photos.door)
    result = run_command("photo out nowhere/removed")
    expect result.exit_code == 1 and result.stdout == ""
    expect result.stderr.contains("no such file or folder")

    // The total is the owner's, from the case that came with this photo.
    expect total_of("out") == 140_860

    expect run_command("out again removed --flat 0,0,40,40")
      == CommandResult { stdout: "brightness   gray\n     80-95    1.0\n" }
  })
}

test "a disk with room for one result gets the cleaned picture" with scenarios {
  with_tool(() => {
    main_host().edit_disk(disk => { disk.free_bytes = tiny_photo.size + 5 })
    expect run_command("tiny out removed").exit_code == 1
    expect read_file("out") == tiny_photo and read_file("removed") is none
  })
}

test "nothing is saved if the cleaned picture can't be" with scenarios {
  with_tool(() => {
    expect run_command("tiny nowhere/out removed").exit_code == 1
    expect read_file("removed") is none
  })
}
