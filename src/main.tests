// These tests run the real main on a simulated machine.
import server/scenarios { CommandResult, read_file, run_command }

const tiny_photo = "P5\n2 1\n255\nab"

fn with_tool(scene: fn()) {
  scenarios.run(
    main,
    autostart: false,
    files: [("tiny", tiny_photo), ("cut", "P5 2 1 255 a")],
    scene,
  )
}

test "a photo is read and saved" with scenarios {
  with_tool(() => {
    expect run_command("tiny out") == CommandResult { stdout: "No grain was found.\n" }
    expect read_file("out") == tiny_photo
  })
}

test "a photo that's missing or damaged is reported, and nothing is saved" with scenarios {
  with_tool(() => {
    expect run_command("absent out")
      == CommandResult { exit_code: 1, stderr: "degrain: \"absent\": no such file or folder\n" }
    expect run_command("cut out")
      == CommandResult { exit_code: 1, stderr: "degrain: cut: it ends before its last pixel\n" }
    expect read_file("out") is none
  })
}
