// These tests run the real main on a simulated machine.
import server/scenarios { CommandResult, run_command }

const meeting: Str = embed "../examples/meeting.txt"

fn with_tool(scene: fn()) {
  scenarios.run(main, autostart: false, files: [("meeting.txt", meeting)], scene)
}

test "a file or standard input is read" with scenarios {
  with_tool(() => {
    expect run_command("meeting.txt") == CommandResult { stdout: "3 places, 2 trains\n" }
    expect run_command("", input: meeting) == run_command("meeting.txt")
  })
}

test "a mistake in the file exits with 1, and a missing file with 2" with scenarios {
  with_tool(() => {
    expect run_command("", input: "\nloop A: km 1")
      == CommandResult { exit_code: 1, stderr: "passing-loop: line 2: length is missing\n" }
    expect run_command("x")
      == CommandResult { exit_code: 2, stderr: "passing-loop: \"x\": no such file or folder\n" }
  })
}
