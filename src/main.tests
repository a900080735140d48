// These tests run the real main on a simulated machine.
import codec
import sha256
import server/scenarios { CommandResult, read_file, run_command, write_file }
import ./player { Player }

const meeting: Str = embed "../examples/meeting.txt"
const autumn: Str = embed "../examples/gala.txt"
const limited: Str = embed "../examples/limits.txt"

const meeting_timetable = """
  Meeting at the passing loop

  Wished    Train      From    To      Leaves    Arrives   Outcome
  10:00:00  Heather    Foot    Summit  10:00:00  10:19:55  4 min 5 s late
  10:00:00  Ptarmigan  Summit  Foot    10:00:00  10:15:50  on time

  Heather, 60 m, priority 1
    09:55:00  Boards at Foot, due out at 10:00.
    10:00:00  Runs up to Birch Loop, arriving at 10:06:50, on time.
    10:06:50  Waits at Birch Loop for Ptarmigan to come down the single line.
    10:10:05  Runs up to Summit, arriving at 10:19:55, 4 min 5 s late.
    10:19:55  Ends its day at Summit.

  Ptarmigan, 45 m, priority 1
    09:55:00  Boards at Summit, due out at 10:00.
    10:00:00  Runs down to Foot, arriving at 10:15:50, on time.
    10:15:50  Ends its day at Foot.

  """

fn with_tool(scene: fn()) {
  scenarios.run(main, autostart: false, files: [("meeting.txt", meeting)], scene)
}

test "a file or standard input is read" with scenarios {
  with_tool(() => {
    expect run_command("meeting.txt --timetable") == CommandResult { stdout: meeting_timetable }
    expect run_command("", input: meeting) == run_command("meeting.txt")
  })
}

test "a mistake in the file exits with 1, and a missing file with 2" with scenarios {
  with_tool(() => {
    expect run_command("", input: "\nloop A: km 1")
      == CommandResult { exit_code: 1, stderr: "passing-loop: line 2: length is missing\n" }
    expect run_command("x")
      == CommandResult { exit_code: 2, stderr: "passing-loop: \"x\": no such file or folder\n" }
  })
}

test "a limit that's the wrong way round, or off the line, exits with 1" with scenarios {
  with_tool(() => {
    expect run_command("--timetable", input: """
      station Foot: km 0, length 100
      station Summit: km 3, length 100
      limit Viaduct: from 1.2, to 1.5, speed 10
      limit Tunnel: from 2.4, to 2.1, speed 15
      train Wren: length 50
        run: Foot 10:00, Summit
      """)
      == CommandResult { exit_code: 1, stderr: "passing-loop: line 4: `from` must be below `to`\n" }
    expect run_command("--timetable", input: """
      limit Yard: from 2.9, to 3.5, speed 5
      limit Quarry Spur: from 3, to 3.5, speed 5
      station Foot: km 0, length 100
      station Summit: km 3, length 100
      train Wren: length 50
        run: Foot 10:00, Summit
      """)
      == CommandResult {
        exit_code: 1,
        stderr: "passing-loop: line 2: Quarry Spur covers nothing between Foot and Summit\n",
      }
  })
}

test "a run with a time of 0, or with no min, exits with 1" with scenarios {
  with_tool(() => {
    expect run_command("--timetable", input: """
      station Foot: km 0, length 120
      station Summit: km 4, length 120
      train Wren: length 30
        run in 0 min: Foot 10:00, Summit
      """)
      == CommandResult {
        exit_code: 1,
        stderr: "passing-loop: line 4: a run's time must be a whole number of minutes from 1 to 1440\n",
      }

    expect run_command("--timetable", input: """
      station Foot: km 0, length 120
      station Summit: km 4, length 120
      train Wren: length 30
        run in 40 min: Foot 10:00, Summit
        run in 40: Summit 11:00, Foot
      """)
      == CommandResult {
        exit_code: 1,
        stderr: "passing-loop: line 5: expected a time in min, as in `run in 40 min:`\n",
      }
  })
}

test "a run that can't be made is listed as held back" with scenarios {
  with_tool(() => {
    printed = run_command("--timetable", input: meeting.replace("length 45", "length 101")).stdout
    expect printed.contains("10:00:00  Ptarmigan  Summit  Foot    -         -         held back\n")
    expect printed.ends_with("run: it's 101 m long, and Summit has room for 100 m.\n")
  })
}

test "the picture is printed, or saved anywhere but over the gala file" with scenarios {
  with_tool(() => {
    printed = run_command("meeting.txt").stdout
    expect printed.starts_with("<svg ") and printed.contains(">Birch Loop</text>")
    expect run_command("meeting.txt -o day.svg") == CommandResult {}
    expect read_file("day.svg") == printed
    expect run_command("meeting.txt -o ./meeting.txt")
      == CommandResult { exit_code: 2, stderr: "passing-loop: --out is the gala file\n" }
    expect read_file("meeting.txt") == meeting
    unsaved = run_command("meeting.txt -o nowhere/day.svg")
    expect unsaved.exit_code == 3 and unsaved.stdout == ""
    expect unsaved.stderr.starts_with("passing-loop: couldn't write the output: ")
  })
}

fn digest(arguments: Str, input: Str) -> Text {
  codec.hex(sha256.sha256(run_command(arguments, input: input).stdout))
}

// These two tests pin every byte of today's output, so that no change to it goes unnoticed. If you
// mean to change it, look over the new text and picture, and take the digests again with sha256sum.
test "the text and the picture of examples/gala.txt are as pinned" with scenarios {
  with_tool(() => {
    expect digest("--timetable", autumn)
      == "e70d7ea8f52890e15d206cac6cba810c1269127e3f8e01161d2938739453ec38"
    expect digest("", autumn) == "212bdb6fa1c9baf5126d96233cf49e8adfa00f73f1d8c36c99bb3f7504d9fe48"
  })
}

test "the text and the picture of examples/limits.txt are as pinned" with scenarios {
  with_tool(() => {
    expect digest("--timetable", limited)
      == "a6ee61f3e36f7bcc91c6e8d51d98276a4eece88b4dc06603b05ea4d2a4d7a08a"
    expect digest("", limited) == "d44cd73c820f2f6621751a7bf5de02db9935314ae8b02aa62e27b4201e9f1632"
  })
}

test "the animation's speed and opening time can be chosen" with scenarios {
  with_tool(() => {
    // The day is played from 09:50 to 10:30.
    expect run_command("meeting.txt").stdout.contains("begin='-0.000000s' dur='40.000000s'")
    expect run_command("meeting.txt --speed 10 --start 10:00").stdout
      .contains("begin='-60.000000s' dur='240.000000s'")
    expect run_command("meeting.txt --start 10:30") == CommandResult {
      exit_code: 2,
      stderr: "passing-loop: --start must be from 09:50 to before 10:30\n",
    }

    expect run_command("meeting.txt {each("--start noon", "--speed 0")}").exit_code == 2
  })
}

test "the animation can open after midnight" with scenarios {
  owl = """
    station Foot: km 0, length 120
    station Summit: km 8, length 120
    train Owl: length 40
      run: Foot 23:50, Summit
    """
  with_tool(() => {
    expect run_command("--start 24:10 --out owl.svg", input: owl) == CommandResult {}
    svg = Player(read_file("owl.svg") else panic("it was saved"))
    shown = svg.named("text").filter(it => svg.is_shown(it, 0.01)).map(it => copy svg.text(it))
    expect shown[..2] == ["24:1", "0"]
    expect shown.has("Runs up to Summit, arriving at 24:14:50, on time.")
    expect run_command("--start {each("24:20", "00:10")}", input: owl) == CommandResult {
      exit_code: 2,
      stderr: "passing-loop: --start must be from 23:40 to before 24:20\n",
    }
  })
}

// At 1 km/h the day lasts for up to 256 hours, so the clock can show three digits of them.
test "--start takes just the times that its message gives" (km: u8, within: u32) with scenarios {
  gala = """
    station Foot: km 0, length 120
    station Summit: km {Int(km) + 1}, length 120
    train Snail: length 40, speed 1
      run: Foot 23:00, Summit
    """
  (from, until) = (82_200, 83_400 + 3600 * (Int(km) + 1))
  refusal = CommandResult {
    exit_code: 2,
    stderr: "passing-loop: --start must be from 22:50 to before {clock.brief(until)}\n",
  }

  with_tool(() => {
    for time in [from - 1, from, from + Int(within) % (until - from), until - 1, until] {
      outcome = run_command("--speed 1 --start {clock.brief(time)}", input: gala)
      if from <= time < until {
        expect outcome.exit_code == 0 and outcome.stdout.contains("begin='-{time - from}.000000s'")
      } else {
        expect outcome == refusal
      }
    }
  })
}

test "a damaged file is drawn or refused, and never crashes" (position: u16, new_byte: u8?)
    with scenarios {
  var input = copy meeting.bytes
  index = Int(position) % input.size
  if new_byte is some(byte) { input[index] = byte } else { input.truncate(index) }
  with_tool(() => {
    write_file("damaged.txt", input)
    outcome = run_command("damaged.txt")
    if outcome.exit_code == 0 {
      expect outcome.stdout.ends_with("</svg>\n")
    } else {
      expect outcome.exit_code == 1
        and outcome.stdout == ""
        and outcome.stderr.starts_with("passing-loop: ")
    }
  })
}
