import ./clock
import ./reader

// At 36 km/h, each section takes 100 seconds. A start loses 30 more, and a stop 20.
const line = """
  timings: margin 10, dwell 60, turnaround 300
  station Foot: km 0, length 100
  loop Loop: km 1, length 60
  station Top: km 2, length 100

  """

// For each train, the times at which it leaves or runs through each place, and its last arrival.
fn times(trains: Str) -> List<Text> {
  plan_day(reader.read_railway(line + trains)).moves.map(moves => {
    var words = moves.map(move => {
      "{if move.start.is_from_rest { "leaves" } else { "passes" }} {clock.brief(move.start.time)}"
    })

    if moves.last() is some(last) { words.push("arrives {clock.brief(last.arrival.stops_at)}") }
    words.join(", ")
  })
}

test "a lone train loses time only in starting and braking" {
  expect times("train A: length 50, speed 36\nrun: Foot 10:00, Top")
    == ["leaves 10:00, passes 10:02:10, arrives 10:04:10"]
}

test "a call lasts for the dwell, or until its wished-for time" {
  expect times("train A: length 50, speed 36\nrun: Foot 10:00, Loop {each("", "10:01")}, Top")
    == ["leaves 10:00, leaves 10:03:30, arrives 10:06"]
  expect times("train A: length 50, speed 36\nrun: Foot 10:00, Loop 10:10, Top")
    == ["leaves 10:00, leaves 10:10, arrives 10:12:30"]
}

test "the first train at a loop waits there, and the second runs through" {
  expect times("""
    train Up: length 50, speed 36
    run: Foot 10:00, Top
    train Down: length 50, speed 36
    run: Top 10:01, Foot
    """)
    == [
      "leaves 10:00, leaves 10:03:34, arrives 10:06:04",
      "leaves 10:01, passes 10:03:10, arrives 10:05:10",
    ]
}

test "a train that's too long for the loop is held until the line is clear right through" {
  long = "train Long: length 61, speed 36\nrun: Top 10:01, Foot"
  expect times("train Short: length 50, speed 36\nrun: Foot 10:00, Top\n{long}")
    == ["leaves 10:00, passes 10:02:10, arrives 10:04:10", "leaves 10:04:06, arrives 10:08:16"]

  // If the short train stops in the loop, the long one can run past it.
  expect times("train Short: length 50, speed 36\nrun: Foot 10:00, Loop, Top\n{long}")
    == ["leaves 10:00, leaves 10:04:55, arrives 10:07:25", "leaves 10:02:34, arrives 10:06:44"]
}

test "a delay is carried forward to the next run" {
  expect times("""
    train First: length 100, speed 36, priority 2
    run: Top 10:00, Foot
    train Second: length 100, speed 36
    run: Foot 10:00:01, Top
    run: Top 10:10, Foot
    """)[1]
    == "leaves 10:04:20, leaves 10:13:30, arrives 10:17:40"
}

test "a train that fits neither end stays in the shed" {
  expect times("train A: length 101\nrun: Foot 10:00, Top") == [""]
}

fn goods_and_express(priority: Int) -> List<Text> {
  times("""
    train Goods: length 50, speed 36
    run: Foot 10:00, Top
    train Express: length 50, speed 36, priority {priority}
    run: Top 10:02:30, Foot
    """)
}

test "a train gives way when its wait costs less than the other's" {
  // Either the goods ends its run 204 seconds late, or the express 96.
  expect goods_and_express(priority: each(1, 2))[1]
    == "leaves 10:04:06, passes 10:06:16, arrives 10:08:16"
  expect goods_and_express(priority: 3) == [
    "leaves 10:00, leaves 10:05:04, arrives 10:07:34",
    "leaves 10:02:30, passes 10:04:40, arrives 10:06:40",
  ]
}

test "a slow train waits in a loop to be overtaken" {
  expect times("""
    train Slow: length 50, speed 12
    run: Foot 10:00, Loop, Top
    train Quick: length 50, speed 36, priority 3
    run: Foot 10:06, Top
    """)
    == [
      "leaves 10:00, leaves 10:10:06, arrives 10:15:56",
      "leaves 10:06, passes 10:08:10, arrives 10:10:10",
    ]
}

test "of two trains that want to leave together, the higher priority goes, or else the first listed" {
  priority = each(1, 2)
  both = times("""
    train A: length 50, speed 36
    run: Foot 10:00, Top
    train B: length 50, speed 36, priority {priority}
    run: Foot 10:00, Top
    """)
  expect both.find_where(text => text.starts_with("leaves 10:00,")) == priority - 1
}

test "a long express isn't kept waiting by a stream of short trains" {
  var trains = "train Express: length 100, speed 36, priority 20\nrun: Foot 10:01, Top\n"
  for n in 0..6 {
    trains.add("train Local {n}: length 50, speed 36\nrun: Top 10:0{n}, Foot\n")
  }

  expect times(trains)[0] == "leaves 10:01, arrives 10:05:10"
}

test "a limit slows a train from its front to its tail, and only the way that it applies" {
  // The train is bound for 250 m, which takes 100 seconds. The 375 m on each side take 38.
  expect times("""
    limit Viaduct: from 0.4, to 0.6, up 9
    train A: length 50, speed 36
    run: Foot 10:00, Top
    run: Top 11:00, Foot
    """)
    == ["leaves 10:00, passes 10:03:26, leaves 11:00, passes 11:02:10, arrives 11:04:10"]
}
