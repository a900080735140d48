// Checks how late trains are said to be, on random galas and then on examples. This reads the words
// that are printed, and uses none of the story's own reckoning of when a train was due.
import ./clock
import ./dispatch { Move }
import ./helpers { printed }
import ./railway { Call, Railway, Run, Train }
import ./random_galas { fixed_run }
import ./timetable

// The seconds in words such as "on time" or "2 min 50 s late".
fn seconds_late(outcome: Str) -> Int {
  if outcome == "on time" { return 0 }
  words = (outcome.strip_suffix(" late") else panic("it's on time or late")).words().list()
  var seconds = 0
  for at in 0..words.size by 2 {
    unit = match words[at + 1] {
      "h" => 3600
      "min" => 60
      "s" => 1
      else => panic("that's no unit of time")
    }

    seconds += unit * (words[at].to_int() else panic("a unit follows a number"))
  }

  seconds
}

expect seconds_late("1 h 2 min 5 s late") == 3725

// The rest of the first line that has `words` in it.
fn line_after(text: Str, words: Str) -> Str {
  (text.cut_text(words).1 else panic("those words are printed")).cut('\n').0
}

// How late the captions say that the train is, when it stops at the end of this move.
fn late_in_captions(output: Str, move: Move) -> Int {
  captions = output.cut_text("\nT{move.leg.train}, ").1 else panic("each train has captions")
  arriving = "to P{move.leg.to}, arriving at {clock.brief(move.arrival.stops_at)}, "
  seconds_late(line_after(captions, arriving).trim_suffix("."))
}

// How late the table says that the train is, on the run that this move ends.
fn late_in_table(output: Str, move: Move) -> Int {
  arrives = clock.to_the_second(move.arrival.stops_at)
  row = output.lines().map(line => line.words().list()).first_where(words => {
    words.get(1) == "T{move.leg.train}" and words.get(5) == arrives
  }) else panic("each run has a row")

  // What may follow the lateness is checked in captions.tests.
  seconds_late(row[6..].join(" ").cut(';').0)
}

// When a train would reach the end of the move, in a gala of its own that begins at its last
// wished-for departure. A timed run keeps the speed that was chosen for the whole of it.
fn arrival_alone(railway: Railway, move: Move) -> Int {
  leg = move.leg
  train = railway.trains[leg.train]
  behind = train.runs[leg.run].calls.filter(call => {
    if leg.is_outward() { call.place < leg.to } else { call.place > leg.to }
  })

  first = behind.find_last_where(call => call.wished is not none) else panic("a run has a time")
  run = Run { calls: behind[first..] + [Call { place: leg.to, wished: none }] }
  var alone = Train { ..train, runs: [run] }
  if train.runs[leg.run].minutes is not none {
    alone = Train { ..alone, up: leg.speed, down: leg.speed }
  }

  moves = dispatch.plan_day(Railway { ..railway, trains: [alone] }).moves[0]
  moves[moves.size - 1].arrival.stops_at
}

fn expect_true_lateness(railway: Railway) {
  plan = dispatch.plan_day(railway)
  output = timetable.write(railway, plan)
  for train, moves in plan.moves {
    var left_late = 0
    for index, move in moves {
      run = railway.trains[train].runs[move.leg.run]
      if run.calls.first_where(call => call.place == move.leg.from)?.wished is some(wished) {
        left_late = move.start.time - wished
      }

      if moves.get(index + 1) is some(next) and not next.start.is_from_rest { continue }
      shown = late_in_captions(output, move)
      expect shown >= left_late
      expect shown == move.arrival.stops_at - arrival_alone(railway, move)
      if move.leg.to == run.destination() { expect late_in_table(output, move) == shown }
    }
  }
}

test "lateness is shown truly on any gala" (seed: u64) {
  expect_true_lateness(random_galas.gala(seed))
}

test "lateness is shown truly on a fixed run of galas" {
  set_time_limit(120s)
  for railway in fixed_run(plain: 200, limits: 200, timed_runs: 200) {
    expect_true_lateness(railway)
  }
}

test "a train that misses its time at a stop ends its run late" {
  gala = """
    station Foot: km 0, length 100
    station Halfway: km 2, length 100
    station Summit: km 5, length 100
    train Heather: length 50
      run: Foot 10:00, Halfway 10:05, Summit
    """
  expect printed(gala) == """
    Gala day

    Wished    Train    From  To      Leaves    Arrives   Outcome
    10:00:00  Heather  Foot  Summit  10:00:00  10:17:40  2 min 50 s late

    Heather, 50 m, priority 1
      09:55:00  Boards at Foot, due out at 10:00.
      10:00:00  Runs up to Halfway, arriving at 10:06:50, on time.
      10:06:50  Calls at Halfway, and can't be ready for 10:05.
                It came in at 10:06:50 and must stand for 1 min, so it carries 2 min 50 s of delay forward.
      10:07:50  Runs up to Summit, arriving at 10:17:40, 2 min 50 s late.
      10:17:40  Ends its day at Summit.

    """
}

test "a time that's just met is on time, and one that's missed by a second is late" {
  gala = """
    station Foot: km 0, length 100
    station Halfway: km 2, length 100
    station Summit: km 5, length 100
    train Heather: length 50
      run: Foot 10:00, Halfway 10:07:50, Summit
      run: Summit 11:00, Halfway 11:10:49, Foot
    """
  expect printed(gala) == """
    Gala day

    Wished    Train    From    To      Leaves    Arrives   Outcome
    10:00:00  Heather  Foot    Summit  10:00:00  10:17:40  on time
    11:00:00  Heather  Summit  Foot    11:00:00  11:17:40  1 s late

    Heather, 50 m, priority 1
      09:55:00  Boards at Foot, due out at 10:00.
      10:00:00  Runs up to Halfway, arriving at 10:06:50, on time.
      10:06:50  Calls at Halfway, due out at 10:07:50.
      10:07:50  Runs up to Summit, arriving at 10:17:40, on time.
      10:17:40  Turns round at Summit, due out at 11:00.
      11:00:00  Runs down to Halfway, arriving at 11:09:50, on time.
      11:09:50  Calls at Halfway, and can't be ready for 11:10:49.
                It came in at 11:09:50 and must stand for 1 min, so it carries 1 s of delay forward.
      11:10:50  Runs down to Foot, arriving at 11:17:40, 1 s late.
      11:17:40  Ends its day at Foot.

    """
}

test "a missed time is carried through a stop that has no time" {
  gala = """
    station Foot: km 0, length 100
    station Halfway: km 2, length 100
    station Tarn: km 3, length 100
    station Summit: km 5, length 100
    train Heather: length 50
      run: Foot 10:00, Halfway 10:05, Tarn, Summit
    """
  expect printed(gala) == """
    Gala day

    Wished    Train    From  To      Leaves    Arrives   Outcome
    10:00:00  Heather  Foot  Summit  10:00:00  10:19:30  2 min 50 s late

    Heather, 50 m, priority 1
      09:55:00  Boards at Foot, due out at 10:00.
      10:00:00  Runs up to Halfway, arriving at 10:06:50, on time.
      10:06:50  Calls at Halfway, and can't be ready for 10:05.
                It came in at 10:06:50 and must stand for 1 min, so it carries 2 min 50 s of delay forward.
      10:07:50  Runs up to Tarn, arriving at 10:11:40, 2 min 50 s late.
      10:11:40  Calls at Tarn.
      10:12:40  Runs up to Summit, arriving at 10:19:30, 2 min 50 s late.
      10:19:30  Ends its day at Summit.

    """
}

test "a later time that's met starts the count afresh" {
  gala = """
    station Foot: km 0, length 100
    station Halfway: km 2, length 100
    station Tarn: km 3, length 100
    station Summit: km 5, length 100
    train Heather: length 50
      run: Foot 10:00, Halfway 10:05, Tarn 10:20, Summit
    """
  expect printed(gala) == """
    Gala day

    Wished    Train    From  To      Leaves    Arrives   Outcome
    10:00:00  Heather  Foot  Summit  10:00:00  10:26:50  on time

    Heather, 50 m, priority 1
      09:55:00  Boards at Foot, due out at 10:00.
      10:00:00  Runs up to Halfway, arriving at 10:06:50, on time.
      10:06:50  Calls at Halfway, and can't be ready for 10:05.
                It came in at 10:06:50 and must stand for 1 min, so it carries 2 min 50 s of delay forward.
      10:07:50  Runs up to Tarn, arriving at 10:11:40, 2 min 50 s late.
      10:11:40  Calls at Tarn, due out at 10:20.
      10:20:00  Runs up to Summit, arriving at 10:26:50, on time.
      10:26:50  Ends its day at Summit.

    """
}

test "each missed time starts its own count, on this run and the next" {
  gala = """
    station Foot: km 0, length 100
    station Halfway: km 2, length 100
    station Tarn: km 3, length 100
    station Summit: km 5, length 100
    train Heather: length 50
      run: Foot 10:00, Halfway 10:05, Tarn 10:08, Summit
      run: Summit 10:22, Foot
    """
  expect printed(gala) == """
    Gala day

    Wished    Train    From    To      Leaves    Arrives   Outcome
    10:00:00  Heather  Foot    Summit  10:00:00  10:19:30  4 min 40 s late
    10:22:00  Heather  Summit  Foot    10:24:30  10:40:20  2 min 30 s late

    Heather, 50 m, priority 1
      09:55:00  Boards at Foot, due out at 10:00.
      10:00:00  Runs up to Halfway, arriving at 10:06:50, on time.
      10:06:50  Calls at Halfway, and can't be ready for 10:05.
                It came in at 10:06:50 and must stand for 1 min, so it carries 2 min 50 s of delay forward.
      10:07:50  Runs up to Tarn, arriving at 10:11:40, 2 min 50 s late.
      10:11:40  Calls at Tarn, and can't be ready for 10:08.
                It came in at 10:11:40 and must stand for 1 min, so it carries 4 min 40 s of delay forward.
      10:12:40  Runs up to Summit, arriving at 10:19:30, 4 min 40 s late.
      10:19:30  Turns round at Summit, and can't be ready for 10:22.
                It came in at 10:19:30 and must stand for 5 min, so it carries 2 min 30 s of delay forward.
      10:24:30  Runs down to Foot, arriving at 10:40:20, 2 min 30 s late.
      10:40:20  Ends its day at Foot.

    """
}

test "a wait for another train adds to a missed time" {
  gala = """
    station Foot: km 0, length 100
    station Halfway: km 2, length 100
    station Summit: km 5, length 100
    train Heather: length 50
      run: Foot 10:00, Halfway 10:05, Summit
    train Wren: length 50
      run: Summit 10:00, Foot
    """
  expect printed(gala) == """
    Gala day

    Wished    Train    From    To      Leaves    Arrives   Outcome
    10:00:00  Heather  Foot    Summit  10:00:00  10:19:52  5 min 2 s late
    10:00:00  Wren     Summit  Foot    10:00:00  10:15:50  on time

    Heather, 50 m, priority 1
      09:55:00  Boards at Foot, due out at 10:00.
      10:00:00  Runs up to Halfway, arriving at 10:06:50, on time.
      10:06:50  Calls at Halfway, and can't be ready for 10:05.
                It came in at 10:06:50 and must stand for 1 min, so it carries 2 min 50 s of delay forward.
      10:07:50  Waits at Halfway for Wren to come down the single line.
      10:10:02  Runs up to Summit, arriving at 10:19:52, 5 min 2 s late.
      10:19:52  Ends its day at Summit.

    Wren, 50 m, priority 1
      09:55:00  Boards at Summit, due out at 10:00.
      10:00:00  Runs down to Foot, arriving at 10:15:50, on time.
      10:15:50  Ends its day at Foot.

    """
}
