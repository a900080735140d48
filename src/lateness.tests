// Checks how late trains are said to be on random galas. This reads the words that are printed, and
// uses none of the story's own reckoning of when a train was due.
import ./clock
import ./dispatch { Move }
import ./railway { Call, Railway, Run, Train }
import ./random_galas { fixed_run }
import ./timetable

// The seconds in words such as "on time" or "2 min 50 s late".
fn seconds_late(outcome: Str) -> Int {
  if outcome == "on time" { return 0 }
  words = (outcome.strip_suffix(" late") else panic("it's on time or late")).words().list()
  var seconds = 0
  for at in 0..words.size by 2 {
    unit = match words[at + 1] {
      "h" => 3600
      "min" => 60
      "s" => 1
      else => panic("that's no unit of time")
    }

    seconds += unit * (words[at].to_int() else panic("a unit follows a number"))
  }

  seconds
}

expect seconds_late("1 h 2 min 5 s late") == 3725

// The rest of the first line that has `words` in it.
fn line_after(text: Str, words: Str) -> Str {
  (text.cut_text(words).1 else panic("those words are printed")).cut('\n').0
}

// How late the captions say that the train is, when it stops at the end of this move.
fn late_in_captions(printed: Str, move: Move) -> Int {
  captions = printed.cut_text("\nT{move.leg.train}, ").1 else panic("each train has captions")
  arriving = "to P{move.leg.to}, arriving at {clock.brief(move.arrival.stops_at)}, "
  seconds_late(line_after(captions, arriving).trim_suffix("."))
}

// How late the table says that the train is, on the run that this move ends.
fn late_in_table(printed: Str, move: Move) -> Int {
  arrives = clock.to_the_second(move.arrival.stops_at)
  row = printed.lines().map(line => line.words().list()).first_where(words => {
    words.get(1) == "T{move.leg.train}" and words.get(5) == arrives
  }) else panic("each run has a row")

  // What may follow the lateness is checked in captions.tests.
  seconds_late(row[6..].join(" ").cut(';').0)
}

// When a train would reach the end of the move, in a gala of its own that begins at its last
// wished-for departure. A timed run keeps the speed that was chosen for the whole of it.
fn arrival_alone(railway: Railway, move: Move) -> Int {
  leg = move.leg
  train = railway.trains[leg.train]
  behind = train.runs[leg.run].calls.filter(call => {
    if leg.is_up() { call.place < leg.to } else { call.place > leg.to }
  })

  first = behind.find_last_where(call => call.wished is not none) else panic("a run has a time")
  run = Run { calls: behind[first..] + [Call { place: leg.to, wished: none }] }
  var alone = Train { ..train, runs: [run] }
  if train.runs[leg.run].minutes is not none {
    alone = Train { ..alone, up: leg.speed, down: leg.speed }
  }

  moves = dispatch.plan_day(Railway { ..railway, trains: [alone] }).moves[0]
  moves[moves.size - 1].arrival.stops_at
}

fn expect_true_lateness(railway: Railway) {
  plan = dispatch.plan_day(railway)
  printed = timetable.write(railway, plan)
  for train, moves in plan.moves {
    var left_late = 0
    for index, move in moves {
      run = railway.trains[train].runs[move.leg.run]
      if run.calls.first_where(call => call.place == move.leg.from)?.wished is some(wished) {
        left_late = move.start.time - wished
      }

      if moves.get(index + 1) is some(next) and not next.start.is_from_rest { continue }
      shown = late_in_captions(printed, move)
      expect shown >= left_late
      expect shown == move.arrival.stops_at - arrival_alone(railway, move)
      if move.leg.to == run.destination() { expect late_in_table(printed, move) == shown }
    }
  }
}

test "lateness is shown truly on any gala" (seed: u64) {
  expect_true_lateness(random_galas.gala(seed))
}

test "lateness is shown truly on a fixed run of galas" {
  set_time_limit(120s)
  for railway in fixed_run(plain: 200, limits: 200, timed_runs: 200) {
    expect_true_lateness(railway)
  }
}
