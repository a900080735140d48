import ./dispatch
import ./railway { Call }
import ./random_galas { fixed_run }
import ./reader

fn legs_for(train: Str) -> List<(Int, Int, Beginning, Int?)> {
  railway = reader.read_railway("""
    station Foot: km 0, length 100
    loop Short: km 1, length 50
    station Middle: km 2, length 100
    station Top: km 3, length 80
    {train}
    """)
  legs_of(railway, 0).map(leg => (leg.from, leg.to, leg.beginning, leg.wished))
}

test "a train that fits everywhere has a leg for each section" {
  expect legs_for("train A: length 50\nrun: Foot 1:00, Middle 2:00, Top\nrun: Top 3:00, Middle")
    == [
      (0, 1, :from_shed, 3600),
      (1, 2, :through, none),
      (2, 3, :call, 7200),
      (3, 2, :turnaround, 10_800),
    ]
}

test "a leg runs through a loop that's one metre too short" {
  expect legs_for("train A: length 51\nrun: Top 1:00, Foot")
    == [(3, 2, :from_shed, 3600), (2, 0, :through, none)]
}

test "a train is held back from a run whose stop is too short, and from those after it" {
  runs = "run: Foot 1:00, Middle\nrun: Middle 2:00, Short, Foot\nrun: Foot 3:00, Middle"
  expect legs_for("train A: length 90\n{runs}") == [(0, 2, :from_shed, 3600)]
  expect legs_for("train A: length 90\nrun: {each("Top 1:00, Foot", "Foot 1:00, Top")}").is_empty()
}

// The speed of each run, on a line of 1 km, of a train that loses no time in starting or braking.
fn speeds_of(speeds: Str, lines: Str) -> List<Int> {
  railway = reader.read_railway("""
    station Foot: km 0, length 100
    station Top: km 1, length 100
    train A: length 100, {speeds}, starting 0, braking 0
    {lines}
    """)
  legs_of(railway, 0).map(leg => Int(leg.speed))
}

test "a timed run takes the lowest speed that's in time, and the others keep theirs" {
  runs = "run in 6 min: Foot 1:00, Top\nrun: Top 2:00, Foot\nrun in 7 min: Foot 3:00, Top"
  expect speeds_of("up 14, down 22", runs) == [10, 22, 9]
}

test "a timed run is never faster than its train that way" {
  expect speeds_of("up 14, down 22", "run in 3 min: Foot 1:00, Top\nrun in 3 min: Top 2:00, Foot")
    == [14, 20]
}

test "a run that a limit keeps from being in time goes at its train's speed" {
  expect speeds_of("speed 30", "run in 6 min: Foot 1:00, Top\nlimit A: from 0, to 1, speed 9")
    == [30]
}

// At 60 km/h the way is one stretch of 60 seconds. At 61 it's three, of 15, 13 and 33.
test "the lowest speed is found even if a higher one takes too long" {
  lines = "run in 1 min: Foot 1:00, Top\nlimit A: from 0.301, to 0.402, speed 60"
  expect speeds_of("speed {each(60..130)}", lines) == [60]
}

// Plans a gala that has only this run, untimed, with no wished-for time after its first.
fn planned_seconds(railway: Railway, train: Train, run: Run, speed: Speed) -> Int {
  calls = [run.calls[0]] + run.calls[1..].map(call => Call { ..call, wished: none })
  alone = Train { ..train, up: speed, down: speed, runs: [Run { calls }] }
  moves = dispatch.plan_day(Railway { ..railway, trains: [alone] }).moves[0]
  moves[moves.size - 1].arrival.stops_at - moves[0].start.time
}

fn expect_lowest_speeds(railway: Railway) {
  for index, moves in dispatch.plan_day(railway).moves {
    train = railway.trains[index]
    for made in moves.chunks_by(move => move.leg.run) {
      Leg { run: number, from, to, speed, .. } = made[0].leg
      run = train.runs[number]
      own_speed = if (to > from) == railway.is_listed_uphill() { train.up } else { train.down }
      expect speed <= own_speed and made.all(move => move.leg.speed == speed)
      minutes = run.minutes else {
        expect speed == own_speed
        continue
      }

      seconds = planned_seconds(railway, train, run, speed)
      expect seconds == seconds_alone(railway, made.map(move => move.leg))
      expect seconds <= 60 * minutes or speed == own_speed
      for lower in 1..speed {
        expect planned_seconds(railway, train, run, lower) > 60 * minutes
      }
    }
  }
}

test "each timed run of any gala is in time if it can be, and would be late if it were slower" (
  seed: u64,
) {
  expect_lowest_speeds(random_galas.with_timed_runs(seed))
}

test "each timed run of a fixed run of galas has the lowest speed that's in time" {
  set_time_limit(120s)
  for railway in fixed_run(timed_runs: 300) { expect_lowest_speeds(railway) }
}
