// Makes small, crowded galas for other tests, with many ties, short loops and one-track halts.
import random
import ./clock
import ./railway { Limit, Railway, Train }
import ./reader

fn pick(edit rng: random.Rng, choices: [Int]) -> Int { choices[rng.below(choices.size)] }

fn places_text(edit rng: random.Rng, count: Int) -> Text {
  var text = "", metres = 0
  for place in 0..count {
    length = pick(edit rng, [40, 61, 100, 100, 100, 100])
    tracks = pick(edit rng, [1, 2, 2, 2, 3])
    km = "{metres / 1000}.{(metres % 1000).zero_pad(3)}"
    text.add("station P{place}: km {km}, length {length}, tracks {tracks}\n")
    metres += pick(edit rng, [101, 300, 700, 1500])
  }

  text
}

fn runs_text(edit rng: random.Rng, place_count: Int, first_time: Int) -> Text {
  var text = "", at = rng.below(place_count), time = first_time
  for _ in 0..rng.between(1, 4) {
    to = (at + rng.between(1, place_count - 1)) % place_count
    time += pick(edit rng, [0, 0, 1, 200, 900])
    text.add("run: P{at} {clock.brief(time)}")
    for step in 1..(to - at).abs() {
      if not rng.chance(0.2) { continue }
      time += pick(edit rng, [0, 400])
      wished = if rng.chance(0.5) { clock.brief(time) } else { "" }
      text.add(", P{at + step * (to - at).sign()} {wished}")
    }

    text.add(", P{to}\n")
    at = to
  }

  text
}

pub fn gala(seed: u64) -> Railway {
  var rng = random.new(seed)
  place_count = rng.between(2, 7)
  var text = "timings: margin {pick(edit rng, [1, 30])}, dwell {pick(edit rng, [0, 60])}, "
  text.add("turnaround {pick(edit rng, [0, 300])}\n{places_text(edit rng, place_count)}")
  first_time = pick(edit rng, [0, 36_000, 72_000])
  for train in 0..rng.between(1, 9) {
    text.add("train T{train}: length {pick(edit rng, [5, 40, 40, 41, 61, 100])}, ")
    text.add("speed {pick(edit rng, [7, 20, 60])}, priority {pick(edit rng, [1, 1, 3, 1000])}, ")
    text.add("starting {pick(edit rng, [0, 30, 200])}, braking {pick(edit rng, [0, 20, 200])}\n")
    text.add(runs_text(edit rng, place_count, first_time))
  }

  var railway = reader.read_railway(text) catch e {
    panic("a generated gala is valid: {e.message}")
  }

  // With heights, the line may rise and fall, and may be listed from its summit.
  if rng.chance(0.5) {
    for edit place in railway.places { place.height = pick(edit rng, [0, 100, 900]) }
  }

  railway
}

// A point that's often at the end of a place, of a train that stands there or of another limit.
fn limit_end(edit rng: random.Rng, railway: Railway) -> Int {
  near = railway.places.map(place => Int(place.middle)) + railway.limits.map(limit => Int(limit.to))
  offset = pick(edit rng, [0, 1, 20, 30, 40, 50, 100, rng.below(800)])
  (pick(edit rng, near) + pick(edit rng, [-1, 1]) * offset).abs()
}

// The same gala, with speeds up and down the hill, and with limits.
pub fn with_limits(seed: u64) -> Railway {
  var railway = gala(seed), rng = random.new(~seed)
  for edit train in railway.trains { train.down = pick(edit rng, [7, 20, 33, 60]) }
  for number in 0..rng.between(1, 8) {
    (a, b) = (limit_end(edit rng, railway), limit_end(edit rng, railway))
    if a == b or min(a, b) >= railway.places[railway.places.size - 1].middle { continue }
    (up, down) = (pick(edit rng, [2, 7, 12, 12, 40]), pick(edit rng, [2, 7, 12, 12, 40]))
    ways = rng.below(4)
    railway.limits.push(Limit {
      name: "L{number}",
      from: min(a, b),
      to: max(a, b),
      up: if ways == 0 { none } else { up },
      down: if ways == 1 { none } else { down },
    })
  }

  railway
}

// The same gala, with or without its limits, in which about half of the runs are timed. Some ask
// for less time than they need.
pub fn with_timed_runs(seed: u64) -> Railway {
  var rng = random.new(seed +% 1)
  var railway = if rng.chance(0.7) { with_limits(seed) } else { gala(seed) }
  for edit train in railway.trains {
    for edit run in train.runs {
      if rng.chance(0.5) {
        run.minutes = pick(edit rng, [1, 5, 20, 1440, rng.between(1, 60), rng.between(1, 60)])
      }
    }
  }

  railway
}

// The same train with other wished-for times, and often a long stand before one.
pub fn retimed(edit rng: random.Rng, take train: Train) -> Train {
  var time = 28_800
  for edit run in train.runs {
    var calls = copy run.calls
    for index in 0..calls.size - 1 {
      time = min(time + 60 * rng.below(if rng.chance(0.5) { 20 } else { 150 }), 86_399)
      calls[index].wished = if index > 0 and rng.chance(0.3) { none } else { time }
    }

    run.calls = calls
  }

  train
}

// The same gala, spread over a long and quieter day.
pub fn spread_out(seed: u64) -> Railway {
  var railway = gala(seed), rng = random.new(seed)
  railway.trains = railway.trains.map(train => retimed(edit rng, train))
  railway
}

type Kind = plain | limits | timed_runs | quiet

// The same galas every time: so many of each kind, from the seeds 0, 1, 2 and so on. The test that
// calls this is run once for each kind that it asks for, with its own time limit. A gala's position
// in the list is its seed.
pub fn fixed_run(
  plain: Size = 0,
  limits: Size = 0,
  timed_runs: Size = 0,
  quiet: Size = 0,
) -> List<Railway> {
  counts = [
    (Kind.plain, plain),
    (Kind.limits, limits),
    (Kind.timed_runs, timed_runs),
    (Kind.quiet, quiet),
  ]
  (kind, count) = each(counts.filter(((_, wanted)) => wanted > 0))
  List.filled_by(count, seed => match kind {
    :plain => gala(u64(seed))
    :limits => with_limits(u64(seed))
    :timed_runs => with_timed_runs(u64(seed))
    :quiet => spread_out(u64(seed))
  })
}
