import ./random_galas
import ./reader

// A train of 100 m that does 36 km/h goes from km 1 to km 2. Each stretch is given as the metres at
// which it ends, its speed and its seconds.
fn stretches_with(limits: Str) -> List<(F64, Int, Int)> {
  railway = reader.read_railway("""
    station Foot: km 1, length 100
    station Top: km 2, length 100
    train A: length 100, speed 36
    run: Foot 10:00, Top
    {limits}
    """)
  between(railway, railway.trains[0], 36, 0, 1).stretches
    .map(stretch => (F64(stretch.until) / 2.0, Int(stretch.speed), stretch.seconds()))
}

test "a limit binds from the train's front to its tail, and each stretch is rounded up" {
  expect stretches_with("limit A: from 1.301, to 1.402, speed 18")
    == [(251.0, 36, 26), (452.0, 18, 41), (1000.0, 36, 55)]
}

test "a limit changes nothing if it's no lower, or is for the other way" {
  limit = each(
    "from 1.3, to 1.4, speed 36",
    "from 1.301, to 1.4, speed 50",
    "from 1.3, to 1.4, down 9",
    "from 1.3, to 1.4, speed 9, up 40",
  )
  expect stretches_with("limit A: {limit}") == [(1000.0, 36, 100)]
}

test "limits of one speed make one stretch, if the train is never out of them all" {
  first = "limit A: from 1.301, to 1.402, speed 18\n"
  expect stretches_with(first + "limit B: from 1.502, to 1.601, speed 18")
    == [(251.0, 36, 26), (651.0, 18, 80), (1000.0, 36, 35)]
  expect stretches_with(first + "limit B: from 1.503, to 1.601, speed 18")
    == [(251.0, 36, 26), (452.0, 18, 41), (453.0, 36, 1), (651.0, 18, 40), (1000.0, 36, 35)]
}

test "where limits overlap, the lowest counts" {
  expect stretches_with("limit A: from 1.3, to 1.4, speed 9\nlimit B: from 0, to 5, speed 18")
    == [(250.0, 18, 50), (450.0, 9, 80), (1000.0, 18, 110)]
}

// Moves the train half a metre at a time, and looks at what's under it halfway through each step.
fn slow_stretches(railway: Railway, train: Train, from: Size, to: Size) -> List<Stretch> {
  (origin, destination) = (railway.places[from].middle, railway.places[to].middle)
  (first, last) = (railway.places[0], railway.places[railway.places.size - 1])
  is_up = (to > from) != ((first.height else 0) > (last.height else 0))
  var stretches = List<Stretch>()
  for step in 0..2 * (destination - origin).abs() {
    middle = F64(origin) + F64((to - from).sign()) * (F64(step) / 2.0 + 0.25)
    var speed = if is_up { train.up } else { train.down }
    for limit in railway.limits {
      allowed = (if is_up { limit.up } else { limit.down }) else continue
      half = F64(train.length) / 2.0
      if F64(limit.from) < middle + half and middle - half < F64(limit.to) {
        speed = min(speed, allowed)
      }
    }

    if stretches.last()?.speed == speed {
      stretches[stretches.size - 1].until = step + 1
    } else {
      stretches.push(Stretch { from: step, until: step + 1, speed })
    }
  }

  stretches
}

test "the stretches are those of a train that's moved half a metre at a time" (seed: u64) {
  railway = random_galas.with_limits(seed)
  for train in railway.trains {
    for run in train.runs {
      speed = train.speed(railway.way(run.origin(), run.destination()))
      pace = between(railway, train, speed, run.origin(), run.destination())
      expect pace.stretches == slow_stretches(railway, train, run.origin(), run.destination())
      expect pace.seconds
        == pace.stretches.sum(it => ((it.until - it.from) * 3600).ceil_div(it.speed * 2000))
    }
  }
}
