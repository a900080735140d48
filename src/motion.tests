import ./pace { Zone }
import ./railway { Speed }

test "a kilometre at 36 km/h takes 100 seconds, plus starting and braking" {
  steady = Pace(1000, 36, [])
  motion = Motion { pace: steady, starting: 30, braking: 20 }
  expect motion.seconds() == 150 and motion.seconds_to_braking() == 110

  // It reaches 10 m/s after 60 s and 300 m, and has gone a quarter as far in half that time.
  expect [0.0, 75.0, 300.0, 800.0, 1000.0].map(at => motion.seconds_to(at))
    == [0.0, 30.0, 60.0, 110.0, 150.0]
}

test "a part of a second counts as a whole one" { expect Pace(1001, 36, []).seconds == 101 }

test "a train that's slowed loses its starting and braking time over less ground" {
  // It does 5 m/s for the first 100 m, and 2.5 m/s for the last.
  slowed = Pace(1000, 36, [
    Zone { limit: 0, speed: 18, from: 0, until: 200 },
    Zone { limit: 1, speed: 9, from: 1800, until: 2000 },
  ])
  motion = Motion { pace: slowed, starting: 30, braking: 20 }
  expect motion.seconds() == 190 and motion.seconds_to_braking() == 150
  expect motion.starting_metres() == 200.0 and motion.braking_metres() == 50.0
  expect [0.0, 200.0, 900.0, 950.0, 1000.0].map(at => motion.seconds_to(at))
    == [0.0, 60.0, 130.0, 150.0, 190.0]
}

test "no metre is run too fast, and braking changes nothing before the braking point" (
  own_speed: Speed,
  limits: List<(Speed, u8, u8)>,
  starting: u8,
  braking: u8,
) {
  zones =
    limits.map(((speed, from, length)) => Zone { limit: 0, speed, from, until: Int(from) + length })
  slowed = Pace(100, own_speed, zones)
  stopping = Motion { pace: slowed, starting, braking }
  passing = Motion { ..stopping, braking: 0 }
  expect stopping.seconds_to(0.0) == 0.0 and stopping.seconds_to(100.0) == F64(stopping.seconds())
  for point in 1..=200 {
    (before, metres) = (F64(point - 1) / 2.0, F64(point) / 2.0)
    time = stopping.seconds_to(metres)
    km_per_hour = 1.8 / (time - stopping.seconds_to(before))
    expect 0.0 < km_per_hour < F64(own_speed) + 1e-6
    expect zones.all(
      zone => not (zone.from < point <= zone.until) or km_per_hour < F64(zone.speed) + 1e-6
    )
    if time < F64(stopping.seconds_to_braking()) { expect time == passing.seconds_to(metres) }
  }
}
