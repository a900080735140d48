// How long a train takes to cover a stretch of line, with its starting and braking time.
import ./railway { Allowance }

type Distance = Int where 1 <= it <= 10_000_000  // metres, up to the longest line
type Cruising = Int where 1 <= it <= 36_000_000  // seconds, up to that line at 1 km/h

// `cruising` is the seconds that the stretch takes at full speed. `starting` and `braking` are the
// seconds lost at each end, and are 0 where the train runs through.
pub data Motion { metres: Distance, cruising: Cruising, starting: Allowance, braking: Allowance }

pub fn cruising_seconds(metres: Int, km_per_hour: Int) -> Int {
  (metres * 3600).ceil_div(km_per_hour * 1000)
}

pub fn Motion.seconds(self) -> Int { @starting + @cruising + @braking }

// The last whole second at which the driver can still choose between stopping and running through.
pub fn Motion.seconds_to_braking(self) -> Int {
  @starting + @cruising - min(@braking, @cruising.ceil_div(2))
}

// A train that speeds up or slows down steadily, and loses n seconds by it, covers as much ground
// as it would in n seconds at full speed. On a short stretch, each of the two gets half.
fn Motion.ramp_metres(self, lost: Allowance) -> F64 {
  claim result == 0.0 or 1e-9 <= result <= F64(@metres) * 0.5

  F64(@metres) * min(F64(lost) / F64(@cruising), 0.5)
}

pub fn Motion.starting_metres(self) -> F64 { @ramp_metres(@starting) }

pub fn Motion.braking_metres(self) -> F64 { @ramp_metres(@braking) }

// The share of a ramp's lost time that falls within `metres` of its standing end.
fn share_lost(metres: F64, ramp: F64) -> F64 {
  claim if 0.0 <= metres <= 1e7 and (ramp == 0.0 or 1e-9 <= ramp <= 1e7) {
    -1e-9 <= result <= 1.0 + 1e-9
  }

  if metres >= ramp { 1.0 } else { 2.0 * (metres / ramp).sqrt() - metres / ramp }
}

// How long the train takes to cover the first `metres` of the stretch.
pub fn Motion.seconds_to(self, metres: F64) -> F64 {
  require 0.0 <= metres <= F64(@metres)

  // It never beats its full speed, and by half way it has lost all of its starting time.
  spec at_full_speed = F64(@cruising) * metres / F64(@metres)
  claim result >= at_full_speed - 0.001
  claim if metres >= F64(@metres) * 0.5 { result >= at_full_speed + F64(@starting) - 0.001 }

  // Braking only adds time.
  spec without_braking = at_full_speed + F64(@starting) * share_lost(metres, @starting_metres())
  claim result + 0.001 >= without_braking and (if @braking == 0 { result == without_braking })

  cruising = F64(@cruising) * metres / F64(@metres)
  started = share_lost(metres, @starting_metres())
  unbraked = share_lost(F64(@metres) - metres, @braking_metres())
  prove 0.0 <= cruising <= 4e7
  prove -1e-9 <= started <= 1.0 + 1e-9
  prove 0.0 <= F64(@metres) - metres <= 1e7
  prove -1e-9 <= unbraked <= 1.0 + 1e-9
  prove -0.0002 <= F64(@starting) * started <= 90000.0
  prove -0.0002 <= F64(@braking) * (1.0 - unbraked) <= 90000.0
  prove if metres >= F64(@metres) * 0.5 { started == 1.0 }
  proof adds_up(cruising, F64(@starting) * started, F64(@braking) * (1.0 - unbraked))
  prove if started == 1.0 { F64(@starting) * started == F64(@starting) }
  cruising + F64(@starting) * started + F64(@braking) * (1.0 - unbraked)
}

// The same, to the next whole second. The ends of trains and of places fall on half metres.
pub fn Motion.whole_seconds_to(self, half_metres: Int) -> Int {
  claim F64(result) >= @seconds_to(F64(half_metres) / 2.0)

  @seconds_to(F64(half_metres) / 2.0).ceil().to_int() else panic("times are finite")
}

// Track is held as if the train will stop, which is enough, since it's no slower if it doesn't.
pub proof fn running_through_is_no_slower(stopping: Motion, metres: F64) {
  require 0.0 <= metres <= F64(stopping.metres)

  claim Motion { ..stopping, braking: 0 }.seconds_to(metres) <= stopping.seconds_to(metres) + 0.001
}

// Rounding takes next to nothing from a sum of three times.
proof fn adds_up(cruising: F64, starting: F64, braking: F64) {
  require 0.0 <= cruising <= 4e7, -0.0002 <= starting <= 90000.0, -0.0002 <= braking <= 90000.0

  claim cruising + starting + braking >= cruising - 0.001
  claim cruising + starting + braking + 0.001 >= cruising + starting
  claim if braking == 0.0 { cruising + starting + braking == cruising + starting }
  claim cruising + starting + braking >= cruising + starting - 0.001
}

test "a kilometre at 36 km/h takes 100 seconds, plus starting and braking" {
  motion = Motion { metres: 1000, cruising: cruising_seconds(1000, 36), starting: 30, braking: 20 }
  expect motion.seconds() == 150 and motion.seconds_to_braking() == 110

  // It reaches 10 m/s after 60 s and 300 m, and has gone a quarter as far in half that time.
  expect [0.0, 75.0, 300.0, 800.0, 1000.0].map(at => motion.seconds_to(at))
    == [0.0, 30.0, 60.0, 110.0, 150.0]
}

test "a part of a second counts as a whole one" { expect cruising_seconds(1001, 36) == 101 }

test "time goes forward, and braking changes nothing before the braking point" (
  cruising: u8,
  starting: u8,
  braking: u8,
) {
  stopping = Motion { metres: 100, cruising: Int(cruising) + 1, starting, braking }
  passing = Motion { ..stopping, braking: 0 }
  expect stopping.seconds_to(0.0) == 0.0 and stopping.seconds_to(100.0) == F64(stopping.seconds())
  for metre in 1..=100 {
    time = stopping.seconds_to(F64(metre))
    expect time > stopping.seconds_to(F64(metre - 1))
    if time < F64(stopping.seconds_to_braking()) { expect time == passing.seconds_to(F64(metre)) }
  }
}
