// How long a train takes to cover a leg, with its starting and braking time.
import ./pace { End, Pace }
import ./railway { Allowance }

// `starting` and `braking` are the seconds lost at each end, and are 0 where the train runs
// through.
pub data Motion { pace: read Pace, starting: Allowance, braking: Allowance }

pub fn Motion.seconds(self) -> Int { @starting + @pace.seconds + @braking }

// The last whole second at which the driver can still choose between stopping and running through.
pub fn Motion.seconds_to_braking(self) -> Int {
  @starting + @pace.seconds - min(@braking, @pace.seconds.ceil_div(2))
}

// A train that speeds up or slows down steadily, and loses n seconds by it, covers as much ground
// as it would in n seconds at its pace. On a short leg, neither of the two gets more than half of
// the time or of the distance.
fn Motion.ramp_metres(self, lost: Allowance, end: End) -> F64 {
  claim 0.0 <= result <= F64(@pace.metres) * 0.5

  min(@pace.metres_in(min(2 * lost, @pace.seconds), end), F64(@pace.metres) * 0.5)
}

pub fn Motion.starting_metres(self) -> F64 { @ramp_metres(@starting, :start) }

pub fn Motion.braking_metres(self) -> F64 { @ramp_metres(@braking, :finish) }

// The share of a ramp's lost time that falls within `metres` of its standing end.
fn share_lost(metres: F64, ramp: F64) -> F64 {
  claim if 0.0 <= metres <= 1e7 and 0.0 <= ramp <= 1e7 { -1e-9 <= result <= 1.0 + 1e-9 }

  if metres >= ramp { 1.0 } else { 2.0 * (metres / ramp).sqrt() - metres / ramp }
}

// How long the train takes to cover the first `metres` of the leg.
pub fn Motion.seconds_to(self, metres: F64) -> F64 {
  require 0.0 <= metres <= F64(@pace.metres)

  // It never beats its pace, and by half way it has lost all of its starting time.
  spec at_its_pace = @pace.seconds_to(metres)
  claim result >= at_its_pace - 0.001
  claim if metres >= F64(@pace.metres) * 0.5 { result >= at_its_pace + F64(@starting) - 0.001 }

  // Braking only adds time.
  spec without_braking = at_its_pace + F64(@starting) * share_lost(metres, @starting_metres())
  claim result + 0.001 >= without_braking and (if @braking == 0 { result == without_braking })

  cruising = @pace.seconds_to(metres)
  prove 0.0 <= metres <= 1e7 and 0.0 <= @starting_metres() <= 1e7
  started = share_lost(metres, @starting_metres())
  unbraked = share_lost(F64(@pace.metres) - metres, @braking_metres())
  prove 0.0 <= cruising <= 1e8
  prove -1e-9 <= started <= 1.0 + 1e-9
  prove 0.0 <= F64(@pace.metres) - metres <= 1e7
  prove -1e-9 <= unbraked <= 1.0 + 1e-9
  prove -0.0002 <= F64(@starting) * started <= 90000.0
  prove -0.0002 <= F64(@braking) * (1.0 - unbraked) <= 90000.0
  prove if metres >= F64(@pace.metres) * 0.5 { started == 1.0 }
  proof adds_up(cruising, F64(@starting) * started, F64(@braking) * (1.0 - unbraked))
  prove if started == 1.0 { F64(@starting) * started == F64(@starting) }
  cruising + F64(@starting) * started + F64(@braking) * (1.0 - unbraked)
}

// The same, to the next whole second. The ends of trains and of places fall on half metres.
pub fn Motion.whole_seconds_to(self, half_metres: Int) -> Int {
  claim F64(result) >= @seconds_to(F64(half_metres) / 2.0)

  @seconds_to(F64(half_metres) / 2.0).ceil().to_int() else panic("times are finite")
}

// Track is held as if the train will stop, which is enough, since it's no slower if it doesn't.
pub proof fn running_through_is_no_slower(stopping: Motion, metres: F64) {
  require 0.0 <= metres <= F64(stopping.pace.metres)

  claim Motion { ..stopping, braking: 0 }.seconds_to(metres) <= stopping.seconds_to(metres) + 0.001
}

// Rounding takes next to nothing from a sum of three times.
proof fn adds_up(cruising: F64, starting: F64, braking: F64) {
  require 0.0 <= cruising <= 1e8, -0.0002 <= starting <= 90000.0, -0.0002 <= braking <= 90000.0

  claim cruising + starting + braking >= cruising - 0.001
  claim cruising + starting + braking + 0.001 >= cruising + starting
  claim if braking == 0.0 { cruising + starting + braking == cruising + starting }
  claim cruising + starting + braking >= cruising + starting - 0.001
}
