// How fast a train may go on its way from one place to another, given its run's speed and the
// limits.
//
// Points are those that the train's middle passes. They're counted from where it sets off, in half
// metres, since that's what the ends of a train fall on.
import ./railway { Limit, Place, Railway, Speed, Train }

type Distance = Int where 1 <= it <= 10_000_000  // metres, up to the longest line
type Point = Int where 0 <= it <= 20_000_000
type Cruising = Int where 1 <= it <= 40_000_000  // seconds, up to two for each half metre

// Where a limit binds: from when the train's front enters it until its tail has left it. This may
// begin before the train sets off, and end after it arrives.
pub data Zone { limit: Size, speed: Speed, from: Int, until: Int }

fn metres_between(railway: Railway, from: Size, to: Size) -> Distance {
  (railway.places[to].middle - railway.places[from].middle).abs()
}

// Whether any part of the train is in a limit, while its middle covers the half metre after a
// point.
spec fn is_in(limit: Limit, train: Train, origin: Place, is_outward: Bool, point: Int) -> Bool {
  low = if is_outward { 2 * origin.middle + point } else { 2 * origin.middle - point - 1 }
  2 * limit.from < low + 1 + train.length and low - train.length < 2 * limit.to
}

// The limits that bind a train on its way and are below its run's speed, in the order that it comes
// to their near ends, and then as listed.
pub fn zones(railway: Railway, train: Train, run_speed: Speed, from: Size, to: Size) -> List<Zone> {
  claim every point in 0..2 * metres_between(railway, from, to) {
    every zone in result {
      if zone.from <= point < zone.until {
        any limit in railway.limits {
          limit.speed(railway.way(from, to)) == zone.speed
            and is_in(limit, train, railway.places[from], to > from, point)
        }
      }
    }
  }

  claim every point in 0..2 * metres_between(railway, from, to) {
    every limit in railway.limits {
      if limit.speed(railway.way(from, to)) is some(speed)
          and speed < run_speed
          and is_in(limit, train, railway.places[from], to > from, point) {
        any zone in result { zone.speed == speed and zone.from <= point < zone.until }
      }
    }
  }

  (way, origin) = (railway.way(from, to), railway.places[from].middle)
  end = 2 * metres_between(railway, from, to)
  var found = List<Zone>()
  for index, limit in railway.limits {
    speed = limit.speed(way) else continue
    near = if to > from { limit.from - origin } else { origin - limit.to }
    far = near + limit.to - limit.from
    zone = Zone {
      limit: index,
      speed,
      from: 2 * near - train.length,
      until: 2 * far + train.length,
    }

    if speed < run_speed and zone.from < end and zone.until > 0 { found.push(zone) }
  }

  found.sort_by(zone => zone.from)
  found
}

// A part of the way that's run at one speed.
pub data Stretch { from: Point, until: Point, speed: Speed } where from < until

// A part of a second counts as a whole one. At 1 km/h, half a metre takes 1.8 seconds.
pub fn Stretch.seconds(self) -> Cruising {
  claim (result - 1) * @speed * 2000 < (@until - @from) * 3600 <= result * @speed * 2000
  claim result <= 2 * (@until - @from)

  ((@until - @from) * 18).ceil_div(@speed * 10)
}

fn Stretch.metres(self) -> F64 { F64(@until - @from) / 2.0 }

// The prover doesn't know that halving is exact, so this allows a micrometre.
spec fn has_point(stretch: Stretch, metres: F64) -> Bool {
  F64(stretch.from) / 2.0 <= metres <= F64(stretch.until) / 2.0 + 1e-6
}

// The time from the start of the stretch to a point in it, given in metres along the whole way.
fn Stretch.seconds_to(self, metres: F64) -> F64 {
  claim if has_point(self, metres) { 0.0 <= result <= 5e7 }

  // Each part of the stretch takes its share of the time.
  claim identical(
    result,
    F64(@seconds()) * (metres - F64(@from) / 2.0) / (F64(@until - @from) / 2.0),
  )

  F64(@seconds()) * (metres - F64(@from) / 2.0) / @metres()
}

fn Stretch.metres_in(self, half_seconds: Int) -> F64 {
  claim if 0 <= half_seconds <= 2 * @seconds() { 0.0 <= result <= 2e7 }

  @metres() * (F64(half_seconds) / F64(2 * @seconds()))
}

// Whether this is the lowest of a run's speed and the zones that it's in, just after a point.
spec fn is_lowest(speed: Int, run_speed: Int, zones: [Zone], point: Int) -> Bool {
  speed <= run_speed
    and (every zone in zones {
      if zone.from <= point < zone.until { speed <= zone.speed }
    })
    and (speed == run_speed
      or any zone in zones { zone.from <= point < zone.until and speed == zone.speed })
}

// The stretch from a point to where the train next enters or leaves a zone, or else to `end`.
pub fn stretch_from(point: Point, end: Point, run_speed: Speed, zones: [Zone]) -> Stretch {
  require point < end

  claim result.from == point and result.until <= end
  claim every at in point..result.until { is_lowest(result.speed, run_speed, zones, at) }

  var until = end, speed = run_speed
  for zone in zones {
    if point < zone.from {
      until = min(until, zone.from)
    } else if point < zone.until {
      until = min(until, zone.until)
      speed = min(speed, zone.speed)
    }
  }

  Stretch { from: point, until, speed }
}

// The whole way, cut wherever the speed changes. `seconds` leaves out starting and braking.
pub type Pace {
  pub readonly metres: Distance,
  pub readonly seconds: Cruising,
  pub readonly stretches: List<Stretch>,
}
  claim is_unbroken(@stretches, 2 * @metres)
  claim every stretch in @stretches { stretch.until <= 2 * @metres }
  claim @seconds == @stretches.sum(stretch => stretch.seconds())

// Whether the stretches run from 0 to `end`, and each has a different speed from the one before.
spec fn is_unbroken(stretches: [Stretch], end: Int) -> Bool {
  (if stretches.size == 0 {
    end == 0
  } else {
    stretches[0].from == 0 and stretches[stretches.size - 1].until == end
  })
    and every i in 1..stretches.size {
      stretches[i - 1].until == stretches[i].from and stretches[i - 1].speed != stretches[i].speed
    }
}

pub fn Pace.new(metres: Distance, run_speed: Speed, zones: [Zone]) -> Pace {
  claim result.metres == metres
  claim every stretch in result.stretches {
    every at in stretch.from..stretch.until { is_lowest(stretch.speed, run_speed, zones, at) }
  }

  var stretches = List<Stretch>(), point: Point = 0
  while point < 2 * metres {
    invariant point <= 2 * metres and is_unbroken(stretches, point)

    next = stretch_from(point, 2 * metres, run_speed, zones)
    point = next.until
    if stretches.last() is some(last) and last.speed == next.speed {
      stretches[stretches.size - 1] = Stretch { ..last, until: point }
    } else {
      stretches.push(next)
    }
  }

  Pace { metres, seconds: stretches.sum(stretch => stretch.seconds()), stretches }
}

// Whether the pace covers the way between two places, and the train's speed at each point is the
// lowest of its run's and the limits that any part of it is in.
pub spec fn is_pace_of(
  railway: Railway,
  train: Train,
  run_speed: Speed,
  from: Size,
  to: Size,
  pace: Pace,
) -> Bool {
  opaque
  origin = railway.places.get(from) else return false
  destination = railway.places.get(to) else return false
  way = railway.way(from, to)
  pace.metres == (destination.middle - origin.middle).abs() and every stretch in pace.stretches {
    every point in stretch.from..stretch.until {
      stretch.speed <= run_speed
        and (every limit in railway.limits {
          if limit.speed(way) is some(speed) and is_in(limit, train, origin, to > from, point) {
            stretch.speed <= speed
          }
        })
        and (stretch.speed == run_speed or any limit in railway.limits {
          limit.speed(way) == stretch.speed and is_in(limit, train, origin, to > from, point)
        })
    }
  }
}

pub fn between(railway: Railway, train: Train, run_speed: Speed, from: Size, to: Size) -> Pace {
  claim is_pace_of(railway, train, run_speed, from, to, result)

  Pace(metres_between(railway, from, to), run_speed, zones(railway, train, run_speed, from, to))
}

// How long the first `metres` take. The train keeps a steady speed over each stretch.
pub fn Pace.seconds_to(self, metres: F64) -> F64 {
  require 0.0 <= metres <= F64(@metres)

  claim never panics
  claim 0.0 <= result <= 1e8
  claim any index, stretch in @stretches {
    has_point(stretch, metres)
      and Int.of(@stretches[..index].sum(earlier => earlier.seconds())) is some(before)
      and result == F64(before) + stretch.seconds_to(metres)
  }

  var index = 0, before = 0
  while index < @stretches.size - 1 and metres > F64(@stretches[index].until) / 2.0 {
    invariant 0 <= index < @stretches.size
    invariant before == @stretches[..index].sum(earlier => earlier.seconds())
    invariant 0 <= before <= 2 * @stretches[index].from
    invariant F64(@stretches[index].from) / 2.0 <= metres

    before += @stretches[index].seconds()
    index += 1
  }

  proof is_on_it(@stretches[index], metres, @metres)
  F64(before) + @stretches[index].seconds_to(metres)
}

proof fn is_on_it(stretch: Stretch, metres: F64, whole: Distance) {
  require F64(stretch.from) / 2.0 <= metres <= F64(whole)
  require metres <= F64(stretch.until) / 2.0 or stretch.until == 2 * whole

  claim has_point(stretch, metres)
}

pub type End = start | finish

// How much ground is covered in the first or the last few half seconds.
pub fn Pace.metres_in(self, half_seconds: Int, end: End) -> F64 {
  require 0 <= half_seconds <= 2 * @seconds

  claim never panics
  claim 0.0 <= result <= 1e8

  var left = half_seconds
  for index in 0..@stretches.size {
    invariant index < @stretches.size and 0 <= left
    invariant if end is :start {
      left <= 2 * @stretches[index..].sum(stretch => stretch.seconds())
    } else {
      left <= 2 * @stretches[..@stretches.size - index].sum(stretch => stretch.seconds())
    }

    stretch = @stretches[if end is :start { index } else { @stretches.size - 1 - index }]
    if left <= 2 * stretch.seconds() {
      covered: Point = if end is :start { stretch.from } else { 2 * @metres - stretch.until }
      return F64(covered) / 2.0 + stretch.metres_in(left)
    }

    left -= 2 * stretch.seconds()
  }

  panic("the stretches take the whole time")
}
