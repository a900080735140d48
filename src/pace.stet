// How fast a train may go on its way from one place to another, given its own speed and the limits.
//
// Points are those that the train's middle passes. They're counted from where it sets off, in half
// metres, since that's what the ends of a train fall on.
import ./railway { Railway, Speed, Train }

type Distance = Int where 1 <= it <= 10_000_000  // metres, up to the longest line
type Point = Int where 0 <= it <= 20_000_000
type Cruising = Int where 1 <= it <= 40_000_000  // seconds, up to two for each half metre

// Where a limit binds: from when the train's front enters it until its tail has left it. This may
// begin before the train sets off, and end after it arrives.
pub data Zone { limit: Size, speed: Speed, from: Int, until: Int }

fn metres_between(railway: Railway, from: Size, to: Size) -> Distance {
  (railway.places[to].middle - railway.places[from].middle).abs()
}

// The limits that bind a train on its way and are below its own speed, in the order that it comes
// to their near ends, and then as listed.
pub fn zones(railway: Railway, train: Train, from: Size, to: Size) -> List<Zone> {
  (way, origin) = (railway.way(from, to), railway.places[from].middle)
  end = 2 * metres_between(railway, from, to)
  var found = List<Zone>()
  for index, limit in railway.limits {
    speed = limit.speed(way) else continue
    near = if to > from { limit.from - origin } else { origin - limit.to }
    far = near + limit.to - limit.from
    zone = Zone {
      limit: index,
      speed,
      from: 2 * near - train.length,
      until: 2 * far + train.length,
    }

    if speed < train.speed(way) and zone.from < end and zone.until > 0 { found.push(zone) }
  }

  found.sort_by(zone => zone.from)
  found
}

// A part of the way that's run at one speed.
pub data Stretch { from: Point, until: Point, speed: Speed } where from < until

// A part of a second counts as a whole one. At 1 km/h, half a metre takes 1.8 seconds.
pub fn Stretch.seconds(self) -> Int { ((@until - @from) * 18).ceil_div(@speed * 10) }

fn Stretch.metres(self) -> F64 { F64(@until - @from) / 2.0 }

// The stretch from a point to where the train next enters or leaves a zone, or else to `end`.
pub fn stretch_from(point: Point, end: Point, own_speed: Speed, zones: [Zone]) -> Stretch {
  var until = end, speed = own_speed
  for zone in zones {
    if point < zone.from {
      until = min(until, zone.from)
    } else if point < zone.until {
      until = min(until, zone.until)
      speed = min(speed, zone.speed)
    }
  }

  Stretch { from: point, until, speed }
}

// The whole way, cut wherever the speed changes. `seconds` leaves out starting and braking.
pub type Pace {
  pub readonly metres: Distance,
  pub readonly seconds: Cruising,
  pub readonly stretches: List<Stretch>,
}

pub fn Pace.new(metres: Distance, own_speed: Speed, zones: [Zone]) -> Pace {
  var stretches = List<Stretch>(), point: Point = 0
  while point < 2 * metres {
    next = stretch_from(point, 2 * metres, own_speed, zones)
    point = next.until
    if stretches.last() is some(last) and last.speed == next.speed {
      stretches[stretches.size - 1] = Stretch { ..last, until: point }
    } else {
      stretches.push(next)
    }
  }

  Pace { metres, seconds: stretches.sum(stretch => stretch.seconds()), stretches }
}

pub fn between(railway: Railway, train: Train, from: Size, to: Size) -> Pace {
  own_speed = train.speed(railway.way(from, to))
  Pace(metres_between(railway, from, to), own_speed, zones(railway, train, from, to))
}

// How long the first `metres` take. The train keeps a steady speed over each stretch.
pub fn Pace.seconds_to(self, metres: F64) -> F64 {
  require 0.0 <= metres <= F64(@metres)

  var before = 0
  for stretch in @stretches {
    if metres <= F64(stretch.until) / 2.0 {
      within = metres - F64(stretch.from) / 2.0
      return F64(before) + F64(stretch.seconds()) * within / stretch.metres()
    }

    before += stretch.seconds()
  }

  panic("the stretches cover the whole way")
}

pub type End = start | finish

// How much ground is covered in the first or the last few half seconds.
pub fn Pace.metres_in(self, half_seconds: Int, end: End) -> F64 {
  require 0 <= half_seconds <= 2 * @seconds

  var left = half_seconds
  for index in 0..@stretches.size {
    stretch = @stretches[if end is :start { index } else { @stretches.size - 1 - index }]
    if left <= 2 * stretch.seconds() {
      covered = if end is :start { stretch.from } else { 2 * @metres - stretch.until }
      return F64(covered) / 2.0 + stretch.metres() * (F64(left) / F64(2 * stretch.seconds()))
    }

    left -= 2 * stretch.seconds()
  }

  panic("the stretches take the whole time")
}
