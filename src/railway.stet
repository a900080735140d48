// What the volunteers tell us: the line, the trains and the runs that they wish for.
import ./clock { TimeOfDay }

// These ranges are far beyond any real railway. They're here to keep the arithmetic exact.
pub type Position = Int where 0 <= it <= 10_000_000  // metres from the line's zero post
pub type Length = Int where 1 <= it <= 10_000        // metres
pub type Height = Int where -10_000 <= it <= 10_000  // metres above the sea
pub type Speed = Int where 1 <= it <= 1000           // km/h
pub type Priority = Int where 1 <= it <= 1_000_000
pub type TrackCount = Int where 1 <= it <= 100
pub type Allowance = Int where 0 <= it <= 86_400  // seconds
pub type Margin = Int where 1 <= it <= 86_400     // seconds
pub type Minutes = Int where 1 <= it <= 1440

// Up or down the hill, as people would say it. A direction by the order of the places is never
// called up or down, but outward or inward.
pub type Way = up | down

pub type PlaceKind = station | passing_loop

// A station or a loop. Its tracks lie side by side, and each is `length` long.
pub data Place {
  name: Text,
  kind: PlaceKind,
  middle: Position,
  length: Length,
  tracks: TrackCount,
  height: Height?,
}

// A booked stop, and the time that the train is wished to leave it.
pub data Call { place: Size, wished: TimeOfDay? }

// A journey in one direction. The first call is its origin, and the last is its destination. A
// timed run has the `minutes` that it's asked to take.
pub data Run { calls: List<Call>, minutes: Minutes? = none }
  where calls.size >= 2 and calls[0].wished is not none and every j in 0..calls.size {
    every i in 0..j {
      if calls[0].place < calls[1].place {
        calls[i].place < calls[j].place
      } else {
        calls[i].place > calls[j].place
      }
    }
  }

pub data Train {
  name: Text,
  length: Length,
  up: Speed,
  down: Speed,
  priority: Priority,
  starting: Allowance,  // the time lost in getting up to speed
  braking: Allowance,   // the time lost in coming to a stop
  runs: List<Run>,
} where every i in 1..runs.size { runs[i - 1].destination() == runs[i].origin() }

// A speed limit, on every track between two points. It applies only the ways that it has a speed.
pub data Limit { name: Text, from: Position, to: Position, up: Speed?, down: Speed? }
  where from < to

pub data Timings {
  dwell: Allowance = 60,        // the shortest booked stop
  turnaround: Allowance = 300,  // the shortest stop between two runs
  margin: Margin = 30,          // how long track stays reserved after a train has cleared it
}

// The places are in order along the line. Section n is the single track from place n to place
// n + 1.
pub data Railway {
  title: Text,
  timings: Timings,
  places: List<Place>,
  limits: List<Limit>,
  trains: List<Train>,
}

// A line climbs from its first place, unless its heights say otherwise.
pub fn Railway.is_listed_uphill(self) -> Bool {
  (@places[0].height else 0) <= (@places[@places.size - 1].height else 0)
}

// The way from one place to another.
pub fn Railway.way(self, from: Size, to: Size) -> Way {
  if (to > from) == @is_listed_uphill() { :up } else { :down }
}

pub fn Train.speed(self, way: Way) -> Speed {
  if way is :up { @up } else { @down }
}

pub fn Limit.speed(self, way: Way) -> Speed? {
  if way is :up { @up } else { @down }
}

pub fn Place.fits(self, train: Train) -> Bool { train.length <= @length }

pub fn Run.wished(self) -> TimeOfDay { @calls[0].wished else panic("its type rules this out") }

pub fn Run.origin(self) -> Size { @calls[0].place }

pub fn Run.destination(self) -> Size { @calls[@calls.size - 1].place }
