// Follows a run through time and space, for the picture to draw.
import ./animation { Key }
import ./dispatch { Move }
import ./drawing { Point }
import ./layout { Layout, trace_curve }
import ./pace { End, Pace }
import ./railway { Railway }

// Points on a start or a stop, in metres from its standing end. Steady acceleration reaches them at
// equal times. If a limit makes it unsteady or cuts it short, it takes more of them to draw.
fn ramp_marks(whole: Pace, ramp: F64, end: End) -> List<F64> {
  outer = whole.stretches[if end is :start { 0 } else { whole.stretches.size - 1 }]
  is_steady =
    whole.stretches.size == 1 or 2.0 * ramp < F64(min(outer.until - outer.from, whole.metres))
  steps = if is_steady { 3 } else { 18 }
  List.filled_by(steps + 1, step => ramp * (F64(step * step) / F64(steps * steps)))
}

// Where the middle of a train is, in metres along the line, at enough times to draw straight
// between. `moves` are consecutive, and the last one ends in a stop.
pub fn positions(railway: Railway, moves: [Move]) -> List<Key<F64>> {
  var keys = List<Key<F64>>()
  for index, move in moves {
    leg = move.leg
    stops = moves.get(index + 1)?.start.is_from_rest else true
    motion = leg.motion(railway, starts: move.start.is_from_rest, stops)
    var marks = leg.places_ahead().map(place => F64(leg.metres_to(railway, place)))
    marks.append(motion.pace.stretches.map(stretch => F64(stretch.from) / 2.0))
    marks.append(ramp_marks(motion.pace, motion.starting_metres(), :start))
    for back in ramp_marks(motion.pace, motion.braking_metres(), :finish) {
      marks.push(F64(motion.pace.metres) - back)
    }

    marks.sort_by(metres => metres)
    marks.dedup()
    origin = F64(railway.places[leg.from].middle)
    for metres in marks {
      keys.push(Key {
        time: F64(move.start.time) + motion.seconds_to(metres),
        value: if leg.is_outward() { origin + metres } else { origin - metres },
      })
    }
  }

  keys
}

// The rails under a run. They're always traced from left to right, which keeps a train upright.
pub type Rails { pub readonly points: List<Point>, lengths: List<F64> }

// This is more than half of any train, so that the rails reach under all of it at both ends.
const overhang = 54.0

pub fn Rails.new(layout: Layout, moves: [Move]) -> Rails {
  var tracks = Map<Size, Size>()
  for move in moves {
    for index, place in [move.leg.from] + move.leg.places_ahead() {
      tracks[place] = move.tracks[index]
    }
  }

  (a, b) = (layout.sites[moves[0].leg.from].x, layout.sites[moves[moves.size - 1].leg.to].x)
  points = trace_curve(min(a, b) - overhang, max(a, b) + overhang, x => {
    var y = layout.line_y(x)
    for place, track in tracks { y += layout.track_offset(place, track, x) }
    y
  })

  var lengths: List<F64> = [0.0]
  for i in 1..points.size {
    lengths.push(
      lengths[i - 1] + (points[i].x - points[i - 1].x).hypot(points[i].y - points[i - 1].y)
    )
  }

  Rails { points, lengths }
}

fn between(a: F64, b: F64, share: F64) -> F64 { a + (b - a) * share }

// The share of the rails' length at which a vehicle is, if it's `offset` pixels right of the point
// `x`.
pub fn Rails.share_at(self, x: F64, offset: F64) -> F64 {
  next = @points.partition_point(point => point.x < x)
  (a, b) = (@points[next - 1], @points[next])
  length = between(@lengths[next - 1], @lengths[next], (x - a.x) / (b.x - a.x))
  (length + offset) / @lengths[@lengths.size - 1]
}

// Where a point on the line is across the scene.
pub fn scene_x(railway: Railway, layout: Layout, metres: F64) -> F64 {
  next = max(railway.places.partition_point(place => F64(place.middle) < metres), 1)
  (a, b) = (F64(railway.places[next - 1].middle), F64(railway.places[next].middle))
  between(layout.sites[next - 1].x, layout.sites[next].x, (metres - a) / (b - a))
}
