// Refuses a move that could jam the line, as when two full loops face each other.
//
// Only the order of moves matters here, and not their times. While every place has a spare track,
// any train could finish its day alone. So a move is safe if we know a way to get back to that
// state.
import ./railway { Railway }
import ./route { Leg }

// Where the trains are, and a way out from there.
pub type Traffic {
  pub readonly legs_done: List<Size>,  // by train
  spare_tracks: List<Int>,             // by place
  way_out: List<Advance>,              // after these, in order, no place is full
}

// One train goes on until it has done this many of its legs.
data Advance { train: Size, legs_done: Size }

pub fn Traffic.new(railway: Railway) -> Traffic {
  Traffic {
    legs_done: List.filled(railway.trains.size, 0),
    spare_tracks: railway.places.map(place => Int(place.tracks)),
    way_out: [],
  }
}

// A train is in the shed before its first leg and after its last.
fn place_after(legs: [Leg], legs_done: Size) -> Size? {
  if 0 < legs_done < legs.size { legs[legs_done].from } else { none }
}

fn Traffic.apply(edit self, routes: [List<Leg>], advance: Advance) {
  legs = routes[advance.train]
  if place_after(legs, @legs_done[advance.train]) is some(left) { @spare_tracks[left] += 1 }
  if place_after(legs, advance.legs_done) is some(reached) { @spare_tracks[reached] -= 1 }
  @legs_done[advance.train] = advance.legs_done
}

// Finds how far a train must go, while the others stand still, to leave more room than there is
// now. That's the end of its day or, if it's in a full place, any place that it wouldn't fill.
fn Traffic.relief_by(self, legs: [Leg], train: Size) -> Advance? {
  here = try place_after(legs, @legs_done[train])
  for next in @legs_done[train]..legs.size {
    leg = legs[next]
    for place in leg.first_section()..=leg.end_section() {
      if place != here and @spare_tracks[place] == 0 { return none }
    }

    if @spare_tracks[here] == 0 and @spare_tracks[leg.to] >= 2 {
      return Advance { train, legs_done: next + 1 }
    }
  }

  Advance { train, legs_done: legs.size }
}

// Trains in full places are tried first, since moving one of those always helps.
fn Traffic.relief(self, routes: [List<Leg>]) -> Advance? {
  for wants_full in [true, false] {
    for train, legs in routes {
      here = place_after(legs, @legs_done[train]) else continue
      if (@spare_tracks[here] == 0) != wants_full { continue }
      if @relief_by(legs, train) is some(advance) { return advance }
    }
  }

  none
}

// This search is greedy, so it may miss a way out on a crowded line. That only makes a train wait.
fn Traffic.find_way_out(self, routes: [List<Leg>]) -> List<Advance>? {
  var trial = copy self, way_out = List<Advance>()
  while trial.spare_tracks.has(0) {
    advance = try trial.relief(routes)
    trial.apply(routes, advance)
    way_out.push(advance)
  }

  way_out
}

// Whether this train has done one more leg, and no other has moved.
pub spec fn is_one_leg_on(before: Traffic, after: Traffic, train: Int) -> Bool {
  after.legs_done.size == before.legs_done.size and every index, done in before.legs_done {
    after.legs_done[index] == if index == train { done + 1 } else { done }
  }
}

// The traffic after a train's next leg, in an order that's already known to get every train home.
// It keeps no way out, as that order is one.
pub fn Traffic.after_settled_leg(self, routes: [List<Leg>], train: Size) -> Traffic {
  claim is_one_leg_on(self, result, train)

  var next = Traffic { legs_done: @legs_done, spare_tracks: @spare_tracks, way_out: [] }
  next.apply(routes, Advance { train, legs_done: @legs_done[train] + 1 })
  next
}

// The traffic after a train's next leg, or none if that could jam the line. There must be room for
// it.
pub fn Traffic.after_leg(self, routes: [List<Leg>], train: Size) -> Traffic? {
  claim if result is some(after) { is_one_leg_on(self, after, train) }

  step = Advance { train, legs_done: @legs_done[train] + 1 }
  var next = copy self
  next.apply(routes, step)
  if next.find_way_out(routes) is some(way_out) {
    next.way_out = way_out
  } else {
    // A greedy search needn't find the rest of a way that it found before. Following the one that
    // we kept is what ensures that some train can always move.
    first = try @way_out.first()
    if first.train != train { return none }
    if first == step { _ = next.way_out.remove(0) }
  }

  next
}

// Whether a train's next leg could jam the line, when each train has done this many.
pub fn could_jam(railway: Railway, routes: [List<Leg>], legs_done: [Size], train: Size) -> Bool {
  var traffic = Traffic(railway)
  for each, done in legs_done {
    traffic.apply(routes, Advance { train: each, legs_done: done })
  }

  traffic.after_leg(routes, train) is none
}
