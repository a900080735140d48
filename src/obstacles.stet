// Searches the signal box's holds for what's in a train's way. Captions and the search for needless
// waits use this. It reserves nothing, so no rule of safety rests on it.
import ./ledger { Hold }
import ./route { Leg }
import ./signal_box { SignalBox }

pub type Piece = section(Size) | track_at(Size)

// Another train's hold on something that a leg needs.
pub data Obstacle { piece: Piece, hold: Hold }

// The hold that keeps a leg from being reserved for longest, if it can't be at `wanted`.
pub fn last(box: SignalBox, leg: Leg, wanted: Int) -> Obstacle? {
  var found = List<Obstacle>()
  for section in leg.first_section()..leg.end_section() {
    if box.sections[section].holds.last() is some(hold) {
      found.push(Obstacle { piece: :section(section), hold })
    }
  }

  for place in leg.places_needed() {
    // That's the first track to be free, unless the train has its platform already.
    needed = box.places[place].min_by(track => {
      (track.occupant?.train != leg.train, track.free_at() else Int.max_value())
    })

    if needed?.ledger.holds.last() is some(hold) {
      found.push(Obstacle { piece: :track_at(place), hold })
    }
  }

  found.filter(obstacle => obstacle.hold.until > wanted).max_by(obstacle => obstacle.hold.until)
}

// The holds on a place's tracks at a moment, if other trains have them all.
fn filling(box: SignalBox, place: Size, train: Size, time: Int) -> List<Hold> {
  holds = box.places[place]
    .filter_map(track => track.ledger.hold_at(time))
    .filter(hold => hold.train != train)
  if holds.size == box.places[place].size { holds } else { [] }
}

// What's in a leg's way at a moment of the finished day, in the order that it's given up. At a full
// place, that's the first track to be freed.
pub fn at(box: SignalBox, leg: Leg, time: Int) -> List<Obstacle> {
  var found = List<Obstacle>()
  for section in leg.first_section()..leg.end_section() {
    if box.sections[section].hold_at(time) is some(hold) {
      found.push(Obstacle { piece: :section(section), hold })
    }
  }

  for place in leg.places_needed() {
    if filling(box, place, leg.train, time).min_by(hold => hold.until) is some(hold) {
      found.push(Obstacle { piece: :track_at(place), hold })
    }
  }

  found.sorted_by(obstacle => obstacle.hold.until)
}

// The first hold between two times to take one of a leg's sections, or the last track at a place.
pub fn next(box: SignalBox, leg: Leg, after: Int, before: Int) -> Obstacle? {
  var found = List<Obstacle>()
  for section in leg.first_section()..leg.end_section() {
    for hold in box.sections[section].holds {
      if after < hold.from < before { found.push(Obstacle { piece: :section(section), hold }) }
    }
  }

  for place in leg.places_needed() {
    for hold in box.places[place].flat_map(track => track.ledger.holds) {
      if after < hold.from < before and filling(box, place, leg.train, hold.from).has(hold) {
        found.push(Obstacle { piece: :track_at(place), hold })
      }
    }
  }

  found.min_by(obstacle => obstacle.hold.from)
}

// If other trains leave this one no room on a piece of the line at some moment between two times,
// when there's next a chance of it. Any track at a place will do, since they can be changed round.
pub fn taken_until(box: SignalBox, piece: Piece, train: Size, from: Int, until: Int) -> Int? {
  match piece {
    :section(section) => {
      box.sections[section].during(from, until).first_where(hold => hold.train != train)?.until
    }
    :track_at(place) => {
      for track in box.places[place] {
        for hold in track.ledger.during(from, until) {
          full = filling(box, place, train, max(hold.from, from))
          if not full.is_empty() { return full.map(other => other.until).min() }
        }
      }

      none
    }
  }
}
