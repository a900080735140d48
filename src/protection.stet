// What a train must have reserved, and for how long. These are terms for claims, and never run.
// Distances are from the start of a leg, in half metres.
import ./ledger
import ./railway { Railway }
import ./route { Leg }
import ./signal_box { SignalBox, Start }

// Where a train enters a place.
spec fn near_end(railway: Railway, leg: Leg, place: Int) -> Int {
  from = railway.places.get(leg.from) else return 0
  here = railway.places.get(place) else return 0
  2 * (here.middle - from.middle).abs() - here.length
}

// A margin after the train's tail has passed a point, if it brakes for the end of the leg. The
// train's middle is then half its length further on.
pub spec fn freed_at(railway: Railway, leg: Leg, start: Start, point: Int) -> Int {
  train = railway.trains.get(leg.train) else return Int.max_value()
  middle = Int.of(point + train.length) else return Int.max_value()
  motion = leg.motion(railway, starts: start.is_from_rest, stops: true)
  start.time + motion.whole_seconds_to(middle) + railway.timings.margin
}

// A section ends where the place beyond it begins.
pub spec fn section_freed_at(railway: Railway, leg: Leg, start: Start, section: Int) -> Int {
  beyond = if leg.from < leg.to { section + 1 } else { section }
  freed_at(railway, leg, start, near_end(railway, leg, beyond))
}

pub spec fn has_section(box: SignalBox, section: Int, train: Int, from: Int, until: Int) -> Bool {
  0 <= section < box.sections.size and ledger.covers(box.sections[section], train, from, until)
}

// Whether the train holds each section of the leg, from its reservation until it has left it.
pub spec fn has_line(box: SignalBox, railway: Railway, leg: Leg, start: Start) -> Bool {
  every section in min(leg.from, leg.to)..max(leg.from, leg.to) {
    until = section_freed_at(railway, leg, start, section)
    has_section(box, section, leg.train, start.reserved, until)
  }
}
