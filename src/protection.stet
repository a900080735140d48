// What a train must have reserved, and for how long. These are terms for claims, and never run.
// Distances are from the start of a leg, in half metres.
import ./ledger
import ./railway { Railway }
import ./route { Leg }
import ./signal_box { Occupant, SignalBox }
import ./timing { Start }

// Where a train enters a place.
spec fn near_end(railway: Railway, leg: Leg, place: Int) -> Int {
  from = railway.places.get(leg.from) else return 0
  here = railway.places.get(place) else return 0
  2 * (here.middle - from.middle).abs() - here.length
}

// Where it leaves one.
spec fn far_end(railway: Railway, leg: Leg, place: Int) -> Int {
  here = railway.places.get(place) else return 0
  near_end(railway, leg, place) + 2 * here.length
}

// A margin after the train's tail has passed a point, if it brakes for the end of the leg. The
// train's middle is then half its length further on.
pub spec fn freed_at(railway: Railway, leg: Leg, start: Start, point: Int) -> Int {
  opaque
  train = railway.trains.get(leg.train) else return Int.max_value()
  middle = Int.of(point + train.length) else return Int.max_value()
  motion = leg.motion(railway, starts: start.is_from_rest, stops: true)
  start.time + motion.whole_seconds_to(middle) + railway.timings.margin
}

// A section ends where the place beyond it begins.
pub spec fn section_freed_at(railway: Railway, leg: Leg, start: Start, section: Int) -> Int {
  beyond = if leg.from < leg.to { section + 1 } else { section }
  freed_at(railway, leg, start, near_end(railway, leg, beyond))
}

pub spec fn has_section(box: SignalBox, section: Int, train: Int, from: Int, until: Int) -> Bool {
  0 <= section < box.sections.size and ledger.covers(box.sections[section], train, from, until)
}

// Whether the train holds each section of the leg, from its reservation until it has left it.
pub spec fn has_line(box: SignalBox, railway: Railway, leg: Leg, start: Start) -> Bool {
  every section in min(leg.from, leg.to)..max(leg.from, leg.to) {
    until = section_freed_at(railway, leg, start, section)
    has_section(box, section, leg.train, start.reserved, until)
  }
}

pub spec fn has_track(
  box: SignalBox,
  place: Int,
  track: Int,
  train: Int,
  from: Int,
  until: Int,
) -> Bool {
  0 <= place < box.places.size
    and 0 <= track < box.places[place].size
    and ledger.covers(box.places[place][track].ledger, train, from, until)
}

// The place that's this many along from the start of a leg.
pub spec fn place_at(leg: Leg, step: Int) -> Int {
  if leg.from < leg.to { leg.from + step } else { leg.from - step }
}

// Whether the train holds its track at this step of the leg until it has left it. It has the first
// from `since`, and the rest from the leg's reservation.
pub spec fn has_passed(
  box: SignalBox,
  railway: Railway,
  leg: Leg,
  start: Start,
  step: Int,
  track: Int,
  since: Int,
) -> Bool {
  place = place_at(leg, step)
  until = freed_at(railway, leg, start, far_end(railway, leg, place))
  has_track(box, place, track, leg.train, if step == 0 { since } else { start.reserved }, until)
}

// Whether that's so at each place before the leg's end. `tracks` has one for the end too.
pub spec fn has_tracks(
  box: SignalBox,
  railway: Railway,
  leg: Leg,
  start: Start,
  tracks: [Size],
  since: Int,
) -> Bool {
  tracks.size == (leg.to - leg.from).abs() + 1 and every step in 0..tracks.size - 1 {
    has_passed(box, railway, leg, start, step, tracks[step], since)
  }
}

// Whether the signal box has just the tracks that the gala file gives each place.
pub spec fn is_box_of(box: SignalBox, railway: Railway) -> Bool {
  box.places.size == railway.places.size
    and every index, place in railway.places { box.places[index].size == place.tracks }
}

// Whether no hold has been dropped or cut short.
pub spec fn keeps_holds(before: SignalBox, after: SignalBox) -> Bool {
  after.sections.size == before.sections.size
    and after.places.size == before.places.size
    and (every section, was in before.sections { ledger.is_kept(was, after.sections[section]) })
    and every place, tracks in before.places {
      after.places[place].size == tracks.size and every track, was in tracks {
        ledger.is_kept(was.ledger, after.places[place][track].ledger)
      }
    }
}

pub proof fn still_has_track(
  before: SignalBox,
  after: SignalBox,
  place: Int,
  track: Int,
  train: Int,
  from: Int,
  until: Int,
) {
  about keeps_holds(before, after), has_track(before, place, track, train, from, until)

  require keeps_holds(before, after), has_track(before, place, track, train, from, until)

  claim has_track(after, place, track, train, from, until)
}

pub proof fn still_has_line(
  before: SignalBox,
  after: SignalBox,
  railway: Railway,
  leg: Leg,
  start: Start,
) {
  about keeps_holds(before, after), has_line(before, railway, leg, start)

  require keeps_holds(before, after), has_line(before, railway, leg, start)

  claim has_line(after, railway, leg, start)
}

pub proof fn still_has_tracks(
  before: SignalBox,
  after: SignalBox,
  railway: Railway,
  leg: Leg,
  start: Start,
  tracks: [Size],
  since: Int,
) {
  about keeps_holds(before, after), has_tracks(before, railway, leg, start, tracks, since)

  require keeps_holds(before, after), has_tracks(before, railway, leg, start, tracks, since)

  claim has_tracks(after, railway, leg, start, tracks, since)
}

pub spec fn occupant(box: SignalBox, place: Int, track: Int) -> Occupant? {
  if 0 <= place < box.places.size and 0 <= track < box.places[place].size {
    box.places[place][track].occupant
  } else {
    none
  }
}

pub spec fn is_in_shed(box: SignalBox, train: Int) -> Bool {
  every place: Int, track: Int {
    not (occupant(box, place, track) is some(it) and it.train == train)
  }
}

// Whether the train has this track with no end yet, and has no other like that.
pub spec fn stands_on(box: SignalBox, train: Int, place: Int, track: Int, since: Int) -> Bool {
  is_on_one_track(box, train)
    and occupant(box, place, track) is some(it)
    and it.train == train
    and it.since <= since
}

pub spec fn is_on_one_track(box: SignalBox, train: Int) -> Bool {
  every place: Int, track: Int, other_place: Int, other_track: Int {
    if occupant(box, place, track) is some(a)
        and a.train == train
        and occupant(box, other_place, other_track) is some(b)
        and b.train == train {
      other_place == place and other_track == track
    }
  }
}

// Whether every other train stands just where it did.
pub spec fn moves_only(before: SignalBox, after: SignalBox, train: Int) -> Bool {
  every place: Int, track: Int {
    (was, now) = (occupant(before, place, track), occupant(after, place, track))
    was == now or ((was?.train else train) == train and (now?.train else train) == train)
  }
}

// Whether a train is in the shed, or else on one of this place's tracks and no other.
pub spec fn is_yet_to_start(box: SignalBox, train: Int, place: Int) -> Bool {
  is_on_one_track(box, train) and every other: Int, track: Int {
    if occupant(box, other, track) is some(it) and it.train == train { other == place }
  }
}

// Whether a train has taken a track at a place by this time, or has none there and could take one.
pub spec fn has_platform(box: SignalBox, train: Int, place: Int, time: Int) -> Bool {
  if any track: Int { occupant(box, place, track)?.train == train } {
    any track: Int {
      occupant(box, place, track) is some(it) and it.train == train and it.since <= time
    }
  } else {
    has_room(box, place, time)
  }
}

// Whether a train that's at the start of a leg is on this track there. For its first leg, any will
// do, so long as it can have one by `since`.
pub spec fn is_ready(box: SignalBox, railway: Railway, leg: Leg, track: Int, since: Int) -> Bool {
  if leg.beginning is :from_shed {
    is_yet_to_start(box, leg.train, leg.from)
      and has_platform(box, leg.train, leg.from, since)
      and is_due(railway, leg, since)
  } else {
    stands_on(box, leg.train, leg.from, track, since)
  }
}

pub spec fn has_room(box: SignalBox, place: Int, time: Int) -> Bool {
  0 <= place < box.places.size
    and any track in box.places[place] { track.occupant is none and track.ledger.free_at <= time }
}

pub spec fn is_due(railway: Railway, leg: Leg, time: Int) -> Bool {
  train = railway.trains.get(leg.train) else return false
  run = train.runs.get(leg.run) else return false
  (run.calls[0].wished else 0) <= time
}
