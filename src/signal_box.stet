// Reserves track for trains. Whatever order they're sent in, it keeps them apart.
import ./ledger { Hold, Ledger }
import ./protection { has_room, has_track, is_in_shed, keeps_holds, moves_only, stands_on }
import ./railway { Railway }
import ./route { Leg }
import ./timing { Start }

// A train whose departure isn't planned yet, so its hold has no end.
pub data Occupant { train: Size, since: Int }

// One of the side-by-side tracks of a station or a loop.
pub type Track { pub readonly ledger: Ledger, pub readonly occupant: Occupant? }
  claim if @occupant is some(occupant) { @ledger.free_at <= occupant.since }

// It's none while the track has a train that's yet to be sent on.
pub fn Track.free_at(self) -> Int? {
  if @occupant is none { @ledger.free_at } else { none }
}

fn Track.is_free(self, time: Int) -> Bool { @occupant is none and @ledger.free_at <= time }

pub type SignalBox { pub readonly sections: List<Ledger>, pub readonly places: List<List<Track>> }

pub fn SignalBox.new(railway: Railway) -> SignalBox {
  claim every train: Int { is_in_shed(result, train) }

  SignalBox {
    sections: List.filled(railway.places.size - 1, Ledger()),
    places: railway.places.map(place => {
      List.filled(place.tracks, Track { ledger: Ledger(), occupant: none })
    }),
  }
}

// When a track at this place is next free. It's none if each has a train that's yet to be sent on.
pub fn SignalBox.room_at(self, place: Size) -> Int? {
  claim if result is some(time) { has_room(self, place, time) }
  claim if result is some(time) {
    every track in @places[place] {
      if track.occupant is none { time <= track.ledger.free_at }
    }
  }

  @places[place].filter_map(track => track.free_at()).min()
}

// When a train took its track at the start of a leg. It's none while it's in the shed.
fn SignalBox.standing_since(self, leg: Leg) -> Int? {
  claim match result {
    some(since) => any track: Int {
      protection.occupant(self, leg.from, track) is some(it)
        and it.train == leg.train
        and it.since == since
    }
    none => every track: Int {
      protection.occupant(self, leg.from, track)?.train != leg.train
    }
  }

  @places[leg.from].first_where(track => track.occupant?.train == leg.train)?.occupant?.since
}

// Whether every hold on the leg's sections has ended by `time`.
pub spec fn is_line_clear(box: SignalBox, leg: Leg, time: Int) -> Bool {
  every section in min(leg.from, leg.to)..max(leg.from, leg.to) {
    section < box.sections.size and box.sections[section].free_at <= time
  }
}

// When all that a leg needs is free: each of its sections, and a track at each of its places.
pub fn SignalBox.clear_at(self, leg: Leg) -> Int? {
  claim if result is some(clear) { is_line_clear(self, leg, clear) }
  claim if result is some(clear) and leg.beginning is :from_shed {
    protection.has_platform(self, leg.train, leg.from, clear)
  }

  var time = 0
  if leg.beginning is :from_shed { time = @standing_since(leg) else try @room_at(leg.from) }

  for section in leg.first_section()..leg.end_section() {
    time = max(time, @sections[section].free_at)
  }

  for place in leg.places_ahead() { time = max(time, try @room_at(place)) }
  time
}

// Outward trains take the first free track and inward ones the last, so they keep to their sides.
fn SignalBox.take_track(edit self, place: Size, leg: Leg, since: Int) -> Size {
  claim if is_in_shed(old self, leg.train) { stands_on(self, leg.train, place, result, since) }
  claim keeps_holds(old self, self) and moves_only(old self, self, leg.train)

  edit tracks = @places[place]
  free = if leg.is_outward() {
    tracks.find_where(track => track.is_free(since))
  } else {
    tracks.find_last_where(track => track.is_free(since))
  }

  track = free else panic("a track was free")
  tracks[track].occupant = Occupant { train: leg.train, since }
  track
}

pub fn SignalBox.leave_track(edit self, place: Size, train: Size, until: Int) -> ignorable Size {
  claim protection.occupant(old self, place, result) is some(it)
    and it.train == train
    and has_track(self, place, result, train, it.since, until)
  claim if protection.is_on_one_track(old self, train) { is_in_shed(self, train) }
  claim keeps_holds(old self, self) and moves_only(old self, self, train)

  index = @places[place].find_where(track => track.occupant?.train == train) else {
    panic("the train is at this place")
  }

  edit track = @places[place][index]
  occupant = track.occupant.take() else panic("the track has an occupant")
  track.ledger.add(Hold { train, from: occupant.since, until })
  index
}

// When track is free again, once the train's tail has passed a point `half_metres` into the leg. It
// isn't known yet whether the train will stop at the leg's end, so this allows for braking.
fn release_time(railway: Railway, leg: Leg, start: Start, half_metres: Int) -> Int {
  claim result == protection.freed_at(railway, leg, start, half_metres)

  motion = leg.motion(railway, starts: start.is_from_rest, stops: true)
  seconds = motion.whole_seconds_to(half_metres + railway.trains[leg.train].length)
  start.time + seconds + railway.timings.margin
}

// The distances from the start of a leg to the two ends of one of its places, in half metres.
fn ends_of(railway: Railway, leg: Leg, place: Size) -> (Int, Int) {
  middle = 2 * leg.metres_to(railway, place)
  (middle - railway.places[place].length, middle + railway.places[place].length)
}

pub fn section_release(railway: Railway, leg: Leg, start: Start, section: Size) -> Int {
  (near_end, _) = ends_of(railway, leg, if leg.is_outward() { section + 1 } else { section })
  release_time(railway, leg, start, near_end)
}

pub fn track_release(railway: Railway, leg: Leg, start: Start, place: Size) -> Int {
  (_, far_end) = ends_of(railway, leg, place)
  release_time(railway, leg, start, far_end)
}

// Reserves a whole leg. The train keeps the track at its end until it's sent on. Returns the track
// that it uses at each place, beginning with the one that it leaves.
pub fn SignalBox.reserve(edit self, railway: Railway, leg: Leg, start: Start) -> List<Size> {
  proved require is_line_clear(self, leg, start.reserved)

  claim protection.has_line(self, railway, leg, start)
  claim every track: Int, since: Int {
    if leg.from != leg.to and protection.is_ready(old self, railway, leg, track, since) {
      protection.has_tracks(self, railway, leg, start, result, since)
        and (leg.beginning is :from_shed or result[0] == track)
        and stands_on(self, leg.train, leg.to, result[result.size - 1], start.reserved)
    }
  }

  claim keeps_holds(old self, self) and moves_only(old self, self, leg.train)

  @reserve_sections(railway, leg, start)
  if leg.beginning is :from_shed { @bring_out(railway, leg) }
  @reserve_tracks(railway, leg, start)
}

fn SignalBox.reserve_sections(edit self, railway: Railway, leg: Leg, start: Start) {
  proved require is_line_clear(self, leg, start.reserved)

  claim protection.has_line(self, railway, leg, start)
  claim keeps_holds(old self, self) and identical(@places, old @places)

  for section in leg.first_section()..leg.end_section() {
    until = section_release(railway, leg, start, section)
    @sections[section].add(Hold { train: leg.train, from: start.reserved, until })
  }
}

// Moves the train from its track to one at each place ahead in turn.
fn SignalBox.reserve_tracks(edit self, railway: Railway, leg: Leg, start: Start) -> List<Size> {
  claim if leg.from != leg.to and protection.is_on_one_track(old self, leg.train) {
    result.size > 1
      and protection.occupant(old self, leg.from, result[0]) is some(it)
      and it.train == leg.train
      and protection.has_tracks(self, railway, leg, start, result, it.since)
      and stands_on(self, leg.train, leg.to, result[result.size - 1], start.reserved)
  }

  claim keeps_holds(old self, self) and moves_only(old self, self, leg.train)

  // For the proof, `on` is the track at `behind`, and `since` is when the first one was taken.
  spec is_single = protection.is_on_one_track(self, leg.train)
  spec var on = 0
  spec var since = 0
  var tracks = List<Size>(), behind = leg.from
  for step, place in leg.places_ahead() {
    invariant tracks.size == step and behind == protection.place_at(leg, step)
    invariant if step == 0 { identical(self, old self) }
    invariant if step > 0 {
      protection.occupant(old self, leg.from, tracks[0]) is some(it)
        and it.train == leg.train
        and it.since == since
    }

    invariant if step > 0 and is_single {
      if behind == leg.to {
        is_in_shed(self, leg.train)
      } else {
        stands_on(self, leg.train, behind, on, start.reserved)
      }
    }

    invariant if is_single {
      every done in 0..step {
        protection.has_passed(self, railway, leg, start, done, tracks[done], since)
      }
    }

    spec before = self
    left = @leave_track(behind, leg.train, track_release(railway, leg, start, behind))
    spec since = if step == 0 {
      protection.occupant(before, behind, left)?.since else 0
    } else {
      since
    }

    tracks.push(left)
    if place != leg.to {
      taken = @take_track(place, leg, start.reserved)
      spec on = taken
    }

    behind = place
  }

  tracks.push(@take_track(leg.to, leg, start.reserved))
  tracks
}

// Puts a train on its first platform when it's due there, or as soon as it can, unless it's there
// already.
pub fn SignalBox.bring_out(edit self, railway: Railway, leg: Leg) {
  spec is_unstarted = protection.is_yet_to_start(old self, leg.train, leg.from)
  claim if is_unstarted { protection.is_yet_to_start(self, leg.train, leg.from) }
  claim every since: Int {
    if is_unstarted
        and protection.has_platform(old self, leg.train, leg.from, since)
        and protection.is_due(railway, leg, since) {
      any track: Int { stands_on(self, leg.train, leg.from, track, since) }
    }
  }

  claim keeps_holds(old self, self) and moves_only(old self, self, leg.train)

  if @standing_since(leg) is not none { return }
  free_at = @room_at(leg.from) else panic("a track was free")
  _ = @take_track(leg.from, leg, max(timing.boards_at(railway, leg), free_at))
}
