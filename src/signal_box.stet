// Reserves track for trains. Whatever order they're sent in, it keeps them apart.
import ./ledger { Hold, Ledger }
import ./railway { Railway }
import ./route { Leg }

// A train whose departure isn't planned yet, so its hold has no end.
pub data Occupant { train: Size, since: Int }

// One of the side-by-side tracks of a station or a loop.
pub type Track { pub readonly ledger: Ledger, pub readonly occupant: Occupant? }
  claim if @occupant is some(occupant) { @ledger.free_at <= occupant.since }

fn Track.free_at(self) -> Int? {
  if @occupant is none { @ledger.free_at } else { none }
}

fn Track.is_free(self, time: Int) -> Bool { @occupant is none and @ledger.free_at <= time }

pub type SignalBox { pub readonly sections: List<Ledger>, pub readonly places: List<List<Track>> }

pub fn SignalBox.new(railway: Railway) -> SignalBox {
  SignalBox {
    sections: List.filled(railway.places.size - 1, Ledger()),
    places: railway.places.map(place => {
      List.filled(place.tracks, Track { ledger: Ledger(), occupant: none })
    }),
  }
}

// When a track at this place is next free. It's none if each has a train that's yet to be sent on.
fn SignalBox.room_at(self, place: Size) -> Int? {
  @places[place].filter_map(track => track.free_at()).min()
}

// When all that a leg needs is free: each of its sections, and a track at each of its places.
pub fn SignalBox.clear_at(self, leg: Leg) -> Int? {
  var time = if leg.beginning is :from_shed { try @room_at(leg.from) } else { 0 }
  for section in leg.first_section()..leg.end_section() {
    time = max(time, @sections[section].free_at)
  }

  for place in leg.places_ahead() { time = max(time, try @room_at(place)) }
  time
}

pub type Piece = section(Size) | track_at(Size)

// Another train's hold on something that a leg needs.
pub data Obstacle { piece: Piece, hold: Hold }

// The holds that keep a leg from being reserved at `wanted`, in the order that they end.
pub fn SignalBox.obstacles(self, leg: Leg, wanted: Int) -> List<Obstacle> {
  var found = List<Obstacle>()
  for section in leg.first_section()..leg.end_section() {
    for hold in @sections[section].ending_after(wanted) {
      found.push(Obstacle { piece: :section(section), hold })
    }
  }

  for place in leg.first_section()..=leg.end_section() {
    if place == leg.from and leg.beginning is not :from_shed { continue }
    first_free = @places[place].min_by(track => track.free_at() else Int.max_value())
    if first_free?.ledger.holds.last() is some(hold) and hold.until > wanted {
      found.push(Obstacle { piece: :track_at(place), hold })
    }
  }

  found.sorted_by(obstacle => obstacle.hold.until)
}

// Up trains take the first track that's free and down trains the last, so they keep to their sides.
fn SignalBox.take_track(edit self, place: Size, leg: Leg, since: Int) -> Size {
  edit tracks = @places[place]
  free = if leg.is_up() {
    tracks.find_where(track => track.is_free(since))
  } else {
    tracks.find_last_where(track => track.is_free(since))
  }

  track = free else panic("a track was free")
  tracks[track].occupant = Occupant { train: leg.train, since }
  track
}

pub fn SignalBox.leave_track(edit self, place: Size, train: Size, until: Int) -> ignorable Size {
  index = @places[place].find_where(track => track.occupant?.train == train) else {
    panic("the train is at this place")
  }

  edit track = @places[place][index]
  occupant = track.occupant.take() else panic("the track has an occupant")
  track.ledger.add(Hold { train, from: occupant.since, until })
  index
}

// A leg is reserved at one moment, and the train begins it then or, if it's running through, a
// little later.
pub data Start { reserved: Int, time: Int, is_from_rest: Bool }

// When track is free again, once the train's tail has passed a point `metres` into the leg. It
// isn't known yet whether the train will stop at the leg's end, so this allows for braking.
fn release_time(railway: Railway, leg: Leg, start: Start, metres: F64) -> Int {
  motion = leg.motion(railway, starts: start.is_from_rest, stops: true)
  seconds = motion.seconds_to(metres + F64(railway.trains[leg.train].length) / 2.0)
  start.time + (seconds.ceil().to_int() else panic("times are finite")) + railway.timings.margin
}

// The distances from the start of a leg to the two ends of one of its places.
fn ends_of(railway: Railway, leg: Leg, place: Size) -> (F64, F64) {
  middle = F64(leg.metres_to(railway, place))
  half = F64(railway.places[place].length) / 2.0
  (middle - half, middle + half)
}

// Reserves a whole leg. The train keeps the track at its end until it's sent on. Returns the track
// that it uses at each place, beginning with the one that it leaves.
pub fn SignalBox.reserve(edit self, railway: Railway, leg: Leg, start: Start) -> List<Size> {
  require @clear_at(leg) is some(time) and time <= start.reserved

  for section in leg.first_section()..leg.end_section() {
    (near_end, _) = ends_of(railway, leg, if leg.is_up() { section + 1 } else { section })
    until = release_time(railway, leg, start, near_end)
    @sections[section].add(Hold { train: leg.train, from: start.reserved, until })
  }

  if leg.beginning is :from_shed { @bring_out(railway, leg) }
  var tracks = List<Size>(), behind = leg.from
  for place in leg.places_ahead() {
    (_, far_end) = ends_of(railway, leg, behind)
    tracks.push(@leave_track(behind, leg.train, release_time(railway, leg, start, far_end)))
    ahead = @take_track(place, leg, start.reserved)
    if place == leg.to { tracks.push(ahead) }
    behind = place
  }

  tracks
}

// Puts a train on its first platform a turnaround before it's due to leave, or as soon as it can.
fn SignalBox.bring_out(edit self, railway: Railway, leg: Leg) {
  wished = railway.trains[leg.train].runs[leg.run].wished()
  free_at = @room_at(leg.from) else panic("a track was free")
  _ = @take_track(leg.from, leg, max(wished - railway.timings.turnaround, free_at))
}
