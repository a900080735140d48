// Works out what a train is held at a place for, and why. wait_words.stet puts that into words.
import ./dispatch { Move, Plan }
import ./obstacles { Obstacle }
import ./route { Leg }
import ./signal_box { SignalBox }

// What a train waits for another to do.
pub type Awaited =
  | use_track_first(Size)  // take a track that it's been promised, at this place
  | free_platform          // leave the place where the train is to begin its day
  | free_track(Size)       // leave this place, which is further on
  | come_the_other_way
  | clear_the_line_ahead
  | overtake
  | go_first

// Which train it waits for, to do what, and whether it's still in the shed meanwhile.
pub data Purpose { other: Size, awaited: Awaited, is_in_shed: Bool }

// Why it doesn't go sooner, or a shorter way.
pub type Reason =
  | gives_way(Size)  // to this train, which needn't be the one that it waits for
  | was_promised     // the train that it waits for has the track first
  | too_long(Size)   // for this place, which is the next
  | could_jam

// The part of a wait that has one purpose. It lasts until the other train is out of the way.
pub data Wait { until: Int, purpose: Purpose, reasons: List<Reason> }

// The move for which a train took the track in question. Its first platform is taken before any.
fn move_behind(plan: Plan, obstacle: Obstacle) -> read Move {
  moves = plan.moves[obstacle.hold.train]
  moves[max(moves.partition_point(move => move.start.reserved <= obstacle.hold.from) - 1, 0)]
}

// What a train is waiting for, over part of its wait. If its way is clear, the obstacle is one that
// has been promised to another train.
pub data Cause { obstacle: Obstacle, from: Int, until: Int, is_way_clear: Bool }

// Why a train isn't yet on a leg, at a time before the last obstacle to it has gone.
fn cause_at(box: SignalBox, leg: Leg, last: Obstacle, time: Int) -> Cause {
  // A train that's in the way on several pieces of track is named once, for the last of them.
  in_the_way = obstacles.at(box, leg, time)
  if in_the_way.chunks_by(obstacle => obstacle.hold.train).first()?.last() is some(obstacle) {
    return Cause { obstacle, from: time, until: obstacle.hold.until, is_way_clear: false }
  }

  next = obstacles.next(box, leg, after: time, before: last.hold.until)
    else return Cause { obstacle: last, from: time, until: last.hold.until, is_way_clear: true }

  // Once a place is full, the wait is for whichever train leaves it first.
  until = if next.piece is :track_at(_) { next.hold.from } else { next.hold.until }
  Cause { obstacle: next, from: time, until, is_way_clear: true }
}

pub fn causes_of(box: SignalBox, move: Move) -> List<Cause> {
  last = move.last_obstacle else return []
  var causes = List<Cause>(), now = move.wanted
  while now < last.hold.until {
    cause = cause_at(box, move.leg, last, now)
    now = cause.until
    causes.push(cause)
  }

  // A train that has had to brake goes on only once it has stopped.
  causes[causes.size - 1].until = move.start.time
  causes
}

// Splits the wait before a move among the trains that caused it.
pub fn before(plan: Plan, move: Move) -> List<Wait> {
  // A wait carries on while the other train goes on from one section to the next.
  causes_of(plan.box, move).chunks_by(cause => purpose_of(plan, move, cause)).map(alike => Wait {
    until: alike[alike.size - 1].until,
    purpose: purpose_of(plan, move, alike[0]),
    reasons: reasons_for(plan, move, alike),
  })
}

fn purpose_of(plan: Plan, move: Move, cause: Cause) -> Purpose {
  Obstacle { piece, hold } = cause.obstacle
  other = move_behind(plan, cause.obstacle)
  awaited: Awaited = match piece {
    :track_at(place) if cause.is_way_clear => :use_track_first(place)
    :track_at(place) if place == move.leg.from => :free_platform
    :track_at(place) => :free_track(place)
    :section(_) if other.leg.is_outward() != move.leg.is_outward() => :come_the_other_way
    :section(_) if hold.from < move.wanted or is_ahead(other.leg, move.leg) => :clear_the_line_ahead
    :section(_) if is_overtaking(plan, other, move) => :overtake
    :section(_) => :go_first
  }

  is_in_shed =
    move.leg.beginning is :from_shed and cause.until <= plan.brought_out_at(move.leg.train)
  Purpose { other: hold.train, awaited, is_in_shed }
}

// Whether `other`, which is going the same way, begins further on than `leg` does.
fn is_ahead(other: Leg, leg: Leg) -> Bool {
  if leg.is_outward() { other.from > leg.from } else { other.from < leg.from }
}

// Whether `other`, which is going the same way, is on a run that followed this train into its
// place.
fn is_overtaking(plan: Plan, other: Move, move: Move) -> Bool {
  own = move.leg.train
  previous = plan.moves[own].last_where(it => it.start.time < move.start.time)
  here_since = previous?.start.reserved else plan.brought_out_at(own)
  plan.moves[other.leg.train].any(it => {
    it.leg.run == other.leg.run
      and it.start.reserved > here_since
      and it.leg.places_ahead().has(move.leg.from)
  })
}

// The trains that this one gave way to, from a time on. An order to give way can come to nothing,
// if the rival turns out to be held up itself.
fn let_by(plan: Plan, move: Move, from: Int) -> List<Size> {
  move.deferrals.yields
    .filter(
      order => from <= plan.moves[order.rival][order.leg].start.reserved <= move.start.reserved
    )
    .map(order => order.rival)
}

// Whether another train got by while this one was held back, whichever it was held back for.
fn went_instead(plan: Plan, move: Move, other: Size, before: Int) -> Bool {
  time = move.deferrals.gave_way_at else return false
  time < before and plan.moves[other].any(it => time <= it.start.reserved <= move.start.reserved)
}

// Whether a leg's way was clear at a moment, or was only taken in that very second.
pub fn had_the_chance(box: SignalBox, leg: Leg, time: Int) -> Bool {
  already = obstacles.at(box, leg, time - 1)
  not obstacles.at(box, leg, time).any(obstacle => already.has(obstacle))
}

// Whether the train was kept back for fear of a jam, at a moment when it could have gone. It
// couldn't if a train that was planned afterwards turns out to have been in its way already.
fn could_have_jammed(box: SignalBox, move: Move, before: Int) -> Bool {
  move.deferrals.could_jam_at.any(time => time < before and had_the_chance(box, move.leg, time))
}

// The reasons for one wait, whose causes are all down to the same train.
fn reasons_for(plan: Plan, move: Move, causes: [Cause]) -> List<Reason> {
  other = causes[0].obstacle.hold.train
  until = causes[causes.size - 1].until
  could_jam = could_have_jammed(plan.box, move, before: until)
  var found = List<Reason>()
  if let_by(plan, move, move.wanted).has(other) {
    found.push(:gives_way(other))
  } else if causes.first_where(cause => cause.is_way_clear) is some(clear) {
    if let_by(plan, move, clear.from).first() is some(rival) {
      found.push(:gives_way(rival))
    } else if went_instead(plan, move, other, before: until) {
      found.push(:gives_way(other))
    } else if not could_jam {
      found.push(:was_promised)
    }
  }

  ahead = move.leg.places_ahead()
  if ahead.size > 1 { found.push(:too_long(ahead[0])) }
  if could_jam { found.push(:could_jam) }
  found
}
