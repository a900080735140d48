// Puts into words why a train was held at a place.
import ./dispatch { Move, Plan }
import ./obstacles { Obstacle }
import ./railway { Railway }
import ./route { Leg }
import ./signal_box { SignalBox }

// The part of a wait that's down to one other train. It lasts until that train is out of the way.
pub data Wait { until: Int, for_train: Size, text: Text, note: Text }

// The move for which a train took the track in question. Its first platform is taken before any.
fn move_behind(plan: Plan, obstacle: Obstacle) -> read Move {
  moves = plan.moves[obstacle.hold.train]
  moves[max(moves.partition_point(move => move.start.reserved <= obstacle.hold.from) - 1, 0)]
}

// What a train is waiting for, over part of its wait. If its way is clear, the obstacle is one that
// has been promised to another train.
pub data Cause { obstacle: Obstacle, from: Int, until: Int, is_way_clear: Bool }

// Why a train isn't yet on a leg, at a time before the last obstacle to it has gone.
fn cause_at(box: SignalBox, leg: Leg, last: Obstacle, time: Int) -> Cause {
  // A train that's in the way on several pieces of track is named once, for the last of them.
  in_the_way = obstacles.at(box, leg, time)
  if in_the_way.chunks_by(obstacle => obstacle.hold.train).first()?.last() is some(obstacle) {
    return Cause { obstacle, from: time, until: obstacle.hold.until, is_way_clear: false }
  }

  next = obstacles.next(box, leg, after: time, before: last.hold.until)
    else return Cause { obstacle: last, from: time, until: last.hold.until, is_way_clear: true }

  // Once a place is full, the wait is for whichever train leaves it first.
  until = if next.piece is :track_at(_) { next.hold.from } else { next.hold.until }
  Cause { obstacle: next, from: time, until, is_way_clear: true }
}

pub fn causes_of(box: SignalBox, move: Move) -> List<Cause> {
  last = move.last_obstacle else return []
  var causes = List<Cause>(), now = move.wanted
  while now < last.hold.until {
    cause = cause_at(box, move.leg, last, now)
    now = cause.until
    causes.push(cause)
  }

  // A train that has had to brake goes on only once it has stopped.
  causes[causes.size - 1].until = move.start.time
  causes
}

// Splits the wait before a move among the trains that caused it.
pub fn before(railway: Railway, plan: Plan, move: Move) -> List<Wait> {
  // A caption stays up while the other train goes on from one section to the next.
  causes = causes_of(plan.box, move)
  causes.chunks_by(cause => headline(railway, plan, move, cause)).map(alike => Wait {
    until: alike[alike.size - 1].until,
    for_train: alike[0].obstacle.hold.train,
    text: headline(railway, plan, move, alike[0]),
    note: reasons(railway, plan, move, alike).join(" "),
  })
}

fn headline(railway: Railway, plan: Plan, move: Move, cause: Cause) -> Text {
  obstacle = cause.obstacle
  other = move_behind(plan, obstacle)
  here = move.leg.from
  is_in_shed =
    move.leg.beginning is :from_shed and cause.until <= plan.brought_out_at(move.leg.train)
  waits = if is_in_shed { "Waits in the shed" } else { "Waits" }
  start = "{waits} at {railway.places[here].name} for {railway.trains[other.leg.train].name} to"
  match obstacle.piece {
    :track_at(place) if cause.is_way_clear => {
      "{start} use a track at {railway.places[place].name} first."
    }
    :track_at(place) if place == here => "{start} free a platform."
    :track_at(place) => "{start} free a track at {railway.places[place].name}."
    :section(_) if other.leg.is_outward() != move.leg.is_outward() => {
      "{start} come {other.leg.way(railway).name} the single line."
    }
    :section(_) if obstacle.hold.from < move.wanted or is_ahead(other.leg, move.leg) => {
      "{start} clear the single line ahead."
    }
    :section(_) if is_overtaking(plan, other, move) => "{start} overtake."
    :section(_) => "{start} go first."
  }
}

// Whether `other`, which is going the same way, begins further on than `leg` does.
fn is_ahead(other: Leg, leg: Leg) -> Bool {
  if leg.is_outward() { other.from > leg.from } else { other.from < leg.from }
}

// Whether `other`, which is going the same way, is on a run that followed this train into its
// place.
fn is_overtaking(plan: Plan, other: Move, move: Move) -> Bool {
  own = move.leg.train
  previous = plan.moves[own].last_where(it => it.start.time < move.start.time)
  here_since = previous?.start.reserved else plan.brought_out_at(own)
  plan.moves[other.leg.train].any(it => {
    it.leg.run == other.leg.run
      and it.start.reserved > here_since
      and it.leg.places_ahead().has(move.leg.from)
  })
}

// The trains that this one gave way to, from a time on. An order to give way can come to nothing,
// if the rival turns out to be held up itself.
fn let_by(plan: Plan, move: Move, from: Int) -> List<Size> {
  move.deferrals.yields
    .filter(
      order => from <= plan.moves[order.rival][order.leg].start.reserved <= move.start.reserved
    )
    .map(order => order.rival)
}

// Whether another train got by while this one was held back, whichever it was held back for.
fn went_instead(plan: Plan, move: Move, other: Size, before: Int) -> Bool {
  time = move.deferrals.gave_way_at else return false
  time < before and plan.moves[other].any(it => time <= it.start.reserved <= move.start.reserved)
}

fn giving_way(railway: Railway, own: Size, rival_index: Size, named: Size) -> Text {
  rival = railway.trains[rival_index]
  whom = if rival_index == named { "" } else { " to {rival.name}" }
  why = if rival.priority > railway.trains[own].priority {
    "{rival.name} has priority"
  } else {
    "that seems to lose less time"
  }

  "It gives way{whom}, as {why}."
}

// Whether a leg's way was clear at a moment, or was only taken in that very second.
pub fn had_the_chance(box: SignalBox, leg: Leg, time: Int) -> Bool {
  already = obstacles.at(box, leg, time - 1)
  not obstacles.at(box, leg, time).any(obstacle => already.has(obstacle))
}

// Whether the train was kept back for fear of a jam, at a moment when it could have gone. It
// couldn't if a train that was planned afterwards turns out to have been in its way already.
fn could_have_jammed(box: SignalBox, move: Move, before: Int) -> Bool {
  move.deferrals.could_jam_at.any(time => time < before and had_the_chance(box, move.leg, time))
}

// The note under one caption, whose causes all name the same train.
fn reasons(railway: Railway, plan: Plan, move: Move, causes: [Cause]) -> List<Text> {
  train = railway.trains[move.leg.train]
  named = causes[0].obstacle.hold.train
  until = causes[causes.size - 1].until
  could_jam = could_have_jammed(plan.box, move, before: until)
  var found = List<Text>()
  if let_by(plan, move, move.wanted).has(named) {
    found.push(giving_way(railway, move.leg.train, named, named))
  } else if causes.first_where(cause => cause.is_way_clear) is some(clear) {
    if let_by(plan, move, clear.from).first() is some(rival) {
      found.push(giving_way(railway, move.leg.train, rival, named))
    } else if went_instead(plan, move, named, before: until) {
      found.push(giving_way(railway, move.leg.train, named, named))
    } else if not could_jam {
      found.push("{railway.trains[named].name} was promised the track first.")
    }
  }

  ahead = move.leg.places_ahead()
  if ahead.size > 1 {
    short = railway.places[ahead[0]]
    found.push(
      "At {train.length} m it's too long for {short.name} ({short.length} m), "
        + "so it needs the line to {railway.places[move.leg.to].name}."
    )
  }

  if could_jam { found.push("Going sooner could jam the line.") }
  found
}
