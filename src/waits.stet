// Puts into words why a train was held at a place.
import ./dispatch { Move, Plan }
import ./railway { Railway }
import ./route { Leg }
import ./signal_box { Obstacle, SignalBox }

// The part of a wait that's down to one other train. It lasts until that train is out of the way.
pub data Wait { until: Int, for_train: Size, text: Text, note: Text }

// The move for which a train took the track in question. Its first platform is taken before any.
fn move_behind(plan: Plan, obstacle: Obstacle) -> read Move {
  moves = plan.moves[obstacle.hold.train]
  moves[max(moves.partition_point(move => move.start.reserved <= obstacle.hold.from) - 1, 0)]
}

// What a train is waiting for, until a time. If its way is clear, the obstacle is one that has been
// promised to another train.
data Cause { obstacle: Obstacle, until: Int, is_way_clear: Bool }

// Why a train isn't yet on a leg, at a time before the last obstacle to it has gone.
fn cause_at(box: SignalBox, leg: Leg, last: Obstacle, time: Int) -> Cause {
  // A train that's in the way on several pieces of track is named once, for the last of them.
  in_the_way = box.obstacles_at(leg, time)
  if in_the_way.chunks_by(obstacle => obstacle.hold.train).first()?.last() is some(obstacle) {
    return Cause { obstacle, until: obstacle.hold.until, is_way_clear: false }
  }

  next = box.next_obstacle(leg, after: time, before: last.hold.until)
    else return Cause { obstacle: last, until: last.hold.until, is_way_clear: true }

  // Once a place is full, the wait is for whichever train leaves it first.
  until = if next.piece is :track_at(_) { next.hold.from } else { next.hold.until }
  Cause { obstacle: next, until, is_way_clear: true }
}

// Splits the wait before a move among the trains that caused it.
pub fn before(railway: Railway, plan: Plan, move: Move) -> List<Wait> {
  last = move.last_obstacle else return []
  var waits = List<Wait>(), now = move.wanted
  while now < last.hold.until {
    cause = cause_at(plan.box, move.leg, last, now)
    now = cause.until
    wait = Wait {
      until: if now < last.hold.until { now } else { move.start.time },
      for_train: cause.obstacle.hold.train,
      text: headline(railway, plan, move, cause),
      note: reasons(railway, move, cause.obstacle.hold.train).join(" "),
    }

    // A caption stays up while the other train goes on from one section to the next.
    if waits.last()?.text == wait.text and waits.last()?.note == wait.note { _ = waits.pop() }
    waits.push(wait)
  }

  waits
}

fn headline(railway: Railway, plan: Plan, move: Move, cause: Cause) -> Text {
  obstacle = cause.obstacle
  other = move_behind(plan, obstacle)
  here = move.leg.from
  is_in_shed =
    move.leg.beginning is :from_shed and cause.until <= plan.brought_out_at(move.leg.train)
  waits = if is_in_shed { "Waits in the shed" } else { "Waits" }
  start = "{waits} at {railway.places[here].name} for {railway.trains[other.leg.train].name} to"
  match obstacle.piece {
    :track_at(place) if cause.is_way_clear => {
      "{start} use a track at {railway.places[place].name} first."
    }
    :track_at(place) if place == here => "{start} free a platform."
    :track_at(place) => "{start} free a track at {railway.places[place].name}."
    :section(_) if other.leg.is_up() != move.leg.is_up() => {
      "{start} come {other.leg.way(railway)} the single line."
    }
    :section(_) if obstacle.hold.from < move.wanted or is_ahead(other.leg, move.leg) => {
      "{start} clear the single line ahead."
    }
    :section(_) if is_overtaking(plan, other, move) => "{start} overtake."
    :section(_) => "{start} go first."
  }
}

// Whether `other`, which is going the same way, begins further on than `leg` does.
fn is_ahead(other: Leg, leg: Leg) -> Bool {
  if leg.is_up() { other.from > leg.from } else { other.from < leg.from }
}

// Whether `other`, which is going the same way, is on a run that followed this train into its
// place.
fn is_overtaking(plan: Plan, other: Move, move: Move) -> Bool {
  own = move.leg.train
  previous = plan.moves[own].last_where(it => it.start.time < move.start.time)
  here_since = previous?.start.reserved else plan.brought_out_at(own)
  plan.moves[other.leg.train].any(it => {
    it.leg.run == other.leg.run
      and it.start.reserved > here_since
      and it.leg.places_ahead().has(move.leg.from)
  })
}

fn reasons(railway: Railway, move: Move, other_index: Size) -> List<Text> {
  train = railway.trains[move.leg.train]
  other = railway.trains[other_index]
  var found = List<Text>()
  if move.deferrals.gave_way_to.has(other_index) {
    why = if other.priority > train.priority {
      "{other.name} has priority"
    } else {
      "that loses less time"
    }

    found.push("It gives way, as {why}.")
  }

  ahead = move.leg.places_ahead()
  if ahead.size > 1 {
    short = railway.places[ahead[0]]
    found.push(
      "At {train.length} m it's too long for {short.name} ({short.length} m), "
        + "so it needs the line to {railway.places[move.leg.to].name}."
    )
  }

  if move.deferrals.could_jam { found.push("Going sooner could jam the line.") }
  found
}
