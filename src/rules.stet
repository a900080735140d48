// What's proved of each train's moves. These are terms and lemmas for claims, and never run.
import ./dispatch { Move, Plan }
import ./draft { Draft }
import ./protection
import ./railway { Railway }
import ./route { Leg }
import ./signal_box { SignalBox }
import ./timing

// Whether each move takes its time, and begins when the one before it allows.
pub spec fn keeps_time(railway: Railway, moves: [Move]) -> Bool {
  every index, move in moves {
    timing.takes_its_time(railway, move.leg, move.start, move.arrival)
      and timing.can_follow(railway.timings, moves.get(index - 1)?.arrival, move.leg, move.start)
  }
}

// Whether the moves are the first of these legs, in order.
pub spec fn begins_route(moves: [Move], legs: [Leg]) -> Bool {
  moves.size <= legs.size and every index, move in moves { move.leg == legs[index] }
}

// Whether the train holds all that it passes over on this move, until it has left it. It leaves
// from the track that it came in on, and has held that since it reserved its way there.
pub spec fn is_covered(railway: Railway, box: SignalBox, previous: Move?, move: Move) -> Bool {
  since = previous?.start.reserved else move.start.time
  protection.has_line(box, railway, move.leg, move.start)
    and protection.has_tracks(box, railway, move.leg, move.start, move.tracks, since)
    and if previous is some(before) { move.tracks.first() == before.tracks.last() }
}

pub spec fn is_protected(railway: Railway, box: SignalBox, moves: [Move]) -> Bool {
  opaque
  every index, move in moves { is_covered(railway, box, moves.get(index - 1), move) }
}

// Whether the train holds the track at the end of its last move until it has been put away.
pub spec fn is_put_away(railway: Railway, box: SignalBox, last: Move) -> Bool {
  track = last.tracks.last() else return false
  until = last.arrival.stops_at + railway.timings.dwell + railway.timings.margin
  protection.has_track(box, last.leg.to, track, last.leg.train, last.start.reserved, until)
}

// Whether the signal box has a train where its latest move leaves it, partway through the planning.
pub spec fn is_in_place(
  railway: Railway,
  box: SignalBox,
  train: Int,
  legs: [Leg],
  made: [Move],
) -> Bool {
  last =
    made.last() else return legs.size == 0 or protection.is_yet_to_start(box, train, legs[0].from)
  if made.size == legs.size { return is_put_away(railway, box, last) }
  track = last.tracks.last() else return false
  protection.stands_on(box, train, last.leg.to, track, last.start.reserved)
}

// What holds after each step of planning: the moves so far are safe, and the day agrees with them.
pub spec fn is_safe_so_far(railway: Railway, routes: [List<Leg>], draft: Draft) -> Bool {
  (today, moves) = (draft.today, draft.moves)
  moves.size == routes.size
    and today.arrivals.size == routes.size
    and today.traffic.legs_done.size == routes.size
    and protection.is_box_of(today.box, railway)
    and (every train, made in moves {
      made.size == today.traffic.legs_done[train] and today.arrivals[train] == made.last()?.arrival
    })
    and (every train, made in moves { begins_route(made, routes[train]) })
    and (every made in moves { keeps_time(railway, made) })
    and (every made in moves {
      every move in made {
        (move.leg.wished else 0) <= move.start.time and move.start.reserved <= move.start.time
      }
    })
    and (every made in moves { is_protected(railway, today.box, made) })
    and every train, made in moves { is_in_place(railway, today.box, train, routes[train], made) }
}

// Whether, on each section that both moves cross, one train has been gone for a margin by the time
// that the other sets off. This looks only at where and when they go, and not at what they hold.
pub spec fn are_apart(railway: Railway, a: Move, b: Move) -> Bool {
  every section in min(a.leg.from, a.leg.to)..max(a.leg.from, a.leg.to) {
    if min(b.leg.from, b.leg.to) <= section < max(b.leg.from, b.leg.to) {
      protection.section_freed_at(railway, a.leg, a.start, section) <= b.start.time
        or protection.section_freed_at(railway, b.leg, b.start, section) <= a.start.time
    }
  }
}

pub spec fn no_trains_meet(railway: Railway, moves: [List<Move>]) -> Bool {
  every one in moves, other in moves {
    every a in one, b in other {
      if a.leg.train != b.leg.train { are_apart(railway, a, b) }
    }
  }
}

// All that's claimed of a finished day. `plan_day` says what each part means.
pub spec fn is_safe_plan(railway: Railway, plan: Plan) -> Bool {
  plan.moves.size == railway.trains.size
    and protection.is_box_of(plan.box, railway)
    and no_trains_meet(railway, plan.moves)
    and every train, moves in plan.moves { is_safe_day(railway, plan.box, train, moves) }
}

pub spec fn is_safe_day(railway: Railway, box: SignalBox, train: Int, moves: [Move]) -> Bool {
  route.is_route_of(railway, train, moves.map(move => move.leg))
    and keeps_time(railway, moves)
    and is_protected(railway, box, moves)
    and (if moves.last() is some(last) { is_put_away(railway, box, last) })
    and every move in moves {
      route.is_not_early(railway, move.leg, move.start.time)
        and route.ends_where_it_fits(railway, move.leg)
        and move.start.reserved <= move.start.time
    }
}

pub proof fn whole_route_is_safe(
  railway: Railway,
  box: SignalBox,
  train: Int,
  legs: [Leg],
  moves: [Move],
) {
  require route.is_route_of(railway, train, legs), moves.map(move => move.leg) == legs
  require keeps_time(railway, moves), is_protected(railway, box, moves)
  require is_in_place(railway, box, train, legs, moves)
  require every move in moves {
    (move.leg.wished else 0) <= move.start.time and move.start.reserved <= move.start.time
  }

  claim is_safe_day(railway, box, train, moves)

  prove route.is_route_of(railway, train, moves.map(move => move.leg))
}

// Whether two lists of moves differ only in why the train was passed over.
spec fn run_alike(a: [Move], b: [Move]) -> Bool {
  a.size == b.size and every index, move in a {
    identical(b[index], Move { ..move, deferrals: b[index].deferrals })
  }
}

pub proof fn reasons_change_nothing(railway: Railway, before: Plan, after: Plan) {
  require identical(before.box, after.box), before.moves.size == after.moves.size
  require every train, moves in before.moves { run_alike(moves, after.moves[train]) }

  claim if is_safe_plan(railway, before) { is_safe_plan(railway, after) }

  if is_safe_plan(railway, before) {
    prove every train, moves in after.moves { is_safe_day(railway, after.box, train, moves) } by {
      is_as_safe(railway, before.box, train, before.moves[train], moves)
    }

    protection_keeps_apart(railway, after.box, after.moves)
  }
}

proof fn is_as_safe(railway: Railway, box: SignalBox, train: Int, a: [Move], b: [Move]) {
  require run_alike(a, b), is_safe_day(railway, box, train, a)

  claim is_safe_day(railway, box, train, b)

  prove b.map(move => move.leg) == a.map(move => move.leg)
  prove keeps_time(railway, b)

  is_as_protected(railway, box, a, b)
}

proof fn is_as_protected(railway: Railway, box: SignalBox, a: [Move], b: [Move]) {
  require run_alike(a, b), is_protected(railway, box, a)

  claim is_protected(railway, box, b)

  prove every index, move in b { is_covered(railway, box, b.get(index - 1), move) }
}

pub proof fn protection_keeps_apart(railway: Railway, box: SignalBox, moves: [List<Move>]) {
  require every made in moves { is_protected(railway, box, made) }
  require every made in moves {
    every move in made { move.start.reserved <= move.start.time }
  }

  claim no_trains_meet(railway, moves)
}

pub proof fn stays_protected(railway: Railway, before: SignalBox, after: SignalBox, moves: [Move]) {
  require protection.keeps_holds(before, after), is_protected(railway, before, moves)

  claim is_protected(railway, after, moves)
}

pub proof fn protects_one_more(railway: Railway, box: SignalBox, moves: [Move], longer: [Move]) {
  require longer.size == moves.size + 1,
    every index, move in moves { identical(longer[index], move) }
  require is_protected(railway, box, moves),
    is_covered(railway, box, moves.last(), longer[moves.size])

  claim is_protected(railway, box, longer)
}
