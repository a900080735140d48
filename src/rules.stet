// What's proved of each train's moves. These are terms and lemmas for claims, and never run.
import ./dispatch { Move }
import ./protection
import ./railway { Railway }
import ./route { Leg }
import ./signal_box { SignalBox }
import ./timing

// Whether each move takes its time, and begins when the one before it allows.
pub spec fn keeps_time(railway: Railway, moves: [Move]) -> Bool {
  every index, move in moves {
    timing.takes_its_time(railway, move.leg, move.start, move.arrival)
      and timing.can_follow(railway.timings, moves.get(index - 1)?.arrival, move.leg, move.start)
  }
}

// Whether the moves are the first of these legs, in order.
pub spec fn begins_route(moves: [Move], legs: [Leg]) -> Bool {
  moves.size <= legs.size and every index, move in moves { move.leg == legs[index] }
}

// Whether the train holds all that it passes over on this move, until it has left it. It leaves
// from the track that it came in on, and has held that since it reserved its way there.
pub spec fn is_covered(railway: Railway, box: SignalBox, previous: Move?, move: Move) -> Bool {
  since = previous?.start.reserved else move.start.time
  protection.has_line(box, railway, move.leg, move.start)
    and protection.has_tracks(box, railway, move.leg, move.start, move.tracks, since)
    and if previous is some(before) { move.tracks.first() == before.tracks.last() }
}

pub spec fn is_protected(railway: Railway, box: SignalBox, moves: [Move]) -> Bool {
  opaque
  every index, move in moves { is_covered(railway, box, moves.get(index - 1), move) }
}

// Whether the train holds the track at the end of its last move until it has been put away.
pub spec fn is_put_away(railway: Railway, box: SignalBox, last: Move) -> Bool {
  track = last.tracks.last() else return false
  until = last.arrival.stops_at + railway.timings.dwell + railway.timings.margin
  protection.has_track(box, last.leg.to, track, last.leg.train, last.start.reserved, until)
}

// Whether the signal box has a train where its latest move leaves it, partway through the planning.
pub spec fn is_in_place(
  railway: Railway,
  box: SignalBox,
  train: Int,
  latest: Move?,
  is_done: Bool,
) -> Bool {
  last = latest else return protection.is_in_shed(box, train)
  if is_done { return is_put_away(railway, box, last) }
  track = last.tracks.last() else return false
  protection.stands_on(box, train, last.leg.to, track, last.start.reserved)
}

// Whether, on each section that both moves cross, one train has been gone for a margin by the time
// that the other sets off. This looks only at where and when they go, and not at what they hold.
pub spec fn are_apart(railway: Railway, a: Move, b: Move) -> Bool {
  every section in min(a.leg.from, a.leg.to)..max(a.leg.from, a.leg.to) {
    if min(b.leg.from, b.leg.to) <= section < max(b.leg.from, b.leg.to) {
      protection.section_freed_at(railway, a.leg, a.start, section) <= b.start.time
        or protection.section_freed_at(railway, b.leg, b.start, section) <= a.start.time
    }
  }
}

pub spec fn no_trains_meet(railway: Railway, moves: [List<Move>]) -> Bool {
  every one in moves, other in moves {
    every a in one, b in other {
      if a.leg.train != b.leg.train { are_apart(railway, a, b) }
    }
  }
}

pub proof fn protection_keeps_apart(railway: Railway, box: SignalBox, moves: [List<Move>]) {
  require every made in moves { is_protected(railway, box, made) }
  require every made in moves {
    every move in made { move.start.reserved <= move.start.time }
  }

  claim no_trains_meet(railway, moves)
}

pub proof fn stays_protected(railway: Railway, before: SignalBox, after: SignalBox, moves: [Move]) {
  require protection.keeps_holds(before, after), is_protected(railway, before, moves)

  claim is_protected(railway, after, moves)
}

pub proof fn protects_one_more(railway: Railway, box: SignalBox, moves: [Move], longer: [Move]) {
  require longer.size == moves.size + 1,
    every index, move in moves { identical(longer[index], move) }
  require is_protected(railway, box, moves),
    is_covered(railway, box, moves.last(), longer[moves.size])

  claim is_protected(railway, box, longer)
}
