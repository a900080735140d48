// Plans the day, by choosing again and again which train takes its next leg.
//
// This only chooses an order. Each train then starts as soon as the trains before it have cleared
// its way, so a train never waits unless another is using track that it needs.
import ./day { Day, Offer }
import ./priority
import ./protection
import ./railway { Railway }
import ./route { Leg }
import ./signal_box { Obstacle, SignalBox, Start }
import ./timing { Arrival }

// Why a train was passed over for its next leg, when it could have had the track.
pub data Deferrals { gave_way_to: List<Size> = [], could_jam: Bool = false }

// A leg as it's run.
pub data Move {
  leg: Leg,
  wanted: Int,  // when it would have been reserved if nothing were in the way
  start: Start,
  arrival: Arrival,
  tracks: List<Size>,  // the track used at each place, from leg.from to leg.to
  obstacles: List<Obstacle>,
  deferrals: Deferrals,
}

// `moves` has a list for each train, in the order that it makes them.
pub data Plan { moves: List<List<Move>>, box: SignalBox }

// When a train that makes any move comes out of the shed onto its first platform.
pub fn Plan.brought_out_at(self, train: Size) -> Int {
  first = @moves[train][0]
  holds = @box.places[first.leg.from][first.tracks[0]].ledger.holds
  (holds.first_where(hold => hold.train == train) else panic("it held its first track")).from
}

// Whether each move takes its time, and begins where and when the one before it allows.
spec fn keeps_time(railway: Railway, moves: [Move]) -> Bool {
  every index, move in moves {
    timing.takes_its_time(railway, move.leg, move.start, move.arrival)
      and timing.can_follow(railway.timings, moves.get(index - 1)?.arrival, move.leg, move.start)
  }
}

// Whether the moves are the first of these legs, in order.
spec fn begins_route(moves: [Move], legs: [Leg]) -> Bool {
  moves.size <= legs.size and every index, move in moves { move.leg == legs[index] }
}

pub fn plan_day(railway: Railway) -> Plan {
  // Each train makes every run that it fits, and no other, and stands at each booked stop.
  claim result.moves.size == railway.trains.size
  claim every train, moves in result.moves {
    route.is_route_of(railway, train, moves.map(move => move.leg)) and keeps_time(railway, moves)
  }

  // No train leaves early, or without a reserved place to stop that's long enough for it.
  claim every moves in result.moves {
    every move in moves {
      route.is_not_early(railway, move.leg, move.start.time)
        and route.ends_where_it_fits(railway, move.leg)
        and move.start.reserved <= move.start.time
        and signal_box.has_reserved(result.box, move.leg, move.start.reserved)
        and protection.has_line(result.box, railway, move.leg, move.start)
    }
  }

  routes = List.filled_by(railway.trains.size, train => route.legs_of(railway, train))
  var today = Day(railway), moves = railway.trains.map(_ => List<Move>())
  var deferrals = List.filled(railway.trains.size, Deferrals {})
  loop {
    invariant moves.size == routes.size
      and today.arrivals.size == routes.size
      and today.traffic.legs_done.size == routes.size
    invariant every train, made in moves {
      made.size == today.traffic.legs_done[train] and today.arrivals[train] == made.last()?.arrival
    }

    invariant every train, made in moves { begins_route(made, routes[train]) }
    invariant every made in moves { keeps_time(railway, made) }
    invariant every made in moves {
      every move in made {
        (move.leg.wished else 0) <= move.start.time
          and move.start.reserved <= move.start.time
          and signal_box.has_reserved(today.box, move.leg, move.start.reserved)
          and protection.has_line(today.box, railway, move.leg, move.start)
      }
    }

    turn = today.next_turn(railway, routes) else break
    Offer { leg, start, wanted } = turn.offer
    for train in turn.could_jam { deferrals[train].could_jam = true }
    if not today.is_giving_way(leg.train)
        and priority.best_yield(railway, routes, today, turn) is some(order) {
      today.give_way(leg.train, order)
      deferrals[leg.train].gave_way_to.push_unique(order.rival)
      continue
    }

    obstacles = today.box.obstacles(leg, wanted)
    tracks = today.send(railway, routes, turn)
    moves[leg.train].push(Move {
      leg,
      wanted,
      start,
      arrival: timing.arrival_of(railway, leg, start),
      tracks,
      obstacles,
      deferrals: replace(edit deferrals[leg.train], Deferrals {}),
    })
  }

  prove every train, made in moves { made.map(move => move.leg) == routes[train] }
  Plan { moves, box: today.box }
}
