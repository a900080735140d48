// Plans the day. Each pass only chooses an order for the trains' legs. A train then starts as soon
// as those before it have cleared its way, so it never waits unless another has, or has been
// promised, track that it needs.
//
// The first plan chooses as it goes. It's cautious about jams and only estimates who should give
// way, so it can hold a train for nothing. The later passes mend that.
import ./clash
import ./day { Yield }
import ./draft { Draft }
import ./needless
import ./obstacles { Obstacle }
import ./pace
import ./priority
import ./protection
import ./railway { Railway }
import ./replan
import ./route { Leg }
import ./rules
import ./running_order { Step }
import ./signal_box { SignalBox }
import ./timing { Arrival, Start }

// Why a train was passed over for its next leg, when it could have had the track.
pub data Deferrals {
  yields: List<Yield> = [],
  gave_way_at: Int? = none,      // when it would have gone, but for the first of those
  could_jam_at: List<Int> = [],  // when it would have gone, but for fear of a jam
}

// A leg as it's run.
pub data Move {
  leg: Leg,
  wanted: Int,  // when it would have been reserved if nothing were in the way
  start: Start,
  arrival: Arrival,
  tracks: List<Size>,  // the track used at each place, from leg.from to leg.to
  last_obstacle: Obstacle?,
  deferrals: Deferrals,
}

// `moves` has a list for each train, in the order that it makes them.
pub data Plan { moves: List<List<Move>>, box: SignalBox }

// When a train that makes any move comes out of the shed onto its first platform.
pub fn Plan.brought_out_at(self, train: Size) -> Int {
  first = @moves[train][0]
  holds = @box.places[first.leg.from][first.tracks[0]].ledger.holds
  (holds.first_where(hold => hold.train == train) else panic("it held its first track")).from
}

pub fn plan_day(railway: Railway) -> Plan {
  // Each train makes every run that it fits, and no other, and stands at each booked stop.
  claim result.moves.size == railway.trains.size
  claim every train, moves in result.moves {
    route.is_route_of(railway, train, moves.map(move => move.leg))
      and rules.keeps_time(railway, moves)
  }

  // Each move is timed at the lowest of its run's speed and the limits that it's in. That's never
  // above its train's speed that way.
  claim every train, moves in result.moves {
    every move in moves {
      route.has_its_speed(railway, move.leg)
        and move.leg.speed <= railway.trains[train].speed(move.leg.way(railway))
        and pace.is_pace_of(
          railway,
          railway.trains[train],
          move.leg.speed,
          move.leg.from,
          move.leg.to,
          move.leg.pace.value,
        )
    }
  }

  // No train leaves early, or before it has reserved its way to a place that's long enough for it.
  claim every moves in result.moves {
    every move in moves {
      route.is_not_early(railway, move.leg, move.start.time)
        and route.ends_where_it_fits(railway, move.leg)
        and move.start.reserved <= move.start.time
    }
  }

  // Each train holds all the track that it's on or heading for, from the shed and back to it.
  claim protection.is_box_of(result.box, railway)
  claim every moves in result.moves {
    rules.is_protected(railway, result.box, moves)
      and if moves.last() is some(last) { rules.is_put_away(railway, result.box, last) }
  }

  // The harm that all this is for: two trains are never on one section of single line together.
  claim rules.no_trains_meet(railway, result.moves)

  routes = route.routes_of(railway)
  first = first_plan(railway, routes)

  if clash.is_as_wished(railway, first) {
    // No train is held, so there's nothing to mend. Any other order could only change their tracks.
    first
  } else if clash.order_as_wished(railway, routes) is some(order) {
    // No train need be held. Ending waits one train at a time mightn't find that, as two can be
    // waiting on each other.
    plan_in_order(railway, routes, order)
  } else {
    // There's a clash, so the first plan's choices stand, but no wait may be needless. Going on to
    // the next stop changes the day least, so those waits have first claim to any free track.
    nearest = needless.end_at_next_stop(railway, routes, first)
    settled = needless.end_at_any_stop(railway, routes, nearest)
    replan.with_reasons(railway, first, settled)
  }
}

// Plans the day by choosing as it goes. The earliest train that can't jam the line is sent next,
// unless it seems better that it gives way.
pub fn first_plan(railway: Railway, routes: [List<Leg>]) -> Plan {
  proved require route.are_routes_of(railway, routes)

  claim rules.is_safe_plan(railway, result)

  var draft = Draft(railway, routes), deferrals = List.filled(routes.size, Deferrals {})
  loop {
    invariant rules.is_safe_so_far(railway, routes, draft)

    turn = draft.today.next_turn(railway, routes) else break
    for refused in turn.could_jam {
      deferrals[refused.leg.train].could_jam_at.push_unique(refused.start.reserved)
    }

    train = turn.offer.leg.train
    edit deferred = deferrals[train]
    if not draft.today.is_giving_way(train)
        and priority.best_yield(railway, routes, draft.today, turn) is some(yield) {
      draft.give_way(train, yield)
      deferred.yields.push(yield)
      deferred.gave_way_at = deferred.gave_way_at else turn.offer.start.reserved
    } else {
      draft.send(railway, routes, turn, replace(edit deferred, Deferrals {}))
    }
  }

  draft.finish(railway, routes)
}

// Plans the day with no choices, in an order that has every step and leaves room for each.
pub fn plan_in_order(railway: Railway, routes: [List<Leg>], order: [Step]) -> Plan {
  proved require route.are_routes_of(railway, routes)

  claim rules.is_safe_plan(railway, result)

  var draft = Draft(railway, routes)
  for step in order {
    match step {
      :bring_out(train) => draft.bring_out(railway, routes, train)
      :send(train) => {
        turn = draft.today.turn_of(railway, routes, train)
        draft.send(railway, routes, turn, Deferrals {})
      }
    }
  }

  draft.finish(railway, routes)
}
