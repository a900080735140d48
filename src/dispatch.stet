// Plans the day, by choosing again and again which train takes its next leg.
//
// This only chooses an order. Each train then starts as soon as the trains before it have cleared
// its way, so a train never waits unless another has, or has been promised, track that it needs.
// If the finished day has a needless wait, that train moves up the order and all are sent again. A
// timetable that has no clash needs no choices, and is run as wished.
import ./clash
import ./day { Day, Offer, Yield }
import ./needless
import ./obstacles { Obstacle }
import ./pace
import ./priority
import ./protection
import ./railway { Railway }
import ./replan
import ./route { Leg }
import ./rules
import ./running_order { Step }
import ./signal_box { SignalBox }
import ./timing { Arrival, Start }

// Why a train was passed over for its next leg, when it could have had the track.
pub data Deferrals {
  yields: List<Yield> = [],
  gave_way_at: Int? = none,      // when it would have gone, but for the first of those
  could_jam_at: List<Int> = [],  // when it would have gone, but for fear of a jam
}

// A leg as it's run.
pub data Move {
  leg: Leg,
  wanted: Int,  // when it would have been reserved if nothing were in the way
  start: Start,
  arrival: Arrival,
  tracks: List<Size>,  // the track used at each place, from leg.from to leg.to
  last_obstacle: Obstacle?,
  deferrals: Deferrals,
}

// `moves` has a list for each train, in the order that it makes them.
pub data Plan { moves: List<List<Move>>, box: SignalBox }

// When a train that makes any move comes out of the shed onto its first platform.
pub fn Plan.brought_out_at(self, train: Size) -> Int {
  first = @moves[train][0]
  holds = @box.places[first.leg.from][first.tracks[0]].ledger.holds
  (holds.first_where(hold => hold.train == train) else panic("it held its first track")).from
}

pub fn plan_day(railway: Railway) -> Plan {
  // Each train makes every run that it fits, and no other, and stands at each booked stop.
  claim result.moves.size == railway.trains.size
  claim every train, moves in result.moves {
    route.is_route_of(railway, train, moves.map(move => move.leg))
      and rules.keeps_time(railway, moves)
  }

  // Each move is timed at the lowest of its run's speed and the limits that it's in. That's never
  // above its train's speed that way.
  claim every train, moves in result.moves {
    every move in moves {
      route.has_its_speed(railway, move.leg)
        and move.leg.speed <= railway.trains[train].speed(move.leg.way(railway))
        and pace.is_pace_of(
          railway,
          railway.trains[train],
          move.leg.speed,
          move.leg.from,
          move.leg.to,
          move.leg.pace.value,
        )
    }
  }

  // No train leaves early, or before it has reserved its way to a place that's long enough for it.
  claim every moves in result.moves {
    every move in moves {
      route.is_not_early(railway, move.leg, move.start.time)
        and route.ends_where_it_fits(railway, move.leg)
        and move.start.reserved <= move.start.time
    }
  }

  // Each train holds all the track that it's on or heading for, from the shed and back to it.
  claim protection.is_box_of(result.box, railway)
  claim every moves in result.moves {
    rules.is_protected(railway, result.box, moves)
      and if moves.last() is some(last) { rules.is_put_away(railway, result.box, last) }
  }

  // The harm that all this is for: two trains are never on one section of single line together.
  claim rules.no_trains_meet(railway, result.moves)

  routes = route.routes_of(railway)
  first = send_trains(railway, routes, order: [])

  // A first plan that's as wished is kept, so that its picture has each train on the same tracks.
  if clash.is_as_wished(railway, first) { return first }
  if clash.order_as_wished(railway, routes) is some(order) {
    return send_trains(railway, routes, order)
  }

  plan =
    needless.end_at_any_stop(railway, routes, needless.end_at_next_stop(railway, routes, first))
  if plan == first { plan } else { with_reasons(railway, first, plan) }
}

// Says why trains are passed over in a plan that was made from `first`.
fn with_reasons(railway: Railway, first: Plan, plan: Plan) -> Plan {
  claim if rules.is_safe_plan(railway, plan) { rules.is_safe_plan(railway, result) }

  routes = plan.moves.map(made => made.map(move => move.leg))
  moves = List.filled_by(plan.moves.size, train => {
    List.filled_by(plan.moves[train].size, index => Move {
      ..plan.moves[train][index],
      deferrals: replan.deferrals_of(railway, routes, first, plan, train, index),
    })
  })

  proof rules.reasons_change_nothing(railway, plan, Plan { moves, box: plan.box })
  Plan { moves, box: plan.box }
}

// Sends every train on all its legs. If the order is empty, it chooses one as it goes.
pub fn send_trains(railway: Railway, routes: [List<Leg>], order: [Step]) -> Plan {
  proved require route.are_routes_of(railway, routes)

  claim rules.is_safe_plan(railway, result)

  var today = Day(railway), moves = railway.trains.map(_ => List<Move>())
  var deferrals = List.filled(railway.trains.size, Deferrals {}), steps_done = 0
  loop {
    invariant moves.size == routes.size
      and today.arrivals.size == routes.size
      and today.traffic.legs_done.size == routes.size
    invariant every train, made in moves {
      made.size == today.traffic.legs_done[train] and today.arrivals[train] == made.last()?.arrival
    }

    invariant protection.is_box_of(today.box, railway)
    invariant every train, made in moves { rules.begins_route(made, routes[train]) }
    invariant every made in moves { rules.keeps_time(railway, made) }
    invariant every made in moves {
      every move in made {
        (move.leg.wished else 0) <= move.start.time and move.start.reserved <= move.start.time
      }
    }

    invariant every made in moves { rules.is_protected(railway, today.box, made) }
    invariant every train, made in moves {
      rules.is_in_place(railway, today.box, train, routes[train], made)
    }

    step = order.get(steps_done)
    if step is not none { steps_done += 1 }
    turn = match step {
      some(:bring_out(train)) => {
        spec before = today.box
        today.bring_out(railway, routes[train][0])
        prove every made in moves { rules.is_protected(railway, today.box, made) } by {
          rules.stays_protected(railway, before, today.box, made)
        }

        prove every other, made in moves {
          if other != train {
            rules.is_in_place(railway, today.box, other, routes[other], made)
          }
        }

        continue
      }
      some(:send(train)) => today.turn_of(railway, routes, train)
      none => today.next_turn(railway, routes) else break
    }

    Offer { leg, start, wanted } = turn.offer
    for refused in turn.could_jam {
      deferrals[refused.leg.train].could_jam_at.push_unique(refused.start.reserved)
    }

    if step is none
        and not today.is_giving_way(leg.train)
        and priority.best_yield(railway, routes, today, turn) is some(yield) {
      today.give_way(leg.train, yield)
      edit deferred = deferrals[leg.train]
      deferred.yields.push(yield)
      deferred.gave_way_at = deferred.gave_way_at else start.reserved
      continue
    }

    // The signal box has the train where this leg begins.
    spec before = today.box
    spec latest = moves[leg.train].last()
    spec track = latest?.tracks.last() else 0
    spec since = latest?.start.reserved else start.time
    prove route.is_sound(railway, leg) and leg.from != leg.to
    prove (leg.beginning is :from_shed) == (latest is none)
    prove protection.is_ready(today.box, railway, leg, track, since)
    last_obstacle = obstacles.last(today.box, leg, wanted)
    tracks = today.send(railway, routes, turn)
    move = Move {
      leg,
      wanted,
      start,
      arrival: timing.arrival_of(railway, leg, start),
      tracks,
      last_obstacle,
      deferrals: replace(edit deferrals[leg.train], Deferrals {}),
    }

    // No earlier hold is lost, no other train has moved, and the new move is covered too.
    prove every made in moves { rules.is_protected(railway, today.box, made) } by {
      rules.stays_protected(railway, before, today.box, made)
    }

    prove every train, made in moves {
      if train != leg.train {
        rules.is_in_place(railway, today.box, train, routes[train], made)
      }
    }

    prove rules.is_covered(railway, today.box, latest, move)
    spec earlier = moves[leg.train]
    moves[leg.train].push(move)
    proof rules.protects_one_more(railway, today.box, earlier, moves[leg.train])
  }

  prove every train, made in moves { made.map(move => move.leg) == routes[train] }
  prove every train, made in moves { rules.is_safe_day(railway, today.box, train, made) } by {
    rules.whole_route_is_safe(railway, today.box, train, routes[train], made)
  }

  proof rules.protection_keeps_apart(railway, today.box, moves)
  Plan { moves, box: today.box }
}
