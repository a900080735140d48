// A plan while it's being made. However the next train is chosen, it's sent through here, so each
// step is proved safe just once.
import ./day { Day, Offer, Turn, Yield }
import ./dispatch { Deferrals, Move, Plan }
import ./gridlock
import ./obstacles
import ./protection
import ./railway { Railway }
import ./route { Leg }
import ./rules { is_safe_so_far }
import ./timing

// `moves` has a list for each train, of those that it has made so far.
pub type Draft { pub readonly today: Day, pub readonly moves: List<List<Move>> }

pub fn Draft.new(railway: Railway, routes: [List<Leg>]) -> Draft {
  proved require route.are_routes_of(railway, routes)

  claim is_safe_so_far(railway, routes, result)

  Draft { today: Day(railway), moves: routes.map(_ => List<Move>()) }
}

pub fn Draft.give_way(edit self, train: Size, order: Yield) { @today.give_way(train, order) }

// Brings a train out of the shed, ahead of its first leg.
pub fn Draft.bring_out(edit self, railway: Railway, routes: [List<Leg>], train: Size) {
  proved require route.are_routes_of(railway, routes), is_safe_so_far(railway, routes, self)

  claim is_safe_so_far(railway, routes, self)

  @today.bring_out(railway, routes[train][0])
  prove every made in @moves { rules.is_protected(railway, @today.box, made) }
}

// Sends a train on its next leg, and records that as a move.
pub fn Draft.send(
  edit self,
  railway: Railway,
  routes: [List<Leg>],
  take turn: Turn,
  take deferrals: Deferrals,
) {
  proved require route.are_routes_of(railway, routes), is_safe_so_far(railway, routes, self)
  proved require day.is_safe(@today.box, turn.offer)
  proved require day.is_next(@today, railway, routes, turn.offer)
  proved require gridlock.is_one_leg_on(@today.traffic, turn.traffic, turn.offer.leg.train)

  claim is_safe_so_far(railway, routes, self)

  // The signal box has the train where this leg begins.
  Offer { leg, start, wanted } = turn.offer
  spec latest = @moves[leg.train].last()
  spec track = latest?.tracks.last() else 0
  spec since = latest?.start.reserved else start.time
  prove route.is_sound(railway, leg) and leg.from != leg.to
  prove (leg.beginning is :from_shed) == (latest is none)
  prove protection.is_ready(@today.box, railway, leg, track, since)

  spec before = @today.box  // This is kept to show that sending a train loses no hold.
  last_obstacle = obstacles.last(@today.box, leg, wanted)
  tracks = @today.send(railway, routes, turn)
  arrival = timing.arrival_of(railway, leg, start)
  move = Move { leg, wanted, start, arrival, tracks, last_obstacle, deferrals }

  // No earlier hold is lost, no other train has moved, and the new move is covered too.
  prove every made in @moves { rules.is_protected(railway, @today.box, made) } by {
    // A move that was protected stays so, as holds are only ever added.
    rules.stays_protected(railway, before, @today.box, made)
  }

  prove every train, made in @moves {
    if train != leg.train {
      rules.is_in_place(railway, @today.box, train, routes[train], made)
    }
  }

  prove rules.is_covered(railway, @today.box, latest, move)
  spec earlier = @moves[leg.train]
  @moves[leg.train].push(move)
  proof rules.protects_one_more(railway, @today.box, earlier, @moves[leg.train])
}

// The plan, once each train has been sent on all its legs.
pub fn Draft.finish(take self, railway: Railway, routes: [List<Leg>]) -> Plan {
  proved require route.are_routes_of(railway, routes), is_safe_so_far(railway, routes, self)
  require every train in 0..routes.size { @moves[train].size == routes[train].size }

  claim rules.is_safe_plan(railway, result)

  prove every train, made in @moves { rules.is_safe_day(railway, @today.box, train, made) } by {
    rules.whole_route_is_safe(railway, @today.box, train, routes[train], made)
  }

  proof rules.protection_keeps_apart(railway, @today.box, @moves)
  Plan { moves: @moves, box: @today.box }
}
