// Plans the day, by choosing again and again which train takes its next leg.
//
// This only chooses an order. Each train then starts as soon as the trains before it have cleared
// its way, so a train never waits unless another is using track that it needs.
import ./day { Day, Offer }
import ./priority
import ./railway { Railway }
import ./route { Leg }
import ./signal_box { Obstacle, SignalBox, Start }
import ./timing { Arrival }

// Why a train was passed over for its next leg, when it could have had the track.
pub data Deferrals { gave_way_to: List<Size> = [], could_jam: Bool = false }

// A leg as it's run.
pub data Move {
  leg: Leg,
  wanted: Int,  // when it would have been reserved if nothing were in the way
  start: Start,
  arrival: Arrival,
  tracks: List<Size>,  // the track used at each place, from leg.from to leg.to
  obstacles: List<Obstacle>,
  deferrals: Deferrals,
}

// `moves` has a list for each train, in the order that it makes them.
pub data Plan { moves: List<List<Move>>, box: SignalBox }

// When a train that makes any move comes out of the shed onto its first platform.
pub fn Plan.brought_out_at(self, train: Size) -> Int {
  first = @moves[train][0]
  holds = @box.places[first.leg.from][first.tracks[0]].ledger.holds
  (holds.first_where(hold => hold.train == train) else panic("it held its first track")).from
}

pub fn plan_day(railway: Railway) -> Plan {
  claim every moves in result.moves {
    every move in moves {
      route.is_not_early(railway, move.leg, move.start.time)
        and route.ends_where_it_fits(railway, move.leg)
        and move.start.reserved <= move.start.time
        and signal_box.has_reserved(result.box, move.leg, move.start.reserved)
    }
  }

  routes = List.filled_by(railway.trains.size, train => route.legs_of(railway, train))
  var today = Day(railway), moves = railway.trains.map(_ => List<Move>())
  var deferrals = List.filled(railway.trains.size, Deferrals {})
  loop {
    turn = today.next_turn(railway, routes) else break
    Offer { leg, start, wanted } = turn.offer
    for train in turn.could_jam { deferrals[train].could_jam = true }
    if not today.is_giving_way(leg.train)
        and priority.best_yield(railway, routes, today, turn) is some(order) {
      today.give_way(leg.train, order)
      deferrals[leg.train].gave_way_to.push_unique(order.rival)
      continue
    }

    obstacles = today.box.obstacles(leg, wanted)
    tracks = today.send(railway, routes, turn)
    moves[leg.train].push(Move {
      leg,
      wanted,
      start,
      arrival: timing.arrival_of(railway, leg, start),
      tracks,
      obstacles,
      deferrals: replace(edit deferrals[leg.train], Deferrals {}),
    })
  }

  Plan { moves, box: today.box }
}
