// Plans the day, by choosing again and again which train takes its next leg.
//
// This only chooses an order. Each train then starts as soon as the trains before it have cleared
// its way, so a train never waits unless another is using track that it needs.
import ./gridlock { Traffic }
import ./railway { Railway }
import ./route { Leg }
import ./signal_box { SignalBox, Start }
import ./timing { Arrival }

// A leg as it's run.
pub data Move {
  leg: Leg,
  start: Start,
  arrival: Arrival,
  tracks: List<Size>,  // the track used at each place, from leg.from to leg.to
  was_held_for_jam: Bool,
}

// `moves` has a list for each train, in the order that it makes them.
pub data Plan { moves: List<List<Move>>, box: SignalBox }

// A train's next leg, and the soonest that it could start.
data Offer { leg: Leg, start: Start }

type Dispatcher {
  routes: List<List<Leg>>,
  plan: Plan,
  traffic: Traffic,
  is_held_for_jam: List<Bool>,  // by train
}

pub fn plan_day(railway: Railway) -> Plan {
  routes = List.filled_by(railway.trains.size, train => route.legs_of(railway, train))
  leg_count = routes.sum(legs => legs.size)
  var dispatcher = Dispatcher {
    routes,
    plan: Plan { moves: railway.trains.map(_ => List<Move>()), box: SignalBox(railway) },
    traffic: Traffic(railway),
    is_held_for_jam: List.filled(railway.trains.size, false),
  }

  for _ in 0..leg_count {
    (offer, traffic) = dispatcher.choose(railway)
    dispatcher.traffic = traffic
    dispatcher.send(railway, offer)
  }

  dispatcher.plan
}

fn Dispatcher.offer(self, railway: Railway, train: Size) -> Offer? {
  moves = @plan.moves[train]
  leg = try @routes[train].get(moves.size)
  clear_at = try @plan.box.clear_at(leg)
  Offer { leg, start: timing.start_of(railway.timings, leg, moves.last()?.arrival, clear_at) }
}

// Chooses the earliest offer that can't jam the line.
fn Dispatcher.choose(edit self, railway: Railway) -> (Offer, Traffic) {
  var offers = List<Offer>()
  for train in 0..railway.trains.size {
    if @offer(railway, train) is some(offer) { offers.push(offer) }
  }

  offers.sort_by(offer => offer.start.reserved)
  for offer in offers {
    if @traffic.after_leg(@routes, offer.leg.train) is some(traffic) { return (offer, traffic) }
    @is_held_for_jam[offer.leg.train] = true
  }

  panic("the traffic always has a way out")
}

fn Dispatcher.send(edit self, railway: Railway, offer: Offer) {
  Offer { leg, start } = offer
  tracks = @plan.box.reserve(railway, leg, start)
  arrival = timing.arrival_of(railway, leg, start)
  was_held_for_jam = replace(edit @is_held_for_jam[leg.train], false)
  @plan.moves[leg.train].push(Move { leg, start, arrival, tracks, was_held_for_jam })
  if @plan.moves[leg.train].size == @routes[leg.train].size {
    put_away = arrival.stops_at + railway.timings.dwell + railway.timings.margin
    @plan.box.leave_track(leg.to, leg.train, put_away)
  }
}
