// Plans the day, by choosing again and again which train takes its next leg.
//
// This only chooses an order. Each train then starts as soon as the trains before it have cleared
// its way, so a train never waits unless another is using track that it needs.
import ./gridlock { Traffic }
import ./priority
import ./railway { Railway }
import ./route { Leg }
import ./signal_box { Obstacle, SignalBox, Start }
import ./timing { Arrival }

// Why a train was passed over for its next leg, when it could have had the track.
pub data Deferrals { gave_way_to: List<Size> = [], could_jam: Bool = false }

// A leg as it's run.
pub data Move {
  leg: Leg,
  start: Start,
  arrival: Arrival,
  tracks: List<Size>,  // the track used at each place, from leg.from to leg.to
  obstacles: List<Obstacle>,
  deferrals: Deferrals,
}

// `moves` has a list for each train, in the order that it makes them.
pub data Plan { moves: List<List<Move>>, box: SignalBox }

// When a train that makes any move comes out of the shed onto its first platform.
pub fn Plan.brought_out_at(self, train: Size) -> Int {
  first = @moves[train][0]
  holds = @box.places[first.leg.from][first.tracks[0]].ledger.holds
  (holds.first_where(hold => hold.train == train) else panic("it held its first track")).from
}

// A train's next leg, the soonest that it could start, and when it would have liked to reserve it.
data Offer { leg: Leg, start: Start, wanted: Int }

// An offer that can't jam the line, with the traffic that it would leave.
data Choice { offer: Offer, turn: Int, traffic: Traffic }

type Dispatcher {
  routes: List<List<Leg>>,
  plan: Plan,
  traffic: Traffic,
  deferrals: List<Deferrals>,  // by train
}

pub fn plan_day(railway: Railway) -> Plan {
  routes = List.filled_by(railway.trains.size, train => route.legs_of(railway, train))
  leg_count = routes.sum(legs => legs.size)
  var dispatcher = Dispatcher {
    routes,
    plan: Plan { moves: railway.trains.map(_ => List<Move>()), box: SignalBox(railway) },
    traffic: Traffic(railway),
    deferrals: List.filled(railway.trains.size, Deferrals {}),
  }

  for _ in 0..leg_count {
    choice = dispatcher.choose(railway)
    dispatcher.traffic = choice.traffic
    dispatcher.send(railway, choice.offer)
  }

  dispatcher.plan
}

fn Dispatcher.offer(self, railway: Railway, train: Size) -> Offer? {
  moves = @plan.moves[train]
  leg = try @routes[train].get(moves.size)
  clear_at = try @plan.box.clear_at(leg)
  previous = moves.last()?.arrival
  Offer {
    leg,
    start: timing.start_of(railway.timings, leg, previous, clear_at),
    wanted: timing.unhindered_start(railway.timings, leg, previous).reserved,
  }
}

// A train that gives way takes its turn just after its rival is due. If the rival is held up in the
// meantime, the train goes after all, so giving way can never stall the line.
fn Dispatcher.turn_of(edit self, railway: Railway, offer: Offer, offers: [Offer]) -> Int {
  var turn = offer.start.reserved
  for rival in offers {
    train = rival.leg.train
    if train == offer.leg.train { continue }
    legs = @routes[train][@plan.moves[train].size..]
    due = priority.gives_way_until(railway, offer.leg, offer.start, legs, rival.start) else continue
    turn = max(turn, due + 1)
    @deferrals[offer.leg.train].gave_way_to.push_unique(train)
  }

  turn
}

// Chooses the offer with the earliest turn that can't jam the line. A tie goes to the higher
// priority, then to the train that has waited longer, and then to the one that's listed first.
fn Dispatcher.choose(edit self, railway: Railway) -> Choice {
  var offers = List<Offer>()
  for train in 0..railway.trains.size {
    if @offer(railway, train) is some(offer) { offers.push(offer) }
  }

  offers.sort_by(
    offer => (offer.start.reserved, -railway.trains[offer.leg.train].priority, offer.wanted)
  )
  var best: Choice? = none
  for offer in offers {
    turn_to_beat = best?.turn else Int.max_value()
    if offer.start.reserved >= turn_to_beat { break }
    turn = @turn_of(railway, offer, offers)
    if turn >= turn_to_beat { continue }
    if @traffic.after_leg(@routes, offer.leg.train) is some(traffic) {
      best = Choice { offer, turn, traffic }
    } else {
      @deferrals[offer.leg.train].could_jam = true
    }
  }

  best else panic("the traffic always has a way out")
}

fn Dispatcher.send(edit self, railway: Railway, offer: Offer) {
  Offer { leg, start, wanted } = offer
  obstacles = @plan.box.obstacles(leg, wanted)
  tracks = @plan.box.reserve(railway, leg, start)
  arrival = timing.arrival_of(railway, leg, start)
  deferrals = replace(edit @deferrals[leg.train], Deferrals {})
  @plan.moves[leg.train].push(Move { leg, start, arrival, tracks, obstacles, deferrals })
  if @plan.moves[leg.train].size == @routes[leg.train].size {
    put_away = timing.put_away_at(railway.timings, arrival)
    @plan.box.leave_track(leg.to, leg.train, put_away + railway.timings.margin)
  }
}
