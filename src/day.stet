// A day that's partly planned. Trains are sent on a leg at a time, first come first served, unless
// one has been told to give way. It's copied to try out a choice.
import ./gridlock { Traffic }
import ./protection
import ./railway { Railway }
import ./route { Leg }
import ./signal_box { SignalBox }
import ./timing { Arrival, Start }

pub type Day {
  pub readonly box: SignalBox,
  pub readonly traffic: Traffic,
  pub readonly arrivals: List<Arrival?>,  // the end of each train's latest leg
  pub readonly now: Int = 0,              // the time of the latest reservation
  yields: List<Yield?>,                   // by train
}

// An order to stay put until a rival has been sent on the leg with this index.
pub data Yield { rival: Size, leg: Size }

// A train's next leg, the soonest that it could start, and when it would have liked to reserve it.
pub data Offer { leg: Leg, start: Start, wanted: Int }

// The next train to go, the traffic that it leaves, and those passed over for fear of a jam.
pub data Turn { offer: Offer, traffic: Traffic, could_jam: List<Offer> }

pub fn Day.new(railway: Railway) -> Day {
  Day {
    box: SignalBox(railway),
    traffic: Traffic(railway),
    arrivals: List.filled(railway.trains.size, none),
    yields: List.filled(railway.trains.size, none),
  }
}

pub fn Day.give_way(edit self, train: Size, order: Yield) { @yields[train] = order }

pub fn Day.is_giving_way(self, train: Size) -> Bool {
  @yields[train] is some(order) and @traffic.legs_done[order.rival] <= order.leg
}

// Whether the offer's line is clear, and it waits for its wished-for time.
pub spec fn is_safe(box: SignalBox, offer: Offer) -> Bool {
  signal_box.is_line_clear(box, offer.leg, offer.start.reserved)
    and (if offer.leg.beginning is :from_shed {
      protection.has_platform(box, offer.leg.train, offer.leg.from, offer.start.time)
    })
    and offer.start.reserved <= offer.start.time
    and (offer.leg.wished else 0) <= offer.start.time
}

// Whether each train's route has only its own legs.
pub spec fn are_by_train(routes: [List<Leg>]) -> Bool {
  every train, legs in routes {
    every leg in legs { leg.train == train }
  }
}

// Whether the offer is for its train's next leg, and follows on from the train's last arrival.
pub spec fn is_next(today: Day, railway: Railway, routes: [List<Leg>], offer: Offer) -> Bool {
  train = offer.leg.train
  train < routes.size
    and train < today.traffic.legs_done.size
    and train < today.arrivals.size
    and today.traffic.legs_done[train] < routes[train].size
    and offer.leg == routes[train][today.traffic.legs_done[train]]
    and timing.can_follow(railway.timings, today.arrivals[train], offer.leg, offer.start)
}

// There's no offer from a train that has finished, or that needs a place that's full.
fn Day.offer(self, railway: Railway, legs: [Leg], train: Size) -> Offer? {
  leg = try legs.get(@traffic.legs_done[train])
  clear_at = try @box.clear_at(leg)
  Offer {
    leg,
    start: timing.start_of(railway.timings, leg, @arrivals[train], clear_at),
    wanted: timing.unhindered_start(railway.timings, leg, @arrivals[train]).reserved,
  }
}

// Finds the earliest offer that can't jam the line, or none when the day is over. A tie goes to the
// higher priority, then to the train that has waited longer, and then to the one that's listed
// first. A train that's giving way still goes if no other can, so giving way never stalls the line.
pub fn Day.next_turn(self, railway: Railway, routes: [List<Leg>]) -> Turn? {
  claim if result is some(turn) { is_safe(@box, turn.offer) }
  claim if result is some(turn) and are_by_train(routes) {
    is_next(self, railway, routes, turn.offer)
  }

  claim if result is some(turn) {
    gridlock.is_one_leg_on(@traffic, turn.traffic, turn.offer.leg.train)
  }

  claim if result is none {
    every train, legs in routes {
      train < @traffic.legs_done.size and @traffic.legs_done[train] == legs.size
    }
  }

  var offers = List<Offer>()
  for train, legs in routes {
    invariant every offer in offers { is_safe(@box, offer) }
    invariant if are_by_train(routes) {
      every offer in offers { is_next(self, railway, routes, offer) }
    }

    if @offer(railway, legs, train) is some(offer) { offers.push(offer) }
  }

  offers.sort_by(offer => {
    train = offer.leg.train
    (@is_giving_way(train), offer.start.reserved, -railway.trains[train].priority, offer.wanted)
  })

  var could_jam = List<Offer>()
  for offer in offers {
    if @traffic.after_leg(routes, offer.leg.train) is some(traffic) {
      return Turn { offer, traffic, could_jam }
    }

    could_jam.push(offer)
  }

  if every train in 0..routes.size { @traffic.legs_done[train] == routes[train].size } {
    return none
  }

  panic("the traffic always has a way out")
}

// The turn of a train that's next in a settled order, which leaves it room and can't jam the line.
pub fn Day.turn_of(self, railway: Railway, routes: [List<Leg>], train: Size) -> Turn {
  claim is_safe(@box, result.offer)
  claim if are_by_train(routes) {
    is_next(self, railway, routes, result.offer)
      and gridlock.is_one_leg_on(@traffic, result.traffic, result.offer.leg.train)
  }

  offer = @offer(railway, routes[train], train) else panic("the order leaves room for each leg")
  Turn { offer, traffic: @traffic.after_settled_leg(routes, train), could_jam: [] }
}

// Brings a train out of the shed ahead of its first leg, so that no other can take its platform.
pub fn Day.bring_out(edit self, railway: Railway, first: Leg) {
  require @traffic.legs_done[first.train] == 0

  @box.bring_out(railway, first)
}

// Sends a train on its leg, and returns the track that it uses at each place.
pub fn Day.send(
  edit self,
  railway: Railway,
  routes: [List<Leg>],
  take turn: Turn,
) -> ignorable List<Size> {
  proved require is_safe(@box, turn.offer)
  spec sent = old turn.offer.leg
  spec begun = old turn.offer.start
  claim every track: Int, since: Int {
    if sent.from != sent.to and protection.is_ready(old @box, railway, sent, track, since) {
      protection.has_tracks(@box, railway, sent, begun, result, since)
        and (sent.beginning is :from_shed or result[0] == track)
        and if @traffic.legs_done[sent.train] == routes[sent.train].size {
          protection.has_track(
            @box,
            sent.to,
            result[result.size - 1],
            sent.train,
            begun.reserved,
            timing.arrival_of(railway, sent, begun).stops_at
              + railway.timings.dwell
              + railway.timings.margin,
          )
        } else {
          protection.stands_on(@box, sent.train, sent.to, result[result.size - 1], begun.reserved)
        }
    }
  }

  claim protection.has_line(@box, railway, old turn.offer.leg, old turn.offer.start)
  claim protection.keeps_holds(old @box, @box) and protection.moves_only(old @box, @box, sent.train)
  claim @traffic.legs_done == old turn.traffic.legs_done
  claim @arrivals.size == old @arrivals.size and every train, arrival in @arrivals {
    if train == old turn.offer.leg.train {
      arrival == timing.arrival_of(railway, old turn.offer.leg, old turn.offer.start)
    } else {
      arrival == (old @arrivals)[train]
    }
  }

  Offer { leg, start, .. } = turn.offer
  tracks = @box.reserve(railway, leg, start)
  arrival = timing.arrival_of(railway, leg, start)
  @traffic = take turn.traffic
  @arrivals[leg.train] = arrival
  @yields[leg.train] = none
  @now = max(@now, start.reserved)
  if @traffic.legs_done[leg.train] == routes[leg.train].size {
    put_away = timing.put_away_at(railway.timings, arrival)
    @box.leave_track(leg.to, leg.train, put_away + railway.timings.margin)
  }

  tracks
}
