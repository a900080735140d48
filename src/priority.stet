// Decides when a train that could go now should give way to another, by playing the day on both
// ways.
//
// Each second that a run ends late counts `priority` times. So even between equals, a slow train
// lets a quick one by if that saves time overall.
import ./day { Day, Offer, Turn, Yield }
import ./railway { Railway }
import ./route { Leg }
import ./timing { Arrival, Start }

// How many legs a trial plays on, and how many rivals are tried. More of either takes longer.
const trial_legs = 60
const trial_rivals = 4

// An order to give way, and the cost of the day with it.
data Trial { order: Yield, cost: i128 }

// Returns the order to give way that saves most, or none if the train had best take its turn.
pub fn best_yield(railway: Railway, routes: [List<Leg>], today: Day, turn: Turn) -> Yield? {
  proved require day.is_safe(today.box, turn.offer)

  Offer { leg, start, .. } = turn.offer
  here = try best_trial(railway, routes, today, leg, start)
  if cost_of_playing_on(railway, routes, today) <= here.cost { return none }

  // It may be better still to go on now, and give way at the next place.
  next = routes[leg.train].get(today.traffic.legs_done[leg.train] + 1) else return here.order
  var later = copy today
  later.send(railway, routes, turn)
  next_start = timing.unhindered_start(railway.timings, next, later.arrivals[leg.train])
  there = best_trial(railway, routes, later, next, next_start) else return here.order
  this_leg = cost_of(railway, leg, timing.arrival_of(railway, leg, start))
  if this_leg + there.cost <= here.cost { none } else { here.order }
}

fn best_trial(railway: Railway, routes: [List<Leg>], today: Day, leg: Leg, start: Start) -> Trial? {
  trials = possible_yields(railway, routes, today, leg, start).map(order => {
    var trial = copy today
    trial.give_way(leg.train, order)
    Trial { order, cost: cost_of_playing_on(railway, routes, trial) }
  })

  trials.min_by(trial => trial.cost)
}

// The rivals that want the leg's track before the train would have finished the leg after it.
fn possible_yields(
  railway: Railway,
  routes: [List<Leg>],
  today: Day,
  leg: Leg,
  own_start: Start,
) -> List<Yield> {
  own = leg.train
  var arrival = timing.arrival_of(railway, leg, own_start)
  if routes[own].get(today.traffic.legs_done[own] + 1) is some(next) {
    arrival =
      timing.arrival_of(railway, next, timing.unhindered_start(railway.timings, next, arrival))
  }

  var found = List<(Int, Yield)>()
  for rival, legs in routes {
    if rival == own { continue }
    var previous = today.arrivals[rival]
    for index in today.traffic.legs_done[rival]..legs.size {
      start = timing.start_of(railway.timings, legs[index], previous, clear_at: today.now)
      if start.reserved >= arrival.stops_at + railway.timings.margin { break }
      if share_a_section(legs[index], leg) {
        found.push((start.reserved, Yield { rival, leg: index }))
        break
      }

      previous = timing.arrival_of(railway, legs[index], start)
    }
  }

  found.sort_by(((due, order)) => (-railway.trains[order.rival].priority, due))
  found.first_items(trial_rivals).map(((_, order)) => order)
}

fn share_a_section(a: Leg, b: Leg) -> Bool {
  a.first_section() < b.end_section() and b.first_section() < a.end_section()
}

// Plays on for a while, and supposes that the line is clear after that. The cost adds up the times
// at which runs end, which differ between two trials by as much as their delays do.
fn cost_of_playing_on(railway: Railway, routes: [List<Leg>], take trial: Day) -> i128 {
  var cost: i128 = 0
  for _ in 0..trial_legs {
    turn = trial.next_turn(railway, routes) else break
    Offer { leg, start, .. } = turn.offer
    cost += cost_of(railway, leg, timing.arrival_of(railway, leg, start))
    trial.send(railway, routes, turn)
  }

  for train, legs in routes {
    var previous = trial.arrivals[train]
    for index in trial.traffic.legs_done[train]..legs.size {
      start = timing.start_of(railway.timings, legs[index], previous, clear_at: trial.now)
      arrival = timing.arrival_of(railway, legs[index], start)
      cost += cost_of(railway, legs[index], arrival)
      previous = arrival
    }
  }

  cost
}

fn cost_of(railway: Railway, leg: Leg, arrival: Arrival) -> i128 {
  train = railway.trains[leg.train]
  if leg.to == train.runs[leg.run].destination() {
    i128(train.priority) * arrival.stops_at
  } else {
    0
  }
}
