// A timetable has no clash if all its trains can keep the times that each would have alone.
import ./day { Day }
import ./dispatch { Plan }
import ./railway { Railway }
import ./route { Leg }
import ./running_order { Step, Times }
import ./timing { Arrival }

// Whether every train has the times that it would have alone.
pub fn is_as_wished(railway: Railway, plan: Plan) -> Bool {
  for train, moves in plan.moves {
    if moves.is_empty() { continue }
    if plan.brought_out_at(train) != timing.boards_at(railway, moves[0].leg) { return false }
    if moves.any(move => move.start.reserved != move.wanted) { return false }
  }

  true
}

// The times that a train would have alone. It has none if it has no legs.
fn times_alone(railway: Railway, legs: [Leg]) -> Times? {
  first = try legs.first()
  var previous: Arrival? = none
  reserved = legs.map(leg => {
    start = timing.unhindered_start(railway.timings, leg, previous)
    previous = timing.arrival_of(railway, leg, start)
    start.reserved
  })

  Times { train: first.train, brought_out: timing.boards_at(railway, first), reserved }
}

// The order that runs the timetable as wished, or none if it has a clash. Tracks are handed out in
// order of time, so it doesn't matter which of a place's free tracks a train is given.
pub fn order_as_wished(railway: Railway, routes: [List<Leg>]) -> List<Step>? {
  order = running_order.by_time(routes.filter_map(legs => times_alone(railway, legs)))
  var today = Day(railway)
  for step in order {
    match step {
      :bring_out(train) => {
        first = routes[train][0]
        if (try today.box.room_at(first.from)) > timing.boards_at(railway, first) { return none }
        today.bring_out(railway, first)
      }
      :send(train) => {
        leg = routes[train][today.traffic.legs_done[train]]
        alone = timing.unhindered_start(railway.timings, leg, today.arrivals[train])
        if (try today.box.clear_at(leg)) > alone.reserved { return none }
        today.send(railway, routes, today.turn_of(railway, routes, train))
      }
    }
  }

  order
}
