// A timetable has no clash if all its trains can keep the times that each would have alone.
import ./day { Day }
import ./dispatch { Plan }
import ./railway { Railway }
import ./replan { Step }
import ./route { Leg }
import ./timing { Arrival }

// When a train would come onto its first platform, with the line to itself.
fn boards_at(railway: Railway, train: Size) -> Int {
  max(railway.trains[train].runs[0].wished() - railway.timings.turnaround, 0)
}

// Whether every train has the times that it would have alone.
pub fn is_as_wished(railway: Railway, plan: Plan) -> Bool {
  for train, moves in plan.moves {
    if moves.is_empty() { continue }
    if plan.brought_out_at(train) != boards_at(railway, train) { return false }
    if moves.any(move => move.start.reserved != move.wanted) { return false }
  }

  true
}

// Each train's steps at the times that it would have alone, in order of time.
fn steps_alone(railway: Railway, routes: [List<Leg>]) -> List<(Int, Step)> {
  var steps = List<(Int, Step)>()
  for train, legs in routes {
    if legs.is_empty() { continue }
    steps.push((boards_at(railway, train), :bring_out(train)))
    var previous: Arrival? = none
    for leg in legs {
      start = timing.unhindered_start(railway.timings, leg, previous)
      steps.push((start.reserved, :send(train)))
      previous = timing.arrival_of(railway, leg, start)
    }
  }

  steps.sorted_by(((time, _)) => time)
}

// The order that runs the timetable as wished, or none if it has a clash. Tracks are handed out in
// order of time, so it doesn't matter which of a place's free tracks a train is given.
pub fn order_as_wished(railway: Railway, routes: [List<Leg>]) -> List<Step>? {
  steps = steps_alone(railway, routes)
  var today = Day(railway)
  for (time, step) in steps {
    match step {
      :bring_out(train) => {
        if (try today.box.room_at(routes[train][0].from)) > time { return none }
        today.bring_out(railway, routes[train][0])
      }
      :send(train) => {
        leg = routes[train][today.traffic.legs_done[train]]
        if (try today.box.clear_at(leg)) > time { return none }
        today.send(railway, routes, today.turn_of(railway, routes, train))
      }
    }
  }

  steps.map(((_, step)) => step)
}
