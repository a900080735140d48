// Finds a wait that gains nothing, in a finished day. A wait is needless if the train could have
// left sooner, run without stopping to its next booked stop and stayed there until it really
// leaves, with no other train's times changed.
import ./dispatch { Move, Plan }
import ./railway { Railway }
import ./signal_box { Piece, SignalBox, Start }
import ./timing

// Other starts for a train's moves, from the one at `first` as far as its next booked stop.
pub data Sooner { train: Size, first: Size, starts: List<Start> }

// A piece of the line that a train would have to hold.
data Need { piece: Piece, from: Int, until: Int }

// The starts of a train that sets off on the first of these moves and runs to its next booked stop.
fn without_stopping(railway: Railway, moves: [Move], start: Start) -> List<Start> {
  var starts: List<Start> = [start]
  for index in 1..moves.size {
    if moves[index].leg.beginning is not :through { break }
    arrival = timing.arrival_of(railway, moves[index - 1].leg, starts[index - 1])
    starts.push(timing.unhindered_start(railway.timings, moves[index].leg, arrival))
  }

  starts
}

// All that a train would take if it began the first few of these moves at `starts`. It has a track
// where it's waiting already, unless it's in the shed.
fn needs_of(railway: Railway, moves: [Move], starts: [Start]) -> List<Need> {
  var needs = List<Need>()
  for index, start in starts {
    leg = moves[index].leg
    for section in leg.first_section()..leg.end_section() {
      until = signal_box.section_release(railway, leg, start, section)
      needs.push(Need { piece: :section(section), from: start.reserved, until })
    }

    for place in leg.places_needed() {
      until = if place != leg.to {
        signal_box.track_release(railway, leg, start, place)
      } else if moves.get(index + 1) is some(next) {
        signal_box.track_release(railway, next.leg, starts.get(index + 1) else next.start, place)
      } else {
        arrival = timing.arrival_of(railway, leg, start)
        timing.put_away_at(railway.timings, arrival) + railway.timings.margin
      }

      needs.push(Need { piece: :track_at(place), from: start.reserved, until })
    }
  }

  needs
}

// How much later the train would have to set off to miss the first thing that's in its way.
fn hindrance(railway: Railway, box: SignalBox, moves: [Move], starts: [Start]) -> Int? {
  for need in needs_of(railway, moves, starts) {
    if box.taken_until(need.piece, moves[0].leg.train, need.from, need.until) is some(until) {
      return until - need.from
    }
  }

  none
}

// The soonest way to end the wait before one of a train's moves, if that wait is needless.
fn soonest(railway: Railway, plan: Plan, train: Size, first: Size) -> Sooner? {
  moves = plan.moves[train][first..]
  previous = plan.moves[train].get(first - 1)?.arrival
  var start = timing.unhindered_start(railway.timings, moves[0].leg, previous)
  while start.reserved < moves[0].start.reserved {
    starts = without_stopping(railway, moves, start)
    delay = hindrance(railway, plan.box, moves, starts) else return Sooner { train, first, starts }

    // If it can't run through, its next chance is as soon as it has stopped.
    time = if previous is some(arrival) and not start.is_from_rest {
      arrival.stops_at
    } else {
      start.time + delay
    }

    start = Start { reserved: time, time, is_from_rest: true }
  }

  none
}

// Finds needless waits that can all be ended together, at most one for each train. Where two would
// want the same track, the one that can end first has it, or else the higher priority, or else the
// train that's listed first. There are none only if the day has none.
pub fn find(railway: Railway, plan: Plan) -> List<Sooner> {
  var found = List<Sooner>()
  for train, moves in plan.moves {
    for first in 0..moves.size {
      if soonest(railway, plan, train, first) is some(sooner) {
        found.push(sooner)
        break
      }
    }
  }

  found.sort_by(sooner => (sooner.starts[0].reserved, -railway.trains[sooner.train].priority))
  var chosen = List<Sooner>(), taken = List<Need>()
  for sooner in found {
    needs = needs_of(railway, plan.moves[sooner.train][sooner.first..], sooner.starts)
    if needs.any(need => taken.any(other => overlap(need, other))) { continue }
    chosen.push(sooner)
    taken.append(needs)
  }

  chosen
}

fn overlap(a: Need, b: Need) -> Bool {
  a.piece == b.piece and a.from < b.until and b.from < a.until
}
