// Decides when a train that could go now should give way to one that's coming.
//
// A second's delay to a train counts `priority` times, and the train whose wait costs less is the
// one that waits. So even between equals, a slow train lets a quick one by if that saves time
// overall.
import ./railway { Railway }
import ./route { Leg }
import ./signal_box { Start }
import ./timing

// A train's need for a leg's sections, from when it would reserve them until they'd be free again.
data Need { weight: Int, from: Int, until: Int }

fn need_of(railway: Railway, leg: Leg, start: Start) -> Need {
  Need {
    weight: railway.trains[leg.train].priority,
    from: start.reserved,
    until: timing.arrival_of(railway, leg, start).stops_at + railway.timings.margin,
  }
}

fn Need.cost_of_waiting_for(self, other: Need) -> i128 { i128(@weight) * (other.until - @from) }

fn share_a_section(a: Leg, b: Leg) -> Bool {
  a.first_section() < b.end_section() and b.first_section() < a.end_section()
}

// Follows a rival along its legs, unhindered, to where it first needs a section of `wanted`.
fn first_clash(railway: Railway, legs: [Leg], first: Start, wanted: Leg, before: Int) -> Need? {
  var start = first
  for index, leg in legs {
    if start.reserved >= before { break }
    if share_a_section(leg, wanted) { return need_of(railway, leg, start) }
    arrival = timing.arrival_of(railway, leg, start)
    start = timing.unhindered_start(railway.timings, try legs.get(index + 1), arrival)
  }

  none
}

// If a train that could take `leg` at `start` should give way to a rival, returns when the rival is
// expected to reserve that track. `rival_start` is for the first of the rival's remaining legs.
pub fn gives_way_until(
  railway: Railway,
  leg: Leg,
  start: Start,
  rival_legs: [Leg],
  rival_start: Start,
) -> Int? {
  own = need_of(railway, leg, start)
  rival = try first_clash(railway, rival_legs, rival_start, leg, before: own.until)
  if own.cost_of_waiting_for(rival) < rival.cost_of_waiting_for(own) { rival.from } else { none }
}
