// When a train can begin a leg, given how it finished the one before. This is what carries a delay
// forward, along a run and on to the train's next one.
import ./railway { Railway, Timings }
import ./route { Beginning, Leg }

// A leg is reserved at one moment, and the train begins it then or, if it's running through, a
// little later.
pub data Start { reserved: Int, time: Int, is_from_rest: Bool }

// The end of a leg. If the next leg is clear by `brakes_at`, the train can run through at
// `passes_at`. If not, it comes to a stand at `stops_at`.
pub data Arrival { brakes_at: Int, passes_at: Int, stops_at: Int }
  where brakes_at <= passes_at <= stops_at

// A turnaround lasts at least the margin, as the track behind a train is still held until then.
pub fn shortest_stand(timings: Timings, beginning: Beginning) -> Int {
  match beginning {
    :from_shed | :through => 0
    :call => timings.dwell
    :turnaround => max(timings.turnaround, timings.margin)
  }
}

// Whether a train can begin `leg` like this, after that arrival. It runs through only where it has
// no booked stop, and only if it has the track beyond before it would have to brake.
pub spec fn can_follow(timings: Timings, previous: Arrival?, leg: Leg, start: Start) -> Bool {
  arrival = previous else return start.is_from_rest
  if not start.is_from_rest {
    return leg.beginning is :through
      and start.reserved <= arrival.brakes_at
      and start.time == arrival.passes_at
  }

  start.time >= arrival.stops_at
    and (if leg.beginning is :call { start.time >= arrival.stops_at + timings.dwell })
    and (if leg.beginning is :turnaround { start.time >= arrival.stops_at + timings.turnaround })
}

// The earliest start, given that the leg is clear from `clear_at`. A first leg has no `previous`.
pub fn start_of(timings: Timings, leg: Leg, previous: Arrival?, clear_at: Int) -> Start {
  claim result.time >= (leg.wished else 0)
  claim clear_at <= result.reserved <= result.time
  claim can_follow(timings, previous, leg, result)

  var time = max(clear_at, leg.wished else 0)
  if previous is some(arrival) {
    if leg.beginning is :through and time <= arrival.brakes_at {
      return Start { reserved: arrival.brakes_at, time: arrival.passes_at, is_from_rest: false }
    }

    time = max(time, arrival.stops_at + shortest_stand(timings, leg.beginning))
  }

  Start { reserved: time, time, is_from_rest: true }
}

// The start if no other train were in the way.
pub fn unhindered_start(timings: Timings, leg: Leg, previous: Arrival?) -> Start {
  start_of(timings, leg, previous, clear_at: 0)
}

// Whether the leg takes as long as its stretches do, plus the time that's lost in starting and in
// braking.
pub spec fn takes_its_time(railway: Railway, leg: Leg, start: Start, arrival: Arrival) -> Bool {
  train = railway.trains.get(leg.train) else return false
  cruising = arrival.passes_at - start.time - if start.is_from_rest { train.starting } else { 0 }
  cruising == leg.pace.seconds and arrival.stops_at == arrival.passes_at + train.braking
}

pub fn arrival_of(railway: Railway, leg: Leg, start: Start) -> Arrival {
  claim takes_its_time(railway, leg, start, result)

  motion = leg.motion(railway, starts: start.is_from_rest, stops: true)
  Arrival {
    brakes_at: start.time + motion.seconds_to_braking(),
    passes_at: start.time + motion.seconds() - motion.braking,
    stops_at: start.time + motion.seconds(),
  }
}

// A train is due on the platform for its first leg a turnaround before it's wished to leave.
pub fn boards_at(railway: Railway, first: Leg) -> Int {
  max(railway.trains[first.train].runs[first.run].wished() - railway.timings.turnaround, 0)
}

// After its last run, a train sets down its passengers and goes to the shed.
pub fn put_away_at(timings: Timings, arrival: Arrival) -> Int { arrival.stops_at + timings.dwell }
