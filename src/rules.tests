// Checks the rules in NOTES.md on random galas. This follows each train along the ground, and uses
// none of the signal box's own reckoning of what a train needs.
import ./dispatch { Move, Plan }
import ./ledger { Ledger }
import ./motion { Motion }
import ./railway { Place, Railway }
import ./random_galas { fixed_run }
import ./route { Leg }

fn expect_no_shared_second(ledger: Ledger) {
  for i, a in ledger.holds {
    expect a.from < a.until
    for b in ledger.holds[..i] { expect a.until <= b.from or b.until <= a.from }
  }
}

fn holds(ledger: Ledger, train: Size, from: F64, until: F64) -> Bool {
  ledger.holds.any(
    hold => hold.train == train and F64(hold.from) <= from and until < F64(hold.until)
  )
}

fn lower_end(place: Place) -> F64 { F64(place.middle) - F64(place.length) / 2.0 }

fn upper_end(place: Place) -> F64 { F64(place.middle) + F64(place.length) / 2.0 }

// Expects a train whose middle is at `at` to hold everything from its tail to its next place to
// stop.
fn expect_protected(railway: Railway, plan: Plan, move: Move, at: F64, time: F64) {
  leg = move.leg
  half = F64(railway.trains[leg.train].length) / 2.0
  stop = F64(railway.places[leg.to].middle)
  (low, high) = (min(at, stop) - half, max(at, stop) + half)
  for index, place in railway.places {
    if low < upper_end(place) and lower_end(place) < high {
      track = move.tracks[(index - leg.from).abs()]
      expect holds(plan.box.places[index][track].ledger, leg.train, time, time)
    }

    if railway.places.get(index + 1) is some(next)
        and low < lower_end(next)
        and upper_end(place) < high {
      expect holds(plan.box.sections[index], leg.train, time, time)
    }
  }
}

// Expects each hundredth of a move to be no faster than the train may go anywhere along it. A step
// in which the train enters or leaves a limit may average more than that limit.
fn expect_no_speeding(railway: Railway, leg: Leg, motion: Motion) {
  train = railway.trains[leg.train]
  is_up = (leg.to > leg.from) == railway.is_listed_uphill()
  (origin, step) = (F64(railway.places[leg.from].middle), F64(motion.pace.metres) / 100.0)
  for count in 0..100 {
    (a, b) =
      (F64(motion.pace.metres * count) / 100.0, F64(motion.pace.metres * (count + 1)) / 100.0)
    km_per_hour = 3.6 * step / (motion.seconds_to(b) - motion.seconds_to(a)) - 1e-6
    expect 0.0 < km_per_hour <= F64(if is_up { train.up } else { train.down })
    expect km_per_hour <= F64(leg.speed)
    for limit in railway.limits {
      allowed = (if is_up { limit.up } else { limit.down }) else continue
      is_inside = [a, b].all(metres => {
        middle = if leg.to > leg.from { origin + metres } else { origin - metres }
        half = F64(train.length) / 2.0
        F64(limit.from) <= middle + half and middle - half <= F64(limit.to)
      })

      if is_inside { expect km_per_hour <= F64(allowed) }
    }
  }
}

fn expect_safe_move(railway: Railway, plan: Plan, move: Move, next: Move?) {
  leg = move.leg
  expect railway.places[leg.to].length >= railway.trains[leg.train].length
  stops = next?.start.is_from_rest else true
  motion = leg.motion(railway, starts: move.start.is_from_rest, stops)
  expect_no_speeding(railway, leg, motion)
  origin = F64(railway.places[leg.from].middle)
  for step in 0..=100 {
    metres = F64(motion.pace.metres * step) / 100.0
    at = if leg.to > leg.from { origin + metres } else { origin - metres }
    expect_protected(railway, plan, move, at, F64(move.start.time) + motion.seconds_to(metres))
  }

  // It keeps its track for as long as it stands there, and leaves from the same one.
  arrives = move.start.time + motion.seconds()
  leaves = next?.start.time else arrives
  track = move.tracks[move.tracks.size - 1]
  expect if stops { arrives <= leaves } else { arrives == leaves }
  expect holds(plan.box.places[leg.to][track].ledger, leg.train, F64(move.start.time), F64(leaves))
  if next is some(onward) {
    expect onward.leg.from == leg.to and onward.tracks[0] == track

    // To run through, it must have the next leg while there's still room to brake.
    if not stops {
      expect onward.start.reserved
        <= move.start.time
          + motion.pace.seconds
          + motion.starting
          - min(railway.trains[leg.train].braking, motion.pace.seconds / 2)
    }
  }
}

fn expect_runs_made(railway: Railway, train_index: Size, moves: [Move]) {
  train = railway.trains[train_index]
  var arrived: Int? = none
  for run_index, run in train.runs {
    if run.calls.any(call => railway.places[call.place].length < train.length) {
      expect moves.all(move => move.leg.run < run_index)
      return
    }

    made = moves.filter(move => move.leg.run == run_index)
    for i in 1..run.calls.size {
      call = run.calls[i - 1]
      leaving =
        made.first_where(move => move.leg.from == call.place) else panic("a call was missed")
      expect leaving.start.is_from_rest and leaving.start.time >= (call.wished else 0)
      stand = if i == 1 { railway.timings.turnaround } else { railway.timings.dwell }
      if arrived is some(time) { expect leaving.start.time >= time + stand }
      reaching = made.first_where(move => move.leg.to == run.calls[i].place)
      arrived = (reaching else panic("a call was missed")).arrival.stops_at
    }
  }
}

fn expect_rules(railway: Railway) {
  plan = dispatch.plan_day(railway)
  for section in plan.box.sections { expect_no_shared_second(section) }
  for tracks in plan.box.places {
    for track in tracks {
      expect_no_shared_second(track.ledger)
      expect track.occupant is none
    }
  }

  for train, moves in plan.moves {
    expect_runs_made(railway, train, moves)
    for i, move in moves { expect_safe_move(railway, plan, move, moves.get(i + 1)) }
  }
}

test "the rules hold on any gala" (seed: u64) { expect_rules(random_galas.gala(seed)) }

test "the rules hold on any gala with limits" (seed: u64) {
  expect_rules(random_galas.with_limits(seed))
}

test "the rules hold on a fixed run of galas" {
  set_time_limit(120s)
  for railway in fixed_run(plain: 500, limits: 500, timed_runs: 500) { expect_rules(railway) }
}
