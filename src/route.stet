// Cuts a train's day into legs. A leg runs from one place that the train fits to the next, through
// any that are too short for it, and is reserved as a whole.
import ./clock { TimeOfDay }
import ./motion { Motion }
import ./pace { Pace }
import ./railway { Railway, Run, Speed, Train, Way }

// Why a train is at the start of a leg. It only stops at a `through` place if it's held there.
pub type Beginning = from_shed | turnaround | call | through

pub data Leg {
  train: Size,
  run: Size,
  from: Size,
  to: Size,
  beginning: Beginning,
  wished: TimeOfDay?,
  speed: Speed,        // that of its whole run, where no limit is lower
  pace: Frozen<Pace>,  // worked out once, since the planner tries each leg many times
}

// Outward is away from the first place in the file, and inward is toward it.
pub fn Leg.is_outward(self) -> Bool { @to > @from }

// Up or down the hill. An outward leg goes down if the summit is listed first.
pub fn Leg.way(self, railway: Railway) -> Way { railway.way(@from, @to) }

// The leg's sections are first_section()..end_section().
pub fn Leg.first_section(self) -> Int { min(@from, @to) }

pub fn Leg.end_section(self) -> Int { max(@from, @to) }

// The places after `from`, up to and including `to`, in the order that the train reaches them.
pub fn places_after(from: Size, to: Size) -> List<Size> {
  List.filled_by((to - from).abs(), i => if to > from { from + i + 1 } else { from - i - 1 })
}

pub fn Leg.places_ahead(self) -> List<Size> { places_after(@from, @to) }

// The places at which the train has to be given a track. It has its first, unless it's in the shed.
pub fn Leg.places_needed(self) -> List<Size> {
  if @beginning is :from_shed { [@from] + @places_ahead() } else { @places_ahead() }
}

// The first of a run's stops that's too short for the train.
pub fn short_stop(railway: Railway, train: Train, run: Run) -> Size? {
  run.calls.first_where(call => not railway.places[call.place].fits(train))?.place
}

// A train is held back from a run with a stop that's too short, and so from all its later runs too.
pub fn possible_runs(railway: Railway, train: Train) -> Size {
  train.runs.find_where(run => short_stop(railway, train, run) is not none) else train.runs.size
}

// Whether the leg ends at a place that's at least as long as its train.
pub spec fn ends_where_it_fits(railway: Railway, leg: Leg) -> Bool {
  leg.train < railway.trains.size
    and leg.to < railway.places.size
    and railway.trains[leg.train].length <= railway.places[leg.to].length
}

// Whether leaving at `time` is no earlier than the gala file wishes, for the leg's run and place.
pub spec fn is_not_early(railway: Railway, leg: Leg, time: Int) -> Bool {
  leg.train < railway.trains.size
    and leg.run < railway.trains[leg.train].runs.size
    and every call in railway.trains[leg.train].runs[leg.run].calls {
      if call.place == leg.from and call.wished is some(wished) { wished <= time }
    }
}

spec fn fits_its_stops(railway: Railway, train: Train, run: Run) -> Bool {
  every call in run.calls {
    call.place < railway.places.size and train.length <= railway.places[call.place].length
  }
}

// Whether the train is no longer than any stop of this run, or of a run before it.
pub spec fn can_make(railway: Railway, train: Train, run: Int) -> Bool {
  0 <= run < train.runs.size
    and every earlier in 0..=run { fits_its_stops(railway, train, train.runs[earlier]) }
}

// Whether the leg goes the run's way, between its two ends, and passes none of its booked stops.
spec fn is_part_of(leg: Leg, run: Run) -> Bool {
  (first, last) = (run.calls[0].place, run.calls[run.calls.size - 1].place)
  (first <= leg.from < leg.to <= last or first >= leg.from > leg.to >= last)
    and every call in run.calls {
      not (min(leg.from, leg.to) < call.place < max(leg.from, leg.to))
    }
}

// Whether the leg begins as its run says that it should, at that place.
spec fn begins_as_booked(leg: Leg, run: Run) -> Bool {
  if leg.from == run.calls[0].place {
    if leg.run == 0 { leg.beginning is :from_shed } else { leg.beginning is :turnaround }
  } else if any call in run.calls { call.place == leg.from } {
    leg.beginning is :call
  } else {
    leg.beginning is :through
  }
}

pub spec fn is_sound(railway: Railway, leg: Leg) -> Bool {
  ends_where_it_fits(railway, leg)
    and is_not_early(railway, leg, leg.wished else 0)
    and can_make(railway, railway.trains[leg.train], leg.run)
    and is_part_of(leg, railway.trains[leg.train].runs[leg.run])
    and begins_as_booked(leg, railway.trains[leg.train].runs[leg.run])
    and pace.is_pace_of(
      railway,
      railway.trains[leg.train],
      leg.speed,
      leg.from,
      leg.to,
      leg.pace.value,
    )
}

// Whether the leg has the speed that's chosen for its run. That's never above its train's speed
// that way, and is just that unless the run is timed.
pub spec fn has_its_speed(railway: Railway, leg: Leg) -> Bool {
  opaque
  train = railway.trains.get(leg.train) else return false
  own_speed = train.speed(leg.way(railway))
  can_make(railway, train, leg.run)
    and leg.speed == speed_of(railway, leg.train, leg.run)
    and leg.speed <= own_speed
    and if train.runs[leg.run].minutes is none { leg.speed == own_speed }
}

// Whether `next` sets off where `leg` ends, on the same run or at the start of the one after.
pub spec fn follows(leg: Leg, next: Leg) -> Bool {
  next.from == leg.to
    and next.beginning is not :from_shed
    and next.run == if next.beginning is :turnaround { leg.run + 1 } else { leg.run }
}

pub spec fn is_unbroken(legs: [Leg]) -> Bool {
  (if legs.size > 0 { legs[0].beginning is :from_shed })
    and every i in 1..legs.size { follows(legs[i - 1], legs[i]) }
}

// Whether one of these legs takes the run to that place.
pub spec fn reaches(legs: [Leg], run: Int, place: Int) -> Bool {
  any leg in legs { leg.run == run and leg.to == place }
}

// Whether the legs reach each booked stop of each run that the train can make.
pub spec fn reaches_every_stop(railway: Railway, train: Train, legs: [Leg]) -> Bool {
  every index, run in train.runs {
    if can_make(railway, train, index) {
      every i in 1..run.calls.size { reaches(legs, index, run.calls[i].place) }
    }
  }
}

// Whether these legs are the whole of a train's day.
pub spec fn is_route_of(railway: Railway, train: Int, legs: [Leg]) -> Bool {
  0 <= train < railway.trains.size
    and (every leg in legs {
      leg.train == train and is_sound(railway, leg) and has_its_speed(railway, leg)
    })
    and is_unbroken(legs)
    and reaches_every_stop(railway, railway.trains[train], legs)
}

pub spec fn are_routes_of(railway: Railway, routes: [List<Leg>]) -> Bool {
  routes.size == railway.trains.size
    and every train, legs in routes { is_route_of(railway, train, legs) }
}

// Each train's legs.
pub fn routes_of(railway: Railway) -> List<List<Leg>> {
  claim are_routes_of(railway, result)

  List.filled_by(railway.trains.size, train => legs_of(railway, train))
}

pub fn legs_of(railway: Railway, train_index: Size) -> List<Leg> {
  claim is_route_of(railway, train_index, result)

  train = railway.trains[train_index]
  var legs = List<Leg>()
  for run_index in 0..possible_runs(railway, train) {
    invariant is_unbroken(legs)
    invariant every leg in legs { leg.train == train_index and is_sound(railway, leg) }
    invariant every leg in legs { has_its_speed(railway, leg) }
    invariant legs.is_empty() == (run_index == 0)
    invariant if legs.last() is some(last) {
      last.run == run_index - 1 and last.to == train.runs[run_index - 1].destination()
    }

    invariant every done in 0..run_index {
      every i in 1..train.runs[done].calls.size {
        reaches(legs, done, train.runs[done].calls[i].place)
      }
    }

    speed = speed_of(railway, train_index, run_index)
    legs.append(legs_of_run(railway, train_index, run_index, speed))
  }

  legs
}

// How long one run's legs take with the line to itself, standing just the dwell at each stop on the
// way. Wished-for times play no part.
pub fn seconds_alone(railway: Railway, legs: [Leg]) -> Int {
  legs.sum(leg => {
    train = railway.trains[leg.train]
    leg.pace.seconds + match leg.beginning {
      :from_shed | :turnaround => train.starting + train.braking
      :call => railway.timings.dwell + train.starting + train.braking
      :through => 0
    }
  })
}

// A timed run goes at the lowest speed that gets it there in time. No train goes faster than its
// own speed, so that's the answer if none does, as it is for any other run.
pub fn speed_of(railway: Railway, train_index: Size, run_index: Size) -> Speed {
  proved require train_index < railway.trains.size
  proved require can_make(railway, railway.trains[train_index], run_index)

  spec booked = railway.trains[train_index].runs[run_index]
  spec top = railway.trains[train_index].speed(railway.way(booked.origin(), booked.destination()))
  claim result <= top and if booked.minutes is none { result == top }

  // A timed run is in time unless it's at the top speed, and would be too slow at any lower one.
  claim if booked.minutes is some(asked) and result < top {
    seconds_alone(railway, legs_of_run(railway, train_index, run_index, result)) <= 60 * asked
  }

  claim if booked.minutes is some(asked) {
    every lower in 1..result {
      seconds_alone(railway, legs_of_run(railway, train_index, run_index, lower)) > 60 * asked
    }
  }

  train = railway.trains[train_index]
  run = train.runs[run_index]
  own_speed = train.speed(railway.way(run.origin(), run.destination()))
  minutes = run.minutes else return own_speed

  // Each is tried in turn, as a higher speed can take longer: it may split a stretch at a limit,
  // and each part is then rounded up.
  for speed in 1..own_speed {
    legs = legs_of_run(railway, train_index, run_index, speed)
    if seconds_alone(railway, legs) <= minutes * clock.minute { return speed }
  }

  own_speed
}

fn legs_of_run(railway: Railway, train_index: Size, run_index: Size, speed: Speed) -> List<Leg> {
  proved require train_index < railway.trains.size
  proved require can_make(railway, railway.trains[train_index], run_index)

  spec booked = railway.trains[train_index].runs[run_index]
  claim every leg in result {
    leg.train == train_index
      and leg.run == run_index
      and leg.speed == speed
      and is_sound(railway, leg)
  }

  claim result.size > 0
    and result[0].from == booked.origin()
    and result[result.size - 1].to == booked.destination()
  claim every i in 1..result.size { follows(result[i - 1], result[i]) }
  claim every i in 1..booked.calls.size { reaches(result, run_index, booked.calls[i].place) }

  train = railway.trains[train_index]
  run = train.runs[run_index]
  var legs = List<Leg>(), from = run.origin()
  for passed, to in places_after(run.origin(), run.destination()) {
    invariant (from - run.origin()).abs() <= passed
    invariant if run.origin() < run.destination() {
      from >= run.origin()
    } else {
      from <= run.origin()
    }

    invariant every call in run.calls {
      not ((from - run.origin()).abs() < (call.place - run.origin()).abs() <= passed)
    }

    invariant if legs.is_empty() {
      from == run.origin()
    } else {
      from != run.origin() and legs[0].from == run.origin() and legs[legs.size - 1].to == from
    }

    invariant every i in 1..run.calls.size {
      if (run.calls[i].place - run.origin()).abs() <= passed {
        reaches(legs, run_index, run.calls[i].place)
      }
    }

    if not railway.places[to].fits(train) { continue }
    call = run.calls.first_where(call => call.place == from)
    beginning: Beginning = if from == run.origin() {
      if run_index == 0 { :from_shed } else { :turnaround }
    } else if call is not none {
      :call
    } else {
      :through
    }

    legs.push(Leg {
      train: train_index,
      run: run_index,
      from,
      to,
      beginning,
      wished: call?.wished,
      speed,
      pace: Frozen.of(pace.between(railway, train, speed, from, to)),
    })

    from = to
  }

  legs
}

// Distances are between the middles of places, which is where the middle of a train stops.
pub fn Leg.metres_to(self, railway: Railway, place: Size) -> Int {
  (railway.places[place].middle - railway.places[@from].middle).abs()
}

pub fn Leg.motion(self, railway: Railway, starts: Bool, stops: Bool) -> Motion {
  train = railway.trains[@train]
  Motion {
    pace: @pace.value,
    starting: if starts { train.starting } else { 0 },
    braking: if stops { train.braking } else { 0 },
  }
}
