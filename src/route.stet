// Cuts a train's day into legs. A leg runs from one place that the train fits to the next, through
// any that are too short for it, and is reserved as a whole.
import ./clock { TimeOfDay }
import ./motion { Motion }
import ./railway { Railway, Run, Train }

// Why a train is at the start of a leg. It only stops at a `through` place if it's held there.
pub type Beginning = from_shed | turnaround | call | through

pub data Leg {
  train: Size,
  run: Size,
  from: Size,
  to: Size,
  beginning: Beginning,
  wished: TimeOfDay?,
}

pub fn Leg.is_up(self) -> Bool { @to > @from }

// The leg's sections are first_section()..end_section().
pub fn Leg.first_section(self) -> Int { min(@from, @to) }

pub fn Leg.end_section(self) -> Int { max(@from, @to) }

// The places after `from`, up to and including `to`, in the order that the train reaches them.
pub fn places_after(from: Size, to: Size) -> List<Size> {
  List.filled_by((to - from).abs(), i => if to > from { from + i + 1 } else { from - i - 1 })
}

pub fn Leg.places_ahead(self) -> List<Size> { places_after(@from, @to) }

// The first of a run's stops that's too short for the train.
pub fn short_stop(railway: Railway, train: Train, run: Run) -> Size? {
  run.calls.first_where(call => not railway.places[call.place].fits(train))?.place
}

// A train is held back from a run with a stop that's too short, and so from all its later runs too.
pub fn possible_runs(railway: Railway, train: Train) -> Size {
  train.runs.find_where(run => short_stop(railway, train, run) is not none) else train.runs.size
}

pub fn legs_of(railway: Railway, train_index: Size) -> List<Leg> {
  train = railway.trains[train_index]
  var legs = List<Leg>()
  for run_index in 0..possible_runs(railway, train) {
    run = train.runs[run_index]
    var from = run.origin()
    for to in places_after(run.origin(), run.destination()) {
      if not railway.places[to].fits(train) { continue }
      call = run.calls.first_where(call => call.place == from)
      beginning: Beginning = if legs.is_empty() {
        :from_shed
      } else if from == run.origin() {
        :turnaround
      } else if call is not none {
        :call
      } else {
        :through
      }

      legs.push(Leg {
        train: train_index,
        run: run_index,
        from,
        to,
        beginning,
        wished: call?.wished,
      })

      from = to
    }
  }

  legs
}

// Distances are between the middles of places, which is where the middle of a train stops.
pub fn Leg.metres_to(self, railway: Railway, place: Size) -> Int {
  (railway.places[place].middle - railway.places[@from].middle).abs()
}

pub fn Leg.motion(self, railway: Railway, starts: Bool, stops: Bool) -> Motion {
  train = railway.trains[@train]
  metres = @metres_to(railway, @to)
  Motion {
    metres,
    cruising: motion.cruising_seconds(metres, train.speed),
    starting: if starts { train.starting } else { 0 },
    braking: if stops { train.braking } else { 0 },
  }
}
