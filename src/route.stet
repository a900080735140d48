// Cuts a train's day into legs. A leg runs from one place that the train fits to the next, through
// any that are too short for it, and is reserved as a whole.
import ./clock { TimeOfDay }
import ./motion { Motion }
import ./railway { Railway, Run, Train }

// Why a train is at the start of a leg. It only stops at a `through` place if it's held there.
pub type Beginning = from_shed | turnaround | call | through

pub data Leg {
  train: Size,
  run: Size,
  from: Size,
  to: Size,
  beginning: Beginning,
  wished: TimeOfDay?,
}

// "Up" is away from the first place in the file.
pub fn Leg.is_up(self) -> Bool { @to > @from }

// "up" or "down" as people would say it, which is the other way round if the summit is listed
// first.
pub fn Leg.way(self, railway: Railway) -> Str {
  if @is_up() == railway.is_listed_uphill() { "up" } else { "down" }
}

// The leg's sections are first_section()..end_section().
pub fn Leg.first_section(self) -> Int { min(@from, @to) }

pub fn Leg.end_section(self) -> Int { max(@from, @to) }

// The places after `from`, up to and including `to`, in the order that the train reaches them.
pub fn places_after(from: Size, to: Size) -> List<Size> {
  List.filled_by((to - from).abs(), i => if to > from { from + i + 1 } else { from - i - 1 })
}

pub fn Leg.places_ahead(self) -> List<Size> { places_after(@from, @to) }

// The first of a run's stops that's too short for the train.
pub fn short_stop(railway: Railway, train: Train, run: Run) -> Size? {
  run.calls.first_where(call => not railway.places[call.place].fits(train))?.place
}

// A train is held back from a run with a stop that's too short, and so from all its later runs too.
pub fn possible_runs(railway: Railway, train: Train) -> Size {
  train.runs.find_where(run => short_stop(railway, train, run) is not none) else train.runs.size
}

// Whether the leg ends at a place that's at least as long as its train.
pub spec fn ends_where_it_fits(railway: Railway, leg: Leg) -> Bool {
  leg.train < railway.trains.size
    and leg.to < railway.places.size
    and railway.trains[leg.train].length <= railway.places[leg.to].length
}

// Whether leaving at `time` is no earlier than the gala file wishes, for the leg's run and place.
pub spec fn is_not_early(railway: Railway, leg: Leg, time: Int) -> Bool {
  leg.train < railway.trains.size
    and leg.run < railway.trains[leg.train].runs.size
    and every call in railway.trains[leg.train].runs[leg.run].calls {
      if call.place == leg.from and call.wished is some(wished) { wished <= time }
    }
}

pub spec fn is_sound(railway: Railway, leg: Leg) -> Bool {
  ends_where_it_fits(railway, leg) and is_not_early(railway, leg, leg.wished else 0)
}

pub fn legs_of(railway: Railway, train_index: Size) -> List<Leg> {
  claim every leg in result { is_sound(railway, leg) }

  train = railway.trains[train_index]
  var legs = List<Leg>()
  for run_index in 0..possible_runs(railway, train) {
    run = train.runs[run_index]
    var from = run.origin()
    for to in places_after(run.origin(), run.destination()) {
      if not railway.places[to].fits(train) { continue }
      call = run.calls.first_where(call => call.place == from)
      beginning: Beginning = if legs.is_empty() {
        :from_shed
      } else if from == run.origin() {
        :turnaround
      } else if call is not none {
        :call
      } else {
        :through
      }

      legs.push(Leg {
        train: train_index,
        run: run_index,
        from,
        to,
        beginning,
        wished: call?.wished,
      })

      from = to
    }
  }

  legs
}

// Distances are between the middles of places, which is where the middle of a train stops.
pub fn Leg.metres_to(self, railway: Railway, place: Size) -> Int {
  (railway.places[place].middle - railway.places[@from].middle).abs()
}

pub fn Leg.motion(self, railway: Railway, starts: Bool, stops: Bool) -> Motion {
  train = railway.trains[@train]
  metres = @metres_to(railway, @to)
  Motion {
    metres,
    cruising: motion.cruising_seconds(metres, train.speed),
    starting: if starts { train.starting } else { 0 },
    braking: if stops { train.braking } else { 0 },
  }
}
