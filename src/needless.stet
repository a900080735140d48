// Ends the waits that gain nothing, in a finished day. A wait is needless if the train could have
// left sooner, gone on as it would alone to a later booked stop and stayed there until it really
// leaves, with no other train's times changed.
//
// This goes in rounds. Each finds waits that can all be ended together, brings those trains forward
// in the order, and plans the whole day again.
import ./dispatch { Move, Plan }
import ./obstacles { Piece }
import ./railway { Railway }
import ./route { Leg }
import ./rules
import ./running_order { Step, Times }
import ./signal_box { SignalBox }
import ./timing { Arrival, Start }

// Which waits a round looks for.
type Search =
  | next_stop  // each train's first wait that can end by going on to its next booked stop
  | any_stop   // each train's first needless wait, however far it has to go on
  | whole_day  // that one, and all the needless waits that the train would then have

// Ends the waits that can end at the next booked stop.
pub fn end_at_next_stop(railway: Railway, routes: [List<Leg>], take plan: Plan) -> Plan {
  proved require route.are_routes_of(railway, routes), rules.is_safe_plan(railway, plan)

  claim rules.is_safe_plan(railway, result)

  var order = order_of(plan, sooner: [])
  while play_round(railway, routes, edit plan, edit order, :next_stop) {}
  plan
}

// Ends every needless wait.
pub fn end_at_any_stop(railway: Railway, routes: [List<Leg>], take plan: Plan) -> Plan {
  proved require route.are_routes_of(railway, routes), rules.is_safe_plan(railway, plan)

  claim rules.is_safe_plan(railway, result)

  // Ending just one of a train's waits in a round lets others have the track that it frees. Four
  // such rounds do for most days.
  var order = order_of(plan, sooner: [])
  for _ in 0..4 {
    if not play_round(railway, routes, edit plan, edit order, :any_stop) { return plan }
  }

  // But a train that has gained hours would need a round for every later stop, which is too slow.
  while play_round(railway, routes, edit plan, edit order, :whole_day) {}
  plan
}

// Ends the waits that a search finds, in a plan that was sent in `order`. Returns false if the day
// has settled, which is once there are none and the order is that of time. Until then, a train may
// have gone sooner than one that it was sent after, which can free a track for others.
//
// A day does settle, since each round moves something earlier, and nothing before that any later.
fn play_round(
  railway: Railway,
  routes: [List<Leg>],
  edit plan: Plan,
  edit order: List<Step>,
  search: Search,
) -> Bool {
  proved require route.are_routes_of(railway, routes), rules.is_safe_plan(railway, plan)

  claim rules.is_safe_plan(railway, plan)

  sooner = find(railway, plan, search)
  next = order_of(plan, sooner)
  if sooner.is_empty() and next == order { return false }
  order = next
  plan = dispatch.plan_in_order(railway, routes, order)
  true
}

// Other starts for a train's moves, from the one at `first` as far as the stop where it stays.
data Sooner { train: Size, first: Size, starts: List<Start> }

// A piece of the line that a train would have to hold.
data Need { train: Size, piece: Piece, from: Int, until: Int }

// All that a train would take for one of these moves, if it began the first few at `starts` and the
// rest when it really does. It has a track where it's waiting already, unless it's in the shed.
fn needs_of(railway: Railway, moves: [Move], starts: [Start], index: Size) -> List<Need> {
  (leg, start) = (moves[index].leg, starts[index])
  var needs = List<Need>()
  for section in leg.first_section()..leg.end_section() {
    until = signal_box.section_release(railway, leg, start, section)
    needs.push(Need { train: leg.train, piece: :section(section), from: start.reserved, until })
  }

  for place in leg.places_needed() {
    until = if place != leg.to {
      signal_box.track_release(railway, leg, start, place)
    } else if moves.get(index + 1) is some(next) {
      signal_box.track_release(railway, next.leg, starts.get(index + 1) else next.start, place)
    } else {
      arrival = timing.arrival_of(railway, leg, start)
      timing.put_away_at(railway.timings, arrival) + railway.timings.margin
    }

    needs.push(Need { train: leg.train, piece: :track_at(place), from: start.reserved, until })
  }

  needs
}

// How much later one of the moves would have to begin to miss the first thing that's in its way.
fn hindrance(
  railway: Railway,
  box: SignalBox,
  moves: [Move],
  starts: [Start],
  index: Size,
) -> Int? {
  for need in needs_of(railway, moves, starts, index) {
    if obstacles.taken_until(box, need.piece, need.train, need.from, need.until) is some(until) {
      return until - need.from
    }
  }

  none
}

// A train either gets to a stop where it can stay, by these starts, or would have to set off at
// least this much later.
type Attempt = stays(List<Start>) | hindered(Int)

// Follows a train that sets off on the first of these moves, and runs as it would alone.
fn attempt(
  railway: Railway,
  box: SignalBox,
  moves: [Move],
  start: Start,
  search: Search,
) -> Attempt {
  var starts: List<Start> = [start], delay = Int.max_value()

  // How long it has stood for wished-for times. It could set off that much later, and get here no
  // later at all.
  var slack = 0
  for index, move in moves {
    next = moves.get(index + 1)?.leg
    if next?.beginning is not :through {
      to_stay = hindrance(railway, box, moves, starts, index) else return :stays(starts)
      delay = min(delay, slack + to_stay)
      if search is :next_stop { break }
    }

    leg = next else break
    arrival = timing.arrival_of(railway, move.leg, starts[index])
    onward = timing.unhindered_start(railway.timings, leg, arrival)
    starts.push(onward)
    if hindrance(railway, box, moves, starts, index) is some(to_pass) {
      return :hindered(min(delay, slack + to_pass))
    }

    if onward.is_from_rest {
      slack += onward.time
        - arrival.stops_at
        - timing.shortest_stand(railway.timings, leg.beginning)
    }
  }

  :hindered(delay)
}

// The soonest way to end the wait before the first of these moves, if that wait is needless.
fn soonest(
  railway: Railway,
  box: SignalBox,
  moves: [Move],
  previous: Arrival?,
  search: Search,
) -> List<Start>? {
  var start = timing.unhindered_start(railway.timings, moves[0].leg, previous)
  while start.reserved < moves[0].start.reserved {
    delay = match attempt(railway, box, moves, start, search) {
      :stays(starts) => return starts
      :hindered(seconds) => seconds
    }

    // If it can't run through, its next chance is as soon as it has stopped.
    time = if previous is some(arrival) and not start.is_from_rest {
      arrival.stops_at
    } else {
      start.time + delay
    }

    start = Start { reserved: time, time, is_from_rest: true }
  }

  none
}

// The way to end a train's first needless wait, or its next one once it has gone sooner like this.
fn next_sooner(
  railway: Railway,
  plan: Plan,
  train: Size,
  search: Search,
  after: Sooner?,
) -> Sooner? {
  moves = plan.moves[train]
  var from = 0, previous: Arrival? = none
  if after is some(Sooner { first, starts, .. }) {
    from = first + starts.size
    previous = timing.arrival_of(railway, moves[from - 1].leg, starts[starts.size - 1])
  }

  for first in from..moves.size {
    if soonest(railway, plan.box, moves[first..], previous, search) is some(starts) {
      return Sooner { train, first, starts }
    }

    previous = moves[first].arrival
  }

  none
}

// Finds needless waits that can all be ended together. Where two would want the same track, the one
// that can end first has it, or else the higher priority, or else the train that's listed first.
// There are none only if the day has none that the search looks for.
fn find(railway: Railway, plan: Plan, search: Search) -> List<Sooner> {
  var found = List<Sooner>()
  for train in 0..plan.moves.size {
    if next_sooner(railway, plan, train, search, after: none) is some(sooner) { found.push(sooner) }
  }

  var chosen = List<Sooner>(), taken = Map<Piece, List<Need>>()
  while found.find_min_by(sooner => rank(railway, sooner)) is some(earliest) {
    sooner = found.swap_remove(earliest)
    var needs = List<Need>()
    for index in 0..sooner.starts.size {
      needs.append(
        needs_of(railway, plan.moves[sooner.train][sooner.first..], sooner.starts, index)
      )
    }

    if needs.any(need => taken.get(need.piece) is some(others) and need.is_contested(others)) {
      continue
    }

    for need in needs { taken.get_or_insert(need.piece, []).push(need) }
    if search is :whole_day
        and next_sooner(railway, plan, sooner.train, search, after: sooner) is some(next) {
      found.push(next)
    }

    chosen.push(sooner)
  }

  chosen
}

fn rank(railway: Railway, sooner: Sooner) -> (Int, Int, Int) {
  (sooner.starts[0].reserved, -railway.trains[sooner.train].priority, sooner.train)
}

// Whether any of these needs for the same piece is another train's, at the same time.
fn Need.is_contested(self, others: [Need]) -> Bool {
  others.any(other => other.train != @train and @from < other.until and other.from < @until)
}

// The order of a day's steps, once these trains have gone sooner. Each finds room when its turn
// comes, as it had room at that time.
fn order_of(plan: Plan, sooner: [Sooner]) -> List<Step> {
  var trains = List<Times>()
  for train, moves in plan.moves {
    if moves.is_empty() { continue }
    var reserved = moves.map(move => move.start.reserved)
    for change in sooner {
      if change.train != train { continue }
      for index, start in change.starts { reserved[change.first + index] = start.reserved }
    }

    brought_out = min(plan.brought_out_at(train), reserved[0])
    trains.push(Times { train, brought_out, reserved })
  }

  running_order.by_time(trains)
}
