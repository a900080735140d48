// Looks for needless waits in the slow and obvious way, by trying every second of every wait. It
// works out for itself what a train would hold, and counts the trains at each place.
import ./dispatch
import ./helpers { first_plan }
import ./ledger { Hold, Ledger }
import ./random_galas { fixed_run }
import ./replan
import ./route
import ./story

// A section, or all the tracks of a place, with the holds that other trains have there.
data Berths { count: Int, holds: List<Hold> }

fn Berths.new(ledgers: [Ledger], train: Size) -> Berths {
  holds = ledgers.flat_map(ledger => ledger.holds).filter(hold => hold.train != train)
  Berths { count: ledgers.size, holds }
}

fn Berths.has_room_at(self, time: Int) -> Bool {
  @holds.count(hold => hold.from <= time < hold.until) < @count
}

// Room can only run out as a hold begins.
fn Berths.has_room(self, from: Int, until: Int) -> Bool {
  @has_room_at(from)
    and @holds.all(hold => not (from < hold.from < until) or @has_room_at(hold.from))
}

// One train's moves, and the line as the others leave it.
type Outlook {
  railway: read Railway,
  moves: read List<Move>,
  goes_on: Bool,  // whether it may go on from its next booked stop, to stay at a later one
  sections: List<Berths>,
  places: List<Berths>,
}

// When the track is free behind a train whose tail passes the near end of a place (-1) or its far
// end (1), on a move that begins at `time`.
fn Outlook.freed(self, move: Move, time: Int, is_from_rest: Bool, place: Size, end: Int) -> Int {
  (leg, places) = (move.leg, @railway.places)
  half_metres = 2 * (places[place].middle - places[leg.from].middle).abs()
    + end * places[place].length
    + @railway.trains[leg.train].length
  motion = leg.motion(@railway, starts: is_from_rest, stops: true)
  time + motion.whole_seconds_to(half_metres) + @railway.timings.margin
}

// When a train that stopped at `stopped` is ready to set off on this move.
fn Outlook.ready(self, move: Move, stopped: Int) -> Int {
  timings = @railway.timings
  stand = match move.leg.beginning {
    :from_shed | :through => 0
    :call => timings.dwell
    :turnaround => max(timings.turnaround, timings.margin)
  }

  max(stopped + stand, move.leg.wished else 0)
}

// Whether the train could begin this move at `leaves`, go on as it would alone to a booked stop,
// and stay there until it really leaves. `reserves` is earlier than `leaves` if it runs through.
fn Outlook.could_go(self, first: Size, reserves: Int, leaves: Int, stops_first: Bool) -> Bool {
  var reserved = reserves, time = leaves, is_from_rest = stops_first

  // When it takes its track at the start of each move. It has the first, unless it's in the shed.
  var taken: Int? = if first == 0 { reserves } else { none }
  for index in first..@moves.size {
    move = @moves[index]
    (from, to) = (move.leg.from, move.leg.to)
    if taken is some(since)
        and not @places[from].has_room(since, @freed(move, time, is_from_rest, from, 1)) {
      return false
    }

    var behind = from
    for place in move.leg.places_ahead() {
      section = @sections[min(behind, place)]
      if not section.has_room(reserved, @freed(move, time, is_from_rest, place, -1)) {
        return false
      }

      if place != to
          and not @places[place].has_room(reserved, @freed(move, time, is_from_rest, place, 1)) {
        return false
      }

      behind = place
    }

    motion = move.leg.motion(@railway, starts: is_from_rest, stops: true)
    next = @moves.get(index + 1) else {
      put_away = time + motion.seconds() + @railway.timings.dwell
      return @places[to].has_room(reserved, put_away + @railway.timings.margin)
    }

    taken = reserved
    is_from_rest =
      @railway.trains[move.leg.train].runs[move.leg.run].calls.any(call => call.place == to)
    if is_from_rest {
      if @places[to].has_room(reserved, @freed(next, next.start.time, true, to, 1)) { return true }
      if not @goes_on { return false }
      time = @ready(next, stopped: time + motion.seconds())
      reserved = time
    } else {
      reserved = time + motion.seconds_to_braking()
      time += motion.seconds() - motion.braking
    }
  }

  panic("the last move ends the day")
}

// The first time at which the train could have made this move, if that's sooner than it did.
fn Outlook.sooner(self, index: Size) -> Int? {
  move = @moves[index]
  if not move.start.is_from_rest { return none }
  previous = @moves.get(index - 1)?.arrival
  if previous is some(arrival)
      and move.leg.beginning is :through
      and @could_go(index, arrival.brakes_at, arrival.passes_at, stops_first: false) {
    return arrival.passes_at
  }

  for time in @ready(move, stopped: previous?.stops_at else 0)..move.start.time {
    if @could_go(index, time, time, stops_first: true) { return time }
  }

  none
}

// A needless wait before one of a train's moves, and when it could have ended.
data Needless { train: Size, move: Size, could_leave: Int }

fn needless_waits(railway: Railway, plan: Plan, goes_on: Bool = true) -> List<Needless> {
  var found = List<Needless>()
  for train, moves in plan.moves {
    outlook = Outlook {
      railway,
      moves,
      goes_on,
      sections: plan.box.sections.map(section => Berths([section], train)),
      places: plan.box.places.map(tracks => Berths(tracks.map(track => track.ledger), train)),
    }

    for index, move in moves {
      if outlook.sooner(index) is some(could_leave) {
        found.push(Needless { train, move: index, could_leave })
      }

      // The search isn't too strict, as it allows what the train really did.
      is_last_stop =
        moves[index + 1..].first_where(it => it.start.is_from_rest)?.leg.beginning is not :through
      if is_last_stop {
        expect outlook.could_go(
          index, move.start.reserved, move.start.time, move.start.is_from_rest,
        )
      }
    }
  }

  found
}

test "the planner's search finds what the slow one does" {
  set_time_limit(120s)
  reach = each(Reach.all)
  for railway in fixed_run(plain: 1000, quiet: 1000) {
    plan = first_plan(railway)
    var found = List<Needless>()
    for train, moves in plan.moves {
      for move in 0..moves.size {
        previous = moves.get(move - 1)?.arrival
        if soonest(railway, plan.box, moves[move..], previous, reach) is some(starts) {
          found.push(Needless { train, move, could_leave: starts[0].time })
        }
      }
    }

    expect found == needless_waits(railway, plan, goes_on: reach is :any_stop)
  }
}

fn expect_no_needless_wait(railway: Railway) {
  expect needless_waits(railway, dispatch.plan_day(railway)) == []
}

test "no train is held for no gain, in any gala" (seed: u64) {
  expect_no_needless_wait(random_galas.gala(seed))
}

test "no train is held for no gain, in a fixed run of galas" {
  set_time_limit(120s)
  for railway in fixed_run(plain: 1000, limits: 500, timed_runs: 200, quiet: 1000) {
    expect_no_needless_wait(railway)
  }
}

// The seconds by which runs end late, each counted `priority` times.
fn weighted_lateness(railway: Railway, plan: Plan) -> Int {
  var total = 0
  for index, train in railway.trains {
    late = story.lateness(railway, plan.moves[index])
    for number, move in plan.moves[index] {
      if move.leg.to == train.runs[move.leg.run].destination() {
        total += train.priority * late[number]
      }
    }
  }

  total
}

test "only a day with a needless wait is changed, and less time is lost over many of those" {
  set_time_limit(120s)
  var savings = List<Int>()
  for railway in fixed_run(plain: 1000) {
    (first, plan) = (first_plan(railway), dispatch.plan_day(railway))
    if needless_waits(railway, first).is_empty() {
      expect plan == first
    } else {
      savings.push(weighted_lateness(railway, first) - weighted_lateness(railway, plan))
    }
  }

  expect savings.size > 50 and savings.sum() > 0
}

// One search as far as any stop would have changed some of these days.
test "a day keeps its times if going sooner to the next stop ends all its needless waits" {
  set_time_limit(120s)
  var at_risk = 0
  for railway in fixed_run(plain: 1000) {
    (routes, first) = (route.routes_of(railway), first_plan(railway))
    known = dispatch.without_needless_waits(railway, routes, first, :next_stop)
    if not needless_waits(railway, known).is_empty() { continue }
    expect dispatch.plan_day(railway).box == known.box
    if dispatch.without_needless_waits(railway, routes, first, :any_stop).box != known.box {
      at_risk += 1
    }
  }

  expect at_risk > 0
}

// Sending trains in an order that has no room for one of them panics.
test "several waits of one train can be ended together" {
  set_time_limit(120s)
  var followed_on = 0
  for railway in fixed_run(plain: 1000) {
    var plan = first_plan(railway)
    loop {
      sooner = find(railway, plan, :any_stop, follows_on: true)
      if sooner.is_empty() { break }
      followed_on += sooner.size - Set.of(sooner.map(it => it.train)).size
      order = replan.running_order(plan, sooner)
      plan = dispatch.send_trains(railway, route.routes_of(railway), order)
    }

    expect needless_waits(railway, plan) == []
  }

  expect followed_on > 50
}
