// Looks for needless waits in the slow and obvious way, by trying every second of every wait. It
// works out for itself what a train would hold, and counts the trains at each place. Examples
// come last.
import ./helpers { first_plan, printed }
import ./ledger { Hold, Ledger }
import ./random_galas { fixed_run }
import ./story

// A section, or all the tracks of a place, with the holds that other trains have there.
data Berths { count: Int, holds: List<Hold> }

fn Berths.new(ledgers: [Ledger], train: Size) -> Berths {
  holds = ledgers.flat_map(ledger => ledger.holds).filter(hold => hold.train != train)
  Berths { count: ledgers.size, holds }
}

fn Berths.has_room_at(self, time: Int) -> Bool {
  @holds.count(hold => hold.from <= time < hold.until) < @count
}

// Room can only run out as a hold begins.
fn Berths.has_room(self, from: Int, until: Int) -> Bool {
  @has_room_at(from)
    and @holds.all(hold => not (from < hold.from < until) or @has_room_at(hold.from))
}

// One train's moves, and the line as the others leave it.
type Outlook {
  railway: read Railway,
  moves: read List<Move>,
  goes_on: Bool,  // whether it may go on from its next booked stop, to stay at a later one
  sections: List<Berths>,
  places: List<Berths>,
}

// When the track is free behind a train whose tail passes the near end of a place (-1) or its far
// end (1), on a move that begins at `time`.
fn Outlook.freed(self, move: Move, time: Int, is_from_rest: Bool, place: Size, end: Int) -> Int {
  (leg, places) = (move.leg, @railway.places)
  half_metres = 2 * (places[place].middle - places[leg.from].middle).abs()
    + end * places[place].length
    + @railway.trains[leg.train].length
  motion = leg.motion(@railway, starts: is_from_rest, stops: true)
  time + motion.whole_seconds_to(half_metres) + @railway.timings.margin
}

// When a train that stopped at `stopped` is ready to set off on this move.
fn Outlook.ready(self, move: Move, stopped: Int) -> Int {
  timings = @railway.timings
  stand = match move.leg.beginning {
    :from_shed | :through => 0
    :call => timings.dwell
    :turnaround => max(timings.turnaround, timings.margin)
  }

  max(stopped + stand, move.leg.wished else 0)
}

// Whether the train could begin this move at `leaves`, go on as it would alone to a booked stop,
// and stay there until it really leaves. `reserves` is earlier than `leaves` if it runs through.
fn Outlook.could_go(self, first: Size, reserves: Int, leaves: Int, stops_first: Bool) -> Bool {
  var reserved = reserves, time = leaves, is_from_rest = stops_first

  // When it takes its track at the start of each move. It has the first, unless it's in the shed.
  var taken: Int? = if first == 0 { reserves } else { none }
  for index in first..@moves.size {
    move = @moves[index]
    (from, to) = (move.leg.from, move.leg.to)
    if taken is some(since)
        and not @places[from].has_room(since, @freed(move, time, is_from_rest, from, 1)) {
      return false
    }

    var behind = from
    for place in move.leg.places_ahead() {
      section = @sections[min(behind, place)]
      if not section.has_room(reserved, @freed(move, time, is_from_rest, place, -1)) {
        return false
      }

      if place != to
          and not @places[place].has_room(reserved, @freed(move, time, is_from_rest, place, 1)) {
        return false
      }

      behind = place
    }

    motion = move.leg.motion(@railway, starts: is_from_rest, stops: true)
    next = @moves.get(index + 1) else {
      put_away = time + motion.seconds() + @railway.timings.dwell
      return @places[to].has_room(reserved, put_away + @railway.timings.margin)
    }

    taken = reserved
    is_from_rest =
      @railway.trains[move.leg.train].runs[move.leg.run].calls.any(call => call.place == to)
    if is_from_rest {
      if @places[to].has_room(reserved, @freed(next, next.start.time, true, to, 1)) { return true }
      if not @goes_on { return false }
      time = @ready(next, stopped: time + motion.seconds())
      reserved = time
    } else {
      reserved = time + motion.seconds_to_braking()
      time += motion.seconds() - motion.braking
    }
  }

  panic("the last move ends the day")
}

// The first time at which the train could have made this move, if that's sooner than it did.
fn Outlook.sooner(self, index: Size) -> Int? {
  move = @moves[index]
  if not move.start.is_from_rest { return none }
  previous = @moves.get(index - 1)?.arrival
  if previous is some(arrival)
      and move.leg.beginning is :through
      and @could_go(index, arrival.brakes_at, arrival.passes_at, stops_first: false) {
    return arrival.passes_at
  }

  for time in @ready(move, stopped: previous?.stops_at else 0)..move.start.time {
    if @could_go(index, time, time, stops_first: true) { return time }
  }

  none
}

// A needless wait before one of a train's moves, and when it could have ended.
data Needless { train: Size, move: Size, could_leave: Int }

fn needless_waits(railway: Railway, plan: Plan, goes_on: Bool = true) -> List<Needless> {
  var found = List<Needless>()
  for train, moves in plan.moves {
    outlook = Outlook {
      railway,
      moves,
      goes_on,
      sections: plan.box.sections.map(section => Berths([section], train)),
      places: plan.box.places.map(tracks => Berths(tracks.map(track => track.ledger), train)),
    }

    for index, move in moves {
      if outlook.sooner(index) is some(could_leave) {
        found.push(Needless { train, move: index, could_leave })
      }

      // The search isn't too strict, as it allows what the train really did.
      is_last_stop =
        moves[index + 1..].first_where(it => it.start.is_from_rest)?.leg.beginning is not :through
      if is_last_stop {
        expect outlook.could_go(
          index, move.start.reserved, move.start.time, move.start.is_from_rest,
        )
      }
    }
  }

  found
}

test "the planner's search finds what the slow one does" {
  set_time_limit(120s)
  search = each(Search.next_stop, :any_stop)
  for railway in fixed_run(plain: 1000, quiet: 1000) {
    plan = first_plan(railway)
    var found = List<Needless>()
    for train, moves in plan.moves {
      for move in 0..moves.size {
        previous = moves.get(move - 1)?.arrival
        if soonest(railway, plan.box, moves[move..], previous, search) is some(starts) {
          found.push(Needless { train, move, could_leave: starts[0].time })
        }
      }
    }

    expect found == needless_waits(railway, plan, goes_on: search is :any_stop)
  }
}

fn expect_no_needless_wait(railway: Railway) {
  expect needless_waits(railway, dispatch.plan_day(railway)) == []
}

test "no train is held for no gain, in any gala" (seed: u64) {
  expect_no_needless_wait(random_galas.gala(seed))
}

test "no train is held for no gain, in a fixed run of galas" {
  set_time_limit(120s)
  for railway in fixed_run(plain: 1000, limits: 500, timed_runs: 200, quiet: 1000) {
    expect_no_needless_wait(railway)
  }
}

// The seconds by which runs end late, each counted `priority` times.
fn weighted_lateness(railway: Railway, plan: Plan) -> Int {
  var total = 0
  for index, train in railway.trains {
    late = story.lateness(railway, plan.moves[index])
    for number, move in plan.moves[index] {
      if move.leg.to == train.runs[move.leg.run].destination() {
        total += train.priority * late[number]
      }
    }
  }

  total
}

test "only a day with a needless wait is changed, and less time is lost over many of those" {
  set_time_limit(120s)
  var savings = List<Int>()
  for railway in fixed_run(plain: 1000) {
    (first, plan) = (first_plan(railway), dispatch.plan_day(railway))
    if needless_waits(railway, first).is_empty() {
      expect plan == first
    } else {
      savings.push(weighted_lateness(railway, first) - weighted_lateness(railway, plan))
    }
  }

  expect savings.size > 50 and savings.sum() > 0
}

// Where that leaves no needless wait, the day is done. Searching as far as any stop from the start
// would give some of these days other times.
test "waits that can end at the next stop are ended before any others" {
  set_time_limit(120s)
  var at_risk = 0
  for railway in fixed_run(plain: 1000) {
    (routes, first) = (route.routes_of(railway), first_plan(railway))
    nearest = end_at_next_stop(railway, routes, first)
    if not needless_waits(railway, nearest).is_empty() { continue }
    expect dispatch.plan_day(railway).box == nearest.box
    if end_at_any_stop(railway, routes, first).box != nearest.box { at_risk += 1 }
  }

  expect at_risk > 0
}

// Sending trains in an order that has no room for one of them panics.
test "several waits of one train can be ended together" {
  set_time_limit(120s)
  var later_waits = 0
  for railway in fixed_run(plain: 1000) {
    var plan = first_plan(railway)
    loop {
      sooner = find(railway, plan, :whole_day)
      if sooner.is_empty() { break }
      later_waits += sooner.size - Set.of(sooner.map(it => it.train)).size
      order = order_of(plan, sooner)
      plan = dispatch.plan_in_order(railway, route.routes_of(railway), order)
    }

    expect needless_waits(railway, plan) == []
  }

  expect later_waits > 50
}

test "a train gives way on its second run, and not on its first, where it's in nobody's way" {
  gala = """
    station Foot: km 0, length 100
    station Halfway: km 2, length 100
    station Summit: km 5, length 100
    train Duchess: length 50, priority 10
      run: Summit 10:35, Halfway, Foot
      run: Foot 11:00, Summit
    train Wren: length 50, speed 10
      run: Summit 09:10, Foot
      run: Foot 10:55, Summit
    """
  expect printed(gala) == """
    Gala day

    Wished    Train    From    To      Leaves    Arrives   Outcome
    09:10:00  Wren     Summit  Foot    09:10:00  09:40:50  on time
    10:35:00  Duchess  Summit  Foot    10:35:00  10:52:40  on time
    10:55:00  Wren     Foot    Summit  11:07:02  11:37:52  12 min 2 s late
    11:00:00  Duchess  Foot    Summit  11:00:00  11:15:50  on time

    Duchess, 50 m, priority 10
      10:30:00  Boards at Summit, due out at 10:35.
      10:35:00  Runs down to Halfway, arriving at 10:44:50, on time.
      10:44:50  Calls at Halfway.
      10:45:50  Runs down to Foot, arriving at 10:52:40, on time.
      10:52:40  Turns round at Foot, due out at 11:00.
      11:00:00  Runs up to Summit, arriving at 11:15:50, on time.
      11:15:50  Ends its day at Summit.

    Wren, 50 m, priority 1
      09:05:00  Boards at Summit, due out at 09:10.
      09:10:00  Runs down to Foot, arriving at 09:40:50, on time.
      09:40:50  Turns round at Foot, due out at 10:55.
      10:55:00  Waits at Foot for Duchess to go first.
                It gives way, as Duchess has priority.
      11:07:02  Runs up to Summit, arriving at 11:37:52, 12 min 2 s late.
      11:37:52  Ends its day at Summit.

    """
}

test "a train that goes sooner goes on from its next stop too" {
  gala = """
    station Foot: km 0, length 100
    station Birch: km 3, length 100
    station Tarn: km 5, length 100
    station Summit: km 8, length 100
    train Duchess: length 50, speed 10, priority 10
      run: Summit 10:40, Foot
    train Wren: length 50, speed 12
      run: Summit 10:15, Tarn, Foot
      run: Foot 11:10, Summit
    """
  expect printed(gala) == """
    Gala day

    Wished    Train    From    To      Leaves    Arrives   Outcome
    10:15:00  Wren     Summit  Foot    10:15:00  10:57:40  on time
    10:40:00  Duchess  Summit  Foot    10:40:00  11:28:50  on time
    11:10:00  Wren     Foot    Summit  11:28:54  12:09:44  18 min 54 s late

    Duchess, 50 m, priority 10
      10:35:00  Boards at Summit, due out at 10:40.
      10:40:00  Runs down to Foot, arriving at 11:28:50, on time.
      11:28:50  Ends its day at Foot.

    Wren, 50 m, priority 1
      10:10:00  Boards at Summit, due out at 10:15.
      10:15:00  Runs down to Tarn, arriving at 10:30:50, on time.
      10:30:50  Calls at Tarn.
      10:31:50  Runs down to Foot, arriving at 10:57:40, on time.
      10:57:40  Turns round at Foot, due out at 11:10.
      11:10:00  Waits at Foot for Duchess to come down the single line.
                It gives way, as Duchess has priority.
      11:28:54  Runs up to Summit, arriving at 12:09:44, 18 min 54 s late.
      12:09:44  Ends its day at Summit.

    """
}

test "the trains behind one that goes sooner go sooner too" {
  gala = """
    station Foot: km 0, length 100
    station Halfway: km 3, length 100
    station Summit: km 5, length 100
    train Wren: length 50
      run: Summit 10:00, Halfway, Foot
    train Heather: length 50, speed 12
      run: Summit 10:15, Halfway, Foot
    train Quarryman: length 50, speed 10
      run: Foot 10:45, Summit
    train Duchess: length 50, priority 5
      run: Summit 10:45, Foot
    """
  expect printed(gala) == """
    Gala day

    Wished    Train      From    To      Leaves    Arrives   Outcome
    10:00:00  Wren       Summit  Foot    10:00:00  10:17:40  on time
    10:15:00  Heather    Summit  Foot    10:15:00  10:42:40  on time
    10:45:00  Quarryman  Foot    Summit  11:01:02  11:31:52  16 min 2 s late
    10:45:00  Duchess    Summit  Foot    10:45:00  11:00:50  on time

    Wren, 50 m, priority 1
      09:55:00  Boards at Summit, due out at 10:00.
      10:00:00  Runs down to Halfway, arriving at 10:06:50, on time.
      10:06:50  Calls at Halfway.
      10:07:50  Runs down to Foot, arriving at 10:17:40, on time.
      10:17:40  Ends its day at Foot.

    Heather, 50 m, priority 1
      10:10:00  Boards at Summit, due out at 10:15.
      10:15:00  Runs down to Halfway, arriving at 10:25:50, on time.
      10:25:50  Calls at Halfway.
      10:26:50  Runs down to Foot, arriving at 10:42:40, on time.
      10:42:40  Ends its day at Foot.

    Quarryman, 50 m, priority 1
      10:40:00  Boards at Foot, due out at 10:45.
      10:45:00  Waits at Foot for Duchess to come down the single line.
                It gives way, as Duchess has priority.
      11:01:02  Runs up to Summit, arriving at 11:31:52, 16 min 2 s late.
      11:31:52  Ends its day at Summit.

    Duchess, 50 m, priority 5
      10:40:00  Boards at Summit, due out at 10:45.
      10:45:00  Runs down to Foot, arriving at 11:00:50, on time.
      11:00:50  Ends its day at Foot.

    """
}

test "a train goes on to its next stop even if its run ends no sooner" {
  gala = """
    station Foot: km 0, length 100
    station Birch: km 2, length 100
    station Tarn: km 3, length 100
    station Summit: km 6, length 100
    train Heather: length 50, speed 12
      run: Summit 10:15, Foot
    train Ptarmigan: length 50
      run: Summit 10:35, Foot
      run: Foot 11:05, Birch, Summit
    train Wren: length 50, speed 12
      run: Foot 10:00, Tarn, Summit
    """
  expect printed(gala) == """
    Gala day

    Wished    Train      From    To      Leaves    Arrives   Outcome
    10:00:00  Wren       Foot    Summit  10:00:00  11:00:52  28 min 12 s late
    10:15:00  Heather    Summit  Foot    10:15:00  10:45:50  on time
    10:35:00  Ptarmigan  Summit  Foot    10:35:00  10:53:50  on time
    11:05:00  Ptarmigan  Foot    Summit  11:05:00  11:25:40  on time

    Heather, 50 m, priority 1
      10:10:00  Boards at Summit, due out at 10:15.
      10:15:00  Runs down to Foot, arriving at 10:45:50, on time.
      10:45:50  Ends its day at Foot.

    Ptarmigan, 50 m, priority 1
      10:30:00  Boards at Summit, due out at 10:35.
      10:35:00  Runs down to Foot, arriving at 10:53:50, on time.
      10:53:50  Turns round at Foot, due out at 11:05.
      11:05:00  Runs up to Birch, arriving at 11:11:50, on time.
      11:11:50  Calls at Birch.
      11:12:50  Runs up to Summit, arriving at 11:25:40, on time.
      11:25:40  Ends its day at Summit.

    Wren, 50 m, priority 1
      09:55:00  Boards at Foot, due out at 10:00.
      10:00:00  Runs up to Tarn, arriving at 10:15:50, on time.
      10:15:50  Calls at Tarn.
      10:16:50  Waits at Tarn for Heather to come down the single line.
      10:30:56  Waits at Tarn for Ptarmigan to come down the single line.
                It gives way, as that seems to lose less time.
      10:45:02  Runs up to Summit, arriving at 11:00:52, 28 min 12 s late.
      11:00:52  Ends its day at Summit.

    """
}

test "a train still gives way if going on would hold up the other" {
  gala = """
    station Foot: km 0, length 100
    station Halfway: km 2, length 100
    station Summit: km 5, length 100
    train Duchess: length 50, priority 10
      run: Summit 10:35, Halfway, Foot
      run: Foot 11:00, Summit
    train Wren: length 50, speed 10
      run: Summit 10:20, Foot
      run: Foot 10:55, Summit
    """
  expect printed(gala) == """
    Gala day

    Wished    Train    From    To      Leaves    Arrives   Outcome
    10:20:00  Wren     Summit  Foot    10:45:02  11:19:52  29 min 2 s late
    10:35:00  Duchess  Summit  Foot    10:35:00  10:52:40  on time
    10:55:00  Wren     Foot    Summit  11:24:52  11:55:42  29 min 52 s late
    11:00:00  Duchess  Foot    Summit  11:00:00  11:15:50  on time

    Duchess, 50 m, priority 10
      10:30:00  Boards at Summit, due out at 10:35.
      10:35:00  Runs down to Halfway, arriving at 10:44:50, on time.
      10:44:50  Calls at Halfway.
      10:45:50  Runs down to Foot, arriving at 10:52:40, on time.
      10:52:40  Turns round at Foot, due out at 11:00.
      11:00:00  Runs up to Summit, arriving at 11:15:50, on time.
      11:15:50  Ends its day at Summit.

    Wren, 50 m, priority 1
      10:15:00  Boards at Summit, due out at 10:20.
      10:20:00  Waits at Summit for Duchess to go first.
                It gives way, as Duchess has priority.
      10:45:02  Runs down to Halfway, arriving at 11:03:52, 25 min 2 s late.
      11:03:52  Waits at Halfway for Duchess to come up the single line.
      11:07:02  Runs down to Foot, arriving at 11:19:52, 29 min 2 s late.
      11:19:52  Turns round at Foot, and can't be ready for 10:55.
                It came in at 11:19:52 and must stand for 5 min, so it carries 29 min 52 s of delay forward.
      11:24:52  Runs up to Summit, arriving at 11:55:42, 29 min 52 s late.
      11:55:42  Ends its day at Summit.

    """
}

test "a train doesn't wait for track that's promised for later" {
  gala = """
    station Foot: km 0, length 100
    station Halfway: km 2, length 100
    station Summit: km 4, length 100
    train Wren: length 50
      run: Foot 10:00, Summit
      run: Summit 10:20, Foot
    train Duchess: length 50, priority 10
      run: Summit 10:20, Foot
    train Heather: length 50, speed 10
      run: Foot 10:05, Summit
    """
  expect printed(gala).contains("10:00:00  Runs up to Summit, arriving at 10:12:50, on time.")
}

test "an evening train doesn't hold a morning one all day" {
  gala = """
    station Foot: km 0, length 120
    station Halt: km 1, length 120, tracks 1
    station Summit: km 3, length 120
    train Wren: length 40
      run: Summit 10:00, Halt
      run: Halt 10:40, Summit
    train Duchess: length 40, priority 200
      run: Halt 10:30, Foot
    train Heather: length 40
      run: Halt 10:00, Summit
    train Diner: length 40
      run: Foot 19:00, Summit
    """
  expect printed(gala) == """
    Gala day

    Wished    Train    From    To      Leaves    Arrives   Outcome
    10:00:00  Wren     Summit  Halt    10:31:12  10:38:02  31 min 12 s late
    10:00:00  Heather  Halt    Summit  10:00:00  10:06:50  on time
    10:30:00  Duchess  Halt    Foot    10:30:00  10:33:50  on time
    10:40:00  Wren     Halt    Summit  10:43:02  10:49:52  3 min 2 s late
    19:00:00  Diner    Foot    Summit  19:00:00  19:09:50  on time

    Wren, 40 m, priority 1
      09:55:00  Boards at Summit, due out at 10:00.
      10:00:00  Waits at Summit for Heather to come up the single line.
      10:06:56  Waits at Summit for Duchess to use a track at Halt first.
                It gives way, as Duchess has priority.
      10:25:00  Waits at Summit for Duchess to free a track at Halt.
      10:31:12  Runs down to Halt, arriving at 10:38:02, 31 min 12 s late.
      10:38:02  Turns round at Halt, and can't be ready for 10:40.
                It came in at 10:38:02 and must stand for 5 min, so it carries 3 min 2 s of delay forward.
      10:43:02  Runs up to Summit, arriving at 10:49:52, 3 min 2 s late.
      10:49:52  Ends its day at Summit.

    Duchess, 40 m, priority 200
      10:25:00  Boards at Halt, due out at 10:30.
      10:30:00  Runs down to Foot, arriving at 10:33:50, on time.
      10:33:50  Ends its day at Foot.

    Heather, 40 m, priority 1
      09:55:00  Boards at Halt, due out at 10:00.
      10:00:00  Runs up to Summit, arriving at 10:06:50, on time.
      10:06:50  Ends its day at Summit.

    Diner, 40 m, priority 1
      18:55:00  Boards at Foot, due out at 19:00.
      19:00:00  Runs up to Summit, arriving at 19:09:50, on time.
      19:09:50  Ends its day at Summit.

    """
}

test "a train that stands all day at the other end of the line doesn't hold a morning one" {
  gala = """
    station Foot: km 0, length 120
    station Halt: km 1, length 120, tracks 1
    station Summit: km 3, length 120
    train Wren: length 40
      run: Summit 10:00, Halt
      run: Halt 10:40, Summit
    train Duchess: length 40, priority 200
      run: Halt 10:30, Foot
    train Heather: length 40
      run: Halt 10:00, Summit
    train Diner: length 40
      run: Summit 08:00, Foot
      run: Foot 19:00, Summit
    """
  expect printed(gala) == """
    Gala day

    Wished    Train    From    To      Leaves    Arrives   Outcome
    08:00:00  Diner    Summit  Foot    08:00:00  08:09:50  on time
    10:00:00  Wren     Summit  Halt    10:31:12  10:38:02  31 min 12 s late
    10:00:00  Heather  Halt    Summit  10:00:00  10:06:50  on time
    10:30:00  Duchess  Halt    Foot    10:30:00  10:33:50  on time
    10:40:00  Wren     Halt    Summit  10:43:02  10:49:52  3 min 2 s late
    19:00:00  Diner    Foot    Summit  19:00:00  19:09:50  on time

    Wren, 40 m, priority 1
      09:55:00  Boards at Summit, due out at 10:00.
      10:00:00  Waits at Summit for Heather to come up the single line.
      10:06:56  Waits at Summit for Duchess to use a track at Halt first.
                It gives way, as Duchess has priority.
      10:25:00  Waits at Summit for Duchess to free a track at Halt.
      10:31:12  Runs down to Halt, arriving at 10:38:02, 31 min 12 s late.
      10:38:02  Turns round at Halt, and can't be ready for 10:40.
                It came in at 10:38:02 and must stand for 5 min, so it carries 3 min 2 s of delay forward.
      10:43:02  Runs up to Summit, arriving at 10:49:52, 3 min 2 s late.
      10:49:52  Ends its day at Summit.

    Duchess, 40 m, priority 200
      10:25:00  Boards at Halt, due out at 10:30.
      10:30:00  Runs down to Foot, arriving at 10:33:50, on time.
      10:33:50  Ends its day at Foot.

    Heather, 40 m, priority 1
      09:55:00  Boards at Halt, due out at 10:00.
      10:00:00  Runs up to Summit, arriving at 10:06:50, on time.
      10:06:50  Ends its day at Summit.

    Diner, 40 m, priority 1
      07:55:00  Boards at Summit, due out at 08:00.
      08:00:00  Runs down to Foot, arriving at 08:09:50, on time.
      08:09:50  Turns round at Foot, due out at 19:00.
      19:00:00  Runs up to Summit, arriving at 19:09:50, on time.
      19:09:50  Ends its day at Summit.

    """
}
