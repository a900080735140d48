// Checks that a timetable with no clash is run as wished. This plans each train in a gala of its
// own, and counts how many would want each section and place at once.
import random
import ./dispatch
import ./helpers { printed }
import ./ledger { Hold }
import ./railway { Train }
import ./random_galas { fixed_run }
import ./reader

fn plan_alone(railway: Railway, train: Train) -> Plan {
  dispatch.plan_day(Railway { ..railway, trains: [train] })
}

// The most of these holds that share a second.
fn most_at_once(holds: [Hold]) -> Int {
  holds.map(hold => holds.count(other => other.from <= hold.from < other.until)).max() else 0
}

fn has_clash(railway: Railway, alone: [Plan]) -> Bool {
  for section in 0..railway.places.size - 1 {
    if most_at_once(alone.flat_map(plan => plan.box.sections[section].holds)) > 1 { return true }
  }

  for index, place in railway.places {
    holds = alone.flat_map(plan => plan.box.places[index].flat_map(track => track.ledger.holds))
    if most_at_once(holds) > place.tracks { return true }
  }

  false
}

// The same gala, with times for each train that clash with none before it, if any are found.
fn without_clash(railway: Railway, seed: u64) -> Railway {
  var rng = random.new(seed), trains = List<Train>(), alone = List<Plan>()
  for train in railway.trains {
    for _ in 0..20 {
      trains.push(random_galas.retimed(edit rng, train))
      alone.push(plan_alone(railway, trains[trains.size - 1]))
      if not has_clash(railway, alone) { break }
      _ = trains.pop()
      _ = alone.pop()
    }
  }

  Railway { ..railway, trains }
}

fn expect_run_as_alone(railway: Railway) {
  plan = dispatch.plan_day(railway)
  for index, train in railway.trains {
    alone = plan_alone(railway, train)
    expect plan.moves[index].map(move => (move.start, move.arrival, move.last_obstacle))
      == alone.moves[0].map(move => (move.start, move.arrival, move.last_obstacle))
    if not alone.moves[0].is_empty() {
      expect plan.brought_out_at(index) == alone.brought_out_at(0)
    }
  }
}

test "no train waits in any timetable that has no clash" (seed: u64) {
  expect_run_as_alone(without_clash(random_galas.with_timed_runs(seed), seed))
}

test "no train waits in a fixed run of timetables that have no clash" {
  set_time_limit(120s)
  for seed, railway in fixed_run(plain: 2000) {
    expect_run_as_alone(without_clash(railway, u64(seed)))
  }
}

test "the planner finds a clash just where counting does" {
  set_time_limit(120s)
  var clashes = 0
  for railway in fixed_run(quiet: 2000) {
    is_found = order_as_wished(railway, route.routes_of(railway)) is none
    expect is_found == has_clash(railway, railway.trains.map(train => plan_alone(railway, train)))
    if is_found { clashes += 1 }
  }

  expect 500 < clashes < 1500
}

fn clashes(trains: Str) -> Bool {
  railway = reader.read_railway("""
    station Foot: km 0, length 100, tracks 1
    station Top: km 1, length 100, tracks 3
    train First: length 50, speed 36, starting 0, braking 0
    run: Foot 10:00, Top
    train Second: length 50
    {trains}
    """)
  order_as_wished(railway, route.routes_of(railway)) is none
}

// With the margin, First gives up its platform at 10:00:38 and the single line at 10:02:08.
test "track can be taken in the second that it's given up, and no sooner" {
  expect clashes("run: Foot 10:05:37, Top") and not clashes("run: Foot 10:05:38, Top")
  expect clashes("run: Top 10:02:07, Foot") and not clashes("run: Top 10:02:08, Foot")
}

test "a train isn't held to lose less time, if nobody would lose any" {
  gala = """
    station Foot: km 0, length 120, tracks 1
    station Birch: km 1, length 120
    station Summit: km 4, length 120, tracks 1
    train Heather: length 40
      run: Birch 10:25, Summit
      run: Summit 10:45, Birch 13:00, Foot
    train Duchess: length 40
      run: Summit 10:01, Foot
      run: Foot 11:19, Birch
    train Wren: length 40
      run: Foot 09:50, Birch 10:59, Summit
      run: Summit 12:14, Foot
    """
  expect printed(gala) == """
    Gala day

    Wished    Train    From    To      Leaves    Arrives   Outcome
    09:50:00  Wren     Foot    Summit  09:50:00  11:08:50  on time
    10:01:00  Duchess  Summit  Foot    10:01:00  10:13:50  on time
    10:25:00  Heather  Birch   Summit  10:25:00  10:34:50  on time
    10:45:00  Heather  Summit  Foot    10:45:00  13:03:50  on time
    11:19:00  Duchess  Foot    Birch   11:19:00  11:22:50  on time
    12:14:00  Wren     Summit  Foot    12:14:00  12:26:50  on time

    Heather, 40 m, priority 1
      10:20:00  Boards at Birch, due out at 10:25.
      10:25:00  Runs up to Summit, arriving at 10:34:50, on time.
      10:34:50  Turns round at Summit, due out at 10:45.
      10:45:00  Runs down to Birch, arriving at 10:54:50, on time.
      10:54:50  Calls at Birch, due out at 13:00.
      13:00:00  Runs down to Foot, arriving at 13:03:50, on time.
      13:03:50  Ends its day at Foot.

    Duchess, 40 m, priority 1
      09:56:00  Boards at Summit, due out at 10:01.
      10:01:00  Runs down to Foot, arriving at 10:13:50, on time.
      10:13:50  Turns round at Foot, due out at 11:19.
      11:19:00  Runs up to Birch, arriving at 11:22:50, on time.
      11:22:50  Ends its day at Birch.

    Wren, 40 m, priority 1
      09:45:00  Boards at Foot, due out at 09:50.
      09:50:00  Runs up to Birch, arriving at 09:53:50, on time.
      09:53:50  Calls at Birch, due out at 10:59.
      10:59:00  Runs up to Summit, arriving at 11:08:50, on time.
      11:08:50  Turns round at Summit, due out at 12:14.
      12:14:00  Runs down to Foot, arriving at 12:26:50, on time.
      12:26:50  Ends its day at Foot.

    """
}

test "a train isn't held for fear of a jam, if all can run as wished" {
  gala = """
    station Foot: km 0, length 120
    station Halt: km 2, length 120, tracks 1
    station Birch: km 3, length 120
    station Summit: km 6, length 120, tracks 1
    train Heather: length 40
      run: Foot 08:54, Summit
      run: Summit 11:18, Halt
    train Duchess: length 40
      run: Summit 08:40, Birch 10:55, Foot
    train Wren: length 40
      run: Foot 09:50, Halt 10:02, Birch 12:11, Summit
    """
  expect printed(gala) == """
    Gala day

    Wished    Train    From    To      Leaves    Arrives   Outcome
    08:40:00  Duchess  Summit  Foot    08:40:00  11:04:50  on time
    08:54:00  Heather  Foot    Summit  08:54:00  09:12:50  on time
    09:50:00  Wren     Foot    Summit  09:50:00  12:20:50  on time
    11:18:00  Heather  Summit  Halt    11:18:00  11:30:50  on time

    Heather, 40 m, priority 1
      08:49:00  Boards at Foot, due out at 08:54.
      08:54:00  Runs up to Summit, arriving at 09:12:50, on time.
      09:12:50  Turns round at Summit, due out at 11:18.
      11:18:00  Runs down to Halt, arriving at 11:30:50, on time.
      11:30:50  Ends its day at Halt.

    Duchess, 40 m, priority 1
      08:35:00  Boards at Summit, due out at 08:40.
      08:40:00  Runs down to Birch, arriving at 08:49:50, on time.
      08:49:50  Calls at Birch, due out at 10:55.
      10:55:00  Runs down to Foot, arriving at 11:04:50, on time.
      11:04:50  Ends its day at Foot.

    Wren, 40 m, priority 1
      09:45:00  Boards at Foot, due out at 09:50.
      09:50:00  Runs up to Halt, arriving at 09:56:50, on time.
      09:56:50  Calls at Halt, due out at 10:02.
      10:02:00  Runs up to Birch, arriving at 10:05:50, on time.
      10:05:50  Calls at Birch, due out at 12:11.
      12:11:00  Runs up to Summit, arriving at 12:20:50, on time.
      12:20:50  Ends its day at Summit.

    """
}

// Once Heather is held, Wren is too, and neither could go sooner unless the other did.
test "two trains don't wait on each other, if all can run as wished" {
  day = printed("""
    station Foot: km 0, length 120, tracks 1
    station Birch: km 1, length 120
    station Summit: km 2, length 120, tracks 1
    train Heather: length 40
      run: Foot 09:00, Summit
      run: Summit 10:15, Birch 14:00, Foot
    train Duchess: length 40
      run: Birch 09:30, Foot
      run: Foot 11:00, Birch
    train Wren: length 40
      run: Foot 08:30, Birch
      run: Birch 10:30, Summit
      run: Summit 12:00, Foot
    """)
  expect not day.contains("Waits") and not day.contains("late")
}

// Duchess has to be given the track that Heather leaves, and not the one that's empty.
test "a train boards on time, if all can run as wished" {
  day = printed("""
    station Foot: km 0, length 120
    station Birch: km 2, length 120
    station Summit: km 2.5, length 120
    train Heather: length 40
      run: Summit 09:40, Birch
      run: Birch 09:55, Summit
    train Duchess: length 40
      run: Foot 09:57, Birch
    train Wren: length 40
      run: Birch 10:00, Summit
    """)
  expect day.contains("09:55:00  Boards at Birch, due out at 10:00.")
}
