// Checks that a timetable with no clash is run as wished. This plans each train in a gala of its
// own, and counts how many would want each section and place at once.
import random
import ./dispatch
import ./ledger { Hold }
import ./railway { Train }
import ./random_galas { fixed_run }
import ./reader

fn plan_alone(railway: Railway, train: Train) -> Plan {
  dispatch.plan_day(Railway { ..railway, trains: [train] })
}

// The most of these holds that share a second.
fn most_at_once(holds: [Hold]) -> Int {
  holds.map(hold => holds.count(other => other.from <= hold.from < other.until)).max() else 0
}

fn has_clash(railway: Railway, alone: [Plan]) -> Bool {
  for section in 0..railway.places.size - 1 {
    if most_at_once(alone.flat_map(plan => plan.box.sections[section].holds)) > 1 { return true }
  }

  for index, place in railway.places {
    holds = alone.flat_map(plan => plan.box.places[index].flat_map(track => track.ledger.holds))
    if most_at_once(holds) > place.tracks { return true }
  }

  false
}

// The same gala, with times for each train that clash with none before it, if any are found.
fn without_clash(railway: Railway, seed: u64) -> Railway {
  var rng = random.new(seed), trains = List<Train>(), alone = List<Plan>()
  for train in railway.trains {
    for _ in 0..20 {
      trains.push(random_galas.retimed(edit rng, train))
      alone.push(plan_alone(railway, trains[trains.size - 1]))
      if not has_clash(railway, alone) { break }
      _ = trains.pop()
      _ = alone.pop()
    }
  }

  Railway { ..railway, trains }
}

fn expect_run_as_alone(railway: Railway) {
  plan = dispatch.plan_day(railway)
  for index, train in railway.trains {
    alone = plan_alone(railway, train)
    expect plan.moves[index].map(move => (move.start, move.arrival, move.last_obstacle))
      == alone.moves[0].map(move => (move.start, move.arrival, move.last_obstacle))
    if not alone.moves[0].is_empty() {
      expect plan.brought_out_at(index) == alone.brought_out_at(0)
    }
  }
}

test "no train waits in any timetable that has no clash" (seed: u64) {
  expect_run_as_alone(without_clash(random_galas.with_timed_runs(seed), seed))
}

test "no train waits in a fixed run of timetables that have no clash" {
  set_time_limit(120s)
  for seed, railway in fixed_run(plain: 2000) {
    expect_run_as_alone(without_clash(railway, u64(seed)))
  }
}

test "the planner finds a clash just where counting does" {
  set_time_limit(120s)
  var clashes = 0
  for railway in fixed_run(quiet: 2000) {
    is_found = order_as_wished(railway, route.routes_of(railway)) is none
    expect is_found == has_clash(railway, railway.trains.map(train => plan_alone(railway, train)))
    if is_found { clashes += 1 }
  }

  expect 500 < clashes < 1500
}

fn clashes(trains: Str) -> Bool {
  railway = reader.read_railway("""
    station Foot: km 0, length 100, tracks 1
    station Top: km 1, length 100, tracks 3
    train First: length 50, speed 36, starting 0, braking 0
    run: Foot 10:00, Top
    train Second: length 50
    {trains}
    """)
  order_as_wished(railway, route.routes_of(railway)) is none
}

// With the margin, First gives up its platform at 10:00:38 and the single line at 10:02:08.
test "track can be taken in the second that it's given up, and no sooner" {
  expect clashes("run: Foot 10:05:37, Top") and not clashes("run: Foot 10:05:38, Top")
  expect clashes("run: Top 10:02:07, Foot") and not clashes("run: Top 10:02:08, Foot")
}
