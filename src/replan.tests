// Checks days that have been planned again. That each caption names the right train is checked for
// all days, in captions.tests.
import ./dispatch
import ./helpers { first_plan, printed }
import ./random_galas { fixed_run }

// Whether a move's way was free at a moment, or was only taken in that very second.
fn is_open(plan: Plan, leg: Leg, time: Int) -> Bool {
  (low, high) = (min(leg.from, leg.to), max(leg.from, leg.to))
  var pieces = plan.box.sections[low..high].map(section => copy [section][..])
  for place in leg.places_needed() {
    pieces.push(plan.box.places[place].map(track => track.ledger))
  }

  pieces.all(ledgers => ledgers.any(ledger => {
    not ledger.holds.any(hold => hold.train != leg.train and hold.from < time < hold.until)
  }))
}

// Whether the train could have set off on this move at any time up to `until`.
fn could_have_gone(plan: Plan, move: Move, until: Int) -> Bool {
  any time in move.wanted..=until { is_open(plan, move.leg, time) }
}

fn expect_true_reasons(first: Plan, plan: Plan) {
  for train, moves in plan.moves {
    for index, move in moves {
      before = waits.before(first, first.moves[train][index])
      told = waits.before(plan, move)
      for number, wait in told {
        from = told.get(number - 1)?.until else move.wanted
        if wait.reasons.any(reason => reason is :gives_way(_)) {
          expect could_have_gone(plan, move, move.start.reserved - 1)
        }

        if wait.reasons.has(:could_jam) {
          expect first.moves[train][index].deferrals.could_jam_at != []
        }

        // A train that's newly held for another to get by isn't just told of a promise.
        if wait.reasons.has(:was_promised) and not before.has(wait) {
          expect told[number..]
            .flat_map(later => plan.moves[later.purpose.other])
            .all(it => { not (from <= it.start.reserved <= move.start.reserved) })
        }
      }
    }
  }
}

// A train that sets off sooner can meet a signal and have to start again, which takes time and can
// hold up others. Nothing else may keep a train in the shed for longer than before.
fn expect_no_later_boarding(first: Plan, plan: Plan) {
  for train, moves in plan.moves {
    for index in 1..moves.size {
      is_checked = moves[index].leg.beginning is :through and moves[index].start.is_from_rest
      came_sooner = moves[index - 1].start.time < first.moves[train][index - 1].start.time
      if is_checked and came_sooner { return }
    }
  }

  for train, moves in plan.moves {
    if not moves.is_empty() {
      expect plan.brought_out_at(train) <= first.brought_out_at(train)
    }
  }
}

fn expect_well_replanned(railway: Railway) {
  (first, plan) = (first_plan(railway), dispatch.plan_day(railway))
  if plan == first { return }
  expect_true_reasons(first, plan)
  expect_no_later_boarding(first, plan)
}

test "any day that's planned again has true reasons, and keeps its platforms" (seed: u64) {
  expect_well_replanned(random_galas.gala(seed))
}

test "a fixed run of days that are planned again have true reasons, and keep their platforms" {
  set_time_limit(120s)
  for railway in fixed_run(plain: 2000, limits: 1000, timed_runs: 500) {
    expect_well_replanned(railway)
  }
}

// T2 sets off 30 seconds before it could run right through, and so has to start again at P2.
test "a train that sets off sooner, and is then checked, can keep another in the shed" {
  expect_well_replanned(random_galas.gala(3915))
}

// T2 no longer waits at P1 to be overtaken, and so gets to P0 ahead of T1.
test "a train gives way only once its line is clear, and another still fears a jam" {
  day = printed("""
    station P0: km 0.000, length 100
    station P1: km 0.578, length 60
    station P2: km 2.738, length 100
    station P3: km 5.181, length 100, tracks 1
    train T0: length 50, speed 12
    run: P0 10:25, P1, P2, P3
    run: P3 11:20, P1
    train T1: length 50, speed 30, priority 10
    run: P2 10:00, P1, P0
    run: P0 10:15, P2, P3
    run: P3 10:50, P0
    train T2: length 50, speed 10, priority 2
    run: P3 9:30, P2, P0
    run: P0 10:05, P3
    run: P3 10:50, P0
    """)
  expect day.contains("""
      10:08:47  Waits at P0 for T1 to come down the single line.
      10:09:01  Waits at P0 for T1 to go first.
                It gives way, as T1 has priority.
    """)
  expect day.contains("""
      10:35:35  Waits at P1 for T1 to use a track at P2 first.
                Going sooner could jam the line.
    """)
}

// T2's first run no longer waits for T0, which leaves its second just as it was.
test "a wait that hasn't changed is still put down to a promise" {
  day = printed("""
    station P0: km 0.000, length 100, tracks 1
    station P1: km 2.594, length 100
    station P2: km 3.154, length 100
    station P3: km 5.491, length 100
    train T0: length 90, speed 10
    run: P3 9:35, P1, P0
    train T1: length 50, priority 10
    run: P0 10:35, P3
    run: P3 10:55, P0
    run: P0 12:05, P1
    train T2: length 90, speed 30, priority 5
    run: P1 9:15, P3
    run: P3 10:05, P1, P0
    run: P0 10:50, P1
    train T3: length 90
    run: P1 9:20, P0
    run: P0 10:00, P3
    """)
  expect day.contains("09:15:00  Runs up to P3, arriving at 09:21:39, on time.")
  expect day.contains("""
      10:26:53  Waits at P1 for T1 to use a track at P0 first.
                T1 was promised the track first.
    """)
}

test "a train that goes sooner doesn't keep another in the shed" {
  day = printed("""
    station P0: km 0.000, length 100
    station P1: km 2.000, length 100
    station P2: km 4.000, length 100
    train T0: length 50, speed 30, priority 5
    run: P1 10:30, P2
    train T1: length 50, speed 10
    run: P2 10:05, P1
    train T2: length 50, speed 10, priority 5
    run: P0 10:30, P2
    train T3: length 50, priority 5
    run: P2 9:40, P1
    run: P1 10:20, P2
    train T4: length 50, speed 10
    run: P2 10:10, P0
    run: P0 10:50, P1, P2
    train T5: length 50, speed 30
    run: P2 9:15, P1
    """)
  expect day.contains("10:05:00  Boards at P2, due out at 10:10.")
}

test "a train that's held for another's platform gives way to the one that gets by" {
  day = printed("""
    station P0: km 0.000, length 100
    station P1: km 1.000, length 100
    station P2: km 4.000, length 100
    station P3: km 7.000, length 100
    train T0: length 50, speed 12, priority 10
    run: P3 9:50, P2, P1, P0
    run: P0 10:15, P3
    train T1: length 50, priority 5
    run: P3 9:30, P1, P0
    run: P0 10:30, P1, P2, P3
    run: P3 11:00, P0
    train T2: length 50, speed 12, priority 2
    run: P3 9:50, P2, P0
    run: P0 10:25, P3
    train T3: length 50, speed 10
    run: P0 9:00, P1, P2, P3
    train T4: length 50, speed 10, priority 5
    run: P0 10:15, P3
    run: P3 11:25, P2
    run: P2 11:45, P3
    """)
  expect day.contains("""
      09:40:02  Waits at P2 for T2 to use a track at P3 first.
                It gives way to T0, as T0 has priority.
    """)
}

// T2 was refused with T1 planned on past P1. At that time of day, the two could still have met
// there.
test "a jam isn't given as a reason if the new day doesn't bear it out" {
  day = printed("""
    station P0: km 0.000, length 100, tracks 1
    station P1: km 2.377, length 100
    station P2: km 3.789, length 60, tracks 1
    station P3: km 5.576, length 100, tracks 1
    station P4: km 6.140, length 100
    train T0: length 90, speed 30, priority 2
    run: P3 9:30, P4
    run: P4 10:20, P2, P0
    train T1: length 40, speed 10, priority 10
    run: P0 9:50, P3, P4
    train T2: length 50, speed 10, priority 2
    run: P4 9:30, P2, P0
    train T3: length 50, speed 30, priority 10
    run: P0 9:30, P2, P4
    run: P4 9:55, P1, P0
    """)
  expect not day.contains("jam") and day.contains("""
      09:57:18  Waits at P4 for T1 to use a track at P3 first.
                It gives way, as T1 has priority.
    """)
}

test "a train that's left at a clear line, as another has gone sooner, says that it gives way" {
  gala = """
    station Foot: km 0, length 100
    station Halfway: km 2, length 100
    station Summit: km 4, length 100
    train Wren: length 50
      run: Summit 10:05, Halfway, Foot
    train Duchess: length 50, priority 10
      run: Summit 10:15, Foot
    train Heather: length 50, speed 12
      run: Foot 10:15, Halfway, Summit
    """
  expect printed(gala) == """
    Gala day

    Wished    Train    From    To      Leaves    Arrives   Outcome
    10:05:00  Wren     Summit  Foot    10:05:00  10:19:40  on time
    10:15:00  Duchess  Summit  Foot    10:15:00  10:27:50  on time
    10:15:00  Heather  Foot    Summit  10:28:02  10:50:42  13 min 2 s late

    Wren, 50 m, priority 1
      10:00:00  Boards at Summit, due out at 10:05.
      10:05:00  Runs down to Halfway, arriving at 10:11:50, on time.
      10:11:50  Calls at Halfway.
      10:12:50  Runs down to Foot, arriving at 10:19:40, on time.
      10:19:40  Ends its day at Foot.

    Duchess, 50 m, priority 10
      10:10:00  Boards at Summit, due out at 10:15.
      10:15:00  Runs down to Foot, arriving at 10:27:50, on time.
      10:27:50  Ends its day at Foot.

    Heather, 50 m, priority 1
      10:10:00  Boards at Foot, due out at 10:15.
      10:15:00  Waits at Foot for Wren to come down the single line.
      10:19:52  Waits at Foot for Duchess to come down the single line.
                It gives way, as Duchess has priority.
      10:28:02  Runs up to Halfway, arriving at 10:38:52, 13 min 2 s late.
      10:38:52  Calls at Halfway.
      10:39:52  Runs up to Summit, arriving at 10:50:42, 13 min 2 s late.
      10:50:42  Ends its day at Summit.

    """
}
