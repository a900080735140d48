import ./dispatch
import ./helpers { printed }
import ./random_galas
import ./reader
import ./timing
import ./wait_words

const line_with_loop = """
  station Foot: km 0, length 100
  loop Loop: km 1, length 60
  station Top: km 2, length 100, tracks 1
  """

// The explanations of every wait that the last train has.
fn explained(trains: Str, line: Str = line_with_loop) -> List<Text> {
  railway = reader.read_railway("{line}\n{trains}")
  plan = dispatch.plan_day(railway)
  plan.moves[plan.moves.size - 1].flat_map(move => before(plan, move).map(wait => {
    note = wait_words.note(railway, move.leg, wait)
    copy "{wait_words.headline(railway, move.leg, wait)} {note}".trim()
  }))
}

test "a meeting, and a train ahead" {
  expect explained(
    "train A: length 50\nrun: Loop 10:01, Foot\ntrain B: length 50\nrun: Foot 10:03, Loop"
  ) == ["Waits at Foot for A to come down the single line."]
  expect explained(
    "train A: length 50\nrun: Foot 10:00, Loop\ntrain B: length 50\nrun: Foot 10:01, Loop"
  ) == ["Waits at Foot for A to clear the single line ahead."]
}

test "no room at the next place, or at the first" {
  first = "train A: length 50\nrun: Loop 10:00, Top\ntrain B: length 50"
  expect explained("{first}\nrun: Loop 10:01, Top")
    == ["Waits at Loop for A to free a track at Top."]
  expect explained("{first}\nrun: Top 10:03, Loop")
    == ["Waits in the shed at Top for A to free a platform."]
}

test "a train that's too long for the loop" {
  expect explained(
    "train A: length 50\nrun: Loop 10:00, Foot\ntrain B: length 90\nrun: Foot 10:01, Top"
  )
    == [
      "Waits at Foot for A to come down the single line. "
        + "At 90 m it's too long for Loop (60 m), so it needs the line to Top.",
    ]
}

test "giving way, to a higher priority or to a quicker train" {
  slow = "train B: length 50, speed 5\nrun: Foot 10:00, Loop"
  expect explained("train A: length 50, priority 2\nrun: Loop 10:01, Foot\n{slow}")
    == ["Waits at Foot for A to come down the single line. It gives way, as A has priority."]
  expect explained("train A: length 50\nrun: Loop 10:01, Foot\n{slow}") == [
    "Waits at Foot for A to come down the single line. It gives way, as that seems to lose less time.",
  ]
}

test "giving way is the reason only for the train that was let by, and only at that place" {
  expect explained("""
    train Spare: length 50
    train A: length 50, priority 2
    run: Loop 10:01, Foot
    run: Foot 10:21, Loop
    train B: length 50, speed 5
    run: Foot 10:00, Loop
    run: Loop 10:20, Foot
    """)
    == [
      "Waits at Foot for A to come down the single line. It gives way, as A has priority.",
      "Waits at Loop for A to come up the single line.",
    ]
}

test "being overtaken" {
  expect explained("""
    train A: length 50, priority 9
    run: Top 10:00, Foot
    train B: length 50, speed 5
    run: Loop 10:01, Foot
    """)
    == ["Waits at Loop for A to overtake. It gives way, as A has priority."]
}

test "a train that was ahead all along doesn't overtake" {
  expect explained("""
    train A: length 50, priority 9
    run: Foot 10:00, Loop 10:12, Top
    train B: length 50
    run: Foot 10:06, Top
    """)[0]
    == "Waits at Loop for A to go first. It gives way, as A has priority."
}

test "a train that has already gone on to a short loop is just ahead" {
  line = """
    station Foot: km 0, length 100
    station Middle: km 1, length 100
    loop Short: km 2, length 60
    station Top: km 3, length 100
    """
  trains = "train A: length 50\nrun: Foot 10:00, Top\ntrain B: length 90\nrun: Middle 10:05, Top"
  expect explained(trains, line) == [
    "Waits at Middle for A to clear the single line ahead. "
      + "At 90 m it's too long for Short (60 m), so it needs the line to Top.",
  ]
}

test "letting a train from the same place go first" {
  expect explained(
    "train A: length 50\nrun: Foot 10:01, Loop\ntrain B: length 50, speed 5\nrun: Foot 10:00, Loop"
  ) == ["Waits at Foot for A to go first. It gives way, as that seems to lose less time."]
}

test "being held so that the line can't jam" {
  waits = explained("""
    {each("", "train Spare: length 50")}
    train A: length 90
    run: Foot 09:00, Top
    run: Top 11:00, Foot
    train B: length 50
    run: Foot 10:00, Loop
    run: Loop 12:00, Top
    train C: length 50
    run: Foot 10:10, Top
    """)
  expect waits[0]
    == "Waits at Foot for A to come down the single line. Going sooner could jam the line."
}

test "a train is late away only if another holds what it needs, right up to then" (seed: u64) {
  railway = random_galas.gala(seed)
  plan = dispatch.plan_day(railway)
  for train, moves in plan.moves {
    for index, move in moves {
      leg = move.leg
      previous = moves.get(index - 1)?.arrival
      unhindered = timing.unhindered_start(railway.timings, leg, previous)
      waits = before(plan, move)
      expect waits.is_empty() == (move.start == unhindered)
      var ledgers = copy plan.box.sections[leg.first_section()..leg.end_section()]
      for tracks in plan.box.places[leg.first_section()..=leg.end_section()] {
        ledgers.append(tracks.map(track => track.ledger))
      }

      for number, wait in waits {
        // A train that has had to brake goes on only once it has stopped.
        was_checked = leg.beginning is :through and wait.until == previous?.stops_at
        other = wait.purpose.other
        expect other != train
        expect wait_words.headline(railway, leg, wait).contains(" for T{other} to ")
        expect ledgers.any(ledger => ledger.holds.any(hold => {
          // A wait for a train to use a track first can end as it takes that track.
          ends: List<Int> = if number < waits.size - 1
              and wait.purpose.awaited is :use_track_first(_) {
            [hold.from, hold.until]
          } else {
            [hold.until]
          }

          hold.train == other and ends.any(end => {
            end == wait.until or (was_checked and unhindered.reserved < end < wait.until)
          })
        }))
      }
    }
  }
}

test "a train with two short places ahead is told of the first, and of the one that's full" {
  railway = reader.read_railway("""
    station Foot: km 0, length 100
    loop Lower: km 1, length 60
    station Halt: km 2, length 70, tracks 1
    station Top: km 3, length 100
    train A: length 50
    run: Lower 09:30, Halt
    run: Halt 09:45, Top
    train Long: length 90
    run: Foot 09:44, Top
    """)
  plan = dispatch.plan_day(railway)
  move = plan.moves[1][0]
  wait = before(plan, move)[0]
  expect wait_words.headline(railway, move.leg, wait)
    == "Waits at Foot for A to free a track at Halt."
  expect wait_words.note(railway, move.leg, wait)
    == "At 90 m it's too long for Lower (60 m), so it needs the line to Top."
}

const line_with_halt = """
  station Foot: km 0, length 100, tracks 3
  station Halt: km 1, length 100, tracks 1
  station Top: km 2, length 100
  """

test "each train that keeps a place full is named in its turn" {
  trains = """
    train A: length 50, speed 2, priority 99
    run: Top 10:00, Halt
    train B: length 50
    run: Halt 10:01, Top
    train C: length 50
    run: Foot 10:02, Halt
    """
  expect explained(trains, line_with_halt) == [
    "Waits at Foot for A to free a track at Halt.",
    "Waits at Foot for B to free a track at Halt.",
  ]
}

test "a train isn't said to wait for a track at a loop that has one empty" {
  expect explained("""
    train A: length 50
    run: Foot 10:00, Loop
    train B: length 50
    run: Foot 10:01, Loop
    train C: length 50
    run: Foot 10:02, Loop
    """)[0]
    == "Waits at Foot for A to clear the single line ahead."
}

test "a train isn't asked to free a track that it has yet to take" {
  trains = """
    train A: length 50, priority 9
    run: Top 10:01, Halt
    train B: length 50, priority 9
    run: Halt 10:07, Foot
    train C: length 50, speed 5
    run: Foot 10:00, Halt
    """
  expect explained(trains, line_with_halt)[0]
    .starts_with("Waits at Foot for A to use a track at Halt first.")
}

test "a train that stands at a clear line says whom it's giving way to" {
  expect explained("""
    train A: length 50
    run: Loop 10:05, Top
    train B: length 50, priority 2
    run: Top 10:12, Loop
    train C: length 50
    run: Loop 10:00, Top
    run: Top 12:00, Loop
    """)[0]
    == "Waits at Loop for A to go first. It gives way to B, as B has priority."
}

test "a jam isn't given as a reason if the train couldn't have gone sooner" {
  line = """
    station P0: km 0, length 130, tracks 1
    station P1: km 1.279, length 80, tracks 3
    station P2: km 2.218, length 130, tracks 1
    station P3: km 3.195, length 130, tracks 1
    station P4: km 4.432, length 130, tracks 1
    """
  trains = """
    train A: length 30, speed 13, priority 2
    run: P2 11:09:18, P4
    run: P4 11:25, P0
    train B: length 70, speed 14, priority 2
    run: P0 11:05, P3
    """
  expect explained(trains, line) == ["Waits at P1 for A to free a track at P2."]
}

// D is told to let C by, but C then lets D by. So it's only A that gains by D's wait.
test "a train that's held back says so, even if it's another train that gets by" {
  line = "station Foot: km 0, length 130\nstation Top: km 2.8, length 130"
  trains = """
    train A: length 40, speed 18, priority 2
    run: Top 09:45, Foot
    train B: length 40, speed 16
    run: Foot 10:30, Top
    run: Top 11:45, Foot
    train C: length 60, speed 26, priority 5
    run: Top 10:35, Foot
    train D: length 60, speed 25
    run: Foot 09:40, Top
    run: Top 11:05, Foot
    """
  expect explained(trains, line)
    == ["Waits at Foot for A to come down the single line. It gives way, as A has priority."]
}

test "a train that gives way only says that it seems to lose less time" {
  gala = """
    station Foot: km 0, length 120
    loop Birch: km 3, length 70
    loop Tarn: km 6, length 70
    station Halt: km 9, length 120
    station Summit: km 10, length 120
    train Duchess: length 110
      run: Summit 10:10, Foot
      run: Foot 10:40, Summit
      run: Summit 11:10, Foot
    train Wren: length 40
      run: Foot 10:20, Summit
      run: Summit 10:50, Birch
    """
  expect printed(gala) == """
    Gala day

    Wished    Train    From    To      Leaves    Arrives   Outcome
    10:10:00  Duchess  Summit  Foot    10:10:00  11:15:46  34 min 56 s late
    10:20:00  Wren     Foot    Summit  10:20:00  10:50:50  on time
    10:40:00  Duchess  Foot    Summit  11:20:46  11:51:36  40 min 46 s late
    10:50:00  Wren     Summit  Birch   10:55:50  11:17:40  5 min 50 s late
    11:10:00  Duchess  Summit  Foot    11:56:36  12:27:26  46 min 36 s late

    Duchess, 110 m, priority 1
      10:05:00  Boards at Summit, due out at 10:10.
      10:10:00  Runs down to Halt, arriving at 10:13:50, on time.
      10:13:50  Waits at Halt for Wren to come up the single line.
                It gives way, as that seems to lose less time. At 110 m it's too long for Tarn (70 m), so it needs the line to Foot.
      10:47:56  Runs down to Foot, arriving at 11:15:46, 34 min 56 s late.
      11:15:46  Turns round at Foot, and can't be ready for 10:40.
                It came in at 11:15:46 and must stand for 5 min, so it carries 40 min 46 s of delay forward.
      11:20:46  Runs up to Summit, arriving at 11:51:36, 40 min 46 s late.
      11:51:36  Turns round at Summit, and can't be ready for 11:10.
                It came in at 11:51:36 and must stand for 5 min, so it carries 46 min 36 s of delay forward.
      11:56:36  Runs down to Foot, arriving at 12:27:26, 46 min 36 s late.
      12:27:26  Ends its day at Foot.

    Wren, 40 m, priority 1
      10:15:00  Boards at Foot, due out at 10:20.
      10:20:00  Runs up to Summit, arriving at 10:50:50, on time.
      10:50:50  Turns round at Summit, and can't be ready for 10:50.
                It came in at 10:50:50 and must stand for 5 min, so it carries 5 min 50 s of delay forward.
      10:55:50  Runs down to Birch, arriving at 11:17:40, 5 min 50 s late.
      11:17:40  Ends its day at Birch.

    """
}

test "a train that waits in the shed for its platform has no time to board" {
  gala = """
    timings: dwell 600
    station Foot: km 0, length 120, tracks 1
    station Summit: km 2, length 120
    train Heather: length 40
      run: Summit 09:50, Foot
    train Wren: length 40
      run: Foot 10:00, Summit
    """
  expect printed(gala) == """
    Gala day

    Wished    Train    From    To      Leaves    Arrives   Outcome
    09:50:00  Heather  Summit  Foot    09:50:00  09:56:50  on time
    10:00:00  Wren     Foot    Summit  10:07:20  10:14:10  7 min 20 s late

    Heather, 40 m, priority 1
      09:45:00  Boards at Summit, due out at 09:50.
      09:50:00  Runs down to Foot, arriving at 09:56:50, on time.
      09:56:50  Ends its day at Foot.

    Wren, 40 m, priority 1
      10:00:00  Waits in the shed at Foot for Heather to free a platform.
      10:07:20  Runs up to Summit, arriving at 10:14:10, 7 min 20 s late.
      10:14:10  Ends its day at Summit.

    """
}

test "a train is overtaken at a loop, and loses the time that it waits there" {
  gala = """
    station Foot: km 0, length 120
    loop Birch: km 1, length 120
    station Summit: km 3, length 120
    train Goods: length 40, speed 10
      run: Foot 10:00, Summit
    train Duchess: length 40, speed 30, priority 9
      run: Foot 10:07, Summit
    """
  expect printed(gala) == """
    Gala day

    Wished    Train    From  To      Leaves    Arrives   Outcome
    10:00:00  Goods    Foot  Summit  10:00:00  10:26:51  8 min 1 s late
    10:07:00  Duchess  Foot  Summit  10:07:00  10:13:50  on time

    Goods, 40 m, priority 1
      09:55:00  Boards at Foot, due out at 10:00.
      10:00:00  Runs up to Birch, arriving at 10:06:50, on time.
      10:06:50  Waits at Birch for Duchess to overtake.
                It gives way, as Duchess has priority.
      10:14:01  Runs up to Summit, arriving at 10:26:51, 8 min 1 s late.
      10:26:51  Ends its day at Summit.

    Duchess, 40 m, priority 9
      10:02:00  Boards at Foot, due out at 10:07.
      10:07:00  Runs up to Summit, arriving at 10:13:50, on time.
      10:13:50  Ends its day at Summit.

    """
}

test "a train that's kept back for fear of a jam is told so under each of its captions" {
  gala = """
    station Foot: km 0, length 120
    station Halt: km 2, length 120, tracks 1
    station Summit: km 4, length 120, tracks 1
    train Heather: length 40
      run: Foot 09:00, Summit
      run: Summit 10:05, Foot
    train Wren: length 40
      run: Foot 10:00, Summit
    """
  expect printed(gala) == """
    Gala day

    Wished    Train    From    To      Leaves    Arrives   Outcome
    09:00:00  Heather  Foot    Summit  09:00:00  09:12:50  on time
    10:00:00  Wren     Foot    Summit  10:17:56  10:30:46  17 min 56 s late
    10:05:00  Heather  Summit  Foot    10:05:00  10:17:50  on time

    Heather, 40 m, priority 1
      08:55:00  Boards at Foot, due out at 09:00.
      09:00:00  Runs up to Summit, arriving at 09:12:50, on time.
      09:12:50  Turns round at Summit, due out at 10:05.
      10:05:00  Runs down to Foot, arriving at 10:17:50, on time.
      10:17:50  Ends its day at Foot.

    Wren, 40 m, priority 1
      09:55:00  Boards at Foot, due out at 10:00.
      10:00:00  Waits at Foot for Heather to use a track at Halt first.
                Going sooner could jam the line.
      10:05:00  Waits at Foot for Heather to free a track at Halt.
                Going sooner could jam the line.
      10:12:15  Waits at Foot for Heather to come down the single line.
                Going sooner could jam the line.
      10:17:56  Runs up to Summit, arriving at 10:30:46, 17 min 56 s late.
      10:30:46  Ends its day at Summit.

    """
}

test "a train gives way to one train while it waits for another" {
  gala = """
    station Foot: km 0, length 120
    station Birch: km 1, length 120, tracks 3
    station Summit: km 2, length 120, tracks 1
    train Heather: length 40
      run: Birch 10:05, Summit
    train Duchess: length 40, priority 2
      run: Summit 10:12, Birch
    train Wren: length 40
      run: Birch 10:00, Summit
      run: Summit 12:00, Birch
    """
  expect printed(gala) == """
    Gala day

    Wished    Train    From    To      Leaves    Arrives   Outcome
    10:00:00  Wren     Birch   Summit  10:15:56  10:19:46  15 min 56 s late
    10:05:00  Heather  Birch   Summit  10:05:00  10:08:50  on time
    10:12:00  Duchess  Summit  Birch   10:12:00  10:15:50  on time
    12:00:00  Wren     Summit  Birch   12:00:00  12:03:50  on time

    Heather, 40 m, priority 1
      10:00:00  Boards at Birch, due out at 10:05.
      10:05:00  Runs up to Summit, arriving at 10:08:50, on time.
      10:08:50  Ends its day at Summit.

    Duchess, 40 m, priority 2
      10:10:20  Boards at Summit, due out at 10:12.
      10:12:00  Runs down to Birch, arriving at 10:15:50, on time.
      10:15:50  Ends its day at Birch.

    Wren, 40 m, priority 1
      09:55:00  Boards at Birch, due out at 10:00.
      10:00:00  Waits at Birch for Heather to go first.
                It gives way to Duchess, as Duchess has priority.
      10:08:56  Waits at Birch for Heather to free a track at Summit.
      10:10:20  Waits at Birch for Duchess to free a track at Summit.
                It gives way, as Duchess has priority.
      10:13:12  Waits at Birch for Duchess to come down the single line.
                It gives way, as Duchess has priority.
      10:15:56  Runs up to Summit, arriving at 10:19:46, 15 min 56 s late.
      10:19:46  Turns round at Summit, due out at 12:00.
      12:00:00  Runs down to Birch, arriving at 12:03:50, on time.
      12:03:50  Ends its day at Birch.

    """
}

test "a train stands at a clear line that another was promised" {
  gala = """
    station Foot: km 0, length 120, tracks 3
    station Halt: km 1, length 120, tracks 1
    station Birch: km 4, length 120
    station Tarn: km 7, length 120
    station Summit: km 9, length 120, tracks 3
    train Duchess: length 40, speed 40, priority 100
      run: Summit 11:20, Foot
    train Heather: length 40, priority 100
      run: Summit 11:45, Foot
    train Wren: length 40, speed 25
      run: Foot 11:30, Summit
    """
  expect printed(gala) == """
    Gala day

    Wished    Train    From    To      Leaves    Arrives   Outcome
    11:20:00  Duchess  Summit  Foot    11:20:00  11:34:20  on time
    11:30:00  Wren     Foot    Summit  11:34:34  12:13:46  21 min 20 s late
    11:45:00  Heather  Summit  Foot    11:45:00  12:12:50  on time

    Duchess, 40 m, priority 100
      11:15:00  Boards at Summit, due out at 11:20.
      11:20:00  Runs down to Foot, arriving at 11:34:20, on time.
      11:34:20  Ends its day at Foot.

    Heather, 40 m, priority 100
      11:40:00  Boards at Summit, due out at 11:45.
      11:45:00  Runs down to Foot, arriving at 12:12:50, on time.
      12:12:50  Ends its day at Foot.

    Wren, 40 m, priority 1
      11:25:00  Boards at Foot, due out at 11:30.
      11:30:00  Waits at Foot for Duchess to free a track at Halt.
      11:33:08  Waits at Foot for Duchess to come down the single line.
      11:34:34  Runs up to Birch, arriving at 11:45, 4 min 34 s late.
      11:45:00  Waits at Birch for Heather to come down the single line.
                Heather was promised the track first.
      12:00:56  Runs up to Summit, arriving at 12:13:46, 21 min 20 s late.
      12:13:46  Ends its day at Summit.

    """
}
