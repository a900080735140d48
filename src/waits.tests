import ./dispatch
import ./random_galas
import ./reader
import ./timing

const line_with_loop = """
  station Foot: km 0, length 100
  loop Loop: km 1, length 60
  station Top: km 2, length 100, tracks 1
  """

// The explanations of every wait that the last train has.
fn explained(trains: Str, line: Str = line_with_loop) -> List<Text> {
  railway = reader.read_railway("{line}\n{trains}")
  plan = dispatch.plan_day(railway)
  waits = plan.moves[plan.moves.size - 1].flat_map(move => before(railway, plan, move))
  waits.map(wait => copy "{wait.text} {wait.note}".trim())
}

test "a meeting, and a train ahead" {
  expect explained(
    "train A: length 50\nrun: Loop 10:01, Foot\ntrain B: length 50\nrun: Foot 10:03, Loop"
  ) == ["Waits at Foot for A to come down the single line."]
  expect explained(
    "train A: length 50\nrun: Foot 10:00, Loop\ntrain B: length 50\nrun: Foot 10:01, Loop"
  ) == ["Waits at Foot for A to clear the single line ahead."]
}

test "no room at the next place, or at the first" {
  first = "train A: length 50\nrun: Loop 10:00, Top\ntrain B: length 50"
  expect explained("{first}\nrun: Loop 10:01, Top")
    == ["Waits at Loop for A to free a track at Top."]
  expect explained("{first}\nrun: Top 10:03, Loop")
    == ["Waits in the shed at Top for A to free a platform."]
}

test "a train that's too long for the loop" {
  expect explained(
    "train A: length 50\nrun: Loop 10:00, Foot\ntrain B: length 90\nrun: Foot 10:01, Top"
  )
    == [
      "Waits at Foot for A to come down the single line. "
        + "At 90 m it's too long for Loop (60 m), so it needs the line to Top.",
    ]
}

test "giving way, to a higher priority or to a quicker train" {
  slow = "train B: length 50, speed 5\nrun: Foot 10:00, Loop"
  expect explained("train A: length 50, priority 2\nrun: Loop 10:01, Foot\n{slow}")
    == ["Waits at Foot for A to come down the single line. It gives way, as A has priority."]
  expect explained("train A: length 50\nrun: Loop 10:01, Foot\n{slow}") == [
    "Waits at Foot for A to come down the single line. It gives way, as that seems to lose less time.",
  ]
}

test "giving way is the reason only for the train that was let by, and only at that place" {
  expect explained("""
    train Spare: length 50
    train A: length 50, priority 2
    run: Loop 10:01, Foot
    run: Foot 10:21, Loop
    train B: length 50, speed 5
    run: Foot 10:00, Loop
    run: Loop 10:20, Foot
    """)
    == [
      "Waits at Foot for A to come down the single line. It gives way, as A has priority.",
      "Waits at Loop for A to come up the single line.",
    ]
}

test "being overtaken" {
  expect explained("""
    train A: length 50, priority 9
    run: Top 10:00, Foot
    train B: length 50, speed 5
    run: Loop 10:01, Foot
    """)
    == ["Waits at Loop for A to overtake. It gives way, as A has priority."]
}

test "a train that was ahead all along doesn't overtake" {
  expect explained("""
    train A: length 50, priority 9
    run: Foot 10:00, Loop 10:12, Top
    train B: length 50
    run: Foot 10:06, Top
    """)[0]
    == "Waits at Loop for A to go first. It gives way, as A has priority."
}

test "a train that has already gone on to a short loop is just ahead" {
  line = """
    station Foot: km 0, length 100
    station Middle: km 1, length 100
    loop Short: km 2, length 60
    station Top: km 3, length 100
    """
  trains = "train A: length 50\nrun: Foot 10:00, Top\ntrain B: length 90\nrun: Middle 10:05, Top"
  expect explained(trains, line) == [
    "Waits at Middle for A to clear the single line ahead. "
      + "At 90 m it's too long for Short (60 m), so it needs the line to Top.",
  ]
}

test "letting a train from the same place go first" {
  expect explained(
    "train A: length 50\nrun: Foot 10:01, Loop\ntrain B: length 50, speed 5\nrun: Foot 10:00, Loop"
  ) == ["Waits at Foot for A to go first. It gives way, as that seems to lose less time."]
}

test "being held so that the line can't jam" {
  waits = explained("""
    {each("", "train Spare: length 50")}
    train A: length 90
    run: Foot 09:00, Top
    run: Top 11:00, Foot
    train B: length 50
    run: Foot 10:00, Loop
    run: Loop 12:00, Top
    train C: length 50
    run: Foot 10:10, Top
    """)
  expect waits[0]
    == "Waits at Foot for A to come down the single line. Going sooner could jam the line."
}

test "a train is late away only if another holds what it needs, right up to then" (seed: u64) {
  railway = random_galas.gala(seed)
  plan = dispatch.plan_day(railway)
  for train, moves in plan.moves {
    for index, move in moves {
      leg = move.leg
      previous = moves.get(index - 1)?.arrival
      unhindered = timing.unhindered_start(railway.timings, leg, previous)
      waits = before(railway, plan, move)
      expect waits.is_empty() == (move.start == unhindered)
      var ledgers = copy plan.box.sections[leg.first_section()..leg.end_section()]
      for tracks in plan.box.places[leg.first_section()..=leg.end_section()] {
        ledgers.append(tracks.map(track => track.ledger))
      }

      for number, wait in waits {
        // A train that has had to brake goes on only once it has stopped.
        was_checked = leg.beginning is :through and wait.until == previous?.stops_at
        expect wait.for_train != train and wait.text.contains(" for T{wait.for_train} to ")
        expect ledgers.any(ledger => ledger.holds.any(hold => {
          // A wait for a train to use a track first can end as it takes that track.
          ends: List<Int> = if number < waits.size - 1 and wait.text.contains(" to use ") {
            [hold.from, hold.until]
          } else {
            [hold.until]
          }

          hold.train == wait.for_train and ends.any(end => {
            end == wait.until or (was_checked and unhindered.reserved < end < wait.until)
          })
        }))
      }
    }
  }
}

test "a train with two short places ahead is told of the first, and of the one that's full" {
  railway = reader.read_railway("""
    station Foot: km 0, length 100
    loop Lower: km 1, length 60
    station Halt: km 2, length 70, tracks 1
    station Top: km 3, length 100
    train A: length 50
    run: Lower 09:30, Halt
    run: Halt 09:45, Top
    train Long: length 90
    run: Foot 09:44, Top
    """)
  plan = dispatch.plan_day(railway)
  wait = before(railway, plan, plan.moves[1][0])[0]
  expect wait.text == "Waits at Foot for A to free a track at Halt."
  expect wait.note == "At 90 m it's too long for Lower (60 m), so it needs the line to Top."
}

const line_with_halt = """
  station Foot: km 0, length 100, tracks 3
  station Halt: km 1, length 100, tracks 1
  station Top: km 2, length 100
  """

test "each train that keeps a place full is named in its turn" {
  trains = """
    train A: length 50, speed 2, priority 99
    run: Top 10:00, Halt
    train B: length 50
    run: Halt 10:01, Top
    train C: length 50
    run: Foot 10:02, Halt
    """
  expect explained(trains, line_with_halt) == [
    "Waits at Foot for A to free a track at Halt.",
    "Waits at Foot for B to free a track at Halt.",
  ]
}

test "a train isn't said to wait for a track at a loop that has one empty" {
  expect explained("""
    train A: length 50
    run: Foot 10:00, Loop
    train B: length 50
    run: Foot 10:01, Loop
    train C: length 50
    run: Foot 10:02, Loop
    """)[0]
    == "Waits at Foot for A to clear the single line ahead."
}

test "a train isn't asked to free a track that it has yet to take" {
  trains = """
    train A: length 50, priority 9
    run: Top 10:01, Halt
    train B: length 50, priority 9
    run: Halt 10:07, Foot
    train C: length 50, speed 5
    run: Foot 10:00, Halt
    """
  expect explained(trains, line_with_halt)[0]
    .starts_with("Waits at Foot for A to use a track at Halt first.")
}

test "a train that stands at a clear line says whom it's giving way to" {
  expect explained("""
    train A: length 50
    run: Loop 10:05, Top
    train B: length 50, priority 2
    run: Top 10:12, Loop
    train C: length 50
    run: Loop 10:00, Top
    run: Top 12:00, Loop
    """)[0]
    == "Waits at Loop for A to go first. It gives way to B, as B has priority."
}

test "a jam isn't given as a reason if the train couldn't have gone sooner" {
  line = """
    station P0: km 0, length 130, tracks 1
    station P1: km 1.279, length 80, tracks 3
    station P2: km 2.218, length 130, tracks 1
    station P3: km 3.195, length 130, tracks 1
    station P4: km 4.432, length 130, tracks 1
    """
  trains = """
    train A: length 30, speed 13, priority 2
    run: P2 11:09:18, P4
    run: P4 11:25, P0
    train B: length 70, speed 14, priority 2
    run: P0 11:05, P3
    """
  expect explained(trains, line) == ["Waits at P1 for A to free a track at P2."]
}

// D is told to let C by, but C then lets D by. So it's only A that gains by D's wait.
test "a train that's held back says so, even if it's another train that gets by" {
  line = "station Foot: km 0, length 130\nstation Top: km 2.8, length 130"
  trains = """
    train A: length 40, speed 18, priority 2
    run: Top 09:45, Foot
    train B: length 40, speed 16
    run: Foot 10:30, Top
    run: Top 11:45, Foot
    train C: length 60, speed 26, priority 5
    run: Top 10:35, Foot
    train D: length 60, speed 25
    run: Foot 09:40, Top
    run: Top 11:05, Foot
    """
  expect explained(trains, line)
    == ["Waits at Foot for A to come down the single line. It gives way, as A has priority."]
}
