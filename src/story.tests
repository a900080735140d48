import ./dispatch
import ./random_galas
import ./reader

fn last_story(trains: Str) -> Story {
  railway = reader.read_railway("""
    station Foot: km 0, length 100
    station Top: km 1, length 80
    {trains}
    """)
  tell(railway, dispatch.plan_day(railway), railway.trains.size - 1)
}

test "a wait makes a train late, and the next run starts late too" {
  story = last_story("""
    train A: length 80, speed 36, starting 0, braking 0
    run: Top 10:00, Foot
    train B: length 80, speed 36, starting 0, braking 0
    run: Foot 10:01, Top
    run: Top 10:08, Foot
    """)
  expect story.captions.map(caption => "{clock.brief(caption.from)} {caption.text}") == [
    "09:56 Boards at Foot, due out at 10:01.",
    "10:01 Waits at Foot for A to come down the single line.",
    "10:02:09 Runs up to Top, arriving at 10:03:49, 1 min 9 s late.",
    "10:03:49 Turns round at Top, and can't be ready for 10:08.",
    "10:08:49 Runs down to Foot, arriving at 10:10:29, 49 s late.",
    "10:10:29 Ends its day at Foot.",
  ]
  expect story.captions[2].note == "Waited at Foot for A to come down the single line."
  expect story.captions[3].note
    == "It came in at 10:03:49 and must stand for 5 min, so it carries 49 s of delay forward."
}

test "a train is in the shed where its day begins, and then where it ends" {
  story = last_story("train A: length 50\nrun: Foot 10:00, Top")
  expect story.beforehand == "In the shed at Foot." and story.afterwards == "In the shed at Top."
}

test "a train that fits nowhere to stop is told why it's held back" {
  story = last_story("train A: length 90\nrun: Foot 10:00, Top")
  expect story.captions.is_empty() and story.is_held_back
  expect story.afterwards
    == "Held back from its 10:00 run: it's 90 m long, and Top has room for 80 m."
}

test "a train with no runs says so" {
  story = last_story("train A: length 50\nrun: Foot 10:00, Top\ntrain Spare: length 50")
  expect story.afterwards == "Has no runs today." and not story.is_held_back
}

test "captions have no gaps, and each stop that wasn't booked is explained" (seed: u64) {
  railway = random_galas.gala(seed)
  plan = dispatch.plan_day(railway)
  for train, moves in plan.moves {
    captions = tell(railway, plan, train).captions
    expect captions.all(caption => caption.from <= caption.until)
    for i in 1..captions.size { expect captions[i - 1].until == captions[i].from }
    expect lateness(railway, moves).all(late => late >= 0)
    expect captions.filter(caption => caption.mood is :running).map(caption => caption.from)
      == moves.filter(move => move.start.is_from_rest).map(move => move.start.time)
    for move in moves {
      if not move.start.is_from_rest { continue }
      is_late = if move.leg.wished is some(wished) {
        move.start.time > wished
      } else {
        move.leg.beginning is :through
      }

      running = captions.first_where(
        caption => caption.from == move.start.time and caption.mood is :running
      )
      if is_late { expect running?.note != "" }
      if captions.last_where(caption => caption.until == move.start.time and caption.mood is :held)
          is some(wait) {
        expect running?.note == "{wait.text} {wait.note}".trim().replace("Waits", "Waited")
      }

      if move.start.reserved > move.wanted {
        expect captions.any(caption => caption.until == move.start.time and caption.mood is :held)
      }
    }
  }
}

test "up is toward the summit, even if it's listed first" {
  railway = reader.read_railway("""
    station Top: km 0, length 80, height 500
    station Foot: km 1, length 80, height 0
    train A: length 50
    run: Foot 10:00, Top
    """)
  expect tell(railway, dispatch.plan_day(railway), 0).captions[1].text.starts_with("Runs up to Top")
}
