import ./railway { Limit }
import ./reader
import ./route

// Every train covers 10 metres a second, and loses no time in starting or braking.
fn three_trains() -> Railway {
  reader.read_railway("""
    timings: margin 5, turnaround 100
    station Foot: km 0, length 100
    loop Short: km 1, length 60
    station Top: km 2, length 100, tracks 1
    train Long: length 100, speed 36, starting 0, braking 0
    run: Foot 00:05, Top
    train Short: length 20, speed 36, starting 0, braking 0
    run: Foot 00:05, Top
    train Inward: length 20, speed 36, starting 0, braking 0
    run: Top 00:05, Foot
    """)
}

fn at(time: Int) -> Start { Start { reserved: time, time, is_from_rest: true } }

test "a leg is reserved all at once, and each piece is freed a margin after the tail clears it" {
  railway = three_trains()
  var box = SignalBox(railway)
  expect box.reserve(railway, route.legs_of(railway, 0)[0], at(300)) == [0, 0, 0]
  expect box.places[0][0].ledger.holds == [Hold { train: 0, from: 200, until: 315 }]
  expect box.sections[0].holds == [Hold { train: 0, from: 300, until: 407 }]
  expect box.places[1][0].ledger.holds == [Hold { train: 0, from: 300, until: 413 }]
  expect box.sections[1].holds == [Hold { train: 0, from: 300, until: 505 }]
  expect box.places[2][0].occupant == Occupant { train: 0, since: 300 }
}

test "a leg isn't clear until its sections are free and there's room at its end" {
  railway = three_trains()
  var box = SignalBox(railway)
  _ = box.reserve(railway, route.legs_of(railway, 0)[0], at(300))
  following = route.legs_of(railway, 1)
  expect box.clear_at(following[0]) == 407
  expect box.clear_at(following[1]) is none
  expect box.clear_at(route.legs_of(railway, 2)[0]) is none
  box.leave_track(2, 0, 600)
  expect box.clear_at(following[1]) == 600
}

test "outward and inward trains keep to their own sides of a loop" {
  railway = three_trains()
  var box = SignalBox(railway)
  expect box.reserve(railway, route.legs_of(railway, 2)[0], at(300)) == [0, 1]
  expect box.reserve(railway, route.legs_of(railway, 1)[0], at(300)) == [0, 0]
}

test "a slowed train keeps each piece until a margin after its tail really clears it" {
  var railway = three_trains()

  // The train's middle does 2.5 m/s from 450 m to 1,150 m.
  railway.limits.push(Limit { name: "Cutting", from: 500, to: 1100, up: 9, down: none })
  var box = SignalBox(railway)
  _ = box.reserve(railway, route.legs_of(railway, 0)[0], at(300))
  expect box.places[0][0].ledger.holds == [Hold { train: 0, from: 200, until: 315 }]
  expect box.sections[0].holds == [Hold { train: 0, from: 300, until: 578 }]
  expect box.places[1][0].ledger.holds == [Hold { train: 0, from: 300, until: 602 }]
  expect box.sections[1].holds == [Hold { train: 0, from: 300, until: 715 }]
}
