import ./reader
import ./route

// The order in which trains are sent over the one section, when none is told to give way.
fn order_of(trains: Str) -> List<Text> {
  railway = reader.read_railway("""
    station Foot: km 0, length 100, tracks 4
    station Top: km 2, length 100, tracks 4
    {trains}
    """)
  routes = route.routes_of(railway)
  var today = Day(railway), order = List<Text>()
  loop {
    turn = today.next_turn(railway, routes) else return order
    order.push(railway.trains[turn.offer.leg.train].name)
    today.send(railway, routes, turn)
  }
}

test "a tie goes to the higher priority, then to the longer wait, then to the first listed" {
  expect order_of("""
    train Newcomer: length 50
    run: Foot 10:02, Top
    train Patient: length 50
    run: Foot 10:01, Top
    train Twin: length 50
    run: Foot 10:01, Top
    train Express: length 50, priority 2
    run: Foot 10:03, Top
    train Early: length 50
    run: Foot 10:00, Top
    """)
    == ["Early", "Express", "Patient", "Twin", "Newcomer"]
}
