import ./reader
import ./route

// Moves the trains a leg at a time, in this order, and says whether the last move is allowed.
fn allows(file: Str, order: [Size]) -> Bool {
  railway = reader.read_railway(file)
  routes = List.filled_by(railway.trains.size, train => route.legs_of(railway, train))
  var traffic = Traffic(railway)
  for train in order[..order.size - 1] {
    traffic = traffic.after_leg(routes, train) else panic("only the last move is in doubt")
  }

  traffic.after_leg(routes, order[order.size - 1]) is not none
}

const two_each_way = """
  station Foot: km 0, length 100
  loop Lower: km 1, length 100
  loop Upper: km 2, length 100
  station Top: km 3, length 100
  train Up 0: length 50
  run: Foot 1:00, Top
  train Up 1: length 50
  run: Foot 1:00, Top
  train Down 2: length 50
  run: Top 1:00, Foot
  train Down 3: length 50
  run: Top 1:00, Foot
  """

test "two full loops may not face each other" {
  expect allows(two_each_way, [0, 1, 2])
  expect not allows(two_each_way, [0, 1, 2, 3])
}

test "a loop may be filled by trains that meet there" { expect allows(two_each_way, [0, 2, 2]) }

test "two long trains may not set out toward each other if they fit no loop together" {
  file = """
    station Foot: km 0, length 100
    station Lower: km 1, length 100, tracks 1
    loop Short: km 2, length 50
    station Upper: km 3, length 100, tracks 1
    station Top: km 4, length 100
    train Up: length 90
    run: Foot 1:00, Top
    train Down: length 90
    run: Top 1:00, Foot
    """
  expect allows(file, [0, 0])
  expect not allows(file, [0, 1])
}

test "a train may not block the only way back from a terminus" {
  file = """
    station Foot: km 0, length 100
    station Halt: km 1, length 100, tracks 1
    station Top: km 2, length 100, tracks 1
    train First: length 50
    run: Foot 1:00, Top
    run: Top 2:00, Foot
    train Second: length 50
    run: Foot 1:00, Top
    """
  expect not allows(file, [0, 0, 1])
}
