import random
import ./random_galas { fixed_run }
import ./reader
import ./route

// Moves the trains a leg at a time, in this order, and says whether the last move is allowed.
fn allows(file: Str, order: [Size]) -> Bool {
  railway = reader.read_railway(file)
  routes = route.routes_of(railway)
  var traffic = Traffic(railway)
  for train in order[..order.size - 1] {
    traffic = traffic.after_leg(routes, train) else panic("only the last move is in doubt")
  }

  traffic.after_leg(routes, order[order.size - 1]) is not none
}

const two_each_way = """
  station Foot: km 0, length 100
  loop Lower: km 1, length 100
  loop Upper: km 2, length 100
  station Top: km 3, length 100
  train Up 0: length 50
  run: Foot 1:00, Top
  train Up 1: length 50
  run: Foot 1:00, Top
  train Down 2: length 50
  run: Top 1:00, Foot
  train Down 3: length 50
  run: Top 1:00, Foot
  """

test "two full loops may not face each other" {
  expect allows(two_each_way, [0, 1, 2])
  expect not allows(two_each_way, [0, 1, 2, 3])
}

test "a loop may be filled by trains that meet there" { expect allows(two_each_way, [0, 2, 2]) }

test "two long trains may not set out toward each other if they fit no loop together" {
  file = """
    station Foot: km 0, length 100
    station Lower: km 1, length 100, tracks 1
    loop Short: km 2, length 50
    station Upper: km 3, length 100, tracks 1
    station Top: km 4, length 100
    train Up: length 90
    run: Foot 1:00, Top
    train Down: length 90
    run: Top 1:00, Foot
    """
  expect allows(file, [0, 0])
  expect not allows(file, [0, 1])
}

test "a train may not block the only way back from a terminus" {
  file = """
    station Foot: km 0, length 100
    station Halt: km 1, length 100, tracks 1
    station Top: km 2, length 100, tracks 1
    train First: length 50
    run: Foot 1:00, Top
    run: Top 2:00, Foot
    train Second: length 50
    run: Foot 1:00, Top
    """
  expect not allows(file, [0, 0, 1])
}

// Whether a train's next leg has a free track at each place that it needs. This counts the trains
// afresh, and doesn't use the traffic's own count.
fn has_room(railway: Railway, routes: [List<Leg>], done: [Size], train: Size) -> Bool {
  leg = routes[train].get(done[train]) else return false
  for place in min(leg.from, leg.to)..=max(leg.from, leg.to) {
    var others = 0
    for other, legs in routes {
      if other != train and 0 < done[other] < legs.size and legs[done[other] - 1].to == place {
        others += 1
      }
    }

    if others >= railway.places[place].tracks { return false }
  }

  true
}

// Sends trains in any order that's allowed, and not just the planner's. It fills the line when it
// can, by choosing among the trains that have done least.
fn expect_no_jam(railway: Railway, seed: u64) {
  routes = route.routes_of(railway)
  var rng = random.new(seed), traffic = Traffic(railway)
  for _ in 0..routes.sum(legs => legs.size) {
    var allowed = List<(Size, Traffic)>()
    for train in 0..routes.size {
      if has_room(railway, routes, traffic.legs_done, train)
          and traffic.after_leg(routes, train) is some(next) {
        allowed.push((train, next))
      }
    }

    expect not allowed.is_empty()
    rng.shuffle(edit allowed)
    if rng.chance(0.7) { allowed.sort_by(((train, _)) => traffic.legs_done[train]) }
    traffic = allowed[0].1

    // The way out that it keeps can really be taken, and leaves no place full.
    var done = copy traffic.legs_done
    for advance in traffic.way_out {
      expect done[advance.train] < advance.legs_done
      while done[advance.train] < advance.legs_done {
        expect has_room(railway, routes, done, advance.train)
        done[advance.train] += 1
      }
    }

    for index, place in railway.places {
      standing = List.filled_by(routes.size, train => place_after(routes[train], done[train]))
      expect standing.count(at => at == index) < place.tracks
    }
  }
}

test "some train can always move, in whatever order they're sent" (seed: u64) {
  expect_no_jam(random_galas.gala(seed), seed)
}

test "some train can always move, on a fixed run of galas" {
  set_time_limit(120s)
  for seed, railway in fixed_run(plain: 1000) { expect_no_jam(railway, u64(seed)) }
}

// These are the only two in 40,000 that jam if the way out that was kept isn't followed.
test "some train can move when the search loses its way" {
  seed = each(u64(3449), 19_676)
  expect_no_jam(random_galas.gala(seed), seed)
}
