// The order in which to send the trains, when their times are already known.

// A train comes out of the shed, or reserves its next leg.
pub type Step = bring_out(Size) | send(Size)

// When a train comes out of the shed, and when it reserves each of its legs.
pub data Times { train: Size, brought_out: Int, reserved: List<Int> }

// All these trains' steps in order of time. Steps in the same second keep the order that they have
// here.
pub fn by_time(trains: [Times]) -> List<Step> {
  var steps = List<(Int, Step)>()
  for Times { train, brought_out, reserved } in trains {
    steps.push((brought_out, :bring_out(train)))
    for time in reserved { steps.push((time, :send(train))) }
  }

  steps.sort_by(((time, _)) => time)
  steps.map(((_, step)) => step)
}

test "steps go by their times, and then by their trains" {
  trains = [
    Times { train: 0, brought_out: 5, reserved: [5, 30] },
    Times { train: 2, brought_out: 0, reserved: [5] },
  ]
  expect by_time(trains) == [:bring_out(2), :bring_out(0), :send(0), :send(2), :send(0)]
}
