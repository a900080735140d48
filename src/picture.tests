import ./dispatch
import ./random_galas

// The values of an attribute, wherever it's used.
fn lists_of(svg: Str, attribute: Str) -> List<List<Text>> {
  svg.split_text(" {attribute}='")
    .list()[1..]
    .map(rest => rest.cut('\'').0.split(';').map(part => copy part))
}

// A browser silently ignores an animation whose times are out of order.
test "every animation's times run in order from 0 to 1" (seed: u64) {
  railway = random_galas.gala(seed)
  plan = dispatch.plan_day(railway)
  Span { from, until } = busy_hours(railway, plan)
  svg = draw(railway, plan, Timeline { from, until, start: from, speed: 60 })
  expect not svg.contains("NaN")
  for texts in lists_of(svg, "keyTimes") {
    times = texts.map(text => text.to_float() else panic("a time is a number"))
    expect times[0] == 0.0 and times[times.size - 1] == 1.0
    for i in 1..times.size { expect times[i - 1] <= times[i] }
  }
}
