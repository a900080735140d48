import ./dispatch
import ./helpers { Drawn, drawn }
import ./random_galas
import ./reader

// The values of an attribute, wherever it's used.
fn lists_of(svg: Str, attribute: Str) -> List<List<Text>> {
  svg.split_text(" {attribute}='")
    .list()[1..]
    .map(rest => rest.cut('\'').0.split(';').map(part => copy part))
}

// A browser silently ignores an animation whose times are out of order.
test "every animation's times run in order from 0 to 1" (seed: u64) {
  svg = drawn(random_galas.gala(seed)).svg + drawn(random_galas.with_limits(seed)).svg
  expect not svg.contains("NaN")
  for texts in lists_of(svg, "keyTimes") {
    times = texts.map(text => text.to_float() else panic("a time is a number"))
    expect times[0] == 0.0 and times[times.size - 1] == 1.0
    for i in 1..times.size { expect times[i - 1] <= times[i] }
  }
}

test "every caption is on the board, and every wait is on the graph" (seed: u64) {
  railway = random_galas.gala(seed)
  Drawn { plan, svg: escaped, .. } = drawn(railway)
  svg = escaped.replace("&#39;", "'")
  for train in 0..railway.trains.size {
    told = story.tell(railway, plan, train)
    expect svg.contains(">{told.afterwards}</text>")
    for caption in told.captions {
      expect svg.contains(">{caption.text}</text>")
      if caption.mood is :held {
        expect svg.contains("T{train}: {caption.text} {caption.note}</title>")
      }
    }
  }
}

test "the board shows a train as late once it has missed its time at a stop" {
  svg = drawn(reader.read_railway("""
    station Foot: km 0, length 100
    station Halfway: km 2, length 100
    station Summit: km 5, length 100
    train Heather: length 50
    run: Foot 10:00, Halfway 10:05, Summit
    """)).svg
  expect svg.contains(">Runs up to Halfway, arriving at 10:06:50, on time.</text>")
  expect svg.contains(">Runs up to Summit, arriving at 10:17:40, 2 min 50 s late.</text>")
}

test "the board gives both of a train's speeds only if they differ" {
  svg = drawn(reader.read_railway("""
    station Foot: km 0, length 100
    station Summit: km 5, length 100
    train Wren: length 50, up 14, down 22
    run: Foot 10:00, Summit
    train Heather: length 60, up 18, down 18
    """)).svg
  expect svg.contains(">50 m, priority 1</text>")
  expect svg.contains(">14 km/h up, 22 km/h down</text>")
  expect svg.contains(">60 m, 18 km/h, priority 1</text>")
}

test "names can't add markup" {
  svg = drawn(reader.read_railway("""
    title: <script>
    station <script>: km 0, length 50
    station Top: km 1, length 50
    train '><script>: length 50
    run: <script> 10:00, Top
    """)).svg
  expect not svg.contains("<script") and svg.contains("&lt;script&gt;")
}

test "the day reaches a time that's wished for partway through a run that's held back" {
  railway = reader.read_railway("""
    station Foot: km 0, length 100
    station Halfway: km 2, length 100
    station Summit: km 5, length 40
    train Heather: length 50
    run: Foot 10:00, Halfway 10:30, Summit
    """)
  expect busy_hours(railway, dispatch.plan_day(railway)) == Span { from: 36_000, until: 38_400 }
}
