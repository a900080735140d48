// Reads a gala file. README.md describes the format.
import unicode
import ./clock
import ./railway {
  Allowance, Call, Height, Length, Limit, Margin, Minutes, Place, PlaceKind, Position, Priority,
  Railway, Run, Speed, Timings, TrackCount, Train, Way,
}

// The line is none if the mistake is in the file as a whole.
pub data Mistake { line: Int?, message: Text }

type BadLine { message: Text }

fn bad(message: Str) -> BadLine { BadLine { message } }

pub fn read_railway(text: Str) -> Railway {
  var railway = Railway {
    title: "Gala day",
    timings: Timings {},
    places: [],
    limits: [],
    trains: [],
  }

  var limit_lines = List<Int>()
  for index, line in text.trim_prefix("\u{feff}").lines() {
    content = line.trim()
    if content.is_empty() or content.starts_with("#") { continue }
    read_line(edit railway, content) catch e {
      fail Mistake { line: index + 1, message: e.message }
    }

    if railway.limits.size > limit_lines.size { limit_lines.push(index + 1) }
  }

  if railway.places.size < 2 {
    fail Mistake { line: none, message: "the line needs at least two stations" }
  }

  // A limit may come before the places, so this has to wait for them all.
  (first, last) = (railway.places[0], railway.places[railway.places.size - 1])
  for index, limit in railway.limits {
    if limit.to <= first.middle or limit.from >= last.middle {
      message = "{limit.name} covers nothing between {first.name} and {last.name}"
      fail Mistake { line: limit_lines[index], message }
    }
  }

  if railway.trains.all(train => train.runs.is_empty()) {
    fail Mistake { line: none, message: "no train has a run" }
  }

  railway
}

fn read_line(edit railway: Railway, line: Str) {
  (heading, some(rest)) = line.cut(':') else fail bad("expected a colon, as in `title: Gala day`")
  if line.chars.any(c => c != '\t' and c.is_unsafe_to_print()) {
    fail bad("there's a control character")
  }

  words = heading.words().list()
  name = words.last_items(max(words.size - 1, 0)).join(" ")
  match words {
    ["title"] => railway.title = rest.trim()
    ["timings"] => railway.timings = read_timings(rest, railway.timings)
    ["run"] => add_run(edit railway, rest, minutes: none)
    ["run", "in", ..] => add_run(edit railway, rest, read_minutes(words[2..]))
    ["station", _, ..] => add_place(edit railway.places, read_place(:station, name, rest))
    ["loop", _, ..] => add_place(edit railway.places, read_place(:passing_loop, name, rest))
    ["limit", _, ..] => add_limit(edit railway.limits, read_limit(name, rest))
    ["train", _, ..] => add_train(edit railway.trains, read_train(name, rest))
    else =>
      fail bad("expected title, timings, station NAME, loop NAME, limit NAME, train NAME or run")
  }
}

// The part of a line such as `length 90, speed 20`.
type Fields { values: Map<Text, Text> }

fn Fields.new(text: Str, known: [Str]) -> Fields {
  var values = Map<Text, Text>()
  for field in text.split(',') {
    [key, value] =
      field.words().list() else fail bad("expected a word and a number, but found `{field.trim()}`")

    if not known.has(key) { fail bad("`{key}` isn't one of {known.join(", ")}") }
    if values.has(key) { fail bad("{key} is given twice") }
    values[key] = value
  }

  Fields { values }
}

fn Fields.number(self, key: Str, low: Int, high: Int) -> Int? {
  claim if succeeds and result is some(number) { low <= number <= high }

  text = try @values.get(key)
  if text.to_int() is some(number) and low <= number <= high { return number }
  fail bad("{key} must be a whole number from {low} to {high}")
}

fn Fields.allowance(self, key: Str) -> Allowance? { try @number(key, 0, 86_400) }

// `up` and `down` replace `speed` for their own way.
fn Fields.speed(self, way: Way) -> Speed? {
  both_ways = @number("speed", 1, 1000)
  @number(way.name, 1, 1000) else try both_ways
}

fn Fields.length(self) -> Length {
  @number("length", 1, 10_000) else fail bad("length is missing")
}

fn Fields.position(self, key: Str) -> Position {
  text = @values.get(key) else fail bad("{key} is missing")
  if Kilometres.read(text) is some(km) and Position.of(km.units) is some(metres) { return metres }
  fail bad("{key} must be from 0 to 10000, with at most three decimals")
}

type Kilometres = Decimal(3)

fn read_timings(text: Str, before: Timings) -> Timings {
  fields = Fields(text, ["dwell", "turnaround", "margin"])
  Timings {
    dwell: fields.allowance("dwell") else before.dwell,
    turnaround: fields.allowance("turnaround") else before.turnaround,
    margin: fields.number("margin", 1, 86_400) else before.margin,
  }
}

fn read_place(kind: PlaceKind, name: Str, text: Str) -> Place {
  if name.contains(",") { fail bad("a place's name can't have a comma") }
  fields = Fields(text, ["km", "length", "tracks", "height"])
  Place {
    name,
    kind,
    middle: fields.position("km"),
    length: fields.length(),
    tracks: fields.number("tracks", 1, 100) else 2,
    height: fields.number("height", -10_000, 10_000),
  }
}

fn is_same_name(a: Str, b: Str) -> Bool { unicode.name_key(a) == unicode.name_key(b) }

fn add_place(edit places: List<Place>, take place: Place) {
  if places.any(other => is_same_name(other.name, place.name)) {
    fail bad("there's already a place called {place.name}")
  }

  if places.last() is some(previous) {
    if place.middle <= previous.middle { fail bad("{place.name} must be beyond {previous.name}") }
    if 2 * (place.middle - previous.middle) <= place.length + previous.length {
      fail bad("{place.name} leaves no single track between it and {previous.name}")
    }

    if (place.height is none) != (previous.height is none) {
      fail bad("give a height for every place, or for none")
    }
  }

  places.push(place)
}

fn read_limit(name: Str, text: Str) -> Limit {
  fields = Fields(text, ["from", "to", "speed", "up", "down"])
  (from, to) = (fields.position("from"), fields.position("to"))
  if from >= to { fail bad("`from` must be below `to`") }
  (up, down) = (fields.speed(:up), fields.speed(:down))
  if up is none and down is none { fail bad("a limit needs speed, up or down") }
  Limit { name, from, to, up, down }
}

fn add_limit(edit limits: List<Limit>, take limit: Limit) {
  if limits.any(other => is_same_name(other.name, limit.name)) {
    fail bad("there's already a limit called {limit.name}")
  }

  limits.push(limit)
}

fn read_train(name: Str, text: Str) -> Train {
  fields = Fields(text, ["length", "speed", "up", "down", "priority", "starting", "braking"])
  Train {
    name,
    length: fields.length(),
    up: fields.speed(:up) else 20,
    down: fields.speed(:down) else 20,
    priority: fields.number("priority", 1, 1_000_000) else 1,
    starting: fields.allowance("starting") else 30,
    braking: fields.allowance("braking") else 20,
    runs: [],
  }
}

fn add_train(edit trains: List<Train>, take train: Train) {
  if trains.any(other => is_same_name(other.name, train.name)) {
    fail bad("there's already a train called {train.name}")
  }

  trains.push(train)
}

// Reads a call such as `Glenfoot 09:30` or `Summit`.
fn read_call(places: [Place], text: Str) -> Call {
  var words = text.words().list()
  var wished: clock.TimeOfDay? = none
  if words.last() is some(last) and last.contains(":") {
    wished = clock.parse(last) else fail bad("`{last}` isn't a time from 00:00 to 23:59:59")
    _ = words.pop()
  }

  name = words.join(" ")
  place = places.find_where(place => is_same_name(place.name, name))
    else fail bad("no station or loop above is called `{name}`")

  Call { place, wished }
}

// Reads the words after `run in`.
fn read_minutes(words: [Str]) -> Minutes {
  [digits, "min"] = words else fail bad("expected a time in min, as in `run in 40 min:`")
  if digits.parse_digits(10) is some(number) and Minutes.of(number) is some(minutes) {
    return minutes
  }

  fail bad("a run's time must be a whole number of minutes from 1 to 1440")
}

fn read_run(places: [Place], text: Str, minutes: Minutes?) -> Run {
  calls = text.split(',').map(call => read_call(places, call))
  if calls.size < 2 {
    fail bad("a run needs two places, as in `run: Foot 09:30, Summit`")
  }

  if calls[0].wished is none { fail bad("the first place needs a departure time") }
  if calls[calls.size - 1].wished is not none {
    fail bad("times are departures, so the last place can't have one")
  }

  is_outward = calls[1].place > calls[0].place
  for i in 1..calls.size {
    step = calls[i].place - calls[i - 1].place
    if step == 0 or (step > 0) != is_outward { fail bad("a run must keep going one way") }
  }

  Run { calls, minutes }
}

fn add_run(edit railway: Railway, text: Str, minutes: Minutes?) {
  run = read_run(railway.places, text, minutes)
  edit train = railway.trains.last() else fail bad("a run must come after its train")
  var times = run.calls.filter_map(call => call.wished)
  if train.runs.last() is some(previous) {
    if previous.destination() != run.origin() {
      left_at = railway.places[previous.destination()].name
      fail bad("{train.name} is at {left_at}, so its next run must start there")
    }

    times = previous.calls.filter_map(call => call.wished) + times
  }

  if not times.is_sorted() { fail bad("a train's departures must be in order of time") }
  train.runs.push(run)
}
