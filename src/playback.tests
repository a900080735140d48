// Plays the picture of random galas, and checks that it shows the plan at the time on the clock.
import ./animation { Span, Timeline }
import ./clock
import ./dispatch { Move, Plan }
import ./drawing { Point }
import ./helpers { Drawn }
import ./layout { Layout }
import ./ledger { Ledger }
import ./player { Player, number }
import ./railway { Place, Railway }
import ./random_galas { fixed_run }
import ./reader
import ./story

pub type Showing { railway: Railway, plan: Plan, layout: Layout, timeline: Timeline, svg: Player }

// The picture opens partway through the day, so the day's beginning is seen on its second round.
pub fn Showing.new(take railway: Railway, speed: Int) -> Showing {
  Drawn { plan, timeline, svg } = helpers.drawn(railway, speed, opens_partway: true)
  Showing { layout: Layout(railway), railway, plan, timeline, svg: Player(svg) }
}

// How long the picture has played when it reaches a time of day. Its length is rounded, so this is
// a hair later, or the day's first moment could fall in the round before.
fn Showing.played(self, time: F64) -> F64 {
  round = if time < F64(@timeline.start) { @timeline.until - @timeline.from } else { 0 }
  (time + 0.0001 + F64(round - @timeline.start)) / F64(@timeline.speed)
}

fn Showing.shown(self, elements: [Size], time: F64) -> List<Size> {
  elements.filter(element => @svg.is_shown(element, @played(time)))
}

// Half a second either side of each of these times, and of the day's two ends.
fn Showing.around(self, times: [Int]) -> List<F64> {
  (times + [@timeline.from, @timeline.until])
    .flat_map(time => [F64(time) - 0.5, F64(time) + 0.5])
    .filter(time => F64(@timeline.from) < time < F64(@timeline.until))
}

fn is_during(time: F64, from: Int, until: Int) -> Bool { F64(from) <= time < F64(until) }

// The one <text> that says just this, inside an element.
fn Showing.label(self, text: Str, ancestor: Size) -> Size {
  [label] = @svg.named("text", ancestor).filter(label => @svg.text(label) == text) else {
    panic("{text} is written once")
  }

  label
}

// The colour of a train's name on the board, which is the key to the rest of the picture.
pub fn Showing.colour(self, train: Size) -> Str {
  @svg.attribute(@svg.parent(@label(@railway.trains[train].name, 0)), "fill")
}

fn Showing.expect_clock(self) {
  digits = @svg.named("text", @svg.having("g", "class", "clock")[0])
  hands = @svg.having("animatetransform", "type", "rotate").map(turning => @svg.parent(turning))
  minutes = (@timeline.until - @timeline.from) / 60
  for time in @around(List.filled_by(minutes / 7, i => @timeline.from + 7 * 60 * i)) {
    second = time.to_int() else panic("times are finite")
    expect @shown(digits, time).map(digit => copy @svg.text(digit)).join("")
      == clock.to_the_minute(second)
    for hand, degrees in [time / 120.0, time / 10.0] {
      expect (@svg.value(hands[hand], "transform", @played(time)) - degrees).abs() < 0.1
    }
  }
}

// Expects these lights to show just the train that holds their piece of track.
fn Showing.expect_lit(self, lights: [Size], ledger: Ledger, colours: [Text]) {
  for hold in ledger.holds {
    expect @timeline.from <= hold.from and hold.until <= @timeline.until
  }

  for time in @around(ledger.holds.flat_map(hold => [hold.from, hold.until])) {
    holders = ledger.holds.filter(hold => is_during(time, hold.from, hold.until))
    expect @shown(lights, time).map(light => copy @svg.attribute(light, "stroke"))
      == holders.map(hold => colours[hold.train])
  }
}

// Each light is matched with a piece of track by where it's drawn.
pub fn Showing.expect_reservations(self) {
  colours = List.filled_by(@railway.trains.size, train => copy @colour(train))
  expect Set.of(colours).size == colours.size
  lights = @svg.named("polyline", @svg.scene())
    .map(light => (light, player.points(@svg.attribute(light, "points"))))
  var matched = List<Size>()
  for place, site in @layout.sites {
    nameplate = @label(@railway.places[place].name, @svg.scene())
    expect (number(@svg.attribute(nameplate, "x")) - site.x).abs() < 0.1
    Place { tracks, length, .. } = @railway.places[place]
    expect @svg.texts(@svg.parent(@svg.parent(nameplate)))[1]
      == "{tracks} {if tracks == 1 { "track" } else { "tracks" }} of {length} m"
    for index, track in @plan.box.places[place] {
      y = site.y + 34.0 * F64(index)
      here = lights
        .filter(((_, line)) => line.any(at => (at.x - site.x).hypot(at.y - y) < 3.5))
        .map(((light, _)) => light)
      @expect_lit(here, track.ledger, colours)
      matched.append(here)
    }

    next = @layout.sites.get(place + 1) else continue
    between = lights
      .filter(((_, line)) => line.all(at => site.right() < at.x < next.left()))
      .map(((light, _)) => light)
    @expect_lit(between, @plan.box.sections[place], colours)
    matched.append(between)
  }

  expect matched.sorted() == lights.map(((light, _)) => light)
}

// The drawings of a train, of which there's one for each run.
fn Showing.drawings(self, train: Size) -> List<Size> {
  name = @railway.trains[train].name
  @svg.having("g", "class", "train").filter(drawing => @svg.texts(drawing)[0].words().has(name))
}

// Where each vehicle of a drawing is, and last its name.
fn Showing.vehicles(self, drawing: Size, time: F64) -> List<Point> {
  @svg.named("animatemotion", drawing)
    .map(motion => @svg.position(@svg.parent(motion), @played(time)))
}

fn Showing.expect_at(self, drawing: Size, time: F64, place: Size, track: Size) {
  var vehicles = @vehicles(drawing, time)
  name = vehicles.pop() else panic("a train has a name")
  site = @layout.sites[place]
  expect (name.x - site.x).hypot(name.y - site.y - 34.0 * F64(track)) < 1.0

  // The vehicles are in a row under the name.
  for i in 1..vehicles.size { expect vehicles[i - 1].x < vehicles[i].x }
  expect ((vehicles[0].x + vehicles[vehicles.size - 1].x) / 2.0 - name.x).abs() < 1.0
}

// How far across the scene a point is that's this far into a move.
fn Showing.across(self, move: Move, metres: F64) -> F64 {
  var behind = move.leg.from
  for place in move.leg.places_ahead() {
    (a, b) = (F64(move.leg.metres_to(@railway, behind)), F64(move.leg.metres_to(@railway, place)))
    (left, right) = (@layout.sites[behind].x, @layout.sites[place].x)
    if metres <= b {
      return left + (right - left) * (max(metres, 0.0) - a) / (b - a)
    }

    behind = place
  }

  @layout.sites[behind].x
}

fn Showing.expect_move(self, drawings: [Size], move: Move, stops: Bool) {
  leg = move.leg
  drawing = drawings[leg.run]
  train = @railway.trains[leg.train]
  expect @svg.texts(drawing)
    == [if leg.to > leg.from { "{train.name} ▸" } else { "◂ {train.name}" }]

  // Each vehicle is scaled from 24 pixels, to two decimals.
  scales = @svg.named("use", drawing)
    .filter(it => @svg.attribute(it, "href") is "#engine" | "#coach")
    .map(it => {
      number(@svg.attribute(@svg.parent(it), "transform").trim_prefix("scale(").cut(' ').0)
    })

  expect (24.0 * scales.sum() - @layout.train_width(train.length)).abs() < 0.5
  motion = leg.motion(@railway, starts: move.start.is_from_rest, stops)
  places = [leg.from] + leg.places_ahead()
  for step, place in places {
    time = F64(move.start.time) + motion.seconds_to(F64(leg.metres_to(@railway, place)))
    @expect_at(drawing, time, place, move.tracks[step])
  }

  // It's just where the plan has it whenever its speed changes.
  for stretch in motion.pace.stretches {
    metres = F64(stretch.until) / 2.0
    vehicles = @vehicles(drawing, F64(move.start.time) + motion.seconds_to(metres))
    expect (vehicles[vehicles.size - 1].x - @across(move, metres)).abs() < 1.0
  }

  // Between places it's drawn less exactly. A start or a stop is three steps at steady speeds. They
  // stray by a 36th of its length, or up to a 6th if it's squeezed into half of a short leg. A
  // slope or a turnout also makes the rails up to 40 pixels longer.
  is_squeezed = 2 * max(motion.starting, motion.braking) > motion.pace.seconds
  stray = max(motion.starting_metres(), motion.braking_metres())
    / if is_squeezed { 6.0 } else { 36.0 }
  for eighth in 1..8 {
    metres = F64(motion.pace.metres * eighth) / 8.0
    time = F64(move.start.time) + motion.seconds_to(metres)
    expect @shown(drawings, time) == [drawing]
    vehicles = @vehicles(drawing, time)
    name = vehicles[vehicles.size - 1]
    (a, b) = (@across(move, metres - stray), @across(move, metres + stray))
    expect min(a, b) - 40.0 < name.x < max(a, b) + 40.0
    for at in vehicles {
      expect (at.x - name.x).abs() < 48.0
      var y = @layout.line_y(at.x)
      for step, place in places { y += @layout.track_offset(place, move.tracks[step], at.x) }
      expect (at.y - y).abs() < 1.0
    }
  }
}

pub fn Showing.expect_train(self, train: Size) {
  moves = @plan.moves[train]
  drawings = @drawings(train)
  [first, ..] = moves else {
    expect drawings.is_empty()
    return
  }

  expect drawings.all(drawing => @svg.attribute(drawing, "fill") == @colour(train))
  brought_out = @plan.brought_out_at(train)
  last_arrival = moves[moves.size - 1].arrival.stops_at
  put_away = last_arrival + @railway.timings.dwell
  for time in @around([brought_out, put_away] + moves.map(move => move.arrival.stops_at)) {
    expect @shown(drawings, time).size == if is_during(time, brought_out, put_away) { 1 } else { 0 }
  }

  for time in [F64(first.start.time) + 0.5, F64(last_arrival) - 0.5] {
    expect @svg.value(@svg.parent(drawings[0]), "opacity", @played(time)) == 1.0
  }

  @expect_at(drawings[0], F64(brought_out), first.leg.from, first.tracks[0])
  for index, move in moves {
    next = moves.get(index + 1)
    stops = next?.start.is_from_rest else true
    @expect_move(drawings, move, stops)
    leaves = next?.start.time else put_away
    if stops and move.arrival.stops_at < leaves {
      for time in [F64(move.arrival.stops_at) + 0.5, F64(leaves) - 0.5] {
        @expect_at(@shown(drawings, time)[0], time, move.leg.to, move.tracks[move.tracks.size - 1])
      }
    }
  }
}

// When a train runs, and when it stands although it's ready to go. These come from the plan and the
// gala file, and not from the captions.
data Doings { running: List<Span> = [], held: List<Span> = [] }

fn Showing.doings(self, train: Size) -> Doings {
  (moves, timings) = (@plan.moves[train], @railway.timings)
  var doings = Doings {}
  for index, move in moves {
    stops = moves.get(index + 1)?.start.is_from_rest else true
    until = if stops { move.arrival.stops_at } else { move.arrival.passes_at }
    doings.running.push(Span { from: move.start.time, until })
    if not move.start.is_from_rest { continue }
    stand = match move.leg.beginning {
      :from_shed | :through => 0
      :call => timings.dwell
      :turnaround => max(timings.turnaround, timings.margin)
    }

    ready = max((moves.get(index - 1)?.arrival.stops_at else 0) + stand, move.leg.wished else 0)
    doings.held.push(Span { from: ready, until: move.start.time })
  }

  doings
}

fn is_in(spans: [Span], time: F64) -> Bool {
  spans.any(span => is_during(time, span.from, span.until))
}

fn Showing.words_shown(self, element: Size, time: F64) -> List<Text> {
  @shown(@svg.named("text", element), time).map(label => copy @svg.text(label))
}

fn Showing.row(self, train: Size) -> Size {
  @svg.parent(@svg.parent(@label(@railway.trains[train].name, 0)))
}

// What the board says of limits, in a train's row.
fn Showing.limits_shown(self, train: Size, time: F64) -> List<Text> {
  @words_shown(@row(train), time).filter(line => line.starts_with("Limited "))
}

// What it should say while the train's middle is this far into a move.
fn Showing.limits_slowing(self, move: Move, metres: F64) -> List<Text> {
  (leg, train) = (move.leg, @railway.trains[move.leg.train])
  is_up = (leg.to > leg.from) == @railway.is_listed_uphill()
  middle = F64(@railway.places[leg.from].middle) + F64((leg.to - leg.from).sign()) * metres
  half = F64(train.length) / 2.0
  under = @railway.limits
    .filter(limit => F64(limit.from) < middle + half and middle - half < F64(limit.to))
    .sorted_by(limit => if leg.to > leg.from { Int(limit.from) } else { -limit.to })
    .filter_map(limit => (try if is_up { limit.up } else { limit.down }, limit.name))
  lowest = under.map(((speed, _)) => speed).min() else return []
  own_speed = if is_up { train.up } else { train.down }
  if lowest >= if train.runs[leg.run].minutes is none { own_speed } else { leg.speed } { return [] }
  names = under.filter(((speed, _)) => speed == lowest).map(((_, name)) => name)
  ["Limited to {lowest} km/h at {names.join(" and ")}."]
}

// The board changes on whole seconds, so this looks at where the train was on the last of those.
fn Showing.expect_limits_named(self, train: Size) {
  moves = @plan.moves[train]
  for index, move in moves {
    stops = moves.get(index + 1)?.start.is_from_rest else true
    motion = move.leg.motion(@railway, starts: move.start.is_from_rest, stops)
    steps = List.filled_by(2 * motion.pace.metres, step => F64(step) / 2.0)
    for second in 0..motion.seconds() by motion.seconds().ceil_div(12) {
      next = steps.partition_point(metres => motion.seconds_to(metres) <= F64(second))
      expect @limits_shown(train, F64(move.start.time + second) + 0.5)
        == @limits_slowing(move, steps[next - 1] + 0.25)
    }
  }
}

// What the board should say of a timed run, up to the end of its first sentence.
fn Showing.timing(self, train: Size, time: F64) -> List<Text> {
  index =
    @doings(train).running.find_where(span => is_during(time, span.from, span.until)) else return []
  leg = @plan.moves[train][index].leg
  minutes = @railway.trains[train].runs[leg.run].minutes else return []
  ["Timed at {leg.speed} km/h, to take {clock.duration(60 * minutes)}"]
}

// The red signal, the steam and the board all have to say what the train is doing.
fn Showing.expect_doings_shown(self, train: Size) {
  Doings { running, held } = @doings(train)
  told = story.tell(@railway, @plan, train)
  drawings = @drawings(train)
  signals = drawings.flat_map(drawing => @svg.having("circle", "fill", "#e01b1b", drawing))
  steam = drawings.flat_map(drawing => @svg.having("use", "href", "#steam", drawing))
  has_engine =
    drawings.any(drawing => not @svg.having("use", "href", "#engine", drawing).is_empty())
  captions = @svg.having("g", "class", "caption", @row(train))
  var changes = (running + held).flat_map(span => [span.from, span.until])
  changes.append(told.captions.flat_map(caption => [caption.from, caption.until]))
  if not drawings.is_empty() { changes.push(@plan.brought_out_at(train)) }
  for time in @around(changes) {
    (is_running, is_held) = (is_in(running, time), is_in(held, time))
    is_out = not @shown(drawings, time).is_empty()
    expect @shown(signals, time).size == if is_held and is_out { 1 } else { 0 }
    expect @shown(steam, time).size == if is_running and has_engine { 1 } else { 0 }

    [caption] = @shown(captions, time) else panic("a row has one caption at a time")
    words = @words_shown(caption, time)
    timed = words.filter(line => line.starts_with("Timed "))
    expect timed.map(line => copy line.cut('.').0) == @timing(train, time)
    lines = words.filter(line => not line.starts_with("Limited ") and not timed.has(line))
    expect is_running or words == lines
    expect (lines[0] == "RUNNING") == is_running and (lines[0] == "WAITING") == is_held
    if told.captions.first_where(it => is_during(time, it.from, it.until)) is some(current) {
      expect lines[1] == current.text and (lines.get(2) else "") == current.note
      expect timed.join("") == current.timed.join(" ")
      expect (lines[0] == "LATE") == current.text.contains("can't be ready")
    } else if time < F64(told.captions.first()?.from else 0) {
      expect not is_out and lines == ["IN SHED", told.beforehand]
    } else {
      badge = if told.afterwards.starts_with("Held back") { "HELD BACK" } else { "IN SHED" }
      expect not is_out and lines == [badge, told.afterwards]
    }
  }
}

// The height on the graph of a point that's this far across the scene, given each place's.
fn Showing.level(self, levels: [F64], x: F64) -> F64 {
  (first, last) = (@layout.sites[0].x, @layout.sites[levels.size - 1].x)
  levels[0] + (levels[levels.size - 1] - levels[0]) * (x - first) / (last - first)
}

// On the graph, time runs across and each place has a level line beside its name.
pub fn Showing.expect_graph(self, train: Size) {
  [cursor] = @svg.having("path", "stroke-width", "1.5")
      .filter(path => not @svg.named("animatetransform", path).is_empty()) else {
    panic("one line slides across the graph")
  }

  graph = @svg.parent(cursor)
  levels =
    @railway.places.map(place => number(@svg.attribute(@label(place.name, graph), "y")) - 4.5)
  expect (levels[0] > levels[levels.size - 1]) == @railway.is_listed_uphill()
  for label in @svg.having("text", "text-anchor", "middle", graph) {
    time = clock.parse_past_midnight(@svg.text(label)) else continue
    if time < @timeline.until {
      expect (
        number(@svg.attribute(label, "x")) - @svg.value(cursor, "transform", @played(F64(time)))
      ).abs() < 0.2
    }
  }

  drawn = @svg.having("g", "stroke", @colour(train), graph)[0]
  line = player.points(@svg.attribute(@svg.named("polyline", drawn)[0], "points"))
  moves = @plan.moves[train]
  for index, move in moves {
    stops = moves.get(index + 1)?.start.is_from_rest else true
    arrives = if stops { move.arrival.stops_at } else { move.arrival.passes_at }
    for (time, place) in [(move.start.time, move.leg.from), (arrives, move.leg.to)] {
      x = @svg.value(cursor, "transform", @played(F64(time)))
      expect line.any(at => (at.x - x).hypot(at.y - levels[place]) < 0.2)
    }

    // The line bends wherever the train's speed changes.
    motion = move.leg.motion(@railway, starts: move.start.is_from_rest, stops)
    for stretch in motion.pace.stretches {
      metres = F64(stretch.until) / 2.0
      x = @svg.value(cursor, "transform", @played(F64(move.start.time) + motion.seconds_to(metres)))
      y = @level(levels, @across(move, metres))
      expect line.any(at => (at.x - x).hypot(at.y - y) < 0.2)
    }
  }

  wishes =
    @railway.trains[train].runs.flat_map(run => run.calls).filter(call => call.wished is not none)
  rings = @svg.named("circle", drawn)
  expect rings.size == wishes.size
  for index, call in wishes {
    x = @svg.value(cursor, "transform", @played(F64(call.wished else 0)))
    expect (number(@svg.attribute(rings[index], "cx")) - x).abs() < 0.2
    expect (number(@svg.attribute(rings[index], "cy")) - levels[call.place]).abs() < 0.2
  }

  // A wait's bar lies at the place that its caption names.
  waits = story.tell(@railway, @plan, train).captions.filter(caption => caption.mood is :held)
  bars = @svg.named("path", drawn)
  expect bars.size == waits.size
  for index, wait in waits {
    (start, some(end)) =
      @svg.attribute(bars[index], "d").trim_prefix("M").cut('H') else panic("a bar is level")
    at = player.points(start.replace(" ", ","))[0]
    place = @railway.places.find_where(place => wait.text.contains("at {place.name} for"))
      else panic("it names a place")
    expect (at.y - levels[place]).abs() < 0.2
    for (x, time) in [(at.x, wait.from), (number(end), wait.until)] {
      expect (x - @svg.value(cursor, "transform", @played(F64(time)))).abs() < 0.2
    }
  }
}

// Each limit is a band across the graph, between the heights of its two ends.
fn Showing.expect_bands(self) {
  bands = @svg.having("rect", "class", "band")
  expect bands.size == @railway.limits.size
  places = @railway.places
  for index, limit in @railway.limits {
    band = bands[index]
    expect @svg.text(@svg.named("title", band)[0]).starts_with("{limit.name}: ")
    levels = places.map(place => {
      number(@svg.attribute(@label(place.name, @svg.parent(band)), "y")) - 4.5
    })

    (a, b) = (@level_of(levels, limit.from), @level_of(levels, limit.to))
    (y, height) = (number(@svg.attribute(band, "y")), number(@svg.attribute(band, "height")))
    expect (y + height / 2.0 - (a + b) / 2.0).abs() < 0.2
    expect (height - max((a - b).abs(), 2.0)).abs() < 0.2
  }
}

// The height on the graph of a point on the line, or of the line's end if the point is beyond it.
fn Showing.level_of(self, levels: [F64], metres: Int) -> F64 {
  places = @railway.places
  next = places.find_where(place => metres <= place.middle) else return levels[levels.size - 1]
  if next == 0 { return levels[0] }
  share = F64(places[next].middle - metres) / F64(places[next].middle - places[next - 1].middle)
  levels[next] + (levels[next - 1] - levels[next]) * share
}

fn expect_plan_shown(railway: Railway, seed: u64) {
  showing = Showing(railway, speed: [60, 7, 1][Int(seed % 3)])
  showing.expect_clock()
  showing.expect_reservations()
  showing.expect_bands()
  for train in 0..showing.railway.trains.size {
    showing.expect_train(train)
    showing.expect_doings_shown(train)
    showing.expect_limits_named(train)
    showing.expect_graph(train)
  }
}

test "the picture shows the plan of any gala" (seed: u64) {
  expect_plan_shown(random_galas.gala(seed), seed)
}

test "the picture shows the plan of any gala with limits" (seed: u64) {
  expect_plan_shown(random_galas.with_limits(seed), seed)
}

test "the picture shows the plan of a fixed run of galas" {
  set_time_limit(120s)
  for seed, railway in fixed_run(plain: 200, limits: 200, timed_runs: 100) {
    expect_plan_shown(railway, u64(seed))
  }
}

test "a train is drawn where it is when its speed changes as it starts or brakes" {
  seed = each(u64(1652), 5079, 8409, 12_798)
  expect_plan_shown(random_galas.with_limits(seed), seed)
}

test "a train that comes out of the shed partway through a wait has its red signal" {
  railway = reader.read_railway("""
    station Foot: km 0, length 100, tracks 1
    station Top: km 2, length 100
    train A: length 50
    run: Foot 10:00, Top
    train B: length 50
    run: Foot 10:00, Top
    """)
  Showing(railway, speed: 60).expect_doings_shown(1)
}

test "the board names a limit only while it slows the train, and not while the train stands in it" {
  showing = Showing(
    reader.read_railway("""
      station Foot: km 0, length 100
      station Halfway: km 1, length 100
      station Top: km 2, length 100
      limit Long Bank: from 0.55, to 1.45, speed 18
      limit Tunnel: from 1.15, to 1.25, speed 9
      train A: length 100, speed 36, starting 0, braking 0
      run: Foot 10:00, Halfway, Top
      """),
    speed: 60,
  )
  said = [49, 50, 149, 150, 209, 210, 229, 230, 309, 310, 349, 350].map(
    second => showing.limits_shown(0, F64(36_000 + second) + 0.5).join("")
  )
  (bank, tunnel) = ("Limited to 18 km/h at Long Bank.", "Limited to 9 km/h at Tunnel.")
  expect said == ["", bank, bank, "", "", bank, bank, tunnel, tunnel, bank, bank, ""]
}

test "a timed run's words are on the board beside a limit and a wait's note, and cover neither" {
  other = each("Wren", "Wren{" of the Glen".repeat(12)}")
  showing = Showing(
    reader.read_railway("""
      station Foot: km 0, length 100
      station Top: km 2, length 100
      limit Bank: from 0, to 1, up 5
      train {other}: length 50
      run: Top 09:55, Foot
      train A: length 50
      run in 20 min: Foot 10:00, Top
      """),
    speed: 60,
  )
  (svg, time) = (showing.svg, 36_300.0)
  [caption] = showing.shown(svg.having("g", "class", "caption", showing.row(1)), time)
    else panic("a row has one caption")
  expect showing.words_shown(caption, time) == [
    "RUNNING",
    "Runs up to Top, arriving at 10:21:40, 2 min 2 s late.",
    "Timed at 9 km/h, to take 20 min.",
    "Waited at Foot for {other} to come down the single line.",
    "Limited to 5 km/h at Bank.",
  ]

  boxes = showing.shown(svg.named("text", caption), time)[1..].map(label => {
    [x, y, size] = ["x", "y", "font-size"].map(name => number(svg.attribute(label, name)))
      else panic("there are three")
    (Point { x, y: y - size }, Point { x: x + drawing.text_width(svg.text(label), size), y })
  })

  for index, (top_left, bottom_right) in boxes {
    expect bottom_right.x <= drawing.picture_width
    for (_, earlier) in boxes[..index].filter(((corner, _)) => corner.y < bottom_right.y) {
      expect earlier.x <= top_left.x or earlier.y <= top_left.y
    }
  }
}
