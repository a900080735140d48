// Plays the picture of random galas, and checks that it shows the plan at the time on the clock.
import ./animation { Span, Timeline }
import ./clock
import ./dispatch { Plan }
import ./layout { Layout }
import ./ledger { Ledger }
import ./picture
import ./player { Player, number }
import ./railway { Railway }
import ./random_galas

type Showing { railway: Railway, plan: Plan, layout: Layout, timeline: Timeline, svg: Player }

// The picture opens partway through the day, so the day's beginning is seen on its second round.
fn Showing.new(take railway: Railway, speed: Int) -> Showing {
  plan = dispatch.plan_day(railway)
  Span { from, until } = picture.busy_hours(railway, plan)
  timeline = Timeline { from, until, start: from + (until - from) / 7, speed }
  svg = Player(picture.draw(railway, plan, timeline))
  Showing { layout: Layout(railway), railway, plan, timeline, svg }
}

// How long the picture has played when it reaches a time of day.
fn Showing.played(self, time: F64) -> F64 {
  round = if time < F64(@timeline.start) { @timeline.until - @timeline.from } else { 0 }
  (time + F64(round - @timeline.start)) / F64(@timeline.speed)
}

fn Showing.shown(self, elements: [Size], time: F64) -> List<Size> {
  elements.filter(element => @svg.is_shown(element, @played(time)))
}

// Half a second either side of each of these times, and of the day's two ends.
fn Showing.around(self, times: [Int]) -> List<F64> {
  (times + [@timeline.from, @timeline.until])
    .flat_map(time => [F64(time) - 0.5, F64(time) + 0.5])
    .filter(time => F64(@timeline.from) < time < F64(@timeline.until))
}

fn is_during(time: F64, from: Int, until: Int) -> Bool { F64(from) <= time < F64(until) }

// The one <text> that says just this, inside an element.
fn Showing.label(self, text: Str, ancestor: Size) -> Size {
  [label] = @svg.named("text", ancestor).filter(label => @svg.text(label) == text) else {
    panic("{text} is written once")
  }

  label
}

// The colour of a train's name on the board, which is the key to the rest of the picture.
fn Showing.colour(self, train: Size) -> Str {
  @svg.attribute(@svg.parent(@label(@railway.trains[train].name, 0)), "fill")
}

fn Showing.scene(self) -> Size { @svg.having("g", "clip-path", "url(#scene)")[0] }

fn Showing.expect_clock(self) {
  digits = @svg.named("text", @svg.having("g", "class", "clock")[0])
  hands = @svg.having("animatetransform", "type", "rotate").map(turning => @svg.parent(turning))
  minutes = (@timeline.until - @timeline.from) / 60
  for time in @around(List.filled_by(minutes / 7, i => @timeline.from + 7 * 60 * i)) {
    second = time.to_int() else panic("times are finite")
    expect @shown(digits, time).map(digit => copy @svg.text(digit)).join("")
      == clock.to_the_minute(second)
    for hand, degrees in [time / 120.0, time / 10.0] {
      expect (@svg.value(hands[hand], "transform", @played(time)) - degrees).abs() < 0.1
    }
  }
}

// Expects these lights to show just the train that holds their piece of track.
fn Showing.expect_lit(self, lights: [Size], ledger: Ledger, colours: [Text]) {
  for hold in ledger.holds {
    expect @timeline.from <= hold.from and hold.until <= @timeline.until
  }

  for time in @around(ledger.holds.flat_map(hold => [hold.from, hold.until])) {
    holders = ledger.holds.filter(hold => is_during(time, hold.from, hold.until))
    expect @shown(lights, time).map(light => copy @svg.attribute(light, "stroke"))
      == holders.map(hold => colours[hold.train])
  }
}

// Each light is matched with a piece of track by where it's drawn.
fn Showing.expect_reservations(self) {
  colours = List.filled_by(@railway.trains.size, train => copy @colour(train))
  expect Set.of(colours).size == colours.size
  lights = @svg.named("polyline", @scene())
    .map(light => (light, player.points(@svg.attribute(light, "points"))))
  var matched = List<Size>()
  for place, site in @layout.sites {
    nameplate = @label(@railway.places[place].name, @scene())
    expect (number(@svg.attribute(nameplate, "x")) - site.x).abs() < 0.1
    for index, track in @plan.box.places[place] {
      y = site.y + 34.0 * F64(index)
      here = lights
        .filter(((_, line)) => line.any(at => (at.x - site.x).hypot(at.y - y) < 3.5))
        .map(((light, _)) => light)
      @expect_lit(here, track.ledger, colours)
      matched.append(here)
    }

    next = @layout.sites.get(place + 1) else continue
    between = lights
      .filter(((_, line)) => line.all(at => site.right() < at.x < next.left()))
      .map(((light, _)) => light)
    @expect_lit(between, @plan.box.sections[place], colours)
    matched.append(between)
  }

  expect matched.sorted() == lights.map(((light, _)) => light)
}

fn expect_plan_shown(seed: u64) {
  showing = Showing(random_galas.gala(seed), speed: [60, 7, 1][Int(seed % 3)])
  showing.expect_clock()
  showing.expect_reservations()
}

test "the picture shows the plan of any gala" (seed: u64) { expect_plan_shown(seed) }

test "the picture shows the plan of a fixed run of galas" {
  set_time_limit(120s)
  for seed in 0..200 { expect_plan_shown(u64(seed)) }
}
