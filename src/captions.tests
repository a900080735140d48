// Reads the timetable that's printed for random galas, and checks that what it says is so. This
// goes by the plan's moves and ledgers, and not by the obstacles from which the words were made.
import ./clock
import ./dispatch { Deferrals, Move, Plan }
import ./ledger { Hold, Ledger }
import ./railway { Railway }
import ./random_galas { fixed_run }
import ./route
import ./timetable

data Line {
  time: Int,
  text: Text,
  note: Text = "",
  timed: List<Text> = [],
  limits: List<Text> = [],
}

// Reads a time such as 24:10:00, which may be past midnight.
fn seconds(text: Str) -> Int {
  [hours, minutes, rest] = text.split(':')
      .map(part => part.to_int() else panic("it's a number")) else {
    panic("a time has three parts")
  }

  3600 * hours + 60 * minutes + rest
}

// The timed captions under a train's name, each with the note below it.
fn lines_of(printed: Str, train: Size) -> List<Line> {
  block = printed.cut_text("\nT{train}, ").1 else panic("each train has captions")
  var lines = List<Line>()
  for line in block.cut_text("\n\n").0.lines()[1..] {
    if line.starts_with("            Limited ") {
      lines[lines.size - 1].limits.push(line.trim())
    } else if line.trim().starts_with("Timed ") or line.trim().starts_with("It can't go fast ") {
      expect lines[lines.size - 1].limits.is_empty()
      lines[lines.size - 1].timed.push(line.trim())
    } else if line.starts_with("   ") {
      lines[lines.size - 1].note = line.trim()
    } else if line.trim().cut_text("  ") is (time, some(text)) {
      lines.push(Line { time: seconds(time), text })
    }
  }

  lines
}

// The place or the train whose name is these words and a number, as random galas name them.
fn numbered(text: Str, words: Str) -> Size? {
  rest = try text.cut_text(words).1
  Size.of(try rest.first_bytes(1).to_int())
}

fn way(railway: Railway, move: Move) -> Str {
  (first, last) = (railway.places[0], railway.places[railway.places.size - 1])
  is_from_summit = (first.height else 0) > (last.height else 0)
  if (move.leg.to > move.leg.from) != is_from_summit { "up" } else { "down" }
}

// The lines for the limits that any part of a train is in, between two stops.
fn true_limits(railway: Railway, first: Move, last: Move) -> List<Text> {
  train = railway.trains[first.leg.train]
  (origin, end) = (railway.places[first.leg.from].middle, railway.places[last.leg.to].middle)
  half = F64(train.length) / 2.0
  (low, high) = (F64(min(origin, end)) - half, F64(max(origin, end)) + half)
  is_up = way(railway, first) == "up"
  own_speed = if is_up { train.up } else { train.down }
  run_speed = if train.runs[first.leg.run].minutes is none { own_speed } else { first.leg.speed }
  railway.limits
    .filter(limit => F64(limit.from) < high and low < F64(limit.to))
    .sorted_by(limit => if origin < end { Int(limit.from) } else { -limit.to })
    .filter_map(limit => {
      speed = try if is_up { limit.up } else { limit.down }
      if speed < run_speed { "Limited to {speed} km/h at {limit.name}." } else { none }
    })
}

// The lines for a timed run. That its speed and its time alone are right is checked in route.tests.
fn true_timing(railway: Railway, move: Move) -> List<Text> {
  leg = move.leg
  minutes = railway.trains[leg.train].runs[leg.run].minutes else return []
  var lines: List<Text> = ["Timed at {leg.speed} km/h, to take {clock.duration(60 * minutes)}."]
  needed =
    route.seconds_alone(railway, route.legs_of(railway, leg.train).filter(it => it.run == leg.run))
  if needed > 60 * minutes {
    lines.push("It can't go fast enough, and needs {clock.duration(needed)}.")
  }

  lines
}

// A printed wait before a move. The train was ready to reserve its way at `ready`.
type Wait {
  railway: read Railway,
  plan: read Plan,
  move: read Move,
  line: read Line,
  until: Int,
  ready: Int,
}

// The holds in a ledger that this wait could be for. One ends as the wait does, unless the train
// was still braking then.
fn Wait.holds_in(self, ledger: Ledger, other: Size) -> List<Hold> {
  was_braking = @move.leg.beginning is :through and @line.time == @until
  ledger.holds.filter(hold => {
    hold.train == other and (hold.until == @until or (was_braking and @ready < hold.until < @until))
  })
}

// Expects the other train to give up a track at the place. Each of the rest is taken then or
// promised for later. That needn't be so once any train has been passed over, as its legs are then
// planned after later ones, and it may leave a track free sooner than the one that's waited for.
fn Wait.expect_full(self, place: Size, other: Size) {
  tracks = @plan.box.places[place]
  freed = tracks.flat_map(track => @holds_in(track.ledger, other))
  expect not freed.is_empty()
  if @plan.moves.any(moves => moves.any(move => move.deferrals != Deferrals {})) { return }
  expect freed.any(given_up => tracks.all(track => track.ledger.holds.any(hold => {
    hold.train != @move.leg.train and given_up.until <= hold.until
  })))
}

// The other trains that hold any of these at a moment.
fn Wait.holders(self, ledgers: [Ledger], time: Int) -> List<Size> {
  ledgers
    .flat_map(ledger => ledger.holds)
    .filter(hold => hold.train != @move.leg.train and hold.from <= time < hold.until)
    .map(hold => hold.train)
}

fn Wait.sections(self) -> [Ledger] {
  @plan.box.sections[min(@move.leg.from, @move.leg.to)..max(@move.leg.from, @move.leg.to)]
}

// The trains at a place, if they leave it no track.
fn Wait.filling(self, place: Size, time: Int) -> List<Size> {
  holders = @holders(@plan.box.places[place].map(track => track.ledger), time)
  if holders.size == @railway.places[place].tracks { holders } else { [] }
}

fn Wait.in_the_way(self, time: Int) -> List<Size> {
  leg = @move.leg
  var trains = @holders(@sections(), time)
  for place in min(leg.from, leg.to)..=max(leg.from, leg.to) {
    if place != leg.from or leg.beginning is :from_shed { trains.append(@filling(place, time)) }
  }

  trains
}

// Whether the train's way was clear at a moment, or was only taken in that very second.
fn Wait.had_the_chance(self, time: Int) -> Bool {
  leg = @move.leg
  @sections().all(ledger => @is_to_be_had(ledger, time))
    and every place in min(leg.from, leg.to)..=max(leg.from, leg.to) {
      (place == leg.from and leg.beginning is not :from_shed)
        or @plan.box.places[place].any(track => @is_to_be_had(track.ledger, time))
    }
}

fn Wait.is_to_be_had(self, ledger: Ledger, time: Int) -> Bool {
  not ledger.holds.any(hold => hold.train != @move.leg.train and hold.from < time < hold.until)
}

// The first second of a time, and each later one at which any track is taken or given up.
fn Wait.moments_between(self, from: Int, until: Int) -> List<Int> {
  ledgers = @plan.box.sections + @plan.box.places.flat_map(tracks => tracks.map(it => it.ledger))
  changes = ledgers.flat_map(ledger => ledger.holds.flat_map(hold => [hold.from, hold.until]))
  (changes + [from]).filter(time => from <= time < until)
}

fn Wait.moments(self) -> List<Int> { @moments_between(@line.time, @until) }

// For as long as the caption is shown, the train that it names is in the way, if any is. A track
// that's to be freed is that train's, at a place that's full.
fn Wait.expect_true_throughout(self, other: Size, ending: Str) {
  full = if ending == "free a platform." {
    some(@move.leg.from)
  } else {
    numbered(ending, "free a track at P")
  }

  for time in @moments() {
    in_the_way = @in_the_way(time)
    expect in_the_way.is_empty() or in_the_way.has(other)
    if full is some(place) { expect @filling(place, time).has(other) }
  }
}

// Expects the way to be clear, until the other train takes the last track at the place, or gives up
// the one that this train is to have.
fn Wait.expect_promised(self, place: Size, other: Size) {
  expect @moments().all(time => @in_the_way(time).is_empty())
  was_braking = @move.leg.beginning is :through and @line.time == @until
  tracks = @plan.box.places[place]
  fills = tracks.any(track => track.ledger.holds.any(hold => {
    hold.train == other
      and (hold.from == @until or (was_braking and @ready < hold.from < @until))
      and @filling(place, hold.from).has(other)
  }))

  own = tracks[@move.tracks[(place - @move.leg.from).abs()]]

  // If that's given up while the train is braking, one on its own side may come free before it
  // stops.
  has_changed_track = was_braking
    and tracks.any(track => @holds_in(track.ledger, other).any(freed => {
      track.ledger.during(freed.until, @until).is_empty()
        and own.ledger.holds.any(hold => freed.until < hold.until <= @until)
    }))

  expect fills or has_changed_track or not @holds_in(own.ledger, other).is_empty()
}

// Whether the other train's run brought it here after this one, by the record of the place's
// tracks.
fn Wait.came_in_later(self, theirs: Move) -> Bool {
  (here, own, other) = (@move.leg.from, @move.leg.train, theirs.leg.train)
  holds = @plan.box.places[here].flat_map(track => track.ledger.holds).sorted_by(hold => hold.from)
  ours = holds.last_where(hold => hold.train == own and hold.from <= @move.start.reserved)
    else panic("the train is here")
  @railway.trains[other].runs[theirs.leg.run].origin() != here
    and holds.any(hold => hold.train == other and ours.from < hold.from <= theirs.start.reserved)
}

// What the other train can truly be said to do, on each section that it kept from this one.
fn Wait.true_endings(self, other: Size) -> List<Text> {
  leg = @move.leg
  var endings = List<Text>()
  for section in min(leg.from, leg.to)..max(leg.from, leg.to) {
    for hold in @holds_in(@plan.box.sections[section], other) {
      theirs = @plan.moves[other].first_where(move => {
        move.start.reserved == hold.from
          and min(move.leg.from, move.leg.to) <= section < max(move.leg.from, move.leg.to)
      }) else panic("each hold is for a move")

      is_beyond = (theirs.leg.from - leg.from) * (leg.to - leg.from) > 0
      endings.push(
        if way(@railway, theirs) != way(@railway, @move) {
          "come {way(@railway, theirs)} the single line."
        } else if hold.from < @ready or is_beyond {
          "clear the single line ahead."
        } else if @came_in_later(theirs) {
          "overtake."
        } else {
          "go first."
        }
      )
    }
  }

  endings
}

// The trains that were let by, on the moves that they were to be, from a time on.
fn Wait.let_by(self, time: Int) -> List<Size> {
  @move.deferrals.yields.filter_map(order => {
    went = @plan.moves[order.rival][order.leg].start.reserved
    if time <= went <= @move.start.reserved { order.rival } else { none }
  })
}

// Whether this train had been held back by choice, and the other then moved before it.
fn Wait.was_held_back_for(self, other: Size) -> Bool {
  @move.deferrals.gave_way_at is some(chosen)
    and chosen < @until
    and @plan.moves[other].any(it => chosen <= it.start.reserved <= @move.start.reserved)
}

// The note, given the first moment of the wait at which the way was clear.
fn Wait.true_note(self, other: Size, clear: Int?) -> Text {
  (leg, places) = (@move.leg, @railway.places)
  train = @railway.trains[leg.train]
  could_jam = @move.deferrals.could_jam_at.any(time => time < @until and @had_the_chance(time))
  var rivals = @let_by(@ready).filter(rival => rival == other), reasons = List<Text>()
  if clear is some(time) {
    rivals.append(@let_by(time))
    if @was_held_back_for(other) { rivals.push(other) }
  }

  if rivals.first() is some(rival) {
    has_priority = @railway.trains[rival].priority > train.priority
    why = if has_priority { "T{rival} has priority" } else { "that seems to lose less time" }
    reasons.push("It gives way{if rival == other { "" } else { " to T{rival}" }}, as {why}.")
  } else if clear is not none and not could_jam {
    reasons.push("T{other} was promised the track first.")
  }

  step = (leg.to - leg.from).sign()
  next = leg.from + step
  var room = next
  while places[room].length < train.length { room += step }
  if room != next {
    reasons.push(
      "At {train.length} m it's too long for P{next} ({places[next].length} m), so it needs the line to P{room}."
    )
  }

  if could_jam { reasons.push("Going sooner could jam the line.") }
  reasons.join(" ")
}

fn Wait.expect_true_note(self, other: Size) {
  clear = @moments().filter(time => @in_the_way(time).is_empty()).min()
  if @line.note == @true_note(other, clear) { return }

  // Otherwise the wait began while the train was braking, which isn't printed, with its way clear.
  expect @move.leg.beginning is :through
  expect @plan.moves[@move.leg.train].any(it => it.arrival.stops_at == @line.time)
  expect @moments_between(@ready, @line.time).any(time => {
    @in_the_way(time).is_empty() and @line.note == @true_note(other, time)
  })
}

// A train that stands with its way clear is given a reason. One that gives way does let the other
// move before it, and one that could jam the line by going sooner did have the chance to.
fn Wait.expect_explained(self, other: Size) {
  if @moments().any(time => @in_the_way(time).is_empty()) {
    expect ["gives way", "could jam", "was promised"].any(words => @line.note.contains(words))
  }

  if @line.note.contains("gives way") {
    rival = numbered(@line.note, "gives way to T") else other
    expect @plan.moves[rival].any(it => @ready <= it.start.reserved <= @move.start.reserved)
  }

  if @line.note.contains("was promised") { expect not @was_held_back_for(other) }

  if @line.note.contains("could jam") {
    has_stood = @plan.moves[@move.leg.train].all(it => it.arrival.stops_at != @move.start.time)
    expect has_stood or @had_the_chance(@ready)
    expect @moments_between(@ready, @until).any(time => @had_the_chance(time))
  }
}

fn Wait.expect_true(self) {
  leg = @move.leg
  other = numbered(@line.text, " for T") else panic("a wait names a train")
  expect other != leg.train
  is_in_shed = @until <= @plan.brought_out_at(leg.train)
  start = "Waits {if is_in_shed { "in the shed " } else { "" }}at P{leg.from} for T{other} to "
  ending = @line.text.strip_prefix(start) else panic("`{@line.text}` should begin `{start}`")
  if ending == "free a platform." {
    expect is_in_shed
    @expect_full(leg.from, other)
  } else if numbered(ending, "free a track at P") is some(place) {
    expect leg.from < place <= leg.to or leg.from > place >= leg.to
    @expect_full(place, other)
  } else if numbered(ending, "use a track at P") is some(place) {
    expect ending == "use a track at P{place} first."
    expect min(leg.from, leg.to) <= place <= max(leg.from, leg.to)
    expect place != leg.from or is_in_shed
    @expect_promised(place, other)
  } else {
    expect @true_endings(other).has(ending)
  }

  @expect_true_throughout(other, ending)
  @expect_explained(other)
  @expect_true_note(other)
}

fn expect_true_captions(railway: Railway, plan: Plan, train: Size, lines: [Line]) {
  moves = plan.moves[train]
  var next = 0  // the move that the train makes next
  for index, line in lines {
    until = lines.get(index + 1)?.time else line.time
    previous = moves.get(next - 1)
    expect (line.timed + line.limits).is_empty() or line.text.starts_with("Runs ")
    move = moves.get(next) else {
      expect index == lines.size - 1 and line.time == previous?.arrival.stops_at
      expect line.text == "Ends its day at P{moves[next - 1].leg.to}."
      continue
    }

    if line.text.starts_with("Runs ") {
      next += 1
      while next < moves.size and not moves[next].start.is_from_rest { next += 1 }
      last = moves[next - 1]
      expect line.time == move.start.time and line.limits == true_limits(railway, move, last)
      expect line.timed == true_timing(railway, move)
      expect line.text.starts_with(
        "Runs {way(railway, move)} to P{last.leg.to}, arriving at {clock.brief(last.arrival.stops_at)}, "
      )
    } else if line.text.starts_with("Waits ") {
      Wait { railway, plan, move, line, until, ready: move.wanted }.expect_true()
    } else {
      doing = if next == 0 {
        "Boards"
      } else if previous?.leg.run == move.leg.run {
        "Calls"
      } else {
        "Turns round"
      }

      calls = railway.trains[train].runs[move.leg.run].calls
      call = calls.first_where(call => call.place == move.leg.from) else panic("the stop is booked")
      ending = match call.wished {
        none => "."
        some(wished) if wished == until => ", due out at {clock.brief(wished)}."
        some(wished) => ", and can't be ready for {clock.brief(wished)}."
      }

      expect line.text == "{doing} at P{call.place}{ending}"
    }
  }

  expect next == moves.size
}

// What the table should say after a run's lateness, given the caption with which the run sets off.
fn true_shortfall(line: Line) -> Text? {
  [timed, too_slow] = line.timed else return none
  asked = timed.cut_text(", to take ").1 else panic("a timed run gives its time")
  needed = too_slow.cut_text(", and needs ").1 else panic("it says what it needs")
  "needs {needed.trim_suffix(".")}, not {asked.trim_suffix(".")}"
}

// Each run has a row with its own times, or else it's held back, and its train is told why.
fn expect_true_table(railway: Railway, plan: Plan, index: Size, printed: Str) {
  train = railway.trains[index]
  rows = printed.lines()
    .map(line => line.words().list())
    .filter(row => row.get(1) == train.name and row.size >= 8)
  expect rows.size == train.runs.size
  var is_held_back = false
  for number, run in train.runs {
    (row, wished) = (rows[number], run.calls[0].wished else 0)
    expect seconds(row[0]) == wished
    expect row[2] == "P{run.calls[0].place}" and row[3] == "P{run.calls[run.calls.size - 1].place}"
    short = run.calls
      .map(call => railway.places[call.place])
      .filter(place => place.length < train.length)
      .first()
    if not is_held_back and short is some(place) {
      is_held_back = true
      expect printed.cut_text("\n{train.name}, ").1?.cut_text("Held back from its ").1?.cut('\n').0
        == "{clock.brief(wished)} run: it's {train.length} m long, and {place.name} has room for {place.length} m."
    }

    if is_held_back {
      expect row[4..].join(" ") == "- - held back"
    } else {
      made = plan.moves[index].filter(move => move.leg.run == number)
      expect seconds(row[4]) == made[0].start.time and seconds(row[4]) >= wished
      expect seconds(row[5]) == made[made.size - 1].arrival.stops_at
      setting_off = lines_of(printed, index)
          .first_where(line => line.time == made[0].start.time and line.text.starts_with("Runs "))
        else panic("each run has a caption")
      expect row[6..].join(" ").cut_text("; ").1 == true_shortfall(setting_off)
    }
  }
}

fn expect_true_timetable(railway: Railway) {
  plan = dispatch.plan_day(railway)
  printed = timetable.write(railway, plan)
  expect printed.split_text("\n\n")
    .list()[1]
    .lines()[1..]
    .map(row => row.first_bytes(8))
    .is_sorted()
  for train in 0..railway.trains.size {
    expect_true_captions(railway, plan, train, lines_of(printed, train))
    expect_true_table(railway, plan, train, printed)
  }
}

test "all that's printed of any gala is true" (seed: u64) {
  expect_true_timetable(random_galas.gala(seed))
}

test "all that's printed of any gala with limits is true" (seed: u64) {
  expect_true_timetable(random_galas.with_limits(seed))
}

test "all that's printed of a fixed run of galas is true" {
  set_time_limit(120s)
  for railway in fixed_run(plain: 500, limits: 500, timed_runs: 500, quiet: 500) {
    expect_true_timetable(railway)
  }
}

// T2 waits for T1's track at P1, although T5, which is planned later, leaves the other one sooner.
test "a train that's planned out of time order doesn't change who is named" {
  expect_true_timetable(random_galas.gala(16_131_779_910_099_659_558))
}

// A train is refused for fear of a jam, but one that's planned later is in its way by then.
test "a jam isn't given as a reason if a train that's planned later was already in the way" {
  expect_true_timetable(random_galas.gala(each(54, 3885)))
}

test "a train can be kept from running through for fear of a jam, and then go on at once" {
  expect_true_timetable(random_galas.gala(7031))
  railway = random_galas.gala(8529)
  expect_true_timetable(railway)
  expect timetable.write(railway, dispatch.plan_day(railway))
    .contains("Going sooner could jam the line.\n  20:35:44  Runs down to P4")
}

// A train is held back, and then waits for a track that another had taken before that.
test "a train doesn't give way to one that had already gone" {
  expect_true_timetable(random_galas.gala(each(1620, 2427)))
}

// T8 was refused for fear of a jam at a time when, in the day as it's planned again, it's braking.
test "a jam is feared only at a time when the train could set off" {
  expect_true_timetable(random_galas.gala(42_314))
}

// T0 brakes for T1's track at P2, and by the time that it has stopped, T6 has left another.
test "a train that's checked for one track may go on to another" {
  expect_true_timetable(random_galas.with_limits(1565))
}
