// Tells each train's day as a series of captions, with no gaps between them.
import ./clock
import ./dispatch { Move, Plan }
import ./pace
import ./railway { Railway }
import ./route { Leg }
import ./timing { Arrival }
import ./wait_words
import ./waits

// `late` is a stop that overruns because of an earlier delay, and `held` is a wait for another
// train.
pub type Mood = running | standing | late | held

// A time for which a running train is kept to one speed by the same limits.
pub data Slowing { from: Int, until: Int, text: Text }

pub data Caption {
  from: Int,
  until: Int,
  mood: Mood,
  text: Text,
  note: Text = "",
  timed: List<Text> = [],   // what's said of a running train's speed, if its run is timed
  limits: List<Text> = [],  // a line for each limit that binds a running train
  slowings: List<Slowing> = [],
}

pub data Story {
  beforehand: Text,
  captions: List<Caption>,
  afterwards: Text,
  is_held_back: Bool,  // whether `afterwards` says that a run can't be made
}

// How much later each move ends than if the train had made its last wished-for departure on time,
// whether or not it could have, and then had the line to itself. Every run begins with one.
pub fn lateness(railway: Railway, moves: [Move]) -> List<Int> {
  var previous: Arrival? = none
  moves.map(move => {
    if move.leg.wished is not none { previous = none }
    start = timing.unhindered_start(railway.timings, move.leg, previous)
    due = timing.arrival_of(railway, move.leg, start)
    previous = due
    move.arrival.stops_at - due.stops_at
  })
}

pub fn punctuality(late: Int) -> Text {
  if late == 0 { "on time" } else { "{clock.duration(late)} late" }
}

pub fn held_back_reason(railway: Railway, train_index: Size) -> Text? {
  train = railway.trains[train_index]
  run = try train.runs.get(route.possible_runs(railway, train))
  short = railway.places[try route.short_stop(railway, train, run)]
  "Held back from its {clock.brief(run.wished())} run: it's {train.length} m long, "
    + "and {short.name} has room for {short.length} m."
}

pub fn tell(railway: Railway, plan: Plan, train: Size) -> Story {
  moves = plan.moves[train]
  held_back = held_back_reason(railway, train)
  [first, ..] = moves else {
    afterwards = held_back else "Has no runs today."
    return Story {
      beforehand: afterwards,
      captions: [],
      afterwards,
      is_held_back: held_back is not none,
    }
  }

  late = lateness(railway, moves)
  var captions = List<Caption>()
  var now = min(plan.brought_out_at(train), railway.trains[train].runs[0].wished())
  for index, move in moves {
    if not move.start.is_from_rest { continue }
    stop = tell_stop(railway, plan, move, moves.get(index - 1)?.arrival, now)

    // The train runs on until the next move that it makes from rest.
    last = index
      + (moves[index + 1..].find_where(next => next.start.is_from_rest) else moves.size - index - 1)
    timed = tell_timed(railway, moves, move.leg)
    running = tell_running(railway, moves[index..=last], late[last], take stop.recalled, timed)
    now = running.until
    captions.append(take stop.captions)
    captions.push(running)
  }

  last = moves[moves.size - 1]
  terminus = railway.places[last.leg.to].name
  until = timing.put_away_at(railway.timings, last.arrival)
  captions.push(Caption { from: now, until, mood: :standing, text: "Ends its day at {terminus}." })
  captions.retain(caption => caption.from < caption.until or caption.mood is :held)
  Story {
    beforehand: "In the shed at {railway.places[first.leg.from].name}.",
    captions,
    afterwards: held_back else "In the shed at {terminus}.",
    is_held_back: held_back is not none,
  }
}

// The captions of a stop, and the note that recalls what kept the train there. That's shown as it
// runs on, since a short wait is gone in a blink.
data Stop { captions: List<Caption> = [], recalled: Text = "" }

// The stop before a move: first the part that the train would have made anyway, and then its waits.
// A train that's only checked at a signal has a wait that takes no time.
fn tell_stop(railway: Railway, plan: Plan, move: Move, previous: Arrival?, from: Int) -> Stop {
  var stop = Stop {}, now = from
  if move.leg.beginning is not :through {
    now = timing.unhindered_start(railway.timings, move.leg, previous).time
    booked = tell_booked_stop(railway, move, from, now)
    if booked.mood is :late { stop.recalled = booked.note }
    stop.captions.push(booked)
  }

  held = waits.before(plan, move)
  for wait in held {
    until = max(now, wait.until)  // The other train may clear the line while this one is braking.
    stop.captions.push(Caption {
      from: now,
      until,
      mood: :held,
      text: wait_words.headline(railway, move.leg, wait),
      note: wait_words.note(railway, move.leg, wait),
    })

    now = until
  }

  if held.last() is some(wait) { stop.recalled = wait_words.recalled(railway, move.leg, wait) }
  stop
}

fn tell_booked_stop(railway: Railway, move: Move, from: Int, until: Int) -> Caption {
  here = railway.places[move.leg.from].name
  doing = match move.leg.beginning {
    :from_shed => "Boards at {here}"
    :turnaround => "Turns round at {here}"
    :call | :through => "Calls at {here}"
  }

  wished = move.leg.wished else return Caption { from, until, mood: :standing, text: "{doing}." }
  if until == wished {
    return Caption {
      from,
      until,
      mood: :standing,
      text: "{doing}, due out at {clock.brief(wished)}.",
    }
  }

  Caption {
    from,
    until,
    mood: :late,
    text: "{doing}, and can't be ready for {clock.brief(wished)}.",
    note: "It came in at {clock.brief(from)} and must stand for {clock.duration(until - from)}, "
      + "so it carries {clock.duration(until - wished)} of delay forward.",
  }
}

// The seconds that a timed run is asked to take, and the longer time that it needs.
pub data Shortfall { asked: Int, needed: Int }

// There's none unless the run that this leg is part of is timed, and can't be made in its time.
pub fn shortfall(railway: Railway, moves: [Move], leg: Leg) -> Shortfall? {
  asked = (try railway.trains[leg.train].runs[leg.run].minutes) * clock.minute
  legs = moves.filter_map(move => if move.leg.run == leg.run { move.leg } else { none })
  needed = route.seconds_alone(railway, legs)
  if needed > asked { Shortfall { asked, needed } } else { none }
}

// The speed of the timed run that a leg is part of, and how long it needs if that's not enough.
fn tell_timed(railway: Railway, moves: [Move], leg: Leg) -> List<Text> {
  minutes = railway.trains[leg.train].runs[leg.run].minutes else return []
  timed = "Timed at {leg.speed} km/h, to take {clock.duration(minutes * clock.minute)}."
  short = shortfall(railway, moves, leg) else return [timed]
  [timed, "It can't go fast enough, and needs {clock.duration(short.needed)}."]
}

fn limited_to(speed: Int, name: Str) -> Text { "Limited to {speed} km/h at {name}." }

// What slows a train from one stop to the next. Where limits overlap, only the lowest do.
fn slowings(railway: Railway, moves: [Move]) -> List<Slowing> {
  var found = List<Slowing>()
  for index, move in moves {
    (leg, train) = (move.leg, railway.trains[move.leg.train])
    motion = leg.motion(railway, starts: index == 0, stops: index == moves.size - 1)
    zones = pace.zones(railway, train, leg.speed, leg.from, leg.to)
    var point = 0
    while point < 2 * leg.pace.metres {
      part = pace.stretch_from(point, 2 * leg.pace.metres, leg.speed, zones)
      point = part.until
      names = zones
        .filter(zone => zone.speed == part.speed and zone.from <= part.from < zone.until)
        .map(zone => railway.limits[zone.limit].name)
      if names.is_empty() { continue }
      text = limited_to(part.speed, names.join(" and "))
      from = move.start.time + motion.whole_seconds_to(part.from)
      until = move.start.time + motion.whole_seconds_to(part.until)
      if edit found.last() is some(last) and last.until == from and last.text == text {
        last.until = until
      } else {
        found.push(Slowing { from, until, text })
      }
    }
  }

  found
}

fn tell_running(
  railway: Railway,
  moves: [Move],
  late: Int,
  take note: Text,
  take timed: List<Text>,
) -> Caption {
  (first, last) = (moves[0], moves[moves.size - 1])
  way = first.leg.way(railway).name
  arrives = last.arrival.stops_at
  train = railway.trains[first.leg.train]
  zones = pace.zones(railway, train, first.leg.speed, first.leg.from, last.leg.to)
  Caption {
    from: first.start.time,
    until: arrives,
    mood: :running,
    text: "Runs {way} to {railway.places[last.leg.to].name}, arriving at {clock.brief(arrives)}, "
      + "{punctuality(late)}.",
    note,
    timed,
    limits: zones.map(zone => limited_to(zone.speed, railway.limits[zone.limit].name)),
    slowings: slowings(railway, moves),
  }
}
