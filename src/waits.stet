// Puts into words why a train was held at a place.
import ./dispatch { Move, Plan }
import ./railway { Railway }
import ./signal_box { Obstacle }

// The part of a wait that's down to one other train. It lasts until that train is out of the way.
pub data Wait { until: Int, for_train: Size, text: Text, note: Text }

// The move for which a train took the track in question. Its first platform is taken before any.
fn move_behind(plan: Plan, obstacle: Obstacle) -> read Move {
  moves = plan.moves[obstacle.hold.train]
  moves[max(moves.partition_point(move => move.start.reserved <= obstacle.hold.from) - 1, 0)]
}

// Splits the wait before a move among the trains that caused it.
pub fn before(railway: Railway, plan: Plan, move: Move) -> List<Wait> {
  var waits = List<Wait>()
  for index, obstacle in move.obstacles {
    other = move_behind(plan, obstacle)

    // A run that's in the way on several pieces of track is named once, for the last of them.
    next = move.obstacles.get(index + 1)
    if next is some(later) and is_same_run(other, move_behind(plan, later)) { continue }
    waits.push(Wait {
      until: if next is none { move.start.time } else { obstacle.hold.until },
      for_train: other.leg.train,
      text: headline(railway, plan, move, obstacle, other),
      note: reasons(railway, move, other.leg.train).join(" "),
    })
  }

  waits
}

fn is_same_run(a: Move, b: Move) -> Bool { a.leg.train == b.leg.train and a.leg.run == b.leg.run }

fn headline(railway: Railway, plan: Plan, move: Move, obstacle: Obstacle, other: Move) -> Text {
  here = move.leg.from
  is_in_shed =
    move.leg.beginning is :from_shed and obstacle.hold.until <= plan.brought_out_at(move.leg.train)
  waits = if is_in_shed { "Waits in the shed" } else { "Waits" }
  start = "{waits} at {railway.places[here].name} for {railway.trains[other.leg.train].name} to"
  match obstacle.piece {
    :track_at(place) if place == here => "{start} free a platform."
    :track_at(place) => "{start} free a track at {railway.places[place].name}."
    :section(_) if other.leg.is_up() != move.leg.is_up() => {
      "{start} come {other.leg.way(railway)} the single line."
    }
    :section(_) if obstacle.hold.from < move.wanted => "{start} clear the single line ahead."
    :section(_) if is_overtaking(railway, move, other) => "{start} overtake."
    :section(_) => "{start} go first."
  }
}

// Whether `other`, which is going the same way, began its run behind this train.
fn is_overtaking(railway: Railway, move: Move, other: Move) -> Bool {
  origin = railway.trains[other.leg.train].runs[other.leg.run].origin()
  if move.leg.is_up() { origin < move.leg.from } else { origin > move.leg.from }
}

fn reasons(railway: Railway, move: Move, other_index: Size) -> List<Text> {
  train = railway.trains[move.leg.train]
  other = railway.trains[other_index]
  var found = List<Text>()
  if move.deferrals.gave_way_to.has(other_index) {
    why = if other.priority > train.priority {
      "{other.name} has priority"
    } else {
      "that loses less time"
    }

    found.push("It gives way, as {why}.")
  }

  ahead = move.leg.places_ahead()
  if ahead.size > 1 {
    short = railway.places[ahead[0]]
    found.push(
      "At {train.length} m it's too long for {short.name} ({short.length} m), "
        + "so it needs the line to {railway.places[move.leg.to].name}."
    )
  }

  if move.deferrals.could_jam { found.push("Going sooner could jam the line.") }
  found
}
