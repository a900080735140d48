// Words the wait before a leg. These words are only shown, so changing them changes nothing else.
import ./railway { Railway }
import ./route { Leg }
import ./waits { Purpose, Wait }

// The caption while the train waits.
pub fn headline(railway: Railway, leg: Leg, wait: Wait) -> Text {
  "Waits {where_and_what_for(railway, leg, wait.purpose)}."
}

// The line under the caption. It's empty if the wait needs no reasons.
pub fn note(railway: Railway, leg: Leg, wait: Wait) -> Text {
  sentences(railway, leg, wait).join(" ")
}

// The caption and its note as one line, for once the train has gone on.
pub fn recalled(railway: Railway, leg: Leg, wait: Wait) -> Text {
  waited: List<Text> = ["Waited {where_and_what_for(railway, leg, wait.purpose)}."]
  (waited + sentences(railway, leg, wait)).join(" ")
}

fn where_and_what_for(railway: Railway, leg: Leg, purpose: Purpose) -> Text {
  action: Text = match purpose.awaited {
    :use_track_first(place) => "use a track at {railway.places[place].name} first"
    :free_platform => "free a platform"
    :free_track(place) => "free a track at {railway.places[place].name}"
    :come_the_other_way => "come {railway.way(leg.to, leg.from).name} the single line"
    :clear_the_line_ahead => "clear the single line ahead"
    :overtake => "overtake"
    :go_first => "go first"
  }

  shed = if purpose.is_in_shed { "in the shed " } else { "" }
  "{shed}at {railway.places[leg.from].name} for {railway.trains[purpose.other].name} to {action}"
}

fn sentences(railway: Railway, leg: Leg, wait: Wait) -> List<Text> {
  other = wait.purpose.other
  wait.reasons.map(reason => match reason {
    :gives_way(rival) => giving_way(railway, leg, rival, is_named: rival == other)
    :was_promised => "{railway.trains[other].name} was promised the track first."
    :too_long(place) => too_long(railway, leg, place)
    :could_jam => "Going sooner could jam the line."
  })
}

// `is_named` says that the rival is the train that the caption names.
fn giving_way(railway: Railway, leg: Leg, rival_index: Size, is_named: Bool) -> Text {
  rival = railway.trains[rival_index]
  whom = if is_named { "" } else { " to {rival.name}" }
  why = if rival.priority > railway.trains[leg.train].priority {
    "{rival.name} has priority"
  } else {
    "that seems to lose less time"
  }

  "It gives way{whom}, as {why}."
}

fn too_long(railway: Railway, leg: Leg, place: Size) -> Text {
  (train, short) = (railway.trains[leg.train], railway.places[place])
  "At {train.length} m it's too long for {short.name} ({short.length} m), "
    + "so it needs the line to {railway.places[leg.to].name}."
}
