// Draws the moving trains, and lights up the track that each one holds.
import markup
import ./animation { Key, Span, Timeline }
import ./dispatch { Move, Plan }
import ./drawing { Point, px }
import ./journey { Rails }
import ./layout { Layout }
import ./ledger { Ledger }
import ./railway { Railway }
import ./story { Mood, Story }
import ./timing

const vehicle_width = 24.0

// Each vehicle is `vehicle_width` wide, stands on y = 0, and takes its colour from where it's used.
pub const shapes: Html = """
  <defs>
  <g id='wheels' fill='#1d2226'><circle cx='-6.5' cy='-2.4' r='2.5'/><circle cx='6.5' cy='-2.4' r='2.5'/><path d='M-12-5H12V-3.6H-12Z'/></g>
  <g id='coach'><rect x='-11' y='-15' width='22' height='11' rx='1.5'/><path d='M-11.5-14Q0-18.5 11.5-14Z' fill='#3a4147'/><path d='M-9-12.5h4.6v4h-4.6zM-2.3-12.5h4.6v4h-4.6zM4.4-12.5h4.6v4H4.4z' fill='#fff6d6'/><use href='#wheels'/></g>
  <g id='engine'><path d='M-11-16H-2V-4H-11Z'/><rect x='-3' y='-12' width='13.5' height='7.5' rx='2.5'/><path d='M-12-17.5H-1V-15.5H-12ZM5.5-18H10L9-11.5H6.5Z' fill='#1d2226'/><path d='M0-12A2 2.6 0 0 1 4-12Z' fill='#e3b448'/><path d='M-8.8-14h4.6v4h-4.6z' fill='#fff6d6'/><use href='#wheels'/><circle cy='-2.4' r='2.5' fill='#1d2226'/></g>
  <circle id='steam' fill='#fff'><animate attributeName='r' values='2;7' dur='0.7s' repeatCount='indefinite'/><animate attributeName='opacity' values='1;0' dur='0.7s' repeatCount='indefinite'/><animateMotion path='M8-19L4-33' dur='0.7s' repeatCount='indefinite'/></circle>
  </defs>
  """

fn lit_track(timeline: Timeline, points: [Point], ledger: Ledger) -> List<Html> {
  var lights = List<Html>()
  for train, holds in ledger.holds.group_by(hold => hold.train) {
    shown = timeline.shown_during(holds.map(hold => Span { from: hold.from, until: hold.until }))
    outline = drawing.points_text(points)
    lights.push(
      "<polyline display='none' points='{outline}' stroke='{drawing.livery(train)}'>{shown}</polyline>\n"
    )
  }

  lights
}

pub fn reservations(plan: Plan, layout: Layout, timeline: Timeline) -> Html {
  var lights = List<Html>()
  for section, ledger in plan.box.sections {
    lights.append(lit_track(timeline, layout.section_points(section), ledger))
  }

  for place, tracks in plan.box.places {
    for index, track in tracks {
      lights.append(lit_track(timeline, layout.track_points(place, index), track.ledger))
    }
  }

  "<g transform='translate(0 3.5)' fill='none' stroke-width='6' opacity='0.8'>{lights}</g>"
}

// Shows its parent whenever the train's caption has this mood during `span`. A wait can begin
// before that, in the shed.
fn shown_while(timeline: Timeline, told: Story, mood: Mood, span: Span) -> Html {
  captions = told.captions.filter(caption => {
    caption.mood == mood and span.from < caption.until and caption.from < span.until
  })

  timeline.shown_during(captions.map(caption => Span { from: caption.from, until: caption.until }))
}

// The train's name and direction, with a red signal beside it while it's held.
fn name_tag(name: Str, is_outward: Bool, while_held: Html) -> Html {
  text = if is_outward { "{name} ▸" } else { "◂ {name}" }
  half = min(drawing.text_width(text, 11.0), 130.0) / 2.0 + 4.0
  """
    <rect x='{px(-half)}' y='-32' width='{px(2.0 * half)}' height='13' rx='6.5'/>
    <g fill='#fff' font-weight='bold' text-anchor='middle'>{drawing.label(text, 0.0, -21.6, 11.0, 130.0)}</g>
    <g display='none' transform='translate({px(if is_outward { half + 9.0 } else { -half - 9.0 })} -25.5)'>{while_held}
    <circle r='7' fill='#e01b1b' stroke='#fff' stroke-width='1.5'/><path d='M-4 0H4' stroke='#fff' stroke-width='2.6'/></g>
    """
}

// Draws a train during `span`, in which it makes one run. As on many mountain lines, the engine
// stays at the same end. A very short train is a railcar.
fn one_run(
  railway: Railway,
  layout: Layout,
  timeline: Timeline,
  told: Story,
  moves: [Move],
  span: Span,
) -> Html {
  leg = moves[0].leg
  train = railway.trains[leg.train]
  rails = Rails(layout, moves)
  keys = journey.positions(railway, moves)
  xs = keys.map(key => Key { time: key.time, value: journey.scene_x(railway, layout, key.value) })
  width = layout.train_width(train.length)
  count = (width / vehicle_width).round().to_int() else panic("the layout is finite")
  each_width = width / F64(count)
  var parts = List<Html>()
  for index in 0..count {
    offset = (F64(index) + 0.5) * each_width - width / 2.0
    shares = xs.map(key => Key { time: key.time, value: rails.share_at(key.value, offset) })
    body: Html = if index == 0 and count > 1 {
      "<use href='#engine'/><g display='none'>{shown_while(timeline, told, :running, span)}<use href='#steam'/></g>"
    } else {
      "<use href='#coach'/>"
    }

    parts.push("""
      <g>{timeline.along_run(leg.train, leg.run, shares)}<g transform='scale({(each_width / vehicle_width).to_fixed(2)} 1)'>{body}</g></g>
      """)
  }

  middle = xs.map(key => Key { time: key.time, value: rails.share_at(key.value, 0.0) })
  tag = name_tag(train.name, leg.is_outward(), shown_while(timeline, told, :held, span))
  """
    <defs><path id='path-{leg.train}-{leg.run}' d='M{drawing.points_text(rails.points)}'/></defs>
    <g class='train' display='none' fill='{drawing.livery(leg.train)}'>{timeline.shown_during([span])}{parts}
    <g class='tag'>{timeline.along_run(leg.train, leg.run, middle)}{tag}</g></g>

    """
}

// A train fades in from the shed. That also leaves time for the platform's last train, which is
// drawn larger than life, to be seen to leave.
fn shed_fade(railway: Railway, timeline: Timeline, brought_out: Int, moves: [Move]) -> Html {
  arrival = moves[moves.size - 1].arrival
  put_away = F64(timing.put_away_at(railway.timings, arrival))
  timeline.fading([
    Key { time: F64(brought_out), value: 0.0 },
    Key { time: F64(min(brought_out + 120, moves[0].start.time)), value: 1.0 },
    Key { time: (F64(arrival.stops_at) + put_away) / 2.0, value: 1.0 },
    Key { time: put_away, value: 0.0 },
  ])
}

pub fn all_runs(
  railway: Railway,
  plan: Plan,
  stories: [Story],
  layout: Layout,
  timeline: Timeline,
) -> List<Html> {
  var drawn = List<Html>()
  for train, moves in plan.moves {
    final_move = moves.last() else continue
    var from = plan.brought_out_at(train), runs = List<Html>()
    fade = shed_fade(railway, timeline, from, moves)
    for run in moves.chunks_by(move => move.leg.run) {
      last = run[run.size - 1]
      until = if last.leg.run == final_move.leg.run {
        timing.put_away_at(railway.timings, last.arrival)
      } else {
        last.arrival.stops_at
      }

      runs.push(one_run(railway, layout, timeline, stories[train], run, Span { from, until }))
      from = until
    }

    drawn.push("<g>{fade}{runs}</g>")
  }

  drawn
}
