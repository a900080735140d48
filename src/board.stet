// The header with its clock, and the board of captions, which has a row for each train.
import markup
import ./animation { Span, Timeline }
import ./clock
import ./drawing { label, px }
import ./railway { Railway, Train }
import ./story { Mood, Story }

pub const header_height = 64.0
const row_height = 44.0

pub fn header(railway: Railway, width: F64, timeline: Timeline) -> Html {
  """
    <rect width='{px(width)}' height='{px(header_height)}' fill='#1f3a34'/>
    <g transform='translate(46 32)'>{clock_face(timeline)}</g>
    <g fill='{drawing.paper}'>
    <g class='clock' font-family='Menlo, Consolas, monospace' font-size='34' font-weight='bold'>{clock_digits(timeline)}</g>
    <g font-family='Georgia, serif'>{label(railway.title, 230.0, 42.0, 27.0, width - 620.0)}</g>
    <text x='{px(width - 24.0)}' y='38' font-size='14' text-anchor='end' opacity='0.8'>Coloured track is reserved for the train of that colour</text>
    </g>
    """
}

fn clock_face(timeline: Timeline) -> Html {
  marks: List<Html> = List.filled_by(12, i => "<path d='M0-22V-19' transform='rotate({30 * i})'/>")
  """
    <circle r='25' fill='{drawing.paper}' stroke='#d6ab4a' stroke-width='2.5'/>
    <g stroke='{drawing.ink}' stroke-width='1.5' stroke-linecap='round'>{marks}
    <path d='M0 2V-12' stroke-width='3.5'>{timeline.turning(12 * clock.hour)}</path>
    <path d='M0 3V-19' stroke-width='2'>{timeline.turning(clock.hour)}</path></g>
    """
}

// The last digit is a wheel of ten, and the rest of the time changes every ten minutes.
fn clock_digits(timeline: Timeline) -> List<Html> {
  var digits = List<Html>()
  for from in timeline.from..timeline.until by clock.ten_minutes {
    shown = timeline.shown_during([Span { from, until: from + clock.ten_minutes }])
    tens = clock.to_the_minute(from).trim_suffix("0")
    digits.push("<text display='none' x='172' y='44' text-anchor='end'>{tens}{shown}</text>\n")
  }

  for digit in 0..10 {
    shown = timeline.shown_in_turn(digit, 10, clock.ten_minutes)
    digits.push("<text display='none' x='172' y='44'>{digit}{shown}</text>\n")
  }

  digits
}

table Badge | word: Str   | colour: Str {
  shed      | "IN SHED"   | "#9aa3a8"
  running   | "RUNNING"   | "#2e7d4f"
  standing  | "STANDING"  | "#5d6b74"
  late      | "LATE"      | "#b86e00"
  waiting   | "WAITING"   | "#d21c1c"
  held_back | "HELD BACK" | "#7a1010"
}

table badge_for(mood: Mood) -> Badge {
  :running  => :running
  :standing => :standing
  :late     => :late
  :held     => :waiting
}

// Words that follow a caption's first line for part of its time.
data Aside { text: Text, shown: Html }

// A caption's second line. A timed run's words come before the note, and both shrink alike to fit.
fn second_line(timed: Str, note: Str, room: F64) -> Html {
  timed_width = if timed.is_empty() { 0.0 } else { drawing.text_width("{timed} ", 14.0) }
  scale = min(room / (timed_width + drawing.text_width(note, 14.0)), 1.0)
  used = scale * timed_width
  var parts = List<Html>()
  if not timed.is_empty() { parts.push(label(timed, 366.0, 36.5, 14.0 * scale, used)) }
  if not note.is_empty() {
    parts.push(
      "<g fill='{drawing.faint_ink}'>{label(note, 366.0 + used, 36.5, 14.0, room - used)}</g>"
    )
  }

  "{parts}"
}

fn caption(
  badge: Badge,
  text: Str,
  note: Str,
  width: F64,
  shown: Html,
  asides: [Aside] = [],
  timed: Str = "",
) -> Html {
  room = width - 390.0
  glow: Html = if badge is :waiting | :held_back {
    "<rect x='250' width='{px(width - 250.0)}' height='{px(row_height - 1.0)}' fill='#fbe0d6'/>"
  } else {
    ""
  }

  is_one_line = note.is_empty() and timed.is_empty()
  y = if is_one_line { 27.5 } else { 19.5 }
  text_room = if asides.is_empty() { room } else { 0.6 * room }
  lines: Html = if is_one_line {
    label(text, 366.0, y, 17.0, text_room)
  } else {
    "{label(text, 366.0, y, 17.0, text_room)}{second_line(timed, note, room)}"
  }

  used = min(drawing.text_width(text, 17.0), text_room) + 10.0
  after: List<Html> = asides.map(aside => {
    words = label(aside.text, 366.0 + used, y, 17.0, room - used)
    "<g display='none' fill='{drawing.limit_ink}'>{aside.shown}{words}</g>"
  })

  """
    <g class='caption' display='none'>{shown}{glow}<rect x='262' y='11' width='90' height='22' rx='4' fill='{badge.colour}'/>
    <text x='307' y='26.5' font-size='12' font-weight='bold' text-anchor='middle' fill='#fff'>{badge.word}</text>{lines}{after}</g>

    """
}

fn captions_of(told: Story, width: F64, timeline: Timeline) -> List<Html> {
  first = told.captions.first()?.from else timeline.from
  last = told.captions.last()?.until else timeline.from
  before = timeline.shown_during([Span { from: timeline.from, until: first }])
  var captions: List<Html> = [caption(:shed, told.beforehand, "", width, before)]
  for each in told.captions {
    shown = timeline.shown_during([Span { from: each.from, until: each.until }])
    asides = each.slowings.map(slowing => Aside {
      text: slowing.text,
      shown: timeline.shown_during([Span { from: slowing.from, until: slowing.until }]),
    })

    timed = each.timed.join(" ")
    captions.push(caption(badge_for(each.mood), each.text, each.note, width, shown, asides, timed))
  }

  after = timeline.shown_during([Span { from: last, until: timeline.until }])
  captions.push(
    caption(if told.is_held_back { :held_back } else { :shed }, told.afterwards, "", width, after)
  )
  captions
}

// Two speeds need a line of their own.
fn train_heading(train: Train, colour: Str) -> Html {
  (name_y, facts) = if train.up == train.down {
    all = "{train.length} m, {train.up} km/h, priority {train.priority}"
    (20.0, label(all, 66.0, 36.0, 12.0, 190.0))
  } else {
    first = label("{train.length} m, priority {train.priority}", 66.0, 28.0, 11.0, 190.0)
    second = label("{train.up} km/h up, {train.down} km/h down", 66.0, 39.5, 11.0, 190.0)
    both: Html = "{first}{second}"
    (15.5, both)
  }

  """
    <use href='#engine' transform='translate(40 34) scale(1.3)' fill='{colour}'/>
    <g fill='{colour}' font-weight='bold'>{label(train.name, 66.0, name_y, 17.0, 180.0)}</g>
    <g fill='{drawing.faint_ink}'>{facts}</g>
    """
}

pub fn rows_height(railway: Railway) -> F64 { F64(railway.trains.size) * row_height }

pub fn rows(railway: Railway, stories: [Story], width: F64, timeline: Timeline) -> List<Html> {
  List.filled_by(railway.trains.size, index => """
    <g transform='translate(0 {px(F64(index) * row_height)})' fill='{drawing.ink}'>
    <path d='M0 {px(row_height - 0.5)}H{px(width)}' stroke='#ddd6c2'/>
    {train_heading(railway.trains[index], drawing.livery(index))}
    {captions_of(stories[index], width, timeline)}</g>

    """)
}
