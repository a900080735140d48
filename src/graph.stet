// The whole day at a glance, as a railway's planners draw it: time runs across, and the line's
// higher end is at the top. Trains meet where their lines cross, and a level line is a stop.
import markup
import ./animation { Key, Timeline }
import ./clock
import ./dispatch { Move, Plan }
import ./drawing { Point, label, px }
import ./journey
import ./layout { Layout }
import ./railway { Railway }
import ./signs
import ./story { Story }

const left = 170.0
const top = 38.0
const bottom_margin = 30.0

// Places are spaced as they are in the scene, so that their names never collide.
type Axes { railway: read Railway, layout: read Layout, timeline: Timeline }

fn plot_height(railway: Railway) -> F64 { max(F64(railway.places.size) * 26.0, 150.0) }

pub fn height(railway: Railway) -> F64 { top + plot_height(railway) + bottom_margin }

fn Axes.right(self) -> F64 { @layout.width - 36.0 }

fn Axes.x(self, time: F64) -> F64 {
  left + (@right() - left) * (time - F64(@timeline.from)) / F64(@timeline.until - @timeline.from)
}

fn Axes.y(self, metres: F64) -> F64 {
  (first, last) = (@layout.sites[0].x, @layout.sites[@layout.sites.size - 1].x)
  along = (journey.scene_x(@railway, @layout, metres) - first) / (last - first)
  top + plot_height(@railway) * if @railway.is_listed_uphill() { 1.0 - along } else { along }
}

fn Axes.place_y(self, place: Size) -> F64 { @y(F64(@railway.places[place].middle)) }

// The seconds between time labels, so that there are at most 20.
fn label_step(seconds: Int) -> Int {
  [10, 20, 30].map(minutes => minutes * clock.minute).first_where(step => seconds <= 20 * step)
    else seconds.ceil_div(20).round_up(clock.hour)
}

expect label_step(2400) == 600 and label_step(36_000) == 1800 and label_step(86_400) == 7200

fn Axes.grid(self) -> List<Html> {
  var lines = List<Html>()
  bottom = top + plot_height(@railway)
  step = label_step(@timeline.until - @timeline.from)
  for count in @timeline.from.ceil_div(step)..=@timeline.until / step {
    x = px(@x(F64(count * step)))
    lines.push("""
      <path d='M{x} {px(top)}V{px(bottom)}' stroke='#e6dfcb'/>
      <text x='{x}' y='{px(bottom + 20.0)}' font-size='12' text-anchor='middle'>{clock.to_the_minute(count * step)}</text>
      """)
  }

  for index, place in @railway.places {
    y = @place_y(index)
    lines.push("""
      <path d='M{px(left)} {px(y)}H{px(@right())}' stroke='#cbc3ab'/>
      <g text-anchor='end'>{label(place.name, left - 12.0, y + 4.5, 13.0, left - 20.0)}</g>
      """)
  }

  lines
}

// A band ends where the graph does, and is tall enough to see however short its limit is.
fn Axes.bands(self) -> List<Html> {
  places = @railway.places
  @railway.limits.map(limit => {
    a = @y(F64(max(limit.from, places[0].middle)))
    b = @y(F64(min(limit.to, places[places.size - 1].middle)))
    tall = max((a - b).abs(), 2.0)
    """
      <rect class='band' x='{px(left)}' y='{px((a + b - tall) / 2.0)}' width='{px(@right() - left)}' height='{px(tall)}' fill='{drawing.limit_paint}' opacity='0.25'>
      <title>{limit.name}: {signs.speeds_text(limit)}</title></rect>
      """
  })
}

fn Axes.train_line(self, train: Size, moves: [Move], told: Story) -> Html {
  points =
    journey.positions(@railway, moves).map(key => Point { x: @x(key.time), y: @y(key.value) })
  colour = drawing.livery(train)
  var marks = List<Html>()
  for caption in told.captions {
    if caption.mood is not :held { continue }
    next = moves[moves.partition_point(move => move.start.time < caption.until)]
    span = "M{px(@x(F64(caption.from)))} {px(@place_y(next.leg.from))}H{px(@x(F64(caption.until)))}"
    tip = "{clock.brief(caption.from)} {@railway.trains[train].name}: {caption.text} {caption.note}"
    marks.push("<path d='{span}' stroke-width='9' opacity='0.55'><title>{tip}</title></path>")
  }

  for run in @railway.trains[train].runs {
    for call in run.calls {
      wished = call.wished else continue
      (x, y) = (px(@x(F64(wished))), px(@place_y(call.place)))
      marks.push("<circle cx='{x}' cy='{y}' r='3.5' fill='{drawing.paper}'/>")
    }
  }

  "<g stroke='{colour}'><polyline points='{drawing.points_text(points)}'/>{marks}</g>\n"
}

pub fn draw(
  railway: Railway,
  plan: Plan,
  stories: [Story],
  layout: Layout,
  timeline: Timeline,
) -> Html {
  axes = Axes { railway, layout, timeline }
  lines =
    List.filled_by(stories.size, train => axes.train_line(train, plan.moves[train], stories[train]))
  ends = [timeline.from, timeline.until].map(time => Key {
    time: F64(time),
    value: Point { x: axes.x(F64(time)), y: 0.0 },
  })

  band_key = if railway.limits.is_empty() { "" } else { " A yellow band is a speed limit." }
  """
    {axes.bands()}<g fill='{drawing.faint_ink}'>{axes.grid()}
    <text x='{px(left)}' y='21' font-size='13'>The whole day. A ring is a wished-for departure, and a thick bar is a wait.{band_key}</text></g>
    <g fill='none' stroke-width='2' stroke-linecap='round' stroke-linejoin='round'>{lines}</g>
    <path d='M0 {px(top - 8.0)}v{px(plot_height(railway) + 14.0)}' stroke='{drawing.ink}' stroke-width='1.5'>{timeline.sliding(ends)}</path>
    """
}
