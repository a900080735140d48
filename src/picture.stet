// Puts the SVG together.
import markup
import ./animation { Span, Timeline }
import ./board
import ./clock
import ./daylight
import ./dispatch { Plan }
import ./drawing { picture_width, px }
import ./graph
import ./layout { Layout }
import ./railway { Railway }
import ./scenery
import ./signs
import ./story
import ./trains

// The part of the day in which anything happens or was wished to, in whole tens of minutes.
pub fn busy_hours(railway: Railway, plan: Plan) -> Span {
  calls = railway.trains.flat_map(train => train.runs.flat_map(run => run.calls))
  var times = calls.filter_map(call => call.wished.map(time => Int(time)))
  for tracks in plan.box.places {
    for track in tracks {
      for hold in track.ledger.holds { times.append([hold.from, hold.until]) }
    }
  }

  first = times.min() else panic("there's a run")
  last = times.max() else panic("there's a run")
  Span { from: first - first % clock.ten_minutes, until: (last + 1).round_up(clock.ten_minutes) }
}

pub fn draw(railway: Railway, plan: Plan, timeline: Timeline) -> Text {
  bare = Layout(railway)
  limit_signs = signs.arrange(railway, bare)
  layout = signs.with_room(bare, limit_signs)
  stories = List.filled_by(railway.trains.size, train => story.tell(railway, plan, train))

  // A long line and its graph shrink to fit the picture. The header and the board never do.
  scale = picture_width / layout.width
  shrunk = if layout.width > picture_width { " scale({scale})" } else { "" }
  board_y = board.header_height + scale * layout.height
  graph_y = board_y + board.rows_height(railway)
  (width, height) = (px(picture_width), px(graph_y + scale * graph.height(railway)))
  svg: Html = """
    <svg xmlns='http://www.w3.org/2000/svg' viewBox='0 0 {width} {height}' width='{width}' height='{height}' style='width:100%;height:auto' font-family='Helvetica, Arial, sans-serif'>
    <title>{railway.title}</title>
    {trains.shapes}
    <rect width='{width}' height='{height}' fill='{drawing.paper}'/>
    {board.header(railway, picture_width, timeline)}
    <clipPath id='scene'><rect width='{px(layout.width)}' height='{px(layout.height)}'/></clipPath>
    <g transform='translate(0 {px(board.header_height)}){shrunk}' clip-path='url(#scene)'>
    {scenery.sky(layout)}{daylight.sun(layout, timeline)}
    {scenery.landscape(railway, layout)}{daylight.dusk(layout, timeline)}
    {signs.draw(railway, layout, limit_signs)}{scenery.line(railway, layout)}
    {trains.reservations(plan, layout, timeline)}
    {trains.all_runs(railway, plan, stories, layout, timeline)}
    </g>
    <g transform='translate(0 {px(board_y)})'>{board.rows(railway, stories, picture_width, timeline)}</g>
    <g transform='translate(0 {px(graph_y)}){shrunk}'>{graph.draw(railway, plan, stories, layout, timeline)}</g>
    </svg>

    """
  svg.xml()
}
