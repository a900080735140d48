// Marks each speed limit in the scene: a band under the rails, and a sign that hangs below it.
import markup
import ./drawing { Point, px }
import ./journey
import ./layout { Layout, turnout }
import ./railway { Limit, Railway, Way }
import ./scenery

const sign_height = 36.0
const widest_words = 260.0
const gap = 6.0

// `top` is the middle of the sign's upper edge.
pub data Sign { top: Point, width: F64 }

pub fn speeds_text(limit: Limit) -> Text {
  if limit.up is some(speed) and limit.down == speed { return "{speed} km/h up and down" }
  Way.all.filter_map(way => "{try limit.speed(way)} km/h {way.name}").join(", ")
}

// Where a point is across the scene. Beyond the middle of the first place or the last, there's only
// that place's own track to be on.
fn across(railway: Railway, layout: Layout, metres: Int) -> F64 {
  last = railway.places.size - 1
  if railway.places[0].middle <= metres <= railway.places[last].middle {
    return journey.scene_x(railway, layout, F64(metres))
  }

  end = if metres < railway.places[0].middle { 0 } else { last }
  share = F64(2 * (metres - railway.places[end].middle)) / F64(railway.places[end].length)
  layout.sites[end].x + layout.sites[end].half_width * share.clamp(-1.0, 1.0)
}

// The left and right of a limit's band, which is wide enough to see however short the limit is.
fn band_ends(railway: Railway, layout: Layout, limit: Limit) -> (F64, F64) {
  (left, right) = (across(railway, layout, limit.from), across(railway, layout, limit.to))
  extra = max(4.0 - (right - left), 0.0) / 2.0
  (left - extra, right + extra)
}

// The lowest that any track, train or place's name reaches, between two points across the scene.
fn clear_below(railway: Railway, layout: Layout, left: F64, right: F64) -> F64 {
  var lowest = max(layout.line_y(left), layout.line_y(right)) + 14.0
  for index, site in layout.sites {
    if site.left() - turnout < right and left < site.right() + turnout {
      lowest = max(lowest, scenery.nameplate_bottom(railway.places[index], site))
    }
  }

  lowest
}

// Each sign goes under the middle of its limit, in the highest spot that's clear.
pub fn arrange(railway: Railway, layout: Layout) -> List<Sign> {
  var signs = List<Sign>()
  for limit in railway.limits {
    words = max(drawing.text_width(limit.name, 14.0), drawing.text_width(speeds_text(limit), 12.0))
    width = min(words, widest_words) + 12.0
    (left, right) = band_ends(railway, layout, limit)
    x = ((left + right) / 2.0).clamp(width / 2.0 + gap, layout.width - width / 2.0 - gap)
    var y = clear_below(railway, layout, x - width / 2.0, x + width / 2.0) + gap
    neighbours = signs.filter(other => (other.top.x - x).abs() < (other.width + width) / 2.0 + gap)
    for other in neighbours.sorted_by(other => other.top.y) {
      if other.top.y < y + sign_height + gap { y = max(y, other.top.y + sign_height + gap) }
    }

    signs.push(Sign { top: Point { x, y }, width })
  }

  signs
}

// The layout, made as much taller as its signs need.
pub fn with_room(layout: Layout, signs: [Sign]) -> Layout {
  var height = layout.height
  for sign in signs {
    height = max(height, (sign.top.y + sign_height + gap).ceil())
  }

  Layout { ..layout, height }
}

fn band(railway: Railway, layout: Layout, index: Size, sign: Sign) -> Html {
  (left, right) = band_ends(railway, layout, railway.limits[index])
  middle = (left + right) / 2.0
  ticks = [left, right].map(x => "M{px(x)} {px(layout.line_y(x) - 10.0)}v26").join("")
  """
    <clipPath id='limit-{index}'><rect x='{px(left)}' width='{px(right - left)}' height='{px(layout.height)}'/></clipPath>
    <use href='#rails' y='3' stroke='{drawing.limit_paint}' stroke-width='19' opacity='0.8' clip-path='url(#limit-{index})'/>
    <g stroke='{drawing.limit_ink}'><path d='{ticks}' stroke-width='2'/>
    <path d='M{px(middle)} {px(layout.line_y(middle))}V{px(sign.top.y)}' stroke-dasharray='2 3' opacity='0.7'/></g>

    """
}

fn plate(limit: Limit, sign: Sign) -> Html {
  Point { x, y } = sign.top
  """
    <g class='limit' text-anchor='middle' fill='{drawing.ink}'>
    <rect x='{px(x - sign.width / 2.0)}' y='{px(y)}' width='{px(sign.width)}' height='{px(sign_height)}' rx='4' fill='#fff3c4' stroke='{drawing.limit_ink}'/>
    <g font-weight='bold'>{drawing.label(limit.name, x, y + 15.5, 14.0, widest_words)}</g>
    {drawing.label(speeds_text(limit), x, y + 30.0, 12.0, widest_words)}</g>

    """
}

// These go behind the line and the trains, so that they hide nothing.
pub fn draw(railway: Railway, layout: Layout, signs: [Sign]) -> Html {
  bands = List.filled_by(signs.size, index => band(railway, layout, index, signs[index]))
  plates = List.filled_by(signs.size, index => plate(railway.limits[index], signs[index]))
  "{bands}{plates}"
}
