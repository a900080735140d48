// Where the line lies in the scene. It's seen from the side, with each place's further tracks in
// front.
//
// Trains and places share one scale, so that it's plain which fit where. The single track between
// places is drawn much shorter than that scale would make it.
import ./drawing { Point, picture_width }
import ./railway { Railway }
import ./route

const side_margin = 70.0
const least_gap = 164.0   // between two places
pub const turnout = 68.0  // the width in which a track rejoins the single line
const longest_train = 96.0
const longest_place = 150.0
const sky_above = 150.0
const greatest_climb = 220.0
const steepest_slope = 0.36
pub const track_spacing = 34.0

// A place's level stretch.
pub data Site { x: F64, y: F64, half_width: F64 }

pub fn Site.left(self) -> F64 { @x - @half_width }

pub fn Site.right(self) -> F64 { @x + @half_width }

pub data Layout { width: F64, height: F64, pixels_per_metre: F64, sites: List<Site> }

pub fn Layout.new(railway: Railway) -> Layout {
  running = railway.trains.filter(train => route.possible_runs(railway, train) > 0)
  pixels_per_metre = min(longest_train / F64(running.map(train => train.length).max() else 1), 1.2)
  widths = railway.places.map(place => symbol_width(place.length, pixels_per_metre))
  gaps = gaps_between(railway, widths)
  climbs = climbs_to(railway, gaps)
  top = climbs.max_by(climb => climb) else panic("there are places")
  var sites = List<Site>(), x = side_margin, height = 0.0
  for index, place in railway.places {
    if index > 0 { x += gaps[index - 1] }
    y = sky_above + top - climbs[index]
    sites.push(Site { x: x + widths[index] / 2.0, y, half_width: widths[index] / 2.0 })
    x += widths[index]
    height = max(height, y + F64(place.tracks - 1) * track_spacing + 62.0)
  }

  Layout { width: (x + side_margin).round(), height: height.ceil(), pixels_per_metre, sites }
}

fn symbol_width(metres: Int, pixels_per_metre: F64) -> F64 {
  (F64(metres) * pixels_per_metre).clamp(20.0, longest_place)
}

pub fn Layout.train_width(self, metres: Int) -> F64 { symbol_width(metres, @pixels_per_metre) }

// Any width to spare goes to the sections, in proportion to their lengths.
fn gaps_between(railway: Railway, widths: [F64]) -> List<F64> {
  places = railway.places
  count = places.size - 1
  spare = max(picture_width - 2.0 * side_margin - widths.sum() - least_gap * F64(count), 0.0)
  whole = F64(places[count].middle - places[0].middle)
  List.filled_by(
    count,
    i => least_gap + spare * F64(places[i + 1].middle - places[i].middle) / whole,
  )
}

// How far each place is drawn above the lowest. With no heights given, the line climbs steadily.
fn climbs_to(railway: Railway, gaps: [F64]) -> List<F64> {
  heights = railway.places.map(place => if place.height is some(height) {
    Int(height)
  } else {
    Int(place.middle)
  })

  lowest = heights.min() else panic("there are places")
  highest = heights.max() else panic("there are places")
  var scale = greatest_climb / F64(max(highest - lowest, 1))
  for i, gap in gaps {
    scale = min(scale, steepest_slope * gap / F64(max((heights[i + 1] - heights[i]).abs(), 1)))
  }

  heights.map(height => F64(height - lowest) * scale)
}

// Eases from 0 to 1 as `share` does, and is level outside that range.
fn ease(share: F64) -> F64 {
  t = share.clamp(0.0, 1.0)
  t * t * (3.0 - 2.0 * t)
}

// The height of the single line, which is also each place's first track.
pub fn Layout.line_y(self, x: F64) -> F64 {
  next = @sites.partition_point(site => site.x < x).clamp(1, @sites.size - 1)
  (a, b) = (@sites[next - 1], @sites[next])
  a.y + (b.y - a.y) * ease((x - a.right()) / (b.left() - a.right()))
}

// How far in front of the single line one of a place's tracks lies.
pub fn Layout.track_offset(self, place: Size, track: Size, x: F64) -> F64 {
  beyond = (x - @sites[place].x).abs() - @sites[place].half_width
  F64(track) * track_spacing * ease(1.0 - beyond / turnout)
}

// Points every few pixels along a curve.
pub fn trace_curve(left: F64, right: F64, y_at: fn(F64) -> F64) -> List<Point> {
  steps = ((right - left) / 6.0).ceil().to_int() else panic("the layout is finite")
  List.filled_by(steps + 1, step => {
    x = left + (right - left) * F64(step) / F64(steps)
    Point { x, y: y_at(x) }
  })
}

// A track reaches to where it rejoins the single line, or to the buffers at an end of the railway.
pub fn Layout.track_points(self, place: Size, track: Size) -> List<Point> {
  site = @sites[place]
  left = site.left() - if place == 0 { 0.0 } else { turnout }
  right = site.right() + if place == @sites.size - 1 { 0.0 } else { turnout }
  trace_curve(left, right, x => @line_y(x) + @track_offset(place, track, x))
}

pub fn Layout.section_points(self, section: Size) -> List<Point> {
  trace_curve(
    @sites[section].right() + turnout,
    @sites[section + 1].left() - turnout,
    x => @line_y(x),
  )
}
