// The parts of the scene that stand still: the mountain, the track and the stations.
import markup
import random
import ./drawing { Point, px }
import ./layout { Layout, Site, trace_curve, track_spacing }
import ./railway { Place, Railway }

pub fn sky(layout: Layout) -> Html {
  """
    <linearGradient id='sky' x2='0' y2='1'><stop stop-color='#7db8e3'/><stop offset='0.8' stop-color='#e9f2ee'/></linearGradient>
    <rect width='{px(layout.width)}' height='{px(layout.height)}' fill='url(#sky)'/>
    """
}

// The line's height, averaged over a wide stretch, for the hills to follow.
fn lie_of_land(layout: Layout, x: F64) -> F64 {
  List.filled_by(9, i => layout.line_y(x + F64(i - 4) * 45.0)).sum() / 9.0
}

fn hill(layout: Layout, ridge: [Point], colour: Str) -> Html {
  corners = "{px(layout.width)},{px(layout.height)} 0,{px(layout.height)}"
  "<polygon points='{drawing.points_text(ridge)} {corners}' fill='{colour}'/>"
}

// A row of snowy peaks in the distance.
fn peaks(layout: Layout, edit rng: random.Rng) -> List<Html> {
  var shapes = List<Html>(), x = 20.0
  while x < layout.width + 100.0 {
    y = lie_of_land(layout, x) * 0.62 - 80.0 + rng.float() * 55.0
    reach = (layout.height - y) * (1.0 + rng.float() * 0.4)
    snow = reach / (layout.height - y) * 34.0
    shapes.push("""
      <g transform='translate({px(x)} {px(y)})'>
      <path d='M0 0L{px(reach)} {px(layout.height - y)}H{px(-reach)}Z' fill='#a3b7cb'/>
      <path d='M0 0L{px(reach)} {px(layout.height - y)}H{px(reach * 0.2)}Z' fill='#91a7bf'/>
      <path d='M0 0L{px(snow)} 34L{px(snow * 0.45)} 27L4 40L{px(-snow * 0.4)} 26L{px(-snow)} 34Z' fill='#f8fbfd'/>
      </g>
      """)
    x += 150.0 + rng.float() * 150.0
  }

  shapes
}

// Trees keep clear of the track and of the places' names.
fn trees(railway: Railway, layout: Layout, edit rng: random.Rng) -> List<Html> {
  var spots = List<Point>(), x = 5.0
  while x < layout.width {
    var clear_from = layout.line_y(x) + 52.0
    for index, site in layout.sites {
      if (x - site.x).abs() > site.half_width + 62.0 { continue }
      clear_from = max(clear_from, name_y(railway.places[index], site) + 52.0)
    }

    y = clear_from + rng.float() * 260.0
    if y < layout.height + 20.0 { spots.push(Point { x, y }) }
    x += 2.0 + rng.float() * 9.0
  }

  spots.sorted_by(spot => spot.y).map(spot => tree(spot, rng.float()))
}

fn tree(spot: Point, growth: F64) -> Html {
  colour = if growth < 0.12 { "#c59a3c" } else if growth < 0.55 { "#4f8055" } else { "#3b6b4b" }
  place = "translate({px(spot.x)} {px(spot.y)}) scale({px(0.7 + growth * 0.5)})"
  "<use href='#tree' transform='{place}' fill='{colour}'/>"
}

pub fn landscape(railway: Railway, layout: Layout) -> Html {
  var rng = random.new(7)  // The same file always makes the same picture.
  far = peaks(layout, edit rng)
  behind = trace_curve(0.0, layout.width, x => {
    lie_of_land(layout, x) - 92.0 + 9.0 * (x / 83.0).sin() + 5.0 * (x / 31.0).sin()
  })

  in_front = trace_curve(0.0, layout.width, x => {
    lie_of_land(layout, x) + 128.0 + 14.0 * (x / 120.0).sin()
  })

  """
    <defs><path id='tree' d='M0-26L6-15H3L9-5H1.5V0H-1.5V-5H-9L-3-15H-6Z'/></defs>
    {far}{hill(layout, behind, "#b9cc94")}{hill(layout, in_front, "#9dbb80")}
    {trees(railway, layout, edit rng)}
    """
}

fn name_y(place: Place, site: Site) -> F64 { site.y + F64(place.tracks - 1) * track_spacing + 28.0 }

pub fn nameplate_bottom(place: Place, site: Site) -> F64 { name_y(place, site) + 21.0 }

fn station_house(site: Site) -> Html {
  """
    <g transform='translate({px(site.x)} {px(site.y - 34.0)})'>
    <rect x='{px(-site.half_width)}' y='0' width='{px(2.0 * site.half_width)}' height='30' fill='#ddd5bd'/>
    <path d='M-22 2V-16H22V2Z' fill='#f6ecd5'/><path d='M-27-15L-18-28H10V-34H15V-28H18L27-15Z' fill='#8d4a3a'/>
    <path d='M-3 2V-11H3V2ZM-16-11h7v7h-7zM9-11h7v7h-7z' fill='#55707f'/>
    </g>
    """
}

fn nameplate(place: Place, site: Site) -> Html {
  y = name_y(place, site)
  room = 2.0 * site.half_width + 110.0
  facts = "{place.tracks.with_noun("track", "tracks")} of {place.length} m"
  """
    <g text-anchor='middle' fill='{drawing.ink}'>
    <g font-weight='bold'>{drawing.label(place.name, site.x, y, 17.0, room)}</g>
    {drawing.label(facts, site.x, y + 17.0, 13.0, room)}
    </g>
    """
}

pub fn line(railway: Railway, layout: Layout) -> Html {
  var buildings = List<Html>(), curves = List<List<Point>>()
  for index, place in railway.places {
    site = layout.sites[index]
    if place.kind is :station { buildings.push(station_house(site)) }
    buildings.push(nameplate(place, site))
    for track in 0..place.tracks { curves.push(layout.track_points(index, track)) }
    if index > 0 { curves.push(layout.section_points(index - 1)) }
  }

  outline = curves.map(curve => "M{drawing.points_text(curve)}").join("")
  """
    {buildings}<defs><path id='rails' d='{outline}' fill='none'/></defs>
    <use href='#rails' y='3' stroke='#d8cfb8' stroke-width='11' stroke-linecap='round'/>
    <use href='#rails' y='3' stroke='#8a7358' stroke-width='6' stroke-dasharray='2.5 4'/>
    <use href='#rails' y='1' stroke='#40464b' stroke-width='2'/>
    """
}
