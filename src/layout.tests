import ./random_galas

test "places are apart and in view, and a train looks as if it fits where it does" (seed: u64) {
  railway = random_galas.gala(seed)
  layout = Layout(railway)
  for index, site in layout.sites {
    place = railway.places[index]
    expect 0.0 < site.left() and site.right() < layout.width
    expect 0.0 < site.y and site.y + F64(place.tracks - 1) * track_spacing < layout.height
    expect (layout.line_y(site.x) - site.y).abs() < 0.001
    if index > 0 {
      expect layout.sites[index - 1].right() + 2.0 * turnout < site.left()
    }

    for train in railway.trains {
      if place.fits(train) {
        expect layout.train_width(train.length) <= 2.0 * site.half_width
      }
    }
  }
}

test "each track joins the single line at both ends" (seed: u64) {
  railway = random_galas.gala(seed)
  layout = Layout(railway)
  for section in 0..railway.places.size - 1 {
    line = layout.section_points(section)
    below = layout.track_points(section, railway.places[section].tracks - 1)
    above = layout.track_points(section + 1, railway.places[section + 1].tracks - 1)
    for (a, b) in [(below[below.size - 1], line[0]), (line[line.size - 1], above[0])] {
      expect (a.x - b.x).hypot(a.y - b.y) < 0.001
    }
  }
}
