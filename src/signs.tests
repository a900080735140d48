// Reads the signs back from the picture.
import ./helpers { opened }
import ./player { Player, number }
import ./random_galas
import ./reader

data Area { left: F64, right: F64, top: F64, bottom: F64 }

fn Area.meets(self, other: Area) -> Bool {
  @left < other.right and other.left < @right and @top < other.bottom and other.top < @bottom
}

// The area of the first <rect> inside an element.
fn area_in(svg: Player, element: Size) -> Area {
  rect = svg.named("rect", element)[0]
  [x, y, width, height] = ["x", "y", "width", "height"].map(
    name => number(svg.attribute(rect, name))
  ) else panic("there are four")
  Area { left: x, right: x + width, top: y, bottom: y + height }
}

// The area of a <text> that's centred on its x.
fn area_of_words(svg: Player, label: Size) -> Area {
  [x, y, size] = ["x", "y", "font-size"].map(name => number(svg.attribute(label, name)))
    else panic("there are three")
  half = drawing.text_width(svg.text(label), size) / 2.0
  Area { left: x - half, right: x + half, top: y - 0.8 * size, bottom: y + 0.25 * size }
}

fn expect_signs_clear(railway: Railway) {
  svg = opened(railway)
  signs = svg.having("g", "class", "limit")
  expect signs.map(sign => svg.texts(sign)[0]) == railway.limits.map(limit => limit.name)
  scene = svg.named("rect", svg.having("clippath", "id", "scene")[0])[0]
  (width, height) = (number(svg.attribute(scene, "width")), number(svg.attribute(scene, "height")))

  // A train and its name reach 33 pixels above the rails.
  outline = svg.attribute(svg.having("path", "id", "rails")[0], "d").replace("M", " ")
  var taken = player.points(outline)
    .map(at => Area { left: at.x - 3.0, right: at.x + 3.0, top: at.y - 33.0, bottom: at.y + 9.0 })
  for label in svg.named("text", svg.scene()) {
    words = svg.text(label)
    if words.contains(" of ") or railway.places.any(place => place.name == words) {
      taken.push(area_of_words(svg, label))
    }
  }

  for sign in signs {
    area = area_in(svg, sign)
    expect 0.0 < area.left and area.right < width and 0.0 < area.top and area.bottom < height
    expect not taken.any(other => other.meets(area))
    for words in svg.named("text", sign).map(label => area_of_words(svg, label)) {
      expect area.left < words.left and words.right < area.right
    }

    taken.push(area)
  }
}

test "each limit has a sign that's in view, and clear of trains, names and other signs" (
  seed: u64,
) {
  expect_signs_clear(random_galas.with_limits(seed))
}

const line = """
  station Foot: km 1, length 100, tracks 5
  station Top: km 3, length 100
  train A: length 50
  run: Foot 10:00, Top

  """

test "twenty limits at one spot all have room, however long their names" {
  span = each("from 0, to 1.001", "from 2, to 2.001", "from 2.999, to 9")
  limits = List.filled_by(20, n => "limit {"Long ".repeat(n)}Bank: {span}, speed 9\n")
  expect_signs_clear(reader.read_railway(line + limits.join("")))
}

test "a sign gives its limit's speeds and directions" {
  svg = opened(
    reader.read_railway(
      line + """
        limit Viaduct: from 1.2, to 1.5, speed 10
        limit Long Bank: from 2, to 3.4, down 12
        limit <Crossing>: from 2, to 2.1, up 9
        limit Tunnel: from 2.5, to 2.7, speed 18, down 9
        """
    )
  )
  expect svg.having("g", "class", "limit").map(sign => svg.texts(sign).join(": ")) == [
    "Viaduct: 10 km/h up and down",
    "Long Bank: 12 km/h down",
    "<Crossing>: 9 km/h up",
    "Tunnel: 18 km/h up, 9 km/h down",
  ]
}

test "a band covers its limit's part of the line, as far as the buffers" {
  railway = reader.read_railway(
    line + """
      limit Yard: from 0, to 1.5, speed 10
      limit Bank: from 2, to 3, speed 10
      limit Spur: from 2.5, to 3.025, speed 10
      """
  )
  svg = opened(railway)
  [foot, top] = Layout(railway).sites else panic("there are two")
  quarter = (top.x - foot.x) / 4.0
  ends = [
    (foot.left(), foot.x + quarter),
    (foot.x + 2.0 * quarter, top.x),
    (top.x - quarter, top.x + top.half_width / 2.0),
  ]
  for index, (left, right) in ends {
    expect svg.having("use", "clip-path", "url(#limit-{index})").size == 1
    rect = svg.named("rect", svg.having("clippath", "id", "limit-{index}")[0])[0]
    x = number(svg.attribute(rect, "x"))
    expect (x - left).abs() < 0.1 and (x + number(svg.attribute(rect, "width")) - right).abs() < 0.2
  }
}
