// Measures the clock and the board as they appear in a window.
import ./drawing { Point }
import ./graph
import ./helpers { opened }
import ./player { Player, number }
import ./railway { Place }
import ./random_galas
import ./reader

// How large `size` pixels appear, inside an element.
fn apparent(svg: Player, element: Size, size: F64) -> Text {
  (a, b) = (Point { x: 0.0, y: 0.0 }, Point { x: size, y: 0.0 })
  px(svg.in_window(element, b).x - svg.in_window(element, a).x)
}

test "captions and the clock are as large on a line of 16 stations as on one of two" {
  var gala = ""
  for place in 0..each(2, 16) {
    gala.add("station S{place}: km {F64(place) * 1.5}, length 120\n")
  }

  svg = opened(reader.read_railway("{gala}train Duchess: length 110\nrun: S0 10:00, S1"))
  caption = svg.named("text", svg.having("g", "class", "caption")[0])[1]
  for (words, size) in [(caption, "17"), (svg.having("g", "class", "clock")[0], "34")] {
    expect apparent(svg, words, number(svg.attribute(words, "font-size"))) == size
  }
}

// The same gala, on a line that goes on through this many places where no train goes.
fn lengthened(take railway: Railway, places: Int) -> Railway {
  for index in 0..places {
    last = railway.places[railway.places.size - 1]
    railway.places.push(Place { ..last, name: "Beyond {index}", middle: last.middle + 1500 })
  }

  railway
}

fn board_of(svg: Player) -> Size {
  svg.parent(svg.parent(svg.having("g", "class", "caption")[0]))
}

// The words in the header and on the board, each with how far across it appears, and how large.
fn lettering(svg: Player) -> List<(Text, Text, Text)> {
  (scene, digits) = (svg.scene(), svg.having("g", "class", "clock")[0])
  in_header = svg.named("text").filter(words => words < scene)
  (in_header + svg.named("text", board_of(svg))).map(words => {
    at = svg.in_window(words, Point { x: number(svg.attribute(words, "x")), y: 0.0 })
    sized = if svg.parent(words) == digits { digits } else { words }
    (
      copy svg.text(words),
      px(at.x),
      apparent(svg, words, number(svg.attribute(sized, "font-size"))),
    )
  })
}

// From the top, the header, the line, the board and the graph fill the picture, and don't overlap.
fn expect_nothing_hidden(railway: Railway, svg: Player) {
  clip = svg.named("rect", svg.having("clippath", "id", "scene")[0])[0]
  (width, height) = (number(svg.attribute(clip, "width")), number(svg.attribute(clip, "height")))
  key = svg.named("text").first_where(words => svg.text(words).starts_with("The whole day."))
    else panic("the graph has a key")
  parts = [
    (svg.parent(svg.having("g", "class", "clock")[0]), Point { x: 1600.0, y: header_height }),
    (svg.scene(), Point { x: width, y: height }),
    (board_of(svg), Point { x: 1600.0, y: rows_height(railway) }),
    (svg.parent(key), Point { x: width, y: graph.height(railway) }),
  ]

  var bottom = 0.0
  for (part, size) in parts {
    (near, far) = (svg.in_window(part, Point { x: 0.0, y: 0.0 }), svg.in_window(part, size))
    expect near.x == 0.0 and (far.x - 1600.0).abs() < 0.1 and (near.y - bottom).abs() < 0.1
    bottom = far.y
  }

  whole = player.points(svg.attribute(0, "viewbox").trim_prefix("0 0 ").replace(" ", ","))[0]
  expect (svg.in_window(0, whole).y - bottom).abs() < 0.1
}

test "a longer line changes nothing in the header or on the board, and nothing is hidden" (
  seed: u64,
  places: u8,
) {
  set_time_limit(120s)
  short = random_galas.with_timed_runs(seed)
  long = lengthened(short, places)
  svg = opened(long)
  expect lettering(svg) == lettering(opened(short))
  expect_nothing_hidden(long, svg)
}
