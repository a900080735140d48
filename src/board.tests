// Measures the clock and the board as they appear in a window.
import ./dispatch
import ./drawing { Point }
import ./picture
import ./player { Player, number }
import ./reader

fn drawn(railway: Railway) -> Player {
  plan = dispatch.plan_day(railway)
  Span { from, until } = picture.busy_hours(railway, plan)
  Player(picture.draw(railway, plan, Timeline { from, until, start: from, speed: 60 }))
}

// How large `size` pixels appear, inside an element.
fn apparent(svg: Player, element: Size, size: F64) -> Text {
  (a, b) = (Point { x: 0.0, y: 0.0 }, Point { x: size, y: 0.0 })
  px(svg.in_window(element, b).x - svg.in_window(element, a).x)
}

test "captions and the clock are as large on a line of 16 stations as on one of two" {
  var gala = ""
  for place in 0..each(2, 16) {
    gala.add("station S{place}: km {F64(place) * 1.5}, length 120\n")
  }

  svg = drawn(reader.read_railway("{gala}train Duchess: length 110\nrun: S0 10:00, S1"))
  caption = svg.named("text", svg.having("g", "class", "caption")[0])[1]
  for (words, size) in [(caption, "17"), (svg.having("g", "class", "clock")[0], "34")] {
    expect apparent(svg, words, number(svg.attribute(words, "font-size"))) == size
  }
}
