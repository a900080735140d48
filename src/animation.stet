// SVG's own animation elements, timed by the railway's clock. They need no script, so the picture
// also plays inside an <img>.
//
// Html won't take data in these attributes, so this module uses any_html. To keep that safe, its
// functions take only numbers.
import markup
import ./drawing { Point, px }

// The part of the day that's played, over and over. It opens at `start`, and shows `speed` seconds
// of the day each second.
pub data Timeline { from: Int, until: Int, start: Int, speed: Int }
  where from <= start < until and speed >= 1

pub data Span { from: Int, until: Int }

pub data Key<T> { time: F64, value: T }

fn Timeline.playing_time(self, seconds: Int) -> Text {
  "{(F64(seconds) / F64(@speed)).to_fixed(6)}s"
}

fn Timeline.repeating(self, period: Int) -> Text {
  "begin='-{@playing_time(@start - @from)}' dur='{@playing_time(period)}' repeatCount='indefinite'"
}

fn fraction(share: F64) -> Text {
  require 0.0 <= share <= 1.0

  share.to_fixed(7).without_trailing_zeros()
}

// The first and last values are held out to the ends of the timeline.
fn Timeline.keyed(self, attribute: Str, keys: [Key<Text>]) -> Text {
  require not keys.is_empty()

  times = keys.map(key => fraction((key.time - F64(@from)) / F64(@until - @from))).join(";")
  values = keys.map(key => key.value).join(";")
  "keyTimes='0;{times};1' {attribute}='{keys[0].value};{values};{keys[keys.size - 1].value}' "
    + @repeating(@until - @from)
}

// Shows its parent, which should have display='none', during these spans. They must be in order.
pub fn Timeline.shown_during(self, spans: [Span]) -> Html {
  var keys: List<Key<Text>> = [Key { time: F64(@from), value: "none" }]
  for span in spans {
    keys.push(Key { time: F64(span.from), value: "inline" })
    keys.push(Key { time: F64(span.until), value: "none" })
  }

  markup.any_html("<animate attributeName='display' calcMode='discrete' {@keyed("values", keys)}/>")
}

// Moves its parent along the path whose id is path-TRAIN-RUN. Each value is a share of its length.
pub fn Timeline.along_run(self, train: Size, run: Size, keys: [Key<F64>]) -> Html {
  points = keys.map(key => Key { time: key.time, value: fraction(key.value) })
  markup.any_html(
    "<animateMotion calcMode='linear' rotate='auto' "
      + "{@keyed("keyPoints", points)}><mpath href='#path-{train}-{run}'/></animateMotion>"
  )
}

// Shows its parent for one of `count` equal turns that repeat every `period` seconds, as a digit of
// a clock is shown. The timeline must begin and end on a whole period.
pub fn Timeline.shown_in_turn(self, turn: Int, count: Int, period: Int) -> Html {
  require @from % period == 0 and @until % period == 0

  values = List.filled_by(count, i => if i == turn { "inline" } else { "none" }).join(";")
  markup.any_html(
    "<animate attributeName='display' calcMode='discrete' values='{values}' {@repeating(period)}/>"
  )
}

pub fn Timeline.fading(self, keys: [Key<F64>]) -> Html {
  values = keys.map(key => Key { time: key.time, value: fraction(key.value) })
  markup.any_html("<animate attributeName='opacity' {@keyed("values", values)}/>")
}

pub fn Timeline.sliding(self, keys: [Key<Point>]) -> Html {
  values = keys.map(key => Key { time: key.time, value: "{px(key.value.x)} {px(key.value.y)}" })
  markup.any_html(
    "<animateTransform attributeName='transform' type='translate' {@keyed("values", values)}/>"
  )
}

// Turns its parent like a clock's hand, which points up at midnight and goes round once each
// period.
pub fn Timeline.turning(self, period: Int) -> Html {
  values =
    [@from, @until].map(time => Key { time: F64(time), value: px(360.0 * F64(time) / F64(period)) })
  markup.any_html(
    "<animateTransform attributeName='transform' type='rotate' {@keyed("values", values)}/>"
  )
}

test "times are shares of the timeline, which opens at its start" {
  timeline = Timeline { from: 600, until: 1200, start: 660, speed: 60 }
  expect timeline.shown_during([Span { from: 750, until: 900 }]).text()
    == "<animate attributeName='display' calcMode='discrete' keyTimes='0;0;0.25;0.5;1' "
      + "values='none;none;inline;none;none' begin='-1.000000s' dur='10.000000s' repeatCount='indefinite'/>"
}
