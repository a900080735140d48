// The sun and the dusk, which follow the clock.
import markup
import math { tau }
import ./animation { Key, Timeline }
import ./clock
import ./drawing { Point, px }
import ./layout { Layout }

// Samples the sun's angle, which is 0 at its highest, at one o'clock.
fn through_the_day<T>(timeline: Timeline, value_at: fn(F64) -> T) -> List<Key<T>> {
  List.filled_by((timeline.until - timeline.from) / clock.ten_minutes + 1, step => {
    time = F64(timeline.from + step * clock.ten_minutes)
    Key { time, value: value_at(tau * (time / F64(clock.hour) - 13.0) / 24.0) }
  })
}

pub fn sun(layout: Layout, timeline: Timeline) -> Html {
  track = through_the_day(timeline, angle => Point {
    x: layout.width * (0.45 + 0.45 * angle.sin()),
    y: 40.0 + 0.75 * layout.height * (1.0 - angle.cos()).powi(2),
  })

  "<g fill='#fff3b8'>{timeline.sliding(track)}<circle r='34' opacity='0.35'/><circle r='21'/></g>"
}

// Night is kept pale enough for the names on the hillside to be read.
pub fn dusk(layout: Layout, timeline: Timeline) -> Html {
  darkness = through_the_day(timeline, angle => (0.15 - angle.cos()).clamp(0.0, 0.4))
  """
    <rect width='{px(layout.width)}' height='{px(layout.height)}' fill='#1c2260' opacity='0'>{timeline.fading(darkness)}</rect>
    """
}
