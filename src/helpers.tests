// Takes a gala through the program's stages, for other tests.
import ./animation { Span, Timeline }
import ./dispatch { Plan }
import ./picture
import ./player { Player }
import ./railway { Railway }
import ./reader
import ./route
import ./timetable

// The day as it's first planned, before any clash or needless wait is looked for.
pub fn first_plan(railway: Railway) -> Plan {
  dispatch.first_plan(railway, route.routes_of(railway))
}

// What --timetable prints for a gala file.
pub fn printed(gala: Str) -> Text {
  railway = reader.read_railway(gala)
  timetable.write(railway, dispatch.plan_day(railway))
}

// A gala's picture, with the plan and the timeline that it's drawn from.
pub data Drawn { plan: Plan, timeline: Timeline, svg: Text }

pub fn drawn(railway: Railway, speed: Int = 60, opens_partway: Bool = false) -> Drawn {
  plan = dispatch.plan_day(railway)
  Span { from, until } = picture.busy_hours(railway, plan)
  start = if opens_partway { from + (until - from) / 7 } else { from }
  timeline = Timeline { from, until, start, speed }
  Drawn { svg: picture.draw(railway, plan, timeline), plan, timeline }
}

// A gala's picture, ready to be searched and played.
pub fn opened(railway: Railway) -> Player { Player(drawn(railway).svg) }
