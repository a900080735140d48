// Times of day, in seconds after midnight on the day of the gala.

pub const minute = 60
pub const ten_minutes = 600
pub const hour = 3600

pub type TimeOfDay = Int where 0 <= it < 24 * hour

// Reads a time such as 9:05 or 09:05:30.
pub fn parse(text: Str) -> TimeOfDay? { TimeOfDay.of(try parse_past_midnight(text)) }

// Also reads the later times that a delay can lead to, such as 24:10 or 100:00.
pub fn parse_past_midnight(text: Str) -> Int? {
  (hours, rest) = text.cut(':')
  (minutes, seconds) = (try rest).cut(':')
  if hours.size > 2 and hours.starts_with("0") { return none }
  on_the_hour = try (try hours.parse_digits(10)).checked_mul(hour)
  on_the_hour.checked_add((try sixtieths(minutes)) * minute + (try sixtieths(seconds else "00")))
}

fn sixtieths(text: Str) -> Int? {
  number = try text.parse_digits(10)
  if text.size == 2 and number < 60 { Int(number) } else { none }
}

// A train that's delayed past midnight arrives at 24:10, so that times stay in order.
pub fn to_the_minute(time: Int) -> Text {
  "{(time / hour).zero_pad(2)}:{(time % hour / minute).zero_pad(2)}"
}

pub fn to_the_second(time: Int) -> Text { "{to_the_minute(time)}:{(time % minute).zero_pad(2)}" }

// Shows the seconds only if there are any.
pub fn brief(time: Int) -> Text {
  if time % minute == 0 { to_the_minute(time) } else { to_the_second(time) }
}

pub fn duration(seconds: Int) -> Text {
  parts = [(seconds / hour, "h"), (seconds % hour / minute, "min"), (seconds % minute, "s")]
  if seconds == 0 { return "0 s" }
  parts.filter(((count, _)) => count > 0).map(((count, unit)) => "{count} {unit}").join(" ")
}

expect duration(0) == "0 s" and duration(180) == "3 min" and duration(3725) == "1 h 2 min 5 s"
expect parse("9:05") == 32_700 and parse("23:59:59") == 86_399
expect brief(32_700) == "09:05" and brief(87_001) == "24:10:01"

test "a malformed time is refused" {
  expect parse(each("", "9", "9:5", "24:00", "09:60", "09:00:60", "-1:00", "09:00:00:00")) is none
}

test "a time reads back" (time: TimeOfDay) { expect parse(brief(time)) == time }

test "a time past midnight reads back" (time: Size) {
  expect parse_past_midnight(brief(time)) == time
}

test "a malformed or enormous time is refused, even where it may be past midnight" {
  text = each(":10", "024:10", "+24:10", "24:60", "2562047788015215:59", "9999999999999999:00")
  expect parse_past_midnight(text) is none
}
