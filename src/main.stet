// passing-loop [FILE] [--out FILE] [--speed N] [--start TIME] [--timetable]
//
// Reads a gala file, plans the day, and writes it as an animated SVG or as text.
import cli
import io
import system
import ./animation { Span, Timeline }
import ./clock
import ./dispatch { Plan }
import ./picture
import ./railway { Railway }
import ./reader
import ./timetable

// Shows how a gala timetable plays out on a single-track mountain railway, as an animated SVG.
data Options {
  file: cli.File?,    // the gala file, or standard input if there's none
  out: cli.File?,     // save to this file, and don't print
  speed: Speed = 60,  // seconds of the day to play each second
  start: Text?,       // open the animation at this time of day, such as 10:30
  timetable: Bool,    // write the times and captions as text, in place of the SVG
}

Options is cli.Cli { file as "FILE", out as "-o --out", start as "--start TIME" }

type Speed = Int where 1 <= it <= 86_400

data Failure { exit_code: u8, message: Text }

fn bad_gala(message: Str) -> Failure { Failure { exit_code: 1, message } }

fn bad_command(message: Str) -> Failure { Failure { exit_code: 2, message } }

fn read_input(options: Options) -> List<u8> {
  input = io.reader_or_stdin(options.file?.path())
  input.read_all()
}

// Ask this before reading, as standard input can't say which file it is once it has been read.
fn would_overwrite_input(options: Options) -> Bool {
  out = options.out else return false
  if options.file is some(file) { return io.is_same_file(file.path(), out.path()) }
  Stdin.stat_file() is :ok(input)
    and io.stat(out.path()) is some(old_output)
    and input.is_same_file(old_output)
}

fn animate(railway: Railway, plan: Plan, options: Options) -> Text {
  Span { from, until } = picture.busy_hours(railway, plan)
  var start = from
  if options.start is some(text) {
    start =
      clock.parse_past_midnight(text) else fail bad_command("--start must be a time such as 10:30")
    if not from <= start < until {
      fail bad_command("--start must be from {clock.brief(from)} to before {clock.brief(until)}")
    }
  }

  picture.draw(railway, plan, Timeline { from, until, start, speed: options.speed })
}

fn run(options: Options) {
  overwrites = would_overwrite_input(options) catch e { fail bad_command("{e}") }
  if overwrites { fail bad_command("--out is the gala file") }
  input = read_input(options) catch e { fail bad_command("{e}") }
  text = input.utf8() else fail bad_gala("the file isn't UTF-8 text")
  railway = reader.read_railway(text) catch e {
    fail bad_gala(if e.line is some(line) { "line {line}: {e.message}" } else { e.message })
  }

  plan = dispatch.plan_day(railway)
  output = if options.timetable {
    timetable.write(railway, plan)
  } else {
    animate(railway, plan, options)
  }

  io.save_or_print(options.out?.path(), add => add(output)) catch e {
    fail Failure { exit_code: 3, message: "couldn't write the output: {e}" }
  }
}

fn main() -> u8 {
  options = cli.read<Options>("passing-loop") catch e { return cli.report(e) }
  run(options) catch e {
    return io.report(e.exit_code, "passing-loop: {system.unquoted_line(e.message)}")
  }

  0
}
