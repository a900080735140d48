// passing-loop [FILE] [--out FILE] [--timetable]
//
// Reads a gala file, plans the day, and writes it as an animated SVG or as text.
import cli
import io
import system
import ./dispatch
import ./picture
import ./reader
import ./timetable

// Shows how a gala timetable plays out on a single-track mountain railway, as an animated SVG.
data Options {
  file: cli.File?,  // the gala file, or standard input if there's none
  out: cli.File?,   // save to this file, and don't print
  timetable: Bool,  // write the times and captions as text, in place of the SVG
}

Options is cli.Cli { file as "FILE", out as "-o --out" }

data Failure { exit_code: u8, message: Text }

fn bad_gala(message: Str) -> Failure { Failure { exit_code: 1, message } }

fn bad_command(message: Str) -> Failure { Failure { exit_code: 2, message } }

fn read_input(options: Options) -> List<u8> {
  input = io.reader_or_stdin(options.file?.path())
  input.read_all()
}

fn would_overwrite_input(options: Options) -> Bool {
  options.file is some(file)
    and options.out is some(out)
    and io.is_same_file(file.path(), out.path())
}

fn run(options: Options) {
  input = read_input(options) catch e { fail bad_command("{e}") }
  overwrites = would_overwrite_input(options) catch e { fail bad_command("{e}") }
  if overwrites { fail bad_command("--out is the gala file") }
  text = input.utf8() else fail bad_gala("the file isn't UTF-8 text")
  railway = reader.read_railway(text) catch e {
    fail bad_gala(if e.line is some(line) { "line {line}: {e.message}" } else { e.message })
  }

  plan = dispatch.plan_day(railway)
  output = if options.timetable { timetable.write(railway, plan) } else { picture.draw(railway) }
  io.save_or_print(options.out?.path(), add => add(output)) catch e {
    fail Failure { exit_code: 3, message: "couldn't write the output: {e}" }
  }
}

fn main() -> u8 {
  options = cli.read<Options>("passing-loop") catch e { return cli.report(e) }
  run(options) catch e {
    return io.report(e.exit_code, "passing-loop: {system.unquoted_line(e.message)}")
  }

  0
}
