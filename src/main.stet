// passing-loop [FILE]
//
// Reads a gala file, and prints how the day plays out.
import cli
import io
import system
import ./dispatch
import ./reader
import ./timetable

// Shows how a gala timetable plays out on a single-track mountain railway.
data Options { file: cli.File? }

Options is cli.Cli { file as "FILE" }

fn report(exit_code: u8, message: Str) -> u8 {
  io.report(exit_code, "passing-loop: {system.unquoted_line(message)}")
}

fn read_input(file: cli.File?) -> List<u8> {
  input = io.reader_or_stdin(file?.path())
  input.read_all()
}

fn main() -> u8 {
  options = cli.read<Options>("passing-loop") catch e { return cli.report(e) }
  input = read_input(options.file) catch e { return report(2, "{e}") }
  text = input.utf8() else return report(1, "the file isn't UTF-8 text")
  railway = reader.read_railway(text) catch e {
    return report(1, if e.line is some(line) { "line {line}: {e.message}" } else { e.message })
  }

  output = timetable.write(railway, dispatch.plan_day(railway))
  io.with_stdout(add => add(output)) catch e { return report(3, "the output is incomplete: {e}") }
  0
}
