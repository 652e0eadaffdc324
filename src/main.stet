// The command, which reads a club's file and prints its draw.
import cli
import io
import system
import ./club_file
import ./report
import ./scheduler

// Schedules a curling club's round robins, and reports each team's byes and late games.
data Options {
  file: cli.FileOrDash,  // the club's leagues, or - for standard input
  seed: Int = scheduler.default_seed,  // another seed gives another draw
  effort: scheduler.Effort = scheduler.default_effort,  // more effort searches for longer
}

Options is cli.Cli { file as "FILE" }

const no_draw = 1
const bad_input = 2
const output_lost = 3

fn main() -> u8 {
  options = cli.read<Options>("draw") catch e { return cli.report(e) }
  bytes = io.reader_or_stdin(options.file.path()).read_all() catch e {
    return complain(bad_input, "{e}")
  }

  text = bytes.utf8() else return complain(bad_input, "the file isn't UTF-8 text")
  leagues = club_file.parse(text) catch e {
    place = if e.line is some(line) { "line {line}" } else { options.file.text() }
    return complain(bad_input, "{place}: {e.message}")
  }

  search = scheduler.Options { seed: options.seed, effort: options.effort }
  built = scheduler.build(leagues, search) catch failure {
    io.print_error(report.explain(failure).trim_end())
    return no_draw
  }

  io.with_stdout(add => add(report.describe(built))) catch e {
    return complain(output_lost, "the output is incomplete: {e}")
  }

  0
}

fn complain(exit_code: u8, message: Str) -> u8 {
  io.report(exit_code, "draw: {system.unquoted_line(message)}")
}
