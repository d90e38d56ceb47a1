import cli
import io
import system
import ./report
import ./solution { Solution }
import ./station_file

// Chooses which pumps to run, and how fast, to deliver each flow with the least electricity.
data Options {
  file: cli.FileOrDash,  // the station, in JSON, or - for standard input
}

Options is cli.Cli { file as "STATION" }

table Exit    | code: u8 {
  all_met     | 0
  some_unmet  | 1
  bad_input   | 2
  output_lost | 3
}

fn complain(exit: Exit, message: Str) -> u8 {
  io.report(exit.code, "pumpstage: {system.unquoted_line(message)}")
}

fn main() -> u8 {
  options = cli.read<Options>("pumpstage") catch e { return cli.report(e) }
  source = io.reader_or_stdin(options.file.path()).read_all() catch e {
    return complain(:bad_input, "{e}")
  }

  request = station_file.parse(source) catch e {
    return complain(:bad_input, "{options.file.text()}: {e.message}")
  }

  solution =
    Solution(request.station, request.demands, deadband: request.deadband, delay: request.delay)
  io.with_stdout(add => add(report.text_for(solution))) catch e {
    return complain(:output_lost, "the output is incomplete: {e}")
  }

  if solution.has_unmet_demand() { Exit.some_unmet.code } else { Exit.all_met.code }
}
