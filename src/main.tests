// These tests run the real main on a simulated machine, for its input, exit codes and messages. The
// other main_*.tests files each do so for one part of the report.
import server/scenarios { CommandResult, run_command }
import ./sample_files {
  adjustable, broken, east, fixed, large, level_json, middle, small, south, station_json, west,
}

// Runs the command with these arguments, on a machine that has these files.
fn run(arguments: Str, input: Str = "", files: [(Str, [u8])] = []) -> CommandResult {
  var result = CommandResult {}
  scenarios.run(main, autostart: false, files: files, () => {
    result = run_command(arguments, input: input)
  })

  result
}

// Runs the command with a station file on its standard input.
pub fn run_on(input: Str) -> CommandResult { run("-", input) }

fn refusal(reason: Str) -> CommandResult {
  CommandResult { exit_code: 2, stderr: "pumpstage: -: {reason}\n" }
}

fn simple_json(demands: [F64], standby: Int = 0) -> Text {
  level_json([fixed, adjustable, broken], standby, demands)
}

const staging_table = """
  Staging table, with 0 pumps on standby

  Stage   From  Up to       Delivered           Power  Pumps and their speeds
          m³/h   m³/h            m³/h              kW  %
      1    0.1   99.9    20.0 to 99.9   2.72 to 13.61  B 85.06 to 99.99
      2  100.0  100.0           100.0           13.62  A 100.00
      3  100.1  200.0  120.0 to 200.0  16.34 to 27.24  A 100.00, B 85.06 to 100.00

  """

test "prints the staging table" with scenarios {
  expect run("station.json", files: [("station.json", simple_json([]))])
    == CommandResult { stdout: staging_table }
}

const answers = """

  Demands

  Demand  Delivered   Head  Power  Pump     Speed   Flow  Efficiency  Power
    m³/h       m³/h      m     kW               %   m³/h           %     kW
     150      150.0  40.00  20.43  A       100.00  100.0        80.0  13.62
                                   B        90.41   50.0        80.0   6.81
       0        0.0  40.00   0.00  (none)
     2.5       20.0  40.00   2.72  B        85.06   20.0        80.0   2.72

  """

test "answers each demand, in the file's order" with scenarios {
  expect run_on(simple_json([150.0, 0.0, 2.5])) == CommandResult { stdout: staging_table + answers }
}

const unmet = """

  Demands that can't be met

  200.01 m³/h: the allowed combinations reach only 200.0 m³/h

  """

test "a demand that can't be met is listed after the others, and exits with 1" with scenarios {
  expect run_on(simple_json([150.0, 200.01, 0.0, 2.5]))
    == CommandResult { exit_code: 1, stdout: staging_table + answers + unmet }
}

const all_on_standby = """
  Staging table, with 2 pumps on standby

  No allowed combination of pumps can run on this main.

  Demands that can't be met

  50 m³/h: no allowed combination can run

  """

test "with every pump on standby, nothing runs" with scenarios {
  expect run_on(simple_json([50.0], standby: 2))
    == CommandResult { exit_code: 1, stdout: all_on_standby }
}

test "a missing or wrong file exits with 2, and prints no table" with scenarios {
  expect run("x")
    == CommandResult { exit_code: 2, stderr: "pumpstage: \"x\": no such file or folder\n" }
  expect run_on("\{}") == refusal(`"lift": is needed`)
  expect run("").exit_code == 2
}

test "a deadband of 0 is a bad file" with scenarios {
  input = station_json([south], standby: 0, demands: [100.0], deadband: 0.0)
  expect run_on(input) == refusal(`"deadband": must be above 0`)
}

test "a deadband or a minimum flow that's out of range isn't offered 0" with scenarios {
  reason = "must be from 0.000001 to 1000000000"
  expect run_on(station_json([south], standby: 0, demands: [100.0], deadband: -1.0))
    == refusal(`"deadband": ` + reason)

  input = station_json([south], standby: 0, demands: [100.0])
  expect run_on(input.replace(`"min_flow": 60`, `"min_flow": 10000000000`))
    == refusal(`"pumps[0].min_flow": ` + reason)
}

test "a delay with no deadband is a bad file, and so is one that isn't whole" with scenarios {
  pumps = [small, middle, large]
  demands = [60.0, 70.0, 75.0, 60.0, 50.0]
  expect run_on(station_json(pumps, 2, demands, delay: 2))
    == refusal("delay is 2, with no deadband")

  input = station_json(pumps, 2, demands, deadband: 16.02, delay: 1)
  expect run_on(input.replace(`"delay": 1`, `"delay": 1.5`))
    == refusal(`"delay": must be a whole number`)
}

test "a pump that's out of service can't make up the standby count" with scenarios {
  expect run_on(station_json([south, west], standby: 2, demands: [100.0]))
    == refusal("standby is 2, with only 1 pump in service")
}

test "two names that differ only in case are a bad file" with scenarios {
  expect run_on(station_json([south, east.named("SOUTH")], standby: 0, demands: [100.0]))
    == refusal("two pumps are named SOUTH")
}
