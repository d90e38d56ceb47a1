// These tests run the real main on a simulated machine.
import server/scenarios { CommandResult, run_command }

// Against the level 40 m, A delivers 100 m³/h, and B from 20 to 100. Each m³/h takes 0.1362 kW.
const station = `
  {
    "lift": 40, "friction": [[100, 0]], "standby": 0, "demands": [],
    "pumps": [
      {"name": "A", "min_flow": 20,
       "head": [[0, 60], [250, 10]], "efficiency": [[0, 80], [250, 80]]},
      {"name": "B", "min_flow": 20, "speed": {"min": 50, "max": 100},
       "head": [[0, 60], [250, 10]], "efficiency": [[0, 80], [250, 80]]},
      {"name": "Broken", "min_flow": 20, "out_of_service": true,
       "head": [[0, 60], [250, 10]], "efficiency": [[0, 99], [250, 99]]}
    ]
  }
  `

const staging_table = """
  Staging table, with 0 pumps on standby

  Stage   From  Up to       Delivered           Power  Pumps and their speeds
          m³/h   m³/h            m³/h              kW  %
      1    0.1   99.9    20.0 to 99.9   2.72 to 13.61  B 85.06 to 99.99
      2  100.0  100.0           100.0           13.62  A 100.00
      3  100.1  200.0  120.0 to 200.0  16.34 to 27.24  A 100.00, B 85.06 to 100.00

  """

fn with_tool(scene: fn()) {
  scenarios.run(main, autostart: false, files: [("station.json", station)], scene)
}

test "prints the staging table" with scenarios {
  with_tool(() => {
    expect run_command("station.json") == CommandResult { stdout: staging_table }
  })
}

fn with_demands(demands: Str) -> Text { station.replace(`"demands": []`, `"demands": ` + demands) }

const answers = """

  Demands

  Demand  Delivered   Head  Power  Pump     Speed   Flow  Efficiency  Power
    m³/h       m³/h      m     kW               %   m³/h           %     kW
     150      150.0  40.00  20.43  A       100.00  100.0        80.0  13.62
                                   B        90.41   50.0        80.0   6.81
       0        0.0  40.00   0.00  (none)
     2.5       20.0  40.00   2.72  B        85.06   20.0        80.0   2.72

  """

test "answers each demand, in the file's order" with scenarios {
  with_tool(() => {
    expect run_command("-", input: with_demands("[150, 0, 2.5]"))
      == CommandResult { stdout: staging_table + answers }
  })
}

const unmet = """

  Demands that can't be met

  200.01 m³/h: the allowed combinations reach only 200.0 m³/h

  """

test "a demand that can't be met is listed after the others, and exits with 1" with scenarios {
  with_tool(() => {
    expect run_command("-", input: with_demands("[150, 200.01, 0, 2.5]"))
      == CommandResult { exit_code: 1, stdout: staging_table + answers + unmet }
  })
}

const all_on_standby = """
  Staging table, with 2 pumps on standby

  No allowed combination of pumps can run on this main.

  Demands that can't be met

  50 m³/h: no allowed combination can run

  """

test "with every pump on standby, nothing runs" with scenarios {
  with_tool(() => {
    expect run_command("-", input: with_demands("[50]").replace(`"standby": 0`, `"standby": 2`))
      == CommandResult { exit_code: 1, stdout: all_on_standby }
  })
}

test "a missing or wrong file exits with 2, and prints no table" with scenarios {
  with_tool(() => {
    expect run_command("x")
      == CommandResult { exit_code: 2, stderr: "pumpstage: \"x\": no such file or folder\n" }
    expect run_command("-", input: "\{}")
      == CommandResult { exit_code: 2, stderr: "pumpstage: -: \"lift\": is needed\n" }
    expect run_command("").exit_code == 2
  })
}
