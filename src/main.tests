// These tests run the real main on a simulated machine.
import server/scenarios { CommandResult, run_command }
import ./sample_files {
  adjustable, broken, drive, east, fixed, huge, jockey, large, level_json, middle, narrow_json,
  north, small, south, station_json, tiny, weak, west,
}

// Runs the command with these arguments, on a machine that has these files.
fn run(arguments: Str, input: Str = "", files: [(Str, [u8])] = []) -> CommandResult {
  var result = CommandResult {}
  scenarios.run(main, autostart: false, files: files, () => {
    result = run_command(arguments, input: input)
  })

  result
}

// Runs the command with a station file on its standard input.
pub fn run_on(input: Str) -> CommandResult { run("-", input) }

fn simple_json(demands: [F64], standby: Int = 0) -> Text {
  level_json([fixed, adjustable, broken], standby, demands)
}

const staging_table = """
  Staging table, with 0 pumps on standby

  Stage   From  Up to       Delivered           Power  Pumps and their speeds
          m³/h   m³/h            m³/h              kW  %
      1    0.1   99.9    20.0 to 99.9   2.72 to 13.61  B 85.06 to 99.99
      2  100.0  100.0           100.0           13.62  A 100.00
      3  100.1  200.0  120.0 to 200.0  16.34 to 27.24  A 100.00, B 85.06 to 100.00

  """

test "prints the staging table" with scenarios {
  expect run("station.json", files: [("station.json", simple_json([]))])
    == CommandResult { stdout: staging_table }
}

const answers = """

  Demands

  Demand  Delivered   Head  Power  Pump     Speed   Flow  Efficiency  Power
    m³/h       m³/h      m     kW               %   m³/h           %     kW
     150      150.0  40.00  20.43  A       100.00  100.0        80.0  13.62
                                   B        90.41   50.0        80.0   6.81
       0        0.0  40.00   0.00  (none)
     2.5       20.0  40.00   2.72  B        85.06   20.0        80.0   2.72

  """

test "answers each demand, in the file's order" with scenarios {
  expect run_on(simple_json([150.0, 0.0, 2.5])) == CommandResult { stdout: staging_table + answers }
}

const unmet = """

  Demands that can't be met

  200.01 m³/h: the allowed combinations reach only 200.0 m³/h

  """

test "a demand that can't be met is listed after the others, and exits with 1" with scenarios {
  expect run_on(simple_json([150.0, 200.01, 0.0, 2.5]))
    == CommandResult { exit_code: 1, stdout: staging_table + answers + unmet }
}

const all_on_standby = """
  Staging table, with 2 pumps on standby

  No allowed combination of pumps can run on this main.

  Demands that can't be met

  50 m³/h: no allowed combination can run

  """

test "with every pump on standby, nothing runs" with scenarios {
  expect run_on(simple_json([50.0], standby: 2))
    == CommandResult { exit_code: 1, stdout: all_on_standby }
}

fn refusal(reason: Str) -> CommandResult {
  CommandResult { exit_code: 2, stderr: "pumpstage: -: {reason}\n" }
}

test "a missing or wrong file exits with 2, and prints no table" with scenarios {
  expect run("x")
    == CommandResult { exit_code: 2, stderr: "pumpstage: \"x\": no such file or folder\n" }
  expect run_on("\{}") == refusal(`"lift": is needed`)
  expect run("").exit_code == 2
}

test "a deadband of 0 is a bad file" with scenarios {
  input = station_json([south], standby: 0, demands: [100.0], deadband: 0.0)
  expect run_on(input) == refusal(`"deadband": must be above 0`)
}

test "a stage from 0.1 shows that it delivers far more" with scenarios {
  input =
    station_json([jockey, north], standby: 0, demands: [20.0], lift: 0.0, friction: "[[400, 35]]")
  stdout = """
    Staging table, with 0 pumps on standby

    Stage  From  Up to       Delivered           Power  Pumps and their speeds
           m³/h   m³/h            m³/h              kW  %
        1   0.1  379.4  240.4 to 379.4  12.00 to 46.70  Jockey 60.00 to 100.00, North 65.00 to 99.99

    Demands

    Demand  Delivered   Head  Power  Pump    Speed   Flow  Efficiency  Power
      m³/h       m³/h      m     kW              %   m³/h           %     kW
        20      240.4  12.64  12.00  Jockey  60.00   56.8        70.6   2.77
                                     North   65.00  183.6        68.4   9.24

    """
  expect run_on(input) == CommandResult { stdout }
}

test "equal pumps are firm to the top of the table, and the first is named" with scenarios {
  input = station_json(
    [south.named("A"), south.named("B"), south.named("C")],
    standby: 1,
    demands: [300.0],
  )
  stdout = """
    Staging table, with 1 pump on standby

    Stage   From  Up to  Delivered  Power  Pumps and their speeds
            m³/h   m³/h       m³/h     kW  %
        1    0.1  203.0      203.1  20.97  A 100.00
        2  203.1  356.7      356.8  40.60  A 100.00, B 100.00

    Firm capacity: 356.7 m³/h, without A

    Demands

    Demand  Delivered   Head  Power  Pump   Speed   Flow  Efficiency  Power
      m³/h       m³/h      m     kW             %   m³/h           %     kW
       300      356.8  34.25  40.60  A     100.00  178.4        82.0  20.30
                                     B     100.00  178.4        82.0  20.30

    """
  expect run_on(input) == CommandResult { stdout }
}

test "a standby of 2 names two pumps, and never the broken one" with scenarios {
  input = station_json(
    [west, east, south, east.named("Spare"), south.named("Main")],
    standby: 2,
    demands: [350.0, 100.0, 300.0],
  )
  stdout = """
    Staging table, with 2 pumps on standby

    Stage   From  Up to  Delivered  Power  Pumps and their speeds
            m³/h   m³/h       m³/h     kW  %
        1    0.1  167.7      167.8  19.92  East 100.00
        2  167.8  203.0      203.1  20.97  South 100.00
        3  203.1  310.2      310.3  38.71  East 100.00, Spare 100.00
        4  310.3  335.0      335.0  39.70  East 100.00, South 100.00
        5  335.1  356.7      356.8  40.60  South 100.00, Main 100.00

    Firm capacity: 310.2 m³/h, without South, Main
    Demands that are met but not firm: 350 m³/h

    Demands

    Demand  Delivered   Head  Power  Pump    Speed   Flow  Efficiency  Power
      m³/h       m³/h      m     kW              %   m³/h           %     kW
       350      356.8  34.25  40.60  South  100.00  178.4        82.0  20.30
                                     Main   100.00  178.4        82.0  20.30
       100      167.8  29.48  19.92  East   100.00  167.8        67.6  19.92
       300      310.3  32.77  38.71  East   100.00  155.1        71.6  19.35
                                     Spare  100.00  155.1        71.6  19.35

    """
  expect run_on(input) == CommandResult { stdout }
}

test "a standby that can't make the lift covers nothing" with scenarios {
  input = station_json([weak, south], standby: 1, demands: [0.0, 150.0])
  stdout = """
    Staging table, with 1 pump on standby

    Stage  From  Up to  Delivered  Power  Pumps and their speeds
           m³/h   m³/h       m³/h     kW  %
        1   0.1  203.0      203.1  20.97  South 100.00

    Firm capacity: 0.0 m³/h, without South
    Demands that are met but not firm: 150 m³/h

    Demands

    Demand  Delivered   Head  Power  Pump     Speed   Flow  Efficiency  Power
      m³/h       m³/h      m     kW               %   m³/h           %     kW
         0        0.0  28.00   0.00  (none)
       150      203.1  30.16  20.97  South   100.00  203.1        79.6  20.97

    """
  expect run_on(input) == CommandResult { stdout }
}

test "demands between two steps are told apart as firm or not" with scenarios {
  input = station_json([east, south], standby: 1, demands: [167.75, 167.8])
  stdout = """
    Staging table, with 1 pump on standby

    Stage   From  Up to  Delivered  Power  Pumps and their speeds
            m³/h   m³/h       m³/h     kW  %
        1    0.1  167.7      167.8  19.92  East 100.00
        2  167.8  203.0      203.1  20.97  South 100.00

    Firm capacity: 167.75 m³/h, without South
    Demands that are met but not firm: 167.8 m³/h

    Demands

    Demand  Delivered   Head  Power  Pump    Speed   Flow  Efficiency  Power
      m³/h       m³/h      m     kW              %   m³/h           %     kW
    167.75      167.8  29.48  19.92  East   100.00  167.8        67.6  19.92
     167.8      203.1  30.16  20.97  South  100.00  203.1        79.6  20.97

    """
  expect run_on(input) == CommandResult { stdout }
}

test "a table with no stages has no firm capacity, and no controller sequence" with scenarios {
  deadband: F64? = each(none, 10.0)
  input = station_json([south, east], standby: 1, demands: [50.0], deadband: deadband, lift: 60.0)
  stdout = """
    Staging table, with 1 pump on standby

    No allowed combination of pumps can run on this main.

    Demands that can't be met

    50 m³/h: no allowed combination can run

    """
  expect run_on(input) == CommandResult { exit_code: 1, stdout }
}

test "a deadband on a step stays as it is, and unmet demands leave only their count"
    with scenarios {
  input = station_json(
    [east, south, east.named("Spare"), south.named("Main")],
    standby: 2,
    demands: [400.0],
    deadband: 24.7,
  )
  stdout = """
    Staging table, with 2 pumps on standby

    Stage   From  Up to  Delivered  Power  Pumps and their speeds
            m³/h   m³/h       m³/h     kW  %
        1    0.1  167.7      167.8  19.92  East 100.00
        2  167.8  203.0      203.1  20.97  South 100.00
        3  203.1  310.2      310.3  38.71  East 100.00, Spare 100.00
        4  310.3  335.0      335.0  39.70  East 100.00, South 100.00
        5  335.1  356.7      356.8  40.60  South 100.00, Main 100.00

    Firm capacity: 310.2 m³/h, without South, Main

    Demands that can't be met

    400 m³/h: the allowed combinations reach only 356.7 m³/h

    Controller sequence, with a deadband of 24.7 m³/h

    Stage   From  Up to  Delivered  Power  Pumps and their speeds
            m³/h   m³/h       m³/h     kW  %
        1    0.1  167.7      167.8  19.92  East 100.00
        2  143.0  203.0      203.1  20.97  South 100.00
        3  178.3  310.2      310.3  38.71  East 100.00, Spare 100.00
        4  285.5  335.0      335.0  39.70  East 100.00, South 100.00
        5  310.3  356.7      356.8  40.60  South 100.00, Main 100.00

    The controller, following the demands

    Demands passed over: 1, above 356.7 m³/h

    """
  expect run_on(input) == CommandResult { exit_code: 1, stdout }
}

test "a deadband that's wider than the table leaves one stage" with scenarios {
  input = station_json([east, south], standby: 0, demands: [], deadband: 500.0)
  stdout = """
    Staging table, with 0 pumps on standby

    Stage   From  Up to  Delivered  Power  Pumps and their speeds
            m³/h   m³/h       m³/h     kW  %
        1    0.1  167.7      167.8  19.92  East 100.00
        2  167.8  203.0      203.1  20.97  South 100.00
        3  203.1  335.0      335.0  39.70  East 100.00, South 100.00

    Controller sequence, with a deadband of 500.0 m³/h

    Stage  From  Up to  Delivered  Power  Pumps and their speeds
           m³/h   m³/h       m³/h     kW  %
        1   0.1  335.0      335.0  39.70  East 100.00, South 100.00

    """
  expect run_on(input) == CommandResult { stdout }
}

test "a sliver between two stages of one pump is dropped, and the controller saves starts"
    with scenarios {
  input = station_json(
    [north, south, east, west],
    standby: 1,
    demands: [160.0, 201.0, 260.0, 280.0, 255.0, 275.0, 240.0, 0.0, 400.0, 520.0, 150.0],
    deadband: 20.0,
  )
  stdout = """
    Staging table, with 1 pump on standby

    Stage   From  Up to       Delivered           Power  Pumps and their speeds
            m³/h   m³/h            m³/h              kW  %
        1    0.1  199.5   70.0 to 199.5   9.05 to 20.97  North 73.08 to 87.69
        2  199.6  203.0           203.1           20.97  South 100.00
        3  203.1  262.9  203.1 to 262.9  21.42 to 31.15  North 88.23 to 98.23
        4  263.0  411.8  265.1 to 411.8  31.16 to 51.84  North 76.99 to 100.00, South 100.00

    Firm capacity: 335.0 m³/h, without North
    Demands that are met but not firm: 400 m³/h

    Demands

    Demand  Delivered   Head  Power  Pump     Speed   Flow  Efficiency  Power
      m³/h       m³/h      m     kW               %   m³/h           %     kW
       160      160.0  29.34  16.56  North    82.09  160.0        77.2  16.56
       201      203.1  30.16  20.97  South   100.00  203.1        79.6  20.97
       260      260.0  31.41  30.58  North    97.70  260.0        72.7  30.58
       280      280.0  31.92  32.29  North    78.47   87.1        65.1  11.63
                                     South   100.00  192.9        81.2  20.65
       255      255.0  31.29  29.63  North    96.81  255.0        73.4  29.63
       275      275.0  31.79  31.90  North    77.94   81.3        62.8  11.22
                                     South   100.00  193.7        81.1  20.68
       240      240.0  30.94  26.93  North    94.20  240.0        75.1  26.93
         0        0.0  28.00   0.00  (none)
       400      400.0  35.80  49.27  North    97.54  231.8        77.4  29.19
                                     South   100.00  168.2        81.7  20.08
       150      150.0  29.18  15.54  North    80.80  150.0        76.7  15.54

    Demands that can't be met

    520 m³/h: the allowed combinations reach only 411.8 m³/h

    Controller sequence, with a deadband of 20.0 m³/h

    Stage   From  Up to       Delivered           Power  Pumps and their speeds
            m³/h   m³/h            m³/h              kW  %
        1    0.1  272.6   70.0 to 272.6   9.05 to 33.12  North 73.08 to 99.99
        2  252.6  411.8  265.1 to 411.8  31.16 to 51.84  North 76.99 to 100.00, South 100.00

    The controller, following the demands

    Demand  Stage  Delivered  Power  Pumps and their speeds
      m³/h              m³/h     kW  %
       160      1      160.0  16.56  North 82.09
       201      1      201.0  21.16  North 87.91
       260      1      260.0  30.58  North 97.70
       280      2      280.0  32.29  North 78.47, South 100.00
       255      2      265.1  31.16  North 76.99, South 100.00
       275      2      275.0  31.90  North 77.94, South 100.00
       240      1      240.0  26.93  North 94.20
         0      1        0.0   0.00  (none)
       400      2      400.0  49.27  North 97.54, South 100.00
       150      1      150.0  15.54  North 80.80

    Demands passed over: 1, above 411.8 m³/h
    Pump starts: 4, against 7 with the cheapest plans
    Average power: 25.54 kW, against 25.37 kW with the cheapest plans

    """
  expect run_on(input) == CommandResult { exit_code: 1, stdout }
}

test "the controller changes stage only past a stage's ends" with scenarios {
  input = station_json(
    [east, south, east.named("Spare"), south.named("Main")],
    standby: 2,
    demands: [203.0, 203.05, 173.0, 172.9, 350.0, 280.2, 280.1, 100.0],
    deadband: 30.0,
  )
  stdout = """
    Staging table, with 2 pumps on standby

    Stage   From  Up to  Delivered  Power  Pumps and their speeds
            m³/h   m³/h       m³/h     kW  %
        1    0.1  167.7      167.8  19.92  East 100.00
        2  167.8  203.0      203.1  20.97  South 100.00
        3  203.1  310.2      310.3  38.71  East 100.00, Spare 100.00
        4  310.3  335.0      335.0  39.70  East 100.00, South 100.00
        5  335.1  356.7      356.8  40.60  South 100.00, Main 100.00

    Firm capacity: 310.2 m³/h, without South, Main
    Demands that are met but not firm: 350 m³/h

    Demands

    Demand  Delivered   Head  Power  Pump    Speed   Flow  Efficiency  Power
      m³/h       m³/h      m     kW              %   m³/h           %     kW
       203      203.1  30.16  20.97  South  100.00  203.1        79.6  20.97
    203.05      203.1  30.16  20.97  South  100.00  203.1        79.6  20.97
       173      203.1  30.16  20.97  South  100.00  203.1        79.6  20.97
     172.9      203.1  30.16  20.97  South  100.00  203.1        79.6  20.97
       350      356.8  34.25  40.60  South  100.00  178.4        82.0  20.30
                                     Main   100.00  178.4        82.0  20.30
     280.2      310.3  32.77  38.71  East   100.00  155.1        71.6  19.35
                                     Spare  100.00  155.1        71.6  19.35
     280.1      310.3  32.77  38.71  East   100.00  155.1        71.6  19.35
                                     Spare  100.00  155.1        71.6  19.35
       100      167.8  29.48  19.92  East   100.00  167.8        67.6  19.92

    Controller sequence, with a deadband of 30.0 m³/h

    Stage   From  Up to  Delivered  Power  Pumps and their speeds
            m³/h   m³/h       m³/h     kW  %
        1    0.1  167.7      167.8  19.92  East 100.00
        2  137.7  203.0      203.1  20.97  South 100.00
        3  173.0  310.2      310.3  38.71  East 100.00, Spare 100.00
        4  280.2  356.7      356.8  40.60  South 100.00, Main 100.00

    The controller, following the demands

    Demand  Stage  Delivered  Power  Pumps and their speeds
      m³/h              m³/h     kW  %
       203      2      203.1  20.97  South 100.00
    203.05      3      310.3  38.71  East 100.00, Spare 100.00
       173      3      310.3  38.71  East 100.00, Spare 100.00
     172.9      2      203.1  20.97  South 100.00
       350      4      356.8  40.60  South 100.00, Main 100.00
     280.2      4      356.8  40.60  South 100.00, Main 100.00
     280.1      3      310.3  38.71  East 100.00, Spare 100.00
       100      1      167.8  19.92  East 100.00

    Pump starts: 7, against 4 with the cheapest plans
    Average power: 32.40 kW, against 27.73 kW with the cheapest plans

    """
  expect run_on(input) == CommandResult { stdout }
}

test "a deadband is rounded up, and a narrow stage is split where its neighbors cross"
    with scenarios {
  input = station_json(
    [small, middle, large],
    standby: 2,
    demands: [60.0, 70.0, 75.0, 60.0, 50.0],
    deadband: 16.02,
  )
  stdout = """
    Staging table, with 2 pumps on standby

    Stage  From  Up to      Delivered          Power  Pumps and their speeds
           m³/h   m³/h           m³/h             kW  %
        1   0.1   56.2   15.0 to 56.2   2.42 to 5.78  Small 74.54 to 86.19
        2  56.3   72.2   56.3 to 72.2   5.79 to 7.34  Middle 81.02 to 85.49
        3  72.3  138.5  72.3 to 138.5  7.34 to 16.35  Large 81.55 to 100.00

    Firm capacity: 84.2 m³/h, without Middle, Large

    Demands

    Demand  Delivered   Head  Power  Pump    Speed  Flow  Efficiency  Power
      m³/h       m³/h      m     kW              %  m³/h           %     kW
        60       60.0  28.19   6.11  Middle  82.02  60.0        75.4   6.11
        70       70.0  28.26   7.10  Middle  84.83  70.0        75.9   7.10
        75       75.0  28.30   7.58  Large   82.14  75.0        76.3   7.58
        60       60.0  28.19   6.11  Middle  82.02  60.0        75.4   6.11
        50       50.0  28.13   5.11  Small   83.75  50.0        75.0   5.11

    Controller sequence, with a deadband of 16.1 m³/h

    Stage  From  Up to      Delivered          Power  Pumps and their speeds
           m³/h   m³/h           m³/h             kW  %
        1   0.1   70.7   15.0 to 70.7   2.42 to 7.70  Small 74.54 to 92.88
        2  54.6  138.5  54.6 to 138.5  6.00 to 16.35  Large 78.02 to 100.00

    The controller, following the demands

    Demand  Stage  Delivered  Power  Pumps and their speeds
      m³/h              m³/h     kW  %
        60      1       60.0   6.24  Small 87.83
        70      1       70.0   7.60  Small 92.53
        75      2       75.0   7.58  Large 82.14
        60      2       60.0   6.38  Large 79.01
        50      1       50.0   5.11  Small 83.75

    Pump starts: 3, against 4 with the cheapest plans
    Average power: 6.58 kW, against 6.40 kW with the cheapest plans

    """
  expect run_on(input) == CommandResult { stdout }
}

test "a narrow last stage goes to the pump below, which can meet it" with scenarios {
  input = station_json([drive, south], standby: 1, demands: [120.0, 200.0], deadband: 15.0)
  stdout = """
    Staging table, with 1 pump on standby

    Stage   From  Up to      Delivered          Power  Pumps and their speeds
            m³/h   m³/h           m³/h             kW  %
        1    0.1  197.6  60.0 to 197.6  7.91 to 20.96  Drive 78.57 to 98.89
        2  197.7  203.0          203.1          20.97  South 100.00

    Firm capacity: 203.0 m³/h, without Drive

    Demands

    Demand  Delivered   Head  Power  Pump    Speed   Flow  Efficiency  Power
      m³/h       m³/h      m     kW              %   m³/h           %     kW
       120      120.0  28.76  12.35  Drive   85.17  120.0        76.1  12.35
       200      203.1  30.16  20.97  South  100.00  203.1        79.6  20.97

    Controller sequence, with a deadband of 15.0 m³/h

    Stage  From  Up to      Delivered          Power  Pumps and their speeds
           m³/h   m³/h           m³/h             kW  %
        1   0.1  203.0  60.0 to 203.0  7.91 to 21.78  Drive 78.57 to 99.99

    The controller, following the demands

    Demand  Stage  Delivered  Power  Pumps and their speeds
      m³/h              m³/h     kW  %
       120      1      120.0  12.35  Drive 85.17
       200      1      200.0  21.32  Drive 99.38

    Pump starts: 1, against 2 with the cheapest plans
    Average power: 16.84 kW, against 16.66 kW with the cheapest plans

    """
  expect run_on(input) == CommandResult { stdout }
}

test "a delay with no deadband is a bad file, and so is one that isn't whole" with scenarios {
  pumps = [small, middle, large]
  demands = [60.0, 70.0, 75.0, 60.0, 50.0]
  expect run_on(station_json(pumps, 2, demands, delay: 2))
    == refusal("delay is 2, with no deadband")

  input = station_json(pumps, 2, demands, deadband: 16.02, delay: 1)
  expect run_on(input.replace(`"delay": 1`, `"delay": 1.5`))
    == refusal(`"delay": must be a whole number`)
}

test "the controller waits below its stage, and the rows that waited are counted" with scenarios {
  input = station_json(
    [north, south, east, west],
    standby: 1,
    demands: [330.0, 200.0, 320.0, 240.0, 150.0, 300.0, 230.0, 220.0, 210.0, 160.0],
    deadband: 20.0,
    delay: 2,
  )
  stdout = """
    Staging table, with 1 pump on standby

    Stage   From  Up to       Delivered           Power  Pumps and their speeds
            m³/h   m³/h            m³/h              kW  %
        1    0.1  199.5   70.0 to 199.5   9.05 to 20.97  North 73.08 to 87.69
        2  199.6  203.0           203.1           20.97  South 100.00
        3  203.1  262.9  203.1 to 262.9  21.42 to 31.15  North 88.23 to 98.23
        4  263.0  411.8  265.1 to 411.8  31.16 to 51.84  North 76.99 to 100.00, South 100.00

    Firm capacity: 335.0 m³/h, without North

    Demands

    Demand  Delivered   Head  Power  Pump    Speed   Flow  Efficiency  Power
      m³/h       m³/h      m     kW              %   m³/h           %     kW
       330      330.0  33.37  37.92  North   84.92  146.0        75.8  17.50
                                     South  100.00  184.0        81.9  20.42
       200      203.1  30.16  20.97  South  100.00  203.1        79.6  20.97
       320      320.0  33.06  36.58  North   83.46  134.1        74.9  16.11
                                     South  100.00  185.9        81.8  20.47
       240      240.0  30.94  26.93  North   94.20  240.0        75.1  26.93
       150      150.0  29.18  15.54  North   80.80  150.0        76.7  15.54
       300      300.0  32.48  34.12  North   80.83  110.4        72.1  13.56
                                     South  100.00  189.6        81.6  20.56
       230      230.0  30.71  25.27  North   92.51  230.0        76.1  25.27
       220      220.0  30.50  23.74  North   90.87  220.0        77.0  23.74
       210      210.0  30.29  22.32  North   89.29  210.0        77.6  22.32
       160      160.0  29.34  16.56  North   82.09  160.0        77.2  16.56

    Controller sequence, with a deadband of 20.0 m³/h

    Stage   From  Up to       Delivered           Power  Pumps and their speeds
            m³/h   m³/h            m³/h              kW  %
        1    0.1  272.6   70.0 to 272.6   9.05 to 33.12  North 73.08 to 99.99
        2  252.6  411.8  265.1 to 411.8  31.16 to 51.84  North 76.99 to 100.00, South 100.00

    The controller, following the demands

    Demand  Stage  Delivered  Power  Pumps and their speeds
      m³/h              m³/h     kW  %
       330      2      330.0  37.92  North 84.92, South 100.00
       200      2      265.1  31.16  North 76.99, South 100.00
       320      2      320.0  36.58  North 83.46, South 100.00
       240      2      265.1  31.16  North 76.99, South 100.00
       150      2      265.1  31.16  North 76.99, South 100.00
       300      2      300.0  34.12  North 80.83, South 100.00
       230      2      265.1  31.16  North 76.99, South 100.00
       220      2      265.1  31.16  North 76.99, South 100.00
       210      1      210.0  22.32  North 89.29
       160      1      160.0  16.56  North 82.09

    Pump starts: 2, against 4 with the cheapest plans
    Average power: 30.33 kW, against 25.99 kW with the cheapest plans
    Rows that waited: 5, with a delay of 2

    """
  expect run_on(input) == CommandResult { stdout }
}

test "the controller waits above its stage too, and the other side starts a new count"
    with scenarios {
  input = station_json(
    [small, middle, large],
    standby: 1,
    demands: [60.0, 75.0, 72.7, 78.0, 80.0, 50.0, 52.7, 122.0, 50.0, 40.0],
    deadband: 20.0,
    delay: 1,
  )
  stdout = """
    Staging table, with 1 pump on standby

    Stage   From  Up to       Delivered           Power  Pumps and their speeds
            m³/h   m³/h            m³/h              kW  %
        1    0.1   56.2    15.0 to 56.2    2.42 to 5.78  Small 74.54 to 86.19
        2   56.3   72.2    56.3 to 72.2    5.79 to 7.34  Middle 81.02 to 85.49
        3   72.3  105.3   72.3 to 105.3   7.34 to 10.94  Large 81.55 to 89.66
        4  105.4  120.7  105.4 to 120.7  10.95 to 12.52  Small 82.33 to 84.99, Middle 82.69 to 85.22
        5  120.8  141.3  120.8 to 141.3  12.53 to 14.67  Small 82.36 to 85.64, Large 83.06 to 86.08
        6  141.4  238.9  141.4 to 238.9  14.68 to 28.96  Middle 83.62 to 100.00, Large 83.90 to 99.99

    Firm capacity: 190.1 m³/h, without Large

    Demands

    Demand  Delivered   Head  Power  Pump    Speed  Flow  Efficiency  Power
      m³/h       m³/h      m     kW              %  m³/h           %     kW
        60       60.0  28.19   6.11  Middle  82.02  60.0        75.4   6.11
        75       75.0  28.30   7.58  Large   82.14  75.0        76.3   7.58
      72.7       72.7  28.28   7.38  Large   81.63  72.7        75.9   7.38
        78       78.0  28.32   7.85  Large   82.81  78.0        76.7   7.85
        80       80.0  28.34   8.03  Large   83.26  80.0        76.9   8.03
        50       50.0  28.13   5.11  Small   83.75  50.0        75.0   5.11
      52.7       52.7  28.15   5.39  Small   84.78  52.7        74.9   5.39
       122      122.0  28.78  12.64  Small   82.56  44.6        74.2   4.71
                                     Large   83.22  77.4        76.5   7.93
        50       50.0  28.13   5.11  Small   83.75  50.0        75.0   5.11
        40       40.0  28.08   4.20  Small   80.17  40.0        72.8   4.20

    Controller sequence, with a deadband of 20.0 m³/h

    Stage   From  Up to       Delivered           Power  Pumps and their speeds
            m³/h   m³/h            m³/h              kW  %
        1    0.1   72.7    15.0 to 72.7    2.42 to 8.01  Small 74.54 to 93.88
        2   52.7  119.3   52.7 to 119.3   5.87 to 12.98  Large 77.69 to 93.80
        3   99.3  151.3   99.3 to 151.3  10.66 to 15.87  Small 78.80 to 87.35, Large 80.42 to 87.70
        4  131.3  238.9  131.3 to 238.9  13.71 to 28.96  Middle 82.20 to 100.00, Large 82.59 to 99.99

    The controller, following the demands

    Demand  Stage  Delivered  Power  Pumps and their speeds
      m³/h              m³/h     kW  %
        60      1       60.0   6.24  Small 87.83
        75      1       75.0   8.37  Small 95.06
      72.7      1       72.7   8.01  Small 93.88
        78      1       78.0   8.87  Small 96.63
        80      2       80.0   8.03  Large 83.26
        50      2       50.0   5.68  Large 77.25
      52.7      2       52.7   5.87  Large 77.69
       122      2      122.0  13.41  Large 94.64
        50      2       50.0   5.68  Large 77.25
        40      1       40.0   4.20  Small 80.17

    Pump starts: 3, against 4 with the cheapest plans
    Average power: 7.44 kW, against 6.94 kW with the cheapest plans
    Rows that waited: 5, with a delay of 1

    """
  expect run_on(input) == CommandResult { stdout }
}

test "a demand that's passed over neither counts nor clears the count" with scenarios {
  input = station_json(
    [east, south, east.named("Spare"), south.named("Main")],
    standby: 2,
    demands: [350.0, 200.0, 400.0, 190.0, 100.0, 150.0, 100.0],
    deadband: 30.0,
    delay: 2,
  )
  stdout = """
    Staging table, with 2 pumps on standby

    Stage   From  Up to  Delivered  Power  Pumps and their speeds
            m³/h   m³/h       m³/h     kW  %
        1    0.1  167.7      167.8  19.92  East 100.00
        2  167.8  203.0      203.1  20.97  South 100.00
        3  203.1  310.2      310.3  38.71  East 100.00, Spare 100.00
        4  310.3  335.0      335.0  39.70  East 100.00, South 100.00
        5  335.1  356.7      356.8  40.60  South 100.00, Main 100.00

    Firm capacity: 310.2 m³/h, without South, Main
    Demands that are met but not firm: 350 m³/h

    Demands

    Demand  Delivered   Head  Power  Pump    Speed   Flow  Efficiency  Power
      m³/h       m³/h      m     kW              %   m³/h           %     kW
       350      356.8  34.25  40.60  South  100.00  178.4        82.0  20.30
                                     Main   100.00  178.4        82.0  20.30
       200      203.1  30.16  20.97  South  100.00  203.1        79.6  20.97
       190      203.1  30.16  20.97  South  100.00  203.1        79.6  20.97
       100      167.8  29.48  19.92  East   100.00  167.8        67.6  19.92
       150      167.8  29.48  19.92  East   100.00  167.8        67.6  19.92
       100      167.8  29.48  19.92  East   100.00  167.8        67.6  19.92

    Demands that can't be met

    400 m³/h: the allowed combinations reach only 356.7 m³/h

    Controller sequence, with a deadband of 30.0 m³/h

    Stage   From  Up to  Delivered  Power  Pumps and their speeds
            m³/h   m³/h       m³/h     kW  %
        1    0.1  167.7      167.8  19.92  East 100.00
        2  137.7  203.0      203.1  20.97  South 100.00
        3  173.0  310.2      310.3  38.71  East 100.00, Spare 100.00
        4  280.2  356.7      356.8  40.60  South 100.00, Main 100.00

    The controller, following the demands

    Demand  Stage  Delivered  Power  Pumps and their speeds
      m³/h              m³/h     kW  %
       350      4      356.8  40.60  South 100.00, Main 100.00
       200      4      356.8  40.60  South 100.00, Main 100.00
       190      4      356.8  40.60  South 100.00, Main 100.00
       100      1      167.8  19.92  East 100.00
       150      1      167.8  19.92  East 100.00
       100      1      167.8  19.92  East 100.00

    Demands passed over: 1, above 356.7 m³/h
    Pump starts: 3, against 3 with the cheapest plans
    Average power: 30.26 kW, against 23.71 kW with the cheapest plans
    Rows that waited: 2, with a delay of 2

    """
  expect run_on(input) == CommandResult { exit_code: 1, stdout }
}

test "a move clears the count, and a demand of 0 doesn't wait" with scenarios {
  input = station_json(
    [east, south, east.named("Spare"), south.named("Main")],
    standby: 2,
    demands: [350.0, 250.0, 250.0, 150.0, 150.0, 100.0, 0.0, 100.0],
    deadband: 30.0,
    delay: 1,
  )
  stdout = """
    Staging table, with 2 pumps on standby

    Stage   From  Up to  Delivered  Power  Pumps and their speeds
            m³/h   m³/h       m³/h     kW  %
        1    0.1  167.7      167.8  19.92  East 100.00
        2  167.8  203.0      203.1  20.97  South 100.00
        3  203.1  310.2      310.3  38.71  East 100.00, Spare 100.00
        4  310.3  335.0      335.0  39.70  East 100.00, South 100.00
        5  335.1  356.7      356.8  40.60  South 100.00, Main 100.00

    Firm capacity: 310.2 m³/h, without South, Main
    Demands that are met but not firm: 350 m³/h

    Demands

    Demand  Delivered   Head  Power  Pump     Speed   Flow  Efficiency  Power
      m³/h       m³/h      m     kW               %   m³/h           %     kW
       350      356.8  34.25  40.60  South   100.00  178.4        82.0  20.30
                                     Main    100.00  178.4        82.0  20.30
       250      310.3  32.77  38.71  East    100.00  155.1        71.6  19.35
                                     Spare   100.00  155.1        71.6  19.35
       250      310.3  32.77  38.71  East    100.00  155.1        71.6  19.35
                                     Spare   100.00  155.1        71.6  19.35
       150      167.8  29.48  19.92  East    100.00  167.8        67.6  19.92
       150      167.8  29.48  19.92  East    100.00  167.8        67.6  19.92
       100      167.8  29.48  19.92  East    100.00  167.8        67.6  19.92
         0        0.0  28.00   0.00  (none)
       100      167.8  29.48  19.92  East    100.00  167.8        67.6  19.92

    Controller sequence, with a deadband of 30.0 m³/h

    Stage   From  Up to  Delivered  Power  Pumps and their speeds
            m³/h   m³/h       m³/h     kW  %
        1    0.1  167.7      167.8  19.92  East 100.00
        2  137.7  203.0      203.1  20.97  South 100.00
        3  173.0  310.2      310.3  38.71  East 100.00, Spare 100.00
        4  280.2  356.7      356.8  40.60  South 100.00, Main 100.00

    The controller, following the demands

    Demand  Stage  Delivered  Power  Pumps and their speeds
      m³/h              m³/h     kW  %
       350      4      356.8  40.60  South 100.00, Main 100.00
       250      4      356.8  40.60  South 100.00, Main 100.00
       250      3      310.3  38.71  East 100.00, Spare 100.00
       150      3      310.3  38.71  East 100.00, Spare 100.00
       150      2      203.1  20.97  South 100.00
       100      2      203.1  20.97  South 100.00
         0      1        0.0   0.00  (none)
       100      1      167.8  19.92  East 100.00

    Pump starts: 6, against 5 with the cheapest plans
    Average power: 27.56 kW, against 24.71 kW with the cheapest plans
    Rows that waited: 3, with a delay of 1

    """
  expect run_on(input) == CommandResult { stdout }
}

test "a delay of 0 adds no line" with scenarios {
  input = station_json(
    [small, middle, large],
    standby: 2,
    demands: [60.0, 75.0, 50.0],
    deadband: 16.02,
    delay: 0,
  )
  stdout = """
    Staging table, with 2 pumps on standby

    Stage  From  Up to      Delivered          Power  Pumps and their speeds
           m³/h   m³/h           m³/h             kW  %
        1   0.1   56.2   15.0 to 56.2   2.42 to 5.78  Small 74.54 to 86.19
        2  56.3   72.2   56.3 to 72.2   5.79 to 7.34  Middle 81.02 to 85.49
        3  72.3  138.5  72.3 to 138.5  7.34 to 16.35  Large 81.55 to 100.00

    Firm capacity: 84.2 m³/h, without Middle, Large

    Demands

    Demand  Delivered   Head  Power  Pump    Speed  Flow  Efficiency  Power
      m³/h       m³/h      m     kW              %  m³/h           %     kW
        60       60.0  28.19   6.11  Middle  82.02  60.0        75.4   6.11
        75       75.0  28.30   7.58  Large   82.14  75.0        76.3   7.58
        50       50.0  28.13   5.11  Small   83.75  50.0        75.0   5.11

    Controller sequence, with a deadband of 16.1 m³/h

    Stage  From  Up to      Delivered          Power  Pumps and their speeds
           m³/h   m³/h           m³/h             kW  %
        1   0.1   70.7   15.0 to 70.7   2.42 to 7.70  Small 74.54 to 92.88
        2  54.6  138.5  54.6 to 138.5  6.00 to 16.35  Large 78.02 to 100.00

    The controller, following the demands

    Demand  Stage  Delivered  Power  Pumps and their speeds
      m³/h              m³/h     kW  %
        60      1       60.0   6.24  Small 87.83
        75      2       75.0   7.58  Large 82.14
        50      1       50.0   5.11  Small 83.75

    Pump starts: 3, against 3 with the cheapest plans
    Average power: 6.31 kW, against 6.27 kW with the cheapest plans

    """
  expect run_on(input) == CommandResult { stdout }
}

test "the first row that's shown never waits, and a count of 0 is printed" with scenarios {
  input = station_json(
    [small, middle, large],
    standby: 2,
    demands: [500.0, 100.0, 120.0],
    deadband: 16.02,
    delay: 1000,
  )
  stdout = """
    Staging table, with 2 pumps on standby

    Stage  From  Up to      Delivered          Power  Pumps and their speeds
           m³/h   m³/h           m³/h             kW  %
        1   0.1   56.2   15.0 to 56.2   2.42 to 5.78  Small 74.54 to 86.19
        2  56.3   72.2   56.3 to 72.2   5.79 to 7.34  Middle 81.02 to 85.49
        3  72.3  138.5  72.3 to 138.5  7.34 to 16.35  Large 81.55 to 100.00

    Firm capacity: 84.2 m³/h, without Middle, Large
    Demands that are met but not firm: 100, 120 m³/h

    Demands

    Demand  Delivered   Head  Power  Pump   Speed   Flow  Efficiency  Power
      m³/h       m³/h      m     kW             %   m³/h           %     kW
       100      100.0  28.52  10.25  Large  88.19  100.0        75.8  10.25
       120      120.0  28.76  13.09  Large  94.02  120.0        71.8  13.09

    Demands that can't be met

    500 m³/h: the allowed combinations reach only 138.5 m³/h

    Controller sequence, with a deadband of 16.1 m³/h

    Stage  From  Up to      Delivered          Power  Pumps and their speeds
           m³/h   m³/h           m³/h             kW  %
        1   0.1   70.7   15.0 to 70.7   2.42 to 7.70  Small 74.54 to 92.88
        2  54.6  138.5  54.6 to 138.5  6.00 to 16.35  Large 78.02 to 100.00

    The controller, following the demands

    Demand  Stage  Delivered  Power  Pumps and their speeds
      m³/h              m³/h     kW  %
       100      2      100.0  10.25  Large 88.19
       120      2      120.0  13.09  Large 94.02

    Demands passed over: 1, above 138.5 m³/h
    Pump starts: 1, against 1 with the cheapest plans
    Average power: 11.67 kW, against 11.67 kW with the cheapest plans
    Rows that waited: 0, with a delay of 1000

    """
  expect run_on(input) == CommandResult { exit_code: 1, stdout }
}

// East delivers 167.76 m³/h, which is a little over its stage's "Up to".
test "the controller doesn't wait with pumps that can't deliver the demand" with scenarios {
  input = station_json(
    [east, south],
    standby: 1,
    demands: [100.0, 167.75, 167.8, 100.0],
    deadband: 30.0,
    delay: 5,
  )
  section = """
    Demand  Stage  Delivered  Power  Pumps and their speeds
      m³/h              m³/h     kW  %
       100      1      167.8  19.92  East 100.00
    167.75      1      167.8  19.92  East 100.00
     167.8      2      203.1  20.97  South 100.00
       100      2      203.1  20.97  South 100.00

    Pump starts: 2, against 3 with the cheapest plans
    Average power: 20.44 kW, against 20.18 kW with the cheapest plans
    Rows that waited: 2, with a delay of 5

    """
  ran = run_on(input)
  expect ran.exit_code == 0 and ran.stdout.cut_text("following the demands\n\n").1 == section
}

test "a narrow range of flows has a stage, and serves a smaller demand" with scenarios {
  stdout = """
    Staging table, with 0 pumps on standby

    Stage  From  Up to       Delivered           Power  Pumps and their speeds
           m³/h   m³/h            m³/h              kW  %
        1   0.1  151.2  149.3 to 151.2  22.00 to 23.06  A 62.20 to 63.26, B 100.00

    Demands

    Demand  Delivered   Head  Power  Pump   Speed   Flow  Efficiency  Power
      m³/h       m³/h      m     kW             %   m³/h           %     kW
       140      149.3  38.69  22.00  A      62.20  124.4        75.0  17.48
                                     B     100.00   24.9        58.1   4.52
       150      150.0  39.17  22.38  A      62.59  125.2        75.0  17.81
                                     B     100.00   24.8        57.9   4.57

    """
  expect run_on(narrow_json(99, [140.0, 150.0])) == CommandResult { stdout }
}

test "a narrow range of flows is found with no demand in it, whatever the top speed"
    with scenarios {
  stdout = """
    Staging table, with 0 pumps on standby

    Stage  From  Up to       Delivered           Power  Pumps and their speeds
           m³/h   m³/h            m³/h              kW  %
        1   0.1  151.2  149.3 to 151.2  22.00 to 23.06  A 62.20 to 63.26, B 100.00

    Demands

    Demand  Delivered   Head  Power  Pump   Speed   Flow  Efficiency  Power
      m³/h       m³/h      m     kW             %   m³/h           %     kW
       140      149.3  38.69  22.00  A      62.20  124.4        75.0  17.48
                                     B     100.00   24.9        58.1   4.52

    Demands that can't be met

    152 m³/h: the allowed combinations reach only 151.2 m³/h

    """
  for top_speed in 64..=120 {
    expect run_on(narrow_json(top_speed, [140.0, 152.0])) == CommandResult { exit_code: 1, stdout }
  }
}

test "a demand that's passed over is counted, met or not, and so are its repeats" with scenarios {
  input = station_json(
    [drive, south],
    standby: 1,
    demands: [100.0, 203.03, 250.0, 100.0, 250.0],
    deadband: 15.0,
    delay: 1,
  )
  stdout = """
    Staging table, with 1 pump on standby

    Stage   From  Up to      Delivered          Power  Pumps and their speeds
            m³/h   m³/h           m³/h             kW  %
        1    0.1  197.6  60.0 to 197.6  7.91 to 20.96  Drive 78.57 to 98.89
        2  197.7  203.0          203.1          20.97  South 100.00

    Firm capacity: 203.03 m³/h, without Drive

    Demands

    Demand  Delivered   Head  Power  Pump    Speed   Flow  Efficiency  Power
      m³/h       m³/h      m     kW              %   m³/h           %     kW
       100      100.0  28.52  10.62  Drive   82.53  100.0        73.2  10.62
    203.03      203.1  30.16  20.97  South  100.00  203.1        79.6  20.97
       100      100.0  28.52  10.62  Drive   82.53  100.0        73.2  10.62

    Demands that can't be met

    250 m³/h: the allowed combinations reach only 203.03 m³/h
    250 m³/h: the allowed combinations reach only 203.03 m³/h

    Controller sequence, with a deadband of 15.0 m³/h

    Stage  From  Up to      Delivered          Power  Pumps and their speeds
           m³/h   m³/h           m³/h             kW  %
        1   0.1  203.0  60.0 to 203.0  7.91 to 21.78  Drive 78.57 to 99.99

    The controller, following the demands

    Demand  Stage  Delivered  Power  Pumps and their speeds
      m³/h              m³/h     kW  %
       100      1      100.0  10.62  Drive 82.53
       100      1      100.0  10.62  Drive 82.53

    Demands passed over: 3, above 203.0 m³/h
    Pump starts: 1, against 1 with the cheapest plans
    Average power: 10.62 kW, against 10.62 kW with the cheapest plans
    Rows that waited: 0, with a delay of 1

    """
  expect run_on(input) == CommandResult { exit_code: 1, stdout }
}

test "a demand that the stage's pumps can't meet doesn't wait, and the next low one does"
    with scenarios {
  input = station_json(
    [north, south, east, west],
    standby: 1,
    demands: [260.0, 300.0, 260.0, 250.0, 260.0, 250.0, 250.0, 260.0, 300.0, 260.0],
    deadband: 20.0,
    delay: 1,
  )
  stdout = """
    Staging table, with 1 pump on standby

    Stage   From  Up to       Delivered           Power  Pumps and their speeds
            m³/h   m³/h            m³/h              kW  %
        1    0.1  199.5   70.0 to 199.5   9.05 to 20.97  North 73.08 to 87.69
        2  199.6  203.0           203.1           20.97  South 100.00
        3  203.1  262.9  203.1 to 262.9  21.42 to 31.15  North 88.23 to 98.23
        4  263.0  411.8  265.1 to 411.8  31.16 to 51.84  North 76.99 to 100.00, South 100.00

    Firm capacity: 335.0 m³/h, without North

    Demands

    Demand  Delivered   Head  Power  Pump    Speed   Flow  Efficiency  Power
      m³/h       m³/h      m     kW              %   m³/h           %     kW
       260      260.0  31.41  30.58  North   97.70  260.0        72.7  30.58
       300      300.0  32.48  34.12  North   80.83  110.4        72.1  13.56
                                     South  100.00  189.6        81.6  20.56
       260      260.0  31.41  30.58  North   97.70  260.0        72.7  30.58
       250      250.0  31.17  28.70  North   95.93  250.0        74.0  28.70
       260      260.0  31.41  30.58  North   97.70  260.0        72.7  30.58
       250      250.0  31.17  28.70  North   95.93  250.0        74.0  28.70
       250      250.0  31.17  28.70  North   95.93  250.0        74.0  28.70
       260      260.0  31.41  30.58  North   97.70  260.0        72.7  30.58
       300      300.0  32.48  34.12  North   80.83  110.4        72.1  13.56
                                     South  100.00  189.6        81.6  20.56
       260      260.0  31.41  30.58  North   97.70  260.0        72.7  30.58

    Controller sequence, with a deadband of 20.0 m³/h

    Stage   From  Up to       Delivered           Power  Pumps and their speeds
            m³/h   m³/h            m³/h              kW  %
        1    0.1  272.6   70.0 to 272.6   9.05 to 33.12  North 73.08 to 99.99
        2  252.6  411.8  265.1 to 411.8  31.16 to 51.84  North 76.99 to 100.00, South 100.00

    The controller, following the demands

    Demand  Stage  Delivered  Power  Pumps and their speeds
      m³/h              m³/h     kW  %
       260      1      260.0  30.58  North 97.70
       300      2      300.0  34.12  North 80.83, South 100.00
       260      2      265.1  31.16  North 76.99, South 100.00
       250      2      265.1  31.16  North 76.99, South 100.00
       260      2      265.1  31.16  North 76.99, South 100.00
       250      2      265.1  31.16  North 76.99, South 100.00
       250      1      250.0  28.70  North 95.93
       260      1      260.0  30.58  North 97.70
       300      2      300.0  34.12  North 80.83, South 100.00
       260      2      265.1  31.16  North 76.99, South 100.00

    Pump starts: 3, against 3 with the cheapest plans
    Average power: 31.39 kW, against 30.72 kW with the cheapest plans
    Rows that waited: 2, with a delay of 1

    """
  expect run_on(input) == CommandResult { stdout }
}

test "a small pump's figures have three digits, in every table and the averages" with scenarios {
  input = station_json(
    [tiny, huge],
    standby: 1,
    demands: [2.0, 0.5, 0.0, 4.0],
    deadband: 2.0,
    friction: "[[900, 8]]",
  )
  stdout = """
    Staging table, with 1 pump on standby

    Stage  From  Up to       Delivered           Power  Pumps and their speeds
           m³/h   m³/h            m³/h              kW  %
        1   0.1    7.0    1.00 to 7.00  0.178 to 0.844  Jockey 74.24 to 99.46
        2   7.1  924.0  200.0 to 924.0   36.0 to 120.1  Main 75.19 to 100.00

    Firm capacity: 7.0 m³/h, without Main

    Demands

    Demand  Delivered   Head  Power  Pump    Speed  Flow  Efficiency  Power
      m³/h       m³/h      m     kW              %  m³/h           %     kW
         2       2.00  28.00  0.243  Jockey  76.44  2.00        62.7  0.243
       0.5       1.00  28.00  0.178  Jockey  74.24  1.00        42.9  0.178
         0        0.0  28.00    0.0  (none)
         4       4.00  28.00  0.436  Jockey  83.00  4.00        69.9  0.436

    Controller sequence, with a deadband of 2.0 m³/h

    Stage  From  Up to       Delivered           Power  Pumps and their speeds
           m³/h   m³/h            m³/h              kW  %
        1   0.1    7.0    1.00 to 7.00  0.178 to 0.844  Jockey 74.24 to 99.46
        2   5.0  924.0  200.0 to 924.0   36.0 to 120.1  Main 75.19 to 100.00

    The controller, following the demands

    Demand  Stage  Delivered  Power  Pumps and their speeds
      m³/h              m³/h     kW  %
         2      1       2.00  0.243  Jockey 76.44
       0.5      1       1.00  0.178  Jockey 74.24
         0      1        0.0    0.0  (none)
         4      1       4.00  0.436  Jockey 83.00

    Pump starts: 2, against 2 with the cheapest plans
    Average power: 0.214 kW, against 0.214 kW with the cheapest plans

    """
  expect run_on(input) == CommandResult { stdout }
}

test "a deadband or a minimum flow that's out of range isn't offered 0" with scenarios {
  reason = "must be from 0.000001 to 1000000000"
  expect run_on(station_json([south], standby: 0, demands: [100.0], deadband: -1.0))
    == refusal(`"deadband": ` + reason)

  input = station_json([south], standby: 0, demands: [100.0])
  expect run_on(input.replace(`"min_flow": 60`, `"min_flow": 10000000000`))
    == refusal(`"pumps[0].min_flow": ` + reason)
}
