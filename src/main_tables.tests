// These tests run the whole command, for the staging table and the Demands table.
import server/scenarios { CommandResult }
import ./main { run_on }
import ./sample_files {
  PumpJson, fixed, huge, jockey, level_json, narrow_json, north, station_json, tiny,
}

test "a stage from 0.1 shows that it delivers far more" with scenarios {
  input =
    station_json([jockey, north], standby: 0, demands: [20.0], lift: 0.0, friction: "[[400, 35]]")
  stdout = """
    Staging table, with 0 pumps on standby

    Stage  From  Up to       Delivered           Power  Pumps and their speeds
           m³/h   m³/h            m³/h              kW  %
        1   0.1  379.4  240.4 to 379.4  12.00 to 46.70  Jockey 60.00 to 100.00, North 65.00 to 99.99

    Demands

    Demand  Delivered   Head  Power  Pump    Speed   Flow  Efficiency  Power
      m³/h       m³/h      m     kW              %   m³/h           %     kW
        20      240.4  12.64  12.00  Jockey  60.00   56.8        70.6   2.77
                                     North   65.00  183.6        68.4   9.24

    """
  expect run_on(input) == CommandResult { stdout }
}

test "a narrow range of flows has a stage, and serves a smaller demand" with scenarios {
  stdout = """
    Staging table, with 0 pumps on standby

    Stage  From  Up to       Delivered           Power  Pumps and their speeds
           m³/h   m³/h            m³/h              kW  %
        1   0.1  151.2  149.3 to 151.2  22.00 to 23.06  A 62.20 to 63.26, B 100.00

    Demands

    Demand  Delivered   Head  Power  Pump   Speed   Flow  Efficiency  Power
      m³/h       m³/h      m     kW             %   m³/h           %     kW
       140      149.3  38.69  22.00  A      62.20  124.4        75.0  17.48
                                     B     100.00   24.9        58.1   4.52
       150      150.0  39.17  22.38  A      62.59  125.2        75.0  17.81
                                     B     100.00   24.8        57.9   4.57

    """
  expect run_on(narrow_json(99, [140.0, 150.0])) == CommandResult { stdout }
}

test "a narrow range of flows is found with no demand in it, whatever the top speed"
    with scenarios {
  stdout = """
    Staging table, with 0 pumps on standby

    Stage  From  Up to       Delivered           Power  Pumps and their speeds
           m³/h   m³/h            m³/h              kW  %
        1   0.1  151.2  149.3 to 151.2  22.00 to 23.06  A 62.20 to 63.26, B 100.00

    Demands

    Demand  Delivered   Head  Power  Pump   Speed   Flow  Efficiency  Power
      m³/h       m³/h      m     kW             %   m³/h           %     kW
       140      149.3  38.69  22.00  A      62.20  124.4        75.0  17.48
                                     B     100.00   24.9        58.1   4.52

    Demands that can't be met

    152 m³/h: the allowed combinations reach only 151.2 m³/h

    """
  for top_speed in 64..=120 {
    expect run_on(narrow_json(top_speed, [140.0, 152.0])) == CommandResult { exit_code: 1, stdout }
  }
}

test "a small pump's figures have three digits, in every table and the averages" with scenarios {
  input = station_json(
    [tiny, huge],
    standby: 1,
    demands: [2.0, 0.5, 0.0, 4.0],
    deadband: 2.0,
    friction: "[[900, 8]]",
  )
  stdout = """
    Staging table, with 1 pump on standby

    Stage  From  Up to       Delivered           Power  Pumps and their speeds
           m³/h   m³/h            m³/h              kW  %
        1   0.1    7.0    1.00 to 7.00  0.178 to 0.844  Jockey 74.24 to 99.46
        2   7.1  924.0  200.0 to 924.0   36.0 to 120.1  Main 75.19 to 100.00

    Firm capacity: 7.0 m³/h, without Main

    Demands

    Demand  Delivered   Head  Power  Pump    Speed  Flow  Efficiency  Power
      m³/h       m³/h      m     kW              %  m³/h           %     kW
         2       2.00  28.00  0.243  Jockey  76.44  2.00        62.7  0.243
       0.5       1.00  28.00  0.178  Jockey  74.24  1.00        42.9  0.178
         0        0.0  28.00    0.0  (none)
         4       4.00  28.00  0.436  Jockey  83.00  4.00        69.9  0.436

    Controller sequence, with a deadband of 2.0 m³/h

    Stage  From  Up to       Delivered           Power  Pumps and their speeds
           m³/h   m³/h            m³/h              kW  %
        1   0.1    7.0    1.00 to 7.00  0.178 to 0.844  Jockey 74.24 to 99.46
        2   5.0  924.0  200.0 to 924.0   36.0 to 120.1  Main 75.19 to 100.00

    The controller, following the demands

    Demand  Stage  Delivered  Power  Pumps and their speeds
      m³/h              m³/h     kW  %
         2      1       2.00  0.243  Jockey 76.44
       0.5      1       1.00  0.178  Jockey 74.24
         0      1        0.0    0.0  (none)
         4      1       4.00  0.436  Jockey 83.00

    Pump starts: 2, against 2 with the cheapest plans
    Average power: 0.214 kW, against 0.214 kW with the cheapest plans

    """
  expect run_on(input) == CommandResult { stdout }
}

test "a tie goes to fewer pumps, and then to the earlier ones" with scenarios {
  double = PumpJson {
    name: "Double",
    fields: `
      "min_flow": 20,
      "head": [[0, 60], [500, 10]],
      "efficiency": [[0, 80], [500, 80]]
      `,
  }

  input = level_json([fixed, fixed.named("B"), double], standby: 0, demands: [90.0, 150.0, 250.0])
  stdout = """
    Staging table, with 0 pumps on standby

    Stage   From  Up to  Delivered  Power  Pumps and their speeds
            m³/h   m³/h       m³/h     kW  %
        1    0.1  100.0      100.0  13.62  A 100.00
        2  100.1  200.0      200.0  27.24  Double 100.00
        3  200.1  300.0      300.0  40.86  A 100.00, Double 100.00
        4  300.1  400.0      400.0  54.48  A 100.00, B 100.00, Double 100.00

    Demands

    Demand  Delivered   Head  Power  Pump     Speed   Flow  Efficiency  Power
      m³/h       m³/h      m     kW               %   m³/h           %     kW
        90      100.0  40.00  13.62  A       100.00  100.0        80.0  13.62
       150      200.0  40.00  27.24  Double  100.00  200.0        80.0  27.24
       250      300.0  40.00  40.86  A       100.00  100.0        80.0  13.62
                                     Double  100.00  200.0        80.0  27.24

    """
  expect run_on(input) == CommandResult { stdout }
}

test "no flow is printed below its demand or its pump's minimum" with scenarios {
  pump = PumpJson {
    name: "A",
    fields: `
      "min_flow": 20.004, "speed": {"min": 50, "max": 100},
      "head": [[0, 60], [250, 10]],
      "efficiency": [[0, 80], [250, 80]]
      `,
  }

  input = station_json(
    [pump],
    standby: 0,
    demands: [80.044, 5.0, 99.973, 100.0],
    lift: 40.005,
    friction: "[[100, 0]]",
  )
  stdout = """
    Staging table, with 0 pumps on standby

    Stage  From  Up to       Delivered          Power  Pumps and their speeds
           m³/h   m³/h            m³/h             kW  %
        1  0.01  99.97  20.00 to 99.97  2.72 to 13.62  A 85.06 to 100.00

    Demands

    Demand  Delivered   Head  Power  Pump   Speed    Flow  Efficiency  Power
      m³/h       m³/h      m     kW             %    m³/h           %     kW
    80.044     80.044  40.01  10.90  A      96.08   80.04        80.0  10.90
         5      20.00  40.01   2.72  A      85.06  20.004        80.0   2.72
    99.973     99.973  40.01  13.62  A     100.00   99.97        80.0  13.62

    Demands that can't be met

    100 m³/h: the allowed combinations reach only 99.973 m³/h

    """
  expect run_on(input) == CommandResult { exit_code: 1, stdout }
}

test "a speed gets more places where no hundredth is safe" with scenarios {
  pump = PumpJson {
    name: "A",
    fields: `
      "min_flow": 5, "speed": {"min": 50, "max": 100},
      "head": [[0, 60], [250, 10]],
      "efficiency": [[0, 40], [24, 80]]
      `,
  }

  input = level_json([pump], standby: 0, demands: [20.42])
  stdout = """
    Staging table, with 0 pumps on standby

    Stage  From  Up to      Delivered           Power  Pumps and their speeds
           m³/h   m³/h           m³/h              kW  %
        1  0.01  20.43  5.00 to 20.43  1.087 to 2.783  A 82.49 to 85.12563

    Demands

    Demand  Delivered   Head  Power  Pump   Speed   Flow  Efficiency  Power
      m³/h       m³/h      m     kW             %   m³/h           %     kW
     20.42      20.42  40.00  2.782  A     85.124  20.42        80.0  2.782

    """
  expect run_on(input) == CommandResult { stdout }
}

test "a station of a few m³/h has steps of a thousandth" with scenarios {
  little_east = PumpJson {
    name: "East",
    fields: `
      "min_flow": 0.5,
      "head": [[0.0, 52], [0.5, 50], [1.0, 44], [1.5, 34], [1.8, 26]],
      "efficiency": [[0.0, 0], [0.5, 50], [1.0, 71], [1.5, 72], [1.8, 62]]
      `,
  }

  little_south = PumpJson {
    name: "South",
    fields: `
      "min_flow": 0.6,
      "head": [[0.0, 48], [0.6, 46.5], [1.2, 42], [1.8, 34], [2.4, 23]],
      "efficiency": [[0.0, 0], [0.6, 52], [1.2, 76], [1.8, 82], [2.4, 68]]
      `,
  }

  input = station_json(
    [little_east, little_south],
    standby: 1,
    demands: [1.5, 2.0],
    friction: "[[2.0, 2.1], [4.0, 7.8], [6.0, 16.9]]",
  )
  stdout = """
    Staging table, with 1 pump on standby

    Stage   From  Up to  Delivered   Power  Pumps and their speeds
            m³/h   m³/h       m³/h      kW  %
        1  0.001  1.677      1.678  0.1992  East 100.00
        2  1.678  2.030      2.031  0.2097  South 100.00

    Firm capacity: 1.677 m³/h, without South
    Demands that are met but not firm: 2 m³/h

    Demands

    Demand  Delivered   Head   Power  Pump    Speed   Flow  Efficiency   Power
      m³/h       m³/h      m      kW              %   m³/h           %      kW
       1.5      1.678  29.48  0.1992  East   100.00  1.678        67.6  0.1992
         2      2.031  30.16  0.2097  South  100.00  2.031        79.6  0.2097

    """
  expect run_on(input) == CommandResult { stdout }
}
