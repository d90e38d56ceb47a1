// These tests run the whole command, for the controller's sequence and how it follows the demands.
import server/scenarios { CommandResult }
import ./main { run_on }
import ./sample_files {
  PumpJson, drive, east, large, middle, north, small, south, station_json, west,
}

test "a deadband that's wider than the table leaves one stage" with scenarios {
  input = station_json([east, south], standby: 0, demands: [], deadband: 500.0)
  stdout = """
    Staging table, with 0 pumps on standby

    Stage   From  Up to  Delivered  Power  Pumps and their speeds
            m³/h   m³/h       m³/h     kW  %
        1    0.1  167.7      167.8  19.92  East 100.00
        2  167.8  203.0      203.1  20.97  South 100.00
        3  203.1  335.0      335.0  39.70  East 100.00, South 100.00

    Controller sequence, with a deadband of 500.0 m³/h

    Stage  From  Up to  Delivered  Power  Pumps and their speeds
           m³/h   m³/h       m³/h     kW  %
        1   0.1  335.0      335.0  39.70  East 100.00, South 100.00

    """
  expect run_on(input) == CommandResult { stdout }
}

test "a deadband on a step stays as it is, and unmet demands leave only their count"
    with scenarios {
  input = station_json(
    [east, south, east.named("Spare"), south.named("Main")],
    standby: 2,
    demands: [400.0],
    deadband: 24.7,
  )
  stdout = """
    Staging table, with 2 pumps on standby

    Stage   From  Up to  Delivered  Power  Pumps and their speeds
            m³/h   m³/h       m³/h     kW  %
        1    0.1  167.7      167.8  19.92  East 100.00
        2  167.8  203.0      203.1  20.97  South 100.00
        3  203.1  310.2      310.3  38.71  East 100.00, Spare 100.00
        4  310.3  335.0      335.0  39.70  East 100.00, South 100.00
        5  335.1  356.7      356.8  40.60  South 100.00, Main 100.00

    Firm capacity: 310.2 m³/h, without South, Main

    Demands that can't be met

    400 m³/h: the allowed combinations reach only 356.7 m³/h

    Controller sequence, with a deadband of 24.7 m³/h

    Stage   From  Up to  Delivered  Power  Pumps and their speeds
            m³/h   m³/h       m³/h     kW  %
        1    0.1  167.7      167.8  19.92  East 100.00
        2  143.0  203.0      203.1  20.97  South 100.00
        3  178.3  310.2      310.3  38.71  East 100.00, Spare 100.00
        4  285.5  335.0      335.0  39.70  East 100.00, South 100.00
        5  310.3  356.7      356.8  40.60  South 100.00, Main 100.00

    The controller, following the demands

    Demands passed over: 1, above 356.7 m³/h

    """
  expect run_on(input) == CommandResult { exit_code: 1, stdout }
}

test "a deadband is rounded up, and a narrow stage is split where its neighbors cross"
    with scenarios {
  input = station_json(
    [small, middle, large],
    standby: 2,
    demands: [60.0, 70.0, 75.0, 60.0, 50.0],
    deadband: 16.02,
  )
  stdout = """
    Staging table, with 2 pumps on standby

    Stage  From  Up to      Delivered          Power  Pumps and their speeds
           m³/h   m³/h           m³/h             kW  %
        1   0.1   56.2   15.0 to 56.2   2.42 to 5.78  Small 74.54 to 86.19
        2  56.3   72.2   56.3 to 72.2   5.79 to 7.34  Middle 81.02 to 85.49
        3  72.3  138.5  72.3 to 138.5  7.34 to 16.35  Large 81.55 to 100.00

    Firm capacity: 84.2 m³/h, without Middle, Large

    Demands

    Demand  Delivered   Head  Power  Pump    Speed  Flow  Efficiency  Power
      m³/h       m³/h      m     kW              %  m³/h           %     kW
        60       60.0  28.19   6.11  Middle  82.02  60.0        75.4   6.11
        70       70.0  28.26   7.10  Middle  84.83  70.0        75.9   7.10
        75       75.0  28.30   7.58  Large   82.14  75.0        76.3   7.58
        60       60.0  28.19   6.11  Middle  82.02  60.0        75.4   6.11
        50       50.0  28.13   5.11  Small   83.75  50.0        75.0   5.11

    Controller sequence, with a deadband of 16.1 m³/h

    Stage  From  Up to      Delivered          Power  Pumps and their speeds
           m³/h   m³/h           m³/h             kW  %
        1   0.1   70.7   15.0 to 70.7   2.42 to 7.70  Small 74.54 to 92.88
        2  54.6  138.5  54.6 to 138.5  6.00 to 16.35  Large 78.02 to 100.00

    The controller, following the demands

    Demand  Stage  Delivered  Power  Pumps and their speeds
      m³/h              m³/h     kW  %
        60      1       60.0   6.24  Small 87.83
        70      1       70.0   7.60  Small 92.53
        75      2       75.0   7.58  Large 82.14
        60      2       60.0   6.38  Large 79.01
        50      1       50.0   5.11  Small 83.75

    Pump starts: 3, against 4 with the cheapest plans
    Average power: 6.58 kW, against 6.40 kW with the cheapest plans

    """
  expect run_on(input) == CommandResult { stdout }
}

test "a sliver between two stages of one pump is dropped, and the controller saves starts"
    with scenarios {
  input = station_json(
    [north, south, east, west],
    standby: 1,
    demands: [160.0, 201.0, 260.0, 280.0, 255.0, 275.0, 240.0, 0.0, 400.0, 520.0, 150.0],
    deadband: 20.0,
  )
  stdout = """
    Staging table, with 1 pump on standby

    Stage   From  Up to       Delivered           Power  Pumps and their speeds
            m³/h   m³/h            m³/h              kW  %
        1    0.1  199.5   70.0 to 199.5   9.05 to 20.97  North 73.08 to 87.69
        2  199.6  203.0           203.1           20.97  South 100.00
        3  203.1  262.9  203.1 to 262.9  21.42 to 31.15  North 88.23 to 98.23
        4  263.0  411.8  265.1 to 411.8  31.16 to 51.84  North 76.99 to 100.00, South 100.00

    Firm capacity: 335.0 m³/h, without North
    Demands that are met but not firm: 400 m³/h

    Demands

    Demand  Delivered   Head  Power  Pump     Speed   Flow  Efficiency  Power
      m³/h       m³/h      m     kW               %   m³/h           %     kW
       160      160.0  29.34  16.56  North    82.09  160.0        77.2  16.56
       201      203.1  30.16  20.97  South   100.00  203.1        79.6  20.97
       260      260.0  31.41  30.58  North    97.70  260.0        72.7  30.58
       280      280.0  31.92  32.29  North    78.47   87.1        65.1  11.63
                                     South   100.00  192.9        81.2  20.65
       255      255.0  31.29  29.63  North    96.81  255.0        73.4  29.63
       275      275.0  31.79  31.90  North    77.94   81.3        62.8  11.22
                                     South   100.00  193.7        81.1  20.68
       240      240.0  30.94  26.93  North    94.20  240.0        75.1  26.93
         0        0.0  28.00   0.00  (none)
       400      400.0  35.80  49.27  North    97.54  231.8        77.4  29.19
                                     South   100.00  168.2        81.7  20.08
       150      150.0  29.18  15.54  North    80.80  150.0        76.7  15.54

    Demands that can't be met

    520 m³/h: the allowed combinations reach only 411.8 m³/h

    Controller sequence, with a deadband of 20.0 m³/h

    Stage   From  Up to       Delivered           Power  Pumps and their speeds
            m³/h   m³/h            m³/h              kW  %
        1    0.1  272.6   70.0 to 272.6   9.05 to 33.12  North 73.08 to 99.99
        2  252.6  411.8  265.1 to 411.8  31.16 to 51.84  North 76.99 to 100.00, South 100.00

    The controller, following the demands

    Demand  Stage  Delivered  Power  Pumps and their speeds
      m³/h              m³/h     kW  %
       160      1      160.0  16.56  North 82.09
       201      1      201.0  21.16  North 87.91
       260      1      260.0  30.58  North 97.70
       280      2      280.0  32.29  North 78.47, South 100.00
       255      2      265.1  31.16  North 76.99, South 100.00
       275      2      275.0  31.90  North 77.94, South 100.00
       240      1      240.0  26.93  North 94.20
         0      1        0.0   0.00  (none)
       400      2      400.0  49.27  North 97.54, South 100.00
       150      1      150.0  15.54  North 80.80

    Demands passed over: 1, above 411.8 m³/h
    Pump starts: 4, against 7 with the cheapest plans
    Average power: 25.54 kW, against 25.37 kW with the cheapest plans

    """
  expect run_on(input) == CommandResult { exit_code: 1, stdout }
}

test "a narrow last stage goes to the pump below, which can meet it" with scenarios {
  input = station_json([drive, south], standby: 1, demands: [120.0, 200.0], deadband: 15.0)
  stdout = """
    Staging table, with 1 pump on standby

    Stage   From  Up to      Delivered          Power  Pumps and their speeds
            m³/h   m³/h           m³/h             kW  %
        1    0.1  197.6  60.0 to 197.6  7.91 to 20.96  Drive 78.57 to 98.89
        2  197.7  203.0          203.1          20.97  South 100.00

    Firm capacity: 203.0 m³/h, without Drive

    Demands

    Demand  Delivered   Head  Power  Pump    Speed   Flow  Efficiency  Power
      m³/h       m³/h      m     kW              %   m³/h           %     kW
       120      120.0  28.76  12.35  Drive   85.17  120.0        76.1  12.35
       200      203.1  30.16  20.97  South  100.00  203.1        79.6  20.97

    Controller sequence, with a deadband of 15.0 m³/h

    Stage  From  Up to      Delivered          Power  Pumps and their speeds
           m³/h   m³/h           m³/h             kW  %
        1   0.1  203.0  60.0 to 203.0  7.91 to 21.78  Drive 78.57 to 99.99

    The controller, following the demands

    Demand  Stage  Delivered  Power  Pumps and their speeds
      m³/h              m³/h     kW  %
       120      1      120.0  12.35  Drive 85.17
       200      1      200.0  21.32  Drive 99.38

    Pump starts: 1, against 2 with the cheapest plans
    Average power: 16.84 kW, against 16.66 kW with the cheapest plans

    """
  expect run_on(input) == CommandResult { stdout }
}

test "the controller changes stage only past a stage's ends" with scenarios {
  input = station_json(
    [east, south, east.named("Spare"), south.named("Main")],
    standby: 2,
    demands: [203.0, 203.05, 173.0, 172.9, 350.0, 280.2, 280.1, 100.0],
    deadband: 30.0,
  )
  stdout = """
    Staging table, with 2 pumps on standby

    Stage   From  Up to  Delivered  Power  Pumps and their speeds
            m³/h   m³/h       m³/h     kW  %
        1    0.1  167.7      167.8  19.92  East 100.00
        2  167.8  203.0      203.1  20.97  South 100.00
        3  203.1  310.2      310.3  38.71  East 100.00, Spare 100.00
        4  310.3  335.0      335.0  39.70  East 100.00, South 100.00
        5  335.1  356.7      356.8  40.60  South 100.00, Main 100.00

    Firm capacity: 310.2 m³/h, without South, Main
    Demands that are met but not firm: 350 m³/h

    Demands

    Demand  Delivered   Head  Power  Pump    Speed   Flow  Efficiency  Power
      m³/h       m³/h      m     kW              %   m³/h           %     kW
       203      203.1  30.16  20.97  South  100.00  203.1        79.6  20.97
    203.05      203.1  30.16  20.97  South  100.00  203.1        79.6  20.97
       173      203.1  30.16  20.97  South  100.00  203.1        79.6  20.97
     172.9      203.1  30.16  20.97  South  100.00  203.1        79.6  20.97
       350      356.8  34.25  40.60  South  100.00  178.4        82.0  20.30
                                     Main   100.00  178.4        82.0  20.30
     280.2      310.3  32.77  38.71  East   100.00  155.1        71.6  19.35
                                     Spare  100.00  155.1        71.6  19.35
     280.1      310.3  32.77  38.71  East   100.00  155.1        71.6  19.35
                                     Spare  100.00  155.1        71.6  19.35
       100      167.8  29.48  19.92  East   100.00  167.8        67.6  19.92

    Controller sequence, with a deadband of 30.0 m³/h

    Stage   From  Up to  Delivered  Power  Pumps and their speeds
            m³/h   m³/h       m³/h     kW  %
        1    0.1  167.7      167.8  19.92  East 100.00
        2  137.7  203.0      203.1  20.97  South 100.00
        3  173.0  310.2      310.3  38.71  East 100.00, Spare 100.00
        4  280.2  356.7      356.8  40.60  South 100.00, Main 100.00

    The controller, following the demands

    Demand  Stage  Delivered  Power  Pumps and their speeds
      m³/h              m³/h     kW  %
       203      2      203.1  20.97  South 100.00
    203.05      3      310.3  38.71  East 100.00, Spare 100.00
       173      3      310.3  38.71  East 100.00, Spare 100.00
     172.9      2      203.1  20.97  South 100.00
       350      4      356.8  40.60  South 100.00, Main 100.00
     280.2      4      356.8  40.60  South 100.00, Main 100.00
     280.1      3      310.3  38.71  East 100.00, Spare 100.00
       100      1      167.8  19.92  East 100.00

    Pump starts: 7, against 4 with the cheapest plans
    Average power: 32.40 kW, against 27.73 kW with the cheapest plans

    """
  expect run_on(input) == CommandResult { stdout }
}

test "a demand that's passed over is counted, met or not, and so are its repeats" with scenarios {
  input = station_json(
    [drive, south],
    standby: 1,
    demands: [100.0, 203.03, 250.0, 100.0, 250.0],
    deadband: 15.0,
    delay: 1,
  )
  stdout = """
    Staging table, with 1 pump on standby

    Stage   From  Up to      Delivered          Power  Pumps and their speeds
            m³/h   m³/h           m³/h             kW  %
        1    0.1  197.6  60.0 to 197.6  7.91 to 20.96  Drive 78.57 to 98.89
        2  197.7  203.0          203.1          20.97  South 100.00

    Firm capacity: 203.03 m³/h, without Drive

    Demands

    Demand  Delivered   Head  Power  Pump    Speed   Flow  Efficiency  Power
      m³/h       m³/h      m     kW              %   m³/h           %     kW
       100      100.0  28.52  10.62  Drive   82.53  100.0        73.2  10.62
    203.03      203.1  30.16  20.97  South  100.00  203.1        79.6  20.97
       100      100.0  28.52  10.62  Drive   82.53  100.0        73.2  10.62

    Demands that can't be met

    250 m³/h: the allowed combinations reach only 203.03 m³/h
    250 m³/h: the allowed combinations reach only 203.03 m³/h

    Controller sequence, with a deadband of 15.0 m³/h

    Stage  From  Up to      Delivered          Power  Pumps and their speeds
           m³/h   m³/h           m³/h             kW  %
        1   0.1  203.0  60.0 to 203.0  7.91 to 21.78  Drive 78.57 to 99.99

    The controller, following the demands

    Demand  Stage  Delivered  Power  Pumps and their speeds
      m³/h              m³/h     kW  %
       100      1      100.0  10.62  Drive 82.53
       100      1      100.0  10.62  Drive 82.53

    Demands passed over: 3, above 203.0 m³/h
    Pump starts: 1, against 1 with the cheapest plans
    Average power: 10.62 kW, against 10.62 kW with the cheapest plans
    Rows that waited: 0, with a delay of 1

    """
  expect run_on(input) == CommandResult { exit_code: 1, stdout }
}

test "a large station has steps of 10 m³/h, and its deadband is rounded up to one" with scenarios {
  big_east = PumpJson {
    name: "East",
    fields: `
      "min_flow": 5000,
      "head": [[0, 52], [5000, 50], [10000, 44], [15000, 34], [18000, 26]],
      "efficiency": [[0, 0], [5000, 50], [10000, 71], [15000, 72], [18000, 62]]
      `,
  }

  big_south = PumpJson {
    name: "South",
    fields: `
      "min_flow": 6000,
      "head": [[0, 48], [6000, 46.5], [12000, 42], [18000, 34], [24000, 23]],
      "efficiency": [[0, 0], [6000, 52], [12000, 76], [18000, 82], [24000, 68]]
      `,
  }

  input = station_json(
    [big_east, big_south],
    standby: 0,
    demands: [15000.0, 20305.0, 19500.0, 19280.0, 33507.0],
    deadband: 1005.0,
    friction: "[[20000, 2.1], [40000, 7.8], [60000, 16.9]]",
  )
  stdout = """
    Staging table, with 0 pumps on standby

    Stage   From  Up to  Delivered   Power  Pumps and their speeds
            m³/h   m³/h       m³/h      kW  %
        1     10  16770    16775.4  1991.6  East 100.00
        2  16780  20300    20307.6  2096.9  South 100.00
        3  20310  33500    33500.8  3969.8  East 100.00, South 100.00

    Demands

    Demand  Delivered   Head   Power  Pump    Speed     Flow  Efficiency   Power
      m³/h       m³/h      m      kW              %     m³/h           %      kW
     15000    16775.4  29.48  1991.6  East   100.00  16775.4        67.6  1991.6
     20305    20307.6  30.16  2096.9  South  100.00  20307.6        79.6  2096.9
     19500    20307.6  30.16  2096.9  South  100.00  20307.6        79.6  2096.9
     19280    20307.6  30.16  2096.9  South  100.00  20307.6        79.6  2096.9

    Demands that can't be met

    33507 m³/h: the allowed combinations reach only 33500 m³/h

    Controller sequence, with a deadband of 1010 m³/h

    Stage   From  Up to  Delivered   Power  Pumps and their speeds
            m³/h   m³/h       m³/h      kW  %
        1     10  16770    16775.4  1991.6  East 100.00
        2  15760  20300    20307.6  2096.9  South 100.00
        3  19290  33500    33500.8  3969.8  East 100.00, South 100.00

    The controller, following the demands

    Demand  Stage  Delivered   Power  Pumps and their speeds
      m³/h              m³/h      kW  %
     15000      1    16775.4  1991.6  East 100.00
     20305      3    33500.8  3969.8  East 100.00, South 100.00
     19500      3    33500.8  3969.8  East 100.00, South 100.00
     19280      2    20307.6  2096.9  South 100.00

    Demands passed over: 1, above 33500 m³/h
    Pump starts: 2, against 2 with the cheapest plans
    Average power: 3007.0 kW, against 2070.5 kW with the cheapest plans

    """
  expect run_on(input) == CommandResult { exit_code: 1, stdout }
}

test "with no stages, a demand of 0 is met, and there is no controller" with scenarios {
  input = station_json([south, east], standby: 2, demands: [0.0, 50.0], deadband: 10.0)
  stdout = """
    Staging table, with 2 pumps on standby

    No allowed combination of pumps can run on this main.

    Demands

    Demand  Delivered   Head  Power  Pump    Speed  Flow  Efficiency  Power
      m³/h       m³/h      m     kW              %  m³/h           %     kW
         0        0.0  28.00    0.0  (none)

    Demands that can't be met

    50 m³/h: no allowed combination can run

    """
  expect run_on(input) == CommandResult { exit_code: 1, stdout }
}
