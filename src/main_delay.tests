// These tests run the whole command, for the controller's delay.
import server/scenarios { CommandResult }
import ./main { run_on }
import ./sample_files { east, large, middle, north, small, south, station_json, west }

test "a delay of 0 adds no line" with scenarios {
  input = station_json(
    [small, middle, large],
    standby: 2,
    demands: [60.0, 75.0, 50.0],
    deadband: 16.02,
    delay: 0,
  )
  stdout = """
    Staging table, with 2 pumps on standby

    Stage  From  Up to      Delivered          Power  Pumps and their speeds
           m³/h   m³/h           m³/h             kW  %
        1   0.1   56.2   15.0 to 56.2   2.42 to 5.78  Small 74.54 to 86.19
        2  56.3   72.2   56.3 to 72.2   5.79 to 7.34  Middle 81.02 to 85.49
        3  72.3  138.5  72.3 to 138.5  7.34 to 16.35  Large 81.55 to 100.00

    Firm capacity: 84.2 m³/h, without Middle, Large

    Demands

    Demand  Delivered   Head  Power  Pump    Speed  Flow  Efficiency  Power
      m³/h       m³/h      m     kW              %  m³/h           %     kW
        60       60.0  28.19   6.11  Middle  82.02  60.0        75.4   6.11
        75       75.0  28.30   7.58  Large   82.14  75.0        76.3   7.58
        50       50.0  28.13   5.11  Small   83.75  50.0        75.0   5.11

    Controller sequence, with a deadband of 16.1 m³/h

    Stage  From  Up to      Delivered          Power  Pumps and their speeds
           m³/h   m³/h           m³/h             kW  %
        1   0.1   70.7   15.0 to 70.7   2.42 to 7.70  Small 74.54 to 92.88
        2  54.6  138.5  54.6 to 138.5  6.00 to 16.35  Large 78.02 to 100.00

    The controller, following the demands

    Demand  Stage  Delivered  Power  Pumps and their speeds
      m³/h              m³/h     kW  %
        60      1       60.0   6.24  Small 87.83
        75      2       75.0   7.58  Large 82.14
        50      1       50.0   5.11  Small 83.75

    Pump starts: 3, against 3 with the cheapest plans
    Average power: 6.31 kW, against 6.27 kW with the cheapest plans

    """
  expect run_on(input) == CommandResult { stdout }
}

test "the controller waits below its stage, and the rows that waited are counted" with scenarios {
  input = station_json(
    [north, south, east, west],
    standby: 1,
    demands: [330.0, 200.0, 320.0, 240.0, 150.0, 300.0, 230.0, 220.0, 210.0, 160.0],
    deadband: 20.0,
    delay: 2,
  )
  stdout = """
    Staging table, with 1 pump on standby

    Stage   From  Up to       Delivered           Power  Pumps and their speeds
            m³/h   m³/h            m³/h              kW  %
        1    0.1  199.5   70.0 to 199.5   9.05 to 20.97  North 73.08 to 87.69
        2  199.6  203.0           203.1           20.97  South 100.00
        3  203.1  262.9  203.1 to 262.9  21.42 to 31.15  North 88.23 to 98.23
        4  263.0  411.8  265.1 to 411.8  31.16 to 51.84  North 76.99 to 100.00, South 100.00

    Firm capacity: 335.0 m³/h, without North

    Demands

    Demand  Delivered   Head  Power  Pump    Speed   Flow  Efficiency  Power
      m³/h       m³/h      m     kW              %   m³/h           %     kW
       330      330.0  33.37  37.92  North   84.92  146.0        75.8  17.50
                                     South  100.00  184.0        81.9  20.42
       200      203.1  30.16  20.97  South  100.00  203.1        79.6  20.97
       320      320.0  33.06  36.58  North   83.46  134.1        74.9  16.11
                                     South  100.00  185.9        81.8  20.47
       240      240.0  30.94  26.93  North   94.20  240.0        75.1  26.93
       150      150.0  29.18  15.54  North   80.80  150.0        76.7  15.54
       300      300.0  32.48  34.12  North   80.83  110.4        72.1  13.56
                                     South  100.00  189.6        81.6  20.56
       230      230.0  30.71  25.27  North   92.51  230.0        76.1  25.27
       220      220.0  30.50  23.74  North   90.87  220.0        77.0  23.74
       210      210.0  30.29  22.32  North   89.29  210.0        77.6  22.32
       160      160.0  29.34  16.56  North   82.09  160.0        77.2  16.56

    Controller sequence, with a deadband of 20.0 m³/h

    Stage   From  Up to       Delivered           Power  Pumps and their speeds
            m³/h   m³/h            m³/h              kW  %
        1    0.1  272.6   70.0 to 272.6   9.05 to 33.12  North 73.08 to 99.99
        2  252.6  411.8  265.1 to 411.8  31.16 to 51.84  North 76.99 to 100.00, South 100.00

    The controller, following the demands

    Demand  Stage  Delivered  Power  Pumps and their speeds
      m³/h              m³/h     kW  %
       330      2      330.0  37.92  North 84.92, South 100.00
       200      2      265.1  31.16  North 76.99, South 100.00
       320      2      320.0  36.58  North 83.46, South 100.00
       240      2      265.1  31.16  North 76.99, South 100.00
       150      2      265.1  31.16  North 76.99, South 100.00
       300      2      300.0  34.12  North 80.83, South 100.00
       230      2      265.1  31.16  North 76.99, South 100.00
       220      2      265.1  31.16  North 76.99, South 100.00
       210      1      210.0  22.32  North 89.29
       160      1      160.0  16.56  North 82.09

    Pump starts: 2, against 4 with the cheapest plans
    Average power: 30.33 kW, against 25.99 kW with the cheapest plans
    Rows that waited: 5, with a delay of 2

    """
  expect run_on(input) == CommandResult { stdout }
}

test "the controller waits above its stage too, and the other side starts a new count"
    with scenarios {
  input = station_json(
    [small, middle, large],
    standby: 1,
    demands: [60.0, 75.0, 72.7, 78.0, 80.0, 50.0, 52.7, 122.0, 50.0, 40.0],
    deadband: 20.0,
    delay: 1,
  )
  stdout = """
    Staging table, with 1 pump on standby

    Stage   From  Up to       Delivered           Power  Pumps and their speeds
            m³/h   m³/h            m³/h              kW  %
        1    0.1   56.2    15.0 to 56.2    2.42 to 5.78  Small 74.54 to 86.19
        2   56.3   72.2    56.3 to 72.2    5.79 to 7.34  Middle 81.02 to 85.49
        3   72.3  105.3   72.3 to 105.3   7.34 to 10.94  Large 81.55 to 89.66
        4  105.4  120.7  105.4 to 120.7  10.95 to 12.52  Small 82.33 to 84.99, Middle 82.69 to 85.22
        5  120.8  141.3  120.8 to 141.3  12.53 to 14.67  Small 82.36 to 85.64, Large 83.06 to 86.08
        6  141.4  238.9  141.4 to 238.9  14.68 to 28.96  Middle 83.62 to 100.00, Large 83.90 to 99.99

    Firm capacity: 190.1 m³/h, without Large

    Demands

    Demand  Delivered   Head  Power  Pump    Speed  Flow  Efficiency  Power
      m³/h       m³/h      m     kW              %  m³/h           %     kW
        60       60.0  28.19   6.11  Middle  82.02  60.0        75.4   6.11
        75       75.0  28.30   7.58  Large   82.14  75.0        76.3   7.58
      72.7       72.7  28.28   7.38  Large   81.63  72.7        75.9   7.38
        78       78.0  28.32   7.85  Large   82.81  78.0        76.7   7.85
        80       80.0  28.34   8.03  Large   83.26  80.0        76.9   8.03
        50       50.0  28.13   5.11  Small   83.75  50.0        75.0   5.11
      52.7       52.7  28.15   5.39  Small   84.78  52.7        74.9   5.39
       122      122.0  28.78  12.64  Small   82.56  44.6        74.2   4.71
                                     Large   83.22  77.4        76.5   7.93
        50       50.0  28.13   5.11  Small   83.75  50.0        75.0   5.11
        40       40.0  28.08   4.20  Small   80.17  40.0        72.8   4.20

    Controller sequence, with a deadband of 20.0 m³/h

    Stage   From  Up to       Delivered           Power  Pumps and their speeds
            m³/h   m³/h            m³/h              kW  %
        1    0.1   72.7    15.0 to 72.7    2.42 to 8.01  Small 74.54 to 93.88
        2   52.7  119.3   52.7 to 119.3   5.87 to 12.98  Large 77.69 to 93.80
        3   99.3  151.3   99.3 to 151.3  10.66 to 15.87  Small 78.80 to 87.35, Large 80.42 to 87.70
        4  131.3  238.9  131.3 to 238.9  13.71 to 28.96  Middle 82.20 to 100.00, Large 82.59 to 99.99

    The controller, following the demands

    Demand  Stage  Delivered  Power  Pumps and their speeds
      m³/h              m³/h     kW  %
        60      1       60.0   6.24  Small 87.83
        75      1       75.0   8.37  Small 95.06
      72.7      1       72.7   8.01  Small 93.88
        78      1       78.0   8.87  Small 96.63
        80      2       80.0   8.03  Large 83.26
        50      2       50.0   5.68  Large 77.25
      52.7      2       52.7   5.87  Large 77.69
       122      2      122.0  13.41  Large 94.64
        50      2       50.0   5.68  Large 77.25
        40      1       40.0   4.20  Small 80.17

    Pump starts: 3, against 4 with the cheapest plans
    Average power: 7.44 kW, against 6.94 kW with the cheapest plans
    Rows that waited: 5, with a delay of 1

    """
  expect run_on(input) == CommandResult { stdout }
}

test "a move clears the count, and a demand of 0 doesn't wait" with scenarios {
  input = station_json(
    [east, south, east.named("Spare"), south.named("Main")],
    standby: 2,
    demands: [350.0, 250.0, 250.0, 150.0, 150.0, 100.0, 0.0, 100.0],
    deadband: 30.0,
    delay: 1,
  )
  stdout = """
    Staging table, with 2 pumps on standby

    Stage   From  Up to  Delivered  Power  Pumps and their speeds
            m³/h   m³/h       m³/h     kW  %
        1    0.1  167.7      167.8  19.92  East 100.00
        2  167.8  203.0      203.1  20.97  South 100.00
        3  203.1  310.2      310.3  38.71  East 100.00, Spare 100.00
        4  310.3  335.0      335.0  39.70  East 100.00, South 100.00
        5  335.1  356.7      356.8  40.60  South 100.00, Main 100.00

    Firm capacity: 310.2 m³/h, without South, Main
    Demands that are met but not firm: 350 m³/h

    Demands

    Demand  Delivered   Head  Power  Pump     Speed   Flow  Efficiency  Power
      m³/h       m³/h      m     kW               %   m³/h           %     kW
       350      356.8  34.25  40.60  South   100.00  178.4        82.0  20.30
                                     Main    100.00  178.4        82.0  20.30
       250      310.3  32.77  38.71  East    100.00  155.1        71.6  19.35
                                     Spare   100.00  155.1        71.6  19.35
       250      310.3  32.77  38.71  East    100.00  155.1        71.6  19.35
                                     Spare   100.00  155.1        71.6  19.35
       150      167.8  29.48  19.92  East    100.00  167.8        67.6  19.92
       150      167.8  29.48  19.92  East    100.00  167.8        67.6  19.92
       100      167.8  29.48  19.92  East    100.00  167.8        67.6  19.92
         0        0.0  28.00   0.00  (none)
       100      167.8  29.48  19.92  East    100.00  167.8        67.6  19.92

    Controller sequence, with a deadband of 30.0 m³/h

    Stage   From  Up to  Delivered  Power  Pumps and their speeds
            m³/h   m³/h       m³/h     kW  %
        1    0.1  167.7      167.8  19.92  East 100.00
        2  137.7  203.0      203.1  20.97  South 100.00
        3  173.0  310.2      310.3  38.71  East 100.00, Spare 100.00
        4  280.2  356.7      356.8  40.60  South 100.00, Main 100.00

    The controller, following the demands

    Demand  Stage  Delivered  Power  Pumps and their speeds
      m³/h              m³/h     kW  %
       350      4      356.8  40.60  South 100.00, Main 100.00
       250      4      356.8  40.60  South 100.00, Main 100.00
       250      3      310.3  38.71  East 100.00, Spare 100.00
       150      3      310.3  38.71  East 100.00, Spare 100.00
       150      2      203.1  20.97  South 100.00
       100      2      203.1  20.97  South 100.00
         0      1        0.0   0.00  (none)
       100      1      167.8  19.92  East 100.00

    Pump starts: 6, against 5 with the cheapest plans
    Average power: 27.56 kW, against 24.71 kW with the cheapest plans
    Rows that waited: 3, with a delay of 1

    """
  expect run_on(input) == CommandResult { stdout }
}

test "a demand that's passed over neither counts nor clears the count" with scenarios {
  input = station_json(
    [east, south, east.named("Spare"), south.named("Main")],
    standby: 2,
    demands: [350.0, 200.0, 400.0, 190.0, 100.0, 150.0, 100.0],
    deadband: 30.0,
    delay: 2,
  )
  stdout = """
    Staging table, with 2 pumps on standby

    Stage   From  Up to  Delivered  Power  Pumps and their speeds
            m³/h   m³/h       m³/h     kW  %
        1    0.1  167.7      167.8  19.92  East 100.00
        2  167.8  203.0      203.1  20.97  South 100.00
        3  203.1  310.2      310.3  38.71  East 100.00, Spare 100.00
        4  310.3  335.0      335.0  39.70  East 100.00, South 100.00
        5  335.1  356.7      356.8  40.60  South 100.00, Main 100.00

    Firm capacity: 310.2 m³/h, without South, Main
    Demands that are met but not firm: 350 m³/h

    Demands

    Demand  Delivered   Head  Power  Pump    Speed   Flow  Efficiency  Power
      m³/h       m³/h      m     kW              %   m³/h           %     kW
       350      356.8  34.25  40.60  South  100.00  178.4        82.0  20.30
                                     Main   100.00  178.4        82.0  20.30
       200      203.1  30.16  20.97  South  100.00  203.1        79.6  20.97
       190      203.1  30.16  20.97  South  100.00  203.1        79.6  20.97
       100      167.8  29.48  19.92  East   100.00  167.8        67.6  19.92
       150      167.8  29.48  19.92  East   100.00  167.8        67.6  19.92
       100      167.8  29.48  19.92  East   100.00  167.8        67.6  19.92

    Demands that can't be met

    400 m³/h: the allowed combinations reach only 356.7 m³/h

    Controller sequence, with a deadband of 30.0 m³/h

    Stage   From  Up to  Delivered  Power  Pumps and their speeds
            m³/h   m³/h       m³/h     kW  %
        1    0.1  167.7      167.8  19.92  East 100.00
        2  137.7  203.0      203.1  20.97  South 100.00
        3  173.0  310.2      310.3  38.71  East 100.00, Spare 100.00
        4  280.2  356.7      356.8  40.60  South 100.00, Main 100.00

    The controller, following the demands

    Demand  Stage  Delivered  Power  Pumps and their speeds
      m³/h              m³/h     kW  %
       350      4      356.8  40.60  South 100.00, Main 100.00
       200      4      356.8  40.60  South 100.00, Main 100.00
       190      4      356.8  40.60  South 100.00, Main 100.00
       100      1      167.8  19.92  East 100.00
       150      1      167.8  19.92  East 100.00
       100      1      167.8  19.92  East 100.00

    Demands passed over: 1, above 356.7 m³/h
    Pump starts: 3, against 3 with the cheapest plans
    Average power: 30.26 kW, against 23.71 kW with the cheapest plans
    Rows that waited: 2, with a delay of 2

    """
  expect run_on(input) == CommandResult { exit_code: 1, stdout }
}

test "the first row that's shown never waits, and a count of 0 is printed" with scenarios {
  input = station_json(
    [small, middle, large],
    standby: 2,
    demands: [500.0, 100.0, 120.0],
    deadband: 16.02,
    delay: 1000,
  )
  stdout = """
    Staging table, with 2 pumps on standby

    Stage  From  Up to      Delivered          Power  Pumps and their speeds
           m³/h   m³/h           m³/h             kW  %
        1   0.1   56.2   15.0 to 56.2   2.42 to 5.78  Small 74.54 to 86.19
        2  56.3   72.2   56.3 to 72.2   5.79 to 7.34  Middle 81.02 to 85.49
        3  72.3  138.5  72.3 to 138.5  7.34 to 16.35  Large 81.55 to 100.00

    Firm capacity: 84.2 m³/h, without Middle, Large
    Demands that are met but not firm: 100, 120 m³/h

    Demands

    Demand  Delivered   Head  Power  Pump   Speed   Flow  Efficiency  Power
      m³/h       m³/h      m     kW             %   m³/h           %     kW
       100      100.0  28.52  10.25  Large  88.19  100.0        75.8  10.25
       120      120.0  28.76  13.09  Large  94.02  120.0        71.8  13.09

    Demands that can't be met

    500 m³/h: the allowed combinations reach only 138.5 m³/h

    Controller sequence, with a deadband of 16.1 m³/h

    Stage  From  Up to      Delivered          Power  Pumps and their speeds
           m³/h   m³/h           m³/h             kW  %
        1   0.1   70.7   15.0 to 70.7   2.42 to 7.70  Small 74.54 to 92.88
        2  54.6  138.5  54.6 to 138.5  6.00 to 16.35  Large 78.02 to 100.00

    The controller, following the demands

    Demand  Stage  Delivered  Power  Pumps and their speeds
      m³/h              m³/h     kW  %
       100      2      100.0  10.25  Large 88.19
       120      2      120.0  13.09  Large 94.02

    Demands passed over: 1, above 138.5 m³/h
    Pump starts: 1, against 1 with the cheapest plans
    Average power: 11.67 kW, against 11.67 kW with the cheapest plans
    Rows that waited: 0, with a delay of 1000

    """
  expect run_on(input) == CommandResult { exit_code: 1, stdout }
}

// East delivers 167.76 m³/h, which is a little over its stage's "Up to".
test "the controller doesn't wait with pumps that can't deliver the demand" with scenarios {
  input = station_json(
    [east, south],
    standby: 1,
    demands: [100.0, 167.75, 167.8, 100.0],
    deadband: 30.0,
    delay: 5,
  )
  section = """
    Demand  Stage  Delivered  Power  Pumps and their speeds
      m³/h              m³/h     kW  %
       100      1      167.8  19.92  East 100.00
    167.75      1      167.8  19.92  East 100.00
     167.8      2      203.1  20.97  South 100.00
       100      2      203.1  20.97  South 100.00

    Pump starts: 2, against 3 with the cheapest plans
    Average power: 20.44 kW, against 20.18 kW with the cheapest plans
    Rows that waited: 2, with a delay of 5

    """
  ran = run_on(input)
  expect ran.exit_code == 0 and ran.stdout.cut_text("following the demands\n\n").1 == section
}

test "a demand that the stage's pumps can't meet doesn't wait, and the next low one does"
    with scenarios {
  input = station_json(
    [north, south, east, west],
    standby: 1,
    demands: [260.0, 300.0, 260.0, 250.0, 260.0, 250.0, 250.0, 260.0, 300.0, 260.0],
    deadband: 20.0,
    delay: 1,
  )
  stdout = """
    Staging table, with 1 pump on standby

    Stage   From  Up to       Delivered           Power  Pumps and their speeds
            m³/h   m³/h            m³/h              kW  %
        1    0.1  199.5   70.0 to 199.5   9.05 to 20.97  North 73.08 to 87.69
        2  199.6  203.0           203.1           20.97  South 100.00
        3  203.1  262.9  203.1 to 262.9  21.42 to 31.15  North 88.23 to 98.23
        4  263.0  411.8  265.1 to 411.8  31.16 to 51.84  North 76.99 to 100.00, South 100.00

    Firm capacity: 335.0 m³/h, without North

    Demands

    Demand  Delivered   Head  Power  Pump    Speed   Flow  Efficiency  Power
      m³/h       m³/h      m     kW              %   m³/h           %     kW
       260      260.0  31.41  30.58  North   97.70  260.0        72.7  30.58
       300      300.0  32.48  34.12  North   80.83  110.4        72.1  13.56
                                     South  100.00  189.6        81.6  20.56
       260      260.0  31.41  30.58  North   97.70  260.0        72.7  30.58
       250      250.0  31.17  28.70  North   95.93  250.0        74.0  28.70
       260      260.0  31.41  30.58  North   97.70  260.0        72.7  30.58
       250      250.0  31.17  28.70  North   95.93  250.0        74.0  28.70
       250      250.0  31.17  28.70  North   95.93  250.0        74.0  28.70
       260      260.0  31.41  30.58  North   97.70  260.0        72.7  30.58
       300      300.0  32.48  34.12  North   80.83  110.4        72.1  13.56
                                     South  100.00  189.6        81.6  20.56
       260      260.0  31.41  30.58  North   97.70  260.0        72.7  30.58

    Controller sequence, with a deadband of 20.0 m³/h

    Stage   From  Up to       Delivered           Power  Pumps and their speeds
            m³/h   m³/h            m³/h              kW  %
        1    0.1  272.6   70.0 to 272.6   9.05 to 33.12  North 73.08 to 99.99
        2  252.6  411.8  265.1 to 411.8  31.16 to 51.84  North 76.99 to 100.00, South 100.00

    The controller, following the demands

    Demand  Stage  Delivered  Power  Pumps and their speeds
      m³/h              m³/h     kW  %
       260      1      260.0  30.58  North 97.70
       300      2      300.0  34.12  North 80.83, South 100.00
       260      2      265.1  31.16  North 76.99, South 100.00
       250      2      265.1  31.16  North 76.99, South 100.00
       260      2      265.1  31.16  North 76.99, South 100.00
       250      2      265.1  31.16  North 76.99, South 100.00
       250      1      250.0  28.70  North 95.93
       260      1      260.0  30.58  North 97.70
       300      2      300.0  34.12  North 80.83, South 100.00
       260      2      265.1  31.16  North 76.99, South 100.00

    Pump starts: 3, against 3 with the cheapest plans
    Average power: 31.39 kW, against 30.72 kW with the cheapest plans
    Rows that waited: 2, with a delay of 1

    """
  expect run_on(input) == CommandResult { stdout }
}
