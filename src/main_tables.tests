// These tests run the whole command, for the staging table and the Demands table.
import server/scenarios { CommandResult }
import ./main { run_on }
import ./sample_files { huge, jockey, narrow_json, north, station_json, tiny }

test "a stage from 0.1 shows that it delivers far more" with scenarios {
  input =
    station_json([jockey, north], standby: 0, demands: [20.0], lift: 0.0, friction: "[[400, 35]]")
  stdout = """
    Staging table, with 0 pumps on standby

    Stage  From  Up to       Delivered           Power  Pumps and their speeds
           m³/h   m³/h            m³/h              kW  %
        1   0.1  379.4  240.4 to 379.4  12.00 to 46.70  Jockey 60.00 to 100.00, North 65.00 to 99.99

    Demands

    Demand  Delivered   Head  Power  Pump    Speed   Flow  Efficiency  Power
      m³/h       m³/h      m     kW              %   m³/h           %     kW
        20      240.4  12.64  12.00  Jockey  60.00   56.8        70.6   2.77
                                     North   65.00  183.6        68.4   9.24

    """
  expect run_on(input) == CommandResult { stdout }
}

test "a narrow range of flows has a stage, and serves a smaller demand" with scenarios {
  stdout = """
    Staging table, with 0 pumps on standby

    Stage  From  Up to       Delivered           Power  Pumps and their speeds
           m³/h   m³/h            m³/h              kW  %
        1   0.1  151.2  149.3 to 151.2  22.00 to 23.06  A 62.20 to 63.26, B 100.00

    Demands

    Demand  Delivered   Head  Power  Pump   Speed   Flow  Efficiency  Power
      m³/h       m³/h      m     kW             %   m³/h           %     kW
       140      149.3  38.69  22.00  A      62.20  124.4        75.0  17.48
                                     B     100.00   24.9        58.1   4.52
       150      150.0  39.17  22.38  A      62.59  125.2        75.0  17.81
                                     B     100.00   24.8        57.9   4.57

    """
  expect run_on(narrow_json(99, [140.0, 150.0])) == CommandResult { stdout }
}

test "a narrow range of flows is found with no demand in it, whatever the top speed"
    with scenarios {
  stdout = """
    Staging table, with 0 pumps on standby

    Stage  From  Up to       Delivered           Power  Pumps and their speeds
           m³/h   m³/h            m³/h              kW  %
        1   0.1  151.2  149.3 to 151.2  22.00 to 23.06  A 62.20 to 63.26, B 100.00

    Demands

    Demand  Delivered   Head  Power  Pump   Speed   Flow  Efficiency  Power
      m³/h       m³/h      m     kW             %   m³/h           %     kW
       140      149.3  38.69  22.00  A      62.20  124.4        75.0  17.48
                                     B     100.00   24.9        58.1   4.52

    Demands that can't be met

    152 m³/h: the allowed combinations reach only 151.2 m³/h

    """
  for top_speed in 64..=120 {
    expect run_on(narrow_json(top_speed, [140.0, 152.0])) == CommandResult { exit_code: 1, stdout }
  }
}

test "a small pump's figures have three digits, in every table and the averages" with scenarios {
  input = station_json(
    [tiny, huge],
    standby: 1,
    demands: [2.0, 0.5, 0.0, 4.0],
    deadband: 2.0,
    friction: "[[900, 8]]",
  )
  stdout = """
    Staging table, with 1 pump on standby

    Stage  From  Up to       Delivered           Power  Pumps and their speeds
           m³/h   m³/h            m³/h              kW  %
        1   0.1    7.0    1.00 to 7.00  0.178 to 0.844  Jockey 74.24 to 99.46
        2   7.1  924.0  200.0 to 924.0   36.0 to 120.1  Main 75.19 to 100.00

    Firm capacity: 7.0 m³/h, without Main

    Demands

    Demand  Delivered   Head  Power  Pump    Speed  Flow  Efficiency  Power
      m³/h       m³/h      m     kW              %  m³/h           %     kW
         2       2.00  28.00  0.243  Jockey  76.44  2.00        62.7  0.243
       0.5       1.00  28.00  0.178  Jockey  74.24  1.00        42.9  0.178
         0        0.0  28.00    0.0  (none)
         4       4.00  28.00  0.436  Jockey  83.00  4.00        69.9  0.436

    Controller sequence, with a deadband of 2.0 m³/h

    Stage  From  Up to       Delivered           Power  Pumps and their speeds
           m³/h   m³/h            m³/h              kW  %
        1   0.1    7.0    1.00 to 7.00  0.178 to 0.844  Jockey 74.24 to 99.46
        2   5.0  924.0  200.0 to 924.0   36.0 to 120.1  Main 75.19 to 100.00

    The controller, following the demands

    Demand  Stage  Delivered  Power  Pumps and their speeds
      m³/h              m³/h     kW  %
         2      1       2.00  0.243  Jockey 76.44
       0.5      1       1.00  0.178  Jockey 74.24
         0      1        0.0    0.0  (none)
         4      1       4.00  0.436  Jockey 83.00

    Pump starts: 2, against 2 with the cheapest plans
    Average power: 0.214 kW, against 0.214 kW with the cheapest plans

    """
  expect run_on(input) == CommandResult { stdout }
}
