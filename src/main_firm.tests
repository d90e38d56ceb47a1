// These tests run the whole command, for the firm capacity.
import server/scenarios { CommandResult }
import ./main { run_on }
import ./sample_files { east, south, station_json, weak, west }

test "equal pumps are firm to the top of the table, and the first is named" with scenarios {
  input = station_json(
    [south.named("A"), south.named("B"), south.named("C")],
    standby: 1,
    demands: [300.0],
  )
  stdout = """
    Staging table, with 1 pump on standby

    Stage   From  Up to  Delivered  Power  Pumps and their speeds
            m³/h   m³/h       m³/h     kW  %
        1    0.1  203.0      203.1  20.97  A 100.00
        2  203.1  356.7      356.8  40.60  A 100.00, B 100.00

    Firm capacity: 356.7 m³/h, without A

    Demands

    Demand  Delivered   Head  Power  Pump   Speed   Flow  Efficiency  Power
      m³/h       m³/h      m     kW             %   m³/h           %     kW
       300      356.8  34.25  40.60  A     100.00  178.4        82.0  20.30
                                     B     100.00  178.4        82.0  20.30

    """
  expect run_on(input) == CommandResult { stdout }
}

test "a standby of 2 names two pumps, and never the broken one" with scenarios {
  input = station_json(
    [west, east, south, east.named("Spare"), south.named("Main")],
    standby: 2,
    demands: [350.0, 100.0, 300.0],
  )
  stdout = """
    Staging table, with 2 pumps on standby

    Stage   From  Up to  Delivered  Power  Pumps and their speeds
            m³/h   m³/h       m³/h     kW  %
        1    0.1  167.7      167.8  19.92  East 100.00
        2  167.8  203.0      203.1  20.97  South 100.00
        3  203.1  310.2      310.3  38.71  East 100.00, Spare 100.00
        4  310.3  335.0      335.0  39.70  East 100.00, South 100.00
        5  335.1  356.7      356.8  40.60  South 100.00, Main 100.00

    Firm capacity: 310.2 m³/h, without South, Main
    Demands that are met but not firm: 350 m³/h

    Demands

    Demand  Delivered   Head  Power  Pump    Speed   Flow  Efficiency  Power
      m³/h       m³/h      m     kW              %   m³/h           %     kW
       350      356.8  34.25  40.60  South  100.00  178.4        82.0  20.30
                                     Main   100.00  178.4        82.0  20.30
       100      167.8  29.48  19.92  East   100.00  167.8        67.6  19.92
       300      310.3  32.77  38.71  East   100.00  155.1        71.6  19.35
                                     Spare  100.00  155.1        71.6  19.35

    """
  expect run_on(input) == CommandResult { stdout }
}

test "a standby that can't make the lift covers nothing" with scenarios {
  input = station_json([weak, south], standby: 1, demands: [0.0, 150.0])
  stdout = """
    Staging table, with 1 pump on standby

    Stage  From  Up to  Delivered  Power  Pumps and their speeds
           m³/h   m³/h       m³/h     kW  %
        1   0.1  203.0      203.1  20.97  South 100.00

    Firm capacity: 0.0 m³/h, without South
    Demands that are met but not firm: 150 m³/h

    Demands

    Demand  Delivered   Head  Power  Pump     Speed   Flow  Efficiency  Power
      m³/h       m³/h      m     kW               %   m³/h           %     kW
         0        0.0  28.00   0.00  (none)
       150      203.1  30.16  20.97  South   100.00  203.1        79.6  20.97

    """
  expect run_on(input) == CommandResult { stdout }
}

test "demands between two steps are told apart as firm or not" with scenarios {
  input = station_json([east, south], standby: 1, demands: [167.75, 167.8])
  stdout = """
    Staging table, with 1 pump on standby

    Stage   From  Up to  Delivered  Power  Pumps and their speeds
            m³/h   m³/h       m³/h     kW  %
        1    0.1  167.7      167.8  19.92  East 100.00
        2  167.8  203.0      203.1  20.97  South 100.00

    Firm capacity: 167.75 m³/h, without South
    Demands that are met but not firm: 167.8 m³/h

    Demands

    Demand  Delivered   Head  Power  Pump    Speed   Flow  Efficiency  Power
      m³/h       m³/h      m     kW              %   m³/h           %     kW
    167.75      167.8  29.48  19.92  East   100.00  167.8        67.6  19.92
     167.8      203.1  30.16  20.97  South  100.00  203.1        79.6  20.97

    """
  expect run_on(input) == CommandResult { stdout }
}

test "a table with no stages has no firm capacity, and no controller sequence" with scenarios {
  deadband: F64? = each(none, 10.0)
  input = station_json([south, east], standby: 1, demands: [50.0], deadband: deadband, lift: 60.0)
  stdout = """
    Staging table, with 1 pump on standby

    No allowed combination of pumps can run on this main.

    Demands that can't be met

    50 m³/h: no allowed combination can run

    """
  expect run_on(input) == CommandResult { exit_code: 1, stdout }
}
