Staging table, with 1 pump on standby

Stage   From  Up to       Delivered           Power  Pumps and their speeds
        m³/h   m³/h            m³/h              kW  %
    1    0.1   92.8    25.0 to 92.8   4.00 to 10.41  Jockey 76.22 to 92.50
    2   92.9  199.5   92.9 to 199.5  10.41 to 20.97  North 74.85 to 87.69
    3  199.6  203.0           203.1           20.97  South 100.00
    4  203.1  234.2  203.1 to 234.2  21.42 to 25.95  North 88.23 to 93.21
    5  234.3  290.0  234.3 to 290.0  25.96 to 33.14  Jockey 80.99 to 98.40, South 100.00
    6  290.1  411.8  290.1 to 411.8  33.15 to 51.84  North 79.62 to 100.00, South 100.00
    7  411.9  466.1  411.9 to 466.1  52.45 to 63.18  Jockey 90.70 to 100.00, North 92.93 to 100.00, South 100.00
    8  466.2  491.6  466.2 to 491.6  63.69 to 69.05  North 94.22 to 99.99, South 100.00, East 100.00

Firm capacity: 401.7 m³/h, without North
Demands that are met but not firm: 420 m³/h

Demands

Demand  Delivered   Head  Power  Pump     Speed   Flow  Efficiency  Power
  m³/h       m³/h      m     kW               %   m³/h           %     kW
    20       25.0  28.03   4.00  Jockey   76.22   25.0        47.8   4.00
    80       80.0  28.34   8.70  Jockey   88.32   80.0        71.0   8.70
   160      160.0  29.34  16.56  North    82.09  160.0        77.2  16.56
   240      240.0  30.94  26.39  Jockey   82.21   41.3        62.7   5.56
                                 South   100.00  198.7        80.4  20.83
   330      330.0  33.37  37.92  North    84.92  146.0        75.8  17.50
                                 South   100.00  184.0        81.9  20.42
   420      420.0  36.55  53.92  Jockey   92.03   59.1        67.9   8.67
                                 North    93.85  197.6        77.8  25.28
                                 South   100.00  163.2        81.4  19.96

Demands that can't be met

520 m³/h: the allowed combinations reach only 491.6 m³/h
