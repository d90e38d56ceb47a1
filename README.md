# Pump Staging Table

This command is for the operator of a pumping station with several unequal pumps. You give it the
pumps' curves, the main and the flows that you need. It tells you which pumps to run, and how fast,
to deliver each flow with the least electricity.

## Running it
Build the program, and run it on the example station:

    stet build -o tmp/pumpstage
    tmp/pumpstage examples/riverside.json

```
Staging table, with 1 pump on standby

Stage   From  Up to       Delivered           Power  Pumps and their speeds
        m³/h   m³/h            m³/h              kW  %
    1    0.1   92.8    25.0 to 92.8   4.00 to 10.41  Jockey 76.22 to 92.50
    2   92.9  199.5   92.9 to 199.5  10.41 to 20.97  North 74.85 to 87.69
    3  199.6  203.0           203.1           20.97  South 100.00
    4  203.1  234.2  203.1 to 234.2  21.42 to 25.95  North 88.23 to 93.21
    5  234.3  290.0  234.3 to 290.0  25.96 to 33.14  Jockey 80.99 to 98.40, South 100.00
    6  290.1  411.8  290.1 to 411.8  33.15 to 51.84  North 79.62 to 100.00, South 100.00
    7  411.9  466.1  411.9 to 466.1  52.45 to 63.18  Jockey 90.70 to 100.00, North 92.93 to 100.00, South 100.00
    8  466.2  491.6  466.2 to 491.6  63.69 to 69.05  North 94.22 to 99.99, South 100.00, East 100.00

Firm capacity: 401.7 m³/h, without North
Demands that are met but not firm: 420 m³/h

Demands

Demand  Delivered   Head  Power  Pump     Speed   Flow  Efficiency  Power
  m³/h       m³/h      m     kW               %   m³/h           %     kW
    20       25.0  28.03   4.00  Jockey   76.22   25.0        47.8   4.00
    80       80.0  28.34   8.70  Jockey   88.32   80.0        71.0   8.70
   160      160.0  29.34  16.56  North    82.09  160.0        77.2  16.56
   240      240.0  30.94  26.39  Jockey   82.21   41.3        62.7   5.56
                                 South   100.00  198.7        80.4  20.83
   330      330.0  33.37  37.92  North    84.92  146.0        75.8  17.50
                                 South   100.00  184.0        81.9  20.42
   420      420.0  36.55  53.92  Jockey   92.03   59.1        67.9   8.67
                                 North    93.85  197.6        77.8  25.28
                                 South   100.00  163.2        81.4  19.96

Demands that can't be met

520 m³/h: the allowed combinations reach only 491.6 m³/h
```

The **staging table** covers every flow that the station can deliver, in *steps* of the capacity's
fourth digit, which are 0.1 m³/h here. A *stage* is a range of steps with the same pumps, and the
station switches over after its "Up to" flow. Its figures are for its two ends, so list any other
flow as a demand to get its speeds. "Delivered" is above the demand when the pumps can't go that
low, or when more takes less power.

A flow is **firm** if it can still be met whichever pumps in service fail together, up to the
standby count, with all the others free to run. The "Firm capacity" line names the worst such loss.
To get the speeds for after a loss, mark those pumps out of service and set `standby` to 0.

**Set the speeds just as they're printed,** even where one has more than two decimal places. The
station's flow and power are then within 0.5% of the figures given, and rounding those for printing
may add about another 0.5%.

The exit code is 0 if every demand is met, and 1 if some can't be, as in this example. It's 2 for a
bad file or command line, and 3 if the output couldn't be written. A file name of `-` reads standard
input.

## How far you can trust it
- **It's proved** that every allowed set of pumps is tried, and that the cheapest plan found is
  chosen, to within 0.01%. The standby pumps stay off, and one that's out of service never runs.
- **Every plan is checked as the program runs,** for the pumps' limits, the flow and the power. The
  program stops before it prints anything if one fails.
- **It's only tested** that the search finds the cheapest speeds for each set of pumps, and so that
  no cheaper plan exists and that an unmet demand really can't be met. Reading the file and
  printing the report are only tested too.

[The last section](#whats-proved-checked-and-tested) has the full lists.

## Your station's file
The file is JSON, and you can start from [examples/riverside.json](examples/riverside.json). Flows
are in m³/h, and pressures are in metres of head (1 bar is 10.2 m). A curve is a list of
`[flow, value]` points, in order of flow.

| Field | Meaning |
|-|-|
| `lift` | The head that's needed with no flow. |
| `friction` | The curve of head lost in the main, without the lift. It follows the square of the flow between and beyond its points, so one is enough. |
| `standby` | How many pumps in service must stay off. |
| `demands` | The flows to answer for, which are answered in this order. |
| `deadband` | How far the demand has to come back before a controller switches back. It's optional, has to be above 0, and is rounded up to a whole step. |
| `delay` | How many rows the controller waits before it changes stage. It's an optional whole number from 0 up, and above 0 it needs a `deadband`. |
| `pumps` | The pumps, each with the fields below. |
| `name` | What to call the pump. |
| `head` | Its pressure curve at 100% speed. It has to fall, so leave out any points before a hump. |
| `efficiency` | Its efficiency curve at 100% speed, in percent. Include motor and drive losses to get electrical power. |
| `min_flow` | The least that it may deliver, at any speed. |
| `speed` | Its range in percent, such as `{"min": 60, "max": 100}`. Leave it out for a fixed-speed pump. |
| `out_of_service` | Set this to `true` to keep the pump out of every plan. |

Pump curves are drawn smoothly through their points, scaled for speed by the affinity laws, and
never extended past their ends. The liquid is water.

## A sequence for a controller
A controller that followed the staging table would start and stop pumps whenever the demand wavered
around a switchover. Give the file a `deadband`, and two more sections follow the report, which is
otherwise the same. This command shows just those, for the same station with `"deadband": 20`:

    tmp/pumpstage examples/controller.json | sed -n '/^Controller sequence/,$p'

```
Controller sequence, with a deadband of 20.0 m³/h

Stage   From  Up to       Delivered           Power  Pumps and their speeds
        m³/h   m³/h            m³/h              kW  %
    1    0.1  102.8   25.0 to 102.8   4.00 to 12.08  Jockey 76.22 to 96.07
    2   82.8  244.2   82.8 to 244.2   9.78 to 27.66  North 74.01 to 94.92
    3  224.2  293.7  225.5 to 293.7  25.38 to 33.92  Jockey 79.55 to 99.97, South 100.00
    4  273.7  411.8  273.7 to 411.8  31.80 to 51.84  North 77.81 to 100.00, South 100.00
    5  391.8  466.1  391.8 to 466.1  48.99 to 63.18  Jockey 89.57 to 100.00, North 89.50 to 100.00, South 100.00
    6  446.1  491.6  446.1 to 491.6  59.89 to 69.05  North 90.19 to 99.99, South 100.00, East 100.00

The controller, following the demands

Demand  Stage  Delivered  Power  Pumps and their speeds
  m³/h              m³/h     kW  %
   160      2      160.0  16.56  North 82.09
   201      2      201.0  21.16  North 87.91
   228      2      228.0  24.96  North 92.18
   240      2      240.0  26.93  North 94.20
   230      2      230.0  25.27  North 92.51
   245      3      245.0  26.84  Jockey 83.37, South 100.00
   225      3      225.5  25.38  Jockey 79.55, South 100.00
     0      1        0.0   0.00  (none)
   330      4      330.0  37.92  North 84.92, South 100.00

Pump starts: 5, against 11 with the cheapest plans
Average power: 22.78 kW, against 22.60 kW with the cheapest plans
```

The sequence drops the stages that are narrower than the deadband, and makes the rest overlap by it.
The controller moves up when the demand is above its stage's "Up to", and down when it's below its
"From". It takes the demands as a log, starting in stage 1 with every pump off. Each row counts
equally in the average, so log the flows at even intervals.

One odd reading can still cause a change of stage. With a `delay`, the controller keeps its stage
for that many consecutive rows that are outside it on the same side, and moves at the next. This is
the same sequence with `"delay": 1`:

    tmp/pumpstage examples/delay.json | sed -n '/^The controller/,$p'

```
The controller, following the demands

Demand  Stage  Delivered  Power  Pumps and their speeds
  m³/h              m³/h     kW  %
   160      2      160.0  16.56  North 82.09
    60      2       70.0   9.05  North 73.08
   160      2      160.0  16.56  North 82.09
   250      2      250.0  28.70  North 95.93
   240      2      240.0  26.93  North 94.20
   250      2      250.0  28.70  North 95.93
   250      3      250.0  27.41  Jockey 84.60, South 100.00
   330      4      330.0  37.92  North 84.92, South 100.00
   160      4      265.1  31.16  North 76.99, South 100.00

Pump starts: 4, against 6 with the cheapest plans
Average power: 24.78 kW, against 22.54 kW with the cheapest plans
Rows that waited: 4, with a delay of 1
```

The first row never waits, and nor does a demand of 0. Nor does a demand that the stage's pumps
can't meet, such as the 330 above. So a high reading can still start a pump, where a real timer
would have left the station short for a while. [NOTES.md](NOTES.md) has the finer rules.

## Limits
- **A pump that's smaller than one step gets no stage,** so the controller runs a larger one in its
  place. In one station with steps of 10 m³/h, it took 540 kW for a demand of 2 m³/h that the jockey
  pump meets with 0.243 kW.
- **A wider deadband can give both more starts and more power,** so try several. For the example
  station and the 96 demands `250 + round(150 * sin(2πi / 96))`, a deadband of 120 gives 2 starts
  and 29.77 kW. One of 150 gives 3 starts and 38.81 kW.
- **The search can miss something very narrow.** It may miss a dip in power that spans under a
  thousandth of the flow, or a range of flows that spans under a millionth or only grazes the pumps'
  limits. A demand may then get a dearer plan or none, or be listed as not firm, and the table may
  disagree with it. The single flow at which fixed-speed pumps settle isn't missed.
- **Every wiggle in a curve is taken as real,** so noisy readings make for many narrow stages.
- **The time doubles with each pump.** Five adjustable pumps take under a second, and twelve take a
  minute or two. Equal pumps take several times as long, and five pumps whose curves have a hundred
  points take 10 to 20 seconds.
- **A log's time grows with its different flows,** so round its readings. In the example, a year of
  readings by the minute takes under a second and about 170 MB in whole m³/h, but takes minutes if
  they all differ.

## What's proved, checked and tested
A *combination* is a set of pumps, and a *plan* gives their speeds for a flow. The proofs cover runs
that finish, from after the file is read to before the report is turned into text. To repeat them
and the tests, run `stet prove --thorough` and `stet test --thorough --scripts`.

**This is proved about the demands and the staging table:**
- Every allowed combination is tried. None has a pump that's out of service, or leaves too few off.
- Every demand is answered, in order. Its plan is within 0.01% of the least power among those found,
  and no other within that 0.01% has fewer pumps.
- A demand goes unmet only if no combination found a plan for it, and never if it's above 0 and
  within the capacity found. If a demand above 0 is met, so is every smaller one.
- The stages start at the first step, have no gap or overlap, and don't stop a whole step short of
  that capacity. At every step, the stage's pumps have a checked plan that wins by the same rule as
  a demand's, though against plans that may have been found for lower flows.
- Every speed in the report, including the controller's, belongs to a checked plan with the chosen
  pumps. Its flow and power are within 0.5% of the chosen plan's.

**This is proved about firm flows:**
- A met demand is found firm exactly when every loss leaves a combination with a plan for it. That
  plan has been checked, though its speeds aren't rounded. This covers losing fewer pumps too.
- Every step is firm up to the one that's found as the firm capacity. The loss that's named leaves
  no plan for the table's next step, if there is one.

**This is proved about the controller:**
- The sequence starts and ends where the staging table does. Each "From" but the first is a whole
  deadband under the "Up to" below it, and the deadband is never rounded down.
- A stage's pumps have a checked plan for any flow up to its "Up to".
- Before they overlap, only the last stage can be narrower than the deadband. It's then the only
  stage, or no plan was found for the pumps below to meet its top flow.
- Each demand up to the table's top flow has a row, and the others are counted. A row runs all its
  stage's pumps and delivers the demand, even as it waits. A demand of 0 runs none.
- If one demand moves the controller into a stage and another moves it back out the way it came, the
  two differ by more than the deadband.
- A row waits exactly when the rules above say so, where "can't meet" means that no plan was found.
  Any other clears the count, and ends in the nearest stage that it isn't outside. The controller is
  never left outside its stage, on one side, for more consecutive rows than the delay.

**This is checked on every plan, even one that loses,** by code that shares only the reading of the
curves with the search:
- Each pump is at or above its minimum flow, and within its speed range.
- To one part in a million, the flows add up to at least the demand, each pump is on its curves at
  the head that the main needs, and the powers are right.

Rounded speeds get the same check, and a flow within a billionth of a limit counts as on it. If no
rounding passes, the plan's own speeds are printed in full.

**This is only tested:**
- The search finds each combination's cheapest speeds and its whole range of flows, and so the true
  capacity. On generated stations of up to four pumps, a separate model may not beat it by 0.05%.
- The check refuses a wrong plan, the curves are read rightly, and the station settles where it's
  said to.
- The steps are evenly spaced, rising flows, and the first is within the capacity. So it rests on a
  test that a station which meets a demand above 0 has stages.
- A demand on a step gets its stage's pumps, and the right one of two equal plans or losses wins.
- No higher step is firm after one that isn't.
- Only narrow stages are dropped, the right neighbors take their flows, and each "Up to" rises as
  far as it should. A separate model checks this, and the controller's stages and waits.
- The controller's plan is its pumps' cheapest, its starts, averages and waits add up, and a delay
  changes no other section.
- A repeated flow costs little more than printing its rows, and gets the right ones.
- The file is read rightly, and the exit code and the report's text are right. The tests read that
  text back, and set the model to every speed in it.
