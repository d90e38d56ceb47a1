# Pump Staging Table

A command that chooses which pumps to run, and how fast, to deliver each required flow with the
least electricity.

    stet build -o tmp/pumpstage
    tmp/pumpstage examples/riverside.json

```
Staging table, with 1 pump on standby

Stage   From  Up to       Delivered           Power  Pumps and their speeds
        m³/h   m³/h            m³/h              kW  %
    1    0.1   92.8    25.0 to 92.8   4.00 to 10.41  Jockey 76.22 to 92.50
    2   92.9  199.5   92.9 to 199.5  10.41 to 20.97  North 74.85 to 87.69
    3  199.6  203.0           203.1           20.97  South 100.00
    4  203.1  234.2  203.1 to 234.2  21.42 to 25.95  North 88.23 to 93.21
    5  234.3  290.0  234.3 to 290.0  25.96 to 33.14  Jockey 80.99 to 98.40, South 100.00
    6  290.1  411.8  290.1 to 411.8  33.15 to 51.84  North 79.62 to 100.00, South 100.00
    7  411.9  466.1  411.9 to 466.1  52.45 to 63.18  Jockey 90.70 to 100.00, North 92.93 to 100.00, South 100.00
    8  466.2  491.6  466.2 to 491.6  63.69 to 69.05  North 94.22 to 99.99, South 100.00, East 100.00

Firm capacity: 401.7 m³/h, without North
Demands that are met but not firm: 420 m³/h

Demands

Demand  Delivered   Head  Power  Pump     Speed   Flow  Efficiency  Power
  m³/h       m³/h      m     kW               %   m³/h           %     kW
    20       25.0  28.03   4.00  Jockey   76.22   25.0        47.8   4.00
    80       80.0  28.34   8.70  Jockey   88.32   80.0        71.0   8.70
   160      160.0  29.34  16.56  North    82.09  160.0        77.2  16.56
   240      240.0  30.94  26.39  Jockey   82.21   41.3        62.7   5.56
                                 South   100.00  198.7        80.4  20.83
   330      330.0  33.37  37.92  North    84.92  146.0        75.8  17.50
                                 South   100.00  184.0        81.9  20.42
   420      420.0  36.55  53.92  Jockey   92.03   59.1        67.9   8.67
                                 North    93.85  197.6        77.8  25.28
                                 South   100.00  163.2        81.4  19.96

Demands that can't be met

520 m³/h: the allowed combinations reach only 491.6 m³/h
```

The station switches over after each "Up to" flow. What's delivered, the power and the speeds are
given for a stage's two ends, and needn't change evenly between them, so list a flow as a demand to
get its speeds. In both tables, "Delivered" is above the flow that's asked for when the pumps can't
go that low, or when more takes less power.

The standby is only a count, so the pumps that are left off may be too small to stand in. A flow is
*firm* if it can still be met whichever pumps in service fail together, up to that count, with all
the others free to run. "Firm capacity" is the highest step of the table that's firm, or a firm
demand if that's more, and it names the loss that leaves the fewest steps. A demand that isn't firm
is still met. With no standby, or no stages, neither line is printed. To get the speeds for after a
loss, mark those pumps out of service and set `standby` to 0.

Set the speeds just as they're printed. One has more than two decimal places when no hundredth was
found that's safe and close enough, which is mostly at the very end of a stage. The other figures
are for the speeds before rounding, and the station's flow and power are within 0.5% of them. Powers
and what's delivered are printed with at least three significant digits, which may add about another
0.5%.

The exit code is 0 if every demand is met, 1 if some can't be, 2 for a bad file or command line,
and 3 if the output couldn't be written. A file name of `-` reads standard input.

## A sequence for a controller
A controller that followed the staging table would start and stop pumps whenever the demand wavered
around a switchover. Give the file a `deadband`, and two sections follow the report, which is
otherwise the same. This is the example with `"deadband": 20`, and other demands:

```
Controller sequence, with a deadband of 20.0 m³/h

Stage   From  Up to       Delivered           Power  Pumps and their speeds
        m³/h   m³/h            m³/h              kW  %
    1    0.1  102.8   25.0 to 102.8   4.00 to 12.08  Jockey 76.22 to 96.07
    2   82.8  244.2   82.8 to 244.2   9.78 to 27.66  North 74.01 to 94.92
    3  224.2  293.7  225.5 to 293.7  25.38 to 33.92  Jockey 79.55 to 99.97, South 100.00
    4  273.7  411.8  273.7 to 411.8  31.80 to 51.84  North 77.81 to 100.00, South 100.00
    5  391.8  466.1  391.8 to 466.1  48.99 to 63.18  Jockey 89.57 to 100.00, North 89.50 to 100.00, South 100.00
    6  446.1  491.6  446.1 to 491.6  59.89 to 69.05  North 90.19 to 99.99, South 100.00, East 100.00

The controller, following the demands

Demand  Stage  Delivered  Power  Pumps and their speeds
  m³/h              m³/h     kW  %
   160      2      160.0  16.56  North 82.09
   201      2      201.0  21.16  North 87.91
   228      2      228.0  24.96  North 92.18
   240      2      240.0  26.93  North 94.20
   230      2      230.0  25.27  North 92.51
   245      3      245.0  26.84  Jockey 83.37, South 100.00
   225      3      225.5  25.38  Jockey 79.55, South 100.00
     0      1        0.0   0.00  (none)
   330      4      330.0  37.92  North 84.92, South 100.00

Pump starts: 5, against 11 with the cheapest plans
Average power: 22.78 kW, against 22.60 kW with the cheapest plans
```

The sequence drops the stages that are narrower than the deadband, and makes the rest overlap by it.
A narrow last stage stays if the pumps below can't meet its flows. [NOTES.md](NOTES.md) has the
exact rules. The controller moves up when the demand is above its stage's "Up to", and down when
it's below its "From". A stage runs all its pumps, so its plan may take more power than the one in
the Demands table.

The second section takes the demands as a log, in the file's order, starting in stage 1 with every
pump off. Each demand counts equally in the average, so log the flows at even intervals. A demand
that's above the staging table's top flow, met or not, has no row and is left out of the starts and
the averages. A line just before "Pump starts" then says how many there were:

    Demands passed over: 2, above 491.6 m³/h

### Waiting before a change
One odd reading makes the controller change stage, and change back a row later. With a `delay`, it
keeps its stage for that many consecutive rows that are outside it on the same side, and moves at
the next. Only the second section changes. This is the same sequence with `"delay": 1`:

```
Demand  Stage  Delivered  Power  Pumps and their speeds
  m³/h              m³/h     kW  %
   160      2      160.0  16.56  North 82.09
    60      2       70.0   9.05  North 73.08
   160      2      160.0  16.56  North 82.09
   250      2      250.0  28.70  North 95.93
   240      2      240.0  26.93  North 94.20
   250      2      250.0  28.70  North 95.93
   250      3      250.0  27.41  Jockey 84.60, South 100.00
   330      4      330.0  37.92  North 84.92, South 100.00
   160      4      265.1  31.16  North 76.99, South 100.00

Pump starts: 4, against 6 with the cheapest plans
Average power: 24.78 kW, against 22.54 kW with the cheapest plans
Rows that waited: 4, with a delay of 1
```

The first row never waits, and nor does a demand of 0. **Nor does a demand that the stage's pumps
can't meet,** such as the 330 above, since every row has to deliver its demand. So a high reading
can still start a pump, where a real timer would have left the station short for a while.

## The station file
It's JSON, and [examples/riverside.json](examples/riverside.json) is one to copy. Flows are in m³/h
and pressures in metres of head (1 bar is 10.2 m). A curve is a list of `[flow, value]` points, in
order of flow.

| Field | Meaning |
|-|-|
| `lift` | The head that's needed with no flow. |
| `friction` | Head lost in the main, without the lift. It follows the square of the flow between and beyond the points, so one is enough. |
| `standby` | How many pumps in service must stay off. |
| `demands` | The flows to answer for. |
| `deadband` | How far the demand has to come back before a controller switches back. It's above 0, and is rounded up to the table's step. Optional. |
| `delay` | How many rows the controller waits before it changes stage. It's a whole number from 0 up, and above 0 it needs a `deadband`. Optional. |
| `pumps` | The pumps, each with the fields below. |
| `name` | What to call the pump. |
| `head` | Its pressure curve at 100% speed. It has to fall, so leave out any points before a hump. |
| `efficiency` | Its efficiency curve at 100% speed, in percent. Include motor and drive losses, if the power is to be electrical. |
| `min_flow` | The least it may deliver, at any speed. |
| `speed` | `{"min": 60, "max": 100}`, in percent. Leave it out for a fixed-speed pump. |
| `out_of_service` | `true` to keep the pump out of every plan. Optional. |

Pump curves are drawn smoothly through their points, scaled for speed by the affinity laws, and
never extended past their ends. The liquid is water. Every wiggle in a curve is taken as real, so
noisy readings make for many narrow stages.

Every combination is tried, so the time doubles with each pump. Five adjustable pumps take under a
second, and twelve take a minute or two. Equal pumps take several times as long, since they tie. So
do curves with many points: five pumps with a hundred points each take 10 to 20 seconds.

With a log, the time grows with the number of *different* flows. Each takes about 0.4 ms in the
example, and 25 ms with nine adjustable pumps. A row that repeats a flow only adds its printing,
which is about a microsecond and 300 to 600 bytes of memory. So the example takes under a second for
a year of readings by the minute, in whole m³/h. Round a log's readings, since a year in which they
all differ takes minutes.

## What's proved, checked and tested
A *combination* is a set of pumps, and a *plan* gives their speeds for a flow. The search for each
combination's plan isn't proved. Each plan that it finds is checked as the program runs, and the
choice among those plans is proved. So it's only tested that no cheaper plan exists, and that an
unmet demand really can't be met.

The proofs cover runs that finish, from after the file is read to before the report is turned into
text. They count the tables' flows in *steps*, which are 0.1 m³/h in the example. That the steps are
evenly spaced, rising flows is only tested.

**Proved, about the demands and the staging table:**
- Every combination that the operator allows is tried. None that's tried has a pump that's out of
  service, or leaves fewer pumps in service off than the standby count.
- A demand's plan is one of those found for the combinations. It's within 0.01% of the least power
  among them, and no other within that 0.01% has fewer pumps.
- A demand goes unmet only if no combination found a plan for it, and never if it's above 0 and
  within the capacity that the search found. Every demand is answered, in the file's order.
- If a demand above 0 is met, so is every smaller one, whatever the search missed. The table then
  has stages. That rests on its first step being within the capacity, which is only tested.
- The staging table's stages start at its first step, follow one another with no gap or overlap, and
  don't stop a whole step short of that capacity.
- At every step, the stage's pumps have a checked plan, which wins by the same rule as a demand's.
  But the plans that are compared may have been found for lower flows, so it's only tested that a
  demand on that step gets the same pumps. A demand between two steps may get others.
- Every speed in the report, including the controller's, belongs to a plan that passed the check
  below. It has the chosen pumps, and a flow and power within 0.5% of the chosen plan's.

**Proved, about firm flows:**
- Every *loss* is tried, which is every way for as many pumps in service as the standby count to
  fail together.
- A met demand is found firm exactly when every loss leaves a combination that has a plan for it.
- Every step is firm up to the one that's found as the firm capacity. If the table has a next step,
  the loss that's named leaves no combination with a plan for it.
- Whichever pumps in service are lost, up to the standby count, a firm flow has a plan without them
  that passed the check below. That plan's speeds aren't rounded.

**Proved, about the controller:**
- The sequence starts and ends where the staging table does. Each "From" but the first is a whole
  deadband under the "Up to" below it, and the deadband is never rounded down.
- For any flow up to its "Up to", a stage's pumps have a plan that delivers at least that much, and
  that passed the check below. So it keeps their limits, and leaves the standby pumps off.
- Before they overlap, only the last stage can be narrower than the deadband. It's then the only
  stage, or no plan was found for the pumps below to meet its top flow. That the wider stages are
  all kept is only tested.
- The controller has a row for each demand up to the table's top flow, in order, and counts all the
  others as passed over. Each row, even one that waits, runs all its stage's pumps and delivers at
  least the demand. A demand of 0 runs none.
- If one demand moves the controller into a stage and another moves it back out the way it came, the
  two differ by more than the deadband, whatever the delay.
- A row waits exactly when all of these hold:
  - Its demand is outside the stage, and isn't 0.
  - It isn't the first row.
  - Fewer rows than the delay have just waited on that side.
  - A plan is found for the stage's pumps to meet it.
- Any other row clears the count of waits, and ends in the nearest stage that it isn't outside.
- The controller is never left outside its stage, on one side, for more consecutive rows than the
  delay. With no delay, it's never left outside.

**Checked on every plan that a combination offers, even one that loses,** by code apart from the
search. The program stops before it prints anything if this fails:
- Each pump is at or above its minimum flow, and within its speed range.
- To one part in a million, the flows add up to at least the demand, and each pump is on its curve
  at the head that the main needs.
- To one part in a million, each pump's efficiency is its curve's, its power follows from its flow,
  head and efficiency, and the powers add up.

Rounded speeds get the same check, at the flows where the station settles with them. A flow within
a billionth of a limit counts as on it. A rounding that fails is passed over, and if all do, the
plan's own speeds are printed in full. The check shares the reading of the curves with the search.

**Only tested:**
- That the search finds each combination's cheapest speeds and its whole range of flows, and so the
  true capacity, before or after a loss. It's compared with a separate model on generated stations
  of up to four pumps, where no setting of the pumps may beat it by 0.05%. On pairs of pumps with
  many noisy readings, neither another share of the flow nor a higher flow may beat it by that much.
  On steep mains that are drawn to graze what two pumps deliver, it has to find the range.
- That the check refuses a wrong plan, the reading of the curves, and where the station settles.
- That the table agrees with the demands, and which of two tied combinations of one size wins.
- That no higher step is firm after one that isn't, and which of two equally bad losses is named.
  These are compared with planning the station afresh after each loss.
- That only narrow stages are dropped, which goes first, who takes its flows, and how far an "Up to"
  rises. These are compared with a separate model that goes a step at a time.
- That the controller's plan is its pumps' cheapest, the starts and averages, and the total of rows
  that waited. Its stages and waits are also compared with a separate model.
- That a delay changes no other section of the report.
- That a repeated flow costs little more than printing its rows, and that the lines which are
  repeated for it are its own. The proofs above cover its plans, though they're only solved once.
- Reading the file, the size of the table's step, the exit code, and turning the report into text.
  That includes the "Delivered" columns, each figure's digits, and printing a firm demand in place
  of the firm capacity. The tests read the printed text back, and set the model to every speed in
  it.

The search samples the curves, more finely where they bend or have close points, and where the main
comes close to what the pumps can deliver. It can still miss:
- A range of flows that's narrower than a millionth of the flow, or one where the pumps only come
  within a few billionths of their limits. That's where the main just touches the most or the least
  that they deliver. Pumps that settle at a single flow, as fixed-speed ones do, aren't missed.
- A dip in power that's narrower than about a thousandth of the flow.

A demand may then get a dearer plan or none, or be listed as not firm, and the table may disagree
with it.
