# Pump Staging Table

A command that chooses which pumps to run, and how fast, to deliver each required flow with the
least electricity.

    stet build -o tmp/pumpstage
    tmp/pumpstage examples/riverside.json

```
Staging table, with 1 pump on standby

Stage   From  Up to       Delivered           Power  Pumps and their speeds
        m³/h   m³/h            m³/h              kW  %
    1    0.1   92.8    25.0 to 92.8   4.00 to 10.41  Jockey 76.22 to 92.50
    2   92.9  199.5   92.9 to 199.5  10.41 to 20.97  North 74.85 to 87.69
    3  199.6  203.0           203.1           20.97  South 100.00
    4  203.1  234.2  203.1 to 234.2  21.42 to 25.95  North 88.23 to 93.21
    5  234.3  290.0  234.3 to 290.0  25.96 to 33.14  Jockey 80.99 to 98.40, South 100.00
    6  290.1  411.8  290.1 to 411.8  33.15 to 51.84  North 79.62 to 100.00, South 100.00
    7  411.9  466.1  411.9 to 466.1  52.45 to 63.18  Jockey 90.70 to 100.00, North 92.93 to 100.00, South 100.00
    8  466.2  491.6  466.2 to 491.6  63.69 to 69.05  North 94.22 to 99.99, South 100.00, East 100.00

Firm capacity: 401.7 m³/h, without North
Demands that are met but not firm: 420 m³/h

Demands

Demand  Delivered   Head  Power  Pump     Speed   Flow  Efficiency  Power
  m³/h       m³/h      m     kW               %   m³/h           %     kW
    20       25.0  28.03   4.00  Jockey   76.22   25.0        47.8   4.00
    80       80.0  28.34   8.70  Jockey   88.32   80.0        71.0   8.70
   160      160.0  29.34  16.56  North    82.09  160.0        77.2  16.56
   240      240.0  30.94  26.39  Jockey   82.21   41.3        62.7   5.56
                                 South   100.00  198.7        80.4  20.83
   330      330.0  33.37  37.92  North    84.92  146.0        75.8  17.50
                                 South   100.00  184.0        81.9  20.42
   420      420.0  36.55  53.92  Jockey   92.03   59.1        67.9   8.67
                                 North    93.85  197.6        77.8  25.28
                                 South   100.00  163.2        81.4  19.96

Demands that can't be met

520 m³/h: the allowed combinations reach only 491.6 m³/h
```

The station switches over after each "Up to" flow. What's delivered, the power and the speeds are
given for a stage's two ends, and needn't change evenly between them, so list a flow as a demand to
get its speeds. In both tables, "Delivered" is above the flow that's asked for when the pumps can't
go that low, or when more takes less power.

The standby is only a count, so the pumps that are left off may be too small to stand in. A flow is
*firm* if it can still be met whichever pumps in service fail together, up to that count, with all
the others free to run. "Firm capacity" is the highest step of the table that's firm, or a firm
demand if that's more, and it names the loss that leaves the fewest steps. A demand that isn't firm
is still met. With no standby, or no stages, neither line is printed. To get the speeds for after a
loss, mark those pumps out of service and set `standby` to 0.

Set the speeds just as they're printed. One has more than two decimal places when no hundredth was
found that's safe and close enough, which is mostly at the very end of a stage. The other figures
are for the speeds before rounding, and the station's flow and power are within 0.5% of them.

The exit code is 0 if every demand is met, 1 if some can't be, 2 for a bad file or command line,
and 3 if the output couldn't be written. A file name of `-` reads standard input.

## The station file
It's JSON, and [examples/riverside.json](examples/riverside.json) is one to copy. Flows are in m³/h
and pressures in metres of head (1 bar is 10.2 m). A curve is a list of `[flow, value]` points, in
order of flow.

| Field | Meaning |
|-|-|
| `lift` | The head that's needed with no flow. |
| `friction` | Head lost in the main, without the lift. It follows the square of the flow between and beyond the points, so one is enough. |
| `standby` | How many pumps in service must stay off. |
| `demands` | The flows to answer for. |
| `pumps` | The pumps, each with the fields below. |
| `name` | What to call the pump. |
| `head` | Its pressure curve at 100% speed. It has to fall, so leave out any points before a hump. |
| `efficiency` | Its efficiency curve at 100% speed, in percent. Include motor and drive losses, if the power is to be electrical. |
| `min_flow` | The least it may deliver, at any speed. |
| `speed` | `{"min": 60, "max": 100}`, in percent. Leave it out for a fixed-speed pump. |
| `out_of_service` | `true` to keep the pump out of every plan. Optional. |

Pump curves are drawn smoothly through their points, scaled for speed by the affinity laws, and
never extended past their ends. The liquid is water. Every wiggle in a curve is taken as real, so
noisy readings make for many narrow stages.

Every combination is tried, so the time doubles with each pump. Five adjustable pumps take under a
second, and twelve take a minute or two. Equal pumps take several times as long, since they tie. So
do curves with many points: five pumps with a hundred points each take 10 to 20 seconds.

## What's proved, checked and tested
The search for a combination's speeds isn't proved. Each plan that it finds is checked as the
program runs, and the choice among those plans is proved. The proofs cover runs that finish.

**Proved:**
- Every combination that the operator allows is tried. None that's tried has a pump that's out of
  service, or leaves fewer pumps in service off than the standby count.
- A demand's plan is one of those found for the combinations. It's within 0.01% of the least power
  among them, and no other within that 0.01% has fewer pumps.
- A demand goes unmet only if no combination found a plan for it, and never if it's above 0 and
  within the capacity that the search found. Every demand is answered, in the file's order.
- The stages start at the table's first step, follow one another with no gap or overlap, and don't
  stop a whole step short of that capacity.
- At every step of a stage, its pumps have a checked plan for that flow, which wins by the same rule
  as a demand's. But each combination's plan may have been found for a lower flow. So the table
  agrees with the demands as long as the search never finds more flow to be cheaper, which is only
  tested.
- Every speed in the report, for a demand or for either end of a stage, belongs to a plan that
  passed the check below, with the chosen pumps, and with a flow and power within 0.5% of the chosen
  plan's.
- Every loss is tried, and each is of as many pumps in service as the standby count.
- A met demand is found firm exactly when every loss leaves a combination that has a plan for it.
- Every step is firm up to the one that's found as the firm capacity. If the table has a next step,
  the loss that's named leaves no combination with a plan for it.
- Whichever pumps in service are lost, up to the standby count, a firm flow has a plan without them
  that passed the check below. That plan's speeds aren't rounded.

**Checked on every plan that a combination offers, even one that loses,** by code apart from the
search. The program stops before it prints anything if this fails:
- Each pump is at or above its minimum flow, and within its speed range.
- To one part in a million, the flows add up to at least the demand, and each pump is on its curve
  at the head that the main needs.
- To one part in a million, each pump's efficiency is its curve's, its power follows from its flow,
  head and efficiency, and the powers add up.

Rounded speeds get the same check, at the flows where the station settles with them. A flow within
a billionth of a limit counts as on it. A rounding that fails is passed over, and if all do, the
plan's own speeds are printed in full. The check shares the reading of the curves with the search.

**Only tested:**
- That the search finds each combination's cheapest speeds and its whole range of flows, and so the
  true capacity, before or after a loss. It's compared with a separate model on generated stations
  of up to four pumps, where no setting of the pumps may beat it by 0.05%. On pairs of pumps with
  many noisy readings, neither another share of the flow nor a higher flow may beat it by that much.
- That the check refuses a wrong plan, the reading of the curves, and where the station settles.
- That the table agrees with the demands, and which of two tied combinations of one size wins.
- That no higher step is firm after one that isn't, and which of two equally bad losses is named.
  These are compared with planning the station afresh after each loss.
- Reading the file, the size of the table's step, the exit code, and turning the report into text.
  That includes the "Delivered" columns, and printing a firm demand in place of the firm capacity.
  The tests read the printed text back, and set the model to every speed in it.

The search samples the curves, more finely where they bend or have close points. It can still miss a
narrow range of flows, or a dip in power that's narrower than about a thousandth of the flow. A
demand may then get a dearer plan or none, or be listed as not firm, and the table may disagree with
it.
