# Notes

## Rules that must always hold
1. No pump is told to run below its minimum flow or outside its speed range.
2. The standby pumps I asked for are always left off, and a broken pump doesn't count as one.
3. A pump that I marked out of service never appears.
4. The pumps and speeds that I'm given really deliver the demand, at one shared outlet pressure.
5. No other choice would use less electricity, and a tie goes to fewer pumps. This is about the
   staging table and the Demands table. The controller gives up some power for fewer starts.
6. I'm told of every demand that can't be met, and of none that can.
7. The staging table has no gaps, and agrees with the answer for each demand.
8. A flow that's called firm can be delivered, within every pump's limits, whichever pumps I lose,
   up to my standby count. A pump that's out of service never helps, and never counts as one of
   those lost.
9. I'm told of every met demand that isn't firm, and of none that is.
10. What a stage delivers is never shown as less than its "From" and "Up to" flows, each at its own
    end of the stage.
11. The controller sequence covers every flow that the staging table does. Each stage's pumps can
    deliver every flow from its "From" to its "Up to", within their limits, with my standby pumps
    off.
12. Once the controller changes stage, it never moves the other way until the demand has come back
    by more than the deadband.
13. A delay changes only the section "The controller, following the demands", and a delay of 0
    changes nothing.
14. If a report meets a demand above 0, it has stages, and meets every smaller demand too.
15. With a deadband and stages, each demand has a controller's row or is counted as passed over.
16. No power or flow above 0 is more than about 0.5% off through being rounded for printing.

## Other rules
- A demand means "at least this much, continuously", and plans are compared in kW. There's no limit
  on the excess. Throttling, bypassing and cycling on and off aren't considered.
- A minimum flow is the same at every speed.
- A tie is within 0.01% of the least power.
- Speeds are set as finely as they're printed, and plans keep no margin from a limit.
- Standby is a count, and chooses no particular pump.
- Pump names must differ by more than case or surrounding spaces.
- A pump that's out of service still needs valid data.
- Every number in the file but the delay is 0, or from 0.000001 to 1,000,000,000. The lift can't be
  negative. A message doesn't offer 0 for a deadband, a minimum flow, a top speed or a pump's head,
  which can never be 0.
- A standby count above the number of pumps in service is refused as a bad file.
- In a tie between combinations with as many pumps, the one whose last pump is earlier in the file
  wins.
- The staging table runs up to the station's capacity, whatever the demands. Its step is the fourth
  digit of that capacity, and a demand between two steps may get pumps that neither step has.
- If a demand is met above the capacity that the search found, the capacity rises to that demand.
- Printed speeds are in hundredths of a percent, rounded up where that's safe. Otherwise they're
  moved a little either way, or get more places, until the station settles with every pump within
  its limits and its curves, the demand met, and the flow and power within 0.5% of the plan's.
  Rules 1 and 4 are about these speeds. The other printed figures, and rule 5, are about the plan
  before it's rounded.
- Powers have the decimal places that give the table's last one four digits, and delivered flows and
  pumps' flows have the table's step's, but each has at least one. Any of these that's above 0, and
  either average, gets the fewest more with which its rounded figure shows three significant digits.
  Zeros, "From", "Up to" and all other figures get no more.
- A printed flow is never rounded to below its demand or its pump's minimum, which is printed in its
  place. The reach given for an unmet demand is the table's top flow, or the largest demand that's
  met if that's more.
- Demands are answered in the file's order. A demand of 0 runs no pumps, and is met even where there
  are no stages.
- A stage's "Delivered" is for its two ends, each written as it would be for a demand of that flow,
  or one figure if both read the same.
- A *loss* is as many pumps in service as the standby count, running or not, failing together. After
  one, any of the other pumps in service may run, none need stay off, and every other limit applies.
  A flow is *firm* if it can still be met after every possible loss. A demand of 0 is firm.
- The firm capacity is the highest of the table's steps that's firm, or 0 if none is, written as the
  table writes it. If a firm demand is larger, the largest is printed in its place.
- It names the pumps of the loss that leaves the fewest of the table's steps, in the file's order.
  Among losses that leave equally many, it's the one whose first pump is earliest in the file, then
  whose second is, and so on.
- Demands that are met but not firm are listed on the next line, if there are any, in the file's
  order and as the Demands table writes them. They still count as met, for the exit code too.
- With a standby of 0, or a table with no stages, neither of those two lines is printed.
- A deadband of 0 is a bad file. Any other is rounded up to a whole number of the table's steps. It
  only adds sections after the rest of the report, and adds none to a table with no stages.
- A stage is *narrow* if its "Up to" is less than the deadband above its "From". The controller
  sequence starts from the staging table, drops the narrowest stage that can be dropped, the lowest
  among equals, and repeats with the new widths until there's none:
  - An only stage stays.
  - The first stage's flows go to the stage above.
  - The last stage can be dropped only if the pumps of the stage below can meet all its flows, and
    they then take them.
  - If a stage's two neighbors have the same pumps, the three become one.
  - Otherwise the stage below takes its steps, going up, for as long as its pumps can meet the step
    and win it against the pumps of the stage above, by the usual rules for power and ties. The
    stage above takes the rest.
- The remaining stages are numbered afresh, and overlap. Each "Up to" but the last rises by half the
  deadband, rounded down to a step, but never past the last step that its pumps can meet. Each
  "From" but the first is the new "Up to" of the stage below, less the deadband.
- A stage of the sequence runs all its pumps, by their cheapest plan for at least the flow.
- The controller begins in stage 1 with every pump off, and takes the demands in the file's order.
  It moves up while the demand is above its stage's "Up to", and down while it's below its "From",
  but not below stage 1, unless it waits. So a demand of 0 takes it to stage 1, and runs no pumps.
- A delay is a whole number of rows from 0 up, read as the standby count is. Anything else is a bad
  file, and so is a delay above 0 with no deadband. Each of these messages names `delay`.
- A demand is *outside* the controller's stage if it would move the controller up or down. The
  controller *waits*, keeping its stage, for the first `delay` consecutive rows that are outside on
  the same side. At the next such row it moves, as far as that row's demand takes it.
  - A row that isn't outside clears the count, and so does any move. A row that's outside on the
    other side is the first of a new count.
  - The first row that's shown never waits, and nor does a demand of 0.
  - A demand that the stage's pumps can't meet never waits either, since every row must deliver its
    demand (rule 4). One that's above the stage's "Up to" does wait, if they can meet it.
  - A demand that's passed over neither counts nor clears the count.
- A row that waits gives the stage that was kept, and that stage's plan for the demand. The starts
  and the average power are for the rows as they're shown. With a delay above 0, the section ends
  with the number of rows that waited, even if that's 0.
- The controller passes over a demand above the table's top flow, even one that's met, and leaves it
  out of the starts and the averages. If there are any, the line just before "Pump starts" counts
  them, repeats included, and gives that top flow as the table writes it. If every demand is passed
  over, that line is all that the section has. With no demands, the section isn't printed.
- A *start* is a pump that runs in a row and didn't in the row before. The averages are of unrounded
  powers. Both are compared with the Demands table's plans for the same demands.
- If the search misses a demand that's within the table, the Demands table has no plan for it. The
  controller still meets it, and that plan counts on both sides of the comparison.
