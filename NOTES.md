# Notes

## Rules that must always hold
1. No pump is told to run below its minimum flow or outside its speed range.
2. The standby pumps I asked for are always left off.
3. A pump that I marked out of service never appears. It never counts as a standby, as a help after
   a loss, or as one of those lost.
4. The pumps and speeds that I'm given really deliver the demand, at one shared outlet pressure.
5. No other choice would use less electricity, and a tie goes to fewer pumps. This is about the
   staging table and the Demands table. The controller gives up some power for fewer starts.
6. I'm told of every demand that can't be met, and of none that can. If a demand above 0 is met, so
   is every smaller one, and there are stages.
7. The staging table has no gaps, and agrees with the answer for each demand.
8. A flow that's called firm can be delivered, within every pump's limits, whichever pumps I lose,
   up to my standby count. I'm told of every met demand that isn't firm, and of none that is.
9. No power or flow above 0 is more than about 0.5% off through being rounded for printing. What a
   stage delivers is never shown as less than its "From" and "Up to", each at its own end.
10. The controller sequence covers every flow that the staging table does, and rules 1 to 4 hold for
    every flow from a stage's "From" to its "Up to".
11. Once the controller changes stage, it never moves the other way until the demand has come back
    by more than the deadband.
12. With a deadband and stages, each demand has a controller's row or is counted as passed over.
13. A delay changes only the section "The controller, following the demands", and a delay of 0
    changes nothing.

## Other rules
These are the ones that neither SPEC.md nor README.md gives.

### The file
- Pump names must differ by more than case or surrounding spaces.
- A pump that's out of service still needs valid data.
- Every number but the delay is 0, or from 0.000001 to 1,000,000,000. A deadband, a minimum flow, a
  top speed and a pump's head can't be 0, and their messages don't offer it.
- A standby count above the number of pumps in service is a bad file.
- A delay is read as the standby count is, and each message about it names `delay`.

### Plans and the staging table
- A demand means "at least this much, continuously", with no limit on the excess, and plans are
  compared in kW. Throttling, bypassing and cycling on and off aren't considered.
- A demand of 0 runs no pumps. It's met even where there are no stages, and it's firm.
- Standby is a count, and chooses no particular pump.
- A tie is within 0.01% of the least power. Between combinations with as many pumps, the one whose
  last pump is earlier in the file wins it.
- The table runs up to the capacity that the search found, or to a demand that's met above that.
- A demand between two steps may get pumps that neither step has.

### Printed figures
- Plans keep no margin from a limit, and speeds are set as finely as they're printed. That's in
  hundredths of a percent, rounded up where that's safe. Otherwise they're moved a little either
  way, or get more places, until they pass the check. Rules 1 and 4 are about these speeds. The
  other printed figures, and rule 5, are about the plan before it's rounded.
- Powers have the decimal places that give the table's last one four digits, and delivered flows and
  pumps' flows have the step's, but each has at least one. Any of these that's above 0, and either
  average, gets the fewest more that show three significant digits. No other figure gets more.
- A flow is never rounded to below its demand or its pump's minimum, which is printed in its place.
- A stage's "Delivered" is written at each end as it would be for a demand of that flow, or as one
  figure if both read the same.
- The reach given for an unmet demand is the table's top flow, or the largest met demand if that's
  more.

### Firm flows
- The firm capacity is the highest step that's firm, or 0 if none is, written as the table writes
  it. If a firm demand is larger, the largest is printed in its place.
- It names the pumps of the loss that leaves the fewest steps, in the file's order. Among equal
  losses, it's the one whose first pump is earliest in the file, then whose second is, and so on.
- Any demands that are met but not firm are on the next line, in the file's order and as the Demands
  table writes them. They still count as met, for the exit code too.
- With a standby of 0, or a table with no stages, neither line is printed.

### The controller sequence
- A table with no stages has neither of the controller's sections.
- A stage is *narrow* if its "Up to" is less than the deadband above its "From". The sequence starts
  from the staging table, drops the narrowest such stage that can be dropped, the lowest among
  equals, and repeats with the new widths until there's none:
  - An only stage stays.
  - The first stage's flows go to the stage above.
  - The last stage can be dropped only if the pumps of the stage below can meet all its flows, and
    they then take them.
  - If a stage's two neighbors have the same pumps, the three become one.
  - Otherwise the stage below takes its steps, going up, for as long as its pumps can meet the step
    and win it against the pumps of the stage above, by the usual rules for power and ties. The
    stage above takes the rest.
- The remaining stages are numbered afresh. Each "Up to" but the last rises by half the deadband,
  rounded down to a step, but never past the last step that its pumps can meet.

### Following the demands
- The controller never goes below stage 1, so that's where a demand of 0 takes it.
- A row that waits gives the stage that was kept, and that stage's plan for the demand. A row that's
  outside on the other side is the first of a new count.
- A demand above the table's top flow is *passed over*, even if it's met. It's left out of the
  starts and the averages, and neither counts toward the delay nor clears the count.
- If any are passed over, a line just before "Pump starts" counts them, repeats included, and gives
  the top flow as the table writes it. If all are, that line is all that the section has. With no
  demands, the section isn't printed.
- A *start* is a pump that runs in a row and didn't in the row before. The averages are of unrounded
  powers. Both are for the rows as they're shown, and are compared with the Demands table's plans
  for the same demands. If the search missed such a plan, the controller's counts on both sides.
- With a delay above 0, a section that has rows ends with how many waited, even if that's 0.
