# Notes

## Open questions about the spec
- **Is more than the demand acceptable?** Fixed-speed pumps can't hit a flow exactly, and no pump
  can go under its minimum. We take a demand as "at least this much, continuously", and compare
  kilowatts. Throttling, bypassing and cycling on and off aren't considered. There's no limit on
  the excess, and only a demand's row shows it: a stage "from 0.1" may deliver 240 at the least.
- **Must a standby pump be able to replace a running one?** We only count them: any pumps in
  service will do, however small. So the table's top flow isn't the station's firm capacity.
- **Does the minimum flow fall with speed?** We hold it at the stated figure at every speed.
- **How close is a tie?** We say within 0.01% of the least power. The search is only tested to
  0.05%, and datasheets are far rougher, so a pump may be added for a saving that isn't real.
- **How finely can a drive's speed be set?** We assume as finely as we print. That's a hundredth of
  a percent, but more places where no hundredth is found that's safe. Plans keep no margin from a
  limit, so a drive with coarser steps could take a pump just past one.

## Rules that must always hold
1. No pump is told to run below its minimum flow or outside its speed range.
2. The standby pumps I asked for are always left off, and a broken pump doesn't count as one.
3. A pump that I marked out of service never appears.
4. The pumps and speeds that I'm given really deliver the demand, at one shared outlet pressure.
5. No other choice would use less electricity, and a tie goes to fewer pumps.
6. I'm told of every demand that can't be met, and of none that can.
7. The staging table has no gaps, and agrees with the answer for each demand.

## Other rules
- Pump names must differ by more than case or surrounding spaces.
- A pump that's out of service still needs valid data.
- Every number in the file is 0, or from 0.000001 to 1,000,000,000. The lift can't be negative.
- A standby count above the number of pumps in service is refused as a bad file.
- In a tie between combinations with as many pumps, the one whose last pump is earlier in the file
  wins.
- The staging table runs up to the station's capacity, whatever the demands. Its step is the fourth
  digit of that capacity, and a demand between two steps may get either neighbor's combination.
- Printed speeds are in hundredths of a percent, rounded up where that's safe. Otherwise they're
  moved a little either way, or get more places, until the station settles with every pump within
  its limits and its curves, the demand met, and the flow and power within 0.5% of the plan's.
  Rules 1 and 4 are about these speeds. The other printed figures, and rule 5, are about the plan
  before it's rounded.
- A printed flow is never rounded to below its demand or its pump's minimum, which is printed in its
  place. The reach given for an unmet demand is the table's top flow, or the largest demand that's
  met if that's more.
- Demands are answered in the file's order. A demand of 0 runs no pumps.
