# Reviews

## 2027-01-07, at 005b200
One bug, which is slowness on a long log. No wrong answer or panic was found, outside the gaps that
README.md already names.

### Tried
- 4,000 generated stations of up to four pumps, about 3,000 of them with stages, against a model
  written for this review. They had noisy, flat and short curves, uneven friction, no lift, narrow
  speed ranges, equal pumps and very unequal ones. The model was set to the printed speeds (every
  stage's, and a sample of the rows'), and looked for cheaper plans, for unmet demands that could be
  met, and for a higher capacity or firm capacity. It also replayed the controller's stages, waits
  and starts.
- The 23 given cases, which all match.
- Files that are empty, cut short, doubled, in UTF-16 or reached through a link, and the report
  piped back in. Repeated and misspelt fields, odd pump names, and the edges of `standby`,
  `deadband`, `delay` and the demands. A full disk.
- Up to ten equal pumps, and logs of up to a year.

### Bug: a log of ordinary length takes minutes
**Input.** `examples/riverside.json` with `"deadband": 20`, `"delay": 3`, and a year of readings, one
a minute, in whole m³/h. Demand `i` is `round(250 + 150 * sin(2πi / 1440))`, for 525,600 rows.

**Right answer.** The same report in seconds. README.md invites a log as the demands, and gives the
time by the pumps alone: "Five adjustable pumps take under a second". This log has only 301
different flows, and a file that lists each once takes 0.2 s.

**What it did.** It took 141 s, and printed nothing until the end.

More pumps need less of a log. Take the nine-pump station in `test/run.sh`, with `"delay": 3` and one
week of `round(600 + 400 * sin(2πi / 1440))`, which is 10,080 rows. That took 219 s. Its 585
different flows take 17 s, and no demands take 7 s.

### For the owner to decide
README.md or NOTES.md already names the first three.

1. **A delay doesn't hide a high odd reading that the running pumps can't meet.** Give the example
   `"deadband": 20`, `"delay": 5` and the demands `[160, 280, 160]`. The controller moves to stage 3
   at once, starts two pumps, and then *waits* there, at 25.38 kW in place of 16.56. A real timer
   would start neither, so the starts and power may not be what your controller would give. This
   departs from the ticket, and is the open question in NOTES.md.
2. **The search can miss a narrow range of flows, and then calls a demand unmet that can be met.**
   This file gives "140 m³/h: no allowed combination can run" and no stages, yet it meets 150 with
   both pumps, which would serve for 140 too. With a `max` of 100 or 96, both demands are met. The
   station was tuned to do this, and no generated one did.

       {"lift": 0, "friction": [[100, 10], [200, 80]], "standby": 0, "demands": [140, 150], "pumps": [
         {"name": "A", "min_flow": 20, "speed": {"min": 30, "max": 99},
          "head": [[0, 150], [200, 100]], "efficiency": [[0, 0], [200, 75]]},
         {"name": "B", "min_flow": 5, "head": [[0, 187.1], [30, 8.4]], "efficiency": [[0, 0], [30, 70]]}]}

   It also missed a made-up peak of efficiency 0.02 m³/h wide, and found one 0.1 wide.
3. **The controller's section doesn't say that it passed over a demand.** With a deadband, the
   example's log `[160, 491.65, 520, 160]` gives two rows and one start, though 491.65 is met. So
   the peaks of a log drop out of the starts and both averages.
4. **A demand between two steps can get pumps that neither step has,** where NOTES.md says that it
   gets either neighbor's. Two generated stations did so, each where a fixed-speed pump tied with an
   adjustable twin for less than a step. The power was the same, so only the wording is off.

## 2027-01-07, a second review, at 400d885
One small new bug, in how a small pump's power is printed. No panic or wrong choice of pumps was
found, outside the gaps that README.md names. The code is as it was at the first review, and its
bug is still there: the year's log took 210 s and 734 MB.

### Tried
- 800 generated stations of five to seven pumps and 6,000 of two or three, about 4,400 of them with
  stages, against a new model. Their pumps ran from about 0.1 to 10,000 m³/h, with speeds from 0 to
  120%. The model was set to every printed speed. At 240 demands each, it looked for plans 0.1%
  cheaper, the controller's too, and for flows wrongly called unmet or not firm.
- 422 stations with every step of the table as a demand, which always got its stage's pumps. They
  were run again with the pumps shuffled and the broken ones left out, and afresh after each loss.
  For 234, the controller sequence was rebuilt from NOTES.md, and matched to within two steps.
- 8,000 stations with extreme values: nearly level head curves, cliffs in any curve, a lift or a
  minimum flow exactly on a listed point, and the least and largest speeds and deadbands. One got a
  dearer plan, at a made-up spike of efficiency, which is the search's known gap.
- Times for up to eight equal pumps, curves read to a whole percent, 5,000 friction points, 60 broken
  pumps, and 38 of 40 on standby. The slowest took 72 s, for six equal pumps with a hundred points
  each. README.md warns of both.
- A byte order mark, CRLF, Latin-1, nulls, numbers too large or small for a float, one station
  inside another, deep nesting, a pipe or a folder as the file, and closed input and output.

### Bug: a jockey pump's power is printed 18% too low
**Input.** A small pump beside a large one, in a station that peaks at over 100 kW:

    {"lift": 28, "friction": [[900, 8]], "standby": 0, "demands": [2], "pumps": [
      {"name": "Jockey", "min_flow": 1, "speed": {"min": 60, "max": 100},
       "head": [[0, 52], [5, 40], [7.5, 25]], "efficiency": [[0, 0], [2.5, 62], [5, 70], [7.5, 60]]},
      {"name": "Main", "min_flow": 200, "speed": {"min": 60, "max": 100},
       "head": [[0, 52], [800, 40], [1200, 25]], "efficiency": [[0, 0], [800, 78], [1200, 60]]}]}

**Right answer.** About 0.244 kW, which is what the station takes at the printed speed of 76.44.
README.md says of the printed figures that "the station's flow and power are within 0.5% of them".
With Main out of service, the same plan is printed as 0.2435 kW.

**What it did.** It printed 0.2 kW. The pump and its speed are right, so this only misleads someone
who costs the low flows from the report.

### For the owner to decide
1. **A pump that's smaller than one step gets no stage of its own.** In the file above, multiply
   Main's flows and the friction's flow by 15, and add `"deadband": 100`. The step is then 10 m³/h,
   and the table's only stage is Main, from 540.3 kW. The Demands table meets 2 m³/h with Jockey, at
   0.2 kW, while the controller runs Main for it and delivers 3,000. README.md allows that a demand
   between steps may get other pumps, but doesn't say that the power can differ this much. It takes
   a station over a thousand times the size of the pump.
2. **A wide deadband can make both the starts and the power worse.** Give the example the 96 demands
   `250 + round(150 * sin(2πi / 96))`. A deadband of 120 gives 2 starts and 29.77 kW. One of 150
   gives 3 starts and 38.81 kW, since the two-pump stage is dropped and three pumps take its flows.
   This follows the rules in NOTES.md.
