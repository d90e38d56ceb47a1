# Reviews

## 2027-01-07, at 005b200
One bug, which is slowness on a long log. No wrong answer or panic was found, outside the gaps that
README.md already names.

### Tried
- 4,000 generated stations of up to four pumps, about 3,000 of them with stages, against a model
  written for this review. They had noisy, flat and short curves, uneven friction, no lift, narrow
  speed ranges, equal pumps and very unequal ones. The model was set to the printed speeds (every
  stage's, and a sample of the rows'), and looked for cheaper plans, for unmet demands that could be
  met, and for a higher capacity or firm capacity. It also replayed the controller's stages, waits
  and starts.
- The 23 given cases, which all match.
- Files that are empty, cut short, doubled, in UTF-16 or reached through a link, and the report
  piped back in. Repeated and misspelt fields, odd pump names, and the edges of `standby`,
  `deadband`, `delay` and the demands. A full disk.
- Up to ten equal pumps, and logs of up to a year.

### Bug: a log of ordinary length takes minutes
**Input.** `examples/riverside.json` with `"deadband": 20`, `"delay": 3`, and a year of readings, one
a minute, in whole m³/h. Demand `i` is `round(250 + 150 * sin(2πi / 1440))`, for 525,600 rows.

**Right answer.** The same report in seconds. README.md invites a log as the demands, and gives the
time by the pumps alone: "Five adjustable pumps take under a second". This log has only 301
different flows, and a file that lists each once takes 0.2 s.

**What it did.** It took 141 s, and printed nothing until the end.

More pumps need less of a log. Take the nine-pump station in `test/run.sh`, with `"delay": 3` and one
week of `round(600 + 400 * sin(2πi / 1440))`, which is 10,080 rows. That took 219 s. Its 585
different flows take 17 s, and no demands take 7 s.

### For the owner to decide
README.md or NOTES.md already names the first three.

1. **A delay doesn't hide a high odd reading that the running pumps can't meet.** Give the example
   `"deadband": 20`, `"delay": 5` and the demands `[160, 280, 160]`. The controller moves to stage 3
   at once, starts two pumps, and then *waits* there, at 25.38 kW in place of 16.56. A real timer
   would start neither, so the starts and power may not be what your controller would give. This
   departs from the ticket, and is the open question in NOTES.md.
2. **The search can miss a narrow range of flows, and then calls a demand unmet that can be met.**
   This file gives "140 m³/h: no allowed combination can run" and no stages, yet it meets 150 with
   both pumps, which would serve for 140 too. With a `max` of 100 or 96, both demands are met. The
   station was tuned to do this, and no generated one did.

       {"lift": 0, "friction": [[100, 10], [200, 80]], "standby": 0, "demands": [140, 150], "pumps": [
         {"name": "A", "min_flow": 20, "speed": {"min": 30, "max": 99},
          "head": [[0, 150], [200, 100]], "efficiency": [[0, 0], [200, 75]]},
         {"name": "B", "min_flow": 5, "head": [[0, 187.1], [30, 8.4]], "efficiency": [[0, 0], [30, 70]]}]}

   It also missed a made-up peak of efficiency 0.02 m³/h wide, and found one 0.1 wide.
3. **The controller's section doesn't say that it passed over a demand.** With a deadband, the
   example's log `[160, 491.65, 520, 160]` gives two rows and one start, though 491.65 is met. So
   the peaks of a log drop out of the starts and both averages.
4. **A demand between two steps can get pumps that neither step has,** where NOTES.md says that it
   gets either neighbor's. Two generated stations did so, each where a fixed-speed pump tied with an
   adjustable twin for less than a step. The power was the same, so only the wording is off.
