# Reviews

## 2027-01-09, at db220a4
One bug was found. Everything here was seen by calling the package from programs that aren't committed. Unless it says otherwise, there's one axis, flow, with edges of 40, 50 and 60, lower is better, the settle time is 0, and the pump draws exactly 0.2 kW for each unit of its true flow.

### Bug: a trend calls a healthy pump `worsening` when demand drifts, though the sensor's noise is stated
**Input.** The axis is `Axis.new("flow", [40.0, 50.0], 1.0, noise: 0.25)`. A curve at level `c` has 600 readings. For reading `i`, the true flow is `c + (i % 3 - 1)`, the output is 0.2 times that, and the meter reads 0.25 high if `i` is even and 0.25 low if it's odd. The baseline is at 45. Call `follow` with eight later curves, a week apart, at 45.1, 45.2, … 45.8.

**Right answer.** `:unclear`, since the pump never changed. Rule 5 in NOTES.md says that once the noise is stated, running under other conditions doesn't look like wear, and none of the limits under "Noisy sensors" in README.md applies. Nor is this the chance verdict that README.md warns of, since it comes every time, and the noise doesn't last from one curve to the next. The verdict does follow the formula in NOTES.md, so that formula and rule 5 disagree.

**What it did.** `:worsening`, at 0.000245 kW a day ± 2e-17, with nothing left out. Yet each of the eight shortfalls is within one of its own standard errors of zero, from 0.0017 ± 0.0034 to 0.0137 ± 0.0141.
- With demand falling by 0.1 a week, it says `:improving`. It still does if the pump really wears by 0.001 kW a week, which it rightly calls `:worsening` when demand is level.
- It happens with random noise and many bins too. The axis had ten bins from 30 to 80 and a tolerance of 1.5, and the settle time was 1m. Each week had a reading every 10 s, and a new flow every 10 minutes, with a standard deviation of 3. The average flow began at 52 and rose by 0.25 a week for 12 weeks. The meter's noise was 0.25, and the output's 0.05. The healthy pump was `:worsening` in 600 runs of 600. With level demand it was in 19, and with an exact meter in 18.

### Known gaps that could hurt a user, for the owner to decide
- **A bend looks like certain wear, or hides it.** The draw is flow³ / 10,000. A baseline that ran at 41 and 49, against the same pump at 45, gives a shortfall of -0.216 kW ± 3e-16, which is 2.3%. Nothing in the result shows that the baseline never ran near 45.
- **A set point on an edge shows false wear.** With a stated noise of 0.25 and 4,000 readings a side, a healthy pump that moved from 50 to 50.1 is 0.020 kW ± 0.0005 worse, with nothing left out. Round set points and round edges are a likely pair. Away from an edge, a move from 45 to 45.05 gives 0.010 ± 0.0005.
- **Effects that cancel show false wear.** Flow and head were equal in the baseline, each with a stated noise of 0.25, and the draw is 9 + 0.2 × (flow − head). With the flow 0.5 higher, the healthy pump is 0.100 kW ± 0.001 worse.
- **A lasting error leaves a standard error far too small.** With one visit of 1,000 readings, and an error of 0.1 that outlasts it, the truth was within two standard errors in 19 runs of 200.
- **A low `min_readings` does too.** The truth was within two standard errors 75% of the time with 3 readings, and 90% with 5. README.md says 19 times in 20, which held from 10 readings on.
- **A table can have no outputs.** 1,000 readings at 42 and 1,000 at 57 give two `:not_observed` rows. That's the open question in NOTES.md. Putting a noisy set point at the center doesn't always help: with 30 readings, `expected` refused the set point itself 17% of the time, though README.md says that it still answers there. With 100 it was 2%.
- **A changed digit in a save isn't noticed.** With a bin's average output changed from 9 to 8, the save opens, and the unchanged pump is 1 kW ± 0.33 worse.
- **A log that's fed in twice counts as new evidence.** With a settle time of 1m, 26 readings 10 s apart give `:too_few_readings`. The same 26 again give 39 binned readings and an answer.
- **`needs()` takes memory without limit on a vast grid.** On six axes of 100 bins, which `rows()` lists at once, it had taken 3.6 GB when it was stopped after 4 s. `needs(includes_empty: false)` answers at once, but only a comment in curve.stet mentioned it.

### Tried, and found right
- Known planes with one to six conditions, on lattices full of ties, at scales from 1e-6 to 1e6 and far from zero. Each was learned whole, and also in pieces that were saved, joined and saved again. Outputs, counts and comparisons were right, and each row equaled `expected` at its center.
- 16,000 set points on decimal centers, each of which got its output.
- Standard errors of up to two years of daily curves, with up to 200 bins and an error for each day, joined at once, in stages and as a running total. They matched one learner's.
- Trends with level demand or an exact meter, which gave a false verdict in about 5% of runs with one bin, and 7% with ten.
- A noisy set point with a few stray readings.
- Saves with infinite tolerances, the shortest and longest durations, an odd axis name, a final newline, an unknown field, and the same text twice. Times 15,000 years either side of 1970.
- A million readings with up to three conditions, and fewer with 8 and 16. Learning, listing, joining, comparing and saving each took under half a second.

## 2027-01-09, a second review, at 3253875
One more bug was found. The code hasn't changed since the first review, so its bug and its gaps still stand. Everything here was seen from a separate project that added the package with `stet add`. Unless it says otherwise, there's one axis, flow, with edges of 40 and 50 and no stated noise, lower is better, the settle time is 0, and the pump draws 0.2 kW for each unit of its true flow.

### Bug: with lasting errors, standard errors are far too small away from a bin's average, so a healthy pump looks worn
**Input.** A curve learns 256 visits, numbered from 0, of 128 readings each. Every 16th visit, starting with the first, is at a flow of 48, and the rest are at 42. The output is 0.4 too high throughout visits 0, 32, 64, …, and 0.4 too low throughout visits 16, 48, 80, …. On top of that, all readings are 0.1 high and 0.1 low by turns. Call `expected([48.0])`.

**Right answer.** 9.6 with a standard error of about 0.103, which is 0.4 / √15, since all that's known about 48 is 16 visits that were each off by 0.4. The package gives just that for the same readings if there's also an edge at 45. README.md says that the standard error allows for errors that last many readings, and then covers the truth about 9 times in 10. Neither of its exceptions applies: an error lasts a sixteenth of a period, and the bin has 256 visits. That's how this differs from the first review's gap, which had one visit.

**What it did.** 9.6 ± 0.0065, which is 16 times too certain.

It happens with random errors too, and learning for longer doesn't help. Each visit had 100 readings and its own normal error of 0.1, and each reading had another of 0.1. The baseline was at 48 on every tenth visit, and otherwise at 42. The later curve had as many visits, all at 48, and the pump never changed. In 500 runs:

| Edges | Visits | Truth within two standard errors, at 48 | In the table's row, at 45 | Shortfall over two standard errors from 0 | Over four |
|-|-|-|-|-|-|
| 40, 50 | 300 | 50% | 77% | 37% | 8% |
| 40, 50 | 3,000 | 46% | 75% | 42% | 10% |
| 40, 45, 50 | 300 | 95% | no such row | 5% | 0% |

With the baseline's visits spread evenly over the bin, the figure at 48 was 81%. With only fresh noise, or only lasting errors, it was over 90% in every layout that was tried.

### Known gaps that could hurt a user, for the owner to decide
- **Coming back to a bin "several times" isn't enough with several conditions.** With the random errors above, and each visit at random conditions and in its own period, the truth at the bin's average was within two standard errors 14% of the time with three conditions and four visits. It was 67% with six visits, and 86% with ten. With one condition it was 15% with two visits, and 76% with four.
- **A short spell nearby hides real wear at the usual set point.** The stated noise is 0.25, and the meter reads 0.25 high and low by turns. A baseline has 400 readings at 47 and then 9,600 at 45. It says `:not_observed` at 45, and `needs()` is empty. Against a pump at 45 that draws 10% more, there's no shortfall, only `:different_conditions`. With 200 or 1,000 of the 10,000 at 47, or with no stated noise, the wear shows as 0.9 kW. This follows README.md's rule for one set point, but rule 5 in NOTES.md says that real wear at the same set point still shows.
- **With three conditions, a bin forgets set points that it ran at.** Each axis has edges of 40 and 50. A curve learns 200 readings at each of (49, 41, 45), (41, 41, 45), (45, 46, 44), (44, 42, 44) and (48, 47, 49), in that order. It says `:not_observed` at (44, 42, 44), and 10% wear there gives no shortfall. With only 20 readings at each, it answers, and the wear shows. Of 8 random set points in a bin, 13% were refused, and of 20, 34%. README.md says that a busy bin loses about a tenth, and that a comparison seldom notices.
- **A long trend can lose every bin by chance.** The pump runs at 45, 55 and 65, each in its own bin, with 100 readings a week at each and a stated noise of 0.25. It wears by 0.2% a week. Over 52 weeks the trend had no bins, and so no rate, in 74 runs of 200. Over 12 weeks it was 12, and with 400 readings a week it was none. With three noisy conditions, one comparison leaves out the same set point 70% of the time at 30 readings, where README.md gives one time in three.
- **A bend gives a trend a false verdict, even with an exact meter.** The draw is flow³ / 10,000, with a noise of 0.05, on ten bins from 30 to 80. Each week has 20,000 flows with a standard deviation of 3, whose average begins at 52 and rises by 0.25 a week for 12 weeks. The healthy pump got a verdict in 99 runs of 100, at an average rate of -0.00003 kW a day. With level demand, or with 25 bins, it got one in 6. A fix for the first review's bug that only allows for stated noise would leave this.

### Tried, and found right
- README.md's three programs, which print what it shows.
- 75,000 random steps of resuming, learning and joining, with one to three conditions, some of which varied only in their last digits. Every save opened, gave the same outputs, and went on learning exactly as the unsaved curve did. Nothing panicked.
- Two conditions that were scattered, on a lattice, constant, or along a line and rounded to 3 or 5 places or to 32-bit floats. Every reading's own conditions got the right output, learned whole or joined.
- 100,000 calls of `Axis.even` with decimal steps, and 20,000 odd durations in saves.
- A save cut short at every byte, or put inside other JSON, which is refused. One with a byte order mark, or with CR LF and indents, opens.
- A million bins, which took 1 to 4 s each to save, read, compare and join. `expected` took at most 10 ms with 24 noisy conditions full of ties.
