# Notes

## Open questions about the spec
None.

## What must always hold
1. Every reading is counted exactly once: as binned, unsteady or out of range. Joining loses no reading and invents none, and a table's counts add up to the binned readings, with no bin listed twice.
2. A reading that's taken before the machine has settled never shapes the curve.
3. I'm never given an expected output for conditions beyond those that were observed, whether the curve was learned, joined or read from a save. That comes before keeping an older save's answers.
4. A comparison uses only bins with enough evidence on both sides, and tells me the share that it left out.
5. Once I've stated my sensors' noise, running the same machine under other conditions doesn't look like wear, in a comparison or a trend, within README.md's limits, and real wear at the same set point still shows.
6. A frozen curve never changes, and listing a curve never changes it.
7. A bin is listed as needing data exactly when it has too few readings to be used.
8. Curves are compared only if all their settings agree, on every axis and noise included, but for the rounding of edges.
9. Stating noise never changes an output. Nor does it get me an answer that was refused without it, or a smaller standard error for an estimate.
10. Every shortfall in a trend is measured over the same bins, at the same conditions, with the same weights.

## Other rules
- The user says whether a higher or a lower output is better, and a positive shortfall always means worse.
- "The same mix" is the later curve's by default, which says what was really lost. The baseline's can be chosen, and a trend always uses it.
- Conditions are observed more finely than a bin. A bin from 40 to 50 that has only seen 41 to 43 says nothing about 49. With several conditions, the combination has to be a weighted average of the bin's readings, and within about four standard deviations of their trend.
- Within one bin, a gap between readings isn't beyond them. Readings at 41 and 49 answer for 45. Likewise readings along (0 to 9.8, 0) and (0, 0 to 9.8) answer for (4, 4), but not for (5, 5) or (9, 9).
- A rare way of running that's off the trend is refused, even with 100 readings at that very combination, if 4,900 others in the bin lie along a line.
- A curve with several conditions that was saved before bins had outlines is read, but only answers in the middle of each bin, where its statistics show that it's among the readings.
- A bin includes its lower edge. The last bin of an axis includes its upper edge too. `Axis.even` gives the decimals that a person would write, such as 0.7 and not 0.7000000000000001.
- A reading that's both out of range and unsteady is counted as out of range.
- A reading with a NaN, an infinity or an output outside its range is out of range, and starts the wait again. A finite condition that's off the grid doesn't, unless it moved by more than its tolerance.
- A reading that's older than the one before starts the wait again. So does the first one after it that reaches the time that was stepped back from. Until then the clock is taken to have been reset, so a long enough stretch of late readings is judged by itself.
- Readings with the same time are separate readings, so a log that's fed in twice counts twice toward `min_readings`.
- A value may pass its tolerance by 1e-15 of its size, so that a move from 40.1 to 40.2 is within 0.1. That doesn't cover the rounding of readings that were once 32-bit floats.
- A value is taken to hold until the next reading, so a jump is a transient even if readings are further apart than the settle time.
- Edges and outputs lie from -1e100 to 1e100, so that their squares can be added up. `min_readings` is at least 2 more than the number of axes, so that a bin's scatter can be measured.
- Nothing is interpolated between bins, even across the sliver between the last reading of one and the first of the next.
- A combination may lie outside the readings by a millionth of each condition's observed range, so that rounding doesn't refuse readings that lie along a line.
- A bin's outline is thinned whenever it passes 48 readings for each axis, to at most 16 for each, or 32 if they gather at several set points. So a learner can stop answering at a bin's rim where it answered before. But a bin that has run at no more than 16 different combinations answers at each, learned whole or joined, unless that one is off the trend or the stated noise rules it out. A few set points that wobble slightly are answered too, within README.md's limits. A bin's own average conditions always count as observed.
- A condition whose standard deviation in a bin is at most 1e-15 of its size has only varied by rounding, and no slope is fitted to it.
- An axis's noise is 0 unless it's stated, as it is in a curve that was saved before axes had one. One that's negative or isn't finite makes the axis invalid.
- If a noisy condition's standard deviation among a bin's readings is at most twice its noise, the bin has seen one set point. It then answers only within a quarter of the noise of its average for that condition. Elsewhere it's `not_observed`, or `different_conditions` in a comparison. That standard deviation divides by the number of readings, and may be over by 1e-9 of the noise, for rounding.
- Such a bin has had a spell elsewhere if that condition's variance is over 1.25 times the noise's, and some reading is over two standard deviations from the average. The quarter of the noise is then multiplied by that ratio of variances, which is at most 4. That reaches the usual set point if the spells were up to 15% of the readings. The spell's own set point is still refused.
- Noise widens standard errors by the error that a flattened slope could make. Those errors are added up over conditions and bins as if they all went the same way. A shortfall's also allows for the noise in each side's average conditions.
- A bin that stayed at one set point in every condition, with no spell elsewhere, shows no slope. So its estimates' standard errors don't widen, and nor does a shortfall's between two such bins.
- A mix weights each bin by its number of readings, and not by time. A bin is compared at its average conditions in that mix, and is left out if the other curve hasn't observed those.
- A standard error is the larger of two: one from the scatter of neighboring readings, and one from the differences between periods. So with only fresh noise, it's about a tenth too large.
- A period's errors count by how far they move the output at the conditions that are asked about, so a rarer set point is only as certain as its own visits make it. If a period is nearly alone in some part of a bin, its error there can't be seen. It's taken to be like the bin's other lasting errors, and adds at most the scatter of single readings.
- If no bin can be compared, there's no shortfall, and the share left out is 1, even for a curve with no readings.
- A saved curve is refused if its counts, shape or ranges don't agree, or if a bin's average for a condition, overall or in a period, is outside the range that the bin has seen. For rounding, it may be outside by 1e-9 of that range plus 1e-15 of its size. A save has no checksum, so any other changed digit in a statistic isn't noticed.
- A resumed learner waits for the machine to settle, as a new one does.
- Curves are joined only if their settings are exactly equal, edges included, since a reading on an edge could belong to either bin. Joining also fails for an empty list, or if a count would pass 2^56, which is the most that a curve holds.
- A joined curve answers as one learner that had binned all the readings would, but for rounding, its standard errors and a busy bin's rim. Thin bins are kept, a curve that's given twice counts twice, and a gap between two curves' readings in one bin is answered for.
- A joined curve's standard errors cover lasting errors about as well as that learner's, including differences between the curves. Readings that were saved without periods count as one period. In a period that was saved with only its averages, every reading is taken to be at those.
- A trend skips a curve if nothing is compared, or if the share of the baseline's binned readings left out is over the limit. A share that equals the limit isn't over it.
- A trend's bins are those compared for every curve that isn't skipped, and there are none if all are skipped. The limit applies to each curve alone, so the trend can leave out more than that.
- A skipped curve has no shortfall, and its share left out is 1. With no bins, that goes for every curve, and the baseline's share is 1 too.
- A rate needs three shortfalls, and weights them equally. The verdict is `unclear` unless the rate is further from zero than Student's t (two-sided, 95%) times its standard error, and the line moves, from the first shortfall to the last, by more than a share of the expected output's size. That share is 0.001 unless I choose another, and never counts as less than 1e-9, for rounding.
- A rate's standard error comes from the shortfalls' scatter, and is widened by the rate that flattened slopes could cause. That's added up over conditions and bins as if they all went the same way. A flattening that's the same in every shortfall adds nothing. Noise never changes the rate itself.
- A trend fails for an empty list, times that don't strictly rise, a limit or a share that isn't from 0 to 1, or settings that a comparison would refuse, and reports the first of those that applies. Curves that would be skipped are checked too. A failure about one curve gives its index in the list, from 0, as a join's does.
- A table has a row for each bin with a reading, in the grid's order. A row gives only what `expected` does at the bin's center, with the same refusals and the same allowance for noise, so a full bin can have no output. A thin bin is `too_few_readings`, whether or not its center was observed.
- A center is halfway between its edges, as the decimal that a person would write. So from 0.1 to 0.2 it's 0.15, and readings at 0.15 have observed it. If there's no number between two edges, it's the lower one.
