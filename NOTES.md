# Notes

## Open questions about the spec
None.

## What must always hold
1. Every reading is counted exactly once: as binned, unsteady or out of range. Joining loses no reading and invents none, and a table's counts add up to the binned readings, with no bin listed twice.
2. A reading that's taken before the machine has settled never shapes the curve.
3. I'm never given an expected output for conditions beyond those that were observed, whether the curve was learned, joined or read from a save. That comes before keeping an older save's answers.
4. A comparison uses only bins with enough evidence on both sides, and tells me the share that it left out.
5. Once I've stated my sensors' noise, running the same machine under other conditions doesn't look like wear, in a comparison or a trend, within README.md's limits, and real wear at the same set point still shows.
6. A frozen curve never changes, and listing a curve never changes it.
7. A bin is listed as needing data exactly when it has too few readings to be used.
8. Curves are compared only if all their settings agree, on every axis and noise included, but for the rounding of edges.
9. Stating noise never changes an output. Nor does it get me an answer that was refused without it, or a smaller standard error for an estimate.
10. Every shortfall in a trend is measured over the same bins, at the same conditions, with the same weights.

## Other rules
These are the ones that neither SPEC.md nor README.md gives.

**Learning**
- A bin includes its lower edge, and the last bin of an axis includes its upper edge too.
- Even edges and centers are the decimals that a person would write, such as 0.7 and 0.15. A center is halfway between its edges, or is the lower one if there's no number between them.
- Edges and outputs lie from -1e100 to 1e100, so that their squares can be added up. A noise is finite and isn't negative. `min_readings` is at least 2 more than the number of axes, so that a bin's scatter can be measured.
- A finite condition that's off the grid doesn't start the wait again, unless it moved by more than its tolerance.
- After a step back in time, the first reading that reaches the time that was stepped back from starts the wait once more. Until then the clock is taken to have been reset, so a long enough stretch of late readings is judged by itself.
- A reading that's given twice counts twice toward `min_readings`, whether a log is fed in twice or a curve is joined twice.
- A value may pass its tolerance by 1e-15 of its size, so that a move from 40.1 to 40.2 is within 0.1. That doesn't cover the rounding of readings that were once 32-bit floats.
- A value is taken to hold until the next reading, so a jump is a transient even if readings are further apart than the settle time.

**What counts as observed**
- Nothing is interpolated between bins, even across the sliver between the last reading of one and the first of the next.
- A combination may lie outside the readings by a millionth of each condition's observed range, for rounding. A bin's own average conditions always count as observed.
- A combination that's over about four standard deviations from the readings' trend is refused, even with 100 readings at that very combination, if 4,900 others in the bin lie along a line.
- A bin's outline is thinned whenever it passes 48 readings for each axis, to at most 16 for each, or 32 if they gather at several set points. So a learner can stop answering at a bin's rim where it answered before. But a bin that has run at no more than 16 different combinations keeps them all, learned whole or joined.
- A thin bin is `too_few_readings`, in a row too, whether or not it has observed the conditions.
- A condition whose standard deviation in a bin is at most 1e-15 of its size has only varied by rounding, and no slope is fitted to it.

**Noise and standard errors**
- The standard deviation that marks one set point divides by the number of readings, and may be over twice the noise by 1e-9 of it, for rounding.
- Such a bin has had a spell if that condition's variance is over 1.25 times the noise's, and some reading is over two standard deviations from the average. The quarter of the noise is then multiplied by that ratio of variances, which is at most 4. The spell's own set point is still refused.
- The errors of flattened slopes are added up over conditions and bins as if they all went the same way, in an estimate, a shortfall or a rate. A shortfall also allows for the noise in each side's average conditions. In a rate, a flattening that's the same in every shortfall adds nothing, and noise never changes the rate itself.
- A bin that stayed at one set point in every condition, with no spell, shows no slope. So its estimates' standard errors don't widen, and nor does a shortfall's between two such bins.
- A standard error is the larger of two: one from the scatter of neighboring readings, and one from the differences between periods. So with only fresh noise, it's about a tenth too large.
- If a period is nearly alone in some part of a bin, the error that's assumed for it is at most the scatter of single readings. In a period that was saved with only its averages, every reading is taken to be at those.

**Comparing, joining and saving**
- Two curves' edges may differ by a millionth of the width of the baseline's bin, and still be compared.
- A bin that's left out is called thin on just the sides that have too few readings.
- If no bin can be compared, there's no shortfall, and the share left out is 1, even for a curve with no readings.
- Joining fails for an empty list, or if a count would pass 2^56, which is the most that a curve holds. It keeps thin bins, and a gap between two curves' readings in one bin is answered for.
- A saved average for a condition, overall or in a period, may be outside its bin's range by 1e-9 of that range plus 1e-15 of its size, for rounding.

**Trends**
- The limit on the share left out applies to each curve alone, so the trend can leave out more than that.
- If every curve is skipped, a trend has no bins. With no bins, no entry has a shortfall, and every share left out is 1, including the baseline's.
- A rate weights its shortfalls equally, and its Student's t is two-sided.
- A trend fails for an empty list, times that don't strictly rise, a limit or a share that isn't from 0 to 1, or settings that a comparison would refuse, and reports the first of those that applies. Curves that would be skipped are checked too. An index in a failure counts from 0, as a join's does.
