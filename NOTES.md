# Notes

## Open questions about the spec
- **Is a shortfall less output, or worse performance?** A worn turbine gives less, but a worn pump draws more. The user says which way is better, and a positive shortfall always means worse.
- **Whose mix of conditions is "the same mix"?** The later curve's by default, which says what was really lost. The baseline's can be chosen, to follow a trend over several periods.
- **How finely are conditions "observed"?** More finely than a bin. A bin from 40 to 50 that has only seen 41 to 43 says nothing about 49. With several conditions, each must lie within the range that the bin has seen, and the combination within about four standard deviations of the readings' trend. That's looser than their exact outline, which a bin of fixed size can't keep.

## What must always hold
1. Every reading is counted exactly once: as binned, unsteady or out of range.
2. A reading that's taken before the machine has settled never shapes the curve.
3. I'm never given an expected output for conditions beyond those that were observed.
4. A comparison uses only bins with enough evidence on both sides, and tells me the share that it left out.
5. Running the same machine under other conditions doesn't look like wear, as long as my bins are narrow enough for its response to be nearly straight across each.
6. A frozen baseline never changes.
7. A bin is listed as needing data exactly when it has too few readings to be used.
