# Notes

## Open questions about the spec
None.

## Rules that must always hold
1. The same random input, whether it's a seed or my own draws, gives me the same values, to the last bit, however I cut it into chunks and wherever I save and resume.
2. A seed gives the very same values as in earlier versions, and a save from one goes on with the very values that it would have given. With my own draws, a new part's values may differ from an earlier version's by at most 1e-100 times the part's deviation times my largest draw.
3. The stable parts are settled from the first value, so I never have to throw away a warm-up. If my draws aren't normal, that goes for the mean and the covariances.
4. Coefficients that would blow up, or that add up to 1 as I wrote them, are refused, unless I declared that part as drift.
5. A drift that starts from my past follows its formula from the first value.
6. Pink noise has the same power in each of its octaves.
7. `draws_needed(count)` draws give me just `count` values.
8. I'm never handed an infinity or a NaN as noise. A value, an Allan deviation or a size that's too large to hold fails as an overflow, and a call that fails leaves my stream as it was.
9. At every span, the predicted Allan deviation is that of the noise that the parts really make, from their first value on.
10. Every usable recording gets a fit of either kind, with finite scores and a true report. For `fit`, the noise stays settled, and the correlations are those of my recording, and of that noise, at every lag. For a sensor fit, the fitted deviations are the prediction for the parts that it hands me.
11. Either kind of fit takes the lowest score, and the shorter order or the earlier mix on a tie. `fit` chooses among orders up to half my recording's length, or up to my maximum if that's less. A sensor fit gives each mix its lowest score, to within 0.001.

## Other rules
- The parts take turns at one sequence of random numbers, so adding or reordering parts changes the values of the others.
- A size or a shock of 0 is allowed, and gives a silent part.
- A drift that starts from zeros, or from my past, takes its first step before its first value.
- `drift` checks its shock, then that its coefficients are finite, then that its past is, and last whether the past can be used. The index in `:not_finite` counts from the start of the list that's at fault.
- A drift's step overflows if one of its terms does. So `[2, -1]` can't carry on from `[1e308, 1e308]`, though the answer would fit.
- A recording is too short for `fit` unless it has at least 2 values, and more than `last_lag`.
- If the errors that an order would pair are all zeros, or only rounding, it has no partial correlation. It isn't scored, and no longer order is tried.
- A recorded correlation's last digits can depend on `last_lag`, but lag 0 is always exactly 1. With a `last_lag` over 500, they're within about 1e-15 of the exact ones. With a shorter one, a repeating recording of ten million values can be off by about 2e-12.
- Past lag 500, fitted correlations that have faded to about 1e-308 are reported as 0.
- A sensor fit's first span is bad if it's under 1. One that's too large makes the recording too short.
- A sensor fit reports the count of octaves that it tried, even if pink is left out, and doesn't round an odd one up.
- An Allan deviation or a size that's too small to hold is rounded, perhaps to 0. A sensor fit's scores and largest gap are from before that rounding.
