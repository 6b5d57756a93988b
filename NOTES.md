# Notes

## Open questions about the spec
- **May a recorded correlation move by more than 1e-12 where the old one was that far off?** Past a `last_lag` of 500, they're within about 1e-15 of the exact ones. The old sums lost more on a long, repeating recording: 5e-13 on a million values, and 2e-12 on ten million. There the exact ones are given, since rule 6 asks for my recording's own.

## Rules that must always hold
1. The same random input gives me the same values, to the last bit, however I cut it into chunks and wherever I save and resume.
2. The stable parts are settled from the first value, so I never have to throw away a warm-up. If my draws aren't normal, that goes for the mean and the covariances.
3. Coefficients that would blow up, or that add up to 1 as I wrote them, are refused, unless I declared that part as drift.
4. Pink noise has the same power in each of its octaves.
5. A fit takes the lowest score among orders up to half my recording's length, or up to my maximum if that's less. On a tie, it takes the shorter order.
6. Every usable recording gets a fit with finite scores, whose noise stays settled. The correlations that it reports are those of my recording, and of that noise, at every lag.
7. I'm never handed an infinity or a NaN as noise, and a call that fails leaves my stream as it was.
8. `draws_needed(count)` draws give me just `count` values.
9. A seed gives the very same values as in earlier versions, and a save from one goes on with the very values that it would have given.
10. At every span, the predicted Allan deviation is that of the noise that the parts really make, from their first value on.
11. Every usable recording gets a sensor fit with finite scores, whose fitted deviations are the prediction for the parts that it hands me.
12. A sensor fit gives each mix its lowest score, to within 0.001. It takes the mix with the lowest, and the earlier one on a tie.
13. An Allan deviation or a size that's too large to hold fails as an overflow.
14. A drift that starts from my past follows its formula from the first value.
15. Where I give no past, every part gives the values that it did before there were pasts. With my own draws, one may differ by at most 1e-100 times the part's deviation times my largest draw.

## Other rules
- The parts take turns at one sequence of random numbers, so adding or reordering parts changes the values of the others.
- Stable parts with the same count of coefficients make their values at about the same speed. An earlier version's save does too, and keeps even its faintest partial correlations.
- A size or a shock of 0 is allowed, and gives a silent part. An empty list of parts is refused.
- A drift that starts from zeros, or from my past, takes its first step before its first value.
- `drift` checks its shock, then that its coefficients are finite, then that its past is, and last whether the past can be used. The index in `:not_finite` counts from the start of the list that's at fault.
- A drift's step overflows if one of its terms does. So `[2, -1]` can't carry on from `[1e308, 1e308]`, though the answer would fit.
- `fit` refuses a recording that has fewer than 2 values, never varies or holds a value that isn't finite. It also refuses a `last_lag` that it's too short for.
- If the errors that an order would pair are all zeros, or only rounding, it has no partial correlation. It isn't scored, and no longer order is tried.
- A fit's `part` is always usable, even when its `coefficients` are so near the edge that `autoregression` would refuse them.
- A recorded correlation's last digits can depend on `last_lag`, but lag 0 is always exactly 1. Past lag 500, fitted correlations that have faded to about 1e-308 are reported as 0.
- A sensor fit's first span is bad if it's under 1. One that's too large makes the recording too short.
- A sensor fit reports the count of octaves that it tried, even if pink is left out, and doesn't round an odd one up.
- For a season, no span's predicted Allan deviation takes much longer than a longer span's does.
- An Allan deviation or a size that's too small to hold is rounded, perhaps to 0. A sensor fit's scores and largest gap are from before that rounding.

The owner has decided these:
- There's no hidden warm-up for draws that aren't normal. With draws of ±1, `autoregression(1.0, [0.999])` always starts near ±22.
- A chunk whose own values are finite succeeds, even if an overflow then blocks every later value.
- `next` has no largest count.
- "The same random input" is either the caller's own numbers (`Shaper`), or a seed (`Stream`).
- The score that chooses the order is BIC, or AIC on request.
- Coefficients also "blow up" if a disturbance would fade by less than one part in a billion at each step. That catches the likes of `[-0.7, 0.3]`, which are meant never to fade, but as floats are a hair inside the edge.
- Only `[1]` is the plain random walk. So `[1, 0]` gets no predicted Allan deviation, and nor does another unstable drift whose shock is 0.
- A drift with stable coefficients, such as `[0.999]`, can't start from a past, since it wouldn't be settled from its first value. Such a past is refused with `:bad_past`, unless it has no effect.
