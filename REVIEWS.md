# Reviews

## 2027-01-08, of 5471467
One bug, which is about time. I found no wrong value outside the gaps that README.md and NOTES.md name.

### What I tried
- 3,000 mixes of white noise and drifts with pasts, cut into chunks and resumed at random. All matched the formula to the last bit.
- Measured Allan deviations against exact fractions, predicted ones and a fit's scores against 120 digits, a sensor fit's scores against a search of my own, and pink's floor for 5 to 40 octaves. All agreed.
- 7,500 fits of ramps, steps, spikes, patterns and rounded readings, from 2 values up and from 1e-320 to 1e300, and both fits on six recordings of ten million values. None panicked or was wrongly refused.
- A save cut at every length, damaged at every byte, doubled, or of the other kind. All were refused.
- Extreme spans and orders, seasons of up to 20,000, and README's first example in a new project.

### Bug: a long season's predicted Allan deviation takes minutes, where a longer span takes seconds
The input is a daily season in readings that come once a minute:

```stet
day = noise.autoregression(1.0, List.filled(1439, 0.0) + [0.9])
noise.predicted_allan_deviation([day], 1_048_576)
```

It should take a few seconds, since the same part does at longer spans. In a built program it took:

| Last coefficient | Span | Time |
|-|-|-|
| 0.9 | 1,048,576 | 102 s |
| 0.9 | 2,073,600 | 103 s |
| 0.9 | 2,073,601 | 1.7 s |
| 0.9 | 2^40 | 2.1 s |
| 0.9 | each power of two up to 2^20, as for a plot | 220 s in all |
| 0.99 | 2,073,600 | 229 s |
| 0.99 | 2,073,601 | 1.6 s |

The answers on both sides of the jump agree. README.md warns that the time can grow with the cube of the order, but these times show that the answer doesn't need that.

### Known gaps, for the owner to decide
1. **A smoothed season that never fades can pass as stable, and then starts near ten billion with no warning.** Take `[5.7986, -14.00968, 18.051919, -13.08370495, 5.05737219125, -0.81450625]`. As written, that's exactly the undamped `[1.9986, -1]`, about a week of hours, smoothed four times by 0.95. `autoregression` accepts it. With a shock of 1 and seed 1, `drift` starts at 9,967,133,081, where one from zeros starts at 0.43. README.md names that much. What's new is that `drift` also refuses it a past, with `:bad_past`, so this season can't carry on from a recording. Should it count as unstable, as a smoothed random walk does?
2. **Prices can't carry on under their own fit.** For a random walk of 600 prices, `drift(fitted.shock, fitted.coefficients, past: prices)` fails with `:bad_past`, since the fit is stable. So does `[0.3333, 0.3333, 0.3333]`, while `[0.1, 0.2, 0.7]` is accepted. This is the open question in NOTES.md. The refusal is plain, but it stops an obvious way to do what the ticket opens with.
3. **A fit's `shock` and `coefficients` may not rebuild its noise.** Fit 52 weeks of `[5, 6, 6, 7, 9, 2, 1]`. `autoregression` refuses them, as NOTES.md allows. But `drift` accepts them, and with seed 1 its first 30 values stay under 2e-7, where those of `fitted.part` reach 2.4. Should README.md warn to keep the `part`, and not the numbers?

The other gaps that I tried fail plainly, and only on far-fetched input: `[2, -1]` from `[1e308, 1e308]`, an overflow in a half-made value, and stable noise that's refused once it's smoothed seven times by 0.99.
