# Reviews

## 2027-01-08, of 5471467
One bug, which is about time. I found no wrong value outside the gaps that README.md and NOTES.md name.

### What I tried
- 3,000 mixes of white noise and drifts with pasts, cut into chunks and resumed at random. All matched the formula to the last bit.
- Measured Allan deviations against exact fractions, predicted ones and a fit's scores against 120 digits, a sensor fit's scores against a search of my own, and pink's floor for 5 to 40 octaves. All agreed.
- 7,500 fits of ramps, steps, spikes, patterns and rounded readings, from 2 values up and from 1e-320 to 1e300, and both fits on six recordings of ten million values. None panicked or was wrongly refused.
- A save cut at every length, damaged at every byte, doubled, or of the other kind. All were refused.
- Extreme spans and orders, seasons of up to 20,000, and README's first example in a new project.

### Bug: a long season's predicted Allan deviation takes minutes, where a longer span takes seconds
The input is a daily season in readings that come once a minute:

```stet
day = noise.autoregression(1.0, List.filled(1439, 0.0) + [0.9])
noise.predicted_allan_deviation([day], 1_048_576)
```

It should take a few seconds, since the same part does at longer spans. In a built program it took:

| Last coefficient | Span | Time |
|-|-|-|
| 0.9 | 1,048,576 | 102 s |
| 0.9 | 2,073,600 | 103 s |
| 0.9 | 2,073,601 | 1.7 s |
| 0.9 | 2^40 | 2.1 s |
| 0.9 | each power of two up to 2^20, as for a plot | 220 s in all |
| 0.99 | 2,073,600 | 229 s |
| 0.99 | 2,073,601 | 1.6 s |

The answers on both sides of the jump agree. README.md warns that the time can grow with the cube of the order, but these times show that the answer doesn't need that.

### Known gaps, for the owner to decide
1. **A smoothed season that never fades can pass as stable, and then starts near ten billion with no warning.** Take `[5.7986, -14.00968, 18.051919, -13.08370495, 5.05737219125, -0.81450625]`. As written, that's exactly the undamped `[1.9986, -1]`, about a week of hours, smoothed four times by 0.95. `autoregression` accepts it. With a shock of 1 and seed 1, `drift` starts at 9,967,133,081, where one from zeros starts at 0.43. README.md names that much. What's new is that `drift` also refuses it a past, with `:bad_past`, so this season can't carry on from a recording. Should it count as unstable, as a smoothed random walk does?
2. **Prices can't carry on under their own fit.** For a random walk of 600 prices, `drift(fitted.shock, fitted.coefficients, past: prices)` fails with `:bad_past`, since the fit is stable. So does `[0.3333, 0.3333, 0.3333]`, while `[0.1, 0.2, 0.7]` is accepted. This is the open question in NOTES.md. The refusal is plain, but it stops an obvious way to do what the ticket opens with.
3. **A fit's `shock` and `coefficients` may not rebuild its noise.** Fit 52 weeks of `[5, 6, 6, 7, 9, 2, 1]`. `autoregression` refuses them, as NOTES.md allows. But `drift` accepts them, and with seed 1 its first 30 values stay under 2e-7, where those of `fitted.part` reach 2.4. Should README.md warn to keep the `part`, and not the numbers?

The other gaps that I tried fail plainly, and only on far-fetched input: `[2, -1]` from `[1e308, 1e308]`, an overflow in a half-made value, and stable noise that's refused once it's smoothed seven times by 0.99.

## 2027-01-08, of e288206
A second look at the same code, where the review above didn't go. Two more bugs, both about time, and no wrong value.

### What I tried
- 2,600 Butterworth and Chebyshev filters (low-pass, high-pass and band-pass, with up to 40 coefficients) against 400 digits. Every verdict followed README's rule, and the 920 accepted ones had the right variance from their first value. The rule on sums refuses 21 stable ones, as README warns, such as an eighth-order low-pass at 0.003 of the sample rate.
- The first values from 20,000 neighboring seeds. They were settled, and uncorrelated with each other.
- 163,000 altered saves with their checksums put right. None panicked, hung or gave a value that isn't finite.
- The tests as JavaScript and as Wasm, with their pinned values and old saves. All passed.
- Both fits on 15 recordings with dropouts, warm-ups, hum, ringing and held readings, and sensor fits with pink nearly white or nearly a walk. None was refused or slow.
- Changing one argument and comparing times: `first_span`, `octaves`, `max_order`, `last_lag`, a season's length and its coefficients.

### Bug 1: a long season makes its values some 25 times slower if one coefficient is 0.6 and not 0.5
The input is a weekly season in readings that come once a minute, where each value also leans on the last one. It asks for 30 weeks:

```stet
week = noise.autoregression(1.0, [0.6] + List.filled(10_078, 0.0) + [0.9, -0.54])
var stream = noise.Stream([week], seed: 1)
values = stream.next(302_400)
```

That should take about 12 s, as it does with other coefficients of the same count. In a built program it took nearly five minutes:

| First coefficient | Last coefficient | Time of `next` |
|-|-|-|
| 0.5 | -0.45 | 12 s |
| 0.6 | -0.54 | 290 s |
| 0.9 | -0.81 | 124 s |
| 0.95 | -0.855 | 10 s |

On 10,000 values, each first coefficient that I tried from 0.51 to 0.8 was 25 to 32 times slower than 0.5. With a daily season of 1,440, 0.51 was five times slower. The slow values do follow their formula. These times are from an Intel Xeon, and README.md gives no warning.

### Bug 2: a fit takes minutes to report correlations at long lags
The input is a million values of `autoregression(1.0, [0.9])` from seed 1, with the correlations compared over half of the recording:

```stet
noise.fit(recording, last_lag: 500_000)
```

That took 189 s, where the same fit with the default `last_lag` took 0.24 s. It should take seconds: even plain Python got the same 500,001 recorded correlations, to within 3e-15, in 28 s. A `last_lag` of 100,000 took 35 s, and one of 10,000 on ten million values took 85 s. README.md says that a fit can be far off beyond its usual lags, which is a reason to ask for more, and its times for a fit don't mention `last_lag`.

### For the owner to decide
1. **A `max_order` near the recording's length finds a memory in white noise.** For 100 values of `white(1.0)` from seed 1, `fit(recording, max_order: 100)` takes order 99 with a shock of 0.027, where the default takes order 0. It went above order 33 for 157 of 200 seeds, and for all of them with `:aic`. That follows the stated score, but only a comment in the code warns of it. Should README.md, or should there be a cap?
2. **The imitation of a steady hum has a different loudness for each seed.** Fit 20,000 values of `sin(2 * pi * t / 20)`, whose deviation is 0.707. The `largest_gap` is 0.004, but 20,000 values of `fitted.part` have a deviation of 0.19 with seed 1, and from 0.04 to 1.62 over seeds 1 to 100. It's the same with 1% of noise added. The variance is right over all seeds, but README's "the recording's mean and variance" reads as if it were right for each. Should it say so?
3. **A sensor fit's `largest_gap` stays under 1 however much too loud the fit is.** The same hum gets a random walk whose Allan deviation is 2,860 times the recorded one at the longest span, and a gap of 0.9997. A fit that's half as loud as its recording would report 1. That's as README defines it. Should the gap be a share of the smaller of the two?
4. **A fitted part can't be stored by itself.** `bytes.encode(fitted.part)` doesn't compile for a caller, and a saved Stream can't be given a new seed. So keeping the `part` (item 3 of the review above) only works across runs by saving a Shaper, and bringing your own draws. Should a Part be savable?
5. **A daily season in readings that come once a second is slow to build.** `autoregression(1.0, List.filled(86_399, 0.0) + [0.9])` took 49 s, and then 0.3 ms a value. Should README.md give the cost of a long season?
