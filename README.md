# noise
This Stet package makes random noise that has a memory. A real sensor, a price or a moving hand wanders, and each value stays near the ones before it, which independent random numbers don't imitate. You can use this noise to test a filter, to simulate a device, or to make an animation look alive.

You can describe the noise yourself, or give the package a recording and have it make more noise like that.

## Getting started
Add the package to your project with `stet add DIR local/noise`, where DIR is this folder. Then put this program in src/main.stet, and run it with `stet run src/main.stet`.

```stet
import local/noise

fn main() {
  // Make noise: a thermometer at 21 degrees, with a little hiss and a slow wander.
  parts = [noise.white(0.02), noise.autoregression(0.05, [0.9])]
  var thermometer = noise.Stream(parts, seed: 7, mean: 21.0)
  readings = thermometer.next(5000)
  Console.print("The readings begin {show(readings[..3])}.")

  // Fit a recording. It can be any list of evenly spaced values.
  fitted = noise.fit(readings)
  Console.print("The fit's coefficients are {show(fitted.coefficients)}.")
  Console.print("No correlation is off by more than {fitted.correlations.largest_gap.to_fixed(3)}.")

  // Make more noise like the recording.
  var imitation = noise.Stream([fitted.part], seed: 8, mean: fitted.mean)
  Console.print("The imitation begins {show(imitation.next(3))}.")
}

fn show(values: [F64]) -> Text { values.map(value => value.to_fixed(2)).join(", ") }
```

It prints this:

```text
The readings begin 21.02, 21.17, 21.06.
The fit's coefficients are 0.79, 0.10.
No correlation is off by more than 0.093.
The imitation begins 21.11, 21.24, 21.18.
```

### Making noise
You describe noise as a list of parts, whose values are added up. There are four kinds:

- **White noise** has no memory, so each value is a fresh one.
- **An autoregression** leans on its earlier values. In the example, each value is 0.9 times the last one, plus a random shock whose standard deviation is 0.05.
- **Pink noise** has the same power in each octave, so it wanders both quickly and slowly.
- **A drift** is allowed to wander off for good, as a random walk does.

A `Stream` turns the parts and a seed into values, and `next` gives you as many as you ask for. If you have random numbers of your own, use a `Shaper` instead. Either one can be saved as bytes and resumed later, and you get the same values however you cut them into chunks.

A stable part, which is any part but a drift that wanders off, is in its long-run state from its first value. So there's no warm-up to throw away.

### Fitting a recording
`fit` finds an autoregression that's like your recording, and chooses how many coefficients it needs. It also reports how closely their correlations match. A correlation says how alike two values are when they're some count of steps apart, and that count is called the lag. To make more noise like the recording, give the fit's `part` and `mean` to a Stream, as the example does.

For a sensor at rest, `fit_sensor` may suit you better, since it finds the sensor's white noise, pink noise and random walk. "Which fit to use" below compares the two.

**Keep a fit's `part`, and not just its `shock` and `coefficients`, which may not rebuild its noise.** For example, if you fit 52 repeats of `[5, 6, 6, 7, 9, 2, 1]`, `autoregression` refuses those numbers as unstable. With seed 1, the first 30 values of a `drift` that's made from them stay within 2e-7 of 0, while the `part` swings as far as 2.44. The way to store a part is to save a Shaper:

```stet
saved = noise.Shaper([fitted.part], mean: fitted.mean).save()

// Later, give it your own random numbers, with a mean of 0 and a variance of 1.
var shaper = noise.Shaper.resume(saved)
values = shaper.shape(draws)
```

demo/main.stet is a longer example, which draws each kind of noise.

## What's proved, and what's only tested
Stet proves these for every input, in calls that return:

- Cutting the values into chunks doesn't change them.
- A saved Shaper resumes exactly as it was. So does a Stream, unless its generator's state is all zeros, which Stet's `random` says that no seed leads to.
- The noise that you get is always finite, and a chunk that fails changes nothing.
- `autoregression` refuses all coefficients that fail the package's stability test.
- Both kinds of fit take the lowest of their scores, and the shorter order or the earlier mix on a tie.

**The statistics are only tested.** That covers whether the stability test judges rightly, that stable parts start settled, that pink has equal power in each octave, and that scores, sizes, correlations and Allan deviations have the right values. The speed is only tested too. "The checks in detail", near the end, has the full lists and their exceptions.

The rest of this page gives the details, limits and times, for you to look up when you need them.

## Parts
These five functions make a part.

| Part | What it is |
|-|-|
| `white(size)` | Noise with no memory. `size` is its standard deviation. |
| `pink(size, octaves = 16)` | The same power in each octave, counted down from half the sample rate, for 1 to 40 octaves. An odd count is rounded up. The spectrum levels off gradually, over the next five or so octaves down. `size` is the standard deviation of all of it. |
| `pink_with_floor(floor, octaves = 16)` | The same noise, sized by its floor. Its predicted Allan deviation is within 1% of `floor` at spans from 8 to 2^(octaves - 2). |
| `autoregression(shock, coefficients)` | `x[t] = coefficients[0] * x[t-1] + coefficients[1] * x[t-2] + … + shock * draw`. It fails with `:unstable` unless the coefficients are stable. |
| `drift(shock, coefficients = [1.0], past = none)` | The same, but any finite coefficients are allowed, and the default is a random walk. Unstable ones start from your `past`, or from zeros if you give none. Stable ones, such as `[0.999]`, start settled. |

Coefficients are unstable if either of these holds:
- A disturbance doesn't fade by more than one part in a billion a step. That catches the likes of `[-0.7, 0.3]`, which are meant never to fade, but as floats are a hair inside the edge.
- Their sum differs from 1 by at most 1e-15 times the sum of their absolute values. That catches a random walk however much it's been smoothed, at the price of refusing a few coefficients that are truly stable.

An undamped oscillation that rounding has made stable can still pass, and then starts at a huge value.

### Carrying on from a recording
A drift's `past` is the values that came before its first one, from oldest to latest. Only the last of them count, one for each coefficient. So this trend takes its level and its slope from the last two prices:

```stet
prices = [9.1, 9.4, 10.0, 10.5]

trend = noise.drift(0.01, [2.0, -1.0], past: prices)
var future = noise.Stream([trend], seed: 7)
Console.print("{future.next(3)}")  // Near 11, 11.5 and 12.
```

With a shock of 0, that's a steady creep. In the same way, `[0.0, 0.0, 0.0, 1.0]` carries on a season with the shape of the last four values.

The past isn't given out, and takes no draws. It belongs to that part alone, and the mean and the other parts are added on top, so leave the mean at 0 if the past already has your level.

| The past | Fails with |
|-|-|
| Holds a value that isn't finite, anywhere | `:not_finite(index)` |
| Has fewer values than there are coefficients. `[]` counts as a past. | `:bad_past` |
| Is for stable coefficients, and would keep them from starting settled | `:bad_past` |

So a stable drift only takes a past that has no effect: its coefficients are all 0, or its shock and the values that it would lean on are.

## Making values
| Call | What it does |
|-|-|
| `Stream(parts, seed, mean = 0.0)` | Adds up the parts and the mean, using `random.new(seed).normal()` for its random numbers. Only the seed's low 64 bits count. |
| `stream.next(count)` | Returns the next `count` values. There's no largest count. |
| `Shaper(parts, mean = 0.0)` | Works as a Stream does, but from your own random numbers, called draws. They should be independent, with a mean of 0 and a variance of 1. If they aren't normal, the first values have the long-run mean and covariances, but not the long-run distribution. With draws of ±1, `autoregression(1.0, [0.999])` always starts near ±22. |
| `shaper.shape(draws)` | Takes any number of draws, and returns the values that they complete. |
| `shaper.draws_needed(count)` | Says how many draws the next `count` values take. It's one for each part and value, and a few more at the start. It fails with `:too_many_draws` if that's too large for an Int. |
| `save()`, `Stream.resume(saved)`, `Shaper.resume(saved)` | Turn either one into bytes and back. A damaged save fails with `:bad_save`. |

A sum of all four kinds takes about 60 ns a value in chunks of 1000, or 200 ns one at a time. A later version of Stet may change the last digits of `normal()`, and so of a Stream. A Shaper doesn't use it.

### When a call fails
Every failure is a `noise.Problem`. If a chunk would reach a value that's too large for an F64, as a drift that blows up will, the call fails with `:overflow` and changes nothing.

A chunk whose own values are finite succeeds, even if a half-made value or a filter's memory has overflowed in it. That overflow can block every later value: each chunk that would complete the spoiled one fails, whatever its draws.

### What a long season costs
A season has a coefficient for each step of its length, and zeros cost as much as any others. Building the part grows with the square of that length, and making a value grows in proportion to it. A predicted Allan deviation grows with the square, and with the count of digits in its span.

| Length | Building it | Each value | A prediction at a span of a million | At the longest span |
|-|-|-|-|-|
| 1,440, a day of minutes | 0.02 s | 5 µs | 0.3 s | 0.8 s |
| 10,080, a week of minutes | 0.6 s | 35 µs | 10 s | 40 s |
| 86,400, a day of seconds | 50 s | 0.3 ms | About 10 minutes, by estimate | About 50 minutes, by estimate |

Stable parts with the same count of coefficients make their values at about the same speed. For that, a new part takes a partial correlation under 1e-150 as 0, which moves a value by at most 1e-100 times the part's deviation times the largest draw. A seed's values are too large for that to show. A save keeps whatever partial correlations it was written with, and is about as quick.

Your own draws can still slow a part down as much as thirty times if they're smaller than about 1e-150, or are 0 for so long that the noise dies away. Some processors are that slow with numbers under 1e-308.

## Which fit to use
- **`fit_sensor`** is for a sensor at rest, or whenever it matters how the noise averages out over long stretches. It matches the Allan deviation, out to an eighth of the recording. It can't imitate ringing, a season or smoothing.
- **`fit`** is for those, or whenever it matters how each value follows from the last few. It only looks some dozens of values back, so even with a small `largest_gap`, it can be far off over a thousand. To check, compare `predicted_allan_deviation([fitted.part], span)` with `allan_deviation(recording, span)`.

## Fitting an autoregression
`fit(recording, max_order = none, score = :bic, last_lag = none)` returns the autoregression with the best score. Its order is its count of coefficients, and n below is the recording's length.

| In the result | What it is |
|-|-|
| `part`, `mean` | Give these to a Stream or a Shaper, for noise with the recording's mean and variance, taken over all seeds. |
| `order()`, `coefficients`, `shock` | The autoregression that was chosen. |
| `scores` | The score of each order, from 0 up. |
| `correlations.recorded`, `correlations.fitted` | The correlations of the recording and of the fit, at lags 0 to `last_lag`. By default that's twice the larger of `max_order` and `10 * log10(n)` rounded down, or n - 1 if that's less. |
| `correlations.largest_gap`, `correlations.rms_gap` | How far apart those are. Every lag from 1 counts, and they needn't agree even up to the fit's order. |

**A short recording can be overfitted,** above all with `:aic` or a large `max_order`. Its fit then has a memory that's only chance, and too small a shock.

**One stream can be far louder or quieter than the recording if that's a steady hum or a fixed pattern.** The variance holds over all seeds, but such noise keeps the loudness that it starts with for a very long time. For 20,000 values of `sin(2πt / 20)`, whose deviation is 0.707, as many values of the imitation have a deviation of 0.19 with seed 1, and from 0.04 to 1.62 with other seeds.

A fit's part is always usable, even when `autoregression` would refuse its coefficients. It's also always stable, so remove a trend first if you don't want it imitated as slow wandering.

A million values take about 0.2 s to fit, and ten million take about 4 s. Any `last_lag` at most about doubles that. A recording with next to no noise is fitted with 32 digits, which can take ten to twenty times as long.

### How the order is chosen
A fit uses Burg's method for each order up to `max_order`, which for n values is by default the smaller of `10 * log10(n)` and `n / 3`, rounded down. No order above `n / 2`, rounded down, is tried, and a larger `max_order` acts as that one does.

It keeps the order with the lowest score, and the shortest of those that tie. The score is

    n * ln(the share of the variance that the order leaves unexplained) + penalty * order

where the penalty is `ln(n)` for `:bic`, and 2 for `:aic`.

Burg's method takes out the mean. For order p, it pairs the forward errors of order p - 1 with its backward errors p steps earlier, using only the n - p pairs inside the recording. The partial correlation is twice the sum of the pairs' products, over the sum of both errors' squares. Each order multiplies the unexplained share by 1 minus its partial correlation squared.

A fit stops at the first order whose errors are so small that rounding could sway its score, and leaves that order out unless it's exact. **Such an order is exact if its partial correlation is within 1e-13 of 1 or -1, and is then taken to be just that far inside.** So an exact order multiplies the unexplained share by 2e-13, its score is finite, and its shock is under 4.5e-7 of the recording's deviation.

## Allan deviation
The Allan deviation says how much the mean of a stretch of values differs from that of the next stretch. The length of those stretches is called the span.

| Call | What it does |
|-|-|
| `allan_deviation(recording, span)` | At each starting point, subtracts the mean of `span` values from that of the next `span`, and returns the root of half the mean square of those differences. A span under 1, or over half the recording, fails with `:bad_span`. |
| `predicted_allan_deviation(parts, span)` | Returns the root of the expected Allan variance of the parts' noise, at any span from 1 up, with no random numbers. It covers every stable part, and the drift whose coefficients are `[1.0]`, for which a past makes no difference. Any other unstable drift fails with `:unpredictable_drift`, even `[1.0, 0.0]` or one whose shock is 0. |

An answer that's too large for an F64 fails with `:overflow`, here and in `pink_with_floor` and `fit_sensor`.

Up to order 80, a prediction takes under 0.1 s at any span, and "What a long season costs" has the times for longer ones. For a season, no span takes much longer than a longer one does.

A part that's very near the edge of stability in several ways at once, such as a season that hardly fades and also rings, can need a slower method. Its time at long spans grows with the cube of the order, to 4 s for 365 coefficients.

## Fitting a sensor
`fit_sensor(recording, first_span = 1, octaves = none, score = :bic)` tries seven mixes: white; pink; walk; white and pink; white and walk; pink and walk; all three. Each gets the sizes that minimize its score. The lowest score wins, and the earlier mix on a tie. For n values, the score is the penalty for each part, as in `fit`, plus the sum over the spans m of

    n / (2 * m) * (a / f + ln(f / v))

where a is the recorded Allan variance, f is the predicted one, and v is the recording's variance.

The spans double from `first_span` while they're at most n / 8. If the sensor smooths its readings, start well past that smoothing. Fewer than three spans fail with `:too_short`, and a deviation of 0 at all of them with `:constant`. By default, pink has the fewest octaves for which 2^octaves is at least n.

| In the result | What it is |
|-|-|
| `parts`, `mean` | Give these to a Stream or a Shaper. |
| `white_size`, `pink_floor`, `walk_shock` | The parts' sizes, with 0 for one that's left out. |
| `octaves` | The count that pink was tried with. |
| `scores` | The seven scores, in the order above. |
| `deviations.spans`, `deviations.recorded`, `deviations.fitted` | The spans, and the Allan deviations of the recording and of `parts` at each. |
| `deviations.largest_gap` | The largest difference between those two, as a share of the fitted one. |

Ten million values take a little over a second.

### From a data sheet
A span of m values lasts m / rate seconds. So a data sheet's three figures become parts like this:

```stet
rate = 100.0  // Readings a second.
density = 0.005  // White noise, or angle random walk, in units / √Hz.
floor = 0.002  // Bias instability, in units.
walk = 0.0001  // Rate random walk, in units / √s.

parts = [
  noise.white(density * rate.sqrt()),
  noise.pink_with_floor(floor, octaves: 22),
  noise.drift(walk / rate.sqrt()),
]
```

- On a plot of the Allan deviation, `density` is the falling line's value at 1 s, `floor` is the flat level, and `walk` is the rising line's value at 3 s.
- Put the figures in seconds first. For a gyro in °/s, divide °/√h by 60, °/h by 3,600 and °/h/√h by 216,000.
- If the bias instability is given as IEEE's coefficient B, the floor is 0.664 B.
- Pink stays flat up to 2^(octaves - 2) / rate seconds, which is about three hours here.

## The checks in detail
The rules in the next four lists are proved. They hold for calls that return. Of the calls that you can make, only `draws_needed` is proved never to panic. Asking `next` for more values than the machine can hold stops the program.

### Proved about making values
- Any parts can be mixed: a shaper or a stream is refused just when it has no parts, or its mean isn't finite.
- Cutting a shaper's draws or a stream's count into chunks changes neither the values nor the state that it ends in.
- You only get finite values. A chunk fails just when it has a draw or completes a value that isn't finite, and then it changes nothing.
- Unless it fails, `next(count)` returns `count` values.
- From any point, `draws_needed(count)` draws complete just `count` values, and fewer draws complete fewer. It fails just when its answer is too large for an Int.
- A saved shaper or stream resumes exactly as it was, whatever its parts. The exception is a stream whose generator's state is all zeros, which is refused. Stet's `random` says that no seed leads there, but that isn't proved.

### Proved about autoregression and drift
These assume a shock that's finite and not negative, and finite coefficients. "Stable" and "unstable" mean what the package's stability test says. **That this test judges rightly is only tested,** and "Parts" above says where it doesn't.

- `autoregression` fails with `:unstable` just when the coefficients are unstable. That it accepts the stable ones, unless their noise would overflow, is only tested.
- With no past, `drift` lifts that refusal and no other.
- A past with a value that isn't finite fails with `:not_finite`, and the index of such a value. Otherwise, one that's too short fails with `:bad_past`. An unstable drift takes every other past.
- A stable drift refuses a past unless its shock is 0, or all of its coefficients are. What it does in those two cases is only tested.
- An unstable drift with a past, alone in a shaper, follows its formula from the first value, with the mean added on top.

For a drift with no past, a stable autoregression or a mix of parts, the formula is only tested from end to end. What's proved is one step inside: an unstable drift's step follows the formula, and a stable one's step uses and updates all of its memory. That last proof rests on a shortcut that keeps an earlier version's saves quick, and the shortcut is only tested to agree with the plain formula.

### Proved about fitting an autoregression
- `fit` refuses a recording that's too short, constant or not finite, and no other.
- It takes the order with the lowest of its `scores`, and the shortest on a tie.
- It scores no order above half the recording's length or above your `max_order`, and none above a third of the length if you give no maximum. That it doesn't stop too early is only tested.
- Its `part` has the order that it reports, and `correlations.fitted` are worked out from that very part.

### Proved about Allan deviations and sensor fits
- A measured or predicted Allan deviation is finite.
- Overflows aside, `allan_deviation` fails just for a bad span or a value that isn't finite. `predicted_allan_deviation` fails just for a bad span, no parts, or a part that it doesn't cover. Which parts it covers is only tested.
- `fit_sensor` refuses values that aren't finite, a bad `first_span` or `octaves`, and a recording with fewer than 32 times `first_span` values. Otherwise it only fails with `:overflow`, or with `:constant` when the deviation is 0 at every span.
- It takes the mix with the lowest of its seven `scores`, and the earliest on a tie.
- Its `parts` are made from that mix, and the sizes and octaves that it reports. That each size becomes the right kind of part, such as `pink_floor` a `pink_with_floor`, is only tested.
- At each span that it lists, `deviations.fitted` is just what `predicted_allan_deviation` gives for its `parts`, and `deviations.recorded` is just what `allan_deviation` gives for the recording.

For all three calls, it's only tested that `:overflow` means an answer was too large to hold.

### Checked at run time
- `resume` checks a save's checksum, that each filter's memory fits it, and that the parts which have had their turn are settled.
- `fit` checks that the mean and deviation which it worked out are finite.
- `fit_sensor` checks that its scores and sizes are finite.

A save that fails its checks is refused with `:bad_save`. A fit that failed its checks would panic.

### Only tested
- Autoregression and drift follow their formula from end to end, with up to 80 coefficients and for long seasons.
- A drift that's given another's values as its past goes on as that one does, to the last bit. A past doesn't change a walk's predicted Allan deviation.
- The stable parts' first values have the same covariances as later ones, up to order 80 and for a season of 168. These are worked out from each draw's effect, so they don't depend on sampling.
- Unstable coefficients are refused and stable ones accepted: on polynomials whose roots are known, on up to 80 positive coefficients, and on seasons of up to 365. For five kinds of disturbance, the edge is between 0.9999 and 1.0001 parts in a billion.
- Coefficients that add up to 1 as they're written in decimal are refused, for random walks that are smoothed up to ten times. For one family of coefficients, that rule's edge is between 0.98e-15 and 1.01e-15.
- Pink noise's octaves have the same power to within 2%, measured on 8 octaves. For every count of octaves, the filter's worked-out spectrum is within 3% of 1/f and levels off below them, and the running filter matches it in each octave.
- A mix is the sum of its parts, and a Stream is a Shaper that's given its seed's normal numbers.
- A fit's coefficients, scores and correlations agree with a slow textbook version, and with the noise that the fit makes, trying orders up to 60 and lags up to 150.
- A fit finds the shock that went into noise that was smoothed up to four times, to within 5% from 10,000 values.
- For smooth or repeating recordings with little or no noise, a fit's scores are within 0.2 of a version that has 32 digits, trying orders up to 20. An exact order is scored by its own rule.
- A fit's scores are finite, and its noise stays settled with the correlations that it reports, even for short patterns that it predicts exactly.
- A measured Allan deviation agrees with its definition at every span, and isn't spoiled by a large mean or by huge or tiny values.
- A predicted one is that of the noise that a Shaper really makes, from the first value on. That's worked out from each draw's effect at spans up to 21. Longer spans, up to the largest Int, are compared with formulas and with pink's spectrum.
- For every count of octaves, pink's floor has a square within 5% of twice each octave's power, and the prediction is within 1% of it, at four spans from 8 to 2^(octaves - 2).
- A sensor fit's winning score follows its formula, and going downhill finds no lower score for any mix. The search finds the deepest of several valleys.
- Recordings of extreme values, from 5e-324 to 1e306, get a sensor fit with finite scores.
- A sensor fit finds the sizes that went in: one part to within 3% from 10,000 values, and white, pink and a walk to within 1%, 4% and 25% from 500,000.
- The shortcut in a stable part's step gives the same bits as the plain formula.
- A prediction's quick method agrees with its slower one to 13 digits, up to order 28 and out to the edge of stability.
- Past lag 500, a fit's recorded correlations agree with their definition, and its fitted ones with their formula at order 1.
- Stable parts of one order make their values at about one speed, even from an earlier save. A season's prediction is about as quick at shorter spans as at longer ones, and a fit of a million values is quick at any last lag.
- A damaged save is refused.
- Seeds, parts, default fits and saves give the same values as in earlier versions.

## Working on the package
NOTES.md has the rules that a change has to keep. Check one with `stet prove --thorough`, and then `stet test --thorough --scripts`.

| Where | What's there |
|-|-|
| noise.stet, and the files beside it | Everything that a user can call, with its claims. |
| filters/ | The filters that turn draws into each kind of part, and the stability test. |
| prediction/ | The three methods of predicting an Allan deviation. methods.stet says which runs when. |
| statistics/ | What's measured from a recording, and the searches of both fits. |
| numbers/ | The arithmetic and the limits that those three folders share. |
| A .tests file beside a module | Tests of that module's insides. |
| tests/ | Tests that call the package as a user would, filed by subject, with their helpers and slow models. The saves in tests/golden/ are from earlier versions, so never write them again. |
| test/ | Scripts, which only run with `--scripts`. They're for what a plain test can't do, which is to time an optimized build, fit ten million values, or run this page's first example. |
| bench/ | The programs that those scripts build and time. There's one for each rule about speed. |
| saved/, proofs/ | What Stet has recorded about the saved types and the proofs. Don't edit these by hand. |
