// In a smooth recording, the earlier values explain nearly all of each one. So its fit depends on
// digits that are easily rounded away.

import math { tau }
import noise { Stream, autoregression, fit }
import ./helpers { normal_draws, record, repeated }
import ./precise_fit { precise_shocks }

fn hand_movement(seed: Int) -> List<F64> {
  record([autoregression(1.0, [2.94, -2.8812, 0.941192])], seed, 20_000)
}

test "noise that's as smooth as a hand's movement gets its own order and shock" {
  fitted = fit(hand_movement(seed: each(1..=10)))
  expect fitted.order() == 3
  expect fitted.shock.is_near(1.0, 0.03)
}

test "one such fit, to three places" {
  fitted = fit(hand_movement(seed: 2))
  expect fitted.coefficients.map(term => term.to_fixed(3)) == ["2.938", "-2.878", "0.940"]
  expect fitted.shock.to_fixed(3) == "1.005"
}

test "a long recording of far smoother noise gets its own too" {
  coefficients = [3.996, -5.988006, 3.988011996, -0.996005996001]
  var stream = Stream([autoregression(1.0, coefficients)], seed: 2)
  fitted = fit(stream.next(1_000_000), max_order: 5)
  expect fitted.order() == 4 and fitted.shock.is_near(1.0, 0.01)
}

// How many hundredths of its last value a smoothing keeps.
type Smoothing = Int where 50 <= it <= 98
type Smoothings = List<Smoothing> where it.size <= 4

test "however noise is smoothed, a fit finds the shock that went in" (
  smoothings: Smoothings,
  seed: Int,
) {
  var values = normal_draws(12_000, seed)
  for kept in smoothings {
    for t in 1..values.size { values[t] += F64(kept) / 100.0 * values[t - 1] }
  }

  // The first values haven't settled. The tolerance is seven standard errors.
  expect fit(values[2000..]).shock.is_near(1.0, 0.05)
}

// The expected numbers in these three were worked out with 100 digits. This order 2 counts as
// exact.
test "a clean, slow tone has order 2" {
  fitted = fit(List.filled_by(100_000, i => (tau * F64(i) / 100_000.0).sin()))
  expect fitted.order() == 2
  expect fitted.shock.is_near(1.9869e-11, 1e-15)
}

test "a score keeps its digits when a correlation is all but 1" {
  (count, score) = each((700_000, -16_269_330.5078), (1_000_000, -23_955_255.1676))
  step = tau / F64(count)
  fitted = fit(List.filled_by(count, i => (step * F64(i)).sin()), max_order: 1)
  expect fitted.scores[1].is_near(score, 0.001)
}

test "a smooth movement there and back has order 6" {
  times = List.filled_by(1001, i => F64(i) / 500.0 - 1.0)
  fitted = fit(times.map(t => t * (1.0 - t * t).powi(3)))
  expect fitted.order() == 6 and fitted.scores.size == 7
  expect fitted.shock.is_near(4.255e-12, 1e-15)
}

type Outline = tone | burst | pulse | movement
type Count = Int where 100 <= it <= 3000
type Pace = Int where 1 <= it <= 40
type Places = Int where 4 <= it <= 17

fn smooth_recording(outline: Outline, count: Size, pace: Pace, places: Places) -> List<F64> {
  List.filled_by(count, i => {
    t = 2.0 * F64(i) / F64(count - 1) - 1.0
    rounded(height_at(outline, t, pace), places)
  })
}

fn rounded(value: F64, places: Places) -> F64 {
  unit = (10.0).powi(places)
  (value * unit).round() / unit
}

// The time goes from -1 to 1.
fn height_at(outline: Outline, t: F64, pace: Pace) -> F64 {
  phase = tau * F64(pace) * t
  match outline {
    :tone => phase.sin()
    :burst => phase.sin() * (1.0 - t * t).powi(3)
    :pulse => phase * (-phase * phase).exp()
    :movement => t * (1.0 - t * t).powi(pace)
  }
}

fn expect_stated_scores(recording: [F64]) {
  count = F64(recording.size)
  fitted = fit(recording, max_order: 20)
  var shocks = precise_shocks(recording, min(fitted.scores.size, 20))

  // An order that's scored as exact has to be the last, and to leave next to nothing.
  last = fitted.scores.size - 1
  exact_step = count * (2e-13).ln() + count.ln()
  if (fitted.scores[last] - fitted.scores[last - 1]).is_near(exact_step, 1e-6) {
    expect shocks[last] < 4.5e-7 * shocks[last - 1] and shocks[last] < 1e-10 * shocks[0]
    shocks[last] = (2e-13).sqrt() * shocks[last - 1]
  } else if last < 20 {
    // Otherwise, it only gives up on the longer orders when the next would leave next to nothing.
    expect shocks[last + 1] < 5e-7 * shocks[0]
  }

  for order, score in fitted.scores {
    share = (shocks[order] / shocks[0]).powi(2)
    expect score.is_near(count * share.ln() + count.ln() * F64(order), 0.2)
  }

  expect (fitted.shock / shocks[fitted.order()]).is_near(1.0, 0.1 / count)
}

test "however smooth a recording is, its scores are the stated ones" (
  outline: Outline,
  count: Count,
  pace: Pace,
  places: Places,
) {
  recording = smooth_recording(outline, count, pace, places)
  if recording.all(value => value == 0.0) { return }  // A quick pulse can fall between two values.

  expect_stated_scores(recording)
}

test "so are a long recording's, whose scores magnify rounding the most" {
  expect_stated_scores(smooth_recording(Outline.all[each(0..4)], 100_000, each(5, 40), places: 17))
}

test "so are a long, quick tone's, which a partial correlation's last digit could sway" {
  expect_stated_scores(List.filled_by(100_000, i => (2.0 * F64(i)).sin()))
}

test "so are those of a tone that repeats every 16 values, and its rounding with it" {
  expect_stated_scores(smooth_recording(:tone, 769, 24, places: 5))
}

type Period = Int where 3 <= it <= 24

test "so are those of any long tone that repeats" (period: Period, places: Places, extra: u8) {
  cycle = List.filled_by(period, i => rounded((tau * F64(i) / F64(period)).sin(), places))
  expect_stated_scores(repeated(cycle, 10_000 + Int(extra)))
}
