import noise { Shaper, Stream, fit }
import ./helpers { Kind, Kinds, bits, hourly_readings, normal_draws, parts_of }

test "a stream can be saved and resumed between any chunks" (
  kinds: Kinds,
  seed: Int,
  counts: List<u8>,
) {
  var whole = Stream(parts_of(kinds), seed, mean: -2.5), resumed = copy whole, values = List<F64>()
  for count in counts {
    resumed = Stream.resume(resumed.save())
    values.append(resumed.next(count))
  }

  expect bits(values) == bits(whole.next(values.size))
}

test "a stream with a long fitted part can be saved and resumed at every value" {
  fitted = fit(hourly_readings(100), max_order: 80, score: :aic)
  expect fitted.order() >= 48

  var whole = Stream([fitted.part], seed: 8, mean: fitted.mean), resumed = copy whole
  for value in whole.next(200) {
    resumed = Stream.resume(resumed.save())
    expect bits(resumed.next(1)) == [value.bits()]
  }
}

test "a shaper can be saved and resumed at every draw, even as it settles" (
  kinds: Kinds,
  seed: Int,
) {
  var whole = Shaper(parts_of(kinds), mean: -2.5), resumed = copy whole, values = List<F64>()
  draws = normal_draws(whole.draws_needed(4), seed)
  for draw in draws {
    resumed = Shaper.resume(resumed.save())
    values.append(resumed.shape([draw]))
  }

  expect values.size == 4 and bits(values) == bits(whole.shape(draws))
}

test "a save that's damaged or cut short is refused" {
  var stream = Stream(parts_of(Kind.all), seed: 1)
  _ = stream.next(3)
  saved = stream.save()
  for at in 0..saved.size {
    var damaged = copy saved
    damaged[at] ^= 1
    expect Stream.resume(damaged) fails :bad_save
    expect Stream.resume(saved[..at]) fails :bad_save
  }
}

test "a stream's save and a shaper's aren't taken for each other" {
  parts = parts_of([:smooth])
  expect Shaper.resume(Stream(parts, seed: 1).save()) fails :bad_save
  expect Stream.resume(Shaper(parts).save()) fails :bad_save
}
