import codec
import noise { Shaper, Stream, fit }
import ./helpers { Kind, Kinds, bits, hourly_readings, normal_draws, parts_of }

test "a stream can be saved and resumed between any chunks" (
  kinds: Kinds,
  seed: Int,
  counts: List<u8>,
) {
  var whole = Stream(parts_of(kinds), seed, mean: -2.5), resumed = copy whole, values = List<F64>()
  for count in counts {
    resumed = Stream.resume(resumed.save())
    values.append(resumed.next(count))
  }

  expect bits(values) == bits(whole.next(values.size))
}

test "a stream with a long fitted part can be saved and resumed at every value" {
  fitted = fit(hourly_readings(100), max_order: 80, score: :aic)
  expect fitted.order() >= 48

  var whole = Stream([fitted.part], seed: 8, mean: fitted.mean), resumed = copy whole
  for value in whole.next(200) {
    resumed = Stream.resume(resumed.save())
    expect bits(resumed.next(1)) == [value.bits()]
  }
}

// The package's first version wrote this, for white, drifting, pink and fitted parts.
const first_save =
  "gi5bc7BkHyF5sRXyhEzqHyOZzu119u9fH/Cqvwe3jaKbH/iFBAp309YThDFDLZaKtxj8AOIAAAAAAAAAAOIAAAAAAA"
    + "A0QKQC5p6Wr+KamZmZmZm5P8Bk2eJ7FK5H4XqEP8H7aoKBsGf88QEAAAAAAADwP/EBZB6KQySMab/iAAAAAAAA4D/B"
    + "MyGCWwVHdaQC82AZzoIqTw+P4ka28/3UeOG/4vx8I9siz+o/4inW/4EAD+A/gipPD4/iOkMMmBn2xT/iYXKkPIaG7z"
    + "/i6G3PMt7e5j+CKk8Pj+L5ElCZ8IHjP+J2UZCczF3pP+JSJyqfRerbP4IqTw+P4uUnwH8APuw/4qNfIzF9F94/4qtc"
    + "u1mFyMs/8QTu2aS3Zov7v5yh8VXQP78/0tl8wvoZ5z/fNsd5BWMJQOJAwYMsPqPuP8EKBIJHdW628QNgk3QimiHlv/"
    + "BcOIb686k/tqzJyzFA8r+jAipPD4/iuuiiiy662D/iIj5M5NyD7T/iQz+n9MYA5b/iQGtXaYsk6D/iRJR7cQMC37/i"
    + "ZTAGsUz+6z/6ldhH"

test "a save from the first version still resumes, and is written the same way" {
  saved = codec.from_base64(first_save) else panic("it's base64")
  var stream = Stream.resume(saved)
  expect stream.save() == saved
  expect stream.next(3) == [19.91629364924243, 21.761909484985967, 22.568471682909614]
}

test "a shaper can be saved and resumed at every draw, even as it settles" (
  kinds: Kinds,
  seed: Int,
) {
  var whole = Shaper(parts_of(kinds), mean: -2.5), resumed = copy whole, values = List<F64>()
  draws = normal_draws(whole.draws_needed(4), seed)
  for draw in draws {
    resumed = Shaper.resume(resumed.save())
    values.append(resumed.shape([draw]))
  }

  expect values.size == 4 and bits(values) == bits(whole.shape(draws))
}

test "a save that's damaged or cut short is refused" {
  var stream = Stream(parts_of(Kind.all), seed: 1)
  _ = stream.next(3)
  saved = stream.save()
  for at in 0..saved.size {
    var damaged = copy saved
    damaged[at] ^= 1
    expect Stream.resume(damaged) fails :bad_save
    expect Stream.resume(saved[..at]) fails :bad_save
  }
}

test "a stream's save and a shaper's aren't taken for each other" {
  parts = parts_of([:smooth])
  expect Shaper.resume(Stream(parts, seed: 1).save()) fails :bad_save
  expect Stream.resume(Shaper(parts).save()) fails :bad_save
}
