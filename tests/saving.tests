import codec
import crc
import noise { Shaper, Stream, fit }
import random
import ./helpers { Kind, Kinds, bits, hourly_readings, normal_draws, parts_of }

test "a stream can be saved and resumed between any chunks" (
  kinds: Kinds,
  seed: Int,
  counts: List<u8>,
) {
  var whole = Stream(parts_of(kinds), seed, mean: -2.5), resumed = copy whole, values = List<F64>()
  for count in counts {
    resumed = Stream.resume(resumed.save())
    values.append(resumed.next(count))
  }

  expect bits(values) == bits(whole.next(values.size))
}

test "a stream with a long fitted part can be saved and resumed at every value" {
  fitted = fit(hourly_readings(100), max_order: 80, score: :aic)
  expect fitted.order() >= 48

  var whole = Stream([fitted.part], seed: 8, mean: fitted.mean), resumed = copy whole
  for value in whole.next(200) {
    resumed = Stream.resume(resumed.save())
    expect bits(resumed.next(1)) == [value.bits()]
  }
}

// The package's first version wrote this, for white, drifting, pink and fitted parts.
const first_save =
  "gi5bc7BkHyF5sRXyhEzqHyOZzu119u9fH/Cqvwe3jaKbH/iFBAp309YThDFDLZaKtxj8AOIAAAAAAAAAAOIAAAAAAA"
    + "A0QKQC5p6Wr+KamZmZmZm5P8Bk2eJ7FK5H4XqEP8H7aoKBsGf88QEAAAAAAADwP/EBZB6KQySMab/iAAAAAAAA4D/B"
    + "MyGCWwVHdaQC82AZzoIqTw+P4ka28/3UeOG/4vx8I9siz+o/4inW/4EAD+A/gipPD4/iOkMMmBn2xT/iYXKkPIaG7z"
    + "/i6G3PMt7e5j+CKk8Pj+L5ElCZ8IHjP+J2UZCczF3pP+JSJyqfRerbP4IqTw+P4uUnwH8APuw/4qNfIzF9F94/4qtc"
    + "u1mFyMs/8QTu2aS3Zov7v5yh8VXQP78/0tl8wvoZ5z/fNsd5BWMJQOJAwYMsPqPuP8EKBIJHdW628QNgk3QimiHlv/"
    + "BcOIb686k/tqzJyzFA8r+jAipPD4/iuuiiiy662D/iIj5M5NyD7T/iQz+n9MYA5b/iQGtXaYsk6D/iRJR7cQMC37/i"
    + "ZTAGsUz+6z/6ldhH"

test "a save from the first version still resumes, and is written the same way" {
  saved = codec.from_base64(first_save) else panic("it's base64")
  var stream = Stream.resume(saved)
  expect stream.save() == saved
  expect stream.next(3) == [19.91629364924243, 21.761909484985967, 22.568471682909614]
}

// A part of order 17 that was fitted by the Yule-Walker equations.
const yule_walker_save =
  "gi5bc7BkHwgckTmAx0FxH8UmkIDt0ORjH6JKp2Lme4XzHzY2Jofu/2MthDFDLZaKtxj8AOIAAAAAAAAAAOL4XnhmFT"
    + "5qQKEC5p6Wr+IN8eL5qji9QMEKBIJHdW628RFL6pkrFkzYP0FqxsvrKNM/thU3l7Hr0T+4KRYWJCbwP7sCw6CCU+Y/"
    + "6kvjkR6j1r+JtDYY6hngv4cgrhg6U5m/RiDxNh7h479JKAP3GZjWP26wvU2eiP+/DGKQ7kfp7r+Ozd7/15rjv6qP/C"
    + "tvKPg/lVxo7Orrtb+z77Y6VrzlPwBU5Gli0fA/sQIqTw+P4msKr5bM/u8/4jCMJX1SiJE/4ha8yFK0XNq/4rI+FwnC"
    + "KO0/4hLv1tZFnNK/4vU278AAnu4/4gjbQ7TAnsy/4hArzbiYMO8/4oYWdOz1GMe/4opAaMeFee8/4qwq2F+dMsO/4m"
    + "BOaH9Wo+8/4tsx49zpPcC/4k5q/W/Ive8/4qPhvxMcxru/4iQbq0Olz+8/4mgvjCiz4re/4mEQy7xD3O8/4oNIt5Hj"
    + "k7S/4iqscPV95e8/4mqwLCfJtLG/4ltdZdZh7O8/4kfm8b9QSq6/4kNde8am8e8/4hUhFzBbuqm/4t1WtJ2m9e8/4s"
    + "Qg4vWaoKW/4maqbTGw+O8/4vRu0EOI8aG/4i+2yLr3+u8/4r35JOGyRZ2/4nk6qvWm/O8/4q/M3YWOdZe/4trO6pfZ"
    + "/e8/hrtNww=="

// A drift of [3.997, -5.991003, 3.991005999, -0.997002999] that was started settled.
const settled_walk_save =
  "gi5bc7BkHydHbQccS6JiH5aVp8dkCB0gHxA6YmKmPPwoH6oUJHZjlKcQhDFDLZaKtxj8AOIAAAAAAAAAAOIAAAAAAA"
    + "AAAKEC5p6Wr+LbPQoi3tZ1QsEKBIJHdW628QRtVibkAX3bPzUygvM4uZw/KKHAgBPh2D+GEdWI5PLPv6QCKk8Pj+Js"
    + "Rvr////vP+Lu8v6CNCTjPuIwS3Sm///vv+L03Pv9++xCP+LW03Qz/f/vP+I3vg3gsMRaP+JmAVfVcufvv+Jw9ktEDs"
    + "6zP5BKEMk="

fn checksum_of(values: [F64]) -> u32 {
  var written = List<u8>()
  for value in values { written.put_le64(value.bits()) }
  crc.crc32(0, written)
}

fn expect_next_hundred(save: Str, last: F64, checksum: u32) {
  var stream = Stream.resume(codec.from_base64(save) else panic("it's base64"))
  values = stream.next(100)
  expect values[99] == last and checksum_of(values) == checksum
}

test "a save goes on with its own filters, however they'd be built today" {
  expect_next_hundred(yule_walker_save, last: 1701.462372750471, checksum: 0xc6f9c65c)
  expect_next_hundred(settled_walk_save, last: 644572868715.1918, checksum: 0x119060cd)
}

test "a shaper can be saved and resumed at every draw, even as it settles" (
  kinds: Kinds,
  seed: Int,
) {
  var whole = Shaper(parts_of(kinds), mean: -2.5), resumed = copy whole, values = List<F64>()
  draws = normal_draws(whole.draws_needed(4), seed)
  for draw in draws {
    resumed = Shaper.resume(resumed.save())
    values.append(resumed.shape([draw]))
  }

  expect values.size == 4 and bits(values) == bits(whole.shape(draws))
}

test "a save that's damaged or cut short is refused" {
  var stream = Stream(parts_of(Kind.all), seed: 1)
  _ = stream.next(3)
  saved = stream.save()
  for at in 0..saved.size {
    var damaged = copy saved
    damaged[at] ^= 1
    expect Stream.resume(damaged) fails :bad_save
    expect Stream.resume(saved[..at]) fails :bad_save
  }
}

test "a stream's save and a shaper's aren't taken for each other" {
  parts = parts_of([:smooth])
  expect Shaper.resume(Stream(parts, seed: 1).save()) fails :bad_save
  expect Stream.resume(Shaper(parts).save()) fails :bad_save
}

// A new shaper of `autoregression(1.0, [1e-160] + List.filled(23, 1e-310))`, from a version that
// kept partial correlations however faint they were.
const faint_save: [u8] = embed "golden/faint_shaper.save"

test "a save with faint coefficients goes on with the very same values, from draws of any size" {
  var shaper = Shaper.resume(faint_save), generator = random.new(1)
  expect shaper.save() == faint_save

  lone_draw = List.filled(24, 0.0) + [1.0] + List.filled(30, 0.0)
  scattered =
    List.filled_by(2000, _ => (generator.float() - 0.5).ldexp(generator.below(2000) - 1080))
  values = shaper.shape(lone_draw + scattered)
  expect values[..3] == [1, 1e-160, 1.0000000001e-310] and checksum_of(values) == 0x330d888a
}
