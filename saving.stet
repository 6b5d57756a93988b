// Saving a stream, and resuming it later. A save holds the filters as they were built, so nothing
// is worked out again, and it ends with a checksum, since a damaged float is usually still a float.

part of noise

import bytes { Bytes }
import crc
import random

Part is Bytes
Shaper is Bytes

// A Stream as it's saved. A `random.Rng` is written as these same four words, but a type that holds
// one can't be proved to read back.
data SavedStream is Bytes { shaper: Shaper, generator: (u64, u64, u64, u64) }

// Returns all that's needed to carry on from here, including the parts.
pub fn Shaper.save(self) -> List<u8> { with_checksum(bytes.encode(self)) }

pub fn Shaper.resume(saved: [u8]) -> Shaper fails Problem {
  bytes.try_decode<Shaper>(without_checksum(saved)) else fail :bad_save
}

// Returns all that's needed to carry on from here, including the parts and the generator.
pub fn Stream.save(self) -> List<u8> {
  with_checksum(bytes.encode(SavedStream { shaper: @shaper, generator: @generator.stand_in() }))
}

pub fn Stream.resume(saved: [u8]) -> Stream fails Problem {
  SavedStream { shaper, generator } =
    bytes.try_decode<SavedStream>(without_checksum(saved)) else fail :bad_save
  Stream { shaper, generator: random.Rng.from_stand_in(generator) else fail :bad_save }
}

fn with_checksum(take contents: List<u8>) -> List<u8> {
  var saved = contents
  saved.put_le32(crc.crc32(0, saved))
  saved
}

fn without_checksum(saved: [u8]) -> [u8] fails Problem {
  checksum = saved.le32(saved.size - 4) else fail :bad_save
  contents = saved[..saved.size - 4]
  if crc.crc32(0, contents) != checksum { fail :bad_save }
  contents
}

pub proof fn a_shaper_resumes_as_it_was(shaper: Shaper) {
  claim identical(Shaper.resume(shaper.save()), shaper)
}

// `random` says that no seed leads to a state of all zeros, but doesn't claim it.
pub proof fn a_stream_resumes_as_it_was(stream: Stream) {
  claim if stream.generator.stand_in() == (0, 0, 0, 0) {
    Stream.resume(stream.save()) fails :bad_save
  } else {
    identical(Stream.resume(stream.save()), stream)
  }
}
