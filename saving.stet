// Saving a stream, and resuming it later. A save holds the filters as they were built, so nothing
// is worked out again, and it ends with a checksum, since a damaged float is usually still a float.

part of noise

import bytes { Bytes }
import crc

Part is Bytes
Shaper is Bytes
Stream is Bytes

// Returns all that's needed to carry on from here, including the parts.
pub fn Shaper.save(self) -> List<u8> { with_checksum(bytes.encode(self)) }

pub fn Shaper.resume(saved: [u8]) -> Shaper fails Problem {
  bytes.try_decode<Shaper>(without_checksum(saved)) else fail :bad_save
}

// Returns all that's needed to carry on from here, including the parts and the generator.
pub fn Stream.save(self) -> List<u8> { with_checksum(bytes.encode(self)) }

pub fn Stream.resume(saved: [u8]) -> Stream fails Problem {
  bytes.try_decode<Stream>(without_checksum(saved)) else fail :bad_save
}

fn with_checksum(take contents: List<u8>) -> List<u8> {
  var saved = contents
  saved.put_le32(crc.crc32(0, saved))
  saved
}

fn without_checksum(saved: [u8]) -> [u8] fails Problem {
  checksum = saved.le32(saved.size - 4) else fail :bad_save
  contents = saved[..saved.size - 4]
  if crc.crc32(0, contents) != checksum { fail :bad_save }
  contents
}

pub proof fn a_shaper_resumes_as_it_was(shaper: Shaper) {
  claim identical(Shaper.resume(shaper.save()), shaper)
}
