// Turns a serial number into 64 bits, from which its buckets and its fingerprints are taken.
//
// This isn't a cryptographic hash, which would double the time that a question takes. No answer
// depends on its strength, but costs do. An innocent number that collides with a recalled one costs
// a slow read each time, and a few recalled numbers that collide can force a rebuild.

const golden_ratio: u64 = 0x9e37_79b9_7f4a_7c15

// Numbers of up to this many bytes are hashed with no loop.
const max_short_size = 23

pub type Hasher { left_key: u64, right_key: u64 }

pub fn Hasher.new(seed: u64) -> Hasher {
  left_key = fold(seed ^ 0x243f_6a88_85a3_08d3, golden_ratio)
  Hasher { left_key, right_key: fold(left_key ^ 0x1319_8a2e_0370_7344, golden_ratio) }
}

// Returns a hasher with other keys, for when this one crowds too many numbers together. Only
// someone who knows the salt can make up numbers against it.
pub fn Hasher.next(self, salt: u64) -> Hasher { Hasher.new(@right_key ^ salt) }

pub inline fn Hasher.hash(self, serial: [u8]) -> u64 {
  claim never panics
  claim terminates

  finish(@digest(serial))
}

// A hash before its last step. The number's last eight bytes are only XORed into it, which is what
// lets a run of numbers share a stem.
pub inline fn Hasher.digest(self, serial: [u8]) -> u64 {
  size = serial.size
  if 9 <= size <= max_short_size {
    // Three words cover any of these sizes, so a mix of them leaves no branch to mispredict. The
    // size is multiplied by a key, or it could cancel a difference in the bytes.
    middle = serial.load_le64((size - 9) / 2) ^ (@right_key *% u64(size))
    return fold(serial.load_le64(0) ^ @left_key, middle) ^ serial.load_le64(size - 8)
  }

  if size > max_short_size { return @long_digest(serial) }
  fold(@left_key ^ u64(size), @right_key) ^ serial.load_le64_padded().rotate_right(8 * size % 64)
}

inline fn Hasher.long_digest(self, serial: [u8]) -> u64 {
  require serial.size > max_short_size

  size = serial.size
  var state = @right_key *% u64(size)
  for next in 0..size - 8 by 16 {
    at = min(next, size - 24)
    state = fold(serial.load_le64(at) ^ @left_key, serial.load_le64(at + 8) ^ state)
  }

  state ^ serial.load_le64(size - 8)
}

// After only one fold, consecutive numbers would still be spread unevenly.
pub fn finish(digest: u64) -> u64 { fold(fold(digest, golden_ratio), golden_ratio) }

// Mixes two words, by combining the halves of their 128-bit product.
pub fn fold(a: u64, b: u64) -> u64 { (a *% b) ^ a.mul_high(b) }
