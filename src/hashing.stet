// Turns a serial number into 64 bits, from which its buckets and its fingerprints are taken.
//
// This isn't a cryptographic hash, which would double the time that a question takes. No answer
// depends on its strength: two numbers that collide only cost a slow read.

const golden_ratio: u64 = 0x9e37_79b9_7f4a_7c15

pub type Hasher { left_key: u64, right_key: u64 }

pub fn Hasher.new(seed: u64) -> Hasher {
  left_key = fold(seed ^ 0x243f_6a88_85a3_08d3, golden_ratio)
  Hasher { left_key, right_key: fold(left_key ^ 0x1319_8a2e_0370_7344, golden_ratio) }
}

// Returns a hasher with other keys, for when this one crowds too many numbers together.
pub fn Hasher.next(self) -> Hasher { Hasher.new(@right_key) }

pub fn Hasher.hash(self, serial: [u8]) -> u64 {
  claim never panics
  claim terminates

  var state = @right_key, at = 0
  while serial.size - at > 16 {
    state = fold(serial.load_le64(at) ^ @left_key, serial.load_le64(at + 8) ^ state)
    at += 16
  }

  (left, right) = last_block(serial)

  // The size goes in after the keys. Any earlier, and it could cancel a difference in the bytes,
  // which would make two numbers collide under every seed.
  fold(fold(left ^ @left_key, right ^ state) +% u64(serial.size), golden_ratio)
}

// Returns two words that cover the last 16 bytes, and that overlap if there are fewer.
inline fn last_block(serial: [u8]) -> (u64, u64) {
  size = serial.size
  if size >= 8 {
    return (serial.load_le64(max(size - 16, 0)), serial.load_le64(size - 8))
  }

  if size >= 4 {
    return (u64(serial.load_le32(0)), u64(serial.load_le32(size - 4)))
  }

  if size == 0 { return (0, 0) }
  (u64(serial[0]), (u64(serial[size / 2]) << 8) | u64(serial[size - 1]))
}

// Mixes two words, by combining the halves of their 128-bit product.
pub fn fold(a: u64, b: u64) -> u64 { (a *% b) ^ a.mul_high(b) }
