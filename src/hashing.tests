test "every byte counts, and so does the size" {
  hasher = Hasher.new(0)
  var hashes = List<u64>()
  for size in 0..=50 {
    var serial = List.filled(size, u8('0'))
    hashes.push(hasher.hash(serial))
    for at in 0..size {
      serial[at] = '1'
      hashes.push(hasher.hash(serial))
      serial[at] = '0'
    }
  }

  expect Set.of(hashes).size == hashes.size
}

test "consecutive numbers spread evenly over each byte of the hash" {
  hasher = Hasher.new(each(u64(0), 1))
  prefix = each("", "SN-2027-", "a rather long model name, and then ")
  hashes = List.filled_by(25_600, n => hasher.hash("{prefix}{n}"))
  for byte in 0..8 {
    var counts = [0; 256]
    for hash in hashes { counts[u8.wrap(hash >> (8 * byte))] += 1 }

    // For random bytes, chi-squared has a mean of 255 and a standard deviation of 23.
    expect counts.sum(count => (count - 100) * (count - 100)) / 100 < 255 + 5 * 23
  }
}

test "the next hasher gives other hashes" (seed: u64, salt: u64, serial: Text) {
  hasher = Hasher.new(seed)
  expect hasher.hash(serial) != hasher.next(salt).hash(serial)
  expect hasher.next(salt).hash(serial) != hasher.next(salt ^ 1).hash(serial)
}
