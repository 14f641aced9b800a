// What a new filter holds, and what it answers.
import /recall_filter { Counts, Filter, hasher_of }
import /src/hashing { Hasher }
import ./helpers { numbered }

test "a recalled number takes one slow read, and a safe one takes none" {
  var filter = Filter.of(["KT-1001", "KT-1002"])
  expect filter.check("KT-1001") == :recalled
  expect filter.check("KT-2000") == :safe
  expect filter.check("kt-1001") == :safe
  expect filter.counts == Counts { questions: 3, slow_reads: 1, reads_avoided: 2 }
}

test "with nothing recalled, everything is safe" (serial: Text) {
  var filter = Filter.of([])
  expect filter.check(serial) == :safe and filter.counts.slow_reads == 0
}

test "any text can be a serial number" (recalled: List<Text>, others: List<Text>, seed: u64) {
  var filter = Filter.of(recalled, seed)
  expect filter.size == Set.of(recalled).size
  for serial in recalled + others {
    expect (filter.check(serial) == :recalled) == recalled.has(serial)
  }
}

test "repeats take no room" {
  var filter = Filter.of(List.filled(1000, "KT-1"))
  expect filter.size == 1 and filter.memory_bytes() == 8 and filter.check("KT-1") == :recalled
}

test "numbers that differ only by leading zero bytes aren't repeats" (seed: u64) {
  recalled = ["", "7", "77"].flat_map(end => List.filled_by(5, zeros => "\0".repeat(zeros) + end))
  var filter = Filter.of(recalled, seed)
  expect filter.size == recalled.size
  for serial in recalled { expect filter.check(serial) == :recalled }
}

test "small lists fit, even those that need another hasher" {
  var reseeded = 0
  for size in 0..200 {
    // Lists that shared their numbers would all be lucky or unlucky together.
    recalled = numbered("R{size}-", size)
    var filter = Filter.of(recalled)
    for serial in recalled { expect filter.check(serial) == :recalled }
    expect filter.memory_bytes() <= size * 211 / 100 + 32
    reseeded += Int(hasher_of(filter) != Hasher.new(0))
  }

  expect reseeded > 0
}

test "a filter starts with at most 2.4 bytes for each number recalled or planned for" (
  size: u8,
  planned: u8,
  seed: u64,
) {
  filter = Filter.of(numbered("R", size), seed, planned)
  expect filter.size == size and filter.counts == Counts {}
  expect filter.memory_bytes() <= Int(max(size, planned)) * 24 / 10 + 64
}
