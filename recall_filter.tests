fn numbered(prefix: Str, count: Size) -> List<Text> { List.filled_by(count, n => "{prefix}{n}") }

test "a recalled number takes one slow read, and a safe one takes none" {
  var filter = Filter.of(["KT-1001", "KT-1002"])
  expect filter.check("KT-1001") == :recalled
  expect filter.check("KT-2000") == :safe
  expect filter.check("kt-1001") == :safe
  expect filter.counts == Counts { questions: 3, slow_reads: 1, reads_avoided: 2 }
}

test "with nothing recalled, everything is safe" (serial: Text) {
  var filter = Filter.of([])
  expect filter.check(serial) == :safe and filter.counts.slow_reads == 0
}

test "any text can be a serial number" (recalled: List<Text>, others: List<Text>, seed: u64) {
  var filter = Filter.of(recalled, seed)
  expect filter.size == Set.of(recalled).size
  for serial in recalled + others {
    expect (filter.check(serial) == :recalled) == recalled.has(serial)
  }
}

test "repeats take no room" {
  var filter = Filter.of(List.filled(1000, "KT-1"))
  expect filter.size == 1 and filter.memory_bytes() == 8 and filter.check("KT-1") == :recalled
}

test "small lists fit, even those that need another hasher" {
  var reseeded = 0
  for size in 0..200 {
    recalled = numbered("R", size)
    var filter = Filter.of(recalled)
    for serial in recalled { expect filter.check(serial) == :recalled }
    expect filter.memory_bytes() <= size * 211 / 100 + 32
    reseeded += Int(filter.hasher != Hasher.new(0))
  }

  expect reseeded > 0
}

test "about one new innocent number in 2,000 raises a false alarm, and is still called safe" {
  prefix = each("", "KT-2027-", "a rather long model name, and then ")
  var filter = Filter.of(numbered(prefix, 10_000))
  for n in 10_000..210_000 { expect filter.check("{prefix}{n}") == :safe }

  // 200,000 questions meet 7.6 tags each, so the mean is 93, with a standard deviation of 10.
  expect 53 <= filter.counts.false_alarms <= 133
  expect filter.counts.slow_reads == filter.counts.false_alarms
  expect filter.counts.slow_reads == filter.master.reads
  expect filter.memory_bytes() == 21_056
}
