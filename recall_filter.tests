fn numbered(prefix: Str, count: Size) -> List<Text> { List.filled_by(count, n => "{prefix}{n}") }

test "a recalled number takes one slow read, and a safe one takes none" {
  var filter = Filter.of(["KT-1001", "KT-1002"])
  expect filter.check("KT-1001") == :recalled
  expect filter.check("KT-2000") == :safe
  expect filter.check("kt-1001") == :safe
  expect filter.counts == Counts { questions: 3, slow_reads: 1, reads_avoided: 2 }
}

test "with nothing recalled, everything is safe" (serial: Text) {
  var filter = Filter.of([])
  expect filter.check(serial) == :safe and filter.counts.slow_reads == 0
}

test "any text can be a serial number" (recalled: List<Text>, others: List<Text>, seed: u64) {
  var filter = Filter.of(recalled, seed)
  expect filter.size == Set.of(recalled).size
  for serial in recalled + others {
    expect (filter.check(serial) == :recalled) == recalled.has(serial)
  }
}

test "repeats take no room" {
  var filter = Filter.of(List.filled(1000, "KT-1"))
  expect filter.size == 1 and filter.memory_bytes() == 8 and filter.check("KT-1") == :recalled
}

test "small lists fit, even those that need another hasher" {
  var reseeded = 0
  for size in 0..200 {
    recalled = numbered("R", size)
    var filter = Filter.of(recalled)
    for serial in recalled { expect filter.check(serial) == :recalled }
    expect filter.memory_bytes() <= size * 211 / 100 + 32
    reseeded += Int(filter.hasher != Hasher.new(0))
  }

  expect reseeded > 0
}

test "about one new innocent number in 2,000 raises a false alarm, and is still called safe" {
  prefix = each("", "KT-2027-", "a rather long model name, and then ")
  var filter = Filter.of(numbered(prefix, 10_000))
  for n in 10_000..210_000 { expect filter.check("{prefix}{n}") == :safe }

  // 200,000 questions meet 7.6 tags each, so the mean is 93, with a standard deviation of 10.
  expect 53 <= filter.counts.false_alarms <= 133
  expect filter.counts.slow_reads == filter.counts.false_alarms
  expect filter.counts.slow_reads == filter.master.reads
  expect filter.memory_bytes() == 21_056
}

// Returns a number that isn't recalled, but that the filter would read the master list for.
fn Filter.find_mistaken(self) -> Text {
  var n = 0
  while not @table.may_hold(@hasher.hash("innocent {n}")) { n += 1 }
  "innocent {n}"
}

test "an innocent number costs one slow read, however often it's asked about" {
  var filter = Filter.of(numbered("R", 100))
  mistaken = filter.find_mistaken()
  for _ in 0..10 { expect filter.check(mistaken) == :safe }
  expect filter.counts
    == Counts { questions: 10, slow_reads: 1, reads_avoided: 9, false_alarms: 1, adaptations: 1 }
}

test "recalled numbers are still found after their slots have been through every selector" {
  recalled = ["R0", "R1", "R2"]
  var filter = Filter.of(recalled)
  for _ in 0..30 {
    mistaken = filter.find_mistaken()
    expect filter.check(mistaken) == :safe
    expect not filter.table.may_hold(filter.hasher.hash(mistaken))
    for serial in recalled { expect filter.check(serial) == :recalled }
  }

  expect filter.counts.adaptations >= 30
}

// Under this seed, the prefix cancels the hasher's key. So numbers that have it, and are of the
// same size up to 16 bytes, get the same hash, and with it the same homes and fingerprints.
const weak_seed: u64 = 139_792
const colliding_prefix = "iFNC9zDi"

test "when no fingerprint rejects the mistaken number, the slot stays and the answers are right" {
  var filter = Filter.of(["{colliding_prefix}1"], weak_seed)
  before = filter.table
  for _ in 0..3 { expect filter.check("{colliding_prefix}2") == :safe }
  expect filter.counts == Counts { questions: 3, slow_reads: 3, false_alarms: 3 }
  expect filter.table == before and filter.check("{colliding_prefix}1") == :recalled
}

test "recalled numbers with the same hash are all found, even more than two buckets can hold" {
  recalled = numbered(colliding_prefix, each(2, 10, 100))
  var filter = Filter.of(recalled, weak_seed)
  for serial in recalled { expect filter.check(serial) == :recalled }
}

test "a number that was called safe is recalled once it's added, even after a slot adapted to it" {
  var filter = Filter.of(numbered("R", each(1, 100)))
  mistaken = filter.find_mistaken()
  if each(false, true) { expect filter.check(mistaken) == :safe }
  expect filter.add(mistaken) and filter.check(mistaken) == :recalled
  expect not filter.add(mistaken)
}

test "a filter that grows from nothing loses no number, and stays under 2.4 bytes for each" {
  recalled = numbered("R", 5000)
  var filter = Filter.of([])
  for serial in recalled {
    expect filter.add(serial)
    expect filter.memory_bytes() <= filter.size * 24 / 10 + 32
  }

  expect filter.size == 5000 and filter.counts == Counts { upkeep_reads: filter.master.reads }
  expect filter.counts.upkeep_reads < 20 * filter.size
  for serial in recalled { expect filter.check(serial) == :recalled }
}

test "adding a number whose homes are crowded rebuilds the filter with another hasher" {
  crowd = numbered(colliding_prefix, 10)
  var filter = Filter.of(numbered("R", 1000), weak_seed)
  expect filter.hasher == Hasher.new(weak_seed)
  for serial in crowd { expect filter.add(serial) }
  expect filter.hasher != Hasher.new(weak_seed)
  for serial in crowd + numbered("R", 1000) { expect filter.check(serial) == :recalled }
}
