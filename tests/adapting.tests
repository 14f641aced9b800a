// False alarms, and how a slot learns from them.
import /recall_filter { Counts, Filter, find_mistaken, hasher_of, master_reads, table_of }
import /src/fingerprints { selector_of }
import ./helpers { colliding, numbered, weak_seed }

test "about one new innocent number in 2,000 raises a false alarm, and is still called safe" {
  prefix = each("", "KT-2027-", "a rather long model name, and then ")
  var filter = Filter.of(numbered(prefix, 10_000))
  for n in 10_000..210_000 { expect filter.check("{prefix}{n}") == :safe }

  // 200,000 questions meet 7.6 tags each, so the mean is 93, with a standard deviation of 10.
  expect 53 <= filter.counts.false_alarms <= 133
  expect filter.counts.slow_reads == filter.counts.false_alarms
  expect filter.counts.slow_reads == master_reads(filter)
  expect filter.memory_bytes() == 21_056
}

test "an innocent number costs one slow read, however often it's asked about" {
  var filter = Filter.of(numbered("R", 100))
  mistaken = find_mistaken(filter)
  for _ in 0..10 { expect filter.check(mistaken) == :safe }
  expect filter.counts
    == Counts { questions: 10, slow_reads: 1, reads_avoided: 9, false_alarms: 1, adaptations: 1 }
}

test "recalled numbers are still found after their slots have been through every selector" {
  recalled = ["R0", "R1", "R2"]
  var filter = Filter.of(recalled)
  for _ in 0..30 {
    mistaken = find_mistaken(filter)
    expect filter.check(mistaken) == :safe
    expect not table_of(filter).may_hold(hasher_of(filter).hash(mistaken))
    for serial in recalled { expect filter.check(serial) == :recalled }
  }

  expect filter.counts.adaptations >= 30
}

test "a slot goes round its selectors in a circle" {
  var filter = Filter.of(["R0"])
  for selector in [1, 2, 3, 0, 1] {
    expect filter.check(find_mistaken(filter)) == :safe
    expect selector_of(table_of(filter).tag(0)) == selector
  }
}

test "when no fingerprint rejects the mistaken number, the slot stays and the answers are right" {
  var filter = Filter.of([colliding(1)], weak_seed)
  before = copy table_of(filter)
  for _ in 0..3 { expect filter.check(colliding(2)) == :safe }
  expect filter.counts == Counts { questions: 3, slow_reads: 3, false_alarms: 3 }
  expect table_of(filter) == before and filter.check(colliding(1)) == :recalled
}
