// Withdrawing recalls one at a time, and shrinking the table after them.
import /recall_filter {
  Counts, Filter, adapt_every_slot, find_mistaken, is_rebuilt_by, hasher_of, master_reads, table_of,
  tagged_records,
}
import /src/hashing { Hasher }
import ./helpers { colliding, numbered, recalls_all, weak_seed }

test "a withdrawn number is safe until it's recalled again" {
  var filter = Filter.of(["A", "B"])
  expect filter.withdraw("A") and not filter.withdraw("A") and not filter.withdraw("b")
  expect filter.size == 1 and filter.counts.upkeep_reads >= 1
  expect filter.counts == Counts { upkeep_reads: master_reads(filter) }
  expect filter.check("A") == :safe and filter.check("B") == :recalled
  expect filter.add("A") and filter.check("A") == :recalled
}

test "withdrawing an innocent number that matches a fingerprint changes only the upkeep count" {
  recalled = numbered("KT-", 10_000)
  var filter = Filter.of(recalled), second = Filter.of(recalled)
  mistaken = find_mistaken(second)
  expect not filter.withdraw(mistaken) and table_of(filter) == table_of(second)
  expect filter.size == 10_000 and filter.counts == Counts { upkeep_reads: 1 }
  expect second.check(mistaken) == :safe and second.counts.false_alarms == 1
  expect recalls_all(edit filter, recalled)
}

test "withdrawing a number leaves the others that have the same hash" {
  recalled = List.filled_by(3, colliding)
  var filter = Filter.of(recalled, weak_seed)
  gone = recalled[each(0..3)]
  expect hasher_of(filter) == Hasher.new(weak_seed) and not filter.withdraw(colliding(3))
  expect filter.withdraw(gone) and not filter.withdraw(gone)
  for serial in recalled { expect (filter.check(serial) == :safe) == (serial == gone) }
}

test "a withdrawal usually costs one read, and one more if another number moves into its slot" {
  var filter = Filter.of(["A", "B", "C"])
  expect filter.withdraw("C") and filter.counts == Counts { upkeep_reads: 1 }
  expect filter.withdraw("A") and filter.counts == Counts { upkeep_reads: 3 }
}

test "a withdrawal costs two more reads for a matching slot that remembering left unadapted" {
  (remember, reads) = each((0, 2), (1, 4))
  var filter = Filter.of(["KT-A", "KT-7335"], remember: remember)
  expect filter.check("KT-7335") == :recalled and filter.add("LOT-0") and filter.add("LOT-1")
  expect filter.check("KT-7335") == :recalled

  reads_before = filter.counts.upkeep_reads
  expect filter.withdraw("KT-7335") and filter.counts.upkeep_reads == reads_before + reads
  expect filter.check("KT-7335") == :safe and filter.check("KT-A") == :recalled
}

test "a withdrawal that doesn't rebuild keeps what the other slots have learned" {
  var filter = Filter.of(numbered("R", 100))
  learned = Set.of(adapt_every_slot(edit filter))
  for serial in numbered("R", 30) { expect filter.withdraw(serial) }
  kept = Set.of(tagged_records(edit filter))
  expect kept.size == 70 and learned.has_all(kept)
}

test "a filter gives memory back as its list shrinks, and loses no number" {
  recalled = numbered("R", 3000)
  var filter = Filter.of(recalled)
  for serial in recalled {
    expect filter.withdraw(serial)
    expect filter.memory_bytes() <= 3 * filter.size + 64
  }

  expect filter.size == 0 and filter.counts == Counts { upkeep_reads: master_reads(filter) }
  expect filter.counts.upkeep_reads < 10 * recalled.size
  for serial in recalled { expect filter.check(serial) == :safe }
}

test "a table shrinks just when it would take over 3 bytes for each number, plus 64" {
  recalled = numbered("KT-", 1000)
  var filter = Filter.of(recalled)
  for serial in recalled[..1000 - 517] {
    expect filter.withdraw(serial)
    expect filter.memory_bytes() == match filter.size {
      683..=999 => 2112
      518..=682 => 1616
      else => 1224
    }
  }
}

test "a few numbers that come and go don't rebuild a filter that has just grown or shrunk" {
  var filter = Filter.of(numbered("R", 1500))
  (is_growing, first_memory) = (each(true, false), filter.memory_bytes())
  var is_rebuilt = false
  while not is_rebuilt {
    is_rebuilt = is_rebuilt_by(edit filter, (edit changed) => {
      size = changed.size
      expect if is_growing { changed.add("R{size}") } else { changed.withdraw("R{size - 1}") }
    })
  }

  (few, memory) = (numbered("R", 10), filter.memory_bytes())
  expect memory != first_memory
  expect not is_rebuilt_by(edit filter, (edit resized) => {
    for _ in 0..20 {
      for serial in few { expect resized.withdraw(serial) }
      for serial in few { expect resized.add(serial) and resized.add("new {serial}") }
      for serial in few { expect resized.withdraw("new {serial}") }
    }
  })

  expect filter.memory_bytes() == memory
}
