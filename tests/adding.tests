// Adding recalls one at a time, and growing the table for them.
import /recall_filter {
  Counts, Filter, adapt_every_slot, find_mistaken, is_rebuilt_by, master_reads,
  moves_of_last_insert, tagged_records,
}
import ./helpers { numbered, report }

test "a number that was called safe is recalled once it's added, even after a slot adapted to it" {
  var filter = Filter.of(numbered("R", each(1, 100)))
  mistaken = find_mistaken(filter)
  if each(false, true) { expect filter.check(mistaken) == :safe }
  expect filter.add(mistaken) and filter.check(mistaken) == :recalled
  expect not filter.add(mistaken)
}

test "a filter that grows from nothing loses no number, and stays under 2.4 bytes for each" {
  recalled = numbered("R", 5000)
  var filter = Filter.of([])
  for serial in recalled {
    expect filter.add(serial)
    expect filter.memory_bytes() <= filter.size * 24 / 10 + 32
  }

  expect filter.size == 5000 and filter.counts == Counts { upkeep_reads: master_reads(filter) }
  expect filter.counts.upkeep_reads < 20 * filter.size
  for serial in recalled { expect filter.check(serial) == :recalled }
}

test "a rebuild costs one read for each number, and finding a repeat costs one" {
  var filter = Filter.of(numbered("R", 19))
  expect filter.memory_bytes() == 40 and filter.counts == Counts {}

  // A twentieth number would fill the last slot, so the table grows with no search for room.
  expect is_rebuilt_by(edit filter, (edit grown) => { expect grown.add("R19") })
  expect filter.memory_bytes() > 40 and filter.counts == Counts { upkeep_reads: 19 }
  expect not filter.add("R0") and filter.counts == Counts { upkeep_reads: 20 }
}

test "an add that grows the table leaves a little less room than a bulletin would" {
  var added = Filter.of(numbered("KT-", 110))
  expect added.add("KT-110") and added.memory_bytes() == 232 and added.counts.upkeep_reads == 0

  var told = copy added
  expect added.add("KT-111") and added.memory_bytes() == 264
  expect told.apply_bulletin(["KT-111"], []) == report(1, 0) and told.memory_bytes() == 272
  expect added.counts.upkeep_reads == 111 and told.counts.upkeep_reads == 111
}

test "an add that doesn't rebuild keeps what each slot has learned, even if its number moves" {
  var filter = Filter.of(numbered("R", 100)), moves = 0
  for serial in numbered("new ", 100) {
    (learned, memory) = (adapt_every_slot(edit filter), filter.memory_bytes())
    is_rebuilt = is_rebuilt_by(edit filter, (edit grown) => { expect grown.add(serial) })
    expect is_rebuilt == (filter.memory_bytes() > memory)
    if is_rebuilt { continue }
    expect Set.of(tagged_records(edit filter)).has_all(Set.of(learned))
    moves += moves_of_last_insert(filter)
  }

  expect moves >= 20
}
