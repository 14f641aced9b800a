// Keeping room for a planned number of recalls.
import /recall_filter { Filter, adapt_every_slot, hasher_of, is_rebuilt_by, tagged_records }
import /src/hashing { Hasher }
import ./helpers { colliding, numbered, report, weak_seed }

test "within its plan, a filter fills, turns over and empties with no rebuild" {
  planned = each(2, 5, 20, 100, 1000)
  var filter = Filter.of(["stays"], planned: planned)
  [(_, learned)] = adapt_every_slot(edit filter) else panic("there's one number")
  expect not is_rebuilt_by(edit filter, (edit within) => {
    for n in 1..planned { expect within.add("R{n}") }
    for n in 1..=2000 {
      expect within.withdraw("R{n}") and within.add("R{n + planned - 1}")
    }

    for n in 1..planned { expect within.withdraw("R{2000 + n}") }
  })

  expect tagged_records(edit filter).map(((_, tag)) => tag) == [learned]
}

test "a plan isn't a limit, and lasts through rebuilds" {
  recalled = numbered("R", 1000)
  var filter = Filter.of(["stays"], planned: 200)
  for serial in recalled { expect filter.add(serial) }
  for serial in recalled {
    expect filter.withdraw(serial)
    expect filter.memory_bytes() <= 3 * max(filter.size, 200) + 64
  }

  learned = Set.of(adapt_every_slot(edit filter))
  expect not is_rebuilt_by(edit filter, (edit within) => {
    for serial in recalled[..199] { expect within.add(serial) }
  })

  expect Set.of(tagged_records(edit filter)).has_all(learned)
}

test "a plan that's smaller than the list takes no memory until the list shrinks" {
  (planned, memory_when_empty) = each((100, 272), (0, 8))
  recalled = numbered("KT-", 1000)
  var filter = Filter.of(recalled, planned: planned)
  expect filter.memory_bytes() == 2112
  expect filter.apply_bulletin([], recalled) == report(0, 1000)
  expect filter.memory_bytes() == memory_when_empty
}

test "a plan lasts through a rebuild for a number that couldn't be placed" {
  var filter = Filter.of([], weak_seed, planned: 1000)
  memory = filter.memory_bytes()
  for n in 0..10 { expect filter.add(colliding(n)) }
  expect hasher_of(filter) != Hasher.new(weak_seed) and filter.memory_bytes() >= memory
}
