// Recalling one list and withdrawing another, whole or not at all.
import /recall_filter {
  Counts, Filter, InBothLists, adapt_every_slot, hasher_of, master_reads, tagged_records,
}
import /src/hashing { Hasher }
import ./helpers { colliding, numbered, recalls_all, report, weak_seed }

test "a bulletin reports what it did, and counts repeats once" {
  var filter = Filter.of(["A", "B", "C"])
  expect filter.apply_bulletin(["C", "D", "D", "E"], ["Z", "A", "Y", "A", "Z"])
    == report(2, 1, ["Z", "Y"])
  expect filter.size == 4 and filter.counts == Counts { upkeep_reads: master_reads(filter) }
  expect recalls_all(edit filter, ["B", "C", "D", "E"]) and filter.check("A") == :safe

  before = filter
  expect filter.apply_bulletin([], []) == report(0, 0) and filter == before
}

test "a bulletin with a number in both lists is refused, and changes nothing" {
  var filter = Filter.of(["A", "B"])
  before = filter
  expect filter.apply_bulletin(["X", "Y", "B"], ["A", "B", "Y"]) fails InBothLists { serial: "Y" }
  expect filter == before and filter.size == 2 and filter.counts == Counts {}
  expect filter.check_all(["A", "B", "X", "Y"]) == [:recalled, :recalled, :safe, :safe]
}

expect "{InBothLists { serial: "Y" }}" == "the bulletin both recalls and withdraws Y"

test "a bulletin that outgrows the table costs one read for each number that was there" {
  var filter = Filter.of(numbered("R", 100), planned: each(0, 150))
  expect filter.apply_bulletin(numbered("new ", 200), []) == report(200, 0)
  expect filter.counts == Counts { upkeep_reads: 100 }
  expect recalls_all(edit filter, numbered("R", 100) + numbered("new ", 200))
}

test "a bulletin's withdrawals make room for its recalls, and the rest keep what they've learned" {
  var filter = Filter.of(numbered("R", 200), planned: each(0, 200))
  learned = Set.of(adapt_every_slot(edit filter))
  expect filter.apply_bulletin(numbered("new ", 140), numbered("R", 150)) == report(140, 150)
  expect tagged_records(edit filter).count(tagged => learned.has(tagged)) == 50
}

test "a bulletin that finds no room partway still takes effect whole" {
  recalls = numbered("early ", 10) + List.filled_by(10, colliding) + numbered("late ", 10)
  var filter = Filter.of(numbered("R", 100), weak_seed, planned: 1000)
  expect filter.apply_bulletin(recalls, ["R99"]) == report(30, 1)
  expect hasher_of(filter) != Hasher.new(weak_seed) and filter.size == 129
  expect recalls_all(edit filter, recalls + numbered("R", 99)) and filter.check("R99") == :safe
  expect tagged_records(edit filter).size == 129
}
