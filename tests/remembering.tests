// Remembering confirmed recalls.
import /recall_filter { Answer, Counts, Filter, InBothLists, master_reads }
import ./helpers { colliding, numbered, recalls_all, report, weak_seed }

// Asks about each number in turn, and returns how many slow reads each question made.
fn Filter.costs_of(edit self, serials: [Str], answer: Answer = :recalled) -> List<Int> {
  serials.map(serial => {
    reads_before = master_reads(self)
    expect @check(serial) == answer
    master_reads(self) - reads_before
  })
}

test "a remembered recall costs one slow read, however often it's asked about" {
  var filter = Filter.of(["A", "B"], remember: each(2, 1 << 56))
  expect filter.costs_of(["A", "A", "A"]) == [1, 0, 0]
  expect filter.counts == Counts { questions: 3, slow_reads: 1, reads_avoided: 2 }
}

test "by default, or with a limit of 0, nothing is remembered" {
  var filter = each(Filter.of(["A", "B"]), Filter.of(["A", "B"], remember: 0))
  expect filter.costs_of(["A", "A", "A"]) == [1, 1, 1]
  expect filter.counts == Counts { questions: 3, slow_reads: 3 }
}

test "the number that was last asked about longest ago is forgotten" {
  var one_by_one = Filter.of(["A", "B", "C"], remember: 2)
  var batched = copy one_by_one
  serials = ["A", "B", "A", "C", "A", "B"]
  expect one_by_one.costs_of(serials) == [1, 1, 0, 1, 0, 1]
  expect batched.check_all(serials) == List.filled(6, Answer.recalled) and batched == one_by_one
  expect batched.counts == Counts { questions: 6, slow_reads: 4, reads_avoided: 2 }
}

test "neither a safe answer nor an add makes a number remembered" {
  var filter = Filter.of(["A", "B"], remember: 1)
  expect filter.check_all(["A", "Z", "A"]) == [:recalled, :safe, :recalled]
  expect filter.counts.slow_reads == 1 and filter.add("C")
  expect filter.costs_of(["A", "C", "A"]) == [0, 1, 1]
  expect filter.counts.questions == 6
  expect filter.counts.slow_reads == 3 and filter.counts.reads_avoided == 3
}

test "what's remembered lasts through a rebuild, and costs no upkeep" {
  remember = each(10, 0)
  var filter = Filter.of(numbered("KT-", 100), remember: remember)
  expect filter.costs_of(["KT-7"]) == [1]
  for serial in numbered("LOT-", 1000) { expect filter.add(serial) }
  expect filter.check("KT-7") == :recalled and filter.counts.upkeep_reads == 14_818
  expect filter.counts.slow_reads == if remember == 0 { 2 } else { 1 }
}

test "a withdrawn number is forgotten, even if it's recalled again before anyone asks" {
  var filter = Filter.of(["A", "B", "C"], remember: 2)
  expect filter.costs_of(["B", "A"]) == [1, 1]
  expect if each(true, false) {
    filter.withdraw("A")
  } else {
    filter.apply_bulletin([], ["A"]) == report(0, 1)
  }

  if each(true, false) { expect filter.check("A") == :safe }

  // C takes the place that A left, so B stays.
  expect filter.costs_of(["C", "B"]) == [1, 0]
  expect filter.add("A") and filter.costs_of(["A", "A"]) == [1, 0]
}

test "only that very number is remembered, and not one with the same hash" {
  var filter = Filter.of([colliding(1), colliding(2)], weak_seed, remember: 2)
  expect filter.costs_of([colliding(2), colliding(2)]) == [2, 0]
  expect filter.costs_of([colliding(3), colliding(3)], :safe) == [2, 2]

  // The other slot still matches it, so the filter does look among the remembered numbers.
  expect filter.withdraw(colliding(2)) and filter.costs_of([colliding(2)], :safe) == [1]
}

test "the empty text is recalled, remembered and withdrawn like any other number" {
  var filter = Filter.of([], remember: 1)
  expect filter.add("") and recalls_all(edit filter, ["", ""]) and filter.check(" ") == :safe
  expect filter.apply_bulletin([], [""]) == report(0, 1) and filter.check("") == :safe
  expect filter.counts == Counts { questions: 4, slow_reads: 1, reads_avoided: 3, upkeep_reads: 1 }
}

test "a refused bulletin leaves the remembered numbers as they were, and in their order" {
  var filter = Filter.of(["A", "B", "C"], remember: 2)
  expect recalls_all(edit filter, ["A", "B"])
  expect filter.apply_bulletin(["A"], ["A", "B"]) fails InBothLists { serial: "A" }
  expect filter.costs_of(["C", "B", "A"]) == [1, 0, 1]
}

test "a bulletin that recalls a remembered number again reads its slot, and leaves it remembered" {
  var filter = Filter.of(["A", "B"], remember: 1)
  expect filter.check("A") == :recalled
  expect filter.apply_bulletin(["B", "A"], ["Z"]) == report(0, 0, ["Z"])
  expect filter.counts.upkeep_reads == 2 and filter.costs_of(["A"]) == [0]
}

test "changing a copy leaves the original's recalls, remembered numbers and counts alone" {
  var original = Filter.of(["A", "B"], remember: 2)
  expect original.check("A") == :recalled

  var changed = copy original
  expect changed.withdraw("A") and changed.add("C")
  expect changed.check("A") == :safe and changed.check("C") == :recalled
  expect original.check("A") == :recalled and original.check("C") == :safe
  expect original.counts == Counts { questions: 3, slow_reads: 1, reads_avoided: 2 }
}
