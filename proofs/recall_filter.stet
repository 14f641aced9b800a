// Why a question that matches no slot is safe, and can be skipped.

part of recall_filter

// A slot that has a number matches that number's hash.
proof fn recalls_match(filter: Filter, serial: Str) {
  spec hash = filter.hasher.hash(serial)
  claim every slot in 0..filter.table.slot_count() {
    if filter.master.has_at(slot, serial) { filter.table.matches_at(slot, hash) }
  } by {
    prove filter.master.hashes()[slot] == hash
  }

  claim filter.is_recalled(serial)
    == any slot in 0..filter.table.slot_count() { filter.master.has_at(slot, serial) }
  claim if filter.is_recalled(serial) { filter.table.has_match(hash) }
}

// What `check_each` does with a stretch of questions that match no slot.
proof fn unmatched_are_skipped(first: Filter, serials: [Str], from: Size, to: Size) {
  spec before = Filter.check_each.given(first, serials).after(from).self

  require from <= to <= serials.size
  require every at in from..to + 1 { Filter.check_each.given(first, serials).reaches(at) }
  require every at in from..to { not before.table.has_match(before.hasher.hash(serials[at])) }
  decreases to - from

  claim Filter.check_each.given(first, serials).after(to).self.has_skipped(to - from, before)
  claim Filter.check_each.given(first, serials).after(to).answers
    == Filter.check_each.given(first, serials).after(from).answers
      + List.filled(to - from, Answer.safe)

  if from < to { unmatched_are_skipped(first, serials, from, to - 1) }
}
