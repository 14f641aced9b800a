// Why a question that matches no slot is safe, and can be skipped.

part of recall_filter

// A slot that has a number matches that number's hash.
proof fn recalls_match(filter: Filter, serial: Str) {
  spec hash = filter.hasher.hash(serial)
  claim every slot in 0..filter.table.slot_count() {
    if filter.master.has_at(slot, serial) { filter.table.matches_at(slot, hash) }
  } by {
    prove filter.master.hashes()[slot] == hash
  }

  claim filter.is_recalled(serial)
    == any slot in 0..filter.table.slot_count() { filter.master.has_at(slot, serial) }
  claim if filter.is_recalled(serial) { filter.table.has_match(hash) }
}

proof fn same_are_safe(filter: Filter, before: Filter, serials: [Str]) {
  require every serial in serials { filter.is_recalled(serial) == before.is_recalled(serial) }
  claim filter.safe_among(serials) == before.safe_among(serials)
}

// The first questions have been answered rightly and counted, and the other answers still say safe.
spec fn Filter.has_answered(
  self,
  done: Int,
  answers: [Answer],
  serials: [Str],
  before: Filter,
) -> Bool {
  0 <= done <= serials.size
    and answers.size == serials.size
    and @keeps_recalls(before)
    and @uncounted_reads() == before.uncounted_reads()
    and @are_right(answers[..done], serials[..done])
    and every at in done..serials.size { answers[at] == :safe }
}

proof fn unmatched_are_safe(filter: Filter, serials: [Str], from: Size, to: Size) {
  require from <= to <= serials.size
  require every at in from..to { not filter.table.has_match(filter.hasher.hash(serials[at])) }
  claim every at in from..to { not filter.is_recalled(serials[at]) } by {
    recalls_match(filter, serials[at])
  }
}

// What `check_each` does with a stretch of questions that match no slot.
proof fn unmatched_are_skipped(first: Filter, serials: [Str], from: Size, to: Size) {
  spec before = Filter.check_each.given(first, serials).after(from).self

  require from <= to <= serials.size
  require every at in from..to + 1 { Filter.check_each.given(first, serials).reaches(at) }
  require every at in from..to { not before.table.has_match(before.hasher.hash(serials[at])) }
  decreases to - from

  claim Filter.check_each.given(first, serials).after(to).self.has_skipped(to - from, before)
  claim identical(
    Filter.check_each.given(first, serials).after(to).self.remembered,
    before.remembered,
  )
  claim Filter.check_each.given(first, serials).after(to).answers
    == Filter.check_each.given(first, serials).after(from).answers
      + List.filled(to - from, Answer.safe)

  if from < to { unmatched_are_skipped(first, serials, from, to - 1) }
}
