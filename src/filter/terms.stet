// The terms that a filter's claims are written in. They're never compiled. Keep each apart from the
// code that it judges, however alike they look, or one slip would change both.

part of recall_filter

pub spec fn Filter.is_recalled(self, serial: Str) -> Bool { @master.has(serial) }

pub spec fn Filter.remembers(self, serial: Str) -> Bool { @remembered.has(serial) }

pub spec fn Filter.remembered_count(self) -> Int { @remembered.size() }

pub spec fn Filter.remember_limit(self) -> Int { @remembered.limit }

// Each number on the master list is stored with its true hash, in one of its homes, and its slot
// has one of its tags.
pub spec fn Filter.is_sound(self) -> Bool {
  @master.is_valid(@hasher) and @table.files(@master.hashes())
}

spec fn Filter.are_right(self, answers: [Answer], serials: [Str]) -> Bool {
  answers.size == serials.size
    and every at, serial in serials { (answers[at] == :recalled) == @is_recalled(serial) }
}

spec fn Filter.recalls_also(self, serials: [Str], before: Filter) -> Bool {
  every other: Str {
    @is_recalled(other) == (before.is_recalled(other) or serials.has(other))
  }
}

spec fn Filter.recalls_all_but(self, serials: [Str], before: Filter) -> Bool {
  every other: Str {
    @is_recalled(other) == (before.is_recalled(other) and not serials.has(other))
  }
}

// Every number but this one is recalled, and remembered, just if it was before.
spec fn Filter.keeps_others(self, serial: Str, before: Filter) -> Bool {
  every other: Str {
    other == serial
      or (@is_recalled(other) == before.is_recalled(other)
        and @remembers(other) == before.remembers(other))
  }
}

spec fn Filter.safe_among(self, serials: [Str]) -> [Str] {
  serials.filter(serial => not @is_recalled(serial))
}

spec fn Filter.reads_since(self, before: Filter) -> Int { @master.reads - before.master.reads }

spec fn Filter.uncounted_reads(self) -> Int {
  @master.reads - @counts.slow_reads - @counts.upkeep_reads
}

// Every read has gone to upkeep, and no other count has changed.
spec fn Filter.has_counted_upkeep(self, before: Filter) -> Bool {
  Counts { ..@counts, upkeep_reads: before.counts.upkeep_reads } == before.counts
    and @counts.upkeep_reads == before.counts.upkeep_reads + @reads_since(before)
}

// All that one question does: its answer, and what becomes of the slots, the master list, the
// remembered numbers and the counts.
spec fn Filter.has_answered_one(self, serial: Str, answer: Answer, before: Filter) -> Bool {
  hash = @hasher.hash(serial)
  is_matched = before.table.has_match(hash)
  (answer == :recalled) == @is_recalled(serial)
    and @keeps_recalls(before)
    and (if answer == :safe { @has_learned_to_reject(hash) })
    and @has_adapted(serial, hash, before)
    and (@reads_since(before) > 0) == (is_matched and not before.remembers(serial))
    and (if @reads_since(before) == 0 { @has_skipped(1, before) })
    and @has_remembered(serial, answer, before)
    and (if not is_matched { identical(@remembered, before.remembered) })
    and @has_counted(answer, before)
}

// What one question does to the counts.
spec fn Filter.has_counted(self, answer: Answer, before: Filter) -> Bool {
  reads = @reads_since(before)
  @counts.questions == before.counts.questions + 1
    and @counts.slow_reads == before.counts.slow_reads + reads
    and @counts.reads_avoided == before.counts.reads_avoided + Int(reads == 0)
    and @counts.false_alarms
      == before.counts.false_alarms + reads - Int(answer == :recalled and reads > 0)
    and @counts.adaptations == before.counts.adaptations + @table.changes_since(before.table)
    and @counts.upkeep_reads == before.counts.upkeep_reads
}

// What one question does to the remembered numbers. Only a new one that finds no room can push
// another out.
spec fn Filter.has_remembered(self, serial: Str, answer: Answer, before: Filter) -> Bool {
  may_push_one_out = answer == :recalled
    and not before.remembers(serial)
    and before.remembered_count() == before.remember_limit()
  @remembers(serial) == (answer == :recalled and before.remember_limit() > 0) and every other: Str {
    other == serial
      or @remembers(other) == before.remembers(other)
      or (may_push_one_out and not @remembers(other))
  }
}

spec fn Filter.forgets_only_withdrawn(self, before: Filter) -> Bool {
  every serial: Str {
    @remembers(serial) == (before.remembers(serial) and @is_recalled(serial))
  }
}

// Some questions were answered with no slow read, and nothing else has happened, except perhaps to
// the order of the remembered numbers.
spec fn Filter.has_skipped(self, questions: Int, before: Filter) -> Bool {
  @hasher == before.hasher
    and @table == before.table
    and identical(@master, before.master)
    and @search == before.search
    and @planned == before.planned
    and @size == before.size
    and @counts.questions == before.counts.questions + questions
    and @counts.reads_avoided == before.counts.reads_avoided + questions
    and @counts.slow_reads == before.counts.slow_reads
    and @counts.false_alarms == before.counts.false_alarms
    and @counts.adaptations == before.counts.adaptations
    and @counts.upkeep_reads == before.counts.upkeep_reads
}

// Nothing that an answer depends on has changed but tags.
spec fn Filter.keeps_recalls(self, before: Filter) -> Bool {
  @hasher == before.hasher
    and @size == before.size
    and @table.shape() == before.table.shape()
    and @master.has_same_records(before.master)
}

// All four of the fingerprints that a slot could hold match a hash.
spec fn Filter.is_stuck_with(self, slot: Int, hash: u64) -> Bool {
  @master.hashes().get(slot) is some(some(owner)) and every selector in 0..4 {
    Fingerprints.of(hash).matches(Fingerprints.of(owner).tag(selector))
  }
}

spec fn Filter.has_learned(self, slot: Int, hash: u64) -> Bool {
  if @table.matches_at(slot, hash) { @is_stuck_with(slot, hash) }
}

// A slot still matches a hash only if all of its choices would.
spec fn Filter.has_learned_to_reject(self, hash: u64) -> Bool {
  every slot in 0..@table.slot_count() { @has_learned(slot, hash) }
}

// Some other number's slot matches this one, and has no choice that would reject it.
pub spec fn Filter.cannot_reject(self, serial: Str) -> Bool {
  @has_stuck_slot(serial, @hasher.hash(serial))
}

spec fn Filter.has_stuck_slot(self, serial: Str, hash: u64) -> Bool {
  any slot in 0..@table.slot_count() {
    @table.matches_at(slot, hash)
      and @is_stuck_with(slot, hash)
      and not @master.has_at(slot, serial)
  }
}

// Only slots that matched have changed, and they no longer match. There's one for each false alarm,
// unless a slot had no choice.
spec fn Filter.has_adapted(self, serial: Str, hash: u64, before: Filter) -> Bool {
  (every slot in 0..@table.slot_count() {
    @table.tag(slot) == before.table.tag(slot)
      or (before.table.matches_at(slot, hash) and not @table.matches_at(slot, hash))
  })
    and (@counts.adaptations - before.counts.adaptations
        == @counts.false_alarms - before.counts.false_alarms
      or before.has_stuck_slot(serial, hash))
}
