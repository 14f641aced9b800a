// Says whether a serial number has been recalled, and seldom reads the slow master list to do it.
// After a false alarm it changes the fingerprint that caused it, so asking again costs nothing.
//
//     var filter = Filter.of(["KT-1001", "KT-1002"])
//     expect filter.check("KT-1001") == :recalled
//     expect filter.check("KT-2000") == :safe
//
// This file has the public calls, and each one's claims are its promises. The terms that they use
// are defined in src/filter/terms.stet.

pub module

part src/filter/questions, src/filter/upkeep, src/filter/terms, proofs/recall_filter

import ./src/building { Built, build }
import ./src/cuckoo { Search }
import ./src/hashing { Hasher }
import ./src/master_list { MasterList }
import ./src/numbers { Numbers, segment_count_for }
import ./src/remembered { Remembered }
import ./src/sizing { room_at_start }
import ./src/table { Table }

pub type Answer = safe | recalled

// What a filter has done since it was made.
pub data Counts {
  questions: Size = 0,
  slow_reads: Size = 0,     // Reads of the master list that were made to answer questions.
  reads_avoided: Size = 0,  // Questions that were answered with no slow read.
  false_alarms: Size = 0,   // Slow reads that found some other serial number.
  adaptations: Size = 0,    // False alarms after which the slot took another fingerprint.
  upkeep_reads: Size = 0,   // Reads of the master list that were made to change it.
}

// What a bulletin did. A number that it repeats counts once.
pub data BulletinReport {
  newly_recalled: Size,
  withdrawn: Size,
  not_recalled: List<Text>,  // The withdrawals that weren't recalled, in order of first appearance.
}

// A bulletin was refused, because it both recalls and withdraws this number.
pub data InBothLists { serial: Text }

pub InBothLists is Shown {
  fn text(self) -> LogLine { "the bulletin both recalls and withdraws {@serial}" }
}

// The recalled numbers: their fingerprints in memory, and the simulated master list behind them.
pub type Filter {
  hasher: Hasher,
  table: Table,
  master: MasterList,
  search: Search = Search.new(),
  planned: Size,
  remembered: Remembered,
  pub readonly size: Size,  // How many different numbers are recalled.
  pub readonly counts: Counts = Counts {},
} where counts.reads_avoided <= counts.questions
  claim @is_sound()
  // No call makes a read that it doesn't count, and only a withdrawal ends a recall.
  claim every pub method { @uncounted_reads() == (old self).uncounted_reads() }
  claim every pub method except [withdraw, apply_bulletin] {
    every serial: Str {
      if (old self).is_recalled(serial) { @is_recalled(serial) }
    }
  }
  // Only recalled numbers are remembered. Apart from questions, only a withdrawal changes which.
  claim every serial: Str {
    if @remembers(serial) { @is_recalled(serial) }
  }
  claim every pub method { @remember_limit() == (old self).remember_limit() }
  claim every pub method except [check, check_all] { @forgets_only_withdrawn(old self) }

// Makes a filter of the recalled numbers, which may have repeats. The seed changes which numbers
// raise false alarms, but never an answer.
//
// `planned` is how many recalls to keep room for, in all. It isn't a limit, but while the size
// stays within it, only rare bad luck can bring about a rebuild.
//
// `remember` is how many confirmed recalls to remember, so that asking again about one makes no
// slow read. Past that, the one that was last asked about longest ago is forgotten.
pub fn Filter.of(recalled: [Str], seed: u64 = 0, planned: Size = 0, remember: Size = 0) -> Filter {
  // No number is lost, and none is invented.
  claim every serial: Str { result.is_recalled(serial) == recalled.has(serial) }
  claim result.counts == Counts {} and result.master.reads == 0
  claim result.remember_limit() == remember and result.remembered_count() == 0

  var numbers = Numbers.of(recalled, Hasher.new(seed), segment_count_for(recalled.size))
  while not numbers.remove_repeats() {
    invariant numbers.is_valid() and numbers.has_just(recalled)

    numbers.rehash()
  }

  size = numbers.size()
  var built = build(numbers, room_at_start(size, planned), needs_new_hasher: false, reads: 0)
  built.master.sweep()
  Built { hasher, table, master } = take built
  Filter { hasher, table, master, planned, remembered: Remembered.new(remember), size }
}

// Answers a question. Numbers are compared byte for byte, so case and spaces matter.
pub inline fn Filter.check(edit self, serial: Str) -> Answer {
  // No recall is missed or made up, and adapting leaves the same numbers recalled.
  claim (result == :recalled) == @is_recalled(serial)
  claim @keeps_recalls(old self)

  // A recall is announced only after a read of the master list, unless it's remembered.
  claim if result == :recalled {
    @master.reads > old @master.reads or (old self).remembers(serial)
  }

  // After a safe answer, a slot still matches the number only if all of its choices would.
  claim if result == :safe { @has_learned_to_reject(@hasher.hash(serial)) }

  // Whatever the answer, each false alarm adapts its slot, unless some slot has no choice. The
  // master list is read only if some slot matches, and never for a remembered number. A number
  // that's called recalled is remembered, and no other is. The counts say what happened.
  claim @has_answered_one(serial, result, old self)

  // This is inlined into the caller's loop, where every instruction shows in the time.
  hash = @hasher.hash(serial)
  proof recalls_match(self, serial)
  if @table.rules_out(hash) {
    @count_unread(1)
    return :safe
  }

  @look_closely(serial, hash)
}

// Does what `check` would do for each number in turn. It's faster, since it waits for memory once
// for a whole batch, and shares the batches among the cores.
pub fn Filter.check_all(edit self, serials: [Str]) -> List<Answer> {
  claim same as Filter.check_each
  claim @keeps_recalls(old self) and @are_right(result, serials)

  if serials.size < min_screened { @check_each(serials) } else { @check_in_windows(serials) }
}

// Recalls another number. Returns false if it was recalled already.
//
// Now and then this rebuilds the filter, which reads the whole master list and starts every slot on
// its first fingerprint again. So plan for the numbers that you expect, or add a lot by bulletin.
pub fn Filter.add(edit self, serial: Str) -> Bool {
  // This number is recalled, along with every earlier one and no other.
  claim @recalls_also([serial], old self)
  claim result == not (old self).is_recalled(serial) and @size == old @size + Int(result)
  claim if not result { @table == old @table }

  // Every read is counted as upkeep, and a rebuild makes one for each record.
  claim @has_counted_upkeep(old self)
  claim if Filter.rebuild_with called { @reads_since(old self) >= (old @master).record_count() }

  reads_before = @master.reads
  hash = @hasher.hash(serial)
  @prefetch_records(hash)
  is_new = @find_slot(serial, hash) is none
  if is_new { @finish_change(:add, [serial]) }
  @counts.upkeep_reads += @master.reads - reads_before
  is_new
}

// Withdraws a recall. Returns false if the number wasn't recalled.
//
// As the list shrinks, this now and then rebuilds the filter to give memory back.
pub fn Filter.withdraw(edit self, serial: Str) -> Bool {
  // This number is safe, and no other's answer changes.
  claim @recalls_all_but([serial], old self)
  claim result == (old self).is_recalled(serial) and @size == old @size - Int(result)
  claim if not result { @table == old @table and @keeps_recalls(old self) }
  claim @has_counted_upkeep(old self)

  reads_before = @master.reads
  was_recalled = @remove(serial)
  if was_recalled { @finish_change(:withdrawal, []) }
  @counts.upkeep_reads += @master.reads - reads_before
  was_recalled
}

// Recalls some numbers and withdraws others, with at most one rebuild. If any number is in both
// lists, it changes nothing, and fails with the first such number in `recalls`.
pub fn Filter.apply_bulletin(edit self, recalls: [Str], withdrawals: [Str]) -> BulletinReport
    fails InBothLists {
  // It takes effect whole, or not at all.
  claim if recalls.first_where(serial => withdrawals.has(serial)) is some(first) {
    fails InBothLists { serial } and serial == first and identical(self, old self)
  } else {
    succeeds and every serial: Str {
      @is_recalled(serial)
        == (recalls.has(serial) or ((old self).is_recalled(serial) and not withdrawals.has(serial)))
    }
  }

  // The report is exact.
  claim if succeeds {
    result.newly_recalled == (old self).safe_among(Set.of(recalls).keys()).size
      and result.not_recalled == (old self).safe_among(Set.of(withdrawals).keys())
      and result.withdrawn == Set.of(withdrawals).size - result.not_recalled.size
      and @size == old @size + result.newly_recalled - result.withdrawn
  }

  claim @has_counted_upkeep(old self)
  claim Filter.rebuild_with.calls.size <= 1

  leaving = Set.of(withdrawals)
  if recalls.first_where(serial => leaving.has(serial)) is some(serial) {
    fail InBothLists { serial }
  }

  // The withdrawals come first, to make room for the recalls.
  reads_before = @master.reads
  not_recalled = @remove_all(leaving.keys())
  withdrawn = leaving.size - not_recalled.size
  arriving = Set.of(recalls).keys()
  proof same_are_safe(self, old self, arriving)
  newcomers = @find_unlisted(arriving)
  if withdrawn + newcomers.size > 0 { @finish_change(:bulletin, newcomers) }
  @counts.upkeep_reads += @master.reads - reads_before
  BulletinReport { newly_recalled: newcomers.size, withdrawn, not_recalled }
}

// The memory that the fingerprints and selectors take. It leaves out the remembered numbers and the
// simulated master list.
pub fn Filter.memory_bytes(self) -> Int { @table.memory_bytes() }
