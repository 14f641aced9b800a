// Says whether a serial number has been recalled, and seldom reads the slow master list to do it.
// After a false alarm it changes the fingerprint that caused it, so asking again costs nothing.
//
//     var filter = Filter.of(["KT-1001", "KT-1002"])
//     expect filter.check("KT-1001") == :recalled
//     expect filter.check("KT-2000") == :safe

pub module

part proofs/recall_filter

import ./src/building { Built, build }
import ./src/cuckoo { Search, Tenants, slots_per_bucket }
import ./src/fingerprints { Fingerprints, selector_of }
import ./src/hashing { Hasher, finish }
import ./src/master_list { MasterList }
import ./src/numbers { Numbers, segment_count_for }
import ./src/remembered { Remembered }
import ./src/screening { Suspect, are_suspects, find_suspects }
import ./src/sizing { is_too_large, is_too_small, room_at_rebuild, room_at_start }
import ./src/stems { Record, no_record }
import ./src/table { Table, one_more_change }

// A shorter list isn't worth screening.
const min_screened = 8

// How many questions `check_all` screens at once, at most.
const max_window = 4096

pub type Answer = safe | recalled

// What a filter has done since it was made.
pub data Counts {
  questions: Size = 0,
  slow_reads: Size = 0,     // Reads of the master list that were made to answer questions.
  reads_avoided: Size = 0,  // Questions that were answered with no slow read.
  false_alarms: Size = 0,   // Slow reads that found some other serial number.
  adaptations: Size = 0,    // False alarms after which the slot took another fingerprint.
  upkeep_reads: Size = 0,   // Reads of the master list that were made to change it.
}

// What a bulletin did. A number that it repeats counts once.
pub data BulletinReport {
  newly_recalled: Size,
  withdrawn: Size,
  not_recalled: List<Text>,  // The withdrawals that weren't recalled, in order of first appearance.
}

// A bulletin was refused, because it both recalls and withdraws this number.
pub data InBothLists { serial: Text }

pub InBothLists is Shown {
  fn text(self) -> LogLine { "the bulletin both recalls and withdraws {@serial}" }
}

// The recalled numbers: their fingerprints in memory, and the simulated master list behind them.
pub type Filter {
  hasher: Hasher,
  table: Table,
  master: MasterList,
  search: Search = Search.new(),
  planned: Size,
  remembered: Remembered,
  pub readonly size: Size,  // How many different numbers are recalled.
  pub readonly counts: Counts = Counts {},
} where counts.reads_avoided <= counts.questions
  claim @is_sound()
  // No call makes a read that it doesn't count, and only a withdrawal ends a recall.
  claim every pub method { @uncounted_reads() == (old self).uncounted_reads() }
  claim every pub method except [withdraw, apply_bulletin] {
    every serial: Str {
      if (old self).is_recalled(serial) { @is_recalled(serial) }
    }
  }
  // Only recalled numbers are remembered. Apart from questions, only a withdrawal changes which.
  claim every serial: Str {
    if @remembers(serial) { @is_recalled(serial) }
  }
  claim every pub method { @may_remember() == (old self).may_remember() }
  claim every pub method except [check, check_all] { @forgets_only_withdrawn(old self) }

// Makes a filter of the recalled numbers, which may have repeats. The seed changes which numbers
// raise false alarms, but never an answer.
//
// `planned` is how many recalls to keep room for, in all. It isn't a limit, but while the size
// stays within it, only rare bad luck can bring about a rebuild.
//
// `remember` is how many confirmed recalls to remember, so that asking again about one makes no
// slow read. Past that, the one that was last asked about longest ago is forgotten.
pub fn Filter.of(recalled: [Str], seed: u64 = 0, planned: Size = 0, remember: Size = 0) -> Filter {
  // No number is lost, and none is invented.
  claim every serial: Str { result.is_recalled(serial) == recalled.has(serial) }
  claim result.counts == Counts {} and result.master.reads == 0
  claim result.may_remember() == remember and result.remembered_count() == 0

  var numbers = Numbers.of(recalled, Hasher.new(seed), segment_count_for(recalled.size))
  while not numbers.remove_repeats() {
    invariant numbers.is_valid() and numbers.has_just(recalled)

    numbers.rehash()
  }

  size = numbers.size()
  var built = build(numbers, room_at_start(size, planned), needs_new_hasher: false, reads: 0)
  built.master.sweep()
  Built { hasher, table, master } = take built
  Filter { hasher, table, master, planned, remembered: Remembered.new(remember), size }
}

// Answers a question. Numbers are compared byte for byte, so case and spaces matter.
pub inline fn Filter.check(edit self, serial: Str) -> Answer {
  // No recall is missed or made up, and adapting leaves the same numbers recalled.
  claim (result == :recalled) == @is_recalled(serial)
  claim @keeps_recalls(old self)

  // A recall is announced only after a read of the master list, unless it's remembered.
  claim if result == :recalled {
    @master.reads > old @master.reads or (old self).remembers(serial)
  }

  // After a safe answer, a slot still matches the number only if all of its choices would.
  claim if result == :safe {
    every slot in 0..@table.slot_count() { @has_learned(slot, @hasher.hash(serial)) }
  }

  // Whatever the answer, each false alarm adapts its slot, unless some slot has no choice.
  claim @has_adapted(serial, @hasher.hash(serial), old self)

  // The master list is read only if some slot matches, and never for a remembered number.
  claim (@master.reads > old @master.reads)
    == ((old @table).has_match(@hasher.hash(serial)) and not (old self).remembers(serial))
  claim if @master.reads == old @master.reads { @has_skipped(1, old self) }

  // A number that's called recalled is remembered, and no other is.
  claim @has_remembered(serial, result, old self)
  claim if not (old @table).has_match(@hasher.hash(serial)) {
    identical(@remembered, old @remembered)
  }

  // The counts say what the master list and the table saw.
  claim @has_counted(result, old self)

  // This is inlined into the caller's loop, where every instruction shows in the time.
  hash = @hasher.hash(serial)
  proof recalls_match(self, serial)
  if @table.rules_out(hash) {
    @count_unread(1)
    return :safe
  }

  @look_closely(serial, hash)
}

// Does what `check` would do for each number in turn. It's faster, since it waits for memory once
// for a whole batch, and shares the batches among the cores.
pub fn Filter.check_all(edit self, serials: [Str]) -> List<Answer> {
  claim same as Filter.check_each
  claim @keeps_recalls(old self) and @are_right(result, serials)

  if serials.size < min_screened { return @check_each(serials) }

  var answers = List.filled(serials.size, Answer.safe), done = 0, window = max_window
  while done < serials.size {
    invariant window > 0 and @has_answered(done, answers, serials, old self)
    invariant identical(self, Filter.check_each.after(done).self)
    invariant answers[..done] == Filter.check_each.after(done).answers

    (start, adaptations) = (done, @counts.adaptations)
    var end = min(start + window, serials.size)
    suspects = @screen(serials[start..end])
    spec screened = @table
    for next, suspect in suspects {
      invariant done == start + if next == 0 { 0 } else { suspects[next - 1].at + 1 }
      invariant end == min(start + window, serials.size)
      invariant @table == screened and @counts.adaptations == adaptations
      invariant @has_answered(done, answers, serials, old self)
      invariant identical(self, Filter.check_each.after(done).self)
      invariant answers[..done] == Filter.check_each.after(done).answers

      at = start + suspect.at
      proof unmatched_are_safe(self, serials, done, at)
      proof unmatched_are_skipped(old self, serials, done, at)
      prove Filter.check_each.reaches(at + 1)
      prove Filter.check_each.after(at).self.counts.questions == @counts.questions + (at - done)
      @count_unread(at - done)
      prove identical(self, Filter.check_each.after(at).self)
      answers[at] = @look_closely(serials[at], suspect.hash)
      proof unfold Filter.check
      done = at + 1
      prove identical(self, Filter.check_each.after(done).self)

      // A later question that was screened out could match the new tag, so the window ends here.
      if @counts.adaptations != adaptations {
        end = done
        break
      }
    }

    proof unmatched_are_safe(self, serials, done, end)
    proof unmatched_are_skipped(old self, serials, done, end)
    @count_unread(end - done)
    done = end

    // If slots adapt often, a smaller window wastes less of the screening.
    window = min(4 * (end - start), max_window)
  }

  answers
}

// Recalls another number. Returns false if it was recalled already.
//
// Now and then this rebuilds the filter, which reads the whole master list and starts every slot on
// its first fingerprint again. So plan for the numbers that you expect, or add a lot by bulletin.
pub fn Filter.add(edit self, serial: Str) -> Bool {
  // This number is recalled, along with every earlier one and no other.
  claim @recalls_also([serial], old self)
  claim result == not (old self).is_recalled(serial) and @size == old @size + Int(result)
  claim if not result { @table == old @table }

  // Every read is counted as upkeep, and a rebuild makes one for each record.
  claim @has_counted_upkeep(old self)
  claim if Filter.rebuild_with called { @reads_since(old self) >= (old @master).record_count() }

  reads_before = @master.reads
  hash = @hasher.hash(serial)
  @prefetch_records(hash)
  is_new = @find_slot(serial, hash) is none
  if is_new { @finish_change(:add, [serial]) }
  @counts.upkeep_reads += @master.reads - reads_before
  is_new
}

// Withdraws a recall. Returns false if the number wasn't recalled.
//
// As the list shrinks, this now and then rebuilds the filter to give memory back.
pub fn Filter.withdraw(edit self, serial: Str) -> Bool {
  // This number is safe, and no other's answer changes.
  claim @recalls_all_but([serial], old self)
  claim result == (old self).is_recalled(serial) and @size == old @size - Int(result)
  claim if not result { @table == old @table and @keeps_recalls(old self) }
  claim @has_counted_upkeep(old self)

  reads_before = @master.reads
  was_recalled = @remove(serial)
  if was_recalled { @finish_change(:withdrawal, []) }
  @counts.upkeep_reads += @master.reads - reads_before
  was_recalled
}

// Recalls some numbers and withdraws others, with at most one rebuild. If any number is in both
// lists, it changes nothing, and fails with the first such number in `recalls`.
pub fn Filter.apply_bulletin(edit self, recalls: [Str], withdrawals: [Str]) -> BulletinReport
    fails InBothLists {
  // It takes effect whole, or not at all.
  claim if recalls.first_where(serial => withdrawals.has(serial)) is some(first) {
    fails InBothLists { serial } and serial == first and identical(self, old self)
  } else {
    succeeds and every serial: Str {
      @is_recalled(serial)
        == (recalls.has(serial) or ((old self).is_recalled(serial) and not withdrawals.has(serial)))
    }
  }

  // The report is exact.
  claim if succeeds {
    result.newly_recalled == (old self).safe_among(Set.of(recalls).keys()).size
      and result.not_recalled == (old self).safe_among(Set.of(withdrawals).keys())
      and result.withdrawn == Set.of(withdrawals).size - result.not_recalled.size
      and @size == old @size + result.newly_recalled - result.withdrawn
  }

  claim @has_counted_upkeep(old self)
  claim Filter.rebuild_with.calls.size <= 1

  leaving = Set.of(withdrawals)
  if recalls.first_where(serial => leaving.has(serial)) is some(serial) {
    fail InBothLists { serial }
  }

  // The withdrawals come first, to make room for the recalls.
  reads_before = @master.reads
  not_recalled = @remove_all(leaving.keys())
  withdrawn = leaving.size - not_recalled.size
  arriving = Set.of(recalls).keys()
  proof same_are_safe(self, old self, arriving)
  newcomers = @find_unlisted(arriving)
  if withdrawn + newcomers.size > 0 { @finish_change(:bulletin, newcomers) }
  @counts.upkeep_reads += @master.reads - reads_before
  BulletinReport { newly_recalled: newcomers.size, withdrawn, not_recalled }
}

// The memory that the fingerprints and selectors take. It leaves out the simulated master list.
pub fn Filter.memory_bytes(self) -> Int { @table.memory_bytes() }

// Answers a question without a glance. `check_all` calls it too, which keeps it from being inlined
// into `check`, where it would cost 8%.
fn Filter.look_closely(edit self, serial: Str, hash: u64) -> Answer {
  proved require hash == @hasher.hash(serial)
  claim @keeps_recalls(old self) and (result == :recalled) == @is_recalled(serial)
  claim @has_adapted(serial, hash, old self)
  claim if result == :safe {
    every slot in 0..@table.slot_count() { @has_learned(slot, hash) }
  }

  claim (@master.reads > old @master.reads)
    == ((old @table).has_match(hash) and not (old self).remembers(serial))
  claim if @master.reads == old @master.reads { @has_skipped(1, old self) }
  claim @has_counted(result, old self) and @has_remembered(serial, result, old self)
  claim if not (old @table).has_match(hash) { identical(@remembered, old @remembered) }
  claim if @counts.adaptations == old @counts.adaptations { @table == old @table }

  proof recalls_match(self, serial)
  if not @table.may_hold(hash) {
    @count_unread(1)
    return :safe
  }

  // A remembered number always matches its own slot, so few safe questions get this far.
  if @remembered.refresh(serial) {
    @count_unread(1)
    return :recalled
  }

  answer = @ask_master_list(serial, hash)
  if answer == :recalled { @remembered.add(serial) }
  answer
}

// The plain version of `check_all`, which is proved to do the same. Keep it this plain.
fn Filter.check_each(edit self, serials: [Str]) -> List<Answer> {
  claim @keeps_recalls(old self) and @are_right(result, serials)
  claim @uncounted_reads() == (old self).uncounted_reads()

  var answers = List<Answer>()
  for serial in serials { answers.push(@check(serial)) }
  answers
}

// Finds the questions that match some slot, and starts to load what answering them will read.
fn Filter.screen(self, serials: [Str]) -> List<Suspect> {
  proved require serials.size <= max_window
  claim are_suspects(result, serials, 0, @hasher, @table)
  claim never panics
  claim terminates

  suspects = find_suspects(serials, @hasher, @table)
  for suspect in suspects {
    serials[suspect.at].bytes.prefetch(0)
    @table.prefetch(suspect.hash)
    @master.prefetch(suspect.slot)
  }

  for suspect in suspects { @master.prefetch_stem(suspect.slot) }
  suspects
}

// Counts questions that were answered with no slow read.
inline fn Filter.count_unread(edit self, questions: Size) {
  @counts.questions += questions
  @counts.reads_avoided += questions
}

// Reads the record of each slot that matches, until one has this number.
fn Filter.ask_master_list(edit self, serial: Str, hash: u64) -> Answer {
  proved require @table.has_match(hash)
  claim @keeps_recalls(old self)
  claim if result == :recalled { @is_recalled(serial) }
  claim @has_adapted(serial, hash, old self)
  claim if result == :safe {
    every slot in 0..@table.slot_count() {
      @has_learned(slot, hash)
        and if (old @table).matches_at(slot, hash) { not @master.has_at(slot, serial) }
    }
  }

  claim @master.reads > old @master.reads and @has_counted(result, old self)
  claim if @counts.adaptations == old @counts.adaptations { @table == old @table }

  @counts.questions += 1
  var matches = @table.matches(hash)
  loop {
    invariant @keeps_recalls(old self) and @master.reads >= old @master.reads
    invariant @counts.questions == old @counts.questions + 1
      and @counts.reads_avoided == old @counts.reads_avoided
      and @counts.slow_reads - old @counts.slow_reads == @master.reads - old @master.reads
      and @counts.false_alarms - old @counts.false_alarms == @master.reads - old @master.reads
      and @counts.adaptations - old @counts.adaptations == @table.changes_since(old @table)
    invariant @has_adapted(serial, hash, old self)
    invariant every slot: Int {
      if matches.has_left(slot) {
        (old @table).matches_at(slot, hash) and @table.tag(slot) == (old @table).tag(slot)
      }
    }

    invariant every slot in 0..@table.slot_count() {
      matches.has_left(slot)
        or (@has_learned(slot, hash)
          and if (old @table).matches_at(slot, hash) {
            not @master.has_at(slot, serial) and @master.reads > old @master.reads
          })
    }

    slot = matches.next() else return :safe
    @counts.slow_reads += 1
    owner = @master.read(slot)
    if @master.stems.is_same(owner, serial) { return :recalled }
    @counts.false_alarms += 1
    spec before = @table
    @adapt(slot, owner, hash)
    proof one_more_change(old @table, before, @table, slot)
  }
}

// Gives a slot another of its owner's fingerprints, unless they all match the mistaken number too.
fn Filter.adapt(edit self, slot: Size, owner: Record, mistaken: u64) {
  proved require slot < @master.slot_count()
    and @master.records()[slot] == owner
    and owner != no_record
  proved require @table.matches_at(slot, mistaken)
  claim @keeps_recalls(old self) and @has_learned(slot, mistaken)
  claim @counts.adaptations
    == old @counts.adaptations + Int(@table.tag(slot) != (old @table).tag(slot))
  claim if @counts.adaptations == old @counts.adaptations { @table == old @table }
  claim @table.matches_at(slot, mistaken) == (@table.tag(slot) == (old @table).tag(slot))
  claim every other in 0..@table.slot_count() {
    other == slot or @table.tag(other) == (old @table).tag(other)
  }

  choices = Fingerprints.of(@master.stems.hash(owner))
  tag = choices.tag_rejecting(Fingerprints.of(mistaken), selector_of(@table.tag(slot))) else return
  @table.adapt(slot, tag)
  @counts.adaptations += 1
}

// A new record goes into one of the number's homes, and may push another out.
fn Filter.prefetch_records(self, hash: u64) {
  homes = @table.homes(hash)
  @table.prefetch(hash)
  @master.prefetch(homes.first * slots_per_bucket)
  @master.prefetch(homes.second * slots_per_bucket)
}

// Returns a recalled number's slot. Unlike a question, it adapts none.
fn Filter.find_slot(edit self, serial: Str, hash: u64) -> Size? {
  proved require hash == @hasher.hash(serial)
  claim (result is not none) == @is_recalled(serial) and @keeps_recalls(old self)
  claim if result is some(slot) { @master.has_at(slot, serial) }
  claim @reads_since(old self) >= Int(result is not none)

  proof recalls_match(self, serial)
  if @table.rules_out(hash) { return none }
  for slot in @table.matches(hash) {
    invariant every other in 0..@table.slot_count() {
      _rest.has_left(other) or not @master.has_at(other, serial)
    }

    record = @master.read(slot)
    if @master.stems.is_same(record, serial) { return slot }
  }

  none
}

fn Filter.find_unlisted(edit self, serials: [Str]) -> List<Str> {
  claim result == (old self).safe_among(serials) and @keeps_recalls(old self)
  claim @reads_since(old self) >= 0

  var unlisted = List<Str>()
  for serial in serials {
    if @find_slot(serial, @hasher.hash(serial)) is none { unlisted.push(serial) }
  }

  unlisted
}

// Takes a number off the list, and returns whether it was on it.
fn Filter.remove(edit self, serial: Str) -> Bool {
  claim @recalls_all_but([serial], old self)
  claim result == (old self).is_recalled(serial) and @size == old @size - Int(result)
  claim if not result { @table == old @table and @keeps_recalls(old self) }
  claim @reads_since(old self) >= Int(result)
  claim every other: Str {
    @remembers(other) == ((old self).remembers(other) and other != serial)
  }

  hash = @hasher.hash(serial)
  @prefetch_records(hash)

  // Looking again seldom takes more than a glance. With it, the number ends up safe even if
  // `Filter.of` missed a repeat.
  var was_listed = false
  while @find_slot(serial, hash) is some(slot) {
    invariant every other: Str {
      other == serial or @is_recalled(other) == (old self).is_recalled(other)
    }

    invariant every other: Str {
      other == serial or @remembers(other) == (old self).remembers(other)
    }

    invariant if was_listed {
      (old self).is_recalled(serial)
    } else {
      @table == old @table and @keeps_recalls(old self)
    }

    @vacate(slot, serial)
    was_listed = true
  }

  @size -= Int(was_listed)
  was_listed
}

fn Filter.vacate(edit self, slot: Size, serial: Str) {
  proved require @master.has_at(slot, serial)
  claim every other: Str {
    other == serial or @is_recalled(other) == (old self).is_recalled(other)
  }

  claim every other: Str {
    other == serial or @remembers(other) == (old self).remembers(other)
  }

  claim @reads_since(old self) >= 0

  @remembered.forget(serial)
  last = @table.remove(slot)
  @master.remove(slot, last)
}

// Returns the numbers that weren't on the list.
fn Filter.remove_all(edit self, serials: [Str]) -> List<Text> {
  proved require serials.all_distinct(serial => serial)
  claim @recalls_all_but(serials, old self) and result == (old self).safe_among(serials)
  claim @size == old @size - (serials.size - result.size) and @reads_since(old self) >= 0
  claim @forgets_only_withdrawn(old self)

  var unlisted = List<Text>()
  for serial in serials {
    if not @remove(serial) { unlisted.push(serial) }
  }

  unlisted
}

// The call that is changing the list. Only one that can withdraw numbers gives memory back.
table Change | can_withdraw: Bool {
  add        | false
  withdrawal | true
  bulletin   | true
}

type RebuildCause =
  | wrong_size  // The table would be too full or too empty.
  | no_room     // A number couldn't be placed, though the table wasn't full.

// Ends every change, after any removals. It inserts the newcomers, which aren't listed yet, or else
// rebuilds the filter with them.
inline fn Filter.finish_change(edit self, change: Change, newcomers: [Str]) {
  claim @recalls_also(newcomers, old self) and @size == old @size + newcomers.size
  claim @reads_since(old self) >= 0
  claim Filter.rebuild_with.calls.size <= 1
  claim if newcomers.size == 1 and Filter.rebuild_with called {
    @reads_since(old self) >= (old @master).record_count()
  }

  size_after = @size + newcomers.size

  // An add sizes a new table by the list before it, and the other calls by the list after. That
  // shows in `memory_bytes`: a 112th number leaves 264 bytes if it's added, and 272 by bulletin.
  nominal_size = if change == :add { @size } else { size_after }

  // If the table has to be rebuilt anyway, searching it for room would only waste reads.
  if is_too_small(@table, size_after)
      or (change.can_withdraw and is_too_large(@table, size_after, @planned)) {
    @rebuild_with(newcomers, nominal_size, :wrong_size)
  } else {
    placed = @insert_some(newcomers)
    if placed < newcomers.size { @rebuild_with(newcomers[placed..], nominal_size, :no_room) }
  }

  @size = size_after
  if change.can_withdraw { @master.sweep() }
}

// Inserts numbers until one finds no room, and returns how many went in.
fn Filter.insert_some(edit self, serials: [Str]) -> Size {
  claim result <= serials.size and @recalls_also(serials[..result], old self)
  claim if result == 0 { @keeps_recalls(old self) }
  claim @reads_since(old self) >= 0

  for placed, serial in serials {
    if not @insert(serial) { return placed }
  }

  serials.size
}

// Returns false if it finds no room.
fn Filter.insert(edit self, serial: Str) -> Bool {
  claim if result { @recalls_also([serial], old self) } else { @keeps_recalls(old self) }
  claim @reads_since(old self) >= 0

  digest = @hasher.digest(serial)
  has_room = @table.insert(finish(digest), edit @search, edit @master)
  if has_room { @master.insert(@search.path, serial, digest) }
  has_room
}

// Makes a new table for the listed numbers and these new ones. `nominal_size` decides how much room
// it has to spare.
fn Filter.rebuild_with(edit self, serials: [Str], nominal_size: Size, cause: RebuildCause) {
  claim @recalls_also(serials, old self)
  claim @reads_since(old self) == (old @master).record_count()

  var numbers = @master.take_all(@hasher)
  for at, serial in serials {
    invariant numbers.is_valid() and every other: Str {
      numbers.has(other) == ((old self).is_recalled(other) or serials[..at].has(other))
    }

    numbers.push(serial)
  }

  // After a number found no room, the hasher has to go even if it would do for the new table, since
  // whoever crowded this one could do it again.
  needs_new_hasher = cause == :no_room
  room = room_at_rebuild(numbers.size(), nominal_size, @planned)
  @table = Table.of([0], 1)  // This frees the old table before the new one is made.
  Built { hasher, table, master } = build(numbers, room, needs_new_hasher, @master.reads)
  (@hasher, @table, @master) = (hasher, table, master)
}

// The claims above are written in these terms, which are never compiled.

pub spec fn Filter.is_recalled(self, serial: Str) -> Bool { @master.has(serial) }

pub spec fn Filter.remembers(self, serial: Str) -> Bool { @remembered.has(serial) }

pub spec fn Filter.remembered_count(self) -> Int { @remembered.size() }

pub spec fn Filter.may_remember(self) -> Int { @remembered.limit }

// Each number on the master list is stored with its true hash, in one of its homes, and its slot
// has one of its tags.
pub spec fn Filter.is_sound(self) -> Bool {
  @master.is_valid(@hasher) and @table.files(@master.hashes())
}

spec fn Filter.are_right(self, answers: [Answer], serials: [Str]) -> Bool {
  answers.size == serials.size
    and every at, serial in serials { (answers[at] == :recalled) == @is_recalled(serial) }
}

spec fn Filter.recalls_also(self, serials: [Str], before: Filter) -> Bool {
  every other: Str {
    @is_recalled(other) == (before.is_recalled(other) or serials.has(other))
  }
}

spec fn Filter.recalls_all_but(self, serials: [Str], before: Filter) -> Bool {
  every other: Str {
    @is_recalled(other) == (before.is_recalled(other) and not serials.has(other))
  }
}

spec fn Filter.safe_among(self, serials: [Str]) -> [Str] {
  serials.filter(serial => not @is_recalled(serial))
}

spec fn Filter.reads_since(self, before: Filter) -> Int { @master.reads - before.master.reads }

spec fn Filter.uncounted_reads(self) -> Int {
  @master.reads - @counts.slow_reads - @counts.upkeep_reads
}

// Every read has gone to upkeep, and no other count has changed.
spec fn Filter.has_counted_upkeep(self, before: Filter) -> Bool {
  Counts { ..@counts, upkeep_reads: before.counts.upkeep_reads } == before.counts
    and @counts.upkeep_reads == before.counts.upkeep_reads + @reads_since(before)
}

// What one question does to the counts.
spec fn Filter.has_counted(self, answer: Answer, before: Filter) -> Bool {
  reads = @reads_since(before)
  @counts.questions == before.counts.questions + 1
    and @counts.slow_reads == before.counts.slow_reads + reads
    and @counts.reads_avoided == before.counts.reads_avoided + Int(reads == 0)
    and @counts.false_alarms
      == before.counts.false_alarms + reads - Int(answer == :recalled and reads > 0)
    and @counts.adaptations == before.counts.adaptations + @table.changes_since(before.table)
    and @counts.upkeep_reads == before.counts.upkeep_reads
}

// What one question does to the remembered numbers. Only a new one that finds no room can push
// another out.
spec fn Filter.has_remembered(self, serial: Str, answer: Answer, before: Filter) -> Bool {
  is_crowded = answer == :recalled
    and not before.remembers(serial)
    and before.remembered_count() == before.may_remember()
  @remembers(serial) == (answer == :recalled and before.may_remember() > 0) and every other: Str {
    other == serial
      or @remembers(other) == before.remembers(other)
      or (is_crowded and not @remembers(other))
  }
}

spec fn Filter.forgets_only_withdrawn(self, before: Filter) -> Bool {
  every serial: Str {
    @remembers(serial) == (before.remembers(serial) and @is_recalled(serial))
  }
}

// Some questions were answered with no slow read, and nothing else has happened, except perhaps to
// the order of the remembered numbers.
spec fn Filter.has_skipped(self, questions: Int, before: Filter) -> Bool {
  @hasher == before.hasher
    and @table == before.table
    and identical(@master, before.master)
    and @search == before.search
    and @planned == before.planned
    and @size == before.size
    and @counts.questions == before.counts.questions + questions
    and @counts.reads_avoided == before.counts.reads_avoided + questions
    and @counts.slow_reads == before.counts.slow_reads
    and @counts.false_alarms == before.counts.false_alarms
    and @counts.adaptations == before.counts.adaptations
    and @counts.upkeep_reads == before.counts.upkeep_reads
}

// Nothing that an answer depends on has changed but tags.
spec fn Filter.keeps_recalls(self, before: Filter) -> Bool {
  @hasher == before.hasher
    and @size == before.size
    and @table.shape() == before.table.shape()
    and @master.has_same_records(before.master)
}

// All four of the fingerprints that a slot could hold match a hash.
spec fn Filter.is_stuck_with(self, slot: Int, hash: u64) -> Bool {
  @master.hashes().get(slot) is some(some(owner)) and every selector in 0..4 {
    Fingerprints.of(hash).matches(Fingerprints.of(owner).tag(selector))
  }
}

spec fn Filter.has_learned(self, slot: Int, hash: u64) -> Bool {
  if @table.matches_at(slot, hash) { @is_stuck_with(slot, hash) }
}

// Some other number's slot matches this one, and has no choice that would reject it.
pub spec fn Filter.cannot_reject(self, serial: Str) -> Bool {
  @has_stuck_slot(serial, @hasher.hash(serial))
}

spec fn Filter.has_stuck_slot(self, serial: Str, hash: u64) -> Bool {
  any slot in 0..@table.slot_count() {
    @table.matches_at(slot, hash)
      and @is_stuck_with(slot, hash)
      and not @master.has_at(slot, serial)
  }
}

// Only slots that matched have changed, and they no longer match. There's one for each false alarm,
// unless a slot had no choice.
spec fn Filter.has_adapted(self, serial: Str, hash: u64, before: Filter) -> Bool {
  (every slot in 0..@table.slot_count() {
    @table.tag(slot) == before.table.tag(slot)
      or (before.table.matches_at(slot, hash) and not @table.matches_at(slot, hash))
  })
    and (@counts.adaptations - before.counts.adaptations
        == @counts.false_alarms - before.counts.false_alarms
      or before.has_stuck_slot(serial, hash))
}
