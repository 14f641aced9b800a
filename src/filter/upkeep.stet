// How adds, withdrawals and bulletins change a filter's list.

part of recall_filter

import ../cuckoo { slots_per_bucket }
import ../hashing { finish }
import ../sizing { is_too_large, is_too_small, room_at_rebuild }

// A new record goes into one of the number's homes, and may push another out.
fn Filter.prefetch_records(self, hash: u64) {
  homes = @table.homes(hash)
  @table.prefetch(hash)
  @master.prefetch(homes.first * slots_per_bucket)
  @master.prefetch(homes.second * slots_per_bucket)
}

// Returns a recalled number's slot. Unlike a question, it adapts none.
fn Filter.find_slot(edit self, serial: Str, hash: u64) -> Size? {
  proved require hash == @hasher.hash(serial)
  claim (result is not none) == @is_recalled(serial) and @keeps_recalls(old self)
  claim if result is some(slot) { @master.has_at(slot, serial) }
  claim @reads_since(old self) >= Int(result is not none)

  proof recalls_match(self, serial)
  if @table.rules_out(hash) { return none }
  for slot in @table.matches(hash) {
    invariant every other in 0..@table.slot_count() {
      _rest.has_left(other) or not @master.has_at(other, serial)
    }

    record = @master.read(slot)
    if @master.stems.has_serial(record, serial) { return slot }
  }

  none
}

fn Filter.find_unlisted(edit self, serials: [Str]) -> List<Str> {
  claim result == (old self).safe_among(serials) and @keeps_recalls(old self)
  claim @reads_since(old self) >= 0

  var unlisted = List<Str>()
  for serial in serials {
    if @find_slot(serial, @hasher.hash(serial)) is none { unlisted.push(serial) }
  }

  unlisted
}

// Takes a number off the list, and returns whether it was on it.
fn Filter.remove(edit self, serial: Str) -> Bool {
  claim @keeps_others(serial, old self) and not @is_recalled(serial) and not @remembers(serial)
  claim result == (old self).is_recalled(serial) and @size == old @size - Int(result)
  claim if not result { @table == old @table and @keeps_recalls(old self) }
  claim @reads_since(old self) >= Int(result)

  hash = @hasher.hash(serial)
  @prefetch_records(hash)

  // Looking again seldom takes more than a glance. With it, the number ends up safe even if
  // `Filter.of` missed a repeat.
  var was_listed = false
  while @find_slot(serial, hash) is some(slot) {
    invariant if was_listed {
      (old self).is_recalled(serial)
    } else {
      @table == old @table and @keeps_recalls(old self)
    }

    @vacate(slot, serial)
    was_listed = true
  }

  @size -= Int(was_listed)
  was_listed
}

fn Filter.vacate(edit self, slot: Size, serial: Str) {
  proved require @master.has_at(slot, serial)
  claim @keeps_others(serial, old self) and @reads_since(old self) >= 0

  // Filter's claim that only recalled numbers are remembered has to hold whenever a method returns,
  // even this one, so the number is forgotten along with its record.
  @remembered.forget(serial)
  last = @table.remove(slot)
  @master.remove(slot, last)
}

// Returns the numbers that weren't on the list.
fn Filter.remove_all(edit self, serials: [Str]) -> List<Text> {
  proved require serials.all_distinct(serial => serial)
  claim @recalls_all_but(serials, old self) and result == (old self).safe_among(serials)
  claim @size == old @size - (serials.size - result.size) and @reads_since(old self) >= 0
  claim @forgets_only_withdrawn(old self)

  var unlisted = List<Text>()
  for serial in serials {
    if not @remove(serial) { unlisted.push(serial) }
  }

  unlisted
}

// The call that is changing the list. Only one that can withdraw numbers gives memory back.
table Change | can_withdraw: Bool {
  add        | false
  withdrawal | true
  bulletin   | true
}

type RebuildCause =
  | wrong_size  // The table would be too full or too empty.
  | no_room     // A number couldn't be placed, though the table wasn't full.

// Ends every change, after any removals. It inserts the newcomers, which aren't listed yet, or else
// rebuilds the filter with them.
inline fn Filter.finish_change(edit self, change: Change, newcomers: [Str]) {
  claim @recalls_also(newcomers, old self) and @size == old @size + newcomers.size
  claim @reads_since(old self) >= 0
  claim Filter.rebuild_with.calls.size <= 1
  claim if newcomers.size == 1 and Filter.rebuild_with called {
    @reads_since(old self) >= (old @master).record_count()
  }

  size_after = @size + newcomers.size

  // An add sizes a new table by the list before it, and the other calls by the list after. That
  // shows in `memory_bytes`: a 112th number leaves 264 bytes if it's added, and 272 by bulletin.
  nominal_size = if change == :add { @size } else { size_after }

  // If the table has to be rebuilt anyway, searching it for room would only waste reads.
  if is_too_small(@table, size_after)
      or (change.can_withdraw and is_too_large(@table, size_after, @planned)) {
    @rebuild_with(newcomers, nominal_size, :wrong_size)
  } else {
    placed = @insert_some(newcomers)
    if placed < newcomers.size { @rebuild_with(newcomers[placed..], nominal_size, :no_room) }
  }

  @size = size_after
  if change.can_withdraw { @master.sweep() }
}

// Inserts numbers until one finds no room, and returns how many went in.
fn Filter.insert_some(edit self, serials: [Str]) -> Size {
  claim result <= serials.size and @recalls_also(serials[..result], old self)
  claim if result == 0 { @keeps_recalls(old self) }
  claim @reads_since(old self) >= 0

  for placed, serial in serials {
    if not @insert(serial) { return placed }
  }

  serials.size
}

// Returns false if it finds no room.
fn Filter.insert(edit self, serial: Str) -> Bool {
  claim if result { @recalls_also([serial], old self) } else { @keeps_recalls(old self) }
  claim @reads_since(old self) >= 0

  digest = @hasher.digest(serial)
  has_room = @table.insert(finish(digest), edit @search, edit @master)
  if has_room { @master.insert(@search.path, serial, digest) }
  has_room
}

// Makes a new table for the listed numbers and these new ones. `nominal_size` decides how much room
// it has to spare.
fn Filter.rebuild_with(edit self, serials: [Str], nominal_size: Size, cause: RebuildCause) {
  claim @recalls_also(serials, old self)
  claim @reads_since(old self) == (old @master).record_count()

  var numbers = @master.take_all(@hasher)
  for at, serial in serials {
    invariant numbers.is_valid() and every other: Str {
      numbers.has(other) == ((old self).is_recalled(other) or serials[..at].has(other))
    }

    numbers.push(serial)
  }

  // After a number found no room, the hasher has to go even if it would do for the new table, since
  // whoever crowded this one could do it again.
  needs_new_hasher = cause == :no_room
  room = room_at_rebuild(numbers.size(), nominal_size, @planned)
  @table = Table.of([0], 1)  // This frees the old table before the new one is made.
  Built { hasher, table, master } = build(numbers, room, needs_new_hasher, @master.reads)
  (@hasher, @table, @master) = (hasher, table, master)
}
