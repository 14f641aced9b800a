// The only test helpers that look inside a filter. The tests are in tests/, with a file for each
// subject.
import ./src/table { mark, unmark }

pub const longest_window = max_window
pub const shortest_screened = min_screened

pub fn hasher_of(filter: Filter) -> Hasher { filter.hasher }

pub fn table_of(filter: Filter) -> read Table { filter.table }

// The master list's own tally, which the filter's counts have to agree with.
pub fn master_reads(filter: Filter) -> Size { filter.master.reads }

// The master list's memory, apart from its records.
pub fn stem_bytes(filter: Filter) -> Size { filter.master.stems.byte_count() }

pub fn moves_of_last_insert(filter: Filter) -> Int { filter.search.path.size - 1 }

pub fn remembered_oldest_first(filter: Filter) -> List<Text> { filter.remembered.oldest_first() }

// Returns a number that isn't recalled, but that the filter would read the master list for.
pub fn find_mistaken(filter: Filter) -> Text {
  var n = 0
  loop {
    // Adding this number would cost a read, so with the count in its name it won't be found again.
    serial = "innocent {filter.counts.upkeep_reads}/{n}"
    if filter.table.may_hold(filter.hasher.hash(serial)) { return serial }
    n += 1
  }
}

// Moves every full slot off its first fingerprint, and returns the tag that each record then has.
pub fn adapt_every_slot(edit filter: Filter) -> List<(Record, u16)> {
  for slot in 0..filter.table.slot_count() {
    if filter.table.tag(slot) == 0 { continue }
    owner = filter.master.read(slot)
    filter.table.adapt(slot, Fingerprints.of(filter.master.stems.hash(owner)).tag(slot % 3 + 1))
  }

  tagged_records(edit filter)
}

// The record and the tag in each full slot. Reading them shows in `master_reads`, but in no count.
pub fn tagged_records(edit filter: Filter) -> List<(Record, u16)> {
  var tagged = List<(Record, u16)>()
  for slot in 0..filter.table.slot_count() {
    if filter.table.tag(slot) != 0 {
      tagged.push((filter.master.read(slot), filter.table.tag(slot)))
    }
  }

  tagged
}

// Whether some adds, withdrawals or bulletins rebuilt the filter. This is exact, so tests ask it
// and don't go by memory or reads: a new table may be just as large, and a search may read as much.
pub fn is_rebuilt_by(edit filter: Filter, change: fn(edit Filter)) -> Bool {
  mark(edit filter.table)
  change(edit filter)
  not unmark(edit filter.table)
}
