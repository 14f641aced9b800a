// Builds a table for a whole list of serial numbers. It has their hashes at hand, so unlike adding
// them one by one, it needs no slow reads.

import ./cuckoo { Search, slots_per_bucket }
import ./hashing { Hasher }
import ./stems { Record, Stems, no_record }
import ./table { Table }

// At 16 bits a slot, this comes to 2.1 bytes for each number.
const load_percent = 95

// How many numbers ahead the buckets are fetched.
const prefetch_distance = 16

// `records` has the number that's in each of the table's slots.
pub data Layout { hasher: Hasher, table: Table, records: List<Record>, stems: Stems }

// Lays out numbers that are all different, with room for `spare` more.
pub fn lay_out(
  take numbers: List<Record>,
  take stems: Stems,
  spare: Size,
  take hasher: Hasher,
) -> Layout {
  capacity = numbers.size + spare
  var bucket_count = max((capacity * 100).ceil_div(load_percent * slots_per_bucket), 1)
  loop {
    var table = Table.new(bucket_count)
    if place_all(edit table, numbers, stems) is some(records) {
      return Layout { hasher, table, records, stems }
    }

    // Small tables are sometimes unlucky. Another hasher is a fresh chance, and a larger table
    // makes it a better one.
    hasher = hasher.next()
    bucket_count += 1
    stale = replace(edit stems, Stems.new())
    for edit record in numbers {
      serial = stale.unpack(record)
      record = stems.pack(serial, hasher.digest(serial))
    }
  }
}

// Returns what's in each slot, or none if some number found no room.
fn place_all(edit table: Table, numbers: [Record], stems: Stems) -> List<Record>? {
  var records = List.filled(table.slot_count(), no_record), search = Search.new()
  for at, record in numbers {
    if numbers.get(at + prefetch_distance) is some(later) { table.prefetch(stems.hash(later)) }
    if not table.insert(stems.hash(record), edit search, slot => stems.hash(records[slot])) {
      return none
    }

    search.follow(edit records, record)
  }

  records
}
