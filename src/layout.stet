// Builds a table for a whole list of serial numbers. It has their hashes at hand, so unlike adding
// them one by one, it needs no slow reads.

import ./hashing { Hasher }
import ./table { Table, follow_insert, slots_per_bucket }

// At 16 bits a slot, this comes to 2.1 bytes for each number.
const load_percent = 95

// How many numbers ahead the buckets are fetched.
const prefetch_distance = 16

// `records` has the serial number that's in each of the table's slots.
pub data Layout { hasher: Hasher, table: Table, records: List<Text?> }

// The index is a position in the list of serial numbers.
data Entry { hash: u64, index: Size }

// Lays out serial numbers that are all different, with room for `spare` more.
pub fn lay_out(take serials: List<Text>, spare: Size, first_hasher: Hasher) -> Layout {
  capacity = serials.size + spare
  var bucket_count = max((capacity * 100).ceil_div(load_percent * slots_per_bucket), 1)
  var hasher = first_hasher
  loop {
    var table = Table.new(bucket_count)
    if place_all(edit table, serials.map(serial => hasher.hash(serial))) is some(entries) {
      records = entries.map(entry => entry.map(it => replace(edit serials[it.index], "")))
      return Layout { hasher, table, records }
    }

    // Small tables are sometimes unlucky. Another hasher is a fresh chance, and a larger table
    // makes it a better one.
    hasher = hasher.next()
    bucket_count += 1
  }
}

// Returns what's in each slot, or none if some hash found no room.
fn place_all(edit table: Table, hashes: [u64]) -> List<Entry?>? {
  var entries: List<Entry?> = List.filled(table.slot_count(), none)
  for index, hash in hashes {
    if hashes.get(index + prefetch_distance) is some(later) { table.prefetch(later) }
    path = try table.insert(hash, slot => entries[slot]?.hash else panic("a tag has an entry"))
    follow_insert(edit entries, path, Entry { hash, index })
  }

  entries
}
