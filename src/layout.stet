// Builds a table for a whole list of serial numbers, a segment on each core. It has their hashes at
// hand, so unlike adding them one by one, it needs no slow reads.

import parallel
import ./cuckoo { Search, Shape, Tenants, replace_tag, slots_per_bucket, vacancy_at_home }
import ./fingerprints { Bucket, first_tag }
import ./numbers { Numbers }
import ./stems { Record, Stems, no_record }
import ./table { Table }

// At 16 bits a slot, this comes to 2.1 bytes for each number.
const load_percent = 95

// Makes a table of numbers that are all different, with room for `spare` more. Each of their
// segments is left with a record for each of its slots.
pub fn lay_out(edit numbers: Numbers, spare: Size) -> Table {
  segment_count = numbers.segments.size
  capacity = numbers.size() + spare
  var width = max((capacity * 100).ceil_div(load_percent * slots_per_bucket * segment_count), 1)
  loop {
    if fill_table(edit numbers.segments, numbers.stems, width) is some(table) { return table }

    // Small tables are sometimes unlucky. Another hasher is a fresh chance, and a larger table
    // makes it a better one.
    numbers.remove_gaps()
    numbers.rehash()
    width += 1
  }
}

// Gives each segment `width` buckets. Returns none if some number found no room.
fn fill_table(edit segments: [List<Record>], stems: Stems, width: Size) -> Table? {
  shape = Shape.new(segments.size * width, segments.size)
  var buckets = List.filled(segments.size * width, u64(0))
  var fitted = List.filled(segments.size, false)
  parallel.each_index(segments.size, at => {
    fitted[at] =
      fill_segment(edit buckets.chunk(at, width), edit segments[at], stems, shape, at * width)
  })

  if fitted.has(false) { none } else { Table.of(buckets, segments.size) }
}

// `buckets` are the table's from `start` on. Puts the records in the order of their slots, or
// returns false and leaves them alone.
fn fill_segment(
  edit buckets: [Bucket],
  edit records: List<Record>,
  stems: Stems,
  shape: Shape,
  start: Size,
) -> Bool {
  var placed = List.filled(buckets.size * slots_per_bucket, no_record), crowded_out = List<Record>()
  for record in records {
    hash = stems.hash(record)
    if vacancy_at_home(buckets, shape.homes_from(start, hash)) is some(slot) {
      _ = replace_tag(edit buckets, slot, first_tag(hash))
      placed[slot] = record
    } else {
      crowded_out.push(record)
    }
  }

  var search = Search.new()
  for record in crowded_out {
    var tenants = Placed { records: placed, stems }
    if not search.insert(edit buckets, shape, start, stems.hash(record), edit tenants) {
      return false
    }

    search.follow(edit placed, record)
  }

  records = placed
  true
}

// The record in each of a segment's slots.
type Placed { records: [Record], stems: read Stems }

Placed is Tenants {
  spec fn hashes(self) -> List<u64?> { @stems.hashes(@records) }
  spec fn was_only_read(self, before: Placed) -> Bool { identical(self, before) }
  fn read_hash(edit self, slot: Size) -> u64 { @stems.hash(@records[slot]) }
  fn prefetch_bucket(self, _bucket: Size) {}
}
