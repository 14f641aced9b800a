// Builds a table for a whole list of serial numbers, a segment on each core. It has their hashes at
// hand, so unlike adding them one by one, it needs no slow reads.

import parallel
import ./cuckoo {
  Search, Shape, Tenants, is_filed, replace_tag, shift_keeps, shift_maps, slots_per_bucket,
  vacancy_at_home,
}
import ./fingerprints { Bucket, first_tag }
import ./numbers { Numbers, has_record }
import ./stems { Record, Stems, no_record }
import ./table { Table }

// At 16 bits a slot, this comes to 2.1 bytes for each number.
const load_percent = 95

// Makes a table of numbers that are all different, with room for `spare` more. Each of their
// segments is left with a record for each of its slots.
pub fn lay_out(edit numbers: Numbers, spare: Size) -> Table {
  claim if (old numbers).is_valid() {
    numbers.is_valid_with_gaps()
      and numbers.has_same_numbers(old numbers)
      and is_laid_out(result, numbers.segments, numbers.stems)
  }

  segment_count = numbers.segments.size
  capacity = numbers.size() + spare
  var width = max((capacity * 100).ceil_div(load_percent * slots_per_bucket * segment_count), 1)
  loop {
    invariant if (old numbers).is_valid() {
      numbers.is_valid() and numbers.has_same_numbers(old numbers)
    }

    if fill_table(edit numbers.segments, numbers.stems, width) is some(table) { return table }

    // Small tables are sometimes unlucky. Another hasher is a fresh chance, and a larger table
    // makes it a better one.
    numbers.remove_gaps()
    numbers.rehash()
    width += 1
  }
}

// Gives each segment `width` buckets. Returns none if some number found no room.
fn fill_table(edit segments: [List<Record>], stems: Stems, width: Size) -> Table? {
  spec are_packed = every segment in old segments { stems.has_packed(segment) }
  claim if are_packed {
    every record: Record {
      record == no_record or has_record(segments, record) == has_record(old segments, record)
    }
  }

  claim if are_packed and result is some(table) { is_laid_out(table, segments, stems) }

  shape = Shape.new(segments.size * width, segments.size)
  var buckets = List.filled(segments.size * width, u64(0))
  var fitted = List.filled(segments.size, false)
  parallel.each_index(segments.size, at => {
    invariant every later in at..segments.size { segments[later] == (old segments)[later] }

    invariant if are_packed {
      every done in 0..at {
        if fitted[done] {
          is_filed(
            buckets[done * width..done * width + width],
            stems.hashes(segments[done]),
            shape,
            done * width,
          )
        }
      }
    }

    fitted[at] =
      fill_segment(edit buckets.chunk(at, width), edit segments[at], stems, shape, at * width)
  })

  if fitted.has(false) { return none }
  spec filled = buckets
  table = Table.of(buckets, segments.size)
  proof if are_packed {
    segments_add_up(table, filled, shape, segments, stems, width)
  }

  table
}

// `buckets` are the table's from `start` on. Puts the records in the order of their slots, or
// returns false and leaves them alone.
fn fill_segment(
  edit buckets: [Bucket],
  edit records: List<Record>,
  stems: Stems,
  shape: Shape,
  start: Size,
) -> Bool {
  spec are_packed = stems.has_packed(old records)
  claim if are_packed { has_same_records(records, old records) }
  claim if are_packed and result { is_filed(buckets, stems.hashes(records), shape, start) }

  var placed = List.filled(buckets.size * slots_per_bucket, no_record), crowded_out = List<Record>()
  for at, record in records {
    invariant if are_packed { is_filed(buckets, stems.hashes(placed), shape, start) }
    invariant if are_packed {
      stems.has_packed(crowded_out) and has_same_records(placed + crowded_out, records[..at])
    }

    hash = stems.hash(record)
    if vacancy_at_home(buckets, shape.homes_from(start, hash)) is some(slot) {
      _ = replace_tag(edit buckets, slot, first_tag(hash))
      placed[slot] = record
    } else {
      crowded_out.push(record)
    }
  }

  var search = Search.new()
  for at, record in crowded_out {
    invariant if are_packed { is_filed(buckets, stems.hashes(placed), shape, start) }
    invariant if are_packed { has_same_records(placed + crowded_out[at..], records) }

    var tenants = Placed { records: placed, stems }
    if not search.insert(edit buckets, shape, start, stems.hash(record), edit tenants) {
      return false
    }

    proof if are_packed { shift_keeps(placed, search.path, record) }
    proof shift_maps(placed, search.path, record, held => stems.entry(held)?.hash)
    search.follow(edit placed, record)
  }

  records = placed
  true
}

// The record in each of a segment's slots.
type Placed { records: [Record], stems: read Stems }

Placed is Tenants {
  spec fn hashes(self) -> List<u64?> { @stems.hashes(@records) }
  spec fn was_only_read(self, before: Placed) -> Bool { identical(self, before) }
  fn read_hash(edit self, slot: Size) -> u64 { @stems.hash(@records[slot]) }
  fn prefetch_bucket(self, _bucket: Size) {}
}

// The rest is only for claims, and is never compiled.

// The segments have a record for each slot of the table, and each slot matches its record's hash.
pub spec fn is_laid_out(table: Table, segments: [List<Record>], stems: Stems) -> Bool {
  segments.size > 0
    and table.slot_count() == segments.size * segments[0].size
    and every at, segment in segments {
      segment.size == segments[0].size and every place, record in segment {
        if stems.entry(record) is some(entry) {
          table.matches_at(at * segment.size + place, entry.hash)
        }
      }
    }
}

// Apart from those of empty slots.
spec fn has_same_records(records: [Record], others: [Record]) -> Bool {
  every record: Record {
    record == no_record or records.has(record) == others.has(record)
  }
}

proof fn segments_add_up(
  table: Table,
  buckets: [Bucket],
  shape: Shape,
  segments: [List<Record>],
  stems: Stems,
  width: Size,
) {
  require table.is_made_of(buckets, shape), buckets.size == segments.size * width
  require every at, segment in segments {
    is_filed(buckets[at * width..at * width + width], stems.hashes(segment), shape, at * width)
  }

  claim is_laid_out(table, segments, stems)

  prove every at, segment in segments {
    every place, record in segment {
      if stems.entry(record) is some(entry) {
        table.matches_at(at * width * slots_per_bucket + place, entry.hash)
      }
    }
  } by {
    prove stems.hashes(segment)[place] == stems.entry(record)?.hash
  }
}
