// How a list of segments stands for one list with a record for each slot.

part of master_list

spec fn flat(segments: [List<Record>], segment_size: Int) -> [Record] {
  opaque

  require segment_size > 0
  claim result.size == segments.size * segment_size
  claim every slot, record in result {
    record == (segments.get(slot / segment_size)?.get(slot % segment_size) else no_record)
  }

  range_list(0, segments.size * segment_size)
    .map(slot => segments.get(slot / segment_size)?.get(slot % segment_size) else no_record)
}

proof fn slots_cover(master: MasterList) {
  claim every record: Record {
    has_record(master.segments, record) == master.records().has(record)
  }

  prove every at, segment in master.segments {
    every place, record in segment {
      master.records().get(at * master.segment_size + place) == record
    }
  }
}

// A master list that's made of numbers that were laid out has just those, in the table's slots.
pub proof fn layout_carries_over(master: MasterList, numbers: Numbers, table: Table) {
  require master.is_made_of(numbers), numbers.is_valid_with_gaps()
  require is_laid_out(table, numbers.segments, numbers.stems)
  claim master.is_valid(numbers.hasher) and table.files(master.hashes())
  claim every serial: List<u8> { master.has(serial) == numbers.has(serial) }

  slots_cover(master)
  prove every slot, held in master.hashes() {
    if held is some(hash) { table.matches_at(slot, hash) }
  } by {
    quotient_bound(slot, master.segment_size, master.segments.size)
    prove master.segments[slot / master.segment_size][slot % master.segment_size]
      == master.records()[slot]
  }
}
