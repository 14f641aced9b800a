// Stands in for the slow store that has the whole serial numbers, such as a disk or a database. It
// has a record for each slot of the filter's table. Reading one takes no real time, but there's no
// way to do it without being counted.

import ./table { follow_insert }

pub type MasterList { records: List<Text?>, pub readonly reads: Size = 0 }

pub fn MasterList.new(take records: List<Text?>) -> MasterList { MasterList { records } }

// One slow read.
pub fn MasterList.read(edit self, slot: Size) -> Text {
  claim @has_at(slot, result) and @reads == old @reads + 1
  claim @has_same_records(old self)

  @reads += 1
  @records[slot] else panic("a slot with a tag has a record")
}

// Removes and returns every serial number, at one slow read each.
pub fn MasterList.take_all(edit self) -> List<Text> {
  var serials = List<Text>()
  serials.reserve(@records.size)
  for record in take replace(edit @records, []) {
    if take record is some(serial) { serials.push(serial) }
  }

  @reads += serials.size
  serials
}

// Stores a new number, and moves the records whose tags moved to make room for it.
pub fn MasterList.insert(edit self, path: [Size], serial: Str) {
  follow_insert(edit @records, path, copy serial)
}

pub fn MasterList.replace_all(edit self, take records: List<Text?>) { @records = records }

// These are only for claims, and are never compiled.

pub spec fn MasterList.record(self, slot: Int) -> Text? {
  if 0 <= slot < @records.size { @records[slot] } else { none }
}

pub spec fn MasterList.slot_count(self) -> Int { @records.size }

pub spec fn MasterList.has_at(self, slot: Int, serial: Str) -> Bool {
  @record(slot) is some(record) and record == serial
}

pub spec fn MasterList.has(self, serial: Str) -> Bool {
  any slot in 0..@records.size { @has_at(slot, serial) }
}

pub spec fn MasterList.has_same_records(self, other: MasterList) -> Bool {
  identical(@records, other.records)
}
