// Stands in for the slow store that has the whole serial numbers, such as a disk or a database. It
// has a record for each slot of the filter's table. Reading one takes no real time, but there's no
// way to do it without being counted.

import ./stems { Record, Stems, no_record }

pub type MasterList {
  records: List<Record>,
  pub readonly stems: Stems,
  pub readonly reads: Size = 0,
}

pub fn MasterList.new(take records: List<Record>, take stems: Stems, reads: Size) -> MasterList {
  MasterList { records, stems, reads }
}

// One slow read.
pub fn MasterList.read(edit self, slot: Size) -> Record {
  tested claim @record(slot) == result and @reads == old @reads + 1
  tested claim @has_same_records(old self)

  @reads += 1
  record = @records[slot]
  if record == no_record { panic("a slot with a tag has a record") }
  record
}

// Removes and returns every record, at one slow read each.
pub fn MasterList.take_all(edit self) -> (List<Record>, Stems) {
  records = @records.take().into_filtered(record => record != no_record)
  @reads += records.size
  (records, replace(edit @stems, Stems.new()))
}

// Stores a new number, and moves the records whose tags moved to make room for it.
pub fn MasterList.insert(edit self, path: [Size], serial: Str, digest: u64) {
  var moving = @stems.pack(serial, digest)
  for slot in reverse path { swap(edit @records[slot], edit moving) }
}

// These are only for claims, and are never compiled.

pub spec fn MasterList.record(self, slot: Int) -> Record? {
  if 0 <= slot < @records.size and @records[slot] != no_record { @records[slot] } else { none }
}

pub spec fn MasterList.slot_count(self) -> Int { @records.size }

pub spec fn MasterList.has_at(self, slot: Int, serial: Str) -> Bool {
  @record(slot) is some(record) and @stems.is_same(record, serial)
}

pub spec fn MasterList.has(self, serial: Str) -> Bool {
  any slot in 0..@slot_count() { @has_at(slot, serial) }
}

pub spec fn MasterList.has_same_records(self, other: MasterList) -> Bool {
  identical(@records, other.records) and identical(@stems, other.stems)
}
