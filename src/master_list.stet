// Stands in for the slow store that has the whole serial numbers, such as a disk or a database. It
// has a record for each slot of the filter's table. Reading one takes no real time, but there's no
// way to do it without being counted.

import ./cuckoo { Tenants, slots_per_bucket }
import ./hashing { Hasher }
import ./numbers { Numbers }
import ./stems { Record, Stems, no_record }

// Each segment has a list of its own, so that a rebuild can replace them one by one.
pub type MasterList {
  segments: List<List<Record>>,
  segment_size: Size where it > 0,
  pub readonly stems: Stems,
  pub readonly reads: Size,
}

// Takes numbers that have been laid out.
pub fn MasterList.new(take numbers: Numbers, reads: Size) -> MasterList {
  Numbers { stems, segments, .. } = take numbers
  segment_size = segments[0].size
  MasterList { segments, segment_size, stems, reads }
}

// One slow read.
pub fn MasterList.read(edit self, slot: Size) -> Record {
  claim @record(slot) == result and @reads == old @reads + 1
  claim @has_same_records(old self)

  @reads += 1
  record = @segments[slot / @segment_size][slot % @segment_size]
  if record == no_record { panic("a slot with a tag has a record") }
  record
}

// These two only keep the simulation quick. They tell the caller nothing, so they aren't reads.
pub inline fn MasterList.prefetch(self, slot: Size) {
  @segments[slot / @segment_size].prefetch(slot % @segment_size)
}

pub inline fn MasterList.prefetch_stem(self, slot: Size) {
  @stems.prefetch(@segments[slot / @segment_size][slot % @segment_size])
}

pub MasterList is Tenants {
  spec fn hashes(self) -> List<u64?> { @stems.hashes(@records()) }

  spec fn was_only_read(self, before: MasterList) -> Bool {
    @has_same_records(before) and @reads >= before.reads
  }

  fn read_hash(edit self, slot: Size) -> u64 {
    record = @read(slot)
    @stems.hash(record)
  }

  fn prefetch_bucket(self, bucket: Size) { @prefetch(bucket * slots_per_bucket) }
}

// Removes and returns every record, at one slow read each.
pub fn MasterList.take_all(edit self, hasher: Hasher) -> Numbers {
  stems = replace(edit @stems, Stems.new())
  var numbers = Numbers { hasher, stems, segments: @segments.take() }
  numbers.remove_gaps()
  @reads += numbers.size()
  numbers
}

// Stores a new number, and moves the records whose tags moved to make room for it.
pub fn MasterList.insert(edit self, path: [Size], serial: Str, digest: u64) {
  var moving = @stems.pack(serial, digest)
  for slot in reverse path {
    swap(edit @segments[slot / @segment_size][slot % @segment_size], edit moving)
  }
}

// These are only for claims, and are never compiled.

pub spec fn MasterList.record(self, slot: Int) -> Record? {
  if not (0 <= slot < @slot_count()) { return none }
  record = try @segments.get(slot / @segment_size)?.get(slot % @segment_size)
  if record != no_record { record } else { none }
}

pub spec fn MasterList.records(self) -> [Record] {
  range_list(0, @slot_count()).map(slot => @record(slot) else no_record)
}

pub spec fn MasterList.slot_count(self) -> Int { @segments.size * @segment_size }

pub spec fn MasterList.has_at(self, slot: Int, serial: Str) -> Bool {
  @record(slot) is some(record) and @stems.unpack(record) == serial.bytes
}

pub spec fn MasterList.has(self, serial: Str) -> Bool {
  any slot in 0..@slot_count() { @has_at(slot, serial) }
}

pub spec fn MasterList.has_same_records(self, other: MasterList) -> Bool {
  identical(@segments, other.segments)
    and @segment_size == other.segment_size
    and identical(@stems, other.stems)
}
