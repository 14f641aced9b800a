// Stands in for the slow store that has the whole serial numbers, such as a disk or a database. It
// has a record for each slot of the filter's table. Reading one takes no real time, but there's no
// way to do it without being counted.

part proofs/master_list

import ./cuckoo { Tenants, is_route, shift_keeps, shift_maps, shifted, slots_per_bucket }
import ./hashing { Hasher, finish }
import ./layout { is_laid_out }
import ./numbers { Numbers, has_record, record_count }
import ./stems { Record, Stems, bytes_per_record, no_record }
import ./table { Table }

// Each segment has a list of its own, so that a rebuild can replace them one by one.
pub type MasterList {
  segments: List<List<Record>>,
  segment_size: Size where it > 0,
  pub readonly stems: Stems,
  pub readonly reads: Size,
}
  claim every segment in @segments { segment.size == @segment_size }

// Takes numbers that have been laid out.
pub fn MasterList.new(take numbers: Numbers, reads: Size) -> MasterList {
  spec given = old numbers
  require numbers.segments.all(segment => segment.size == numbers.segments[0].size)
  claim result.reads == reads and result.is_made_of(given)

  Numbers { stems, segments, .. } = take numbers
  segment_size = segments[0].size
  MasterList { segments, segment_size, stems, reads }
}

// One slow read.
pub fn MasterList.read(edit self, slot: Size) -> Record {
  claim slot < @slot_count() and result == @records()[slot] and result != no_record
  claim @reads == old @reads + 1
  claim @has_same_records(old self)

  @reads += 1
  record = @segments[slot / @segment_size][slot % @segment_size]
  if record == no_record { panic("a slot with a tag has a record") }
  record
}

// These two only keep the simulation quick. They tell the caller nothing, so they aren't reads.
pub inline fn MasterList.prefetch(self, slot: Size) {
  @segments[slot / @segment_size].prefetch(slot % @segment_size)
}

pub inline fn MasterList.prefetch_stem(self, slot: Size) {
  @stems.prefetch(@segments[slot / @segment_size][slot % @segment_size])
}

pub MasterList is Tenants {
  spec fn hashes(self) -> List<u64?> { @stems.hashes(@records()) }

  spec fn was_only_read(self, before: MasterList) -> Bool {
    @has_same_records(before) and @reads >= before.reads
  }

  fn read_hash(edit self, slot: Size) -> u64 {
    claim @reads == old @reads + 1

    record = @read(slot)
    @stems.hash(record)
  }

  fn prefetch_bucket(self, bucket: Size) { @prefetch(bucket * slots_per_bucket) }
}

// Removes and returns every record, at one slow read each.
pub fn MasterList.take_all(edit self, hasher: Hasher) -> Numbers {
  claim @reads == old @reads + (old self).record_count()
  claim if (old self).is_valid(hasher) {
    result.is_valid() and every serial: List<u8> { result.has(serial) == (old self).has(serial) }
  }

  proof slots_cover(self)
  stems = replace(edit @stems, Stems.new())
  var numbers = Numbers { hasher, stems, segments: @segments.take() }
  numbers.remove_gaps()
  @reads += numbers.size()
  numbers
}

// Stores a new number, and moves the records whose tags moved to make room for it.
pub fn MasterList.insert(edit self, path: [Size], serial: Str, digest: u64) {
  spec before = (old self).records()
  spec has_room = is_route(path, before.size) and before[path[0]] == no_record
  claim @reads == old @reads
  claim every hasher: Hasher {
    if has_room and (old self).is_valid(hasher) and hasher.hash(serial) == finish(digest) {
      @is_valid(hasher)
        and @hashes() == shifted((old self).hashes(), path, some(finish(digest)))
        and every other: List<u8> {
          @has(other) == ((old self).has(other) or other == serial.bytes)
        }
    }
  }

  var moving = @stems.pack(serial, digest)
  spec record = moving
  for at, slot in reverse path {
    invariant shifted(flat(@segments, @segment_size), path[..at], moving)
      == shifted(before, path, record)

    swap(edit @segments[slot / @segment_size][slot % @segment_size], edit moving)
  }

  prove @records() == shifted(before, path, record)
  proof if has_room { shift_keeps(before, path, record) }
  proof shift_maps(before, path, record, held => @stems.entry(held)?.hash)
  prove every hasher: Hasher {
    if (old self).is_valid(hasher) { @stems.hashes(before) == (old self).hashes() }
  }
}

// Drops a number's record, and moves the one in `last` to its place, as their tags were. Moving a
// record takes a slow read.
pub fn MasterList.remove(edit self, slot: Size, last: Size) {
  spec before = (old self).records()
  claim slot < before.size and last < before.size
  claim @reads == old @reads + Int(slot != last)
  claim @hashes()
    == (old self).hashes().with_item_at(slot, (old self).hashes()[last]).with_item_at(last, none)
  claim every hasher: Hasher {
    if (old self).is_valid(hasher) { @is_valid(hasher) }
  }

  claim every other: List<u8> {
    (old self).has_at(slot, other) or @has(other) == (old self).has(other)
  }

  @stems.release(@stems.stored_size(@segments[slot / @segment_size][slot % @segment_size]))
  if slot != last {
    moved = @read(last)
    @segments[slot / @segment_size][slot % @segment_size] = moved
  }

  @segments[last / @segment_size][last % @segment_size] = no_record
  prove @records() == before.with_item_at(slot, before[last]).with_item_at(last, no_record)
}

// Frees the stems of repeats and withdrawn numbers, once they may take half of the list's memory.
// This is the store's own housekeeping. It tells the caller nothing and changes no slot, so it
// isn't a read.
pub fn MasterList.sweep(edit self) {
  claim @reads == old @reads
  claim every hasher: Hasher {
    if (old self).is_valid(hasher) {
      @is_valid(hasher)
        and @hashes() == (old self).hashes()
        and every serial: List<u8> { @has(serial) == (old self).has(serial) }
    }
  }

  record_bytes = bytes_per_record * @segments.size * @segment_size
  if 2 * @stems.released > record_bytes + @stems.byte_count() { @stems.keep_only(edit @segments) }
}

// These are only for claims, and are never compiled.

// The record in each slot.
pub spec fn MasterList.records(self) -> [Record] { flat(@segments, @segment_size) }

pub spec fn MasterList.slot_count(self) -> Int { @segments.size * @segment_size }

pub spec fn MasterList.record_count(self) -> Int { record_count(@segments) }

// Every record stands for a number, and has its true hash.
pub spec fn MasterList.is_valid(self, hasher: Hasher) -> Bool {
  every record in @records() { record == no_record or @stems.is_genuine(record, hasher) }
}

pub spec fn MasterList.has_at(self, slot: Int, serial: [u8]) -> Bool {
  0 <= slot < @slot_count() and @stems.stands_for(@records()[slot], serial)
}

pub spec fn MasterList.has(self, serial: [u8]) -> Bool { @stems.lists(@records(), serial) }

pub spec fn MasterList.is_made_of(self, numbers: Numbers) -> Bool {
  identical(@segments, numbers.segments) and identical(@stems, numbers.stems)
}

pub spec fn MasterList.has_same_records(self, other: MasterList) -> Bool {
  identical(@segments, other.segments)
    and @segment_size == other.segment_size
    and identical(@stems, other.stems)
}
