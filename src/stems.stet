// Packs a serial number of any size into one word. Recalls come in runs that differ only in their
// last few bytes, the tail. The bytes before those are a stem, which a whole run can share.

part proofs/stems

import leb128
import ./hashing { Hasher, finish }

// Where a number's stem starts, above the bytes of its tail.
pub type Record = u64

pub const bytes_per_record = 8

// No stem starts at 0, so no number has this record.
pub const no_record: Record = 0

const tail_size = 3
const tail_bits = 8 * tail_size
const tail_mask: u64 = (1 << tail_bits) - 1

// A stem is stored as its key, then the size of its numbers as a varint, and then its own bytes.
// The key is those numbers' digest without their tails, so a record is hashed without being
// unpacked. Only `put_stem`, `key_at` and `stem_at` know that layout.
const key_size = 8

// A stem often crosses into the next cache line, so a prefetch also loads what's this far into it.
const prefetch_reach = 24

// A larger index would slow down numbers that share nothing. A stem that has left the index is
// stored again, so equal numbers needn't have equal records.
const max_indexed = 1 << 15

// Where the stem with each key starts.
type StemIndex = Map<u64, Size>

pub type Stems {
  bytes: List<u8> = [0],
  index: StemIndex = Map(),  // The stems that `pack` has met lately.
  latest: Latest? = none,
  // No more bytes than this are in stems that have gone out of use.
  pub readonly released: Size = 0,
}
  claim @bytes.size > 0
  claim @index.size <= max_indexed and is_index_of(@index, @bytes)
  claim if @latest is some(latest) { has_key(@bytes, latest.start, latest.key) }

data Latest { key: u64, start: Size }

pub fn Stems.new() -> Stems { Stems {} }

pub inline fn Stems.pack(edit self, serial: [u8], digest: u64) -> Record {
  claim @entry(result) is some(entry) and entry.serial == serial and entry.hash == finish(digest)
  claim @keeps_entries(old self)

  tail = tail_of(serial)
  key = toggle_tail(digest, tail)
  start = if @latest is some(latest) and latest.key == key and fits(@bytes, latest.start, serial) {
    latest.start
  } else {
    if @index.size == max_indexed { @index.clear() }
    found = find_or_store(edit @bytes, edit @index, serial, key)
    @latest = Latest { key, start: found }
    found
  }

  proof record_splits(start, tail, digest)
  proof entries_stay(old self, self)
  (u64(start) << tail_bits) | tail
}

// The hash that the number had when it was packed.
pub fn Stems.hash(self, record: Record) -> u64 {
  claim if @entry(record) is some(entry) { result == entry.hash }

  finish(toggle_tail(key_at(@bytes, start_of(record)), record))
}

pub inline fn Stems.prefetch(self, record: Record) {
  @bytes.prefetch(start_of(record))
  @bytes.prefetch(start_of(record) + prefetch_reach)
}

// Whether a record stands for this number.
pub fn Stems.has_serial(self, record: Record, serial: [u8]) -> Bool {
  claim if @entry(record) is some(entry) { result == (entry.serial == serial) }

  has_tail(record, serial) and fits(@bytes, start_of(record), serial)
}

// Whether two records stand for one number, which they can even if they differ.
pub inline fn Stems.have_same_serial(self, record: Record, other: Record) -> Bool {
  claim if @entry(record) is some(first) and @entry(other) is some(second) {
    result == (first.serial == second.serial)
  }

  if (record & tail_mask) != (other & tail_mask) { return false }
  (stem, other_stem) = (stem_at(@bytes, start_of(record)), stem_at(@bytes, start_of(other)))
  stem.serial_size == other_stem.serial_size and stem.bytes == other_stem.bytes
}

// Copies in other stems, and returns how far their records have to be moved to refer to the copies.
pub fn Stems.append(edit self, other: Stems) -> Size {
  claim @keeps_entries(old self) and @has_copies(other, result)

  offset = @bytes.size
  @bytes.extend(other.bytes)
  proof stems_stay(old @bytes, @bytes)
  proof entries_move(other, self, offset)
  offset
}

pub fn moved_by(record: Record, offset: Size) -> Record { record + (u64(offset) << tail_bits) }

pub fn Stems.unpack(self, record: Record) -> List<u8> {
  claim if @entry(record) is some(entry) { result == entry.serial }
  claim if stored_stem(@bytes, start_of(record)) is not none {
    has_stem_of(@bytes, start_of(record), result)
  }

  stem = stem_at(@bytes, start_of(record))
  tail = [u8.wrap(record), u8.wrap(record >> 8), u8.wrap(record >> 16)]
  stem.bytes + tail.last_items(stem.serial_size)
}

pub fn Stems.byte_count(self) -> Size { @bytes.size }

// How many bytes a record's stem takes, with its key and size.
pub fn Stems.stored_size(self, record: Record) -> Size {
  start = start_of(record)
  stem_at(@bytes, start).end - start
}

// Notes that records whose stems take this many bytes have been dropped. The stems have to stay,
// since others may share them.
pub fn Stems.release(edit self, byte_count: Size) {
  claim every record: Record { @entry(record) == (old self).entry(record) }

  @released = min(@released + byte_count, @bytes.size)
}

// Frees the stems that none of these records uses, and keeps one copy of each that they do. Those
// move, so the records are rewritten.
pub fn Stems.keep_only(edit self, edit segments: [List<Record>]) {
  claim segments.size == old segments.size
  claim every at, segment in segments { @are_adopted(segment, (old segments)[at], old self) }

  source = replace(edit self, Stems.new())
  var adopted = Adopted {}
  for at, edit segment in segments {
    invariant @has_adopted(adopted, source)

    // The finished segments refer to the new stems, and the rest still refer to the old ones.
    invariant every done in 0..at { @are_adopted(segments[done], (old segments)[done], source) }
    invariant every later in at..segments.size { segments[later] == (old segments)[later] }

    spec (before, records) = (self, segment)
    for place, edit record in segment {
      invariant @has_adopted(adopted, source) and @keeps_entries(before)
      invariant @are_adopted(segment[..place], records[..place], source)
        and segment[place..] == records[place..]

      if record != no_record { record = @adopt(record, source, edit adopted) }
    }
  }
}

// The stems that `keep_only` has copied so far. This index has no limit, so a run shares one stem
// however many runs there are. `new_starts`, by each stem's old start, spares unpacking the rest of
// a run.
data Adopted { index: StemIndex = Map(), new_starts: Map<Size, Size> = Map() }

// Copies in a record's stem, unless it's here already.
fn Stems.adopt(edit self, record: Record, source: Stems, edit adopted: Adopted) -> Record {
  proved require @has_adopted(adopted, source)
  claim @has_adopted(adopted, source) and @keeps_entries(old self)
  claim if source.entry(record) is not none { @entry(result) == source.entry(record) }

  start = adopted.new_starts.get_or_insert_by(start_of(record), () => {
    key = key_at(source.bytes, start_of(record))
    find_or_store(edit @bytes, edit adopted.index, source.unpack(record), key)
  })

  proof stems_stay(old @bytes, @bytes)
  proof entries_stay(old self, self)
  proof record_splits(start, record & tail_mask, 0)
  (u64(start) << tail_bits) | (record & tail_mask)
}

// Returns where a number's stem starts. It's stored anew unless the index leads to it.
fn find_or_store(edit bytes: List<u8>, edit index: StemIndex, serial: [u8], key: u64) -> Size {
  proved require bytes.size > 0 and is_index_of(index, bytes)
  claim has_key(bytes, result, key) and has_stem_of(bytes, result, serial)
  claim (old bytes).is_prefix_of(bytes)
  claim is_index_of(index, bytes) and index.size <= old index.size + 1

  edit start = index.get_or_insert(key, 0)
  if start == 0 or not fits(bytes, start, serial) {
    start = bytes.size
    put_stem(edit bytes, serial, key)
    proof stem_reads_back(bytes, start, key, serial)
    proof stems_stay(old bytes, bytes)
  }

  start
}

// Whether a number has the stem at `start`.
inline fn fits(bytes: [u8], start: Size, serial: [u8]) -> Bool {
  claim if stored_stem(bytes, start) is not none { result == has_stem_of(bytes, start, serial) }

  stem = stem_at(bytes, start)
  stem.serial_size == serial.size and stem.bytes == serial[..stem.bytes.size]
}

inline fn put_stem(edit bytes: List<u8>, serial: [u8], key: u64) {
  bytes.put_le64(key)
  leb128.put(edit bytes, u64(serial.size))
  bytes.extend(serial[..stem_size(serial.size)])
}

inline fn key_at(bytes: [u8], start: Size) -> u64 { bytes.load_le64(start) }

// `end` is where the next stem starts.
data StemView { serial_size: Size, bytes: [u8], end: Size }

inline fn stem_at(bytes: [u8], start: Size) -> StemView {
  claim if stored_stem(bytes, start) is some(stem) {
    result.serial_size == stem.size and result.bytes == stem.bytes
  }

  var at = start + key_size
  serial_size = Size(leb128.read(bytes, edit at) else panic("a stem has a size"))
  end = at + stem_size(serial_size)
  StemView { serial_size, bytes: bytes[at..end], end }
}

fn start_of(record: Record) -> Size { Int(record >> tail_bits) }

fn stem_size(size: Size) -> Size { max(size - tail_size, 0) }

inline fn has_tail(record: Record, serial: [u8]) -> Bool {
  size = serial.size
  (size < 1 or serial[size - 1] == u8.wrap(record >> 16))
    and (size < 2 or serial[size - 2] == u8.wrap(record >> 8))
    and (size < 3 or serial[size - 3] == u8.wrap(record))
}

// A number's last bytes, after zeros if it has too few.
inline fn tail_of(serial: [u8]) -> u64 {
  claim result <= tail_mask and is_padded(result, serial.size)
  claim tail_bytes(result, serial.size) == serial[stem_size(serial.size)..]

  if serial.size > tail_size { return u64(serial.load_le32(serial.size - 4) >> 8) }
  serial.load_le64_padded() << (8 * (tail_size - serial.size))
}

// A digest has the tail XORed into its top bytes. This takes it out, or puts it back.
fn toggle_tail(digest: u64, record: Record) -> u64 { digest ^ (record <<% (64 - tail_bits)) }

// These are only for claims, and are never compiled.

// What a record stands for.
pub spec data Entry { serial: List<u8>, hash: u64 }

// Returns none if `pack` couldn't have made this record.
pub spec fn Stems.entry(self, record: Record) -> Entry? {
  opaque

  claim if result is some(entry) { record != no_record and entry.serial.size <= @bytes.size }

  stem = try stored_stem(@bytes, start_of(record))
  if not is_padded(record, stem.size) { return none }
  Entry {
    serial: stem.bytes + tail_bytes(record, stem.size),
    hash: finish(toggle_tail(stem.key, record)),
  }
}

pub spec fn Stems.stands_for(self, record: Record, serial: [u8]) -> Bool {
  @entry(record) is some(entry) and entry.serial == serial
}

// A record stands for some number, and has that number's own hash.
pub spec fn Stems.is_genuine(self, record: Record, hasher: Hasher) -> Bool {
  @entry(record) is some(entry) and entry.hash == hasher.hash(entry.serial)
}

pub spec fn Stems.has_packed(self, records: [Record]) -> Bool {
  every record in records { @entry(record) is not none }
}

pub spec fn Stems.lists(self, records: [Record], serial: [u8]) -> Bool {
  any record in records { @stands_for(record, serial) }
}

pub spec fn Stems.hashes(self, records: [Record]) -> List<u64?> {
  records.map(record => @entry(record)?.hash)
}

// Every record that was packed before still stands for the same number and hash.
pub spec fn Stems.keeps_entries(self, before: Stems) -> Bool {
  every record: Record {
    if before.entry(record) is not none { @entry(record) == before.entry(record) }
  }
}

pub spec fn is_moved_by(moved: Record, record: Record, offset: Size) -> Bool {
  moved == record + (offset << tail_bits)
}

// Every record of other stems stands for the same number and hash here, once it has been moved.
pub spec fn Stems.has_copies(self, other: Stems, offset: Size) -> Bool {
  every record: Record {
    every moved: Record {
      if other.entry(record) is not none and is_moved_by(moved, record, offset) {
        @entry(moved) == other.entry(record)
      }
    }
  }
}

// Each record stands for what the one in its place did among other stems, and each gap is still
// one.
pub spec fn Stems.are_adopted(self, records: [Record], before: [Record], source: Stems) -> Bool {
  records.size == before.size and every at, record in before {
    (if record == no_record { records[at] == no_record })
      and if source.entry(record) is not none { @entry(records[at]) == source.entry(record) }
  }
}
