// How stems are laid out in their bytes, and why storing more of them disturbs none.

part of stems

spec data Stem { key: u64, size: Int, bytes: List<u8> }

// Returns none unless a whole stem is stored at `start`.
spec fn stored_stem(bytes: [u8], start: Int) -> Stem? {
  opaque

  claim if result is some(stem) {
    0 < start
      and start + 9 + stem.bytes.size <= bytes.size
      and stem.size >= 0
      and stem.bytes.size == max(stem.size - tail_size, 0)
      and stem.key == bytes.load_le64(start)
  }

  if start <= 0 or start + 8 > bytes.size { return none }
  rest = bytes[start + 8..]
  from = leb128.end(rest, 0)
  size = Int(leb128.first(rest))
  to = from + max(size - tail_size, 0)
  if from == 0 or to > rest.size { return none }
  Stem { key: bytes.load_le64(start), size, bytes: rest[from..to] }
}

spec fn has_key(bytes: [u8], start: Int, key: u64) -> Bool {
  stored_stem(bytes, start) is some(stem) and stem.key == key
}

spec fn has_stem_of(bytes: [u8], start: Int, serial: [u8]) -> Bool {
  stored_stem(bytes, start) is some(stem)
    and stem.size == serial.size
    and stem.bytes == serial[..max(serial.size - tail_size, 0)]
}

spec fn is_index_of(index: StemIndex, bytes: [u8]) -> Bool {
  every key, start in index { has_key(bytes, start, key) }
}

// Each stem that's been copied from `source` is whole at its new start.
spec fn Stems.has_adopted(self, adopted: Adopted, source: Stems) -> Bool {
  is_index_of(adopted.index, @bytes) and every from, start in adopted.new_starts {
    if stored_stem(source.bytes, from) is not none {
      stored_stem(@bytes, start) == stored_stem(source.bytes, from)
    }
  }
}

// The bytes of a record that belong to a number of this size.
spec fn tail_bytes(record: Record, size: Int) -> [u8] {
  [u8.wrap(record), u8.wrap(record >> 8), u8.wrap(record >> 16)][(tail_size - size).clamp(0, 3)..]
}

// The rest of its tail is zeros.
spec fn is_padded(record: Record, size: Int) -> Bool {
  (size >= 3 or u8.wrap(record) == 0)
    and (size >= 2 or u8.wrap(record >> 8) == 0)
    and (size >= 1 or u8.wrap(record >> 16) == 0)
}

proof fn record_splits(start: Size, tail: u64, digest: u64) {
  require tail <= tail_mask
  claim if start < 1 << 40 {
    record = (u64(start) <<% tail_bits) | tail
    start_of(record) == start
      and u8.wrap(record) == u8.wrap(tail)
      and u8.wrap(record >> 8) == u8.wrap(tail >> 8)
      and u8.wrap(record >> 16) == u8.wrap(tail >> 16)
      and toggle_tail(toggle_tail(digest, tail), record) == digest
  }
}

proof fn stem_reads_back(bytes: [u8], start: Size, key: u64, serial: [u8]) {
  require 0 < start, start + 8 <= bytes.size, bytes.load_le64(start) == key
  require serial.size <= 1 << 48
  require bytes[start + 8..]
    == leb128.encoding(serial.size) + serial[..max(serial.size - tail_size, 0)]
  claim has_key(bytes, start, key) and has_stem_of(bytes, start, serial)
}

// A varint is read from its own bytes, whatever follows them.
proof fn end_stays(bytes: [u8], longer: [u8], at: Int) {
  require bytes.is_prefix_of(longer), leb128.end(bytes, at) > 0
  decreases 10 - at
  claim leb128.end(longer, at) == leb128.end(bytes, at)

  if bytes[at] >= 128 { end_stays(bytes, longer, at + 1) }
}

proof fn value_stays(bytes: [u8], longer: [u8], size: Int) {
  require bytes.is_prefix_of(longer), 0 <= size <= bytes.size
  claim leb128.value(longer, size) == leb128.value(bytes, size)

  if size > 0 { value_stays(bytes, longer, size - 1) }
}

proof fn stem_moves(bytes: [u8], longer: [u8], offset: Int, start: Int) {
  require appears_at(longer, bytes, offset), stored_stem(bytes, start) is not none
  claim stored_stem(longer, start + offset) == stored_stem(bytes, start)

  rest = bytes[start + 8..]
  longer_rest = longer[start + offset + 8..]
  end_stays(rest, longer_rest, 0)
  value_stays(rest, longer_rest, leb128.end(rest, 0))
}

proof fn stems_stay(bytes: [u8], longer: [u8]) {
  require bytes.is_prefix_of(longer)
  claim every start: Int {
    if stored_stem(bytes, start) is not none {
      stored_stem(longer, start) == stored_stem(bytes, start)
    }
  } by {
    stem_moves(bytes, longer, 0, start)
  }
}

proof fn entries_stay(before: Stems, after: Stems) {
  require before.bytes.is_prefix_of(after.bytes)
  claim after.keeps_entries(before)

  stems_stay(before.bytes, after.bytes)
}

proof fn entries_move(other: Stems, joined: Stems, offset: Size) {
  require appears_at(joined.bytes, other.bytes, offset)
  claim joined.has_copies(other, offset)

  prove every record: Record {
    every moved: Record {
      if other.entry(record) is not none and is_moved_by(moved, record, offset) {
        joined.entry(moved) == other.entry(record)
      }
    }
  } by {
    entry_moves(other, joined, offset, record, moved)
  }
}

proof fn entry_moves(other: Stems, joined: Stems, offset: Size, record: Record, moved: Record) {
  require appears_at(joined.bytes, other.bytes, offset), other.entry(record) is not none
  require moved == record + (offset << tail_bits)
  claim joined.entry(moved) == other.entry(record)

  stem_moves(other.bytes, joined.bytes, offset, start_of(record))
}
