// Packed serial numbers on their way into a table. The top bits of their hashes divide them into
// segments, and each segment is small enough for one core to work on within its cache.

part proofs/numbers

import parallel
import sha256 { Sha256 }
import ./hashing { Hasher, finish }
import ./stems { Record, Stems, is_moved_by, moved_by, no_record }

// Segments get equal room, so they need enough numbers that chance leaves none much fuller.
const min_segment_size = 1 << 16

// Packing is shared out in up to this many parts. Each stores the stems that it meets for itself.
const max_parts = 8

// How many numbers ahead their bytes are fetched.
const prefetch_distance = 32

// In a set that's half empty, only hashes that collide on purpose take this many probes.
const max_probes = 256

pub data Numbers { hasher: Hasher, stems: Stems, segments: List<List<Record>> }

// Returns a power of two.
pub fn segment_count_for(size: Size) -> Size { 1 << (size / (2 * min_segment_size)).bit_width() }

pub fn Numbers.of(serials: [Str], hasher: Hasher, segment_count: Size) -> Numbers {
  require segment_count > 0
  claim result.hasher == hasher and result.is_valid() and result.has_just(serials)

  if segment_count == 1 { return pack_part(serials, hasher, 1) }
  part_count = min(segment_count, max_parts)
  parts = parallel.filled_by(part_count, part => {
    pack_part(share_of(serials, part, part_count), hasher, segment_count)
  })

  proof shares_cover(serials, part_count, part_count)
  merge(parts, hasher, segment_count)
}

pub inline fn Numbers.push(edit self, serial: [u8]) {
  claim if (old self).is_valid() {
    @is_valid()
      and every other: List<u8> { @has(other) == ((old self).has(other) or other == serial) }
  }

  digest = @hasher.digest(serial)
  record = @stems.pack(serial, digest)
  @segments[segment_of(finish(digest), @segments.size)].push(record)
  prove every other: Record {
    has_record(@segments, other) == (has_record(old @segments, other) or other == record)
  }
}

pub fn Numbers.size(self) -> Size { @segments.sum(segment => segment.size) }

// Keeps one of each number, and releases the stems of the rest. Gives up and returns false if too
// many hashes collide.
pub fn Numbers.remove_repeats(edit self) -> Bool {
  claim if (old self).is_valid() { @is_valid() and @has_same_numbers(old self) }

  var dropped = List<Size?>.filled(@segments.size, none)
  edit segments = @segments[..]
  stems = @stems
  parallel.each_index(segments.size, at => {
    invariant every done in 0..at { is_thinned(segments[done], (old @segments)[done], stems) }

    dropped[at] = keep_firsts(edit segments[at], stems)
  })

  for outcome in dropped {
    byte_count = outcome else return false
    @stems.release(byte_count)
  }

  true
}

// Drops the records of empty slots, which being laid out has left among the numbers.
pub fn Numbers.remove_gaps(edit self) {
  claim @segments.sum(segment => segment.size) == record_count(old @segments)
  claim every record: Record {
    has_record(@segments, record) == (has_record(old @segments, record) and record != no_record)
  }

  @segments.parallel_each((_, edit segment) => segment.retain(record => record != no_record))
  prove @segments.map(segment => segment.size)
    == (old @segments).map(segment => segment.count(record => record != no_record))
}

pub fn Numbers.regroup(edit self, segment_count: Size) {
  claim every record: Record {
    has_record(@segments, record) == has_record(old @segments, record)
  }

  if segment_count == @segments.size { return }
  for done, segment in take replace(edit @segments, List.filled(segment_count, List<Record>())) {
    for at, record in segment {
      invariant every other: Record {
        has_record(@segments, other)
          == (has_record((old @segments)[..done], other) or segment[..at].has(other))
      }

      @segments[segment_of(@stems.hash(record), segment_count)].push(record)
    }
  }
}

// Moves on to a hasher that depends on every number, so that the seed alone doesn't foretell it.
pub fn Numbers.rehash(edit self) {
  claim if (old self).is_valid() { @is_valid() and @has_same_numbers(old self) }

  fresh = pack_part([], @hasher.next(@checksum()), @segments.size)
  Numbers { stems, segments, .. } = take replace(edit self, fresh)
  for done, segment in take segments {
    invariant if (old self).is_valid() {
      @is_valid() and every serial: List<u8> {
        @has(serial) == any earlier in (old @segments)[..done] { stems.lists(earlier, serial) }
      }
    }

    for at, record in segment {
      invariant if (old self).is_valid() {
        @is_valid() and every serial: List<u8> {
          @has(serial)
            == (stems.lists(segment[..at], serial)
              or any earlier in (old @segments)[..done] { stems.lists(earlier, serial) })
        }
      }

      @push(stems.unpack(record))
    }
  }
}

// This reads the numbers' own bytes, with a cryptographic hash. With a weaker one, made-up numbers
// could cancel the rest of the list, or steer the result to a hasher that they were made for.
fn Numbers.checksum(self) -> u64 {
  var sha = Sha256.new()
  for segment in @segments {
    for record in segment {
      serial = @stems.unpack(record)
      sha.add(u64(serial.size).le_bytes())
      sha.add(serial)
    }
  }

  sha.digest().load_le64(0)
}

fn segment_of(hash: u64, segment_count: Size) -> Size { Int(hash.mul_high(u64(segment_count))) }

fn share_of(serials: [Str], part: Size, part_count: Size) -> [Str] {
  serials[serials.size * part / part_count..serials.size * (part + 1) / part_count]
}

fn pack_part(serials: [Str], hasher: Hasher, segment_count: Size) -> Numbers {
  claim result.hasher == hasher and result.segments.size == segment_count
  claim result.is_valid() and result.has_just(serials)

  var segments = List.filled(segment_count, List<Record>())

  // The spare room is four standard deviations.
  mean = serials.size / segment_count
  for edit segment in segments { segment.reserve_exact(mean + 4 * mean.isqrt()) }

  var numbers = Numbers { hasher, stems: Stems.new(), segments }
  for at, serial in serials {
    invariant numbers.is_valid() and numbers.has_just(serials[..at])

    if serials.get(at + prefetch_distance) is some(later) { later.bytes.prefetch(0) }
    numbers.push(serial)
  }

  numbers
}

fn merge(take parts: List<Numbers>, hasher: Hasher, segment_count: Size) -> Numbers {
  spec given = old parts
  proved require every part in parts {
    part.hasher == hasher and part.segments.size == segment_count and part.is_valid()
  }

  claim result.hasher == hasher and result.is_valid()
  claim every serial: List<u8> {
    result.has(serial) == any part in given { part.has(serial) }
  }

  var stems = Stems.new(), offsets = List<Size>()

  // Each segment is handed its pieces, so that their memory is freed as they're joined.
  var pieces = List.filled(segment_count, List<List<Record>>())
  for done, part in take parts {
    invariant offsets.size == done and pieces.size == segment_count
    invariant every segment, row in pieces {
      row.size == done and every at in 0..done { row[at] == given[at].segments[segment] }
    }

    offsets.push(stems.append(part.stems))
    for next, piece in take part.segments { pieces[next].push(piece) }
  }

  spec handed = pieces
  var segments = List.filled(segment_count, List<Record>())
  parallel.each_index(segment_count, at => {
    invariant every done in 0..at { is_joined(segments[done], handed[done], offsets) }
    invariant every later in at..segment_count { pieces[later] == handed[later] }

    segments[at] = join(pieces[at].take(), offsets)
  })

  merged = Numbers { hasher, stems, segments }
  proof joining_keeps_numbers(given, handed, offsets, merged)
  merged
}

fn join(take pieces: List<List<Record>>, offsets: [Size]) -> List<Record> {
  claim is_joined(result, old pieces, offsets)

  var records = List<Record>()
  records.reserve_exact(pieces.sum(piece => piece.size))
  for part, piece in pieces {
    spec before = records
    for at, record in piece {
      invariant records.size == before.size + at and records[..before.size] == before
      invariant every done in 0..at {
        is_moved(records[before.size + done], piece[done], offsets, part)
      }

      records.push(moved_by(record, offsets[part]))
    }
  }

  records
}

// Returns how many bytes the stems of the repeats take, or none if it gives up.
fn keep_firsts(edit records: List<Record>, stems: Stems) -> Size? {
  claim is_thinned(records, old records, stems)

  // A hash set of the records that are kept.
  var seen = List.filled(2 * records.size, no_record), kept = 0, dropped = 0
  for at in 0..records.size {
    invariant kept <= at
      and records.size == old records.size
      and records[at..] == (old records)[at..]
    invariant every held in records { (old records).has(held) }
    invariant if stems.has_packed(old records) {
      every held in seen { held == no_record or has_twin(records[..kept], held, stems) }
    }

    invariant if stems.has_packed(old records) {
      every held in (old records)[..at] { has_twin(records[..kept], held, stems) }
    }

    record = records[at]
    home = Int(stems.hash(record).rotate_left(32).mul_high(u64(seen.size)))
    var place = home, probes = 0
    while seen[place] != no_record and not stems.have_same_serial(seen[place], record) {
      place = if place + 1 < seen.size { place + 1 } else { 0 }
      probes += 1
    }

    if probes > max_probes { return none }
    records[kept] = record
    if seen[place] == no_record { kept += 1 } else { dropped += stems.stored_size(record) }
    seen[place] = record
  }

  records.truncate(kept)
  dropped
}

// These are only for claims, and are never compiled.

pub spec fn has_record(segments: [List<Record>], record: Record) -> Bool {
  any segment in segments { segment.has(record) }
}

// It leaves out the records of empty slots.
pub spec fn record_count(segments: [List<Record>]) -> Int {
  segments.sum(segment => segment.count(record => record != no_record))
}

// Every record stands for a number, and has its true hash.
pub spec fn Numbers.is_valid(self) -> Bool {
  every record: Record {
    if has_record(@segments, record) { @stems.is_genuine(record, @hasher) }
  }
}

// The same, but for the records of empty slots.
pub spec fn Numbers.is_valid_with_gaps(self) -> Bool {
  every record: Record {
    if has_record(@segments, record) { record == no_record or @stems.is_genuine(record, @hasher) }
  }
}

pub spec fn Numbers.has(self, serial: [u8]) -> Bool {
  any record: Record {
    has_record(@segments, record) and @stems.stands_for(record, serial)
  }
}

pub spec fn is_among(serial: [u8], serials: [Str]) -> Bool {
  any listed in serials { listed.bytes == serial }
}

pub spec fn Numbers.has_just(self, serials: [Str]) -> Bool {
  every serial: List<u8> { @has(serial) == is_among(serial, serials) }
}

pub spec fn Numbers.has_same_numbers(self, other: Numbers) -> Bool {
  every serial: List<u8> { @has(serial) == other.has(serial) }
}
