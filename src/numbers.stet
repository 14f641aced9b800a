// Packed serial numbers on their way into a table. The top bits of their hashes divide them into
// segments, and each segment is small enough for one core to work on within its cache.

import parallel
import ./hashing { Hasher, finish }
import ./stems { Record, Stems, moved_by, no_record }

// Segments get equal room, so they need enough numbers that chance leaves none much fuller.
const min_segment_size = 1 << 16

// Packing is shared out in up to this many parts. Each stores the stems that it meets for itself.
const max_parts = 8

// How many numbers ahead their bytes are fetched.
const prefetch_distance = 32

// In a set that's half empty, only hashes that collide on purpose take this many probes.
const max_probes = 256

pub data Numbers { hasher: Hasher, stems: Stems, segments: List<List<Record>> }

// Returns a power of two.
pub fn segment_count_for(size: Size) -> Size { 1 << (size / (2 * min_segment_size)).bit_width() }

pub fn Numbers.of(serials: [Str], hasher: Hasher, segment_count: Size) -> Numbers {
  if segment_count == 1 { return pack_part(serials, hasher, 1) }
  part_count = min(segment_count, max_parts)
  var parts = parallel.filled_by(part_count, part => {
    own = serials[serials.size * part / part_count..serials.size * (part + 1) / part_count]
    pack_part(own, hasher, segment_count)
  })

  var stems = Stems.new()
  offsets =
    List.filled_by(part_count, part => stems.append(replace(edit parts[part].stems, Stems.new())))

  // Each segment is handed its pieces, so that their memory is freed as they're joined.
  var pieces = List.filled_by(segment_count, segment => {
    List.filled_by(part_count, part => parts[part].segments[segment].take())
  })

  var segments = List.filled(segment_count, List<Record>())
  parallel.each_index(segment_count, at => { segments[at] = join(pieces[at].take(), offsets) })
  Numbers { hasher, stems, segments }
}

pub inline fn Numbers.push(edit self, serial: [u8]) {
  digest = @hasher.digest(serial)
  record = @stems.pack(serial, digest)
  @segments[segment_of(finish(digest), @segments.size)].push(record)
}

pub fn Numbers.size(self) -> Size { @segments.sum(segment => segment.size) }

// Keeps one of each number. Gives up and returns false if too many hashes collide.
pub fn Numbers.remove_repeats(edit self) -> Bool {
  var finished = List.filled(@segments.size, false)
  edit segments = @segments[..]
  stems = @stems
  parallel.each_index(segments.size, at => { finished[at] = keep_firsts(edit segments[at], stems) })
  not finished.has(false)
}

// Drops the records of empty slots, which being laid out has left among the numbers.
pub fn Numbers.remove_gaps(edit self) {
  @segments.parallel_each((_, edit segment) => segment.retain(record => record != no_record))
}

pub fn Numbers.regroup(edit self, segment_count: Size) {
  if segment_count == @segments.size { return }
  for segment in take replace(edit @segments, List.filled(segment_count, List<Record>())) {
    for record in segment {
      @segments[segment_of(@stems.hash(record), segment_count)].push(record)
    }
  }
}

// Moves on to the next hasher.
pub fn Numbers.rehash(edit self) {
  fresh = pack_part([], @hasher.next(), @segments.size)
  Numbers { stems, segments, .. } = take replace(edit self, fresh)
  for segment in take segments {
    for record in segment { @push(stems.unpack(record)) }
  }
}

fn segment_of(hash: u64, segment_count: Size) -> Size { Int(hash.mul_high(u64(segment_count))) }

fn pack_part(serials: [Str], hasher: Hasher, segment_count: Size) -> Numbers {
  var segments = List.filled(segment_count, List<Record>())

  // The spare room is four standard deviations.
  mean = serials.size / segment_count
  for edit segment in segments { segment.reserve_exact(mean + 4 * mean.isqrt()) }

  var numbers = Numbers { hasher, stems: Stems.new(), segments }
  for at, serial in serials {
    if serials.get(at + prefetch_distance) is some(later) { later.bytes.prefetch(0) }
    numbers.push(serial)
  }

  numbers
}

fn join(take pieces: List<List<Record>>, offsets: [Size]) -> List<Record> {
  var records = List<Record>()
  records.reserve_exact(pieces.sum(piece => piece.size))
  for part, piece in pieces {
    for record in piece { records.push(moved_by(record, offsets[part])) }
  }

  records
}

fn keep_firsts(edit records: List<Record>, stems: Stems) -> Bool {
  // A hash set of the records that are kept.
  var seen = List.filled(2 * records.size, no_record), kept = 0
  for at in 0..records.size {
    record = records[at]
    home = Int(stems.hash(record).rotate_left(32).mul_high(u64(seen.size)))
    var place = home, probes = 0
    while seen[place] != no_record and not stems.are_same(seen[place], record) {
      place = if place + 1 < seen.size { place + 1 } else { 0 }
      probes += 1
    }

    if probes > max_probes { return false }
    records[kept] = record
    kept += Int(seen[place] == no_record)
    seen[place] = record
  }

  records.truncate(kept)
  true
}
