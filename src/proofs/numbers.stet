// Why removing repeats and merging parts lose no number.

part of numbers

spec fn has_twin(records: [Record], record: Record, stems: Stems) -> Bool {
  stems.entry(record) is some(entry) and stems.lists(records, entry.serial)
}

// Some records may have been dropped, but no number has.
spec fn is_thinned(records: [Record], before: [Record], stems: Stems) -> Bool {
  (every record in records { before.has(record) })
    and if stems.has_packed(before) {
      every record in before { has_twin(records, record, stems) }
    }
}

spec fn is_moved(moved: Record, record: Record, offsets: [Size], part: Int) -> Bool {
  0 <= part < offsets.size and is_moved_by(moved, record, offsets[part])
}

// These are the pieces' records and no others, each moved by its part's offset.
spec fn is_joined(records: [Record], pieces: [List<Record>], offsets: [Size]) -> Bool {
  (every moved in records {
    any part, piece in pieces {
      any record in piece { is_moved(moved, record, offsets, part) }
    }
  })
    and every part, piece in pieces {
      every record in piece {
        any moved in records { is_moved(moved, record, offsets, part) }
      }
    }
}

// The first shares have all of the numbers that come before the next one, and no others.
proof fn shares_cover(serials: [Str], count: Size, part_count: Size) {
  require count <= part_count, 0 < part_count <= max_parts
  claim every serial: List<u8> {
    is_among(serial, serials[..serials.size * count / part_count])
      == any part in 0..count { is_among(serial, share_of(serials, part, part_count)) }
  }

  if count > 0 {
    shares_cover(serials, count - 1, part_count)
    prove serials[..serials.size * count / part_count]
      == serials[..serials.size * (count - 1) / part_count]
        + share_of(serials, count - 1, part_count)
  }
}

proof fn joining_keeps_numbers(
  parts: [Numbers],
  pieces: [List<List<Record>>],
  offsets: [Size],
  merged: Numbers,
) {
  require offsets.size == parts.size, pieces.size == merged.segments.size
  require every at, part in parts {
    part.hasher == merged.hasher
      and part.segments.size == pieces.size
      and part.is_valid()
      and merged.stems.has_copies(part.stems, offsets[at])
  }

  require every segment, row in pieces {
    row.size == parts.size
      and (every at, part in parts { row[at] == part.segments[segment] })
      and is_joined(merged.segments[segment], row, offsets)
  }

  claim merged.is_valid()
  claim every serial: List<u8> {
    merged.has(serial) == any part in parts { part.has(serial) }
  }

  prove every segment in merged.segments {
    every moved in segment {
      any part in parts {
        any record: Record {
          has_record(part.segments, record)
            and merged.stems.entry(moved) == part.stems.entry(record)
        }
      }
    }
  }

  prove every part in parts {
    every segment in part.segments {
      every record in segment {
        any moved: Record {
          has_record(merged.segments, moved)
            and merged.stems.entry(moved) == part.stems.entry(record)
        }
      }
    }
  }
}
