fn Stems.pack_all(edit self, serials: [Str]) -> List<Record> {
  serials.map(serial => @pack(serial, Hasher.new(0).digest(serial)))
}

test "a record gives back its number and its hash, and is no other number's" (serials: List<Text>) {
  var stems = Stems.new()
  for at, record in stems.pack_all(serials) {
    expect record != no_record and stems.unpack(record) == serials[at].bytes
    expect stems.hash(record) == Hasher.new(0).hash(serials[at])
    for other in serials {
      expect stems.has_serial(record, other) == (other == serials[at])
    }
  }
}

// Numbers that are all different, but only by one byte or by how many zeros they have.
fn look_alikes() -> List<List<u8>> {
  var serials = List<List<u8>>()
  for size in [0, 1, 2, 3, 4, 5, 11, 12, 20, 28] {
    for one_at in 0..=size { serials.push(List.filled_by(size, at => u8(at == one_at))) }
  }

  serials + [List.filled(300, u8(0))]
}

test "numbers with one digest are told apart, by any byte or by their size" {
  serials = look_alikes()
  var stems = Stems.new()
  for serial in serials {
    record = stems.pack(serial, 7)
    expect stems.unpack(record) == serial and stems.hash(record) == finish(7)
    expect serials.count(other => stems.has_serial(record, other)) == 1
  }
}

test "two records are the same exactly when their numbers are, wherever their stems are stored" {
  var stems = Stems.new(), other_stems = Stems.new()
  records = look_alikes().map(serial => stems.pack(serial, 7))
  others = look_alikes().map(serial => other_stems.pack(serial, 7))
  offset = stems.append(other_stems)
  for at, record in records {
    for other_at, other in others {
      expect stems.have_same_serial(record, moved_by(other, offset)) == (at == other_at)
    }
  }
}

test "a run of numbers shares its stems, in any order" {
  prefix = each("", "KT-", "KT-1", "KT-27", "KT-2027-", "a rather long model name, and then ")
  stride = each(1, 617)
  var stems = Stems.new()
  serials = List.filled_by(2000, n => "{prefix}{(n * stride % 2000).zero_pad(7)}")
  _ = stems.pack_all(serials)
  expect stems.bytes.size < 400
}

test "a stem's bytes are counted exactly" {
  var stems = Stems.new()
  record = stems.pack("K".repeat(each(0, 3, 4, 127, 128, 16_383, 16_384)), 0)
  expect stems.stored_size(record) == stems.byte_count() - Stems.new().byte_count()
}

test "a stem that has left the index is stored again" {
  var stems = Stems.new()
  first = stems.pack("KT-1001", 0)
  for key in 1..=max_indexed { _ = stems.pack("KT-1001", u64(key)) }
  again = stems.pack("KT-1001", 0)
  expect again != first and stems.unpack(again) == stems.unpack(first)
}

test "the records that are kept still give back their numbers" (
  dropped: List<Text>,
  kept: List<Text>,
) {
  var stems = Stems.new(), only_kept = Stems.new()
  _ = stems.pack_all(dropped)
  _ = only_kept.pack_all(kept)
  var segments: List<List<Record>> = [[no_record], stems.pack_all(kept)]
  stems.keep_only(edit segments)
  expect segments[0] == [no_record] and stems.byte_count() == only_kept.byte_count()
  for at, record in segments[1] {
    expect stems.unpack(record) == kept[at].bytes
    expect stems.hash(record) == Hasher.new(0).hash(kept[at])
  }
}

test "kept stems stay shared, even if there are more than the index holds" {
  var stems = Stems.new()
  records = List.filled_by(max_indexed + 1, key => stems.pack("KT-1001", u64(key)))
  var segments = [records, records]
  byte_count = stems.byte_count()
  stems.keep_only(edit segments)
  expect stems.byte_count() == byte_count
}

test "a stem that was stored twice is kept once" {
  var stems = Stems.new()
  first = List.filled_by(max_indexed + 1, key => stems.pack("KT-1001", u64(key)))
  byte_count = stems.byte_count()
  var segments = [first, List.filled_by(first.size, key => stems.pack("KT-1001", u64(key)))]
  expect stems.byte_count() > byte_count
  stems.keep_only(edit segments)
  expect stems.byte_count() == byte_count and stems.index.size <= max_indexed
}
