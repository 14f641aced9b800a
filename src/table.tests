import ./fingerprints { vacant }
import ./hashing { Hasher }

// A test can mark a table, to see later whether it's still the same one. The mark is a count of
// adaptations that no table reaches, so it changes no slot.
const mark_count = 1 << 50

pub fn mark(edit table: Table) { table.adaptations += mark_count }

// Takes the mark off again, and returns whether it was there.
pub fn unmark(edit table: Table) -> Bool {
  is_marked = table.adaptations >= mark_count
  if is_marked { table.adaptations -= mark_count }
  is_marked
}

// A table, with the hash that's in each of its slots.
type Tracked { table: Table, hashes: List<u64?> }

// The same hashes, for one search to ask about.
type Asked { hashes: [u64?], slots: Set<Size> = Set() }

Asked is Tenants {
  spec fn hashes(self) -> List<u64?> { @hashes }
  spec fn was_only_read(self, before: Asked) -> Bool { @hashes == before.hashes }

  fn read_hash(edit self, slot: Size) -> u64 {
    if @slots.has(slot) {
      panic("each slot is asked about once, since that's a slow read")
    }

    @slots.add(slot)
    @hashes[slot] else panic("only full slots are asked about")
  }

  fn prefetch_bucket(self, _bucket: Size) {}
}

fn Tracked.new(bucket_count: Size) -> Tracked {
  Tracked {
    table: Table.of(List.filled(bucket_count, u64(0)), 1),
    hashes: List.filled(bucket_count * 4, none),
  }
}

fn Tracked.insert(edit self, hash: u64) -> Bool {
  var search = Search.new(), asked = Asked { hashes: @hashes }
  found = @table.insert(hash, edit search, edit asked)
  if found { search.follow(edit @hashes, hash) }
  found
}

fn Tracked.expect_to_hold(self, hashes: [u64]) {
  expect @hashes.filter_map(hash => hash).sorted() == hashes.sorted()
  for slot, held in @hashes {
    if held is some(hash) {
      expect @table.may_hold(hash) and Fingerprints.of(hash).matches(@table.tag(slot))
    } else {
      expect @table.tag(slot) == vacant
    }
  }
}

test "inserting loses no number, and a refusal changes nothing" (seed: u64, size: u8) {
  hasher = Hasher.new(seed)
  var tracked = Tracked.new(size % 8 + 1), inserted = List<u64>()
  for n in 0..tracked.table.slot_count() + 2 {
    hash = hasher.hash("{n}")
    before = tracked
    if tracked.insert(hash) { inserted.push(hash) } else { expect tracked == before }
    tracked.expect_to_hold(inserted)
  }
}

test "removing loses no other number, and leaves room that an insert finds" {
  var tracked = Tracked.new(1), hashes: List<u64> = [1, 2, 3, 4]
  for hash in hashes { expect tracked.insert(hash) }
  for slot in [each(0..4), each(0..3)] {
    hashes.retain(hash => hash != tracked.hashes[slot])
    emptied = tracked.table.remove(slot)
    tracked.hashes[slot] = tracked.hashes[emptied]
    tracked.hashes[emptied] = none
    tracked.expect_to_hold(hashes)
  }

  expect tracked.insert(5) and tracked.insert(6)
  tracked.expect_to_hold(hashes + [5, 6])
}

test "a large table fills to 96% before it refuses a number" {
  hasher = Hasher.new(0)
  hashes = List.filled_by(9600, n => hasher.hash("{n}"))
  var tracked = Tracked.new(2500)
  for hash in hashes { expect tracked.insert(hash) }
  tracked.expect_to_hold(hashes)
}

test "a ninth number with the same two homes is refused" {
  first_and_last_buckets: u64 = 0xffff_ffff
  var tracked = Tracked.new(100)
  for _ in 0..8 { expect tracked.insert(first_and_last_buckets) }
  expect not tracked.insert(first_and_last_buckets)
}
