// Recalls that were made up to crowd together.
import random
import /recall_filter { Filter, hasher_of, is_rebuilt_by, table_of }
import /src/cuckoo { Shape }
import /src/hashing { Hasher, finish }
import ./helpers { colliding, numbered, recalls_all, weak_seed }

test "recalled numbers with the same hash are all found, even more than two buckets can hold" {
  recalled = List.filled_by(each(2, 10, 100, 300), colliding)
  var filter = Filter.of(recalled, weak_seed)
  for serial in recalled { expect filter.check(serial) == :recalled }
}

test "adding a number whose homes are crowded rebuilds the filter with another hasher" {
  crowd = List.filled_by(10, colliding)
  var filter = Filter.of(numbered("R", 1000), weak_seed)
  expect hasher_of(filter) == Hasher.new(weak_seed)
  for serial in crowd { expect filter.add(serial) }
  expect hasher_of(filter) != Hasher.new(weak_seed)
  for serial in crowd + numbered("R", 1000) { expect filter.check(serial) == :recalled }
}

// Makes up numbers that all have one digest, by choosing their last eight bytes.
fn Hasher.forge(self, digest: u64, count: Size) -> List<Text> {
  var forged = List<Text>(), n = 0
  while forged.size < count {
    start = "F{n.zero_pad(14)}"
    end = @digest(start + "\0\0\0\0\0\0\0\0") ^ digest
    if end.le_bytes().is_ascii() { forged.push(start + end.le_bytes().utf8_lossy()) }
    n += 1
  }

  forged
}

// Nine numbers with one hash fit in no table. Five don't fit in this one if their two homes are the
// same bucket, but they do in nearly any other if those fall at its opposite ends.
type Crowd = for_any_table | for_this_table

fn Filter.forge(self, crowd: Crowd, edit rng: random.Rng) -> List<Text> {
  if crowd == :for_any_table { return hasher_of(self).forge(rng.next(), 9) }
  tenths = Shape {
    ..table_of(self).shape(),
    bucket_count: 10 * table_of(self).shape().bucket_count,
  }

  loop {
    digest = rng.next()
    homes = tenths.homes(finish(digest))
    if homes.first % 10 == 0 and homes.second == homes.first + 9 {
      return hasher_of(self).forge(digest, 5)
    }
  }
}

// Makes up recalls against a filter of the forger's own numbers, which shows what any hasher will
// be that doesn't depend on the list.
fn forge_against(take decoy: Filter, crowd: Crowd) -> List<Text> {
  var forged = List<Text>(), rng = random.new(0)
  for _ in 0..8 {
    serials = decoy.forge(crowd, edit rng)
    for serial in serials { expect decoy.add(serial) }
    forged += serials
  }

  forged
}

test "recalls that are made up from the seed and the list's size cost few rebuilds" (seed: u64) {
  (recalled, planned) = (numbered("KT-", 1500), each(0, 2000))
  decoys = numbered("decoy ", recalled.size)
  forged = forge_against(Filter.of(decoys, seed, planned), each(Crowd.all))

  var added = Filter.of(recalled, seed, planned), rebuilds = 0
  for serial in forged {
    reads_before = added.counts.upkeep_reads
    if is_rebuilt_by(edit added, (edit filter) => { expect filter.add(serial) }) {
      rebuilds += 1
    } else {
      expect added.counts.upkeep_reads - reads_before < recalled.size
    }
  }

  expect rebuilds <= 3

  // Each hasher that a build gives up on makes the table a bucket of 8 bytes larger.
  ordinary = numbered("LOT-", forged.size)
  var started = Filter.of(recalled + forged, seed, planned)
  expect started.memory_bytes() <= Filter.of(recalled + ordinary, seed, planned).memory_bytes() + 24

  var told = Filter.of(recalled, seed, planned), told_ordinary = copy told
  expect told.apply_bulletin(forged, []) == told_ordinary.apply_bulletin(ordinary, [])
  expect told.memory_bytes() <= told_ordinary.memory_bytes() + 24

  all = recalled + forged
  expect recalls_all(edit added, all)
    and recalls_all(edit started, all)
    and recalls_all(edit told, all)
}
