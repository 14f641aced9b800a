// The part of the filter that's in memory: a cuckoo table of tags. Each serial number has two home
// buckets, and its tag is in one of their eight slots.

import ./fingerprints { Bucket, Fingerprints, Glance, Tag, tag_in, with_tag }

pub const slots_per_bucket = 4

// A search for room gives up after this many buckets, since each can cost four slow reads. That's
// enough for the 96% load at which the filter grows.
const max_searched = 256

// Once one slot in this many has adapted, a glance fails too often to be worth its branch.
const slots_per_adaptation = 64

// A bucket's slots are filled in order, and never emptied.
pub type Table { buckets: List<Bucket>, adaptations: Size = 0, glance: Glance = Glance.on() }
  where buckets.size > 0

// The buckets that a number can be in. The two may be the same.
type Homes { first: Size, second: Size }

// A full bucket that a search has reached. `link` says how, unless it's a home of the new number.
data Visit { bucket: Size, link: Link? }

// The number in `slot`, which belongs to an earlier visit, can move to the bucket that's linked.
data Link { visit: Size, slot: Size }

pub fn Table.new(bucket_count: Size) -> Table {
  require bucket_count > 0

  Table { buckets: List.filled(bucket_count, u64(0)) }
}

pub fn Table.slot_count(self) -> Int { @buckets.size * slots_per_bucket }

pub fn Table.tag(self, slot: Size) -> Tag {
  tag_in(@buckets[slot / slots_per_bucket], slot % slots_per_bucket)
}

pub fn Table.set_tag(edit self, slot: Size, tag: Tag) {
  claim @buckets.size == old @buckets.size
  claim every other in 0..@slot_count() {
    @tag(other) == if other == slot { tag } else { (old self).tag(other) }
  }

  edit bucket = @buckets[slot / slots_per_bucket]
  bucket = with_tag(bucket, slot % slots_per_bucket, tag)
}

// Gives a slot another of its number's tags.
pub fn Table.adapt(edit self, slot: Size, tag: Tag) {
  @set_tag(slot, tag)
  @adaptations += 1
  if @adaptations > @slot_count() / slots_per_adaptation { @glance = Glance.off() }
}

// Multiplying scales a hash to any size of table, so that the size needn't be a power of two, which
// would waste up to half of the memory.
fn Table.homes(self, hash: u64) -> Homes {
  claim result.first < @buckets.size and result.second < @buckets.size

  count = u64(@buckets.size)

  // The low half alone would do in a small table, but a large one would use the fingerprint's bits.
  other = hash ^ hash.rotate_left(32)
  Homes { first: Int(hash.mul_high(count)), second: Int(other.mul_high(count)) }
}

// Starts to load a number's buckets into the cache.
pub inline fn Table.prefetch(self, hash: u64) {
  Homes { first, second } = @homes(hash)
  @buckets.prefetch(first)
  @buckets.prefetch(second)
}

// Usually true if no slot matches a hash, and never otherwise.
pub inline fn Table.rules_out(self, hash: u64) -> Bool {
  Homes { first, second } = @homes(hash)
  @glance.rules_out(hash, @buckets[first], @buckets[second])
}

// If this is false, no number with this hash has been inserted.
pub inline fn Table.may_hold(self, hash: u64) -> Bool {
  claim result == @has_match(hash)

  Homes { first, second } = @homes(hash)
  prove every lane in 0..4 {
    @matches_at(first * 4 + lane, hash)
      == Fingerprints.of(hash).matches(tag_in(@buckets[first], lane))
  }

  prove every lane in 0..4 {
    @matches_at(second * 4 + lane, hash)
      == Fingerprints.of(hash).matches(tag_in(@buckets[second], lane))
  }

  Fingerprints.of(hash).matches_in(@buckets[first], @buckets[second])
}

// The slots that could hold a number with this hash, each listed once.
pub fn Table.matching_slots(self, hash: u64) -> List<Size> {
  claim every slot in 0..@slot_count() {
    if @matches_at(slot, hash) { result.has(slot) }
  }

  claim every slot in result { @matches_at(slot, hash) }

  Homes { first, second } = @homes(hash)
  fingerprints = Fingerprints.of(hash)
  var slots = List<Size>()
  @find_matches(first, fingerprints, edit slots)
  if second != first { @find_matches(second, fingerprints, edit slots) }
  slots
}

fn Table.find_matches(self, bucket: Size, fingerprints: Fingerprints, edit slots: List<Size>) {
  for slot in bucket * slots_per_bucket..(bucket + 1) * slots_per_bucket {
    if fingerprints.matches(@tag(slot)) { slots.push(slot) }
  }
}

// Inserts a number's tag, moving others to their other homes if it has to. A tag doesn't say where
// that home is, so `hash_in` has to give the hash of the number in a slot.
//
// Returns the slots that changed. The first was empty, each took the tag of the one after it, and
// the last has the new tag. Returns none, and changes nothing, if it finds no room.
pub fn Table.insert(edit self, hash: u64, hash_in: fn(Size) -> u64) -> List<Size>? {
  path = try @path_from_vacancy(hash, hash_in)
  for at in 1..path.size { @set_tag(path[at - 1], @tag(path[at])) }
  @set_tag(path[path.size - 1], Fingerprints.of(hash).tag(0))
  path
}

// Makes the moves that `insert` made, in a list that has an item for each slot.
pub fn follow_insert<T: Owned>(edit items: [T], path: [Size], take item: T) {
  for at in 1..path.size { items.swap(path[at - 1], path[at]) }
  items[path[path.size - 1]] = item
}

// The search is breadth first, so it moves as few numbers as it can.
fn Table.path_from_vacancy(self, hash: u64, hash_in: fn(Size) -> u64) -> List<Size>? {
  Homes { first, second } = @homes(hash)
  emptier = if @used_slots(second) < @used_slots(first) { second } else { first }
  if @vacancy(emptier) is some(slot) { return [slot] }

  var visits: List<Visit> = [Visit { bucket: first, link: none }], visit = 0
  if second != first { visits.push(Visit { bucket: second, link: none }) }
  while visit < visits.size {
    decreases max_searched - visit

    bucket = visits[visit].bucket
    for slot in bucket * slots_per_bucket..(bucket + 1) * slots_per_bucket {
      other = @other_home(hash_in(slot), bucket)
      link = Link { visit, slot }
      if @vacancy(other) is some(vacancy) { return trace_back(visits, vacancy, link) }
      if visits.size < max_searched and not visits.any(seen => seen.bucket == other) {
        visits.push(Visit { bucket: other, link })
      }
    }

    visit += 1
  }

  none
}

fn trace_back(visits: [Visit], vacancy: Size, last: Link) -> List<Size> {
  var path: List<Size> = [vacancy, last.slot], visit = last.visit
  while visits[visit].link is some(link) {
    path.push(link.slot)
    visit = link.visit
  }

  path
}

fn Table.other_home(self, hash: u64, bucket: Size) -> Size {
  Homes { first, second } = @homes(hash)
  if bucket == first { second } else { first }
}

fn Table.used_slots(self, bucket: Size) -> Int { @buckets[bucket].bit_width().ceil_div(16) }

fn Table.vacancy(self, bucket: Size) -> Size? {
  used = @used_slots(bucket)
  if used < slots_per_bucket { bucket * slots_per_bucket + used } else { none }
}

// Whether a slot is in one of a hash's homes, and has one of its tags. This is only for claims.
pub spec fn Table.matches_at(self, slot: Int, hash: u64) -> Bool {
  homes = @homes(hash)
  0 <= slot < @slot_count()
    and (slot / slots_per_bucket == homes.first or slot / slots_per_bucket == homes.second)
    and Fingerprints.of(hash).matches(@tag(slot))
}

pub spec fn Table.has_match(self, hash: u64) -> Bool {
  any slot in 0..@slot_count() { @matches_at(slot, hash) }
}
