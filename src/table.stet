// The part of the filter that's in memory: a cuckoo table of tags. Each serial number has two home
// buckets, and its tag is in one of their eight slots.

import ./cuckoo {
  Homes, Search, Shape, Tenants, is_filed, is_route, shifted, slots_per_bucket, tags_of,
}
import ./fingerprints { Bucket, Fingerprints, Glance, Tag, tag_count, tag_in, vacant, with_tag }

// Once one slot in this many has adapted, a glance fails too often to be worth its branch.
const slots_per_adaptation = 64

pub type Table {
  buckets: List<Bucket>,
  within_segment: u64,
  adaptations: Size = 0,
  glance: Glance = Glance.on(),
} where buckets.size > 0

pub fn Table.of(take buckets: List<Bucket>, segment_count: Size) -> Table {
  within_segment = Shape.new(buckets.size, segment_count).within_segment
  Table { buckets, within_segment }
}

pub fn Table.slot_count(self) -> Int { @buckets.size * slots_per_bucket }

// A tag takes two bytes.
pub fn Table.memory_bytes(self) -> Int { @slot_count() * 2 }

pub fn Table.tag(self, slot: Size) -> Tag {
  tag_in(@buckets[slot / slots_per_bucket], slot % slots_per_bucket)
}

fn Table.set_tag(edit self, slot: Size, tag: Tag) {
  claim @buckets.size == old @buckets.size
  claim every other in 0..@slot_count() {
    @tag(other) == if other == slot { tag } else { (old self).tag(other) }
  }

  edit bucket = @buckets[slot / slots_per_bucket]
  bucket = with_tag(bucket, slot % slots_per_bucket, tag)
}

// Gives a slot another of its number's tags.
pub fn Table.adapt(edit self, slot: Size, tag: Tag) {
  @set_tag(slot, tag)
  @adaptations += 1
  if @adaptations > @slot_count() / slots_per_adaptation { @glance = Glance.off() }
}

pub fn Table.shape(self) -> Shape {
  Shape { bucket_count: @buckets.size, within_segment: @within_segment }
}

pub fn Table.homes(self, hash: u64) -> Homes {
  claim result.first < @buckets.size and result.second < @buckets.size

  @shape().homes(hash)
}

// Starts to load a number's buckets into the cache.
pub inline fn Table.prefetch(self, hash: u64) {
  Homes { first, second } = @homes(hash)
  @buckets.prefetch(first)
  @buckets.prefetch(second)
}

// Usually true if no slot matches a hash, and never otherwise.
pub inline fn Table.rules_out(self, hash: u64) -> Bool {
  claim if result { not @has_match(hash) }

  Homes { first, second } = @homes(hash)
  @glance.rules_out(hash, @buckets[first], @buckets[second])
}

// If this is false, no number with this hash has been inserted.
pub inline fn Table.may_hold(self, hash: u64) -> Bool {
  claim result == @has_match(hash)

  Homes { first, second } = @homes(hash)
  prove every lane in 0..4 {
    @matches_at(first * 4 + lane, hash)
      == Fingerprints.of(hash).matches(tag_in(@buckets[first], lane))
  }

  prove every lane in 0..4 {
    @matches_at(second * 4 + lane, hash)
      == Fingerprints.of(hash).matches(tag_in(@buckets[second], lane))
  }

  Fingerprints.of(hash).matches_in(@buckets[first], @buckets[second])
}

// The slots that could hold a number, each listed once. `lanes` has a bit for each slot that's
// left, with the first home's lowest.
pub type Matches { homes: Homes, lanes: u8 }
  claim if @homes.first == @homes.second { @lanes < 16 }

pub fn Table.matches(self, hash: u64) -> Matches {
  claim every slot: Int { result.has_left(slot) == @matches_at(slot, hash) }

  homes = @homes(hash)
  fingerprints = Fingerprints.of(hash)
  first = fingerprints.matching_lanes(@buckets[homes.first])
  second = fingerprints.matching_lanes(@buckets[homes.second])
  Matches { homes, lanes: if homes.first == homes.second { first } else { first | (second <<% 4) } }
}

pub Matches is Iterator {
  fn next(edit self) -> Size? {
    claim every slot: Int {
      (old self).has_left(slot) == (@has_left(slot) or result == slot)
    }

    claim if result is some(slot) { not @has_left(slot) }
    claim if result is none {
      every slot: Int { not @has_left(slot) }
    }

    if @lanes == 0 { return none }
    bit = @lanes.trailing_zeros()
    @lanes &= @lanes - 1
    bucket = if bit < slots_per_bucket { @homes.first } else { @homes.second }
    bucket * slots_per_bucket + bit % slots_per_bucket
  }
}

// Inserts a number's tag, as `Search.insert` does, and leaves the slots that changed in `search`.
pub fn Table.insert(edit self, hash: u64, edit search: Search, edit tenants: any Tenants) -> Bool {
  spec hashes = (old tenants).hashes()
  claim tenants.was_only_read(old tenants) and @shape() == (old self).shape()
  claim if not result { self == old self }
  claim if result and (old self).files(hashes) {
    is_route(search.path, hashes.size)
      and hashes[search.path[0]] is none
      and @files(shifted(hashes, search.path, some(hash)))
  }

  shape = @shape()
  search.insert(edit @buckets, shape, 0, hash, edit tenants)
}

// Removes a slot's tag, and closes the gap with the last one in its bucket, since a search for room
// looks only at a bucket's end. Returns the slot that this leaves empty.
pub fn Table.remove(edit self, slot: Size) -> Size {
  proved require slot < @slot_count() and @tag(slot) != vacant
  claim result / slots_per_bucket == slot / slots_per_bucket and @shape() == (old self).shape()
  claim every other in 0..@slot_count() {
    @tag(other)
      == if other == result {
        vacant
      } else {
        (old self).tag(if other == slot { result } else { other })
      }
  }

  bucket = slot / slots_per_bucket
  last = bucket * slots_per_bucket + tag_count(@buckets[bucket]) - 1
  @set_tag(slot, @tag(last))
  @set_tag(last, vacant)
  last
}

// Whether a slot is in one of a hash's homes, and has one of its tags. This is only for claims.
pub spec fn Table.matches_at(self, slot: Int, hash: u64) -> Bool {
  homes = @homes(hash)
  0 <= slot < @slot_count()
    and (slot / slots_per_bucket == homes.first or slot / slots_per_bucket == homes.second)
    and Fingerprints.of(hash).matches(@tag(slot))
}

// Each slot that has a hash matches it.
pub spec fn Table.files(self, hashes: [u64?]) -> Bool {
  claim result
    == (hashes.size == @slot_count() and every slot, held in hashes {
      if held is some(hash) { @matches_at(slot, hash) }
    })

  is_filed(@buckets, hashes, @shape(), 0)
}

pub spec fn Table.is_made_of(self, buckets: [Bucket], shape: Shape) -> Bool {
  @buckets == buckets and @shape() == shape
}

// How many slots have another tag than they had.
pub spec fn Table.changes_since(self, before: Table) -> Int {
  range_list(0, @slot_count()).count(slot => @has_changed(slot, before))
}

spec fn Table.has_changed(self, slot: Int, before: Table) -> Bool {
  tags_of(@buckets).get(slot) != tags_of(before.buckets).get(slot)
}

pub spec fn Table.has_match(self, hash: u64) -> Bool {
  any slot in 0..@slot_count() { @matches_at(slot, hash) }
}

pub spec fn Matches.has_left(self, slot: Int) -> Bool {
  if slot < 0 { return false }
  lane = slot % slots_per_bucket
  (slot / slots_per_bucket == @homes.first and ((@lanes >> lane) & 1) == 1)
    or (slot / slots_per_bucket == @homes.second and ((@lanes >> (lane + 4)) & 1) == 1)
}

pub proof fn one_more_change(first: Table, before: Table, after: Table, slot: Size) {
  require first.slot_count() == before.slot_count(),
    before.slot_count() == after.slot_count(),
    slot < after.slot_count()
  require before.tag(slot) == first.tag(slot)
  require every other in 0..after.slot_count() {
    other == slot or after.tag(other) == before.tag(other)
  }

  claim after.changes_since(first)
    == before.changes_since(first) + Int(after.tag(slot) != before.tag(slot))

  count_differs_at(
    range_list(0, after.slot_count()),
    slot,
    other => after.has_changed(other, first),
    other => before.has_changed(other, first),
  )
}
