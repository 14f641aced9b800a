// Finds room for a tag in one of its two homes, moving others to their other homes if it has to.
// A bucket's slots are filled in order, and a removal leaves no gap among them.

part proofs/cuckoo

import ./fingerprints { Bucket, Fingerprints, Tag, first_tag, tag_count, tag_in, vacant, with_tag }

pub const slots_per_bucket = 4

// A search for room gives up after this many buckets, since each can cost four slow reads. That's
// enough for the 96% load at which the filter grows.
const max_searched = 256

// The buckets that a number can be in. The two may be the same.
pub data Homes { first: Size, second: Size }

pub fn Homes.other_than(self, bucket: Size) -> Size {
  claim if bucket == @first { result == @second }
  claim if bucket == @second { result == @first }

  @first ^ @second ^ bucket
}

// What decides a number's homes. They're both in the segment that the top bits of its hash choose,
// and `within_segment` is a mask of the other bits.
pub data Shape { bucket_count: Size, within_segment: u64 } where bucket_count > 0

pub fn Shape.new(bucket_count: Size, segment_count: Size) -> Shape {
  require segment_count.is_power_of_two(), bucket_count > 0, bucket_count % segment_count == 0

  Shape { bucket_count, within_segment: u64.max_value() / u64(segment_count) }
}

// Multiplying scales a hash to any size of table, so that the size needn't be a power of two, which
// would waste up to half of the memory.
pub fn Shape.homes(self, hash: u64) -> Homes {
  claim result.first < @bucket_count and result.second < @bucket_count

  count = u64(@bucket_count)

  // The low half alone would do in a small table, but a large one would use the fingerprint's bits.
  other = hash ^ (hash.rotate_left(32) & @within_segment)
  Homes { first: Int(count.mul_high(hash)), second: Int(count.mul_high(other)) }
}

// The homes in a slice of the table that begins with bucket `start`.
pub inline fn Shape.homes_from(self, start: Size, hash: u64) -> Homes {
  Homes { first, second } = @homes(hash)
  Homes { first: first - start, second: second - start }
}

// Knows the number in each slot. A tag doesn't say where its other home is, so a search has to ask.
pub trait Tenants {
  // The hash of each slot's number, or none for an empty slot.
  spec hashes(self) -> List<u64?>

  // Whether reading is all that has happened since.
  spec was_only_read(self, before: Self) -> Bool

  read_hash(edit self, slot: Size) -> u64
    claim @was_only_read(old self)
    claim if slot < @hashes().size and @hashes()[slot] is some(hash) { result == hash }

  // A hint that the search may soon ask about this bucket's slots.
  prefetch_bucket(self, bucket: Size)
}

// Its lists are kept from one insert to the next, so that they needn't be allocated again.
//
// `path` has the slots that the last insert changed. The first was empty, each took the tag of the
// one after it, and the last has the new tag.
pub type Search { visits: List<Visit> = [], pub readonly path: List<Size> = [] }

// A full bucket that a search has reached. `link` says how, unless it's a home of the new number.
data Visit { bucket: Size, link: Link? }

// The number in `slot`, which belongs to an earlier visit, can move to the bucket that's linked.
data Link { visit: Size, slot: Size }

pub fn Search.new() -> Search { Search {} }

// `buckets` are the table's from `start` on. Returns false, and changes none, if it finds no room.
pub fn Search.insert(
  edit self,
  edit buckets: [Bucket],
  shape: Shape,
  start: Size,
  hash: u64,
  edit tenants: any Tenants,
) -> Bool {
  spec hashes = (old tenants).hashes()
  claim tenants.was_only_read(old tenants)
  claim if not result { buckets == old buckets }

  // The path starts at an empty slot, and leaves every number in one of its homes.
  claim if result and is_filed(old buckets, hashes, shape, start) {
    is_route(@path, hashes.size)
      and hashes[@path[0]] is none
      and is_filed(buckets, shifted(hashes, @path, some(hash)), shape, start)
  }

  homes = shape.homes_from(start, hash)
  @path.clear()
  if vacancy_at_home(buckets, homes) is some(slot) {
    @path.push(slot)
  } else if not @find_path(buckets, shape, start, homes, edit tenants) {
    return false
  }

  var moving = first_tag(hash)
  for at, slot in reverse @path {
    invariant shifted(tags_of(buckets), @path[..at], moving)
      == shifted(tags_of(old buckets), @path, first_tag(hash))

    moving = replace_tag(edit buckets, slot, moving)
  }

  proof if is_filed(old buckets, hashes, shape, start) {
    moves_keep_filed(old buckets, buckets, hashes, @path, shape, start, homes, hash)
  }

  true
}

// Makes the moves that `insert` made, in a list that has an item for each slot.
pub fn Search.follow<T: Owned>(self, edit items: [T], take item: T) {
  claim identical(items, shifted(old items, @path, old item))

  for slot in reverse @path { swap(edit items[slot], edit item) }
}

// Prefers the emptier home, which is the smaller number.
pub inline fn vacancy_at_home(buckets: [Bucket], homes: Homes) -> Size? {
  claim if result is some(slot) {
    homes.has(slot / slots_per_bucket) and is_vacant(buckets, slot)
  } else {
    is_full(buckets, homes.first) and is_full(buckets, homes.second)
  }

  Homes { first, second } = homes
  vacancy(buckets, first + (second - first) * Int(buckets[second] < buckets[first]))
}

pub inline fn replace_tag(edit buckets: [Bucket], slot: Size, tag: Tag) -> Tag {
  claim slot < buckets.size * slots_per_bucket and result == tags_of(old buckets)[slot]
  claim tags_of(buckets) == tags_of(old buckets).with_item_at(slot, tag)

  edit bucket = buckets[slot / slots_per_bucket]
  replaced = tag_in(bucket, slot % slots_per_bucket)
  bucket = with_tag(bucket, slot % slots_per_bucket, tag)
  replaced
}

// The search is breadth first, so it moves as few numbers as it can.
fn Search.find_path(
  edit self,
  buckets: [Bucket],
  shape: Shape,
  start: Size,
  homes: Homes,
  edit tenants: any Tenants,
) -> Bool {
  spec hashes = (old tenants).hashes()
  proved require @path.is_empty()
  proved require is_full(buckets, homes.first) and is_full(buckets, homes.second)
  claim tenants.was_only_read(old tenants)
  claim if result {
    is_route(@path, buckets.size * slots_per_bucket)
      and leads_home(@path, buckets, hashes, shape, start, homes)
  }

  @visits.clear()
  @visits.push(Visit { bucket: homes.first, link: none })
  if homes.second != homes.first { @visits.push(Visit { bucket: homes.second, link: none }) }

  // A bit for each visited bucket's remainder by 64, which spares most looks through the list.
  var marks = (u64(1) << (homes.first & 63)) | (u64(1) << (homes.second & 63)), visit = 0
  while visit < @visits.size {
    decreases max_searched - visit
    invariant is_tree(@visits, buckets, hashes, shape, start, homes)
    invariant every seen in @visits { (marks & (u64(1) << (seen.bucket & 63))) != 0 }

    bucket = @visits[visit].bucket
    var others = [0; slots_per_bucket]
    for lane in 0..slots_per_bucket {
      invariant every done in 0..lane {
        is_full(buckets, others[done])
          and may_move(hashes, shape, start, bucket * slots_per_bucket + done, others[done])
      }

      slot = bucket * slots_per_bucket + lane
      others[lane] = shape.homes_from(start, tenants.read_hash(slot)).other_than(bucket)
      prove may_move(hashes, shape, start, slot, others[lane])
      tenants.prefetch_bucket(others[lane])
      if vacancy(buckets, others[lane]) is some(vacant_slot) {
        @trace_back(vacant_slot, Link { visit, slot })
        proof trace_leads_home(
          @visits,
          @path,
          Link { visit, slot },
          buckets,
          hashes,
          shape,
          start,
          homes,
        )
        return true
      }
    }

    // This is a loop of its own, so that the one above is short enough for its waits to overlap.
    for lane, other in others {
      invariant every seen in @visits { (marks & (u64(1) << (seen.bucket & 63))) != 0 }

      mark = u64(1) << (other & 63)
      is_seen = (marks & mark) != 0 and @visits.any(seen => seen.bucket == other)
      if is_seen or @visits.size == max_searched { continue }
      @visits.push(Visit {
        bucket: other,
        link: Link { visit, slot: bucket * slots_per_bucket + lane },
      })

      marks |= mark
    }

    visit += 1
  }

  false
}

fn Search.trace_back(edit self, vacant_slot: Size, last: Link) {
  proved require @path.is_empty() and are_linked_back(@visits)
  claim @path == [vacant_slot] + trail(@visits, last)

  @path.push(vacant_slot)
  var next: Link? = last
  while next is some(link) {
    @path.push(link.slot)
    next = @visits[link.visit].link
  }
}

inline fn vacancy(buckets: [Bucket], bucket: Size) -> Size? {
  claim if result is some(slot) {
    slot / slots_per_bucket == bucket and is_vacant(buckets, slot) and not is_full(buckets, bucket)
  } else {
    is_full(buckets, bucket)
  }

  if tag_in(buckets[bucket], slots_per_bucket - 1) != vacant { return none }
  bucket * slots_per_bucket + tag_count(buckets[bucket])
}

// These are only for claims, and are never compiled.

pub spec fn Homes.has(self, bucket: Int) -> Bool { bucket == @first or bucket == @second }

// The tag in each slot.
pub spec fn tags_of(buckets: [Bucket]) -> [Tag] {
  opaque

  claim result.size == buckets.size * slots_per_bucket
  claim every slot, tag in result {
    tag == tag_in(buckets[slot / slots_per_bucket], slot % slots_per_bucket)
  }

  range_list(0, buckets.size * slots_per_bucket)
    .map(slot => tag_in(buckets[slot / slots_per_bucket], slot % slots_per_bucket))
}

// Each slot that has a hash is in one of its homes, and has one of its tags. `buckets` are the
// table's from `start` on.
pub spec fn is_filed(buckets: [Bucket], hashes: [u64?], shape: Shape, start: Int) -> Bool {
  hashes.size == buckets.size * slots_per_bucket and every slot, held in hashes {
    if held is some(hash) {
      shape.homes(hash).has(start + slot / slots_per_bucket)
        and Fingerprints.of(hash).matches(tags_of(buckets)[slot])
    }
  }
}

// Some slots of a table, with none twice.
pub spec fn is_route(path: [Size], slot_count: Int) -> Bool {
  path.size > 0 and every j, slot in path {
    slot < slot_count and every i in 0..j { path[i] != slot }
  }
}

// Puts an item in a path's last slot, and the one that was there in the slot before, and so on. The
// first slot's item is dropped.
pub spec fn shifted<T: Exact>(items: [T], path: [Size], item: T) -> [T] {
  decreases path.size
  claim result.size == items.size

  slot = path.last() else return items
  if slot >= items.size { return items }
  shifted(items.with_item_at(slot, item), path[..path.size - 1], items[slot])
}
