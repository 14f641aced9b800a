// Finds room for a tag in one of its two homes, moving others to their other homes if it has to.
// A bucket's slots are filled in order, and never emptied.

import ./fingerprints { Bucket, Tag, first_tag, tag_in, vacant, with_tag }

pub const slots_per_bucket = 4

// A search for room gives up after this many buckets, since each can cost four slow reads. That's
// enough for the 96% load at which the filter grows.
const max_searched = 256

// The buckets that a number can be in. The two may be the same.
pub data Homes { first: Size, second: Size }

pub fn Homes.other_than(self, bucket: Size) -> Size { @first ^ @second ^ bucket }

// What decides a number's homes. They're both in the segment that the top bits of its hash choose,
// and `within_segment` is a mask of the other bits.
pub data Shape { bucket_count: Size, within_segment: u64 } where bucket_count > 0

pub fn Shape.new(bucket_count: Size, segment_count: Size) -> Shape {
  require segment_count.is_power_of_two(), bucket_count > 0, bucket_count % segment_count == 0

  Shape { bucket_count, within_segment: u64.max_value() / u64(segment_count) }
}

// Multiplying scales a hash to any size of table, so that the size needn't be a power of two, which
// would waste up to half of the memory.
pub fn Shape.homes(self, hash: u64) -> Homes {
  claim result.first < @bucket_count and result.second < @bucket_count

  count = u64(@bucket_count)

  // The low half alone would do in a small table, but a large one would use the fingerprint's bits.
  other = hash ^ (hash.rotate_left(32) & @within_segment)
  Homes { first: Int(count.mul_high(hash)), second: Int(count.mul_high(other)) }
}

// The homes in a slice of the table that begins with bucket `start`.
pub inline fn Shape.homes_from(self, start: Size, hash: u64) -> Homes {
  Homes { first, second } = @homes(hash)
  Homes { first: first - start, second: second - start }
}

// Knows the number in each slot. A tag doesn't say where its other home is, so a search has to ask.
pub trait Tenants {
  read_hash(edit self, slot: Size) -> u64

  // A hint that the search may soon ask about this bucket's slots.
  prefetch_bucket(self, bucket: Size)
}

// Its lists are kept from one insert to the next, so that they needn't be allocated again.
//
// `path` has the slots that the last insert changed. The first was empty, each took the tag of the
// one after it, and the last has the new tag.
pub type Search { visits: List<Visit> = [], pub readonly path: List<Size> = [] }

// A full bucket that a search has reached. `link` says how, unless it's a home of the new number.
data Visit { bucket: Size, link: Link? }

// The number in `slot`, which belongs to an earlier visit, can move to the bucket that's linked.
data Link { visit: Size, slot: Size }

pub fn Search.new() -> Search { Search {} }

// `buckets` are the table's from `start` on. Returns false, and changes none, if it finds no room.
pub fn Search.insert(
  edit self,
  edit buckets: [Bucket],
  shape: Shape,
  start: Size,
  hash: u64,
  edit tenants: any Tenants,
) -> Bool {
  homes = shape.homes_from(start, hash)
  @path.clear()
  if vacancy_at_home(buckets, homes) is some(slot) {
    @path.push(slot)
  } else if not @find_path(buckets, shape, start, homes, edit tenants) {
    return false
  }

  var moving = first_tag(hash)
  for slot in reverse @path { moving = replace_tag(edit buckets, slot, moving) }
  true
}

// Makes the moves that `insert` made, in a list that has an item for each slot.
pub fn Search.follow<T: Owned>(self, edit items: [T], take item: T) {
  for slot in reverse @path { swap(edit items[slot], edit item) }
}

// Prefers the emptier home, which is the smaller number.
pub inline fn vacancy_at_home(buckets: [Bucket], homes: Homes) -> Size? {
  Homes { first, second } = homes
  vacancy(buckets, first + (second - first) * Int(buckets[second] < buckets[first]))
}

pub inline fn replace_tag(edit buckets: [Bucket], slot: Size, tag: Tag) -> Tag {
  edit bucket = buckets[slot / slots_per_bucket]
  replaced = tag_in(bucket, slot % slots_per_bucket)
  bucket = with_tag(bucket, slot % slots_per_bucket, tag)
  replaced
}

// The search is breadth first, so it moves as few numbers as it can.
fn Search.find_path(
  edit self,
  buckets: [Bucket],
  shape: Shape,
  start: Size,
  homes: Homes,
  edit tenants: any Tenants,
) -> Bool {
  @visits.clear()
  @visits.push(Visit { bucket: homes.first, link: none })
  if homes.second != homes.first { @visits.push(Visit { bucket: homes.second, link: none }) }

  // A bit for each visited bucket's remainder by 64, which spares most looks through the list.
  var marks = (u64(1) << (homes.first & 63)) | (u64(1) << (homes.second & 63)), visit = 0
  while visit < @visits.size {
    decreases max_searched - visit

    bucket = @visits[visit].bucket
    var others = [0; slots_per_bucket]
    for lane in 0..slots_per_bucket {
      slot = bucket * slots_per_bucket + lane
      others[lane] = shape.homes_from(start, tenants.read_hash(slot)).other_than(bucket)
      tenants.prefetch_bucket(others[lane])
      if vacancy(buckets, others[lane]) is some(vacant_slot) {
        @trace_back(vacant_slot, Link { visit, slot })
        return true
      }
    }

    // This is a loop of its own, so that the one above is short enough for its waits to overlap.
    for lane, other in others {
      mark = u64(1) << (other & 63)
      is_seen = (marks & mark) != 0 and @visits.any(seen => seen.bucket == other)
      if is_seen or @visits.size == max_searched { continue }
      @visits.push(Visit {
        bucket: other,
        link: Link { visit, slot: bucket * slots_per_bucket + lane },
      })

      marks |= mark
    }

    visit += 1
  }

  false
}

fn Search.trace_back(edit self, vacant_slot: Size, last: Link) {
  @path.push(vacant_slot)
  var next: Link? = last
  while next is some(link) {
    @path.push(link.slot)
    next = @visits[link.visit].link
  }
}

inline fn vacancy(buckets: [Bucket], bucket: Size) -> Size? {
  if tag_in(buckets[bucket], slots_per_bucket - 1) != vacant { return none }
  bucket * slots_per_bucket + (buckets[bucket].bit_width() + 15) / 16
}
