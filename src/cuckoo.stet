// Finds room for a tag in one of its two homes, moving others to their other homes if it has to.
// A bucket's slots are filled in order, and never emptied.

import ./fingerprints { Bucket, Tag, tag_in, vacant, with_tag }

pub const slots_per_bucket = 4

// A search for room gives up after this many buckets, since each can cost four slow reads. That's
// enough for the 96% load at which the filter grows.
const max_searched = 256

// The buckets that a number can be in. The two may be the same.
pub data Homes { first: Size, second: Size }

pub fn Homes.other_than(self, bucket: Size) -> Size { @first ^ @second ^ bucket }

// Its lists are kept from one insert to the next, so that they needn't be allocated again.
//
// `path` has the slots that the last insert changed. The first was empty, each took the tag of the
// one after it, and the last has the new tag.
pub type Search { visits: List<Visit> = [], pub readonly path: List<Size> = [] }

// A full bucket that a search has reached. `link` says how, unless it's a home of the new number.
data Visit { bucket: Size, link: Link? }

// The number in `slot`, which belongs to an earlier visit, can move to the bucket that's linked.
data Link { visit: Size, slot: Size }

pub fn Search.new() -> Search { Search {} }

// A tag doesn't say where its other home is, so `other_home` has to give it for the number in a
// slot. Returns false, and changes no bucket, if it finds no room.
pub fn Search.insert(
  edit self,
  edit buckets: [Bucket],
  homes: Homes,
  tag: Tag,
  other_home: fn(Size) -> Size,
) -> Bool {
  @path.clear()
  if vacancy_at_home(buckets, homes) is some(slot) {
    @path.push(slot)
  } else if not @find_path(buckets, homes, other_home) {
    return false
  }

  var moving = tag
  for slot in reverse @path { moving = replace_tag(edit buckets, slot, moving) }
  true
}

// Makes the moves that `insert` made, in a list that has an item for each slot.
pub fn Search.follow<T: Owned>(self, edit items: [T], take item: T) {
  for slot in reverse @path { swap(edit items[slot], edit item) }
}

// Prefers the emptier home, which is the smaller number.
pub inline fn vacancy_at_home(buckets: [Bucket], homes: Homes) -> Size? {
  Homes { first, second } = homes
  vacancy(buckets, first + (second - first) * Int(buckets[second] < buckets[first]))
}

pub inline fn replace_tag(edit buckets: [Bucket], slot: Size, tag: Tag) -> Tag {
  edit bucket = buckets[slot / slots_per_bucket]
  replaced = tag_in(bucket, slot % slots_per_bucket)
  bucket = with_tag(bucket, slot % slots_per_bucket, tag)
  replaced
}

// The search is breadth first, so it moves as few numbers as it can.
fn Search.find_path(
  edit self,
  buckets: [Bucket],
  homes: Homes,
  other_home: fn(Size) -> Size,
) -> Bool {
  @visits.clear()
  @visits.push(Visit { bucket: homes.first, link: none })
  if homes.second != homes.first { @visits.push(Visit { bucket: homes.second, link: none }) }

  // A bit for each visited bucket's remainder by 64, which spares most looks through the list.
  var marks = (u64(1) << (homes.first & 63)) | (u64(1) << (homes.second & 63)), visit = 0
  while visit < @visits.size {
    decreases max_searched - visit

    bucket = @visits[visit].bucket
    var others = [0; slots_per_bucket]
    for lane in 0..slots_per_bucket {
      slot = bucket * slots_per_bucket + lane
      others[lane] = other_home(slot)
      if vacancy(buckets, others[lane]) is some(vacant_slot) {
        @trace_back(vacant_slot, Link { visit, slot })
        return true
      }
    }

    // This is a loop of its own, so that the one above is short enough for its waits to overlap.
    for lane, other in others {
      mark = u64(1) << (other & 63)
      is_seen = (marks & mark) != 0 and @visits.any(seen => seen.bucket == other)
      if is_seen or @visits.size == max_searched { continue }
      @visits.push(Visit {
        bucket: other,
        link: Link { visit, slot: bucket * slots_per_bucket + lane },
      })

      marks |= mark
    }

    visit += 1
  }

  false
}

fn Search.trace_back(edit self, vacant_slot: Size, last: Link) {
  @path.push(vacant_slot)
  var next: Link? = last
  while next is some(link) {
    @path.push(link.slot)
    next = @visits[link.visit].link
  }
}

inline fn vacancy(buckets: [Bucket], bucket: Size) -> Size? {
  if tag_in(buckets[bucket], slots_per_bucket - 1) != vacant { return none }
  bucket * slots_per_bucket + (buckets[bucket].bit_width() + 15) / 16
}
