// Why a search's path leaves every number in one of its homes.

part of cuckoo

spec fn is_vacant(buckets: [Bucket], slot: Int) -> Bool {
  0 <= slot < buckets.size * slots_per_bucket and tags_of(buckets)[slot] == vacant
}

spec fn is_full(buckets: [Bucket], bucket: Int) -> Bool {
  0 <= bucket < buckets.size and tag_in(buckets[bucket], slots_per_bucket - 1) != vacant
}

// If the number in a slot is in one of its homes, it still would be in this bucket.
spec fn may_move(hashes: [u64?], shape: Shape, start: Int, slot: Int, bucket: Int) -> Bool {
  if 0 <= slot < hashes.size and hashes[slot] is some(hash) {
    homes = shape.homes(hash)
    if homes.has(start + slot / slots_per_bucket) { homes.has(start + bucket) }
  }
}

// A path starts at an empty slot and ends in a home, and each number on it may move one back.
spec fn leads_home(
  path: [Size],
  buckets: [Bucket],
  hashes: [u64?],
  shape: Shape,
  start: Int,
  homes: Homes,
) -> Bool {
  path.size > 0
    and is_vacant(buckets, path[0])
    and homes.has(path[path.size - 1] / slots_per_bucket)
    and every at in 1..path.size {
      may_move(hashes, shape, start, path[at], path[at - 1] / slots_per_bucket)
    }
}

// Each link is to a slot of an earlier visit's bucket.
spec fn are_linked_back(visits: [Visit]) -> Bool {
  every at, visit in visits {
    if visit.link is some(link) {
      link.visit < at and link.slot / slots_per_bucket == visits[link.visit].bucket
    }
  }
}

// The visits are to full buckets that are all different, and each link is a move that may be made.
spec fn is_tree(
  visits: [Visit],
  buckets: [Bucket],
  hashes: [u64?],
  shape: Shape,
  start: Int,
  homes: Homes,
) -> Bool {
  are_linked_back(visits) and every at, visit in visits {
    is_full(buckets, visit.bucket)
      and (every earlier in 0..at { visits[earlier].bucket != visit.bucket })
      and if visit.link is some(link) {
        may_move(hashes, shape, start, link.slot, visit.bucket)
      } else {
        homes.has(visit.bucket)
      }
  }
}

// The slots of a link and of those that led to it.
spec fn trail(visits: [Visit], from: Link?) -> [Size] {
  decreases if from is some(link) { link.visit + 1 } else { 0 }

  link = from else return []
  visit = visits.get(link.visit) else return [link.slot]
  if visit.link is some(next) and next.visit >= link.visit { return [link.slot] }
  [link.slot] + trail(visits, visit.link)
}

proof fn trace_leads_home(
  visits: [Visit],
  path: [Size],
  last: Link,
  buckets: [Bucket],
  hashes: [u64?],
  shape: Shape,
  start: Int,
  homes: Homes,
) {
  require is_tree(visits, buckets, hashes, shape, start, homes)
  require last.visit < visits.size, last.slot / slots_per_bucket == visits[last.visit].bucket
  require path.size > 0, path[1..] == trail(visits, last), is_vacant(buckets, path[0])
  require not is_full(buckets, path[0] / slots_per_bucket)
  require may_move(hashes, shape, start, last.slot, path[0] / slots_per_bucket)
  claim is_route(path, buckets.size * slots_per_bucket)
    and leads_home(path, buckets, hashes, shape, start, homes)

  trail_leads_home(visits, last, buckets, hashes, shape, start, homes)
}

proof fn trail_leads_home(
  visits: [Visit],
  link: Link,
  buckets: [Bucket],
  hashes: [u64?],
  shape: Shape,
  start: Int,
  homes: Homes,
) {
  spec slots = trail(visits, link)

  require is_tree(visits, buckets, hashes, shape, start, homes)
  require link.visit < visits.size, link.slot / slots_per_bucket == visits[link.visit].bucket
  decreases link.visit

  claim slots.size > 0 and slots[0] == link.slot
  claim homes.has(slots[slots.size - 1] / slots_per_bucket)
  claim every slot in slots {
    is_full(buckets, slot / slots_per_bucket) and every later in link.visit + 1..visits.size {
      slot / slots_per_bucket != visits[later].bucket
    }
  }

  claim every j, slot in slots {
    every i in 0..j { slots[i] != slot }
  }

  claim every at in 1..slots.size {
    may_move(hashes, shape, start, slots[at], slots[at - 1] / slots_per_bucket)
  }

  if visits[link.visit].link is some(next) {
    trail_leads_home(visits, next, buckets, hashes, shape, start, homes)
  }
}

// What `shifted` leaves in each slot.
pub proof fn shift_moves<T: Exact>(items: [T], path: [Size], item: T) {
  spec after = shifted(items, path, item)

  require is_route(path, items.size)
  decreases path.size

  claim identical(after[path[path.size - 1]], item)
  claim every at in 1..path.size { identical(after[path[at - 1]], items[path[at]]) }
  claim every slot in 0..items.size {
    (any step in path { step == slot }) or identical(after[slot], items[slot])
  }

  last = path[path.size - 1]
  if path.size > 1 {
    shift_moves(items.with_item_at(last, item), path[..path.size - 1], items[last])
  }
}

// Only the first slot's item is lost, and only the new one is gained.
pub proof fn shift_keeps<T: Exact>(items: [T], path: [Size], item: T) {
  spec after = shifted(items, path, item)

  require is_route(path, items.size)

  claim any held in after { identical(held, item) }
  claim every held in after {
    identical(held, item) or any before in items { identical(before, held) }
  }

  claim every slot, before in items {
    slot == path[0] or any held in after { identical(before, held) }
  }
}

pub proof fn shift_maps<T: Exact, U: Exact>(items: [T], path: [Size], item: T, f: fn(T) -> U) {
  decreases path.size
  claim identical(shifted(items, path, item).map(f), shifted(items.map(f), path, f(item)))

  if path.last() is some(slot) and slot < items.size {
    shift_maps(items.with_item_at(slot, item), path[..path.size - 1], items[slot], f)
  }
}

proof fn moves_keep_filed(
  before: [Bucket],
  after: [Bucket],
  hashes: [u64?],
  path: [Size],
  shape: Shape,
  start: Int,
  homes: Homes,
  hash: u64,
) {
  spec moved = shifted(hashes, path, some(hash))

  require is_filed(before, hashes, shape, start), is_route(path, hashes.size)
  require leads_home(path, before, hashes, shape, start, homes)
  require shape.homes(hash).has(start + homes.first), shape.homes(hash).has(start + homes.second)
  require tags_of(after) == shifted(tags_of(before), path, first_tag(hash))

  claim hashes[path[0]] is none
  claim is_filed(after, moved, shape, start)

  shift_moves(hashes, path, some(hash))
  shift_moves(tags_of(before), path, first_tag(hash))
  prove every at, slot in path {
    if moved[slot] is some(held) {
      shape.homes(held).has(start + slot / slots_per_bucket)
        and Fingerprints.of(held).matches(tags_of(after)[slot])
    }
  } by {
    if at + 1 < path.size {
      prove moved[slot] == hashes[path[at + 1]]
        and tags_of(after)[slot] == tags_of(before)[path[at + 1]]
    }
  }
}
