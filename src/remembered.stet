// The recalls that were confirmed for the latest questions, so that asking again needs no slow
// read. It keeps whole numbers, since a fingerprint could announce a recall that nobody confirmed.

import lru { Lru }

// An Lru always has room for one entry, so the limit is kept beside it. With a limit of 0, no call
// here so much as hashes its number.
pub type Remembered { pub readonly limit: Size, cache: Lru<Text, ()> }
  claim @cache.entries.size <= @limit and @cache.max_entries == max(@limit, 1)
  claim lru.is_well_formed(@cache) and lru.is_within_limits(@cache) and @cache.max_weight == 0
  claim every entry in @cache.entries { lru.never_expires(entry) }

pub fn Remembered.new(limit: Size) -> Remembered {
  claim result.limit == limit and result.size() == 0

  Remembered { limit, cache: Lru.new(max_entries: limit, max_weight: 0) }
}

// Returns whether a number is remembered. If it is, it becomes the last to be forgotten.
pub inline fn Remembered.refresh(edit self, serial: Str) -> Bool {
  claim result == (old self).has(serial) and @limit == old @limit and @size() == (old self).size()
  claim every other: Str { @has(other) == (old self).has(other) }

  @limit > 0 and @cache.find_index(serial) is not none
}

// Past the limit, this forgets the number that was added or refreshed longest ago.
pub inline fn Remembered.add(edit self, serial: Str) {
  claim @has(serial) == (@limit > 0) and @limit == old @limit
  claim every other: Str {
    if @has(other) { other == serial or (old self).has(other) }
  }

  // While there's room, nothing is forgotten.
  claim if not (old self).has(serial) and (old self).size() < @limit {
    every other: Str {
      if (old self).has(other) { @has(other) }
    }
  }

  if @limit > 0 { _ = @cache.put(serial, (), weight: 0) }
}

pub inline fn Remembered.forget(edit self, serial: Str) {
  claim every other: Str { @has(other) == ((old self).has(other) and other != serial) }
  claim @limit == old @limit

  if @limit > 0 { @cache.remove(serial) }
}

// These two are only for claims, and are never compiled.

pub spec fn Remembered.size(self) -> Int { @cache.entries.size }

pub spec fn Remembered.has(self, serial: Str) -> Bool {
  opaque
  any entry in @cache.entries { entry.key == serial }
}

// Tests use these two, to compare whole filters. They're slow.

pub fn Remembered.oldest_first(self) -> List<Text> {
  var cache = copy @cache, serials = List<Text>()
  while cache.pop_oldest() is some((serial, _)) { serials.push(serial) }
  serials
}

pub Remembered is Equal {
  fn equals(self, other: Remembered) -> Bool {
    @limit == other.limit and @oldest_first() == other.oldest_first()
  }
}
