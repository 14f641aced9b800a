// The recalls that were confirmed for the latest questions, so that asking again needs no slow
// read. It keeps whole numbers, since a fingerprint could announce a recall that nobody confirmed.

import lru { Lru }

// An Lru always has room for one entry, so the limit is kept beside it. With a limit of 0, no call
// here so much as hashes its number.
pub type Remembered { pub readonly limit: Size, cache: Lru<Text, ()> }

pub fn Remembered.new(limit: Size) -> Remembered {
  Remembered { limit, cache: Lru.new(max_entries: limit, max_weight: 0) }
}

// Returns whether a number is remembered. If it is, it becomes the last to be forgotten.
pub inline fn Remembered.refresh(edit self, serial: Str) -> Bool {
  @limit > 0 and @cache.find_index(serial) is not none
}

// Past the limit, this forgets the number that was added or refreshed longest ago.
pub inline fn Remembered.add(edit self, serial: Str) {
  if @limit > 0 { _ = @cache.put(serial, (), weight: 0) }
}

pub inline fn Remembered.forget(edit self, serial: Str) {
  if @limit > 0 { @cache.remove(serial) }
}

// This is only for claims, and is never compiled.
pub spec fn Remembered.has(self, serial: Str) -> Bool {
  any entry in @cache.entries { entry.key == serial }
}

// Tests use these two, to compare whole filters. They're slow.

pub fn Remembered.oldest_first(self) -> List<Text> {
  var cache = copy @cache, serials = List<Text>()
  while cache.pop_oldest() is some((serial, _)) { serials.push(serial) }
  serials
}

pub Remembered is Equal {
  fn equals(self, other: Remembered) -> Bool {
    @limit == other.limit and @oldest_first() == other.oldest_first()
  }
}
