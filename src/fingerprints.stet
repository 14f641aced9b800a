// What a slot holds, and which serial numbers that matches.
//
// Each serial number has four fingerprints of 14 bits. A slot holds a tag, which is one of those
// fingerprints, below two selector bits that say which one it is.

import ./hashing { fold }

pub type Tag = u16
pub type Selector = Int where 0 <= it < 4

// Four slots, with the first in the lowest 16 bits.
pub type Bucket = u64
pub type Lane = Int where 0 <= it < 4

// What an empty slot holds. No serial number has this tag.
pub const vacant: Tag = 0

const tag_bits = 16
const first_fingerprint_bits: u64 = 0x3fff
const fingerprint_bits: u64 = 0x3fff_3fff_3fff_3fff
const selector_bits: u64 = 0xc000_8000_4000_0000
const lowest_bits: u64 = 0x0001_0001_0001_0001
const highest_bits: u64 = 0x8000_8000_8000_8000

// A serial number's four tags, packed like a bucket in the order of their selectors. Its first two
// fingerprints differ, which `Glance` relies on.
pub type Fingerprints { tags: u64 }
  claim (@tags & ~fingerprint_bits) == selector_bits and tag_in(@tags, 0) != vacant
  claim (tag_in(@tags, 0) ^ tag_in(@tags, 1)) != 0x4000

pub fn Fingerprints.of(hash: u64) -> Fingerprints {
  claim result.tag(0) == first_tag(hash)

  first = u64(first_tag(hash))
  others = fold(hash, 0xd6e8_feb8_6659_fd93) & (fingerprint_bits ^ first_fingerprint_bits)
  is_repeated = ((others >> 16) & first_fingerprint_bits) == first
  Fingerprints { tags: first | (others ^ (u64(is_repeated) << 16)) | selector_bits }
}

// The tag that a number starts with.
pub fn first_tag(hash: u64) -> Tag { max(u16(hash & first_fingerprint_bits), 1) }

pub fn Fingerprints.tag(self, selector: Selector) -> Tag {
  claim selector_of(result) == selector and result != vacant

  tag_in(@tags, selector)
}

// Whether a slot with this tag could be this serial number's.
pub fn Fingerprints.matches(self, tag: Tag) -> Bool { @tag(selector_of(tag)) == tag }

// Returns one of this number's tags that the mistaken number doesn't match, if it has one.
//
// It tries the selectors in turn from the one after `current`. The one that was given up most
// recently comes last, so two mistaken numbers don't pass a slot back and forth between them.
pub fn Fingerprints.tag_rejecting(self, mistaken: Fingerprints, current: Selector) -> Tag? {
  claim (result is not none) == any selector in 0..4 { not mistaken.matches(@tag(selector)) }
  claim if result is some(tag) { @matches(tag) and not mistaken.matches(tag) }

  for step in 1..=4 {
    tag = @tag((current + step) % 4)
    if not mistaken.matches(tag) { return tag }
  }

  none
}

// Returns a bit for each slot that matches.
pub inline fn Fingerprints.matching_lanes(self, bucket: Bucket) -> u8 {
  claim result < 16
  claim every lane in 0..4 {
    (((result >> lane) & 1) == 1) == @matches(tag_in(bucket, lane))
  }

  var lanes: u8 = 0
  for lane in 0..4 { lanes |= u8(@matches(tag_in(bucket, lane))) << lane }
  lanes
}

// Whether any slot of two buckets matches, with no branches. A tag includes its selector, so
// there's no need to decode a slot: four rotations compare each slot with each of the number's
// tags.
pub inline fn Fingerprints.matches_in(self, first: Bucket, second: Bucket) -> Bool {
  claim result == any lane in 0..4 {
    @matches(tag_in(first, lane)) or @matches(tag_in(second, lane))
  }

  var found: u64 = 0
  for turn in 0..4 {
    invariant (found != 0)
      == any done in 0..turn { @meets_after(first, done) or @meets_after(second, done) }

    proof turn_finds(self, first, turn)
    proof turn_finds(self, second, turn)
    tags = @tags.rotate_left(16 * turn)
    found |= zero_lanes(first ^ tags) | zero_lanes(second ^ tags)
  }

  proof turns_cover(self, first)
  proof turns_cover(self, second)
  found != 0
}

// A shortcut for a table in which few slots have adapted. It looks only for a number's first tag,
// and for any slot that has another selector. A question mostly waits for memory, and the fewer
// instructions it takes, the more of them the processor can wait for at once.
pub type Glance { mask: u64 } where mask == first_fingerprint_bits or mask == 0

pub fn Glance.on() -> Glance { Glance { mask: first_fingerprint_bits } }

// This one rules nothing out.
pub fn Glance.off() -> Glance { Glance { mask: 0 } }

pub inline fn Glance.rules_out(self, hash: u64, first: Bucket, second: Bucket) -> Bool {
  claim if result { not Fingerprints.of(hash).matches_in(first, second) }

  tag = hash & @mask
  if tag == 0 { return false }

  tags = tag *% lowest_bits
  proof glance_finds(hash, tags, first)
  proof glance_finds(hash, tags, second)
  ((doubts(first ^ tags) | doubts(second ^ tags)) & ~fingerprint_bits) == 0
}

// Takes a bucket that's been XORed with a first tag. A slot that equaled the tag borrows from its
// selector bits. One that has adapted keeps a bit there, unless its second fingerprint is this
// number's first, and then it doesn't match.
inline fn doubts(word: u64) -> u64 {
  claim if (result & ~fingerprint_bits) == 0 {
    every lane in 0..4 { 0 < tag_in(word, lane) <= 0x4000 }
  } by bits

  word -% lowest_bits
}

// Only says whether there's a lane of zeros, and not which, since a borrow can mark the next too.
inline fn zero_lanes(word: u64) -> u64 {
  claim (result != 0) == any lane in 0..4 { tag_in(word, lane) == 0 } by bits

  (word -% lowest_bits) & ~word & highest_bits
}

pub fn selector_of(tag: Tag) -> Selector { Int(tag >> 14) }

pub fn tag_in(bucket: Bucket, lane: Lane) -> Tag { u16.wrap(bucket >> (tag_bits * lane)) }

// How many of a bucket's slots have a tag. They're filled from the lowest bits up, with no gaps,
// and only an empty slot is all zeros, so the highest bit that's set is in the last tag.
pub fn tag_count(bucket: Bucket) -> Int { (bucket.bit_width() + tag_bits - 1) / tag_bits }

pub fn with_tag(bucket: Bucket, lane: Lane, tag: Tag) -> Bucket {
  claim every other in 0..4 {
    tag_in(result, other) == if other == lane { tag } else { tag_in(bucket, other) }
  }

  (bucket & ~(u64(0xffff) << (tag_bits * lane))) | (u64(tag) << (tag_bits * lane))
}

// The rest proves `matches_in` and `rules_out`, and is never compiled.

// Whether some slot equals the tag that's beside it after this many turns.
spec fn Fingerprints.meets_after(self, bucket: Bucket, turn: Int) -> Bool {
  any lane in 0..4 {
    tag_in(bucket, lane) == tag_in(@tags, (lane - turn).floor_mod(4))
  }
}

proof fn turn_finds(fingerprints: Fingerprints, bucket: Bucket, turn: Lane) {
  spec difference = bucket ^ fingerprints.tags.rotate_left(16 * turn)
  claim (zero_lanes(difference) != 0) == fingerprints.meets_after(bucket, turn)

  prove every lane in 0..4 {
    (tag_in(difference, lane) == 0)
      == (tag_in(bucket, lane) == tag_in(fingerprints.tags, (lane - turn).floor_mod(4)))
  } by {
    lanes_rotate(fingerprints.tags, turn, lane)
    lanes_cancel(bucket, fingerprints.tags.rotate_left(16 * turn), lane)
  }
}

proof fn lanes_rotate(word: u64, turn: Lane, lane: Lane) {
  claim tag_in(word.rotate_left(16 * turn), lane) == tag_in(word, (lane - turn).floor_mod(4))
}

proof fn lanes_cancel(a: u64, b: u64, lane: Lane) {
  claim (tag_in(a ^ b, lane) == 0) == (tag_in(a, lane) == tag_in(b, lane))
}

proof fn turns_cover(fingerprints: Fingerprints, bucket: Bucket) {
  claim (any turn in 0..4 { fingerprints.meets_after(bucket, turn) })
    == any lane in 0..4 { fingerprints.matches(tag_in(bucket, lane)) }

  prove every selector in 0..4 { selector_of(fingerprints.tag(selector)) == selector }
}

proof fn glance_finds(hash: u64, tags: u64, bucket: Bucket) {
  require (hash & first_fingerprint_bits) != 0
  require tags == (hash & first_fingerprint_bits) *% lowest_bits
  claim every lane in 0..4 {
    if 0 < tag_in(bucket ^ tags, lane) <= 0x4000 {
      not Fingerprints.of(hash).matches(tag_in(bucket, lane))
    }
  } by {
    lanes_repeat(hash, lane)
    lanes_differ(bucket, tags, lane)
    near_tags_differ(Fingerprints.of(hash), tag_in(bucket, lane))
  }
}

proof fn lanes_repeat(hash: u64, lane: Lane) {
  require (hash & first_fingerprint_bits) != 0
  claim tag_in((hash & first_fingerprint_bits) *% lowest_bits, lane) == first_tag(hash)
}

proof fn lanes_differ(a: u64, b: u64, lane: Lane) {
  claim tag_in(a ^ b, lane) == (tag_in(a, lane) ^ tag_in(b, lane))
}

proof fn near_tags_differ(fingerprints: Fingerprints, tag: Tag) {
  claim if 0 < (tag ^ fingerprints.tag(0)) <= 0x4000 { not fingerprints.matches(tag) }
}
