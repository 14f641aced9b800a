test "a number matches its own four tags, and never an empty slot" (hash: u64) {
  fingerprints = Fingerprints.of(hash)
  for selector in 0..4 { expect fingerprints.matches(fingerprints.tag(selector)) }
  expect not fingerprints.matches(vacant) and not fingerprints.matches_in(0, 0)
}

test "a first fingerprint of zeros isn't taken for an empty slot" {
  expect Fingerprints.of(0).tag(0) == 1
}

test "a tag is found in any slot of either bucket" (hash: u64, others: Bucket) {
  fingerprints = Fingerprints.of(hash)
  for lane in 0..4 {
    for selector in 0..4 {
      bucket = with_tag(others, lane, fingerprints.tag(selector))
      expect fingerprints.matches_in(bucket, 0) and fingerprints.matches_in(0, bucket)
    }
  }
}

test "a tag that's one bit off isn't found, even if that bit is a selector's" {
  fingerprints = Fingerprints.of(12_345)
  bucket = with_tag(0, each(0..4), fingerprints.tag(each(0..4)) ^ (u16(1) << each(0..16)))
  expect not fingerprints.matches_in(bucket, bucket)
}

test "a bucket's tags are counted, however few bits the last one has" {
  (count, last) = (each(0..=4), each(u16(1), 0xffff))
  var bucket: Bucket = 0
  for lane in 0..count { bucket = with_tag(bucket, lane, last) }
  expect tag_count(bucket) == count
}

test "adapting takes the next selector that rejects the mistaken number" {
  owner = Fingerprints.of(12_345)
  current = each(0..4)
  differs = [each(false, true), each(false, true), each(false, true), each(false, true)]
  var tags = owner.tags
  for lane in 0..4 { tags ^= u64(differs[lane]) << (16 * lane) }

  in_turn = [0, 1, 2, 3, 0, 1, 2, 3][current + 1..current + 5].filter(selector => differs[selector])
  expected = in_turn.first().map(selector => owner.tag(selector))
  expect owner.tag_rejecting(Fingerprints { tags }, current) == expected
}

test "a glance never rules out a tag that matches" (hash: u64, others: Bucket) {
  // The second hash has a first fingerprint of zeros.
  asked = each(hash, hash & ~first_fingerprint_bits)
  bucket = with_tag(others & fingerprint_bits, each(0..4), Fingerprints.of(asked).tag(each(0..4)))
  expect not Glance.on().rules_out(asked, bucket, 0) and not Glance.on().rules_out(asked, 0, bucket)
}

test "a glance finds every number's second tag, even one that would have repeated its first" {
  for n in 0..100_000 {
    hash = fold(u64(n), 0x9e37_79b9_7f4a_7c15)
    expect not Glance.on().rules_out(hash, u64(Fingerprints.of(hash).tag(1)), 0)
  }
}

test "a glance rules out empty slots and other first tags, unless it's off" {
  expect Glance.on().rules_out(7, 0x0000_3fff_0006_0001, 0)
  expect not Glance.off().rules_out(7, 0, 0)
}
