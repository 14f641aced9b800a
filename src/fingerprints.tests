test "a number matches its own four tags, and never an empty slot" (hash: u64) {
  fingerprints = Fingerprints.of(hash)
  for selector in 0..4 { expect fingerprints.matches(fingerprints.tag(selector)) }
  expect not fingerprints.matches(vacant) and not fingerprints.matches_in(0, 0)
}

test "a first fingerprint of zeros isn't taken for an empty slot" {
  expect Fingerprints.of(0).tag(0) == 1
}

test "a tag is found in any slot of either bucket" (hash: u64, others: Bucket) {
  fingerprints = Fingerprints.of(hash)
  for lane in 0..4 {
    for selector in 0..4 {
      bucket = with_tag(others, lane, fingerprints.tag(selector))
      expect fingerprints.matches_in(bucket, 0) and fingerprints.matches_in(0, bucket)
    }
  }
}

test "a tag that's one bit off isn't found, even if that bit is a selector's" {
  fingerprints = Fingerprints.of(12_345)
  bucket = with_tag(0, each(0..4), fingerprints.tag(each(0..4)) ^ (u16(1) << each(0..16)))
  expect not fingerprints.matches_in(bucket, bucket)
}
