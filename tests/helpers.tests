// What the tests in this folder share. The helpers that look inside a filter are in
// recall_filter.tests.
import /recall_filter { BulletinReport, Filter }

pub fn numbered(prefix: Str, count: Size) -> List<Text> {
  List.filled_by(count, n => "{prefix}{n}")
}

// Under this seed, the prefix cancels the hasher's key. So numbers of up to 23 bytes that have it,
// and end in the same eight, get the same hash, and with it the same homes and fingerprints.
pub const weak_seed: u64 = 139_792

pub fn colliding(n: Int) -> Text { "iFNC9zDi{n}-kettles" }

// What a bulletin is expected to return.
pub fn report(
  newly_recalled: Size,
  withdrawn: Size,
  take not_recalled: List<Text> = [],
) -> BulletinReport {
  BulletinReport { newly_recalled, withdrawn, not_recalled }
}

// Asks about each number, so it changes the counts.
pub fn recalls_all(edit filter: Filter, serials: [Str]) -> Bool {
  serials.all(serial => filter.check(serial) == :recalled)
}
