// What the scripts in this folder share. They see only what a caller sees, at a real size. So they
// check what calls cost in reads and memory, and leave it to tests/ to say whether one rebuilt.
import recall_filter { Filter }

pub fn insist(holds: Bool, rule: Str) {
  if not holds { panic("broken: {rule}") }
}

// `serials("KT", 5, 7)` is KT-5 and KT-6. With `digits: 3`, it's KT-005 and KT-006.
pub fn serials(prefix: Str, from: Size, to: Size, digits: Size = 1) -> List<Text> {
  List.filled_by(to - from, n => "{prefix}-{(from + n).zero_pad(digits)}")
}

pub fn recall_count(edit filter: Filter, asked: [Str]) -> Int {
  filter.check_all(asked).count(answer => answer == :recalled)
}
