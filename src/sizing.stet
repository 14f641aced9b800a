// When a table is the wrong size for its list, and how much room a new one gets.

import ./numbers { segment_count_for }
import ./table { Table }

// Past this load, a search for room takes too many slow reads, so the table grows instead.
const max_load_percent = 96

// A table shrinks once it takes more than this for each number recalled or planned for, plus slack.
const max_bytes_each = 3
const slack_bytes = 64

// A plan gets room for this many more, since in a small table a few numbers often crowd together.
const plan_margin = 16

// How many segments a new table has, and how many more numbers it has room for.
pub data Room { segment_count: Size, spare: Size }

pub fn is_too_small(table: Table, size: Size) -> Bool {
  size * 100 > table.slot_count() * max_load_percent
}

pub fn is_too_large(table: Table, size: Size, planned: Size) -> Bool {
  table.memory_bytes() > max(size, planned) * max_bytes_each + slack_bytes
}

// A new filter has no room to spare, unless it's planned.
pub fn room_at_start(size: Size, planned: Size) -> Room {
  Room {
    segment_count: segment_count_for(max(size, planned)),
    spare: spare_for_plan(size, planned),
  }
}

// A rebuilt table holds `size` numbers, and has an eighth of `nominal_size` to spare. The two
// differ by one at most. The list can then grow by an eighth or shrink by a fifth before the next
// rebuild. Doubling would rebuild less often, but leave over four bytes for each number.
pub fn room_at_rebuild(size: Size, nominal_size: Size, planned: Size) -> Room {
  Room {
    segment_count: segment_count_for(max(nominal_size, planned)),
    spare: max(nominal_size / 8, spare_for_plan(size, planned)),
  }
}

// The room that a plan needs beyond `size` numbers. It has an eighth to spare even once it's
// reached, since in a nearly full table, numbers that come and go would soon meet one that can't be
// placed.
fn spare_for_plan(size: Size, planned: Size) -> Size {
  if planned == 0 { 0 } else { max(planned + planned / 8 + plan_margin - size, 0) }
}
