// Makes a table and its master list from a whole list of numbers, for a new filter or a rebuild.

import ./hashing { Hasher }
import ./layout { lay_out }
import ./master_list { MasterList, layout_carries_over }
import ./numbers { Numbers }
import ./sizing { Room }
import ./table { Table }

// The hasher may not be the one that the numbers came with, since some may have found no room.
pub data Built { hasher: Hasher, table: Table, master: MasterList }

// Takes numbers that are all different. The master list goes on counting from `reads`.
pub fn build(take numbers: Numbers, room: Room, needs_new_hasher: Bool, reads: Size) -> Built {
  spec given = old numbers
  proved require numbers.is_valid()
  claim result.master.is_valid(result.hasher) and result.table.files(result.master.hashes())
  claim every serial: List<u8> { result.master.has(serial) == given.has(serial) }
  claim result.master.reads == reads

  numbers.regroup(room.segment_count)
  if needs_new_hasher { numbers.rehash() }
  table = lay_out(edit numbers, room.spare)
  hasher = numbers.hasher
  spec laid_out = numbers
  master = MasterList.new(numbers, reads)
  proof layout_carries_over(master, laid_out, table)
  Built { hasher, table, master }
}
