// Stands in for the slow store that has the whole serial numbers, such as a disk or a database. It
// has a record for each slot of the filter's table. Reading one takes no real time, but there's no
// way to do it without being counted.

pub type MasterList { records: List<Text?>, pub readonly reads: Size = 0 }

pub fn MasterList.new(take records: List<Text?>) -> MasterList { MasterList { records } }

// One slow read.
pub fn MasterList.read(edit self, slot: Size) -> Text {
  @reads += 1
  @records[slot] else panic("a slot with a tag has a record")
}
