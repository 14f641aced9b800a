// Runs a filter of a million recalled numbers through a week of repeated questions.
import recall_filter { Filter }
import ./support { insist, serials }

fn main() {
  recalled = serials("KT", 0, 1_000_000, digits: 9)
  innocent = serials("KT", 1_000_000, 2_000_000, digits: 9)
  var filter = Filter.of(recalled[..950_000])
  insist(filter.memory_bytes() * 100 <= filter.size * 211, "a new filter takes 2.11 bytes each")
  for serial in recalled[950_000..] { insist(filter.add(serial), "a new number is added") }
  insist(
    filter.memory_bytes() * 10 <= filter.size * 24,
    "a grown filter takes under 2.4 bytes each",
  )

  questions = innocent.map(serial => serial[..])
  var daily_reads = List<Int>()
  for _ in 0..7 {
    before = filter.counts.slow_reads
    insist(filter.check_all(questions).all(answer => answer == :safe), "innocent numbers are safe")
    daily_reads.push(filter.counts.slow_reads - before)
  }

  Console.print("slow reads each day: {daily_reads}")
  insist(300 < daily_reads[0] < 600, "about one new number in 2,000 raises a false alarm")
  insist(daily_reads[3..].sum() == 0, "repeated questions stop costing slow reads")
  insist(recalled.all(serial => filter.check(serial) == :recalled), "no recall is lost")

  // This many buckets use bits of the hash that a smaller table leaves to the fingerprints.
  var large = Filter.of(serials("KT", 2_000_000, 7_000_000, digits: 9))
  insist(
    large.check_all(questions).all(answer => answer == :safe),
    "they're safe in a large filter",
  )
  insist(300 < large.counts.slow_reads < 600, "a large filter raises no more false alarms")
}
