// A kettle maker recalls 10,000 kettles. The owners of 50,000 others call the hotline every day.
import recall_filter { Filter }

fn kettle(number: Int) -> Text { "KT-{number.zero_pad(6)}" }

fn main() {
  recalled = List.filled_by(10_000, n => kettle(n))
  callers = List.filled_by(50_000, n => kettle(10_000 + n))
  var filter = Filter.of(recalled)
  Console.print("{filter.size} recalled kettles fit in {filter.memory_bytes()} bytes")

  for day in 1..=3 {
    reads_before = filter.counts.slow_reads
    safe = callers.count(serial => filter.check(serial) == :safe)
    Console.print("Day {day}: {safe} safe, {filter.counts.slow_reads - reads_before} slow reads")
  }

  Console.print("KT-000042 is {filter.check("KT-000042")}")
  Console.print("KT-012345 is {filter.check("KT-012345")}")
  _ = filter.add("KT-012345")
  Console.print("After a new recall, KT-012345 is {filter.check("KT-012345")}")

  counts = filter.counts
  Console.print("{counts.slow_reads} slow reads made, {counts.reads_avoided} avoided")
}
