// Checks what withdrawals, bulletins and plans cost in reads and memory, on lists of a real size.
import recall_filter { Filter }
import ./support { insist, recall_count, serials }

// `change` has to return true, read fewer records than there are, and leave the memory as it was.
fn insist_cheap(edit filter: Filter, change: fn(edit Filter) -> Bool) {
  (reads_before, memory) = (filter.counts.upkeep_reads, filter.memory_bytes())
  insist(change(edit filter), "the change takes effect")
  reads = filter.counts.upkeep_reads - reads_before
  insist(reads < max(filter.size, 3), "it doesn't read the whole list")
  insist(filter.memory_bytes() == memory, "it doesn't change the memory")
}

fn double_by_bulletin() {
  var filter = Filter.of(serials("KT", 0, 100_000))
  report = filter.apply_bulletin(serials("KT", 100_000, 200_000), [])
  insist(report.newly_recalled == 100_000, "a bulletin counts its recalls")
  insist(filter.counts.upkeep_reads <= 110_000, "a long bulletin costs about one rebuild")
  insist(recall_count(edit filter, serials("KT", 0, 200_000)) == 200_000, "no recall is lost")
}

// Every number finds room here, so these figures don't depend on how another hasher is chosen.
fn double_one_at_a_time() {
  var filter = Filter.of(serials("KT", 0, 100_000))
  for serial in serials("KT", 100_000, 200_000) { insist(filter.add(serial), "a number is added") }
  insist(filter.counts.upkeep_reads == 1_450_095, "ordinary growth costs what it always has")
  insist(filter.memory_bytes() == 454_528, "ordinary growth takes the memory that it always has")
}

fn shrink_to_a_tenth() {
  recalled = serials("KT", 0, 100_000)
  var filter = Filter.of(recalled)
  for serial in recalled[..90_000] {
    insist(filter.withdraw(serial), "a recalled number is withdrawn")
    insist(filter.memory_bytes() <= 3 * filter.size + 64, "memory is given back")
  }

  shrinking_reads = filter.counts.upkeep_reads
  insist(filter.memory_bytes() <= 30_064 and shrinking_reads < 900_000, "shrinking is cheap")
  insist(recall_count(edit filter, recalled[..90_000]) == 0, "withdrawn numbers are safe")
  insist(recall_count(edit filter, recalled[90_000..]) == 10_000, "no recall is lost")
  for _ in 0..10_000 {
    insist(filter.add("KT-0") and filter.withdraw("KT-0"), "it comes and goes")
  }

  insist(filter.counts.upkeep_reads - shrinking_reads < 100_000, "coming and going is cheap")
}

fn plan_for_a_short_list() {
  var filter = Filter.of(serials("KT", 0, 200), planned: 20_000)
  insist(filter.memory_bytes() <= 48_064, "a plan takes at most 2.4 bytes each")

  innocent = serials("KT", 200, 1_000_200)
  callers = innocent.map(serial => serial[..])
  for round in 1..=5 {
    reads_before = filter.counts.slow_reads
    insist(recall_count(edit filter, callers) == 0, "innocent numbers are safe")
    insist(round < 5 or filter.counts.slow_reads == reads_before, "room lets a short list settle")
  }

  lot = serials("LOT", 0, 19_800)
  for serial in lot {
    insist_cheap(edit filter, (edit planned) => planned.add(serial))
  }

  for serial in lot {
    insist_cheap(edit filter, (edit planned) => planned.withdraw(serial))
  }
}

fn outgrow_a_plan_and_return() {
  recalled = serials("KT", 0, 20_000)
  (lot, flood) = (serials("LOT", 0, 5000), serials("NEW", 0, 80_000))
  var filter = Filter.of(recalled, planned: 20_000)
  insist_cheap(edit filter, (edit planned) => {
    report = planned.apply_bulletin(lot, recalled[..5000]) catch _ { return false }
    report.newly_recalled == 5000 and report.withdrawn == 5000
  })

  insist(filter.apply_bulletin(flood, []).newly_recalled == 80_000, "a plan isn't a limit")
  withdrawn = filter.apply_bulletin([], recalled[5000..] + lot + flood).withdrawn
  insist(withdrawn == 100_000 and filter.size == 0, "a bulletin can withdraw everything")
  insist(filter.memory_bytes() <= 60_064, "a bulletin gives memory back")
  for serial in recalled {
    insist_cheap(edit filter, (edit planned) => planned.add(serial))
  }
}

// The table has two segments, and is kept as full as the plan allows.
fn turn_over_a_large_plan() {
  var filter = Filter.of(serials("KT", 0, 140_000), planned: 140_000)
  for n in 0..500_000 {
    insist_cheap(edit filter, (edit planned) => {
      planned.withdraw("KT-{n}") and planned.add("KT-{n + 140_000}")
    })
  }
}

fn main() {
  double_by_bulletin()
  double_one_at_a_time()
  shrink_to_a_tenth()
  plan_for_a_short_list()
  outgrow_a_plan_and_return()
  turn_over_a_large_plan()
}
