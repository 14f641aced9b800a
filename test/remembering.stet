// Checks what remembering recalls saves, on lists of a real size.
import recall_filter { Counts, Filter }
import ./support { insist, recall_count, serials }

// Asks about recalled numbers, and returns how many of the questions needed the master list.
fn confirmations(edit filter: Filter, asked: [Str]) -> Int {
  avoided_before = filter.counts.reads_avoided
  insist(filter.check_all(asked).all(answer => answer == :recalled), "no recall is lost")
  asked.size - (filter.counts.reads_avoided - avoided_before)
}

// A thousand owners each ask five times, in turn.
fn ask_in_rounds(remember: Size, expected: Counts) {
  var filter = Filter.of(serials("KT", 0, 100_000), remember: remember)
  insist(filter.memory_bytes() == 210_528, "the limit takes none of the reported memory")
  _ = confirmations(edit filter, List.filled(5, serials("KT", 0, 1000)).flatten())
  insist(filter.counts == expected, "a limit of {remember} gives {expected}")
  insist(filter.memory_bytes() == 210_528, "remembered numbers take none of it either")
}

// This would take hours if a question's work grew with the number remembered.
fn remember_a_million() {
  recalled = serials("KT", 0, 1_500_000)
  var filter = Filter.of(recalled, remember: 1_000_000)
  insist(confirmations(edit filter, recalled) == 1_500_000, "listing a number doesn't remember it")
  insist(confirmations(edit filter, recalled[500_000..]) == 0, "the latest million are remembered")
  insist(confirmations(edit filter, [recalled[499_999]]) == 1, "no more than that are")

  (gone, kept, memory) = (recalled[..1_000_000], recalled[1_000_000..], filter.memory_bytes())
  _ = filter.apply_bulletin([], gone)
  insist(filter.memory_bytes() < memory, "the bulletin shrinks the table")
  insist(filter.check_all(gone).all(answer => answer == :safe), "withdrawn numbers are safe")
  _ = filter.apply_bulletin(gone, [])
  insist(confirmations(edit filter, kept) == 0, "the rest are remembered through rebuilds")
  insist(confirmations(edit filter, gone.reversed()) == gone.size, "withdrawn ones are forgotten")
}

// Repeats, a seed, long lists of questions and a bulletin that rebuilds, with every count exact.
fn ask_around_a_bulletin() {
  (recalled, asked) = (serials("KT", 0, 200_000), serials("KT", 0, 1_000_000))
  var filter = Filter.of(recalled + recalled, seed: 7, remember: 1000)
  insist(recall_count(edit filter, asked) == 200_000, "all are found")
  _ = filter.apply_bulletin(serials("LOT", 0, 50_000), recalled[..150_000])
  insist(recall_count(edit filter, asked) == 50_000, "the rest are")
  insist(filter.size == 100_000 and filter.memory_bytes() == 236_848, "the table fits the list")
  expected = Counts {
    questions: 2_000_000,
    slow_reads: 250_819,
    reads_avoided: 1_749_226,
    false_alarms: 819,
    adaptations: 819,
    upkeep_reads: 291_196,
  }

  insist(filter.counts == expected, "the counts are {expected}")
}

fn main() {
  ask_in_rounds(1000, Counts { questions: 5000, slow_reads: 1000, reads_avoided: 4000 })
  ask_in_rounds(999, Counts { questions: 5000, slow_reads: 5000 })
  remember_a_million()
  ask_around_a_bulletin()
}
