// Checks that recalls which were made up against the default seed don't stall a list of a million.
import cores
import recall_filter { Filter }
import ./support { insist, serials }

// Each nine of these had one hash, under one of the first 100 hashers that a filter used to try.
const crafted_text: Str = embed "crafted.txt"

fn insist_recalled(edit filter: Filter, recalled: [Str]) {
  insist(filter.size == 1_000_900, "each number is counted")
  insist(filter.check_all(recalled).all(answer => answer == :recalled), "no recall is lost")
}

fn start_with_them(recalled: [Str]) {
  start = Clock.monotonic()
  var filter = Filter.of(recalled)
  insist(Clock.monotonic() - start < 3s, "a start is quick")
  insist(filter.memory_bytes() <= 2_402_224, "a start takes 2.4 bytes each")

  // The new hasher depends on the order of the packed numbers, which mustn't depend on the cores.
  cores.at_most(1)
  var second = Filter.of(recalled)
  innocent = serials("KT", 1_000_000, 2_000_000)
  insist(filter.check_all(innocent) == second.check_all(innocent), "the answers are repeatable")
  insist(filter.counts == second.counts, "the counts are repeatable")
  insist_recalled(edit filter, recalled)
}

fn add_them(ordinary: [Str], crafted: [Str]) {
  var filter = Filter.of(ordinary, planned: 2_000_000)
  for serial in crafted {
    insist(filter.add(serial), "a new number is added")
    insist(filter.counts.upkeep_reads < 3_100_000, "adds read the list a few times at most")
  }

  insist_recalled(edit filter, ordinary + crafted)
}

fn recall_them_by_bulletin(ordinary: [Str], crafted: [Str]) {
  var filter = Filter.of(ordinary, planned: 2_000_000)
  start = Clock.monotonic()
  insist(filter.apply_bulletin(crafted, []).newly_recalled == 900, "a bulletin counts its recalls")
  insist(Clock.monotonic() - start < 3s, "a bulletin is quick")
  insist(filter.counts.upkeep_reads < 1_100_000, "a bulletin reads the list once at most")
  insist_recalled(edit filter, ordinary + crafted)
}

fn main() {
  texts = serials("KT", 0, 1_000_000)
  (ordinary, crafted) = (texts.map(serial => serial[..]), crafted_text.lines())
  add_them(ordinary, crafted)
  recall_them_by_bulletin(ordinary, crafted)
  start_with_them(ordinary + crafted)
}
