// Times a filter at several sizes, beside a Set of the whole numbers, and checks every answer.
import random
import recall_filter { Filter }

const question_count = 2_000_000

fn serials(from: Size, count: Size) -> List<Text> {
  List.filled_by(count, n => "KT-{(from + n).zero_pad(9)}")
}

// `work` returns how many of its `count` results were right.
fn time(name: Str, count: Size, work: fn() -> Int) {
  start = Clock.monotonic()
  right = work()
  nanoseconds = (Clock.monotonic() - start).float_seconds() * 1e9 / F64(count)
  if right != count { panic("{name} was wrong {count - right} times") }
  Console.print("  {name.pad_end(22)}{nanoseconds.to_fixed(1).pad_start(8)} ns each")
}

fn print_memory(filter: Filter) {
  bytes = F64(filter.memory_bytes()) / F64(filter.size)
  Console.print("  {bytes.to_fixed(2)} bytes each, {filter.counts.upkeep_reads} reads for upkeep")
}

fn measure(size: Size) {
  Console.print("{size.with_commas()} recalled numbers")
  recalled_texts = serials(0, size)
  innocent_texts = serials(size, question_count)
  recalled = recalled_texts.map(serial => serial[..])
  innocent = innocent_texts.map(serial => serial[..])

  var filter = Filter.of([])
  time("add", size, () => recalled.count(serial => filter.add(serial)))
  print_memory(filter)

  filter = Filter.of([])
  time("Filter.of", size, () => {
    filter = Filter.of(recalled)
    filter.size
  })

  print_memory(filter)
  time("check, safe", innocent.size, () => innocent.count(serial => filter.check(serial) == :safe))
  first_reads = filter.counts.slow_reads
  time("check_all, safe", innocent.size, () => filter.check_all(innocent).count(a => a == :safe))
  Console.print("  {first_reads} slow reads, then {filter.counts.slow_reads - first_reads}")
  time("check, recalled", size, () => recalled.count(serial => filter.check(serial) == :recalled))

  set = Set.of(recalled)
  time("a Set, safe", innocent.size, () => innocent.count(serial => not set.has(serial)))
}

// Times questions about recalled numbers, once the filter remembers as many as it may.
fn measure_remembering(limit: Size) {
  Console.print("{limit.with_commas()} remembered")
  texts = serials(0, question_count)
  recalled = texts.map(serial => serial[..])
  var filter = Filter.of(recalled, remember: limit), rng = random.new(1)
  _ = filter.check_all(recalled)

  repeats = List.filled_by(question_count, _ => recalled[question_count - 1 - rng.below(limit)])
  for (name, asked) in [("check, remembered", repeats[..]), ("check, forgotten", recalled[..])] {
    time(name, asked.size, () => asked.count(serial => filter.check(serial) == :recalled))
  }
}

// Times a bulletin that recalls 1% more. With no plan, that's nearly all that a new filter can
// take.
fn measure_bulletin(size: Size, planned: Size) {
  Console.print("{size.with_commas()} recalled numbers, {planned.with_commas()} planned")
  recalled = List.filled_by(size, n => "KT-{n}")
  lot = List.filled_by(size / 100, n => "LOT-{n}")
  var filter = Filter.of(recalled, planned: planned)
  time("apply_bulletin", lot.size, () => {
    report = filter.apply_bulletin(lot, []) catch _ { return 0 }
    report.newly_recalled
  })

  print_memory(filter)
}

fn main() {
  for size in [10_000, 1_000_000, 10_000_000] { measure(size) }
  for limit in [10, 1000, 1_000_000] { measure_remembering(limit) }
  for size in [1_000_000, 10_000_000] {
    for planned in [0, size + size / 10] { measure_bulletin(size, planned) }
  }
}
