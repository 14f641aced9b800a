// Repeats and withdrawn numbers don't pile up in the master list's memory.
import /recall_filter { Counts, Filter, adapt_every_slot, stem_bytes, table_of, tagged_records }
import ./helpers { numbered, recalls_all, report }

// No two of these share a stem, since they differ before their last three bytes.
fn kettles(count: Size) -> List<Text> { List.filled_by(count, n => "KT-{n.zero_pad(7)}-KETTLE") }

fn copies_of(serials: [Text], copies: Size) -> List<Str> {
  List.filled_by(copies * serials.size, at => serials[at % serials.size][..])
}

// Compares a filter with a new one of the same numbers. A slot takes 8 bytes in the master list.
fn Filter.is_near_the_memory_of(self, serials: [Str]) -> Bool {
  fresh = Filter.of(serials)
  @size == fresh.size
    and stem_bytes(self) <= 8 * table_of(self).slot_count() + 2 * stem_bytes(fresh)
}

test "withdrawn numbers don't pile up, and freeing them costs no reads and changes no slot" {
  recalled = numbered("R", 100)
  var filter = Filter.of(recalled + numbered("gone ", 30))
  for serial in numbered("gone ", 30) { expect filter.withdraw(serial) }
  learned = adapt_every_slot(edit filter).map(((_, tag)) => tag).sorted()
  suffix = "-EU".repeat(each(1, 300))
  for n in 0..1000 {
    reads_before = filter.counts.upkeep_reads
    expect filter.add("{n}{suffix}") and filter.withdraw("{n}{suffix}")
    expect stem_bytes(filter) < 2000 and filter.counts.upkeep_reads < reads_before + 50
  }

  expect tagged_records(edit filter).map(((_, tag)) => tag).sorted() == learned
  expect recalls_all(edit filter, recalled)
}

test "withdrawn numbers don't pile up through rebuilds either" {
  var filter = Filter.of([])
  for lot in 0..30 {
    serials = List.filled_by(100, n => "{lot}/{n}-EU")
    for serial in serials { expect filter.add(serial) }
    for serial in serials { expect filter.withdraw(serial) }
    expect stem_bytes(filter) < 300
  }
}

test "copies of the starting list take little of the master list's memory" {
  set_time_limit(120s)
  recalled = kettles(100_000)
  var filter = Filter.of(copies_of(recalled, each(3, 10)))
  expect filter.size == 100_000 and filter.memory_bytes() == 210_528 and filter.counts == Counts {}
  expect stem_bytes(filter) <= 5_600_000
  expect recalls_all(edit filter, recalled)
}

test "withdrawing a list that was given many times over frees all of its copies" {
  set_time_limit(120s)
  recalled = kettles(100_000)
  var filter = Filter.of(copies_of(recalled, each(3, 10)))
  if each(true, false) {
    for serial in recalled { expect filter.withdraw(serial) }
  } else {
    expect filter.apply_bulletin([], recalled) == report(0, 100_000)
  }

  expect filter.size == 0 and stem_bytes(filter) < 10_000
}

// How a list comes to have repeats. A growing one gains a number in each run with each copy.
type Repeating = whole_list | each_number | growing_list

test "however a list repeats and shrinks, it takes at most twice what its numbers would alone" {
  set_time_limit(120s)
  (repeating, copies) = (each(Repeating.all), each(2, 3, 5))
  (run_size, name_size, stride) = each((2, 3, 2), (3, 20, 4), (5, 99, 5))

  // It takes lists this long to be packed in parts, or to have more stems than their index holds.
  run_count = each(16_000, 35_000)
  name = "K".repeat(name_size)
  serials = List.filled_by(run_count * run_size, n => "{name}{n / run_size}-00{n % run_size}")
  var given = List<Str>()
  for day in 0..copies {
    for n in 0..serials.size {
      match repeating {
        :whole_list => given.push(serials[n])
        :each_number => given.push(serials[(day * serials.size + n) / copies])
        :growing_list => if n % run_size < run_size - (copies - 1 - day) { given.push(serials[n]) }
      }
    }
  }

  var filter = Filter.of(given)
  expect filter.is_near_the_memory_of(serials)

  var kept = List<Str>(), withdrawn = List<Str>()
  for n, serial in serials {
    if n % stride == 1 { kept.push(serial) } else { withdrawn.push(serial) }
  }

  expect filter.apply_bulletin([], withdrawn) == report(0, withdrawn.size)
  expect filter.is_near_the_memory_of(kept)
}
