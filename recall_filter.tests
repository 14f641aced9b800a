// The only test helpers that look inside a filter. The tests are in tests/, with a file for each
// subject.
import random
import ./src/cuckoo { Shape }
import ./tests/helpers { colliding, numbered, recalls_all, report, weak_seed }

pub const longest_window = max_window
pub const shortest_screened = min_screened

pub fn hasher_of(filter: Filter) -> Hasher { filter.hasher }

pub fn table_of(filter: Filter) -> read Table { filter.table }

// The master list's own tally, which the filter's counts have to agree with.
pub fn master_reads(filter: Filter) -> Size { filter.master.reads }

// The master list's memory, apart from its records.
pub fn stem_bytes(filter: Filter) -> Size { filter.master.stems.byte_count() }

pub fn moves_of_last_insert(filter: Filter) -> Int { filter.search.path.size - 1 }

pub fn remembered_oldest_first(filter: Filter) -> List<Text> { filter.remembered.oldest_first() }

// Returns a number that isn't recalled, but that the filter would read the master list for.
pub fn find_mistaken(filter: Filter) -> Text {
  var n = 0
  loop {
    // Adding this number would cost a read, so with the count in its name it won't be found again.
    serial = "innocent {filter.counts.upkeep_reads}/{n}"
    if filter.table.may_hold(filter.hasher.hash(serial)) { return serial }
    n += 1
  }
}

// Moves every full slot off its first fingerprint, and returns the tag that each record then has.
pub fn adapt_every_slot(edit filter: Filter) -> List<(Record, u16)> {
  for slot in 0..filter.table.slot_count() {
    if filter.table.tag(slot) == 0 { continue }
    owner = filter.master.read(slot)
    filter.table.adapt(slot, Fingerprints.of(filter.master.stems.hash(owner)).tag(slot % 3 + 1))
  }

  tagged_records(edit filter)
}

// The record and the tag in each full slot. Reading them shows in `master_reads`, but in no count.
pub fn tagged_records(edit filter: Filter) -> List<(Record, u16)> {
  var tagged = List<(Record, u16)>()
  for slot in 0..filter.table.slot_count() {
    if filter.table.tag(slot) != 0 {
      tagged.push((filter.master.read(slot), filter.table.tag(slot)))
    }
  }

  tagged
}

// Whether a call rebuilt the filter, which shows even if the new table is just as large.
pub fn is_rebuilt_by(edit filter: Filter, call: fn(edit Filter)) -> Bool {
  _ = adapt_every_slot(edit filter)
  call(edit filter)
  tagged_records(edit filter).all(((_, tag)) => selector_of(tag) == 0)
}

test "recalled numbers with the same hash are all found, even more than two buckets can hold" {
  recalled = List.filled_by(each(2, 10, 100, 300), colliding)
  var filter = Filter.of(recalled, weak_seed)
  for serial in recalled { expect filter.check(serial) == :recalled }
}

test "adding a number whose homes are crowded rebuilds the filter with another hasher" {
  crowd = List.filled_by(10, colliding)
  var filter = Filter.of(numbered("R", 1000), weak_seed)
  expect hasher_of(filter) == Hasher.new(weak_seed)
  for serial in crowd { expect filter.add(serial) }
  expect hasher_of(filter) != Hasher.new(weak_seed)
  for serial in crowd + numbered("R", 1000) { expect filter.check(serial) == :recalled }
}

// Makes up numbers that all have one digest, by choosing their last eight bytes.
fn Hasher.forge(self, digest: u64, count: Size) -> List<Text> {
  var forged = List<Text>(), n = 0
  while forged.size < count {
    start = "F{n.zero_pad(14)}"
    end = @digest(start + "\0\0\0\0\0\0\0\0") ^ digest
    if end.le_bytes().is_ascii() { forged.push(start + end.le_bytes().utf8_lossy()) }
    n += 1
  }

  forged
}

// Nine numbers with one hash fit in no table. Five don't fit in this one if their two homes are the
// same bucket, but they do in nearly any other if those fall at its opposite ends.
type Crowd = for_any_table | for_this_table

fn Filter.forge(self, crowd: Crowd, edit rng: random.Rng) -> List<Text> {
  if crowd == :for_any_table { return hasher_of(self).forge(rng.next(), 9) }
  tenths = Shape {
    ..table_of(self).shape(),
    bucket_count: 10 * table_of(self).shape().bucket_count,
  }

  loop {
    digest = rng.next()
    homes = tenths.homes(finish(digest))
    if homes.first % 10 == 0 and homes.second == homes.first + 9 {
      return hasher_of(self).forge(digest, 5)
    }
  }
}

// Makes up recalls against a filter of the forger's own numbers, which shows what any hasher will
// be that doesn't depend on the list.
fn forge_against(take decoy: Filter, crowd: Crowd) -> List<Text> {
  var forged = List<Text>(), rng = random.new(0)
  for _ in 0..8 {
    serials = decoy.forge(crowd, edit rng)
    for serial in serials { expect decoy.add(serial) }
    forged += serials
  }

  forged
}

test "recalls that are made up from the seed and the list's size cost few rebuilds" (seed: u64) {
  (recalled, planned) = (numbered("KT-", 1500), each(0, 2000))
  decoys = numbered("decoy ", recalled.size)
  forged = forge_against(Filter.of(decoys, seed, planned), each(Crowd.all))

  // Only a rebuild reads as many records as there are.
  var added = Filter.of(recalled, seed, planned), rebuilds = 0
  for serial in forged {
    reads_before = added.counts.upkeep_reads
    expect added.add(serial)
    rebuilds += Int(added.counts.upkeep_reads - reads_before >= recalled.size)
  }

  expect rebuilds <= 3

  // Each hasher that a build gives up on makes the table a bucket of 8 bytes larger.
  ordinary = numbered("LOT-", forged.size)
  var started = Filter.of(recalled + forged, seed, planned)
  expect started.memory_bytes() <= Filter.of(recalled + ordinary, seed, planned).memory_bytes() + 24

  var told = Filter.of(recalled, seed, planned), told_ordinary = copy told
  expect told.apply_bulletin(forged, []) == told_ordinary.apply_bulletin(ordinary, [])
  expect told.memory_bytes() <= told_ordinary.memory_bytes() + 24

  all = recalled + forged
  expect recalls_all(edit added, all)
    and recalls_all(edit started, all)
    and recalls_all(edit told, all)
}

test "withdrawn numbers don't pile up, and freeing them costs no reads and changes no slot" {
  recalled = numbered("R", 100)
  var filter = Filter.of(recalled + numbered("gone ", 30))
  for serial in numbered("gone ", 30) { expect filter.withdraw(serial) }
  learned = adapt_every_slot(edit filter).map(((_, tag)) => tag).sorted()
  suffix = "-EU".repeat(each(1, 300))
  for n in 0..1000 {
    reads_before = filter.counts.upkeep_reads
    expect filter.add("{n}{suffix}") and filter.withdraw("{n}{suffix}")
    expect stem_bytes(filter) < 2000 and filter.counts.upkeep_reads < reads_before + 50
  }

  expect tagged_records(edit filter).map(((_, tag)) => tag).sorted() == learned
  expect recalls_all(edit filter, recalled)
}

test "withdrawn numbers don't pile up through rebuilds either" {
  var filter = Filter.of([])
  for lot in 0..30 {
    serials = List.filled_by(100, n => "{lot}/{n}-EU")
    for serial in serials { expect filter.add(serial) }
    for serial in serials { expect filter.withdraw(serial) }
    expect stem_bytes(filter) < 300
  }
}

// No two of these share a stem, since they differ before their last three bytes.
fn kettles(count: Size) -> List<Text> { List.filled_by(count, n => "KT-{n.zero_pad(7)}-KETTLE") }

fn copies_of(serials: [Text], copies: Size) -> List<Str> {
  List.filled_by(copies * serials.size, at => serials[at % serials.size][..])
}

test "copies of the starting list take little of the master list's memory" {
  set_time_limit(120s)
  recalled = kettles(100_000)
  var filter = Filter.of(copies_of(recalled, each(3, 10)))
  expect filter.size == 100_000 and filter.memory_bytes() == 210_528 and filter.counts == Counts {}
  expect stem_bytes(filter) <= 5_600_000
  expect recalls_all(edit filter, recalled)
}

test "withdrawing a list that was given many times over frees all of its copies" {
  set_time_limit(120s)
  recalled = kettles(100_000)
  var filter = Filter.of(copies_of(recalled, each(3, 10)))
  if each(true, false) {
    for serial in recalled { expect filter.withdraw(serial) }
  } else {
    expect filter.apply_bulletin([], recalled) == report(0, 100_000)
  }

  expect filter.size == 0 and stem_bytes(filter) < 10_000
}

// How a list comes to have repeats. A growing one gains a number in each run with each copy.
type Repeating = whole_list | each_number | growing_list

test "however a list repeats and shrinks, it takes at most twice what its numbers would alone" {
  set_time_limit(120s)
  (repeating, copies) = (each(Repeating.all), each(2, 3, 5))
  (run_size, name_size, stride) = each((2, 3, 2), (3, 20, 4), (5, 99, 5))

  // It takes lists this long to be packed in parts, or to have more stems than their index holds.
  run_count = each(16_000, 35_000)
  name = "K".repeat(name_size)
  serials = List.filled_by(run_count * run_size, n => "{name}{n / run_size}-00{n % run_size}")
  var given = List<Str>()
  for day in 0..copies {
    for n in 0..serials.size {
      match repeating {
        :whole_list => given.push(serials[n])
        :each_number => given.push(serials[(day * serials.size + n) / copies])
        :growing_list => if n % run_size < run_size - (copies - 1 - day) { given.push(serials[n]) }
      }
    }
  }

  var filter = Filter.of(given)
  expect filter.is_near_the_memory_of(serials)

  var kept = List<Str>(), withdrawn = List<Str>()
  for n, serial in serials {
    if n % stride == 1 { kept.push(serial) } else { withdrawn.push(serial) }
  }

  expect filter.apply_bulletin([], withdrawn) == report(0, withdrawn.size)
  expect filter.is_near_the_memory_of(kept)
}

// Compares a filter with a new one of the same numbers. A slot takes 8 bytes in the master list.
fn Filter.is_near_the_memory_of(self, serials: [Str]) -> Bool {
  fresh = Filter.of(serials)
  @size == fresh.size
    and stem_bytes(self) <= 8 * table_of(self).slot_count() + 2 * stem_bytes(fresh)
}

// The plain version is a list that's searched from the start, and its own tally of the counts. It
// remembers numbers in another list, in the order that they were last asked about.
type PlainHotline {
  recalled: List<Text>,
  limit: Size,
  remembered: List<Text> = [],
  counts: Counts = Counts {},
}

fn PlainHotline.add(edit self, edit filter: Filter, serial: Str) {
  before = filter
  expect filter.add(serial) == not @recalled.has(serial)
  reads = master_reads(filter) - master_reads(before)
  if filter.memory_bytes() != before.memory_bytes() { expect reads >= @recalled.size }

  @recalled.push_unique(serial)
  @counts.upkeep_reads += reads
  expect filter.size == @recalled.size and filter.counts == @counts
}

fn PlainHotline.withdraw(edit self, edit filter: Filter, serial: Str) {
  reads_before = master_reads(filter)
  expect filter.withdraw(serial) == @recalled.has(serial)
  @recalled.retain(other => other != serial)
  @remembered.retain(other => other != serial)
  @counts.upkeep_reads += master_reads(filter) - reads_before
  expect filter.size == @recalled.size and filter.counts == @counts
  @compare(edit filter, serial)
}

fn PlainHotline.apply_bulletin(
  edit self,
  edit filter: Filter,
  recalls: [Text],
  withdrawals: [Text],
) {
  before = filter
  if recalls.first_where(serial => withdrawals.has(serial)) is some(first) {
    expect filter.apply_bulletin(recalls, withdrawals) fails InBothLists { serial }
      and serial == first
    expect filter == before
    return
  }

  var expected = report(0, 0), listed = @recalled.filter(serial => not withdrawals.has(serial))
  expected.withdrawn = @recalled.size - listed.size
  for serial in withdrawals {
    if not @recalled.has(serial) { expected.not_recalled.push_unique(serial) }
  }

  for serial in recalls { listed.push_unique(serial) }
  expected.newly_recalled = listed.count(serial => not @recalled.has(serial))
  @recalled = listed
  @remembered.retain(serial => not withdrawals.has(serial))

  expect filter.apply_bulletin(recalls, withdrawals) == expected
  @counts.upkeep_reads += master_reads(filter) - master_reads(before)
  expect filter.size == @recalled.size and filter.counts == @counts
  for serial in withdrawals { @compare(edit filter, serial) }
}

// Asks both. What a question cost is taken from the master list and the table, and not from the
// filter's counts.
fn PlainHotline.compare(edit self, edit filter: Filter, serial: Str) {
  (reads_before, table_before) = (master_reads(filter), copy table_of(filter))
  answer = filter.check(serial)
  reads = master_reads(filter) - reads_before
  expect answer == if @recalled.has(serial) { :recalled } else { :safe }
  is_confirmed_now = answer == :recalled and not @remembered.has(serial)
  if is_confirmed_now { expect reads > 0 }
  if @remembered.has(serial) { expect reads == 0 and table_of(filter) == table_before }
  if answer == :recalled {
    @remembered.retain(other => other != serial)
    @remembered.push(serial)
    if @remembered.size > @limit { _ = @remembered.remove(0) }
  }

  @counts.questions += 1
  @counts.slow_reads += reads
  @counts.reads_avoided += Int(reads == 0)
  @counts.false_alarms += reads - Int(is_confirmed_now)
  for slot in 0..table_before.slot_count() {
    @counts.adaptations += Int(table_of(filter).tag(slot) != table_before.tag(slot))
  }

  expect filter.counts == @counts
}

// Asks the filter a whole list, and compares that with asking a copy of it one at a time.
fn PlainHotline.compare_all(edit self, edit filter: Filter, serials: [Text]) {
  var one_by_one = copy filter
  for serial in serials { @compare(edit one_by_one, serial) }
  expect filter.check_all(serials).map(answer => answer == :recalled)
    == serials.map(serial => @recalled.has(serial))
  expect filter == one_by_one
}

// Random numbers would almost never raise a false alarm, so some of the steps look for one that
// does.
type Step =
  | add(u8)
  | add_lot(u8)
  | add_mistaken
  | withdraw(u8)
  | withdraw_oldest(u8)
  | withdraw_mistaken
  | bulletin(List<u8>, List<u8>)
  | replace_oldest(u8, u8)
  | ask(u8)
  | ask_list(List<u8>)
  | ask_mistaken_twice

type Steps = List<Step> where it.size <= 24

test "a filter agrees with a plain list" (
  size: u8,
  seed: u64,
  plan: u8?,
  remember: u8?,
  steps: Steps,
) {
  var plain = PlainHotline { recalled: numbered("", size % 32 + 1), limit: (remember else 0) % 40 }
  planned = Int(plan else 0) % 64
  var filter = Filter.of(plain.recalled, seed, planned, plain.limit)
  for step in steps {
    match step {
      // An empty filter has no fingerprint to mistake a number for.
      :add_mistaken | :withdraw_mistaken | :ask_mistaken_twice if filter.size == 0 => {}
      :add(n) => plain.add(edit filter, "{n}")
      :add_lot(lot) => for serial in numbered("lot {lot}/", 9) { plain.add(edit filter, serial) }
      :add_mistaken => plain.add(edit filter, find_mistaken(filter))
      :withdraw(n) => plain.withdraw(edit filter, "{n}")
      :withdraw_oldest(count) => for serial in copy plain.recalled.first_items(count % 32) {
        plain.withdraw(edit filter, serial)
      }
      :withdraw_mistaken => plain.withdraw(edit filter, find_mistaken(filter))
      :bulletin(recalls, withdrawals) => {
        plain.apply_bulletin(edit filter, recalls.map(n => "{n}"), withdrawals.map(n => "{n}"))
      }
      :replace_oldest(count, lot) => {
        oldest = copy plain.recalled.first_items(count % 32)
        plain.apply_bulletin(edit filter, numbered("lot {lot}/", lot % 32), oldest)
      }
      :ask(n) => plain.compare(edit filter, "{n}")
      :ask_list(ns) => plain.compare_all(edit filter, (ns + ns).map(n => "{n % 32}"))
      :ask_mistaken_twice => {
        mistaken = find_mistaken(filter)
        plain.compare(edit filter, mistaken)
        reads_before = master_reads(filter)
        plain.compare(edit filter, mistaken)
        expect master_reads(filter) == reads_before
      }
    }

    expect remembered_oldest_first(filter) == plain.remembered
    for serial in copy plain.recalled { plain.compare(edit filter, serial) }
    expect filter.memory_bytes() <= 3 * max(plain.recalled.size, planned) + 64
  }
}
