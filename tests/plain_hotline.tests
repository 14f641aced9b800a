// Compares a filter with a slow, plain model, over generated calls. Keep the model apart from the
// code that it checks, however alike they look.
import /recall_filter {
  Counts, Filter, InBothLists, find_mistaken, is_rebuilt_by, master_reads, remembered_oldest_first,
  table_of,
}
import ./helpers { numbered, report }

// The plain version is a list that's searched from the start, and its own tally of the counts. It
// remembers numbers in another list, in the order that they were last asked about.
type PlainHotline {
  recalled: List<Text>,
  limit: Size,
  remembered: List<Text> = [],
  counts: Counts = Counts {},
}

fn PlainHotline.add(edit self, edit filter: Filter, serial: Str) {
  before = filter
  is_new = not @recalled.has(serial)
  is_rebuilt = is_rebuilt_by(edit filter, (edit grown) => { expect grown.add(serial) == is_new })
  reads = master_reads(filter) - master_reads(before)
  expect if is_rebuilt {
    reads >= @recalled.size
  } else {
    filter.memory_bytes() == before.memory_bytes()
  }

  @recalled.push_unique(serial)
  @counts.upkeep_reads += reads
  expect filter.size == @recalled.size and filter.counts == @counts
}

fn PlainHotline.withdraw(edit self, edit filter: Filter, serial: Str) {
  reads_before = master_reads(filter)
  expect filter.withdraw(serial) == @recalled.has(serial)
  @recalled.retain(other => other != serial)
  @remembered.retain(other => other != serial)
  @counts.upkeep_reads += master_reads(filter) - reads_before
  expect filter.size == @recalled.size and filter.counts == @counts
  @compare(edit filter, serial)
}

fn PlainHotline.apply_bulletin(
  edit self,
  edit filter: Filter,
  recalls: [Text],
  withdrawals: [Text],
) {
  before = filter
  if recalls.first_where(serial => withdrawals.has(serial)) is some(first) {
    expect filter.apply_bulletin(recalls, withdrawals) fails InBothLists { serial }
      and serial == first
    expect filter == before
    return
  }

  var expected = report(0, 0), listed = @recalled.filter(serial => not withdrawals.has(serial))
  expected.withdrawn = @recalled.size - listed.size
  for serial in withdrawals {
    if not @recalled.has(serial) { expected.not_recalled.push_unique(serial) }
  }

  for serial in recalls { listed.push_unique(serial) }
  expected.newly_recalled = listed.count(serial => not @recalled.has(serial))
  @recalled = listed
  @remembered.retain(serial => not withdrawals.has(serial))

  expect filter.apply_bulletin(recalls, withdrawals) == expected
  @counts.upkeep_reads += master_reads(filter) - master_reads(before)
  expect filter.size == @recalled.size and filter.counts == @counts
  for serial in withdrawals { @compare(edit filter, serial) }
}

// Asks both. What a question cost is taken from the master list and the table, and not from the
// filter's counts.
fn PlainHotline.compare(edit self, edit filter: Filter, serial: Str) {
  (reads_before, table_before) = (master_reads(filter), copy table_of(filter))
  answer = filter.check(serial)
  reads = master_reads(filter) - reads_before
  expect answer == if @recalled.has(serial) { :recalled } else { :safe }
  is_confirmed_now = answer == :recalled and not @remembered.has(serial)
  if is_confirmed_now { expect reads > 0 }
  if @remembered.has(serial) { expect reads == 0 and table_of(filter) == table_before }
  if answer == :recalled {
    @remembered.retain(other => other != serial)
    @remembered.push(serial)
    if @remembered.size > @limit { _ = @remembered.remove(0) }
  }

  @counts.questions += 1
  @counts.slow_reads += reads
  @counts.reads_avoided += Int(reads == 0)
  @counts.false_alarms += reads - Int(is_confirmed_now)
  for slot in 0..table_before.slot_count() {
    @counts.adaptations += Int(table_of(filter).tag(slot) != table_before.tag(slot))
  }

  expect filter.counts == @counts
}

// Asks the filter a whole list, and compares that with asking a copy of it one at a time.
fn PlainHotline.compare_all(edit self, edit filter: Filter, serials: [Text]) {
  var one_by_one = copy filter
  for serial in serials { @compare(edit one_by_one, serial) }
  expect filter.check_all(serials).map(answer => answer == :recalled)
    == serials.map(serial => @recalled.has(serial))
  expect filter == one_by_one
}

// Random numbers would almost never raise a false alarm, so some of the steps look for one that
// does.
type Step =
  | add(u8)
  | add_lot(u8)
  | add_mistaken
  | withdraw(u8)
  | withdraw_oldest(u8)
  | withdraw_mistaken
  | bulletin(List<u8>, List<u8>)
  | replace_oldest(u8, u8)
  | ask(u8)
  | ask_list(List<u8>)
  | ask_mistaken_twice

type Steps = List<Step> where it.size <= 24

test "a filter agrees with a plain list" (
  size: u8,
  seed: u64,
  plan: u8?,
  remember: u8?,
  steps: Steps,
) {
  var plain = PlainHotline { recalled: numbered("", size % 32 + 1), limit: (remember else 0) % 40 }
  planned = Int(plan else 0) % 64
  var filter = Filter.of(plain.recalled, seed, planned, plain.limit)
  for step in steps {
    match step {
      // An empty filter has no fingerprint to mistake a number for.
      :add_mistaken | :withdraw_mistaken | :ask_mistaken_twice if filter.size == 0 => {}
      :add(n) => plain.add(edit filter, "{n}")
      :add_lot(lot) => for serial in numbered("lot {lot}/", 9) { plain.add(edit filter, serial) }
      :add_mistaken => plain.add(edit filter, find_mistaken(filter))
      :withdraw(n) => plain.withdraw(edit filter, "{n}")
      :withdraw_oldest(count) => for serial in copy plain.recalled.first_items(count % 32) {
        plain.withdraw(edit filter, serial)
      }
      :withdraw_mistaken => plain.withdraw(edit filter, find_mistaken(filter))
      :bulletin(recalls, withdrawals) => {
        plain.apply_bulletin(edit filter, recalls.map(n => "{n}"), withdrawals.map(n => "{n}"))
      }
      :replace_oldest(count, lot) => {
        oldest = copy plain.recalled.first_items(count % 32)
        plain.apply_bulletin(edit filter, numbered("lot {lot}/", lot % 32), oldest)
      }
      :ask(n) => plain.compare(edit filter, "{n}")
      :ask_list(ns) => plain.compare_all(edit filter, (ns + ns).map(n => "{n % 32}"))
      :ask_mistaken_twice => {
        mistaken = find_mistaken(filter)
        plain.compare(edit filter, mistaken)
        reads_before = master_reads(filter)
        plain.compare(edit filter, mistaken)
        expect master_reads(filter) == reads_before
      }
    }

    expect remembered_oldest_first(filter) == plain.remembered
    for serial in copy plain.recalled { plain.compare(edit filter, serial) }
    expect filter.memory_bytes() <= 3 * max(plain.recalled.size, planned) + 64
  }
}
