import ./hashing { Hasher }

// Segments this small are often too full, so this also retries after only some of them have fitted.
test "each number is laid out once, in a slot that matches it" (size: u8, seed: u64) {
  serials = List.filled_by(size, n => "KT-2027-{n}")
  var numbers = Numbers.of(serials, Hasher.new(seed), each(1, 2, 8))
  table = lay_out(edit numbers, 0)
  records = numbers.segments.flatten()
  expect records.size == table.slot_count()

  var found = List<Text>()
  for slot, record in records {
    expect (record == no_record) == (table.tag(slot) == 0)
    if record == no_record { continue }
    serial = numbers.stems.unpack(record)
    expect table.matches(numbers.hasher.hash(serial)).has(slot)
    found.push(serial.utf8_lossy())
  }

  expect found.sorted() == serials.sorted()
}
