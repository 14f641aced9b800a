fn Numbers.expect_to_be(self, serials: [Str]) {
  var found = List<Text>()
  for at, segment in @segments {
    for record in segment {
      serial = @stems.unpack(record)
      expect @stems.hash(record) == @hasher.hash(serial)
      expect segment_of(@hasher.hash(serial), @segments.size) == at
      found.push(serial.utf8_lossy())
    }
  }

  expect found.sorted() == serials.map(serial => copy serial).sorted()
}

test "each step keeps the numbers, in the segments of their hashes" (texts: List<Text>, run: u8) {
  serials = texts + List.filled_by(run, n => "KT-2027-{n % 100}") + texts
  var numbers = Numbers.of(serials, Hasher.new(0), each(1, 2, 16))
  numbers.expect_to_be(serials)

  different = Set.of(serials).keys()
  expect numbers.remove_repeats() and numbers.size() == different.size
  numbers.expect_to_be(different)
  numbers.regroup(4)
  numbers.expect_to_be(different)
  numbers.rehash()
  numbers.expect_to_be(different)
  expect numbers.segments.size == 4 and numbers.hasher != Hasher.new(0)
}

test "the next hasher depends on every number, and on where each one ends" {
  lists: List<List<Str>> = [[], [""], ["A"], ["A", "BC"], ["AB", "C"], ["A", "BD"], ["Z", "BC"]]
  hashes = lists.map(serials => {
    var numbers = Numbers.of(serials, Hasher.new(0), 1)
    numbers.rehash()
    numbers.hasher.hash("KT-1")
  })

  expect Set.of(hashes).size == lists.size
}

test "removing repeats gives up on a flood of equal hashes, and loses no number" {
  var stems = Stems.new()
  flood = List.filled_by(2 * max_probes, n => stems.pack("{n}", 7))
  var records = flood.flat_map(record => [record, record])
  expect keep_firsts(edit records, stems) is none and Set.of(records) == Set.of(flood)
}

test "a table is divided only once each segment would have enough numbers" {
  expect [0, 131_071, 131_072, 262_143, 262_144].map(segment_count_for) == [1, 1, 2, 2, 4]
}
