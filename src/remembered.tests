test "the number that was used longest ago is forgotten first" {
  var remembered = Remembered.new(2)
  for serial in ["A", "B"] { remembered.add(serial) }
  expect remembered.refresh("A") and not remembered.refresh("C")
  remembered.add("C")
  expect remembered.oldest_first() == ["A", "C"]
}

test "a limit of 0 remembers nothing" {
  var remembered = Remembered.new(0)
  remembered.add("A")
  expect not remembered.refresh("A") and remembered == Remembered.new(0)
}

type Name = Int where 0 <= it < 8
type Step = ask(Name) | forget(Name)

test "it agrees with a plain list" (steps: List<Step>) {
  limit = each(0, 1, 2, 5, 1 << 56)
  var remembered = Remembered.new(limit), plain = List<Text>()
  for step in steps {
    match step {
      :ask(name) => {
        serial = "K".repeat(name)
        expect remembered.refresh(serial) == plain.has(serial)
        if not plain.has(serial) { remembered.add(serial) }
        plain = copy (plain.filter(other => other != serial) + [serial]).last_items(limit)
      }
      :forget(name) => {
        remembered.forget("K".repeat(name))
        plain.retain(other => other.size != name)
      }
    }

    expect remembered.oldest_first() == plain
  }
}
