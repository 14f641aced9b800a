// `check_all` does just what `check` would for each number in turn.
import /recall_filter { Answer, Filter, find_mistaken, longest_window, shortest_screened }
import ./helpers { numbered }

test "check_all gives the answers, counts and adaptations that check does" {
  var one_by_one = Filter.of(numbered("", 20))
  var batched = copy one_by_one

  // The repeat is in the same batch, so it has to see the slot that the first question adapted.
  mistaken = find_mistaken(one_by_one)
  serials = ([mistaken, mistaken] + numbered("", 100))[..each(0, 1, 31, 32, 33, 64, 102)]
  expect batched.check_all(serials) == serials.map(serial => one_by_one.check(serial))
  expect batched == one_by_one
}

test "check_all finds the recalls in every batch and window of a long list" {
  var one_by_one = Filter.of(numbered("KT-2027-", 20))
  var batched = copy one_by_one
  serials = List.filled_by(each(127, 128, 129, longest_window + 130), n => "KT-2027-{n % 31}")
  expect batched.check_all(serials) == serials.map(serial => one_by_one.check(serial))
  expect batched == one_by_one
}

test "check_all counts a false alarm that only an earlier question's adapting brought about" {
  var one_by_one = Filter.of(["R0"])
  var batched = copy one_by_one

  // Each of these matches only the tag that the one before it leaves in the slot.
  serials = List.filled_by(shortest_screened, _ => {
    mistaken = find_mistaken(one_by_one)
    expect one_by_one.check(mistaken) == :safe
    mistaken
  })

  expect batched.check_all(serials) == List.filled(shortest_screened, Answer.safe)
  expect batched == one_by_one and batched.counts.adaptations == shortest_screened
}

test "a long list with repeats and false alarms remembers just what single questions would" {
  var one_by_one = Filter.of(numbered("", 20), remember: each(1, 3, 20))
  var batched = copy one_by_one
  mistaken = find_mistaken(one_by_one)
  serials = List.filled_by(longest_window + 130, n => {
    if n % 200 == 50 { copy mistaken } else { "{n * n / 7 % 31}" }
  })

  expect batched.check_all(serials) == serials.map(serial => one_by_one.check(serial))
  expect batched == one_by_one and batched.counts.adaptations > 0
}
