// Compares a filter with a plain Set, at sizes where it's built in segments and uses threads.
import random
import recall_filter { Filter }
import ./support { insist }

// Runs of 500, in sizes from 1 byte to over 40. In every seventh run the count isn't at the end.
fn serial(n: Int) -> Text {
  run = n / 500
  "{"K".repeat(run % 36)}{n}{if run % 7 == 0 { "-EU" } else { "" }}"
}

// Lists `listed` numbers, with repeats, from the first `range`. Then it adds more and asks about
// all.
fn play(listed: Size, range: Size) {
  var rng = random.new(1)
  recalled = List.filled_by(listed, _ => serial(rng.below(range)))
  var plain = Set.of(recalled), one_by_one = Filter.of(recalled)
  var batched = copy one_by_one
  insist(batched.memory_bytes() <= plain.size * 211 / 100 + 32, "repeats take no room")

  for lot in 0..10 {
    for n in 0..5000 {
      added = serial(range / 2 + lot * 5000 + n)
      is_new = not plain.has(added)
      insist(one_by_one.add(added) == is_new and batched.add(added) == is_new, "add finds repeats")
      plain.add(added)
    }

    questions = List.filled_by(50_000, _ => serial(rng.below(4 * range + 100_000)))
    answers = questions.map(question => one_by_one.check(question))
    for at, answer in answers {
      insist((answer == :recalled) == plain.has(questions[at]), "check agrees with the Set")
    }

    insist(batched.check_all(questions) == answers, "check_all agrees with check")
    insist(batched.counts == one_by_one.counts, "check_all counts what check does")
  }

  insist(batched.size == plain.size, "the size is the Set's")
  insist(batched.memory_bytes() * 10 <= plain.size * 24, "it takes under 2.4 bytes each")
  insist(plain.all(kept => batched.check(kept) == :recalled), "no recall is lost")
}

// Bulletins take the list up to four segments, and then it's withdrawn down to a few thousand.
fn rise_and_fall(planned: Size) {
  var rng = random.new(2), plain = Set<Text>(), filter = Filter.of([], planned: planned)
  texts = List.filled_by(400_000, serial)
  everyone = texts.map(text => text[..])
  for recall_percent in [50, 70, 70, 10, 1, 1] {
    var recalls = List<Text>(), withdrawals = List<Text>()
    for number in everyone {
      pick = rng.below(100)
      if pick < recall_percent {
        recalls.push(number)
      } else if pick < 75 {
        withdrawals.push(number)
      } else if pick < 85 {
        insist(filter.withdraw(number) == plain.swap_remove(number), "withdraw agrees with the Set")
      }
    }

    report = filter.apply_bulletin(recalls, withdrawals)
    insist(
      report.not_recalled == withdrawals.filter(gone => not plain.has(gone)),
      "it lists mistakes",
    )
    insist(
      report.withdrawn == withdrawals.count(gone => plain.swap_remove(gone)),
      "it counts withdrawals",
    )
    insist(report.newly_recalled == recalls.count(added => plain.add(added)), "it counts recalls")
    insist(filter.size == plain.size, "the size is the Set's")
    insist(filter.memory_bytes() <= 3 * max(plain.size, planned) + 64, "memory is given back")
    for at, answer in filter.check_all(everyone) {
      insist((answer == :recalled) == plain.has(everyone[at]), "check_all agrees with the Set")
    }
  }
}

fn main() {
  play(300_000, 1000)       // Removing the repeats leaves one segment.
  play(130_000, 1_000_000)  // Growing splits one segment in two.
  play(600_000, 2_000_000)
  rise_and_fall(0)
  rise_and_fall(150_000)
}
