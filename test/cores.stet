// Plays one season on fewer and fewer cores, and checks that no answer or count changes.
import cores
import recall_filter { Answer, Counts, Filter }

data Outcome { answers: List<Answer>, counts: Counts, size: Size, memory_bytes: Int }

fn serial(n: Int) -> Text { "{"K".repeat(n / 500 % 20)}{n}" }

// The filter has four segments, the adds rebuild it, and the questions raise false alarms.
fn play() -> Outcome {
  recalled = List.filled_by(400_000, n => serial(n % 300_000))
  var filter = Filter.of(recalled)
  questions = List.filled_by(300_000, n => serial(7 * n))
  var answers = filter.check_all(questions)
  for n in 300_000..320_000 { _ = filter.add(serial(n)) }
  answers += filter.check_all(questions)
  if filter.counts.upkeep_reads < 300_000 or filter.counts.adaptations < 100 {
    panic("the season is too quiet: {filter.counts}")
  }

  // This one rebuilds it with two segments.
  _ = filter.apply_bulletin(questions[100_000..110_000], recalled[..150_000])
  answers += filter.check_all(questions)

  Outcome { answers, counts: filter.counts, size: filter.size, memory_bytes: filter.memory_bytes() }
}

fn main() {
  Console.print("starting with {cores.count()} cores")
  first = play()
  for count in [3, 2, 1] {
    cores.at_most(count)
    if play() != first { panic("the outcome is different on {count} cores") }
  }
}
