// Times a hotline's heavy season, and checks that each kind of call found the recalls it should.
// Only the calls to the filter are timed.
//
// In `season [TURN [DIVISOR]]`, the hotline takes turns at asking TURN questions one at a time and
// as many in lists. DIVISOR makes the whole load that much smaller.
import random
import recall_filter { Filter }

const model_count = 36
const lot_count = 50
const list_size = 1000

// Hands out serial numbers of 10 to 20 bytes, and never the same one twice.
type Factory { rng: random.Rng, next: [Int; model_count] = [0; model_count] }

fn Factory.serial(edit self, model: Int) -> Text {
  @next[model] += 1
  "{"KETTLEWORKS"[..model % 11]}{model.to_radix(36, 2)}-{@next[model].zero_pad(7)}"
}

// Runs of consecutive numbers, with gaps between them.
fn Factory.runs(edit self, count: Size) -> List<Text> {
  var serials = List<Text>()
  serials.reserve_exact(count + count / 100)
  while serials.size < count {
    model = @rng.below(model_count)
    @next[model] += @rng.below(20_000)
    for _ in 0..min(1 + @rng.below(4000), count - serials.size) { serials.push(@serial(model)) }
  }

  serials
}

// `recalled_in` is the first lot in which each owner is told of a recall, or `lot_count` for none.
data Owners { serials: List<Text> = [], recalled_in: List<u8> = [] }

fn Factory.owners(edit self, count: Size, recalled: [Text], later: [Text]) -> Owners {
  var owners = Owners {}
  for _ in 0..count {
    pick = @rng.below((recalled.size + later.size) * 50)
    (serial, lot) = if pick < recalled.size {
      (copy recalled[pick], 0)
    } else if later.get(pick - recalled.size) is some(found) {
      (copy found, (pick - recalled.size) * lot_count / later.size + 1)
    } else {
      (@serial(@rng.below(model_count)), lot_count)
    }

    owners.serials.push(serial)
    owners.recalled_in.push(u8(lot))
  }

  owners
}

data Questions { serials: List<Str>, recalls: Int }

// A tenth of the owners ask half of the questions.
fn Owners.ask(self, count: Size, lot: Int, edit rng: random.Rng) -> Questions {
  anxious = @serials.size / 10
  askers = List.filled_by(count, _ => {
    if rng.below(2) == 0 {
      rng.below(anxious) * 10
    } else {
      rng.below(anxious) * 10 + 1 + rng.below(9)
    }
  })

  Questions {
    serials: askers.map(owner => @serials[owner][..]),
    recalls: askers.count(owner => Int(@recalled_in[owner]) <= lot),
  }
}

// `work` returns a count, which has to be `expected`.
fn time(expected: Int, work: fn() -> Int) -> Duration {
  start = Clock.monotonic()
  found = work()
  if found != expected { panic("counted {found}, and not {expected}") }
  Clock.monotonic() - start
}

fn main() {
  turn = Env.args().get(0)?.to_int() else list_size
  divisor = Env.args().get(1)?.to_int() else 1
  size = 5_000_000 / divisor
  var factory = Factory { rng: random.new(1) }, rng = random.new(2)
  var recalled = factory.runs(size)
  for _ in 0..size / 100 { recalled.push(copy recalled[rng.below(size)]) }
  later = factory.runs(size / 10)
  owners = factory.owners(size, recalled, later)

  var filter = Filter.of([]), checking = 0s, listing = 0s, adding = 0s
  listed = recalled.map(serial => serial[..])
  building = time(size, () => {
    filter = Filter.of(listed)
    filter.size
  })

  for lot, serials in later.chunks(later.size / lot_count).list() {
    turns = List.filled_by((size / 10).ceil_div(turn), done => {
      count = min(turn, size / 10 - done * turn)
      (owners.ask(count, lot, edit rng), owners.ask(count, lot, edit rng))
    })

    for (singly, in_lists) in turns {
      checking += time(singly.recalls, () => {
        singly.serials.count(serial => filter.check(serial) == :recalled)
      })

      listing += time(in_lists.recalls, () => {
        var recalls = 0
        for list in in_lists.serials.chunks(list_size) {
          recalls += filter.check_all(list).count(answer => answer == :recalled)
        }

        recalls
      })
    }

    adding += time(serials.size, () => serials.count(serial => filter.add(serial)))
  }

  total = building + checking + listing + adding
  Console.print("{filter.counts}, in {filter.memory_bytes()} bytes")
  Log.line(
    "ms: Filter.of {building.ms()}, check {checking.ms()}, check_all {listing.ms()}, add {adding.ms()}, all {total.ms()}"
  )
}
