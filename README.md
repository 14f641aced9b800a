# recall_filter
Says whether a serial number has been recalled, and seldom reads the slow master list to do it. It keeps about two bytes in memory for each recalled number, which is enough to call almost every other number safe at once. About one innocent number in 2,000 matches a fingerprint by chance. When the master list shows that up, the slot switches to another fingerprint, so an anxious owner's next call needs no slow read.

The master list is simulated: the package keeps it in memory too, and counts each read of it.

## Using it
Add the package with `stet add PATH/TO/THIS/FOLDER hotline/recall_filter`, and then:

```stet
import hotline/recall_filter { Filter }

fn main() {
  var filter = Filter.of(["KT-1001", "KT-1002"])
  _ = filter.add("KT-1003")
  for serial in ["KT-1003", "KT-2000"] { Console.print("{serial} is {filter.check(serial)}") }
  Console.print("{filter.counts.slow_reads} slow read, {filter.counts.reads_avoided} avoided")
}
```
```text
KT-1003 is recalled
KT-2000 is safe
1 slow read, 1 avoided
```

**Numbers are compared byte for byte,** so put them all in one spelling first. `kt-1003` would be called safe.

| Call | What it does |
|-|-|
| `Filter.of(recalled, seed = 0)` | Makes a filter. Repeats count once. The seed changes which numbers raise false alarms, but no answer. |
| `check(serial)` | Returns `:recalled` or `:safe`, and learns from any false alarm. |
| `check_all(serials)` | The same for a list, and faster on a large filter. |
| `add(serial)` | Recalls another number. Returns false if it was recalled already. |
| `counts` | Has `questions`, `slow_reads`, `reads_avoided`, `false_alarms` and `adaptations`, and `upkeep_reads` for the reads that `add` made. |
| `size`, `memory_bytes()` | How many numbers are recalled, and the memory that their slots take, without the master list. |

demo/main.stet plays three days of a hotline. Build and run it with `stet build demo/main.stet -o tmp/demo && tmp/demo`.

## How it works
It's an adaptive cuckoo filter. A number has two home buckets of four slots, and four fingerprints. A slot is 16 bits: one fingerprint of 14, and 2 that select which one it is. The master list has the whole number for each slot.

A new filter takes 2.11 bytes for each number, and one that has grown takes up to 2.4, plus a few bytes in all. To grow, `add` reads the whole master list and rebuilds the table, which forgets what the slots had learned. That averages about 14 slow reads for each number added, so give `Filter.of` as many as you can.

A slot remembers only its selector. So a later false alarm can bring back a fingerprint that matches an earlier mistaken number, which then costs one more read. With a million recalls and a million callers, the first round of calls made 457 slow reads and the next six made none. With hundreds of callers for each recall, the slots take longer to settle, and a few may never settle, since each of their four choices matches some caller.

These times are from bench/main.stet, on one core of a shared 2.7 GHz Xeon, where they vary by up to 2x. A slow read takes no time in them.

| Recalled numbers | `check`, safe | `check_all`, safe | `check`, recalled | `Filter.of`, each | `add` |
|-:|-:|-:|-:|-:|-:|
| 10,000 | 10 ns | 14 ns | 120 ns | 60 ns | 0.5 µs |
| 1,000,000 | 17 ns | 13 ns | 230 ns | 140 ns | 2 µs |
| 10,000,000 | 110 ns | 55 ns | 370 ns | 460 ns | 4 µs |

## What's proved
These hold for every call of `check` that returns.
- If each number on the master list has its fingerprint in place, none of them is called safe, and they're all still in place afterward, whatever has adapted. That `Filter.of` and `add` put them in place is only tested.
- A recall is announced only if the master list has that number, and was read during the call.
- After a safe answer, no slot matches that number any more, unless all four of the slot's choices would. A question that matches no slot makes no slow read.
- `questions` goes up by one, `slow_reads` by the reads that the master list counted, and `reads_avoided` by one exactly when there were none.

## What's only tested
- `Filter.of` and `add` lose no number and invent none. Generated runs of adds and questions are compared with a plain list.
- `check_all` does what `check` would.
- The memory for each number, the rate of false alarms, and the other three counts.
- Nothing panics and every rebuild ends. Indexes and sums that aren't proved are checked at run time.
