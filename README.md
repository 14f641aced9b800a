# recall_filter
Says whether a serial number has been recalled, and seldom reads the slow master list to do it. It keeps about two bytes in memory for each recalled number, which is enough to call almost every other number safe at once. About one innocent number in 2,000 matches a fingerprint by chance. When the master list shows that up, the slot switches to another fingerprint, so an anxious owner's next call needs no slow read.

The master list is simulated: the package keeps it in memory too, and counts each read of it.

## Using it
Add the package with `stet add PATH/TO/THIS/FOLDER hotline/recall_filter`, and then:

```stet
import hotline/recall_filter { Filter }

fn main() {
  var filter = Filter.of(["KT-1001", "KT-1002"])
  _ = filter.add("KT-1003")
  for serial in ["KT-1003", "KT-2000"] { Console.print("{serial} is {filter.check(serial)}") }
  Console.print("{filter.counts.slow_reads} slow read, {filter.counts.reads_avoided} avoided")
}
```
```text
KT-1003 is recalled
KT-2000 is safe
1 slow read, 1 avoided
```

**Numbers are compared byte for byte,** so put them all in one spelling first. `kt-1003` would be called safe.

| Call | What it does |
|-|-|
| `Filter.of(recalled, seed = 0)` | Makes a filter. Repeats count once. The seed changes which numbers raise false alarms, but no answer. |
| `check(serial)` | Returns `:recalled` or `:safe`, and learns from any false alarm. |
| `check_all(serials)` | The same for a list, and faster on a long one. |
| `add(serial)` | Recalls another number. Returns false if it was recalled already. |
| `counts` | Has `questions`, `slow_reads`, `reads_avoided`, `false_alarms` and `adaptations`, and `upkeep_reads` for the reads that `add` made. |
| `size`, `memory_bytes()` | How many numbers are recalled, and the memory that their slots take, without the master list. |

`Filter.of`, `check_all` and a rebuild use idle cores on large inputs. The answers and counts are the same on any number of cores, which test/cores.stet checks.

demo/main.stet plays three days of a hotline. Build and run it with `stet build demo/main.stet -o tmp/demo && tmp/demo`.

## How it works
It's an adaptive cuckoo filter. A number has two home buckets of four slots, and four fingerprints. A slot is 16 bits: one fingerprint of 14, and 2 that select which one it is. The master list has the whole number for each slot.

- Few slots ever adapt, so a question starts with a glance that looks only for its first fingerprint, or for a slot that has adapted (src/fingerprints.stet).
- A number's homes are both in one segment of the table, so each segment is built by one core, within its cache (src/numbers.stet, src/layout.stet).
- `check_all` screens its list in batches that wait for memory together, and then reads for the few that matched, in order (src/screening.stet).
- The simulated master list packs a number into 8 bytes: its last three, and a reference to the rest, which a run of numbers shares (src/stems.stet). A number that shares nothing takes its own size and 6 bytes more. The references reach a terabyte.

A new filter takes 2.11 bytes for each number, and one that has grown takes up to 2.4, plus a few bytes in all. To grow, `add` reads the whole master list and rebuilds the table, which forgets what the slots had learned. A new filter does that once it has grown by just 1%, and then after each further eighth or so. In the long run that averages about 15 slow reads for each number added, so give `Filter.of` as many as you can.

A slot remembers only its selector. So a later false alarm can bring back a fingerprint that matches an earlier mistaken number, which then costs one more read. With a million recalls and a million callers, the first round of calls made 457 slow reads and the next six made none. But a slot never settles if each of its four choices matches some caller, so **with thousands of callers for each recall, adapting saves little or nothing.** Here a million innocent callers each ask once a round:

| Recalled numbers | Slow reads in the first round | In the thirtieth |
|-:|-:|-:|
| 10,000 | 432 | 0 |
| 1,000 | 467 | 32 |
| 500 | 431 | 138 |
| 200 | 462 | 462 |

The hash isn't cryptographic. Someone who knows the seed can make up an innocent number that costs a slow read every time, or a list of recalls that builds slowly and takes more memory. The answers stay right. If numbers come from someone you don't trust, pass a random seed.

## Speed
These times are from a shared Xeon with four cores, where they vary by up to 2x. A slow read takes no time in them.

bench/season.stet plays a heavy season in about 2.9 s, or 3.1 s on one core. The filter and its master list take about 80 MB at their peak.

| The season's calls | Time |
|-|-:|
| `Filter.of`, with 5 million numbers | 0.13 s |
| `check`, 25 million times | 1.7 s |
| `check_all`, on 25,000 lists of 1,000 | 0.7 s, or 0.35 s if the lists follow one another |
| `add`, 500,000 times | 0.35 s |

A single question mostly waits for memory, for the caller's text and then for the table, so ask in lists where you can. These are from bench/main.stet, whose questions are in order in memory:

| Recalled numbers | `check`, safe | `check_all`, safe | `check`, recalled | `Filter.of`, each | `add` |
|-:|-:|-:|-:|-:|-:|
| 10,000 | 14 ns | 7 ns | 55 ns | 70 ns | 0.4 µs |
| 1,000,000 | 18 ns | 7 ns | 170 ns | 30 ns | 0.5 µs |
| 10,000,000 | 60 ns | 7 ns | 260 ns | 20 ns | 0.8 µs |

## What's proved
These hold for any numbers, any seed and any run of calls. proved.stet states the first, and the one on asking again, as a caller sees them.
- **A number is called recalled exactly when it was given to `Filter.of` or `add`.** That's so for `check` and `check_all`, whatever has adapted, moved or been rebuilt. `add` returns true, and `size` goes up by one, exactly when the number is new. Adding a repeat changes no slot.
- **A recall is announced only after a read of the master list** during that call.
- **Each false alarm changes its slot to a fingerprint that rejects the number,** unless none of the slot's four does. Only slots that matched are changed. So with that exception, asking again right away about an innocent number costs no slow read.
- **`check`'s counts are exact.** `questions` goes up by one, `slow_reads` by the master list's reads, `reads_avoided` by one if there were none, `false_alarms` by those reads less one for a recall, and `adaptations` by the number of slots that changed. A question that matches no slot makes no read.
- **`add`'s reads all go to `upkeep_reads`,** and it changes no other count. A rebuild makes at least one for each record on the master list. A new filter's counts are zero.
- **`check_all` does just what `check` would** for each number in turn: the same answers, counts and adaptations. It returns whenever those calls would.

### Where the proofs stop
- They're about calls that return. Indexes and sums that aren't proved are checked at run time, and so is the rule that a slot with a fingerprint has a record. Any of those would panic, and not give a wrong answer.
- They assume Stet's standard library, and that a parallel loop gives the result that a plain one would.
- A read is what src/master_list.stet counts as one. Its records are private, and each method that hands one out is proved to count it, but a new method would need its own claim. Prefetching isn't counted.
- The claims on adapting take a number's four fingerprints, and what matches them, from src/fingerprints.stet. They'd still hold if the four were poor choices.
- If a question about a recalled number meets a slot that can't reject it, it isn't proved that its other false alarms adapt.

## What's only tested
- Nothing panics, and every build and rebuild ends.
- `Filter.of` finds every repeat, so that `size` starts as the count of different numbers. That it drops nothing but repeats is proved.
- The memory for each number, the rate of false alarms, and that `add` seldom rebuilds.
- The hash spreads numbers evenly, and a slot nearly always has a fingerprint that rejects a mistaken number.
- The order in which a slot tries its selectors.
- Learning lasts beyond the next question: a crowd of repeat callers stops costing reads, and an `add` that doesn't rebuild keeps what the slots have learned.
- Real threads change nothing. test/cores.stet plays one season on all of the machine's cores, and then on at most three, two and one, and compares the answers, counts, size and memory. test/season.stet compares filters of several segments with a plain Set.

Generated runs of adds and questions are also compared with a plain list, which keeps its own tally of the counts.
