# Details
[README.md](README.md) has the essentials, and says what's proved and what's only tested. This page has the rarer cases, the measurements and the design.

## Bulletins
```stet
import hotline/recall_filter { Filter }

fn main() {
  var filter = Filter.of(["KT-1001", "KT-1002"], planned: 20_000)
  report = filter.apply_bulletin(["KT-1003", "KT-1004"], ["KT-1001", "KT-101"]) catch refusal {
    Console.print("Nothing changed, since {refusal.serial} is in both lists")
    return
  }

  Console.print("{report.newly_recalled} newly recalled, {report.withdrawn} withdrawn")
  for serial in report.not_recalled { Console.print("{serial} wasn't recalled") }
}
```
```text
2 newly recalled, 1 withdrawn
KT-101 wasn't recalled
```

Repeats within a list count once. `not_recalled` is in order of first appearance, and is worth showing, since those are often typing mistakes. If any number is in both lists, the call fails with `InBothLists`, which names the first such number in `recalls`, and not even a count changes.

A bulletin rebuilds the filter at most once, and its withdrawals make room for its recalls. Recalling a million numbers on top of a million costs 1.0 million upkeep reads, against 14.8 million one at a time.

## What adds and withdrawals cost
With no plan, a new filter takes 2.11 bytes for each number, and one that has grown takes up to 2.4, plus a few bytes in all. To grow, `add` reads the whole master list and rebuilds the table, which forgets what the slots had learned. A new filter does that once it has grown by just 1%, and then after each further eighth or so. In the long run that averages about 15 slow reads for each number added, so give `Filter.of` as many as you can, plan for the rest, or add them by bulletin.

A plan takes up to 2.4 bytes for each number planned for, plus 64. When the table would take over 3 bytes for each number recalled or planned for, whichever is more, plus 64, it's rebuilt at 2.4. So after a rebuild, the list can grow by about an eighth or shrink by a fifth before the next.

A withdrawal usually costs one read, and one more if another number moves into its slot. Two things can make it cost more:
- **Another number's slot may match it too,** by the same chance as a false alarm. Each such slot costs up to two more reads, one in finding the number and one in making sure that it's gone. An earlier question may have adapted that slot, but one that was answered from the remembered numbers adapts none. So a withdrawal that costs 2 with nothing remembered can cost 4 with `remember`.
- **It may shrink the table,** and that rebuild reads the whole master list. Withdrawing a whole list one at a time averages about 5 reads a number.

## Planning room
While the size stays within `planned`, no call rebuilds the filter, unless by rare bad luck a number can't be placed. For a bulletin, the sizes before and after it are what count. In trials that kept a plan full, bad luck struck at most once in 250,000 adds, and never with a plan of 150 or more. The plan isn't a limit, and it lasts through rebuilds.

## Short lists with many callers
A slot keeps only its selector, and not the numbers that it was mistaken for. So a later false alarm can bring back a fingerprint that matches an earlier mistaken number, which then costs one more read. With a million recalls and a million callers, the first round of calls made 457 slow reads and the next six made none. But a slot never settles if each of its four choices matches some caller, so **with thousands of callers for each recall, adapting saves little or nothing** unless you plan more room. Here, with no plan, a million innocent callers each ask once a round:

| Recalled numbers | Slow reads in the first round | In the thirtieth |
|-:|-:|-:|
| 10,000 | 432 | 0 |
| 1,000 | 467 | 32 |
| 500 | 431 | 138 |
| 200 | 462 | 462 |

**Planning more room than the list needs is the cure.** Here KT-0 to KT-199 are recalled, and the next million numbers each ask once a round:

| Planned | Bytes | Slow reads in the first round | In the fifth | In the thirtieth |
|-:|-:|-:|-:|-:|
| none | 424 | 415 | 400 | 395 |
| 1,000 | 2,408 | 78 | 0 | 0 |
| 5,000 | 11,880 | 11 | 0 | 0 |
| 20,000 | 47,408 | 1 | 0 | 0 |

With the same crowd, lists of 500 and of 1,000 settled with a plan of 2,000, but not with one of 1,000.

## Remembering recalls
By default, each question about a recalled number costs a slow read. With `remember`, asking again is free:

```stet
import hotline/recall_filter { Filter }

fn main() {
  var filter = Filter.of(["KT-1001", "KT-1002"], remember: 5000)
  for _ in 0..3 { Console.print("KT-1001 is {filter.check("KT-1001")}") }
  _ = filter.withdraw("KT-1001")
  Console.print("After its repair, it's {filter.check("KT-1001")}")
  Console.print("{filter.counts.slow_reads} slow read, {filter.counts.reads_avoided} avoided")
}
```
```text
KT-1001 is recalled
KT-1001 is recalled
KT-1001 is recalled
After its repair, it's safe
1 slow read, 3 avoided
```

A number is remembered when a question about it is answered "recalled", and not when it's listed or added. Asking again counts as a question and a read avoided, and changes no other count and no slot. When one more would go past the limit, the number that was last asked about longest ago is forgotten. A withdrawal forgets its number at once, alone or by bulletin. A rebuild forgets none.

**Each remembered number takes about 130 bytes, plus twice its length.** A million numbers of 12 bytes took 155 MB, and a million of 40 bytes took 220 MB. That memory is outside `memory_bytes()` and its bounds. It's taken only as numbers are remembered, so a generous limit costs nothing in itself, and it stays level once the limit is reached.

**Withdrawing remembered numbers gives little of that back.** About 115 bytes are kept for each of the most that were ever remembered at once, until the filter itself is dropped. Numbers that are remembered later reuse that room. Only a number's own text is freed, and the allocator may take a few seconds to hand it back. When those million numbers of 12 bytes were all withdrawn, the process was no smaller at first, and 33 MB smaller after three seconds. So set the limit by the memory that you can spare for good.

Allow for all of the owners who ring back. If 1,000 of them call in turn, a limit of 999 saves no read at all.

## Repeats in the starting list
Repeats take memory while `Filter.of` runs. Once it returns, the filter and its master list hold at most about twice what they would with each number given once. A million numbers of 17 bytes left the process 39 MB larger, whether they were given once, ten times or thirty. That was three seconds after the call, since the allocator takes a moment to hand freed memory back. There's one exception: in a list that goes round tens of thousands of runs in turn, repeats can stop the runs from being shared, and each number then takes what one that shares nothing does.

## Made-up numbers
The hash isn't cryptographic. Someone who knows the seed can make up an innocent number that costs a slow read every time, or recalls that crowd together until one can't be placed. The answers stay right. **If numbers come from someone you don't trust, pass a random seed.**

When a number can't be placed, the filter moves to a hash that's chosen by the SHA-256 of the whole list. So recalls that are made up from the seed alone cost a few rebuilds at most, and usually one, however many there are. Such a rebuild takes about 0.25 s on a list of a million.

Someone who also knows the whole list and the calls that made it can work out each new hash. That includes someone who supplied every number. They can still do this:
- **To a start:** make it throw away its first try, which takes a million from 0.04 s to 0.25 s. Their own numbers change the hash that comes next, so only luck can spoil that one too.
- **To adds:** bring about a rebuild for every five or so, without end, even within a plan. Each reads the whole master list, and forgets what the slots had learned.
- **To bulletins:** make every one of them rebuild, though still only once. So take numbers that you don't trust in a few large bulletins, and not one at a time.

## Speed
These times are from a shared Xeon with four cores, where they vary by up to 2x. A slow read takes no time in them. `Filter.of`, `check_all` and a rebuild use idle cores on large inputs, and the answers and counts are the same on any number of cores.

bench/season.stet plays a heavy season in about 2.9 s, or 3.1 s on one core. The filter and its master list take about 80 MB at their peak.

| The season's calls | Time |
|-|-:|
| `Filter.of`, with 5 million numbers | 0.13 s |
| `check`, 25 million times | 1.7 s |
| `check_all`, on 25,000 lists of 1,000 | 0.7 s, or 0.35 s if the lists follow one another |
| `add`, 500,000 times | 0.35 s |

A single question mostly waits for memory, for the caller's text and then for the table, so ask in lists where you can. These are from bench/main.stet, whose questions are in order in memory:

| Recalled numbers | `check`, safe | `check_all`, safe | `check`, recalled | `Filter.of`, each | `add` |
|-:|-:|-:|-:|-:|-:|
| 10,000 | 14 ns | 7 ns | 55 ns | 70 ns | 0.4 µs |
| 1,000,000 | 18 ns | 7 ns | 170 ns | 30 ns | 0.5 µs |
| 10,000,000 | 60 ns | 7 ns | 260 ns | 20 ns | 0.8 µs |

On lists of 1 to 10 million, `withdraw` takes about 0.2 µs. Where the table has room, a bulletin takes 0.1 to 0.7 µs for each number in it. In a nearly full table, each recall has to search for room, and a new filter with no plan is nearly full. **A plan is the cure.** Here bench/main.stet recalls 1% more by bulletin, on a new filter:

| Recalled numbers | Planned | Time for each recall | Upkeep reads for each |
|-:|-:|-:|-:|
| 1,000,000 | none | 3 µs | 26 |
| 1,000,000 | 1,100,000 | 0.4 µs | 0.2 |
| 10,000,000 | none | 4.6 µs | 25 |
| 10,000,000 | 11,000,000 | 0.5 µs | 0.2 |

Remembering does about the same work for a question whatever the limit, but a million numbers don't fit in the processor's cache. These are from bench/main.stet too, with 2 million recalled:

| Remembered numbers | `check`, remembered | `check`, recalled but not remembered |
|-:|-:|-:|
| 10 | 40 ns | 0.5 µs |
| 1,000 | 60 ns | 0.5 µs |
| 1,000,000 | 500 ns | 1.1 µs |

## How it works
It's an adaptive cuckoo filter. A number has two home buckets of four slots, and four fingerprints. A slot is 16 bits: one fingerprint of 14, and 2 that select which one it is. The master list has the whole number for each slot.

- Few slots ever adapt, so a question starts with a glance that looks only for its first fingerprint, or for a slot that has adapted (src/fingerprints.stet).
- A number's homes are both in one segment of the table, so each segment is built by one core, within its cache (src/numbers.stet, src/layout.stet).
- `check_all` screens its list in batches that wait for memory together, and then reads for the few that matched, in order (src/screening.stet).
- Remembered numbers are kept whole, in std's LRU cache (src/remembered.stet). A question looks there only once it has matched a slot, so almost no safe one does.
- The simulated master list packs a number into 8 bytes: its last three, and a reference to the rest, which a run of numbers shares (src/stems.stet). A number that shares nothing takes its own size and 6 bytes more. The references reach a terabyte. Planned room takes 8 bytes a slot there too. The list frees what repeats and withdrawn numbers left behind once that may be half of its memory, which changes no slot and counts as no read.

recall_filter.stet has the public calls and their claims. The rest of that module is in src/filter/, where questions.stet answers questions, upkeep.stet changes the list and terms.stet defines the claims' terms. src/sizing.stet decides how large a table should be, and src/building.stet makes one.
