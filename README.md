# recall_filter
This package tells a recall hotline whether a serial number has been recalled, and seldom reads the slow master list to do it. It keeps a short fingerprint of each recalled number in a slot of two bytes, which is enough to call almost every other number safe at once.

About one innocent number in 2,000 matches a fingerprint by chance. When the master list shows up such a false alarm, the slot switches to another fingerprint, so an anxious owner's next call needs no slow read. The master list is simulated: the package keeps it in memory too, and counts each read of it.

## Using it
Add the package with `stet add PATH/TO/THIS/FOLDER hotline/recall_filter`. Then make a filter of the recalled numbers, and ask it about each caller's:

```stet
import hotline/recall_filter { Filter }

fn main() {
  var filter = Filter.of(["KT-1001", "KT-1002"])
  _ = filter.add("KT-1003")
  for serial in ["KT-1003", "KT-2000"] { Console.print("{serial} is {filter.check(serial)}") }
  Console.print("{filter.counts.slow_reads} slow read, {filter.counts.reads_avoided} avoided")
}
```
```text
KT-1003 is recalled
KT-2000 is safe
1 slow read, 1 avoided
```

**Numbers are compared byte for byte,** so put them all in one spelling first, with no stray spaces or line endings. Here `kt-1003` would be called safe, and withdrawing it would leave `KT-1003` recalled.

| Call | What it does |
|-|-|
| `Filter.of(recalled, seed = 0, planned = 0, remember = 0)` | Makes a filter, in which repeats count once. The seed changes which numbers raise false alarms, but no answer. `planned` is how many recalls to keep room for, and `remember` is how many confirmed ones to remember. |
| `check(serial)` | Returns `:recalled` or `:safe`, and learns from any false alarm. |
| `check_all(serials)` | Does the same for a list, and is faster on a long one. |
| `add(serial)` | Recalls another number. It returns false if the number was recalled already. |
| `withdraw(serial)` | Makes a number safe until it's recalled again. It returns false if the number wasn't recalled. |
| `apply_bulletin(recalls, withdrawals)` | Recalls one list and withdraws another, whole or not at all, and reports what it did. If a number is in both lists, it fails with `InBothLists`. |
| `counts` | Has `questions`, `slow_reads`, `reads_avoided`, `false_alarms` and `adaptations`. A read is avoided when a question makes none. The reads of adds, withdrawals and bulletins are in `upkeep_reads`. |
| `size`, `memory_bytes()` | Say how many numbers are recalled, and how much memory their slots take. That leaves out the master list and the remembered numbers. |

[DETAILS.md](DETAILS.md) has examples of bulletins and of remembering, the measurements, and how the filter works. To watch three days of a hotline, run `stet build demo/main.stet -o tmp/demo && tmp/demo`.

## What it costs, and what to watch for
- **Give `Filter.of` as many recalls as you can, and plan for the rest or add them by bulletin.** When the table is too full or too empty, the filter rebuilds it, which reads the whole master list and forgets what the slots had learned. With no plan, that happens once a new filter has grown by just 1%, and adds average about 15 slow reads each. A bulletin rebuilds at most once. Within a plan, only rare bad luck brings a rebuild.
- **A withdrawal usually costs one or two reads.** It costs more if another number's slot matches it too, or if it shrinks the table. Withdrawing a whole list one at a time averages about 5 reads a number.
- **If a short list has many callers, plan more room than it needs.** Otherwise, with thousands of callers for each recall, the false alarms never settle, and adapting saves little or nothing.
- **Each question about a recalled number costs a slow read, unless you pass `remember`.** A number is then remembered when a question about it is answered "recalled", until it's withdrawn or pushed out by those that were asked about more recently. Allow for all of the owners who ring back, since if 1,000 call in turn, a limit of 999 saves no read.
- **Set `remember` by the memory that you can spare for good.** Each remembered number takes about 130 bytes, plus twice its length, and withdrawing it gives little of that back.
- **The slots take at most 2.4 bytes for each number at the start, and 3 after any call,** plus 64 in all. If the plan is larger than the list, count the numbers planned for.
- **Repeats in the starting list take memory while `Filter.of` runs.** After that, the filter and its master list hold at most about twice what they would with each number given once. The exception is a list that goes round tens of thousands of runs of consecutive numbers in turn. Even there, no number takes more than one that shares nothing with the others.
- **If numbers come from someone you don't trust, pass a random seed,** and take their recalls in a few large bulletins. Someone who knows the seed can make up numbers that cost slow reads or force rebuilds, though the answers stay right.

## What's proved
These hold for any numbers, seed, plan and limit on remembering, after any run of calls. The claims are in recall_filter.stet, and proved.stet restates the main ones as a caller sees them.
- **A number is called recalled exactly when it was given to `Filter.of`, added or recalled by a bulletin, and hasn't been withdrawn since.** That's so for `check` and `check_all`, whatever has adapted, moved, been remembered or been rebuilt. `add` returns true, and `size` goes up by one, exactly when the number is new. Adding a repeat changes no slot.
- **A withdrawal or a bulletin never changes the answer for a number that it doesn't name.** `withdraw` returns true, and `size` goes down by one, exactly when the number was recalled. Otherwise it changes no slot.
- **A bulletin takes effect whole, or not at all.** It's refused exactly when a number is in both lists. The refusal names the first such number in `recalls`, and changes nothing. Otherwise its report is exact, `size` changes by what it reports, and it rebuilds at most once.
- **A recall is announced only after a read of the master list** during that call, unless the number is remembered. A number becomes remembered only when a question about it is answered "recalled", and a withdrawal forgets it.
- **Asking again about a remembered number makes no slow read,** and changes no slot and no count but `questions` and `reads_avoided`. With a limit above 0, each "recalled" answer leaves its number remembered. With a limit of 0, each one costs a read.
- **The filter never remembers more numbers than the caller allowed.** It forgets a number only when that number is withdrawn, or to make room for another at the limit. So what's remembered lasts through adds and rebuilds. That making room forgets just one number, the one last asked about longest ago, is only tested.
- **When a question raises a false alarm, the slot takes a fingerprint that rejects the number,** unless none of its four does. With that exception, asking again right away about an innocent number costs no slow read. A question changes only slots that matched it.
- **`check`'s counts are exact.** `questions` goes up by one, `slow_reads` by the master list's reads, `reads_avoided` by one if there were none, `false_alarms` by those reads less the one that confirmed a recall, and `adaptations` by the number of slots that changed. A question that matches no slot makes no read.
- **The reads of adds, withdrawals and bulletins all go to `upkeep_reads`,** and they change no other count. A rebuild counts a read for each number on the master list. A new filter's counts are zero.
- **`check_all` does just what `check` would** for each number in turn: the same answers, counts, adaptations and remembered numbers. It returns whenever those calls would.

The proofs have these limits:
- They're about calls that return. Indexes and sums that aren't proved are checked at run time, and so is the rule that a slot with a fingerprint has a number on the master list. Any of those would panic, and not give a wrong answer.
- They assume Stet's standard library, and that a parallel loop gives the result that a plain one would.
- A read is what src/master_list.stet counts as one. Its records are private, and each method that hands one out is proved to count it, but a new method would need its own claim. Prefetching isn't counted, and nor is freeing the memory of repeats and withdrawn numbers.
- The claims on adapting take a number's four fingerprints, and what matches them, from src/fingerprints.stet. They'd still hold if the four were poor choices.
- Adapting isn't proved in one rare case: a question about a recalled number that also matches another number's slot, which has no fingerprint that rejects it.

## What's only tested
- Nothing panics, and every build and rebuild ends.
- `Filter.of` finds every repeat, so that `size` starts as the count of different numbers. That it drops nothing but repeats is proved.
- The memory stays within its bounds, and about one innocent number in 2,000 raises a false alarm.
- Adds, withdrawals and bulletins make few reads, and seldom rebuild. The proofs count those reads, but put no limit on them.
- Recalls that are made up from the seed cost few rebuilds. test/crafted.stet tries 900 on a list of a million, and a generated test forges them for any seed. That nobody can steer the next hash rests on SHA-256, and isn't tested.
- Nothing rebuilds within a plan, and a plan lasts through rebuilds.
- Repeats and withdrawn numbers don't pile up in the master list's memory. That freeing them changes no answer is proved.
- The hash spreads numbers evenly, and a slot nearly always has a fingerprint that rejects a mistaken number.
- A slot tries its four fingerprints in turn.
- Learning lasts beyond the next question: a crowd of repeat callers stops costing reads, and an add, a withdrawal or a bulletin that doesn't rebuild keeps what the slots have learned.
- Real threads change nothing. test/cores.stet plays one season on all of the machine's cores, and then on at most three, two and one, and compares the answers, counts, size and memory. test/against_a_set.stet compares filters of several segments with a plain Set.

Generated runs of adds, withdrawals, bulletins and questions are also compared with a plain list, which keeps its own tally of the counts and its own list of remembered numbers. The tests are in tests/, and the scripts in test/ check costs on lists of a real size. The time and memory that remembering takes were only measured.
