# Reviews

## 2027-01-08, at 9463084 (remembered recalls)
I found no wrong answer, lost recall, panic or runaway time. There's one minor bug, in what the documents promise about upkeep reads.

### Bugs
1. **Minor: a withdrawal can cost more reads when its number is remembered, and more than README.md allows.**
   - Input: `Filter.of(["KT-A", "KT-7335"], remember: 1)`. Check `KT-7335`, add `LOT-0` and `LOT-1`, check `KT-7335` again, and withdraw it.
   - Right answer: the withdrawal adds 2 to `upkeep_reads`, as it does with `remember: 0`. NOTES.md says that withdrawals "cost the same reads whatever is remembered", and README.md that one "costs one read, and one more if another number moves into its slot".
   - What it did: it added 4. Every answer was right. Total upkeep also depended on the limit in 6 of 1,200 random runs, by 1 to 6 reads in 17,000 or more. The ticket forbids a remembered question to change a slot, so the two sentences may be what's wrong.

### Known gaps, for the owner to decide
README.md names each of these, and each did as it says.
- **Another spelling of a recalled number is called safe.** With `KT-1003` recalled, `kt-1003` is safe, and so is `KT-1003` with a trailing space, a trailing carriage return or a non-breaking hyphen. This is the one gap that could hurt an owner: a list read with stray spaces would have its recalls called safe, with no warning. Should the package put numbers in one spelling, or refuse odd ones?
- **The default seed is public, so a caller can make up a number that always costs a read.** With KT-0 to KT-9999 recalled, asking 1,000 times about `KT-0000000046134HE2Ox7b` made 1,000 slow reads and no adaptation. Finding it took 4,614 tries. Remembering doesn't help, since it's innocent.
- **A short list with many callers never settles.** With KT-0 to KT-199 recalled and no plan, a million innocent callers made 415 slow reads in the first round, and 395 in the thirtieth.
- **Growing by 1% rebuilds a filter that has no plan, and it forgets what its slots learned.** A list of 100,000 rebuilt at 101,054. A crowd that had settled at 0 slow reads a round then made 411.
- **A limit just below the number of owners who call in turn saves nothing,** as the ticket's case 4 requires.

README.md doesn't name this one: withdrawing remembered numbers gives little of their memory back to the system. After a million were remembered (124 MB) and all withdrawn, the process was still 125 MB larger than before. Nothing promises otherwise.

### What I tried
All of it was through callers that aren't committed.
- The ticket's five cases, and README.md's three examples in a project that used `stet add`.
- 1,200 random runs of adds, withdrawals, bulletins and 22 million questions, against a Set and a plain list of remembered numbers. They had limits from 0 to 2^56, plans, colliding hashes, and empty, long and non-ASCII numbers. Answers, sizes, refusals, the order of forgetting and the memory bound all agreed, and lists gave the counts that single questions did.
- 17 styles of serial number, on lists of 20,000 and a million. Each had about one false alarm in 2,000, settled by the third round, and gave its table's memory back when withdrawn.
- The starting memory bound, for lists of 0 to 299 under 1,500 seeds, with and without a plan.
- Large inputs: 134 million recalls (built in under 4 s), 10 million copies of one number, a number of 50 MB, and 5 million remembered. Remembered numbers took no more memory than README.md says, and it stayed level at the limit.
- Callers that don't remember, before and after the ticket. The counts were the same, and so were the times, within this machine's noise. A filter still works as a constant, in `Frozen`, from a parallel loop and with `==`.
