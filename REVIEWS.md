# Reviews

## 2027-01-08, at 9463084 (remembered recalls)
I found no wrong answer, lost recall, panic or runaway time. There's one minor bug, in what the documents promise about upkeep reads.

### Bugs
1. **Minor: a withdrawal can cost more reads when its number is remembered, and more than README.md allows.**
   - Input: `Filter.of(["KT-A", "KT-7335"], remember: 1)`. Check `KT-7335`, add `LOT-0` and `LOT-1`, check `KT-7335` again, and withdraw it.
   - Right answer: the withdrawal adds 2 to `upkeep_reads`, as it does with `remember: 0`. NOTES.md says that withdrawals "cost the same reads whatever is remembered", and README.md that one "costs one read, and one more if another number moves into its slot".
   - What it did: it added 4. Every answer was right. Total upkeep also depended on the limit in 6 of 1,200 random runs, by 1 to 6 reads in 17,000 or more. The ticket forbids a remembered question to change a slot, so the two sentences may be what's wrong.

### Known gaps, for the owner to decide
README.md names each of these, and each did as it says.
- **Another spelling of a recalled number is called safe.** With `KT-1003` recalled, `kt-1003` is safe, and so is `KT-1003` with a trailing space, a trailing carriage return or a non-breaking hyphen. This is the one gap that could hurt an owner: a list read with stray spaces would have its recalls called safe, with no warning. Should the package put numbers in one spelling, or refuse odd ones?
- **The default seed is public, so a caller can make up a number that always costs a read.** With KT-0 to KT-9999 recalled, asking 1,000 times about `KT-0000000046134HE2Ox7b` made 1,000 slow reads and no adaptation. Finding it took 4,614 tries. Remembering doesn't help, since it's innocent.
- **A short list with many callers never settles.** With KT-0 to KT-199 recalled and no plan, a million innocent callers made 415 slow reads in the first round, and 395 in the thirtieth.
- **Growing by 1% rebuilds a filter that has no plan, and it forgets what its slots learned.** A list of 100,000 rebuilt at 101,054. A crowd that had settled at 0 slow reads a round then made 411.
- **A limit just below the number of owners who call in turn saves nothing,** as the ticket's case 4 requires.

README.md doesn't name this one: withdrawing remembered numbers gives little of their memory back to the system. After a million were remembered (124 MB) and all withdrawn, the process was still 125 MB larger than before. Nothing promises otherwise.

### What I tried
All of it was through callers that aren't committed.
- The ticket's five cases, and README.md's three examples in a project that used `stet add`.
- 1,200 random runs of adds, withdrawals, bulletins and 22 million questions, against a Set and a plain list of remembered numbers. They had limits from 0 to 2^56, plans, colliding hashes, and empty, long and non-ASCII numbers. Answers, sizes, refusals, the order of forgetting and the memory bound all agreed, and lists gave the counts that single questions did.
- 17 styles of serial number, on lists of 20,000 and a million. Each had about one false alarm in 2,000, settled by the third round, and gave its table's memory back when withdrawn.
- The starting memory bound, for lists of 0 to 299 under 1,500 seeds, with and without a plan.
- Large inputs: 134 million recalls (built in under 4 s), 10 million copies of one number, a number of 50 MB, and 5 million remembered. Remembered numbers took no more memory than README.md says, and it stayed level at the limit.
- Callers that don't remember, before and after the ticket. The counts were the same, and so were the times, within this machine's noise. A filter still works as a constant, in `Frozen`, from a parallel loop and with `==`.

## 2027-01-08, at 513fc39 (a second look at the same code)
I looked where the review above didn't, and found no wrong answer, lost recall or panic. There are two more minor bugs, in memory and in time. The one above is still open.

### Bugs
1. **Minor: repeats given to `Filter.of` take memory in the master list, and withdrawing the numbers doesn't free it.**
   - Input: the million numbers `KT-0000000-KETTLE` to `KT-0999999-KETTLE`, with that whole list given ten times over, as when ten daily copies are joined. Then withdraw each one.
   - Right answer: the filter holds about what it does when the list is given once, and next to nothing when it's empty. README.md says that "repeats count once", that a number that shares nothing "takes its own size and 6 bytes more", which is 23 MB here, and that the list "frees what withdrawn numbers left behind once that may be half of its memory".
   - What it did: the process was 407 MB after the build, against 134 MB with the list given once. It was still 408 MB with `size` at 0. Dropping that empty filter gave back 225 MB, so the filter held it, and not the allocator. `size` was right, and `memory_bytes()` doesn't show it. Numbers that differ only at the end, such as KT-0 to KT-999999, suffer much less.
2. **Minor: a small bulletin on a new filter takes five to seven times as long as README.md's highest figure.**
   - Input: start with KT-0 to KT-999999 and no plan, and recall LOT-0 to LOT-9999 by bulletin.
   - Right answer: README.md says that on lists of 1 to 10 million, a bulletin takes "0.1 to 0.7 µs for each number in it", give or take 2x. bench/main.stet was close to README.md's figures here.
   - What it did: it took 3.6 to 4.0 µs and 26 upkeep reads for each number, with no rebuild. Recalling 100,000 on top of 10 million took 4.6 to 5.0 µs each. With room planned, the first took under 0.5 µs and one read each. That's only 40 ms in all, so the sentence may be what's wrong.

### Known gaps, for the owner to decide
- **Crafted recalls can stall a hotline for minutes.** README.md says only that such a list "builds slowly". With the default seed, it took 3 s to make up 9,000 printable numbers of 23 bytes, nine with one hash for each of the first 1,000 hashers that a filter tries. The first is `KT-000000006215Juw@!(T,`.
  - Listed with KT-0 to KT-999999, they made `Filter.of` take 297 s in place of 0.08 s, on a busy machine.
  - Adding 900 of them to that million, within a plan of 2 million, took 29 s and 100 million upkeep reads. That's a rebuild for every nine adds.
  - The list's recalls were all still found. With another seed, adding all 9,000 cost 5 reads. So README.md's advice works, and this matters only where outsiders can supply recalls and the caller keeps the default.

### What I tried
All of it was through callers that aren't committed.
- Other targets: a caller built natively, for JavaScript and for WebAssembly, on lists of up to 300,000. All three agreed with a Set, and gave the same counts and memory. `stet release` also passes in a project that adds the package.
- Four cores sharing one locked filter, with bulletins that rebuild it among 10 million questions. No answer or report was wrong. A withdrawal from a copy of a filter left the original alone.
- Growing from nothing to 20 million and back, one number at a time. Above 50,000, it rebuilt at each 14% of growth and each 21% of shrinking. Ten million innocent callers cost 4,457 reads, and then none.
- Long turnover. With no plan, a withdrawal and an add cost 10 to 18 reads together, and a million pairs never rebuilt a list of 1,000 or more. Memory stayed level through 20 million pairs, with remembering on.
- Full plans of 1 to 500, with 20 million adds each, and 60 million calls on tiny lists. The memory bound always held. Bad luck resized the table at most 31 times for a plan, and never for one of 100 or more.
- 66 limits on remembering, at and around the sizes where a hash table grows. A question took 0.4 to 0.9 µs with all of them.
- Bulletins that replace a tenth, a half and all of lists of up to 10 million. A refused one prints its number with control characters escaped.
- `check_all` on lists of one recall to 2 million, with innocent, recalled and mixed questions. It gave `check`'s counts, and was faster or about as fast.
